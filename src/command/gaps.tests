// The pause that --gap asks for, and the start times that it adds to the sheet.
import server/scenarios
import ../main { printed, run_gig }
import ../repertoire { list_of, top_songs }

with scenarios

const five_songs =
  list_of(["Lights Up", "Last Train Home", "Red Diesel", "Northbound", "Paper Boats"])

test "--gap shows when each song starts, and counts the pauses in the length" {
  sheet = """
    #  Title            Key  BPM  Length  Start  Cost  = key  + tempo  + energy
    1  Lights Up        G    124    3:20   0:00
    2  Paper Boats      D    108    3:35   3:40   132     10       26        96
    3  Northbound       A    138    3:40   7:35   100     10       90         0
    4  Red Diesel       E    152    3:05  11:35    30     10       20         0
    5  Last Train Home  E    168    4:45  15:00    26      0       26         0

    Total cost: 288
    Length: 19:45 of 25:00
    Found by: chain 1

    """

  expect run_gig(five_songs, "--limit 25:00 --gap 0:20") == printed(sheet)
}

test "--gap 0:00 shows starts with no pauses" {
  sheet = """
    #  Title            Key  BPM  Length  Start  Cost  = key  + tempo  + energy
    1  Lights Up        G    124    3:20   0:00
    2  Paper Boats      D    108    3:35   3:20   132     10       26        96
    3  Northbound       A    138    3:40   6:55   100     10       90         0
    4  Red Diesel       E    152    3:05  10:35    30     10       20         0
    5  Last Train Home  E    168    4:45  13:40    26      0       26         0

    Total cost: 288
    Length: 18:25 of 25:00
    Found by: chain 1

    """

  expect run_gig(five_songs, "--limit 25:00 --gap 0:00") == printed(sheet)
}

test "without --gap there are no starts and no pauses" {
  sheet = """
    #  Title            Key  BPM  Length  Cost  = key  + tempo  + energy
    1  Lights Up        G    124    3:20
    2  Paper Boats      D    108    3:35   132     10       26        96
    3  Northbound       A    138    3:40   100     10       90         0
    4  Red Diesel       E    152    3:05    30     10       20         0
    5  Last Train Home  E    168    4:45    26      0       26         0

    Total cost: 288
    Length: 18:25 of 25:00
    Found by: chain 1

    """

  expect run_gig(five_songs, "--limit 25:00") == printed(sheet)
}

test "a set of two has one pause" {
  listed = top_songs(2)
  sheet = """
    #  Title            Key  BPM  Length  Start  Cost  = key  + tempo  + energy
    1  Lights Up        G    124    3:20   0:00
    2  Last Train Home  E    168    4:45   4:05   284     90      194         0

    Total cost: 284
    Length: 8:50 of 10:00
    Found by: chain 1

    """

  expect run_gig(listed, "--limit 10:00 --gap 0:45") == printed(sheet)
}

test "starts have hours from 1:00:00 up" {
  listed = list_of(["Lights Up", "Last Train Home", "Wildfire", "The Long Jam"])
  sheet = """
    #  Title            Key  BPM  Length    Start  Cost  = key  + tempo  + energy
    1  Lights Up        G    124    3:20     0:00
    2  The Long Jam     D    120   55:30     4:30    44     10        2        32
    3  Wildfire         F#m  146    3:50  1:01:10    78     10       68         0
    4  Last Train Home  E    168    4:45  1:06:10    59     10       49         0

    Total cost: 181
    Length: 1:10:55 of 1:30:00
    Found by: chain 1

    """

  expect run_gig(listed, "--limit 1:30:00 --gap 1:10") == printed(sheet)
}

test "--gap works with a must and a skip, and adds nothing to a song's own length" {
  listed =
    list_of(["Lights Up", "Last Train Home", "River Suite", "Tailwind", "Marigold", "Slow River"])
  sheet = """
    #  Title            Key  BPM  Length  Start  Cost  = key  + tempo  + energy
    1  Lights Up        G    124    3:20   0:00
    2  Slow River       F     72    5:00   3:50   727     40      271       416
    3  Tailwind         D    140    3:05   9:20   553     90      463         0
    4  Last Train Home  E    168    4:45  12:55   119     40       79         0

    Total cost: 1399
    Length: 17:40 of 25:00
    Found by: chain 1

    Left out for lack of time:
      River Suite (24:00)

    Skipped:
      Marigold (3:45)

    """

  options = `--limit 25:00 --gap 0:30 --must "Slow River" --skip Marigold`
  expect run_gig(listed, options) == printed(sheet)
}

test "--gap works with --pick" {
  listed = list_of(["Lights Up", "Last Train Home", "Blue Enamel", "Wildfire", "Cold Coffee"])
  sheet = """
    #  Title            Key  BPM  Length  Start  Cost  = key  + tempo  + energy
    1  Lights Up        G    124    3:20   0:00
    2  Wildfire         F#m  146    3:50   3:35    89     40       49         0
    3  Last Train Home  E    168    4:45   7:40    59     10       49         0

    Total cost: 148
    Length: 12:25 of 13:45
    Found by: chain 1

    Left out for lack of time:
      Blue Enamel (4:40)
      Cold Coffee (3:10)

    """

  expect run_gig(listed, "--limit 13:45 --gap 0:15 --pick") == printed(sheet)
}

test "--gap works with --pick, a must and a skip all at once" {
  listed = list_of([
    "Lights Up", "Last Train Home", "Slow River", "Paper Boats", "Northbound", "Red Diesel",
    "Copper Moon", "Kitchen Radio", "Wildfire", "Tailwind",
  ])

  sheet = """
    #  Title            Key  BPM  Length  Start  Cost  = key  + tempo  + energy
    1  Lights Up        G    124    3:20   0:00
    2  Paper Boats      D    108    3:35   3:50   113     10       26        77
    3  Northbound       A    138    3:40   7:55   100     10       90         0
    4  Wildfire         F#m  146    3:50  12:05     7      0        7         0
    5  Red Diesel       E    152    3:05  16:25    14     10        4         0
    6  Last Train Home  E    168    4:45  20:00    26      0       26         0

    Total cost: 260
    Length: 24:45 of 25:00
    Found by: chain 1

    Left out for lack of time:
      Slow River (5:00)
      Copper Moon (4:10)
      Kitchen Radio (2:55)

    Skipped:
      Tailwind (3:05)

    """

  options = `--limit 25:00 --pick --gap 0:30 --must "paper boats" --skip Tailwind`
  expect run_gig(listed, options) == printed(sheet)
}

test "a gap that isn't m:ss or h:mm:ss is refused by its name" {
  for gap in ["20", "0", "''", "0:5", "0:60", "-0:20", "20s", "9223372036854775807:00"] {
    result = run_gig(five_songs, "--limit 25:00 --gap {gap}")
    expect result.exit_code == 2 and result.stdout == "" and result.stderr.contains("--gap")
  }
}
