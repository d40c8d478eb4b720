// Letting the search choose the songs, with --pick.
import server/scenarios
import ../main { pinned, printed, run_gig, run_tool, short_list }
import ../repertoire { list_of, top_songs }

with scenarios

test "--pick chooses the songs that flow best" {
  listed = top_songs(13)
  sheet = """
    #  Title             Key  BPM  Length  Cost  = key  + tempo  + energy
    1  Lights Up         G    124    3:20
    2  Kitchen Radio     C    116    2:55    49     10        7        32
    3  Dime Store Crown  D    128    3:15    55     40       15         0
    4  Northbound        A    138    3:40    20     10       10         0
    5  Wildfire          F#m  146    3:50     7      0        7         0
    6  Red Diesel        E    152    3:05    14     10        4         0
    7  Last Train Home   E    168    4:45    26      0       26         0

    Total cost: 171
    Length: 24:50 of 27:00
    Found by: chain 1

    Left out for lack of time:
      Copper Moon (4:10)
      Paper Boats (3:35)
      Slow River (5:00)
      Salt and Smoke (4:25)
      Half Past June (3:30)
      Blue Enamel (4:40)

    """

  expect run_gig(listed, "--limit 27:00 --pick") == printed(sheet)
}

test "--pick works around a must and a skip" {
  listed = top_songs(13)
  sheet = """
    #  Title             Key  BPM  Length  Cost  = key  + tempo  + energy
    1  Lights Up         G    124    3:20
    2  Copper Moon       Am    92    4:10   241     10      103       128
    3  Half Past June    G    102    3:30    20     10       10         0
    4  Paper Boats       D    108    3:35    14     10        4         0
    5  Dime Store Crown  D    128    3:15    40      0       40         0
    6  Wildfire          F#m  146    3:50    43     10       33         0
    7  Last Train Home   E    168    4:45    59     10       49         0

    Total cost: 417
    Length: 26:25 of 27:00
    Found by: chain 1

    Left out for lack of time:
      Red Diesel (3:05)
      Slow River (5:00)
      Kitchen Radio (2:55)
      Salt and Smoke (4:25)
      Blue Enamel (4:40)

    Skipped:
      Northbound (3:40)

    """

  options = `--limit 27:00 --pick --must "Copper Moon" --skip Northbound`
  expect run_gig(listed, options) == printed(sheet)
}

test "--pick compares full sets of different sizes, and counts an exact fit" {
  listed = list_of([
    "Lights Up", "Last Train Home", "Long Haul", "Tailwind", "Slow River", "Runaway Mile",
    "Neon Prairie", "Little Thunder",
  ])
  sheet = """
    #  Title            Key  BPM  Length  Cost  = key  + tempo  + energy
    1  Lights Up        G    124    3:20
    2  Little Thunder   G    134    3:00    10      0       10         0
    3  Tailwind         D    140    3:05    14     10        4         0
    4  Neon Prairie     A    150    3:45    20     10       10         0
    5  Last Train Home  E    168    4:45    43     10       33         0

    Total cost: 87
    Length: 17:55 of 17:55
    Found by: chain 1

    Left out for lack of time:
      Long Haul (8:00)
      Slow River (5:00)
      Runaway Mile (2:50)

    """

  expect run_gig(listed, "--limit 17:55 --pick") == printed(sheet)
}

test "--pick chooses even when there's room for only one song" {
  listed =
    list_of(["Lights Up", "Last Train Home", "Slow River", "Paper Boats", "Wildfire", "Northbound"])
  sheet = """
    #  Title            Key  BPM  Length  Cost  = key  + tempo  + energy
    1  Lights Up        G    124    3:20
    2  Wildfire         F#m  146    3:50    89     40       49         0
    3  Last Train Home  E    168    4:45    59     10       49         0

    Total cost: 148
    Length: 11:55 of 13:05
    Found by: chain 1

    Left out for lack of time:
      Slow River (5:00)
      Paper Boats (3:35)
      Northbound (3:40)

    """

  expect run_gig(listed, "--limit 13:05 --pick") == printed(sheet)
}

test "--pick changes nothing when every song fits, or none does" {
  options = "{pinned} --limit {each("6:45", "9:44", "25:45")} --chains 1 --rounds 2"
  picked = run_tool("{options} --pick")
  expect picked.exit_code == 0 and picked == run_tool(options)
}

test "--pick doesn't leave out a song that fits, however much it costs" {
  listed = "{short_list}\nDirge,F#,40,1:00"
  options = "{pinned} --pick --skip Epic --chains 1 --rounds 2"
  expect run_tool("{options} --limit 14:44", listed).stdout
    .ends_with("Left out for lack of time:\n  Dirge (1:00)\n\nSkipped:\n  Epic (12:00)\n")
  expect run_tool("{options} --limit 14:45", listed).stdout
    .ends_with("Length: 14:45 of 14:45\nFound by: chain 1\n\nSkipped:\n  Epic (12:00)\n")
}
