// What fits in the limit, with and without pauses.
import server/scenarios
import ../main { pinned, printed, refused, run_gig, run_tool, short_list }
import ../repertoire { list_of, top_songs }

with scenarios

test "a limit with room for only the pins gives a set of two" {
  result = run_tool("{pinned} --limit 6:45 --rounds 2")
  expect result.exit_code == 0
    and result.stdout.contains("\nTotal cost: 180\nLength: 6:45 of 6:45\n")
}

test "a song is played only if there's time for its pause too" {
  listed = list_of(["Lights Up", "Paper Boats", "Northbound", "Red Diesel"])
  exact_fit = """
    #  Title        Key  BPM  Length  Start  Cost  = key  + tempo  + energy
    1  Lights Up    G    124    3:20   0:00
    2  Paper Boats  D    108    3:35   3:40   164     10       26       128
    3  Northbound   A    138    3:40   7:35   100     10       90         0
    4  Red Diesel   E    152    3:05  11:35    30     10       20         0

    Total cost: 294
    Length: 14:40 of 14:40
    Found by: chain 1

    """

  a_second_short = """
    #  Title        Key  BPM  Length  Start  Cost  = key  + tempo  + energy
    1  Lights Up    G    124    3:20   0:00
    2  Paper Boats  D    108    3:35   3:40   228     10       26       192
    3  Red Diesel   E    152    3:05   7:35   234     40      194         0

    Total cost: 462
    Length: 10:40 of 14:39
    Found by: chain 1

    Left out for lack of time:
      Northbound (3:40)

    """

  expect run_gig(listed, "--limit 14:40 --gap 0:20", closer: "Red Diesel") == printed(exact_fit)
  expect run_gig(listed, "--limit 14:39 --gap 0:20", closer: "Red Diesel")
    == printed(a_second_short)

  pins = "the opener (3:20) and the closer (3:05)"
  expect run_gig(listed, "--limit 6:25 --gap 0:01", closer: "Red Diesel")
    == refused("{pins} don't fit in 6:25 with a pause of 0:01 between songs")
}

test "pauses count against the limit, which they may fill exactly" {
  options = "{pinned} --gap 0:20 --skip Epic --chains 1 --rounds 2 {each("", "--pick")}"
  expect run_tool("{options} --limit 14:45").stdout
    .ends_with("Length: 14:45 of 14:45\nFound by: chain 1\n\nSkipped:\n  Epic (12:00)\n")

  // Only "Two" fits in 10:25, and it doesn't in a second less.
  expect run_tool("{options} --limit 10:25").stdout.contains("\nLength: 10:25 of 10:25\n")
  expect run_tool("{options} --limit 10:24").stdout.contains("\nLength: 7:05 of 10:24\n")
  expect run_tool("{options} --limit 14:44").stdout.contains("\nLeft out for lack of time:\n")
}

test "pins and musts that only fit without their pauses are refused" {
  with_gap = "with a pause of 0:20 between songs"
  expect run_tool("{pinned} --limit 7:04 --gap 0:20")
    == refused("the opener (3:15) and the closer (3:30) don't fit in 7:04 {with_gap}")
  expect run_tool("{pinned} --limit 19:24 --gap 0:20 --must Epic")
    == refused("the songs that must be played (18:45) don't fit in 19:24 {with_gap}")
  expect run_tool("{pinned} --limit 19:25 --gap 0:20 --must Epic --rounds 1").stdout
    .contains("\nLength: 19:25 of 19:25\n")
  expect run_tool("{pinned} --limit 6:44 --gap 0:00")
    == refused("the opener (3:15) and the closer (3:30) don't fit in 6:44")
}

test "a refusal gives the musts' own length, and then names the pause" {
  listed = list_of(["Lights Up", "Last Train Home", "Slow River", "Paper Boats"])
  musts = "the songs that must be played (13:05)"
  expect run_gig(listed, `--limit 13:44 --gap 0:20 --must "Slow River"`)
    == refused("{musts} don't fit in 13:44 with a pause of 0:20 between songs")
}

test "--pick still refuses musts that don't fit" {
  listed = top_songs(6)
  options = `--limit 17:14 --pick --must "Slow River" --must "Copper Moon"`
  expect run_gig(listed, options)
    == refused(`the songs that must be played (17:15) don't fit in 17:14`)
}

test "musts that are too long to add up in 64 bits are refused like any others" {
  listed = "{short_list}\nA,C,60,2000000000000000:00:00\nB,C,60,2000000000000000:00:00"
  expect run_tool("{pinned} --limit 20:00 --must A --must B", listed)
    == refused("the songs that must be played (4000000000000000:06:45) don't fit in 20:00")
}

test "a pause so long that one more would overflow still gives a sheet" {
  options =
    "--limit 2500000000000000:00:00 --gap {each("1000000000000000", "2000000000000000")}:00:00"
  result = run_tool("{pinned} {options} --rounds 1 {each("", "--pick")}")
  expect result.exit_code == 0 and result.stdout.contains("\nLength: 2000000000000000:")
}
