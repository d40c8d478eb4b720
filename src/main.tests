// Runs the real main on a simulated machine. This file has the helpers for that, and the tests of
// the search's options and of exit codes. The command's other tests are in command/, by topic.
import shlex
import server/scenarios { CommandResult, run_command, start_command }
import ./repertoire { list_of, top_songs }

with scenarios

// The pins aren't at the ends of the list, and "Epic" is too long for a set of 20 minutes.
pub const short_list = """
  title,key,tempo,length
  Three,Bm,120,4:00
  Last,A,130,3:30
  Epic,C,60,12:00
  Two,G,110,3:00
  First,C,100,3:15
  """

pub const pinned = "songs.csv --opener first --closer Last"

fn with_list(list: Str, scene: fn()) {
  scenarios.run(main, autostart: false, files: [("songs.csv", list)], scene)
}

// Runs the command on a new machine, whose songs.csv holds `list`.
pub fn run_tool(arguments: Str, list: Str = short_list) -> CommandResult {
  var result: CommandResult? = none
  with_list(list, () => { result = run_command(arguments) })
  result else panic("the scene has run")
}

// Runs one chain with a fixed seed, so that even the chain that's named is known.
pub fn run_gig(
  list: Str,
  options: Str,
  opener: Str = "Lights Up",
  closer: Str = "Last Train Home",
) -> CommandResult {
  pins = shlex.join(["--opener", opener, "--closer", closer])
  run_tool("songs.csv {pins} {options} --chains 1 --seed 1", list)
}

pub fn printed(sheet: Str) -> CommandResult { CommandResult { stdout: sheet } }

pub fn refused(message: Str) -> CommandResult {
  CommandResult { exit_code: 2, stderr: "setlist: {message}\n" }
}

const best_sheet = """
  #  Title  Key  BPM  Length  Cost  = key  + tempo  + energy
  1  First  C    100    3:15
  2  Two    G    110    3:00    20     10       10         0
  3  Three  Bm   120    4:00    20     10       10         0
  4  Last   A    130    3:30    20     10       10         0

  Total cost: 60
  Length: 13:45 of 20:00
  Found by: chain 1

  Left out for lack of time:
    Epic (12:00)

  """

test "it prints the best order of the songs that fit" {
  expect run_tool("{pinned} --limit 20:00 --chains 1 --rounds 2") == printed(best_sheet)
}

test "--verbose tells of new best orders and restarts" {
  expect run_tool("{pinned} --limit 20:00 --chains 1 --rounds 4 --patience 2 -v") == CommandResult {
    stdout: best_sheet,
    stderr: "chain 1 found cost 60\nchain 1 restarts from cost 60\n",
  }
}

test "a limit with room for only the pins gives a set of two" {
  result = run_tool("{pinned} --limit 6:45 --rounds 2")
  expect result.exit_code == 0
    and result.stdout.contains("\nTotal cost: 180\nLength: 6:45 of 6:45\n")
}

// Counts the restarts in a set of only the pins, where no chain can ever improve.
fn restarts(options: Str) -> Int {
  run_tool("{pinned} --limit 6:45 -v {options}").stderr.count("restarts")
}

test "the search has the chains, rounds and patience that are asked for" {
  expect restarts("--chains 3 --rounds 10 --patience 2") == 3 * 4
  expect restarts("--chains 3 --rounds 11 --patience 2") == 3 * 5
}

test "by default it has 8 chains, 200 rounds and a patience of 20" {
  expect restarts("--rounds 2 --patience 1") == 8
  expect restarts("--chains 1 --patience 1") == 199
  expect restarts("--chains 1 --rounds 20") == 0 and restarts("--chains 1 --rounds 21") == 1
}

test "pins that can't be honored are refused" {
  expect run_tool("{pinned} --limit 6:44")
    == refused("the opener (3:15) and the closer (3:30) don't fit in 6:44")
  expect run_tool("songs.csv --opener Nope --closer Last --limit 20:00")
    == refused(`the opener "Nope" isn't in the list`)
  expect run_tool("songs.csv --opener First --closer Nope --limit 20:00")
    == refused(`the closer "Nope" isn't in the list`)
  expect run_tool("songs.csv --opener Last --closer last --limit 20:00")
    == refused("the opener and the closer are the same song")
}

test "an option out of range is refused by its name" {
  for option in ["--chains", "--rounds", "--patience"] {
    result = run_tool("{pinned} --limit 20:00 {option} 0")
    expect result.exit_code == 2 and result.stdout == "" and result.stderr.contains(option)
  }

  expect run_tool("{pinned} --limit 20").stderr.contains("must be a length such as")
}

test "a reader that goes away ends the tool with 141" {
  with_list(short_list, () => {
    process = start_command("{pinned} --limit 20:00 --rounds 1")
    process.close_output()
    expect process.wait_for_exit(1m) == 141
  })
}

test "skipped songs aren't played, and are listed once each in the list's order" {
  listed = list_of([
    "Lights Up", "Last Train Home", "Copper Moon", "Paper Boats", "Red Diesel", "Slow River",
    "Northbound", "Kitchen Radio", "Sunday Shoes",
  ])
  sheet = """
    #  Title            Key  BPM  Length  Cost  = key  + tempo  + energy
    1  Lights Up        G    124    3:20
    2  Kitchen Radio    C    116    2:55    49     10        7        32
    3  Copper Moon      Am    92    4:10   250      0       58       192
    4  Paper Boats      D    108    3:35    66     40       26         0
    5  Northbound       A    138    3:40   100     10       90         0
    6  Red Diesel       E    152    3:05    30     10       20         0
    7  Last Train Home  E    168    4:45    26      0       26         0

    Total cost: 521
    Length: 25:30 of 29:00
    Found by: chain 1

    Skipped:
      Slow River (5:00)
      Sunday Shoes (2:45)

    """

  options = `--limit 29:00 --skip "Sunday Shoes" --skip "slow river" --skip "Slow River"`
  expect run_gig(listed, options) == printed(sheet)
}

test "a skip that's unknown, or that's a pin, is refused" {
  expect run_tool("{pinned} --limit 20:00 --skip Two --skip 'No, Never'")
    == refused(`the song "No, Never" isn't in the list`)
  expect run_tool("{pinned} --limit 20:00 --skip FIRST")
    == refused(`"First" can't be both played and skipped`)
  expect run_tool("{pinned} --limit 20:00 --skip Two --skip last")
    == refused(`"Last" can't be both played and skipped`)
}

test "musts get their time first, and once, however often they're named" {
  listed = list_of([
    "Lights Up", "Last Train Home", "Copper Moon", "Paper Boats", "Red Diesel", "Slow River",
    "Don’t Look Down", "Kitchen Radio", "Wildfire",
  ])
  sheet = """
    #  Title            Key  BPM  Length  Cost  = key  + tempo  + energy
    1  Lights Up        G    124    3:20
    2  Copper Moon      Am    92    4:10   267     10      103       154
    3  Don’t Look Down  A    138    3:40   302     90      212         0
    4  Wildfire         F#m  146    3:50     7      0        7         0
    5  Red Diesel       E    152    3:05    14     10        4         0
    6  Last Train Home  E    168    4:45    26      0       26         0

    Total cost: 616
    Length: 22:50 of 23:00
    Found by: chain 1

    Left out for lack of time:
      Paper Boats (3:35)
      Slow River (5:00)
      Kitchen Radio (2:55)

    """

  musts = `--must Wildfire --must "don't look down" --must WILDFIRE --must "Lights Up"`
  expect run_gig(listed, "--limit 23:00 {musts}") == printed(sheet)
}

test "a must that's unknown, or that there's no time for, is refused" {
  expect run_tool("{pinned} --limit 20:00 --must Two --must Nope")
    == refused(`the song "Nope" isn't in the list`)
  expect run_tool("{pinned} --limit 18:44 --must Epic --must epic --must Last")
    == refused("the songs that must be played (18:45) don't fit in 18:44")
  expect run_tool("{pinned} --limit 6:44 --must Epic")
    == refused("the opener (3:15) and the closer (3:30) don't fit in 6:44")
}

test "musts that are too long to add up in 64 bits are refused like any others" {
  listed = "{short_list}\nA,C,60,2000000000000000:00:00\nB,C,60,2000000000000000:00:00"
  expect run_tool("{pinned} --limit 20:00 --must A --must B", listed)
    == refused("the songs that must be played (4000000000000000:06:45) don't fit in 20:00")
}

test "--pick chooses the songs that flow best" {
  listed = top_songs(13)
  sheet = """
    #  Title             Key  BPM  Length  Cost  = key  + tempo  + energy
    1  Lights Up         G    124    3:20
    2  Kitchen Radio     C    116    2:55    49     10        7        32
    3  Dime Store Crown  D    128    3:15    55     40       15         0
    4  Northbound        A    138    3:40    20     10       10         0
    5  Wildfire          F#m  146    3:50     7      0        7         0
    6  Red Diesel        E    152    3:05    14     10        4         0
    7  Last Train Home   E    168    4:45    26      0       26         0

    Total cost: 171
    Length: 24:50 of 27:00
    Found by: chain 1

    Left out for lack of time:
      Copper Moon (4:10)
      Paper Boats (3:35)
      Slow River (5:00)
      Salt and Smoke (4:25)
      Half Past June (3:30)
      Blue Enamel (4:40)

    """

  expect run_gig(listed, "--limit 27:00 --pick") == printed(sheet)
}

test "--pick works around a must and a skip" {
  listed = top_songs(13)
  sheet = """
    #  Title             Key  BPM  Length  Cost  = key  + tempo  + energy
    1  Lights Up         G    124    3:20
    2  Copper Moon       Am    92    4:10   241     10      103       128
    3  Half Past June    G    102    3:30    20     10       10         0
    4  Paper Boats       D    108    3:35    14     10        4         0
    5  Dime Store Crown  D    128    3:15    40      0       40         0
    6  Wildfire          F#m  146    3:50    43     10       33         0
    7  Last Train Home   E    168    4:45    59     10       49         0

    Total cost: 417
    Length: 26:25 of 27:00
    Found by: chain 1

    Left out for lack of time:
      Red Diesel (3:05)
      Slow River (5:00)
      Kitchen Radio (2:55)
      Salt and Smoke (4:25)
      Blue Enamel (4:40)

    Skipped:
      Northbound (3:40)

    """

  options = `--limit 27:00 --pick --must "Copper Moon" --skip Northbound`
  expect run_gig(listed, options) == printed(sheet)
}

test "--pick compares full sets of different sizes, and counts an exact fit" {
  listed = list_of([
    "Lights Up", "Last Train Home", "Long Haul", "Tailwind", "Slow River", "Runaway Mile",
    "Neon Prairie", "Little Thunder",
  ])
  sheet = """
    #  Title            Key  BPM  Length  Cost  = key  + tempo  + energy
    1  Lights Up        G    124    3:20
    2  Little Thunder   G    134    3:00    10      0       10         0
    3  Tailwind         D    140    3:05    14     10        4         0
    4  Neon Prairie     A    150    3:45    20     10       10         0
    5  Last Train Home  E    168    4:45    43     10       33         0

    Total cost: 87
    Length: 17:55 of 17:55
    Found by: chain 1

    Left out for lack of time:
      Long Haul (8:00)
      Slow River (5:00)
      Runaway Mile (2:50)

    """

  expect run_gig(listed, "--limit 17:55 --pick") == printed(sheet)
}

test "--pick chooses even when there's room for only one song" {
  listed =
    list_of(["Lights Up", "Last Train Home", "Slow River", "Paper Boats", "Wildfire", "Northbound"])
  sheet = """
    #  Title            Key  BPM  Length  Cost  = key  + tempo  + energy
    1  Lights Up        G    124    3:20
    2  Wildfire         F#m  146    3:50    89     40       49         0
    3  Last Train Home  E    168    4:45    59     10       49         0

    Total cost: 148
    Length: 11:55 of 13:05
    Found by: chain 1

    Left out for lack of time:
      Slow River (5:00)
      Paper Boats (3:35)
      Northbound (3:40)

    """

  expect run_gig(listed, "--limit 13:05 --pick") == printed(sheet)
}

test "--pick still refuses musts that don't fit" {
  listed = top_songs(6)
  options = `--limit 17:14 --pick --must "Slow River" --must "Copper Moon"`
  expect run_gig(listed, options)
    == refused(`the songs that must be played (17:15) don't fit in 17:14`)
}

test "--pick changes nothing when every song fits, or none does" {
  options = "{pinned} --limit {each("6:45", "9:44", "25:45")} --chains 1 --rounds 2"
  picked = run_tool("{options} --pick")
  expect picked.exit_code == 0 and picked == run_tool(options)
}

test "--pick doesn't leave out a song that fits, however much it costs" {
  listed = "{short_list}\nDirge,F#,40,1:00"
  options = "{pinned} --pick --skip Epic --chains 1 --rounds 2"
  expect run_tool("{options} --limit 14:44", listed).stdout
    .ends_with("Left out for lack of time:\n  Dirge (1:00)\n\nSkipped:\n  Epic (12:00)\n")
  expect run_tool("{options} --limit 14:45", listed).stdout
    .ends_with("Length: 14:45 of 14:45\nFound by: chain 1\n\nSkipped:\n  Epic (12:00)\n")
}

const five_songs =
  list_of(["Lights Up", "Last Train Home", "Red Diesel", "Northbound", "Paper Boats"])

test "--gap shows when each song starts, and counts the pauses in the length" {
  sheet = """
    #  Title            Key  BPM  Length  Start  Cost  = key  + tempo  + energy
    1  Lights Up        G    124    3:20   0:00
    2  Paper Boats      D    108    3:35   3:40   132     10       26        96
    3  Northbound       A    138    3:40   7:35   100     10       90         0
    4  Red Diesel       E    152    3:05  11:35    30     10       20         0
    5  Last Train Home  E    168    4:45  15:00    26      0       26         0

    Total cost: 288
    Length: 19:45 of 25:00
    Found by: chain 1

    """

  expect run_gig(five_songs, "--limit 25:00 --gap 0:20") == printed(sheet)
}

test "--gap 0:00 shows starts with no pauses" {
  sheet = """
    #  Title            Key  BPM  Length  Start  Cost  = key  + tempo  + energy
    1  Lights Up        G    124    3:20   0:00
    2  Paper Boats      D    108    3:35   3:20   132     10       26        96
    3  Northbound       A    138    3:40   6:55   100     10       90         0
    4  Red Diesel       E    152    3:05  10:35    30     10       20         0
    5  Last Train Home  E    168    4:45  13:40    26      0       26         0

    Total cost: 288
    Length: 18:25 of 25:00
    Found by: chain 1

    """

  expect run_gig(five_songs, "--limit 25:00 --gap 0:00") == printed(sheet)
}

test "without --gap there are no starts and no pauses" {
  sheet = """
    #  Title            Key  BPM  Length  Cost  = key  + tempo  + energy
    1  Lights Up        G    124    3:20
    2  Paper Boats      D    108    3:35   132     10       26        96
    3  Northbound       A    138    3:40   100     10       90         0
    4  Red Diesel       E    152    3:05    30     10       20         0
    5  Last Train Home  E    168    4:45    26      0       26         0

    Total cost: 288
    Length: 18:25 of 25:00
    Found by: chain 1

    """

  expect run_gig(five_songs, "--limit 25:00") == printed(sheet)
}

test "a set of two has one pause" {
  listed = top_songs(2)
  sheet = """
    #  Title            Key  BPM  Length  Start  Cost  = key  + tempo  + energy
    1  Lights Up        G    124    3:20   0:00
    2  Last Train Home  E    168    4:45   4:05   284     90      194         0

    Total cost: 284
    Length: 8:50 of 10:00
    Found by: chain 1

    """

  expect run_gig(listed, "--limit 10:00 --gap 0:45") == printed(sheet)
}

test "starts have hours from 1:00:00 up" {
  listed = list_of(["Lights Up", "Last Train Home", "Wildfire", "The Long Jam"])
  sheet = """
    #  Title            Key  BPM  Length    Start  Cost  = key  + tempo  + energy
    1  Lights Up        G    124    3:20     0:00
    2  The Long Jam     D    120   55:30     4:30    44     10        2        32
    3  Wildfire         F#m  146    3:50  1:01:10    78     10       68         0
    4  Last Train Home  E    168    4:45  1:06:10    59     10       49         0

    Total cost: 181
    Length: 1:10:55 of 1:30:00
    Found by: chain 1

    """

  expect run_gig(listed, "--limit 1:30:00 --gap 1:10") == printed(sheet)
}

test "--gap works with a must and a skip, and adds nothing to a song's own length" {
  listed =
    list_of(["Lights Up", "Last Train Home", "River Suite", "Tailwind", "Marigold", "Slow River"])
  sheet = """
    #  Title            Key  BPM  Length  Start  Cost  = key  + tempo  + energy
    1  Lights Up        G    124    3:20   0:00
    2  Slow River       F     72    5:00   3:50   727     40      271       416
    3  Tailwind         D    140    3:05   9:20   553     90      463         0
    4  Last Train Home  E    168    4:45  12:55   119     40       79         0

    Total cost: 1399
    Length: 17:40 of 25:00
    Found by: chain 1

    Left out for lack of time:
      River Suite (24:00)

    Skipped:
      Marigold (3:45)

    """

  options = `--limit 25:00 --gap 0:30 --must "Slow River" --skip Marigold`
  expect run_gig(listed, options) == printed(sheet)
}

test "--gap works with --pick" {
  listed = list_of(["Lights Up", "Last Train Home", "Blue Enamel", "Wildfire", "Cold Coffee"])
  sheet = """
    #  Title            Key  BPM  Length  Start  Cost  = key  + tempo  + energy
    1  Lights Up        G    124    3:20   0:00
    2  Wildfire         F#m  146    3:50   3:35    89     40       49         0
    3  Last Train Home  E    168    4:45   7:40    59     10       49         0

    Total cost: 148
    Length: 12:25 of 13:45
    Found by: chain 1

    Left out for lack of time:
      Blue Enamel (4:40)
      Cold Coffee (3:10)

    """

  expect run_gig(listed, "--limit 13:45 --gap 0:15 --pick") == printed(sheet)
}

test "a gap that isn't m:ss or h:mm:ss is refused by its name" {
  for gap in ["20", "0", "''", "0:5", "0:60", "-0:20", "20s", "9223372036854775807:00"] {
    result = run_gig(five_songs, "--limit 25:00 --gap {gap}")
    expect result.exit_code == 2 and result.stdout == "" and result.stderr.contains("--gap")
  }
}

test "pauses count against the limit, which they may fill exactly" {
  options = "{pinned} --gap 0:20 --skip Epic --chains 1 --rounds 2 {each("", "--pick")}"
  expect run_tool("{options} --limit 14:45").stdout
    .ends_with("Length: 14:45 of 14:45\nFound by: chain 1\n\nSkipped:\n  Epic (12:00)\n")

  // Only "Two" fits in 10:25, and it doesn't in a second less.
  expect run_tool("{options} --limit 10:25").stdout.contains("\nLength: 10:25 of 10:25\n")
  expect run_tool("{options} --limit 10:24").stdout.contains("\nLength: 7:05 of 10:24\n")
  expect run_tool("{options} --limit 14:44").stdout.contains("\nLeft out for lack of time:\n")
}

test "pins and musts that only fit without their pauses are refused" {
  pauses = "with a pause of 0:20 between songs"
  expect run_tool("{pinned} --limit 7:04 --gap 0:20")
    == refused("the opener (3:15) and the closer (3:30) don't fit in 7:04 {pauses}")
  expect run_tool("{pinned} --limit 19:24 --gap 0:20 --must Epic")
    == refused("the songs that must be played (18:45) don't fit in 19:24 {pauses}")
  expect run_tool("{pinned} --limit 19:25 --gap 0:20 --must Epic --rounds 1").stdout
    .contains("\nLength: 19:25 of 19:25\n")
  expect run_tool("{pinned} --limit 6:44 --gap 0:00")
    == refused("the opener (3:15) and the closer (3:30) don't fit in 6:44")
}

test "a pause so long that one more would overflow still gives a sheet" {
  options =
    "--limit 2500000000000000:00:00 --gap {each("1000000000000000", "2000000000000000")}:00:00"
  result = run_tool("{pinned} {options} --rounds 1 {each("", "--pick")}")
  expect result.exit_code == 0 and result.stdout.contains("\nLength: 2000000000000000:")
}

test "a song is played only if there's time for its pause too" {
  listed = list_of(["Lights Up", "Paper Boats", "Northbound", "Red Diesel"])
  exact_fit = """
    #  Title        Key  BPM  Length  Start  Cost  = key  + tempo  + energy
    1  Lights Up    G    124    3:20   0:00
    2  Paper Boats  D    108    3:35   3:40   164     10       26       128
    3  Northbound   A    138    3:40   7:35   100     10       90         0
    4  Red Diesel   E    152    3:05  11:35    30     10       20         0

    Total cost: 294
    Length: 14:40 of 14:40
    Found by: chain 1

    """

  a_second_short = """
    #  Title        Key  BPM  Length  Start  Cost  = key  + tempo  + energy
    1  Lights Up    G    124    3:20   0:00
    2  Paper Boats  D    108    3:35   3:40   228     10       26       192
    3  Red Diesel   E    152    3:05   7:35   234     40      194         0

    Total cost: 462
    Length: 10:40 of 14:39
    Found by: chain 1

    Left out for lack of time:
      Northbound (3:40)

    """

  expect run_gig(listed, "--limit 14:40 --gap 0:20", closer: "Red Diesel") == printed(exact_fit)
  expect run_gig(listed, "--limit 14:39 --gap 0:20", closer: "Red Diesel")
    == printed(a_second_short)

  pins = "the opener (3:20) and the closer (3:05)"
  expect run_gig(listed, "--limit 6:25 --gap 0:01", closer: "Red Diesel")
    == refused("{pins} don't fit in 6:25 with a pause of 0:01 between songs")
}
