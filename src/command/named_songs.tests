// Pins, musts and skips.
import server/scenarios
import ../main { pinned, printed, refused, run_gig, run_tool }
import ../repertoire { list_of }

with scenarios

test "pins that can't be honored are refused" {
  expect run_tool("{pinned} --limit 6:44")
    == refused("the opener (3:15) and the closer (3:30) don't fit in 6:44")
  expect run_tool("songs.csv --opener Nope --closer Last --limit 20:00")
    == refused(`the opener "Nope" isn't in the list`)
  expect run_tool("songs.csv --opener First --closer Nope --limit 20:00")
    == refused(`the closer "Nope" isn't in the list`)
  expect run_tool("songs.csv --opener Last --closer last --limit 20:00")
    == refused("the opener and the closer are the same song")
}

test "musts get their time first, and once, however often they're named" {
  listed = list_of([
    "Lights Up", "Last Train Home", "Copper Moon", "Paper Boats", "Red Diesel", "Slow River",
    "Don’t Look Down", "Kitchen Radio", "Wildfire",
  ])
  sheet = """
    #  Title            Key  BPM  Length  Cost  = key  + tempo  + energy
    1  Lights Up        G    124    3:20
    2  Copper Moon      Am    92    4:10   267     10      103       154
    3  Don’t Look Down  A    138    3:40   302     90      212         0
    4  Wildfire         F#m  146    3:50     7      0        7         0
    5  Red Diesel       E    152    3:05    14     10        4         0
    6  Last Train Home  E    168    4:45    26      0       26         0

    Total cost: 616
    Length: 22:50 of 23:00
    Found by: chain 1

    Left out for lack of time:
      Paper Boats (3:35)
      Slow River (5:00)
      Kitchen Radio (2:55)

    """

  musts = `--must Wildfire --must "don't look down" --must WILDFIRE --must "Lights Up"`
  expect run_gig(listed, "--limit 23:00 {musts}") == printed(sheet)
}

test "a must that's unknown, or that there's no time for, is refused" {
  expect run_tool("{pinned} --limit 20:00 --must Two --must Nope")
    == refused(`the song "Nope" isn't in the list`)
  expect run_tool("{pinned} --limit 18:44 --must Epic --must epic --must Last")
    == refused("the songs that must be played (18:45) don't fit in 18:44")
  expect run_tool("{pinned} --limit 6:44 --must Epic")
    == refused("the opener (3:15) and the closer (3:30) don't fit in 6:44")
}

test "skipped songs aren't played, and are listed once each in the list's order" {
  listed = list_of([
    "Lights Up", "Last Train Home", "Copper Moon", "Paper Boats", "Red Diesel", "Slow River",
    "Northbound", "Kitchen Radio", "Sunday Shoes",
  ])
  sheet = """
    #  Title            Key  BPM  Length  Cost  = key  + tempo  + energy
    1  Lights Up        G    124    3:20
    2  Kitchen Radio    C    116    2:55    49     10        7        32
    3  Copper Moon      Am    92    4:10   250      0       58       192
    4  Paper Boats      D    108    3:35    66     40       26         0
    5  Northbound       A    138    3:40   100     10       90         0
    6  Red Diesel       E    152    3:05    30     10       20         0
    7  Last Train Home  E    168    4:45    26      0       26         0

    Total cost: 521
    Length: 25:30 of 29:00
    Found by: chain 1

    Skipped:
      Slow River (5:00)
      Sunday Shoes (2:45)

    """

  options = `--limit 29:00 --skip "Sunday Shoes" --skip "slow river" --skip "Slow River"`
  expect run_gig(listed, options) == printed(sheet)
}

test "a skip that's unknown, or that's a pin, is refused" {
  expect run_tool("{pinned} --limit 20:00 --skip Two --skip 'No, Never'")
    == refused(`the song "No, Never" isn't in the list`)
  expect run_tool("{pinned} --limit 20:00 --skip FIRST")
    == refused(`"First" can't be both played and skipped`)
  expect run_tool("{pinned} --limit 20:00 --skip Two --skip last")
    == refused(`"Last" can't be both played and skipped`)
}
