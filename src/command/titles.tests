// How the titles in the options are matched with those in the list.
import server/scenarios
import ../main { printed, refused, run_gig }
import ../repertoire { list_of }

with scenarios

test "a pin is found whichever way its apostrophes curl, and is printed as it's listed" {
  listed = """
    title,key,tempo,length
    Don’t Look Down,G,124,3:20
    Tailwind,D,140,3:05
    Rock 'n' Rust,A,150,3:45
    """

  sheet = """
    #  Title            Key  BPM  Length  Cost  = key  + tempo  + energy
    1  Don’t Look Down  G    124    3:20
    2  Tailwind         D    140    3:05    36     10       26         0
    3  Rock 'n' Rust    A    150    3:45    20     10       10         0

    Total cost: 56
    Length: 10:10 of 15:00
    Found by: chain 1

    """

  expect run_gig(listed, "--limit 15:00", opener: "don't look down", closer: "Rock ‘n’ Rust")
    == printed(sheet)
}

test "double quotes match either way too, but a missing apostrophe makes another title" {
  listed = """
    title,key,tempo,length
    The “Lucky” One,C,100,3:00
    Dont Go,G,110,3:00
    Don't Go,D,120,3:00
    """

  sheet = """
    #  Title            Key  BPM  Length  Cost  = key  + tempo  + energy
    1  The “Lucky” One  C    100    3:00
    2  Dont Go          G    110    3:00    20     10       10         0
    3  Don't Go         D    120    3:00    20     10       10         0

    Total cost: 40
    Length: 9:00 of 9:00
    Found by: chain 1

    """

  expect run_gig(listed, "--limit 9:00", opener: "The \"Lucky\" One", closer: "Don’t Go")
    == printed(sheet)
}

test "a song that's listed with both apostrophes isn't played twice" {
  listed = """
    title,key,tempo,length
    Don't Look Down,G,124,3:20
    Tailwind,D,140,3:05
    Don’t Look Down,A,150,3:45
    """

  expect run_gig(listed, "--limit 15:00", opener: "Don't Look Down", closer: "Tailwind")
    == refused("line 4: an earlier song has the same title")
}

test "pins that differ only in their apostrophes are the same song" {
  listed = """
    title,key,tempo,length
    Don’t Look Down,G,124,3:20
    Tailwind,D,140,3:05
    """

  expect run_gig(listed, "--limit 15:00", opener: "Don't Look Down", closer: "Don’t Look Down")
    == refused("the opener and the closer are the same song")
}

test "a must can't be skipped, however its title is typed" {
  listed =
    list_of(["Lights Up", "Last Train Home", "Copper Moon", "Paper Boats", "Don’t Look Down"])
  options = `--limit 30:00 --must "Don’t Look Down" --skip "don't look down"`
  expect run_gig(listed, options) == refused(`"Don’t Look Down" can't be both played and skipped`)
}

test "a skip leaves alone the titles that only look like it" {
  listed = """
    title,key,tempo,length
    Lights Up,G,124,3:20
    Don't Go,D,130,3:00
    Don´t Go,A,140,3:10
    Don't  Go,E,150,3:20
    Last Train Home,E,168,4:45
    """

  sheet = """
    #  Title            Key  BPM  Length  Cost  = key  + tempo  + energy
    1  Lights Up        G    124    3:20
    2  Don´t Go         A    140    3:10    66     40       26         0
    3  Don't  Go        E    150    3:20    20     10       10         0
    4  Last Train Home  E    168    4:45    33      0       33         0

    Total cost: 119
    Length: 14:35 of 20:00
    Found by: chain 1

    Skipped:
      Don't Go (3:00)

    """

  expect run_gig(listed, `--limit 20:00 --skip "don’t go"`) == printed(sheet)
}

test "part of a title names no song, and is quoted as it was typed" {
  listed = list_of(["Lights Up", "Last Train Home", "Slow River", "Paper Boats"])
  expect run_gig(listed, `--limit 30:00 --must "paper boat"`)
    == refused(`the song "paper boat" isn't in the list`)
}
