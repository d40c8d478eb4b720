// Which lists are read, and which are refused.
import server/scenarios { CommandResult }
import ../main { pinned, printed, refused, run_gig, run_tool, short_list }

with scenarios

test "a spreadsheet's list is read, whatever the order of its columns and the spelling of its keys" {
  rows = [
    "\u{feff}Length, Tempo ,Singer,KEY,Title",
    "3:20,124,Ann,G major,Lights Up",
    ",,,,",
    "3:10, 132 ,,F♯,Sharp Turn",
    `3:30,96,Joe,B♭ minor,"Hello, Goodbye"`,
    "",
    "4:00,110,Ann,Gb, Glass Hour ",
    "4:45,168,Joe,E,Last Train Home",
  ]

  sheet = """
    #  Title            Key  BPM  Length  Cost  = key  + tempo  + energy
    1  Lights Up        G    124    3:20
    2  Hello, Goodbye   Bbm   96    3:30   607    360       79       168
    3  Glass Hour       Gb   110    4:00    30     10       20         0
    4  Sharp Turn       F#   132    3:10    49      0       49         0
    5  Last Train Home  E    168    4:45   170     40      130         0

    Total cost: 856
    Length: 18:45 of 1:30:00
    Found by: chain 1

    """

  expect run_gig(rows.join("\r\n") + "\r\n", "--limit 90:00") == printed(sheet)
}

test "a list that can't be read is refused" {
  expect run_tool("x --opener a --closer b --limit 20:00") == refused(`"x": no such file or folder`)
  listed = "{short_list}\nOdd,H,100,3:00"
  expect run_tool("{pinned} --limit 20:00", listed)
    == refused("line 7: the key must be one such as C, F#m or Bb minor")
}

test "a mistake's line counts the empty rows and the lines of the notes above it" {
  listed = """
    title,key,tempo,length,notes
    Lights Up,G,124,3:20,"capo 2
    count in"

    Copper Moon,am,92,4:10,
    Last Train Home,E,168,4:45,

    """

  expect run_gig(listed, "--limit 30:00")
    == refused("line 5: the key must be one such as C, F#m or Bb minor")
}

fn refused_for_hidden_songs(line: Int) -> CommandResult {
  refused("line {line}: a quoted cell runs over several lines, and may hide songs")
}

test "ditto marks don't make a song vanish" {
  listed = """
    title,key,tempo,length,notes
    Lights Up,G,124,3:20,capo 2
    Paper Boats,D,108,3:35,"
    Northbound,A,138,3:40,"
    Red Diesel,E,152,3:05,

    """

  expect run_gig(listed, "--limit 30:00", closer: "Red Diesel") == refused_for_hidden_songs(3)
}

test "ditto marks don't give a song the next one's tempo and length" {
  listed = """
    title,key,notes,tempo,length

    Lights Up,G,capo 2,124,3:20
    Paper Boats,D,",108,3:35
    Northbound,A,",138,3:40
    Red Diesel,E,,152,3:05

    """

  expect run_gig(listed.replace("\n", "\r\n"), "--limit 30:00", closer: "Red Diesel")
    == refused_for_hidden_songs(4)
}

test "stray quotes don't join three songs into one title" {
  listed = """
    title,key,tempo,length
    Lights Up,G,124,3:20
    "Paper Boats,D,108,3:35
    Northbound,A,138,3:40
    Wildfire 12",F#m,146,3:50
    Red Diesel,E,152,3:05

    """

  expect run_gig(listed, "--limit 30:00", closer: "Red Diesel") == refused_for_hidden_songs(3)
}

test "a stray quote in the header doesn't make the first song vanish" {
  listed = """
    title,key,tempo,length,"notes
    Paper Boats,D,108,3:35,"
    Lights Up,G,124,3:20,
    Last Train Home,E,168,4:45,

    """

  expect run_gig(listed, "--limit 30:00") == refused_for_hidden_songs(1)
}

test "a real note is refused too, if it has several lines and a row's commas" {
  listed = """
    title,key,tempo,length,notes
    Lights Up,G,124,3:20,"capo 2
    count in"
    Paper Boats,D,108,3:35,"capo 2, slow intro
    D, G, A, Bm"
    Northbound,A,138,3:40,
    Red Diesel,E,152,3:05,

    """

  expect run_gig(listed, "--limit 30:00", closer: "Red Diesel") == refused_for_hidden_songs(4)
}

test "a note may have many commas, or several lines, or be a quoted ditto mark" {
  listed = """
    title,key,tempo,length,notes
    Lights Up,G,124,3:20,"G, C, D, Em, Am, Bm"
    Paper Boats,D,108,3:35,"capo 2, slow intro
    D, G, A"
    Northbound,A,138,3:40,\"\"\"\"
    Red Diesel,E,152,3:05,

    """

  sheet = """
    #  Title        Key  BPM  Length  Cost  = key  + tempo  + energy
    1  Lights Up    G    124    3:20
    2  Paper Boats  D    108    3:35   164     10       26       128
    3  Northbound   A    138    3:40   100     10       90         0
    4  Red Diesel   E    152    3:05    30     10       20         0

    Total cost: 294
    Length: 13:40 of 30:00
    Found by: chain 1

    """

  expect run_gig(listed, "--limit 30:00", closer: "Red Diesel") == printed(sheet)
}
