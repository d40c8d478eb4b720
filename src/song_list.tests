import ./keys { MusicalKey }
import ./samples

pub const header = "title,key,tempo,length\n"

// The message that a list is refused with, or "accepted".
pub fn refusal(text: Str) -> Text {
  _ = parse_list(text) catch e { return "{e}" }
  "accepted"
}

test "columns are found by name, in a file that a spreadsheet saved" {
  text =
    "\u{feff}Length, Tempo ,Key,Title,Singer\r\n3:45, 120 ,F#m,\"Hello, Goodbye\",Ann\r\n,,,,\r\n"
  expect parse_list(text) == [
    Song {
      title: "Hello, Goodbye",
      key: MusicalKey { letter: :f, accidental: :sharp, mode: :minor },
      tempo: 120,
      length: Length { seconds: 225 },
    },
  ]
}

test "an empty row is ignored, wherever it is and however many cells it has" {
  empty = each("", "  ", "\u{a0}", ",", ",,,", " , ,,,,")
  songs = parse_list("{empty}\n{header}{empty}\nOne,C,120,3:00\n{empty}\n")
  expect songs == [samples.song("One")]
  expect parse_list("{empty}\n{header}{empty}\nOne,H,120,3:00") fails :bad_song(4, :bad_key)
}

test "a space of any kind may surround a column's name or a cell, or come inside a key" {
  space = each(" ", "\t", "\u{a0}", "\u{202f}", "\u{3000}")
  list = "title,key,tempo,length\nOne,Bb minor,120,3:00"
  spaced = list.replace(" ", space).replace(",", "{space},{space}")
  expect parse_list(spaced) == [samples.song("One", "Bbm")]
}

test "a space doesn't hide that a column is named twice" {
  expect refusal("title,key,tempo,length,key\u{a0}\nOne,C,120,3:00,D")
    == "two columns have the same name, on line 1"
}

test "other columns may share a name, but one that's read may not" {
  expect parse_list("note,title,key,tempo,length,note,Note\nx,One,C,120,3:00,y,z")
    == [samples.song("One")]
  expect refusal("title,key,tempo,length,Key\nOne,C,120,3:00,D")
    == "two columns have the same name, on line 1"
}

test "a row with a cell too many is refused, since its cells may have shifted" {
  expect refusal("{header}One,C,120,3:00,x")
    == "a row has a different number of cells than the header, on line 2"
}

test "a list reads back as it's written, in its order" (drawn: List<(MusicalKey, Tempo, Length)>) {
  var text = copy header, written = List<Song>()
  for at, (key, tempo, length) in drawn {
    title = "Song {drawn.size - at}"
    text.add("{title},{key},{tempo},{length}\n")
    written.push(Song { title, key, tempo, length })
  }

  expect parse_list(text) == written
}

expect parse_list("{header}Slow,C,1,3:00\nFast,C,10000,3:00").map(song => song.tempo) == [1, 10_000]

test "a mistake is reported with its line" {
  good = "{header}One,C,120,3:00\n"
  expect parse_list("{good} ,C,120,3:00") fails :bad_song(3, :blank_title)
  expect parse_list("{good}ONE,D,90,2:00") fails :bad_song(3, :repeated_title)
  expect parse_list("{good}Two,H,120,3:00") fails :bad_song(3, :bad_key)
  expect parse_list("{good}Two,C,{each("0", "10001", "92.5", "")},3:00") fails :bad_song(
    3,
    :bad_tempo,
  )
  expect parse_list("{good}Two,C,120,180") fails :bad_song(3, :bad_length)
  expect refusal("{good}Two,C,120")
    == "a row has a different number of cells than the header, on line 3"
}

expect refusal("") == `line 1: the header must name a column "title"`
expect refusal("title,key,length\n") == `line 1: the header must name a column "tempo"`

test "a missing column is reported on the header's line" {
  expect refusal("\n,,\ntitle,key,length\n") == `line 3: the header must name a column "tempo"`
}

type EmptyRowCount = Int where 0 <= it <= 5

test "every refusal names the line to mend" (
  above_header: EmptyRowCount,
  below_header: EmptyRowCount,
) {
  empty = each("\n", " ,,\r\n")
  to_header = empty.repeat(above_header)
  to_song = "{to_header}{header}\"Two\nLines\",C,120,3:00\n{empty.repeat(below_header)}"
  (sound_lines, faulty_line) = each(
    (to_header, "title,key,length"),
    (to_header, "title,key,tempo,length,key"),
    (to_header, "title,key,tempo,len\"gth"),
    (to_song, ",C,120,3:00"),
    (to_song, "\"two\nlines\",C,120,3:00"),
    (to_song, "One,H,120,3:00"),
    (to_song, "One,C,fast,3:00"),
    (to_song, "One,C,120,3"),
    (to_song, "One,C,120"),
    (to_song, "\"One,C,120,3:00"),
  )

  message = refusal("{sound_lines}{faulty_line}\n{empty}")
  named = message.words().filter_map(word => word.trim_suffix(":").to_int()).first()
  expect named == sound_lines.count("\n") + 1
}

test "a damaged list is read or refused, without a panic" (position: u8, new_byte: u8) {
  var bytes = concat([header, "\"One, Two\",Bb minor,120,3:00\nThree,F#,90,1:02:03\n"])
  bytes[Int(position) % bytes.size] = new_byte
  _ = refusal(bytes.utf8_lossy())
}
