// The leader's list of songs, which is a CSV file.
import csv
import unicode
import ./keys { MusicalKey }
import ./lengths { Length }

// Beats per minute. The top is far above any real tempo, and keeps costs from overflowing.
pub type Tempo = Int where 1 <= it <= 10_000

pub data Song { title: Text, key: MusicalKey, tempo: Tempo, length: Length }

pub table Mistake | message: Str {
  blank_title     | "the title is blank"
  repeated_title  | "an earlier song has the same title"
  bad_key         | "the key must be one such as C, F#m or Bb minor"
  bad_tempo       | "the tempo must be a whole number from 1 to 10,000"
  bad_length      | "the length must be one such as 3:45"
}

pub type ListError =
  | missing_column(line: Int, Text)
  | bad_song(line: Int, Mistake)
  | may_hide_songs(line: Int)
  | bad_csv(csv.ParseError)

pub ListError is Shown {
  fn text(self) -> Text {
    match self {
      :missing_column(line, name) => "line {line}: the header must name a column \"{name}\""
      :bad_song(line, mistake) => "line {line}: {mistake.message}"
      :may_hide_songs(line) =>
        "line {line}: a quoted cell runs over several lines, and may hide songs"
      :bad_csv(error) => "{error}"
    }
  }
}

const columns: List<Text> = ["title", "key", "tempo", "length"]

// What titles are compared by. A spreadsheet curls the quotes that a terminal leaves straight.
fn title_key(title: Str) -> Text {
  straight = title.replace("‘", "'").replace("’", "'").replace("“", `"`).replace("”", `"`)
  unicode.name_key(straight)
}

pub spec fn has_title(song: Song, title: Str) -> Bool { title_key(song.title) == title_key(title) }

pub spec fn is_named(song: Song, titles: [Text]) -> Bool {
  any title in titles { has_title(song, title) }
}

pub spec fn are_listed(titles: [Text], songs: [Song]) -> Bool {
  every title in titles {
    any song in songs { has_title(song, title) }
  }
}

pub spec fn has_no_repeats(songs: [Song]) -> Bool {
  songs.all_distinct(song => title_key(song.title))
}

// Returns the songs in the order that they're listed.
pub fn parse_list(text: Str) -> List<Song> {
  claim if succeeds { has_no_repeats(result) }

  parse_rows(text) catch csv.ParseError(error) { fail ListError.bad_csv(error) }
}

fn parse_rows(text: Str) -> List<Song> {
  // A named reader would refuse a short empty row, or two other columns with the same name.
  var rows = csv.reader(text, ',')
  names = read_header(edit rows)

  var songs = List<Song>(), titles = Set<Text>()
  while next_filled_row(edit rows) {
    invariant has_no_repeats(songs)
    invariant every song in songs { titles.has(title_key(song.title)) }

    check_for_hidden_songs(rows, names.size)
    if rows.row.size != names.size {
      fail csv.ParseError { line: rows.line, kind: :wrong_cell_count }
    }

    song = parse_song(names, rows.row) catch mistake { fail ListError.bad_song(rows.line, mistake) }
    if not titles.add(title_key(song.title)) { fail ListError.bad_song(rows.line, :repeated_title) }

    songs.push(song)
  }

  songs
}

// A spreadsheet saves an empty row as a line of commas.
fn next_filled_row(edit rows: csv.Reader) -> Bool {
  while rows.next() {
    if rows.row.any(cell => not unicode.trim(cell).is_empty()) { return true }
  }

  false
}

// CSV reads all that's between two stray quotes, such as ditto marks, as one cell. A cell that has
// swallowed a row has its line break and its commas.
fn check_for_hidden_songs(rows: csv.Reader, column_count: Size) {
  for cell in rows.row {
    has_line_break = cell.has('\n') or cell.has('\r')
    if has_line_break and cell.count(",") >= column_count - 1 {
      fail ListError.may_hide_songs(rows.line)
    }
  }
}

// Returns the names of all the columns, in lower case.
fn read_header(edit rows: csv.Reader) -> List<Text> {
  if not next_filled_row(edit rows) { fail ListError.missing_column(1, columns[0]) }
  check_for_hidden_songs(rows, rows.row.size)
  names = rows.row.map(name => unicode.trim(name).lower_ascii())
  for column in columns {
    if not names.has(column) { fail ListError.missing_column(rows.line, column) }
    if names.count(name => name == column) > 1 {
      fail csv.ParseError { line: rows.line, kind: :duplicate_column }
    }
  }

  names
}

fn parse_song(names: [Text], row: [Text]) -> Song {
  title = cell(names, row, "title")
  if title.is_empty() { fail Mistake.blank_title }
  key = keys.parse(cell(names, row, "key")) else fail Mistake.bad_key
  beats = cell(names, row, "tempo").parse_digits(10) else fail Mistake.bad_tempo
  tempo = Tempo.of(beats) else fail Mistake.bad_tempo
  length = Length.read(cell(names, row, "length")) else fail Mistake.bad_length
  Song { title, key, tempo, length }
}

fn cell(names: [Text], row: [Text], column: Str) -> Text {
  at = names.find_where(name => name == column) else panic("the header was checked for each column")
  unicode.trim(row[at])
}

// Returns the position of the song with this title, whatever its case or the curl of its quotes.
pub fn find(songs: [Song], title: Str) -> Size? {
  claim if result is some(at) {
    at < songs.size and has_title(songs[at], title)
  } else {
    every song in songs { not has_title(song, title) }
  }

  wanted = title_key(title)
  songs.find_where(song => title_key(song.title) == wanted)
}

pub data UnknownTitle { title: Text }

// Returns the songs with these titles, once each, in the order that they're listed.
pub fn find_all(songs: [Song], titles: [Text]) -> List<Song> {
  claim succeeds == are_listed(titles, songs)
  claim if succeeds { result == songs.filter(song => is_named(song, titles)) }

  // Working out a key for each song of a long list takes time.
  if titles.is_empty() { return [] }

  wanted = Set.of(titles.map(title => title_key(title)))
  named = songs.filter(song => wanted.has(title_key(song.title)))
  found = Set.of(named.map(song => title_key(song.title)))
  for title in titles {
    if not found.has(title_key(title)) { fail UnknownTitle { title } }
  }

  named
}

pub proof fn listed_once(songs: [Song], song: Song) {
  require has_no_repeats(songs)
  claim songs.count_of(song) == if songs.has(song) { 1 } else { 0 }

  if songs.size > 0 { listed_once(songs[..songs.size - 1], song) }
}

pub proof fn title_names_one_song(songs: [Song], song: Song) {
  require has_no_repeats(songs), songs.has(song)
  claim every other in songs { other == song or not has_title(other, song.title) }
}

pub proof fn part_has_no_repeats(part: [Song], songs: [Song]) {
  require has_no_repeats(songs), every song: Song { part.count_of(song) <= songs.count_of(song) }
  claim has_no_repeats(part)

  prove every song in part { songs.has(song) }
}
