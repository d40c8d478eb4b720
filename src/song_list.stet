// Reads the leader's list of songs, which is a CSV file.
import csv
import unicode
import ./keys
import ./lengths { Length }
import ./songs { Song, Tempo }
import ./titles { has_no_repeats, title_key }

// The columns that a list has to have. Each case's name is its heading.
pub type Column = title | key | tempo | length

// How many cells a row has, and where each of `Column.all` is among them.
type Header { width: Size, positions: List<Size> }

pub table Mistake | message: Str {
  blank_title     | "the title is blank"
  repeated_title  | "an earlier song has the same title"
  bad_key         | "the key must be one such as C, F#m or Bb minor"
  bad_tempo       | "the tempo must be a whole number from 1 to 10,000"
  bad_length      | "the length must be one such as 3:45"
}

pub type ListError =
  | missing_column(line: Int, Column)
  | bad_song(line: Int, Mistake)
  | may_hide_songs(line: Int)
  | bad_csv(csv.ParseError)

pub ListError is Shown {
  fn text(self) -> Text {
    match self {
      :missing_column(line, column) =>
        "line {line}: the header must name a column \"{column.name}\""
      :bad_song(line, mistake) => "line {line}: {mistake.message}"
      :may_hide_songs(line) =>
        "line {line}: a quoted cell runs over several lines, and may hide songs"
      :bad_csv(error) => "{error}"
    }
  }
}

// Returns the songs in the order that they're listed.
pub fn parse_list(text: Str) -> List<Song> {
  claim if succeeds { has_no_repeats(result) }

  parse_rows(text) catch csv.ParseError(error) { fail ListError.bad_csv(error) }
}

fn parse_rows(text: Str) -> List<Song> {
  // A named reader would refuse a short empty row, or two other columns with the same name.
  var rows = csv.reader(text, ',')
  header = read_header(edit rows)

  var songs = List<Song>(), seen = Set<Text>()
  while next_filled_row(edit rows) {
    invariant has_no_repeats(songs)
    invariant every song in songs { seen.has(title_key(song.title)) }

    check_for_hidden_songs(rows, header.width)
    if rows.row.size != header.width {
      fail csv.ParseError { line: rows.line, kind: :wrong_cell_count }
    }

    song = parse_song(header, rows.row) catch mistake {
      fail ListError.bad_song(rows.line, mistake)
    }

    if not seen.add(title_key(song.title)) { fail ListError.bad_song(rows.line, :repeated_title) }

    songs.push(song)
  }

  songs
}

// A spreadsheet saves an empty row as a line of commas.
fn next_filled_row(edit rows: csv.Reader) -> Bool {
  while rows.next() {
    if rows.row.any(cell => not unicode.trim(cell).is_empty()) { return true }
  }

  false
}

// CSV reads all that's between two stray quotes, such as ditto marks, as one cell. A cell that has
// swallowed a row has its line break and its commas.
fn check_for_hidden_songs(rows: csv.Reader, width: Size) {
  for cell in rows.row {
    has_line_break = cell.has('\n') or cell.has('\r')
    if has_line_break and cell.count(",") >= width - 1 { fail ListError.may_hide_songs(rows.line) }
  }
}

fn read_header(edit rows: csv.Reader) -> Header {
  if not next_filled_row(edit rows) { fail ListError.missing_column(1, Column.all[0]) }
  check_for_hidden_songs(rows, rows.row.size)
  names = rows.row.map(cell => unicode.trim(cell).lower_ascii())
  var positions = List<Size>()
  for column in Column.all {
    at = names.find_where(name => name == column.name)
      else fail ListError.missing_column(rows.line, column)
    if names.count(name => name == column.name) > 1 {
      fail csv.ParseError { line: rows.line, kind: :duplicate_column }
    }

    positions.push(at)
  }

  Header { width: names.size, positions }
}

// What the row has in this column, without the spaces around it.
fn Header.read(self, row: [Text], column: Column) -> Text {
  unicode.trim(row[@positions[Int(column)]])
}

fn parse_song(header: Header, row: [Text]) -> Song {
  title = header.read(row, :title)
  if title.is_empty() { fail Mistake.blank_title }
  key = keys.parse(header.read(row, :key)) else fail Mistake.bad_key
  beats = header.read(row, :tempo).parse_digits(10) else fail Mistake.bad_tempo
  tempo = Tempo.of(beats) else fail Mistake.bad_tempo
  length = Length.read(header.read(row, :length)) else fail Mistake.bad_length
  Song { title, key, tempo, length }
}
