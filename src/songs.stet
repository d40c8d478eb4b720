// The leader's list of songs, which is a CSV file.
import csv
import unicode
import ./keys { MusicalKey }
import ./lengths { Length }

// Beats per minute. The top is far above any real tempo, and keeps costs from overflowing.
pub type Tempo = Int where 1 <= it <= 10_000

pub data Song { title: Text, key: MusicalKey, tempo: Tempo, length: Length }

pub table Mistake | message: Str {
  blank_title     | "the title is blank"
  repeated_title  | "an earlier song has the same title"
  bad_key         | "the key must be one such as C, F#m or Bb minor"
  bad_tempo       | "the tempo must be a whole number from 1 to 10,000"
  bad_length      | "the length must be one such as 3:45"
}

pub type ListError = missing_column(Text) | bad_song(line: Int, Mistake) | bad_csv(csv.ParseError)

pub ListError is Shown {
  fn text(self) -> Text {
    match self {
      :missing_column(name) => "the first line must name a column \"{name}\""
      :bad_song(line, mistake) => "line {line}: {mistake.message}"
      :bad_csv(error) => "{error}"
    }
  }
}

const columns: List<Text> = ["title", "key", "tempo", "length"]

pub spec fn has_title(song: Song, title: Str) -> Bool {
  unicode.name_key(song.title) == unicode.name_key(title)
}

pub spec fn has_no_repeats(songs: [Song]) -> Bool {
  songs.all_distinct(song => unicode.name_key(song.title))
}

// Returns the songs in the order that they're listed.
pub fn parse_list(text: Str) -> List<Song> {
  claim if succeeds { has_no_repeats(result) }

  parse_rows(text) catch csv.ParseError(error) { fail ListError.bad_csv(error) }
}

fn parse_rows(text: Str) -> List<Song> {
  var rows = csv.named_reader(text, ',')
  rows.rename_columns(name => name.trim().lower_ascii())
  for name in columns {
    if not rows.names.has(name) { fail ListError.missing_column(name) }
  }

  var songs = List<Song>(), titles = Set<Text>()
  while rows.next() {
    invariant has_no_repeats(songs)
    invariant every song in songs { titles.has(unicode.name_key(song.title)) }

    // A spreadsheet saves an empty row as a line of commas.
    if rows.row.all(cell => cell.is_blank()) { continue }
    song = parse_song(rows) catch mistake { fail ListError.bad_song(rows.line, mistake) }
    if not titles.add(unicode.name_key(song.title)) {
      fail ListError.bad_song(rows.line, :repeated_title)
    }

    songs.push(song)
  }

  songs
}

fn parse_song(rows: csv.Reader) -> Song {
  title = cell(rows, "title")
  if title.is_empty() { fail Mistake.blank_title }
  key = keys.parse(cell(rows, "key")) else fail Mistake.bad_key
  beats = cell(rows, "tempo").parse_digits(10) else fail Mistake.bad_tempo
  tempo = Tempo.of(beats) else fail Mistake.bad_tempo
  length = Length.read(cell(rows, "length")) else fail Mistake.bad_length
  Song { title, key, tempo, length }
}

fn cell(rows: csv.Reader, column: Str) -> Text {
  unicode.trim(rows.get(column) else panic("the header was checked for each column"))
}

// Returns the position of the song with this title, in upper or lower case.
pub fn find(songs: [Song], title: Str) -> Size? {
  claim if result is some(at) {
    at < songs.size and has_title(songs[at], title)
  } else {
    every song in songs { not has_title(song, title) }
  }

  wanted = unicode.name_key(title)
  songs.find_where(song => unicode.name_key(song.title) == wanted)
}

pub proof fn listed_once(songs: [Song], song: Song) {
  require has_no_repeats(songs)
  claim songs.count_of(song) == if songs.has(song) { 1 } else { 0 }

  if songs.size > 0 { listed_once(songs[..songs.size - 1], song) }
}

pub proof fn title_names_one_song(songs: [Song], song: Song) {
  require has_no_repeats(songs), songs.has(song)
  claim every other in songs { other == song or not has_title(other, song.title) }
}
