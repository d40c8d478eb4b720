// Lists that are typed by hand, where a quote mark isn't always meant as one of CSV's.
import ./samples
import ./song_list { parse_list, refusal }
import ./songs { Song }

// No two have the same key, tempo or length, so a song that gets another's is noticed.
fn listed() -> List<Song> {
  [
    samples.song("One", "G", 124, 200),
    samples.song("Two", "D", 108, 215),
    samples.song("Three", "Am", 138, 220),
    samples.song("Four", "E", 152, 185),
  ]
}

// The cells of the header and of each song's row, with columns of notes at `notes_at`.
fn typed_rows(note_count: Size, notes_at: Size) -> List<List<Text>> {
  var rows: List<List<Text>> = [["title", "key", "tempo", "length"]]
  for song in listed() {
    rows.push([song.title, "{song.key}", "{song.tempo}", "{song.length}"])
  }

  for edit row in rows {
    for _ in 0..note_count { row.insert(notes_at, "note") }
  }

  rows
}

fn text_of(rows: [List<Text>], line_end: Str = "\n") -> Text {
  rows.map(row => row.join(",")).join(line_end)
}

fn expect_whole_or_refused(text: Str) {
  found = parse_list(text) catch _ { return }
  expect found == listed()
}

test "two stray quotes lose no song, wherever they are" {
  rows = typed_rows(note_count: 1, notes_at: each(0..=4))
  line_end = each("\n", "\r\n")
  width = rows[0].size
  for first in 0..rows.size * width {
    for second in first..rows.size * width {
      var typed = copy rows
      typed[first / width][first % width].insert(0, `"`)
      typed[second / width][second % width].add(`"`)
      expect_whole_or_refused(text_of(typed, line_end))
    }
  }
}

test "ditto marks lose no song, whichever notes of one or two columns they stand for" {
  (note_count, notes_at) = (each(1, 2), each(0..=4))
  notes = listed().size * note_count

  // Each bit of `dittos` says whether one note is a ditto mark.
  for dittos in 0..(1 << notes) {
    var typed = typed_rows(note_count, notes_at)
    for note in 0..notes {
      if (dittos >> note) % 2 == 1 {
        typed[1 + note / note_count][notes_at + note % note_count] = `"`
      }
    }

    expect_whole_or_refused(text_of(typed))
  }
}

test "a note is refused just when it has a line break and as many commas as the header" {
  (note_count, notes_at, row) = (each(1, 3), each(0, 2, 4), each(0, 1, 4))
  line_break = each("", "\n", "\r\n", "\r")
  for comma_count in 0..=8 {
    commas = ",".repeat(comma_count)
    for note in ["{line_break}{commas}", "{commas}{line_break}", "a{line_break}{commas}b"] {
      var typed = typed_rows(note_count, notes_at)
      typed[row][notes_at] = "\"{note}\""
      if line_break != "" and comma_count >= 3 + note_count {
        message = "line {row + 1}: a quoted cell runs over several lines, and may hide songs"
        expect refusal(text_of(typed)) == message
      } else {
        expect parse_list(text_of(typed)) == listed()
      }
    }
  }
}
