import ./samples
import ./song_list { header, parse_list, refusal }

test "a title is found in any case" {
  songs = parse_list("{header}One,C,120,3:00\nÉté,G,90,2:00\n")
  expect find(songs, "éTÉ") == 1 and find(songs, "On") is none
}

// What may be typed in a title, and what it counts as. The last rows only look like the first.
table Mark     | typed: Str | counts_as: Str {
  single       | "'"        | "'"
  left_single  | "\u{2018}" | "'"
  right_single | "\u{2019}" | "'"
  double       | "\""       | "\""
  left_double  | "\u{201c}" | "\""
  right_double | "\u{201d}" | "\""
  small        | "é"        | "é"
  capital      | "É"        | "é"
  nothing      | ""         | ""
  backtick     | "`"        | "`"
  acute        | "\u{b4}"   | "\u{b4}"
  modifier     | "\u{2bc}"  | "\u{2bc}"
  prime        | "\u{2032}" | "\u{2032}"
  low_single   | "\u{201a}" | "\u{201a}"
  low_double   | "\u{201e}" | "\u{201e}"
  invisible    | "\u{200e}" | "\u{200e}"
}

fn list_of(titles: [Str]) -> Text {
  header + titles.map(title => "\"{title.replace("\"", "\"\"")}\",C,120,3:00\n").join("")
}

// Checks both places where titles meet: a pin with the list, and a song with those above it.
fn expect_compared(one: Str, other: Str, is_same: Bool) {
  listed = parse_list(list_of([one]))
  expect listed == [samples.song(one)]
  expect (find(listed, other) == 0) == is_same
  expect refusal(list_of([one, "Between", other]))
    == if is_same { "line 4: an earlier song has the same title" } else { "accepted" }
}

test "a title is the same song however each of its quotes is typed" (marks: List<(Mark, u8)>) {
  var one = "", other = ""
  for (mark, choice) in marks {
    alike = Mark.all.filter(candidate => candidate.counts_as == mark.counts_as)
    one.add(mark.typed)
    other.add(alike[Int(choice) % alike.size].typed)
  }

  expect_compared("{one}Song{other}", "{other}Song{one}", is_same: true)
}

test "two marks in a title match just when they count as the same" {
  (one, other) = (each(Mark.all), each(Mark.all))
  expect_compared("Don{one.typed}t", "Don{other.typed}t", one.counts_as == other.counts_as)
}

test "a dotless i is a letter of its own" { expect_compared("Işık", "IŞIK", is_same: false) }

test "a doubled or no-break space inside a title makes another title" {
  expect_compared("Slow River", "Slow{each("  ", "\u{a0}")}River", is_same: false)
}
