fn key(name: Str) -> MusicalKey { parse(name) else panic("the test names a real key") }

// The circle as it's drawn in a theory book, with each minor key beside its relative major.
const majors: List<Text> = ["C", "G", "D", "A", "E", "B", "F#", "Db", "Ab", "Eb", "Bb", "F"]

const minors: List<Text> = [
  "Am", "Em", "Bm", "F#m", "C#m", "G#m", "Ebm", "Bbm", "Fm", "Cm", "Gm", "Dm",
]

test "the distance is the shorter way around the circle" {
  steps_by_offset = [0, 1, 2, 3, 4, 5, 6, 5, 4, 3, 2, 1]
  for start in 0..12 {
    for offset, steps in steps_by_offset {
      end = (start + offset) % 12
      expect distance(key(majors[start]), key(majors[end])) == steps
      expect distance(key(minors[start]), key(majors[end])) == steps
      expect distance(key(majors[start]), key(minors[end])) == steps
      expect distance(key(minors[start]), key(minors[end])) == steps
    }
  }
}

test "two spellings of one key are no steps apart" {
  expect distance(key("F#"), key("Gb")) == 0
  expect distance(key("Cb"), key("B")) == 0
  expect distance(key("D#m"), key("Ebm")) == 0
}

test "a key reads back as it's printed" (printed: MusicalKey) {
  expect parse("{printed}") == printed
}

test "a key may be written out" {
  expect key("B♭ Minor") == key("Bbm")
  expect key("F♯maj") == key("F#")
  expect key("A min") == key("Am")
  expect parse("B♭\u{a0}minor") == key("Bbm")
}

expect parse(each("", "H", "a", "AM", "C##", "Cm7", "m", "D dorian")) is none
