// Musical keys, and how far apart they are on the circle of fifths.
import unicode

// `fifths` is how many fifths above C a note is, and `semitones` how many semitones. The code
// counts in fifths and its claims count in semitones, so each column checks the other.
pub table Letter | symbol: Str | fifths: Int | semitones: Int {
  f              | "F"         | -1          | 5
  c              | "C"         | 0           | 0
  g              | "G"         | 1           | 7
  d              | "D"         | 2           | 2
  a              | "A"         | 3           | 9
  e              | "E"         | 4           | 4
  b              | "B"         | 5           | 11
}

pub table Accidental | symbol: Str | fifths: Int | semitones: Int {
  flat               | "b"         | -7          | -1
  natural            | ""          | 0           | 0
  sharp              | "#"         | 7           | 1
}

pub type Mode = major | minor
pub data MusicalKey { letter: Letter, accidental: Accidental = :natural, mode: Mode = :major }
pub type Steps = Int where 0 <= it <= 6

// The key's place on the circle, where C major is 0 and G major is 1.
fn MusicalKey.place(self) -> Int {
  to_relative_major = if @mode is :minor { -3 } else { 0 }
  (@letter.fifths + @accidental.fifths + to_relative_major).floor_mod(12)
}

// The home note of the key, or of its relative major, in semitones above C.
spec fn major_tonic(key: MusicalKey) -> Int {
  key.letter.semitones + key.accidental.semitones + if key.mode is :minor { 3 } else { 0 }
}

// Whether so many fifths, of seven semitones each, lead up or down from one key to the other.
spec fn are_fifths_apart(a: MusicalKey, b: MusicalKey, fifths: Int) -> Bool {
  interval = major_tonic(b) - major_tonic(a)
  (interval - 7 * fifths).floor_mod(12) == 0 or (interval + 7 * fifths).floor_mod(12) == 0
}

pub fn distance(a: MusicalKey, b: MusicalKey) -> Steps {
  // That many fifths lead from one key to the other, and no fewer do.
  claim are_fifths_apart(a, b, result)
  claim every fewer in 0..result { not are_fifths_apart(a, b, fewer) }

  one_way = (a.place() - b.place()).abs()
  min(one_way, 12 - one_way)
}

pub MusicalKey is Shown {
  fn text(self) -> Text {
    "{@letter.symbol}{@accidental.symbol}{if @mode is :minor { "m" } else { "" }}"
  }
}

// Reads a key such as "C", "F#m" or "Bb minor". Some charts write "a" for A minor and others for
// A major, so a small letter is refused.
pub fn parse(text: Str) -> MusicalKey? {
  spelled = text.replace("♯", "#").replace("♭", "b")
  for letter in Letter.all {
    for accidental in Accidental.all {
      suffix = spelled.strip_prefix("{letter.symbol}{accidental.symbol}") else continue
      if parse_mode(unicode.trim(suffix)) is some(mode) {
        return MusicalKey { letter, accidental, mode }
      }
    }
  }

  none
}

fn parse_mode(suffix: Str) -> Mode? {
  if suffix == "m" { return :minor }
  match suffix.lower_ascii() {
    "" | "maj" | "major" => :major
    "min" | "minor" => :minor
    else => none
  }
}
