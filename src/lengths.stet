// The length of a song, a set or a gap, as it's written on a set list.

pub type Seconds = Int where it >= 1
pub data Length { seconds: Seconds }

pub Length is Shown {
  fn text(self) -> Text { format(@seconds) }
}

pub Length is FromText {
  misfit = "must be a length such as 3:45 or 1:30:00"

  fn read(text: Str) -> Length? { Length { seconds: try Seconds.of(try parse(text)) } }
}

// The time between one song and the next, which the user's messages call a pause. Unlike a length,
// it may be 0:00.
pub type GapSeconds = Int where it >= 0
pub data Gap { seconds: GapSeconds }

pub const no_gap = Gap { seconds: 0 }

pub Gap is Shown {
  fn text(self) -> Text { format(@seconds) }
}

pub Gap is FromText {
  misfit = "must be a length such as 0:20 or 1:30"

  fn read(text: Str) -> Gap? { Gap { seconds: try GapSeconds.of(try parse(text)) } }
}

// Reads m:ss or h:mm:ss as a number of seconds.
fn parse(text: Str) -> Int? {
  (first, rest) = text.cut(':')
  var seconds = try first.parse_digits(10)
  parts = (try rest).split(':').list()
  if parts.size > 2 { return none }
  for part in parts {
    sixtieths = try part.parse_digits(10)
    if part.size != 2 or sixtieths >= 60 { return none }
    seconds = try (try seconds.checked_mul(60)).checked_add(sixtieths)
  }

  seconds
}

// Writes m:ss, or h:mm:ss from an hour up.
pub fn format(seconds: i128) -> Text {
  require seconds >= 0

  minutes = seconds / 60
  last_part = Int(seconds % 60).zero_pad(2)
  if minutes < 60 { return "{minutes}:{last_part}" }
  "{minutes / 60}:{Int(minutes % 60).zero_pad(2)}:{last_part}"
}
