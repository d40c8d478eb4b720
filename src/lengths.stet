// The length of a song or a set, as it's written on a set list.

pub type Seconds = Int where it >= 1
pub data Length { seconds: Seconds }

pub Length is Shown {
  fn text(self) -> Text { format(@seconds) }
}

pub Length is FromText {
  misfit = "must be a length such as 3:45 or 1:30:00"

  fn read(text: Str) -> Length? {
    (first, rest) = text.cut(':')
    var seconds = try first.parse_digits(10)
    parts = (try rest).split(':').list()
    if parts.size > 2 { return none }
    for part in parts {
      sixtieths = try part.parse_digits(10)
      if part.size != 2 or sixtieths >= 60 { return none }
      seconds = try (try seconds.checked_mul(60)).checked_add(sixtieths)
    }

    Length { seconds: try Seconds.of(seconds) }
  }
}

// Writes m:ss, or h:mm:ss from an hour up.
pub fn format(seconds: i128) -> Text {
  require seconds >= 0

  minutes = seconds / 60
  last_part = Int(seconds % 60).zero_pad(2)
  if minutes < 60 { return "{minutes}:{last_part}" }
  "{minutes / 60}:{Int(minutes % 60).zero_pad(2)}:{last_part}"
}
