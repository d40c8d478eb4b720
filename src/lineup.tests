import ./samples { song, titles }

// Chooses among songs of 200, 300 and 100 seconds, between pins that take 360.
fn choose_within(limit: Length) -> Choice {
  others = [song("a", seconds: 200), song("b", seconds: 300), song("c", seconds: 100)]
  choose(song("open"), song("close"), others, limit)
}

test "songs that fill the limit exactly are all chosen" {
  choice = choose_within(Length { seconds: 960 })
  expect titles(choice.lineup.songs) == "open a b c close" and choice.left_out.is_empty()
}

test "one second less drops the song that's listed last" {
  choice = choose_within(Length { seconds: 959 })
  expect titles(choice.lineup.songs) == "open a b close" and titles(choice.left_out) == "c"
}

test "a short song still gets in after a long one didn't fit" {
  choice = choose_within(Length { seconds: 660 })
  expect titles(choice.lineup.songs) == "open a c close" and titles(choice.left_out) == "b"
}

test "the pins alone have to fit" {
  expect titles(choose_within(Length { seconds: 360 }).lineup.songs) == "open close"
  expect choose_within(Length { seconds: 359 }) fails PinsTooLong {}
}

test "huge lengths don't overflow" {
  most = Int.max_value()
  huge = song("huge", seconds: most)
  expect choose(huge, huge, [], Length { seconds: most }) fails PinsTooLong {}
  expect choose(song("open"), song("close"), [huge], Length { seconds: most }).left_out == [huge]
}
