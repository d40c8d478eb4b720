import ./samples { song, titles }

// Chooses among songs of 200, 300 and 100 seconds, between pins that take 360.
fn choose_within(limit: Length, musts: [Song] = [], gap: Gap = no_gap) -> Placement {
  others = [song("a", seconds: 200), song("b", seconds: 300), song("c", seconds: 100)]
  Lineup.new(song("open"), song("close"), musts, limit, gap).filled_from_top(others)
}

test "songs that fill the limit exactly are all chosen" {
  placement = choose_within(Length { seconds: 960 })
  expect titles(placement.lineup.songs) == "open a b c close" and placement.unplaced.is_empty()
}

test "one second less drops the song that's listed last" {
  placement = choose_within(Length { seconds: 959 })
  expect titles(placement.lineup.songs) == "open a b close" and titles(placement.unplaced) == "c"
}

test "a short song still gets in after a long one didn't fit" {
  placement = choose_within(Length { seconds: 660 })
  expect titles(placement.lineup.songs) == "open a c close" and titles(placement.unplaced) == "b"
}

test "the pins alone have to fit" {
  expect titles(choose_within(Length { seconds: 360 }).lineup.songs) == "open close"
  expect choose_within(Length { seconds: 359 }) fails TooLong.pins
}

test "musts get their time before the top of the list does" {
  placement = choose_within(Length { seconds: 660 }, [song("must", seconds: 101)])
  expect titles(placement.lineup.songs) == "open must c close"
    and titles(placement.unplaced) == "a b"
}

test "musts may fill the limit exactly, and are only blamed if the pins fit" {
  musts = [song("x", seconds: 10), song("y", seconds: 30)]
  expect titles(choose_within(Length { seconds: 400 }, musts).lineup.songs) == "open x y close"
  expect choose_within(Length { seconds: each(360, 399) }, musts) fails TooLong.musts(400)
  expect choose_within(Length { seconds: 359 }, musts) fails TooLong.pins
}

test "huge lengths don't overflow" {
  most = Int.max_value()
  huge = song("huge", seconds: most)
  limit = Length { seconds: most }
  expect Lineup.new(huge, huge, [], limit, no_gap) fails TooLong.pins
  expect choose_within(limit, [huge, huge]) fails TooLong.musts(18_446_744_073_709_551_974)

  pins = Lineup.new(song("open"), song("close"), [], limit, no_gap)
  expect pins.filled_from_top([huge]).unplaced == [huge]
}

test "the candidates are the songs that fit beside the pins, from the shortest, however listed" {
  others = [song("b", seconds: 200), song("c", seconds: 201), song("a", seconds: 200), song("d")]
  pins = Lineup.new(song("open"), song("close"), [], Length { seconds: 560 }, no_gap)
  expect titles(pins.open_to(others).lineup.candidates) == "d a b"
  expect titles(pins.open_to(others.reversed()).lineup.candidates) == "d a b"
  expect titles(pins.open_to(others).left_out([pins.songs[0], others[2], pins.songs[1]])) == "b c d"
}

const ten = Gap { seconds: 10 }

test "there's a pause between each two songs, and none after the closer" {
  expect titles(choose_within(Length { seconds: 1000 }, [], ten).lineup.songs) == "open a b c close"
  expect titles(choose_within(Length { seconds: 999 }, [], ten).lineup.songs) == "open a b close"
  expect titles(choose_within(Length { seconds: 370 }, [], ten).lineup.songs) == "open close"
  expect choose_within(Length { seconds: 369 }, [], ten) fails TooLong.pins
}

test "musts need time for their pauses too" {
  musts = [song("x", seconds: 10), song("y", seconds: 30)]
  placement = choose_within(Length { seconds: 430 }, musts, ten)
  expect titles(placement.lineup.songs) == "open x y close"
  expect choose_within(Length { seconds: each(370, 429) }, musts, ten) fails TooLong.musts(400)
}

test "a candidate has to fit with its pause" {
  pins = Lineup.new(song("open"), song("close"), [], Length { seconds: 580 }, ten)
  others = [song("a", seconds: 200), song("b", seconds: 201)]
  expect titles(pins.open_to(others).lineup.candidates) == "a"
}

test "huge pauses don't overflow" {
  most = Int.max_value()
  limit = Length { seconds: most }
  expect choose_within(limit, [], Gap { seconds: most }) fails TooLong.pins

  longest = Gap { seconds: most - 360 }
  expect titles(choose_within(limit, [], longest).lineup.songs) == "open close"
  expect choose_within(limit, [song("x"), song("y")], longest) fails TooLong.musts(720)

  half = Gap { seconds: (most - 560) / 2 }
  expect titles(choose_within(limit, [], half).lineup.songs) == "open a close"
}
