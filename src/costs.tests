import ./samples { song }

fn at_tempos(tempos: [songs.Tempo]) -> List<Song> { tempos.map(tempo => song("x", tempo: tempo)) }

test "each part of a transition's cost" {
  expect transition(song("a", "C", 120), song("b", "Am", 120), 1, 4).total() == 0
  expect transition(song("a", "C", 120), song("b", "D", 135), 1, 4)
    == Transition { key: 40, tempo: 23, energy: 0 }
  expect transition(song("a", "C", 120), song("b", "F#", 110), 1, 3)
    == Transition { key: 360, tempo: 10, energy: 80 }
}

test "energy is rounded up once, at the end" {
  // 24 × 5 × 2 ÷ 7 is 34.3.
  expect transition(song("a", "C", 120), song("b", "C", 115), 2, 7).energy == 35
}

test "only the last transition may slow down for free, and it still pays for the rest" {
  from = song("a", "C", 120)
  expect transition(from, song("b", "D", 100), 3, 4)
    == Transition { key: 40, tempo: 40, energy: 360 }
  expect transition(from, song("b", "D", 100), 4, 4) == Transition { key: 40, tempo: 0, energy: 0 }
  expect transition(from, song("b", "D", 140), 4, 4) == Transition { key: 40, tempo: 40, energy: 0 }
}

test "the total adds up every transition" {
  expect total([song("a", "C", 120), song("b", "G", 110), song("c", "A", 100)])
    == (10 + 10 + 120) + (40 + 0 + 0)
}

test "small steps in tempo are cheaper than a leap" {
  expect total(at_tempos([100, 120, 140])) < total(at_tempos([100, 100, 140]))
}

test "before the closer, it's cheaper to end by rising than by falling" {
  expect total(at_tempos([120, 100, 110, 120, 120])) < total(at_tempos([120, 140, 130, 120, 120]))
}

test "before the closer, slowing down later never costs less" (from: Song, to: Song, number: u8) {
  early = Int(number) + 1
  expect transition(from, to, early, 300).total() <= transition(from, to, early + 1, 300).total()
}
