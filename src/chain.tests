import ./costs
import ./samples { lineup_of, random_lineup, song, titles }
import ./songs { Song }

fn annealed(lineup: Frozen<Lineup>, seed: Int) -> Chain {
  var chain = Chain.new(lineup, random.new(seed))
  for round in 0..=20 { chain.anneal(500, F64(round) / 20.0) }
  chain
}

// Tries every order of the songs from `at` up to the closer.
fn lowest_cost(edit songs: [Song], at: Int) -> Int {
  var lowest = costs.total(songs)
  for other in at..songs.size - 1 {
    songs.swap(at, other)
    lowest = min(lowest, lowest_cost(edit songs, at + 1))
    songs.swap(at, other)
  }

  lowest
}

test "a chain finds the best of all orders of a short set" {
  lineup = random_lineup(each(2..=8), seed: each(0..4))
  var songs = copy lineup.songs
  expect annealed(lineup, 1).best.cost == lowest_cost(edit songs, 1)
}

test "a chain walks the circle of fifths and speeds up" {
  names: List<Text> = ["C", "G", "D", "A", "E", "B", "F#", "Db", "Ab", "Eb", "Bb", "F"]
  lineup = lineup_of(List.filled_by(12, at => song(names[at], names[at], 80 + 8 * at)))
  expect titles(annealed(lineup, 1).best.songs) == names.join(" ")
}

test "a hot chain wanders, but remembers its best order" {
  var chain = annealed(random_lineup(20), 1)
  settled = chain.current.cost
  chain.anneal(500, 0.0)
  expect chain.current.cost > settled + 100 and chain.best.cost <= settled
}

test "a chain's best is the cheapest order that it passed through, even in the middle of a round" {
  var chain = Chain.new(random_lineup(12), random.new(each(0..5)))
  var watched = copy chain, lowest = chain.current.cost
  for _ in 0..300 {
    watched.anneal(1, 0.0)
    lowest = min(lowest, watched.current.cost)
  }

  chain.anneal(300, 0.0)
  expect chain.current == watched.current and chain.best.cost == lowest
}

test "songs that are all alike cost nothing" {
  expect annealed(lineup_of(List.filled_by(6, at => song("{at}"))), 1).best.cost == 0
}

test "a restart takes up a better order as the chain's best, but not a worse one" {
  lineup = random_lineup(12)
  var fresh = Chain.new(lineup, random.new(2)), finished = annealed(lineup, 1)
  poor = fresh.best
  good = finished.best
  fresh.restart(good)
  finished.restart(poor)
  expect fresh.current == good and fresh.best == good
  expect finished.current == poor and finished.best == good
}
