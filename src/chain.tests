import ./costs
import ./samples { is_full_set, lineup_of, open_lineup, random_lineup, song, titles }
import ./songs { Song }

fn annealed(lineup: Frozen<Lineup>, seed: Int) -> Chain {
  var chain = Chain.new(lineup, random.new(seed))
  for round in 0..=20 { chain.anneal(500, F64(round) / 20.0) }
  chain
}

// Tries every order of the songs from `at` up to the closer.
fn lowest_cost(edit songs: [Song], at: Int) -> Int {
  var lowest = costs.total(songs)
  for other in at..songs.size - 1 {
    songs.swap(at, other)
    lowest = min(lowest, lowest_cost(edit songs, at + 1))
    songs.swap(at, other)
  }

  lowest
}

test "a chain finds the best of all orders of a short set" {
  lineup = random_lineup(each(2..=8), seed: each(0..4))
  var songs = copy lineup.songs
  expect annealed(lineup, 1).best.cost == lowest_cost(edit songs, 1)
}

// Tries every order of every full set that adds candidates from `from` on.
fn lowest_full_cost(lineup: Lineup, take set: List<Song>, from: Int) -> Int? {
  if from == lineup.candidates.size {
    return if is_full_set(set, lineup) { lowest_cost(edit set, 1) } else { none }
  }

  with_it = set[..1] + [lineup.candidates[from]] + set[1..]
  [set, with_it].filter_map(next => lowest_full_cost(lineup, next, from + 1)).min()
}

test "a chain picks the best of all full sets of a short list" {
  lineup =
    open_lineup(each(4..=10), must_count: each(0, 1), seed: each(0..4), gap_seconds: each(0, 45))
  best = annealed(lineup, 1).best
  expect is_full_set(best.songs, lineup) and best.cost == lowest_full_cost(lineup, lineup.songs, 0)
}

test "a chain walks the circle of fifths and speeds up" {
  names: List<Text> = ["C", "G", "D", "A", "E", "B", "F#", "Db", "Ab", "Eb", "Bb", "F"]
  lineup = lineup_of(List.filled_by(12, at => song(names[at], names[at], 80 + 8 * at)))
  expect titles(annealed(lineup, 1).best.songs) == names.join(" ")
}

test "a hot chain wanders, but remembers its best order" {
  var chain = annealed(random_lineup(20), 1)
  settled = chain.current.cost
  chain.anneal(500, 0.0)
  expect chain.current.cost > settled + 100 and chain.best.cost <= settled
}

test "a chain's best is the cheapest order that it passed through, even in the middle of a round" {
  var chain = Chain.new(random_lineup(12), random.new(each(0..5)))
  var watched = copy chain, lowest = chain.current.cost
  for _ in 0..300 {
    watched.anneal(1, 0.0)
    lowest = min(lowest, watched.current.cost)
  }

  chain.anneal(300, 0.0)
  expect chain.current == watched.current and chain.best.cost == lowest
}

test "songs that are all alike cost nothing" {
  expect annealed(lineup_of(List.filled_by(6, at => song("{at}"))), 1).best.cost == 0
}

test "a restart takes up a better order as the chain's best, but not a worse one" {
  lineup = random_lineup(12)
  var fresh = Chain.new(lineup, random.new(2)), finished = annealed(lineup, 1)
  poor = fresh.best
  good = finished.best
  fresh.restart(good)
  finished.restart(poor)
  expect fresh.current == good and fresh.best == good
  expect finished.current == poor and finished.best == good
}
