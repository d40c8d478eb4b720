// What it costs to go from one song to the next. A lower cost is a smoother set.
import ./keys
import ./songs { Song }

pub data Transition { key: Int, tempo: Int, energy: Int }

pub fn Transition.total(self) -> Int { @key + @tempo + @energy }

// The formula in README.md, for the transition into `songs[at]`.
spec fn key_cost(songs: [Song], at: Int) -> Int {
  require 1 <= at < songs.size

  steps = keys.distance(songs[at - 1].key, songs[at].key)
  10 * steps * steps
}

spec fn is_drop_into_closer(songs: [Song], at: Int) -> Bool {
  require 1 <= at < songs.size

  at == songs.size - 1 and songs[at].tempo < songs[at - 1].tempo
}

spec fn tempo_cost(songs: [Song], at: Int) -> Int {
  require 1 <= at < songs.size

  if is_drop_into_closer(songs, at) { return 0 }
  change = songs[at].tempo - songs[at - 1].tempo
  (change * change).ceil_div(10)
}

spec fn energy_cost(songs: [Song], at: Int) -> Int {
  require 1 <= at < songs.size

  if is_drop_into_closer(songs, at) { return 0 }
  drop = max(songs[at - 1].tempo - songs[at].tempo, 0)
  (24 * drop * at).ceil_div(songs.size - 1)
}

spec fn cost_into(songs: [Song], at: Int) -> Int {
  require 1 <= at < songs.size

  key_cost(songs, at) + tempo_cost(songs, at) + energy_cost(songs, at)
}

// The cost of going from `from` to `to` as transition `number` of `count`, counting from 1.
pub fn transition(from: Song, to: Song, number: Int, count: Int) -> Transition {
  require 1 <= number <= count

  // No rough transition can be paid for by another, and only a drop before the closer costs energy.
  claim result.key >= 0 and result.tempo >= 0 and result.energy >= 0
  claim (result.energy == 0) == (to.tempo >= from.tempo or number == count)

  // Squares make one leap cost more than the same distance in small steps.
  steps = keys.distance(from.key, to.key)
  key = 10 * steps * steps
  change = to.tempo - from.tempo

  // Slowing down into the closer is the leader's own choice.
  if number == count and change < 0 { return Transition { key, tempo: 0, energy: 0 } }

  Transition {
    key,
    tempo: (change * change).ceil_div(10),
    energy: if change < 0 { (24 * -change * number).ceil_div(count) } else { 0 },
  }
}

// The cost of the transition that leads into `songs[at]`.
pub fn transition_into(songs: [Song], at: Int) -> Transition {
  require 1 <= at < songs.size
  claim result.key == key_cost(songs, at)
  claim result.tempo == tempo_cost(songs, at)
  claim result.energy == energy_cost(songs, at)

  transition(songs[at - 1], songs[at], at, songs.size - 1)
}

pub fn total(songs: [Song]) -> Int {
  claim result == range_list(1, max(songs.size, 1)).sum(at => cost_into(songs, at))

  var sum = 0
  for at in 1..songs.size {
    // The sum so far is that of the transitions before this one.
    invariant sum == range_list(1, at).sum(done => cost_into(songs, done))

    sum += transition_into(songs, at).total()
  }

  sum
}

// The closer never pulls the set down: it costs no more to reach it from a faster song.
pub proof fn set_may_peak_before_closer(slower: Song, faster: Song, closer: Song, count: Int) {
  require count >= 1, faster.key == slower.key, faster.tempo >= slower.tempo
  claim transition(faster, closer, count, count).total()
    <= transition(slower, closer, count, count).total()
}
