// A full set of a lineup's songs, in order. Only this module can make or change one, so the claims
// on Order cover every order that a chain holds or reports, and the one that's kept.
import random { Rng }
import ./costs
import ./lineup { Lineup, is_full, reordering_keeps_full, running_time, total_seconds }
import ./songs { Song }
import ./trades

pub type Order {
  pub readonly lineup: Frozen<Lineup>,
  pub readonly songs: List<Song>,
  pub readonly cost: Int,
}
  claim @lineup.allows(@songs)
  claim running_time(@songs, @lineup.gap) <= @lineup.limit.seconds
  claim is_full(@songs, @lineup.candidates, @lineup.limit, @lineup.gap)
  claim @cost == costs.total(@songs)

// Fills the set with candidates at random, if there are any, and shuffles it between the pins.
pub fn Order.shuffled(take lineup: Frozen<Lineup>, edit rng: Rng) -> Order {
  claim result.lineup == old lineup

  var candidates = copy lineup.candidates
  rng.shuffle(edit candidates)
  var songs = lineup.filled_from_top(candidates).lineup.songs
  spec filled = songs
  prove lineup.allows(filled)
  closer_at = songs.size - 1
  rng.shuffle(edit songs[1..closer_at])
  proof reordering_keeps_full(songs, filled, lineup.candidates, lineup.limit, lineup.gap)
  cost = costs.total(songs)
  Order { lineup, songs, cost }
}

// When each song starts, in seconds from the start of the opener.
pub fn Order.starts(self) -> List<Int> {
  claim result.size == @songs.size
  claim every at, start in result {
    start == @songs[..at].sum(song => song.length.seconds) + at * @lineup.gap.seconds
  }

  var starts: List<Int> = [0]
  for at, song in @songs[..@songs.size - 1] {
    starts.push(starts[at] + song.length.seconds + @lineup.gap.seconds)
  }

  starts
}

// How long the set lasts, with its gaps.
pub fn Order.seconds(self) -> Int {
  spec closer_at = @songs.size - 1
  claim result == @starts()[closer_at] + @songs[closer_at].length.seconds

  // The band is never still playing when its time is up.
  claim result <= @lineup.limit.seconds

  Int(total_seconds(@songs, @lineup.gap))
}

// Draws a candidate, and returns none if it's already in the set, or if there aren't any.
pub fn Order.random_newcomer(self, edit rng: Rng) -> Size? {
  claim if result is some(at) {
    at < @lineup.candidates.size and not @songs.has(@lineup.candidates[at])
  }

  if @lineup.candidates.is_empty() { return none }
  at = rng.below(@lineup.candidates.size)
  if @songs.has(@lineup.candidates[at]) { none } else { at }
}

// Trades a candidate into the set, unless that would raise the cost by more than `max_rise`.
pub fn Order.try_trade(edit self, candidate_at: Size, max_rise: Int, edit rng: Rng) {
  require candidate_at < @lineup.candidates.size, not @songs.has(@lineup.candidates[candidate_at])
  claim @lineup == old @lineup
  claim @cost - old @cost <= max_rise or @songs == old @songs

  var songs = copy @songs
  trades.trade(@lineup, edit songs, @lineup.candidates[candidate_at], edit rng)
  cost = costs.total(songs)
  if cost - @cost <= max_rise {
    @songs = songs
    @cost = cost
  }
}

// A change to the stretch of songs from `first` to `last`, including both.
pub data Move { first: Size, last: Size, change: Change } where first < last

pub type Change =
  | swap_ends
  | reverse
  | rotate(Size)  // Moves so many songs from the stretch's start to its end.

// Whether the move can be made in a set of this many songs, and leaves the pins alone.
pub fn Move.fits(self, song_count: Size) -> Bool {
  if @change is :rotate(count) and count > @last - @first { return false }
  1 <= @first and @last < song_count - 1
}

// Makes the move, unless it would raise the cost by more than `max_rise`.
pub fn Order.try_move(edit self, move: Move, max_rise: Int) {
  require move.fits(@songs.size)
  claim @lineup == old @lineup
  claim @cost - old @cost <= max_rise or @songs == old @songs

  move.apply(edit @songs)
  cost = costs.total(@songs)
  if cost - @cost <= max_rise { @cost = cost } else { move.undo(edit @songs) }

  // The same songs take the same time, so the set is still full.
  prove is_permutation(@songs, old @songs)
}

fn Move.apply(self, edit songs: [Song]) {
  match @change {
    :swap_ends => songs.swap(@first, @last)
    :reverse => songs[@first..@last + 1].reverse()
    :rotate(count) => songs[@first..@last + 1].rotate_left(count)
  }
}

fn Move.undo(self, edit songs: [Song]) {
  match @change {
    :swap_ends | :reverse => @apply(edit songs)
    :rotate(count) => songs[@first..@last + 1].rotate_left(@last + 1 - @first - count)
  }
}

// Returns none if there are fewer than two songs between the pins, since nothing can move then.
pub fn Move.random(song_count: Size, edit rng: Rng) -> Move? {
  claim (result is none) == (song_count < 4)
  claim if result is some(move) { move.fits(song_count) }

  if song_count < 4 { return none }
  one = rng.between(1, song_count - 2)
  drawn = rng.between(1, song_count - 3)
  other = if drawn < one { drawn } else { drawn + 1 }
  first = min(one, other)
  last = max(one, other)
  change: Change = match rng.below(3) {
    0 => :swap_ends
    1 => :reverse
    else => :rotate(rng.between(1, last - first))
  }

  Move { first, last, change }
}
