// Trades songs between a set and the candidates that it leaves out, so that it's full again after.
import random { Rng }
import ./costs
import ./lengths { Gap }
import ./lineup { Lineup, is_full, running_time, slot }
import ./songs { Song }

// Brings in the newcomer. Random songs make way for it, and random ones fill any time that's left.
pub fn trade(lineup: Lineup, edit set: List<Song>, newcomer: Song, edit rng: Rng) {
  proved require lineup.allows(set), running_time(set, lineup.gap) <= lineup.limit.seconds
  proved require lineup.candidates.has(newcomer), not set.has(newcomer)
  claim lineup.allows(set)
  claim running_time(set, lineup.gap) <= lineup.limit.seconds
  claim is_full(set, lineup.candidates, lineup.limit, lineup.gap)

  while lineup.room_in(set) < newcomer.length.seconds {
    invariant lineup.allows(set) and not set.has(newcomer)

    at = find_from_anywhere(set, edit rng, song => not lineup.songs.has(song))
      else panic("a candidate fits beside the songs that have to be played")
    _ = set.remove(at)
  }

  seat(edit set, newcomer)
  loop {
    invariant lineup.allows(set) and running_time(set, lineup.gap) <= lineup.limit.seconds

    room = lineup.room_in(set)
    fitting = lineup.candidates.partition_point(song => song.length.seconds <= room)
    prove lineup.candidates.is_partitioned(song => song.length.seconds <= room)

    at = find_from_anywhere(lineup.candidates[..fitting], edit rng, song => not set.has(song))
      else return
    seat(edit set, lineup.candidates[at])
  }
}

// Starts at a random song and goes around, so that it seldom has to look at many.
fn find_from_anywhere(songs: [Song], edit rng: Rng, is_wanted: fn(Song) -> Bool) -> Size? {
  claim if result is some(at) {
    at < songs.size and is_wanted(songs[at])
  } else {
    every song in songs { not is_wanted(song) }
  }

  if songs.is_empty() { return none }
  start = rng.below(songs.size)
  if songs[start..].find_where(is_wanted) is some(offset) { return start + offset }
  songs[..start].find_where(is_wanted)
}

// Puts the song between the neighbors that suit it best. In a random place it would nearly always
// cost too much, and a chain would stop trading long before it had cooled.
fn seat(edit set: List<Song>, song: Song) {
  require set.size >= 2
  claim set.size == (old set).size + 1 and is_permutation(set, old set + [song])
  claim set.first() == (old set).first() and set.last() == (old set).last()
  claim every gap: Gap {
    running_time(set, gap) == running_time(old set, gap) + slot(song, gap)
  }

  var best_at = 1, lowest = Int.max_value()
  for at in 1..set.size {
    detour = costs.transition(set[at - 1], song, at, set.size).total()
      + costs.transition(song, set[at], at + 1, set.size).total()
      - costs.transition_into(set, at).total()
    if detour < lowest {
      best_at = at
      lowest = detour
    }
  }

  set.insert(best_at, song)
}
