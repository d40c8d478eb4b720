// Which songs are sure to be in the set, and which others the search may pick from.
import ./lengths { Gap, Length, no_gap }
import ./songs { Song }

// All that the search is given.
pub type Lineup {
  pub readonly songs: List<Song>,  // Every set has these, with the first and the last in place.
  // The search picks among these. Shorter ones are first.
  pub readonly candidates: List<Song> = [],
  pub readonly limit: Length,
  pub readonly gap: Gap,  // The gaps count against the limit.
}
  claim @songs.size >= 2
  claim running_time(@songs, @gap) <= @limit.seconds
  claim @candidates.map(song => song.length.seconds).is_sorted()

// Whether the set has the pins in place, all of the lineup's songs, and otherwise only candidates,
// none of them more often than the lineup does.
pub spec fn Lineup.allows(self, set: [Song]) -> Bool {
  set.size >= 2
    and set.first() == @songs.first()
    and set.last() == @songs.last()
    and every song: Song {
      @songs.count_of(song) <= set.count_of(song)
        and set.count_of(song) <= @songs.count_of(song) + @candidates.count_of(song)
    }
}

// Whether the set has each of these songs that there's time for.
pub spec fn is_full(set: [Song], songs: [Song], limit: Length, gap: Gap) -> Bool {
  every song in songs {
    set.has(song) or running_time(set, gap) + slot(song, gap) > limit.seconds
  }
}

// Each song that joins a set brings one more gap with it.
pub spec fn slot(song: Song, gap: Gap) -> Int { song.length.seconds + gap.seconds }

pub spec fn time_needed(songs: [Song], gap: Gap) -> Int { songs.sum(song => slot(song, gap)) }

// From the start of the first song to the end of the last, which has no gap after it.
pub spec fn running_time(set: [Song], gap: Gap) -> Int { time_needed(set, gap) - gap.seconds }

// The songs that get a place in this much time, when each has its turn from the top of the list.
pub spec fn preferred(songs: [Song], seconds: Int, gap: Gap) -> [Song] {
  lowest = songs.last() else return []
  above = preferred(songs[..songs.size - 1], seconds, gap)
  if time_needed(above, gap) + slot(lowest, gap) <= seconds { above + [lowest] } else { above }
}

pub spec fn time_between(opener: Song, closer: Song, limit: Length, gap: Gap) -> Int {
  limit.seconds - opener.length.seconds - gap.seconds - closer.length.seconds
}

// How much of the set's time goes to these songs.
spec fn time_given_to(songs: [Song], set: [Song], gap: Gap) -> Int {
  songs.sum(song => if set.has(song) { slot(song, gap) } else { 0 })
}

// A lineup, and the songs that aren't sure of a place in it, in the list's order. Those include its
// candidates, so which of them are left out is only known once the search has found a set.
pub data Placement { lineup: Lineup, unplaced: List<Song> }

// Whether the candidates are just those unplaced songs that there's time for.
pub spec fn Placement.offers_all_that_fit(self) -> Bool {
  spare = @lineup.limit.seconds - running_time(@lineup.songs, @lineup.gap)
  is_permutation(@lineup.candidates, @unplaced.filter(song => slot(song, @lineup.gap) <= spare))
}

// The songs that are left out if this set is played.
pub fn Placement.left_out(self, set: [Song]) -> List<Song> {
  claim result == @unplaced.filter(song => not set.has(song))

  played = Set.of(set)
  @unplaced.filter(song => not played.has(song))
}

// How long these songs last, with a gap between each two. Huge ones don't overflow it.
pub fn total_seconds(set: [Song], gap: Gap) -> i128 {
  claim result == running_time(set, gap)

  set.sum(song => i128(song.length.seconds)) + i128(set.size - 1) * gap.seconds
}

// How many seconds one more song could last, after its gap. It's negative if even that won't fit.
pub fn Lineup.room_in(self, set: [Song]) -> Int {
  claim result == @limit.seconds - running_time(set, @gap) - @gap.seconds

  Int(@limit.seconds - total_seconds(set, @gap) - @gap.seconds)
}

// What runs over the limit: the pins alone, or the pins and the musts, which take so many seconds
// without their gaps.
pub type TooLong = pins | musts(seconds: i128)

// A lineup of just the songs that have to be played.
pub fn Lineup.new(opener: Song, closer: Song, musts: [Song], limit: Length, gap: Gap) -> Lineup {
  claim fails == (time_needed(musts, gap) > time_between(opener, closer, limit, gap))
  claim if succeeds {
    result.limit == limit and result.gap == gap and result.songs == [opener] + musts + [closer]
  }

  if total_seconds([opener, closer], gap) > limit.seconds { fail TooLong.pins }
  songs: List<Song> = [opener] + musts + [closer]
  if total_seconds(songs, gap) > limit.seconds { fail TooLong.musts(total_seconds(songs, no_gap)) }
  Lineup { songs, limit, gap }
}

// Adds each of the others that still fits, from the top.
pub fn Lineup.filled_from_top(self, others: [Song]) -> Placement {
  spec closer_at = @songs.size - 1
  spec seconds = @limit.seconds - running_time(@songs, @gap)

  // This is the rule: the songs that fit when their turn comes go in before the closer.
  claim result.lineup.songs
    == @songs[..closer_at] + preferred(others, seconds, @gap) + [@songs[closer_at]]

  // No song is lost, and the limit and the gap stay as they were.
  claim is_permutation(result.lineup.songs + result.unplaced, @songs + others)
    and result.lineup.limit == @limit
    and result.lineup.gap == @gap

  // The search has nothing to pick from, since there's no time for any unplaced song.
  claim result.lineup.candidates.is_empty() and result.offers_all_that_fit()

  var room = @room_in(@songs)
  var chosen = copy @songs, unplaced = List<Song>()
  closer = chosen.remove(chosen.size - 1)
  for at, song in others {
    invariant time_needed(chosen, @gap) + slot(closer, @gap) + room == @limit.seconds
    invariant is_permutation(chosen + unplaced, @songs[..closer_at] + others[..at])
    invariant chosen == @songs[..closer_at] + preferred(others[..at], seconds, @gap)

    // The room only shrinks, so a song that didn't fit never will.
    invariant every passed in unplaced { passed.length.seconds > room }

    if song.length.seconds <= room {
      room = room - song.length.seconds - @gap.seconds
      chosen.push(song)
    } else {
      unplaced.push(song)
    }
  }

  chosen.push(closer)
  Placement { lineup: Lineup { songs: chosen, limit: @limit, gap: @gap }, unplaced }
}

// Leaves the search to pick among the others.
pub fn Lineup.open_to(self, others: [Song]) -> Placement {
  claim result.lineup.songs == @songs
    and result.lineup.limit == @limit
    and result.lineup.gap == @gap
  claim result.unplaced == others
  claim result.offers_all_that_fit()

  room = @room_in(@songs)
  var candidates = others.filter(song => song.length.seconds <= room)

  // Titles break the ties, so that nothing depends on a song's place in the list.
  candidates.sort_by(song => (song.length.seconds, song.title[..]))
  Placement {
    lineup: Lineup { songs: @songs, candidates, limit: @limit, gap: @gap },
    unplaced: others,
  }
}

// When a lineup is filled from the top, no song loses its place to one that's listed below it:
// those above had already used the time.
pub proof fn no_song_is_displaced_from_below(lineup: Lineup, others: [Song]) {
  spec set = lineup.filled_from_top(others).lineup.songs
  spec seconds = lineup.limit.seconds - running_time(lineup.songs, lineup.gap)
  claim every at, song in others {
    set.has(song) or time_given_to(others[..at], set, lineup.gap) + slot(song, lineup.gap) > seconds
  }

  only_higher_songs_displace(others, seconds, set, lineup.gap)
}

proof fn only_higher_songs_displace(songs: [Song], seconds: Int, set: [Song], gap: Gap) {
  require every song in preferred(songs, seconds, gap) { set.has(song) }
  claim time_needed(preferred(songs, seconds, gap), gap) <= time_given_to(songs, set, gap)
  claim every at, song in songs {
    set.has(song) or time_given_to(songs[..at], set, gap) + slot(song, gap) > seconds
  }

  if songs.size > 0 {
    only_higher_songs_displace(songs[..songs.size - 1], seconds, set, gap)
  }
}

pub proof fn more_songs_take_longer(part: [Song], set: [Song], gap: Gap) {
  require every song: Song { part.count_of(song) <= set.count_of(song) }
  claim time_needed(part, gap) <= time_needed(set, gap)

  if part.last() is some(last) {
    if set.find(last) is some(at) {
      more_songs_take_longer(part[..part.size - 1], set.without(at), gap)
    }
  }
}

pub proof fn reordering_keeps_full(
  reordered: [Song],
  set: [Song],
  songs: [Song],
  limit: Length,
  gap: Gap,
) {
  require is_permutation(reordered, set), is_full(set, songs, limit, gap)
  claim running_time(reordered, gap) == running_time(set, gap)
  claim is_full(reordered, songs, limit, gap)
}
