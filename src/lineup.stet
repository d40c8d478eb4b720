// Which songs are sure to be in the set, and which others the search may pick from.
import ./lengths { Length }
import ./songs { Song }

pub type Lineup {
  pub readonly songs: List<Song>,  // Every set has these, with the first and the last in place.
  // The search picks among these. Shorter ones are first.
  pub readonly candidates: List<Song> = [],
  pub readonly limit: Length,
}
  claim @songs.size >= 2
  claim playing_time(@songs) <= @limit.seconds
  claim @candidates.map(song => song.length.seconds).is_sorted()

// Whether the set has the pins in place, all of the lineup's songs, and otherwise only candidates,
// none of them more often than the lineup does.
pub spec fn Lineup.allows(self, set: [Song]) -> Bool {
  set.size >= 2
    and set.first() == @songs.first()
    and set.last() == @songs.last()
    and every song: Song {
      @songs.count_of(song) <= set.count_of(song)
        and set.count_of(song) <= @songs.count_of(song) + @candidates.count_of(song)
    }
}

// Whether the set has each of these songs that there's time for.
pub spec fn is_full(set: [Song], songs: [Song], limit: Length) -> Bool {
  every song in songs {
    set.has(song) or playing_time(set) + song.length.seconds > limit.seconds
  }
}

pub spec fn playing_time(songs: [Song]) -> Int { songs.sum(song => song.length.seconds) }

// The songs that get a place in this much time, when each has its turn from the top of the list.
pub spec fn preferred(songs: [Song], seconds: Int) -> [Song] {
  lowest = songs.last() else return []
  above = preferred(songs[..songs.size - 1], seconds)
  if playing_time(above) + lowest.length.seconds <= seconds { above + [lowest] } else { above }
}

pub spec fn time_between(opener: Song, closer: Song, limit: Length) -> Int {
  limit.seconds - opener.length.seconds - closer.length.seconds
}

// How much of the set's time goes to these songs.
spec fn time_given_to(songs: [Song], set: [Song]) -> Int {
  songs.sum(song => if set.has(song) { song.length.seconds } else { 0 })
}

// `unplaced` has the songs that aren't sure of a place, in the list's order.
pub data Choice { lineup: Lineup, unplaced: List<Song> }

// Whether the candidates are just those unplaced songs that there's time for.
pub spec fn Choice.offers_all_that_fit(self) -> Bool {
  spare = @lineup.limit.seconds - playing_time(@lineup.songs)
  is_permutation(@lineup.candidates, @unplaced.filter(song => song.length.seconds <= spare))
}

// The songs that are left out if this set is played.
pub fn Choice.left_out(self, set: [Song]) -> List<Song> {
  claim result == @unplaced.filter(song => not set.has(song))

  played = Set.of(set)
  @unplaced.filter(song => not played.has(song))
}

pub fn Lineup.spare_seconds(self, set: [Song]) -> Int {
  claim result == @limit.seconds - playing_time(set)

  @limit.seconds - set.sum(song => song.length.seconds)
}

// What runs over the limit: the pins alone, or the pins and the musts, which take so many seconds.
pub type TooLong = pins | musts(seconds: i128)

// A lineup of just the songs that have to be played.
pub fn Lineup.new(opener: Song, closer: Song, musts: [Song], limit: Length) -> Lineup {
  claim fails == (playing_time(musts) > time_between(opener, closer, limit))
  claim if succeeds {
    result.limit == limit and result.songs == [opener] + musts + [closer]
  }

  if opener.length.seconds > limit.seconds - closer.length.seconds { fail TooLong.pins }

  songs: List<Song> = [opener] + musts + [closer]
  seconds = songs.sum(song => i128(song.length.seconds))
  if seconds > limit.seconds { fail TooLong.musts(seconds) }
  Lineup { songs, limit }
}

// Adds each of the others that still fits, from the top.
pub fn Lineup.filled_from_top(self, others: [Song]) -> Choice {
  spec closer_at = @songs.size - 1
  spec seconds = @limit.seconds - playing_time(@songs)
  claim result.lineup.limit == @limit
    and result.lineup.candidates.is_empty()
    and result.lineup.songs.first() == @songs.first()
    and result.lineup.songs.last() == @songs.last()

  claim result.offers_all_that_fit()

  // Each song is either chosen or left out, and there's no time for any that's left out.
  claim is_permutation(result.lineup.songs + result.unplaced, @songs + others)
  claim every song in result.unplaced {
    playing_time(result.lineup.songs) + song.length.seconds > @limit.seconds
  }

  claim result.lineup.songs
    == @songs[..closer_at] + preferred(others, seconds) + [@songs[closer_at]]

  // No song loses its place to one that's listed below it: those above had already used the time.
  claim every at, song in others {
    result.lineup.songs.has(song)
      or time_given_to(others[..at], result.lineup.songs) + song.length.seconds > seconds
  }

  var spare = @spare_seconds(@songs)
  var chosen = copy @songs, left_out = List<Song>()
  closer = chosen.remove(chosen.size - 1)
  for at, song in others {
    invariant playing_time(chosen) + closer.length.seconds + spare == @limit.seconds
    invariant is_permutation(chosen + left_out, @songs[..closer_at] + others[..at])
    invariant chosen == @songs[..closer_at] + preferred(others[..at], seconds)

    // The spare time only shrinks, so a song that didn't fit never will.
    invariant every passed in left_out { passed.length.seconds > spare }

    if song.length.seconds <= spare {
      spare -= song.length.seconds
      chosen.push(song)
    } else {
      left_out.push(song)
    }
  }

  chosen.push(closer)
  proof only_higher_songs_displace(others, seconds, chosen)
  Choice { lineup: Lineup { songs: chosen, limit: @limit }, unplaced: left_out }
}

// Leaves the search to pick among the others.
pub fn Lineup.open_to(self, others: [Song]) -> Choice {
  claim result.lineup.songs == @songs and result.lineup.limit == @limit
  claim result.unplaced == others
  claim result.offers_all_that_fit()

  spare = @spare_seconds(@songs)
  var candidates = others.filter(song => song.length.seconds <= spare)

  // Titles break the ties, so that nothing depends on a song's place in the list.
  candidates.sort_by(song => (song.length.seconds, song.title[..]))
  Choice { lineup: Lineup { songs: @songs, candidates, limit: @limit }, unplaced: others }
}

proof fn only_higher_songs_displace(songs: [Song], seconds: Int, set: [Song]) {
  require every song in preferred(songs, seconds) { set.has(song) }
  claim playing_time(preferred(songs, seconds)) <= time_given_to(songs, set)
  claim every at, song in songs {
    set.has(song) or time_given_to(songs[..at], set) + song.length.seconds > seconds
  }

  if songs.size > 0 {
    only_higher_songs_displace(songs[..songs.size - 1], seconds, set)
  }
}

pub proof fn more_songs_take_longer(part: [Song], set: [Song]) {
  require every song: Song { part.count_of(song) <= set.count_of(song) }
  claim playing_time(part) <= playing_time(set)

  if part.last() is some(last) {
    if set.find(last) is some(at) {
      more_songs_take_longer(part[..part.size - 1], set.without(at))
    }
  }
}

pub proof fn reordering_keeps_full(reordered: [Song], set: [Song], songs: [Song], limit: Length) {
  require is_permutation(reordered, set), is_full(set, songs, limit)
  claim playing_time(reordered) == playing_time(set)
  claim is_full(reordered, songs, limit)
}
