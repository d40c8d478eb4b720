// Which songs are in the set. That's settled before the search, which only reorders them.
import ./lengths { Length }
import ./songs { Song }

// The chosen songs, with the opener first and the closer last.
pub type Lineup { pub readonly songs: List<Song>, pub readonly limit: Length }
  claim @songs.size >= 2
  claim playing_time(@songs) <= @limit.seconds

pub spec fn playing_time(songs: [Song]) -> Int { songs.sum(song => song.length.seconds) }

// The songs that get a place in this much time, when each has its turn from the top of the list.
pub spec fn preferred(songs: [Song], seconds: Int) -> [Song] {
  lowest = songs.last() else return []
  above = preferred(songs[..songs.size - 1], seconds)
  if playing_time(above) + lowest.length.seconds <= seconds { above + [lowest] } else { above }
}

pub spec fn time_between(opener: Song, closer: Song, limit: Length) -> Int {
  limit.seconds - opener.length.seconds - closer.length.seconds
}

// How much of the set's time goes to these songs.
spec fn time_given_to(songs: [Song], set: [Song]) -> Int {
  songs.sum(song => if set.has(song) { song.length.seconds } else { 0 })
}

pub data Choice { lineup: Lineup, left_out: List<Song> }

// The opener and the closer alone run over the limit.
pub data PinsTooLong {}

// Takes the opener and the closer, and then each of the others that still fits, from the top.
pub fn choose(opener: Song, closer: Song, others: [Song], limit: Length) -> Choice {
  claim fails == (opener.length.seconds + closer.length.seconds > limit.seconds)
  claim if succeeds {
    result.lineup.limit == limit
      and result.lineup.songs.first() == opener
      and result.lineup.songs.last() == closer
  }

  // Each song is either chosen or left out, and there's no time for any that's left out.
  claim if succeeds {
    is_permutation(result.lineup.songs + result.left_out, [opener] + others + [closer])
  }

  claim if succeeds {
    every song in result.left_out {
      playing_time(result.lineup.songs) + song.length.seconds > limit.seconds
    }
  }

  claim if succeeds {
    result.lineup.songs
      == [opener] + preferred(others, time_between(opener, closer, limit)) + [closer]
  }

  // No song loses its place to one that's listed below it: those above had already used the time.
  claim if succeeds {
    every at, song in others {
      result.lineup.songs.has(song)
        or time_given_to(others[..at], result.lineup.songs) + song.length.seconds
          > time_between(opener, closer, limit)
    }
  }

  if opener.length.seconds > limit.seconds - closer.length.seconds { fail PinsTooLong {} }

  var spare = limit.seconds - opener.length.seconds - closer.length.seconds
  var chosen: List<Song> = [opener], left_out = List<Song>()
  for at, song in others {
    invariant playing_time(chosen) + closer.length.seconds + spare == limit.seconds
    invariant is_permutation(chosen + left_out, [opener] + others[..at])
    invariant chosen == [opener] + preferred(others[..at], time_between(opener, closer, limit))

    // The spare time only shrinks, so a song that didn't fit never will.
    invariant every skipped in left_out { skipped.length.seconds > spare }

    if song.length.seconds <= spare {
      spare -= song.length.seconds
      chosen.push(song)
    } else {
      left_out.push(song)
    }
  }

  chosen.push(closer)
  proof only_higher_songs_displace(others, time_between(opener, closer, limit), chosen)
  Choice { lineup: Lineup { songs: chosen, limit }, left_out }
}

proof fn only_higher_songs_displace(songs: [Song], seconds: Int, set: [Song]) {
  require every song in preferred(songs, seconds) { set.has(song) }
  claim playing_time(preferred(songs, seconds)) <= time_given_to(songs, set)
  claim every at, song in songs {
    set.has(song) or time_given_to(songs[..at], set) + song.length.seconds > seconds
  }

  if songs.size > 0 {
    only_higher_songs_displace(songs[..songs.size - 1], seconds, set)
  }
}
