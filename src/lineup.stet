// Which songs are in the set. That's settled before the search, which only reorders them.
import ./lengths { Length }
import ./songs { Song }

// The chosen songs, with the opener first and the closer last.
pub type Lineup { pub readonly songs: List<Song>, pub readonly limit: Length }
  claim @songs.size >= 2
  claim playing_time(@songs) <= @limit.seconds

pub spec fn playing_time(songs: [Song]) -> Int { songs.sum(song => song.length.seconds) }

pub data Choice { lineup: Lineup, left_out: List<Song> }

// The opener and the closer alone run over the limit.
pub data PinsTooLong {}

// Takes the opener and the closer, and then each of the others that still fits, from the top.
pub fn choose(opener: Song, closer: Song, others: [Song], limit: Length) -> Choice {
  claim fails == (opener.length.seconds + closer.length.seconds > limit.seconds)
  claim if succeeds {
    result.lineup.limit == limit
      and result.lineup.songs.first() == opener
      and result.lineup.songs.last() == closer
  }

  // Each song is either chosen or left out, and there's no time for any that's left out.
  claim if succeeds {
    is_permutation(result.lineup.songs + result.left_out, [opener] + others + [closer])
  }

  claim if succeeds {
    every song in result.left_out {
      playing_time(result.lineup.songs) + song.length.seconds > limit.seconds
    }
  }

  if opener.length.seconds > limit.seconds - closer.length.seconds { fail PinsTooLong {} }

  var spare = limit.seconds - opener.length.seconds - closer.length.seconds
  var chosen: List<Song> = [opener], left_out = List<Song>()
  for at, song in others {
    invariant playing_time(chosen) + closer.length.seconds + spare == limit.seconds
    invariant is_permutation(chosen + left_out, [opener] + others[..at])

    // The spare time only shrinks, so a song that didn't fit never will.
    invariant every skipped in left_out { skipped.length.seconds > spare }

    if song.length.seconds <= spare {
      spare -= song.length.seconds
      chosen.push(song)
    } else {
      left_out.push(song)
    }
  }

  chosen.push(closer)
  Choice { lineup: Lineup { songs: chosen, limit }, left_out }
}
