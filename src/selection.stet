// What the options ask of the listed songs: which are played, skipped or left to the search.
//
// The songs get from the list to the search in two steps.
// 1. `assign_roles` goes by their titles alone, and sorts them into `Roles`.
// 2. `choose_songs` goes by the time as well. Its `Lineup` is all that the search sees: the songs
//    that are sure to be played, and any candidates. A `Placement` adds the songs that aren't sure
//    of a place, and a `Selection` adds the skipped ones, so that the sheet can account for every
//    song.
part of main

fn find_pin(listed: [Song], role: Str, title: Str) -> Song {
  at = titles.find(listed, title)
    else fail Failure.bad_input("the {role} \"{title}\" isn't in the list")
  listed[at]
}

fn find_songs(listed: [Song], wanted: [Text]) -> List<Song> {
  claim succeeds == are_listed(wanted, listed)
  claim if succeeds { result == listed.filter(song => is_named(song, wanted)) }

  titles.find_all(listed, wanted) catch unknown {
    fail Failure.bad_input("the song \"{unknown.title}\" isn't in the list")
  }
}

// Each listed song has one of these roles. The lists keep the order of the leader's.
data Roles {
  opener: Song,
  closer: Song,
  musts: List<Song>,
  others: List<Song>,
  skipped: List<Song>,
}

fn assign_roles(listed: [Song], options: Options) -> Roles {
  proved require has_no_repeats(listed)
  claim if fails {
    every opener in listed {
      every closer in listed { not titles_agree(listed, opener, closer, options) }
    }
  }

  claim if succeeds {
    listed.has(result.opener)
      and listed.has(result.closer)
      and titles_agree(listed, result.opener, result.closer, options)
      and result.musts == musts_of(listed, result.opener, result.closer, options)
      and result.others == others_of(listed, result.opener, result.closer, options)
      and result.skipped == listed.filter(song => is_named(song, options.skips))
  }

  claim if succeeds {
    is_permutation(
      [result.opener] + result.musts + [result.closer] + result.others + result.skipped,
      listed,
    )
  }

  opener = find_pin(listed, "opener", options.opener)
  closer = find_pin(listed, "closer", options.closer)

  // No other songs could have been meant, so the refusals below are fair.
  proof {
    titles.title_names_one_song(listed, opener)
    titles.title_names_one_song(listed, closer)
  }

  if opener == closer {
    fail Failure.bad_input("the opener and the closer are the same song")
  }

  musts = find_songs(listed, options.musts).filter(song => song != opener and song != closer)
  proof musts_are_named_songs_less_pins(listed, opener, closer, options)
  prove musts == musts_of(listed, opener, closer, options)
  skipped = find_songs(listed, options.skips)
  is_required = Set.of([opener] + musts + [closer])
  if skipped.first_where(song => is_required.has(song)) is some(song) {
    proof conflict_is_refused_fairly(listed, opener, closer, song, options)
    fail Failure.bad_input("\"{song.title}\" can't be both played and skipped")
  }

  prove every song in [opener] + musts + [closer] { listed.has(song) and not skipped.has(song) }
  prove every song in listed { skipped.has(song) == is_named(song, options.skips) }
  prove titles_agree(listed, opener, closer, options)
  is_skipped = Set.of(skipped)
  others = listed.filter(song => not is_required.has(song) and not is_skipped.has(song))
  prove every song in listed { is_skipped.has(song) == is_named(song, options.skips) }
  proof others_are_the_rest(listed, opener, closer, is_required, is_skipped, options)
  proof each_song_has_one_role(listed, opener, closer, options)
  Roles { opener, closer, musts, others, skipped }
}

// What becomes of each listed song before the search.
data Selection { placement: Placement, skipped: List<Song> }

fn choose_songs(listed: [Song], options: Options) -> Selection {
  proved require has_no_repeats(listed)

  // Options that can be honored are never refused.
  claim if fails {
    every opener in listed {
      every closer in listed { not can_honor(listed, opener, closer, options) }
    }
  }

  // The lineup and the skipped songs are the ones that the options ask for.
  claim if succeeds {
    is_lineup_asked_for(result.placement.lineup, listed, options)
  }

  claim if succeeds {
    result.skipped == listed.filter(song => is_named(song, options.skips))
  }

  // Each listed song is played, left out or skipped, and no title is played twice.
  claim if succeeds {
    all = result.placement.lineup.songs + result.placement.unplaced + result.skipped
    is_permutation(all, listed) and has_no_repeats(all)
  }

  // The search is offered every other song that fits, and can't drop a must.
  claim if succeeds {
    result.placement.offers_all_that_fit()
      and are_listed(options.musts, result.placement.lineup.songs)
  }

  Roles { opener, closer, musts, others, skipped } = assign_roles(listed, options)

  // No other songs could have been meant, so the refusal below is fair.
  proof {
    titles.title_names_one_song(listed, opener)
    titles.title_names_one_song(listed, closer)
  }

  gap = options.gap_or_zero()
  required = Lineup.new(opener, closer, musts, options.limit, gap) catch too_long {
    prove not can_honor(listed, opener, closer, options)
    fail Failure.bad_input(too_long_message(too_long, opener, closer, options))
  }

  placement = if options.pick { required.open_to(others) } else { required.filled_from_top(others) }
  spec spare = time_between(opener, closer, options.limit, gap) - time_needed(musts, gap)
  prove spare == required.limit.seconds - running_time(required.songs, gap)
  prove required.songs[..required.songs.size - 1] == [opener] + musts
  prove if options.pick {
    is_permutation(placement.lineup.candidates, others.filter(song => slot(song, gap) <= spare))
  } else {
    placement.lineup.songs == [opener] + musts + preferred(others, spare, gap) + [closer]
  }

  spec all = placement.lineup.songs + placement.unplaced + skipped
  prove is_permutation(all, listed)
  proof titles.part_has_no_repeats(all, listed)
  prove placement.lineup.songs[0] == opener
    and placement.lineup.songs[placement.lineup.songs.size - 1] == closer
  prove every song in [opener] + musts + [closer] { placement.lineup.songs.has(song) }
  prove are_listed(options.musts, placement.lineup.songs)
  Selection { placement, skipped }
}

fn too_long_message(too_long: TooLong, opener: Song, closer: Song, options: Options) -> Text {
  culprits = match too_long {
    :pins => "the opener ({opener.length}) and the closer ({closer.length})"
    :musts(seconds) => "the songs that must be played ({lengths.format(seconds)})"
  }

  gap = options.gap_or_zero()
  with_gap: Text = if gap == no_gap { "" } else { " with a pause of {gap} between songs" }
  "{culprits} don't fit in {options.limit}{with_gap}"
}
