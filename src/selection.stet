// What the options ask of the listed songs: which are played, skipped or left to the search.
//
// The songs get from the list to the search in two steps.
// 1. `assign_roles` goes by their titles alone, and sorts them into `Roles`.
// 2. `choose_songs` goes by the time as well. Its `Lineup` is all that the search sees: the songs
//    that are sure to be played, and any candidates. A `Placement` adds the songs that aren't sure
//    of a place, and a `Selection` adds the skipped ones, so that the sheet can account for every
//    song.
part of main

fn find_pin(listed: [Song], role: Str, title: Str) -> Song {
  proved require has_no_repeats(listed)

  // No other song could have been meant.
  claim if succeeds { listed.has(result) }
  claim every song in listed { has_title(song, title) == (succeeds and song == result) }

  at = titles.find(listed, title)
    else fail Failure.bad_input("the {role} \"{title}\" isn't in the list")
  listed[at]
}

fn find_songs(listed: [Song], wanted: [Text]) -> List<Song> {
  claim succeeds == are_listed(wanted, listed)
  claim if succeeds { result == listed.filter(song => is_named(song, wanted)) }

  titles.find_all(listed, wanted) catch unknown {
    fail Failure.bad_input("the song \"{unknown.title}\" isn't in the list")
  }
}

// A pin that's also named as a must is only a pin.
fn find_musts(listed: [Song], opener: Song, closer: Song, options: Options) -> List<Song> {
  claim succeeds == are_listed(options.musts, listed)
  claim if succeeds { result == musts_of(listed, opener, closer, options) }

  proof musts_are_named_songs_less_pins(listed, opener, closer, options)
  find_songs(listed, options.musts).filter(song => song != opener and song != closer)
}

// Each listed song has one of these roles. The lists keep the order of the leader's.
data Roles {
  opener: Song,
  closer: Song,
  musts: List<Song>,
  others: List<Song>,
  skipped: List<Song>,
}

fn assign_roles(listed: [Song], options: Options) -> Roles {
  proved require has_no_repeats(listed)
  claim if fails {
    every opener in listed {
      every closer in listed { not titles_agree(listed, opener, closer, options) }
    }
  }

  claim if succeeds { are_roles_asked_for(result, listed, options) }

  opener = find_pin(listed, "opener", options.opener)
  closer = find_pin(listed, "closer", options.closer)
  if opener == closer {
    fail Failure.bad_input("the opener and the closer are the same song")
  }

  musts = find_musts(listed, opener, closer, options)
  skipped = find_songs(listed, options.skips)
  is_required = Set.of([opener] + musts + [closer])
  if skipped.first_where(song => is_required.has(song)) is some(song) {
    proof conflict_is_refused_fairly(listed, opener, closer, song, options)
    fail Failure.bad_input("\"{song.title}\" can't be both played and skipped")
  }

  is_skipped = Set.of(skipped)
  others = listed.filter(song => not is_required.has(song) and not is_skipped.has(song))
  proof {
    titles_agree_if_no_conflict(listed, opener, closer, is_required, options)
    others_are_the_rest(listed, opener, closer, is_required, is_skipped, options)
    each_song_has_one_role(listed, opener, closer, options)
  }

  Roles { opener, closer, musts, others, skipped }
}

// What becomes of each listed song before the search.
data Selection { placement: Placement, skipped: List<Song> }

fn choose_songs(listed: [Song], options: Options) -> Selection {
  proved require has_no_repeats(listed)

  // Options that can be honored are never refused.
  claim if fails {
    every opener in listed {
      every closer in listed { not can_honor(listed, opener, closer, options) }
    }
  }

  // The lineup and the skipped songs are the ones that the options ask for.
  claim if succeeds {
    is_lineup_asked_for(result.placement.lineup, listed, options)
  }

  claim if succeeds {
    result.skipped == listed.filter(song => is_named(song, options.skips))
  }

  // Each listed song is played, left out or skipped, and no title is played twice.
  claim if succeeds {
    all = result.placement.lineup.songs + result.placement.unplaced + result.skipped
    is_permutation(all, listed) and has_no_repeats(all)
  }

  // The search is offered every other song that fits, and can't drop a must.
  claim if succeeds {
    result.placement.offers_all_that_fit()
      and are_listed(options.musts, result.placement.lineup.songs)
  }

  roles = assign_roles(listed, options)
  placement = place_songs(roles, options) catch too_long {
    proof lack_of_time_is_refused_fairly(roles, listed, options)
    fail Failure.bad_input(too_long_message(too_long, roles, options))
  }

  proof placement_follows_the_roles(placement, roles, listed, options)
  Selection { placement, skipped: roles.skipped }
}

// The pins and the musts get their time first.
fn place_songs(roles: Roles, options: Options) -> Placement {
  required =
    Lineup.new(roles.opener, roles.closer, roles.musts, options.limit, options.gap_or_zero())
  if options.pick { required.open_to(roles.others) } else { required.filled_from_top(roles.others) }
}

fn too_long_message(too_long: TooLong, roles: Roles, options: Options) -> Text {
  culprits = match too_long {
    :pins => "the opener ({roles.opener.length}) and the closer ({roles.closer.length})"
    :musts(seconds) => "the songs that must be played ({lengths.format(seconds)})"
  }

  gap = options.gap_or_zero()
  with_gap: Text = if gap == no_gap { "" } else { " with a pause of {gap} between songs" }
  "{culprits} don't fit in {options.limit}{with_gap}"
}
