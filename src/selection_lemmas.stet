// Steps in the proofs of selection.stet.
part of main

proof fn musts_are_named_songs_less_pins(
  listed: [Song],
  opener: Song,
  closer: Song,
  options: Options,
) {
  claim musts_of(listed, opener, closer, options)
    == listed
      .filter(song => is_named(song, options.musts))
      .filter(song => song != opener and song != closer)
}

proof fn conflict_is_refused_fairly(
  listed: [Song],
  opener: Song,
  closer: Song,
  song: Song,
  options: Options,
) {
  require has_no_repeats(listed), listed.has(opener), listed.has(closer)
  require has_title(opener, options.opener), has_title(closer, options.closer)
  require is_named(song, options.skips)
  require ([opener] + musts_of(listed, opener, closer, options) + [closer]).has(song)
  claim every first in listed {
    every last in listed { not titles_agree(listed, first, last, options) }
  }

  titles.title_names_one_song(listed, opener)
  titles.title_names_one_song(listed, closer)
  prove not titles_agree(listed, opener, closer, options)
}

proof fn titles_agree_if_no_conflict(
  listed: [Song],
  opener: Song,
  closer: Song,
  is_required: Set<Song>,
  options: Options,
) {
  spec required = [opener] + musts_of(listed, opener, closer, options) + [closer]
  spec skipped = listed.filter(song => is_named(song, options.skips))

  require listed.has(opener), listed.has(closer), opener != closer
  require has_title(opener, options.opener), has_title(closer, options.closer)
  require are_listed(options.musts, listed), are_listed(options.skips, listed)
  require every song: Song { is_required.has(song) == required.has(song) }
  require every song in skipped { not is_required.has(song) }

  claim titles_agree(listed, opener, closer, options)

  prove every song in required { listed.has(song) and not skipped.has(song) }
  prove every song in listed { skipped.has(song) == is_named(song, options.skips) }
}

proof fn others_are_the_rest(
  listed: [Song],
  opener: Song,
  closer: Song,
  is_required: Set<Song>,
  is_skipped: Set<Song>,
  options: Options,
) {
  spec musts = musts_of(listed, opener, closer, options)
  spec skipped = listed.filter(song => is_named(song, options.skips))

  require every song: Song {
    is_required.has(song) == ([opener] + musts + [closer]).has(song)
  }

  require every song: Song { is_skipped.has(song) == skipped.has(song) }

  claim listed.filter(song => not is_required.has(song) and not is_skipped.has(song))
    == others_of(listed, opener, closer, options)

  filter_same(
    listed,
    song => not is_required.has(song) and not is_skipped.has(song),
    song => song != opener
      and song != closer
      and not is_named(song, options.musts)
      and not is_named(song, options.skips),
  )
}

proof fn each_song_has_one_role(listed: [Song], opener: Song, closer: Song, options: Options) {
  require has_no_repeats(listed), listed.has(opener), listed.has(closer)
  require titles_agree(listed, opener, closer, options)

  spec musts = musts_of(listed, opener, closer, options)
  spec others = others_of(listed, opener, closer, options)
  spec skipped = listed.filter(song => is_named(song, options.skips))
  claim is_permutation([opener] + musts + [closer] + others + skipped, listed)

  // Each pin is listed once, so the filters drop nothing else.
  titles.listed_once(listed, opener)
  titles.listed_once(listed, closer)
  prove not is_named(opener, options.skips) and not is_named(closer, options.skips)
  prove every song in musts { not is_named(song, options.skips) }
  prove every song: Song {
    Int(song == opener)
        + musts.count_of(song)
        + Int(song == closer)
        + others.count_of(song)
        + skipped.count_of(song)
      == listed.count_of(song)
  }
}

proof fn lack_of_time_is_refused_fairly(roles: Roles, listed: [Song], options: Options) {
  require has_no_repeats(listed), are_roles_asked_for(roles, listed, options)
  require time_needed(roles.musts, options.gap_or_zero())
    > time_between(roles.opener, roles.closer, options.limit, options.gap_or_zero())
  claim every opener in listed {
    every closer in listed { not can_honor(listed, opener, closer, options) }
  }

  titles.title_names_one_song(listed, roles.opener)
  titles.title_names_one_song(listed, roles.closer)
  prove not can_honor(listed, roles.opener, roles.closer, options)
}

proof fn placement_follows_the_roles(
  placement: Placement,
  roles: Roles,
  listed: [Song],
  options: Options,
) {
  spec set = placement.lineup.songs
  spec all = set + placement.unplaced + roles.skipped

  require has_no_repeats(listed), are_roles_asked_for(roles, listed, options)
  require place_songs(roles, options) returns placement

  claim is_lineup_asked_for(placement.lineup, listed, options)
  claim is_permutation(all, listed) and has_no_repeats(all)
  claim placement.offers_all_that_fit() and are_listed(options.musts, set)

  Roles { opener, closer, musts, others, skipped } = roles
  gap = options.gap_or_zero()
  spare = time_between(opener, closer, options.limit, gap) - time_needed(musts, gap)
  if Lineup.new(opener, closer, musts, options.limit, gap) returns required {
    prove spare == required.limit.seconds - running_time(required.songs, gap)
    prove required.songs[..required.songs.size - 1] == [opener] + musts
  }

  prove if options.pick {
    is_permutation(placement.lineup.candidates, others.filter(song => slot(song, gap) <= spare))
  } else {
    set == [opener] + musts + preferred(others, spare, gap) + [closer]
  }

  prove is_permutation(all, listed)
  titles.part_has_no_repeats(all, listed)
  prove set[0] == opener and set[set.size - 1] == closer
  prove every song in [opener] + musts + [closer] { set.has(song) }
  musts_are_played(set, listed, opener, closer, options)
}

proof fn musts_are_played(
  set: [Song],
  listed: [Song],
  opener: Song,
  closer: Song,
  options: Options,
) {
  require are_listed(options.musts, listed)
  require every song in [opener] + musts_of(listed, opener, closer, options) + [closer] {
    set.has(song)
  }

  claim are_listed(options.musts, set)
}

// An order can only add candidates to its lineup, so it keeps what holds of the placement.
proof fn placement_binds_its_orders(
  order: Order,
  placement: Placement,
  listed: [Song],
  options: Options,
) {
  spec sure = placement.lineup.songs
  spec skipped = listed.filter(song => is_named(song, options.skips))

  require has_no_repeats(listed), is_permutation(sure + placement.unplaced + skipped, listed)
  require has_title(sure[0], options.opener), has_title(sure[sure.size - 1], options.closer)
  require are_listed(options.musts, sure), placement.lineup.limit == options.limit
  require placement.lineup.gap == options.gap_or_zero(), placement.offers_all_that_fit()

  claim if order.lineup == placement.lineup { honors(order.songs, listed, options) }

  if order.lineup == placement.lineup {
    set = order.songs
    prove every song: Song { sure.count_of(song) <= set.count_of(song) }
    prove every song: Song {
      set.count_of(song) + skipped.count_of(song) <= listed.count_of(song)
    }

    lineup.more_songs_take_longer(sure, set, options.gap_or_zero())
    titles.part_has_no_repeats(set, listed)
    prove every song in sure { set.has(song) }
    prove are_listed(options.musts, set)
    prove every song in set { listed.has(song) and not is_named(song, options.skips) }
    prove is_full(set, placement.unplaced, options.limit, options.gap_or_zero())
    prove every song in listed {
      is_named(song, options.skips) or sure.has(song) or placement.unplaced.has(song)
    }
  }
}
