// What the options mean, in the terms that the claims of selection.stet use. None of this runs.
part of main

// The musts, apart from any that's a pin as well.
spec fn musts_of(listed: [Song], opener: Song, closer: Song, options: Options) -> [Song] {
  listed.filter(song => song != opener and song != closer and is_named(song, options.musts))
}

// The songs that no option names.
spec fn others_of(listed: [Song], opener: Song, closer: Song, options: Options) -> [Song] {
  listed.filter(song => {
    song != opener
      and song != closer
      and not is_named(song, options.musts)
      and not is_named(song, options.skips)
  })
}

// Whether these two songs are the pins, every title is listed, and none is both played and skipped.
spec fn titles_agree(listed: [Song], opener: Song, closer: Song, options: Options) -> Bool {
  opaque
  has_title(opener, options.opener)
    and has_title(closer, options.closer)
    and opener != closer
    and are_listed(options.musts, listed)
    and are_listed(options.skips, listed)
    and every song in [opener] + musts_of(listed, opener, closer, options) + [closer] {
      not is_named(song, options.skips)
    }
}

// Whether the limit also has room for the pins and the musts.
spec fn can_honor(listed: [Song], opener: Song, closer: Song, options: Options) -> Bool {
  titles_agree(listed, opener, closer, options)
    and time_needed(musts_of(listed, opener, closer, options), options.gap_or_zero())
      <= time_between(opener, closer, options.limit, options.gap_or_zero())
}

// Whether each listed song has the role that the options give it, and no other.
spec fn are_roles_asked_for(roles: Roles, listed: [Song], options: Options) -> Bool {
  Roles { opener, closer, musts, others, skipped } = roles
  listed.has(opener)
    and listed.has(closer)
    and titles_agree(listed, opener, closer, options)
    and musts == musts_of(listed, opener, closer, options)
    and others == others_of(listed, opener, closer, options)
    and skipped == listed.filter(song => is_named(song, options.skips))
    and is_permutation([opener] + musts + [closer] + others + skipped, listed)
}

// Whether the lineup has the leader's pins, musts, limit and gap, and the rest is chosen from the
// top of the list. With --pick, the search may choose any of the rest that fit.
spec fn is_lineup_asked_for(lineup: Lineup, listed: [Song], options: Options) -> Bool {
  opaque
  set = lineup.songs
  gap = options.gap_or_zero()
  opener = set[0]
  closer = set[set.size - 1]
  musts = musts_of(listed, opener, closer, options)
  others = others_of(listed, opener, closer, options)
  spare = time_between(opener, closer, options.limit, gap) - time_needed(musts, gap)
  can_honor(listed, opener, closer, options)
    and lineup.limit == options.limit
    and lineup.gap == gap
    and if options.pick {
      set == [opener] + musts + [closer]
        and is_permutation(lineup.candidates, others.filter(song => slot(song, gap) <= spare))
    } else {
      set == [opener] + musts + preferred(others, spare, gap) + [closer]
        and lineup.candidates.is_empty()
    }
}

// What the leader is promised of any set, however its songs were chosen.
spec fn honors(set: [Song], listed: [Song], options: Options) -> Bool {
  set.size >= 2
    and has_title(set[0], options.opener)
    and has_title(set[set.size - 1], options.closer)
    and are_listed(options.musts, set)
    and has_no_repeats(set)
    and running_time(set, options.gap_or_zero()) <= options.limit.seconds
    and (every song in set { listed.has(song) and not is_named(song, options.skips) })
    and is_full(
      set,
      listed.filter(song => not is_named(song, options.skips)),
      options.limit,
      options.gap_or_zero(),
    )
}

// Whatever the search does with the songs that it's given, no order of them lets the leader down.
pub proof fn every_order_honors_the_options(order: Order, listed: [Song], options: Options) {
  require has_no_repeats(listed)
  claim if choose_songs(listed, options) returns selection {
    if order.lineup == selection.placement.lineup { honors(order.songs, listed, options) }
  }

  if choose_songs(listed, options) returns selection {
    placement_binds_its_orders(order, selection.placement, listed, options)
  }
}
