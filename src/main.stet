// setlist FILE --opener TITLE --closer TITLE --limit LENGTH
import cli
import io
import system
import ./keeper { Patience }
import ./lengths { Length }
import ./lineup { Choice, Lineup, playing_time, preferred, time_between }
import ./search { ChainCount, Exchange, Plan, Rounds }
import ./sheet
import ./songs { Song, are_listed, has_no_repeats, has_title, is_named }

// Orders a set so that each song flows into the next. FILE is CSV with the columns title, key,
// tempo and length. If the songs don't all fit, those nearer the top are chosen first, unless
// you give --pick.
data Options {
  file: cli.File,
  opener: Text,             // the title of the first song
  closer: Text,             // the title of the last song
  limit: Length,            // the longest that the set may be, as 45:00 or 1:30:00
  musts: List<Text>,        // a song that's always played
  skips: List<Text>,        // a song that's never played
  pick: Bool,               // let the search choose the other songs, for the smoothest full set
  chains: ChainCount = 8,   // how many chains search at once
  rounds: Rounds = 200,     // how long each chain searches. It reports after each round
  patience: Patience = 20,  // restart a chain after N rounds without improving
  seed: Int?,               // the seed for the chains' random numbers
  verbose: Bool,            // tell of each new best order and each restart, on standard error
}

Options is cli.Cli {
  file as "FILE",
  opener as "--opener TITLE",
  closer as "--closer TITLE",
  limit as "--limit LENGTH",
  musts as "--must TITLE",
  skips as "--skip TITLE",
  verbose as "-v --verbose"
}

// Each case holds the message for the user.
type Failure = bad_input(Text) | unfinished(Text)

fn read_songs(file: cli.File) -> List<Song> {
  text = io.read_text(file.path()) catch e { fail Failure.bad_input("{e}") }
  songs.parse_list(text) catch e { fail Failure.bad_input("{e}") }
}

fn find_pin(listed: [Song], role: Str, title: Str) -> Song {
  at = songs.find(listed, title)
    else fail Failure.bad_input("the {role} \"{title}\" isn't in the list")
  listed[at]
}

fn find_songs(listed: [Song], titles: [Text]) -> List<Song> {
  songs.find_all(listed, titles) catch unknown {
    fail Failure.bad_input("the song \"{unknown.title}\" isn't in the list")
  }
}

// Whether the options name these two songs as the pins, and the limit has room for both.
spec fn are_pins(opener: Song, closer: Song, options: Options) -> Bool {
  has_title(opener, options.opener)
    and has_title(closer, options.closer)
    and opener != closer
    and time_between(opener, closer, options.limit) >= 0
}

// The musts, apart from any that's a pin as well.
spec fn musts_of(listed: [Song], opener: Song, closer: Song, options: Options) -> [Song] {
  listed.filter(song => song != opener and song != closer and is_named(song, options.musts))
}

// The songs that no option names.
spec fn others_of(listed: [Song], opener: Song, closer: Song, options: Options) -> [Song] {
  listed.filter(song => {
    song != opener
      and song != closer
      and not is_named(song, options.musts)
      and not is_named(song, options.skips)
  })
}

// Whether every title is listed, no song is both played and skipped, and the musts fit.
spec fn can_honor(listed: [Song], opener: Song, closer: Song, options: Options) -> Bool {
  musts = musts_of(listed, opener, closer, options)
  are_pins(opener, closer, options)
    and are_listed(options.musts, listed)
    and are_listed(options.skips, listed)
    and every song in [opener] + musts + [closer] { not is_named(song, options.skips) }
    and playing_time(musts) <= time_between(opener, closer, options.limit)
}

data Selection { choice: Choice, skipped: List<Song> }

fn choose_songs(listed: [Song], options: Options) -> Selection {
  proved require has_no_repeats(listed)

  // Options that can be honored are never refused.
  claim if fails {
    every opener in listed {
      every closer in listed { not can_honor(listed, opener, closer, options) }
    }
  }

  // The set has the leader's pins, musts and limit, and the rest is chosen from the top of the
  // list. With --pick, the search may choose any of the rest that fit.
  claim if succeeds {
    set = result.choice.lineup.songs
    candidates = result.choice.lineup.candidates
    opener = set[0]
    closer = set[set.size - 1]
    musts = musts_of(listed, opener, closer, options)
    others = others_of(listed, opener, closer, options)
    spare = time_between(opener, closer, options.limit) - playing_time(musts)
    can_honor(listed, opener, closer, options)
      and result.choice.lineup.limit == options.limit
      and if options.pick {
        set == [opener] + musts + [closer]
          and is_permutation(candidates, others.filter(song => song.length.seconds <= spare))
      } else {
        set == [opener] + musts + preferred(others, spare) + [closer] and candidates.is_empty()
      }
  }

  claim if succeeds {
    result.skipped == listed.filter(song => is_named(song, options.skips))
  }

  // Each listed song is played, left out or skipped, and no title is played twice.
  claim if succeeds {
    all = result.choice.lineup.songs + result.choice.unplaced + result.skipped
    is_permutation(all, listed) and has_no_repeats(all)
  }

  opener = find_pin(listed, "opener", options.opener)
  closer = find_pin(listed, "closer", options.closer)

  // No other songs could have been meant, so the refusals below are fair.
  proof {
    songs.title_names_one_song(listed, opener)
    songs.title_names_one_song(listed, closer)
  }

  if opener == closer {
    fail Failure.bad_input("the opener and the closer are the same song")
  }

  musts = find_songs(listed, options.musts).filter(song => song != opener and song != closer)
  skipped = find_songs(listed, options.skips)
  var settled = Set.of([opener] + musts + [closer])
  for song in skipped {
    if not settled.add(song) {
      fail Failure.bad_input("\"{song.title}\" can't be both played and skipped")
    }
  }

  others = listed.filter(song => not settled.has(song))

  // Each pin is listed once, so the filter drops nothing else.
  proof {
    songs.listed_once(listed, opener)
    songs.listed_once(listed, closer)
  }

  prove is_permutation([opener] + musts + [closer] + others + skipped, listed)
  required = Lineup.new(opener, closer, musts, options.limit) catch too_long {
    culprits = match too_long {
      :pins => "the opener ({opener.length}) and the closer ({closer.length})"
      :musts(seconds) => "the songs that must be played ({lengths.format(seconds)})"
    }

    fail Failure.bad_input("{culprits} don't fit in {options.limit}")
  }

  choice = if options.pick { required.open_to(others) } else { required.filled_from_top(others) }
  Selection { choice, skipped }
}

fn run(options: Options) {
  // The sheet is of the songs that were chosen from this list, with these options.
  claim before choose_songs(listed, given) { read_songs returned listed and given == options }
  claim before sheet.render(best, left_out, skipped) {
    last choose_songs returned selection
      and best.order.lineup == selection.choice.lineup
      and left_out == selection.choice.left_out(best.order.songs)
      and skipped == selection.skipped
  }

  Selection { choice, skipped } = choose_songs(read_songs(options.file), options)
  plan = Plan {
    chains: options.chains,
    rounds: options.rounds,
    patience: options.patience,
    seed: options.seed else Random.below(Int.max_value()),
  }

  best = search.find_best(Frozen.of(choice.lineup), plan, exchange => {
    if options.verbose { log_progress(exchange) }
  }) catch _ {
    fail Failure.unfinished("the search was interrupted")
  }

  left_out = choice.left_out(best.order.songs)
  io.with_stdout(add => add(sheet.render(best, left_out, skipped))) catch e {
    fail Failure.unfinished("the output is incomplete: {e.text()}")
  }
}

fn log_progress(exchange: Exchange) {
  chain = exchange.report.chain
  if exchange.is_new_best {
    Log.line("chain {chain} found cost {exchange.best.order.cost}")
  }

  if exchange.reply is :restart(order) { Log.line("chain {chain} restarts from cost {order.cost}") }
}

fn report_error(exit_code: u8, message: Str) -> u8 {
  io.report(exit_code, "setlist: {system.unquoted_line(message)}")
}

fn main() -> u8 {
  options = cli.read<Options>("setlist") catch e { return cli.report(e) }
  run(options) catch failure {
    return match failure {
      :bad_input(message) => report_error(2, message)
      :unfinished(message) => report_error(3, message)
    }
  }

  0
}
