// setlist FILE --opener TITLE --closer TITLE --limit LENGTH
part selection, selection_rules, selection_lemmas

import cli
import io
import system
import ./keeper { Patience }
import ./lengths { Gap, Length, no_gap }
import ./lineup {
  Lineup, Placement, TooLong, is_full, preferred, running_time, slot, time_between, time_needed,
}
import ./order { Order }
import ./search { ChainCount, Exchange, Plan, Rounds }
import ./sheet
import ./song_list
import ./songs { Song }
import ./titles { are_listed, has_no_repeats, has_title, is_named }

// Orders a set so that each song flows into the next. FILE is CSV with the columns title, key,
// tempo and length. If the songs don't all fit, those nearer the top are chosen first, unless
// you give --pick.
data Options {
  file: cli.File,
  opener: Text,             // the title of the first song
  closer: Text,             // the title of the last song
  limit: Length,            // the longest that the set may be, as 45:00 or 1:30:00
  gap: Gap?,                // the pause between songs, as 0:20. The sheet then shows start times
  musts: List<Text>,        // a song that's always played
  skips: List<Text>,        // a song that's never played
  pick: Bool,               // let the search choose the other songs, for the smoothest full set
  chains: ChainCount = 8,   // how many chains search at once
  rounds: Rounds = 200,     // how long each chain searches. It reports after each round
  patience: Patience = 20,  // restart a chain after N rounds without improving
  seed: Int?,               // the seed for the chains' random numbers
  verbose: Bool,            // tell of each new best order and each restart, on standard error
}

Options is cli.Cli {
  file as "FILE",
  opener as "--opener TITLE",
  closer as "--closer TITLE",
  limit as "--limit LENGTH",
  gap as "--gap LENGTH",
  musts as "--must TITLE",
  skips as "--skip TITLE",
  verbose as "-v --verbose"
}

// Without --gap the songs follow each other at once, as they do with --gap 0:00.
fn Options.gap_or_zero(self) -> Gap { @gap else no_gap }

// Each case holds the message for the user.
type Failure = bad_input(Text) | unfinished(Text)

fn read_songs(file: cli.File) -> List<Song> {
  text = io.read_text(file.path()) catch e { fail Failure.bad_input("{e}") }
  song_list.parse_list(text) catch e { fail Failure.bad_input("{e}") }
}

fn run(options: Options) {
  // The sheet is of the songs that were chosen from this list, with these options.
  claim before choose_songs(listed, given) { read_songs returned listed and given == options }
  claim before sheet.render(best, left_out, skipped, shows_starts) {
    last choose_songs returned selection
      and best.order.lineup == selection.placement.lineup
      and left_out == selection.placement.left_out(best.order.songs)
      and skipped == selection.skipped
      and shows_starts == (options.gap is not none)
  }

  Selection { placement, skipped } = choose_songs(read_songs(options.file), options)
  plan = Plan {
    chains: options.chains,
    rounds: options.rounds,
    patience: options.patience,
    seed: options.seed else Random.below(Int.max_value()),
  }

  best = search.find_best(Frozen.of(placement.lineup), plan, exchange => {
    if options.verbose { log_progress(exchange) }
  }) catch _ {
    fail Failure.unfinished("the search was interrupted")
  }

  left_out = placement.left_out(best.order.songs)
  shows_starts = options.gap is not none
  io.with_stdout(add => add(sheet.render(best, left_out, skipped, shows_starts))) catch e {
    fail Failure.unfinished("the output is incomplete: {e.text()}")
  }
}

fn log_progress(exchange: Exchange) {
  chain = exchange.report.chain
  if exchange.is_new_best {
    Log.line("chain {chain} found cost {exchange.best.order.cost}")
  }

  if exchange.reply is :restart(order) { Log.line("chain {chain} restarts from cost {order.cost}") }
}

fn report_error(exit_code: u8, message: Str) -> u8 {
  io.report(exit_code, "setlist: {system.unquoted_line(message)}")
}

fn main() -> u8 {
  options = cli.read<Options>("setlist") catch e { return cli.report(e) }
  run(options) catch failure {
    return match failure {
      :bad_input(message) => report_error(2, message)
      :unfinished(message) => report_error(3, message)
    }
  }

  0
}
