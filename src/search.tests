import concurrency_check { Timing }
import sim
import ./costs
import ./keeper_model { Model }
import ./samples { is_full_set, open_lineup, random_lineup, ranked_orders }

const small_plan = Plan { chains: 3, rounds: 8, patience: 2, seed: 1, moves_per_round: 4 }

// Everything that the best-keeper has done, for `always` to read while the search goes on.
shared port Seen = History { add, exchanges }

type History { all: List<Exchange> = [] }

fn History.add(edit self, exchange: Exchange) { @all.push(exchange) }
fn History.exchanges(self) -> List<Exchange> { @all }

with Seen = History {}

fn has_kept_cost_never_risen() -> Bool {
  Seen.exchanges().map(exchange => exchange.best.order.cost).reversed().is_sorted()
}

fn is_kept_cost_true() -> Bool {
  Seen.exchanges().last() is not some(latest)
    or latest.best.order.cost == costs.total(latest.best.order.songs)
}

test "however the chains interleave, the kept cost is true and never rises" {
  best = always(
    () => has_kept_cost_never_risen() and is_kept_cost_true(),
    () => simulate(() => find_best(random_lineup(9), small_plan, exchange => Seen.add(exchange))),
  )

  reports = Seen.exchanges().map(exchange => exchange.report)
  for chain in 1..=3 { expect reports.count(report => report.chain == chain) == 8 }
  expect best == reports.sorted_by(report => report.order.cost)[0]
}

test "a restarted chain goes on from the order that it was handed" {
  // With no moves, a chain's order can only change by a restart.
  plan = Plan { ..small_plan, moves_per_round: 0 }
  best = simulate(() => find_best(random_lineup(9), plan, exchange => Seen.add(exchange)))

  var first_orders = List<Text>()
  for chain in 1..=3 {
    own = Seen.exchanges().filter(exchange => exchange.report.chain == chain)
    first_orders.push_unique(samples.titles(own[0].report.order.songs))
    expect own.count(exchange => exchange.reply is :restart(_)) == 3
    for at in 1..own.size {
      held = if own[at - 1].reply is :restart(order) { order } else { own[at - 1].report.order }
      expect own[at].report.order == held
    }
  }

  expect first_orders.size == 3
  expect Seen.exchanges().any(exchange => exchange.report == best)
}

fn is_latest_report_full() -> Bool {
  Seen.exchanges().last() is not some(latest)
    or is_full_set(latest.report.order.songs, latest.report.order.lineup)
}

test "however chains that pick interleave, each reports full sets, and the kept cost is true" {
  lineup = open_lineup(14, must_count: 2)
  best = always(
    () => is_latest_report_full() and has_kept_cost_never_risen() and is_kept_cost_true(),
    () => simulate(() => find_best(lineup, small_plan, exchange => Seen.add(exchange))),
  )

  reports = Seen.exchanges().map(exchange => exchange.report)
  expect reports.size == 24 and best == reports.sorted_by(report => report.order.cost)[0]
}

test "a restart hands a chain the best set's songs, as well as their order" {
  plan = Plan { ..small_plan, moves_per_round: 0 }
  best = find_best(open_lineup(20), plan, exchange => Seen.add(exchange))
  for chain in 1..=3 {
    own = Seen.exchanges().map(exchange => exchange.report).filter(report => report.chain == chain)
    expect (Set.of(own[0].order.songs) == Set.of(best.order.songs)) == (chain == best.chain)
    expect own[7].order == best.order
  }
}

test "a whole search's replies and new bests are those of the model" {
  plan = Plan { ..small_plan, rounds: 30, patience: each(1, 3, 7) }
  best = find_best(random_lineup(9), plan, exchange => Seen.add(exchange))

  var model = Model { patience: plan.patience }
  for exchange in Seen.exchanges() {
    before = model.best()
    expect exchange.reply == model.receive(exchange.report)
    expect exchange.best == model.best() and exchange.is_new_best == (model.best() != before)
  }

  expect best == model.best()
  expect Seen.exchanges().count(exchange => exchange.is_new_best) > 1
  expect Seen.exchanges().any(exchange => exchange.reply is :restart(_))
}

test "a chain reports its best order so far, and not the one that it has wandered to" {
  plan = Plan { ..small_plan, rounds: 40, patience: 5, moves_per_round: 20 }
  _ = find_best(random_lineup(9), plan, exchange => Seen.add(exchange))
  for chain in 1..=3 {
    own = Seen.exchanges().filter(exchange => exchange.report.chain == chain)
    reported = own.map(exchange => exchange.report.order.cost)
    expect reported.reversed().is_sorted() and reported[39] < reported[0]
  }
}

test "a canceled search fails, and doesn't pass off its best so far as the answer" {
  expect tasks.limit_waits(
    0s,
    () => find_best(random_lineup(9), small_plan, _ => {}),
  ) fails Interrupted {}
}

test "a search that's canceled while chains wait for their replies fails too" {
  // Each of the 24 replies takes a second.
  expect tasks.limit_waits(
    each(500ms, 10.5s, 22.5s),
    () => find_best(random_lineup(9), small_plan, _ => { _ = tasks.sleep(1s) }),
  ) fails Interrupted {}
}

type OneOrTwo = Int where 1 <= it <= 2
type Rank = Int where 0 <= it <= 3
type Script = List<Rank> where it.size <= 6

test "reports at once get the replies of some order of one at a time" (
  patience: OneOrTwo,
  scripts: [Script; 3],
) {
  orders = ranked_orders()
  pace = Timing { gaps: [0s, 0s, 1ms, 5ms] }
  var keeper = Keeper.new(orders[0].lineup, patience)
  with BestKeeper = mailbox.new() {
    (_, calls_by_chain) = tasks.all(
      () => serve(edit keeper, _ => {}),
      () => {
        made = tasks.map_index(3, index => scripts[index].map(rank => {
          report = Report { chain: index + 1, order: orders[rank] }
          concurrency_check.call(report, pace, sent => send(sent) catch _ {
            panic("no reply came")
          })
        }))

        BestKeeper.close()
        made
      },
    )

    calls = concurrency_check.merge(calls_by_chain)
    expect calls.all(call => call.result is not none)
    violation = concurrency_check.find_violation(
      Model { patience },
      calls,
      (edit model, call) => call.result == model.receive(call.request),
    )
    expect violation is none
    expect keeper.best?.order.cost == calls.map(call => call.request.order.cost).min()
  }
}
