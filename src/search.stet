// Runs the chains at once, each in a task of its own, beside the best-keeper that they report to.
import cores
import random
import tasks
import server/mailbox
import ./chain { Chain }
import ./keeper { Keeper, Patience, Reply, Report }
import ./lineup { Lineup }

// Each chain holds its own copies of the songs, so a slip of the finger mustn't start billions.
pub type ChainCount = Int where 1 <= it <= 10_000
pub type Rounds = Int where it >= 1

// In each round, a chain tries `moves_per_round` moves and then reports.
pub data Plan {
  chains: ChainCount,
  rounds: Rounds,
  patience: Patience,
  seed: Int,
  moves_per_round: Size = 2000,
}

// The search was canceled before all of its chains had finished.
pub data Interrupted {}

// A report, the best-keeper's reply, and what it has kept once it has replied.
pub data Exchange { report: Report, reply: Reply, best: Report, is_new_best: Bool }

shared port BestKeeper = mailbox.Mailbox<Report, Reply>

// Returns the best order that any chain found. `watch` is told of each exchange as it happens.
pub fn find_best(lineup: Frozen<Lineup>, plan: Plan, watch: fn(Exchange)) -> Report {
  claim if succeeds { result.order.lineup == lineup }

  // Every order that a chain holds or reports is an order of this run's songs.
  claim before after_round(chain, _, _) { chain.lineup == lineup }
  claim before send(report) {
    report.order.lineup == lineup and 1 <= report.chain <= plan.chains
  }

  var keeper = Keeper.new(lineup, plan.patience)
  with BestKeeper = mailbox.new() {
    _ = tasks.all(
      () => serve(edit keeper, watch),
      () => {
        tasks.each_index(plan.chains, index => run_chain(index + 1, lineup, plan))
        BestKeeper.close()
      },
    )
  }

  keeper.best else panic("every chain has reported")
}

// Answers reports, one at a time, until the mailbox is closed.
fn serve(edit keeper: Keeper, watch: fn(Exchange)) {
  mailbox.serve(BestKeeper, report => {
    cost_before = keeper.best?.order.cost
    reply = keeper.receive(report)
    best = keeper.best else panic("there has been a report")
    watch(Exchange { report, reply, best, is_new_best: cost_before != best.order.cost })
    reply
  })
}

fn send(report: Report) -> Reply {
  mailbox.call(BestKeeper, report) catch _ { fail Interrupted {} }
}

fn run_chain(number: Int, lineup: Frozen<Lineup>, plan: Plan) {
  claim before send(report) { report.chain == number and report.order.lineup == lineup }

  var chain = Chain.new(lineup, random.stream(plan.seed, number))
  for round in 0..plan.rounds {
    // Neither a round nor a restart gives the chain another lineup.
    invariant chain.lineup == lineup

    // Tasks share one core, so the annealing itself goes to a helper thread.
    progress = F64(round + 1) / F64(plan.rounds)
    chain = cores.compute(() => after_round(chain, plan.moves_per_round, progress))
      else fail Interrupted {}
    if send(Report { chain: number, order: copy chain.best }) is :restart(order) {
      chain.restart(order)
    }
  }
}

fn after_round(take chain: Chain, moves: Size, progress: F64) -> Chain {
  claim result.lineup == old chain.lineup

  chain.anneal(moves, progress)
  chain
}
