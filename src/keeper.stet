// The best-keeper's rules: which order is kept, and when a chain is told to restart.
import ./lineup { Lineup }
import ./order { Order }

// A chain's best order so far. Chains are numbered from 1.
pub data Report { chain: Int, order: Order }
pub type Reply = carry_on | restart(Order)

// How many reports in a row a chain may make without improving. The last of them restarts it.
pub type Patience = Int where it >= 1

// The cost that a chain has to beat, and how many of its reports in a row haven't.
type Standing { cost: Int, stalled: Int = 0 }

pub type Keeper {
  pub readonly lineup: Frozen<Lineup>,
  patience: Patience,
  pub readonly best: Report? = none,
  standings: Map<Int, Standing> = Map(),
}
  claim if @best is some(kept) { kept.order.lineup == @lineup }
  claim every method { @lineup == old @lineup and @patience == old @patience }

  // No chain is left stalled for longer than the patience.
  claim every _, standing in @standings { 0 <= standing.stalled < @patience }

  // The kept best cost never rises.
  claim every method {
    if old @best is some(was) { @best is some(now) and now.order.cost <= was.order.cost }
  }

pub fn Keeper.new(lineup: Frozen<Lineup>, patience: Patience) -> Keeper {
  claim result.patience == patience and result.best is none and result.standings.is_empty()

  Keeper { lineup, patience }
}

spec fn Keeper.is_due_a_restart(self, report: Report) -> Bool {
  @standings.get(report.chain) is some(standing)
    and report.order.cost >= standing.cost
    and standing.stalled + 1 >= @patience
}

pub fn Keeper.receive(edit self, report: Report) -> Reply {
  // The report comes out of the mailbox, where a proof can't follow it, so this is checked.
  require report.order.lineup == @lineup

  // A cheaper order is always kept, and a tie stays with the chain that reported it first.
  claim if old @best is some(was) and was.order.cost <= report.order.cost {
    @best == was
  } else {
    @best == report
  }

  claim (result is :restart(_)) == (old self).is_due_a_restart(report)

  // A restart hands over the kept order, so it never sets a chain back.
  claim if result is :restart(order) {
    @best is some(kept) and order == kept.order and order.cost <= report.order.cost
  }

  // The count goes up with each report that doesn't beat the chain's own best. It starts again
  // when one does, or when the chain is handed an order, which is then the one to beat.
  claim @standings.get(report.chain) is some(now)
    and if result is :restart(order) {
      now.cost == order.cost and now.stalled == 0
    } else if (old @standings).get(report.chain) is some(was) and report.order.cost >= was.cost {
      now.cost == was.cost and now.stalled == was.stalled + 1
    } else {
      now.cost == report.order.cost and now.stalled == 0
    }

  // One chain's reports never bring on another's restart, or put it off.
  claim every other: Int {
    other == report.chain or @standings.get(other) == (old @standings).get(other)
  }

  best = if @best is some(kept) and kept.order.cost <= report.order.cost { kept } else { report }
  standing = next_standing(@standings.get(report.chain), report.order.cost)
  is_stalled = standing.stalled >= @patience

  // A restarted chain will report the order that it's handed, which mustn't count as improving.
  @standings[report.chain] = if is_stalled { Standing { cost: best.order.cost } } else { standing }
  @best = best
  if is_stalled { :restart(best.order) } else { :carry_on }
}

fn next_standing(before: Standing?, cost: Int) -> Standing {
  if before is some(standing) and cost >= standing.cost {
    Standing { cost: standing.cost, stalled: standing.stalled + 1 }
  } else {
    Standing { cost }
  }
}
