import ./keeper_model { Model }
import ./samples { ranked_orders }

test "a stalled chain is handed the best order, and then gets its full patience again" {
  orders = ranked_orders()
  var keeper = Keeper.new(orders[0].lineup, 2)
  expect keeper.receive(Report { chain: 1, order: orders[0] }) == :carry_on

  stuck = Report { chain: 2, order: orders[3] }
  expect keeper.receive(stuck) == :carry_on
  expect keeper.receive(stuck) == :carry_on
  expect keeper.receive(stuck) == :restart(orders[0])

  // Reporting what it was handed is no improvement, and doesn't take the credit from chain 1.
  restarted = Report { chain: 2, order: orders[0] }
  expect keeper.receive(restarted) == :carry_on
  expect keeper.receive(restarted) == :restart(orders[0])
  expect keeper.best == Report { chain: 1, order: orders[0] }
}

test "a chain that keeps improving is left alone, however far behind it is" {
  orders = ranked_orders()
  var keeper = Keeper.new(orders[0].lineup, 1)
  _ = keeper.receive(Report { chain: 1, order: orders[0] })
  for rank in reverse 1..orders.size {
    expect keeper.receive(Report { chain: 2, order: orders[rank] }) == :carry_on
  }
}

type OneToThree = Int where 1 <= it <= 3
type Rank = Int where 0 <= it <= 4

test "the keeper agrees with a model" (patience: OneToThree, steps: List<(OneToThree, Rank)>) {
  orders = ranked_orders()
  var keeper = Keeper.new(orders[0].lineup, patience), model = Model { patience }
  for (chain, rank) in steps {
    report = Report { chain, order: orders[rank] }
    expect keeper.receive(report) == model.receive(report)
    expect keeper.best == model.best()
  }
}
