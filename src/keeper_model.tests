// A slow best-keeper to compare the real one with. It remembers every cost that a chain has had in
// hand, and works out each answer from that history.
import ./keeper { Reply, Report }

data Event { chain: Int, cost: Int, is_restart: Bool }

pub data Model { patience: Int, reports: List<Report> = [], events: List<Event> = [] }

// The first of the cheapest reports.
pub fn Model.best(self) -> Report? { @reports.sorted_by(report => report.order.cost).first() }

pub fn Model.receive(edit self, report: Report) -> Reply {
  @reports.push(report)
  @events.push(Event { chain: report.chain, cost: report.order.cost, is_restart: false })
  if @reports_without_improving(report.chain) < @patience { return :carry_on }

  best = @best() else panic("there has been a report")
  @events.push(Event { chain: report.chain, cost: best.order.cost, is_restart: true })
  :restart(best.order)
}

fn Model.reports_without_improving(self, chain: Int) -> Int {
  own = @events.filter(event => event.chain == chain)
  var count = 0
  for at, event in reverse own {
    if event.is_restart or own[..at].all(earlier => event.cost < earlier.cost) { break }
    count += 1
  }

  count
}
