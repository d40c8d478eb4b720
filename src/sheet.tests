import random
import ./samples { lineup_of, song }

fn found_by_chain_2(set: [Song], gap_seconds: lengths.GapSeconds = 0) -> Report {
  var rng = random.new(0)
  Report { chain: 2, order: Order.shuffled(lineup_of(set, gap_seconds), edit rng) }
}

test "the sheet has the order, each transition's cost and the chain" {
  best =
    found_by_chain_2([song("Déjà Vu", "C", 120), song("Two", "Bm", 105), song("End", "D", 125)])
  expect render(best, [song("Epic", seconds: 4000)], [song("Stale")], shows_starts: false) == """
    #  Title    Key  BPM  Length  Cost  = key  + tempo  + energy
    1  Déjà Vu  C    120    3:00
    2  Two      Bm   105    3:00   243     40       23       180
    3  End      D    125    3:00    40      0       40         0

    Total cost: 283
    Length: 9:00 of 9:00
    Found by: chain 2

    Left out for lack of time:
      Epic (1:06:40)

    Skipped:
      Stale (3:00)

    """
}

test "starts have hours from 1:00:00 up, and the set's length has the pauses" {
  best = found_by_chain_2([song("a", seconds: 3579), song("b", seconds: 1), song("c")], 20)
  expect render(best, [song("Epic", seconds: 4000)], [song("Stale")], shows_starts: true) == """
    #  Title  Key  BPM  Length    Start  Cost  = key  + tempo  + energy
    1  a      C    120   59:39     0:00
    2  b      C    120    0:01    59:59     0      0        0         0
    3  c      C    120    3:00  1:00:20     0      0        0         0

    Total cost: 0
    Length: 1:03:20 of 1:03:20
    Found by: chain 2

    Left out for lack of time:
      Epic (1:06:40)

    Skipped:
      Stale (3:00)

    """
}

test "a title can't send escapes to the terminal" {
  best = found_by_chain_2([song("a\u{1b}[2J"), song("b")])
  sheet = render(best, [song("c\u{1b}[2J")], [song("d\u{1b}[2J")], shows_starts: false)
  expect not sheet.contains("\u{1b}")
}

test "a title reads the same whether it's played, left out or skipped" {
  // Text that's copied from a right-to-left document often has one of these invisible marks.
  marked = song("{each("\u{200e}", "\u{200f}", "\u{61c}")}שלום")
  expect render(found_by_chain_2([marked, song("b")]), [], [], shows_starts: false)
    .contains("\n1  שלום  ")

  best = found_by_chain_2([song("a"), song("b")])
  expect render(best, [marked], [], shows_starts: false).ends_with("\n  שלום (3:00)\n")
  expect render(best, [], [marked], shows_starts: false).ends_with("\n  שלום (3:00)\n")
}
