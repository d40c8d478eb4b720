// The set list as it's printed.
import unicode
import ./costs
import ./keeper { Report }
import ./lengths
import ./songs { Song }

const headings: List<Text> = [
  "#", "Title", "Key", "BPM", "Length", "Cost", "= key", "+ tempo", "+ energy",
]

const alignments: List<unicode.Align> = [
  :right,
  :left,
  :left,
  :right,
  :right,
  :right,
  :right,
  :right,
  :right,
]

pub fn render(best: Report, left_out: [Song]) -> Text {
  set = best.order.songs
  rows = [headings] + List.filled_by(set.size, at => row(set, at))
  played = lengths.format(set.sum(song => song.length.seconds))

  var sheet = unicode.format_table(rows, alignments)
  sheet.add("\nTotal cost: {best.order.cost}\n")
  sheet.add("Length: {played} of {best.order.lineup.limit}\n")
  sheet.add("Found by: chain {best.chain}\n")
  if not left_out.is_empty() { sheet.add("\nLeft out for lack of time:\n") }

  // A table cleans these titles just as it does the set's. Its empty first column is the indent.
  sheet.add(unicode.format_table(left_out.map(song => ["", "{song.title} ({song.length})"]), []))
  sheet
}

// A song, and the cost of the transition into it.
fn row(set: [Song], at: Int) -> List<Text> {
  song = set[at]
  cells: List<Text> = ["{at + 1}", song.title, "{song.key}", "{song.tempo}", "{song.length}"]
  if at == 0 { return cells }

  cost = costs.transition_into(set, at)
  cells + [cost.total(), cost.key, cost.tempo, cost.energy].map(part => "{part}")
}
