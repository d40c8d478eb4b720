// The set list as it's printed.
import unicode
import ./costs
import ./keeper { Report }
import ./lengths
import ./songs { Song }

const headings: List<Text> = [
  "#", "Title", "Key", "BPM", "Length", "Cost", "= key", "+ tempo", "+ energy",
]

const alignments: List<unicode.Align> = [
  :right,
  :left,
  :left,
  :right,
  :right,
  :right,
  :right,
  :right,
  :right,
]

pub fn render(best: Report, left_out: [Song], skipped: [Song]) -> Text {
  set = best.order.songs
  rows = [headings] + List.filled_by(set.size, at => row(set, at))
  played = lengths.format(set.sum(song => song.length.seconds))

  var sheet = unicode.format_table(rows, alignments)
  sheet.add("\nTotal cost: {best.order.cost}\n")
  sheet.add("Length: {played} of {best.order.lineup.limit}\n")
  sheet.add("Found by: chain {best.chain}\n")
  sheet.add(section("Left out for lack of time", left_out))
  sheet.add(section("Skipped", skipped))
  sheet
}

fn section(heading: Str, songs: [Song]) -> Text {
  if songs.is_empty() { return "" }

  // A table cleans these titles just as it does the set's. Its empty first column is the indent.
  rows: List<List<Text>> = songs.map(song => ["", "{song.title} ({song.length})"])
  "\n{heading}:\n{unicode.format_table(rows, [])}"
}

// A song, and the cost of the transition into it.
fn row(set: [Song], at: Int) -> List<Text> {
  song = set[at]
  cells: List<Text> = ["{at + 1}", song.title, "{song.key}", "{song.tempo}", "{song.length}"]
  if at == 0 { return cells }

  cost = costs.transition_into(set, at)
  cells + [cost.total(), cost.key, cost.tempo, cost.energy].map(part => "{part}")
}
