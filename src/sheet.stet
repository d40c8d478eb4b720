// The set list as it's printed.
import unicode
import ./costs
import ./keeper { Report }
import ./lengths
import ./songs { Song }

const song_headings: List<Text> = ["#", "Title", "Key", "BPM", "Length"]
const cost_headings: List<Text> = ["Cost", "= key", "+ tempo", "+ energy"]

pub fn render(best: Report, left_out: [Song], skipped: [Song], shows_starts: Bool = false) -> Text {
  set = best.order.songs
  var rows = [song_headings + cost_headings] + List.filled_by(set.size, at => row(set, at))
  if shows_starts {
    column: List<Text> = ["Start"] + best.order.starts().map(start => lengths.format(start))
    for at, cell in column { rows[at].insert(song_headings.size, cell) }
  }

  alignments: List<unicode.Align> =
    rows[0].map(heading => if heading is "Title" | "Key" { :left } else { :right })
  played = lengths.format(best.order.seconds())

  var sheet = unicode.format_table(rows, alignments)
  sheet.add("\nTotal cost: {best.order.cost}\n")
  sheet.add("Length: {played} of {best.order.lineup.limit}\n")
  sheet.add("Found by: chain {best.chain}\n")
  sheet.add(section("Left out for lack of time", left_out))
  sheet.add(section("Skipped", skipped))
  sheet
}

fn section(heading: Str, songs: [Song]) -> Text {
  if songs.is_empty() { return "" }

  // A table cleans these titles just as it does the set's. Its empty first column is the indent.
  rows: List<List<Text>> = songs.map(song => ["", "{song.title} ({song.length})"])
  "\n{heading}:\n{unicode.format_table(rows, [])}"
}

// A song, and the cost of the transition into it.
fn row(set: [Song], at: Int) -> List<Text> {
  song = set[at]
  cells: List<Text> = ["{at + 1}", song.title, "{song.key}", "{song.tempo}", "{song.length}"]
  if at == 0 { return cells }

  cost = costs.transition_into(set, at)
  cells + [cost.total(), cost.key, cost.tempo, cost.energy].map(part => "{part}")
}
