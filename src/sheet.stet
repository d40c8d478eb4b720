// The set list as it's printed.
import unicode
import ./costs { Transition }
import ./keeper { Report }
import ./lengths
import ./order { Order }
import ./songs { Song }

table Column  | heading: Text | alignment: unicode.Align {
  number      | "#"           | :right
  title       | "Title"       | :left
  key         | "Key"         | :left
  tempo       | "BPM"         | :right
  length      | "Length"      | :right
  start       | "Start"       | :right
  cost        | "Cost"        | :right
  key_cost    | "= key"       | :right
  tempo_cost  | "+ tempo"     | :right
  energy_cost | "+ energy"    | :right
}

pub fn render(best: Report, left_out: [Song], skipped: [Song], shows_starts: Bool) -> Text {
  columns = Column.all.filter(column => shows_starts or column != :start)
  played = lengths.format(best.order.seconds())

  var sheet = set_table(best.order, columns)
  sheet.add("\nTotal cost: {best.order.cost}\n")
  sheet.add("Length: {played} of {best.order.lineup.limit}\n")
  sheet.add("Found by: chain {best.chain}\n")
  sheet.add(section("Left out for lack of time", left_out))
  sheet.add(section("Skipped", skipped))
  sheet
}

fn set_table(order: Order, columns: [Column]) -> Text {
  var rows: List<List<Text>> = [columns.map(column => column.heading)]
  for at, start in order.starts() {
    cost: Transition? = if at == 0 { none } else { costs.transition_into(order.songs, at) }
    rows.push(columns.filter_map(column => column.cell(at + 1, order.songs[at], start, cost)))
  }

  unicode.format_table(rows, columns.map(column => column.alignment))
}

// `cost` is that of the transition into the song. The opener has none, so its row ends early.
fn Column.cell(self, number: Int, song: Song, start: Int, cost: Transition?) -> Text? {
  match self {
    :number => "{number}"
    :title => song.title
    :key => "{song.key}"
    :tempo => "{song.tempo}"
    :length => "{song.length}"
    :start => lengths.format(start)
    :cost => "{(try cost).total()}"
    :key_cost => "{(try cost).key}"
    :tempo_cost => "{(try cost).tempo}"
    :energy_cost => "{(try cost).energy}"
  }
}

fn section(heading: Str, songs: [Song]) -> Text {
  if songs.is_empty() { return "" }

  // A table cleans these titles just as it does the set's. Its empty first column is the indent.
  rows: List<List<Text>> = songs.map(song => ["", "{song.title} ({song.length})"])
  "\n{heading}:\n{unicode.format_table(rows, [])}"
}
