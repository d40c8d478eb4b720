// The songs that the command's tests make their lists from.

const header = "title,key,tempo,length\n"

const rows = """
  Lights Up,G,124,3:20
  Last Train Home,E,168,4:45
  Copper Moon,Am,92,4:10
  Paper Boats,D,108,3:35
  Red Diesel,E,152,3:05
  Slow River,F,72,5:00
  Northbound,A,138,3:40
  Kitchen Radio,C,116,2:55
  Salt and Smoke,Dm,84,4:25
  Half Past June,G,102,3:30
  Wildfire,F#m,146,3:50
  Blue Enamel,Bb,76,4:40
  Dime Store Crown,D,128,3:15
  Porch Light,C,88,3:55
  Runaway Mile,B,160,2:50
  Marigold,Eb,80,3:45
  Ferris Wheel,Bm,120,3:25
  Cold Coffee,Gm,90,3:10
  Sunday Shoes,F,112,2:45
  Little Thunder,G,134,3:00
  Neon Prairie,A,150,3:45
  Tailwind,D,140,3:05
  One More Round,A,164,3:15
  Don’t Look Down,A,138,3:40
  Long Haul,A,146,8:00
  River Suite,Em,100,24:00
  The Long Jam,D,120,55:30
  """

// A list of the first so many of those songs.
pub fn top_songs(count: Size) -> Text { header + rows.lines()[..count].join("\n") }

// A list of the songs with these titles, in this order.
pub fn list_of(titles: [Str]) -> Text { header + titles.map(title => row_of(title)).join("\n") }

fn row_of(title: Str) -> Text {
  rows.lines().first_where(row => row.starts_with("{title},"))
    else panic("the test names a song of the repertoire")
}
