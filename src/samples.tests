// Songs, lineups and orders for the other tests.
import random
import ./keys
import ./lengths { Length, Seconds }
import ./lineup { Lineup }
import ./order { Order }
import ./songs { Song, Tempo }

pub fn song(title: Str, key: Str = "C", tempo: Tempo = 120, seconds: Seconds = 180) -> Song {
  Song {
    title,
    key: keys.parse(key) else panic("the test names a real key"),
    tempo,
    length: Length { seconds },
  }
}

pub fn titles(songs: [Song]) -> Text { songs.map(each_song => each_song.title).join(" ") }

// A lineup of all these songs, whose first and last are the pins.
pub fn lineup_of(songs: [Song]) -> Frozen<Lineup> {
  closer_at = songs.size - 1
  limit = Length { seconds: songs.sum(each_song => each_song.length.seconds) }
  whole = Lineup.new(songs[0], songs[closer_at], songs[1..closer_at], limit) catch _ {
    panic("the limit has room for every song")
  }

  Frozen.of(whole)
}

// A lineup of songs with random keys and tempos, which are titled 0, 1, 2 and so on.
pub fn random_lineup(song_count: Size, seed: Int = 0) -> Frozen<Lineup> {
  names: List<Text> = ["C", "G", "D", "A", "E", "B", "F", "Bb", "Eb", "Am", "F#m", "Bbm"]
  var rng = random.new(seed)
  lineup_of(
    List.filled_by(song_count, at => song("{at}", names[rng.below(12)], rng.between(70, 180)))
  )
}

// Orders of one lineup, each of which costs more than the one before.
pub fn ranked_orders() -> List<Order> {
  songs = random_lineup(8)
  var rng = random.new(0)
  var orders = List.filled_by(10, _ => Order.shuffled(songs, edit rng))
  orders.sort_by(order => order.cost)
  orders.dedup_by(order => order.cost)
  orders
}
