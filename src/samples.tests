// Songs, lineups and orders for the other tests.
import random
import ./keys
import ./lengths { Gap, GapSeconds, Length, Seconds }
import ./lineup { Lineup }
import ./order { Order }
import ./songs { Song, Tempo }

pub fn song(title: Str, key: Str = "C", tempo: Tempo = 120, seconds: Seconds = 180) -> Song {
  Song {
    title,
    key: keys.parse(key) else panic("the test names a real key"),
    tempo,
    length: Length { seconds },
  }
}

pub fn titles(songs: [Song]) -> Text { songs.map(each_song => each_song.title).join(" ") }

// A lineup of all these songs, whose first and last are the pins.
pub fn lineup_of(songs: [Song], gap_seconds: GapSeconds = 0) -> Frozen<Lineup> {
  closer_at = songs.size - 1
  limit = Length { seconds: seconds_of(songs) + closer_at * gap_seconds }
  gap = Gap { seconds: gap_seconds }
  whole = Lineup.new(songs[0], songs[closer_at], songs[1..closer_at], limit, gap) catch _ {
    panic("the limit has room for every song")
  }

  Frozen.of(whole)
}

// A lineup of songs with random keys and tempos, which are titled 0, 1, 2 and so on.
pub fn random_lineup(song_count: Size, seed: Int = 0) -> Frozen<Lineup> {
  names: List<Text> = ["C", "G", "D", "A", "E", "B", "F", "Bb", "Eb", "Am", "F#m", "Bbm"]
  var rng = random.new(seed)
  lineup_of(
    List.filled_by(song_count, at => song("{at}", names[rng.below(12)], rng.between(70, 180)))
  )
}

// Like `random_lineup`, but songs take from one to nine minutes, and about half of them fit. The
// pins are 0 and 1, the musts come next, and the rest are candidates.
pub fn open_lineup(
  song_count: Size,
  must_count: Size = 0,
  seed: Int = 0,
  gap_seconds: GapSeconds = 0,
) -> Frozen<Lineup> {
  var rng = random.new(seed)
  songs = random_lineup(song_count, seed).songs.map(listed => {
    Song { ..listed, length: Length { seconds: 30 * rng.between(2, 18) } }
  })

  others = songs[2 + must_count..]
  gaps = (1 + must_count) * gap_seconds
  limit = Length { seconds: seconds_of(songs) + gaps - seconds_of(others) / 60 * 30 }
  gap = Gap { seconds: gap_seconds }
  required = Lineup.new(songs[0], songs[1], songs[2..2 + must_count], limit, gap) catch _ {
    panic("the limit has room for the musts")
  }

  Frozen.of(required.open_to(others).lineup)
}

pub fn seconds_of(songs: [Song]) -> Int { songs.sum(each_song => each_song.length.seconds) }

// The rules for a set, put plainly.
pub fn is_full_set(set: [Song], lineup: Lineup) -> Bool {
  spare = lineup.limit.seconds - seconds_of(set) - (set.size - 1) * lineup.gap.seconds
  spare >= 0
    and set.first() == lineup.songs.first()
    and set.last() == lineup.songs.last()
    and lineup.songs.all(required => set.has(required))
    and set.all(played => lineup.songs.has(played) or lineup.candidates.has(played))
    and Set.of(set).size == set.size
    and lineup.candidates.all(
      other => set.has(other) or lineup.gap.seconds + other.length.seconds > spare
    )
}

// Orders of one lineup, each of which costs more than the one before.
pub fn ranked_orders() -> List<Order> {
  songs = random_lineup(8)
  var rng = random.new(0)
  var orders = List.filled_by(10, _ => Order.shuffled(songs, edit rng))
  orders.sort_by(order => order.cost)
  orders.dedup_by(order => order.cost)
  orders
}
