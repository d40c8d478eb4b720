// What the leader tells of each song.
import ./keys { MusicalKey }
import ./lengths { Length }

// Beats per minute. The top is far above any real tempo, and keeps costs from overflowing.
pub type Tempo = Int where 1 <= it <= 10_000

pub data Song { title: Text, key: MusicalKey, tempo: Tempo, length: Length }
