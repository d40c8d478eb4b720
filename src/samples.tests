// Songs for the other tests.
import ./keys
import ./lengths { Length, Seconds }
import ./songs { Song, Tempo }

pub fn song(title: Str, key: Str = "C", tempo: Tempo = 120, seconds: Seconds = 180) -> Song {
  Song {
    title,
    key: keys.parse(key) else panic("the test names a real key"),
    tempo,
    length: Length { seconds },
  }
}

pub fn titles(songs: [Song]) -> Text { songs.map(each_song => each_song.title).join(" ") }
