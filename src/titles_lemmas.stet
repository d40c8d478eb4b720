// What a proof can assume of a list that has no title twice.
part of titles

pub proof fn listed_once(songs: [Song], song: Song) {
  require has_no_repeats(songs)
  claim songs.count_of(song) == if songs.has(song) { 1 } else { 0 }

  if songs.size > 0 { listed_once(songs[..songs.size - 1], song) }
}

pub proof fn title_names_one_song(songs: [Song], song: Song) {
  require has_no_repeats(songs), songs.has(song)
  claim every other in songs { other == song or not has_title(other, song.title) }
}

pub proof fn part_has_no_repeats(part: [Song], songs: [Song]) {
  require has_no_repeats(songs), every song: Song { part.count_of(song) <= songs.count_of(song) }
  claim has_no_repeats(part)

  prove every song in part { songs.has(song) }
}
