// When two titles name the same song, and how songs are looked up by title.
part titles_lemmas

import unicode
import ./songs { Song }

// What titles are compared by. A spreadsheet curls the quotes that a terminal leaves straight.
pub fn title_key(title: Str) -> Text {
  straight = title.replace("‘", "'").replace("’", "'").replace("“", `"`).replace("”", `"`)
  unicode.name_key(straight)
}

pub spec fn has_title(song: Song, title: Str) -> Bool { title_key(song.title) == title_key(title) }

pub spec fn is_named(song: Song, titles: [Text]) -> Bool {
  any title in titles { has_title(song, title) }
}

pub spec fn are_listed(titles: [Text], songs: [Song]) -> Bool {
  every title in titles {
    any song in songs { has_title(song, title) }
  }
}

pub spec fn has_no_repeats(songs: [Song]) -> Bool {
  songs.all_distinct(song => title_key(song.title))
}

// Returns the position of the song with this title, whatever its case or the curl of its quotes.
pub fn find(songs: [Song], title: Str) -> Size? {
  claim if result is some(at) {
    at < songs.size and has_title(songs[at], title)
  } else {
    every song in songs { not has_title(song, title) }
  }

  wanted = title_key(title)
  songs.find_where(song => title_key(song.title) == wanted)
}

pub data UnknownTitle { title: Text }

// Returns the songs with these titles, once each, in the order that they're listed.
pub fn find_all(songs: [Song], titles: [Text]) -> List<Song> {
  claim succeeds == are_listed(titles, songs)
  claim if succeeds { result == songs.filter(song => is_named(song, titles)) }

  // Working out a key for each song of a long list takes time.
  if titles.is_empty() { return [] }

  wanted = Set.of(titles.map(title => title_key(title)))
  named = songs.filter(song => wanted.has(title_key(song.title)))
  found = Set.of(named.map(song => title_key(song.title)))
  for title in titles {
    if not found.has(title_key(title)) { fail UnknownTitle { title } }
  }

  named
}
