import ./lengths { Length, no_gap }
import ./samples { is_full_set, open_lineup, song, titles }

const pins_seconds = 360

// Trades into a set of `played`, in a lineup with so many seconds between the pins.
fn titles_after_trade(
  played: [Song],
  waiting: [Song],
  seconds: Int,
  seed: Int,
  gap: Gap = no_gap,
) -> Text {
  opener = song("open", tempo: 100)
  closer = song("close", tempo: 160)
  pins = Lineup.new(opener, closer, [], Length { seconds: pins_seconds + seconds }, gap) catch _ {
    panic("the pins fit")
  }

  var set: List<Song> = [opener] + played + [closer], rng = random.new(seed)
  trade(pins.open_to(played + waiting).lineup, edit set, waiting[0], edit rng)
  titles(set)
}

test "one long song takes the place of several short ones, and they of it, by tempo" {
  long = [song("long", seconds: 540)]
  short = [song("b", tempo: 130), song("c", tempo: 150), song("a", tempo: 110)]
  seed = each(0..5)
  expect titles_after_trade(short, long, 540, seed) == "open long close"
  expect titles_after_trade(long, short, 540, seed) == "open a b c close"
}

test "a song that's a second too long for the time that's left stays out" {
  waiting = [song("new", tempo: 110), song("more", tempo: 130, seconds: 181)]
  long = [song("long", seconds: 300)]
  expect titles_after_trade(long, waiting, 360, 1) == "open new close"
  expect titles_after_trade(long, waiting, 361, 1) == "open new more close"
}

test "a song stays out if there's time for it, but not for its pause" {
  waiting = [song("new", tempo: 110), song("more", tempo: 130)]
  long = [song("long", seconds: 300)]
  gap = Gap { seconds: 20 }
  expect titles_after_trade(long, waiting, 419, 1, gap) == "open new close"
  expect titles_after_trade(long, waiting, 420, 1, gap) == "open new more close"
}

// Tries every choice of the candidates.
fn count_full_sets(lineup: Lineup, set: [Song], from: Int) -> Int {
  if from == lineup.candidates.size {
    return if is_full_set(set, lineup) { 1 } else { 0 }
  }

  with_it = set[..1] + [lineup.candidates[from]] + set[1..]
  count_full_sets(lineup, set, from + 1) + count_full_sets(lineup, with_it, from + 1)
}

test "trades reach every full set, and no other" {
  lineup = open_lineup(9, must_count: each(0, 2), seed: each(0..4), gap_seconds: each(0, 45))
  var rng = random.new(1), reached = Set<Text>()
  var set = lineup.filled_from_top(lineup.candidates).lineup.songs
  for _ in 0..2000 {
    newcomer = rng.choice(lineup.candidates) else panic("there are candidates")
    if set.has(newcomer) { continue }
    trade(lineup, edit set, newcomer, edit rng)
    expect set.has(newcomer) and is_full_set(set, lineup)
    reached.add(titles(set.sorted_by(played => played.title[..])))
  }

  expect reached.size == count_full_sets(lineup, lineup.songs, 0)
}
