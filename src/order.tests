import ./samples { is_full_set, lineup_of, open_lineup, random_lineup, song, titles }

const any_rise = 1_000_000

// Six songs that rise in tempo as they're listed, so that every move makes the order worse.
fn rising() -> Order {
  lineup = lineup_of(List.filled_by(6, at => song("{at}", tempo: 100 + 10 * at)))
  Order { lineup, songs: lineup.songs, cost: 50 }
}

fn titles_after(change: Change, max_rise: Int) -> Text {
  var order = rising()
  order.try_move(Move { first: 1, last: 4, change }, max_rise)
  expect order.cost == costs.total(order.songs)
  titles(order.songs)
}

test "each kind of move" {
  expect titles_after(:swap_ends, any_rise) == "0 4 2 3 1 5"
  expect titles_after(:reverse, any_rise) == "0 4 3 2 1 5"
  expect titles_after(:rotate(1), any_rise) == "0 2 3 4 1 5"
}

test "a move that costs too much is taken back" {
  change: Change = each(:swap_ends, :reverse, :rotate(1), :rotate(2), :rotate(3))
  expect titles_after(change, 0) == "0 1 2 3 4 5"
}

test "a move may raise the cost by exactly what's allowed" {
  // Reversing costs 160 + 106 + 154 + 202 + 160, which is 732 more.
  expect titles_after(:reverse, 732) == "0 4 3 2 1 5"
  expect titles_after(:reverse, 731) == "0 1 2 3 4 5"
}

test "shuffles and random moves each reach every order between the pins, and no other" {
  lineup = random_lineup(6)
  var rng = random.new(1), shuffles = Set<Text>(), walk = Set<Text>()
  var order = Order.shuffled(lineup, edit rng)
  for _ in 0..1000 {
    _ = shuffles.add(titles(Order.shuffled(lineup, edit rng).songs))
    order.try_move(Move.random(6, edit rng) else panic("four songs can move"), any_rise)
    _ = walk.add(titles(order.songs))
  }

  expect shuffles.size == 24 and walk == shuffles
  expect walk.all(line => line.starts_with("0 ") and line.ends_with(" 5"))
}

test "a shuffle of an open lineup is a full set, of any size, and every candidate gets a turn" {
  lineup = open_lineup(12, must_count: each(0, 2), seed: each(0..3), gap_seconds: each(0, 45))
  var rng = random.new(1), sizes = Set<Int>(), played = Set<Song>()
  for _ in 0..100 {
    order = Order.shuffled(lineup, edit rng)
    expect is_full_set(order.songs, lineup) and order.cost == costs.total(order.songs)
    sizes.add(order.songs.size)
    played.extend(order.songs)
  }

  expect sizes.size > 1 and played.size == 12
}
