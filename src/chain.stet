// One annealing chain. It takes every move that helps, and fewer of those that hurt as it cools.
import random { Rng }
import ./lineup { Lineup }
import ./order { Move, Order }

// At the end a chain seldom takes a move that raises the cost by even 1.
const final_temperature = 0.5

// How often a chain that has candidates tries to trade a song, and not just to reorder its own.
const trade_chance = 0.5

pub type Chain {
  pub readonly lineup: Frozen<Lineup>,
  pub readonly current: Order,
  pub readonly best: Order,
  first_temperature: F64,
  rng: Rng,
}
  claim @best.cost <= @current.cost
  claim every method { @best.cost <= old @best.cost }

  // A chain only ever holds orders of the lineup that it was made for.
  claim @current.lineup == @lineup and @best.lineup == @lineup
  claim every method { @lineup == old @lineup }

pub fn Chain.new(lineup: Frozen<Lineup>, take rng: Rng) -> Chain {
  claim result.lineup == lineup

  start = Order.shuffled(lineup, edit rng)

  // Scale the heat to the songs, by what a transition costs in a random order.
  typical_cost = F64(start.cost) / F64(start.songs.size - 1)
  first_temperature = max(typical_cost / 4.0, final_temperature)
  Chain { lineup, current: start, best: start, first_temperature, rng }
}

// Tries so many moves. `progress` is how much of the search is over, from 0 to 1.
pub fn Chain.anneal(edit self, moves: Int, progress: F64) {
  require 0.0 <= progress <= 1.0

  temperature = @first_temperature * (final_temperature / @first_temperature).pow(progress)
  can_trade = not @lineup.candidates.is_empty()
  for _ in 0..moves {
    if can_trade and @rng.chance(trade_chance) and @current.random_newcomer(edit @rng) is some(at) {
      @current.try_trade(at, tolerated_rise(temperature, edit @rng), edit @rng)
    } else if Move.random(@current.songs.size, edit @rng) is some(move) {
      @current.try_move(move, tolerated_rise(temperature, edit @rng))
    } else if not can_trade {
      return
    }

    if @current.cost < @best.cost { @best = @current }
  }
}

// Draws the Metropolis threshold, which lets a rise through with the chance e^(-rise/temperature).
fn tolerated_rise(temperature: F64, edit rng: Rng) -> Int {
  rise = -temperature * (1.0 - rng.float()).ln()
  rise.floor().to_int() else panic("the logarithm of a number above 0 is finite")
}

// Goes on from this order. The chain keeps its own random numbers, so it takes a path of its own.
pub fn Chain.restart(edit self, order: Order) {
  // The order comes out of the mailbox, where a proof can't follow it, so this is checked.
  require order.lineup == @lineup
  claim @current == order

  @current = order
  if order.cost <= @best.cost { @best = order }
}
