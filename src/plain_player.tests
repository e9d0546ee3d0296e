// The plain version of the simulated player, which weighs every prize for each choice.
import ./paytable { Paytable, Rank }

pub type Player {
  chances: List<List<F64>>,  // that a spinning reel fits a prize, by rank and then by reel
}

pub fn Player.new(table: Paytable) -> Player {
  chances = List.filled_by(table.prizes.size, rank => {
    List.filled_by(table.sieve.stop_counts.size, reel => chance_of_fit(table, rank, reel))
  })

  Player { chances }
}

fn chance_of_fit(table: Paytable, rank: Rank, reel: Int) -> F64 {
  stop_count = table.sieve.stop_counts[reel]
  var fitting = 0
  for stop in 0..stop_count { fitting += Int(table.fits(rank, reel, stop)) }
  F64(fitting) / F64(stop_count)
}

// Returns the reels to hold. It aims at the one prize whose expected value holds would raise most.
pub fn Player.choose_holds(self, table: Paytable, stops: [Int], most: Int) -> List<Int> {
  var best = List<Int>(), best_gain = 0.0
  for rank, chances in @chances {
    // Of the reels that fit already, those least likely to fit again are the ones to keep.
    var holds = List<Int>()
    for reel, stop in stops {
      if chances[reel] < 1.0 and table.fits(rank, reel, stop) { holds.push(reel) }
    }

    if holds.is_empty() { continue }
    holds.sort_by(reel => chances[reel])
    holds.truncate(min(most, holds.size))
    added_chance = chance_of_prize(chances, holds) - chance_of_prize(chances, [])
    gain = added_chance * F64(table.prizes[rank].tokens)
    if gain > best_gain { (best, best_gain) = (holds, gain) }
  }

  best
}

fn chance_of_prize(chances: [F64], holds: [Int]) -> F64 {
  var product = 1.0
  for reel, chance in chances {
    if not holds.has(reel) { product *= chance }
  }

  product
}

// Returns the reel to nudge each time, to reach the largest prize that's within reach.
pub fn choose_nudges(table: Paytable, stops: [Int], held: [Bool], most: Int) -> List<Int> {
  for rank in 0..table.prizes.size {
    if nudges_to(table, rank, stops, held, most) is some(nudges) { return nudges }
  }

  []
}

fn nudges_to(table: Paytable, rank: Rank, stops: [Int], held: [Bool], most: Int) -> List<Int>? {
  var nudges = List<Int>()
  for reel, first_stop in stops {
    var stop = first_stop
    while not table.fits(rank, reel, stop) {
      stop = (stop + 1) % table.sieve.stop_counts[reel]
      if held[reel] or nudges.size == most or stop == first_stop { return none }
      nudges.push(reel)
    }
  }

  nudges
}
