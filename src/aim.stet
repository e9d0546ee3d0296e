// A prize, as something to hold reels for. A hold's "gain" is what it adds to the prize's expected
// value.
import ./machine { Count }
import ./paytable { Paytable, Rank }

pub type Aim {
  tokens: F64,
  chances: List<F64>,  // that a spinning reel fits it, by reel
  unheld_chance: F64,

  // The reels that may or may not fit, with the least likely first.
  pub readonly worth_holding: List<Int>,
}

// Returns an aim for each prize, by rank.
pub fn for_each_prize(table: Paytable) -> List<Aim> {
  List.filled_by(table.prizes.size, rank => Aim(table, rank))
}

fn Aim.new(table: Paytable, rank: Rank) -> Aim {
  reels = List.filled_by(table.sieve.stop_counts.size, reel => reel)
  chances = reels.map(reel => chance_of_fit(table, rank, reel))
  Aim {
    tokens: F64(table.prizes[rank].tokens),
    worth_holding: reels.filter(reel => 0.0 < chances[reel] < 1.0).sorted_by(reel => chances[reel]),
    unheld_chance: chance_of_prize(chances, []),
    chances,
  }
}

fn chance_of_fit(table: Paytable, rank: Rank, reel: Int) -> F64 {
  stop_count = table.sieve.stop_counts[reel]
  var fitting = 0
  for stop in 0..stop_count { fitting += Int(table.fits(rank, reel, stop)) }
  F64(fitting) / F64(stop_count)
}

fn chance_of_prize(chances: [F64], holds: [Int]) -> F64 {
  var product = 1.0
  for reel, chance in chances {
    if not holds.has(reel) { product *= chance }
  }

  product
}

pub fn Aim.gain(self, holds: [Int]) -> F64 {
  (chance_of_prize(@chances, holds) - @unheld_chance) * @tokens
}

// The most that holds could gain for a prize, by the number of "misfits", or reels that don't fit
// it. More misfits never raise it. There's none for a misfit on every reel, which gains nothing,
// and is what the spare bits in a mask's last word have.
pub type Ceilings = List<F64>

// This multiplies in the same order as `gain`, so that it rounds the same way. A ceiling that was a
// little low would change a choice, and one that was a little high would have every tie weighed.
pub fn Aim.ceilings(self, most_holds: Count) -> Ceilings {
  // The best chance that the reels so far all fit, by how many of them may be held.
  var best = List.filled(min(most_holds, @worth_holding.size) + 1, 1.0)
  for chance in @chances {
    for held in reverse 0..best.size {
      best[held] *= chance
      if held > 0 and chance > 0.0 { best[held] = max(best[held], best[held - 1]) }
    }
  }

  List.filled_by(@chances.size, misfits => {
    held = min(@worth_holding.size - misfits, most_holds)
    if held > 0 { (best[held] - @unheld_chance) * @tokens } else { 0.0 }
  })
}
