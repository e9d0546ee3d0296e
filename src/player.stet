// The usual player, who chooses holds and nudges. It's sensible, but not the best possible.
//
// Its nudges are chosen here, and its holds in `hold_chooser`.
import ./hold_chooser { HoldChooser, default_most_listed }
import ./machine { Count }
import ./paytable { Paytable, Rank }
import ./sieve { Sieve }
import ./strategy { Strategy }

pub type Player {
  pub readonly holds: HoldChooser,
  most_nudges: Int,
  in_reach: Sieve,  // the prizes that a reel could fit if it got all the nudges
}

pub fn Player.new(
  table: Paytable,
  most_holds: Count,
  most_nudges: Int,
  most_listed: Int = default_most_listed,
) -> Player {
  claim result.holds.most_holds() == most_holds

  Player {
    holds: HoldChooser(table, most_holds, most_listed),
    most_nudges,
    in_reach: table.sieve.looking_ahead(most_nudges),
  }
}

pub Player is Strategy {
  fn choose_holds(self, table: Paytable, stops: [Int], edit best: List<Int>) {
    claim best.size <= @holds.most_holds()

    @holds.choose(table, stops, edit best)
  }

  // Lists the reel to nudge each time, to reach the largest prize that's within reach.
  fn choose_nudges(self, table: Paytable, stops: [Int], held: [Bool], edit nudges: List<Int>) {
    for index in 0..@in_reach.word_count {
      var candidates = u64.max_value()
      for reel, stop in stops {
        candidates &= if held[reel] {
          table.sieve.word(reel, stop, index)
        } else {
          @in_reach.word(reel, stop, index)
        }
      }

      while candidates != 0 {
        if @plan_nudges(table, sieve.lowest_rule(index, candidates), stops, edit nudges) { return }
        candidates &= candidates - 1
      }
    }

    nudges.clear()
  }
}

// Each reel can reach the prize by itself. Returns whether there are nudges enough for them all.
fn Player.plan_nudges(
  self,
  table: Paytable,
  rank: Rank,
  stops: [Int],
  edit nudges: List<Int>,
) -> Bool {
  nudges.clear()
  for reel, first_stop in stops {
    var stop = first_stop
    while not table.fits(rank, reel, stop) {
      if nudges.size == @most_nudges { return false }
      nudges.push(reel)
      stop = if stop + 1 == table.sieve.stop_counts[reel] { 0 } else { stop + 1 }
    }
  }

  true
}
