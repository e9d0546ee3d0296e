// Chooses holds by weighing only the prizes that might take the lead. It rules out the rest by
// their ceilings, a whole word of a mask at a time where it can.
import ./aim { Ceilings }
import ./hold_weigher { HoldWeigher, Leader }
import ./paytable { Paytable }
import ./sieve { word_bits }

pub type HoldPruner {
  pub readonly weigher: HoldWeigher,
  prize_ceilings: List<Ceilings>,  // by rank
  word_ceilings: List<Ceilings>,   // the highest of those, for each word of a mask
}

// With more reels than a word has prizes, counting misfits can take longer than it saves.
pub fn saves_time(table: Paytable) -> Bool {
  table.sieve.stop_counts.size <= min(table.prizes.size, word_bits)
}

pub fn HoldPruner.new(take weigher: HoldWeigher) -> HoldPruner {
  prize_ceilings = weigher.aims.map(aim => aim.ceilings(weigher.most_holds))
  word_ceilings = prize_ceilings.chunks(word_bits).map(word => highest_of(word))
  HoldPruner { weigher, prize_ceilings, word_ceilings }
}

fn highest_of(prizes: [Ceilings]) -> Ceilings {
  var highest = copy prizes[0]
  for ceilings in prizes {
    for misfits, ceiling in ceilings { highest[misfits] = max(highest[misfits], ceiling) }
  }

  highest
}

// In each word, the prizes with the fewest misfits come first, since they're likely to rule out the
// rest.
pub fn HoldPruner.choose(self, table: Paytable, stops: [Int], edit best: List<Int>) {
  claim best.size <= @weigher.most_holds

  best.clear()
  var leader = Leader(), partial = List.filled(stops.size, u64(0))
  for index, ceilings in @word_ceilings {
    for misfits, ceiling in ceilings {
      if not leader.loses_to(index * word_bits, ceiling) { break }
      var prizes = table.sieve.with_misfits(misfits, stops, index, edit partial)
      while prizes != 0 {
        rank = sieve.lowest_rule(index, prizes)
        if leader.loses_to(rank, @prize_ceilings[rank][misfits]) {
          @weigher.weigh(table, rank, stops, edit leader, edit best)
        }

        prizes &= prizes - 1
      }
    }
  }
}
