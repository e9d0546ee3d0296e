// Finds the prize for a line of symbols with bit masks.
//
// The prizes are ranked from the largest down, and each has the bit of its rank in a sieve. So the
// first rule that a line fits is the prize that pays.
import ./machine { Machine, Prize, Strip }
import ./sieve { Sieve, has_rule, word_bits }

// A set of prizes, 64 to a word.
pub type Mask = List<u64>

// A prize's index in `Paytable.prizes`.
pub type Rank = Int

pub type Paytable {
  pub readonly prizes: List<Prize>,
  pub readonly sieve: Sieve,
  pub readonly strips: ProofOnly<List<Strip>>,
}
  claim @sieve.rule_count == @prizes.size and @sieve.stop_counts.size == @strips.size
  claim every reel, strip in @strips { @sieve.stop_counts[reel] == strip.size }
  claim every rank, prize in @prizes {
    every better in 0..rank { @prizes[better].tokens >= prize.tokens }
  }

  // The masks say just what comparing the symbols' names does.
  claim every reel, strip in @strips {
    every stop in 0..strip.size {
      every rank in 0..@sieve.word_count * word_bits {
        @sieve.allows(rank, reel, stop)
          == (rank < @prizes.size and accepts(@prizes[rank], reel, strip[stop]))
      }
    }
  }

// Whether a prize lets this reel show this symbol.
pub spec fn accepts(prize: Prize, reel: Int, symbol: Text) -> Bool {
  match prize.patterns.get(reel) {
    some(:anything) => true
    some(:one_of(symbols)) => symbols.has(symbol)
    none => false
  }
}

// Whether each of these stops has a symbol that the prize asks for.
pub spec fn Paytable.shows_prize(self, rank: Int, stops: [Int]) -> Bool {
  0 <= rank < @prizes.size and every reel, stop in stops {
    reel < @strips.size
      and 0 <= stop < @strips[reel].size
      and accepts(@prizes[rank], reel, @strips[reel][stop])
  }
}

// Whether this is the prize that pays: it's showing, and none that ranks above it is.
pub spec fn Paytable.pays(self, rank: Int, stops: [Int]) -> Bool {
  @shows_prize(rank, stops) and every better in 0..rank { not @shows_prize(better, stops) }
}

pub spec fn Paytable.is_loss(self, stops: [Int]) -> Bool {
  every rank in 0..@prizes.size { not @shows_prize(rank, stops) }
}

// The tokens for a rank, or 0 for the one after the last prize, which stands for a loss.
pub spec fn Paytable.tokens_for(self, rank: Int) -> Int {
  if @prizes.get(rank) is some(prize) { prize.tokens } else { 0 }
}

pub proof fn masks_match_names(table: Paytable, stops: [Int]) {
  require table.sieve.is_line(stops)
  claim every rank in 0..table.prizes.size {
    table.sieve.allows_line(rank, stops) == table.shows_prize(rank, stops)
  }
}

// Whether it has the machine's strips and prizes, with equal prizes in the order of the file.
pub spec fn Paytable.is_for(self, machine: Machine) -> Bool {
  @strips == machine.strips
    and is_permutation(@prizes, machine.prizes)
    and keeps_ties(@prizes, machine.prizes, (a, b) => a.tokens > b.tokens)
}

pub fn Paytable.new(machine: Machine) -> Paytable {
  claim result.is_for(machine)

  // The sort is stable, so of equal prizes the first in the file pays.
  prizes = machine.prizes.sorted_by(prize => -Int(prize.tokens))
  masks = Sieve(machine.strips.map(strip => strip.size), prizes.size, (rank, reel, stop) => {
    prizes[rank].patterns[reel].fits(machine.strips[reel][stop])
  })

  Paytable { prizes, sieve: masks, strips: proof_only(machine.strips) }
}

pub fn Paytable.all_prizes(self) -> Mask {
  claim result.size == @sieve.word_count
  claim every rank in 0..result.size * word_bits { has_rule(result, rank) == (rank < @prizes.size) }

  var mask = List.filled(@sieve.word_count, u64.max_value())
  if not @prizes.is_empty() { drop_below(edit mask, @prizes.size - 1) }
  mask
}

// Returns the prizes that each stop of a reel fits.
pub fn Paytable.masks(self, reel: Int) -> List<Mask> {
  claim result.size == @sieve.stop_counts.get(reel)
  claim every stop, mask in result { mask == @sieve.mask_at(reel, stop) }

  List.filled_by(@sieve.stop_counts[reel], stop => copy @sieve.mask(reel, stop))
}

// Returns the prize that pays when each reel shows its stop.
pub fn Paytable.winner(self, stops: [Int]) -> Rank? {
  claim if @sieve.is_line(stops) {
    if result is some(rank) { @pays(rank, stops) } else { @is_loss(stops) }
  }

  // No prize that's showing is larger than the one that's paid.
  claim every rank, prize in @prizes {
    if @sieve.is_line(stops) and @shows_prize(rank, stops) {
      result is some(paid) and @prizes[paid].tokens >= prize.tokens
    }
  }

  @sieve.first_fit(reel => stops[reel])
}

pub fn Paytable.fits(self, rank: Rank, reel: Int, stop: Int) -> Bool {
  @sieve.fits(rank, reel, stop)
}

pub fn intersection(a: Mask, b: Mask) -> Mask {
  claim result == both(a, b)

  List.filled_by(a.size, i => a[i] & b[i])
}

// The prizes that are in both masks.
pub spec fn both(a: [u64], b: [u64]) -> [u64] {
  opaque

  claim result.size == a.size
  claim every rank in 0..a.size * word_bits {
    has_rule(result, rank) == (has_rule(a, rank) and has_rule(b, rank))
  }

  range_list(0, a.size).map(index => a[index] & (b.get(index) else 0))
}

pub spec fn is_best_in(mask: [u64], rank: Int) -> Bool {
  has_rule(mask, rank) and every better in 0..rank { not has_rule(mask, better) }
}

// Removes the prizes that rank below this one.
pub fn drop_below(edit mask: Mask, rank: Rank) {
  claim mask.size == (old mask).size
  claim every each in 0..mask.size * word_bits {
    has_rule(mask, each) == (each <= rank and has_rule(old mask, each))
  }

  mask[rank / word_bits] &= u64.max_value() >> (word_bits - 1 - rank % word_bits)
  mask[rank / word_bits + 1..].fill(0)
}

// Returns the largest prize in a mask.
pub fn best_in(mask: Mask) -> Rank? {
  claim if result is some(rank) {
    is_best_in(mask, rank)
  } else {
    every rank in 0..mask.size * word_bits { not has_rule(mask, rank) }
  }

  index = try mask.find_where(word => word != 0)
  sieve.lowest_rule(index, mask[index])
}
