// Finds the prize for a line of symbols with bit masks.
//
// The prizes are ranked from the largest down, and each has the bit of its rank in a sieve. So the
// first rule that a line fits is the prize that pays.
import ./machine { Machine, Prize }
import ./sieve { Sieve, word_bits }

// A set of prizes, 64 to a word.
pub type Mask = List<u64>

// A prize's index in `Paytable.prizes`.
pub type Rank = Int

pub type Paytable { pub readonly prizes: List<Prize>, pub readonly sieve: Sieve }

pub fn Paytable.new(machine: Machine) -> Paytable {
  // The sort is stable, so of equal prizes the first in the file pays.
  prizes = machine.prizes.sorted_by(prize => -Int(prize.tokens))
  masks = Sieve(machine.strips.map(strip => strip.size), prizes.size, (rank, reel, stop) => {
    prizes[rank].patterns[reel].fits(machine.strips[reel][stop])
  })

  Paytable { prizes, sieve: masks }
}

pub fn Paytable.all_prizes(self) -> Mask {
  var mask = List.filled(@sieve.word_count, u64.max_value())
  if not @prizes.is_empty() { drop_below(edit mask, @prizes.size - 1) }
  mask
}

// Returns the prizes that each stop of a reel fits.
pub fn Paytable.masks(self, reel: Int) -> List<Mask> {
  List.filled_by(@sieve.stop_counts[reel], stop => copy @sieve.mask(reel, stop))
}

// Returns the prize that pays when each reel shows its stop.
pub fn Paytable.winner(self, stops: [Int]) -> Rank? { @sieve.first_fit(reel => stops[reel]) }

pub fn Paytable.fits(self, rank: Rank, reel: Int, stop: Int) -> Bool {
  @sieve.fits(rank, reel, stop)
}

pub fn intersection(a: Mask, b: Mask) -> Mask { List.filled_by(a.size, i => a[i] & b[i]) }

// Removes the prizes that rank below this one.
pub fn drop_below(edit mask: Mask, rank: Rank) {
  mask[rank / word_bits] &= u64.max_value() >> (word_bits - 1 - rank % word_bits)
  mask[rank / word_bits + 1..].fill(0)
}

// Returns the largest prize in a mask.
pub fn best_in(mask: Mask) -> Rank? {
  index = try mask.find_where(word => word != 0)
  sieve.lowest_rule(index, mask[index])
}
