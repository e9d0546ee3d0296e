// Finds the prize for a line of symbols with bit masks.
//
// The prizes are ranked from the largest down, and each has the bit of its rank. Every stop of
// every reel has a mask of the prizes that its symbol fits. So the AND of a line's masks is the
// prizes that the whole line fits, and the lowest bit of that is the one that pays.
import ./machine { Machine, Prize }

const word_bits = 64

// A set of prizes, 64 to a word.
pub type Mask = List<u64>

// A prize's index in `Paytable.prizes`.
pub type Rank = Int

pub type Paytable {
  pub readonly prizes: List<Prize>,
  pub readonly all_prizes: Mask,
  pub readonly masks: List<List<Mask>>,  // by reel, and then by stop
}

pub fn Paytable.new(machine: Machine) -> Paytable {
  // The sort is stable, so of equal prizes the first in the file pays.
  prizes = machine.prizes.sorted_by(prize => -Int(prize.tokens))
  var masks = List<List<Mask>>()
  for reel, strip in machine.strips {
    masks.push(strip.map(symbol => mask_where(prizes, prize => prize.patterns[reel].fits(symbol))))
  }

  Paytable { all_prizes: mask_where(prizes, _ => true), prizes, masks }
}

fn mask_where(prizes: [Prize], is_included: fn(Prize) -> Bool) -> Mask {
  var mask = List.filled(prizes.size.ceil_div(word_bits), u64(0))
  for rank, prize in prizes {
    if is_included(prize) { mask[rank / word_bits] |= u64(1) << (rank % word_bits) }
  }

  mask
}

// Returns the prize that pays when each reel shows its stop.
pub fn Paytable.winner(self, stops: [Int]) -> Rank? {
  for index, all in @all_prizes {
    var word = all
    for reel, stop in stops { word &= @masks[reel][stop][index] }
    if word != 0 { return lowest_rank(index, word) }
  }

  none
}

pub fn Paytable.fits(self, rank: Rank, reel: Int, stop: Int) -> Bool {
  (@masks[reel][stop][rank / word_bits] >> (rank % word_bits)) & 1 == 1
}

pub fn intersection(a: Mask, b: Mask) -> Mask { List.filled_by(a.size, i => a[i] & b[i]) }

// Removes the prizes that rank below this one.
pub fn drop_below(edit mask: Mask, rank: Rank) {
  mask[rank / word_bits] &= u64.max_value() >> (word_bits - 1 - rank % word_bits)
  mask[rank / word_bits + 1..].fill(0)
}

// Returns the largest prize in a mask.
pub fn best_in(mask: Mask) -> Rank? {
  index = try mask.find_where(word => word != 0)
  lowest_rank(index, mask[index])
}

fn lowest_rank(word_index: Int, word: u64) -> Rank {
  word_index * word_bits + word.trailing_zeros()
}
