// Finds the first of many rules that a line of stops fits, with bit masks.
//
// A rule asks something of each reel on its own, and has one bit. Every stop of every reel has a
// mask of the rules that it fits. So the AND of a line's masks is the rules that the whole line
// fits, and the lowest bit of that is the first of them.

pub const word_bits = 64

pub type Sieve {
  pub readonly stop_counts: List<Int>,
  pub readonly word_count: Size,  // in each mask
  masks: List<List<u64>>,         // by reel, with its stops' masks one after another
}

// `fits` is given a rule, a reel and a stop.
pub fn Sieve.new(stop_counts: [Int], rule_count: Size, fits: fn(Int, Int, Int) -> Bool) -> Sieve {
  word_count = rule_count.ceil_div(word_bits)
  masks = List.filled_by(stop_counts.size, reel => {
    List.filled_by(stop_counts[reel] * word_count, at => {
      stop = at / word_count
      first = at % word_count * word_bits
      var word: u64 = 0
      for bit in 0..min(word_bits, rule_count - first) {
        word |= u64(fits(first + bit, reel, stop)) << bit
      }

      word
    })
  })

  Sieve { stop_counts, word_count, masks }
}

// Returns the sieve in which each stop also fits whatever the next few do.
pub fn Sieve.looking_ahead(self, stops: Int) -> Sieve {
  var ahead = copy self
  for reel, stop_count in @stop_counts {
    // Each round doubles the distance that's covered.
    var covered = 0
    while covered < min(stops, stop_count - 1) {
      step = min(covered + 1, stops - covered)
      words = ahead.masks[reel]
      ahead.masks[reel] =
        List.filled_by(words.size, at => words[at] | words[(at + step * @word_count) % words.size])
      covered += step
    }
  }

  ahead
}

pub fn Sieve.mask(self, reel: Int, stop: Int) -> [u64] {
  @masks[reel][stop * @word_count..(stop + 1) * @word_count]
}

pub inline fn Sieve.word(self, reel: Int, stop: Int, index: Int) -> u64 {
  @masks[reel][stop * @word_count + index]
}

pub fn Sieve.fits(self, rule: Size, reel: Int, stop: Int) -> Bool {
  (@word(reel, stop, rule / word_bits) >> (rule % word_bits)) & 1 == 1
}

pub inline fn Sieve.first_fit(self, stop_of: fn(Int) -> Int) -> Int? {
  for index in 0..@word_count {
    var word = u64.max_value()
    for reel in 0..@masks.size { word &= @word(reel, stop_of(reel), index) }
    if word != 0 { return lowest_rule(index, word) }
  }

  none
}

pub fn lowest_rule(word_index: Int, word: u64) -> Int {
  word_index * word_bits + word.trailing_zeros()
}
