// Finds the first of many rules that a line of stops fits, with bit masks.
//
// A rule asks something of each reel on its own, and has one bit. Every stop of every reel has a
// mask of the rules that it fits. So the AND of a line's masks is the rules that the whole line
// fits, and the lowest bit of that is the first of them.

pub const word_bits = 64

pub type Sieve {
  pub readonly stop_counts: List<Int>,
  pub readonly rule_count: Size,
  pub readonly word_count: Size,  // in each mask
  masks: List<List<u64>>,         // by reel, with its stops' masks one after another
}
  claim @masks.size == @stop_counts.size and @word_count == @rule_count.ceil_div(word_bits)
  claim every reel, words in @masks { words.size == @stop_counts[reel] * @word_count }

// Whether a mask has a rule's bit.
pub spec fn has_rule(mask: [u64], rule: Int) -> Bool {
  0 <= rule < mask.size * word_bits and has_bit(mask[rule / word_bits], rule % word_bits)
}

// Whether a stop's mask has a rule's bit.
pub spec fn Sieve.allows(self, rule: Int, reel: Int, stop: Int) -> Bool {
  0 <= rule < @word_count * word_bits
    and @masks.get(reel) is some(words)
    and words.get(stop * @word_count + rule / word_bits) is some(word)
    and has_bit(word, rule % word_bits)
}

// What `mask` returns, for any reel and stop.
pub spec fn Sieve.mask_at(self, reel: Int, stop: Int) -> [u64] {
  opaque

  claim result.size == @word_count
  claim every rule in 0..@word_count * word_bits {
    has_rule(result, rule) == @allows(rule, reel, stop)
  }

  words = @masks.get(reel) else []
  range_list(0, @word_count).map(index => words.get(stop * @word_count + index) else 0)
}

// Whether there's a stop for each reel, and it's on that reel.
pub spec fn Sieve.is_line(self, stops: [Int]) -> Bool {
  stops.size == @stop_counts.size and every reel, stop in stops { 0 <= stop < @stop_counts[reel] }
}

pub spec fn Sieve.allows_line(self, rule: Int, stops: [Int]) -> Bool {
  every reel, stop in stops { @allows(rule, reel, stop) }
}

// Whether this is the first rule that the stops fit, or is the number of rules if they fit none.
pub spec fn Sieve.is_first_fit(self, rule: Int, stops: [Int]) -> Bool {
  0 <= rule <= @rule_count
    and (rule == @rule_count or @allows_line(rule, stops))
    and every earlier in 0..rule { not @allows_line(earlier, stops) }
}

// `fits` is given a rule, a reel and a stop.
pub fn Sieve.new(stop_counts: [Int], rule_count: Size, fits: fn(Int, Int, Int) -> Bool) -> Sieve {
  claim result.stop_counts == stop_counts and result.rule_count == rule_count
  claim every reel, stop_count in stop_counts {
    every stop in 0..stop_count {
      every rule in 0..result.word_count * word_bits {
        result.allows(rule, reel, stop) == (rule < rule_count and fits(rule, reel, stop))
      }
    }
  }

  word_count = rule_count.ceil_div(word_bits)
  masks = List.filled_by(stop_counts.size, reel => {
    List.filled_by(stop_counts[reel] * word_count, at => {
      stop = at / word_count
      first = at % word_count * word_bits
      var word: u64 = 0
      for bit in 0..min(word_bits, rule_count - first) {
        invariant every k in 0..word_bits {
          has_bit(word, k) == (k < bit and fits(first + k, reel, stop))
        }

        word |= u64(fits(first + bit, reel, stop)) << bit
      }

      word
    })
  })

  prove every reel, words in masks {
    every at, word in words {
      first = at % word_count * word_bits
      every k in 0..word_bits {
        has_bit(word, k) == (first + k < rule_count and fits(first + k, reel, at / word_count))
      }
    }
  }

  prove every reel, stop_count in stop_counts {
    every stop in 0..stop_count {
      every index in 0..word_count {
        at = stop * word_count + index
        0 <= at < masks[reel].size and at / word_count == stop and at % word_count == index
      }
    }
  }

  Sieve { stop_counts, rule_count, word_count, masks }
}

// Returns the sieve in which each stop also fits whatever the next few do.
pub fn Sieve.looking_ahead(self, stops: Int) -> Sieve {
  var ahead = copy self
  for reel, stop_count in @stop_counts {
    // Each round doubles the distance that's covered.
    var covered = 0
    while covered < min(stops, stop_count - 1) {
      step = min(covered + 1, stops - covered)
      words = ahead.masks[reel]
      ahead.masks[reel] =
        List.filled_by(words.size, at => words[at] | words[(at + step * @word_count) % words.size])
      covered += step
    }
  }

  ahead
}

pub fn Sieve.mask(self, reel: Int, stop: Int) -> [u64] {
  claim result == @mask_at(reel, stop)

  @masks[reel][stop * @word_count..(stop + 1) * @word_count]
}

pub inline fn Sieve.word(self, reel: Int, stop: Int, index: Int) -> u64 {
  @masks[reel][stop * @word_count + index]
}

pub fn Sieve.fits(self, rule: Size, reel: Int, stop: Int) -> Bool {
  claim if rule < @rule_count { result == @allows(rule, reel, stop) }

  (@word(reel, stop, rule / word_bits) >> (rule % word_bits)) & 1 == 1
}

pub inline fn Sieve.first_fit(self, stop_of: fn(Int) -> Int) -> Int? {
  claim if result is some(rule) {
    0 <= rule < @word_count * word_bits
      and every reel in 0..@masks.size { @allows(rule, reel, stop_of(reel)) }
  }

  claim every rule in 0..(result else @rule_count) {
    any reel in 0..@masks.size { not @allows(rule, reel, stop_of(reel)) }
  }

  for index in 0..@word_count {
    invariant every rule in 0..index * word_bits {
      any reel in 0..@masks.size { not @allows(rule, reel, stop_of(reel)) }
    }

    var word = u64.max_value()
    for reel in 0..@masks.size {
      invariant every rule in index * word_bits..(index + 1) * word_bits {
        has_bit(word, rule % word_bits)
          == every done in 0..reel { @allows(rule, done, stop_of(done)) }
      }

      word &= @word(reel, stop_of(reel), index)
    }

    if word != 0 { return lowest_rule(index, word) }
  }

  none
}

// Returns the rules in one word that just this many of a line's stops don't fit.
//
// Ask for a count of 0 first, then 1 and so on, since each answer builds on the last. For each
// reel, `partial` keeps what the answer was for the reels before it.
pub inline fn Sieve.with_misfits(
  self,
  count: Int,
  stops: [Int],
  index: Int,
  edit partial: [u64],
) -> u64 {
  var rules = if count == 0 { u64.max_value() } else { 0 }
  for reel, stop in stops {
    fitting = @word(reel, stop, index)
    with_one_fewer = if count == 0 { 0 } else { partial[reel] }
    partial[reel] = rules
    rules = (rules & fitting) | (with_one_fewer & ~fitting)
  }

  rules
}

pub fn lowest_rule(word_index: Int, word: u64) -> Int {
  word_index * word_bits + word.trailing_zeros()
}
