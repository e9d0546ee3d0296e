// The paytable's masks, laid out so that packed lines index them directly, 16 at a time.
part proofs/prize_lookup

import cpu/simd
import ./packed { Line, ReelCount, max_reels, max_stops, number_at, byte, unpacked }
import ./paytable { Paytable }
import ./sieve { Sieve }

// A prize's rank, or the number of prizes for a loss.
pub type Result = u8

// A word here is one lane of a vector, so it's half the size of the sieve's.
const lane_bits = 32
const group_size = 16

// One word of every mask, by reel and then by stop.
type Words = [[u32; max_stops]; max_reels]

pub type PrizeLookup {
  pub readonly loss: Result,
  reel_count: ReelCount,
  words: List<Words>,
  pub readonly sieve: ProofOnly<Sieve>,
}
  claim @loss == @sieve.rule_count and @reel_count == @sieve.stop_counts.size
  claim @words.size == @loss / lane_bits + 1
  claim every reel, stop_count in @sieve.stop_counts {
    every stop in 0..stop_count {
      every rule in 0..@words.size * lane_bits {
        has_rule(@words, rule, reel, stop) == fits(@sieve, rule, reel, stop)
      }
    }
  }

spec fn has_rule(words: [Words], rule: Int, reel: Int, stop: Int) -> Bool {
  0 <= rule < words.size * lane_bits
    and 0 <= reel < max_reels
    and 0 <= stop < max_stops
    and has_bit32(words[rule / lane_bits][reel][stop], rule % lane_bits)
}

// A loss is one more rule, after the prizes, which every line fits.
spec fn fits(sieve: Sieve, rule: Int, reel: Int, stop: Int) -> Bool {
  rule == sieve.rule_count or (rule < sieve.rule_count and sieve.allows(rule, reel, stop))
}

// Whether this is the paytable's result for a line, if the reels have such stops.
pub spec fn is_result(sieve: Sieve, line: Line, outcome: Int) -> Bool {
  opaque

  stops = unpacked(line, sieve.stop_counts.size)
  not sieve.is_line(stops) or sieve.is_first_fit(outcome, stops)
}

pub fn PrizeLookup.new(table: Paytable) -> PrizeLookup {
  claim result.sieve == table.sieve

  loss = table.prizes.size
  words = List.filled_by(loss / lane_bits + 1, index => lay_out(table, index * lane_bits))

  PrizeLookup {
    loss: u8(loss),
    reel_count: table.sieve.stop_counts.size,
    words,
    sieve: proof_only(table.sieve),
  }
}

spec fn is_word_for(sieve: Sieve, first: Int, reel: Int, stop: Int, word: u32) -> Bool {
  every bit in 0..lane_bits { has_bit32(word, bit) == fits(sieve, first + bit, reel, stop) }
}

// Returns the word of every mask that begins with this rule.
fn lay_out(table: Paytable, first: Size) -> Words {
  require table.sieve.stop_counts.size <= max_reels
  claim every reel, stop_count in table.sieve.stop_counts {
    every stop in 0..stop_count {
      stop < max_stops and is_word_for(table.sieve, first, reel, stop, result[reel][stop])
    }
  }

  var words = [[u32(0); max_stops]; max_reels]
  for reel, stop_count in table.sieve.stop_counts {
    for stop in 0..stop_count { words[reel][stop] = word_for(table, first, reel, stop) }
  }

  words
}

fn word_for(table: Paytable, first: Size, reel: Int, stop: Int) -> u32 {
  claim is_word_for(table.sieve, first, reel, stop, result)

  loss = table.prizes.size
  var word: u32 = 0
  for bit in 0..min(lane_bits, loss + 1 - first) {
    invariant every k in 0..lane_bits {
      has_bit32(word, k) == (k < bit and fits(table.sieve, first + k, reel, stop))
    }

    word |= u32(first + bit == loss or table.fits(first + bit, reel, stop)) << bit
  }

  word
}

pub inline fn PrizeLookup.result(self, line: Line) -> Result {
  claim is_result(@sieve, line, result)

  proof finds_first_fit(self, line)
  for index, by_reel in @words {
    invariant @first_from(index, line) == @first_from(0, line)

    var word = u32.max_value()
    for reel in 0..@reel_count {
      invariant word == common_bits(by_reel, line, reel)

      word &= by_reel[reel][number_at(line, reel)]
    }

    if word != 0 { return u8(index * lane_bits + word.trailing_zeros()) }
  }

  panic("every line fits the rule for a loss")
}

pub simd fn PrizeLookup.find_results(self, lines: [Line], edit results: [Result]) {
  require results.size == lines.size
  claim every at, line in lines { is_result(@sieve, line, results[at]) }

  simd.enable_gathers()
  grouped = lines.size - lines.size % group_size

  // The words go from last to first, so that the best prize is the one that's left.
  for index, by_reel in reverse @words {
    last_rule = u32(u8(index * lane_bits + lane_bits - 1))
    for at in 0..grouped by group_size {
      invariant every i in 0..grouped {
        @is_best_from(if i < at { index } else { index + 1 }, lines[i], results[i])
      }

      group = packed.row_at<group_size>(lines, at)
      var words = [u32.max_value(); group_size], stops = [u32(0); group_size]
      for reel in 0..@reel_count {
        invariant every k in 0..group_size { words[k] == common_bits(by_reel, group[k], reel) }

        by_stop = by_reel[reel][..]
        for k in 0..group_size { stops[k] = u32.wrap(group[k] >> (8 * reel)) }
        for k in 0..group_size { words[k] &= by_stop[Int(stops[k] & 0xff)] }
      }

      edit found = results[at..at + group_size]
      for k in 0..group_size { words[k] = lowest_rule(words[k], last_rule, found[k]) }
      for k in 0..group_size { found[k] = u8.wrap(words[k]) }
    }
  }

  prove every i in 0..grouped { is_result(@sieve, lines[i], results[i]) } by {
    finds_first_fit(self, lines[i])
  }

  for at in grouped..lines.size { results[at] = @result(lines[at]) }
}

// Returns the rule of a word's lowest bit, given that of its highest. Vectors can only count zeros
// from the top.
inline fn lowest_rule(word: u32, last_rule: u32, if_none: u32) -> u32 {
  proved require last_rule >= lane_bits - 1
  claim result
    == if word == 0 { Int(if_none) } else { last_rule - (lane_bits - 1) + word.trailing_zeros() }

  lowest_bit = word & (u32(0) -% word)
  rule = last_rule -% u32(lowest_bit.leading_zeros())
  if lowest_bit == 0 { if_none } else { rule }
}
