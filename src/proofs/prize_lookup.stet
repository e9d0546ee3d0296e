// Why the lowest bit that a line's words have in common is the paytable's result.
part of prize_lookup

// The AND of the words for the first reels' stops.
spec fn common_bits(words: Words, line: Line, reels: Int) -> u32 {
  if 0 < reels <= max_reels {
    common_bits(words, line, reels - 1) & words[reels - 1][byte(line, reels - 1)]
  } else {
    u32.max_value()
  }
}

// The rule of the lowest such bit, in the words from this one on.
spec fn PrizeLookup.first_from(self, index: Int, line: Line) -> Int? {
  decreases max(@words.size - index, 0)

  word = common_bits(try @words.get(index), line, @reel_count)
  if word == 0 { @first_from(index + 1, line) } else { index * lane_bits + word.trailing_zeros() }
}

spec fn PrizeLookup.is_best_from(self, index: Int, line: Line, outcome: Result) -> Bool {
  (@first_from(index, line) else Int(outcome)) == outcome
}

spec fn line_has_rule(words: [Words], rule: Int, line: Line, reels: Int) -> Bool {
  every reel in 0..reels { has_rule(words, rule, reel, byte(line, reel)) }
}

proof fn common_bits_are_rules(words: [Words], index: Int, line: Line, reels: Int) {
  require 0 <= index < words.size, 0 <= reels <= max_reels
  claim every rule in index * lane_bits..(index + 1) * lane_bits {
    has_bit32(common_bits(words[index], line, reels), rule % lane_bits)
      == line_has_rule(words, rule, line, reels)
  }

  if reels > 0 { common_bits_are_rules(words, index, line, reels - 1) }
}

proof fn finds_first_rule(lookup: PrizeLookup, index: Int, line: Line) {
  require 0 <= index <= lookup.words.size
  decreases lookup.words.size - index
  claim if lookup.first_from(index, line) is some(rule) {
    rule >= 0 and line_has_rule(lookup.words, rule, line, lookup.reel_count)
  }

  claim every rule in index * lane_bits
      ..(lookup.first_from(index, line) else (lookup.words.size * lane_bits)) {
    not line_has_rule(lookup.words, rule, line, lookup.reel_count)
  }

  if index < lookup.words.size {
    common_bits_are_rules(lookup.words, index, line, lookup.reel_count)
    finds_first_rule(lookup, index + 1, line)
  }
}

proof fn finds_first_fit(lookup: PrizeLookup, line: Line) {
  claim every outcome: Result {
    if lookup.is_best_from(0, line, outcome) { is_result(lookup.sieve, line, outcome) }
  }

  stops = unpacked(line, lookup.reel_count)
  if lookup.sieve.is_line(stops) {
    finds_first_rule(lookup, 0, line)
    prove line_has_rule(lookup.words, lookup.loss, line, lookup.reel_count)
    prove every rule in 0..Int(lookup.loss) {
      line_has_rule(lookup.words, rule, line, lookup.reel_count)
        == lookup.sieve.allows_line(rule, stops)
    }
  }
}
