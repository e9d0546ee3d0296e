// Why counting masks gives the same as trying every outcome.
part of odds

// The ways for the reels from this one on to make a prize pay, if those before fit just this mask.
spec fn ways_from(table: Paytable, rank: Int, reel: Int, mask: [u64]) -> Int {
  decreases max(table.strips.size - reel, 0)

  strip = table.strips.get(reel) else return Int(is_best_in(mask, rank))
  range_list(0, strip.size)
    .sum(stop => ways_from(table, rank, reel + 1, both(table.sieve.mask_at(reel, stop), mask)))
}

// The same, where the reel's stops are grouped by their masks.
spec fn ways_by_symbol(
  table: Paytable,
  rank: Int,
  reel: Int,
  mask: [u64],
  groups: [MapEntry<Mask, Int>],
) -> Int {
  groups.sum(group => group.value * ways_from(table, rank, reel + 1, both(group.key, mask)))
}

// All the ways for a prize to pay, given the ways to get to this reel with each mask.
spec fn total_ways(
  table: Paytable,
  rank: Int,
  reel: Int,
  entries: [MapEntry<Mask, Integer>],
) -> Int {
  entries.sum(entry => entry.value.value() * ways_from(table, rank, reel, entry.key))
}

// Whether a prize fits whatever the reels from this one on show.
spec fn always_fits(table: Paytable, rank: Int, first: Int) -> Bool {
  every reel, stop_count in table.sieve.stop_counts {
    if reel >= first {
      every stop in 0..stop_count { table.sieve.allows(rank, reel, stop) }
    }
  }
}

spec fn is_sure(table: Paytable, first: Int, mask: [u64]) -> Bool {
  mask.size == table.sieve.word_count and every rank in 0..mask.size * word_bits {
    if has_rule(mask, rank) { always_fits(table, rank, first) }
  }
}

proof fn mask_stands_for_stops(table: Paytable, rank: Int, mask: [u64], shown: [Int]) {
  require 0 <= rank < table.prizes.size, shown.size <= table.strips.size
  require every reel, stop in shown { 0 <= stop < table.sieve.stop_counts[reel] }
  require every each in 0..table.prizes.size {
    has_rule(mask, each) == table.sieve.allows_line(each, shown)
  }

  decreases table.strips.size - shown.size
  claim ways_from(table, rank, shown.size, mask) == ways_to_win(table, rank, shown.size, shown)

  reel = shown.size
  if reel == table.strips.size {
    // The line is complete, so its mask has just the prizes that are showing.
    paytable.masks_match_names(table, shown)
  } else {
    prove every stop in 0..table.strips[reel].size {
      ways_from(table, rank, reel + 1, both(table.sieve.mask_at(reel, stop), mask))
        == ways_to_win(table, rank, reel + 1, shown + [stop])
    } by {
      mask_stands_for_stops(
        table,
        rank,
        both(table.sieve.mask_at(reel, stop), mask),
        shown + [stop],
      )
    }
  }
}

// Two masks count the same if they agree down to a prize that's certain.
proof fn sure_prize_hides_smaller(
  table: Paytable,
  rank: Int,
  reel: Int,
  a: [u64],
  b: [u64],
  certain: Int,
) {
  require reel >= 0, certain < table.sieve.word_count * word_bits
  require has_rule(a, certain), always_fits(table, certain, reel)
  require every each in 0..certain + 1 { has_rule(a, each) == has_rule(b, each) }
  decreases max(table.strips.size - reel, 0)
  claim ways_from(table, rank, reel, a) == ways_from(table, rank, reel, b)

  if reel < table.strips.size {
    prove every stop in 0..table.strips[reel].size {
      stop_mask = table.sieve.mask_at(reel, stop)
      ways_from(table, rank, reel + 1, both(stop_mask, a))
        == ways_from(table, rank, reel + 1, both(stop_mask, b))
    } by {
      stop_mask = table.sieve.mask_at(reel, stop)
      sure_prize_hides_smaller(
        table,
        rank,
        reel + 1,
        both(stop_mask, a),
        both(stop_mask, b),
        certain,
      )
    }
  }
}

proof fn tokens_grow(table: Paytable, before: [Integer], after: [Integer], at: Int, more: Int) {
  require before.size == table.prizes.size, after.size == before.size, 0 <= at < before.size
  require every rank, ways in after {
    ways.value() == before[rank].value() + if rank == at { more } else { 0 }
  }

  claim tokens_for(table, after) == tokens_for(table, before) + more * table.prizes[at].tokens

  sum_differs_at(
    range_list(0, before.size),
    at,
    rank => after[rank].value() * table.prizes[rank].tokens,
    rank => before[rank].value() * table.prizes[rank].tokens,
  )
}
