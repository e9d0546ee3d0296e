// Why the first prize in reach is the one that pays after its nudges: a better one that was showing
// then would have been in reach too.
part of nudge_lookup

// The symbols from one stop on to another.
spec fn gap(stop_count: Int, from: Int, to: Int) -> Int {
  if to >= from { to - from } else { to - from + stop_count }
}

// Whether these are the fewest nudges that make a stop fit a prize, or it's out of reach.
spec fn is_distance(sieve: Sieve, rank: Int, reel: Int, stop: Int, nudges: Int) -> Bool {
  stop_count = sieve.stop_counts.get(reel) else return false
  if rank >= sieve.rule_count { return nudges == out_of_reach }
  is_enough =
    nudges < stop_count <= max_stops and sieve.allows(rank, reel, ahead(stop_count, stop, nudges))
  (is_enough or nudges == out_of_reach) and every each in 0..stop_count {
    if sieve.allows(rank, reel, each) { nudges <= gap(stop_count, stop, each) }
  }
}

spec fn is_row_for(sieve: Sieve, first: Int, reel: Int, stop: Int, row: Row) -> Bool {
  opaque

  every k in 0..row_prizes { is_distance(sieve, first + k, reel, stop, row[k]) }
}

spec fn has_row(sieve: Sieve, first: Int, rows: [Row], reel: Int, stop: Int) -> Bool {
  rows.get(stop * max_reels + reel) is some(row) and is_row_for(sieve, first, reel, stop, row)
}

spec fn has_reels(sieve: Sieve, first: Int, rows: [Row], reels: Int) -> Bool {
  every reel, stop_count in sieve.stop_counts {
    if reel < reels {
      every stop in 0..stop_count { has_row(sieve, first, rows, reel, stop) }
    }
  }
}

spec fn has_distances(sieve: Sieve, first: Int, rows: [Row]) -> Bool {
  has_reels(sieve, first, rows, sieve.stop_counts.size)
}

// The nudges that one reel of a line needs for the group's kth prize.
spec fn entry(rows: [Row], k: Int, line: Line, reel: Int) -> Int {
  row = rows.get(byte(line, reel) * max_reels + reel) else return 0
  min(Int(row.get(k) else 0), Int(out_of_reach))
}

// The nudges that the first reels need between them, which is out of reach if a held one needs any.
spec fn cost(rows: [Row], k: Int, line: Line, held: Line, reels: Int) -> Int {
  claim 0 <= result <= max(reels, 0) * out_of_reach

  if reels <= 0 { return 0 }
  needed = entry(rows, k, line, reels - 1)
  is_stuck = needed > 0 and byte(held, reels - 1) % 2 == 1
  cost(rows, k, line, held, reels - 1) + if is_stuck { Int(out_of_reach) } else { needed }
}

spec fn NudgeLookup.cost_of(self, rank: Int, line: Line, held: Line) -> Int {
  cost(@groups.get(rank / row_prizes) else [], rank % row_prizes, line, held, @reel_count)
}

proof fn cost_in_reach(rows: [Row], k: Int, line: Line, held: Line, counts: Line, reels: Int) {
  require reels >= 0, cost(rows, k, line, held, reels) < out_of_reach
  require every reel in 0..reels { byte(counts, reel) == entry(rows, k, line, reel) }
  claim byte_sum(counts, reels) == cost(rows, k, line, held, reels)
  claim every reel in 0..reels {
    byte(counts, reel) <= byte_sum(counts, reels)
      and (byte(counts, reel) == 0 or byte(held, reel) != 0xff)
  }

  if reels > 0 { cost_in_reach(rows, k, line, held, counts, reels - 1) }
}

proof fn nearer_costs_less(
  near: [Row],
  j: Int,
  far: [Row],
  k: Int,
  line: Line,
  held: Line,
  reels: Int,
) {
  require reels >= 0,
    every reel in 0..reels { entry(near, j, line, reel) <= entry(far, k, line, reel) }
  claim cost(near, j, line, held, reels) <= cost(far, k, line, held, reels)

  if reels > 0 { nearer_costs_less(near, j, far, k, line, held, reels - 1) }
}

proof fn entries_are_distances(lookup: NudgeLookup, line: Line, rank: Int) {
  require lookup.sieve.is_line(unpacked(line, lookup.reel_count)),
    0 <= rank < lookup.groups.size * row_prizes
  claim every reel in 0..lookup.reel_count {
    is_distance(
      lookup.sieve,
      rank,
      reel,
      byte(line, reel),
      entry(lookup.groups[rank / row_prizes], rank % row_prizes, line, reel),
    )
  }
}

proof fn first_in_reach_pays(lookup: NudgeLookup, line: Line, held: Line, rank: Int, counts: Line) {
  require lookup.sieve.is_line(unpacked(line, lookup.reel_count)),
    0 <= rank < lookup.groups.size * row_prizes
  require lookup.cost_of(rank, line, held) <= lookup.most
  require every better in 0..rank { lookup.cost_of(better, line, held) > lookup.most }
  require every reel in 0..max_reels {
    needed = entry(lookup.groups[rank / row_prizes], rank % row_prizes, line, reel)
    byte(counts, reel) == if reel < lookup.reel_count { needed } else { 0 }
  }

  claim byte_sum(counts, max_reels) <= lookup.most
  claim every reel in 0..lookup.reel_count {
    count = byte(counts, reel)
    count < lookup.sieve.stop_counts[reel]
      and count <= lookup.most
      and (count == 0 or byte(held, reel) != 0xff)
  }

  claim lookup.sieve.is_first_fit(rank, nudged(lookup.sieve, line, counts))

  rows = lookup.groups[rank / row_prizes]
  stops = nudged(lookup.sieve, line, counts)
  cost_in_reach(rows, rank % row_prizes, line, held, counts, lookup.reel_count)
  prove every reels in lookup.reel_count..max_reels + 1 {
    byte_sum(counts, reels) == byte_sum(counts, lookup.reel_count)
  }

  entries_are_distances(lookup, line, rank)
  prove every better in 0..rank { not lookup.sieve.allows_line(better, stops) } by {
    entries_are_distances(lookup, line, better)
    nearer_costs_less(
      lookup.groups[better / row_prizes],
      better % row_prizes,
      rows,
      rank % row_prizes,
      line,
      held,
      lookup.reel_count,
    )
  }
}
