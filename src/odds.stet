// Counts the base game's outcomes exactly.
//
// All that matters about the reels so far is the mask of the prizes that they still fit. So the
// count goes a reel at a time, and keeps only how many ways there are to reach each mask. That's
// usually a few dozen numbers, however many outcomes the machine has. But prizes that pay anywhere
// on the line can double them with each reel.
part proofs/odds

import big { Integer }
import ./paytable { Mask, Paytable, both, is_best_in }
import ./sieve { has_rule, word_bits }

pub data Odds {
  outcomes: Integer,         // the ways that the reels can stop, which are equally likely
  ways: List<Integer>,       // the outcomes in which each prize is the one that pays, by rank
  wins: Integer,             // the outcomes in which any prize pays
  tokens_returned: Integer,  // what all the outcomes pay, if each is played once
}

// Tries every way for the reels from this one on to stop, after those that are shown, and counts
// the ways in which the prize pays.
pub spec fn ways_to_win(table: Paytable, rank: Int, reel: Int, shown: [Int]) -> Int {
  decreases max(table.strips.size - reel, 0)

  strip = table.strips.get(reel) else return Int(table.pays(rank, shown))
  range_list(0, strip.size).sum(stop => ways_to_win(table, rank, reel + 1, shown + [stop]))
}

// The ways that the first reels can stop.
pub spec fn ways_to_stop(table: Paytable, reels: Int) -> Int {
  if 0 < reels <= table.strips.size {
    ways_to_stop(table, reels - 1) * table.strips[reels - 1].size
  } else {
    1
  }
}

pub fn count(table: Paytable) -> Odds {
  claim result.outcomes.value() == ways_to_stop(table, table.strips.size)
  claim result.ways.size == table.prizes.size
  claim every rank, ways in result.ways { ways.value() == ways_to_win(table, rank, 0, []) }
  claim result.wins.value() == result.ways.sum(ways => ways.value())
  claim result.tokens_returned.value() == tokens_for(table, result.ways)

  var ways_by_mask = Map<Mask, Integer>(), outcomes = Integer.from_int(1)
  ways_by_mask[table.all_prizes()] = Integer.from_int(1)
  prove every rank in 0..table.prizes.size {
    ways_from(table, rank, 0, table.all_prizes()) == ways_to_win(table, rank, 0, [])
  } by {
    mask_stands_for_stops(table, rank, table.all_prizes(), [])
  }

  for reel, sure in sure_to_fit(table) {
    invariant outcomes.value() == ways_to_stop(table, reel)
    invariant every rank in 0..table.prizes.size {
      total_ways(table, rank, reel, ways_by_mask.entry_list()) == ways_to_win(table, rank, 0, [])
    }

    ways_by_mask = add_reel(ways_by_mask, table, reel, sure)
    outcomes = outcomes.mul_int(table.sieve.stop_counts[reel])
  }

  add_up(table, ways_by_mask, outcomes)
}

pub spec fn tokens_for(table: Paytable, ways: [Integer]) -> Int {
  range_list(0, min(ways.size, table.prizes.size))
    .sum(rank => ways[rank].value() * table.prizes[rank].tokens)
}

// Gives each mask's ways to its best prize, once all the reels have been counted.
fn add_up(table: Paytable, ways_by_mask: Map<Mask, Integer>, take outcomes: Integer) -> Odds {
  claim result.outcomes == outcomes and result.ways.size == table.prizes.size
  claim every rank, ways in result.ways {
    ways.value() == total_ways(table, rank, table.strips.size, ways_by_mask.entry_list())
  }

  claim result.wins.value() == result.ways.sum(ways => ways.value())
  claim result.tokens_returned.value() == tokens_for(table, result.ways)

  var ways = List.filled(table.prizes.size, zero()), wins = zero(), tokens_returned = zero()
  for mask, mask_ways in ways_by_mask {
    invariant ways.size == table.prizes.size
    invariant every rank, so_far in ways {
      so_far.value() + total_ways(table, rank, table.strips.size, _rest.entry_list())
        == total_ways(table, rank, table.strips.size, ways_by_mask.entry_list())
    }

    invariant wins.value() == ways.sum(so_far => so_far.value())
    invariant tokens_returned.value() == tokens_for(table, ways)

    rank = paytable.best_in(mask) else continue
    spec before = ways
    ways[rank] = ways[rank].add(mask_ways)
    proof tokens_grow(table, before, ways, rank, mask_ways.value())
    wins = wins.add(mask_ways)
    tokens_returned = tokens_returned.add(mask_ways.mul_int(table.prizes[rank].tokens))
  }

  Odds { outcomes, ways, wins, tokens_returned }
}

// For each reel, returns the prizes that fit whatever the reels after it show.
fn sure_to_fit(table: Paytable) -> List<Mask> {
  claim result.size == table.strips.size
  claim every reel, sure in result { is_sure(table, reel + 1, sure) }

  var by_reel = List<Mask>(), sure = table.all_prizes()
  for reel, stop_count in reverse table.sieve.stop_counts {
    invariant by_reel.size == table.strips.size - reel and is_sure(table, reel, sure)
    invariant every at, mask in by_reel { is_sure(table, table.strips.size - at, mask) }

    by_reel.push(sure)
    for stop in 0..stop_count {
      invariant every rank in 0..sure.size * word_bits {
        if has_rule(sure, rank) {
          every done in 0..stop { table.sieve.allows(rank, reel, done) }
        }
      }

      spec before = sure
      for index, word in table.sieve.mask(reel, stop) { sure[index] &= word }
      prove sure == both(before, table.sieve.mask_at(reel, stop))
    }
  }

  by_reel.reverse()
  by_reel
}

fn add_reel(
  ways_by_mask: Map<Mask, Integer>,
  table: Paytable,
  reel: Int,
  sure: Mask,
) -> Map<Mask, Integer> {
  proved require 0 <= reel < table.strips.size and is_sure(table, reel + 1, sure)
  claim every rank in 0..table.prizes.size {
    total_ways(table, rank, reel + 1, result.entry_list())
      == total_ways(table, rank, reel, ways_by_mask.entry_list())
  }

  stops_by_mask = count_stops(table, reel)
  var extended = Map<Mask, Integer>(), live = copy sure, next = copy sure
  for mask, ways in ways_by_mask {
    invariant next.size == sure.size and live.size == sure.size
    invariant every rank in 0..table.prizes.size {
      total_ways(table, rank, reel + 1, extended.entry_list())
          + total_ways(table, rank, reel, _rest.entry_list())
        == total_ways(table, rank, reel, ways_by_mask.entry_list())
    }

    spec before = extended.entry_list()

    // Most symbols leave the same prizes as the one before, so they're added together.
    var stops = 0
    for stop_mask, stop_count in stops_by_mask {
      invariant next.size == sure.size and live.size == sure.size and stops >= 0
      invariant every rank in 0..table.prizes.size {
        pending = stops * ways_from(table, rank, reel + 1, live)
          + ways_by_symbol(table, rank, reel, mask, _rest.entry_list())
        total_ways(table, rank, reel + 1, extended.entry_list()) + ways.value() * pending
          == total_ways(table, rank, reel + 1, before)
            + ways.value() * ways_from(table, rank, reel, mask)
      }

      spec (added, old_stops, old_live) = (extended.entry_list(), stops, live)
      for index, edit word in next { word = mask[index] & stop_mask[index] }
      prove next == both(stop_mask, mask)
      if stops > 0 and next != live {
        add_ways(
          edit extended,
          live,
          ways.mul_int(stops),
          sure,
          proof_only(table),
          proof_only(reel + 1),
        )
        stops = 0
      }

      prove every rank in 0..table.prizes.size {
        total_ways(table, rank, reel + 1, extended.entry_list())
            + ways.value() * (stops * ways_from(table, rank, reel + 1, next))
          == total_ways(table, rank, reel + 1, added)
            + ways.value() * (old_stops * ways_from(table, rank, reel + 1, old_live))
      }

      swap(edit live, edit next)
      stops += stop_count
    }

    add_ways(
      edit extended,
      live,
      ways.mul_int(stops),
      sure,
      proof_only(table),
      proof_only(reel + 1),
    )
  }

  extended
}

// Returns how many of a reel's stops have each mask.
fn count_stops(table: Paytable, reel: Int) -> Map<Mask, Int> {
  proved require 0 <= reel < table.strips.size
  claim every mask, stops in result { mask.size == table.sieve.word_count and stops > 0 }
  claim every mask: Mask {
    every rank in 0..table.prizes.size {
      ways_by_symbol(table, rank, reel, mask, result.entry_list())
        == ways_from(table, rank, reel, mask)
    }
  }

  var stops_by_mask = Map<Mask, Int>()
  for stop, stop_mask in table.masks(reel) {
    invariant every mask, stops in stops_by_mask {
      mask.size == table.sieve.word_count and 0 < stops <= stop
    }

    invariant every mask: Mask {
      every rank in 0..table.prizes.size {
        ways_by_symbol(table, rank, reel, mask, stops_by_mask.entry_list())
          == range_list(0, stop).sum(
            done => ways_from(table, rank, reel + 1, both(table.sieve.mask_at(reel, done), mask))
          )
      }
    }

    spec before = stops_by_mask.entry_list()
    stops_by_mask.increment(stop_mask)
    prove every mask: Mask {
      every rank in 0..table.prizes.size {
        ways_by_symbol(table, rank, reel, mask, stops_by_mask.entry_list())
          == ways_by_symbol(table, rank, reel, mask, before)
            + ways_from(table, rank, reel + 1, both(stop_mask, mask))
      }
    }
  }

  stops_by_mask
}

// Counts some more ways to get to a reel with these prizes still live.
fn add_ways(
  edit ways_by_mask: Map<Mask, Integer>,
  take live: Mask,
  ways: Integer,
  sure: Mask,
  table: ProofOnly<Paytable>,
  reel: ProofOnly<Int>,
) {
  proved require reel >= 0 and is_sure(table, reel, sure)
  claim every rank in 0..table.prizes.size {
    total_ways(table, rank, reel, ways_by_mask.entry_list())
      == total_ways(table, rank, reel, (old ways_by_mask).entry_list())
        + ways.value() * ways_from(table, rank, reel, live)
  }

  spec unpruned = live

  // Once a prize is certain, no smaller one can pay. Forgetting those keeps prizes that pay
  // anywhere on the line from doubling the masks with each reel.
  if paytable.best_in(paytable.intersection(live, sure)) is some(rank) {
    paytable.drop_below(edit live, rank)
    prove every each in 0..table.prizes.size {
      ways_from(table, each, reel, live) == ways_from(table, each, reel, unpruned)
    } by {
      sure_prize_hides_smaller(table, each, reel, live, unpruned, rank)
    }
  }

  edit total = ways_by_mask.get_or_insert(live, zero())
  total = total.add(ways)
}

fn zero() -> Integer { Integer.from_int(0) }
