// Counts the base game's outcomes exactly.
//
// All that matters about the reels so far is the mask of the prizes that they still fit. So the
// count goes a reel at a time, and keeps only how many ways there are to reach each mask. That's
// usually a few dozen numbers, however many outcomes the machine has.
import big { Integer }
import ./paytable { Mask, Paytable }

pub data Odds {
  outcomes: Integer,         // the ways that the reels can stop, which are equally likely
  ways: List<Integer>,       // the outcomes in which each prize is the one that pays, by rank
  wins: Integer,             // the outcomes in which any prize pays
  tokens_returned: Integer,  // what all the outcomes pay, if each is played once
}

pub fn count(table: Paytable) -> Odds {
  var ways_by_mask = Map<Mask, Integer>(), outcomes = Integer.from_int(1)
  ways_by_mask[table.all_prizes()] = Integer.from_int(1)
  reels = List.filled_by(table.sieve.stop_counts.size, reel => table.masks(reel))
  for reel, stop_masks in reels {
    ways_by_mask = add_reel(ways_by_mask, stop_masks, sure_to_fit(table, reels[reel + 1..]))
    outcomes = outcomes.mul_int(stop_masks.size)
  }

  var ways = List.filled(table.prizes.size, zero()), wins = zero(), tokens_returned = zero()
  for mask, mask_ways in ways_by_mask {
    rank = paytable.best_in(mask) else continue
    ways[rank] = ways[rank].add(mask_ways)
    wins = wins.add(mask_ways)
    tokens_returned = tokens_returned.add(mask_ways.mul_int(table.prizes[rank].tokens))
  }

  Odds { outcomes, ways, wins, tokens_returned }
}

// Returns the prizes that fit whatever these reels show.
fn sure_to_fit(table: Paytable, reels: [List<Mask>]) -> Mask {
  var sure = table.all_prizes()
  for stop_masks in reels {
    for mask in stop_masks { sure = paytable.intersection(sure, mask) }
  }

  sure
}

fn add_reel(
  ways_by_mask: Map<Mask, Integer>,
  stop_masks: [Mask],
  sure: Mask,
) -> Map<Mask, Integer> {
  var stops_by_mask = Map<Mask, Int>()
  for mask in stop_masks { stops_by_mask.increment(mask) }

  var extended = Map<Mask, Integer>()
  for mask, ways in ways_by_mask {
    for stop_mask, stop_count in stops_by_mask {
      var live = paytable.intersection(mask, stop_mask)

      // Once a prize is certain, no smaller one can pay. Forgetting those keeps prizes that pay
      // anywhere on the line from doubling the masks with each reel.
      if paytable.best_in(paytable.intersection(live, sure)) is some(rank) {
        paytable.drop_below(edit live, rank)
      }

      edit total = extended.get_or_insert(live, zero())
      total = total.add(ways.mul_int(stop_count))
    }
  }

  extended
}

fn zero() -> Integer { Integer.from_int(0) }
