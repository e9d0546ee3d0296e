// Counts the base game's outcomes exactly.
//
// All that matters about the reels so far is the mask of the prizes that they still fit. So the
// count goes a reel at a time, and keeps only how many ways there are to reach each mask. That's
// usually a few dozen numbers, however many outcomes the machine has.
import big { Integer }
import ./paytable { Mask, Paytable }

pub data Odds {
  outcomes: Integer,         // the ways that the reels can stop, which are equally likely
  ways: List<Integer>,       // the outcomes in which each prize is the one that pays, by rank
  wins: Integer,             // the outcomes in which any prize pays
  tokens_returned: Integer,  // what all the outcomes pay, if each is played once
}

pub fn count(table: Paytable) -> Odds {
  var ways_by_mask = Map<Mask, Integer>(), outcomes = Integer.from_int(1)
  ways_by_mask[table.all_prizes()] = Integer.from_int(1)
  for reel, sure in sure_to_fit(table) {
    stop_masks = table.masks(reel)
    ways_by_mask = add_reel(ways_by_mask, stop_masks, sure)
    outcomes = outcomes.mul_int(stop_masks.size)
  }

  var ways = List.filled(table.prizes.size, zero()), wins = zero(), tokens_returned = zero()
  for mask, mask_ways in ways_by_mask {
    rank = paytable.best_in(mask) else continue
    ways[rank] = ways[rank].add(mask_ways)
    wins = wins.add(mask_ways)
    tokens_returned = tokens_returned.add(mask_ways.mul_int(table.prizes[rank].tokens))
  }

  Odds { outcomes, ways, wins, tokens_returned }
}

// For each reel, returns the prizes that fit whatever the reels after it show.
fn sure_to_fit(table: Paytable) -> List<Mask> {
  var by_reel = List<Mask>(), sure = table.all_prizes()
  for reel, stop_count in reverse table.sieve.stop_counts {
    by_reel.push(sure)
    for stop in 0..stop_count {
      for index, word in table.sieve.mask(reel, stop) { sure[index] &= word }
    }
  }

  by_reel.reverse()
  by_reel
}

fn add_reel(
  ways_by_mask: Map<Mask, Integer>,
  stop_masks: [Mask],
  sure: Mask,
) -> Map<Mask, Integer> {
  var stops_by_mask = Map<Mask, Int>()
  for mask in stop_masks { stops_by_mask.increment(mask) }

  var extended = Map<Mask, Integer>(), live = copy sure, next = copy sure
  for mask, ways in ways_by_mask {
    // Most symbols leave the same prizes as the one before, so they're added together.
    var stops = 0
    for stop_mask, stop_count in stops_by_mask {
      for index, edit word in next { word = mask[index] & stop_mask[index] }
      if stops > 0 and next != live {
        add_ways(edit extended, live, ways.mul_int(stops), sure)
        stops = 0
      }

      swap(edit live, edit next)
      stops += stop_count
    }

    add_ways(edit extended, live, ways.mul_int(stops), sure)
  }

  extended
}

fn add_ways(edit ways_by_mask: Map<Mask, Integer>, take live: Mask, ways: Integer, sure: Mask) {
  // Once a prize is certain, no smaller one can pay. Forgetting those keeps prizes that pay
  // anywhere on the line from doubling the masks with each reel.
  if paytable.best_in(paytable.intersection(live, sure)) is some(rank) {
    paytable.drop_below(edit live, rank)
  }

  edit total = ways_by_mask.get_or_insert(live, zero())
  total = total.add(ways)
}

fn zero() -> Integer { Integer.from_int(0) }
