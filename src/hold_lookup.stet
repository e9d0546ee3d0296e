// The player's listed holds, laid out so that a vector tests 512 of them at once.
import ./hold_list { HoldList }
import ./packed { Line, number_at, holds_at_most }
import ./sieve

const row_words = 8

type Row = [u64; row_words]

pub type HoldLookup {
  reel_count: packed.ReelCount,
  groups: List<List<Row>>,        // each by `packed.slot`
  pub readonly held: List<Line>,  // by rule
}

pub fn HoldLookup.new(list: HoldList) -> HoldLookup {
  claim result.held.size == list.holds.size
  claim every rule, mask in result.held { holds_at_most(mask, list.holds[rule].size) }

  groups = List.filled_by(list.sieve.word_count.ceil_div(row_words), group => {
    var rows = List.filled(packed.slot_count(list.sieve.stop_counts), [u64(0); row_words])
    for reel, stop_count in list.sieve.stop_counts {
      for stop in 0..stop_count {
        words = list.sieve.mask(reel, stop)[group * row_words..].first_items(row_words)
        rows[packed.slot(reel, stop)][..words.size].copy_from(words)
      }
    }

    rows
  })

  HoldLookup {
    reel_count: list.sieve.stop_counts.size,
    groups,
    held: list.holds.map(reels => packed.mask_of(reels)),
  }
}

// Returns 0xff for each reel that the player holds.
pub inline fn HoldLookup.choose(self, line: Line) -> Line {
  claim result == 0 or @held.has(result)

  for group, rows in @groups {
    var fitting = [u64.max_value(); row_words]
    for reel in 0..@reel_count {
      row = rows[packed.slot(reel, number_at(line, reel))]
      for k in 0..row_words { fitting[k] &= row[k] }
    }

    var found: u8 = 0
    for k in 0..row_words {
      found |= if fitting[k] != 0 { u8(1) << k } else { 0 }
    }

    if found != 0 {
      first = found.trailing_zeros()
      return @held[sieve.lowest_rule(group * row_words + first, fitting[first])]
    }
  }

  0
}
