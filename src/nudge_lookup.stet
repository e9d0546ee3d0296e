// The nudges that each stop needs to fit each prize, laid out so that a vector adds up 32 at once.
import masks
import ./packed { Line, ReelCount, max_reels, max_stops, slot, stop_at }
import ./paytable { Paytable, Rank }

const row_prizes = 32

// This is more nudges than any line can use, and still fits in 16 bits if every reel needs it.
const out_of_reach = u16(max_reels * max_stops)

type Row = [u16; row_prizes]

pub type NudgeLookup {
  reel_count: ReelCount,
  most: u16,
  groups: List<List<Row>>,  // each by `packed.slot`
}

// How many nudges each reel gets, and the prize that they reach.
pub data Nudges { counts: Line, rank: Rank }

pub fn NudgeLookup.new(table: Paytable, most: Int) -> NudgeLookup {
  stop_counts = table.sieve.stop_counts
  prize_count = if most == 0 { 0 } else { table.prizes.size }
  var groups = List.filled_by(prize_count.ceil_div(row_prizes), _ => {
    List.filled(packed.slot_count(stop_counts), [out_of_reach; row_prizes])
  })

  for rank in 0..prize_count {
    edit rows = groups[rank / row_prizes]
    for reel, stop_count in stop_counts {
      // The second lap reaches the stops whose next fit is past the index.
      var needed = out_of_reach
      for _ in 0..2 {
        for stop in reverse 0..stop_count {
          needed = if table.fits(rank, reel, stop) { 0 } else { min(needed + 1, out_of_reach) }
          rows[slot(reel, stop)][rank % row_prizes] = needed
        }
      }
    }
  }

  NudgeLookup { reel_count: stop_counts.size, most: u16(min(most, Int(out_of_reach) - 1)), groups }
}

// Finds the largest prize that's within reach of a losing line.
pub inline fn NudgeLookup.choose(self, line: Line, held: Line) -> Nudges? {
  for group, rows in @groups {
    var needed = [u16(0); row_prizes]
    for reel in 0..@reel_count {
      row = rows[slot(reel, stop_at(line, reel))]
      if_held = out_of_reach * u16(packed.byte_at(held, reel) & 1)
      for k in 0..row_prizes {
        needed[k] = needed[k] +% if row[k] == 0 { 0 } else { max(row[k], if_held) }
      }
    }

    in_reach = masks.bitmask_x32(k => needed[k] <= @most)
    if in_reach == 0 { continue }
    first = in_reach.trailing_zeros()
    var counts: Line = 0
    for reel in 0..@reel_count {
      counts |= packed.only(reel, u8(rows[slot(reel, stop_at(line, reel))][first]))
    }

    return Nudges { counts, rank: group * row_prizes + first }
  }

  none
}
