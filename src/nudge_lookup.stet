// The nudges that each stop needs to fit each prize, laid out so that a vector adds up 32 at once.
part proofs/nudge_lookup

import masks
import ./packed { Line, ReelCount, max_reels, max_stops, slot, number_at, byte, byte_sum, unpacked }
import ./paytable { Paytable, Rank }
import ./sieve { Sieve }

const row_prizes = 32

// This is more nudges than any line can use, and still fits in 16 bits if every reel needs it.
const out_of_reach = u16(max_reels * max_stops)

type Row = [u16; row_prizes]

pub type NudgeLookup {
  reel_count: ReelCount,
  pub readonly most: u16,
  groups: List<List<Row>>,  // each by `packed.slot`
  pub readonly sieve: ProofOnly<Sieve>,
}
  claim @reel_count == @sieve.stop_counts.size and @most < out_of_reach
  claim every group, rows in @groups { has_distances(@sieve, group * row_prizes, rows) }

// How many nudges each reel gets, and the prize that they reach.
pub data Nudges { counts: Line, rank: Rank }

// The stops that a line shows after each reel has had its nudges.
pub spec fn nudged(sieve: Sieve, line: Line, counts: Line) -> [Int] {
  range_list(0, sieve.stop_counts.size)
    .map(reel => ahead(sieve.stop_counts[reel], byte(line, reel), byte(counts, reel)))
}

// The stop that's some way ahead of this one, by less than a turn.
pub spec fn ahead(stop_count: Int, stop: Int, symbols: Int) -> Int {
  if stop + symbols < stop_count { stop + symbols } else { stop + symbols - stop_count }
}

pub fn NudgeLookup.new(table: Paytable, most: Int) -> NudgeLookup {
  claim result.sieve == table.sieve and result.most <= most

  prize_count = if most == 0 { 0 } else { table.prizes.size }
  NudgeLookup {
    reel_count: table.sieve.stop_counts.size,
    most: u16(min(most, Int(out_of_reach) - 1)),
    groups: List.filled_by(
      prize_count.ceil_div(row_prizes),
      group => lay_out(table, group * row_prizes),
    ),
    sieve: proof_only(table.sieve),
  }
}

// Returns the rows of the group that begins with this prize.
fn lay_out(table: Paytable, first: Size) -> List<Row> {
  require table.sieve.stop_counts.size <= max_reels, first < table.prizes.size
  claim has_distances(table.sieve, first, result)

  stop_counts = table.sieve.stop_counts
  var rows = List.filled(packed.slot_count(stop_counts), [out_of_reach; row_prizes])
  for reel in 0..stop_counts.size {
    for stop, row in reel_rows(table, first, reel) {
      invariant has_reels(table.sieve, first, rows, reel)
      invariant every done in 0..stop { has_row(table.sieve, first, rows, reel, done) }

      rows[slot(reel, stop)] = row
    }
  }

  rows
}

// Returns one reel's rows, by stop.
fn reel_rows(table: Paytable, first: Size, reel: Size) -> List<Row> {
  require reel < table.sieve.stop_counts.size, first < table.prizes.size
  claim result.size == table.sieve.stop_counts[reel]
  claim every stop, row in result { is_row_for(table.sieve, first, reel, stop, row) }

  var rows = List.filled(table.sieve.stop_counts[reel], [out_of_reach; row_prizes])
  for k in 0..min(row_prizes, table.prizes.size - first) {
    invariant every stop, row in rows {
      every j in 0..row_prizes {
        if j < k {
          is_distance(table.sieve, first + j, reel, stop, row[j])
        } else {
          row[j] == out_of_reach
        }
      }
    }

    needed = nudges_needed(table, first + k, reel)
    for stop, edit row in rows { row[k] = needed[stop] }
  }

  rows
}

// Returns the nudges that each of a reel's stops needs to fit a prize.
fn nudges_needed(table: Paytable, rank: Size, reel: Size) -> List<u16> {
  require rank < table.prizes.size,
    reel < table.sieve.stop_counts.size,
    table.sieve.stop_counts[reel] <= max_stops
  claim result.size == table.sieve.stop_counts[reel]
  claim every stop, needed in result { is_distance(table.sieve, rank, reel, stop, needed) }

  stop_count = table.sieve.stop_counts[reel]
  fitting = List.filled_by(stop_count, stop => table.fits(rank, reel, stop))
  var needed = List.filled(stop_count, out_of_reach)

  // The last stops may have to go on past the index, to the first that fits.
  var next_fit = stop_count + (fitting.find(true) else return needed)
  for stop in reverse 0..stop_count {
    invariant stop <= next_fit <= stop + stop_count and next_fit < 2 * stop_count
    invariant fitting[ahead(stop_count, 0, next_fit)]
    invariant every each in 0..stop_count {
      if fitting[each] { next_fit <= stop + gap(stop_count, stop, each) }
    }

    invariant every done in stop..stop_count {
      is_distance(table.sieve, rank, reel, done, needed[done])
    }

    if fitting[stop] { next_fit = stop }
    needed[stop] = u16(next_fit - stop)
  }

  needed
}

// Whether the nudges are within the limit, turn no reel all the way round, and spare the held ones.
pub spec fn NudgeLookup.may_give(self, counts: Line, held: Line) -> Bool {
  byte_sum(counts, max_reels) <= @most and every reel in 0..max_reels {
    count = byte(counts, reel)
    count == 0
      or (reel < @sieve.stop_counts.size
        and count < @sieve.stop_counts[reel]
        and count <= @most
        and byte(held, reel) != 0xff)
  }
}

// Finds the largest prize that's within reach of a losing line.
pub inline fn NudgeLookup.choose(self, line: Line, held: Line) -> Nudges? {
  spec is_line = @sieve.is_line(unpacked(line, @sieve.stop_counts.size))
  claim if is_line and result is some(chosen) { @may_give(chosen.counts, held) }

  claim if is_line and result is some(chosen) {
    @sieve.is_first_fit(chosen.rank, nudged(@sieve, line, chosen.counts))
  }

  for group, rows in @groups {
    invariant not is_line
      or every rank in 0..group * row_prizes { @cost_of(rank, line, held) > @most }

    var needed = [u16(0); row_prizes]
    for reel in 0..@reel_count {
      invariant not is_line
        or every k in 0..row_prizes { needed[k] == cost(rows, k, line, held, reel) }

      row = rows[slot(reel, number_at(line, reel))]
      if_held = out_of_reach * u16(packed.byte_at(held, reel) & 1)
      prove if is_line {
        every k in 0..row_prizes { row[k] == entry(rows, k, line, reel) }
      } by {
        prove is_row_for(@sieve, group * row_prizes, reel, byte(line, reel), row)
      }

      for k in 0..row_prizes {
        needed[k] = needed[k] +% if row[k] == 0 { 0 } else { max(row[k], if_held) }
      }
    }

    in_reach = masks.bitmask_x32(k => needed[k] <= @most)
    if in_reach == 0 { continue }
    first = in_reach.trailing_zeros()
    var counts: Line = 0
    for reel in 0..@reel_count {
      invariant every each in 0..max_reels {
        byte(counts, each) == if each < reel { entry(rows, first, line, each) } else { 0 }
      }

      counts = packed.with_byte(counts, reel, u8(rows[slot(reel, number_at(line, reel))][first]))
    }

    proof if is_line {
      first_in_reach_pays(self, line, held, group * row_prizes + first, counts)
    }

    return Nudges { counts, rank: group * row_prizes + first }
  }

  none
}
