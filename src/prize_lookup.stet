// The paytable's masks, laid out so that packed lines index them directly, 16 at a time.
import cpu/simd
import ./packed { Line, ReelCount, max_reels, max_stops, stop_at }
import ./paytable { Paytable }

// A prize's rank, or the number of prizes for a loss.
pub type Result = u8

const word_bits = 32
const group_size = 16

// One word of every mask, by reel and then by stop.
type Words = [[u32; max_stops]; max_reels]

pub type PrizeLookup { pub readonly loss: Result, reel_count: ReelCount, words: List<Words> }

// A loss is one more rule, after the prizes, which every line fits.
pub fn PrizeLookup.new(table: Paytable) -> PrizeLookup {
  loss = table.prizes.size
  var words = List.filled(loss / word_bits + 1, [[u32(0); max_stops]; max_reels])
  for rule in 0..=loss {
    for reel, stop_count in table.sieve.stop_counts {
      for stop in 0..stop_count {
        fits = rule == loss or table.fits(rule, reel, stop)
        words[rule / word_bits][reel][stop] |= u32(fits) << (rule % word_bits)
      }
    }
  }

  PrizeLookup { loss: u8(loss), reel_count: table.sieve.stop_counts.size, words }
}

pub inline fn PrizeLookup.result(self, line: Line) -> Result {
  for index, by_reel in @words {
    var word = u32.max_value()
    for reel in 0..@reel_count { word &= by_reel[reel][stop_at(line, reel)] }
    if word != 0 { return u8(index * word_bits + word.trailing_zeros()) }
  }

  panic("every line fits the rule for a loss")
}

pub simd fn PrizeLookup.find_results(self, lines: [Line], edit results: [Result]) {
  require results.size == lines.size

  simd.enable_gathers()
  grouped = lines.size - lines.size % group_size

  // The words go from last to first, so that the best prize is the one that's left.
  for index, by_reel in reverse @words {
    last_rule = u32(u8(index * word_bits + word_bits - 1))
    for at in 0..grouped by group_size {
      group = packed.row_at<group_size>(lines, at)
      var words = [u32.max_value(); group_size], stops = [u32(0); group_size]
      for reel in 0..@reel_count {
        by_stop = by_reel[reel][..]
        for k in 0..group_size { stops[k] = u32.wrap(group[k] >> (8 * reel)) }
        for k in 0..group_size { words[k] &= by_stop[Int(stops[k] & 0xff)] }
      }

      edit found = results[at..at + group_size]
      for k in 0..group_size {
        lowest_bit = words[k] & (u32(0) -% words[k])
        rule = last_rule -% u32(lowest_bit.leading_zeros())
        later_rule = u32(found[k])
        words[k] = if lowest_bit == 0 { later_rule } else { rule }
      }

      for k in 0..group_size { found[k] = u8.wrap(words[k]) }
    }
  }

  for at in grouped..lines.size { results[at] = @result(lines[at]) }
}
