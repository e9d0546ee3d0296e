// The paytable's masks, laid out so that a packed line indexes them directly.
import ./packed { Line, max_reels, max_stops, stop_at }
import ./paytable { Paytable }
import ./sieve

// A prize's rank, or the number of prizes for a loss.
pub type Result = u8

// One word of every mask, by stop and then by reel. A reel that the machine lacks fits anything.
type Words = [[u64; max_reels]; max_stops]

pub type PrizeLookup { pub readonly loss: Result, reel_count: Int, words: List<Words> }

// A loss is one more rule, after the prizes, which every line fits.
pub fn PrizeLookup.new(table: Paytable) -> PrizeLookup {
  loss = table.prizes.size
  var words = List.filled(loss / sieve.word_bits + 1, [[u64.max_value(); max_reels]; max_stops])
  for index, edit by_stop in words {
    loss_bit = u64(index == loss / sieve.word_bits) << (loss % sieve.word_bits)
    for reel, stop_count in table.sieve.stop_counts {
      for stop in 0..stop_count {
        by_stop[stop][reel] = loss_bit
        if index < table.sieve.word_count {
          by_stop[stop][reel] |= table.sieve.word(reel, stop, index)
        }
      }
    }
  }

  PrizeLookup { loss: u8(loss), reel_count: table.sieve.stop_counts.size, words }
}

pub inline fn PrizeLookup.result(self, line: Line) -> Result {
  for index, by_stop in @words {
    var word = u64.max_value()
    for reel in 0..3 { word &= by_stop[stop_at(line, reel)][reel] }
    if @reel_count > 3 {
      for reel in 3..5 { word &= by_stop[stop_at(line, reel)][reel] }
      for reel in 5..@reel_count { word &= by_stop[stop_at(line, reel)][reel] }
    }

    if word != 0 { return u8(sieve.lowest_rule(index, word)) }
  }

  panic("every line fits the rule for a loss")
}
