// A small number for each reel, packed into machine words so that all can be handled at once.

pub const max_reels = 8
pub const max_stops = 256

pub type ReelIndex = Int where 0 <= it < max_reels
pub type ReelCount = Int where 0 <= it <= max_reels

// A byte for each reel, such as the stop that it shows.
pub type Line = u64

// A reel's byte. Claims about lines use this, so that their proofs needn't look at any bits.
pub spec fn byte(line: Line, reel: Int) -> Int {
  opaque

  claim 0 <= result <= 0xff and (line != 0 or result == 0)

  if 0 <= reel < max_reels { Int((line >> (8 * reel)) & 0xff) } else { 0 }
}

pub spec fn unpacked(line: Line, reel_count: Int) -> [Int] {
  range_list(0, reel_count).map(reel => byte(line, reel))
}

// The sum of the first reels' bytes.
pub spec fn byte_sum(line: Line, reel_count: Int) -> Int {
  claim 0 <= result <= 0xff * max(reel_count, 0)

  if reel_count <= 0 { 0 } else { byte_sum(line, reel_count - 1) + byte(line, reel_count - 1) }
}

pub inline fn byte_at(line: Line, reel: ReelIndex) -> u64 {
  claim result == byte(line, reel)

  (line >> (8 * reel)) & 0xff
}

// Returns a reel's byte as an Int, whether that's a stop or a count of nudges.
pub inline fn number_at(line: Line, reel: ReelIndex) -> Int {
  claim result == byte(line, reel)

  Int(byte_at(line, reel))
}

// Returns the line that has this byte for one reel, and 0 for the rest.
pub inline fn only(reel: ReelIndex, value: u8) -> Line {
  claim every each in 0..max_reels {
    byte(result, each) == if each == reel { value } else { 0 }
  }

  u64(value) << (8 * reel)
}

// Fills in a reel's byte, which was 0.
pub inline fn with_byte(line: Line, reel: ReelIndex, value: u8) -> Line {
  proved require byte(line, reel) == 0
  claim every each in 0..max_reels {
    byte(result, each) == if each == reel { Int(value) } else { byte(line, each) }
  }

  line | only(reel, value)
}

// Takes the bytes of `chosen` where the mask has 0xff, and those of `other` where it has 0.
pub inline fn blend(mask: Line, chosen: Line, other: Line) -> Line {
  claim every reel in 0..max_reels {
    if byte(mask, reel) == 0xff { byte(result, reel) == byte(chosen, reel) }
  }

  claim every reel in 0..max_reels {
    if byte(mask, reel) == 0 { byte(result, reel) == byte(other, reel) }
  }

  (chosen & mask) | (other & ~mask)
}

// Replaces a reel's byte, whatever it was.
pub fn with_number(line: Line, reel: ReelIndex, number: Int) -> Line {
  claim every each in 0..max_reels {
    byte(result, each) == if each == reel { number } else { byte(line, each) }
  }

  blend(only(reel, 0xff), only(reel, u8(number)), line)
}

pub fn line_of(stops: [Int]) -> Line {
  claim every reel, stop in stops { byte(result, reel) == stop }

  var line: Line = 0
  for reel, stop in stops {
    invariant every each in 0..max_reels {
      byte(line, each) == if each < reel { stops[each] } else { 0 }
    }

    line = with_byte(line, reel, u8(stop))
  }

  line
}

// Returns the line that has 0xff for these reels.
pub fn mask_of(reels: [Int]) -> Line {
  claim holds_at_most(result, reels.size)

  var mask: Line = 0
  for done, reel in reels {
    invariant holds_at_most(mask, done)

    spec before = mask
    mask = with_number(mask, reel, 0xff)
    proof count_differs_at(
      range_list(0, max_reels),
      reel,
      each => is_held(mask, each),
      each => is_held(before, each),
    )
  }

  mask
}

// Takes 1 from the first byte that isn't 0, and returns its reel.
pub inline fn take_first(edit counts: Line) -> ReelIndex {
  require counts != 0
  claim every reel in 0..max_reels {
    byte(counts, reel) == byte(old counts, reel) - Int(reel == result)
  }

  reel = counts.trailing_zeros() / 8
  counts -= only(reel, 1)
  reel
}

// Adds up a line's bytes.
pub inline fn total(line: Line) -> Int {
  claim result == byte_sum(line, max_reels)

  pairs = (line & 0x00ff_00ff_00ff_00ff) + ((line >> 8) & 0x00ff_00ff_00ff_00ff)
  fours = pairs + (pairs >> 32)
  Int((fours + (fours >> 16)) & 0xffff)
}

expect total(u64.max_value()) == 8 * 255
expect with_number(line_of([1, 2, 3, 4, 5, 6, 7, 255]), 1, 9) == 0xff07_0605_0403_0901

// Returns where a stop of a reel is in a list that has an item for each.
pub inline fn slot(reel: ReelIndex, stop: Int) -> Int { stop * max_reels + reel }

pub fn slot_count(stop_counts: [Int]) -> Int { (stop_counts.max() else 0) * max_reels }

// Returns the lines of n games from this one on, as a vector.
pub inline fn row_at<n>(lines: [Line], game: Size) -> [u64; n] {
  require game + n <= lines.size
  claim every k in 0..n { result[k] == lines[game + k] }

  var row = [u64(0); n]
  for k in 0..n { row[k] = lines[game + k] }
  row
}

// The buttons pressed in a game. Each reel's byte has its top bit set for a hold, or counts nudges.
pub type Presses = Line

pub const max_nudges = 0x7f

const hold_bits: Presses = 0x8080_8080_8080_8080

pub spec fn is_held(presses: Presses, reel: Int) -> Bool { byte(presses, reel) > max_nudges }

pub spec fn hold_count(presses: Presses) -> Int {
  range_list(0, max_reels).count(reel => is_held(presses, reel))
}

// Whether a mask has 0xff for no more than this many reels, and 0 for the rest.
pub spec fn holds_at_most(mask: Line, most: Int) -> Bool {
  hold_count(mask) <= most
    and every reel in 0..max_reels { byte(mask, reel) == 0 or byte(mask, reel) == 0xff }
}

pub inline fn holds_in(presses: Presses) -> Presses {
  claim every reel in 0..max_reels {
    byte(result, reel) == if is_held(presses, reel) { 0x80 } else { 0 }
  }

  presses & hold_bits
}

pub inline fn nudges_in(presses: Presses) -> Line {
  claim every reel in 0..max_reels { byte(result, reel) == byte(presses, reel) % 0x80 }

  presses & ~hold_bits
}

// Returns 0xff for each reel that's held.
pub inline fn held_mask(presses: Presses) -> Line {
  claim every reel in 0..max_reels {
    byte(result, reel) == if is_held(presses, reel) { 0xff } else { 0 }
  }

  (holds_in(presses) >> 7) * 0xff
}
