// A small number for each reel, packed into machine words so that all can be handled at once.

pub const max_reels = 8
pub const max_stops = 256

pub type ReelIndex = Int where 0 <= it < max_reels
pub type ReelCount = Int where 0 <= it <= max_reels

// A byte for each reel, such as the stop that it shows.
pub type Line = u64

pub inline fn byte_at(line: Line, reel: ReelIndex) -> u64 { (line >> (8 * reel)) & 0xff }

pub inline fn stop_at(line: Line, reel: ReelIndex) -> Int { Int(byte_at(line, reel)) }

// Returns the line that has this byte for one reel, and 0 for the rest.
pub inline fn only(reel: ReelIndex, byte: u8) -> Line { u64(byte) << (8 * reel) }

// Takes the bytes of `chosen` where the mask has 0xff, and those of `other` where it has 0.
pub inline fn blend(mask: Line, chosen: Line, other: Line) -> Line {
  (chosen & mask) | (other & ~mask)
}

pub fn with_stop(line: Line, reel: ReelIndex, stop: Int) -> Line {
  blend(only(reel, 0xff), only(reel, u8(stop)), line)
}

pub fn line_of(stops: [Int]) -> Line {
  var line: Line = 0
  for reel, stop in stops { line |= only(reel, u8(stop)) }
  line
}

// Returns the line that has 0xff for these reels.
pub fn mask_of(reels: [Int]) -> Line {
  var mask: Line = 0
  for reel in reels { mask |= only(reel, 0xff) }
  mask
}

// Adds up a line's bytes.
pub inline fn total(line: Line) -> Int {
  pairs = (line & 0x00ff_00ff_00ff_00ff) + ((line >> 8) & 0x00ff_00ff_00ff_00ff)
  fours = pairs + (pairs >> 32)
  Int((fours + (fours >> 16)) & 0xffff)
}

expect total(u64.max_value()) == 8 * 255
expect with_stop(line_of([1, 2, 3, 4, 5, 6, 7, 255]), 1, 9) == 0xff07_0605_0403_0901

// Returns where a stop of a reel is in a list that has an item for each.
pub inline fn slot(reel: ReelIndex, stop: Int) -> Int { stop * max_reels + reel }

pub fn slot_count(stop_counts: [Int]) -> Int { (stop_counts.max() else 0) * max_reels }

// Returns the lines of n games from this one on, as a vector.
pub inline fn row_at<n>(lines: [Line], game: Size) -> [u64; n] {
  require game + n <= lines.size

  var row = [u64(0); n]
  for k in 0..n { row[k] = lines[game + k] }
  row
}

// The buttons pressed in a game. Each reel's byte has its top bit set for a hold, or counts nudges.
pub type Presses = Line

pub const max_nudges = 0x7f

const hold_bits: Presses = 0x8080_8080_8080_8080

pub inline fn holds_in(presses: Presses) -> Presses { presses & hold_bits }

pub inline fn nudges_in(presses: Presses) -> Line { presses & ~hold_bits }

// Returns 0xff for each reel that's held.
pub inline fn held_mask(presses: Presses) -> Line { (holds_in(presses) >> 7) * 0xff }
