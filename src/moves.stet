// How far the reels turn in each game of a batch, and how long that takes. It's what `Cabinet.spin`
// and `nudge` have good motors do, for several games at a time.
import ./cabinet { shortest_spin, stagger }
import ./hardware { Micros, steps_per_symbol }
import ./packed { Line, Presses, ReelIndex, byte_at }
import ./ramp

pub const nudge_time: Micros = move_time(1)

// Even the shortest spin reaches top speed, so each further symbol adds the same time.
const symbol_time = u32(steps_per_symbol * ramp.gap(ramp.top_level))
const ramp_time = u32(move_time(shortest_spin) - shortest_spin * symbol_time)

fn move_time(symbols: Int) -> Int {
  ramp.time_into_move(symbols * steps_per_symbol, symbols * steps_per_symbol)
}

// A count of symbols for each reel, in 16 bits. No game turns a reel by as many as `move_limit`.
pub data Symbols { first_four: u64, last_four: u64 }

const move_limit = shortest_spin + (packed.max_reels + 1) * (packed.max_stops + stagger)

pub inline fn Symbols.of(self, reel: ReelIndex) -> Int {
  word = packed.blend(last_four_mask(reel), @last_four, @first_four)
  Int((word >> (16 * (reel % 4))) & 0xffff)
}

pub inline fn Symbols.with_count(self, reel: ReelIndex, count: u16) -> Symbols {
  field = u64(0xffff) << (16 * (reel % 4))
  value = u64(count) << (16 * (reel % 4))
  Symbols {
    first_four: packed.blend(field & ~last_four_mask(reel), value, @first_four),
    last_four: packed.blend(field & last_four_mask(reel), value, @last_four),
  }
}

// Which reel slips is random, so a branch on it would be mispredicted.
inline fn last_four_mask(reel: ReelIndex) -> u64 { u64(0) -% u64(reel / 4) }

// A reel's number of stops, in a form that's quick to divide by.
pub type Circle { pub readonly stops: u32, reciprocal: u32, whole_turns: u32 }

pub fn Circle.new(stops: Int) -> Circle {
  Circle {
    stops: u32(stops),
    reciprocal: u32.wrap((1 << 32).ceil_div(stops)),
    whole_turns: u32(move_limit.round_up(stops) + stops),
  }
}

// Returns the remainder of a number below 2^24. The first product's low half is the fraction of a
// turn.
inline fn Circle.wrap(self, symbols: u64) -> u64 {
  fraction = u64(u32.wrap(symbols)) * u64(@reciprocal)
  (u64(u32.wrap(fraction)) * u64(@stops)) >> 32
}

pub type Moves {
  pub readonly first_four: List<u64>,  // by game, these are the two halves of its Symbols
  pub readonly last_four: List<u64>,
  pub readonly durations: List<u32>,  // in microseconds, until the last reel pulse
}

pub fn Moves.new(size: Size) -> Moves {
  Moves {
    first_four: List.filled(size, u64(0)),
    last_four: List.filled(size, u64(0)),
    durations: List.filled(size, u32(0)),
  }
}

pub inline fn Moves.symbols(self, game: Int) -> Symbols {
  Symbols { first_four: @first_four[game], last_four: @last_four[game] }
}

// Some games in a row: the lines that they start from and end on, and what happens between.
pub data Group<n> { before: [Line; n], drawn: [Line; n], presses: [Presses; n], after: [Line; n] }

// Plans the group that begins with this game, and checks that every reel lands where it should.
// Nothing here is near overflowing, since a reel has at most 256 stops.
pub inline fn Moves.plan<n>(edit self, circles: [Circle], game: Size, group: Group<n>) {
  var fewest = [u64(shortest_spin); n], misplaced = [u64(0); n]
  var first_four = [u64(0); n], last_four = [u64(0); n]
  for index, circle in circles {
    reel = ReelIndex(index)
    var turned = [u64(0); n]
    for k in 0..n {
      from = byte_at(group.before[k], reel)
      ahead = byte_at(group.drawn[k], reel) +% u64(circle.whole_turns) -% from
      spun = fewest[k] +% circle.wrap(ahead -% fewest[k])
      nudged = byte_at(group.presses[k], reel)
      is_free = nudged <= packed.max_nudges
      fewest[k] = if is_free { spun +% u64(stagger) } else { fewest[k] }
      turned[k] = if is_free { spun +% nudged } else { 0 }
      misplaced[k] |= circle.wrap(from +% turned[k]) ^ byte_at(group.after[k], reel)
    }

    if reel < 4 {
      for k in 0..n { first_four[k] |= turned[k] <<% (16 * reel) }
    } else {
      for k in 0..n { last_four[k] |= turned[k] <<% (16 * (reel - 4)) }
    }
  }

  var any_misplaced: u64 = 0
  for k in 0..n { any_misplaced |= misplaced[k] }
  if any_misplaced != 0 { panic("a reel doesn't land on the line that's paid for") }

  edit first_out = @first_four[game..game + n]
  for k in 0..n { first_out[k] = first_four[k] }
  edit last_out = @last_four[game..game + n]
  for k in 0..n { last_out[k] = last_four[k] }
  edit durations = @durations[game..game + n]
  for k in 0..n {
    longest = u32.wrap(fewest[k]) -% stagger
    nudges = packed.total(packed.nudges_in(group.presses[k]))
    durations[k] = ramp_time +% longest *% symbol_time +% u32(nudges) *% u32(nudge_time)
  }
}

test "a spin's time grows evenly with its symbols" {
  for symbols in shortest_spin..move_limit {
    expect move_time(symbols) == ramp_time + symbols * symbol_time
  }
}

test "a circle gives exact remainders" (stops: u8) {
  circle = Circle(1 + Int(stops))
  for symbols in 0..2 * move_limit {
    expect Int(circle.wrap(u64(symbols))) == symbols % circle.stops
  }
}
