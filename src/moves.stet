// How far the reels turn in each game of a batch, and how long that takes. It's what `Cabinet.spin`
// and `nudge` have good motors do, for several games at a time.
part proofs/moves

import ./cabinet { shortest_spin, stagger }
import ./hardware { Micros, steps_per_symbol }
import ./packed { Line, Presses, ReelIndex, byte_at, byte, byte_sum, is_held, max_reels, max_stops }
import ./ramp

pub const nudge_time: Micros = move_time(1)

// Even the shortest spin reaches top speed, so each further symbol adds the same time.
const symbol_time = u32(steps_per_symbol * ramp.gap(ramp.top_level))
const ramp_time = u32(move_time(shortest_spin) - shortest_spin * symbol_time)

fn move_time(symbols: Int) -> Int {
  ramp.time_into_move(symbols * steps_per_symbol, symbols * steps_per_symbol)
}

// A count of symbols for each reel, in 16 bits. No game turns a reel by as many as `move_limit`.
pub data Symbols { first_four: u64, last_four: u64 }

pub const move_limit = shortest_spin + (max_reels + 1) * (max_stops + stagger)

// A reel's count. Claims use this, so that their proofs needn't look at any bits.
pub spec fn Symbols.count(self, reel: Int) -> Int {
  opaque

  claim 0 <= result <= 0xffff

  if reel < 0 or reel >= max_reels { return 0 }
  word = if reel < 4 { @first_four } else { @last_four }
  Int((word >> (16 * (reel % 4))) & 0xffff)
}

pub inline fn Symbols.of(self, reel: ReelIndex) -> Int {
  claim result == @count(reel)

  word = packed.blend(last_four_mask(reel), @last_four, @first_four)
  Int((word >> (16 * (reel % 4))) & 0xffff)
}

pub inline fn Symbols.with_count(self, reel: ReelIndex, count: u16) -> Symbols {
  claim every each in 0..max_reels {
    result.count(each) == if each == reel { Int(count) } else { @count(each) }
  }

  field = u64(0xffff) << (16 * (reel % 4))
  value = u64(count) << (16 * (reel % 4))
  Symbols {
    first_four: packed.blend(field & ~last_four_mask(reel), value, @first_four),
    last_four: packed.blend(field & last_four_mask(reel), value, @last_four),
  }
}

// Which reel slips is random, so a branch on it would be mispredicted.
inline fn last_four_mask(reel: ReelIndex) -> u64 { u64(0) -% u64(reel / 4) }

// A reel's number of stops, in a form that's quick to divide by.
pub type Circle { pub readonly stops: u32, reciprocal: u32, whole_turns: u32 }
  claim 1 <= @stops <= max_stops and @reciprocal == (1 << 32).ceil_div(@stops) % (1 << 32)
  claim @whole_turns % @stops == 0 and move_limit <= @whole_turns <= move_limit + 2 * max_stops

pub fn Circle.new(stops: Int) -> Circle {
  require 1 <= stops <= max_stops
  claim result.stops == stops

  Circle {
    stops: u32(stops),
    reciprocal: u32.wrap((1 << 32).ceil_div(stops)),
    whole_turns: u32(move_limit.round_up(stops) + stops),
  }
}

// Returns the remainder of a number below 2^24. The first product's low half is the fraction of a
// turn.
inline fn Circle.wrap(self, symbols: u64) -> u64 {
  claim if symbols < 1 << 24 { result == symbols % @stops }

  proof if symbols < 1 << 24 { fraction_gives_remainder(Int(symbols), @stops, @reciprocal) }
  fraction = u64(u32.wrap(symbols)) * u64(@reciprocal)
  (u64(u32.wrap(fraction)) * u64(@stops)) >> 32
}

// Returns the shortest move between two stops, of those that pass enough symbols.
inline fn Circle.spin(self, from: u64, to: u64, fewest: u64) -> u64 {
  claim is_shortest_spin(self, Int(from), Int(to), Int(fewest), Int(result))

  fewest +% @wrap(to +% u64(@whole_turns) -% from -% fewest)
}

pub type Moves {
  pub readonly first_four: List<u64>,  // by game, these are the two halves of its Symbols
  pub readonly last_four: List<u64>,
  pub readonly durations: List<u32>,  // in microseconds, until the last reel pulse
}
  claim @first_four.size == @durations.size and @last_four.size == @durations.size

pub fn Moves.new(size: Size) -> Moves {
  Moves {
    first_four: List.filled(size, u64(0)),
    last_four: List.filled(size, u64(0)),
    durations: List.filled(size, u32(0)),
  }
}

pub spec fn Moves.at(self, game: Int) -> (Symbols, Int) {
  symbols = Symbols {
    first_four: @first_four.get(game) else 0,
    last_four: @last_four.get(game) else 0,
  }

  (symbols, Int(@durations.get(game) else 0))
}

pub inline fn Moves.symbols(self, game: Int) -> Symbols {
  Symbols { first_four: @first_four[game], last_four: @last_four[game] }
}

// The time until a reel stops, if it spins by these symbols and then the game has its nudges.
pub spec fn time_taken(spun: Int, presses: Presses) -> Int {
  ramp_time + spun * symbol_time + byte_sum(packed.nudges_in(presses), max_reels) * nudge_time
}

// Whether these are the moves of a game. A held reel has none. Each other reel spins to its drawn
// stop, turns one more symbol for each of its nudges, and has stopped by the end of the game.
pub spec fn are_moves_for(
  stop_counts: [Int],
  before: Line,
  drawn: Line,
  presses: Presses,
  symbols: Symbols,
  duration: Int,
) -> Bool {
  opaque

  every reel in 0..max_reels {
    if reel >= stop_counts.size or is_held(presses, reel) {
      symbols.count(reel) == 0
    } else {
      spun = symbols.count(reel) - byte(presses, reel)
      is_spin(stop_counts[reel], byte(before, reel), byte(drawn, reel), spun)
        and symbols.count(reel) < move_limit
        and time_taken(spun, presses) <= duration
    }
  }
}

pub spec fn is_spin(stop_count: Int, from: Int, to: Int, symbols: Int) -> Bool {
  opaque

  stop_count > 0 and symbols >= shortest_spin and (from + symbols) % stop_count == to % stop_count
}

pub spec fn stop_counts_of(circles: [Circle]) -> [Int] { circles.map(circle => Int(circle.stops)) }

// Some games in a row: the lines that they start from and end on, and what happens between.
pub data Group<n> { before: [Line; n], drawn: [Line; n], presses: [Presses; n], after: [Line; n] }

// Plans the group that begins with this game, and checks that every reel lands where it should.
pub inline fn Moves.plan<n>(edit self, circles: [Circle], game: Size, group: Group<n>) {
  claim every k in 0..n {
    (symbols, duration) = @at(game + k)
    are_moves_for(
      stop_counts_of(circles),
      group.before[k],
      group.drawn[k],
      group.presses[k],
      symbols,
      duration,
    )
  }

  claim every other: Int {
    game <= other < game + n or @at(other) == (old self).at(other)
  }

  var fewest = [u64(shortest_spin); n], misplaced = [u64(0); n]
  var first_four = [u64(0); n], last_four = [u64(0); n]
  for index, circle in circles {
    invariant index <= max_reels
    invariant every k in 0..n {
      has_moves(
        circles,
        index,
        group.before[k],
        group.drawn[k],
        group.presses[k],
        Symbols { first_four: first_four[k], last_four: last_four[k] },
        Int(fewest[k]),
      )
    }

    spec (old_fewest, old_first, old_last) = (fewest, first_four, last_four)
    reel = ReelIndex(index)
    var turned = [u64(0); n]
    for k in 0..n {
      invariant every j in 0..k {
        is_next_move(
          circle,
          reel,
          group.before[j],
          group.drawn[j],
          group.presses[j],
          Int(old_fewest[j]),
          Int(turned[j]),
          Int(fewest[j]),
        )
      }

      from = byte_at(group.before[k], reel)
      spun = circle.spin(from, byte_at(group.drawn[k], reel), fewest[k])
      nudged = byte_at(group.presses[k], reel)
      is_free = nudged <= packed.max_nudges
      fewest[k] = if is_free { spun +% u64(stagger) } else { fewest[k] }
      turned[k] = if is_free { spun +% nudged } else { 0 }
      misplaced[k] |= circle.wrap(from +% turned[k]) ^ byte_at(group.after[k], reel)
    }

    if reel < 4 {
      for k in 0..n { first_four[k] |= turned[k] <<% (16 * reel) }
    } else {
      for k in 0..n { last_four[k] |= turned[k] <<% (16 * (reel - 4)) }
    }

    prove every k in 0..n {
      has_moves(
        circles,
        index + 1,
        group.before[k],
        group.drawn[k],
        group.presses[k],
        Symbols { first_four: first_four[k], last_four: last_four[k] },
        Int(fewest[k]),
      )
    } by {
      adds_move(
        circles,
        index,
        group.before[k],
        group.drawn[k],
        group.presses[k],
        Symbols { first_four: old_first[k], last_four: old_last[k] },
        Int(old_fewest[k]),
        turned[k],
        Int(fewest[k]),
      )
    }
  }

  var any_misplaced: u64 = 0
  for k in 0..n { any_misplaced |= misplaced[k] }
  if any_misplaced != 0 { panic("a reel doesn't land on the line that's paid for") }

  edit first_out = @first_four[game..game + n]
  for k in 0..n { first_out[k] = first_four[k] }
  edit last_out = @last_four[game..game + n]
  for k in 0..n { last_out[k] = last_four[k] }
  edit durations = @durations[game..game + n]
  for k in 0..n { durations[k] = game_time(fewest[k], group.presses[k]) }
  prove every k in 0..n {
    are_moves_for(
      stop_counts_of(circles),
      group.before[k],
      group.drawn[k],
      group.presses[k],
      Symbols { first_four: first_four[k], last_four: last_four[k] },
      durations[k],
    )
  } by {
    has_all_moves(
      circles,
      group.before[k],
      group.drawn[k],
      group.presses[k],
      Symbols { first_four: first_four[k], last_four: last_four[k] },
      Int(fewest[k]),
      durations[k],
    )
  }
}

// Returns a game's duration, from the fewest symbols that one more reel would have had to pass.
inline fn game_time(fewest: u64, presses: Presses) -> u32 {
  claim if stagger <= fewest <= move_limit { result == time_taken(Int(fewest) - stagger, presses) }

  longest = u32.wrap(fewest) -% stagger
  nudges = packed.total(packed.nudges_in(presses))
  ramp_time +% longest *% symbol_time +% u32(nudges) *% u32(nudge_time)
}

test "a spin's time grows evenly with its symbols" {
  for symbols in shortest_spin..move_limit {
    expect move_time(symbols) == ramp_time + symbols * symbol_time
  }
}

test "a circle gives exact remainders" (stops: u8) {
  circle = Circle(1 + Int(stops))
  for symbols in 0..2 * move_limit {
    expect Int(circle.wrap(u64(symbols))) == symbols % circle.stops
  }
}
