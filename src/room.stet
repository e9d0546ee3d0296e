// The symbols that each reel can still turn before its motor misses a step.
//
// Up to 15 bits of each count are packed like a game's Symbols, under a top bit that's set. So two
// subtractions count down all the reels, and one that runs out shows by borrowing its top bit.
import ./machine { Count }
import ./moves { Symbols }
import ./packed { ReelIndex, max_reels }

const top_bits: u64 = 0x8000_8000_8000_8000
pub const most_packed = 0x7fff

pub type Room {
  pub near: Symbols = Symbols { first_four: top_bits, last_four: top_bits },
  pub readonly rest: [Count; max_reels] = [0; max_reels],
}

// Whether no packed count has run out.
pub spec fn has_top_bits(near: Symbols) -> Bool {
  every reel in 0..max_reels { near.count(reel) > most_packed }
}

// A reel's room. This still counts down rightly once the packed part has run out.
pub spec fn Room.left(self, reel: Int) -> Int {
  (@rest.get(reel) else 0) + @near.count(reel) - (most_packed + 1)
}

pub fn Room.new() -> Room {
  claim has_top_bits(result.near)

  Room {}
}

pub inline fn Room.of(self, reel: ReelIndex) -> Int {
  claim if @near.count(reel) > most_packed { result == @left(reel) }

  @rest[reel] + (@near.of(reel) & most_packed)
}

pub inline fn Room.set(edit self, reel: ReelIndex, symbols: Int) {
  require symbols >= 0
  claim @left(reel) == symbols and @near.count(reel) > most_packed
  claim every other in 0..max_reels {
    other == reel
      or (@rest[other] == (old @rest)[other] and @near.count(other) == (old @near).count(other))
  }

  part = min(symbols, most_packed)
  @rest[reel] = symbols - part
  @near = @near.with_count(reel, u16(most_packed + 1 + part))
}

// Takes a game's moves from the packed counts. None borrows from the next, as moves are so short.
pub inline fn count_down(near: Symbols, moves: Symbols) -> Symbols {
  claim if every reel in 0..max_reels { moves.count(reel) <= near.count(reel) } {
    every reel in 0..max_reels { result.count(reel) == near.count(reel) - moves.count(reel) }
  }

  Symbols {
    first_four: near.first_four -% moves.first_four,
    last_four: near.last_four -% moves.last_four,
  }
}

pub inline fn has_run_out(near: Symbols) -> Bool {
  claim result != has_top_bits(near)

  top_bits & ~(near.first_four & near.last_four) != 0
}

// Returns the reel whose packed count has run out, if there's just one.
pub inline fn only_one_out(near: Symbols) -> ReelIndex? {
  claim if result is some(one) {
    every reel in 0..max_reels { (near.count(reel) > most_packed) == (reel != one) }
  }

  out = ((top_bits & ~near.first_four) >> 15) | ((top_bits & ~near.last_four) >> 11)
  if not out.is_power_of_two() { return none }
  out.trailing_zeros() / 16 + (out.trailing_zeros() & 4)
}

test "a reel runs out just when a move is longer than its room" {
  reel = each(0..max_reels)
  symbols = each(0, 99, 100, most_packed, 1 << 60)
  var room = Room()
  room.set(reel, symbols)
  room.near = count_down(room.near, Symbols { first_four: 0, last_four: 0 }.with_count(reel, 100))
  expect has_run_out(room.near) == (symbols < 100)
  if symbols < 100 {
    expect only_one_out(room.near) == reel
  } else {
    expect room.of(reel) == symbols - 100
  }
}
