// The luck of a batch of games. It's what `Game.redraw` would give for each in turn.
import random { Rng }
import ./generators { Generators, Leap, Row, lanes }
import ./packed { Line, byte, max_reels }
import ./planner { Planner }
import ./rules { Rules }

// The bits of a game's offers.
pub const gives_nudges: u8 = 1
pub const gives_holds: u8 = 2

// The lists end with this many spare items, so that loops can take whole groups of games.
pub const spare = 64

// The games are numbered from 1.
pub data Draws {
  count: Size,
  stops: List<Line>,
  offers: List<u8>,
  before: Rng,  // the generator that they came from
  after: Rng,   // and how they left it
}

// Whether the first games' stops are all on their reels.
pub spec fn Draws.are_for(self, rules: Rules, games: Int) -> Bool {
  every game in 1..games + 1 { rules.is_line(@stops.get(game) else 0) }
}

// The same for the first reels of a line, whose other bytes are yet to be filled in.
spec fn has_stops(stop_counts: [Int], line: Line, reels: Int) -> Bool {
  reels <= min(stop_counts.size, max_reels) and every reel in 0..max_reels {
    byte(line, reel) < if reel < reels { stop_counts[reel] } else { 1 }
  }
}

// Returns the leap over the random numbers of some games, unless one has to be drawn again.
pub fn leap_over(planner: Planner, games: Int) -> Leap {
  Leap(games * (planner.stop_counts.size + 2))
}

// Makes room for this many games.
pub fn Draws.new(count: Size) -> Draws {
  items = 1 + count + spare
  rng = random.new(0)
  Draws {
    count,
    stops: List.filled(items, u64(0)),
    offers: List.filled(items, u8(0)),
    before: rng,
    after: rng,
  }
}

pub fn Draws.draw_one_by_one(edit self, planner: Planner, before: Rng) {
  claim @count == old @count and @are_for(planner.rules, @count)

  var rng = before
  @offers.fill(0)
  for game in 1..=@count {
    var line: Line = 0
    for reel, stop_count in planner.stop_counts {
      invariant has_stops(planner.stop_counts, line, reel)

      line = packed.with_byte(line, reel, u8(rng.below(stop_count)))
    }

    @stops[game] = line
    if rng.below(100) < planner.nudge_chance { @offers[game] |= gives_nudges }
    if rng.below(100) < planner.hold_chance { @offers[game] |= gives_holds }
  }

  (@before, @after) = (before, rng)
}

// Each lane draws its share of the games, so they have to be that far apart.
pub simd fn Draws.draw_side_by_side(edit self, planner: Planner, first: Generators) {
  require @count % lanes == 0
  claim @count == old @count and @are_for(planner.rules, @count)

  share = @count / lanes
  var source = first, doubts = [u64(0); lanes]
  nudge_chance = u64(planner.nudge_chance)
  hold_chance = u64(planner.hold_chance)
  for game in 1..share + 1 {
    invariant every k in 0..lanes {
      every done in k * share + 1..k * share + game {
        planner.rules.is_line(@stops.get(done) else 0)
      }
    }

    var lines = [u64(0); lanes], offered = [u64(0); lanes]
    for reel, circle in planner.circles {
      invariant every k in 0..lanes { has_stops(planner.stop_counts, lines[k], reel) }

      spec before = lines
      shift = 8 * packed.ReelIndex(reel)
      drawn = below(edit source, circle.stops, edit doubts)
      for k in 0..lanes { lines[k] |= drawn[k] <<% shift }
      prove every k in 0..lanes {
        drawn[k] < circle.stops and lines[k] == packed.with_byte(before[k], reel, u8(drawn[k]))
      }
    }

    for_nudges = below(edit source, 100, edit doubts)
    for_holds = below(edit source, 100, edit doubts)
    for k in 0..lanes {
      offered[k] = if for_nudges[k] < nudge_chance { gives_nudges } else { 0 }
      offered[k] |= if for_holds[k] < hold_chance { gives_holds } else { 0 }
    }

    for k in 0..lanes {
      invariant every j in 0..lanes {
        every done in j * share + 1..j * share + game + Int(j < k) {
          planner.rules.is_line(@stops.get(done) else 0)
        }
      }

      @stops[k * share + game] = lines[k]
      @offers[k * share + game] = u8.wrap(offered[k])
    }
  }

  (@before, @after) = (first.lane(0), source.lane(lanes - 1))
  if doubts.any(doubt => doubt >> 32 != 0) { @draw_one_by_one(planner, @before) }
}

// `Rng.below` takes the whole part of n times a 64-bit fraction, and draws again if the rest is
// tiny. The fraction's top half gives the same answer, unless the product is next to a whole
// number. That comes once in some millions of draws, and sets a bit in the top half of `doubts`.
inline fn below(edit source: Generators, n: u32, edit doubts: Row) -> Row {
  claim every k in 0..lanes { result[k] < max(n, 1) }

  var numbers = source.next()
  for k in 0..lanes {
    product = (numbers[k] >> 32) * u64(n)
    doubts[k] |= (product -% 1) ^ (product +% u64(n))
    numbers[k] = product >> 32
  }

  numbers
}
