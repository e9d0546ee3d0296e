// The luck of a batch of games. It's what `game.redraw` would give for each in turn.
import random { Rng }
import ./generators { Generators, Leap, Row, lanes }
import ./packed { Line }
import ./planner { Planner }

// The bits of a game's offers.
pub const gives_nudges: u8 = 1
pub const gives_holds: u8 = 2

// The lists end with this many spare items, so that loops can take whole groups of games.
pub const spare = 64

// The games are numbered from 1.
pub data Draws {
  count: Size,
  stops: List<Line>,
  offers: List<u8>,
  before: Rng,  // the generator that they came from
  after: Rng,   // and how they left it
}

// Returns the leap over the random numbers of some games, unless one has to be drawn again.
pub fn leap_over(planner: Planner, games: Int) -> Leap {
  Leap(games * (planner.stop_counts.size + 2))
}

// Makes room for this many games.
pub fn Draws.new(count: Size) -> Draws {
  items = 1 + count + spare
  rng = random.new(0)
  Draws {
    count,
    stops: List.filled(items, u64(0)),
    offers: List.filled(items, u8(0)),
    before: rng,
    after: rng,
  }
}

pub fn Draws.draw_one_by_one(edit self, planner: Planner, before: Rng) {
  var rng = before
  @stops.fill(0)
  @offers.fill(0)
  for game in 1..=@count {
    for reel, stop_count in planner.stop_counts {
      @stops[game] |= packed.only(reel, u8(rng.below(stop_count)))
    }

    if rng.below(100) < planner.nudge_chance { @offers[game] |= gives_nudges }
    if rng.below(100) < planner.hold_chance { @offers[game] |= gives_holds }
  }

  (@before, @after) = (before, rng)
}

// Each lane draws its share of the games, so they have to be that far apart.
pub simd fn Draws.draw_side_by_side(edit self, planner: Planner, first: Generators) {
  share = @count / lanes
  var source = first, doubts = [u64(0); lanes]
  nudge_chance = u64(planner.nudge_chance)
  hold_chance = u64(planner.hold_chance)
  for game in 1..share + 1 {
    var lines = [u64(0); lanes], offered = [u64(0); lanes]
    for reel, circle in planner.circles {
      shift = 8 * packed.ReelIndex(reel)
      drawn = below(edit source, circle.stops, edit doubts)
      for k in 0..lanes { lines[k] |= drawn[k] <<% shift }
    }

    for_nudges = below(edit source, 100, edit doubts)
    for_holds = below(edit source, 100, edit doubts)
    for k in 0..lanes {
      offered[k] = if for_nudges[k] < nudge_chance { gives_nudges } else { 0 }
      offered[k] |= if for_holds[k] < hold_chance { gives_holds } else { 0 }
    }

    for k in 0..lanes {
      @stops[k * share + game] = lines[k]
      @offers[k * share + game] = u8.wrap(offered[k])
    }
  }

  (@before, @after) = (first.lane(0), source.lane(lanes - 1))
  if doubts.any(doubt => doubt >> 32 != 0) { @draw_one_by_one(planner, @before) }
}

// `Rng.below` takes the whole part of n times a 64-bit fraction, and draws again if the rest is
// tiny. The fraction's top half gives the same answer, unless the product is next to a whole
// number. That comes once in some millions of draws, and sets a bit in the top half of `doubts`.
inline fn below(edit source: Generators, n: u32, edit doubts: Row) -> Row {
  var numbers = source.next()
  for k in 0..lanes {
    product = (numbers[k] >> 32) * u64(n)
    doubts[k] |= (product -% 1) ^ (product +% u64(n))
    numbers[k] = product >> 32
  }

  numbers
}
