// Plans thousands of games in a row, as they'll go if no motor misses a step. Each part of a game
// has a list of its own, so that one kind of work can be done for all of them together.
import masks
import ./draws { Draws, gives_holds, gives_nudges }
import ./moves { Group, Moves }
import ./packed { Line, Presses, row_at }
import ./planner { Planner }
import ./prize_lookup { Result }
import ./score { Score }

// The games are numbered from 1 to `size`. Item 0 is how the game before them ended.
pub type Batch {
  pub readonly size: Size,
  loss: Result,
  pub draws: Draws,
  drawn_results: List<Result>,
  presses: List<Presses>,
  pub readonly lines: List<Line>,  // at the end of each game
  pub readonly results: List<Result>,
  pub readonly moves: Moves,
  pub readonly score: Score,
}

// All that one game needs to know about the one before.
pub data Ending { line: Line, offers_holds: Bool }

// Makes an empty batch with room for this many games. It can be drawn and planned over and over.
pub fn Batch.new(planner: Planner, capacity: Size) -> Batch {
  draws = Draws(capacity)
  items = draws.stops.size
  Batch {
    size: 0,
    loss: planner.prizes.loss,
    draws,
    drawn_results: List.filled(items, u8(0)),
    presses: List.filled(items, u64(0)),
    lines: List.filled(items, u64(0)),
    results: List.filled(items, u8(0)),
    moves: Moves(items),
    score: Score(planner.prizes.loss),
  }
}

// Plans this many of the games that were drawn. The first is planned from a guess, until `follow`
// says how the one before it ended.
pub fn Batch.plan(edit self, planner: Planner, size: Size) {
  @size = size
  @score = Score(@loss)

  // Most games have no hold or nudge, so they all start out as they were drawn.
  planner.prizes.find_results(@draws.stops, edit @drawn_results)
  @lines.copy_from(@draws.stops)
  @results.copy_from(@drawn_results)
  @presses.fill(0)

  @make_choices(planner)
  @count_all()
  @plan_all_moves(planner)
}

// Nudges are first chosen as if nothing were held, and then again for the few games with both. That
// keeps most unpredictable branches out of the loops, so that the processor can overlap games.
simd fn Batch.make_choices(edit self, planner: Planner) {
  for first in 1..@size + 1 by 64 {
    nudged = @offered(gives_nudges, first) & @lost(first)
    for_each_game(first, nudged, @size, game => @nudge(planner, game))
  }

  for first in 1..@size by 64 {
    // A game that wins as it's drawn may yet lose, if it has holds of its own.
    lucky = @offered(gives_holds, first)
    may_offer_holds = lucky & (@lost(first) | (lucky <<% 1))
    for_each_game(first, may_offer_holds, @size - 1, game => {
      if @results[game] == @loss { @land(planner, game + 1, planner.choose_holds(@lines[game])) }
    })
  }
}

// These two have a bit for each of 64 games.
inline fn Batch.offered(self, offer: u8, first: Size) -> u64 {
  offers = @draws.offers[first..first + 64]
  masks.bitmask_x64(k => offers[k] & offer != 0)
}

inline fn Batch.lost(self, first: Size) -> u64 { losses(@results[first..first + 64], @loss) }

inline fn losses(results: [Result], loss: Result) -> u64 {
  require results.size == 64

  masks.bitmask_x64(k => results[k] == loss)
}

// Visits the games that have their bits set, in order, up to the last.
inline fn for_each_game(first: Size, bits: u64, last: Int, visit: fn(Size)) {
  var left = bits & (u64.max_value() >> max(first + 63 - last, 0))
  while left != 0 {
    visit(first + left.trailing_zeros())
    left = masks.clear_first_set_bit(left)
  }
}

// Lands a game with these reels held, in place of any holds and nudges that it had.
inline fn Batch.land(edit self, planner: Planner, game: Size, held: Line) {
  line = packed.blend(held, @lines[game - 1], @draws.stops[game])
  @presses[game] = packed.holds_in(held)
  @lines[game] = line
  @results[game] = planner.prizes.result(line)
  if @draws.offers[game] & gives_nudges != 0 and @results[game] == @loss { @nudge(planner, game) }
}

inline fn Batch.nudge(edit self, planner: Planner, game: Size) {
  chosen = planner.nudges.choose(@lines[game], packed.held_mask(@presses[game])) else return
  @presses[game] |= chosen.counts
  @lines[game] = planner.after_nudges(@lines[game], chosen.counts)
  @results[game] = u8(chosen.rank)
}

// This is `count` for every game, but it visits only those that were drawn to win.
simd fn Batch.count_all(edit self) {
  var held_spins: u64 = 0, nudges: u64 = 0
  for presses in @presses[1..@size + 1] {
    held_spins = held_spins +% u64(packed.holds_in(presses) != 0)
    nudges = nudges +% u64(packed.total(packed.nudges_in(presses)))
  }

  @score.add_held_spins(Int(held_spins))
  @score.add_nudges(Int(nudges))
  for first in 1..@size + 1 by 64 {
    wins = ~losses(@drawn_results[first..first + 64], @loss)
    for_each_game(first, wins, @size, game => {
      @score.add_landings(@drawn_results[game], Int(not @is_held(game)))
    })
  }

  @score.add_landings(@loss, @size - @score.held_spins - @score.base_spins())
}

inline fn Batch.count(edit self, game: Size, times: Int) {
  is_held = @is_held(game)
  @score.add_held_spins(times * Int(is_held))
  @score.add_landings(@drawn_results[game], times * Int(not is_held))
  @score.add_nudges(times * packed.total(@nudges(game)))
}

simd fn Batch.plan_all_moves(edit self, planner: Planner) {
  for game in 1..@size + 1 by 8 { @plan_moves<8>(planner, game) }
}

// Plans the moves of n games, from this one on.
inline fn Batch.plan_moves<n>(edit self, planner: Planner, game: Size) {
  @moves.plan(planner.circles, game, Group {
    before: row_at<n>(@lines, game - 1),
    drawn: row_at<n>(@draws.stops, game),
    presses: row_at<n>(@presses, game),
    after: row_at<n>(@lines, game),
  })
}

pub inline fn Batch.ending(self, game: Size) -> Ending {
  is_lost = @results[game] == @loss
  Ending { line: @lines[game], offers_holds: is_lost & (@draws.offers[game] & gives_holds != 0) }
}

inline fn Batch.is_held(self, game: Size) -> Bool { packed.holds_in(@presses[game]) != 0 }

pub inline fn Batch.nudges(self, game: Size) -> Line { packed.nudges_in(@presses[game]) }

// Returns a game's stops before any nudge.
pub fn Batch.landing(self, game: Size) -> Line {
  packed.blend(packed.held_mask(@presses[game]), @lines[game - 1], @draws.stops[game])
}

// Takes how a game really ended, and plans the next ones again, until one ends as it did before.
pub simd fn Batch.follow(edit self, planner: Planner, game: Size, ending: Ending) {
  @lines[game] = ending.line
  @results[game] = @loss
  @draws.offers[game] = gives_holds * u8(ending.offers_holds)

  for next in game + 1..@size + 1 {
    // Without holds, only a game's moves depend on the one before.
    var has_changed = false
    before = @ending(next - 1)
    if @is_held(next) | before.offers_holds {
      planned = @ending(next)
      @count(next, -1)
      @land(planner, next, if before.offers_holds { planner.choose_holds(before.line) } else { 0 })
      @count(next, 1)
      has_changed = @ending(next) != planned
    }

    @plan_moves<1>(planner, next)
    if not has_changed { return }
  }
}

// A slip has voided this game, which ended on this line with some of its nudges not made.
pub fn Batch.void(edit self, planner: Planner, game: Size, line: Line, nudges_left: Line) {
  @prefetch_after(game)
  has_landed = nudges_left != @nudges(game)
  @score.add_landings(@drawn_results[game], -Int(not (@is_held(game) | has_landed)))
  @score.add_nudges(-packed.total(nudges_left))
  @follow(planner, game, Ending { line, offers_holds: false })
}

// The next slip will read lists that are still in the cache of the core that planned them.
inline fn Batch.prefetch_after(self, game: Size) {
  for ahead in [16, 24, 32, 40] {
    @draws.stops.prefetch(game + ahead)
    @presses.prefetch(game + ahead)
    @lines.prefetch(game + ahead)
  }
}

// Drops the games after this one.
pub fn Batch.cut_short(edit self, last: Size) {
  for game in last + 1..=@size { @count(game, -1) }
  @size = last
}
