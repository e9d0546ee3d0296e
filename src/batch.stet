// Plans thousands of games in a row, as they'll go if no motor misses a step. Each part of a game
// has a list of its own, so that one kind of work can be done for all of them together.
import masks
import ./draws { Draws, gives_holds, gives_nudges }
import ./moves { Group, Moves, row_at }
import ./packed { Line }
import ./planner { Planner }
import ./prize_lookup { Result }
import ./score { Score }

// The games are numbered from 1 to `size`. Item 0 is how the game before them ended.
pub type Batch {
  pub readonly size: Size,
  loss: Result,
  pub readonly draws: Draws,
  drawn_results: List<Result>,
  held: List<Line>,
  pub readonly nudges: List<Line>,
  pub readonly lines: List<Line>,  // at the end of each game
  pub readonly results: List<Result>,
  pub readonly moves: Moves,
  pub readonly score: Score,
}

// All that one game needs to know about the one before.
pub data Ending { line: Line, offers_holds: Bool }

// The first game is planned from a guess, until `follow` says how the one before it ended.
pub fn Batch.new(planner: Planner, size: Size, take draws: Draws) -> Batch {
  items = draws.stops.size
  lines = copy draws.stops
  var batch = Batch {
    size,
    loss: planner.prizes.loss,
    draws,
    drawn_results: List.filled(items, u8(0)),
    held: List.filled(items, u64(0)),
    nudges: List.filled(items, u64(0)),
    lines,
    results: List.filled(items, u8(0)),
    moves: Moves(items),
    score: Score(planner.prizes.loss),
  }

  batch.land_as_drawn(planner)
  batch.decide_lucky_games(planner)
  batch.plan_all_moves(planner)
  batch
}

// Most games have no hold or nudge, so this is all that they need.
fn Batch.land_as_drawn(edit self, planner: Planner) {
  for game in 1..=@size {
    @drawn_results[game] = planner.prizes.result(@draws.stops[game])
    @score.add_landings(@drawn_results[game], 1)
  }

  @results.copy_from(@drawn_results)
}

simd fn Batch.decide_lucky_games(edit self, planner: Planner) {
  for first in 1..@size + 1 by 64 {
    offers = @draws.offers[first - 1..first + 64]
    var lucky =
      masks.bitmask_x64(k => ((offers[k] & gives_holds) | (offers[k + 1] & gives_nudges)) != 0)
    while lucky != 0 and first + lucky.trailing_zeros() <= @size {
      @decide(planner, first + lucky.trailing_zeros())
      lucky = masks.clear_first_set_bit(lucky)
    }
  }
}

// Works out a game's holds, nudges and result, in place of any that it had.
inline fn Batch.decide(edit self, planner: Planner, game: Int) {
  before = @ending(game - 1)
  held = if before.offers_holds { planner.choose_holds(before.line) } else { 0 }
  var line = packed.blend(held, before.line, @draws.stops[game]), nudges: Line = 0
  var outcome = if held == 0 { @drawn_results[game] } else { planner.prizes.result(line) }
  if (@draws.offers[game] & gives_nudges != 0) & (outcome == @loss)
      and planner.nudges.choose(line, held) is some(chosen) {
    nudges = chosen.counts
    line = planner.after_nudges(line, nudges)
    outcome = u8(chosen.rank)
  }

  @count(game, -1)
  @held[game] = held
  @nudges[game] = nudges
  @lines[game] = line
  @results[game] = outcome
  @count(game, 1)
}

inline fn Batch.count(edit self, game: Int, times: Int) {
  is_held = @held[game] != 0
  @score.add_held_spins(times * Int(is_held))
  @score.add_landings(@drawn_results[game], times * Int(not is_held))
  @score.add_nudges(times * packed.total(@nudges[game]))
}

simd fn Batch.plan_all_moves(edit self, planner: Planner) {
  for game in 1..@size + 1 by 8 { @plan_moves<8>(planner, game) }
}

// Plans the moves of n games, from this one on.
inline fn Batch.plan_moves<n>(edit self, planner: Planner, game: Size) {
  @moves.plan(planner.circles, game, Group {
    before: row_at<n>(@lines, game - 1),
    drawn: row_at<n>(@draws.stops, game),
    held: row_at<n>(@held, game),
    nudges: row_at<n>(@nudges, game),
    after: row_at<n>(@lines, game),
  })
}

pub inline fn Batch.ending(self, game: Int) -> Ending {
  is_lost = @results[game] == @loss
  Ending { line: @lines[game], offers_holds: is_lost & (@draws.offers[game] & gives_holds != 0) }
}

// Returns a game's stops before any nudge.
pub fn Batch.landing(self, game: Int) -> Line {
  packed.blend(@held[game], @lines[game - 1], @draws.stops[game])
}

// Takes how a game really ended, and plans the next ones again, until one ends as it did before.
pub simd fn Batch.follow(edit self, planner: Planner, game: Int, ending: Ending) {
  @lines[game] = ending.line
  @results[game] = @loss
  @draws.offers[game] = gives_holds * u8(ending.offers_holds)

  for next in game + 1..@size + 1 {
    // Without holds, only a game's moves depend on the one before.
    var has_changed = false
    if (@held[next] != 0) | @ending(next - 1).offers_holds {
      planned = @ending(next)
      @decide(planner, next)
      has_changed = @ending(next) != planned
    }

    @plan_moves<1>(planner, next)
    if not has_changed { return }
  }
}

// A slip has voided this game, which ended on this line with some of its nudges not made.
pub fn Batch.void(edit self, planner: Planner, game: Int, line: Line, nudges_left: Line) {
  has_landed = nudges_left != @nudges[game]
  @score.add_landings(@drawn_results[game], -Int((@held[game] == 0) & (not has_landed)))
  @score.add_nudges(-packed.total(nudges_left))
  @follow(planner, game, Ending { line, offers_holds: false })
}

// Drops the games after this one.
pub fn Batch.cut_short(edit self, last: Size) {
  for game in last + 1..=@size { @count(game, -1) }
  @size = last
}
