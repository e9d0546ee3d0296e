// Plans thousands of games in a row, as they'll go if no motor misses a step. Each part of a game
// has a list of its own, so that one kind of work can be done for all of them together.
part proofs/batch

import masks
import ./draws { Draws, gives_holds, gives_nudges }
import ./moves { Group, Moves, are_moves_for }
import ./packed { Line, Presses, row_at, byte, holds_at_most, max_reels, unpacked, hold_count }
import ./planner { Planner }
import ./prize_lookup { Result, is_result }
import ./rules { Ending, Play, Rules }
import ./score { Score }

// The games are numbered from 1 to `size`. Item 0 is how the game before them ended.
pub type Batch {
  pub readonly size: Size,
  pub readonly loss: Result,
  pub draws: Draws,
  drawn_results: List<Result>,
  presses: List<Presses>,
  pub readonly lines: List<Line>,  // at the end of each game
  pub readonly results: List<Result>,
  pub readonly moves: Moves,
  pub readonly score: Score,
}

// A game, gathered from the lists.
pub spec fn Batch.play(self, game: Int) -> Play {
  Play {
    drawn: @draws.stops.get(game) else 0,
    gives_nudges: (@draws.offers.get(game) else 0) & gives_nudges != 0,
    presses: @presses.get(game) else 0,
    line: @lines.get(game) else 0,
    outcome: @results.get(game) else 0,
  }
}

// Only a game that's lost offers holds, and only if they were drawn for it.
pub spec fn Batch.end_of(self, game: Int) -> Ending {
  is_lucky = (@draws.offers.get(game) else 0) & gives_holds != 0
  Ending { line: @play(game).line, offers_holds: is_lucky and @play(game).outcome == @loss }
}

pub spec fn Batch.keeps_rules(self, rules: Rules, game: Int) -> Bool {
  rules.allow(@end_of(game - 1), @play(game))
}

pub spec fn Batch.has_moves_from(self, rules: Rules, game: Int, from: Line) -> Bool {
  (symbols, duration) = @moves.at(game)
  Play { drawn, presses, .. } = @play(game)
  are_moves_for(rules.sieve.stop_counts, from, drawn, presses, symbols, duration)
}

pub spec fn Batch.has_moves(self, rules: Rules, game: Int) -> Bool {
  @has_moves_from(rules, game, @play(game - 1).line)
}

// Whether the games from this one on keep the rules, and have the moves that play them.
pub spec fn Batch.is_planned(self, rules: Rules, first: Int) -> Bool {
  @loss == rules.sieve.rule_count
    and every game in first..@size + 1 { @keeps_rules(rules, game) and @has_moves(rules, game) }
}

// Whether the reels that a game holds are, on this line, where the game before left them.
pub spec fn Batch.may_start_from(self, rules: Rules, game: Int, from: Line) -> Bool {
  every reel in 0..rules.sieve.stop_counts.size {
    if packed.is_held(@play(game).presses, reel) {
      byte(from, reel) == byte(@play(game - 1).line, reel)
    }
  }
}

// Like `is_planned`, but the first game starts from this line, where a void spin may have ended.
pub spec fn Batch.is_planned_from(self, rules: Rules, first: Int, from: Line) -> Bool {
  @is_planned(rules, first + 1)
    and if first > @size {
      from == @play(@size).line
    } else {
      @keeps_rules(rules, first)
        and @may_start_from(rules, first, from)
        and @has_moves_from(rules, first, from)
    }
}

// Whether each game has the same luck, holds, landing, nudges and prize in both. Only its moves may
// differ.
pub spec fn Batch.has_games_of(self, other: Batch) -> Bool {
  identical(self, Batch { ..other, moves: @moves })
}

// Makes an empty batch with room for this many games. It can be drawn and planned over and over.
pub fn Batch.new(planner: Planner, capacity: Size) -> Batch {
  draws = Draws(capacity)
  items = draws.stops.size
  Batch {
    size: 0,
    loss: planner.prizes.loss,
    draws,
    drawn_results: List.filled(items, u8(0)),
    presses: List.filled(items, u64(0)),
    lines: List.filled(items, u64(0)),
    results: List.filled(items, u8(0)),
    moves: Moves(items),
    score: Score(planner.prizes.loss),
  }
}

// Plans this many of the games that were drawn. The first is planned from a guess, until `follow`
// says how the one before it ended.
pub fn Batch.plan(edit self, planner: Planner, size: Size) {
  require size <= @draws.count < @draws.stops.size
  proved require @draws.are_for(planner.rules, @draws.count)
  claim @size == size and @is_planned(planner.rules, 1) and identical(@draws, old @draws)

  @size = size
  @loss = planner.prizes.loss
  @score = Score(@loss)

  // Most games have no hold or nudge, so they all start out as they were drawn.
  planner.prizes.find_results(@draws.stops, edit @drawn_results)
  @lines.copy_from(@draws.stops)
  @results.copy_from(@drawn_results)
  @presses.fill(0)
  prove every game in 1..size + 1 { @keeps_rules(planner.rules, game) } by {
    prove is_result(planner.rules.sieve, @play(game).line, @play(game).outcome)
    landing_is_allowed(planner.rules, @end_of(game - 1), @play(game), 0)
  }

  @make_choices(planner)
  @count_all()
  @plan_all_moves(planner)
}

// Nudges are first chosen as if nothing were held, and then again for the few games with both. That
// keeps most unpredictable branches out of the loops, so that the processor can overlap games.
simd fn Batch.make_choices(edit self, planner: Planner) {
  proved require @all_keep_rules(planner.rules), @has_no_presses(1)
  claim @all_keep_rules(planner.rules) and @has_draws_of(old self)

  @choose_nudges(planner)
  @choose_holds(planner)
}

inline fn Batch.choose_nudges(edit self, planner: Planner) {
  proved require @all_keep_rules(planner.rules), @has_no_presses(1)
  claim @all_keep_rules(planner.rules) and @has_draws_of(old self) and @has_no_holds(1)

  for first in 1..@size + 1 by 64 {
    invariant @has_no_holds(1) and @has_no_presses(first)

    var left = up_to(@size, first, @offered(gives_nudges, first) & @lost(first))
    while left != 0 {
      invariant @all_keep_rules(planner.rules) and @has_draws_of(old self)
      invariant @has_no_holds(1) and @has_no_presses(first + 64)
      invariant every k in 0..64 {
        if has_bit(left, k) { @may_nudge(first + k) }
      }

      @nudge(planner, first + left.trailing_zeros())
      left = masks.clear_first_set_bit(left)
    }
  }
}

inline fn Batch.choose_holds(edit self, planner: Planner) {
  proved require @all_keep_rules(planner.rules), @has_no_holds(1)
  claim @all_keep_rules(planner.rules) and @has_draws_of(old self)

  for first in 1..@size by 64 {
    invariant @all_keep_rules(planner.rules)
      and @has_draws_of(old self)
      and @has_no_holds(first + 1)

    // A game that wins as it's drawn may yet lose, if it has holds of its own.
    lucky = @offered(gives_holds, first)
    var left = up_to(@size - 1, first, lucky & (@lost(first) | (lucky <<% 1)))
    spec var next = first
    while left != 0 {
      invariant @all_keep_rules(planner.rules) and @has_draws_of(old self)
      invariant next <= first + 64 and @has_no_holds(next + 1)
      invariant every k in 0..64 {
        if has_bit(left, k) {
          next <= first + k < @size and @is_offered(gives_holds, first + k)
        }
      }

      game = first + left.trailing_zeros()
      if @results[game] == @loss { @land(planner, game + 1, planner.choose_holds(@lines[game])) }
      left = masks.clear_first_set_bit(left)
      spec next = game + 1
    }
  }
}

// These two have a bit for each of 64 games.
inline fn Batch.offered(self, offer: u8, first: Size) -> u64 {
  claim every k in 0..64 { has_bit(result, k) == @is_offered(offer, first + k) }

  offers = @draws.offers[first..first + 64]
  masks.bitmask_x64(k => offers[k] & offer != 0)
}

inline fn Batch.lost(self, first: Size) -> u64 {
  claim every k in 0..64 { has_bit(result, k) == (@play(first + k).outcome == @loss) }

  losses(@results[first..first + 64], @loss)
}

inline fn losses(results: [Result], loss: Result) -> u64 {
  require results.size == 64

  masks.bitmask_x64(k => results[k] == loss)
}

// Clears the bits of any games after the last.
inline fn up_to(last: Int, first: Size, bits: u64) -> u64 {
  claim every k in 0..64 {
    has_bit(result, k) == (has_bit(bits, k) and first + k <= last)
  }

  bits & (u64.max_value() >> max(first + 63 - last, 0))
}

// Lands a game with these reels held, in place of any holds and nudges that it had.
inline fn Batch.land(edit self, planner: Planner, game: Size, held: Line) {
  proved require 1 <= game <= @size,
    @loss == planner.rules.sieve.rule_count,
    planner.rules.is_line(@play(game).drawn)
  proved require may_hold(planner.rules, @end_of(game - 1), held)
  claim @keeps_rules(planner.rules, game) and @differs_only_in(old self, game)

  line = packed.blend(held, @lines[game - 1], @draws.stops[game])
  @presses[game] = packed.holds_in(held)
  @lines[game] = line
  @results[game] = planner.prizes.result(line)
  proof landing_is_allowed(planner.rules, @end_of(game - 1), @play(game), held)
  if @draws.offers[game] & gives_nudges != 0 and @results[game] == @loss { @nudge(planner, game) }
}

inline fn Batch.nudge(edit self, planner: Planner, game: Size) {
  proved require @loss == planner.rules.sieve.rule_count,
    @keeps_rules(planner.rules, game),
    @may_nudge(game)
  claim @keeps_rules(planner.rules, game) and @differs_only_in(old self, game)
  claim @play(game).has_holds() == (old self).play(game).has_holds()

  spec landed = @play(game)
  prove planner.rules.sieve.is_line(unpacked(landed.line, planner.stop_counts.size))
  chosen = planner.nudges.choose(@lines[game], packed.held_mask(@presses[game])) else return
  @presses[game] |= chosen.counts
  @lines[game] = planner.after_nudges(@lines[game], chosen.counts)
  @results[game] = u8(chosen.rank)
  proof nudges_are_allowed(planner, @end_of(game - 1), landed, @play(game), chosen.counts)
}

// This is `count` for every game, but it visits only those that were drawn to win.
simd fn Batch.count_all(edit self) {
  claim identical(self, Batch { ..old self, score: @score })

  var held_spins: u64 = 0, nudges: u64 = 0
  for presses in @presses[1..@size + 1] {
    held_spins = held_spins +% u64(packed.holds_in(presses) != 0)
    nudges = nudges +% u64(packed.total(packed.nudges_in(presses)))
  }

  @score.add_held_spins(Int(held_spins))
  @score.add_nudges(Int(nudges))
  for first in 1..@size + 1 by 64 {
    var wins = up_to(@size, first, ~losses(@drawn_results[first..first + 64], @loss))
    while wins != 0 {
      game = first + wins.trailing_zeros()
      @score.add_landings(@drawn_results[game], Int(not @is_held(game)))
      wins = masks.clear_first_set_bit(wins)
    }
  }

  @score.add_landings(@loss, @size - @score.held_spins - @score.base_spins())
}

inline fn Batch.count(edit self, game: Size, times: Int) {
  claim identical(self, Batch { ..old self, score: @score })

  is_held = @is_held(game)
  @score.add_held_spins(times * Int(is_held))
  @score.add_landings(@drawn_results[game], times * Int(not is_held))
  @score.add_nudges(times * packed.total(@nudges(game)))
}

simd fn Batch.plan_all_moves(edit self, planner: Planner) {
  claim identical(self, Batch { ..old self, moves: @moves })
  claim every game in 1..@size + 1 { @has_moves(planner.rules, game) }

  for game in 1..@size + 1 by 8 { @plan_moves(planner, game, row_at<8>(@lines, game - 1)) }
}

// Plans the moves of n games from this one on, which start from these lines.
inline fn Batch.plan_moves<n>(edit self, planner: Planner, game: Size, before: [Line; n]) {
  claim identical(self, Batch { ..old self, moves: @moves })
  claim every each in game..game + n { @has_moves_from(planner.rules, each, before[each - game]) }
  claim every other: Int {
    game <= other < game + n or @moves.at(other) == (old @moves).at(other)
  }

  @moves.plan(planner.circles, game, Group {
    before,
    drawn: row_at<n>(@draws.stops, game),
    presses: row_at<n>(@presses, game),
    after: row_at<n>(@lines, game),
  })
}

pub inline fn Batch.ending(self, game: Size) -> Ending {
  claim result == @end_of(game)

  is_lost = @results[game] == @loss
  Ending { line: @lines[game], offers_holds: is_lost & (@draws.offers[game] & gives_holds != 0) }
}

inline fn Batch.is_held(self, game: Size) -> Bool { packed.holds_in(@presses[game]) != 0 }

pub inline fn Batch.nudges(self, game: Size) -> Line { packed.nudges_in(@presses[game]) }

// Returns the reels that a game holds.
pub fn Batch.holds(self, game: Size) -> List<Int> {
  claim every reel in 0..max_reels {
    result.has(reel) == packed.is_held(@play(game).presses, reel)
  }

  held = packed.holds_in(@presses[game])
  var reels = List<Int>()
  for reel in 0..max_reels {
    if packed.byte_at(held, reel) != 0 { reels.push(reel) }
  }

  reels
}

// Returns a game's stops before any nudge.
pub fn Batch.landing(self, game: Size) -> Line {
  claim result == @play(game).landing(@play(game - 1).line)

  packed.blend(packed.held_mask(@presses[game]), @lines[game - 1], @draws.stops[game])
}

// Whether the two have as many games, with the same stops and offers drawn for each.
pub spec fn Batch.has_luck_of(self, other: Batch) -> Bool {
  @size == other.size
    and @draws.stops == other.draws.stops
    and every game in 1..@size + 1 { @draws.offers.get(game) == other.draws.offers.get(game) }
}

// Takes how the game before the batch really ended, and plans the first ones again, until one ends
// as it did before.
pub simd fn Batch.follow(edit self, planner: Planner, ending: Ending) {
  proved require @is_planned(planner.rules, 1), planner.rules.is_line(ending.line)
  claim @is_planned(planner.rules, 1) and @end_of(0) == ending and @has_luck_of(old self)

  @lines[0] = ending.line
  @results[0] = @loss
  @draws.offers[0] = gives_holds * u8(ending.offers_holds)

  for next in 1..@size + 1 {
    invariant @loss == planner.rules.sieve.rule_count
      and @end_of(0) == ending
      and @has_luck_of(old self)
    invariant every done in 1..next {
      @keeps_rules(planner.rules, done) and @has_moves(planner.rules, done)
    }

    invariant every later in next..@size + 1 { @play(later) == (old self).play(later) }
    invariant @is_planned(planner.rules, next + 1) and planner.rules.is_line(@play(next - 1).line)
    invariant if next <= @size {
      planner.rules.allow((old self).end_of(next - 1), @play(next))
    }

    // Without holds, only a game's moves depend on the one before.
    var has_changed = false
    before = @ending(next - 1)
    if @is_held(next) | before.offers_holds {
      planned = @ending(next)
      @count(next, -1)
      @land(planner, next, if before.offers_holds { planner.choose_holds(before.line) } else { 0 })
      @count(next, 1)
      has_changed = @ending(next) != planned
    }

    @plan_moves<1>(planner, next, [before.line])
    if not has_changed { return }
  }
}

// A slip has voided this game, and left the reels on this line. Plans the moves of its next try.
pub simd fn Batch.restart(edit self, planner: Planner, game: Size, from: Line) {
  proved require game <= @size, @is_planned(planner.rules, game + 1)
  proved require @keeps_rules(planner.rules, game), @may_start_from(planner.rules, game, from)
  claim @is_planned_from(planner.rules, game, from) and @has_games_of(old self)

  @prefetch_after(game)
  @plan_moves<1>(planner, game, [from])
}

// The next slip will read lists that are still in the cache of the core that planned them.
inline fn Batch.prefetch_after(self, game: Size) {
  for ahead in [16, 24, 32, 40] {
    @draws.stops.prefetch(game + ahead)
    @presses.prefetch(game + ahead)
    @lines.prefetch(game + ahead)
  }
}

// Drops the games after this one.
pub fn Batch.cut_short(edit self, last: Size) {
  claim identical(self, Batch { ..old self, size: last, score: @score })

  for game in last + 1..=@size { @count(game, -1) }
  @size = last
}
