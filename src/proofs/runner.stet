// What holds between and during a batch's games, and why the motors end up where the plan has them.
part of runner

import ../prize_lookup

spec fn Runner.has_slipped(self, before: Runner, batch: Batch, planned: Batch, game: Int) -> Bool {
  @is_before(batch, game)
    and @has_design_of(before)
    and @has_voided(before, planned, game)
    and batch.has_games_of(planned)
}

spec fn Runner.has_only_turned(self, before: Runner) -> Bool {
  @is_wired()
    and @has_design_of(before)
    and @line == before.line
    and @cabinet.phase == before.cabinet.phase
    and identical(@cabinet.hopper, before.cabinet.hopper)
    and @cabinet.tokens_won == before.cabinet.tokens_won
}

spec fn Runner.has_other_shafts_of(self, before: Runner, reel: Int) -> Bool {
  @cabinet.reels.size == before.cabinet.reels.size and every other in 0..@cabinet.reels.size {
    other == reel or identical(@shaft(other), before.shaft(other))
  }
}

// One reel's part in a game.
spec data Part { spun: Int, landing: Int, nudges: Int }

spec fn part_of(batch: Batch, reel: Int, game: Int) -> Part {
  play = batch.play(game)
  nudges = byte(play.nudges(), reel)
  Part {
    spun: symbols_of(batch, reel, game) - nudges,
    landing: byte(play.landing(batch.play(game - 1).line), reel),
    nudges,
  }
}

// Whether a reel has made its spin and all but some of its nudges, and is on this stop.
spec fn has_moved(now: Shaft, was: Shaft, part: Part, nudges_left: Int, stop: Int) -> Bool {
  made = part.nudges - nudges_left
  part.spun >= 0
    and 0 <= made <= part.nudges
    and identical(now, Shaft { ..was, room: was.room - part.spun - made })
    and now.lands_on(stop, 0)
    and stop == (part.landing + made) % was.reel.driver.stop_count
}

// The same, or else its motor is about to miss a step of this move.
spec fn is_on_its_way(
  now: Shaft,
  was: Shaft,
  part: Part,
  nudges_left: Int,
  stop: Int,
  slipping: Int,
) -> Bool {
  opaque

  claim if result { stop < now.reel.driver.stop_count }

  stop < now.reel.driver.stop_count
    and if slipping == 0 {
      has_moved(now, was, part, nudges_left, stop)
    } else {
      part.spun + part.nudges > 0
        and slipping > now.reel.sure_symbols()
        and now.reel.motor.missed_steps == was.reel.motor.missed_steps
    }
}

// The same, or else its motor has missed that step.
spec fn is_at_rest(now: Shaft, was: Shaft, part: Part, nudges_left: Int, stop: Int) -> Bool {
  opaque

  has_moved(now, was, part, nudges_left, stop)
    or (part.spun + part.nudges > 0
      and has_missed(now.reel, was.reel)
      and now.owed() == 0
      and stop == now.reel.driver.stop())
}

spec fn Runner.is_reel_partway(
  self,
  before: Runner,
  batch: Batch,
  game: Int,
  reel: Int,
  attempt: Attempt,
) -> Bool {
  0 <= reel < min(min(@cabinet.reels.size, before.cabinet.reels.size), max_reels)
    and is_on_its_way(
      @shaft(reel),
      before.shaft(reel),
      part_of(batch, reel, game),
      byte(attempt.nudges_left, reel),
      byte(attempt.line, reel),
      attempt.slipping[reel],
    )
}

spec fn Attempt.knows_of_slip(self, reels: Int) -> Bool {
  @has_slip == any reel in 0..min(reels, max_reels) { @slipping[reel] != 0 }
}

spec fn Runner.is_partway(self, before: Runner, batch: Batch, game: Int, attempt: Attempt) -> Bool {
  reels = @cabinet.reels.size
  @has_only_turned(before)
    and @cabinet.phase is :ready
    and attempt.knows_of_slip(reels)
    and (every reel in reels..max_reels { byte(attempt.nudges_left, reel) == 0 })
    and every reel in 0..reels { @is_reel_partway(before, batch, game, reel, attempt) }
}

spec fn Runner.has_ended(
  self,
  before: Runner,
  batch: Batch,
  game: Int,
  reel: Int,
  line: Line,
  nudges_left: Line,
) -> Bool {
  0 <= reel < min(@cabinet.reels.size, before.cabinet.reels.size)
    and is_at_rest(
      @shaft(reel),
      before.shaft(reel),
      part_of(batch, reel, game),
      byte(nudges_left, reel),
      byte(line, reel),
    )
}

spec fn Runner.has_all_ended(
  self,
  before: Runner,
  batch: Batch,
  game: Int,
  line: Line,
  nudges_left: Line,
) -> Bool {
  @is_wired()
    and @has_design_of(before)
    and is_one_void_spin(before.cabinet, @cabinet)
    and (any index, reel in @cabinet.reels { has_missed(reel, before.cabinet.reels[index]) })
    and every reel in 0..@cabinet.reels.size {
      @has_ended(before, batch, game, reel, line, nudges_left)
    }
}

// So no packed count borrows from the next.
proof fn moves_are_short(runner: Runner, batch: Batch, game: Int) {
  require batch.has_moves(runner.planner.rules, game)
    or batch.has_moves_from(runner.planner.rules, game, runner.line)
  claim every reel in 0..max_reels { symbols_of(batch, reel, game) <= room.most_packed }
}

proof fn result_is_true(runner: Runner, batch: Batch, game: Int) {
  require runner.is_wired(), batch.keeps_rules(runner.planner.rules, game)
  claim runner.has_true_result(batch, game)
  claim runner.planner.tokens[batch.play(game).outcome]
    == runner.cabinet.table.tokens_for(batch.play(game).outcome)

  play = batch.play(game)
  stops = unpacked(play.line, runner.cabinet.reels.size)
  prove prize_lookup.is_result(runner.cabinet.table.sieve, play.line, play.outcome)
  paytable.masks_match_names(runner.cabinet.table, stops)
}

// What the rules and the moves say of one reel.
proof fn part_is_fair(rules: Rules, batch: Batch, game: Int, start: Line, reel: ReelIndex) {
  spec play = batch.play(game)
  spec part = part_of(batch, reel, game)
  spec from = byte(start, reel)

  require reel < rules.sieve.stop_counts.size, from < rules.sieve.stop_counts[reel]
  require batch.keeps_rules(rules, game)
  require batch.may_start_from(rules, game, start), batch.has_moves_from(rules, game, start)

  claim part.spun >= 0 and (from + part.spun) % rules.sieve.stop_counts[reel] == part.landing
  claim (part.landing + part.nudges) % rules.sieve.stop_counts[reel] == byte(play.line, reel)
  claim if is_held(play.presses, reel) {
    part.spun == 0 and part.nudges == 0
  } else {
    part.landing == byte(play.drawn, reel)
  }

  prove rules.allow_line(batch.end_of(game - 1), play)
  prove byte(play.drawn, reel) < rules.sieve.stop_counts[reel]
  if is_held(play.presses, reel) {
    prove symbols_of(batch, reel, game) == 0 and part.landing == from
  } else {
    prove moves.is_spin(rules.sieve.stop_counts[reel], from, byte(play.drawn, reel), part.spun)
  }
}

proof fn moves_add_up(shaft: Shaft, first: Int, second: Int) {
  require shaft.owed() >= 0, first >= 0, second >= 0
  claim shaft.stop_after(first + second)
    == (shaft.stop_after(first) + second) % shaft.reel.driver.stop_count
}

proof fn moves_land(runner: Runner, batch: Batch, game: Int) {
  require runner.is_at(batch, game), game <= batch.size
  claim every reel in runner.cabinet.reels.size..max_reels {
    byte(batch.play(game).nudges(), reel) == 0
  } by {
    prove runner.planner.rules.allow_line(batch.end_of(game - 1), batch.play(game))
  }

  claim every reel in 0..runner.cabinet.reels.size {
    part = part_of(batch, reel, game)
    stop = byte(batch.play(game).line, reel)
    part.spun >= 0
      and runner.shaft(reel).stop_after(part.spun) == part.landing
      and (part.nudges > 0 or part.landing == stop)
  } by {
    part_is_fair(runner.planner.rules, batch, game, runner.line, reel)
    moves_add_up(runner.shaft(reel), 0, part_of(batch, reel, game).spun)
  }
}

// The line that the reels are on once the games from the first until the end have been paid.
spec fn Runner.line_at(self, batch: Batch, first: Int, end: Int) -> Line {
  if end > first { batch.play(end - 1).line } else { @line }
}

proof fn reel_follows_plan(runner: Runner, batch: Batch, first: Int, end: Int, reel: ReelIndex) {
  require runner.is_at(batch, first),
    first <= end <= batch.size + 1,
    reel < runner.cabinet.reels.size
  decreases end - first
  claim symbols_in(batch, reel, first, end) >= 0
  claim runner.shaft(reel).stop_after(symbols_in(batch, reel, first, end))
    == byte(runner.line_at(batch, first, end), reel)

  if end > first {
    part = part_of(batch, reel, end - 1)
    so_far = symbols_in(batch, reel, first, end - 1)
    reel_follows_plan(runner, batch, first, end - 1, reel)
    part_is_fair(runner.planner.rules, batch, end - 1, runner.line_at(batch, first, end - 1), reel)
    moves_add_up(runner.shaft(reel), so_far, part.spun)
    moves_add_up(runner.shaft(reel), so_far + part.spun, part.nudges)
  }
}

proof fn games_within_room_land(runner: Runner, batch: Batch, first: Int, end: Int) {
  require runner.is_at(batch, first), first <= end <= batch.size + 1
  require every reel in 0..runner.cabinet.reels.size {
    symbols_in(batch, reel, first, end) <= runner.room.left(reel)
  }

  decreases end - first
  claim every game in first..end { runner.may_pay(batch, first, game) }
  claim every reel in 0..runner.cabinet.reels.size {
    runner.shaft(reel)
      .lands_on(byte(runner.line_at(batch, first, end), reel), symbols_in(batch, reel, first, end))
  }

  claim runner.planner.rules.is_line(runner.line_at(batch, first, end))

  prove every reel in 0..runner.cabinet.reels.size {
    runner.shaft(reel)
      .lands_on(byte(runner.line_at(batch, first, end), reel), symbols_in(batch, reel, first, end))
  } by {
    reel_follows_plan(runner, batch, first, end, reel)
  }

  if end > first {
    games_within_room_land(runner, batch, first, end - 1)
    result_is_true(runner, batch, end - 1)
  }
}

proof fn ended_reels_are_void(
  before: Runner,
  after: Runner,
  batch: Batch,
  game: Int,
  line: Line,
  nudges_left: Line,
) {
  require before.is_at(batch, game),
    game <= batch.size,
    after.has_all_ended(before, batch, game, line, nudges_left)
  claim after.stands_on(line) and after.has_voided(before, batch, game)
  claim batch.may_start_from(before.planner.rules, game, line)

  prove every reel in 0..after.cabinet.reels.size {
    part = part_of(batch, reel, game)
    play = batch.play(game)
    if is_held(play.presses, reel) {
      part.spun == 0 and part.nudges == 0
    } else {
      part.landing == byte(play.drawn, reel)
    }
  } by {
    part_is_fair(before.planner.rules, batch, game, before.line, reel)
  }

  prove every index, reel in after.cabinet.reels {
    byte(line, index) < reel.driver.stop_count
      and (after.shaft(index).lands_on(byte(line, index), 0) or not reel.driver.has_passed())
  } by {
    prove after.has_ended(before, batch, game, index, line, nudges_left)
  }
}

proof fn paying_adds_up(
  start: Runner,
  before: Runner,
  after: Runner,
  planned: Batch,
  batch: Batch,
  first: Int,
  end: Int,
) {
  require before.has_design_of(start), before.has_played(start, planned, first)
  require batch.has_games_of(planned), first <= end <= batch.size + 1
  require before.is_at(batch, first), after.has_paid(before, batch, first, end)
  claim after.has_played(start, planned, end)
}
