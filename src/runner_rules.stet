// The terms that the runner's claims are stated in.
part of runner

import ./paytable { Paytable }
import ./rules { Rules }

pub spec fn Runner.shaft(self, reel: Int) -> Shaft {
  require 0 <= reel < @cabinet.reels.size

  Shaft { reel: @cabinet.reels[reel], room: @room.left(reel) }
}

// Whether the planner has the cabinet's prizes, limits and sizes of reel.
pub spec fn is_planner_for(planner: Planner, cabinet: Cabinet) -> Bool {
  planner.is_for(cabinet.table)
    and planner.rules.most_holds == cabinet.holds.most
    and planner.rules.most_nudges == cabinet.nudges.most
    and planner.stop_counts.size == cabinet.reels.size
    and every index, reel in cabinet.reels { reel.driver.stop_count == planner.stop_counts[index] }
}

spec fn Runner.is_wired(self) -> Bool {
  is_planner_for(@planner, @cabinet)
    and room.has_top_bits(@room.near)
    and @cabinet.phase is not :in_play
}

spec fn Runner.has_design_of(self, before: Runner) -> Bool {
  identical(@planner, before.planner) and @cabinet.has_design_of(before.cabinet)
}

// Whether it's between games, and every reel that isn't jammed would pass its check on this line.
pub spec fn Runner.stands_on(self, line: Line) -> Bool {
  @is_wired() and @planner.rules.is_line(line) and every index, reel in @cabinet.reels {
    if reel.driver.has_passed() { @shaft(index).lands_on(byte(line, index), 0) }
  }
}

pub spec fn Runner.is_between_batches(self) -> Bool {
  @stands_on(@line) and @cabinet.phase is not :needs_service
}

// Whether this game and the later ones are planned from where the last spin left the reels.
spec fn Runner.is_before(self, batch: Batch, game: Int) -> Bool {
  @stands_on(@line) and batch.is_planned_from(@planner.rules, game, @line)
}

// Whether this is the next game to play.
spec fn Runner.is_at(self, batch: Batch, game: Int) -> Bool {
  1 <= game <= batch.size + 1 and @cabinet.phase is :ready and @is_before(batch, game)
}

spec fn symbols_of(batch: Batch, reel: Int, game: Int) -> Int { batch.moves.at(game).0.count(reel) }

// These three add up the games from the first until the end.
spec fn symbols_in(batch: Batch, reel: Int, first: Int, end: Int) -> Int {
  decreases max(end - first, 0)

  if end <= first {
    0
  } else {
    symbols_in(batch, reel, first, end - 1) + symbols_of(batch, reel, end - 1)
  }
}

spec fn time_in(batch: Batch, first: Int, end: Int) -> Int {
  range_list(first, end).sum(game => batch.moves.at(game).1)
}

spec fn tokens_in(table: Paytable, batch: Batch, first: Int, end: Int) -> Int {
  range_list(first, end).sum(game => table.tokens_for(batch.play(game).outcome))
}

spec fn Runner.has_true_result(self, batch: Batch, game: Int) -> Bool {
  opaque

  table = @cabinet.table
  play = batch.play(game)
  stops = unpacked(play.line, @cabinet.reels.size)
  if play.outcome == table.prizes.size {
    table.is_loss(stops)
  } else {
    table.pays(play.outcome, stops)
  }
}

// Whether a game may be paid, once those from the first up to it have been played: every reel lands
// on the game's line with no step missed, and its result is the paytable's for that line.
spec fn Runner.may_pay(self, batch: Batch, first: Int, game: Int) -> Bool {
  opaque

  play = batch.play(game)
  @has_true_result(batch, game) and every reel in 0..@cabinet.reels.size {
    @shaft(reel).lands_on(byte(play.line, reel), symbols_in(batch, reel, first, game + 1))
  }
}

// Whether these games were all fit to pay and have been paid, and each reel has made just their
// moves.
spec fn Runner.has_paid(self, before: Runner, batch: Batch, first: Int, end: Int) -> Bool {
  tokens = tokens_in(before.cabinet.table, batch, first, end)
  (every game in first..end { before.may_pay(batch, first, game) })
    and has_only_paid(before.cabinet, @cabinet, end - first, tokens, time_in(batch, first, end))
    and every reel in 0..@cabinet.reels.size {
      @room.left(reel) == before.room.left(reel) - symbols_in(batch, reel, first, end)
    }
}

// Whether a game's prize, with its refills, would be out by closing time if it were paid now.
spec fn Runner.pays_in_time(self, batch: Batch, game: Int) -> Bool {
  hopper = @cabinet.hopper
  tokens = @planner.tokens.get(batch.play(game).outcome) else 0
  refills = max(tokens - min(hopper.level + 1, hopper.capacity), 0).ceil_div(hopper.capacity)
  time = tokens * payout.pulse_gap + refills * (payout.pulse_gap + payout.refill_time)
  @cabinet.now + time <= closing_time
}

spec fn Runner.misses_a_step(self, batch: Batch, game: Int) -> Bool {
  any reel in 0..@cabinet.reels.size { @shaft(reel).misses_within(symbols_of(batch, reel, game)) }
}

// Whether this game was voided because a motor really missed a step. A held reel is untouched. Any
// other that missed no step is on its drawn stop, and one further on for each nudge that it got to.
spec fn Runner.has_voided(self, before: Runner, batch: Batch, game: Int) -> Bool {
  reels = before.cabinet.reels
  play = batch.play(game)
  is_one_void_spin(before.cabinet, @cabinet)
    and @cabinet.reels.size == reels.size
    and (any reel in 0..reels.size { has_missed(@cabinet.reels[reel], reels[reel]) })
    and every reel in 0..reels.size {
      (was, now) = (before.shaft(reel), @shaft(reel))
      nudges = byte(play.nudges(), reel)
      made = nudges - (symbols_of(batch, reel, game) - (was.room - now.room))
      if is_held(play.presses, reel) {
        identical(now, was)
      } else {
        has_missed(now.reel, was.reel)
          or (0 <= made <= nudges
            and now.lands_on((byte(play.drawn, reel) + made) % reels[reel].driver.stop_count, 0))
      }
    }
}

// Whether the games before this one have each kept the rules, had one spin that wasn't void, and
// won their prize.
pub spec fn Runner.has_played(self, before: Runner, batch: Batch, end: Int) -> Bool {
  @cabinet.games() == before.cabinet.games() + end - 1
    and @cabinet.tokens_won
      == before.cabinet.tokens_won + tokens_in(before.cabinet.table, batch, 1, end)
    and every game in 1..end { batch.keeps_rules(before.planner.rules, game) }
}

// Whether a motor has had just the pulses that it was owed, and is where they were said to take it.
spec fn has_caught_up(now: Shaft, was: Shaft) -> Bool {
  reel.has_turned(now.reel, was.reel, was.owed())
    and now.room == was.room
    and now.owed() == 0
    and now.reel.motor.position == was.stop_after(0) * steps_per_symbol
}
