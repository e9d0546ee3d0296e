// What holds while a batch is being planned, and why each change to a game keeps the rules.
part of batch

import ../nudge_lookup

spec fn Batch.all_keep_rules(self, rules: Rules) -> Bool {
  @loss == rules.sieve.rule_count and every game in 1..@size + 1 { @keeps_rules(rules, game) }
}

spec fn Batch.has_draws_of(self, before: Batch) -> Bool {
  @size == before.size and identical(@draws, before.draws)
}

spec fn Batch.has_no_presses(self, first: Int) -> Bool {
  every game in first..@size + 1 { @play(game).presses == 0 }
}

spec fn Batch.has_no_holds(self, first: Int) -> Bool {
  every game in first..@size + 1 { not @play(game).has_holds() }
}

spec fn Batch.is_offered(self, offer: u8, game: Int) -> Bool {
  (@draws.offers.get(game) else 0) & offer != 0
}

spec fn Batch.may_nudge(self, game: Int) -> Bool {
  play = @play(game)
  1 <= game <= @size and play.gives_nudges and play.outcome == @loss and play.nudges() == 0
}

spec fn may_hold(rules: Rules, before: Ending, held: Line) -> Bool {
  held == 0
    or (before.offers_holds
      and rules.is_line(before.line)
      and holds_at_most(held, rules.most_holds))
}

spec fn Batch.differs_only_in(self, before: Batch, game: Int) -> Bool {
  identical(self, Batch { ..before, presses: @presses, lines: @lines, results: @results })
    and every other in 0..@size + 1 { other == game or @play(other) == before.play(other) }
}

proof fn landing_is_allowed(rules: Rules, before: Ending, play: Play, held: Line) {
  require rules.sieve.stop_counts.size <= max_reels,
    rules.is_line(play.drawn),
    may_hold(rules, before, held)
  require play.presses == packed.holds_in(held),
    play.line == packed.blend(held, before.line, play.drawn)
  require is_result(rules.sieve, play.line, play.outcome)
  claim rules.allow(before, play) and play.nudges() == 0

  prove play.nudges() == 0
}

proof fn nudges_fit_beside_holds(presses: Presses, counts: Line) {
  require packed.nudges_in(presses) == 0,
    every reel in 0..max_reels { byte(counts, reel) <= packed.max_nudges }
  claim packed.nudges_in(presses | counts) == counts
    and packed.holds_in(presses | counts) == packed.holds_in(presses)
  claim every reel in 0..max_reels {
    packed.is_held(presses | counts, reel) == packed.is_held(presses, reel)
  }
}

proof fn nudges_are_allowed(
  planner: Planner,
  before: Ending,
  landed: Play,
  play: Play,
  counts: Line,
) {
  spec rules = planner.rules
  spec nudged = nudge_lookup.nudged(rules.sieve, landed.line, counts)

  require rules.allow(before, landed),
    landed.nudges() == 0,
    landed.outcome == rules.sieve.rule_count
  require play.gives_nudges, play.drawn == landed.drawn, play.presses == landed.presses | counts
  require planner.nudges.may_give(counts, packed.held_mask(landed.presses))
  require unpacked(play.line, planner.stop_counts.size) == nudged,
    rules.sieve.is_first_fit(play.outcome, nudged)

  claim rules.allow(before, play) and play.has_holds() == landed.has_holds()

  nudges_fit_beside_holds(landed.presses, counts)
  prove rules.allow_line(before, landed)
    and rules.allow_holds(before, landed)
    and is_result(rules.sieve, landed.line, landed.outcome)
  prove every reel, _ in planner.stop_counts {
    byte(landed.line, reel) == byte(play.landing(before.line), reel)
  }

  prove every reel, stop_count in planner.stop_counts {
    byte(play.line, reel) == nudged[reel]
      and byte(landed.line, reel) < stop_count
      and byte(play.line, reel) == (byte(landed.line, reel) + byte(counts, reel)) % stop_count
  }

  prove unpacked(play.landing(before.line), planner.stop_counts.size)
    == unpacked(landed.line, planner.stop_counts.size)
  prove hold_count(play.presses) == hold_count(landed.presses)
  prove rules.is_line(play.line)
  prove rules.allow_line(before, play)
  prove rules.allow_nudges(before, play)
}
