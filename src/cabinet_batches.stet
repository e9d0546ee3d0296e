// Games that were planned in a batch.
//
// These five methods take a planned game on trust, so only the runner, which proves it, may call
// them. The `never uses` claims in main.stet see to that, and a new method here needs one too. They
// cover the whole program, so Stet allows them only in that file.
part of cabinet

// Takes the tokens and pays the prizes of some planned games, in which no step is missed and whose
// reels take this long. Their moves are left for `catch_up`, and any holds for the plan.
pub inline fn Cabinet.play_planned(edit self, turnover: Turnover, duration: Int) {
  require @phase is :ready
  claim has_only_paid(old self, self, turnover.taken_in, turnover.paid_out, duration)

  @holds_left = 0
  if turnover.taken_in > 0 { @voids_in_a_row = 0 }
  @spins += turnover.taken_in
  @tokens_won += turnover.paid_out
  @now += duration + turnover.paid_out * payout.pulse_gap
  @hopper.end_turnover(turnover, @now)
}

// Plays one such game, whose prize may need the hopper to be refilled.
pub fn Cabinet.play_planned_win(edit self, tokens: Int, duration: Int) {
  require @phase is :ready
  claim has_only_paid(old self, self, 1, tokens, duration)

  @voids_in_a_row = 0
  @spins += 1
  @hopper.take_token()
  @now += duration
  payout.pay(edit @hopper, tokens, edit @now, edit @log, @spins)
  @tokens_won += tokens
}

// Turns a reel by the symbols of all its planned moves since it last had a pulse.
pub fn Cabinet.catch_up(edit self, index: Int, symbols: Int) {
  require @phase is not :in_play, not @held[index]
  claim has_turned(@reels[index], (old @reels)[index], symbols)
  claim every i, each in @reels { i == index or identical(each, (old @reels)[i]) }
  claim identical(self, Cabinet { ..old self, reels: @reels, stops: @stops })

  @reels[index].catch_up(@now, symbols)
  @stops[index] = @reels[index].driver.stop()
}

// Plays a planned game in which some reels miss a step. Each of those has the symbols of the move
// that it slips in, and the rest have 0. From the game's beginning, those moves start at `start`,
// and all the reels have stopped at `end`.
pub fn Cabinet.play_slipping(edit self, moves: [u16], start: Int, end: Int) {
  require @phase is :ready, @holds_left == 0, not @held.has(true), moves.size >= @reels.size
  proved require any i, each in @reels { moves[i] > each.sure_symbols() }
  claim is_one_void_spin(old self, self)
  claim @phase is not :in_play
  claim every i, each in @reels {
    before = (old @reels)[i]
    @stops[i] == each.driver.stop()
      and if moves[i] == 0 {
        identical(each, before)
      } else {
        moves[i] <= before.sure_symbols() or has_missed(each, before)
      }
  }

  @phase = :in_play
  @spins += 1
  @hopper.take_token()
  stopped_at = @now + end
  for index, edit each in @reels {
    if moves[index] > 0 { each.start(@now + start, moves[index]) }
  }

  reel.run(edit @reels, edit @now)
  read_stops(@reels, edit @stops)
  @now = max(@now, stopped_at)
  if @reels.all(each => each.driver.has_passed()) { panic("a missed step went unnoticed") }
  @void_spin()
}

// A quicker `catch_up` and `play_slipping` for the usual slip, in which one reel misses one step on
// its way to this stop. Returns false, and does nothing, if that's not all that the reel does, if
// the log has room to say just when it slipped, or if a service would follow.
pub inline fn Cabinet.play_lone_slip(
  edit self,
  index: Int,
  symbols: Int,
  stop: Int,
  duration: Int,
) -> Bool {
  require @phase is :ready, not @held[index]
  claim before payout.pay { Reel.slip_and_home returned _ }
  claim if result { is_one_void_spin(old self, self) } else { identical(self, old self) }
  claim if result {
    has_missed(@reels[index], (old @reels)[index])
      and symbols > (old @reels)[index].sure_symbols()
      and @reels[index].driver.stop() == 0
  }

  claim @phase is :ready
    and every i, each in @reels { i == index or identical(each, (old @reels)[i]) }

  if @voids_in_a_row + 1 == @service_after { return false }
  if not @log.is_full() or not @reels[index].motor.will_miss_once(symbols * steps_per_symbol) {
    return false
  }

  @spins += 1
  @hopper.take_token()
  @now += duration
  @reels[index].slip_and_home(edit @now, symbols, stop)
  @stops[index] = 0
  @log.omit(2)  // the slip and the homing
  @refund()
  true
}
