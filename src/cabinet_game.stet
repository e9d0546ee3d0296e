// A single game. It's any calls of `hold`, one of `spin`, any of `nudge`, and one of `settle`. If
// it's void, it starts again at `spin`, after a `service` if one is due.
part of cabinet

// The first reel passes at least this many symbols, and each later one passes at least a few more
// than the one before, so that they stop from left to right.
pub const shortest_spin = 20
pub const stagger = 4

// Holds a reel for the next game. Returns false, and does nothing, if that isn't on offer.
pub fn Cabinet.hold(edit self, index: Int) -> Bool {
  require 0 <= index < @reels.size
  claim result == (@phase is :ready and old @holds_left != 0 and not (old @held)[index])
  claim @held == if result { (old @held).with_item_at(index, true) } else { old @held }
  claim identical(self, Cabinet { ..old self, held: @held, holds_left: @holds_left })
  claim @holds_left == old @holds_left - Int(result)

  if @phase is not :ready or @holds_left == 0 or @held[index] { return false }
  @held[index] = true
  @holds_left -= 1
  true
}

// Takes a token, and spins the reels that aren't held to the stops that were drawn.
pub fn Cabinet.spin(edit self, draw: Draw) {
  require @phase is :ready, draw.stops.size == @reels.size
  claim @phase is :in_play and @hopper.paid_out == old @hopper.paid_out
  claim @held == old @held and held_stay(@held, old @reels, @reels)
  claim every i, each in @reels {
    if not @held[i] and each.driver.has_passed() { shows(each, draw.stops[i]) }
  }

  // A reel fails its check just if it misses a step.
  claim fail_just_if_missed(old @reels, @reels)

  // Nudges come only if they were drawn, and the reels have landed on a loss.
  claim @nudges_left
    == if draw.gives_nudges and all_passed(@reels) and @prize_showing is none {
      @nudges.most
    } else {
      0
    }

  claim @loss_gives_holds == draw.gives_holds

  @phase = :in_play
  @spins += 1
  @hopper.take_token()
  @holds_left = 0
  @loss_gives_holds = draw.gives_holds
  start_reels(edit @reels, @held, draw.stops, @now)
  reel.run(edit @reels, edit @now)
  @prize_showing = read_line(@reels, @table, edit @stops)
  if draw.gives_nudges and @has_passed_checks() and @prize_showing is none {
    @nudges_left = @nudges.most
  }
}

fn start_reels(edit reels: [Reel], held: [Bool], stops: [Int], now: Micros) {
  require held.size == reels.size, stops.size == reels.size
  claim held_stay(held, old reels, reels)
  claim every i, each in reels { held[i] or (each.is_in_step() and each.goal() == stops[i]) }

  claim every i, each in reels { identical(each.motor, (old reels)[i].motor) }

  var fewest_symbols = shortest_spin
  for index, stop in stops {
    if held[index] { continue }
    symbols = reels[index].driver.symbols_to(stop, fewest_symbols)
    reels[index].start(now, symbols)
    fewest_symbols = symbols + stagger
  }
}

// Moves a reel on by one symbol. Returns false, and does nothing, if the reel is held, there are no
// nudges left, or any reel has slipped.
pub fn Cabinet.nudge(edit self, index: Int) -> Bool {
  require 0 <= index < @reels.size
  claim result == (old @nudges_left != 0 and not @held[index] and all_passed(old @reels))
  claim result or identical(self, old self)
  claim @held == old @held and held_stay(@held, old @reels, @reels)
  claim every i, each in @reels { i == index or identical(each, (old @reels)[i]) }
  claim identical(@hopper, old @hopper)
  claim @nudges_left == old @nudges_left - Int(result)
  claim if result { fail_just_if_missed(old @reels, @reels) }

  // Unless it slips, the reel shows the next symbol, and has turned just that far.
  claim if result and @reels[index].driver.has_passed() {
    before = (old @reels)[index]
    shows(@reels[index], (before.driver.stop() + 1) % before.driver.stop_count)
      and travel(@reels[index]) == travel(before) + steps_per_symbol
  }

  if @nudges_left == 0 or @held[index] or not @has_passed_checks() { return false }
  @nudges_left -= 1
  @reels[index].start(@now, 1)
  reel.run(edit @reels, edit @now)
  @prize_showing = read_line(@reels, @table, edit @stops)
  true
}

// Whether any prize that `settle` would pay would be out by closing time.
pub fn Cabinet.has_time_to_settle(self) -> Bool {
  rank = @prize_showing else return true
  payout.has_time_for(@hopper, @table.prizes[rank].tokens, @now) or not @has_passed_checks()
}

// Ends the game, and pays its prize or returns its token.
pub fn Cabinet.settle(edit self) -> Outcome {
  require @phase is :in_play
  claim @phase is not :in_play  // So no game is settled twice.
  claim held_stay(old @held, old @reels, @reels)

  // A game is void just if a reel failed its check. Otherwise, the reels stay as they landed, and
  // the hopper pays what the paytable gives for them.
  claim (result is :void) == not all_passed(old @reels)
  claim result is :void or identical(@reels, old @reels)
  claim keep_their_misses(old @reels, @reels)
  claim match result {
    :won(rank) => @table.winner(@stops) == rank and @table.pays(rank, @stops)
    :lost => @table.winner(@stops) is none and @table.is_loss(@stops)
    :void => true
  }

  claim @hopper.paid_out - old @hopper.paid_out == match result {
    :won(rank) => @table.prizes[rank].tokens
    :lost => 0
    :void => 1
  }

  // Holds come only if they were drawn, and the game was lost.
  claim @holds_left == if result is :lost and old @loss_gives_holds { @holds.most } else { 0 }

  // This game's own holds are over, unless it has to be played again.
  claim if result is :void { @held == old @held } else { not @held.has(true) }

  @nudges_left = 0
  if not @has_passed_checks() {
    @void_spin()
    return :void
  }

  @held.fill(false)
  @voids_in_a_row = 0
  @phase = :ready
  rank = @prize_showing else {
    if @loss_gives_holds { @holds_left = @holds.most }
    return :lost
  }

  tokens = @table.prizes[rank].tokens
  payout.pay(edit @hopper, tokens, edit @now, edit @log, @spins)
  @tokens_won += tokens
  :won(rank)
}

// The token comes back after the reels are homed, and does so even if one of them is jammed.
fn Cabinet.void_spin(edit self) {
  require @phase is :in_play, @nudges_left == 0
  claim before payout.pay { Cabinet.home_reels returned _ }
  claim @void_spins == old @void_spins + 1 and @spins == old @spins
  claim @tokens_won == old @tokens_won and @phase is not :in_play
  claim keep_their_misses(old @reels, @reels) and @has_homed_only_failures(old @reels)

  slips = find_slips(@reels)
  for (index, slip) in slips {
    @log.add(Entry { at: slip.at, spin: @spins, event: :slipped(index, slip) })
  }

  @home_reels()
  for (index, _) in slips {
    if @reels[index].driver.has_passed() { @record(:homed(index)) }
  }

  @refund()
  if @phase is :needs_service { @motors_to_replace = slips.map(((index, _)) => index) }
}

// Returns a void spin's token, and counts the spin toward a service.
inline fn Cabinet.refund(edit self) {
  proved require @phase is :ready | :out_of_service,
    @void_spins < @spins,
    @voids_in_a_row != @service_after
  proved require if @voids_in_a_row + 1 == @service_after { @holds_left == 0 }

  payout.pay(edit @hopper, 1, edit @now, edit @log, @spins)
  @void_spins += 1
  @record(:refunded)
  @voids_in_a_row += 1
  if @voids_in_a_row == @service_after and @phase is :ready { @phase = :needs_service }
}

// Lists the reels that slipped, in the order that they did.
fn find_slips(reels: [Reel]) -> List<(Int, Slip)> {
  var slips = List<(Int, Slip)>()
  for index, each in reels {
    if each.driver.state is :slipped(slip) { slips.push((index, slip)) }
  }

  slips.sorted_by(((_, slip)) => slip.at)
}
