// The controller, with the reels and the hopper that it runs. A game is any calls of `hold`, one of
// `spin`, any of `nudge`, and one of `settle`. If it's void, it starts again at `spin`, after a
// `service` if one is due. Each call returns once everything has stopped moving. Games that were
// planned in a batch go through the `play_` methods instead.
import ./driver { Slip }
import ./fault_log { Entry, Event, FaultLog }
import ./hardware { Micros, steps_per_symbol }
import ./hopper { Hopper, Turnover }
import ./machine { Feature, Machine, Positive }
import ./payout
import ./paytable { Paytable, Rank }
import ./reel { Reel, has_missed, has_moved_onto_index, has_turned, travel }

// The first reel passes at least this many symbols, and each later one passes at least a few more
// than the one before, so that they stop from left to right.
pub const shortest_spin = 20
pub const stagger = 4

const service_time: Micros = 10m.micros()

pub type Phase = ready | in_play | needs_service | out_of_service

// All the luck of one game, which is drawn before the reels start.
pub data Draw {
  stops: List<Int>,
  gives_nudges: Bool = false,  // if the reels land on a loss
  gives_holds: Bool = false,   // for the next game, if this one is lost
}

pub type Outcome = won(Rank) | lost | void

pub type Cabinet {
  pub readonly table: Paytable,
  pub readonly holds: Feature,
  pub readonly nudges: Feature,
  pub readonly reels: List<Reel>,
  pub readonly stops: List<Int>,  // what the controller believes that each reel shows
  pub readonly prize_showing: Rank?,
  pub readonly hopper: Hopper,
  pub readonly log: FaultLog,
  pub readonly now: Micros = 0,
  pub readonly phase: Phase = :out_of_service,
  pub readonly held: List<Bool>,
  pub readonly holds_left: Int = 0,
  pub readonly nudges_left: Int = 0,
  pub readonly loss_gives_holds: Bool = false,
  pub readonly spins: Int = 0,
  pub readonly void_spins: Int = 0,
  pub readonly tokens_won: Int = 0,
  pub readonly service_after: Positive?,  // this many void spins in a row
  pub readonly voids_in_a_row: Int = 0,
  pub readonly motors_to_replace: List<Int> = [],  // by reel, while a service is due
  pub readonly motors_replaced: Int = 0,
}
  claim @held.size == @reels.size
  claim @table.sieve.stop_counts == @reels.map(each => Int(each.driver.stop_count))
  claim every each in @reels { each.driver.steps_left == 0 }
  claim if @phase is :ready | :needs_service { all_passed(@reels) }
  claim every i, each in @reels {
    if @held[i] { each.driver.has_passed() }
  }
  claim @nudges_left == 0 or @phase is :in_play
  claim @holds_left == 0 or @phase is :ready

  // Holds and nudges stay within the machine's limits.
  claim @holds_left >= 0 and @held.count_of(true) + @holds_left <= @holds.most
  claim 0 <= @nudges_left <= @nudges.most

  // A reel that passes its check really shows the stop that the prize is looked up by.
  claim @stops.size == @reels.size
  claim if @phase is :in_play and all_passed(@reels) { @prize_showing == @table.winner(@stops) }
  claim if @phase is :in_play and all_passed(@reels) {
    if @prize_showing is some(rank) { @table.pays(rank, @stops) } else { @table.is_loss(@stops) }
  }
  claim every i, each in @reels {
    if each.driver.has_passed() { shows(each, @stops[i]) }
  }

  // Each spin takes a token. The hopper has paid the prizes, one token for each void spin, and
  // nothing else. No more tokens have come back than there are finished games.
  claim @hopper.taken_in == @spins
  claim @hopper.paid_out == @tokens_won + @void_spins
  claim @void_spins + Int(@phase is :in_play) <= @spins

  // No spin can start once the void ones in a row have reached the limit. A service is due only
  // then.
  claim @voids_in_a_row >= 0
  claim if @service_after is some(limit) {
    @voids_in_a_row + Int(@phase is :ready | :in_play) <= limit
  }
  claim if @phase is :needs_service { @voids_in_a_row == @service_after }
  claim every pub method { counts_void_spins(old self, self) }
  claim every method except [service] {
    if old @phase is :needs_service { @phase is :needs_service }
  }

  // A new motor stays on its reel, and only a service fits one.
  claim every method except [service] {
    every i, each in @reels {
      each.motor.missed_when_renewed == (old @reels)[i].motor.missed_when_renewed
    }
  }

  claim every method { @has_design_of(old self) }

  // Nothing that the cabinet can be asked to do moves a held reel.
  claim every method { held_stay(old @held, old @reels, @reels) }

// Whether the two have the same prizes, limits and sizes of reel.
pub spec fn Cabinet.has_design_of(self, other: Cabinet) -> Bool {
  identical(@table, other.table)
    and @holds == other.holds
    and @nudges == other.nudges
    and @service_after == other.service_after
    and @reels.size == other.reels.size
    and every i, each in @reels { each.driver.stop_count == other.reels[i].driver.stop_count }
}

// Each void spin adds to the row. Only a spin that ends well, or a service, starts a new one.
spec fn counts_void_spins(before: Cabinet, after: Cabinet) -> Bool {
  voided = after.void_spins - before.void_spins
  is_serviced = before.phase is :needs_service and after.phase is not :needs_service
  if after.good_spins() > before.good_spins() or is_serviced {
    after.voids_in_a_row == 0 and voided == 0
  } else {
    after.voids_in_a_row == before.voids_in_a_row + voided
  }
}

spec fn Cabinet.good_spins(self) -> Int { @spins - @void_spins - Int(@phase is :in_play) }

pub spec fn all_passed(reels: [Reel]) -> Bool {
  every each in reels { each.driver.has_passed() }
}

// Whether the motor itself has this stop exactly on the pay line.
pub spec fn shows(each: Reel, stop: Int) -> Bool { each.motor.position == stop * steps_per_symbol }

// A motor counts its pulses, so one that's identical hasn't had any.
pub spec fn held_stay(held: [Bool], before: [Reel], after: [Reel]) -> Bool {
  every i in 0..held.size {
    if held[i] { identical(after[i], before[i]) }
  }
}

spec fn keep_their_misses(before: [Reel], after: [Reel]) -> Bool {
  after.size == before.size
    and every i, each in after { each.motor.missed_steps >= before[i].motor.missed_steps }
}

pub spec fn fail_just_if_missed(before: [Reel], after: [Reel]) -> Bool {
  after.size == before.size and every i, each in after {
    each.motor.missed_steps >= before[i].motor.missed_steps
      and each.driver.has_passed() != has_missed(each, before[i])
  }
}

// Some games took their tokens and their time, and paid these prizes. None was void.
pub spec fn has_only_paid(
  before: Cabinet,
  after: Cabinet,
  games: Int,
  tokens: Int,
  duration: Int,
) -> Bool {
  after.phase is :ready
    and identical(after.reels, before.reels)
    and after.spins == before.spins + games
    and after.void_spins == before.void_spins
    and after.hopper.paid_out == before.hopper.paid_out + tokens
    and after.now >= before.now + duration + tokens * payout.pulse_gap
}

// One token went in, nothing was won, and one token came out.
pub spec fn is_one_void_spin(before: Cabinet, after: Cabinet) -> Bool {
  after.hopper.taken_in == before.hopper.taken_in + 1
    and after.tokens_won == before.tokens_won
    and after.hopper.paid_out == before.hopper.paid_out + 1
}

// Turns the cabinet on, which homes its reels.
pub fn Cabinet.new(
  machine: Machine,
  take reels: List<Reel>,
  take log: FaultLog,
  service_after: Positive? = none,
) -> Cabinet {
  require every each in reels { each.driver.steps_left == 0 }
  proved require reels.size == machine.strips.size
  proved require every i, each in reels { each.driver.stop_count == machine.strips[i].size }
  claim result.table.is_for(machine)
  claim result.holds == machine.holds and result.nudges == machine.nudges
  claim result.service_after == service_after and result.voids_in_a_row == 0
  claim result.holds_left == 0 and not result.held.has(true)

  table = Paytable(machine)
  var stops = List.filled(reels.size, 0)
  prize_showing = read_line(reels, table, edit stops)
  var cabinet = Cabinet {
    table,
    stops,
    prize_showing,
    holds: machine.holds,
    nudges: machine.nudges,
    held: List.filled(reels.size, false),
    reels,
    hopper: Hopper(machine.hopper_capacity),
    log,
    service_after,
  }

  cabinet.home_reels()
  cabinet
}

// Notes the stop that the controller believes each reel shows.
inline fn read_stops(reels: [Reel], edit stops: [Int]) {
  require stops.size == reels.size

  for index, each in reels { stops[index] = each.driver.stop() }
}

// Does that, and returns the prize for those stops.
inline fn read_line(reels: [Reel], table: Paytable, edit stops: [Int]) -> Rank? {
  read_stops(reels, edit stops)
  table.winner(stops)
}

pub fn Cabinet.has_passed_checks(self) -> Bool { @reels.all(each => each.driver.has_passed()) }

// Returns the games that are done, each of which had one spin that wasn't void.
pub fn Cabinet.games(self) -> Int { @spins - @void_spins }

// Whether a run is over, because it has had its last spin or a reel has jammed.
pub fn Cabinet.is_done(self, last_spin: Int) -> Bool {
  @spins >= last_spin or @phase is :out_of_service
}

// Holds a reel for the next game. Returns false, and does nothing, if that isn't on offer.
pub fn Cabinet.hold(edit self, index: Int) -> Bool {
  require 0 <= index < @reels.size
  claim result == (@phase is :ready and old @holds_left != 0 and not (old @held)[index])
  claim @held == if result { (old @held).with_item_at(index, true) } else { old @held }
  claim identical(self, Cabinet { ..old self, held: @held, holds_left: @holds_left })
  claim @holds_left == old @holds_left - Int(result)

  if @phase is not :ready or @holds_left == 0 or @held[index] { return false }
  @held[index] = true
  @holds_left -= 1
  true
}

// Takes a token, and spins the reels that aren't held to the stops that were drawn.
pub fn Cabinet.spin(edit self, draw: Draw) {
  require @phase is :ready, draw.stops.size == @reels.size
  claim @phase is :in_play and @hopper.paid_out == old @hopper.paid_out
  claim @held == old @held and held_stay(@held, old @reels, @reels)
  claim every i, each in @reels {
    if not @held[i] and each.driver.has_passed() { shows(each, draw.stops[i]) }
  }

  // A reel fails its check just if it misses a step.
  claim fail_just_if_missed(old @reels, @reels)

  // Nudges come only if they were drawn, and the reels have landed on a loss.
  claim @nudges_left
    == if draw.gives_nudges and all_passed(@reels) and @prize_showing is none {
      @nudges.most
    } else {
      0
    }

  claim @loss_gives_holds == draw.gives_holds

  @phase = :in_play
  @spins += 1
  @hopper.take_token()
  @holds_left = 0
  @loss_gives_holds = draw.gives_holds
  start_reels(edit @reels, @held, draw.stops, @now)
  reel.run(edit @reels, edit @now)
  @prize_showing = read_line(@reels, @table, edit @stops)
  if draw.gives_nudges and @has_passed_checks() and @prize_showing is none {
    @nudges_left = @nudges.most
  }
}

fn start_reels(edit reels: [Reel], held: [Bool], stops: [Int], now: Micros) {
  require held.size == reels.size, stops.size == reels.size
  claim held_stay(held, old reels, reels)
  claim every i, each in reels { held[i] or (each.is_in_step() and each.goal() == stops[i]) }

  claim every i, each in reels { identical(each.motor, (old reels)[i].motor) }

  var fewest_symbols = shortest_spin
  for index, stop in stops {
    if held[index] { continue }
    symbols = reels[index].driver.symbols_to(stop, fewest_symbols)
    reels[index].start(now, symbols)
    fewest_symbols = symbols + stagger
  }
}

// Moves a reel on by one symbol. Returns false, and does nothing, if the reel is held, there are no
// nudges left, or any reel has slipped.
pub fn Cabinet.nudge(edit self, index: Int) -> Bool {
  require 0 <= index < @reels.size
  claim result == (old @nudges_left != 0 and not @held[index] and all_passed(old @reels))
  claim result or identical(self, old self)
  claim @held == old @held and held_stay(@held, old @reels, @reels)
  claim every i, each in @reels { i == index or identical(each, (old @reels)[i]) }
  claim identical(@hopper, old @hopper)
  claim @nudges_left == old @nudges_left - Int(result)
  claim if result { fail_just_if_missed(old @reels, @reels) }

  // Unless it slips, the reel shows the next symbol, and has turned just that far.
  claim if result and @reels[index].driver.has_passed() {
    before = (old @reels)[index]
    shows(@reels[index], (before.driver.stop() + 1) % before.driver.stop_count)
      and travel(@reels[index]) == travel(before) + steps_per_symbol
  }

  if @nudges_left == 0 or @held[index] or not @has_passed_checks() { return false }
  @nudges_left -= 1
  @reels[index].start(@now, 1)
  reel.run(edit @reels, edit @now)
  @prize_showing = read_line(@reels, @table, edit @stops)
  true
}

// Whether any prize that `settle` would pay would be out by closing time.
pub fn Cabinet.has_time_to_settle(self) -> Bool {
  rank = @prize_showing else return true
  payout.has_time_for(@hopper, @table.prizes[rank].tokens, @now) or not @has_passed_checks()
}

// Ends the game, and pays its prize or returns its token.
pub fn Cabinet.settle(edit self) -> Outcome {
  require @phase is :in_play
  claim @phase is not :in_play  // So no game is settled twice.
  claim held_stay(old @held, old @reels, @reels)

  // A game is void just if a reel failed its check. Otherwise, the reels stay as they landed, and
  // the hopper pays what the paytable gives for them.
  claim (result is :void) == not all_passed(old @reels)
  claim result is :void or identical(@reels, old @reels)
  claim keep_their_misses(old @reels, @reels)
  claim match result {
    :won(rank) => @table.winner(@stops) == rank and @table.pays(rank, @stops)
    :lost => @table.winner(@stops) is none and @table.is_loss(@stops)
    :void => true
  }

  claim @hopper.paid_out - old @hopper.paid_out == match result {
    :won(rank) => @table.prizes[rank].tokens
    :lost => 0
    :void => 1
  }

  // Holds come only if they were drawn, and the game was lost.
  claim @holds_left == if result is :lost and old @loss_gives_holds { @holds.most } else { 0 }

  // This game's own holds are over, unless it has to be played again.
  claim if result is :void { @held == old @held } else { not @held.has(true) }

  @nudges_left = 0
  if not @has_passed_checks() {
    @void_spin()
    return :void
  }

  @held.fill(false)
  @voids_in_a_row = 0
  @phase = :ready
  rank = @prize_showing else {
    if @loss_gives_holds { @holds_left = @holds.most }
    return :lost
  }

  tokens = @table.prizes[rank].tokens
  payout.pay(edit @hopper, tokens, edit @now, edit @log, @spins)
  @tokens_won += tokens
  :won(rank)
}

// Takes the tokens and pays the prizes of some planned games, in which no step is missed and whose
// reels take this long. Their moves are left for `catch_up`, and any holds for the plan.
pub inline fn Cabinet.play_planned(edit self, turnover: Turnover, duration: Int) {
  require @phase is :ready
  claim has_only_paid(old self, self, turnover.taken_in, turnover.paid_out, duration)

  @holds_left = 0
  if turnover.taken_in > 0 { @voids_in_a_row = 0 }
  @spins += turnover.taken_in
  @tokens_won += turnover.paid_out
  @now += duration + turnover.paid_out * payout.pulse_gap
  @hopper.end_turnover(turnover, @now)
}

// Plays one such game, whose prize may need the hopper to be refilled.
pub fn Cabinet.play_planned_win(edit self, tokens: Int, duration: Int) {
  require @phase is :ready
  claim has_only_paid(old self, self, 1, tokens, duration)

  @voids_in_a_row = 0
  @spins += 1
  @hopper.take_token()
  @now += duration
  payout.pay(edit @hopper, tokens, edit @now, edit @log, @spins)
  @tokens_won += tokens
}

// Turns a reel by the symbols of all its planned moves since it last had a pulse.
pub fn Cabinet.catch_up(edit self, index: Int, symbols: Int) {
  require @phase is not :in_play, not @held[index]
  claim has_turned(@reels[index], (old @reels)[index], symbols)
  claim every i, each in @reels { i == index or identical(each, (old @reels)[i]) }
  claim identical(self, Cabinet { ..old self, reels: @reels, stops: @stops })

  @reels[index].catch_up(@now, symbols)
  @stops[index] = @reels[index].driver.stop()
}

// Plays a planned game in which some reels miss a step. Each of those has the symbols of the move
// that it slips in, and the rest have 0. From the game's beginning, those moves start at `start`,
// and all the reels have stopped at `end`.
pub fn Cabinet.play_slipping(edit self, moves: [u16], start: Int, end: Int) {
  require @phase is :ready, @holds_left == 0, not @held.has(true), moves.size >= @reels.size
  proved require any i, each in @reels { moves[i] > each.sure_symbols() }
  claim is_one_void_spin(old self, self)
  claim @phase is not :in_play
  claim every i, each in @reels {
    before = (old @reels)[i]
    @stops[i] == each.driver.stop()
      and if moves[i] == 0 {
        identical(each, before)
      } else {
        moves[i] <= before.sure_symbols() or has_missed(each, before)
      }
  }

  @phase = :in_play
  @spins += 1
  @hopper.take_token()
  stopped_at = @now + end
  for index, edit each in @reels {
    if moves[index] > 0 { each.start(@now + start, moves[index]) }
  }

  reel.run(edit @reels, edit @now)
  read_stops(@reels, edit @stops)
  @now = max(@now, stopped_at)
  if @reels.all(each => each.driver.has_passed()) { panic("a missed step went unnoticed") }
  @void_spin()
}

// A quicker `catch_up` and `play_slipping` for the usual slip, in which one reel misses one step on
// its way to this stop. Returns false, and does nothing, if that's not all that the reel does, if
// the log has room to say just when it slipped, or if a service would follow.
pub inline fn Cabinet.play_lone_slip(
  edit self,
  index: Int,
  symbols: Int,
  stop: Int,
  duration: Int,
) -> Bool {
  require @phase is :ready, not @held[index]
  claim before payout.pay { Reel.slip_and_home returned _ }
  claim if result { is_one_void_spin(old self, self) } else { identical(self, old self) }
  claim if result {
    has_missed(@reels[index], (old @reels)[index])
      and symbols > (old @reels)[index].sure_symbols()
      and @reels[index].driver.stop() == 0
  }

  claim @phase is :ready
    and every i, each in @reels { i == index or identical(each, (old @reels)[i]) }

  if @voids_in_a_row + 1 == @service_after { return false }
  if not @log.is_full() or not @reels[index].motor.will_miss_once(symbols * steps_per_symbol) {
    return false
  }

  @spins += 1
  @hopper.take_token()
  @now += duration
  @reels[index].slip_and_home(edit @now, symbols, stop)
  @stops[index] = 0
  payout.pay(edit @hopper, 1, edit @now, edit @log, @spins)
  @void_spins += 1
  @voids_in_a_row += 1
  @log.omit(3)  // the slip, the homing and the refund
  true
}

// The token comes back after the reels are homed, and does so even if one of them is jammed.
fn Cabinet.void_spin(edit self) {
  require @phase is :in_play, @nudges_left == 0
  claim before payout.pay { Cabinet.home_reels returned _ }
  claim @void_spins == old @void_spins + 1 and @spins == old @spins
  claim @tokens_won == old @tokens_won and @phase is not :in_play
  claim keep_their_misses(old @reels, @reels) and @has_homed_only_failures(old @reels)

  slips = find_slips(@reels)
  for (index, slip) in slips {
    @log.add(Entry { at: slip.at, spin: @spins, event: :slipped(index, slip) })
  }

  @home_reels()
  for (index, _) in slips {
    if @reels[index].driver.has_passed() { @record(:homed(index)) }
  }

  payout.pay(edit @hopper, 1, edit @now, edit @log, @spins)
  @void_spins += 1
  @record(:refunded)
  @voids_in_a_row += 1
  if @voids_in_a_row == @service_after and @phase is :ready {
    @phase = :needs_service
    @motors_to_replace = slips.map(((index, _)) => index)
  }
}

// Gives each reel that slipped in the last spin a new motor, and restarts the cabinet. The reels
// that the void game holds are left alone, as it has to be played again with them.
pub fn Cabinet.service(edit self, holds: [Int]) {
  require @phase is :needs_service
  proved require every i, is_held in @held {
    if is_held { holds.has(i) }
  }

  claim @phase is :ready | :out_of_service and @held == old @held and @holds_left == 0

  // It takes no token and pays none.
  claim identical(@hopper, old @hopper) and @tokens_won == old @tokens_won

  claim every i, each in @reels {
    is_due = (old @motors_to_replace).has(i) and not holds.has(i)
    each.motor.is_new() == (is_due or (old @reels)[i].motor.is_new())
  }

  // A held reel gets no pulse. Each other reel really moves onto its index, unless it jams.
  claim every i, each in @reels {
    before = (old @reels)[i]
    @stops[i] == each.driver.stop()
      and if holds.has(i) {
        identical(each, before)
      } else {
        has_moved_onto_index(each, before) or not each.driver.has_passed()
      }
  }

  @phase = :out_of_service
  @voids_in_a_row = 0
  @now += service_time
  for index, edit each in @reels {
    invariant every i in 0..@reels.size {
      before = (old @reels)[i]
      if i >= index or holds.has(i) {
        identical(@reels[i], before)
      } else {
        travel(@reels[i]) == travel(before)
          and not @reels[i].driver.has_passed()
          and @reels[i].motor.is_new() == (@motors_to_replace.has(i) or before.motor.is_new())
      }
    }

    if holds.has(index) { continue }
    if @motors_to_replace.has(index) {
      each.fit_new_motor()
      @motors_replaced += 1
      @log.add(Entry { at: @now, spin: @spins, event: :new_motor(index) })
    }

    each.restart()
  }

  @motors_to_replace.clear()
  @home_reels()
  if @phase is :ready { @record(:back_in_service) }
}

// Lists the reels that slipped, in the order that they did.
fn find_slips(reels: [Reel]) -> List<(Int, Slip)> {
  var slips = List<(Int, Slip)>()
  for index, each in reels {
    if each.driver.state is :slipped(slip) { slips.push((index, slip)) }
  }

  slips.sorted_by(((_, slip)) => slip.at)
}

spec fn Cabinet.has_homed_only_failures(self, before: [Reel]) -> Bool {
  before.size == @reels.size and every i, each in @reels {
    @stops[i] == each.driver.stop()
      and (identical(each, before[i]) or not before[i].driver.has_passed())
  }
}

// Homes the reels whose positions aren't known, and leaves the others alone.
fn Cabinet.home_reels(edit self) {
  require @nudges_left == 0, @holds_left == 0
  proved require @voids_in_a_row != @service_after
  claim @phase is :ready | :out_of_service
    and @spins == old @spins
    and @void_spins == old @void_spins
  claim keep_their_misses(old @reels, @reels)
  claim @has_homed_only_failures(old @reels)
  claim every i, each in @reels {
    before = (old @reels)[i]
    if each.driver.has_passed() and not before.driver.has_passed() {
      has_moved_onto_index(each, before)
    }
  }

  @phase = :out_of_service
  for edit each in @reels {
    if not each.driver.has_passed() { each.start_homing(@now) }
  }

  reel.run(edit @reels, edit @now)
  read_stops(@reels, edit @stops)
  if @has_passed_checks() { @phase = :ready }
  for index in 0..@reels.size {
    if not @reels[index].driver.has_passed() { @record(:jammed(index)) }
  }
}

fn Cabinet.record(edit self, event: Event) { @log.add(Entry { at: @now, spin: @spins, event }) }
