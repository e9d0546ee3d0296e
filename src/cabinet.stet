// The controller, with the reels and the hopper that it runs. Each call returns once everything has
// stopped moving.
//
// This file has its state, the claims that always hold of it, and homing. The rest is in parts:
// - cabinet_game plays a single game, and voids a spin that slipped.
// - cabinet_service fits new motors after too many void spins.
// - cabinet_batches takes games that were planned in a batch.
// - cabinet_rules has the terms that the claims are stated in.
part cabinet_game, cabinet_service, cabinet_batches, cabinet_rules

import ./driver { Slip }
import ./fault_log { Entry, Event, FaultLog }
import ./hardware { Micros, steps_per_symbol }
import ./hopper { Hopper, Turnover }
import ./machine { Feature, Machine, Positive }
import ./payout
import ./paytable { Paytable, Rank }
import ./reel { Reel, has_missed, has_moved_onto_index, has_turned, travel }

pub type Phase = ready | in_play | needs_service | out_of_service

// All the luck of one game, which is drawn before the reels start.
pub data Draw {
  stops: List<Int>,
  gives_nudges: Bool = false,  // if the reels land on a loss
  gives_holds: Bool = false,   // for the next game, if this one is lost
}

pub type Outcome = won(Rank) | lost | void

pub type Cabinet {
  pub readonly table: Paytable,
  pub readonly holds: Feature,
  pub readonly nudges: Feature,
  pub readonly reels: List<Reel>,
  pub readonly stops: List<Int>,  // what the controller believes that each reel shows
  pub readonly prize_showing: Rank?,
  pub readonly hopper: Hopper,
  pub readonly log: FaultLog,
  pub readonly now: Micros = 0,
  pub readonly phase: Phase = :out_of_service,
  pub readonly held: List<Bool>,  // by reel, for a single game and never for one in a batch
  pub readonly holds_left: Int = 0,
  pub readonly nudges_left: Int = 0,
  pub readonly loss_gives_holds: Bool = false,
  pub readonly spins: Int = 0,
  pub readonly void_spins: Int = 0,
  pub readonly tokens_won: Int = 0,
  pub readonly service_after: Positive?,  // this many void spins in a row
  pub readonly voids_in_a_row: Int = 0,
  pub readonly motors_to_replace: List<Int> = [],  // by reel, while a service is due
  pub readonly motors_replaced: Int = 0,
}
  claim @held.size == @reels.size
  claim @table.sieve.stop_counts == @reels.map(each => Int(each.driver.stop_count))
  claim every each in @reels { each.driver.steps_left == 0 }
  claim if @phase is :ready | :needs_service { all_passed(@reels) }
  claim every i, each in @reels {
    if @held[i] { each.driver.has_passed() }
  }
  claim @nudges_left == 0 or @phase is :in_play
  claim @holds_left == 0 or @phase is :ready

  // Holds and nudges stay within the machine's limits.
  claim @holds_left >= 0 and @held.count_of(true) + @holds_left <= @holds.most
  claim 0 <= @nudges_left <= @nudges.most

  // A reel that passes its check really shows the stop that the prize is looked up by.
  claim @stops.size == @reels.size
  claim if @phase is :in_play and all_passed(@reels) { @prize_showing == @table.winner(@stops) }
  claim if @phase is :in_play and all_passed(@reels) {
    if @prize_showing is some(rank) { @table.pays(rank, @stops) } else { @table.is_loss(@stops) }
  }
  claim every i, each in @reels {
    if each.driver.has_passed() { shows(each, @stops[i]) }
  }

  // Each spin takes a token. The hopper has paid the prizes, one token for each void spin, and
  // nothing else. No more tokens have come back than there are finished games.
  claim @hopper.taken_in == @spins
  claim @hopper.paid_out == @tokens_won + @void_spins
  claim @void_spins + Int(@phase is :in_play) <= @spins

  // No spin can start once the void ones in a row have reached the limit. A service is due only
  // then.
  claim @voids_in_a_row >= 0
  claim if @service_after is some(limit) {
    @voids_in_a_row + Int(@phase is :ready | :in_play) <= limit
  }
  claim if @phase is :needs_service { @voids_in_a_row == @service_after }
  claim every pub method { counts_void_spins(old self, self) }
  claim every method except [service] {
    if old @phase is :needs_service { @phase is :needs_service }
  }

  // A new motor stays on its reel, and only a service fits one.
  claim every method except [service] {
    every i, each in @reels {
      each.motor.missed_when_renewed == (old @reels)[i].motor.missed_when_renewed
    }
  }

  claim every method { @has_design_of(old self) }

  // Nothing that the cabinet can be asked to do moves a held reel.
  claim every method { held_stay(old @held, old @reels, @reels) }

// Turns the cabinet on, which homes its reels.
pub fn Cabinet.new(
  machine: Machine,
  take reels: List<Reel>,
  take log: FaultLog,
  service_after: Positive? = none,
) -> Cabinet {
  require every each in reels { each.driver.steps_left == 0 }
  proved require reels.size == machine.strips.size
  proved require every i, each in reels { each.driver.stop_count == machine.strips[i].size }
  claim result.table.is_for(machine)
  claim result.holds == machine.holds and result.nudges == machine.nudges
  claim result.service_after == service_after and result.voids_in_a_row == 0
  claim result.holds_left == 0 and not result.held.has(true)

  table = Paytable(machine)
  var stops = List.filled(reels.size, 0)
  prize_showing = read_line(reels, table, edit stops)
  var cabinet = Cabinet {
    table,
    stops,
    prize_showing,
    holds: machine.holds,
    nudges: machine.nudges,
    held: List.filled(reels.size, false),
    reels,
    hopper: Hopper(machine.hopper_capacity),
    log,
    service_after,
  }

  cabinet.home_reels()
  cabinet
}

// Notes the stop that the controller believes each reel shows.
inline fn read_stops(reels: [Reel], edit stops: [Int]) {
  require stops.size == reels.size

  for index, each in reels { stops[index] = each.driver.stop() }
}

// Does that, and returns the prize for those stops.
inline fn read_line(reels: [Reel], table: Paytable, edit stops: [Int]) -> Rank? {
  read_stops(reels, edit stops)
  table.winner(stops)
}

pub fn Cabinet.has_passed_checks(self) -> Bool { @reels.all(each => each.driver.has_passed()) }

// Returns the games that are done, each of which had one spin that wasn't void.
pub fn Cabinet.games(self) -> Int { @spins - @void_spins }

// Whether a run is over, because it has had its last spin or a reel has jammed.
pub fn Cabinet.is_done(self, last_spin: Int) -> Bool {
  @spins >= last_spin or @phase is :out_of_service
}

// Homes the reels whose positions aren't known, and leaves the others alone.
fn Cabinet.home_reels(edit self) {
  require @nudges_left == 0, @holds_left == 0
  proved require @voids_in_a_row != @service_after
  claim @phase is :ready | :out_of_service
    and @spins == old @spins
    and @void_spins == old @void_spins
  claim keep_their_misses(old @reels, @reels)
  claim @has_homed_only_failures(old @reels)
  claim every i, each in @reels {
    before = (old @reels)[i]
    if each.driver.has_passed() and not before.driver.has_passed() {
      has_moved_onto_index(each, before)
    }
  }

  @phase = :out_of_service
  for edit each in @reels {
    if not each.driver.has_passed() { each.start_homing(@now) }
  }

  reel.run(edit @reels, edit @now)
  read_stops(@reels, edit @stops)
  if @has_passed_checks() { @phase = :ready }
  for index in 0..@reels.size {
    if not @reels[index].driver.has_passed() { @record(:jammed(index)) }
  }
}

fn Cabinet.record(edit self, event: Event) { @log.add(Entry { at: @now, spin: @spins, event }) }
