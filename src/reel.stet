// A driver wired to its motor, and the clock that runs all the reels together.
import ./driver { Driver }
import ./hardware { Micros, PulseTrain, steps_per_symbol }
import ./misses { Misses }
import ./motor { Motor }
import ./ramp

pub type Reel { pub readonly driver: Driver, pub readonly motor: Motor }
  claim @motor.steps_per_turn == @driver.stop_count * steps_per_symbol

  // Why no missed step gets by. While the sensors agree with the count, the reel has left the same
  // symbol as the count has, and can only be behind on its way to the next. If it is, the symbol
  // sensor will be dark when the count gets there.
  claim if @driver.state is :tracking {
    symbol = @driver.stop() * steps_per_symbol
    if @driver.position == symbol {
      @motor.position == symbol
    } else {
      symbol < @motor.position <= @driver.position
    }
  }

  // A reel that passes its check is at rest just where the controller believes.
  claim if @driver.has_passed() { @motor.position == @driver.stop() * steps_per_symbol }

  // Why a reel that doesn't move can't be homed.
  claim if @driver.state is :unhomed and @driver.steps_left > 0 {
    @driver.must_leave_index == (@motor.position == 0)
  }

  // A new motor never misses a step.
  claim if @motor.is_new() { @motor.missed_steps == @motor.missed_when_renewed }

  // Why not. It keeps in step, so its only single pulses are those of homing, which are slow.
  claim if @motor.is_new() and @driver.state is :tracking { @motor.position == @driver.position }
  claim if @driver.state is :unhomed and @driver.steps_left > 0 {
    @driver.due - @motor.last_pulse >= ramp.gap(0)
  }

  claim every method {
    if (old self).driver.state is :unhomed and @driver.state is not :unhomed {
      has_moved_onto_index(self, old self)
    }
  }

// What it takes for a reel to count as homed.
pub spec fn has_moved_onto_index(after: Reel, before: Reel) -> Bool {
  after.motor.position == 0 and travel(after) > travel(before)
}

// The steps that the motor has ever turned.
pub spec fn travel(reel: Reel) -> Int { reel.motor.pulses - reel.motor.missed_steps }

// The stop that the reel's move ends on.
pub spec fn Reel.goal(self) -> Int {
  (@driver.position + @driver.steps_left) / steps_per_symbol % @driver.stop_count
}

// The steps that the motor will ever have turned, if its move ends well.
pub spec fn Reel.final_travel(self) -> Int {
  @motor.pulses - @motor.missed_steps + (@driver.position - @motor.position) + @driver.steps_left
}

// Whether the motor is just where the driver has counted it to be, and no reading has said
// otherwise.
pub spec fn Reel.is_in_step(self) -> Bool {
  @driver.state is :tracking and @motor.position == @driver.position
}

// The sure pulses that will be left after the move. It's negative if the move will miss a step.
pub spec fn Reel.spare_pulses(self) -> Int { @motor.sure_pulses() - @driver.steps_left }

pub spec fn has_missed(after: Reel, before: Reel) -> Bool {
  after.motor.missed_steps > before.motor.missed_steps
}

// All that pulses can do to a reel. One at rest gets none. One that's in step stays so just until
// it misses one. One that's moving keeps to its move or slips, and only homing clears a slip.
pub spec fn follows(after: Reel, before: Reel) -> Bool {
  if before.driver.steps_left == 0 { return identical(after, before) }
  if after.driver.stop_count != before.driver.stop_count { return false }
  if after.motor.missed_when_renewed != before.motor.missed_when_renewed { return false }
  if after.motor.missed_steps < before.motor.missed_steps { return false }
  if before.is_in_step() and after.is_in_step() == has_missed(after, before) { return false }
  if not has_missed(after, before)
      and after.spare_pulses() != before.spare_pulses()
      and before.is_in_step() {
    return false
  }

  if before.driver.state is :unhomed or after.driver.state is :slipped(_) { return true }
  before.driver.state is :tracking
    and after.driver.state is :tracking
    and after.goal() == before.goal()
    and after.final_travel() == before.final_travel()
}

// The driver isn't told the position that the reel was left in.
pub fn Reel.new(stop_count: Size, position: Int, take misses: Misses) -> Reel {
  claim result.driver.state is :unhomed

  Reel { driver: Driver(stop_count), motor: Motor(stop_count, position, misses) }
}

pub fn Reel.fit_new_motor(edit self) {
  require @driver.steps_left == 0

  @motor.renew()
}

// Leaves the driver as it is at power-on, so that the reel has to be homed.
pub fn Reel.restart(edit self) { @driver = Driver(@driver.stop_count) }

pub fn Reel.start(edit self, now: Micros, symbols: Int) { @driver.start(now, symbols) }

pub fn Reel.start_homing(edit self, now: Micros) {
  require now >= @motor.last_pulse

  @driver.start_homing(now, @motor.sensors())
}

inline fn Reel.pulse(edit self) {
  require @driver.steps_left > 0
  proved require if @motor.is_new() { @driver.state is :unhomed or @motor.sure_pulses() == 0 }
  claim follows(self, old self)

  @motor.pulse(@driver.due)
  @driver.after_pulse(@motor.sensors())
}

// Returns how many pulses can go by before one may be missed, or give a reading that matters.
inline fn Reel.uneventful_pulses(self) -> Int {
  sure = min(@driver.steps_left, @motor.sure_pulses())
  match @driver.state {
    :tracking => if @motor.position == @driver.position { sure } else { 0 }
    :slipped(_) => sure
    :unhomed if @driver.must_leave_index => 0
    :unhomed => min(sure, @motor.steps_per_turn - 1 - @motor.position)
  }
}

// Returns how many more symbols the reel is sure to turn without missing a step.
pub fn Reel.sure_symbols(self) -> Int { @motor.sure_pulses() / steps_per_symbol }

// Whether a reel has turned by just these symbols, with no step missed, and has passed its check.
pub spec fn has_turned(after: Reel, before: Reel, symbols: Int) -> Bool {
  after.driver.has_passed()
    and after.driver.stop_count == before.driver.stop_count
    and after.driver.stop() == (before.driver.stop() + symbols) % before.driver.stop_count
    and after.motor.pulses == before.motor.pulses + symbols * steps_per_symbol
    and after.motor.sure_pulses() == before.motor.sure_pulses() - symbols * steps_per_symbol
    and after.motor.missed_steps == before.motor.missed_steps
}

// Makes any number of whole moves at once, which add up to these symbols and are over by now.
pub inline fn Reel.catch_up(edit self, now: Micros, symbols: Int) {
  require @driver.has_passed(), 0 <= symbols <= @sure_symbols()
  claim has_turned(self, old self, symbols)

  if symbols > 0 { @motor.follow(@driver.send_moves(now, symbols)) }
}

// Catches up with some moves to this stop, in the last of which one step is missed. Then it's
// homed.
pub inline fn Reel.slip_and_home(edit self, edit now: Micros, symbols: Int, stop: Int) {
  claim @driver.has_passed()
    and @driver.stop() == 0
    and @driver.stop_count == old @driver.stop_count
  claim @motor.missed_steps == old @motor.missed_steps + 1 and has_moved_onto_index(self, old self)

  @motor.follow_all_but_one(symbols * steps_per_symbol)
  intended = if stop == 0 { @motor.steps_per_turn } else { stop * steps_per_symbol }
  if @motor.sensors().at_symbol or @motor.position != intended - 1 {
    panic("a reel that missed a step isn't one step short")
  }

  count = @motor.steps_per_turn - @motor.position
  now += count * ramp.gap(0)
  @motor.follow(PulseTrain { count, last_pulse: now, last_gap: ramp.gap(0) })
  @driver.after_homing(@motor.sensors())
}

// Runs the reel until it's at rest.
inline fn Reel.finish_move(edit self) {
  claim @driver.steps_left == 0 and follows(self, old self)

  while @driver.steps_left > 0 {
    invariant follows(self, old self)
    invariant travel(self) >= travel(old self)
    invariant if (old self).driver.state is :unhomed and @driver.state is not :unhomed {
      @driver.steps_left == 0 and has_moved_onto_index(self, old self)
    }

    count = @uneventful_pulses()
    if count > 0 { @motor.follow(@driver.send(count)) } else { @pulse() }
  }
}

// Runs the reels until all are at rest. No reel affects another, so each jumps from one of its
// pulses that matters to the next, and the clock ends on the last pulse of all.
pub fn run(edit reels: [Reel], edit now: Micros) {
  claim every reel in reels { reel.driver.steps_left == 0 }
  claim every i, reel in reels { follows(reel, (old reels)[i]) }

  for edit reel in reels {
    reel.finish_move()
    now = max(now, reel.motor.last_pulse)
  }
}
