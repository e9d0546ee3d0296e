// A simulated stepper motor, with a reel and its sensors on the shaft.
import ./hardware { Micros, PulseTrain, Sensors, second, steps_per_symbol }
import ./misses { Misses }
import ./ramp

// The motor can start from rest at up to 60 steps a second, and run at up to 250.
const starting_gap: Micros = second / 60
const shortest_gap: Micros = second / 250

// In steps a second, per second.
const max_acceleration = 1000

// The time between two steps. A slower motor than `starting_gap` is as good as at rest.
type Gap = Int where shortest_gap <= it <= starting_gap

// The count never gets to the largest Int, so that stands for a miss that never comes.
pub type Pulses = Int where 0 <= it < Int.max_value()

pub type Motor {
  pub readonly steps_per_turn: Int,
  pub readonly position: Int,  // steps past the index
  pub readonly pulses: Pulses = 0,
  pub readonly missed_steps: Int = 0,
  pub readonly last_pulse: Micros = 0,
  last_gap: Gap = starting_gap,
  misses: Misses,
  next_miss: Int?,

  // Once the motor is a new one, the steps that the old one missed.
  pub readonly missed_when_renewed: ProofOnly<Int?> = proof_only(none),
}
  claim 0 <= @position < @steps_per_turn
  claim if @next_miss is some(pulse) { pulse > @pulses }
  claim if @missed_when_renewed is not none { @misses is :no_misses and @next_miss is none }
  claim every method except [renew] { @missed_when_renewed == old @missed_when_renewed }

pub spec fn Motor.is_new(self) -> Bool { @missed_when_renewed is not none }

pub fn Motor.new(stop_count: Size, position: Int, take misses: Misses) -> Motor {
  require 0 <= position < stop_count * steps_per_symbol

  next_miss = misses.next_after(0)
  Motor { steps_per_turn: stop_count * steps_per_symbol, position, misses, next_miss }
}

// Puts in a motor that has no wear. The reel stays where it is, and the counts go on.
pub fn Motor.renew(edit self) {
  claim @missed_when_renewed == @missed_steps
  claim @position == old @position and @pulses == old @pulses and @missed_steps == old @missed_steps

  @missed_when_renewed = proof_only(@missed_steps)
  @misses = :no_misses
  @next_miss = none
}

// Returns the steps that the reel has ever turned.
pub fn Motor.travel(self) -> Int { @pulses - @missed_steps }

pub fn Motor.sensors(self) -> Sensors {
  Sensors { at_symbol: @position % steps_per_symbol == 0, at_index: @position == 0 }
}

// Turns the reel one step, unless the step is missed by chance or comes too soon to follow.
pub inline fn Motor.pulse(edit self, now: Micros) {
  // The cabinet's claims rely on the counts, to say that a reel got no pulse or how far it turned.
  claim @pulses == old @pulses + 1
  claim if @missed_steps == old @missed_steps {
    @position == (old @position + 1) % @steps_per_turn
  } else {
    @position == old @position and @missed_steps == old @missed_steps + 1
  }

  // The pulse that comes after all the sure ones is missed.
  claim if @missed_steps == old @missed_steps { @sure_pulses() == (old self).sure_pulses() - 1 }

  // A new motor can only miss a pulse that comes too soon.
  claim if @is_new() and now - old @last_pulse >= ramp.gap(0) { @missed_steps == old @missed_steps }

  gap = min(now - @last_pulse, starting_gap)
  is_stalled = gap < @last_gap and not can_speed_up(@last_gap, gap)
  @last_gap = if is_stalled { starting_gap } else { gap }
  @last_pulse = now
  @pulses += 1

  is_unlucky = @next_miss == @pulses
  if is_unlucky { @next_miss = @misses.next_after(@pulses) }
  if is_stalled or is_unlucky {
    @missed_steps += 1
  } else {
    @position = if @position + 1 == @steps_per_turn { 0 } else { @position + 1 }
  }
}

// If the ramp is ever made too steep, every pulse is sent on its own, and the stalls show.
const follows_ramp = can_follow_ramp()

fn can_follow_ramp() -> Bool {
  for level in 0..ramp.top_level {
    from = min(ramp.gap(level), starting_gap)
    to = ramp.gap(level + 1)
    if to < from and not can_speed_up(from, to) { return false }
  }

  ramp.gap(0) >= starting_gap
}

// Returns how many more pulses along the ramp are sure to turn the reel.
pub fn Motor.sure_pulses(self) -> Int {
  claim result >= 0
  claim @pulses + result + 1 == (@next_miss else Int.max_value())

  if follows_ramp { (@next_miss else Int.max_value()) - 1 - @pulses } else { 0 }
}

// Turns the reel a step for each pulse.
pub inline fn Motor.follow(edit self, train: PulseTrain) {
  require 1 <= train.count <= @sure_pulses()
  claim @pulses == old @pulses + train.count and @missed_steps == old @missed_steps
  claim @position == (old @position + train.count) % @steps_per_turn
  claim @sure_pulses() == (old self).sure_pulses() - train.count

  @last_gap = min(train.last_gap, starting_gap)
  @last_pulse = train.last_pulse
  @pulses += train.count
  @position = (@position + train.count) % @steps_per_turn
}

// Whether one of this many pulses along the ramp will be missed, and no other until a turn later.
pub inline fn Motor.will_miss_once(self, count: Int) -> Bool {
  follows_ramp
    and count > @sure_pulses()
    and @misses.then_spares(count - @sure_pulses() + @steps_per_turn)
}

// Takes the pulses that `will_miss_once` was asked about.
pub inline fn Motor.follow_all_but_one(edit self, count: Int) {
  require count >= 1

  @next_miss = @misses.next_after(@next_miss else panic("no miss was due"))
  @pulses += count
  if @next_miss is some(pulse) and pulse <= @pulses { panic("a second miss was jumped over") }
  @missed_steps += 1
  @position = (@position + count - 1) % @steps_per_turn
}

// Going from speed u to v in one step takes an acceleration of (v² - u²) / 2. This tests that
// against the limit, with the speeds written as gaps and the divisions multiplied out.
fn can_speed_up(from: Gap, to: Micros) -> Bool {
  require to < from

  if to < shortest_gap { return false }
  (from * from - to * to) * (second * second / (2 * max_acceleration)) <= from * from * to * to
}
