// The controller's side of one reel. It times the motor's pulses, counts them to know where the
// reel should be, and compares that with the sensors after each one. It can't see the motor.
import ./hardware { Micros, PulseTrain, Sensors, end_of_time, steps_per_symbol }
import ./ramp

// The first reading in a move that disagreed with the count.
pub data Slip { at: Micros, position: Int, expected: Sensors, seen: Sensors }

// A reel that hasn't reached its index after this many turns' worth of pulses is jammed.
const max_homing_turns = 3

pub type State =
  | unhomed   // The reel hasn't been seen to reach its index yet, so the count means nothing.
  | tracking  // Every reading since the index has agreed with the count.
  | slipped(Slip)

pub type Driver {
  pub readonly stop_count: Size,
  pub readonly state: State = :unhomed,
  pub readonly position: Int = 0,  // steps past the index, if none were missed
  pub readonly steps_left: Int = 0,
  pub readonly due: Int = end_of_time,
  pub readonly must_leave_index: Bool = false,  // Homing began there, and has seen nothing else.
  level: ramp.Level = 0,
}
  claim 0 <= @position < @stop_count * steps_per_symbol
  claim @steps_left >= 0 and (@steps_left == 0) == (@due == end_of_time)
  claim if @state is :unhomed { @level == 0 }

  // Every move ends with a symbol on the pay line.
  claim @state is :unhomed or (@position + @steps_left) % steps_per_symbol == 0

pub fn Driver.new(stop_count: Size) -> Driver {
  require stop_count >= 1

  Driver { stop_count }
}

pub fn Driver.stop(self) -> Int { @position / steps_per_symbol }

// The position check: the reel is at rest, and every reading on its way there was as expected.
pub fn Driver.has_passed(self) -> Bool { @steps_left == 0 and @state is :tracking }

// Returns the shortest move that ends on the stop, of those that pass enough symbols.
pub fn Driver.symbols_to(self, stop: Int, fewest_symbols: Int) -> Int {
  require 0 <= stop < @stop_count, fewest_symbols >= 1
  claim result >= fewest_symbols and (@stop() + result) % @stop_count == stop

  fewest_symbols + (stop - @stop() - fewest_symbols).floor_mod(@stop_count)
}

// Starts to turn the reel on by some symbols.
pub fn Driver.start(edit self, now: Micros, symbols: Int) {
  require @has_passed(), symbols >= 1

  @steps_left = symbols * steps_per_symbol
  @level = 0
  @due = pulse_after(now, 0)
}

// Starts to look for the index. It goes at the lowest speed, so that it can stop there at once.
// A reel that's there already has to leave and come back, or a dead motor could pass.
pub fn Driver.start_homing(edit self, now: Micros, seen: Sensors) {
  @state = :unhomed
  @must_leave_index = seen.at_index
  @steps_left = max_homing_turns * @stop_count * steps_per_symbol
  @level = 0
  @due = pulse_after(now, 0)
}

// Takes the sensors' reading after the pulse that was due, and schedules the next.
pub inline fn Driver.after_pulse(edit self, seen: Sensors) {
  require @steps_left > 0

  if @state is :unhomed { @after_homing_pulse(seen) } else { @after_counted_pulse(seen) }
}

fn Driver.after_homing_pulse(edit self, seen: Sensors) {
  require @state is :unhomed, @steps_left > 0

  if not seen.at_index { @must_leave_index = false }
  if seen.at_index and not @must_leave_index {
    @state = :tracking
    @position = 0
    @steps_left = 0
  } else {
    @steps_left -= 1
  }

  @due = if @steps_left == 0 { end_of_time } else { pulse_after(@due, 0) }
}

// A reel that has slipped still finishes its move, so that it slows down gently.
inline fn Driver.after_counted_pulse(edit self, seen: Sensors) {
  require @state is not :unhomed, @steps_left > 0

  @position = if @position + 1 == @stop_count * steps_per_symbol { 0 } else { @position + 1 }
  expected = Sensors { at_symbol: @position % steps_per_symbol == 0, at_index: @position == 0 }
  if seen != expected and @state is :tracking {
    @state = :slipped(Slip { at: @due, position: @position, expected, seen })
  }

  @steps_left -= 1
  if @steps_left == 0 {
    @due = end_of_time
  } else {
    @level = ramp.next_level(@level, @steps_left)
    @due = pulse_after(@due, @level)
  }
}

// Sends several pulses of the move, whose readings are known to leave the state as it is.
pub inline fn Driver.send(edit self, count: Int) -> PulseTrain {
  require 1 <= count <= @steps_left

  train = if @state is :unhomed { @homing_train(count) } else { @counted_train(count) }
  if @state is not :unhomed {
    @position = (@position + count) % (@stop_count * steps_per_symbol)
    @level = ramp.level_in_move(@level + @steps_left, @level + min(count, @steps_left - 1))
  }

  @steps_left -= count
  @due = if @steps_left == 0 { end_of_time } else { pulse_after(train.last_pulse, @level) }
  train
}

// Sends the pulses of some whole moves, which are over by now and whose readings were as expected.
pub inline fn Driver.send_moves(edit self, now: Micros, symbols: Int) -> PulseTrain {
  require @has_passed(), symbols >= 1

  count = symbols * steps_per_symbol
  @position = (@position + count) % (@stop_count * steps_per_symbol)
  PulseTrain { count, last_pulse: now, last_gap: ramp.gap(0) }
}

// Takes the reading at the end of a slip and its homing, which were jumped over.
pub inline fn Driver.after_homing(edit self, seen: Sensors) {
  require @has_passed(), seen.at_index

  @position = 0
}

fn Driver.homing_train(self, count: Int) -> PulseTrain {
  PulseTrain { count, last_pulse: @due + (count - 1) * ramp.gap(0), last_gap: ramp.gap(0) }
}

// The rest of any move is timed like that of one which has only just reached this speed.
inline fn Driver.counted_train(self, count: Int) -> PulseTrain {
  steps = @level + @steps_left
  started_at = @due - ramp.time_into_move(steps, @level + 1)
  PulseTrain {
    count,
    last_pulse: started_at + ramp.time_into_move(steps, @level + count),
    last_gap: ramp.gap(ramp.level_in_move(steps, @level + count - 1)),
  }
}

fn pulse_after(time: Micros, level: ramp.Level) -> Micros { time + ramp.gap(level) }
