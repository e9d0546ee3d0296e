// How a reel speeds up and slows down: at a constant 800 steps a second per second, between 50 and
// about 200 steps a second.
import ./hardware { Micros, second }

const starting_speed = 50
const acceleration = 800

pub const top_level = 24

// A speed, as the number of steps that it takes to reach from rest.
pub type Level = Int where 0 <= it <= top_level

// After n steps, the square of the speed has grown by twice the acceleration times n.
const gaps: List<Micros> = List.filled_by(top_level + 1, n => {
  (second * second / (starting_speed * starting_speed + 2 * acceleration * n)).isqrt()
})

// Returns how long to wait before a pulse at this speed.
pub fn gap(level: Level) -> Micros { gaps[level] }

// Speeds up by one level, unless that's past the top or leaves too few steps to stop in.
pub fn next_level(level: Level, steps_left: Int) -> Level {
  require steps_left >= 1

  min(min(level + 1, top_level), steps_left - 1)
}

// The time from rest until the pulse before each level.
const climb_times: List<Micros> = List.filled_by(top_level + 1, level => gaps[..level].sum())

// Returns how long the first pulses from rest take, if the reel never slows down.
inline fn time_from_rest(pulses: Int) -> Int {
  climbing = min(pulses, top_level)
  climb_times[climbing] + (pulses - climbing) * gap(top_level)
}

// Returns how long the first pulses of a move take. Its second half mirrors its first.
pub inline fn time_into_move(steps: Int, pulses: Int) -> Int {
  require 0 <= pulses <= steps

  half = steps >> 1
  if pulses <= half { return time_from_rest(pulses) }
  time_from_rest(half) + time_from_rest(steps - half) - time_from_rest(steps - pulses)
}

// Returns the speed of a move once it has had some of its pulses.
pub inline fn level_in_move(steps: Int, pulses: Int) -> Level {
  require 0 <= pulses < steps

  min(min(pulses, top_level), steps - pulses - 1)
}

test "a move's times and speeds are those of going a level at a time" {
  steps = each(1..60)
  var level: Level = 0, time = 0
  for pulses in 0..steps {
    if pulses > 0 { level = next_level(level, steps - pulses) }
    time += gap(level)
    expect level_in_move(steps, pulses) == level and time_into_move(steps, pulses + 1) == time
  }
}

expect gap(0) == 20ms.micros()
expect gap(top_level) == 4944
