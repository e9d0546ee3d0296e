// How a reel speeds up and slows down: at a constant 800 steps a second per second, between 50 and
// about 200 steps a second.
import ./hardware { Micros, second }

const starting_speed = 50
const acceleration = 800

pub const top_level = 24

// A speed, as the number of steps that it takes to reach from rest.
pub type Level = Int where 0 <= it <= top_level

// After n steps, the square of the speed has grown by twice the acceleration times n.
const gaps: List<Micros> = List.filled_by(top_level + 1, n => {
  (second * second / (starting_speed * starting_speed + 2 * acceleration * n)).isqrt()
})

// Returns how long to wait before a pulse at this speed.
pub fn gap(level: Level) -> Micros { gaps[level] }

// Speeds up by one level, unless that's past the top or leaves too few steps to stop in.
pub fn next_level(level: Level, steps_left: Int) -> Level {
  require steps_left >= 1

  min(min(level + 1, top_level), steps_left - 1)
}

expect gap(0) == 20ms.micros()
expect gap(top_level) == 4944
