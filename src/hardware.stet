// What the controller and the simulated mechanism both know about the cabinet.

// Simulated time, in microseconds since the power came on.
pub type Micros = Int where it < end_of_time

// The clock never gets here, so it's when the next pulse is due for a reel that's at rest.
pub const end_of_time = Int.max_value()

pub const second: Micros = 1_000_000

// A run may take this long. That leaves the clock over 2,000 years in which to finish a batch's
// moves and refunds, so only a prize has to be checked before it's paid.
pub const max_years = 290_000
pub const closing_time: Micros = max_years * 365 * 24h.micros()

pub data OutOfTime {}

pub const steps_per_symbol = 4

// Some pulses in a row along the speed ramp: when the last came, and how long after the one before.
pub data PulseTrain { count: Int, last_pulse: Micros, last_gap: Micros }

// A reel's two optical sensors.
pub data Sensors {
  at_symbol: Bool,  // Some symbol is exactly on the pay line, and not a step either side of it.
  at_index: Bool,   // That symbol is the first of the strip.
}
