// A driver wired to its motor, and the clock that runs all the reels together.
import ./driver { Driver, not_due }
import ./hardware { Micros }
import ./misses { Misses }
import ./motor { Motor }

pub type Reel { pub readonly driver: Driver, pub readonly motor: Motor }

// The driver isn't told the position that the reel was left in.
pub fn Reel.new(stop_count: Size, position: Int, take misses: Misses) -> Reel {
  Reel { driver: Driver(stop_count), motor: Motor(stop_count, position, misses) }
}

pub fn Reel.start(edit self, now: Micros, symbols: Int) { @driver.start(now, symbols) }

pub fn Reel.start_homing(edit self, now: Micros) { @driver.start_homing(now) }

inline fn Reel.pulse(edit self) {
  @motor.pulse(@driver.due)
  @driver.after_pulse(@motor.sensors())
}

// Runs the reels until all are at rest. Nothing happens between pulses, so the clock jumps from
// each to the next.
pub fn run(edit reels: [Reel], edit now: Micros) {
  loop {
    var next = not_due
    for edit reel in reels {
      if reel.driver.due == now { reel.pulse() }
      next = min(next, reel.driver.due)
    }

    if next == not_due { return }
    now = next
  }
}
