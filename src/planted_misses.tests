// Reels and cabinets whose motors miss just the pulses that a test chooses.
import ./cabinet { Cabinet }
import ./fault_log { FaultLog }
import ./hardware { steps_per_symbol }
import ./machine { Machine, Positive }
import ./reel { Reel }

// Makes a reel that's one pulse short of its index, so that homing takes just that one. It misses
// these pulses, counting from the first after that.
pub fn reel_missing(stop_count: Size, pulses: [Int]) -> Reel {
  Reel(stop_count, stop_count * steps_per_symbol - 1, :at_pulses(pulses.map(pulse => pulse + 1)))
}

// Turns on a cabinet whose reels each miss their own list of pulses, counting from the first spin.
// Any reels past the last list miss none.
pub fn cabinet_missing(
  machine: Machine,
  pulses: List<List<Int>>,
  service_after: Positive? = none,
) -> Cabinet {
  reels = List.filled_by(machine.strips.size, index => {
    reel_missing(machine.strips[index].size, pulses.get(index) else [])
  })

  Cabinet(machine, reels, FaultLog(99), service_after)
}
