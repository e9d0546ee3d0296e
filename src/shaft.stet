// A reel during a long run, as it would be if its motor had had all the pulses that it's owed.
import ./hardware { steps_per_symbol }
import ./reel { Reel }

pub spec data Shaft { reel: Reel, room: Int }

// The symbols that it has turned in games that its motor hasn't caught up with.
pub spec fn Shaft.owed(self) -> Int { @reel.motor.sure_pulses() / steps_per_symbol - @room }

// The stop that the motor really shows once it has turned those, and then these.
pub spec fn Shaft.stop_after(self, symbols: Int) -> Int {
  (@reel.motor.position / steps_per_symbol + @owed() + symbols) % @reel.driver.stop_count
}

// Whether the motor misses a step on the way there.
pub spec fn Shaft.misses_within(self, symbols: Int) -> Bool {
  (@owed() + symbols) * steps_per_symbol > @reel.motor.sure_pulses()
}

// Whether it gets there with no step missed, and so passes its check on this stop.
pub spec fn Shaft.lands_on(self, stop: Int, symbols: Int) -> Bool {
  @reel.driver.has_passed()
    and @owed() >= 0
    and not @misses_within(symbols)
    and @stop_after(symbols) == stop
}
