// The terms that the cabinet's claims are stated in.
part of cabinet

// Whether the two have the same prizes, limits and sizes of reel.
pub spec fn Cabinet.has_design_of(self, other: Cabinet) -> Bool {
  identical(@table, other.table)
    and @holds == other.holds
    and @nudges == other.nudges
    and @service_after == other.service_after
    and @reels.size == other.reels.size
    and every i, each in @reels { each.driver.stop_count == other.reels[i].driver.stop_count }
}

// Each void spin adds to the row. Only a spin that ends well, or a service, starts a new one.
pub spec fn counts_void_spins(before: Cabinet, after: Cabinet) -> Bool {
  voided = after.void_spins - before.void_spins
  is_serviced = before.phase is :needs_service and after.phase is not :needs_service
  if after.good_spins() > before.good_spins() or is_serviced {
    after.voids_in_a_row == 0 and voided == 0
  } else {
    after.voids_in_a_row == before.voids_in_a_row + voided
  }
}

spec fn Cabinet.good_spins(self) -> Int { @spins - @void_spins - Int(@phase is :in_play) }

pub spec fn all_passed(reels: [Reel]) -> Bool {
  every each in reels { each.driver.has_passed() }
}

// Whether the motor itself has this stop exactly on the pay line.
pub spec fn shows(each: Reel, stop: Int) -> Bool { each.motor.position == stop * steps_per_symbol }

// A motor counts its pulses, so one that's identical hasn't had any.
pub spec fn held_stay(held: [Bool], before: [Reel], after: [Reel]) -> Bool {
  every i in 0..held.size {
    if held[i] { identical(after[i], before[i]) }
  }
}

spec fn keep_their_misses(before: [Reel], after: [Reel]) -> Bool {
  after.size == before.size
    and every i, each in after { each.motor.missed_steps >= before[i].motor.missed_steps }
}

pub spec fn fail_just_if_missed(before: [Reel], after: [Reel]) -> Bool {
  after.size == before.size and every i, each in after {
    each.motor.missed_steps >= before[i].motor.missed_steps
      and each.driver.has_passed() != has_missed(each, before[i])
  }
}

// Some games took their tokens and their time, and paid these prizes. None was void.
pub spec fn has_only_paid(
  before: Cabinet,
  after: Cabinet,
  games: Int,
  tokens: Int,
  duration: Int,
) -> Bool {
  after.phase is :ready
    and identical(after.reels, before.reels)
    and after.spins == before.spins + games
    and after.void_spins == before.void_spins
    and after.hopper.paid_out == before.hopper.paid_out + tokens
    and after.now >= before.now + duration + tokens * payout.pulse_gap
}

// One token went in, nothing was won, and one token came out.
pub spec fn is_one_void_spin(before: Cabinet, after: Cabinet) -> Bool {
  after.hopper.taken_in == before.hopper.taken_in + 1
    and after.tokens_won == before.tokens_won
    and after.hopper.paid_out == before.hopper.paid_out + 1
}

spec fn Cabinet.has_homed_only_failures(self, before: [Reel]) -> Bool {
  before.size == @reels.size and every i, each in @reels {
    @stops[i] == each.driver.stop()
      and (identical(each, before[i]) or not before[i].driver.has_passed())
  }
}
