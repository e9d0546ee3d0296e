// Looks inside the cabinet after each game, as a person with its door open could. It goes by where
// the motors really are and what really left the hopper, and not by what the controller believes.
// It sees the games that are played one at a time. Batches are proved in `batch` and `runner`.
import ./cabinet { Cabinet }
import ./game { Game }
import ./hardware { steps_per_symbol }
import ./motor { Motor }

// A broken rule. Missed steps can't cause one, so it would be a bug in the controller.
pub type Breach =
  | held_reel_moved(reel: Int)
  | wrong_landing(reel: Int)
  | missed_step_ignored
  | void_without_cause
  | wrong_payment(paid: Int, owed: Int)
  | paid_while_moving

type MotorCounts { pulses: Int, missed_steps: Int }

// The mechanism before a game.
pub type Snapshot { motors: List<MotorCounts>, paid_out: Int }

pub fn Snapshot.new(cabinet: Cabinet) -> Snapshot {
  Snapshot {
    motors: cabinet.reels.map(reel => MotorCounts(reel.motor)),
    paid_out: cabinet.hopper.paid_out,
  }
}

pub fn Snapshot.retake(edit self, cabinet: Cabinet) {
  for index, reel in cabinet.reels { @motors[index] = MotorCounts(reel.motor) }
  @paid_out = cabinet.hopper.paid_out
}

fn MotorCounts.new(motor: Motor) -> MotorCounts {
  MotorCounts { pulses: motor.pulses, missed_steps: motor.missed_steps }
}

pub fn find_breach(before: Snapshot, game: Game, cabinet: Cabinet) -> Breach? {
  reel_breach(before, game, cabinet) else payment_breach(before, game, cabinet)
}

fn reel_breach(before: Snapshot, game: Game, cabinet: Cabinet) -> Breach? {
  is_void = game.outcome is :void
  var has_missed = false
  for index, counts in before.motors {
    motor = cabinet.reels[index].motor
    if motor.missed_steps != counts.missed_steps { has_missed = true }
    if game.holds.has(index) {
      if motor.pulses != counts.pulses { return :held_reel_moved(index) }
    } else if not is_void {
      symbols = game.draw.stops[index] + game.nudges.count(reel => reel == index)
      intended = symbols * steps_per_symbol % motor.steps_per_turn
      if motor.position != intended { return :wrong_landing(index) }
    }
  }

  if has_missed and not is_void { return :missed_step_ignored }
  if is_void and not has_missed { return :void_without_cause }
  none
}

fn payment_breach(before: Snapshot, game: Game, cabinet: Cabinet) -> Breach? {
  paid = cabinet.hopper.paid_out - before.paid_out
  owed = if game.outcome is :void { 1 } else { tokens_showing(cabinet) }
  if paid != owed { return :wrong_payment(paid, owed) }
  if paid > 0 and cabinet.reels.any(reel => reel.motor.last_pulse >= cabinet.hopper.last_pulse) {
    return :paid_while_moving
  }

  none
}

fn tokens_showing(cabinet: Cabinet) -> Int {
  table = cabinet.table
  winner = table.sieve.first_fit(reel => cabinet.reels[reel].motor.position / steps_per_symbol)
  if winner is some(rank) { table.prizes[rank].tokens } else { 0 }
}
