// The controller's side of the hopper.
import ./fault_log { Entry, FaultLog }
import ./hardware { Micros, second }
import ./hopper { Hopper }

pub const pulse_gap: Micros = second / 8
const refill_time: Micros = 60 * second

// Pulses the hopper until its exit sensor has counted all the tokens. A pulse that brings none
// means that it's empty, so the payout waits for an attendant, and then goes on where it left off.
pub fn pay(edit hopper: Hopper, tokens: Int, edit now: Micros, edit log: FaultLog, spin: Int) {
  require tokens >= 0
  claim hopper.paid_out == old hopper.paid_out + tokens
  claim hopper.taken_in == old hopper.taken_in
  claim now >= old now + tokens * pulse_gap

  var tokens_owed = tokens
  while tokens_owed > hopper.level {
    tokens_owed -= hopper.level
    pay_from_bowl(edit hopper, hopper.level, edit now)
    now += pulse_gap
    if hopper.pulse(now) { panic("an empty hopper gave a token") }
    log.add(Entry { at: now, spin, event: :hopper_empty(tokens_owed) })
    now += refill_time
    hopper.refill()
  }

  pay_from_bowl(edit hopper, tokens_owed, edit now)
}

// Each of these pulses brings a token, so the clock jumps to the last of them.
inline fn pay_from_bowl(edit hopper: Hopper, tokens: Int, edit now: Micros) {
  now += tokens * pulse_gap
  hopper.pay_out(tokens, now)
}
