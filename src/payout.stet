// The controller's side of the hopper.
import ./fault_log { Entry, FaultLog }
import ./hardware { Micros, closing_time, second }
import ./hopper { Hopper }
import ./machine { Count }

pub const pulse_gap: Micros = second / 8
pub const refill_time: Micros = 60 * second

// Whether a payout that starts now would be over by closing time.
pub inline fn has_time_for(hopper: Hopper, tokens: Count, now: Micros) -> Bool {
  time_to_pay(hopper, tokens) + now <= closing_time
}

inline fn time_to_pay(hopper: Hopper, tokens: Count) -> i128 {
  tokens * pulse_gap + hopper.refills_for(tokens) * (pulse_gap + refill_time)
}

// Pulses the hopper until its exit sensor has counted all the tokens. A pulse that brings none
// means that it's empty, so the payout waits for an attendant, and then goes on where it left off.
pub fn pay(edit hopper: Hopper, tokens: Int, edit now: Micros, edit log: FaultLog, spin: Int) {
  require tokens >= 0
  claim hopper.paid_out == old hopper.paid_out + tokens
  claim hopper.taken_in == old hopper.taken_in
  claim now >= old now + tokens * pulse_gap

  // It's refilled only for a token that's owed, and each refill is logged and takes its time.
  claim hopper.refills == old hopper.refills or hopper.level < hopper.capacity
  claim log.entries.size + log.omitted - old (log.entries.size + log.omitted)
    == hopper.refills - old hopper.refills
  claim now - old now
    == tokens * pulse_gap + (hopper.refills - old hopper.refills) * (pulse_gap + refill_time)

  // However large the prize, only the refills that the log shows take any work.
  var tokens_owed = tokens
  while tokens_owed > hopper.level and not log.is_full() {
    tokens_owed -= hopper.level
    pay_at_once(edit hopper, hopper.level, edit now)
    now += pulse_gap
    if hopper.pulse(now) { panic("an empty hopper gave a token") }
    log.add(Entry { at: now, spin, event: :hopper_empty(tokens_owed) })
    now += refill_time
    hopper.refill()
  }

  if tokens_owed > hopper.level { log.omit(hopper.refills_for(tokens_owed)) }
  pay_at_once(edit hopper, tokens_owed, edit now)
}

// Jumps to the pulse that brings the last of these tokens.
inline fn pay_at_once(edit hopper: Hopper, tokens: Count, edit now: Micros) {
  now += Int(time_to_pay(hopper, tokens))
  hopper.pay_out(tokens, now)
}
