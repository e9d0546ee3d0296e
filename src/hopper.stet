// A simulated payout hopper: a bowl of tokens, a disc that a motor turns by one pocket for each
// pulse, and a sensor at the exit. Tokens that are played fill the bowl, and then the cash box.
import ./hardware { Micros }
import ./machine { Count, Positive }

pub type Hopper {
  pub readonly capacity: Positive,
  pub readonly level: Int,
  pub readonly in_cash_box: Int = 0,
  pub readonly taken_in: Int = 0,
  pub readonly paid_out: Int = 0,
  pub readonly refills: Int = 0,
  pub readonly last_pulse: Micros = 0,
}
  claim 0 <= @level <= @capacity

  // No token is made or lost.
  claim @level + @in_cash_box + @paid_out == @capacity * (1 + @refills) + @taken_in

pub fn Hopper.new(capacity: Positive) -> Hopper { Hopper { capacity, level: capacity } }

pub fn Hopper.take_token(edit self) {
  @taken_in += 1
  level = min(@level, @capacity - 1) + 1
  @in_cash_box += 1 - (level - @level)
  @level = level
}

// Turns the disc, and returns whether the exit sensor saw a token.
pub fn Hopper.pulse(edit self, now: Micros) -> Bool {
  @last_pulse = now
  if @level == 0 { return false }
  @level -= 1
  @paid_out += 1
  true
}

// Returns how many times the bowl would run empty with some of these tokens still to pay.
pub inline fn Hopper.refills_for(self, tokens: Count) -> Count {
  if tokens <= @level { 0 } else { (tokens - @level).ceil_div(@capacity) }
}

// Turns the disc until the last of these tokens comes out now, with any refills that they need.
pub inline fn Hopper.pay_out(edit self, tokens: Count, now: Micros) {
  @last_pulse = if tokens > 0 { now } else { @last_pulse }
  @refills += @refills_for(tokens)
  @level = if tokens <= @level { @level - tokens } else { (@level - tokens).floor_mod(@capacity) }
  @paid_out += tokens
}

// An attendant fills the empty bowl.
pub fn Hopper.refill(edit self) {
  require @level == 0

  @level = @capacity
  @refills += 1
}

// Some games in a row that don't empty the hopper. It has only the counts that each game changes,
// so that they fit in registers.
pub type Turnover {
  capacity: Positive,
  most_paid: Int,
  level: Int,
  pub readonly taken_in: Int = 0,
  pub readonly paid_out: Int = 0,
}
  claim 0 <= @level <= @capacity and @taken_in >= 0

pub fn Hopper.start_turnover(self, most_paid: Int) -> Turnover {
  Turnover { capacity: @capacity, most_paid, level: @level }
}

// Takes a token and pays a prize. Returns false, and does neither, if the hopper would run empty
// or pay out more than `most_paid` in all.
pub inline fn Turnover.play(edit self, tokens: Count) -> Bool {
  level = min(@level, @capacity - 1) + 1
  if tokens > level or tokens > @most_paid - @paid_out { return false }
  @level = level - tokens
  @taken_in += 1
  @paid_out += tokens
  true
}

pub inline fn Hopper.end_turnover(edit self, turnover: Turnover, now: Micros) {
  require turnover.capacity == @capacity

  @in_cash_box += (@level - turnover.level) + (turnover.taken_in - turnover.paid_out)
  @level = turnover.level
  @taken_in += turnover.taken_in
  @paid_out += turnover.paid_out
  @last_pulse = now
}
