test "a payout goes on after each refill" {
  var hopper = Hopper(3), now: Micros = 0, log = FaultLog(9)
  pay(edit hopper, 7, edit now, edit log, 1)
  expect hopper.paid_out == 7 and hopper.refills == 2 and hopper.level == 2
  expect log.entries.map(entry => entry.event) == [:hopper_empty(4), :hopper_empty(1)]
  expect now == 9 * pulse_gap + 2 * refill_time
}

test "paying the last token needs no refill" {
  var hopper = Hopper(3), now: Micros = 0, log = FaultLog(9)
  pay(edit hopper, 3, edit now, edit log, 1)
  expect hopper.level == 0 and log.entries.is_empty()
}

test "tokens that are played fill the hopper, and then the cash box" {
  var hopper = Hopper(3), now: Micros = 0, log = FaultLog(9)
  pay(edit hopper, 2, edit now, edit log, 1)
  for _ in 0..5 { hopper.take_token() }
  expect hopper.level == 3 and hopper.in_cash_box == 3
}
