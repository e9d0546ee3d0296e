fn Motor.pulse_after(edit self, gaps: [Micros]) {
  for gap in gaps { @pulse(@last_pulse + gap) }
}

test "the sensors see each symbol, and the index once a turn" {
  var motor = Motor(2, 0, :no_misses), seen = ""
  for _ in 0..16 {
    motor.pulse_after([starting_gap])
    seen.add(match motor.sensors() {
      Sensors { at_symbol: true, at_index: true } => "I"
      Sensors { at_symbol: true, at_index: false } => "s"
      Sensors { at_symbol: false, at_index: false } => "."
      else => "?"
    })
  }

  expect seen == "...s...I...s...I"
}

test "a missed step leaves the reel where it was" {
  var motor = Motor(2, 0, :at_pulses([2, 3]))
  motor.pulse_after([second; 5])
  expect motor.position == 3 and motor.travel() == 3 and motor.missed_steps == 2
}

test "a motor that's started at full speed stalls" {
  var motor = Motor(20, 0, :no_misses)
  motor.pulse_after([5000; 10])
  expect motor.travel() == 0
}

// From 60 steps a second, one step at the limit reaches 74.83, which is a gap of 13,363 µs.
test "the motor follows up to its limit on acceleration" {
  expect can_speed_up(starting_gap, 13_363)
  expect not can_speed_up(starting_gap, 13_362)
}

test "the motor has a top speed" {
  expect can_speed_up(4001, 4000)
  expect not can_speed_up(4000, 3999)
}
