test "misses come at the rate that was asked for" {
  one_in = each(1, 2, 10, 1000)
  var misses = Misses.at_random(one_in, random.new(7)), pulse = 0
  for _ in 0..40_000 { pulse = misses.next_after(pulse) else panic("no next miss") }

  // The standard error is at most 0.5%.
  expect (pulse - 40_000 * one_in).abs() <= 600 * (one_in - 1)
}

test "the rarest misses don't come soon" (seed: Int) {
  var misses = Misses.at_random(Int.max_value(), random.new(seed))
  expect (misses.next_after(0) else Int.max_value()) > 1_000_000
}

test "planned misses come in order" {
  var misses = Misses.at_pulses([9, 4])
  expect misses.next_after(0) == 4 and misses.next_after(4) == 9 and misses.next_after(9) is none
}
