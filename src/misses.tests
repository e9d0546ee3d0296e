test "misses come at the rate that was asked for" {
  one_in = each(1, 2, 10, 1000)
  var misses = Misses.at_random(Wear(one_in, random.new(7))), pulse = 0
  for _ in 0..40_000 { pulse = misses.next_after(pulse) else panic("no next miss") }

  // The standard error is at most 0.5%.
  expect (pulse - 40_000 * one_in).abs() <= 600 * (one_in - 1)
}

test "the rarest misses don't come soon" (seed: Int) {
  var misses = Misses.at_random(Wear(Int.max_value(), random.new(seed)))
  expect (misses.next_after(0) else Int.max_value()) > 1_000_000
}

test "planned misses come in order" {
  var misses = Misses.at_pulses([9, 4])
  expect misses.next_after(0) == 4 and misses.next_after(4) == 9 and misses.next_after(9) is none
}

test "drawing ahead gives the misses that drawing one at a time does" (seed: Int, rarity: u16) {
  one_in = 2 + Int(rarity)
  var rng = random.new(seed), misses = Misses.at_random(Wear(one_in, rng))
  for _ in 0..40 {
    run = ((1.0 - rng.float()).ln() / (-1.0 / F64(one_in)).log1p()).floor().to_int()
      else panic("too long")
    expect misses.then_spares(run) and not misses.then_spares(run + 1)
    expect misses.next_after(10) == 11 + run
  }
}
