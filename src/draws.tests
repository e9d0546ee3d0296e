import ./helpers { planner_for, random_machine, rng_giving }
import ./machine { Machine }
import ./machine_file
import ./plain_session

fn expect_plain_draws(machine: Machine, share: Size, first: Rng) {
  planner = planner_for(machine)
  var drawn = Draws(lanes * share)
  drawn.draw_side_by_side(planner, Generators(first, leap_over(planner, share)))
  var rng = first
  for game in 1..=lanes * share {
    draw = plain_session.plain_draw(machine, edit rng)
    expect drawn.stops[game] == packed.line_of(draw.stops)
    expect drawn.offers[game]
      == u8(draw.gives_nudges) * gives_nudges + u8(draw.gives_holds) * gives_holds
  }

  expect drawn.before.stand_in() == first.stand_in() and drawn.after.stand_in() == rng.stand_in()
}

test "the lanes draw what one generator does" (seed: Int, share: u8) {
  machine = helpers.with_random_features(random_machine(seed), seed)
  expect_plain_draws(machine, share % 20, random.new(seed))
}

test "the lanes draw as one generator does if a number is rejected, or on a stop's edge" {
  number: u64 = each(0, 1, 0x5555_5555_5555_5555, 0x5555_5555_5555_5556, u64.max_value())
  var rng = rng_giving(number)
  expect_plain_draws(machine_file.parse("reel a b c"), 2, rng)
  expect rng.next() == number
}
