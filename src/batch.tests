import random
import ./helpers { planner_for, random_machine, with_random_features }
import ./plain_session

test "plans the games that good motors play" (seed: Int, size: u8) {
  machine = with_random_features(random_machine(seed), seed)
  plain = plain_session.run(machine, size, seed, none, none)
  planner = planner_for(machine)
  var batch = Batch(planner, size)
  batch.draws.draw_one_by_one(planner, random.new(seed))
  batch.plan(planner, size)
  batch.follow(planner, Ending { line: 0, offers_holds: true })
  batch.follow(planner, Ending { line: 0, offers_holds: false })

  for index, played in plain.games {
    expect batch.landing(index + 1) == packed.line_of(played.landing)
    expect Int(batch.results[index + 1])
      == if played.outcome is :won(rank) { rank } else { Int(planner.prizes.loss) }
  }

  for reel, each in plain.reels {
    var homing_pulses = each.motor.pulses
    for game in 1..=batch.size { homing_pulses -= 4 * batch.moves.symbols(game).of(reel) }

    expect 1 <= homing_pulses <= each.motor.steps_per_turn
  }

  expect batch.score.nudges == plain.games.sum(played => played.nudges.size)
  expect batch.score.held_spins == plain.games.count(played => not played.holds.is_empty())
  expect batch.score.base_spins() + batch.score.held_spins == size
}
