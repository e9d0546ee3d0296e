import random
import ./helpers { player_with_random_ranking, random_machine, with_random_features }
import ./plain_best { after_nudges, presses, ways_to_nudge }

test "nudges to the best tier by the fewest nudges, and then the most on the left" (seed: Int) {
  machine = with_random_features(random_machine(seed), seed)
  table = Paytable(machine)
  player = player_with_random_ranking(machine, seed)
  var rng = random.new(seed), chosen = List<Int>()
  for _ in 0..10 {
    stops = machine.strips.map(strip => rng.below(strip.size))
    held = stops.map(_ => rng.chance(0.2))
    ways = ways_to_nudge(machine, held)
    best = ways.min_by(way => {
      player.ranking.tier_of(player.grid.line_at(after_nudges(machine, stops, way)))
    })

    player.choose_nudges(table, stops, held, edit chosen)
    expect chosen == presses(best else panic("not nudging is always a way"))
  }
}
