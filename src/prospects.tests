import random
import ./helpers { every_line, plain_winner, player_with_random_ranking, random_machine }
import ./machine { Feature, Machine }
import ./paytable { Paytable }

test "the count is what the player does, landing by landing" (seed: Int, held: [Bool; 4]) {
  var rng = random.stream(seed, 1)
  plain = random_machine(seed)
  machine = Machine {
    ..plain,
    prizes: copy plain.prizes.first_items(12),
    holds: Feature { chance: 50, most: plain.strips.size - 1 },
    nudges: Feature { chance: 30, most: [0, 1, 2, 3, 5, 8, Int.max_value()][rng.below(7)] },
  }

  table = Paytable(machine)
  player = player_with_random_ranking(machine, seed)
  spinning = rng.below(machine.strips.size)
  is_held = List.filled_by(machine.strips.size, reel => held[reel] and reel != spinning)
  var hold = grid.no_hold, landings = every_line(machine)
  for reel, axis in player.grid.axes {
    if not is_held[reel] or axis.kind_count() == 1 { continue }
    stop = rng.below(axis.kinds.size)
    hold += axis.offset(axis.kinds[stop])
    landings.retain(stops => stops[reel] == stop)
  }

  var ways = Map<Place, Int>(), nudges = List<Int>()
  for edit stops in landings {
    ways.get_or_insert(player.ranking.place_of(player.grid.line_at(stops)), 0) += 70
    if plain_winner(machine, stops) is none {
      player.choose_nudges(table, stops, is_held, edit nudges)
      for reel in nudges { stops[reel] = (stops[reel] + 1) % machine.strips[reel].size }
    }

    ways.get_or_insert(player.ranking.place_of(player.grid.line_at(stops)), 0) += 30
  }

  expect count(player, 30, hold) == Prospects { all_ways: 100 * landings.size, ways }
}
