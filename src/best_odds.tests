import ./best_play
import ./figures
import ./helpers { random_machine, tiny_machine, with_random_features }
import ./machine { Feature }
import ./machine_file
import ./plain_best

fn odds_of(machine: Machine) -> BestOdds {
  table = Paytable(machine)
  count(machine, table, best_play.find(machine, table))
}

// Returns the share in parts of 10^40, which is finer than any figure that's printed.
fn share(part: Integer, whole: Integer) -> Integer {
  part.mul(Integer.from_int(10).pow(40)).div_rounded(whole, :half_up) else panic("no games")
}

test "each chance is the plain version's exact one, to 40 places" (seed: Int, is_huge: Bool) {
  machine = tiny_machine(seed, [1, 1, if is_huge { Int.max_value() / 9 } else { 10 }])
  best = odds_of(machine)
  (_, plain) = plain_best.find(machine)
  expect share(best.held_games, best.odds.outcomes) == share(plain.held_games, plain.games)
  expect best.odds.ways.map(ways => share(ways, best.odds.outcomes))
    == plain.wins.map(wins => share(wins, plain.games))
}

fn return_of(odds: Odds) -> Integer { share(odds.tokens_returned, odds.outcomes) }

test "without holds or nudges, best play has the exact odds" (seed: Int) {
  machine = random_machine(seed)
  (best, exact) = (odds_of(machine).odds, odds.count(Paytable(machine)))
  expect best.ways.map(ways => ways.mul(exact.outcomes))
    == exact.ways.map(ways => ways.mul(best.outcomes))
  expect best.wins.mul(exact.outcomes) == exact.wins.mul(best.outcomes)
  expect return_of(best) == return_of(exact)
}

test "more holds or nudges never lower the return" (seed: Int) {
  plain = random_machine(seed)
  machine =
    with_random_features(Machine { ..plain, prizes: copy plain.prizes.first_items(9) }, seed)
  least = return_of(odds_of(machine).odds)
  with_holds = Machine { ..machine, holds: Feature { chance: 100, most: machine.strips.size - 1 } }
  with_nudges = Machine {
    ..machine,
    nudges: Feature { chance: 100, most: machine.nudges.most + 1 },
  }

  expect return_of(odds_of(with_holds).odds).compare(least) >= 0
  expect return_of(odds_of(with_nudges).odds).compare(least) >= 0
}

// It takes n² / (2n - 1) games to see an a, and then n more unless both came up at once.
test "a hold that lasts for a thousand games is counted in full" {
  reels = "reel a{" b".repeat(999)}\n".repeat(2)
  best = odds_of(machine_file.parse("{reels}prize {Int.max_value()} a a\nhold 100% 1")).odds
  games = Integer.from_int(1_000_000 + 1998 * 1000)
  expect figures.percent(best.tokens_returned, best.outcomes)
    == figures.percent(Integer.from_int(Int.max_value()).mul_int(1999), games)
}
