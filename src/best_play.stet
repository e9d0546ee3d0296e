// Finds the way of holding and nudging that wins the most tokens per game in the long run.
//
// All that one game leaves to the next is its hold. So each round works out what every hold would
// gain the player so far, and has it choose by those gains from then on. That's policy iteration: a
// player who doesn't change can't be bettered.
//
// A held reel still shows after a loss, so the next hold is the same one or a better one, unless
// none is offered. Taking the holds from the best down therefore leaves no equations to solve.
import big { Integer }
import parallel
import ./best_player { BestPlayer }
import ./grid { Cell, no_hold }
import ./machine { Machine, Percent, Prize }
import ./paytable { Paytable }
import ./ranking { Payoff, GoodHold, Ranking, Worth, worth_bits }
import ./sequels { Sequels }

pub const max_reels = 6
pub const max_outcomes = 50_000_000

pub fn is_too_large(reel_count: Int, outcomes: Integer) -> Bool {
  reel_count > max_reels or outcomes.compare(Integer.from_int(max_outcomes)) > 0
}

// Sums have this many bits after the point. That's so many more than a Worth that equal gains round
// to the same one, even with the largest prizes and holds that last for millions of games.
const fraction_bits = 192

// The average tokens and games from one game up to the next that has no hold.
type Stretch { tokens: Integer, games: Integer }

pub fn find(machine: Machine, table: Paytable) -> BestPlayer {
  var player = BestPlayer(table, machine.nudges)
  holds = player.grid.holds(machine.holds.most_offered())
  if holds == [no_hold] { return player }

  // Any repeat ends the search, in case rounding has two equally good rankings take turns.
  var tried = List<(List<Payoff>, List<u32>)>()
  loop {
    order = (copy player.ranking.payoffs, copy player.ranking.tiers)
    if tried.has(order) { return player }
    tried.push(order)
    good = good_holds(machine, table.prizes, player, holds)
    player.ranking = Ranking(player.grid, table.prizes, good)
  }
}

// Lists the holds that gain anything, if the player goes on by its ranking.
fn good_holds(
  machine: Machine,
  prizes: [Prize],
  player: BestPlayer,
  holds: [Cell],
) -> List<GoodHold> {
  var taken = Map<Cell, Stretch>()
  sequels.count_each(machine, player, player.ranking.holds(), (hold, next) => {
    taken[hold] = Stretch(next, prizes, taken)
  })

  unheld = taken.get(no_hold) else panic("every ranking has the loss with no hold")
  chance = machine.holds.chance
  var good = List<GoodHold>()
  for group in holds.chunks(sequels.group_size) {
    worths = parallel.map(group, hold => {
      if taken.get(hold) is some(known) { return known.worth(unheld, chance) }
      Stretch(sequels.count(machine, player, hold), prizes, taken).worth(unheld, chance)
    })

    for at, worth in worths {
      if worth > 0 { good.push(GoodHold { hold: group[at], worth }) }
    }
  }

  good
}

// `taken` has the stretches from the new holds that the first game can lead to.
fn Stretch.new(next: Sequels, prizes: [Prize], taken: Map<Cell, Stretch>) -> Stretch {
  var won = i128(0)
  for (rank, ways) in next.wins { won += i128(ways) * prizes[rank].tokens }

  var tokens = Integer.from_i128(won).shl(fraction_bits)
  var games = Integer.from_int(next.all_ways).shl(fraction_bits)
  for (hold, ways) in next.new_holds {
    rest = taken.get(hold) else panic("a hold leads only to better ones")
    tokens = tokens.add(rest.tokens.mul_int(ways))
    games = games.add(rest.games.mul_int(ways))
  }

  Stretch { tokens: next.per_way_out(tokens), games: next.per_way_out(games) }
}

// Returns the chance of an offer times what a stretch wins beyond the long-run return for its
// games, or 0 if it falls short. It's rounded only at the end, or it could miss a tie with a prize.
fn Stretch.worth(self, unheld: Stretch, hold_chance: Percent) -> Worth {
  excess = @tokens.mul(unheld.games).sub(unheld.tokens.mul(@games))
  if excess.sign() <= 0 { return 0 }
  divisor = unheld.games.mul_int(100).shl(fraction_bits - worth_bits)
  worth = excess.mul_int(hold_chance).div_rounded(divisor, :half_up)
    else panic("a stretch has at least one game")

  worth.to_i128() else panic("a stretch wins at most one prize")
}
