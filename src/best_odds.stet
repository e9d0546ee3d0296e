// The long-run odds of the best player's own choices.
//
// It starts a great many games with no hold, and shares them out by the exact counts among the
// prizes and the holds that they lead to, until none has a hold left.
import big { Integer }
import ./best_player { BestPlayer }
import ./grid { Cell, no_hold }
import ./machine { Machine }
import ./odds { Odds }
import ./paytable { Paytable }
import ./sequels

// The outcomes of these odds are games, so that they're read just as the exact odds are.
pub data BestOdds { odds: Odds, held_games: Integer }

// It starts 10 to this power of games for each outcome. Shares are rounded to whole games, which is
// then far too little to show, even in the return of the largest prize.
const spare_digits = 60

pub fn count(machine: Machine, table: Paytable, player: BestPlayer) -> BestOdds {
  var unheld_games = Integer.from_int(10).pow(spare_digits)
  for strip in machine.strips { unheld_games = unheld_games.mul_int(strip.size) }

  var games = zero(), wins = List.filled(table.prizes.size, zero())
  var arrivals = Map<Cell, Integer>()
  arrivals[no_hold] = unheld_games

  // A hold leads only to itself and to better ones, so all of its games have arrived by its turn.
  sequels.count_each(machine, player, player.ranking.holds().reversed(), (hold, next) => {
    arrived = arrivals.swap_remove(hold) else return
    each_way = next.per_way_out(arrived)
    games = games.add(each_way.mul_int(next.all_ways))
    for (rank, ways) in next.wins { wins[rank] = wins[rank].add(each_way.mul_int(ways)) }
    for (better, ways) in next.new_holds {
      edit waiting = arrivals.get_or_insert(better, zero())
      waiting = waiting.add(each_way.mul_int(ways))
    }
  })

  var all_wins = zero(), tokens_returned = zero()
  for rank, won in wins {
    all_wins = all_wins.add(won)
    tokens_returned = tokens_returned.add(won.mul_int(table.prizes[rank].tokens))
  }

  BestOdds {
    held_games: games.sub(unheld_games),
    odds: Odds { outcomes: games, ways: wins, wins: all_wins, tokens_returned },
  }
}

fn zero() -> Integer { Integer.from_int(0) }
