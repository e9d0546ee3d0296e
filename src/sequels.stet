// What comes of a game with a given hold: a prize, the same hold again, another one, or nothing.
import big { Integer }
import parallel
import ./best_player { BestPlayer }
import ./grid { Cell, no_hold }
import ./machine { Machine }
import ./paytable { Rank }
import ./prospects

// These count equally likely ways, over the landings and both offers.
pub data Sequels {
  all_ways: Int,
  ways_out: Int,  // all but those in which the same reels are held again
  wins: List<(Rank, Int)> = [],
  new_holds: List<(Cell, Int)> = [],
}

pub fn count(machine: Machine, player: BestPlayer, hold: Cell) -> Sequels {
  ends = prospects.count(player, machine.nudges.chance, hold)
  var sequels = Sequels { all_ways: 100 * ends.all_ways, ways_out: 100 * ends.all_ways }
  for place, ways in ends.ways {
    match player.ranking.payoffs[place] {
      :prize(rank) => sequels.wins.push((rank, 100 * ways))
      :loss(next) if next == no_hold => {}
      :loss(next) if next == hold => sequels.ways_out -= machine.holds.chance * ways
      :loss(next) => sequels.new_holds.push((next, machine.holds.chance * ways))
    }
  }

  sequels
}

// The cores share this many holds at a time. It changes only the speed and the memory.
pub const group_size = 4096

// Counts on all the cores, and hands over the holds in order.
pub fn count_each(machine: Machine, player: BestPlayer, holds: [Cell], visit: fn(Cell, Sequels)) {
  for group in holds.chunks(group_size) {
    counted = parallel.map(group, hold => count(machine, player, hold))
    for at, hold in group { visit(hold, counted[at]) }
  }
}

// A hold is played until it takes a way out, so dividing by those accounts for all of its repeats.
pub fn Sequels.per_way_out(self, amount: Integer) -> Integer {
  amount.div_rounded(Integer.from_int(@ways_out), :half_up)
    else panic("a hold that could only lose forever is never taken")
}
