// The usual player's holds. It aims at the one prize whose expected value holds would raise most.
import ./aim
import ./hold_list { HoldList }
import ./hold_pruner { HoldPruner }
import ./hold_weigher { HoldWeigher }
import ./machine { Count }
import ./paytable { Paytable }

// The ways to hold double with each reel. Past this many, they're weighed game by game instead.
pub const default_most_listed = 2048

// All three choose the same holds, and differ only in speed.
pub type HoldChooser = listed(HoldList) | pruned(HoldPruner) | weighed(HoldWeigher)

// Picks the quickest that suits the machine.
pub fn HoldChooser.new(table: Paytable, most_holds: Count, most_listed: Int) -> HoldChooser {
  claim result.most_holds() == most_holds

  aims = aim.for_each_prize(table)
  if hold_list.for_aims(table, aims, most_holds, most_listed) is some(list) { return :listed(list) }
  weigher = HoldWeigher { most_holds, aims }
  if hold_pruner.saves_time(table) { :pruned(HoldPruner(weigher)) } else { :weighed(weigher) }
}

pub fn HoldChooser.most_holds(self) -> Count {
  match self {
    :listed(list) => list.most_holds
    :pruned(pruner) => pruner.weigher.most_holds
    :weighed(weigher) => weigher.most_holds
  }
}

// Lists the reels to hold.
pub inline fn HoldChooser.choose(self, table: Paytable, stops: [Int], edit best: List<Int>) {
  claim best.size <= @most_holds()

  match self {
    :listed(list) => list.choose(stops, edit best)
    :pruned(pruner) => pruner.choose(table, stops, edit best)
    :weighed(weigher) => weigher.choose(table, stops, edit best)
  }
}
