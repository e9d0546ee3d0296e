// The plain version of best play, from the words of its rules. It tries every choice at every stop.
import ./machine { Machine }

// Lists each way to nudge as its reels' nudges, in the order that settles a tie: the fewest, then
// the most on reel 1, then on reel 2, and so on. A whole turn of a reel is left out.
pub fn ways_to_nudge(machine: Machine, held: [Bool]) -> List<List<Int>> {
  most = if machine.nudges.chance > 0 { machine.nudges.most } else { 0 }
  var ways: List<List<Int>> = [[]]
  for reel, strip in machine.strips {
    choices = if held[reel] { 1 } else { strip.size }
    ways = ways.flat_map(way => List.filled_by(choices, count => way + [count]))
    ways.retain(way => way.sum() <= most)
  }

  ways.sorted_by(way => (way.sum(), way.map(count => -count)))
}

pub fn after_nudges(machine: Machine, stops: [Int], way: [Int]) -> List<Int> {
  List.filled_by(stops.size, reel => (stops[reel] + way[reel]) % machine.strips[reel].size)
}

// Lists the reel to nudge each time, from left to right.
pub fn presses(way: [Int]) -> List<Int> {
  var reels = List<Int>()
  for reel, count in way { reels += List.filled(count, reel) }
  reels
}
