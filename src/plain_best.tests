// The plain version of best play, from the words of its rules. It tries every choice at every stop,
// and works in exact fractions.
import big { Integer }
import ./helpers { every_line, plain_winner }
import ./machine { Machine }
import ./paytable { Paytable }
import ./strategy { Strategy }

// Lists each way to nudge as its reels' nudges, in the order that settles a tie: the fewest, then
// the most on reel 1, then on reel 2, and so on. A whole turn of a reel is left out.
pub fn ways_to_nudge(machine: Machine, held: [Bool]) -> List<List<Int>> {
  most = if machine.nudges.chance > 0 { machine.nudges.most } else { 0 }
  var ways: List<List<Int>> = [[]]
  for reel, strip in machine.strips {
    choices = if held[reel] { 1 } else { strip.size }
    ways = ways.flat_map(way => List.filled_by(choices, count => way + [count]))
    ways.retain(way => way.sum() <= most)
  }

  ways.sorted_by(way => (way.sum(), way.map(count => -count)))
}

pub fn after_nudges(machine: Machine, stops: [Int], way: [Int]) -> List<Int> {
  List.filled_by(stops.size, reel => (stops[reel] + way[reel]) % machine.strips[reel].size)
}

// Lists the reel to nudge each time, from left to right.
pub fn presses(way: [Int]) -> List<Int> {
  var reels = List<Int>()
  for reel, count in way { reels += List.filled(count, reel) }
  reels
}

// Lists each set of reels that may be held, in the order that settles a tie.
fn ways_to_hold(machine: Machine) -> List<List<Int>> {
  most = if machine.holds.chance > 0 { machine.holds.most } else { 0 }
  var ways: List<List<Int>> = [[]]
  for reel in 0..machine.strips.size { ways += ways.map(way => way + [reel]) }
  ways.filter(way => way.size <= most).sorted_by(way => (way.size, copy way))
}

// How a game starts: the stop of each held reel, and none for each that spins.
type Start = List<Int?>

fn start_after(stops: [Int], holds: [Int]) -> Start {
  List.filled_by(stops.size, reel => if holds.has(reel) { stops[reel] } else { none })
}

fn fits(start: Start, stops: [Int]) -> Bool {
  List.filled_by(stops.size, reel => start[reel] else stops[reel]) == stops
}

// A choice for everything that the player can see.
pub data PlainBest {
  holds: Map<List<Int>, List<Int>> = Map(),                 // the reels, by the losing line
  nudges: Map<(List<Int>, List<Bool>), List<Int>> = Map(),  // the way, by that and the held reels
}

pub PlainBest is Strategy {
  fn choose_holds(self, _table: Paytable, stops: [Int], edit holds: List<Int>) {
    holds = @holds.get(stops) else []
  }

  fn choose_nudges(self, _table: Paytable, stops: [Int], held: [Bool], edit nudges: List<Int>) {
    nudges = presses(@nudges.get((copy stops, copy held)) else [])
  }
}

type Model {
  machine: Machine,
  lines: List<List<Int>>,
  ranks: Map<List<Int>, Int>,  // of the prize, by winning line
  tokens: List<Int>,           // by rank
  starts: Map<Start, Int>,     // The first has no hold.
}

fn Model.new(machine: Machine) -> Model {
  prizes = Paytable(machine).prizes
  lines = every_line(machine)
  var ranks = Map<List<Int>, Int>(), starts = Map<Start, Int>()
  for stops in lines {
    if plain_winner(machine, stops) is some(prize) {
      ranks[stops] = prizes.find(prize) else panic("the table has every prize")
    }

    for way in ways_to_hold(machine) {
      index = starts.size
      _ = starts.get_or_insert(start_after(stops, way), index)
    }
  }

  Model { machine, lines, ranks, tokens: prizes.map(prize => Int(prize.tokens)), starts }
}

fn Model.index_after(self, stops: [Int], holds: [Int]) -> Int {
  @starts.get(start_after(stops, holds)) else panic("those holds aren't allowed")
}

// What a player gets in the long run. Each number is over `games`.
pub data LongRun {
  games: Integer,
  wins: List<Integer>,  // by rank
  held_games: Integer,
  gains: List<Integer>,  // the tokens that each start is worth, beyond the first
}

// For each start, its gain plus the long-run rate is what its game pays plus the next start's gain.
// The first gain is 0, so its column stands for the rate. There's a right-hand side for each prize,
// and one for the games with a hold.
fn Model.equations(self, player: PlainBest) -> List<List<Int>> {
  size = @starts.size
  var rows = List<List<Int>>()
  for start, index in @starts {
    var row = List.filled(size + @tokens.size + 1, 0), all_ways = 0
    held = start.map(stop => stop is not none)
    for landing in @lines.filter(stops => fits(start, stops)) {
      way = player.nudges.get((copy landing, copy held)) else landing.map(_ => 0)
      nudged = after_nudges(@machine, landing, way)
      chance = Int(@machine.nudges.chance)
      for (stops, ways) in [(copy landing, 100 - chance), (nudged, chance)] {
        all_ways += 100 * ways
        if @ranks.get(stops) is some(rank) {
          row[size + rank] += 100 * ways
        } else {
          row[@index_after(stops, player.holds.get(stops) else [])] -= @machine.holds.chance * ways
        }
      }
    }

    row[index] += all_ways
    row[0] = all_ways
    if index > 0 { row[size + @tokens.size] = all_ways }
    rows.push(row)
  }

  rows
}

// Gauss-Jordan elimination without fractions, which leaves one number all along the diagonal.
fn eliminate(edit rows: List<List<Integer>>) {
  var divisor = Integer.from_int(1)
  for column in 0..rows.size {
    found = rows[column..].find_where(row => not row[column].is_zero())
    rows.swap(column, column + (found else panic("the long run depends on the start")))
    if rows[column][column].sign() < 0 { rows[column] = rows[column].map(item => item.neg()) }
    pivot = copy rows[column]
    for index, edit row in rows {
      if index == column { continue }
      factor = copy row[column]
      for at, edit item in row {
        scaled = item.mul(pivot[column]).sub(factor.mul(pivot[at]))
        item = scaled.div_rounded(divisor, :half_up) else panic("a pivot isn't zero")
      }
    }

    divisor = pivot[column]
  }
}

fn Model.long_run(self, player: PlainBest) -> LongRun {
  var rows = @equations(player).map(row => row.map(number => Integer.from_int(number)))
  eliminate(edit rows)
  size = rows.size
  var gains = List.filled(size, Integer.from_int(0))
  for index in 1..size {
    for rank, tokens in @tokens {
      gains[index] = gains[index].add(rows[index][size + rank].mul_int(tokens))
    }
  }

  rates = rows[0]
  wins = copy rates[size..rates.size - 1]
  LongRun { games: rates[0], wins, held_games: rates[rates.size - 1], gains }
}

fn first_best(ways: [List<Int>], worth_of: fn([Int]) -> Integer) -> List<Int> {
  var best = 0
  worths = ways.map(way => worth_of(way))
  for index, worth in worths {
    if worth.compare(worths[best]) > 0 { best = index }
  }

  ways[best]
}

// Returns the choices that are best, if the starts are worth what they are in this long run.
fn Model.best_reply(self, run: LongRun) -> PlainBest {
  var player = PlainBest {}, worths = Map<List<Int>, Integer>()
  holds = ways_to_hold(@machine)
  for stops in @lines {
    if @ranks.get(stops) is some(rank) {
      worths[stops] = run.games.mul_int(@tokens[rank]).mul_int(100)
    } else {
      best = first_best(holds, way => copy run.gains[@index_after(stops, way)])
      worths[stops] = run.gains[@index_after(stops, best)].mul_int(@machine.holds.chance)
      player.holds[stops] = best
    }
  }

  for reels in holds {
    held = List.filled_by(@machine.strips.size, reel => reels.has(reel))
    ways = ways_to_nudge(@machine, held)
    for stops in @lines.filter(line => not @ranks.has(line)) {
      player.nudges[(copy stops, copy held)] = first_best(ways, way => {
        worths.get(after_nudges(@machine, stops, way)) else panic("every line has a worth")
      })
    }
  }

  player
}

// Returns a player whose every choice is the best by its own long run, which no other can then
// beat.
pub fn find(machine: Machine) -> (PlainBest, LongRun) {
  model = Model(machine)
  var player = PlainBest {}
  loop {
    run = model.long_run(player)
    reply = model.best_reply(run)
    if reply == player { return (player, run) }
    player = reply
  }
}
