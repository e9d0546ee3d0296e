import random
import ./helpers { every_line, plain_winner, random_machine }
import ./machine_file

test "a line's cell has the prize that its symbols pay" (seed: Int) {
  machine = random_machine(seed)
  table = Paytable(machine)
  grid = Grid(table)
  lines = every_line(machine)
  expect Set.of(lines.map(stops => grid.line_at(stops))) == Set.of(grid.lines_from(no_hold))
  for stops in lines {
    winner = grid.winner(grid.line_at(stops))
    expect winner.map(rank => copy table.prizes[rank]) == plain_winner(machine, stops)
  }
}

// The third reel has one kind, and the others have two.
fn example() -> Grid {
  Grid(Paytable(machine_file.parse("reel a b c\n".repeat(5) + "prize 9 a a * a a")))
}

test "holds come with the fewest reels first, and then the leftmost" {
  grid = example()
  var names = grid.holds(2).map(hold => {
    [1, 2, 3, 4, 5].filter(reel => grid.axes[reel - 1].is_held_in(hold)).map(n => "{n}").join("")
  })

  expect names.size == 1 + 4 * 2 + 6 * 4
  names.dedup()
  expect names.join(" ") == " 1 2 4 5 12 14 15 24 25 45"
}

test "the least numbers spread from holds to their lines, and are gathered back" (seed: Int) {
  grid = example()
  holds = grid.holds(4)
  var rng = random.new(seed)
  numbers = List.filled_by(grid.size(), _ => u32(rng.below(1000)))
  var spread = copy numbers, gathered = copy numbers
  grid.spread_from_holds(edit spread)
  grid.gather_from_lines(edit gathered)
  for hold in holds {
    expect gathered[hold] == grid.lines_from(hold).map(line => numbers[line]).min()
  }

  line = grid.lines_from(no_hold)[rng.below(16)]
  parts = holds.filter(hold => grid.lines_from(hold).has(line))
  expect spread[line] == parts.map(hold => numbers[hold]).min()
}
