import ./helpers { tiny_machine }
import ./machine_file
import ./plain_best { presses }

fn expect_plain_choices(machine: Machine) {
  table = Paytable(machine)
  player = find(machine, table)
  (plain, _) = plain_best.find(machine)
  var chosen = List<Int>()
  for stops, holds in plain.holds {
    player.choose_holds(table, stops, edit chosen)
    expect chosen == holds
  }

  for (stops, held), way in plain.nudges {
    player.choose_nudges(table, stops, held, edit chosen)
    expect chosen == presses(way)
  }
}

test "every choice is the plain version's, ties included" (seed: Int) {
  expect_plain_choices(tiny_machine(seed, [1, 1, 10]))
}

test "a few tokens still count beside the largest prizes" (seed: Int) {
  expect_plain_choices(tiny_machine(seed, [1, Int.max_value() / 9, Int.max_value() / 9 - 1]))
}

expect not is_too_large(6, Integer.from_int(50_000_000))
expect is_too_large(6, Integer.from_int(50_000_001))
expect is_too_large(6, Integer.from_int(10).pow(30))
expect is_too_large(7, Integer.from_int(1))

fn holds_at(machine: Machine, stops: [Int]) -> List<Int> {
  table = Paytable(machine)
  var holds = List<Int>()
  find(machine, table).choose_holds(table, stops, edit holds)
  holds
}

test "reels 1 and 4 are held before 2 and 3" {
  design = "reel a b\n".repeat(4) + "prize 9 b b b b\nprize 9 a a a a\nhold 50% 2"
  expect holds_at(machine_file.parse(design), each([0, 1, 1, 0], [1, 0, 0, 1])) == [0, 3]
}

test "nothing is held if nothing can be won, though holds are always on offer" {
  machine = machine_file.parse("reel a b\nreel b c\nprize 9 a a\nhold 100% 1")
  expect holds_at(machine, [0, 0]) == []
}

test "a small prize within reach is passed up, to set up a hold" {
  design = "reel x c a\nreel x y z a\nprize 99 a a\nprize 1 c *\nhold 100% 1\nnudge 10% 2"
  machine = machine_file.parse(design)
  table = Paytable(machine)
  var nudges = List<Int>()
  find(machine, table).choose_nudges(table, [0, 0], [false, false], edit nudges)
  expect nudges == [0, 0]
}

// A gain such as 4/3 has no exact binary form, though 75% of it does.
test "a prize ties with a hold that's worth just as much" {
  prizes = "prize {each(2..20)} a a\nprize {each(1, 2)} c *"
  features = "hold {each(30, 60, 75)}% 1\nnudge 100% {each(1, 2)}"
  reels = "reel x {each("c a", "a c")}\nreel x {each("a", "x a")}"
  expect_plain_choices(machine_file.parse("{reels}\n{prizes}\n{features}"))
}
