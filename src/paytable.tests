import ./helpers { every_line, plain_winner, random_machine }
import ./machine_file

test "the masks pick the same prize as comparing names does" (seed: Int) {
  machine = random_machine(seed)
  paytable = Paytable(machine)
  for stops in every_line(machine) {
    expect paytable.winner(stops).map(rank => paytable.prizes[rank]) == plain_winner(machine, stops)
  }
}

test "the largest prize pays, and the first of equal ones" {
  text = "reel a b\nreel a b\nprize 1 a *\nprize 5 * a\nprize 5 a a"
  paytable = Paytable(machine_file.parse(text))
  expect paytable.prizes[0].patterns == [:anything, :one_of(["a"])]
  expect paytable.winner([0, 0]) == 0
  expect paytable.winner([0, 1]) == 2
  expect paytable.winner([1, 1]) is none
}

test "prizes on both sides of a word's edge are found" {
  names = List.filled_by(130, n => "s{n}")
  prizes = List.filled_by(130, n => "prize {200 - n} s{n}")
  paytable = Paytable(machine_file.parse("reel {names.join(" ")}\n{prizes.join("\n")}"))
  for stop in 0..130 {
    expect paytable.winner([stop]) == stop
    expect best_in(intersection(paytable.all_prizes(), paytable.masks(0)[stop])) == stop
    for rank in 0..130 { expect paytable.fits(rank, 0, stop) == (rank == stop) }
  }
}
