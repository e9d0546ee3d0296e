import ./helpers { every_line, plain_winner, random_machine }
import ./machine_file

test "the counts are those of trying every outcome" (seed: Int) {
  machine = random_machine(seed)
  table = Paytable(machine)
  lines = every_line(machine)
  winners = lines.filter_map(stops => plain_winner(machine, stops))

  odds = count(table)
  expect odds.outcomes.to_int() == lines.size
  expect odds.wins.to_int() == winners.size
  expect odds.tokens_returned.to_int() == winners.sum(prize => Int(prize.tokens))
  for rank, prize in table.prizes {
    is_repeat = table.prizes[..rank].has(prize)
    expect odds.ways[rank].to_int()
      == if is_repeat { 0 } else { winners.count(won => won == prize) }
  }
}

test "counts beyond 64 bits are exact" {
  reels = "reel a b b b b b b b b b\n".repeat(30)
  prizes = "prize 9000000000000000000 {"a ".repeat(30)}\nprize 2 a {"* ".repeat(29)}"
  odds = count(Paytable(machine_file.parse(reels + prizes)))
  expect odds.outcomes.decimal() == "1" + "0".repeat(30)
  expect odds.ways.map(ways => ways.decimal()) == ["1", "9".repeat(29)]
  expect odds.tokens_returned.decimal() == "200000000008999999999999999998"
}

test "a prize for each of many reels is counted quickly" {
  reels = "reel a b\n".repeat(100)
  prizes = List.filled_by(100, n => "prize 1 {"* ".repeat(n)} a {"* ".repeat(99 - n)}")
  odds = count(Paytable(machine_file.parse(reels + prizes.join("\n"))))
  for rank, ways in odds.ways { expect ways == Integer.from_int(2).pow(99 - rank) }
}
