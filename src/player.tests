import ./helpers { every_line, plain_winner, random_machine }
import ./machine_file

fn example() -> Paytable {
  reels = "reel a b c c\nreel a a b c\nreel a b c d\n"
  Paytable(machine_file.parse(reels + "prize 50 a a a\nprize 5 b b *\nprize 99 d d d"))
}

test "holds the reels that help most" {
  table = example()
  player = Player(table)
  expect player.choose_holds(table, [0, 0, 2], 2) == [0, 1]
  expect player.choose_holds(table, [2, 0, 0], 1) == [2]
  expect player.choose_holds(table, [1, 3, 2], 2) == [0]
  expect player.choose_holds(table, [2, 3, 3], 2) == []
}

test "gives up on a prize that no number of nudges can reach" {
  expect choose_nudges(example(), [3, 3, 0], [false; 3], Int.max_value()) == [0, 1]
}

test "nudges reach the largest prize that any nudges could" (seed: Int, held: [Bool; 4], most: u8) {
  machine = random_machine(seed)
  allowed = Int(most) % 5
  lines = every_line(machine)
  start = lines[seed.floor_mod(lines.size)]
  var best = 0
  for line in lines {
    distances =
      List.filled_by(line.size, i => (line[i] - start[i]).floor_mod(machine.strips[i].size))
    moves_held = List.filled_by(line.size, i => held[i] and distances[i] > 0).has(true)
    if distances.sum() <= allowed and not moves_held {
      best = max(best, plain_winner(machine, line)?.tokens else 0)
    }
  }

  nudges = choose_nudges(Paytable(machine), start, held, allowed)
  expect nudges.size <= allowed and not nudges.any(reel => held[reel])
  var stops = copy start
  for reel in nudges { stops[reel] = (stops[reel] + 1) % machine.strips[reel].size }
  expect (plain_winner(machine, stops)?.tokens else 0) == best
}
