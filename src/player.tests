import random
import ./helpers { every_line, plain_winner, random_machine }
import ./machine { Machine, Pattern, Prize, Strip }
import ./machine_file
import ./plain_player

fn choose_holds(table: Paytable, stops: [Int], most: Int) -> List<Int> {
  var holds = List<Int>()
  Player(table, most, 0).choose_holds(table, stops, edit holds)
  holds
}

fn choose_nudges(table: Paytable, stops: [Int], held: [Bool], most: Int) -> List<Int> {
  var nudges = List<Int>()
  Player(table, 0, most).choose_nudges(table, stops, held, edit nudges)
  nudges
}

fn example() -> Paytable {
  reels = "reel a b c c\nreel a a b c\nreel a b c d\n"
  Paytable(machine_file.parse(reels + "prize 50 a a a\nprize 5 b b *\nprize 99 d d d"))
}

test "holds the reels that help most" {
  table = example()
  expect choose_holds(table, [0, 0, 2], 2) == [0, 1]
  expect choose_holds(table, [2, 0, 0], 1) == [2]
  expect choose_holds(table, [1, 3, 2], 2) == [0]
  expect choose_holds(table, [2, 3, 3], 2) == []
}

test "gives up on a prize that no number of nudges can reach" {
  expect choose_nudges(example(), [3, 3, 0], [false; 3], Int.max_value()) == [0, 1]
}

test "nudges reach the largest prize that any nudges could" (seed: Int, held: [Bool; 4], most: u8) {
  machine = random_machine(seed)
  allowed = Int(most) % 5
  lines = every_line(machine)
  start = lines[seed.floor_mod(lines.size)]
  var best = 0
  for line in lines {
    distances =
      List.filled_by(line.size, i => (line[i] - start[i]).floor_mod(machine.strips[i].size))
    moves_held = List.filled_by(line.size, i => held[i] and distances[i] > 0).has(true)
    if distances.sum() <= allowed and not moves_held {
      best = max(best, plain_winner(machine, line)?.tokens else 0)
    }
  }

  nudges = choose_nudges(Paytable(machine), start, held, allowed)
  expect nudges.size <= allowed and not nudges.any(reel => held[reel])
  var stops = copy start
  for reel in nudges { stops[reel] = (stops[reel] + 1) % machine.strips[reel].size }
  expect (plain_winner(machine, stops)?.tokens else 0) == best
}

test "chooses as the plain player does" (seed: Int, held: [Bool; 4], most: u8, is_listed: Bool) {
  machine = random_machine(seed)
  table = Paytable(machine)
  allowed = Int(most) % 8
  player = Player(table, allowed, allowed, if is_listed { default_most_listed } else { 0 })
  plain = plain_player.Player(table)
  lines = every_line(machine)
  var chosen = List<Int>()
  for index in 0..min(lines.size, 20) {
    stops = lines[index * 101 % lines.size]
    player.choose_holds(table, stops, edit chosen)
    expect chosen == plain.choose_holds(table, stops, allowed)
    player.choose_nudges(table, stops, held, edit chosen)
    expect chosen == plain_player.choose_nudges(table, stops, held, allowed)
  }
}

// Makes a machine with hundreds of prizes. If its reels are alike, many gains tie, or differ only
// in how they're rounded. Some prizes can't be won.
fn crowded_machine(edit rng: random.Rng) -> Machine {
  var strips: List<Strip> = List.filled_by(rng.between(2, 9), _ => {
    List.filled_by(rng.between(1, 23), _ => "{rng.below(7)}")
  })

  if rng.chance(0.5) { strips = List.filled(strips.size, strips[0]) }
  most_tokens = [1, 3, 500][rng.below(3)]
  prizes = List.filled_by(rng.between(120, 330), _ => Prize {
    tokens: rng.between(1, most_tokens),
    patterns: strips.map(_ => if rng.chance(0.3) {
      Pattern.anything
    } else {
      Pattern.one_of(["{rng.below(7)}"])
    }),
  })

  Machine { strips, prizes }
}

test "no prize that's ruled out would have changed the holds" (seed: Int) {
  var rng = random.new(seed), chosen = List<Int>()
  machine = crowded_machine(edit rng)
  table = Paytable(machine)
  most = rng.between(1, machine.strips.size - 1)
  player = Player(table, most, 0, most_listed: 0)
  plain = plain_player.Player(table)
  for _ in 0..20 {
    stops = machine.strips.map(strip => rng.below(strip.size))
    player.choose_holds(table, stops, edit chosen)
    expect chosen == plain.choose_holds(table, stops, most)
  }
}
