// Machines for tests, and a plain model of which prize pays.
import random
import ./best_player { BestPlayer }
import ./machine { Feature, Machine, Pattern, Prize, Strip }
import ./paytable { Paytable }
import ./planner { Planner }
import ./player { Player }
import ./ranking { GoodHold, Ranking, worth_bits }

const symbols: List<Text> = ["a", "b", "c", "d", "e"]

// Makes a small machine whose prizes overlap and tie. Some have several mask words of prizes.
pub fn random_machine(seed: Int) -> Machine {
  var rng = random.new(seed)
  strips: List<Strip> = List.filled_by(rng.between(1, 4), _ => random_symbols(edit rng, 7))
  prize_count = if rng.chance(0.5) { rng.below(8) } else { rng.between(60, 140) }
  prizes = List.filled_by(prize_count, _ => Prize {
    tokens: rng.between(1, 9),
    patterns: strips.map(_ => random_pattern(edit rng)),
  })

  Machine { strips, prizes }
}

// Makes a machine with holds and nudges whose size may be just inside or outside what can be
// packed.
pub fn random_cabinet(seed: Int) -> Machine {
  var rng = random.new(seed)
  var strips: List<Strip> = List.filled_by(rng.between(1, 9), _ => random_symbols(edit rng, 12))
  if rng.chance(0.2) {
    strips[rng.below(strips.size)] =
      List.filled_by(rng.between(255, 257), stop => copy symbols[min(stop, 4)])
  }

  prize_count = if rng.chance(0.7) { rng.below(40) } else { [63, 64, 65, 255, 256][rng.below(5)] }
  prizes = List.filled_by(prize_count, _ => Prize {
    tokens: rng.between(1, 30),
    patterns: strips.map(_ => if rng.below(9) < strips.size - 3 {
      Pattern.anything
    } else {
      random_pattern(edit rng)
    }),
  })

  with_random_features(Machine { strips, prizes }, seed)
}

// Makes a machine that's small enough for the plain version of best play. Its reels may all be
// alike, which makes for ties, and its prizes are these multiples of a few tokens.
pub fn tiny_machine(seed: Int, multiples: [Int]) -> Machine {
  var rng = random.new(seed)
  reel_count = [1, 2, 2, 3, 3, 3, 4][rng.below(7)]
  longest = [6, 5, 3, 2][reel_count - 1]
  var strips: List<Strip> = List.filled_by(reel_count, _ => {
    var strip = List.filled_by(longest, stop => copy symbols[stop % 4])
    rng.shuffle(edit strip)
    if rng.chance(0.2) { strip.truncate(rng.between(1, longest)) }
    strip
  })

  if rng.chance(0.3) { strips = List.filled(reel_count, strips[0]) }
  prizes = List.filled_by(rng.below(5), _ => Prize {
    tokens: [1, 2, 2, 4, 9][rng.below(5)] * multiples[rng.below(multiples.size)],
    patterns: strips.map(strip => if rng.chance(0.2) {
      random_pattern(edit rng)
    } else {
      Pattern.one_of([strip[rng.below(strip.size)]])
    }),
  })

  chances = [0, 25, 50, 60, 75, 99, 100, 100]
  Machine {
    holds: Feature { chance: chances[rng.below(8)], most: min(rng.between(1, 3), reel_count - 1) },
    nudges: Feature { chance: chances[rng.below(8)], most: [0, 1, 1, 2, 3, 999][rng.below(6)] },
    strips,
    prizes,
  }
}

// Gives a machine holds and nudges, which may come never or always, and a hopper that runs empty.
pub fn with_random_features(machine: Machine, seed: Int) -> Machine {
  var rng = random.stream(seed, 99)
  chances = [0, 30, 70, 100]
  Machine {
    ..machine,
    holds: Feature { chance: chances[rng.below(4)], most: rng.below(machine.strips.size) },
    nudges: Feature { chance: chances[rng.below(4)], most: [0, 1, 2, 3, 999][rng.below(5)] },
    hopper_capacity: rng.between(1, 40),
  }
}

fn random_symbols(edit rng: random.Rng, most: Int) -> List<Text> {
  List.filled_by(rng.between(1, most), _ => copy symbols[rng.below(symbols.size)])
}

fn random_pattern(edit rng: random.Rng) -> Pattern {
  if rng.chance(0.1) { :anything } else { :one_of(random_symbols(edit rng, 2)) }
}

// Lists every way that the reels can stop.
pub fn every_line(machine: Machine) -> List<List<Int>> {
  var lines: List<List<Int>> = [[]]
  for strip in machine.strips {
    lines = lines.flat_map(line => List.filled_by(strip.size, stop => line + [stop]))
  }

  lines
}

// Compares the symbols' names, with no masks and no sorting.
pub fn plain_winner(machine: Machine, stops: [Int]) -> Prize? {
  var best: Prize? = none
  for prize in machine.prizes {
    var is_match = true
    for reel, pattern in prize.patterns {
      shown = machine.strips[reel][stops[reel]]
      if pattern is :one_of(wanted) and not wanted.has(shown) { is_match = false }
    }

    if is_match and prize.tokens > (best?.tokens else 0) { best = prize }
  }

  best
}

pub fn planner_for(machine: Machine) -> Planner {
  table = Paytable(machine)
  player = Player(table, machine.holds.most, machine.nudges.most)
  planner.for_machine(machine, table, player) else panic("the machine is too large to pack")
}

// Makes a player whose holds are worth a few whole tokens at random, so that many of them tie.
pub fn player_with_random_ranking(machine: Machine, seed: Int) -> BestPlayer {
  table = Paytable(machine)
  var player = BestPlayer(table, machine.nudges), rng = random.stream(seed, 98)
  holds = player.grid.holds(machine.holds.most)[1..]
    .map(hold => { GoodHold { hold, worth: rng.between(1, 9) << worth_bits } })

  player.ranking = Ranking(player.grid, table.prizes, holds)
  player
}

// Returns a generator whose next number is this one. The constants undo multiplying by 9 and by 5.
pub fn rng_giving(number: u64) -> random.Rng {
  unscrambled = (number *% 0x8e38_e38e_38e3_8e39).rotate_right(7) *% 0xcccc_cccc_cccc_cccd
  random.Rng.from_stand_in((0x9e37_79b9_7f4a_7c15, unscrambled, 0x1234_5678_9abc_def1, 7))
    else panic("the state isn't all zeros")
}
