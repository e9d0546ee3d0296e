// These put a missed step exactly where a random one seldom falls.
import random
import ./cabinet { Draw }
import ./fault_log { FaultLog }
import ./game { Game }
import ./hardware { OutOfTime }
import ./helpers { planner_for }
import ./long_run
import ./machine { Machine, Positive }
import ./machine_file
import ./misses { Wear }
import ./planted_misses { cabinet_missing }
import ./player { Player }
import ./reel { Reel }

// Returns the pulses to miss on each reel, if only this one misses one.
fn one_miss(worn: Int, pulse: Int) -> List<List<Int>> {
  var pulses = List.filled(worn, List<Int>())
  pulses.push([pulse])
  pulses
}

fn meters(cabinet: Cabinet) -> List<Int> {
  [cabinet.now, cabinet.spins, cabinet.void_spins, cabinet.tokens_won, cabinet.hopper.paid_out]
}

fn motors(cabinet: Cabinet) -> List<(Int, Int, Int)> {
  cabinet.reels.map(each => (each.motor.position, each.motor.pulses, each.motor.missed_steps))
}

// Plays the same games in batches and one at a time, and returns them.
fn expect_same_as_singly(machine: Machine, cabinet: Cabinet, spins: Int) -> List<Game> {
  runner = Runner(planner_for(machine), cabinet, Score(machine.prizes.size))
  (batched, _) = long_run.play(runner, spins, 8, random.new(1)).finish()

  player = Player(cabinet.table, machine.holds.most, machine.nudges.most)
  var single = copy cabinet, rng = random.new(1), games = List<Game>()
  var played = Game { draw: Draw { stops: List.filled(machine.strips.size, 0) } }
  for _ in 0..spins {
    if single.phase is :out_of_service { break }
    played.redraw(single, edit rng)
    played.play(edit single, player)
    if single.phase is :needs_service { single.service(played.holds) }
    games.push(played)
  }

  expect meters(batched) == meters(single) and motors(batched) == motors(single)
  expect batched.log.entries == single.log.entries and batched.phase == single.phase
  games
}

const design = """
  reel a b c d e
  reel a b c d
  prize 5 a a
  prize 4 b b
  prize 3 c c
  prize 6 d d
  hold 100% 1
  nudge 50% 3
  hopper 4
  """

test "a step that's missed at any pulse of two batches voids just the game that it's in" {
  machine = machine_file.parse(design)
  worn = each(0, 1)
  service_after: Positive? = each(none, 1)
  var voided = List<(Int, Game)>()
  for pulse in 1..1800 {
    cabinet = cabinet_missing(machine, one_miss(worn, pulse), service_after)
    for index, played in expect_same_as_singly(machine, cabinet, 16) {
      if played.outcome is :void { voided.push((index, played)) }
    }
  }

  expect voided.any(((_, played)) => not played.nudges.is_empty())
  expect voided.any(((_, played)) => not played.holds.is_empty())
  expect voided.any(((index, _)) => index % 8 == 7) and voided.any(((index, _)) => index == 8)
  expect voided.size < 1799  // so the last misses came after the last game
}

test "a step that's missed just as the packed room runs out voids one game" {
  machine = machine_file.parse(design)
  pulse = steps_per_symbol * (room.most_packed + each(-1, 0, 1, 40)) + each(0, 1)
  games = expect_same_as_singly(machine, cabinet_missing(machine, one_miss(1, pulse)), 3000)
  expect games.count(played => played.outcome is :void) == 1
}

test "any of eight of the longest reels can slip among the most nudges" {
  strip = "reel a {"b ".repeat(255)}\n"
  machine = machine_file.parse(strip.repeat(8) + "prize 9 * * * * * * * a\nnudge 100% 127")
  games = expect_same_as_singly(machine, cabinet_missing(machine, one_miss(each(0..8), 9000)), 40)
  expect games.count(played => played.outcome is :void) == 1
  expect games.any(played => played.nudges.size > 100)
}

// The second reel lands after as many pulses as a good one takes, and then never turns again.
test "a reel that jams in a service ends the batch there" {
  machine = machine_file.parse("reel a b c\nreel a b c")
  var good = cabinet_missing(machine, one_miss(0, 9999))
  good.spin(expect_same_as_singly(machine, good, 1)[0].draw)
  dead = List.filled_by(99, n => good.reels[1].motor.pulses + n)
  cabinet = cabinet_missing(machine, [[8], dead], service_after: 1)
  expect expect_same_as_singly(machine, cabinet, 16).size == 1
}

test "a game that's always void ends the run at closing time" {
  machine = machine_file.parse("reel a b c d e f g h i j")
  reels: List<Reel> = [Reel(10, 1, :at_random(Wear(4, random.new(1))))]
  var cabinet = Cabinet(machine, reels, FaultLog(0))
  cabinet.play_planned_win(0, closing_time - 1m.micros())
  runner = Runner(planner_for(machine), cabinet, Score(0))
  expect long_run.play(runner, 1 << 60, 8, random.new(1)) fails OutOfTime {}
}
