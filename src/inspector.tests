import ./cabinet { Draw }
import ./machine_file
import ./planted_misses { cabinet_missing }
import ./player { Player }

type Played { before: Snapshot, game: Game, cabinet: Cabinet }

// Plays a game that lands on a and c, and is nudged to a and a, which wins 7. Its first reel misses
// these pulses.
fn nudged_win(missed_pulses: List<Int>) -> Played {
  machine = machine_file.parse("reel a b c\nreel a b c\nprize 7 a a\nnudge 50% 2")
  var cabinet = cabinet_missing(machine, [missed_pulses])
  before = Snapshot(cabinet)
  player = Player(cabinet.table, 0, 2)
  var played = Game { draw: Draw { stops: [0, 2], gives_nudges: true } }
  played.play(edit cabinet, player)
  Played { before, game: played, cabinet }
}

fn Played.breach(self) -> Breach? { find_breach(@before, @game, @cabinet) }

test "a fair win and a fair void spin pass" {
  win = nudged_win([])
  expect win.game.landing == [0, 2] and win.game.nudges == [1] and win.game.outcome == :won(0)
  expect win.breach() is none

  slip = nudged_win([8])
  expect not slip.game.has_landed() and slip.game.nudges == [] and slip.game.outcome == :void
  expect slip.breach() is none
}

// The controller can't be made to break a rule, so these falsify the records instead.
test "notices a held reel that moved" {
  var played = nudged_win(each([], [8]))
  played.game.holds.push(1)
  expect played.breach() == :held_reel_moved(1)
}

test "notices a reel that's on the wrong symbol" {
  var played = nudged_win([])
  played.game.nudges.push(1)
  expect played.breach() == :wrong_landing(1)
}

test "notices a missed step that didn't void the spin" {
  var played = nudged_win([])
  played.before.motors[0].missed_steps -= 1
  expect played.breach() == :missed_step_ignored
}

test "notices a good spin that was voided" {
  var played = nudged_win([])
  played.game.outcome = :void
  expect played.breach() == :void_without_cause
}

test "notices a token that came back twice" {
  var played = nudged_win([8])
  played.before.paid_out -= 1
  expect played.breach() == :wrong_payment(2, 1)
}

test "notices a reel that was still turning after the payment" {
  var played = nudged_win([])
  played.cabinet.spin(Draw { stops: [0, 0] })
  expect played.breach() == :paid_while_moving
}
