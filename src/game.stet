// One game, as the simulated player plays it.
import random
import ./cabinet { Cabinet, Draw, Outcome }
import ./hardware { Micros }
import ./machine { Feature }
import ./player { Player }

pub data Game {
  draw: Draw,
  held: List<Bool>,
  landing: List<Int>?,  // the stops before any nudge, or none if a reel slipped on its way there
  nudges: List<Int>,    // the reel that each one moved
  outcome: Outcome,
  duration: Micros,
}

// Every game takes the same random numbers, so a seed's draws don't depend on holds or faults.
pub fn draw_for(cabinet: Cabinet, edit rng: random.Rng) -> Draw {
  Draw {
    stops: cabinet.reels.map(reel => rng.below(reel.driver.stop_count)),
    gives_nudges: is_offered(cabinet.nudges, edit rng),
    gives_holds: is_offered(cabinet.holds, edit rng),
  }
}

fn is_offered(feature: Feature, edit rng: random.Rng) -> Bool { rng.below(100) < feature.chance }

pub fn play(edit cabinet: Cabinet, player: Player, take draw: Draw) -> Game {
  started_at = cabinet.now
  held = press_holds(edit cabinet, player)
  cabinet.spin(draw)
  landing = if cabinet.has_passed_checks() { cabinet.stops() } else { none }
  nudges = press_nudges(edit cabinet, player)
  outcome = cabinet.settle()
  Game { draw, held, landing, nudges, outcome, duration: cabinet.now - started_at }
}

fn press_holds(edit cabinet: Cabinet, player: Player) -> List<Bool> {
  var held = List.filled(cabinet.reels.size, false)
  if cabinet.holds_left == 0 { return held }
  var chosen = List<Int>()
  player.choose_holds(cabinet.table, cabinet.stops(), edit chosen)
  for reel in chosen { held[reel] = cabinet.hold(reel) }

  held
}

fn press_nudges(edit cabinet: Cabinet, player: Player) -> List<Int> {
  var made = List<Int>()
  if cabinet.nudges_left == 0 { return made }
  var chosen = List<Int>()
  player.choose_nudges(cabinet.table, cabinet.stops(), cabinet.held, edit chosen)
  for reel in chosen {
    // A slip ends the nudges early.
    if not cabinet.nudge(reel) { break }
    made.push(reel)
  }

  made
}
