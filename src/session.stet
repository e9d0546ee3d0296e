// Turns a cabinet on and plays many games on it, inspecting each and keeping score.
import random
import ./cabinet { Cabinet, Draw }
import ./fault_log { FaultLog }
import ./game { Game }
import ./hardware { steps_per_symbol }
import ./inspector { Snapshot }
import ./machine { Count, Machine, Positive }
import ./misses { Misses }
import ./player { Player }
import ./reel { Reel }
import ./score { Score }

pub data Plan {
  spins: Count,
  seed: Int,
  miss_one_in: Positive? = none,
  samples: Count = 0,
  log_limit: Count = 0,
}

pub type Session {
  pub readonly cabinet: Cabinet,
  pub readonly samples: List<Game> = [],
  pub readonly score: Score,
}

// Plays the planned spins, or as many as there are before a reel jams.
pub fn run(machine: Machine, plan: Plan) -> Session {
  var session = Session {
    cabinet: Cabinet(machine, build_reels(machine, plan), FaultLog(plan.log_limit)),
    score: Score(machine.prizes.size),
  }

  player = Player(session.cabinet.table, machine.holds.most, machine.nudges.most)
  var rng = random.stream(plan.seed, 0)
  var before = Snapshot(session.cabinet)
  var played = Game { draw: Draw { stops: List.filled(machine.strips.size, 0) } }
  while session.cabinet.spins < plan.spins and session.cabinet.phase is :ready {
    before.retake(session.cabinet)
    game.redraw(edit played.draw, session.cabinet, edit rng)
    played.play(edit session.cabinet, player)
    if inspector.find_breach(before, played, session.cabinet) is some(breach) {
      panic("spin {session.cabinet.spins} broke a rule: {breach}")
    }

    session.tally(played)
    if session.samples.size < plan.samples { session.samples.push(played) }
  }

  session
}

// Each reel has random numbers of its own, for where it was left and for the steps that it misses.
fn build_reels(machine: Machine, plan: Plan) -> List<Reel> {
  List.filled_by(machine.strips.size, index => {
    var rng = random.stream(plan.seed, 1 + index)
    stop_count = machine.strips[index].size
    position = rng.below(stop_count * steps_per_symbol)
    misses: Misses = if plan.miss_one_in is some(n) { :at_random(n, rng) } else { :no_misses }
    Reel(stop_count, position, misses)
  })
}

fn Session.tally(edit self, played: Game) {
  @score.add_nudges(played.nudges.size)
  if not played.holds.is_empty() {
    @score.add_held_spins(1)
  } else if played.has_landed() {
    @score.add_landings(played.landed_on else @cabinet.table.prizes.size, 1)
  }
}
