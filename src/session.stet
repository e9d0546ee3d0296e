// Turns a cabinet on and plays many games on it, keeping score.
import random
import ./best_player { BestPlayer }
import ./cabinet { Cabinet, Draw }
import ./fault_log { FaultLog }
import ./game { Game }
import ./hardware { OutOfTime, steps_per_symbol }
import ./hold_chooser { default_most_listed }
import ./inspector { Snapshot }
import ./long_run
import ./machine { Count, Machine, Positive }
import ./misses { Misses, Wear }
import ./paytable { Rank }
import ./planner
import ./player { Player }
import ./reel { Reel }
import ./runner { Runner }
import ./score { Score }
import ./strategy { Strategy }

pub data Plan {
  spins: Count,
  seed: Int,
  miss_one_in: Positive? = none,
  service_after: Positive? = none,
  samples: Count = 0,
  log_limit: Count = 0,

  // This multiple of 8 changes only the speed and the memory. With a power of two, the lanes that
  // draw a batch would compete for one set of the cache.
  batch_size: Positive = 4024,
}

pub type Session {
  pub readonly cabinet: Cabinet,
  pub readonly samples: List<Game> = [],
  pub readonly score: Score,
}

// The best player's session, and how often it was paid each prize, by rank.
pub data BestSession { session: Session, wins: List<Int> }

fn Session.new(machine: Machine, plan: Plan) -> Session {
  reels = build_reels(machine, plan)
  Session {
    cabinet: Cabinet(machine, reels, FaultLog(plan.log_limit), plan.service_after),
    score: Score(machine.prizes.size),
  }
}

// Plays the planned spins, or as many as there are before a reel jams.
pub fn run(machine: Machine, plan: Plan) -> Session {
  var session = Session(machine, plan)

  // Listing a way to hold takes about as long as it saves in eight spins.
  most_listed = min(plan.spins / 8, default_most_listed)
  player = Player(session.cabinet.table, machine.holds.most, machine.nudges.most, most_listed)
  var rng = random.stream(plan.seed, 0)
  session.play_singly(player, plan, plan.samples, edit rng, _ => {})
  spins_left = plan.spins - session.cabinet.spins
  if spins_left >= plan.batch_size
      and session.cabinet.phase is :ready
      and planner.for_machine(machine, session.cabinet.table, player) is some(planner) {
    Session { cabinet, score, samples } = take session
    runner = long_run.play(Runner(planner, cabinet, score), spins_left, plan.batch_size, rng)
    (played, final_score) = runner.finish()
    return Session { cabinet: played, score: final_score, samples }
  }

  session.play_singly(player, plan, plan.spins, edit rng, _ => {})
  session
}

// Does the same for the best player, with the same draws. Only the usual player's games are
// batched.
pub fn run_best(machine: Machine, plan: Plan, player: BestPlayer) -> BestSession {
  var session = Session(machine, plan), rng = random.stream(plan.seed, 0)
  var wins = List.filled(machine.prizes.size, 0)
  session.play_singly(player, plan, plan.spins, edit rng, rank => { wins[rank] += 1 })
  BestSession { session, wins }
}

// Plays one game at a time, and inspects the mechanism after each. It stops after this spin, or if
// that's void, once its game is done. `on_win` is told of each prize that's paid.
fn Session.play_singly(
  edit self,
  player: any Strategy,
  plan: Plan,
  last_spin: Int,
  edit rng: random.Rng,
  on_win: fn(Rank),
) {
  proved require @cabinet.is_done(plan.spins) or not @cabinet.held.has(true)
  claim if succeeds { @cabinet.is_done(plan.spins) or not @cabinet.held.has(true) }
  claim @cabinet.has_design_of(old @cabinet)

  var before = Snapshot(@cabinet)
  var played = Game { draw: Draw { stops: List.filled(@cabinet.reels.size, 0) } }
  while not @cabinet.is_done(plan.spins)
      and (@cabinet.spins < last_spin or played.outcome is :void) {
    invariant @cabinet.is_done(plan.spins) or played.has_left_holds(@cabinet)

    before.retake(@cabinet)
    played.redraw(@cabinet, edit rng)
    played.play(edit @cabinet, player)
    if inspector.find_breach(before, played, @cabinet) is some(breach) {
      panic("spin {@cabinet.spins} broke a rule: {breach}")
    }

    if @cabinet.phase is :needs_service { @cabinet.service(played.holds) }
    if @cabinet.now > hardware.closing_time { fail OutOfTime {} }
    @tally(played)
    if played.outcome is :won(rank) { on_win(rank) }
    if @samples.size < plan.samples { @samples.push(played) }
  }
}

// Each reel has random numbers of its own, for where it was left and for the steps that it misses.
fn build_reels(machine: Machine, plan: Plan) -> List<Reel> {
  claim result.size == machine.strips.size
  claim every index, reel in result { reel.driver.stop_count == machine.strips[index].size }

  List.filled_by(machine.strips.size, index => {
    var rng = random.stream(plan.seed, 1 + index)
    stop_count = machine.strips[index].size
    position = rng.below(stop_count * steps_per_symbol)
    misses: Misses = if plan.miss_one_in is some(n) { :at_random(Wear(n, rng)) } else { :no_misses }
    Reel(stop_count, position, misses)
  })
}

fn Session.tally(edit self, played: Game) {
  if played.outcome is :void { return }
  @score.add_nudges(played.nudges.size)
  if not played.holds.is_empty() {
    @score.add_held_spins(1)
  } else {
    @score.add_landings(played.landed_on else @cabinet.table.prizes.size, 1)
  }
}
