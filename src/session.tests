import ./best_play
import ./hardware { OutOfTime }
import ./helpers { plain_winner, random_machine, rng_giving, tiny_machine, with_random_features }
import ./hopper { Hopper }
import ./machine { Feature }
import ./machine_file
import ./motor { Motor }
import ./odds
import ./paytable { Paytable }
import ./plain_best
import ./plain_session
import ./sample_machines { harbor, orchard }

table Condition | miss_one_in: Positive? {
  new           | none
  worn          | 2000
  bad           | 200
  broken        | 3
}

table Upkeep | service_after: Positive? {
  neglected  | none
  prompt     | 1
  patient    | 2
  slow       | 4
}

const design = """
  reel a b b c
  reel a a b c c
  prize 5 a a
  prize 2 b b
  prize 1 c *
  hold 30% 1
  nudge 50% 1
  """

fn plain_prize(machine: Machine, played: Game) -> Int {
  var stops = copy played.landing
  for index in played.nudges {
    stops[index] = (stops[index] + 1) % machine.strips[index].size
  }

  plain_winner(machine, stops)?.tokens else 0
}

// `run` panics if the inspector finds a broken rule, so this tries those as well.
test "the tokens add up on any machine, however worn" (seed: Int, wear: Condition, capacity: u8) {
  plain = random_machine(seed)
  machine = Machine {
    ..plain,
    holds: Feature { chance: 70, most: plain.strips.size - 1 },
    nudges: Feature { chance: 50, most: 3 },
    hopper_capacity: 1 + Int(capacity),
  }

  session = run(machine, Plan { spins: 40, seed, miss_one_in: wear.miss_one_in, samples: 40 })
  var owed = 0
  for played in session.samples {
    owed += if played.outcome is :void { 1 } else { plain_prize(machine, played) }
  }

  expect session.cabinet.hopper.paid_out == owed
  expect session.cabinet.hopper.taken_in == session.samples.size
  expect session.samples.size == 40 or session.cabinet.phase is :out_of_service
  if wear is :new {
    expect session.cabinet.void_spins == 0 and session.samples.size == 40
  }
}

test "a cabinet that can't home its reels takes no token" {
  session = run(machine_file.parse(design), Plan { spins: 9, seed: 1, miss_one_in: 1 })
  expect session.cabinet.phase is :out_of_service and session.cabinet.hopper.taken_in == 0
}

test "base spins win as often as the exact odds say" {
  session = run(machine_file.parse(design), Plan { spins: 5000, seed: 1 })
  exact = odds.count(session.cabinet.table)
  expect session.score.base_spins() + session.score.held_spins == 5000
  expect session.score.held_spins > 0 and session.score.nudges > 0
  for rank, seen in session.score.base_wins() {
    chance = exact.ways[rank].divide_to_float(exact.outcomes) else panic("no outcomes")
    expected = chance * F64(session.score.base_spins())
    expect (F64(seen) - expected).abs() < 3.0 * expected.sqrt()
  }
}

test "holds and nudges are offered as often as the file says" {
  for chance in [0, 30, 100] {
    text = "reel a\nreel a\nhold {chance}% 1\nnudge {100 - chance}% 1"
    games = run(machine_file.parse(text), Plan { spins: 1000, seed: 1, samples: 1000 }).samples
    margin = if chance == 30 { 45 } else { 0 }  // three standard errors
    expect (games.count(played => played.draw.gives_holds) - 10 * chance).abs() <= margin
    expect (games.count(played => not played.draw.gives_nudges) - 10 * chance).abs() <= margin
  }
}

test "batches keep to the generator when it draws a number again" {
  machine = machine_file.parse("reel a b c\nreel a b\nprize 2 a a")
  var session = run(machine, Plan { spins: 0, seed: 1 }), rng = rng_giving(0)
  runner = Runner(helpers.planner_for(machine), session.cabinet, session.score)
  (batched, score) = long_run.play(runner, 50, 16, rng).finish()
  player = Player(session.cabinet.table, 0, 0)
  session.play_singly(player, Plan { spins: 50, seed: 1 }, 50, edit rng, _ => {})
  expect batched.now == session.cabinet.now and batched.stops == session.cabinet.stops
  expect score == session.score
}

fn draws(seed: Int, miss_one_in: Positive?) -> List<cabinet.Draw> {
  plan = Plan { spins: 30, seed, miss_one_in, samples: 30 }
  games = run(machine_file.parse(design), plan).samples
  games.filter(played => played.outcome is not :void).map(played => played.draw)
}

test "a seed gives the same draws with and without missed steps" {
  worn = draws(1, 300)
  expect 0 < worn.size < 30 and worn == draws(1, none)[..worn.size]
  expect draws(1, none) != draws(2, none)
}

// Expects the spins that aren't void to be the games that new motors play from the same seed.
fn expect_games_of_new_motors(plan: Plan, play: fn(Plan) -> Session fails OutOfTime) {
  worn = play(plan)
  games = worn.cabinet.games()
  ideal = play(Plan { spins: games, seed: plan.seed })
  expect worn.score == ideal.score and worn.cabinet.tokens_won == ideal.cabinet.tokens_won

  due = play(Plan { spins: plan.samples, seed: plan.seed, samples: plan.samples }).samples
  var next = 0
  for played in worn.samples {
    if played.outcome is :void {
      expect played.draw == due[next].draw and played.holds == due[next].holds
    } else {
      expect played == Game { ..due[next], duration: played.duration }
      next += 1
    }
  }
}

test "the spins that aren't void are the games of that seed without missed steps" (
  seed: Int,
  rarity: u8,
  upkeep: Upkeep,
) {
  machine = with_random_features(random_machine(seed), seed)
  miss_one_in = 20 + 10 * Int(rarity)

  // The spins after the samples are batched.
  for samples in [60, 0, seed.floor_mod(50)] {
    plan = Plan {
      spins: 60,
      seed,
      miss_one_in,
      service_after: upkeep.service_after,
      samples,
      batch_size: 8,
    }

    expect_games_of_new_motors(plan, planned => run(machine, planned))
  }
}

test "missed steps change none of the best player's games either" (
  seed: Int,
  rarity: u8,
  upkeep: Upkeep,
) {
  machine = tiny_machine(seed, [1, 10])
  player = best_play.find(machine, Paytable(machine))
  plan = Plan {
    spins: 60,
    seed,
    miss_one_in: 20 + 10 * Int(rarity),
    service_after: upkeep.service_after,
    samples: 60,
  }

  expect_games_of_new_motors(plan, planned => run_best(machine, planned, player).session)
  worn = run_best(machine, plan, player)
  ideal = run_best(machine, Plan { spins: worn.session.cabinet.games(), seed }, player)
  expect worn.wins == ideal.wins
}

fn expect_same_as_plain(machine: Machine, plan: Plan) {
  plain = plain_session.run(machine, plan.spins, plan.seed, plan.miss_one_in, plan.service_after)
  expect_same_session(run(machine, plan), plain, plan)
}

fn expect_same_session(session: Session, plain: plain_session.PlainSession, plan: Plan) {
  expect session.samples == plain.games.first_items(plan.samples)

  played = session.cabinet
  expect played.now == plain.now and meters(played.hopper) == meters(plain.hopper)

  // Only the inspector reads the times of the last pulses, so a batch doesn't keep them exactly.
  is_batched = plan.spins - plan.samples >= plan.batch_size
  if not is_batched { expect played.hopper == plain.hopper }
  expect (played.phase is :ready) == plain.has_passed()
  expect played.log.entries == plain.log.first_items(plan.log_limit)
  expect played.log.entries.size + played.log.omitted == plain.log.size
  expect played.motors_replaced == plain.log.count(entry => entry.event is :new_motor(_))
  expect played.spins == plain.games.size
  expect played.void_spins == plain.games.count(each => each.outcome is :void)
  expect played.tokens_won == plain.hopper.paid_out - played.void_spins
  for index, each in played.reels {
    expect each.driver == plain.reels[index].driver
    expect counts(each.motor) == counts(plain.reels[index].motor)
    if not is_batched {
      expect each.motor.last_pulse == plain.reels[index].motor.last_pulse
    }
  }

  counted = plain.games.filter(each => each.outcome is not :void)
  landings = counted.filter(each => each.holds.is_empty())
  ranks = landings.filter_map(each => each.landed_on)
  expect session.score.held_spins == counted.size - landings.size
  expect session.score.nudges == counted.sum(each => each.nudges.size)
  expect session.score.base_spins() == landings.size
  for rank, wins in session.score.base_wins() { expect wins == ranks.count(won => won == rank) }
}

fn meters(hopper: Hopper) -> List<Int> {
  [hopper.level, hopper.in_cash_box, hopper.taken_in, hopper.paid_out, hopper.refills]
}

fn counts(motor: Motor) -> List<Int> { [motor.position, motor.pulses, motor.missed_steps] }

test "any machine plays as the plain version does" (
  seed: Int,
  wear: Condition,
  upkeep: Upkeep,
  spins: u8,
  is_batched: Bool,
) {
  expect_same_as_plain(with_random_features(random_machine(seed), seed), Plan {
    spins,
    seed,
    miss_one_in: wear.miss_one_in,
    service_after: upkeep.service_after,
    samples: seed.floor_mod(20),
    log_limit: 200,
    batch_size: if is_batched { 16 } else { 4096 },
  })
}

test "machines just inside and outside a batch's limits play as the plain version does" (
  seed: Int,
  wear: Condition,
  upkeep: Upkeep,
) {
  plan = Plan {
    spins: 20,
    seed,
    miss_one_in: wear.miss_one_in,
    service_after: upkeep.service_after,
    samples: 1,
    log_limit: 200,
    batch_size: 8,
  }

  expect_same_as_plain(helpers.random_cabinet(seed), plan)
}

test "the real machines play as the plain version does" {
  machine = machine_file.parse(each(orchard, harbor))
  miss_one_in: Positive? = each(none, 20_000)
  plan = Plan {
    spins: 300,
    seed: 1,
    miss_one_in,
    samples: 12,
    log_limit: 999,
    batch_size: each(128, 4096),
  }

  expect_same_as_plain(machine, plan)
}

test "with a full log, a batch's quicker slips go as they do in the plain version" (
  seed: Int,
  rarity: u8,
  upkeep: Upkeep,
) {
  machine = with_random_features(random_machine(seed), seed)
  miss_one_in = 100 + 10 * Int(rarity)
  expect_same_as_plain(machine, Plan {
    spins: 80,
    seed,
    miss_one_in,
    service_after: upkeep.service_after,
    log_limit: 2,
    batch_size: 72,
  })
}

test "a reel that jams partway through a batch ends the run there" {
  machine = machine_file.parse("reel a\nreel a b\nprize 2 a a")
  plan = Plan { spins: 400, seed: each(1..=3), miss_one_in: 2, log_limit: 9999, batch_size: 16 }
  expect 0 < run(machine, plan).cabinet.spins < plan.spins
  expect_same_as_plain(machine, plan)
}

test "services among holds and quicker slips go as they do in the plain version" {
  machine =
    machine_file.parse("reel a b c\n".repeat(4) + "prize 9 a a a a\nhold 100% 3\nnudge 30% 1")
  common = Plan {
    spins: 400,
    seed: 0,
    miss_one_in: 1000,
    service_after: each(1..=3),
    log_limit: each(0, 999),
    batch_size: each(8, 4096),
  }

  var services_with_holds = 0
  for seed in 1..=4 {
    plan = Plan { ..common, seed }
    plain = plain_session.run(machine, plan.spins, seed, plan.miss_one_in, plan.service_after)
    expect_same_session(run(machine, plan), plain, plan)
    services_with_holds += plain.log.count(entry => {
      entry.event is :back_in_service and not plain.games[entry.spin - 1].holds.is_empty()
    })
  }

  expect services_with_holds > 0
}

test "the best player plays as its plain version does" (
  seed: Int,
  wear: Condition,
  upkeep: Upkeep,
) {
  machine = Machine { ..tiny_machine(seed, [1, 10]), hopper_capacity: 30 }
  plan = Plan {
    spins: 40,
    seed,
    miss_one_in: wear.miss_one_in,
    service_after: upkeep.service_after,
    samples: 20,
    log_limit: 200,
  }

  best = run_best(machine, plan, best_play.find(machine, Paytable(machine)))
  (player, _) = plain_best.find(machine)
  plain =
    plain_session.run_with(player, machine, plan.spins, seed, wear.miss_one_in, plan.service_after)
  expect_same_session(best.session, plain, plan)
  expect best.wins == List.filled_by(machine.prizes.size, rank => {
    plain.games.count(played => played.outcome == :won(rank))
  })
}

// The size of a lone prize doesn't change how any game is played.
fn one_prize(tokens: Int, hopper: Int) -> Machine {
  features = "hold 50% 1\nnudge 30% 1\nhopper {hopper}"
  machine_file.parse("reel a b c\nreel a b\nprize {tokens} a a\n{features}")
}

// Returns the time of a run whose prize was 1 token, if that and its hopper were larger.
fn time_with_prize(plain: plain_session.PlainSession, prize: Int, hopper: Int) -> i128 {
  var time = i128(plain.now), level = i128(hopper)
  for played in plain.games {
    level = min(level + 1, hopper)
    if played.outcome is :lost { continue }
    tokens: i128 = if played.outcome is :void { 1 } else { prize }
    refills = (max(tokens - level, 0) + hopper - 1) / hopper
    level += refills * hopper - tokens
    time += (tokens - 1) * 125_000 + refills * 60_125_000
  }

  time
}

fn fits_the_clock(micros: i128) -> Bool { micros <= 290_000 * 365 * 86_400 * 1_000_000 }

fn expect_exact_or_out_of_time(seed: Int, wear: Condition, upkeep: Upkeep, is_batched: Bool) {
  batch_size = if is_batched { 8 } else { 4096 }
  plan = Plan {
    spins: 20,
    seed,
    miss_one_in: wear.miss_one_in,
    service_after: upkeep.service_after,
    log_limit: 3,
    batch_size,
  }

  plain = plain_session.run(one_prize(1, 1), plan.spins, seed, wear.miss_one_in, plan.service_after)
  var rng = random.new(seed)
  for hopper in [1, rng.between(1, 1 << rng.below(63)), Int.max_value()] {
    var largest_payable = 0
    for bit in reverse 0..62 {
      prize = largest_payable + (1 << bit)
      if fits_the_clock(time_with_prize(plain, prize, hopper)) { largest_payable = prize }
    }

    any_size = rng.between(1, 1 << rng.below(63))
    for prize in [any_size, largest_payable, largest_payable + 1, Int.max_value()] {
      time = time_with_prize(plain, prize, hopper)
      if fits_the_clock(time) {
        expect run(one_prize(prize, hopper), plan).cabinet.now == time
      } else {
        expect run(one_prize(prize, hopper), plan) fails OutOfTime {}
      }
    }
  }
}

test "any prize is paid from any hopper, unless the run would pass 290,000 years" (
  seed: Int,
  wear: Condition,
  upkeep: Upkeep,
  is_batched: Bool,
) {
  expect_exact_or_out_of_time(seed, wear, upkeep, is_batched)
}

test "a prize is paid if it's in time only because its game's own token saves a refill" {
  expect_exact_or_out_of_time(0, :bad, :neglected, true)
}
