import random
import ./hardware { Sensors, end_of_time }
import ./misses { Wear }
import ./planted_misses { reel_missing }

// Makes a reel of five symbols that's at its index, and that misses these pulses from now on.
fn homed_reel(pulses: List<Int>) -> Reel {
  var reel = reel_missing(5, pulses)
  _ = reel.home()
  reel
}

fn Reel.home(edit self) -> List<Micros> {
  @start_homing(@motor.last_pulse)
  @finish()
}

fn Reel.turn(edit self, symbols: Int) -> List<Micros> {
  @start(@motor.last_pulse, symbols)
  @finish()
}

// Returns the time between each pulse and the one before.
fn Reel.finish(edit self) -> List<Micros> {
  var gaps = List<Micros>()
  while @driver.due != end_of_time {
    gaps.push(@driver.due - @motor.last_pulse)
    @pulse()
  }

  gaps
}

test "the motor follows a move of any length, and lands where intended" {
  var reel = homed_reel([])
  symbols = each(1..60)
  for moves in 1..=2 {
    _ = reel.turn(symbols)
    expect reel.driver.has_passed() and reel.motor.missed_steps == 0
    expect reel.motor.position == (moves * symbols) % 5 * 4
  }
}

test "a reel speeds up, cruises, and slows down the same way" {
  var reel = homed_reel([])
  gaps = reel.turn(20)
  expect gaps.size == 80 and gaps == gaps.reversed()
  expect gaps[..4] == [20_000, 15_617, 13_245, 11_704]
  expect gaps[24..56].all(gap => gap == 4944)
}

test "every pattern of missed steps in a move is detected" {
  pattern = each(1..1 << 8)
  var reel = homed_reel(List.filled_by(8, n => n + 1).filter(n => (pattern >> (n - 1)) & 1 == 1))
  _ = reel.turn(2)
  expect reel.driver.state is :slipped(_) and not reel.driver.has_passed()
}

test "losing a whole symbol or a whole turn is detected, though the reel ends up aligned" {
  lost = each(4, 20)
  first = each(1..9)
  var reel = homed_reel(List.filled_by(lost, n => first + n))
  _ = reel.turn(10)
  expect reel.motor.sensors().at_symbol and not reel.driver.has_passed()
}

test "a slip records the first reading that was wrong" {
  var reel = homed_reel([6])
  start = reel.motor.last_pulse
  gaps = reel.turn(4)
  expect reel.driver.state == :slipped(driver.Slip {
    at: start + gaps[..8].sum(),
    position: 8,
    expected: Sensors { at_symbol: true, at_index: false },
    seen: Sensors { at_symbol: false, at_index: false },
  })
}

test "homing finds the index from anywhere, despite missed steps" {
  var reel = Reel(5, each(0..20), :at_pulses([1, 3, 4]))
  expect not reel.driver.has_passed()
  expect reel.home().all(gap => gap == 20_000)
  expect reel.driver.has_passed() and reel.driver.stop() == 0 and reel.motor.position == 0
}

test "homing mends a slip" {
  var reel = homed_reel([each(1..=12)])
  _ = reel.turn(3)
  _ = reel.home()
  _ = reel.turn(2)
  expect reel.driver.has_passed() and reel.motor.position == 8
}

test "homing gives up on a reel that doesn't turn" {
  var reel = Reel(5, 7, :at_random(Wear(1, random.new(0))))
  expect reel.home().size == 60 and not reel.driver.has_passed()
}

test "a reel is homed just if three turns' worth of pulses move it onto its index" (seed: Int) {
  var rng = random.new(seed)
  stop_count = rng.between(1, 3)
  turn = 4 * stop_count
  chance = rng.float()
  pulses = List.filled_by(3 * turn, n => n + 1)
  is_missed = pulses.map(_ => rng.chance(chance))
  followed = pulses.filter(pulse => not is_missed[pulse - 1])
  for position in 0..turn {
    misses = Misses.at_pulses(pulses.filter(pulse => is_missed[pulse - 1]))
    var reel = Reel(stop_count, position, misses)
    reel.start_homing(0)
    reel.finish_move()
    arrival = followed.get(turn - position - 1)
    expect reel.driver.has_passed() == (arrival is not none)
    expect reel.motor.pulses == (arrival else pulses.size)
  }
}

test "a new motor starts where the old one stood, keeps its counts, and misses no step" {
  var reel = Reel(5, 7, :at_random(Wear(1, random.new(0))))
  _ = reel.home()
  reel.fit_new_motor()
  expect reel.motor.position == 7 and reel.motor.pulses == 60 and reel.motor.missed_steps == 60
  expect reel.home().size == 13
  _ = reel.turn(each(1..60))
  expect reel.driver.has_passed() and reel.motor.missed_steps == 60
}

test "a restart leaves a reel where it is, but it has to be homed again" {
  var reel = homed_reel([])
  _ = reel.turn(2)
  reel.restart()
  expect reel.motor.position == 8 and not reel.driver.has_passed()
  expect reel.home().size == 12 and reel.driver.has_passed()
}

// The plain version of `run`, whose clock ticks through every microsecond.
fn run_by_ticks(edit reels: [Reel], edit now: Micros) {
  while reels.any(reel => reel.driver.steps_left > 0) {
    now += 1
    for edit reel in reels {
      if reel.driver.due == now { reel.pulse() }
    }
  }
}

test "jumping between pulses gives the same as ticking" {
  var jumped = [homed_reel([]), homed_reel([each(1, 30)]), homed_reel([]), homed_reel([])]
  for index, symbols in [1, 14, each(2, 14)] { jumped[index].start(50_000 + 100 * index, symbols) }
  var ticked = copy jumped, jumped_time: Micros = 0, ticked_time: Micros = 0
  run(edit jumped, edit jumped_time)
  run_by_ticks(edit ticked, edit ticked_time)
  expect jumped_time == ticked_time and jumped.map(state_of) == ticked.map(state_of)
}

fn state_of(reel: Reel) -> (Int, Int, Int, driver.State) {
  (reel.motor.position, reel.motor.pulses, reel.motor.last_pulse, reel.driver.state)
}

test "a jump over many pulses gives the same as sending each" (seed: Int, moves: [u8; 6]) {
  var rng = random.new(seed)
  stop_count = rng.between(1, 40)
  misses = Misses.at_random(Wear([1, 2, 5, 50, 500, 50_000][rng.below(6)], random.stream(seed, 1)))
  var plain = Reel(stop_count, rng.below(4 * stop_count), misses)
  for symbols in moves {
    var now: Micros = plain.motor.last_pulse + rng.below(3) * 9000
    if plain.driver.has_passed() {
      plain.start(now, 1 + symbols % 40)
    } else {
      plain.start_homing(now)
    }

    var jumped = [copy plain]
    run(edit jumped, edit now)
    _ = plain.finish()
    expect state_of(jumped[0]) == state_of(plain) and jumped[0].driver == plain.driver
    expect jumped[0].motor.missed_steps == plain.motor.missed_steps
    expect now == plain.motor.last_pulse
  }
}
