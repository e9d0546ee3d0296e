// The plain version of a session. It plays one game after another, and sends every pulse to the
// motors and the hopper on its own. It's the model for the real one, so it takes no shortcuts.
import random
import ./cabinet { Draw, Outcome }
import ./driver { Driver }
import ./fault_log { Entry, Event }
import ./game { Game }
import ./hardware { Micros, end_of_time, second }
import ./helpers { plain_winner }
import ./hopper { Hopper }
import ./machine { Machine, Positive }
import ./misses { Misses, Wear }
import ./motor { Motor }
import ./paytable { Paytable, Rank }
import ./plain_player { Player }
import ./strategy { Strategy }

pub data PlainReel { driver: Driver, motor: Motor }

pub data PlainSession {
  machine: Machine,
  table: Paytable,
  reels: List<PlainReel>,
  hopper: Hopper,
  now: Micros = 0,
  may_hold: Bool = false,
  games: List<Game> = [],
  log: List<Entry> = [],
  last_serviced: Int = 0,  // after this spin
}

type UsualPlayer { player: Player, most_holds: Int, most_nudges: Int }

UsualPlayer is Strategy {
  fn choose_holds(self, table: Paytable, stops: [Int], edit holds: List<Int>) {
    holds = @player.choose_holds(table, stops, @most_holds)
  }

  fn choose_nudges(self, table: Paytable, stops: [Int], held: [Bool], edit nudges: List<Int>) {
    nudges = plain_player.choose_nudges(table, stops, held, @most_nudges)
  }
}

pub fn run(
  machine: Machine,
  spins: Int,
  seed: Int,
  miss_one_in: Positive?,
  service_after: Positive?,
) -> PlainSession {
  player = UsualPlayer {
    player: Player(Paytable(machine)),
    most_holds: machine.holds.most,
    most_nudges: machine.nudges.most,
  }

  run_with(player, machine, spins, seed, miss_one_in, service_after)
}

pub fn run_with(
  player: any Strategy,
  machine: Machine,
  spins: Int,
  seed: Int,
  miss_one_in: Positive?,
  service_after: Positive?,
) -> PlainSession {
  reels = List.filled_by(machine.strips.size, index => {
    var rng = random.stream(seed, 1 + index)
    stop_count = machine.strips[index].size
    position = rng.below(4 * stop_count)
    misses: Misses = if miss_one_in is some(n) { :at_random(Wear(n, rng)) } else { :no_misses }
    PlainReel { driver: Driver(stop_count), motor: Motor(stop_count, position, misses) }
  })

  hopper = Hopper(machine.hopper_capacity)
  var session = PlainSession { machine, table: Paytable(machine), reels, hopper }
  var rng = random.stream(seed, 0)
  session.home()
  while session.games.size < spins and session.has_passed() {
    if session.games.last() is some(last) and last.outcome is :void {
      session.play(player, last.draw, last.holds)
    } else {
      session.play(player, plain_draw(machine, edit rng), session.choose_holds(player))
    }

    if service_after is some(n) and session.has_had_void_spins(n) and session.has_passed() {
      session.service()
    }
  }

  session
}

pub fn plain_draw(machine: Machine, edit rng: random.Rng) -> Draw {
  Draw {
    stops: machine.strips.map(strip => rng.below(strip.size)),
    gives_nudges: rng.below(100) < machine.nudges.chance,
    gives_holds: rng.below(100) < machine.holds.chance,
  }
}

fn PlainSession.choose_holds(self, player: any Strategy) -> List<Int> {
  var holds = List<Int>()
  if @may_hold { player.choose_holds(@table, @stops(), edit holds) }
  holds
}

fn PlainSession.play(edit self, player: any Strategy, draw: Draw, holds: List<Int>) {
  started_at = @now
  held = List.filled_by(@reels.size, reel => holds.has(reel))
  @hopper.take_token()
  var symbols = 20
  for index, stop in draw.stops {
    if held[index] { continue }
    edit driver = @reels[index].driver
    while (driver.stop() + symbols) % driver.stop_count != stop { symbols += 1 }
    driver.start(@now, symbols)
    symbols += 4
  }

  @run_reels()
  landing = if @has_passed() { @stops() } else { none }
  var nudges = List<Int>()
  if draw.gives_nudges and landing is some(stops) and @winner(stops) is none {
    var chosen = List<Int>()
    player.choose_nudges(@table, stops, held, edit chosen)
    for reel in chosen {
      if not @has_passed() { break }
      @reels[reel].driver.start(@now, 1)
      @run_reels()
      nudges.push(reel)
    }
  }

  outcome = if @has_passed() { @settle() } else { @void() }
  @may_hold = draw.gives_holds and outcome is :lost
  @games.push(Game {
    draw,
    holds,
    landed_on: if landing is some(stops) { @winner(stops) } else { none },
    landing: landing else [],
    nudges,
    outcome,
    duration: @now - started_at,
  })
}

fn PlainSession.settle(edit self) -> Outcome {
  rank = @winner(@stops()) else return :lost
  @pay(@table.prizes[rank].tokens)
  :won(rank)
}

fn PlainSession.void(edit self) -> Outcome {
  var slips = List<Entry>()
  for index, reel in @reels {
    if reel.driver.state is :slipped(slip) {
      slips.push(Entry { at: slip.at, spin: @hopper.taken_in, event: :slipped(index, slip) })
    }
  }

  slips.sort_by(entry => entry.at)
  @log.extend(slips)
  @home()
  for entry in slips {
    if entry.event is :slipped(index, _) and @reels[index].driver.has_passed() {
      @record(:homed(index))
    }
  }

  @pay(1)
  @record(:refunded)
  :void
}

// Whether the last n spins were all void, with no service among them.
fn PlainSession.has_had_void_spins(self, n: Int) -> Bool {
  @games[@last_serviced..].last_items(n).count(played => played.outcome is :void) == n
}

fn PlainSession.service(edit self) {
  spin = @games.size
  @last_serviced = spin
  @now += 600 * second
  for index in 0..@reels.size {
    if @log.any(
      entry => entry.spin == spin and entry.event is :slipped(reel, _) and reel == index
    ) {
      @reels[index].motor.renew()
      @record(:new_motor(index))
    }
  }

  for index, strip in @machine.strips {
    if not @games[spin - 1].holds.has(index) { @reels[index].driver = Driver(strip.size) }
  }

  @home()
  if @has_passed() { @record(:back_in_service) }
}

fn PlainSession.home(edit self) {
  for edit reel in @reels {
    if not reel.driver.has_passed() { reel.driver.start_homing(@now, reel.motor.sensors()) }
  }

  @run_reels()
  for index in 0..@reels.size {
    if not @reels[index].driver.has_passed() { @record(:jammed(index)) }
  }
}

fn PlainSession.run_reels(edit self) {
  loop {
    var next = end_of_time
    for edit reel in @reels {
      if reel.driver.due == @now {
        reel.motor.pulse(@now)
        reel.driver.after_pulse(reel.motor.sensors())
      }

      next = min(next, reel.driver.due)
    }

    if next == end_of_time { return }
    @now = next
  }
}

fn PlainSession.pay(edit self, tokens: Int) {
  var owed = tokens
  while owed > 0 {
    @now += second / 8
    if @hopper.pulse(@now) {
      owed -= 1
    } else {
      @record(:hopper_empty(owed))
      @now += 60 * second
      @hopper.refill()
    }
  }
}

fn PlainSession.winner(self, stops: [Int]) -> Rank? {
  @table.prizes.find(try plain_winner(@machine, stops))
}

pub fn PlainSession.has_passed(self) -> Bool { @reels.all(reel => reel.driver.has_passed()) }

fn PlainSession.stops(self) -> List<Int> { @reels.map(reel => reel.driver.stop()) }

fn PlainSession.record(edit self, event: Event) {
  @log.push(Entry { at: @now, spin: @hopper.taken_in, event })
}
