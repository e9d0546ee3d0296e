import ./machine_file
import ./planted_misses { cabinet_missing }

fn design() -> Machine {
  reels = "reel a b c d e\n".repeat(3)
  machine_file.parse(reels + "prize 10 a a a\nprize 2 b * *\nhold 50% 2\nnudge 50% 3\nhopper 6")
}

fn Cabinet.play(edit self, stops: List<Int>) -> Outcome {
  @spin(Draw { stops })
  @settle()
}

fn Cabinet.positions(self) -> List<Int> { @reels.map(each => each.motor.position) }

fn Cabinet.events(self) -> List<Text> {
  @log.entries.map(entry => match entry.event {
    :slipped(index, _) => "slipped {index}"
    :homed(index) => "homed {index}"
    :jammed(index) => "jammed {index}"
    :refunded => "refunded"
    :hopper_empty(owed) => "empty {owed}"
    :new_motor(index) => "new motor {index}"
    :back_in_service => "back"
  })
}

// Loses a game with a, a and c showing, which earns holds. The reels take 80, 100 and 128 pulses.
fn Cabinet.earn_holds(edit self) {
  @spin(Draw { stops: [0, 0, 2], gives_holds: true })
  expect @settle() == :lost
}

fn Cabinet.pulses(self) -> List<Int> { @reels.map(each => each.motor.pulses) }

test "the reels land on the stops that were drawn, from left to right" {
  var cabinet = cabinet_missing(design(), [])
  _ = cabinet.play([4, 0, 2])
  stops: List<Int> = [each(0..5), each(0..5), each(0..5)]
  cabinet.spin(Draw { stops })
  expect cabinet.positions() == stops.map(stop => 4 * stop) and cabinet.stops == stops
  times = cabinet.reels.map(each => each.motor.last_pulse)
  expect times[0] < times[1] < times[2] and times[2] == cabinet.now
}

test "a win is paid after the reels stop, and a loss pays nothing" {
  var cabinet = cabinet_missing(design(), [])
  expect cabinet.play([2, 0, 0]) == :lost and cabinet.hopper.paid_out == 0
  cabinet.spin(Draw { stops: [0, 0, 0] })
  stopped_at = cabinet.now
  expect cabinet.hopper.paid_out == 0
  expect cabinet.settle() == :won(0)
  expect cabinet.hopper.paid_out == 10 and cabinet.hopper.last_pulse > stopped_at
  expect cabinet.events() == ["empty 4"]
}

// The last reel turns 30 symbols, which is 120 pulses.
test "a missed step anywhere in a winning spin voids it, and returns one token" {
  var cabinet = cabinet_missing(design(), [[], [], [each(1..=120)]])
  expect cabinet.play([0, 0, 0]) == :void
  expect cabinet.hopper.paid_out == 1 and cabinet.tokens_won == 0
  expect cabinet.events() == ["slipped 2", "homed 2", "refunded"]

  expect cabinet.play([1, 2, 3]) == :won(1) and cabinet.positions() == [4, 8, 12]
  expect cabinet.hopper.paid_out == 3
}

test "slips on several reels at once still return just one token" {
  var cabinet = cabinet_missing(design(), [[50, 60], [10], [10, 11]])
  expect cabinet.play([0, 0, 0]) == :void and cabinet.hopper.paid_out == 1
  expect cabinet.events()
    == ["slipped 1", "slipped 2", "slipped 0", "homed 1", "homed 2", "homed 0", "refunded"]
}

test "a jammed reel puts the cabinet out of service, and the token still comes back" {
  var cabinet = cabinet_missing(design(), [[], List.filled_by(999, n => n + 10)])
  expect cabinet.play([0, 0, 0]) == :void and cabinet.hopper.paid_out == 1
  expect cabinet.phase is :out_of_service
  expect cabinet.events() == ["slipped 1", "jammed 1", "refunded"]
}

test "held reels get no pulses, and count toward the prize" {
  var cabinet = cabinet_missing(design(), [])
  cabinet.earn_holds()
  before = cabinet.pulses()
  expect cabinet.hold(0) and cabinet.hold(1)
  expect cabinet.play([3, 3, 0]) == :won(0)
  expect cabinet.pulses()[..2] == before[..2]

  // A hold lasts for one game.
  expect cabinet.play([3, 3, 0]) == :lost and cabinet.stops == [3, 3, 0]
}

test "a held reel stays put while a slipped one is homed" {
  var cabinet = cabinet_missing(design(), [[], [], [140]])
  cabinet.earn_holds()
  before = cabinet.pulses()
  expect cabinet.hold(1)
  expect cabinet.play([0, 3, 0]) == :void
  expect cabinet.pulses()[1] == before[1]
}

test "a void spin keeps its holds for the next try, and gives no more" {
  var cabinet = cabinet_missing(design(), [[], [], [140, 300]])
  cabinet.earn_holds()
  before = cabinet.pulses()
  expect cabinet.hold(1)
  for _ in 0..2 {
    expect cabinet.play([0, 3, 0]) == :void and not cabinet.hold(0)
  }

  expect cabinet.play([0, 3, 0]) == :won(0) and cabinet.pulses()[1] == before[1]
  expect cabinet.play([0, 3, 0]) == :lost
}

test "no more reels can be held than were offered" {
  var cabinet = cabinet_missing(design(), [])
  expect not cabinet.hold(0)
  cabinet.earn_holds()
  expect cabinet.hold(0) and not cabinet.hold(0) and cabinet.hold(2) and not cabinet.hold(1)
}

test "holds that aren't used lapse" {
  var cabinet = cabinet_missing(design(), [])
  cabinet.earn_holds()
  cabinet.spin(Draw { stops: [2, 2, 2] })
  expect not cabinet.hold(0)
  expect cabinet.settle() == :lost and not cabinet.hold(0)
}

test "a win or a void spin gives no holds or nudges" {
  var cabinet = cabinet_missing(design(), [[each(5, 999)]])
  cabinet.spin(Draw { stops: [0, 0, 0], gives_nudges: true, gives_holds: true })
  expect not cabinet.nudge(1)
  expect cabinet.settle() != :lost and not cabinet.hold(1)
}

test "each nudge moves one reel by one symbol, and the last line is what pays" {
  var cabinet = cabinet_missing(design(), [])
  cabinet.spin(Draw { stops: [4, 0, 3], gives_nudges: true })
  before = cabinet.pulses()
  expect cabinet.nudge(0) and cabinet.positions() == [0, 0, 12]
  expect cabinet.nudge(2) and cabinet.positions() == [0, 0, 16]
  expect cabinet.nudge(2) and cabinet.positions() == [0, 0, 0]
  expect not cabinet.nudge(1)
  expect cabinet.pulses() == [before[0] + 4, before[1], before[2] + 8]
  expect cabinet.hopper.paid_out == 0 and cabinet.settle() == :won(0)
}

test "a held reel can't be nudged, and nudges lapse when the game ends" {
  var cabinet = cabinet_missing(design(), [])
  cabinet.earn_holds()
  expect cabinet.hold(0)
  cabinet.spin(Draw { stops: [2, 2, 2], gives_nudges: true })
  expect not cabinet.nudge(0) and cabinet.nudges_left == 3
  expect cabinet.settle() == :lost and not cabinet.nudge(0)
}

// The first reel takes 96 pulses to land.
test "a slip during a nudge voids the spin" {
  var cabinet = cabinet_missing(design(), [[each(97..=100)]])
  cabinet.spin(Draw { stops: [4, 0, 0], gives_nudges: true })
  expect cabinet.nudge(0) and not cabinet.nudge(1)
  expect cabinet.settle() == :void and cabinet.hopper.paid_out == 1
}
