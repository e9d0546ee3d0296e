import ./machine_file

const design = """
  reel a b c d e
  reel a b c d e
  reel a b c d e
  prize 10 a a a
  prize 2 b * *
  hopper 6
  """

// Turns on a cabinet whose reels each miss the given pulses, counting from the first spin.
fn cabinet_missing(
  first: List<Int> = [],
  second: List<Int> = [],
  third: List<Int> = [],
) -> Cabinet {
  machine = machine_file.parse(design) catch _ { panic("the design is valid") }

  // Each reel begins one pulse short of its index.
  reels = [first, second, third].map(pulses => Reel(5, 19, :at_pulses(pulses.map(n => n + 1))))
  Cabinet(machine, reels, FaultLog(99))
}

fn Cabinet.play(edit self, stops: List<Int>) -> Outcome {
  @spin(Draw { stops })
  @settle()
}

fn Cabinet.positions(self) -> List<Int> { @reels.map(each => each.motor.position) }

fn Cabinet.events(self) -> List<Text> {
  @log.entries.map(entry => match entry.event {
    :slipped(index, _) => "slipped {index}"
    :homed(index) => "homed {index}"
    :jammed(index) => "jammed {index}"
    :refunded => "refunded"
    :hopper_empty(owed) => "empty {owed}"
  })
}

test "the reels land on the stops that were drawn, from left to right" {
  var cabinet = cabinet_missing()
  _ = cabinet.play([4, 0, 2])
  stops: List<Int> = [each(0..5), each(0..5), each(0..5)]
  cabinet.spin(Draw { stops })
  expect cabinet.positions() == stops.map(stop => 4 * stop) and cabinet.stops() == stops
  times = cabinet.reels.map(each => each.motor.last_pulse)
  expect times[0] < times[1] < times[2] and times[2] == cabinet.now
}

test "a win is paid after the reels stop, and a loss pays nothing" {
  var cabinet = cabinet_missing()
  expect cabinet.play([2, 0, 0]) == :lost and cabinet.hopper.paid_out == 0
  cabinet.spin(Draw { stops: [0, 0, 0] })
  stopped_at = cabinet.now
  expect cabinet.hopper.paid_out == 0
  expect cabinet.settle() == :won(0)
  expect cabinet.hopper.paid_out == 10 and cabinet.hopper.last_pulse > stopped_at
  expect cabinet.events() == ["empty 4"]
}

// The last reel turns 30 symbols, which is 120 pulses.
test "a missed step anywhere in a winning spin voids it, and returns one token" {
  var cabinet = cabinet_missing(third: [each(1..=120)])
  expect cabinet.play([0, 0, 0]) == :void
  expect cabinet.hopper.paid_out == 1 and cabinet.tokens_won == 0
  expect cabinet.events() == ["slipped 2", "homed 2", "refunded"]

  expect cabinet.play([1, 2, 3]) == :won(1) and cabinet.positions() == [4, 8, 12]
  expect cabinet.hopper.paid_out == 3
}

test "slips on several reels at once still return just one token" {
  var cabinet = cabinet_missing([50, 60], [10], [10, 11])
  expect cabinet.play([0, 0, 0]) == :void and cabinet.hopper.paid_out == 1
  expect cabinet.events()
    == ["slipped 1", "slipped 2", "slipped 0", "homed 1", "homed 2", "homed 0", "refunded"]
}

test "a jammed reel puts the cabinet out of service, and the token still comes back" {
  var cabinet = cabinet_missing(second: List.filled_by(999, n => n + 10))
  expect cabinet.play([0, 0, 0]) == :void and cabinet.hopper.paid_out == 1
  expect cabinet.phase is :out_of_service
  expect cabinet.events() == ["slipped 1", "jammed 1", "refunded"]
}
