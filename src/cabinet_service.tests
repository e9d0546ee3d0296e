import ./planted_misses { cabinet_missing }

test "a service replaces the motors that slipped, from left to right, and homes every reel" {
  var cabinet = cabinet_missing(design(), [[50, 500], [], [10, 500]], service_after: 1)
  expect cabinet.play([0, 3, 0]) == :void and cabinet.phase is :needs_service
  before = copy cabinet
  cabinet.service([])
  expect cabinet.events()[4..] == ["refunded", "new motor 0", "new motor 2", "back"]
  expect cabinet.log.entries[5..].map(entry => entry.at - before.now)
    == [600_000_000, 600_000_000, 600_400_000]
  expect cabinet.positions() == [0, 0, 0] and cabinet.motors_replaced == 2
  expect List.filled_by(3, i => cabinet.pulses()[i] - before.pulses()[i]) == [20, 8, 20]
  expect cabinet.hopper == before.hopper
  for _ in 0..9 { expect cabinet.play([0, 3, 0]) == :lost }
}

test "only the last of the void spins decides which motors are replaced" {
  var cabinet = cabinet_missing(design(), [[10], [150]], service_after: 2)
  expect cabinet.play([0, 0, 0]) == :void and cabinet.phase is :ready
  expect cabinet.play([0, 0, 0]) == :void
  cabinet.service([])
  expect cabinet.events()[6..] == ["new motor 1", "back"] and cabinet.voids_in_a_row == 0
}

test "a spin that isn't void starts the count again" {
  var cabinet = cabinet_missing(design(), [[10, 200]], service_after: 2)
  expect cabinet.play([0, 0, 0]) == :void and cabinet.play([0, 0, each(0, 1)]) != :void
  expect cabinet.play([0, 0, 0]) == :void and cabinet.phase is :ready
}

test "a held reel stays put through a service, and is still held after it" {
  var cabinet = cabinet_missing(design(), [[90]], service_after: 1)
  cabinet.earn_holds()
  before = cabinet.pulses()
  expect cabinet.hold(2) and cabinet.play([0, 0, 0]) == :void
  cabinet.service([2])
  expect cabinet.positions() == [0, 0, 8] and not cabinet.hold(1)
  expect cabinet.play([0, 0, 0]) == :lost and cabinet.pulses()[2] == before[2]
}

test "a jammed cabinet isn't serviced" {
  var cabinet = cabinet_missing(design(), [[], List.filled_by(999, n => n + 10)], service_after: 1)
  expect cabinet.play([0, 0, 0]) == :void and cabinet.phase is :out_of_service
}

// The second reel takes 100 pulses to land.
test "an old motor that jams in a service leaves the cabinet out of service" {
  var cabinet =
    cabinet_missing(design(), [[10], List.filled_by(999, n => n + 101)], service_after: 1)
  expect cabinet.play([0, 0, 0]) == :void
  cabinet.service([])
  expect cabinet.events() == ["slipped 0", "homed 0", "refunded", "new motor 0", "jammed 1"]
  expect cabinet.phase is :out_of_service
}
