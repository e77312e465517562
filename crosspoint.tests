import ./simulator { Change, Simulator }
import ./tests/helpers {
  at, changed_pictures, changes, cut, four, nine, on_air, six_no_spare, with_blocked_cut,
}

with Chassis = Simulator(six_no_spare)

test "all the cuts of a batch are on one frame" {
  var driver = with_blocked_cut()
  report = driver.commit([cut(0, 2), cut(4, 0), cut(2, none)])
  expect report.frame == 2
  expect changes() == [
    Change { frame: 2, monitor: 0, source: 2 },
    Change { frame: 2, monitor: 2, source: none },
    Change { frame: 2, monitor: 4, source: 0 },
  ]
  expect driver.source_on(0) == 2 and driver.source_on(2) is none
}

test "a feed that's moved out of the way doesn't flicker" {
  var driver = with_blocked_cut()
  expect driver.commit([cut(3, 1)]) == Report { frame: 2, writes: 6, moved: [0], dark: [] }
  expect changes() == [Change { frame: 2, monitor: 3, source: 1 }]
}

test "a feed stays put if a batch's second chain frees the path that its first one took"
    with Chassis = Simulator(nine) {
  var driver = Driver.attach(nine)
  _ = driver.commit([cut(2, 3), cut(8, 2), cut(0, 6), cut(3, 5), cut(5, 1), cut(6, 7)])

  // The first cut moves the feeds of monitors 0 and 6, and the second those of 2 and 0.
  report = driver.commit([cut(1, 0), cut(4, 4)])
  expect report.moved == [0, 2] and report.writes == 12
}

test "two feeds stay put if a batch's chains only swap their middle cards"
    with Chassis = Simulator(nine) {
  var driver = Driver.attach(nine)
  _ = driver.commit([cut(4, 5), cut(2, 8), cut(7, 4), cut(5, 7), cut(8, 1), cut(3, 2), cut(1, 6)])

  // The chains leave the feeds of monitors 1 and 2 each on the other's path, which no cut needs.
  report = driver.commit([cut(0, 5), cut(5, 3), cut(4, 7)])
  expect report.moved == [7] and report.writes == 9
}

test "a blocked cut takes the chain that's cheapest in the end, though it starts out dearer"
    with Chassis = Simulator(nine) {
  var driver = Driver.attach(nine)
  _ = driver.commit([cut(4, 1), cut(5, 2), cut(7, 0), cut(1, 3)])

  // The second cut's best chain ends by moving the first to a path that needs one write less.
  expect driver.commit([cut(4, 4), cut(2, 1)]).writes == 7
}

test "a batch that changes nothing doesn't use the bus or wait for a frame" {
  var driver = with_blocked_cut()
  start = Chassis.elapsed
  expect driver.commit([cut(0, 0), cut(1, none)])
    == Report { frame: none, writes: 0, moved: [], dark: [] }
  expect Chassis.elapsed == start
}

test "one bad cut refuses its whole batch, before anything is written" {
  var driver = with_blocked_cut()
  start = Chassis.elapsed
  expect driver.commit([cut(1, 5), cut(6, 4)]) fails :no_such_monitor(6)
  expect Chassis.elapsed == start and driver.source_on(1) is none
}

test "a batch that fails verification changes nothing, even at the next trigger" {
  var driver = with_blocked_cut()
  Chassis.inject(:stuck(at(:egress, 1, 1)))
  expect driver.commit([cut(3, 1), cut(4, none)]) fails :not_verified(at(:egress, 1, 1))
  expect changes() == [] and driver.source_on(4) == 2

  expect driver.commit([cut(2, none)]).frame == 2
  expect changes() == [Change { frame: 2, monitor: 2, source: none }]
}

test "a batch that missed its trigger can be sent again, with no more writes" {
  var driver = with_blocked_cut()
  Chassis.inject(:lost_sync)
  expect driver.commit([cut(3, 1)]) fails :no_sync
  expect changes() == [] and driver.source_on(3) is none

  Chassis.repair()
  expect driver.commit([cut(3, 1)]) == Report { frame: 3, writes: 0, moved: [0], dark: [] }
}

test "a batch isn't made if the reference signal goes just before its frame"
    with Chassis = Simulator(four) {
  var driver = on_air(four)
  Chassis.inject_at_trigger(:lost_sync)
  expect driver.commit([cut(0, 1), cut(1, 0)]) fails :no_sync
  expect changed_pictures() == [] and driver.source_on(0) == 0 and driver.wanted_on(0) == 0
}
