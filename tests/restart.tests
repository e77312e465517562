// A new driver keeps every feed that it can read, even on cards that it's told are retired.

import crosspoint { Clash, Driver }
import crosspoint/chassis { Chassis, Register }
import crosspoint/simulator { Change, Noise, Simulator }
import ./helpers {
  at, changes, cut, egress, ingress, middle, on_air, six, six_no_spare, with_blocked_cut,
}

with Chassis = Simulator(six)

fn wanted(driver: Driver) -> List<Int?> { List.filled_by(6, monitor => driver.wanted_on(monitor)) }

test "a new driver keeps the feeds that are on air, and drops a half-loaded batch"
    with Chassis = Simulator(six_no_spare) {
  var first = with_blocked_cut()
  Chassis.noise = Noise { unanswered: 1.0 }
  expect first.commit([cut(0, 5)]) fails :no_answer(_)
  Chassis.repair()

  var second = Driver.attach(six_no_spare)
  expect second.source_on(0) == 0
  frame = second.commit([cut(3, 1)]).frame else panic("the cut changes a register")
  expect changes() == [Change { frame, monitor: 3, source: 1 }]
}

test "a driver won't start if it can't read a card, which may have feeds on it"
    with Chassis = Simulator(six_no_spare) {
  Chassis.inject(:deaf(middle(1)))
  expect Driver.attach(six_no_spare) fails :no_answer(middle(1))
}

test "a driver won't take over routes that aren't one-to-one"
    with Chassis = Simulator(six_no_spare) {
  _ = with_blocked_cut()
  Chassis.upset(at(:egress, 0, 1), 0)
  _ = Chassis.trigger()
  expect Driver.attach(six_no_spare) fails :shared_source(Clash {
    source: 0,
    first_monitor: 0,
    second_monitor: 1,
  })
}

test "a listed card's feeds move to the spare with no break in any picture" {
  _ = on_air()
  var driver = Driver.attach(six, retired: [middle(0)])
  expect wanted(driver) == [0, 1, 2, 3, 4, 5] and driver.failed_cards() == [middle(0)]
  expect driver.heal().dark == [] and changes() == []
  expect [0, 2, 4].all(monitor => Chassis.cards_behind(monitor)[1] == middle(2))
}

test "with no spare, a listed card's feeds are dark until it's reinstated"
    with Chassis = Simulator(six_no_spare) {
  _ = on_air(six_no_spare)
  var driver = Driver.attach(six_no_spare, retired: [middle(0)])
  expect driver.heal().dark == [0, 2, 4]

  driver.reinstate(middle(0))
  expect driver.heal().dark == [] and Chassis.picture == [0, 1, 2, 3, 4, 5]
}

test "a driver starts without a listed card that it can't read, and a first batch can save its feeds" {
  _ = on_air()
  Chassis.inject(:deaf(middle(0)))
  var driver = Driver.attach(six, retired: [middle(0)])
  expect wanted(driver) == [none, 1, none, 3, none, 5]
  _ = driver.commit([cut(0, 0), cut(2, 2), cut(4, 4)])
  expect changes() == []
}

test "no batch can save the feeds of a listed ingress or egress card that can't be read" {
  _ = on_air()
  card = each(ingress(0), egress(0))
  Chassis.inject(:deaf(card))
  var driver = Driver.attach(six, retired: [card])
  expect driver.commit([cut(0, 0), cut(1, 1)]) fails :no_path(0)
  expect changes() == []
  expect driver.heal().dark == [] and Chassis.picture == [none, none, 2, 3, 4, 5]
}

test "a new driver forgets a dead card's feeds, unreported, until they're cut again" {
  _ = on_air()
  Chassis.inject(:dead(middle(0)))
  var driver = Driver.attach(six)
  expect wanted(driver) == [none, 1, none, 3, none, 5] and driver.heal().dark == []

  Chassis.repair()
  expect driver.heal().dark == [] and Chassis.picture == [none, 1, none, 3, none, 5]
  _ = driver.commit([cut(0, 0), cut(2, 2), cut(4, 4)])
  expect Chassis.picture == [0, 1, 2, 3, 4, 5]
}

test "feeds on a listed card that can't be read go black, unreported, and the others' are kept" {
  _ = on_air()
  Chassis.inject(each(:deaf(middle(0)), :dead(middle(0))))
  var driver = Driver.attach(six, retired: [middle(0), middle(1)])
  expect driver.heal().dark == [] and Chassis.picture == [none, 1, none, 3, none, 5]
}

test "listing one silent card doesn't excuse another" {
  (listed, other) = each((middle(0), middle(1)), (middle(1), middle(0)))
  for card in [listed, other] { Chassis.inject(:deaf(card)) }
  expect Driver.attach(six, retired: [listed]) fails :no_answer(other)
}

test "a driver starts without any of the listed cards if they put a source on two monitors" {
  _ = on_air()
  doubler = egress(2)
  Chassis.upset(Register { card: doubler, output: 0 }, 1)
  _ = Chassis.trigger()
  expect Chassis.picture == [0, 1, 2, 3, 5, 5]

  expect Driver.attach(six, retired: [middle(0)]) fails :shared_source(_)
  expect wanted(Driver.attach(six, retired: [doubler, middle(0)])) == [none, 1, none, 3, none, none]
  var driver = Driver.attach(six, retired: [doubler])
  expect wanted(driver) == [0, 1, 2, 3, none, none]
  expect driver.heal().dark == [] and Chassis.picture == [0, 1, 2, 3, none, none]
}
