// A new driver that's told of retired cards keeps every feed that it can read.

import crosspoint { Cut, Driver }
import crosspoint/chassis { Card, Chassis, Pin, Register, Shape }
import crosspoint/simulator { Simulator }

const small = Shape { edge_cards: 3, ports_per_card: 2, middle_cards: 3 }
const no_spare = Shape { ..small, middle_cards: 2 }

with Chassis = Simulator(small)

fn cut(monitor: Int, source: Int?) -> Cut { Cut { monitor, source } }

fn middle(slot: Pin) -> Card { Card { stage: :middle, slot } }

// Has an earlier driver put the even monitors on middle card 0, and the odd ones on card 1.
fn go_on_air(shape: Shape) {
  var driver = Driver.attach(shape)
  _ = driver.commit(List.filled_by(6, number => cut(number, number)))
}

fn wanted(driver: Driver) -> List<Int?> { List.filled_by(6, monitor => driver.wanted_on(monitor)) }

fn has_kept_every_picture() -> Bool { Chassis.changes.size == 6 }

test "a listed card's feeds move to the spare with no break in any picture" {
  go_on_air(small)
  var driver = Driver.attach(small, retired: [middle(0)])
  expect wanted(driver) == [0, 1, 2, 3, 4, 5] and driver.failed_cards() == [middle(0)]
  expect driver.heal().dark == [] and has_kept_every_picture()
  expect [0, 2, 4].all(monitor => Chassis.cards_behind(monitor)[1] == middle(2))
}

test "with no spare, a listed card's feeds are dark until it's reinstated"
    with Chassis = Simulator(no_spare) {
  go_on_air(no_spare)
  var driver = Driver.attach(no_spare, retired: [middle(0)])
  expect driver.heal().dark == [0, 2, 4]

  driver.reinstate(middle(0))
  expect driver.heal().dark == [] and Chassis.picture == [0, 1, 2, 3, 4, 5]
}

test "a driver starts without a listed card that it can't read, and a first batch can save its feeds" {
  go_on_air(small)
  Chassis.inject(:deaf(middle(0)))
  var driver = Driver.attach(small, retired: [middle(0)])
  expect wanted(driver) == [none, 1, none, 3, none, 5]
  _ = driver.commit([cut(0, 0), cut(2, 2), cut(4, 4)])
  expect has_kept_every_picture()
}

test "feeds on a listed card that can't be read go black, unreported, and the others' are kept" {
  go_on_air(small)
  Chassis.inject(each(:deaf(middle(0)), :dead(middle(0))))
  var driver = Driver.attach(small, retired: [middle(0), middle(1)])
  expect driver.heal().dark == [] and Chassis.picture == [none, 1, none, 3, none, 5]
}

test "listing one silent card doesn't excuse another" {
  (listed, other) = each((middle(0), middle(1)), (middle(1), middle(0)))
  for card in [listed, other] { Chassis.inject(:deaf(card)) }
  expect Driver.attach(small, retired: [listed]) fails :no_answer(other)
}

test "a driver starts without any of the listed cards if they put a source on two monitors" {
  go_on_air(small)
  egress = Card { stage: :egress, slot: 2 }
  Chassis.upset(Register { card: egress, output: 0 }, 1)
  _ = Chassis.trigger()
  expect Chassis.picture == [0, 1, 2, 3, 5, 5]

  expect Driver.attach(small, retired: [middle(0)]) fails :shared_source(_)
  expect wanted(Driver.attach(small, retired: [egress, middle(0)]))
    == [none, 1, none, 3, none, none]
  var driver = Driver.attach(small, retired: [egress])
  expect wanted(driver) == [0, 1, 2, 3, none, none]
  expect driver.heal().dark == [] and Chassis.picture == [0, 1, 2, 3, none, none]
}
