// A new driver that's told of retired cards keeps every feed that it can read.

import crosspoint { Cut, Driver }
import crosspoint/chassis { Card, Chassis, Pin, Register, Shape }
import crosspoint/simulator { Simulator }

const small = Shape { edge_cards: 3, ports_per_card: 2, middle_cards: 3 }
const no_spare = Shape { ..small, middle_cards: 2 }

with Chassis = Simulator(small)

fn cut(monitor: Int, source: Int?) -> Cut { Cut { monitor, source } }

fn middle(slot: Pin) -> Card { Card { stage: :middle, slot } }

// Has an earlier driver put the even monitors on middle card 0, and the odd ones on card 1.
fn go_on_air(shape: Shape) {
  var driver = Driver.attach(shape)
  _ = driver.commit(List.filled_by(6, number => cut(number, number)))
}

fn wanted(driver: Driver) -> List<Int?> { List.filled_by(6, monitor => driver.wanted_on(monitor)) }

fn has_kept_every_picture() -> Bool { Chassis.changes.size == 6 }

test "a listed card's feeds move to the spare with no break in any picture" {
  go_on_air(small)
  var driver = Driver.attach(small, retired: [middle(0)])
  expect wanted(driver) == [0, 1, 2, 3, 4, 5] and driver.failed_cards() == [middle(0)]
  expect driver.heal().dark == [] and has_kept_every_picture()
  expect [0, 2, 4].all(monitor => Chassis.cards_behind(monitor)[1] == middle(2))
}

test "with no spare, a listed card's feeds are dark until it's reinstated"
    with Chassis = Simulator(no_spare) {
  go_on_air(no_spare)
  var driver = Driver.attach(no_spare, retired: [middle(0)])
  expect driver.heal().dark == [0, 2, 4]

  driver.reinstate(middle(0))
  expect driver.heal().dark == [] and Chassis.picture == [0, 1, 2, 3, 4, 5]
}
