// When links are short, the feeds of the monitors that are marked as vital get them first.

import crosspoint { Cut, Driver }
import sim
import tasks
import crosspoint/chassis { Card, Chassis, Pin, Shape }
import crosspoint/simulator { Simulator }

const small = Shape { edge_cards: 3, ports_per_card: 2, middle_cards: 3 }

with Chassis = Simulator(small)

fn cut(monitor: Int, source: Int?) -> Cut { Cut { monitor, source } }

fn ingress(slot: Pin) -> Card { Card { stage: :ingress, slot } }

fn middle(slot: Pin) -> Card { Card { stage: :middle, slot } }

// The even monitors are on middle card 0, and the odd ones are on card 1.
fn on_air(vital: [Int] = []) -> Driver {
  var driver = Driver.attach(small)
  _ = driver.commit(List.filled_by(6, number => cut(number, number)))
  for monitor in vital { driver.mark_vital(monitor) }
  driver
}

test "vital monitors are listed once each and in order, and marks use no bus" {
  var driver = on_air()
  start = Chassis.elapsed
  for monitor in [5, 3, 2, 5] { driver.mark_vital(monitor) }
  driver.unmark_vital(0)
  expect driver.vital_monitors() == [2, 3, 5]
  driver.unmark_vital(5)
  expect driver.vital_monitors() == [2, 3]
  expect driver.heal().frame is none and Chassis.elapsed == start
}

test "a mark stays with its monitor through cuts, clears, failed batches and failed cards" {
  var driver = on_air(vital: [1, 2])
  _ = driver.commit([cut(1, 4), cut(4, 1), cut(2, none)])
  Chassis.inject(:dead(ingress(2)))
  Chassis.inject(:dead(middle(0)))
  expect driver.commit([cut(1, 4)]) fails :no_path(1)
  expect driver.heal().dark == [1, 5]
  expect driver.vital_monitors() == [1, 2]
}

test "a new driver has no vital monitors" {
  _ = on_air(vital: [5])
  expect Driver.attach(small).vital_monitors() == []
}

test "marking or unmarking a monitor that the switch doesn't have panics" {
  (monitor, is_marking) = (each(-1, 6), each(false, true))
  sim.allow_panics(1)
  expect tasks.isolated(() => {
    var rack = Simulator(small)
    var driver = with Chassis = edit rack { Driver.attach(small) }
    if is_marking { driver.mark_vital(monitor) } else { driver.unmark_vital(monitor) }
  }) fails tasks.StopReport { .. }
}
