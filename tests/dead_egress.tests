// An egress card with no power shows nothing, so it costs the rest of the switch nothing.

import crosspoint { Cut, Driver, Report }
import crosspoint/chassis { Card, Chassis, Pin, Register, Shape }
import crosspoint/simulator { Simulator }

const small = Shape { edge_cards: 3, ports_per_card: 2, middle_cards: 3 }

// This has monitors 4 and 5.
const egress = Card { stage: :egress, slot: 2 }

with Chassis = Simulator(small)

fn cut(monitor: Int, source: Int?) -> Cut { Cut { monitor, source } }

fn ingress(slot: Pin) -> Card { Card { stage: :ingress, slot } }

fn middle(slot: Pin) -> Card { Card { stage: :middle, slot } }

// The even monitors are on middle card 0, and the odd ones are on card 1.
fn on_air() -> Driver {
  var driver = Driver.attach(small)
  _ = driver.commit(List.filled_by(6, number => cut(number, number)))
  driver
}

test "a dead egress card doesn't bring back a stuck register that a retirement had cured" {
  var driver = on_air()
  Chassis.inject(:stuck(Register { card: ingress(0), output: 0 }))
  driver.retire(middle(0))
  _ = driver.heal()

  if each(false, true) { driver.retire(egress) }
  Chassis.inject(:dead(egress))
  expect driver.heal() == Report { frame: none, writes: 0, moved: [], dark: [4, 5] }
  _ = driver.commit([cut(0, 1), cut(1, 0)])
  expect Chassis.picture == [1, 0, 2, 3, none, none]
}

test "a silent middle card keeps its link to a dead egress card, and uses it when that's back" {
  var driver = on_air()
  Chassis.inject(:deaf(middle(0)))
  Chassis.inject(:dead(egress))
  expect driver.heal() == Report { frame: none, writes: 0, moved: [], dark: [4, 5] }

  Chassis.inject(:reboot(egress))
  expect driver.heal().writes == 2 and Chassis.picture == [0, 1, 2, 3, 4, 5]
}
