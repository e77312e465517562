// When links are short, the feeds of the monitors that are marked as vital get them first.

import crosspoint { Driver, Report }
import sim
import tasks
import crosspoint/chassis { Card, Chassis, Register, Shape }
import crosspoint/simulator { Simulator }
import ./helpers { cut, ingress, middle, on_air, six }

// Without these, each edge card has one link.
const busy_middles: List<Card> = [middle(0), middle(1)]

with Chassis = Simulator(six)

fn on_air_with(vital: [Int]) -> Driver {
  var driver = on_air()
  for monitor in vital { driver.mark_vital(monitor) }
  driver
}

test "vital monitors are listed once each and in order, and marks use no bus" {
  var driver = on_air()
  start = Chassis.elapsed
  for monitor in [5, 3, 2, 5] { driver.mark_vital(monitor) }
  driver.unmark_vital(0)
  expect driver.vital_monitors() == [2, 3, 5]
  driver.unmark_vital(5)
  expect driver.vital_monitors() == [2, 3]
  expect driver.heal().frame is none and Chassis.elapsed == start
}

test "a mark stays with its monitor through cuts, clears, failed batches and failed cards" {
  var driver = on_air_with(vital: [1, 2])
  _ = driver.commit([cut(1, 4), cut(4, 1), cut(2, none)])
  Chassis.inject(:dead(ingress(2)))
  Chassis.inject(:dead(middle(0)))
  expect driver.commit([cut(1, 5), cut(5, 4)]) fails :no_path(1)
  expect driver.heal().dark == [1, 5]
  expect driver.vital_monitors() == [1, 2]
}

test "marking or unmarking a monitor that the switch doesn't have panics" {
  (monitor, is_marking) = (each(-1, 6), each(false, true))
  sim.allow_panics(1)
  expect tasks.isolated(() => {
    var rack = Simulator(six)
    var driver = with Chassis = edit rack { Driver.attach(six) }
    if is_marking { driver.mark_vital(monitor) } else { driver.unmark_vital(monitor) }
  }) fails tasks.StopReport { .. }
}

test "a vital monitor gets its egress card's last link, and the others come back with a card" {
  var driver = on_air_with(vital: [3])
  for card in busy_middles { Chassis.inject(:dead(card)) }
  expect driver.heal().dark == [1, 2, 5] and Chassis.picture == [0, none, none, 3, 4, none]
  Chassis.inject(:reboot(middle(0)))
  expect driver.heal().dark == [] and Chassis.picture == [0, 1, 2, 3, 4, 5]
}

test "a mark that's been taken off counts for nothing" {
  var driver = on_air_with(vital: [3])
  driver.unmark_vital(3)
  for card in busy_middles { Chassis.inject(:dead(card)) }
  expect driver.heal().dark == [1, 3, 5]
}

test "among vital monitors the lower number comes first, whichever was marked first" {
  var driver = on_air_with(vital: [5, 3, 2, 5])
  for card in busy_middles { Chassis.inject(:dead(card)) }
  expect driver.heal().dark == [1, 3, 4] and Chassis.picture == [0, none, 2, none, none, 5]
}

test "a vital monitor gets its ingress card's last link too" {
  is_marked = each(false, true)
  var driver = on_air()
  if is_marked { driver.mark_vital(4) }
  _ = driver.commit([cut(1, 4), cut(4, 1)])
  for card in busy_middles { Chassis.inject(:dead(card)) }
  Chassis.inject(:reboot(middle(2)))
  if is_marked {
    expect driver.heal().dark == [0, 3, 5] and Chassis.picture == [none, 4, 2, none, 1, none]
  } else {
    expect driver.heal().dark == [1, 3, 4]
  }
}

test "a vital feed that can't have a path is dark, and holds no link" {
  var driver = on_air_with(vital: [1])
  _ = driver.commit([cut(1, 4), cut(4, 1)])
  for card in busy_middles { Chassis.inject(:dead(card)) }
  Chassis.inject(:dead(ingress(2)))
  Chassis.inject(:reboot(middle(2)))
  expect driver.heal().dark == [1, 3, 4, 5] and Chassis.picture == [0, none, 2, none, none, none]
  expect driver.vital_monitors() == [1]
}

test "marks count when cards are retired, and for a batch that's armed and taken" {
  var driver = on_air_with(vital: [3])
  for card in busy_middles { driver.retire(card) }
  _ = Chassis.take_changes()
  expect driver.arm([]).dark == [1, 2, 5] and Chassis.changes == []
  expect driver.take().writes == 0 and Chassis.picture == [0, none, none, 3, 4, none]
}

test "with room for every feed a mark changes no picture, and a new driver has none" {
  var driver = on_air_with(vital: [5])
  Chassis.inject(:dead(middle(1)))
  report = driver.heal()
  expect report.moved == [] and report.dark == [] and Chassis.picture == [0, 1, 2, 3, 4, 5]
  expect Driver.attach(six).vital_monitors() == []
}

test "a vital feed never pushes out one that's on working cards, but gets the next free link" {
  var driver = on_air_with(vital: [3])
  Chassis.inject(:dead(middle(1)))
  Chassis.inject(:dead(middle(2)))
  _ = Chassis.take_changes()
  expect driver.heal().dark == [1, 3, 5] and Chassis.changes == []
  expect driver.commit([cut(2, none)]).dark == [1, 5] and driver.source_on(3) == 3
}

test "marking a dark monitor takes nothing from the feed that got its link" {
  var driver = on_air()
  for card in busy_middles { Chassis.inject(:dead(card)) }
  _ = driver.heal()
  driver.mark_vital(3)
  start = Chassis.elapsed
  expect driver.heal().dark == [1, 3, 5] and Chassis.elapsed == start
}

test "a cut that has a path is never refused for the sake of a vital feed" {
  var driver = on_air_with(vital: [3])
  for card in busy_middles { Chassis.inject(:dead(card)) }
  expect driver.commit([cut(2, 3), cut(3, 2)]) fails :no_path(3)
  expect driver.commit([cut(1, none), cut(2, 1)]).dark == [0, 3, 5]
  expect driver.commit([cut(3, 2)]) fails :no_path(3)
}

test "a mark that may change an armed batch's plan makes it not ready, and the take honors it" {
  var driver = on_air_with(vital: [5])
  for card in busy_middles { driver.retire(card) }
  expect driver.arm([]).dark == [1, 3, 4]
  driver.mark_vital(3)
  expect driver.armed()?.is_ready == false
  driver.unmark_vital(3)
  driver.mark_vital(5)
  expect driver.armed()?.is_ready == true

  driver.unmark_vital(5)
  expect driver.armed()?.is_ready == false
  expect driver.take().dark == [1, 3, 5] and Chassis.picture == [0, none, 2, none, 4, none]
}

test "an idle heal loads an armed batch again if a mark changes who gets the links that it frees" {
  var driver = on_air_with(vital: [4])
  _ = driver.commit([cut(1, none), cut(2, 1), cut(4, 2), cut(5, none)])
  for card in busy_middles { Chassis.inject(:dead(card)) }
  Chassis.inject(:reboot(middle(2)))
  expect driver.heal().dark == [2, 3]

  // Clearing these frees both dark feeds' ingress links, but they share an egress card.
  expect driver.arm([cut(0, none), cut(4, none)]).dark == [3]
  driver.mark_vital(3)
  expect driver.heal().frame is none and driver.armed()?.is_ready == true
  expect driver.take().writes == 0 and Chassis.picture == [none, none, none, 3, none, none]
}

test "marking or unmarking a monitor whose feed is on working cards leaves an armed batch ready" {
  var driver = on_air_with(vital: [2])
  Chassis.inject(:dead(ingress(2)))
  _ = driver.heal()
  _ = driver.arm([cut(0, 1), cut(1, 0)])
  driver.mark_vital(1)
  driver.mark_vital(3)
  driver.unmark_vital(2)
  expect driver.armed()?.is_ready == true

  reads = Chassis.reads
  expect driver.heal().writes == 0 and Chassis.reads - reads == 2
  expect driver.take().writes == 0 and Chassis.reads - reads == 3
}

test "a cut that repeats a dark feed doesn't take it ahead of a vital one" {
  var driver = on_air_with(vital: [3])
  for card in busy_middles { Chassis.inject(:dead(card)) }
  expect driver.commit([cut(2, 2)]).dark == [1, 2, 5]
  expect Chassis.picture == [0, none, none, 3, 4, none]
}

test "a dark vital feed comes back if it's cleared, and then cut again as a live one is cleared" {
  var driver = on_air()
  for card in busy_middles { Chassis.inject(:dead(card)) }
  expect driver.heal().dark == [1, 3, 5]
  driver.mark_vital(3)
  repeated = driver.commit([cut(3, 3)])
  expect repeated.writes == 0 and repeated.dark == [1, 3, 5]

  _ = driver.commit([cut(3, none)])
  expect driver.commit([cut(3, 3), cut(2, none)]).dark == [1, 5]
  expect Chassis.picture == [0, none, none, 3, 4, none]
}

const roomy = Shape { ..six, middle_cards: 4 }

test "with room for every feed, a mark doesn't lead a repair to a stuck register"
    with Chassis = Simulator(roomy) {
  var driver = Driver.attach(roomy)
  _ = driver.commit([cut(0, 0), cut(1, 2)])
  Chassis.inject(:stuck(Register { card: ingress(1), output: 2 }))
  if each(false, true) { driver.mark_vital(1) }
  for card in busy_middles { Chassis.inject(:dead(card)) }
  expect driver.heal() == Report { frame: 2, writes: 6, moved: [], dark: [] }
  expect Chassis.picture == [0, 2, none, none, none, none]
}

test "with room for every feed, no mark costs an armed batch its readiness" {
  var driver = on_air_with(vital: [2])
  driver.retire(middle(0))
  expect driver.arm([cut(1, 3), cut(3, 1)]).dark == []
  driver.mark_vital(4)
  driver.unmark_vital(2)
  expect driver.armed()?.is_ready == true

  values_read = Chassis.read_standby.calls.size
  expect driver.take().writes == 0 and Chassis.read_standby.calls.size == values_read
}
