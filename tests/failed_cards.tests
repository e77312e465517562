// The driver routes around cards that die or reboot, and uses them again once they're back.

import crosspoint { Cut, Driver }
import crosspoint/chassis { Card, Chassis }
import crosspoint/simulator { Simulator }
import ./helpers { changed_pictures, cut, four, middle, on_air, six }

with Chassis = Simulator(four)

test "a dead middle card's feeds are back on the next frame, and the others never notice" {
  var driver = on_air(four)
  Chassis.inject(:dead(middle(0)))
  report = driver.heal()
  expect report.frame == 2 and report.writes == 6 and report.moved == [] and report.dark == []
  expect changed_pictures() == [(0, none), (2, none), (0, 0), (2, 2)]
  expect driver.failed_cards() == [middle(0)] and driver.middle_for(0) == 2
}

test "a card that rebooted between two commits is loaded again" {
  var driver = on_air(four)
  Chassis.inject(:reboot(Card { stage: each(:ingress, :middle, :egress), slot: 0 }))
  expect driver.heal().writes == 2 and Chassis.picture == [0, 1, 2, 3]
}

test "feeds that don't fit stay dark until a card comes back" {
  var driver = on_air(four)
  Chassis.inject(:dead(middle(1)))
  Chassis.inject(:dead(middle(2)))
  expect driver.heal().dark == [1, 3]
  expect driver.source_on(1) is none and driver.wanted_on(1) == 1

  Chassis.repair()
  expect driver.heal().dark == []
  expect changed_pictures() == [(1, none), (3, none), (1, 1), (3, 3)]
}

test "a cut can't push out a live feed, but gets a freed link before a dark feed does" {
  var driver = on_air(four)
  driver.retire(middle(1))
  driver.retire(middle(2))
  expect driver.commit([cut(3, none)]).dark == [1]
  expect driver.commit([cut(1, 3)]) fails :no_path(1)
  expect driver.commit([cut(2, none), cut(0, 3)]).dark == [1]
  expect driver.commit([cut(0, none)]).dark == []
  expect Chassis.picture == [none, 1, none, none]
}

test "a cut to or from a dead edge card is refused, and the rest of the switch works" {
  var driver = on_air(four)
  Chassis.inject(:dead(Card { stage: each(:ingress, :egress), slot: 1 }))
  expect driver.commit([cut(2, 3), cut(3, 2)]) fails :no_path(2)
  expect driver.commit([cut(0, 1), cut(1, 0)]).dark == [2, 3]
  expect Chassis.picture == [1, 0, none, none]
}

test "a card that fails at any point of a load is routed around in the same commit" {
  var driver = on_air(four)

  // This batch takes 2 writes and then 3 reads.
  Chassis.inject_after(each(0..5), each(:dead(middle(1)), :reboot(middle(1))))
  expect driver.commit([cut(0, 1), cut(1, 0)]).dark == []
  expect Chassis.picture == [1, 0, 2, 3]
}

test "a feed that's moved to a card as it fails is black until the next commit" {
  var driver = Driver.attach(four)
  _ = driver.commit([cut(0, 0), cut(2, 2), cut(3, 3)])
  driver.retire(middle(2))
  _ = driver.commit([cut(2, none)])

  // The next cut moves monitor 3's feed to card 0, which also has monitor 0's.
  Chassis.inject_at_trigger(each(:dead(middle(0)), :reboot(middle(0))))
  expect driver.commit([cut(2, 1)]).moved == [3]
  expect Chassis.picture == [none, none, 1, none]

  driver.reinstate(middle(2))
  expect driver.heal().dark == [] and Chassis.picture == [0, none, 1, 3]
}

test "a card that comes back deaf stays out of service" {
  var driver = on_air(four)
  Chassis.inject(:reboot(middle(0)))
  Chassis.inject(:deaf(middle(0)))
  expect driver.heal().dark == [] and driver.failed_cards() == [middle(0)]
  expect Driver.attach(four, retired: [middle(0)]).source_on(0) == 0
}

test "a whole wall goes through with a card dead, if its dark feeds are only repeated"
    with Chassis = Simulator(six) {
  var driver = on_air()
  Chassis.inject(:dead(Card { stage: :ingress, slot: 2 }))
  wall: List<Cut> = [cut(0, 1), cut(1, 0), cut(2, 2), cut(3, 3), cut(4, 4), cut(5, 5)]
  expect driver.commit(wall).dark == [4, 5] and Chassis.picture == [1, 0, 2, 3, none, none]
  expect driver.commit([cut(4, 5), cut(5, 4)]) fails :no_path(4)
  expect driver.commit([cut(5, 5), cut(5, none)]) fails :conflicting_cuts(5)
  expect driver.commit([cut(5, none), cut(5, 5)]) fails :conflicting_cuts(5)

  Chassis.repair()
  expect driver.heal().dark == [] and Chassis.picture == [1, 0, 2, 3, 4, 5]
}
