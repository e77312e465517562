// A feed that's on air through a retired card keeps its picture through any batch, if it would
// through a heal.

import crosspoint { Driver }
import crosspoint/chassis { Chassis, Shape }
import crosspoint/simulator { Simulator }
import ./helpers { cut, middle, on_air, six_no_spare }

const wide = Shape { edge_cards: 2, ports_per_card: 3, middle_cards: 3 }

with Chassis = Simulator(wide)

// Monitors 0 and 3 are on the retired card, and each edge card has one free link to move them to.
fn just_retired() -> Driver {
  var driver = on_air(wide)
  _ = driver.commit([cut(2, none), cut(5, none)])
  driver.retire(middle(0))
  driver
}

test "a cut can't take the link that a retired card's feed needs" {
  var driver = just_retired()
  _ = Chassis.take_changes()
  expect driver.commit([cut(2, 2)]) fails :no_path(2)
  expect driver.arm([cut(2, 2)]) fails :no_path(2)
  expect driver.heal().dark == [] and Chassis.picture == [0, 1, none, 3, 4, none]
  expect Chassis.changes == []
}

test "a cut goes through if its batch leaves room for a retired card's feeds too" {
  var driver = just_retired()
  _ = Chassis.take_changes()
  expect driver.commit([cut(2, 2), cut(1, none)]).dark == []
  expect Chassis.picture == [0, none, 2, 3, 4, none]
  expect Chassis.changes.map(change => change.monitor) == [1, 2]
}

test "a refusal names the first cut that has no path once a retired card's feeds have theirs" {
  var driver = on_air(wide)
  _ = driver.commit([cut(1, none), cut(2, none)])
  driver.retire(middle(0))
  driver.retire(middle(1))
  expect driver.commit([cut(2, 2), cut(1, 1)]) fails :no_path(2)
}

test "a take keeps the feeds of a card that was retired after the arming, until that's pulled" {
  var driver = just_retired()
  driver.reinstate(middle(0))
  _ = driver.arm([cut(2, 2)])
  driver.retire(middle(0))
  expect driver.take() fails :no_path(2)

  Chassis.inject(:dead(middle(0)))
  expect driver.take().dark == [0] and Chassis.picture == [none, 1, 2, 3, 4, none]
}

test "a feed that no heal could keep refuses no cut" with Chassis = Simulator(six_no_spare) {
  var driver = on_air(six_no_spare)
  driver.retire(middle(0))
  expect driver.commit([cut(1, none), cut(0, 1)]).dark == [2, 4]
  expect Chassis.picture == [1, none, none, 3, none, 5]
}

test "a heal still gives a link to the lower number, so a batch only keeps the feed that it would" {
  var driver = on_air(wide)
  Chassis.inject(:dead(middle(0)))
  Chassis.inject(:reboot(middle(2)))
  driver.retire(middle(1))
  if each(false, true) {
    expect driver.heal().dark == [1, 2, 4, 5]
  } else {
    driver.mark_vital(4)
    expect driver.commit([cut(2, none), cut(5, 2)]) fails :no_path(5)
    expect driver.commit([cut(0, none), cut(2, 0)]).dark == [1, 3, 5]
  }
}
