// A card that has power can be retired. Its feeds move to other cards, and they keep their pictures
// through any batch if they would through a heal.

import crosspoint { Driver }
import crosspoint/chassis { Card, Chassis, Register, Shape }
import crosspoint/simulator { Simulator }
import ./helpers { changed_pictures, cut, four, middle, on_air, six, six_no_spare }

with Chassis = Simulator(four)

test "a retired middle card is emptied with no break in any picture" {
  var driver = on_air(four)
  driver.retire(middle(1))
  expect driver.heal().moved == []
  Chassis.inject(:dead(middle(1)))
  expect changed_pictures() == []
}

test "a heal with nothing to do uses no bus, even with a card retired" {
  var driver = on_air(four)
  card = Card { stage: each(:ingress, :middle, :egress), slot: 1 }
  driver.retire(card)
  _ = driver.heal()
  if each(false, true) { Chassis.inject(:reboot(card)) }

  start = Chassis.elapsed
  for _ in 0..3 { expect driver.heal().frame is none }
  expect Chassis.elapsed == start
}

test "retiring a card with a stuck register lets batches through again" {
  var driver = on_air(four)
  register = Register { card: middle(0), output: 0 }
  Chassis.upset(register, 1)
  Chassis.inject(:stuck(register))
  expect driver.commit([cut(3, none)]) fails :not_verified(register)

  driver.retire(register.card)
  _ = driver.commit([cut(3, none)])
  expect changed_pictures() == [(3, none)]

  driver.reinstate(register.card)
  expect driver.heal().frame is none and driver.failed_cards() == []
}

test "a deaf card keeps its feeds if it's reinstated before any batch has gone through" {
  var driver = on_air(four)
  card = Card { stage: each(:ingress, :egress), slot: 1 }
  Chassis.inject(:deaf(card))
  driver.retire(card)
  expect driver.commit([cut(2, 3), cut(3, 2)]) fails :no_path(2)
  expect driver.source_on(2) == 2 and driver.failed_cards() == [card]

  driver.reinstate(card)
  expect driver.heal().dark == [] and changed_pictures() == []
}

test "a retired egress card's monitors don't pick up the next feed on their old links" {
  var driver = on_air(four)
  driver.retire(Card { stage: :egress, slot: 1 })
  _ = driver.commit([cut(0, 3), cut(1, 2), cut(2, none), cut(3, none)])
  expect Chassis.picture == [3, 2, none, none]
}

test "a source doesn't linger on a retired egress card by way of a retired middle card" {
  var driver = on_air(four)
  driver.retire(middle(0))
  driver.retire(Card { stage: :egress, slot: 1 })
  expect driver.heal().dark == [2, 3] and Chassis.picture == [0, 1, none, none]

  _ = driver.commit([cut(2, none), cut(1, 2)])
  expect Chassis.picture == [0, 2, none, none]
  expect Driver.attach(four).source_on(1) == 2
}

test "a picture that passes through three retired cards stays, but its source can't be taken" {
  var driver = on_air(four)
  for card in Chassis.cards_behind(2) { driver.retire(card) }
  expect driver.heal().dark == [2, 3] and Chassis.picture == [0, 1, 2, none]
  expect driver.commit([cut(2, none), cut(1, 2)]) fails :no_path(1)

  driver.reinstate(Card { stage: :ingress, slot: 1 })
  _ = driver.commit([cut(2, none), cut(1, 2)])
  expect Chassis.picture == [0, 2, none, none]
}

test "a retired card that loses power has no pictures in the record, even if the commit fails"
    with Chassis = Simulator(six) {
  var driver = on_air()
  driver.retire(middle(0))
  Chassis.inject(each(:dead(middle(0)), :reboot(middle(0))))
  Chassis.inject(:lost_sync)
  expect driver.heal() fails :no_sync
  expect driver.source_on(0) is none
}

test "pulling a retired card during a load doesn't cost the batch, even with one try"
    with Chassis = Simulator(six) {
  var driver = on_air(tries: 1)
  card = Card { stage: each(:middle, :ingress, :egress), slot: 0 }
  driver.retire(card)
  Chassis.inject_after(each(0..4), each(:dead(card), :reboot(card)))
  dark = driver.heal().dark
  if card.stage == :middle {
    expect dark == [] and Chassis.picture == [0, 1, 2, 3, 4, 5]
  } else {
    expect dark == [0, 1] and Chassis.picture == [none, none, 2, 3, 4, 5]
  }
}

const wide = Shape { edge_cards: 2, ports_per_card: 3, middle_cards: 3 }

// Monitors 0 and 3 are on the retired card, and each edge card has one free link to move them to.
fn just_retired() -> Driver {
  var driver = on_air(wide)
  _ = driver.commit([cut(2, none), cut(5, none)])
  driver.retire(middle(0))
  driver
}

test "a cut can't take the link that a retired card's feed needs" with Chassis = Simulator(wide) {
  var driver = just_retired()
  _ = Chassis.take_changes()
  expect driver.commit([cut(2, 2)]) fails :no_path(2)
  expect driver.arm([cut(2, 2)]) fails :no_path(2)
  expect driver.heal().dark == [] and Chassis.picture == [0, 1, none, 3, 4, none]
  expect Chassis.changes == []
}

test "a cut goes through if its batch leaves room for a retired card's feeds too"
    with Chassis = Simulator(wide) {
  var driver = just_retired()
  _ = Chassis.take_changes()
  expect driver.commit([cut(2, 2), cut(1, none)]).dark == []
  expect Chassis.picture == [0, none, 2, 3, 4, none]
  expect Chassis.changes.map(change => change.monitor) == [1, 2]
}

test "a refusal names the first cut that has no path once a retired card's feeds have theirs"
    with Chassis = Simulator(wide) {
  var driver = on_air(wide)
  _ = driver.commit([cut(1, none), cut(2, none)])
  driver.retire(middle(0))
  driver.retire(middle(1))
  expect driver.commit([cut(2, 2), cut(1, 1)]) fails :no_path(2)
}

test "a take keeps the feeds of a card that was retired after the arming, until that's pulled"
    with Chassis = Simulator(wide) {
  var driver = just_retired()
  driver.reinstate(middle(0))
  _ = driver.arm([cut(2, 2)])
  driver.retire(middle(0))
  expect driver.take() fails :no_path(2)

  Chassis.inject(:dead(middle(0)))
  expect driver.take().dark == [0] and Chassis.picture == [none, 1, 2, 3, 4, none]
}

test "a feed that no heal could keep refuses no cut" with Chassis = Simulator(six_no_spare) {
  var driver = on_air(six_no_spare)
  driver.retire(middle(0))
  expect driver.commit([cut(1, none), cut(0, 1)]).dark == [2, 4]
  expect Chassis.picture == [1, none, none, 3, none, 5]
}

test "a heal still gives a link to the lower number, so a batch only keeps the feed that it would"
    with Chassis = Simulator(wide) {
  var driver = on_air(wide)
  Chassis.inject(:dead(middle(0)))
  Chassis.inject(:reboot(middle(2)))
  driver.retire(middle(1))
  if each(false, true) {
    expect driver.heal().dark == [1, 2, 4, 5]
  } else {
    driver.mark_vital(4)
    expect driver.commit([cut(2, none), cut(5, 2)]) fails :no_path(5)
    expect driver.commit([cut(0, none), cut(2, 0)]).dark == [1, 3, 5]
  }
}
