// `tries` limits the plans of one commit, the rounds of writes for each plan, and the attempts at
// each read. Each of them gets exactly that many.

import crosspoint { Cut, Driver }
import crosspoint/chassis { Card, Chassis, Pin, Register, Shape }
import crosspoint/simulator { Simulator }
import ./helpers { cut, four, middle }

const one_port = Shape { edge_cards: 1, ports_per_card: 1, middle_cards: 7 }
const batch: List<Cut> = [Cut { monitor: 0, source: 0 }]

// The first register that the driver reads, and the first that `batch` writes.
const first = Register { card: Card { stage: :ingress, slot: 0 }, output: 0 }

with Chassis = Simulator(one_port)

test "a live register is read until the last try" {
  tries = each(1..=6)
  for _ in 1..tries { Chassis.read_live.answer_next(none) }
  expect Driver.attach(one_port, tries).failed_cards() == []

  for _ in 0..tries { Chassis.read_live.answer_next(none) }
  expect Driver.attach(one_port, tries) fails :no_answer(first.card)
}

test "a card that has come back is read until the last try" {
  tries = each(1..=6)
  misses = each(tries - 1, tries)
  var driver = Driver.attach(one_port, tries)
  Chassis.inject(:reboot(middle(3)))
  for _ in 0..misses { Chassis.read_live.answer_next(none) }
  _ = driver.heal()
  expect driver.failed_cards() == if misses < tries { [] } else { [middle(3)] }
}

test "a standby register or a pending mask is read until the last try" {
  tries = each(1..=6)
  is_mask = each(false, true)
  misses = each(tries - 1, tries)
  var driver = Driver.attach(one_port, tries)
  for _ in 0..misses {
    if is_mask {
      Chassis.read_pending.answer_next(none)
    } else {
      Chassis.read_standby.answer_next(none)
    }
  }

  if misses < tries {
    expect driver.commit(batch).writes == 3
  } else {
    expect driver.commit(batch) fails :no_answer(first.card)
  }
}

test "a register is written until the last try" {
  tries = each(1..=6)
  var driver = Driver.attach(one_port, tries)
  Chassis.inject(:stuck(first))
  expect driver.commit(batch) fails :not_verified(first)
  expect Chassis.write_standby(first).calls.size == tries
}

// Each plan takes the lowest middle card that's left, which then dies during the load. A plan has
// used the bus 5 times when it finds that out, or 9 if it also had to undo the one before.
test "a batch is planned again until the last try" {
  tries = each(1..=6)
  deaths = each(tries - 1, tries)
  var driver = Driver.attach(one_port, tries)
  for slot in 0..deaths { Chassis.inject_after(slot * 9, :dead(middle(Pin(slot)))) }

  if deaths < tries {
    expect driver.commit(batch).dark == [] and Chassis.picture == [0]
    expect driver.middle_for(0) == Pin(deaths)
  } else {
    expect driver.commit(batch) fails :card_failed(middle(Pin(tries - 1)))
    expect Chassis.trigger never called and Chassis.write_standby.calls.size == 4 * tries - 1
  }
}

test "a commit gives up if a card fails during each try" with Chassis = Simulator(four) {
  var driver = Driver.attach(four, tries: 1)
  Chassis.inject_after(1, :dead(middle(0)))
  expect driver.commit([cut(0, 0)]) fails :card_failed(middle(0))
  expect Chassis.trigger never called
}

test "there are 4 tries unless it's given" {
  var driver = Driver.attach(one_port)
  Chassis.inject(:stuck(first))
  expect driver.commit(batch) fails :not_verified(first)
  expect Chassis.write_standby(first).calls.size == 4
}
