// The largest switch, where every bit of every mask is in use.

import crosspoint { Driver }
import random
import crosspoint/chassis { Card, Chassis, Pin, Register, Stage }
import crosspoint/simulator { Change, Simulator }
import ./helpers { cut, largest, on_air }

const numbers: List<Int> = List.filled_by(4096, number => number)

with Chassis = Simulator(largest)

// Has every port in use, with the sources in a random order.
fn full(edit rng: random.Rng) -> Driver {
  var driver = Driver.attach(largest), sources = copy numbers
  rng.shuffle(edit sources)
  _ = driver.commit(numbers.map(monitor => cut(monitor, sources[monitor])))
  driver
}

fn middles() -> List<Pin?> {
  numbers.map(monitor => Chassis.cards_behind(monitor).get(1)?.slot)
}

test "a full switch takes any swap, and moves feeds only if the freed links don't line up" {
  var rng = random.new(1), driver = full(edit rng), blocked = 0
  for round in 0..12 {
    before = middles()
    a = rng.below(4096)

    // Half of the swaps are between feeds on one middle card, which can both stay on it.
    is_free = round % 2 == 0
    others = numbers.filter(b => b / 64 != a / 64 and (before[b] == before[a]) == is_free)
    b = rng.sample(others, 1)[0]
    var expected = copy Chassis.picture
    expected.swap(a, b)

    report = driver.commit([cut(a, expected[a]), cut(b, expected[b])])
    after = middles()
    expect Chassis.picture == expected and numbers.map(m => driver.middle_for(m)) == after
    expect report.moved == numbers.filter(m => m != a and m != b and after[m] != before[m])
    expect not is_free or report.moved == []
    blocked += Int(report.moved.size > 1)
  }

  expect blocked > 0
}

test "a full switch that loses a middle card loses just its feeds, until there's room" {
  slot = Pin(each(0, 31, 32, 63))
  var rng = random.new(2), driver = full(edit rng)
  before = middles()
  lost = numbers.filter(monitor => before[monitor] == slot)
  Chassis.inject(:dead(Card { stage: :middle, slot }))
  expect driver.heal().dark == lost and lost.size == 64
  (dark, other) = (lost[40], lost[41])
  expect driver.commit([cut(other, none), cut(dark, driver.wanted_on(other))]) fails :no_path(dark)
  expect driver.commit(numbers.map(m => cut(m, driver.wanted_on(m)))).dark == lost

  // Clearing another card's feeds frees one link of each edge card.
  cleared = numbers.filter(monitor => before[monitor] == (slot + 33) % 64)
  expect driver.commit(cleared.map(monitor => cut(monitor, none))).dark == []
  expect Chassis.picture == numbers.map(monitor => driver.wanted_on(monitor))
}

test "a full switch restarts with a card listed, and then takes a batch with an egress card dead" {
  var rng = random.new(3)
  _ = full(edit rng)
  var expected = copy Chassis.picture
  listed = Card { stage: :middle, slot: 63 }
  var driver = Driver.attach(largest, retired: [listed])
  expect numbers.map(monitor => driver.wanted_on(monitor)) == expected
  expect driver.heal().dark.size == 64
  driver.reinstate(listed)
  expect driver.heal().dark == [] and Chassis.picture == expected

  Chassis.inject(:dead(Card { stage: :egress, slot: 63 }))
  expect driver.heal().writes == 0
  rng.shuffle(edit expected[..4032])
  cuts = numbers[..4032].map(monitor => cut(monitor, expected[monitor]))
  expect driver.commit(cuts).dark == numbers[4032..]
  Chassis.repair()
  expect driver.heal().dark == [] and Chassis.picture == expected
}

test "a card in any slot that fails once it's been verified is noticed before the trigger" {
  card = Card { stage: each(Stage.all), slot: Pin(each(0, 31, 32, 63)) }
  var driver = Driver.attach(largest, tries: 1)

  // The last use of the bus is the ninth, which reads a register of the last egress card.
  Chassis.inject_after(8, each(:dead(card), :reboot(card)))
  expect driver.commit([cut(4095, 0)]) fails :card_failed(card)
  expect Chassis.trigger never called
}

test "a wall of 4,096 monitors is taken within two frames of its cue" {
  var driver = on_air(largest)
  _ = Chassis.take_changes()
  _ = driver.arm(numbers.map(monitor => cut(monitor, (monitor + 65) % 4096)))
  expect Chassis.changes == []

  (reads, writes, cue) = (Chassis.reads, Chassis.writes, Chassis.frame())
  report = driver.take()
  expect report.writes == 0 and Chassis.writes == writes and Chassis.reads - reads <= 192
  frame = report.frame else panic("the take changes registers")
  expect frame <= cue + 2
  expect Chassis.changes
    == numbers.map(monitor => Change { frame, monitor, source: (monitor + 65) % 4096 })
}

test "a take notices a stray value on any output of any slot" {
  var driver = Driver.attach(largest)
  _ = driver.arm([cut(0, 0)])
  card = Card { stage: each(Stage.all), slot: Pin(each(0, 63)) }
  Chassis.upset(Register { card, output: Pin(each(31, 32, 63)) }, 0)
  expect driver.take().writes == 1
}

test "the last monitor gets its card's last link if it's vital" {
  var driver = on_air(largest)
  driver.mark_vital(4095)
  Chassis.inject(:dead(Card { stage: :middle, slot: 62 }))
  Chassis.inject(:reboot(Card { stage: :middle, slot: 63 }))
  expect driver.heal().dark == List.filled_by(63, slot => slot * 64 + 63) + [4094]
  expect Chassis.picture[4095] == 4095
}

test "a full switch keeps a retired card's feeds through a whole wall, or refuses it" {
  var driver = Driver.attach(largest)
  _ = driver.commit(numbers.map(n => cut(n, if n % 64 == 63 { none } else { n })))
  driver.retire(Card { stage: :middle, slot: 0 })
  var wall = numbers.map(monitor => cut(monitor, driver.wanted_on(monitor)))
  wall[4095] = cut(4095, 4095)
  expect driver.commit(wall) fails :no_path(4095)

  wall[4094] = cut(4094, none)
  _ = Chassis.take_changes()
  expect driver.commit(wall).dark == []
  expect Chassis.changes.map(change => change.monitor) == [4094, 4095]
}
