import ./tests/helpers { at, four }

// Loads a path from source 1 to monitor 2, through middle card 2.
fn load_path() {
  Chassis.write_standby(at(:ingress, 0, 2), 1)
  Chassis.write_standby(at(:middle, 2, 1), 0)
  Chassis.write_standby(at(:egress, 1, 0), 2)
}

test "a path does nothing until the trigger" with Chassis = Simulator(four) {
  load_path()
  expect Chassis.read_standby(at(:egress, 1, 0)) == 2
  expect Chassis.read_live(at(:egress, 1, 0)) == off
  expect Chassis.take_changes() == []

  expect Chassis.trigger() == 1
  expect Chassis.read_live(at(:egress, 1, 0)) == 2
  expect Chassis.take_changes() == [Change { frame: 1, monitor: 2, source: 1 }]
  expect Chassis.picture == [none, none, 1, none]
}

test "a card says which outputs the trigger would change" with Chassis = Simulator(four) {
  card = Card { stage: :ingress, slot: 0 }
  load_path()
  expect Chassis.status(card)?.is_pending == true and Chassis.read_pending(card) == 0b100
  _ = Chassis.trigger()
  expect Chassis.status(card)?.is_pending == false and Chassis.read_pending(card) == 0
}

test "frames go by while the bus is busy" with Chassis = Simulator(four) {
  for _ in 0..150 { load_path() }
  expect Chassis.writes == 450 and Chassis.elapsed == 45ms
  expect Chassis.trigger() == 3 and Chassis.elapsed == 60ms
}

test "a deaf card ignores the bus, but not the trigger" with Chassis = Simulator(four) {
  load_path()
  Chassis.inject(:deaf(Card { stage: :egress, slot: 1 }))
  Chassis.write_standby(at(:egress, 1, 0), off)
  expect Chassis.read_standby(at(:egress, 1, 0)) is none
  _ = Chassis.trigger()
  expect Chassis.picture[2] == 1
}

test "a stuck register keeps its value until it's repaired" with Chassis = Simulator(four) {
  Chassis.inject(:stuck(at(:middle, 2, 1)))
  load_path()
  expect Chassis.read_standby(at(:middle, 2, 1)) == off
  Chassis.repair()
  load_path()
  expect Chassis.read_standby(at(:middle, 2, 1)) == 0
}

test "without sync, the trigger does nothing" with Chassis = Simulator(four) {
  load_path()
  Chassis.inject(:lost_sync)
  expect Chassis.trigger() is none and Chassis.take_changes() == []
}

test "noise loses, garbles and misaddresses writes" with Chassis = Simulator(four) {
  register = at(:ingress, 0, 0)
  Chassis.noise = Noise { lost: 1.0 }
  Chassis.write_standby(register, 0)
  expect Chassis.read_standby(register) == off

  Chassis.noise = Noise { garbled: 1.0 }
  Chassis.write_standby(register, 0)
  expect Chassis.read_standby(register) is some(value) and value.count_ones() == 1

  Chassis.noise = Noise { misaddressed: 1.0 }
  for _ in 0..200 { Chassis.write_standby(register, 0) }
  expect four.cards().all(card => Chassis.status(card)?.is_pending == true)
}

test "a dead card's feeds go black at once, and it comes back blank"
    with Chassis = Simulator(four) {
  card = Card { stage: :middle, slot: 2 }
  load_path()
  _ = Chassis.trigger()
  Chassis.inject(:dead(card))
  expect Chassis.status(card) is none and Chassis.read_live(at(:middle, 2, 1)) is none
  expect Chassis.changes.last() == Change { frame: 1, monitor: 2, source: none }

  Chassis.repair()
  expect Chassis.status(card)?.boots == 1 and Chassis.read_live(at(:middle, 2, 1)) == off
}

test "a fault can be set to strike later" with Chassis = Simulator(four) {
  Chassis.inject_after(4, :reboot(Card { stage: :egress, slot: 1 }))
  load_path()
  expect Chassis.read_standby(at(:egress, 1, 0)) == 2
  expect Chassis.read_standby(at(:egress, 1, 0)) == off
}

test "a fault can be set to strike at the trigger, once" with Chassis = Simulator(four) {
  card = Card { stage: :middle, slot: 2 }
  Chassis.inject_at_trigger(:reboot(card))
  load_path()
  expect Chassis.status(card)?.boots == 0
  expect Chassis.trigger() == 1 and Chassis.status(card)?.boots == 1 and Chassis.changes == []

  load_path()
  expect Chassis.trigger() == 2 and Chassis.picture[2] == 1
}
