// An egress card with no power shows nothing, so it costs the rest of the switch nothing.

import crosspoint { Driver, Report }
import crosspoint/chassis { Card, Chassis, Register, Status }
import crosspoint/simulator { Simulator }
import ./helpers { cut, egress, ingress, middle, on_air, six }

// This has monitors 4 and 5.
const victim: Card = egress(2)

with Chassis = Simulator(six)

test "a dead egress card doesn't bring back a stuck register that a retirement had cured" {
  var driver = on_air()
  Chassis.inject(:stuck(Register { card: ingress(0), output: 0 }))
  driver.retire(middle(0))
  _ = driver.heal()

  if each(false, true) { driver.retire(victim) }
  Chassis.inject(:dead(victim))
  expect driver.heal() == Report { frame: none, writes: 0, moved: [], dark: [4, 5] }
  _ = driver.commit([cut(0, 1), cut(1, 0)])
  expect Chassis.picture == [1, 0, 2, 3, none, none]
}

test "a silent middle card keeps its link to a dead egress card, and uses it when that's back" {
  var driver = on_air()
  Chassis.inject(:deaf(middle(0)))
  Chassis.inject(:dead(victim))
  expect driver.heal() == Report { frame: none, writes: 0, moved: [], dark: [4, 5] }

  Chassis.inject(:reboot(victim))
  expect driver.heal().writes == 2 and Chassis.picture == [0, 1, 2, 3, 4, 5]
}

test "what a failed batch left on the way to a dead egress card doesn't fail the next" {
  var driver = on_air()
  Chassis.inject(:lost_sync)
  expect driver.commit([cut(2, none), cut(4, 2)]) fails :no_sync
  Chassis.repair()

  // Monitor 4's link now has the wrong ingress card waiting, and its old feed's link a stray value.
  Chassis.upset(Register { card: ingress(2), output: 0 }, 1)
  register = each(Register { card: middle(0), output: 2 }, Register { card: ingress(2), output: 0 })
  Chassis.inject(:stuck(register))
  Chassis.inject(:dead(victim))
  expect driver.commit([cut(0, 1), cut(1, 0)]).dark == [4, 5]
  expect Chassis.picture == [1, 0, 2, 3, none, none]

  // The trigger has made those values live, so they have to be put right before they're watched.
  Chassis.repair()
  expect driver.heal().dark == [] and Chassis.picture == [1, 0, 2, 3, 4, 5]
}

test "a batch that's stuck on the links of a retired egress card goes through once that's pulled" {
  var driver = on_air()
  register = Register { card: middle(0), output: 2 }
  Chassis.inject(:stuck(register))
  driver.retire(victim)
  expect driver.heal() fails :not_verified(register)

  Chassis.inject_after(each(0..12), :dead(victim))
  expect driver.commit([cut(0, 1), cut(1, 0)]).dark == [4, 5]
  expect Chassis.picture == [1, 0, 2, 3, none, none]
}

test "a retired egress card's links are turned off once it has power again" {
  var driver = on_air()
  driver.retire(victim)
  Chassis.inject(:dead(victim))
  expect driver.heal().writes == 0

  Chassis.inject(:reboot(victim))
  Chassis.upset(Register { card: victim, output: 1 }, 0)
  _ = driver.commit([cut(4, none), cut(0, 4)])
  expect Chassis.picture == [4, 1, 2, 3, none, none]
}

// A chassis whose egress card powers up after so many writes, and is at once reached by a stray one
// that points monitor 5 at middle card 0.
type Surge { rack: Simulator, writes_left: Int = 0, comes_up_deaf: Bool = false }

Surge is Chassis {
  fn write_standby(edit self, register: Register, value: u8) {
    with Chassis = edit @rack { Chassis.write_standby(register, value) }
    @writes_left -= 1
    if @writes_left != 0 { return }
    @rack.inject(:reboot(victim))
    @rack.upset(Register { card: victim, output: 1 }, 0)
    if @comes_up_deaf { @rack.inject(:deaf(victim)) }
  }

  fn status(edit self, card: Card) -> Status? {
    with Chassis = edit @rack { Chassis.status(card) }
  }

  fn read_standby(edit self, register: Register) -> u8? {
    with Chassis = edit @rack { Chassis.read_standby(register) }
  }

  fn read_live(edit self, register: Register) -> u8? {
    with Chassis = edit @rack { Chassis.read_live(register) }
  }

  fn read_pending(edit self, card: Card) -> u64? {
    with Chassis = edit @rack { Chassis.read_pending(card) }
  }

  fn trigger(edit self) -> Int? {
    with Chassis = edit @rack { Chassis.trigger() }
  }
}

test "an egress card that powers up during a load shows no wrong picture" {
  var surge = Surge { rack: Simulator(six) }
  var driver = with Chassis = edit surge { on_air() }
  surge.rack.inject(:dead(victim))
  _ = with Chassis = edit surge { driver.heal() }
  _ = surge.rack.take_changes()

  is_retired = each(false, true)
  if is_retired { driver.retire(victim) }
  (surge.writes_left, surge.comes_up_deaf) = (1, each(false, true))
  _ = with Chassis = edit surge { driver.commit([cut(4, none), cut(0, 4)]) }
  last = if is_retired or surge.comes_up_deaf { none } else { some(5) }
  expect surge.rack.picture == [4, 1, 2, 3, none, last]
  expect surge.rack.changes.map(change => change.monitor) == if last is none { [0] } else { [0, 5] }
}

test "a commit gives up if an egress card powers up during its last try" {
  _ = on_air()
  Chassis.inject(:dead(victim))
  var driver = Driver.attach(six, tries: 1)
  Chassis.inject_after(0, :reboot(victim))
  expect driver.commit([cut(0, 4)]) fails :card_failed(victim)
  expect Chassis.picture == [0, 1, 2, 3, none, none]
}
