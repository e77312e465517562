// A cancel puts the standby registers back, and so does arming another batch.

import crosspoint { Driver, Preview }
import crosspoint/chassis { Chassis, Register }
import crosspoint/simulator { Fault, Simulator }
import ./helpers {
  at, changed_pictures, changes, cut, egress, ingress, middle, mirror, not_ready, nothing_done,
  on_air, pending_cards, ready, showing, six, six_no_spare, swap_of, the_swap, truck,
  with_swap_armed,
}

with Chassis = Simulator(six)

test "an empty batch shows what retiring a card would cost, and cancelling undoes its load"
    with Chassis = Simulator(six_no_spare) {
  var driver = on_air(six_no_spare)
  driver.retire(middle(0))
  expect driver.arm([]) == Preview { writes: 3, moved: [], dark: [0, 2, 4] }
  driver.reinstate(middle(0))
  expect driver.armed() == not_ready([])
  expect driver.cancel() == 3 and driver.armed() is none and pending_cards(six_no_spare) == []
  expect changes() == [] and Chassis.trigger.calls.size == 1
}

test "with nothing armed, cancelling does nothing" {
  var driver = on_air()
  Chassis.upset(Register { card: egress(2), output: 0 }, 1)
  Chassis.inject(:reboot(middle(0)))
  start = Chassis.elapsed
  expect driver.cancel() == 0 and Chassis.elapsed == start and driver.source_on(0) == 0
}

test "a cancel that fails still disarms the batch, whose cuts never reach the air" {
  var driver = with_swap_armed()
  register = Register { card: ingress(0), output: 1 }
  Chassis.inject(:stuck(register))
  expect driver.cancel() fails :not_verified(register)
  expect driver.armed() is none
  expect driver.commit(swap_of(2, 3)) fails :not_verified(register)

  Chassis.repair()
  expect driver.commit(swap_of(2, 3)).writes == 1 and Chassis.picture == [0, 1, 3, 2, 4, 5]
}

test "a card that fails before or during a cancel doesn't leave the others loaded" {
  var driver = on_air()
  _ = driver.arm(swap_of(0, 1) + swap_of(4, 5))
  fault: Fault = each(:dead(ingress(0)), :reboot(ingress(0)), :dead(middle(2)))
  if each(false, true) { Chassis.inject(fault) } else { Chassis.inject_after(each(0..6), fault) }
  writes = Chassis.writes
  expect driver.cancel() == Chassis.writes - writes and pending_cards() == []
}

test "a cancel doesn't write to a retired card, or route around one" {
  var driver = with_swap_armed()
  driver.retire(ingress(0))
  expect driver.cancel() == 0 and pending_cards() == [ingress(0)] and driver.source_on(0) == 0

  driver.reinstate(ingress(0))
  expect driver.commit(swap_of(2, 3)).writes == 4 and Chassis.picture == [0, 1, 3, 2, 4, 5]
}

test "a batch that changes nothing unloads the one that it replaces, and otherwise uses no bus" {
  var driver = with_swap_armed()
  expect driver.arm([]).writes == 2 and driver.armed() == ready([]) and pending_cards() == []

  Chassis.upset(Register { card: egress(2), output: 0 }, 1)
  start = Chassis.elapsed
  expect driver.arm([cut(0, 0)]).writes == 0 and driver.take() == nothing_done
  expect Chassis.elapsed == start and driver.armed() is none
}

test "a batch that changes nothing is armed even if the one that it replaces can't be unloaded" {
  var driver = with_swap_armed()
  Chassis.inject(:deaf(ingress(0)))
  expect driver.arm([]).writes == 0 and driver.armed() == ready([])

  Chassis.repair()
  if each(false, true) {
    expect driver.take() == nothing_done and changes() == []
  } else {
    expect driver.cancel() == 2
  }
}

// The armed cut sets a link into middle card 0, which carries no feed until it's taken.
const idle_link = Register { card: ingress(0), output: 0 }

fn with_idle_link_armed() -> Driver {
  var driver = showing([cut(2, 2), cut(4, 4)])
  _ = driver.arm([cut(0, 0)])
  expect Chassis.read_standby(idle_link) != Chassis.read_live(idle_link)
  driver
}

test "with an egress card dead, an idle link that was armed is put back, but a stray value stays" {
  var driver = with_idle_link_armed()
  Chassis.inject(:dead(egress(2)))
  Chassis.upset(Register { card: middle(2), output: 2 }, 0)
  if each(false, true) { _ = driver.cancel() } else { _ = driver.arm([cut(2, none)]) }
  expect not pending_cards().has(idle_link.card) and pending_cards().has(middle(2))
}

test "with an egress card dead, an idle link that's stuck at its armed value fails nothing" {
  var driver = with_idle_link_armed()
  Chassis.inject(:dead(egress(2)))
  Chassis.inject(:stuck(idle_link))
  if each(false, true) {
    _ = driver.cancel()
    _ = driver.commit([cut(2, none)])
  } else {
    _ = driver.arm([cut(2, none)])
    expect driver.take().writes == 0
  }

  expect Chassis.picture == [none; 6]
  Chassis.repair()
  expect driver.heal().dark == [] and Chassis.picture == [none, none, none, none, 4, none]
}

test "with an egress card dead, a cancel puts back a stray value on a link that a vital feed needs" {
  var driver = on_air()
  _ = driver.commit(swap_of(1, 4))
  _ = driver.arm([])
  is_marked = each(false, true)
  if is_marked { driver.mark_vital(1) }
  for card in [middle(0), middle(1), egress(2)] { Chassis.inject(:dead(card)) }
  Chassis.inject(:reboot(middle(2)))

  // A heal would give this link to monitor 1 if that's marked, and otherwise leave it idle.
  link = at(:ingress, 2, 2)
  expect Chassis.read_standby(link) == 0
  Chassis.upset(link, 1)
  if is_marked {
    expect driver.cancel() == 1 and Chassis.read_standby(link) == 0
  } else {
    expect driver.cancel() == 0 and Chassis.read_standby(link) == 1
  }
}

type Mishap = restart | no_sync

test "a wall that's left loaded slows the next cut, unless an empty batch is armed and cancelled"
    with Chassis = Simulator(truck) {
  var driver = on_air(truck)
  match each(Mishap.all) {
    :restart => {
      _ = driver.arm(mirror)
      driver = Driver.attach(truck)
    }
    :no_sync => {
      Chassis.inject(:lost_sync)
      expect driver.commit(mirror) fails :no_sync
      Chassis.repair()
    }
  }

  writes = Chassis.writes
  expect driver.heal() == nothing_done and driver.cancel() == 0 and Chassis.writes == writes
  if each(false, true) {
    expect driver.arm([]).writes == 0
    expect driver.cancel() == 256 and pending_cards(truck) == []
    expect driver.commit(the_swap).writes == 2
  } else {
    expect driver.commit(the_swap).writes == 256
  }

  expect changed_pictures() == [(0, 1), (1, 0)]
}
