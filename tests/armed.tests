// A batch is loaded ahead of its cue, and the show goes on meanwhile.

import crosspoint { Driver, Preview }
import crosspoint/chassis { Chassis, Register }
import crosspoint/simulator { Simulator }
import ./helpers {
  changes, cut, egress, ingress, middle, not_ready, on_air, ready, six, six_no_spare, swap_of,
  the_swap, with_blocked_cut, with_swap_armed,
}

with Chassis = Simulator(six)

test "arming loads a batch, and changes nothing that's shown, wanted or routed" {
  var driver = on_air()
  expect driver.armed() is none
  expect driver.arm(the_swap) == Preview { writes: 2, moved: [], dark: [] }
  expect driver.armed() == ready(the_swap)
  expect driver.source_on(0) == 0 and driver.wanted_on(0) == 0 and driver.middle_for(0) == 0
  expect changes() == [] and Chassis.trigger.calls.size == 1
}

test "arming says which feeds a take would move" with Chassis = Simulator(six_no_spare) {
  var driver = with_blocked_cut()
  expect driver.arm([cut(3, 1)]) == Preview { writes: 6, moved: [0], dark: [] }
  expect driver.middle_for(0) == 0
}

test "a batch replaces the armed one unless it's refused, and a new driver has neither" {
  var driver = with_swap_armed()
  expect driver.arm([cut(6, 0)]) fails :no_such_monitor(6)
  expect driver.armed() == ready(the_swap)
  expect driver.arm(swap_of(2, 3)).writes == 4 and driver.armed() == ready(swap_of(2, 3))

  var next = Driver.attach(six)
  expect next.armed() is none
  _ = next.commit(swap_of(4, 5))
  expect Chassis.picture == [0, 1, 2, 3, 5, 4]
}

test "a batch that fails to load leaves the earlier one armed, but not ready" {
  var driver = with_swap_armed()
  register = Register { card: ingress(1), output: 0 }
  Chassis.inject(:stuck(register))
  if each(false, true) {
    expect driver.arm(swap_of(2, 3)) fails :not_verified(register)
  } else {
    expect driver.commit(swap_of(2, 3)) fails :not_verified(register)
  }

  expect driver.armed() == not_ready(the_swap) and changes() == []
}

test "a batch that's invalid or has no path unloads nothing" {
  var driver = on_air()
  Chassis.inject(:dead(ingress(2)))
  _ = driver.arm(the_swap)
  start = Chassis.elapsed
  expect driver.commit([cut(2, 3)]) fails :shared_source(_)
  expect driver.commit(swap_of(4, 5)) fails :no_path(4)
  expect driver.arm(swap_of(4, 5)) fails :no_path(4)
  expect Chassis.elapsed == start and driver.armed() == ready(the_swap)
}

test "arming is planned again if a card fails during it, until the last try" {
  tries = each(1, 2)
  var driver = on_air(tries: tries)
  Chassis.inject_after(each(0..5), :dead(middle(1)))
  if tries == 1 {
    expect driver.arm(the_swap) fails :card_failed(middle(1))
    expect driver.armed() is none
  } else {
    expect driver.arm(the_swap).dark == [] and driver.armed() == ready(the_swap)
    expect driver.source_on(1) is none
  }
}

test "a batch is only ready for the retirements that it was loaded for" {
  var driver = with_swap_armed()
  driver.retire(middle(2))
  expect driver.armed() == not_ready(the_swap)
  driver.reinstate(middle(2))
  expect driver.armed() == ready(the_swap)

  driver.retire(middle(2))
  _ = driver.arm(the_swap)
  Chassis.inject(:dead(middle(2)))
  _ = driver.heal()
  expect driver.armed() == ready(the_swap)
  driver.reinstate(middle(2))
  expect driver.armed() == not_ready(the_swap)
}

test "a batch isn't ready once a retired egress card is seen to have power again" {
  var driver = on_air()
  driver.retire(egress(2))
  Chassis.inject(:dead(egress(2)))
  _ = driver.arm(the_swap)
  Chassis.repair()
  expect driver.commit(swap_of(4, 5)) fails :no_path(4)
  expect driver.armed() == not_ready(the_swap)
}

test "a batch isn't ready once a commit changes what's wanted, even with no write" {
  var driver = on_air()
  Chassis.inject(:dead(egress(2)))
  expect driver.arm(the_swap).dark == [4, 5]
  expect driver.commit([cut(4, none)]).writes == 0
  expect driver.armed() == not_ready(the_swap)
}

test "a card that goes silent holding armed values fails every commit until it's retired" {
  var driver = with_swap_armed()
  Chassis.inject(:deaf(ingress(0)))
  expect driver.commit(swap_of(2, 3)) fails :no_answer(ingress(0))

  // The trigger makes the armed values live on that card, but no monitor is left watching them.
  driver.retire(ingress(0))
  expect driver.commit(swap_of(2, 3)).dark == [0, 1]
  expect Chassis.picture == [none, none, 3, 2, 4, 5]

  Chassis.repair()
  driver.reinstate(ingress(0))
  expect driver.heal().dark == [] and Chassis.picture == [0, 1, 3, 2, 4, 5]
}

test "arming again notices an armed value that has been upset to another" {
  var driver = with_swap_armed()
  Chassis.upset(Register { card: ingress(0), output: 0 }, 7)
  expect driver.arm(the_swap).writes == 1
  expect driver.take().writes == 0 and Chassis.picture == [1, 0, 2, 3, 4, 5]
}
