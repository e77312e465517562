// A take gives what a commit of the armed cuts would give, and it's quick if they're ready.

import crosspoint { Preview, Report }
import crosspoint/chassis { Card, Chassis, Pin, Register, Stage }
import crosspoint/simulator { Change, Simulator }
import ./helpers {
  at, changed_monitors, changes, cut, egress, ingress, middle, not_ready, nothing_done, on_air,
  ready, six, swap_of, the_swap, with_swap_armed,
}

with Chassis = Simulator(six)

test "a ready batch waits with no write, and its take only reads the one card that it changes" {
  var driver = on_air()
  if each(false, true) {
    driver.retire(middle(2))
    _ = driver.heal()
  }

  expect driver.arm(the_swap) == Preview { writes: 2, moved: [], dark: [] }
  (reads, writes) = (Chassis.reads, Chassis.writes)
  for _ in 0..3 { expect driver.heal() == nothing_done }
  expect Chassis.reads == reads + 3 * 2 and Chassis.trigger.calls.size == 1
  expect driver.armed() == ready(the_swap) and driver.source_on(0) == 0 and driver.wanted_on(0) == 0

  expect driver.take() == Report { frame: 2, writes: 0, moved: [], dark: [] }
  expect changes()
    == [Change { frame: 2, monitor: 0, source: 1 }, Change { frame: 2, monitor: 1, source: 0 }]
  expect driver.wanted_on(0) == 1 and driver.armed() is none
  expect driver.take() fails :nothing_armed
  for _ in 0..3 { expect driver.heal() == nothing_done }
  expect Chassis.reads == reads + 3 * 2 + 1 and Chassis.writes == writes
}

test "a commit makes only its own cuts, and a take then loads the armed ones again" {
  var driver = with_swap_armed()
  expect driver.commit(swap_of(2, 3)).writes == 4 and Chassis.picture == [0, 1, 3, 2, 4, 5]
  expect driver.armed() == not_ready(the_swap)
  expect driver.take().writes == 2 and Chassis.picture == [1, 0, 3, 2, 4, 5]
}

test "a take routes around a card that has died since the batch was armed" {
  var driver = with_swap_armed()
  Chassis.inject(:dead(middle(0)))
  blackouts = changes().size
  expect blackouts == 3
  frame = driver.take().frame
  expect Chassis.picture == [1, 0, 2, 3, 4, 5]
  expect changes()[blackouts..].all(change => change.frame == frame)
}

test "a take puts right a stray value in a register that the batch leaves alone" {
  var driver = with_swap_armed()
  Chassis.upset(Register { card: egress(2), output: 0 }, 1)
  expect driver.take().writes == 1 and Chassis.picture == [1, 0, 2, 3, 4, 5]
  expect changed_monitors() == [0, 1]
}

test "a take loads a card that has rebooted since the batch was armed" {
  var driver = with_swap_armed()
  Chassis.inject(:reboot(egress(0)))
  _ = driver.take()
  expect Chassis.picture == [1, 0, 2, 3, 4, 5]
}

test "a take uses a card that has come back since the batch was armed" {
  var driver = on_air()
  Chassis.inject(:dead(each(ingress(2), egress(2))))
  expect driver.arm(the_swap).dark == [4, 5]
  Chassis.repair()
  expect driver.take().dark == [] and Chassis.picture == [1, 0, 2, 3, 4, 5]
}

test "a take that misses its trigger leaves the batch ready" {
  var driver = with_swap_armed()
  if each(false, true) { _ = driver.commit(swap_of(2, 3)) }
  Chassis.inject(:lost_sync)
  expect driver.take() fails :no_sync
  expect driver.armed() == ready(the_swap) and Chassis.picture[..2] == [0, 1]

  Chassis.repair()
  expect driver.take().writes == 0 and Chassis.picture[..2] == [1, 0]
}

test "a take that's refused leaves the batch armed, with that problem" {
  var driver = with_swap_armed()
  Chassis.inject(:dead(egress(0)))
  expect driver.take() fails :no_path(0)
  expect driver.armed() == not_ready(the_swap, :no_path(0))

  // Another batch's failure isn't this one's problem.
  Chassis.inject(:stuck(Register { card: ingress(1), output: 0 }))
  expect driver.arm(swap_of(2, 3)) fails :not_verified(_)
  expect driver.armed() == not_ready(the_swap, :no_path(0))
}

test "a ready take that fails verification leaves the batch not ready, until a heal loads it" {
  var driver = with_swap_armed()
  register = at(:egress, 2, 0)
  Chassis.upset(register, 1)
  Chassis.inject(:stuck(register))
  expect driver.take() fails :not_verified(register)
  problem = driver.armed()?.problem else panic("the take failed")
  expect "{problem}" == "output 0 of egress card 2 failed verification"
  expect driver.armed() == not_ready(the_swap, problem) and changes() == []

  Chassis.repair()
  expect driver.heal() == Report { ..nothing_done, writes: 1 } and driver.armed() == ready(the_swap)
  expect driver.take().writes == 0 and Chassis.picture == [1, 0, 2, 3, 4, 5]
}

test "a take notices any register that's upset, unless the batch changes it and it's still pending" {
  var driver = with_swap_armed()
  card = Card { stage: each(Stage.all), slot: Pin(each(0..3)) }
  register = Register { card, output: Pin(each(0..six.outputs(card.stage))) }
  live = Chassis.read_live(register) else panic("the bus is good")
  Chassis.upset(register, if Chassis.read_standby(register) == live { live ^ 1 } else { live })
  expect driver.take().writes == 1 and Chassis.picture == [1, 0, 2, 3, 4, 5]
}

test "a take verifies it all after any other load, even one that leaves the same registers pending" {
  var driver = on_air()
  _ = driver.commit([cut(0, none), cut(1, none)])
  expect driver.arm([cut(0, 0)]).writes == 1
  Chassis.inject(:lost_sync)
  expect driver.commit([cut(0, 1)]) fails :no_sync
  Chassis.repair()
  expect driver.take().writes == 1 and Chassis.picture == [0, none, 2, 3, 4, 5]
}

test "a card that fails while a take reads the masks is routed around" {
  var driver = with_swap_armed()
  Chassis.inject_after(0, each(:dead(middle(1)), :reboot(middle(1)), :reboot(ingress(0))))
  expect driver.take().dark == [] and Chassis.picture == [1, 0, 2, 3, 4, 5]
}

test "a take asks again for a mask until the last try" {
  var driver = with_swap_armed()
  (reads, misses) = (Chassis.read_standby.calls.size, each(3, 4))
  for _ in 0..misses { Chassis.read_pending.answer_next(none) }
  if misses == 3 {
    expect driver.take().writes == 0 and Chassis.read_standby.calls.size == reads
  } else {
    expect driver.take() fails :no_answer(ingress(0))
    expect driver.armed() == not_ready(the_swap, :no_answer(ingress(0)))
  }
}

test "a ready take asks a card that came back silent just once, and uses it if it answers" {
  var driver = on_air()
  Chassis.inject(:reboot(ingress(2)))
  Chassis.inject(:deaf(ingress(2)))
  expect driver.arm(the_swap).dark == [4, 5]
  reads = Chassis.reads
  if each(false, true) {
    expect driver.take().dark == [4, 5] and Chassis.reads == reads + 3
  } else {
    Chassis.repair()
    expect driver.take().dark == [] and Chassis.picture == [1, 0, 2, 3, 4, 5]
  }
}

test "a take that isn't ready gives a reinstated card every try" {
  var driver = on_air()
  driver.retire(ingress(2))
  _ = driver.heal()
  _ = driver.arm(the_swap)
  driver.reinstate(ingress(2))
  for _ in 0..3 { Chassis.read_live.answer_next(none) }
  expect driver.take().dark == [] and Chassis.picture == [1, 0, 2, 3, 4, 5]
}

test "a take records a stray value on the way to a dead egress card, even if it has changed again" {
  var driver = on_air()
  Chassis.inject(:dead(egress(2)))
  _ = driver.heal()
  link = Register { card: middle(2), output: 2 }
  (first, second) = each((u8(2), u8(0)), (u8(0), u8(2)))
  Chassis.upset(link, first)
  expect driver.arm(the_swap).writes == 2
  Chassis.upset(link, second)
  expect driver.take().writes == 0

  // Monitor 4's feed now needs that link to hold 2.
  Chassis.repair()
  Chassis.inject(:dead(middle(0)))
  expect driver.heal().dark == [] and Chassis.picture == [1, 0, 2, 3, 4, 5]
}

test "whether an armed cut only repeats what's wanted is judged at the take" {
  var driver = on_air()
  is_repeat = each(false, true)
  cuts = if is_repeat { swap_of(4, 5) } else { [cut(4, 4), cut(5, 5)] }
  _ = driver.arm(cuts)
  _ = driver.commit(swap_of(4, 5))
  Chassis.inject(:dead(ingress(2)))
  if is_repeat {
    for _ in 0..2 { expect driver.heal().dark == [4, 5] }
    expect driver.armed() == ready(cuts) and driver.take().dark == [4, 5]
  } else {
    expect driver.take() fails :no_path(4)
  }
}
