// A heal that has nothing to change on air checks the armed batch, or loads it again.

import crosspoint { Cut, Report }
import crosspoint/chassis { Chassis, Register }
import crosspoint/simulator { Simulator }
import ./helpers {
  changes, cut, ingress, middle, mirror, not_ready, nothing_done, on_air, ready, six, six_no_spare,
  swap_of, the_swap, truck, with_blocked_cut, with_swap_armed,
}

with Chassis = Simulator(six)

test "a heal with nothing else to do makes the batch ready again, but an empty commit doesn't" {
  var driver = with_swap_armed()
  expect driver.commit(swap_of(2, 3)).writes == 4 and Chassis.picture == [0, 1, 3, 2, 4, 5]
  expect driver.commit([]) == nothing_done and driver.armed() == not_ready(the_swap)
  expect driver.heal() == Report { ..nothing_done, writes: 2 } and driver.armed() == ready(the_swap)
  expect driver.take().writes == 0 and Chassis.picture == [1, 0, 3, 2, 4, 5]
}

test "a batch that a commit has made invalid stays armed, until another makes it valid again" {
  var driver = on_air()
  cuts = [cut(4, none), cut(0, 4)]
  _ = driver.arm(cuts)
  _ = driver.commit(swap_of(4, 5))
  start = Chassis.elapsed
  expect driver.heal() == nothing_done and Chassis.elapsed == start

  problem = driver.armed()?.problem else panic("the heal was refused")
  expect "{problem}" == "source 4 can't be on both monitor 0 and monitor 5"
  expect driver.armed() == not_ready(cuts, problem)
  expect driver.take() fails problem
  expect driver.armed() == not_ready(cuts, problem)

  _ = driver.commit([cut(5, none)])
  _ = driver.take()
  expect Chassis.picture == [4, 1, 2, 3, none, none]
}

test "one heal routes around a dead card without the armed cuts, and the next loads them" {
  var driver = with_swap_armed()
  Chassis.inject(:dead(middle(0)))
  expect driver.heal().dark == [] and Chassis.picture == [0, 1, 2, 3, 4, 5]
  expect [0, 2, 4].all(monitor => Chassis.cards_behind(monitor)[1] == middle(2))
  expect changes().all(change => change.monitor % 2 == 0)
  expect driver.armed() == not_ready(the_swap)

  expect driver.heal().frame is none and driver.armed() == ready(the_swap)
  expect driver.take().writes == 0 and Chassis.picture == [1, 0, 2, 3, 4, 5]
}

test "one heal loads the batch again after a spare that held some of it has rebooted" {
  var driver = on_air()
  expect driver.arm(swap_of(0, 3)).writes == 6

  // The spare's live registers were all off, so only its count of boots shows the loss.
  Chassis.inject(:reboot(middle(2)))
  if each(false, true) {
    expect driver.commit([]) == nothing_done and driver.armed() == not_ready(swap_of(0, 3))
  }

  expect driver.heal() == Report { ..nothing_done, writes: 2 }
  expect driver.take().writes == 0 and Chassis.picture == [3, 1, 2, 0, 4, 5]
}

test "a heal's report describes the air, and not the batch that it loads"
    with Chassis = Simulator(six_no_spare) {
  var driver = with_blocked_cut()
  _ = driver.arm([cut(3, 1)])
  _ = driver.commit([cut(5, 5)])
  expect driver.heal() == Report { ..nothing_done, writes: 6 }
  expect driver.take().moved != []
}

test "a heal whose load fails still succeeds, and counts its writes" {
  var driver = with_swap_armed()
  _ = driver.commit(swap_of(2, 3))
  register = Register { card: ingress(0), output: 0 }
  Chassis.inject(:stuck(register))
  expect driver.heal() == Report { ..nothing_done, writes: 5 }
  expect driver.armed() == not_ready(the_swap, :not_verified(register))

  Chassis.repair()
  expect driver.heal().writes == 1 and driver.armed() == ready(the_swap)
}

test "if a card dies while a heal loads the batch, the next heal repairs the air first" {
  var driver = with_swap_armed()
  _ = driver.commit(swap_of(2, 3))
  Chassis.inject_after(0, :dead(middle(0)))
  expect driver.heal().frame is none
  expect driver.armed() == not_ready(the_swap, :card_failed(middle(0)))
  expect driver.heal().dark == [] and Chassis.picture == [0, 1, 3, 2, 4, 5]
  expect driver.heal().frame is none and driver.armed() == ready(the_swap)
}

test "an idle heal mends an armed value that has been upset to another" {
  var driver = on_air()
  _ = driver.commit([cut(2, none), cut(4, none)])
  _ = driver.arm([cut(0, 2)])
  Chassis.upset(Register { card: middle(0), output: 0 }, 2)
  expect driver.heal() == Report { ..nothing_done, writes: 1 }
  expect driver.armed() == ready([cut(0, 2)])
  expect driver.take().writes == 0 and Chassis.picture == [2, 1, none, 3, none, 5]

  start = Chassis.elapsed
  expect driver.heal() == nothing_done and Chassis.elapsed == start
}

test "idle heals go round a ready wall 32 registers at a time, and its take is still quick"
    with Chassis = Simulator(truck) {
  var driver = on_air(truck)
  expect driver.arm(mirror).writes == 256
  for _ in 0..3 {
    (reads, writes) = (Chassis.reads, Chassis.writes)
    expect driver.heal() == nothing_done and driver.armed() == ready(mirror)
    expect Chassis.reads == reads + 32 and Chassis.writes == writes
  }

  register = Register { card: middle(7), output: 15 }
  expect Chassis.read_standby(register) == 0
  Chassis.upset(register, 1)
  var mended = 0
  for _ in 0..8 { mended += driver.heal().writes }
  expect mended == 1

  reads = Chassis.reads
  expect driver.take().writes == 0 and Chassis.reads - reads <= 41
  expect Chassis.picture == mirror.map(cut => cut.source)
}

test "an idle heal loads a ready batch again if a register can't be read by the last try" {
  var driver = with_swap_armed()
  (masks, misses) = (Chassis.read_pending.calls.size, each(3, 4))
  for _ in 0..misses { Chassis.read_standby.answer_next(none) }
  expect driver.heal() == nothing_done and driver.armed() == ready(the_swap)
  expect Chassis.read_pending.calls.size - masks == Int(misses == 4)

  Chassis.inject(:deaf(ingress(0)))
  expect driver.heal() == nothing_done
  expect driver.armed() == not_ready(the_swap, :no_answer(ingress(0)))
}

test "heals read each register in turn, even past the end and between takes that miss their trigger"
    with Chassis = Simulator(truck) {
  var driver = on_air(truck)
  cuts = List.filled_by(40, monitor => cut(monitor, monitor ^ 1))
  expect driver.arm(cuts).writes == 40
  Chassis.inject(:lost_sync)
  start = Chassis.read_standby.calls.size
  for _ in 0..5 {
    _ = driver.heal()
    expect driver.take() fails :no_sync
  }

  asked = Chassis.read_standby.calls[start..].map(call => call.args.register)
  expect asked.size == 160 and Set.of(asked).size == 40 and asked[40..] == asked[..120]
}

test "while a fault keeps a wall from loading, each further heal only takes a few bus accesses"
    with Chassis = Simulator(truck) {
  var driver = on_air(truck)
  _ = driver.arm(mirror)
  _ = driver.commit(the_swap)
  (register, is_silent) = (Register { card: middle(7), output: 15 }, each(false, true))
  Chassis.inject(if is_silent { :deaf(register.card) } else { :stuck(register) })
  _ = driver.heal()
  problem = driver.armed()?.problem else panic("the load failed")
  expect "{problem}".contains("middle card 7")
  expect is_silent or "{problem}" == "output 15 of middle card 7 failed verification"

  for _ in 0..10 {
    start = Chassis.reads + Chassis.writes
    expect driver.heal().frame is none and driver.armed() == not_ready(mirror, problem)
    expect Chassis.reads + Chassis.writes - start <= 32
  }

  Chassis.repair()
  _ = driver.heal()
  expect driver.armed() == ready(mirror)
  expect driver.take().writes == 0 and Chassis.picture == mirror.map(cut => cut.source)
}

test "a heal loads the batch once it no longer needs the card or the register that failed it" {
  var driver = with_swap_armed()
  _ = driver.commit(swap_of(2, 3))
  link = Register { card: middle(2), output: 0 }
  Chassis.upset(link, 0)
  Chassis.inject(each(:stuck(link), :deaf(link.card)))
  for _ in 0..2 { _ = driver.heal() }
  expect driver.armed()?.problem is not none

  driver.retire(link.card)
  expect driver.heal().frame is none and driver.armed() == ready(the_swap)
  expect driver.take().writes == 0 and Chassis.picture == [1, 0, 3, 2, 4, 5]
}

test "a heal gives the register that failed the batch every try, and keeps to 32 bus accesses" {
  var driver = with_swap_armed()
  _ = driver.commit(swap_of(2, 3))
  register = Register { card: ingress(0), output: 0 }
  Chassis.inject(:stuck(register))
  _ = driver.heal()

  // Each read is only answered at its last try.
  start = Chassis.read_standby.calls.size
  for attempt in 1..=20 {
    Chassis.read_standby.answer_next(if attempt % 4 == 0 { some(u8(0)) } else { none })
  }

  (reads, writes) = (Chassis.reads, Chassis.writes)
  expect driver.heal().writes == 4 and Chassis.writes == writes + 4
  expect Chassis.read_standby.calls.size == start + 20 and Chassis.reads == reads
  expect driver.armed() == not_ready(the_swap, :not_verified(register))
}
