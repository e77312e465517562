// A batch is armed ahead and taken on cue, and the show goes on meanwhile.

import crosspoint { Armed, Cut, Driver, Preview, Problem, Report }
import crosspoint/chassis { Card, Chassis, Pin, Register, Stage }
import crosspoint/simulator { Change, Fault, Simulator }
import ./helpers {
  changed_monitors, changes, cut, egress, ingress, middle, on_air, pending_cards, showing, six,
  six_no_spare, swap_of, truck, with_blocked_cut,
}

const the_swap: List<Cut> = swap_of(0, 1)
const mirror: List<Cut> = List.filled_by(128, monitor => cut(monitor, 127 - monitor))
const nothing_done = Report { frame: none, writes: 0, moved: [], dark: [] }

with Chassis = Simulator(six)

fn with_swap_armed() -> Driver {
  var driver = on_air()
  _ = driver.arm(the_swap)
  driver
}

fn ready(cuts: [Cut]) -> Armed { Armed { cuts: copy cuts, is_ready: true, problem: none } }

fn not_ready(cuts: [Cut], problem: Problem? = none) -> Armed {
  Armed { cuts: copy cuts, is_ready: false, problem }
}

test "arming loads a batch, and changes nothing that's shown, wanted or routed" {
  var driver = on_air()
  expect driver.armed() is none
  expect driver.arm(the_swap) == Preview { writes: 2, moved: [], dark: [] }
  expect driver.armed() == ready(the_swap)
  expect driver.source_on(0) == 0 and driver.wanted_on(0) == 0 and driver.middle_for(0) == 0
  expect changes() == [] and Chassis.trigger.calls.size == 1
}

test "arming says which feeds a take would move" with Chassis = Simulator(six_no_spare) {
  var driver = with_blocked_cut()
  expect driver.arm([cut(3, 1)]) == Preview { writes: 6, moved: [0], dark: [] }
  expect driver.middle_for(0) == 0
}

test "a batch replaces the armed one unless it's refused, and a new driver has neither" {
  var driver = with_swap_armed()
  expect driver.arm([cut(6, 0)]) fails :no_such_monitor(6)
  expect driver.armed() == ready(the_swap)
  expect driver.arm(swap_of(2, 3)).writes == 4 and driver.armed() == ready(swap_of(2, 3))

  var next = Driver.attach(six)
  expect next.armed() is none
  _ = next.commit(swap_of(4, 5))
  expect Chassis.picture == [0, 1, 2, 3, 5, 4]
}

test "a batch that fails to load leaves the earlier one armed, but not ready" {
  var driver = with_swap_armed()
  register = Register { card: ingress(1), output: 0 }
  Chassis.inject(:stuck(register))
  if each(false, true) {
    expect driver.arm(swap_of(2, 3)) fails :not_verified(register)
  } else {
    expect driver.commit(swap_of(2, 3)) fails :not_verified(register)
  }

  expect driver.armed() == not_ready(the_swap) and changes() == []
}

test "a batch that's invalid or has no path unloads nothing" {
  var driver = on_air()
  Chassis.inject(:dead(ingress(2)))
  _ = driver.arm(the_swap)
  start = Chassis.elapsed
  expect driver.commit([cut(2, 3)]) fails :shared_source(_)
  expect driver.commit(swap_of(4, 5)) fails :no_path(4)
  expect driver.arm(swap_of(4, 5)) fails :no_path(4)
  expect Chassis.elapsed == start and driver.armed() == ready(the_swap)
}

test "arming is planned again if a card fails during it, until the last try" {
  tries = each(1, 2)
  var driver = on_air(tries: tries)
  Chassis.inject_after(each(0..5), :dead(middle(1)))
  if tries == 1 {
    expect driver.arm(the_swap) fails :card_failed(middle(1))
    expect driver.armed() is none
  } else {
    expect driver.arm(the_swap).dark == [] and driver.armed() == ready(the_swap)
    expect driver.source_on(1) is none
  }
}

test "a batch is only ready for the retirements that it was loaded for" {
  var driver = with_swap_armed()
  driver.retire(middle(2))
  expect driver.armed() == not_ready(the_swap)
  driver.reinstate(middle(2))
  expect driver.armed() == ready(the_swap)

  driver.retire(middle(2))
  _ = driver.arm(the_swap)
  Chassis.inject(:dead(middle(2)))
  _ = driver.heal()
  expect driver.armed() == ready(the_swap)
  driver.reinstate(middle(2))
  expect driver.armed() == not_ready(the_swap)
}

test "a batch isn't ready once a retired egress card is seen to have power again" {
  var driver = on_air()
  driver.retire(egress(2))
  Chassis.inject(:dead(egress(2)))
  _ = driver.arm(the_swap)
  Chassis.repair()
  expect driver.commit(swap_of(4, 5)) fails :no_path(4)
  expect driver.armed() == not_ready(the_swap)
}

test "a batch isn't ready once a commit changes what's wanted, even with no write" {
  var driver = on_air()
  Chassis.inject(:dead(egress(2)))
  expect driver.arm(the_swap).dark == [4, 5]
  expect driver.commit([cut(4, none)]).writes == 0
  expect driver.armed() == not_ready(the_swap)
}

test "a card that goes silent holding armed values fails every commit until it's retired" {
  var driver = with_swap_armed()
  Chassis.inject(:deaf(ingress(0)))
  expect driver.commit(swap_of(2, 3)) fails :no_answer(ingress(0))

  // The trigger makes the armed values live on that card, but no monitor is left watching them.
  driver.retire(ingress(0))
  expect driver.commit(swap_of(2, 3)).dark == [0, 1]
  expect Chassis.picture == [none, none, 3, 2, 4, 5]

  Chassis.repair()
  driver.reinstate(ingress(0))
  expect driver.heal().dark == [] and Chassis.picture == [0, 1, 3, 2, 4, 5]
}

test "a ready batch waits with no write, and its take only reads the one card that it changes" {
  var driver = on_air()
  if each(false, true) {
    driver.retire(middle(2))
    _ = driver.heal()
  }

  expect driver.arm(the_swap) == Preview { writes: 2, moved: [], dark: [] }
  (reads, writes) = (Chassis.reads, Chassis.writes)
  for _ in 0..3 { expect driver.heal() == nothing_done }
  expect Chassis.reads == reads + 3 * 2 and Chassis.trigger.calls.size == 1
  expect driver.armed() == ready(the_swap) and driver.source_on(0) == 0 and driver.wanted_on(0) == 0

  expect driver.take() == Report { frame: 2, writes: 0, moved: [], dark: [] }
  expect changes()
    == [Change { frame: 2, monitor: 0, source: 1 }, Change { frame: 2, monitor: 1, source: 0 }]
  expect driver.wanted_on(0) == 1 and driver.armed() is none
  expect driver.take() fails :nothing_armed
  for _ in 0..3 { expect driver.heal() == nothing_done }
  expect Chassis.reads == reads + 3 * 2 + 1 and Chassis.writes == writes
}

test "a commit makes only its own cuts, and a take then loads the armed ones again" {
  var driver = with_swap_armed()
  expect driver.commit(swap_of(2, 3)).writes == 4 and Chassis.picture == [0, 1, 3, 2, 4, 5]
  expect driver.armed() == not_ready(the_swap)
  expect driver.take().writes == 2 and Chassis.picture == [1, 0, 3, 2, 4, 5]
}

test "a take routes around a card that has died since the batch was armed" {
  var driver = with_swap_armed()
  Chassis.inject(:dead(middle(0)))
  blackouts = changes().size
  expect blackouts == 3
  frame = driver.take().frame
  expect Chassis.picture == [1, 0, 2, 3, 4, 5]
  expect changes()[blackouts..].all(change => change.frame == frame)
}

test "a take puts right a stray value in a register that the batch leaves alone" {
  var driver = with_swap_armed()
  Chassis.upset(Register { card: egress(2), output: 0 }, 1)
  expect driver.take().writes == 1 and Chassis.picture == [1, 0, 2, 3, 4, 5]
  expect changed_monitors() == [0, 1]
}

test "a take loads a card that has rebooted since the batch was armed" {
  var driver = with_swap_armed()
  Chassis.inject(:reboot(egress(0)))
  _ = driver.take()
  expect Chassis.picture == [1, 0, 2, 3, 4, 5]
}

test "a take uses a card that has come back since the batch was armed" {
  var driver = on_air()
  Chassis.inject(:dead(each(ingress(2), egress(2))))
  expect driver.arm(the_swap).dark == [4, 5]
  Chassis.repair()
  expect driver.take().dark == [] and Chassis.picture == [1, 0, 2, 3, 4, 5]
}

test "a take that misses its trigger leaves the batch ready" {
  var driver = with_swap_armed()
  if each(false, true) { _ = driver.commit(swap_of(2, 3)) }
  Chassis.inject(:lost_sync)
  expect driver.take() fails :no_sync
  expect driver.armed() == ready(the_swap) and Chassis.picture[..2] == [0, 1]

  Chassis.repair()
  expect driver.take().writes == 0 and Chassis.picture[..2] == [1, 0]
}

test "a take that's refused leaves the batch armed, with that problem" {
  var driver = with_swap_armed()
  Chassis.inject(:dead(egress(0)))
  expect driver.take() fails :no_path(0)
  expect driver.armed() == not_ready(the_swap, :no_path(0))

  // Another batch's failure isn't this one's problem.
  Chassis.inject(:stuck(Register { card: ingress(1), output: 0 }))
  expect driver.arm(swap_of(2, 3)) fails :not_verified(_)
  expect driver.armed() == not_ready(the_swap, :no_path(0))
}

test "a take notices any register that's upset, unless the batch changes it and it's still pending" {
  var driver = with_swap_armed()
  card = Card { stage: each(Stage.all), slot: Pin(each(0..3)) }
  register = Register { card, output: Pin(each(0..six.outputs(card.stage))) }
  live = Chassis.read_live(register) else panic("the bus is good")
  Chassis.upset(register, if Chassis.read_standby(register) == live { live ^ 1 } else { live })
  expect driver.take().writes == 1 and Chassis.picture == [1, 0, 2, 3, 4, 5]
}

test "arming again notices an armed value that has been upset to another" {
  var driver = with_swap_armed()
  Chassis.upset(Register { card: ingress(0), output: 0 }, 7)
  expect driver.arm(the_swap).writes == 1
  expect driver.take().writes == 0 and Chassis.picture == [1, 0, 2, 3, 4, 5]
}

test "a take verifies it all after any other load, even one that leaves the same registers pending" {
  var driver = on_air()
  _ = driver.commit([cut(0, none), cut(1, none)])
  expect driver.arm([cut(0, 0)]).writes == 1
  Chassis.inject(:lost_sync)
  expect driver.commit([cut(0, 1)]) fails :no_sync
  Chassis.repair()
  expect driver.take().writes == 1 and Chassis.picture == [0, none, 2, 3, 4, 5]
}

test "a card that fails while a take reads the masks is routed around" {
  var driver = with_swap_armed()
  Chassis.inject_after(0, each(:dead(middle(1)), :reboot(middle(1)), :reboot(ingress(0))))
  expect driver.take().dark == [] and Chassis.picture == [1, 0, 2, 3, 4, 5]
}

test "a take asks again for a mask until the last try" {
  var driver = with_swap_armed()
  (reads, misses) = (Chassis.read_standby.calls.size, each(3, 4))
  for _ in 0..misses { Chassis.read_pending.answer_next(none) }
  if misses == 3 {
    expect driver.take().writes == 0 and Chassis.read_standby.calls.size == reads
  } else {
    expect driver.take() fails :no_answer(ingress(0))
    expect driver.armed() == not_ready(the_swap, :no_answer(ingress(0)))
  }
}

test "a ready take asks a card that came back silent just once, and uses it if it answers" {
  var driver = on_air()
  Chassis.inject(:reboot(ingress(2)))
  Chassis.inject(:deaf(ingress(2)))
  expect driver.arm(the_swap).dark == [4, 5]
  reads = Chassis.reads
  if each(false, true) {
    expect driver.take().dark == [4, 5] and Chassis.reads == reads + 3
  } else {
    Chassis.repair()
    expect driver.take().dark == [] and Chassis.picture == [1, 0, 2, 3, 4, 5]
  }
}

test "a take that isn't ready gives a reinstated card every try" {
  var driver = on_air()
  driver.retire(ingress(2))
  _ = driver.heal()
  _ = driver.arm(the_swap)
  driver.reinstate(ingress(2))
  for _ in 0..3 { Chassis.read_live.answer_next(none) }
  expect driver.take().dark == [] and Chassis.picture == [1, 0, 2, 3, 4, 5]
}

test "a take records a stray value on the way to a dead egress card, even if it has changed again" {
  var driver = on_air()
  Chassis.inject(:dead(egress(2)))
  _ = driver.heal()
  link = Register { card: middle(2), output: 2 }
  (first, second) = each((u8(2), u8(0)), (u8(0), u8(2)))
  Chassis.upset(link, first)
  expect driver.arm(the_swap).writes == 2
  Chassis.upset(link, second)
  expect driver.take().writes == 0

  // Monitor 4's feed now needs that link to hold 2.
  Chassis.repair()
  Chassis.inject(:dead(middle(0)))
  expect driver.heal().dark == [] and Chassis.picture == [1, 0, 2, 3, 4, 5]
}

test "an empty batch shows what retiring a card would cost, and cancelling undoes its load"
    with Chassis = Simulator(six_no_spare) {
  var driver = on_air(six_no_spare)
  driver.retire(middle(0))
  expect driver.arm([]) == Preview { writes: 3, moved: [], dark: [0, 2, 4] }
  driver.reinstate(middle(0))
  expect driver.armed() == not_ready([])
  expect driver.cancel() == 3 and driver.armed() is none and pending_cards(six_no_spare) == []
  expect changes() == [] and Chassis.trigger.calls.size == 1
}

test "with nothing armed, cancelling does nothing" {
  var driver = on_air()
  Chassis.upset(Register { card: egress(2), output: 0 }, 1)
  Chassis.inject(:reboot(middle(0)))
  start = Chassis.elapsed
  expect driver.cancel() == 0 and Chassis.elapsed == start and driver.source_on(0) == 0
}

test "a cancel that fails still disarms the batch, whose cuts never reach the air" {
  var driver = with_swap_armed()
  register = Register { card: ingress(0), output: 1 }
  Chassis.inject(:stuck(register))
  expect driver.cancel() fails :not_verified(register)
  expect driver.armed() is none
  expect driver.commit(swap_of(2, 3)) fails :not_verified(register)

  Chassis.repair()
  expect driver.commit(swap_of(2, 3)).writes == 1 and Chassis.picture == [0, 1, 3, 2, 4, 5]
}

test "a card that fails before or during a cancel doesn't leave the others loaded" {
  var driver = on_air()
  _ = driver.arm(swap_of(0, 1) + swap_of(4, 5))
  fault: Fault = each(:dead(ingress(0)), :reboot(ingress(0)), :dead(middle(2)))
  if each(false, true) { Chassis.inject(fault) } else { Chassis.inject_after(each(0..6), fault) }
  writes = Chassis.writes
  expect driver.cancel() == Chassis.writes - writes and pending_cards() == []
}

test "a cancel doesn't write to a retired card, or route around one" {
  var driver = with_swap_armed()
  driver.retire(ingress(0))
  expect driver.cancel() == 0 and pending_cards() == [ingress(0)] and driver.source_on(0) == 0

  driver.reinstate(ingress(0))
  expect driver.commit(swap_of(2, 3)).writes == 4 and Chassis.picture == [0, 1, 3, 2, 4, 5]
}

test "a heal with nothing else to do makes the batch ready again, but an empty commit doesn't" {
  var driver = with_swap_armed()
  expect driver.commit(swap_of(2, 3)).writes == 4 and Chassis.picture == [0, 1, 3, 2, 4, 5]
  expect driver.commit([]) == nothing_done and driver.armed() == not_ready(the_swap)
  expect driver.heal() == Report { ..nothing_done, writes: 2 } and driver.armed() == ready(the_swap)
  expect driver.take().writes == 0 and Chassis.picture == [1, 0, 3, 2, 4, 5]
}

test "a batch that a commit has made invalid stays armed, until another makes it valid again" {
  var driver = on_air()
  cuts = [cut(4, none), cut(0, 4)]
  _ = driver.arm(cuts)
  _ = driver.commit(swap_of(4, 5))
  start = Chassis.elapsed
  expect driver.heal() == nothing_done and Chassis.elapsed == start

  problem = driver.armed()?.problem else panic("the heal was refused")
  expect "{problem}" == "source 4 can't be on both monitor 0 and monitor 5"
  expect driver.armed() == not_ready(cuts, problem)
  expect driver.take() fails problem
  expect driver.armed() == not_ready(cuts, problem)

  _ = driver.commit([cut(5, none)])
  _ = driver.take()
  expect Chassis.picture == [4, 1, 2, 3, none, none]
}

test "one heal routes around a dead card without the armed cuts, and the next loads them" {
  var driver = with_swap_armed()
  Chassis.inject(:dead(middle(0)))
  expect driver.heal().dark == [] and Chassis.picture == [0, 1, 2, 3, 4, 5]
  expect [0, 2, 4].all(monitor => Chassis.cards_behind(monitor)[1] == middle(2))
  expect changes().all(change => change.monitor % 2 == 0)
  expect driver.armed() == not_ready(the_swap)

  expect driver.heal().frame is none and driver.armed() == ready(the_swap)
  expect driver.take().writes == 0 and Chassis.picture == [1, 0, 2, 3, 4, 5]
}

test "a heal's report describes the air, and not the batch that it loads"
    with Chassis = Simulator(six_no_spare) {
  var driver = with_blocked_cut()
  _ = driver.arm([cut(3, 1)])
  _ = driver.commit([cut(5, 5)])
  expect driver.heal() == Report { ..nothing_done, writes: 6 }
  expect driver.take().moved != []
}

test "a heal whose load fails still succeeds, and counts its writes" {
  var driver = with_swap_armed()
  _ = driver.commit(swap_of(2, 3))
  register = Register { card: ingress(0), output: 0 }
  Chassis.inject(:stuck(register))
  expect driver.heal() == Report { ..nothing_done, writes: 5 }
  expect driver.armed() == not_ready(the_swap, :not_verified(register))

  Chassis.repair()
  expect driver.heal().writes == 1 and driver.armed() == ready(the_swap)
}

test "if a card dies while a heal loads the batch, the next heal repairs the air first" {
  var driver = with_swap_armed()
  _ = driver.commit(swap_of(2, 3))
  Chassis.inject_after(0, :dead(middle(0)))
  expect driver.heal().frame is none
  expect driver.armed() == not_ready(the_swap, :card_failed(middle(0)))
  expect driver.heal().dark == [] and Chassis.picture == [0, 1, 3, 2, 4, 5]
  expect driver.heal().frame is none and driver.armed() == ready(the_swap)
}

test "a batch that changes nothing unloads the one that it replaces, and otherwise uses no bus" {
  var driver = with_swap_armed()
  expect driver.arm([]).writes == 2 and driver.armed() == ready([]) and pending_cards() == []

  Chassis.upset(Register { card: egress(2), output: 0 }, 1)
  start = Chassis.elapsed
  expect driver.arm([cut(0, 0)]).writes == 0 and driver.take() == nothing_done
  expect Chassis.elapsed == start and driver.armed() is none
}

test "a batch that changes nothing is armed even if the one that it replaces can't be unloaded" {
  var driver = with_swap_armed()
  Chassis.inject(:deaf(ingress(0)))
  expect driver.arm([]).writes == 0 and driver.armed() == ready([])

  Chassis.repair()
  if each(false, true) {
    expect driver.take() == nothing_done and changes() == []
  } else {
    expect driver.cancel() == 2
  }
}

// The armed cut sets a link into middle card 0, which carries no feed until it's taken.
const idle_link = Register { card: ingress(0), output: 0 }

fn with_idle_link_armed() -> Driver {
  var driver = showing([cut(2, 2), cut(4, 4)])
  _ = driver.arm([cut(0, 0)])
  expect Chassis.read_standby(idle_link) != Chassis.read_live(idle_link)
  driver
}

test "with an egress card dead, an idle link that was armed is put back, but a stray value stays" {
  var driver = with_idle_link_armed()
  Chassis.inject(:dead(egress(2)))
  Chassis.upset(Register { card: middle(2), output: 2 }, 0)
  if each(false, true) { _ = driver.cancel() } else { _ = driver.arm([cut(2, none)]) }
  expect not pending_cards().has(idle_link.card) and pending_cards().has(middle(2))
}

test "with an egress card dead, an idle link that's stuck at its armed value fails nothing" {
  var driver = with_idle_link_armed()
  Chassis.inject(:dead(egress(2)))
  Chassis.inject(:stuck(idle_link))
  if each(false, true) {
    _ = driver.cancel()
    _ = driver.commit([cut(2, none)])
  } else {
    _ = driver.arm([cut(2, none)])
    expect driver.take().writes == 0
  }

  expect Chassis.picture == [none; 6]
  Chassis.repair()
  expect driver.heal().dark == [] and Chassis.picture == [none, none, none, none, 4, none]
}

test "an idle heal mends an armed value that has been upset to another" {
  var driver = on_air()
  _ = driver.commit([cut(2, none), cut(4, none)])
  _ = driver.arm([cut(0, 2)])
  Chassis.upset(Register { card: middle(0), output: 0 }, 2)
  expect driver.heal() == Report { ..nothing_done, writes: 1 }
  expect driver.armed() == ready([cut(0, 2)])
  expect driver.take().writes == 0 and Chassis.picture == [2, 1, none, 3, none, 5]

  start = Chassis.elapsed
  expect driver.heal() == nothing_done and Chassis.elapsed == start
}

test "idle heals go round a ready wall 32 registers at a time, and its take is still quick"
    with Chassis = Simulator(truck) {
  var driver = on_air(truck)
  expect driver.arm(mirror).writes == 256
  for _ in 0..3 {
    (reads, writes) = (Chassis.reads, Chassis.writes)
    expect driver.heal() == nothing_done and driver.armed() == ready(mirror)
    expect Chassis.reads == reads + 32 and Chassis.writes == writes
  }

  register = Register { card: middle(7), output: 15 }
  expect Chassis.read_standby(register) == 0
  Chassis.upset(register, 1)
  var mended = 0
  for _ in 0..8 { mended += driver.heal().writes }
  expect mended == 1

  reads = Chassis.reads
  expect driver.take().writes == 0 and Chassis.reads - reads <= 41
  expect Chassis.picture == mirror.map(cut => cut.source)
}

test "an idle heal loads a ready batch again if a register can't be read by the last try" {
  var driver = with_swap_armed()
  (masks, misses) = (Chassis.read_pending.calls.size, each(3, 4))
  for _ in 0..misses { Chassis.read_standby.answer_next(none) }
  expect driver.heal() == nothing_done and driver.armed() == ready(the_swap)
  expect Chassis.read_pending.calls.size - masks == Int(misses == 4)

  Chassis.inject(:deaf(ingress(0)))
  expect driver.heal() == nothing_done
  expect driver.armed() == not_ready(the_swap, :no_answer(ingress(0)))
}

test "heals read each register in turn, even past the end and between takes that miss their trigger"
    with Chassis = Simulator(truck) {
  var driver = on_air(truck)
  cuts = List.filled_by(40, monitor => cut(monitor, monitor ^ 1))
  expect driver.arm(cuts).writes == 40
  Chassis.inject(:lost_sync)
  start = Chassis.read_standby.calls.size
  for _ in 0..5 {
    _ = driver.heal()
    expect driver.take() fails :no_sync
  }

  asked = Chassis.read_standby.calls[start..].map(call => call.args.register)
  expect asked.size == 160 and Set.of(asked).size == 40 and asked[40..] == asked[..120]
}

test "while a fault keeps a wall from loading, each further heal only takes a few bus accesses"
    with Chassis = Simulator(truck) {
  var driver = on_air(truck)
  _ = driver.arm(mirror)
  _ = driver.commit(the_swap)
  (register, is_silent) = (Register { card: middle(7), output: 15 }, each(false, true))
  Chassis.inject(if is_silent { :deaf(register.card) } else { :stuck(register) })
  _ = driver.heal()
  problem = driver.armed()?.problem else panic("the load failed")
  expect "{problem}".contains("middle card 7")
  expect is_silent or "{problem}" == "output 15 of middle card 7 failed verification"

  for _ in 0..10 {
    start = Chassis.reads + Chassis.writes
    expect driver.heal().frame is none and driver.armed() == not_ready(mirror, problem)
    expect Chassis.reads + Chassis.writes - start <= 32
  }

  Chassis.repair()
  _ = driver.heal()
  expect driver.armed() == ready(mirror)
  expect driver.take().writes == 0 and Chassis.picture == mirror.map(cut => cut.source)
}

test "a heal loads the batch once it no longer needs the card or the register that failed it" {
  var driver = with_swap_armed()
  _ = driver.commit(swap_of(2, 3))
  link = Register { card: middle(2), output: 0 }
  Chassis.upset(link, 0)
  Chassis.inject(each(:stuck(link), :deaf(link.card)))
  for _ in 0..2 { _ = driver.heal() }
  expect driver.armed()?.problem is not none

  driver.retire(link.card)
  expect driver.heal().frame is none and driver.armed() == ready(the_swap)
  expect driver.take().writes == 0 and Chassis.picture == [1, 0, 3, 2, 4, 5]
}

test "a heal gives the register that failed the batch every try, and keeps to 32 bus accesses" {
  var driver = with_swap_armed()
  _ = driver.commit(swap_of(2, 3))
  register = Register { card: ingress(0), output: 0 }
  Chassis.inject(:stuck(register))
  _ = driver.heal()

  // Each read is only answered at its last try.
  start = Chassis.read_standby.calls.size
  for attempt in 1..=20 {
    Chassis.read_standby.answer_next(if attempt % 4 == 0 { some(u8(0)) } else { none })
  }

  (reads, writes) = (Chassis.reads, Chassis.writes)
  expect driver.heal().writes == 4 and Chassis.writes == writes + 4
  expect Chassis.read_standby.calls.size == start + 20 and Chassis.reads == reads
  expect driver.armed() == not_ready(the_swap, :not_verified(register))
}

test "whether an armed cut only repeats what's wanted is judged at the take" {
  var driver = on_air()
  is_repeat = each(false, true)
  cuts = if is_repeat { swap_of(4, 5) } else { [cut(4, 4), cut(5, 5)] }
  _ = driver.arm(cuts)
  _ = driver.commit(swap_of(4, 5))
  Chassis.inject(:dead(ingress(2)))
  if is_repeat {
    for _ in 0..2 { expect driver.heal().dark == [4, 5] }
    expect driver.armed() == ready(cuts) and driver.take().dark == [4, 5]
  } else {
    expect driver.take() fails :no_path(4)
  }
}
