// Random shows in which batches are armed, taken and cancelled.

import crosspoint { Report }
import crosspoint/chassis { Card, Chassis, Pin, Register, Shape }
import crosspoint/simulator { bus_time }
import ./draws {
  Few, any_batch, any_card, any_register, any_wall, fill, part_way, step_with_cues,
  with_dead_egress,
}
import ./show { Outcome, Show }

test "every frame keeps the rules while batches are armed, taken and cancelled" (
  edge_cards: Few,
  ports_per_card: Few,
  middle_cards: Few,
  seed: Int,
) {
  var show = Show(Shape { edge_cards, ports_per_card, middle_cards }, seed)
  for _ in 0..100 { step_with_cues(edit show) }
}

test "a long show with cues keeps the rules, and many of its takes are quick" {
  var show = Show(Shape { edge_cards: 6, ports_per_card: 4, middle_cards: 5 }, 1)
  for _ in 0..3000 { step_with_cues(edit show) }
  expect show.quick_takes > 30
}

// A take spends less time on the bus, so it may have an earlier frame.
fn ignoring_frame(take outcome: Outcome) -> Outcome {
  :done(report) = outcome else return outcome
  :done(Report { ..report, frame: report.frame.map(_ => 0) })
}

test "a take gives what a commit of its cuts would give at that moment" (seed: Int) {
  var show = part_way(seed), twin = part_way(seed)
  cuts = show.armed else return
  expect ignoring_frame(show.send(cuts, :cue)) == ignoring_frame(twin.send(cuts, :commit))
  expect show.rack.picture == twin.rack.picture and show.paths() == twin.paths()
}

test "arming fails as a commit does, or says what it would move and leave dark" (seed: Int) {
  var show = part_way(seed), twin = part_way(seed)
  cuts = any_batch(edit show)
  armed = show.arm(cuts)
  match twin.send(cuts, :commit) {
    :done(report) => expect armed is :done(preview)
      and preview.moved == report.moved
      and preview.dark == report.dark
    :refused(:no_sync) => expect armed is :done(_)
    :refused(problem) => expect armed == :refused(problem)
  }
}

// Chance alone seldom retires the cards that hold armed values.
test "no armed cut reaches the air by way of cards that are then retired" (seed: Int) {
  var show = Show(Shape { edge_cards: 3, ports_per_card: 2, middle_cards: 3 }, seed)
  fill(edit show)
  for _ in 0..10 {
    _ = show.arm(any_batch(edit show))
    for card in show.pending_cards() {
      if show.rng.chance(0.5) { show.retire(card) }
    }

    if show.rng.chance(0.3) { show.cancel() }
    show.commit(any_batch(edit show), none)
    while not show.retired.is_empty() {
      show.reinstate_last()
      show.commit([], none, :heal)
    }
  }
}

test "with an egress card dead, replaced batches leave a take one read of each card" (seed: Int) {
  var show = with_dead_egress(Shape { edge_cards: 4, ports_per_card: 3, middle_cards: 4 }, seed)
  for _ in 0..5 {
    for _ in 0..3 { _ = show.arm(any_batch(edit show)) }
    cuts = show.armed else continue
    if show.rng.chance(0.3) {
      show.cancel()
      expect show.pending_cards() == []
    } else {
      (reads, pending) = (show.rack.reads, show.pending_cards())
      show.commit(cuts, none, :cue)
      expect show.armed is none and show.rack.reads - reads == pending.size
    }
  }
}

test "an egress card can power up during any take, whatever stray writes reach it" (seed: Int) {
  var show = with_dead_egress(Shape { edge_cards: 2, ports_per_card: 3, middle_cards: 3 }, seed)
  for _ in 0..10 {
    card = Card { stage: :egress, slot: Pin(show.rng.below(2)) }
    show.kill(card)
    _ = show.arm(any_batch(edit show))
    if show.valid_armed_cuts() is some(cuts) { show.commit_as_card_returns(cuts, card, :cue) }
    show.repair()
    show.commit(any_batch(edit show), none)
  }
}

// Returns a show on a good bus with a batch ready, and the registers that the batch changes.
fn with_batch_ready(edge_cards: Few, seed: Int) -> (Show, List<Register>) {
  var show = Show(Shape { edge_cards, ports_per_card: 6, middle_cards: 7 }, seed)
  fill(edit show)
  if show.rng.chance(0.3) { show.kill(any_card(edit show)) }
  show.commit([], none, :heal)
  _ = show.arm(if show.rng.chance(0.7) { any_wall(edit show) } else { any_batch(edit show) })
  if show.armed is none { _ = show.arm([]) }
  changed = show.registers().filter(register => {
    not show.dead.has(register.card) and show.is_pending(register)
  })

  (show, changed)
}

test "no upset of a ready batch reaches the air once idle heals have been round it" (
  edge_cards: Few,
  seed: Int,
) {
  var (show, changed) = with_batch_ready(edge_cards, seed)
  for _ in 0..show.rng.below(5) {
    (reads, writes) = (show.rack.reads, show.rack.writes)
    show.commit([], none, :heal)
    expect show.is_ready() and show.rack.writes == writes
    expect show.rack.reads - reads == min(32, changed.size)
  }

  for register in show.rng.sample(changed, min(changed.size, 1 + show.rng.below(2))) {
    show.rack.upset(register, u8(show.rng.below(8)))
  }

  for _ in 0..changed.size.ceil_div(32) { show.commit([], none, :heal) }
  cuts = show.armed else panic("a batch is armed")
  writes = show.rack.writes
  show.commit(cuts, none, :cue)
  expect show.armed is none and show.rack.writes == writes
}

test "a fault that keeps the armed batch from loading makes only one idle heal slow" (
  edge_cards: Few,
  seed: Int,
) {
  var (show, changed) = with_batch_ready(edge_cards, seed)
  cuts = show.armed else panic("a batch is armed")

  // Some of the batch is lost, and maybe a stray value joins it. Any of those may then stick.
  for register in show.rng.sample(changed, show.rng.below(changed.size + 1))
      + [any_register(edit show)] {
    live = (with Chassis = edit show.rack { Chassis.read_live(register) }) else continue
    show.rack.upset(register, if show.rng.chance(0.7) { live } else { u8(show.rng.below(8)) })
  }

  show.is_bus_good = false
  for _ in 0..1 + show.rng.below(3) {
    register = show.rng.choice(changed + [any_register(edit show)]) else panic("the list has one")
    if show.rng.chance(0.5) {
      show.silence(register.card)
    } else {
      show.rack.inject(:stuck(register))
    }
  }

  for _ in 0..changed.size.ceil_div(32) { show.commit([], none, :heal) }
  problem = show.driver.armed()?.problem else return
  for _ in 0..5 {
    start = show.rack.elapsed
    show.commit([], none, :heal)
    expect show.rack.elapsed <= start + bus_time * 32 and show.driver.armed()?.problem == problem
  }

  // This leaves any dead card dead, so that the next heal is idle.
  dead = copy show.dead
  show.repair()
  for card in dead { show.kill(card) }
  show.commit([], none, :heal)
  expect show.is_ready()
  writes = show.rack.writes
  show.commit(cuts, none, :cue)
  expect show.armed is none and show.rack.writes == writes
}
