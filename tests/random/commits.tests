// Random shows of commits, while cards fail and the driver restarts.

import crosspoint { Cut }
import random
import crosspoint/chassis { Card, Pin, Register, Shape }
import ./draws { Few, any_batch, any_card, fill, part_way, step, with_dead_egress }
import ./show { Call, Show }

test "every frame keeps the rules, whatever breaks" (
  edge_cards: Few,
  ports_per_card: Few,
  middle_cards: Few,
  seed: Int,
) {
  var show = Show(Shape { edge_cards, ports_per_card, middle_cards }, seed)
  for _ in 0..150 { step(edit show) }
}

test "a long show on a switch with no spare cards keeps the rules" {
  var show = Show(Shape { edge_cards: 6, ports_per_card: 4, middle_cards: 4 }, 1)
  for _ in 0..3000 { step(edit show) }
  expect show.commits > 1000
}

test "with nothing broken, every batch goes through" (seed: Int) {
  var show = Show(Shape { edge_cards: 5, ports_per_card: 3, middle_cards: 3 }, seed)
  for _ in 0..50 { show.commit(any_batch(edit show), none) }
  expect show.commits == 50
}

type Many = Int where 33 <= it <= 64

test "a show keeps the rules on a switch with many edge cards, where chains are long" (
  edge_cards: Many,
  seed: Int,
) {
  var show =
    Show(Shape { edge_cards, ports_per_card: 2, middle_cards: 2 + seed.floor_mod(2) }, seed)
  fill(edit show)
  for _ in 0..30 { step(edit show) }
}

test "a show keeps the rules on a switch with many middle cards" (middle_cards: Many, seed: Int) {
  var show = Show(Shape { edge_cards: 3, ports_per_card: middle_cards, middle_cards }, seed)
  fill(edit show)
  for _ in 0..20 { step(edit show) }
}

// With one cut in a batch, `check_moves` is exact about whether it had a free path.
test "a cut moves nothing unless it's blocked" (seed: Int) {
  var show = Show(Shape { edge_cards: 5, ports_per_card: 3, middle_cards: 3 }, seed)
  for _ in 0..100 {
    cuts = any_batch(edit show).first_items(1)
    if cuts.all(cut => cut.source is none or not show.wanted.has(cut.source)) {
      show.commit(cuts, none)
    }
  }
}

test "a batch does just the same if it also repeats what's wanted on other monitors" (seed: Int) {
  var show = part_way(seed), twin = part_way(seed), rng = random.new(seed)
  (cuts, card) = (show.without_repeats(any_batch(edit show)), any_card(edit show))
  show.kill(card)
  twin.kill(card)
  var wall = copy cuts
  for monitor, source in show.wanted {
    if rng.chance(0.7) and not cuts.any(cut => cut.monitor == monitor) {
      wall.insert(rng.below(wall.size + 1), Cut { monitor, source })
    }
  }

  is_armed = rng.chance(0.5)
  if is_armed { expect show.arm(wall) == twin.arm(cuts) }
  call: Call = if is_armed and show.armed == some(wall) { :cue } else { :commit }
  expect show.send(wall, call) == twin.send(cuts, call)
  expect show.rack.picture == twin.rack.picture and show.paths() == twin.paths()
}

test "the next commit repairs what a failure at the trigger has broken" (seed: Int) {
  var show = Show(Shape { edge_cards: 4, ports_per_card: 3, middle_cards: 4 }, seed)
  for _ in 0..20 {
    show.commit_as_card_fails(any_batch(edit show), any_card(edit show))
    show.commit([], none)
    show.repair()
  }
}

// Chance alone seldom restarts while a retired card still has feeds.
test "a restart keeps every feed that can be read, whichever cards are listed" (
  edge_cards: Few,
  ports_per_card: Few,
  middle_cards: Few,
  seed: Int,
) {
  var show = Show(Shape { edge_cards, ports_per_card, middle_cards }, seed)
  fill(edit show)
  for _ in 0..5 {
    show.commit(any_batch(edit show), none)
    for _ in 0..show.rng.below(4) {
      card = any_card(edit show)
      show.retire(card)
      if show.rng.chance(0.2) { show.silence(card) }
    }

    show.restart()
    if show.rng.chance(0.3) { show.reinstate_last() }
    show.commit([], none)
    show.repair()
    while not show.retired.is_empty() { show.reinstate_last() }
    show.commit([], none)
  }
}

// The outputs of ingress and middle cards that no monitor's picture passes through.
fn idle_links(show: Show) -> List<Register> {
  var busy = Set<Register>()
  for monitor in 0..show.shape.ports() {
    cards = show.rack.cards_behind(monitor)
    for at in 1..cards.size {
      busy.add(Register { card: cards[at - 1], output: cards[at].slot })
    }
  }

  show.registers().filter(register => register.card.stage != :egress and not busy.has(register))
}

// The twin shows which links the working monitors end up needing. All the others are then spoiled.
test "with an egress card dead, a batch only needs the links of the pictures that it leaves" (
  edge_cards: Few,
  ports_per_card: Few,
  middle_cards: Few,
  seed: Int,
) {
  shape = Shape { edge_cards, ports_per_card, middle_cards }
  var show = with_dead_egress(shape, seed), twin = with_dead_egress(shape, seed)
  cuts = any_batch(edit show)
  twin.commit(cuts, none)
  for register in idle_links(twin) {
    show.rack.inject(:stuck(register))

    // Any ingress card's link can lead on to a dead card, but only some of a middle card's do.
    if register.card.stage == :ingress
        or show.dead.has(Card { stage: :egress, slot: register.output }) {
      if show.rng.chance(0.5) { show.rack.upset(register, u8(show.rng.below(4))) }
    }
  }

  show.commit(cuts, none)
  expect show.commits == twin.commits and show.rack.writes == twin.rack.writes
  expect show.rack.picture == twin.rack.picture

  show.repair()
  show.commit([], none)
}

test "an egress card can power up during any load, whatever stray writes reach it" (seed: Int) {
  var show = with_dead_egress(Shape { edge_cards: 2, ports_per_card: 3, middle_cards: 3 }, seed)
  for _ in 0..20 {
    card = Card { stage: :egress, slot: Pin(show.rng.below(2)) }
    show.kill(card)
    show.commit_as_card_returns(any_batch(edit show), card)
    show.repair()
    show.commit(any_batch(edit show), none)
  }
}
