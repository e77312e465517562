// Random shows in which monitors are marked as vital.

import crosspoint { Cut }
import crosspoint/chassis { Card, Pin, Shape }
import ./draws {
  Few, any_batch, any_card, any_register, change_a_mark, fill, step_with_marks, take_armed,
}
import ./show { Call, Show }

test "every frame keeps the rules while monitors are marked and unmarked" (
  edge_cards: Few,
  ports_per_card: Few,
  middle_cards: Few,
  seed: Int,
) {
  var show = Show(Shape { edge_cards, ports_per_card, middle_cards }, seed)
  fill(edit show)
  for _ in 0..100 { step_with_marks(edit show) }
}

// Chance alone seldom has many feeds compete for links, or changes a mark just before a take.
test "marks decide who gets scarce links, even if they change while a batch is armed" (seed: Int) {
  var show = Show(Shape { edge_cards: 4, ports_per_card: 3, middle_cards: 4 }, seed)
  for _ in 0..5 {
    fill(edit show)
    for _ in 0..3 {
      card = any_card(edit show)
      if show.rng.chance(0.5) { show.kill(card) } else { show.retire(card) }
    }

    for _ in 0..6 { change_a_mark(edit show) }
    _ = show.arm(any_batch(edit show).filter(cut => cut.source is none))
    change_a_mark(edit show)
    take_armed(edit show)
    show.commit([], none, :heal)
    show.repair()
    while not show.retired.is_empty() { show.reinstate_last() }
    show.commit([], none)
  }
}

// Returns the same show each time. Some registers are stuck, a batch may be armed, and some middle
// cards have failed or been retired since the last commit.
fn before_repair(seed: Int) -> Show {
  var show = Show(Shape { edge_cards: 3, ports_per_card: 3, middle_cards: 5 }, seed)
  fill(edit show)
  for _ in 0..show.rng.below(4) { show.commit(any_batch(edit show), none) }
  for _ in 0..1 + show.rng.below(3) {
    card = Card { stage: :middle, slot: Pin(show.rng.below(5)) }
    if show.rng.chance(0.5) { show.kill(card) } else { show.retire(card) }
  }

  show.is_bus_good = false
  for _ in 0..show.rng.below(3) { show.rack.inject(:stuck(any_register(edit show))) }
  _ = show.arm(any_batch(edit show))
  show
}

test "while there's room for every feed, a mark changes nothing, even with a stuck register" (
  seed: Int,
) {
  var show = before_repair(seed), twin = before_repair(seed)
  for _ in 0..3 {
    for _ in 0..3 { change_a_mark(edit show) }
    (cuts, call): (List<Cut>, Call) = match show.rng.below(3) {
      0 => (any_batch(edit show), :commit)
      1 => (show.armed else [], :cue)
      else => ([], :heal)
    }

    // An idle heal plans the armed batch too.
    for batch in [cuts, show.armed else []] {
      if not show.has_room_for(batch) { return }
    }

    expect show.driver.armed() == twin.driver.armed()
    expect show.send(cuts, call) == twin.send(cuts, call)
    expect show.paths() == twin.paths() and show.rack.picture == twin.rack.picture
    expect show.rack.writes == twin.rack.writes and show.rack.reads == twin.rack.reads
    show.wanted = List.filled_by(show.wanted.size, monitor => show.driver.wanted_on(monitor))
  }
}
