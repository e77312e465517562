// Random shows in which cards are retired while they still have feeds.

import crosspoint { Cut }
import crosspoint/chassis { Shape }
import ./draws { any_batch, any_card, any_wall, change_a_mark, fill, spoil_bus, step, take_armed }
import ./show { Call, Show }

// Chance alone seldom retires two cards of the same feed.
test "the rules hold once several of a live feed's cards are retired" (seed: Int) {
  var show = Show(Shape { edge_cards: 3, ports_per_card: 2, middle_cards: 3 }, seed)
  for _ in 0..10 { show.commit(any_batch(edit show), none) }
  for card in show.rack.cards_behind(show.rng.below(6)) {
    if show.rng.chance(0.7) { show.retire(card) }
  }

  for _ in 0..30 { step(edit show) }
}

// Chance alone seldom takes a retirement back so soon.
test "the rules hold when a retirement is taken back after a batch fails" (seed: Int) {
  var show = Show(Shape { edge_cards: 3, ports_per_card: 2, middle_cards: 3 }, seed)
  fill(edit show)
  for _ in 0..10 {
    card = any_card(edit show)
    spoil_bus(edit show)
    if show.rng.chance(0.5) { show.silence(card) }
    show.retire(card)
    show.commit(any_batch(edit show), if show.rng.chance(0.2) { any_card(edit show) } else { none })
    if show.rng.chance(0.2) { show.reboot(card) }
    show.reinstate_last()
    show.commit(any_batch(edit show), none)
    show.repair()
  }
}

// Returns the same show each time. Some monitors are clear and some are marked, a batch may be
// armed, and cards have been retired since the last commit.
fn just_retired(seed: Int) -> Show {
  var show = Show(Shape { edge_cards: 3, ports_per_card: 4, middle_cards: 4 }, seed)
  fill(edit show)
  cleared = any_wall(edit show).filter(_ => show.rng.chance(0.4))
  show.commit(cleared.map(cut => Cut { ..cut, source: none }), none)
  for _ in 0..show.rng.below(4) { change_a_mark(edit show) }
  _ = show.arm(any_batch(edit show))
  if show.rng.chance(0.3) { show.kill(any_card(edit show)) }
  for _ in 0..1 + show.rng.below(3) { show.retire(any_card(edit show)) }
  show
}

test "no batch blacks out a live feed that it doesn't change, and that a heal would have kept" (
  seed: Int,
) {
  var show = just_retired(seed), twin = just_retired(seed)
  before = copy show.rack.picture
  twin.commit([], none, :heal)

  var cuts = any_batch(edit show), call = Call.commit
  if show.rng.chance(0.3) { (cuts, call) = (show.armed else [], :cue) }
  wanted = show.wanted_after(cuts)
  _ = show.rack.take_changes()
  _ = show.send(cuts, call)
  for change in show.rack.changes {
    shown = before[change.monitor]
    expect shown is none
      or shown != wanted[change.monitor]
      or shown != twin.rack.picture[change.monitor]
  }
}

// Chance alone seldom cuts while a retired card still has feeds, and links are short.
test "a batch is only refused for the feeds of retired cards that a heal would keep" (seed: Int) {
  var show = just_retired(seed)
  if show.rng.chance(0.3) {
    take_armed(edit show)
  } else {
    show.commit(any_batch(edit show), if show.rng.chance(0.3) { any_card(edit show) } else { none })
  }
}
