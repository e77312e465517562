// Draws the cards, batches and steps of a random show.

import crosspoint { Cut }
import crosspoint/chassis { Card, Pin, Register, Shape }
import crosspoint/simulator { Noise }
import ./show { Show }

pub type Few = Int where 1 <= it <= 5

pub fn any_card(edit show: Show) -> Card {
  if show.rng.chance(0.6) {
    return Card { stage: :middle, slot: Pin(show.rng.below(show.shape.middle_cards)) }
  }

  show.rng.choice(show.shape.cards()) else panic("a switch has cards")
}

pub fn any_register(edit show: Show) -> Register {
  card = any_card(edit show)
  Register { card, output: Pin(show.rng.below(show.shape.outputs(card.stage))) }
}

// Deals some monitors' sources, and the unused ones, out among those monitors.
pub fn any_batch(edit show: Show) -> List<Cut> {
  everything = List.filled_by(show.shape.ports(), number => number)
  size =
    show.rng.below(1 + if show.rng.chance(0.8) { min(3, everything.size) } else { everything.size })
  monitors = show.rng.sample(everything, size)
  var sources = everything.filter(source => {
    holder = show.wanted.find(source) else return true
    monitors.has(holder)
  })

  show.rng.shuffle(edit sources)
  monitors.map(monitor => Cut {
    monitor,
    source: if show.rng.chance(0.2) { none } else { sources.pop() },
  })
}

// A batch that puts every source on a monitor.
pub fn any_wall(edit show: Show) -> List<Cut> {
  var sources = List.filled_by(show.shape.ports(), number => number)
  show.rng.shuffle(edit sources)
  List.filled_by(sources.size, monitor => Cut { monitor, source: sources[monitor] })
}

// Uses every port, so that links are short from the start.
pub fn fill(edit show: Show) { show.commit(any_wall(edit show), none) }

pub fn spoil_bus(edit show: Show) {
  show.is_bus_good = false
  match show.rng.below(8) {
    0 => show.silence(any_card(edit show))
    1 => show.rack.inject(:stuck(any_register(edit show)))
    2 => show.rack.inject(:lost_sync)
    else => show.rack.noise = Noise {
      lost: 0.05,
      garbled: 0.05,
      misaddressed: 0.1,
      unanswered: 0.1,
    }
  }
}

// Marks or unmarks a monitor, which may be so already.
pub fn change_a_mark(edit show: Show) {
  monitor = show.rng.below(show.shape.ports())
  if show.rng.chance(0.6) {
    show.driver.mark_vital(monitor)
    show.vital.add(monitor)
  } else {
    show.driver.unmark_vital(monitor)
    _ = show.vital.swap_remove(monitor)
  }
}

// Takes whatever is armed, and now and then has a card fail meanwhile.
pub fn take_armed(edit show: Show) {
  cuts = show.valid_armed_cuts() else return show.take_invalid()
  match show.rng.below(10) {
    0 => show.commit(cuts, any_card(edit show), :cue)
    1 => show.commit_as_card_fails(cuts, any_card(edit show), :cue)
    else => show.take_valid(cuts)
  }
}

pub fn step(edit show: Show) {
  match show.rng.below(40) {
    0 => show.kill(any_card(edit show))
    1 => show.reboot(any_card(edit show))
    2 => show.retire(any_card(edit show))
    3..=5 => show.reinstate_last()
    6..=7 => spoil_bus(edit show)
    8..=9 => show.upset(any_register(edit show), u8(show.rng.below(4)))
    10..=12 => show.repair()
    13 => show.restart()
    14..=15 => show.commit(any_batch(edit show), any_card(edit show))
    16 => show.commit_as_card_fails(any_batch(edit show), any_card(edit show))
    else => show.commit(any_batch(edit show), none)
  }
}

// The armed cuts aren't in `wanted`, so any that reaches the air too soon breaks the usual checks.
pub fn step_with_cues(edit show: Show) {
  match show.rng.below(20) {
    0..=3 => _ = show.arm(any_batch(edit show))
    4..=6 => take_armed(edit show)
    7 => show.cancel()
    8..=9 => show.idle()
    10 => show.commit([], any_card(edit show), :heal)
    11 => show.upset(any_register(edit show), u8(show.rng.below(4)))
    else => step(edit show)
  }

  expect show.driver.armed()?.cuts == show.armed
}

pub fn step_with_marks(edit show: Show) {
  if show.rng.chance(0.3) { change_a_mark(edit show) } else { step_with_cues(edit show) }
  expect show.driver.vital_monitors() == show.vital.keys().sorted()
}

// Returns a show on a good bus, in which some egress cards have just lost power, and no other
// egress card is out of service.
pub fn with_dead_egress(shape: Shape, seed: Int) -> Show {
  var show = Show(shape, seed)
  fill(edit show)
  for _ in 0..show.rng.below(8) {
    match show.rng.below(6) {
      0 => show.kill(any_card(edit show))
      1..=2 => show.retire(any_card(edit show))
      else => show.commit(any_batch(edit show), none)
    }
  }

  victim = Card { stage: :egress, slot: Pin(show.rng.below(shape.edge_cards)) }
  for card in show.retired.filter(card => card.stage == :egress) + [victim] { show.kill(card) }
  show
}

// Returns the same show each time, with no noise left on its bus.
pub fn part_way(seed: Int) -> Show {
  var show = Show(Shape { edge_cards: 3, ports_per_card: 3, middle_cards: 3 }, seed)
  fill(edit show)
  for _ in 0..show.rng.below(30) { step_with_cues(edit show) }
  for _ in 0..show.rng.below(5) { change_a_mark(edit show) }
  _ = show.arm(any_batch(edit show))
  for _ in 0..show.rng.below(3) { step(edit show) }
  for _ in 0..show.rng.below(3) { change_a_mark(edit show) }
  show.rack.noise = Noise {}
  show
}
