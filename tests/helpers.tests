// The switches, cuts and cards that the tests share.

import crosspoint { Armed, Cut, Driver, Problem, Report }
import crosspoint/chassis { Card, Chassis, Pin, Register, Shape, Stage }
import crosspoint/simulator { Change, Simulator }

// Most tests use this switch. It has six monitors, and one of its middle cards is a spare.
pub const six = Shape { edge_cards: 3, ports_per_card: 2, middle_cards: 3 }
pub const six_no_spare = Shape { ..six, middle_cards: 2 }

pub const four = Shape { edge_cards: 2, ports_per_card: 2, middle_cards: 3 }
pub const nine = Shape { edge_cards: 3, ports_per_card: 3, middle_cards: 3 }
pub const truck = Shape { edge_cards: 16, ports_per_card: 8, middle_cards: 9 }
pub const largest = Shape { edge_cards: 64, ports_per_card: 64, middle_cards: 64 }

// The helpers use their caller's simulator. This only lets them read its fields.
with Chassis = Simulator(six)

pub fn cut(monitor: Int, source: Int?) -> Cut { Cut { monitor, source } }

// Swaps the sources that two monitors have in `on_air`.
pub fn swap_of(a: Int, b: Int) -> List<Cut> { [cut(a, b), cut(b, a)] }

// A batch that changes every monitor of the `truck`.
pub const mirror: List<Cut> = List.filled_by(128, monitor => cut(monitor, 127 - monitor))

pub fn ingress(slot: Pin) -> Card { Card { stage: :ingress, slot } }

pub fn middle(slot: Pin) -> Card { Card { stage: :middle, slot } }

pub fn egress(slot: Pin) -> Card { Card { stage: :egress, slot } }

pub fn at(stage: Stage, slot: Pin, output: Pin) -> Register {
  Register { card: Card { stage, slot }, output }
}

// Returns a driver that has opened the show with this batch.
pub fn showing(cuts: [Cut], shape: Shape = six, tries: Int = 4) -> Driver {
  var driver = Driver.attach(shape, tries)
  _ = driver.commit(cuts)
  driver
}

// Each monitor shows the source of its own number. With two ports on each card, the even monitors
// are on middle card 0, and the odd ones are on card 1.
pub fn on_air(shape: Shape = six, tries: Int = 4) -> Driver {
  showing(List.filled_by(shape.ports(), number => cut(number, number)), shape, tries)
}

// Monitors 0 and 4 are on middle card 0, and monitor 2 is on card 1. That blocks a cut from source
// 1 to monitor 3.
pub fn with_blocked_cut() -> Driver { showing([cut(0, 0), cut(4, 2), cut(2, 3)], six_no_spare) }

// The changes of picture since the opening batch. That only lit monitors, so a blackout on its
// frame came from a card that failed afterward.
pub fn changes() -> List<Change> {
  opening = Chassis.changes[0].frame
  Chassis.changes.filter(change => change.frame > opening or change.source is none)
}

pub fn changed_monitors() -> List<Int> { changes().map(change => change.monitor) }

// Each of `changes`, as (monitor, source).
pub fn changed_pictures() -> List<(Int, Int?)> {
  changes().map(change => (change.monitor, change.source))
}

pub fn pending_cards(shape: Shape = six) -> List<Card> {
  shape.cards().filter(card => Chassis.status(card)?.is_pending == true)
}

pub const the_swap: List<Cut> = swap_of(0, 1)
pub const nothing_done = Report { frame: none, writes: 0, moved: [], dark: [] }

pub fn with_swap_armed() -> Driver {
  var driver = on_air()
  _ = driver.arm(the_swap)
  driver
}

pub fn ready(cuts: [Cut]) -> Armed { Armed { cuts: copy cuts, is_ready: true, problem: none } }

pub fn not_ready(cuts: [Cut], problem: Problem? = none) -> Armed {
  Armed { cuts: copy cuts, is_ready: false, problem }
}
