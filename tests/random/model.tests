// A slow, plain model of which feeds a switch can carry, and of who gets scarce links. It's written
// from NOTES.md, and shares no logic with the driver. It knows nothing of paths or chains. It only
// counts the feeds on each edge card, since they can all be routed exactly when no card has more
// than there are middle cards.
//
// A list of feeds has an entry for each monitor, which is its source, or none if it's black.

import crosspoint { Cut }
import crosspoint/chassis { Card, Pin, Shape }

pub data Model {
  shape: Shape,
  wanted: List<Int?>,
  vital: Set<Int>,
  failed: List<Card>,  // the cards that are out of service
}

pub fn Model.monitors(self) -> List<Int> { List.filled_by(@wanted.size, monitor => monitor) }

// The vital monitors and then the others, each from the lowest number up.
pub fn Model.monitors_by_rank(self) -> List<Int> {
  @monitors().sorted_by(monitor => (not @vital.has(monitor), monitor))
}

pub fn Model.edge_cards(self, monitor: Int, source: Int) -> [Card; 2] {
  [
    Card { stage: :ingress, slot: Pin(source / @shape.ports_per_card) },
    Card { stage: :egress, slot: Pin(monitor / @shape.ports_per_card) },
  ]
}

// How many links each working edge card has.
pub fn Model.links(self) -> Int {
  @shape.middle_cards - @failed.count(card => card.stage == :middle)
}

pub fn Model.can_route(self, feeds: [Int?]) -> Bool {
  var loads = Map<Card, Int>()
  for monitor, feed in feeds {
    for card in @edge_cards(monitor, feed else continue) { loads.increment(card) }
  }

  links = @links()
  loads.all((card, load) => load <= links and not @failed.has(card))
}

// Starts from the feeds that are `staying`, and adds each monitor's wanted feed in turn, if it
// fits.
pub fn Model.serve(self, staying: [Int?], order: [Int]) -> List<Int?> {
  var feeds = copy staying
  for monitor in order {
    if feeds[monitor] == @wanted[monitor] { continue }
    feeds[monitor] = @wanted[monitor]
    if not @can_route(feeds) { feeds[monitor] = none }
  }

  feeds
}

// The monitors that a batch leaves dark, by rule 1. The feeds that are `staying` on working cards
// come first, with those of the monitors that a heal would keep. Then come the cuts, and then each
// other feed in order of rank.
pub fn Model.dark(self, staying: [Int?], kept_by_heal: [Int], cuts: [Cut]) -> List<Int> {
  feeds = @serve(staying, kept_by_heal + cuts.map(cut => cut.monitor) + @monitors_by_rank())
  @monitors().filter(monitor => feeds[monitor] != @wanted[monitor])
}

// Feeds are routed by number, after the cuts, unless that leaves a vital one dark, or one that a
// heal would keep.
pub fn Model.routing_order(self, staying: [Int?], kept_by_heal: [Int], cuts: [Cut]) -> List<Int> {
  named = cuts.map(cut => cut.monitor)
  first = if cuts.is_empty() { List<Int>() } else { copy kept_by_heal }
  plain = @serve(staying, named + @monitors())
  if (first + @vital.keys()).all(monitor => plain[monitor] == @wanted[monitor]) {
    named + @monitors()
  } else {
    first + named + @monitors_by_rank()
  }
}
