// Gives each feed a middle card, so that no two feeds share a link.
//
// A new feed is blocked if its ingress card has a free link to middle card a, and its egress card
// has one to b, but no middle card is free at both. To free a at the egress card, the feed that's
// there moves to b. That may displace a feed on b at its other end, which moves to a, and so on.
// This chain can only enter an ingress card by a, so it never reaches the new feed's, and a stays
// free there. So a feed can always be added while each of its edge cards has any free link.

import ./chassis { Card, Pin, Stage, max_pins }
import ./image { Image, Jack, Path }

// A set of cards in one stage, with a bit for each slot.
type Slots = u64

fn only(slot: Pin) -> Slots { u64(1) << slot }

inline fn for_each(slots: Slots, visit: fn(Pin)) {
  var left = slots
  while left != 0 {
    decreases left

    visit(Pin(left.trailing_zeros()))
    left &= left - 1
  }
}

// An edge card's links. `paths[m]` is the feed on the link to middle card m, if `busy` has m.
type Links { busy: Slots, paths: [Path; max_pins] }

pub type Network {
  working: [Slots; 3],
  ingress: List<Links>,
  egress: List<Links>,
  feeds: List<[Path?; max_pins]>,  // each monitor's feed, by its card and then its pin
}

pub fn Network.new(edge_cards: Size, working_cards: [Card]) -> Network {
  var working = [Slots(0); 3]
  for card in working_cards { working[Int(card.stage)] |= only(card.slot) }
  corner = Jack { slot: 0, pin: 0 }
  idle = Links { busy: 0, paths: [Path { source: corner, via: 0, monitor: corner }; max_pins] }
  Network {
    working,
    ingress: List.filled(edge_cards, idle),
    egress: List.filled(edge_cards, idle),
    feeds: List.filled(edge_cards, [none; max_pins]),
  }
}

pub fn Network.is_working(self, card: Card) -> Bool {
  (@working[Int(card.stage)] & only(card.slot)) != 0
}

// The working middle cards to which an edge card has a free link.
fn Network.free(self, links: Links) -> Slots { @working[Int(Stage.middle)] & ~links.busy }

pub fn Network.path_to(self, monitor: Jack) -> Path? { @feeds[monitor.slot][monitor.pin] }

// Whether no feed has either of the path's links.
pub fn Network.is_free(self, path: Path) -> Bool {
  ((@ingress[path.source.slot].busy | @egress[path.monitor.slot].busy) & only(path.via)) == 0
}

// Adds a feed on a given path, whose two links have to be free.
pub fn Network.add(edit self, path: Path) {
  @ingress[path.source.slot].occupy(path)
  @egress[path.monitor.slot].occupy(path)
  @feeds[path.monitor.slot][path.monitor.pin] = path
}

fn Links.occupy(edit self, path: Path) {
  require (@busy & only(path.via)) == 0

  @busy |= only(path.via)
  @paths[path.via] = path
}

fn Network.remove(edit self, path: Path) {
  @ingress[path.source.slot].busy &= ~only(path.via)
  @egress[path.monitor.slot].busy &= ~only(path.via)
  @feeds[path.monitor.slot][path.monitor.pin] = none
}

// Moves a feed to another path, whose two links have to be free.
pub fn Network.move_to(edit self, path: Path) {
  @remove(@path_to(path.monitor) else panic("the monitor has no feed to move"))
  @add(path)
}

// Adds a feed with as few writes to the live registers as it can find, and moves others only if
// it's blocked. Returns false, and changes nothing, if one of its edge cards has failed or has no
// free link.
pub fn Network.route(edit self, live: Image, source: Jack, monitor: Jack) -> Bool {
  if not @is_working(Card { stage: :ingress, slot: source.slot }) { return false }
  if not @is_working(Card { stage: :egress, slot: monitor.slot }) { return false }
  if @cheapest_free_path(live, source, monitor) is some(path) {
    @add(path)
    return true
  }

  chain = @cheapest_chain(live, source, monitor) else return false
  var moves = List<(Path, Path)>()
  @follow(chain, (from, to) => {
    moves.push((from, to))
    true
  })

  for (from, _) in moves { @remove(from) }
  for (_, to) in moves { @add(to) }
  @add(chain.path)
  true
}

// Ties go to the lowest slot. That packs feeds together, and keeps the last cards free at both ends
// for later cuts.
fn Network.cheapest_free_path(self, live: Image, source: Jack, monitor: Jack) -> Path? {
  free = @free(@ingress[source.slot]) & @free(@egress[monitor.slot])
  var best: Path? = none, fewest = Int.max_value()
  for_each(free, via => {
    path = Path { source, via, monitor }
    writes = live.writes_for(path)
    if writes < fewest { (best, fewest) = (path, writes) }
  })

  best
}

// The feeds that swap between `path.via` and `spare` to make room for `path`. It starts at the
// path's one busy link.
type Chain { path: Path, spare: Pin }

// Calls `visit` with each feed's old path and its new one, for as long as that returns true.
inline fn Network.follow(self, chain: Chain, visit: fn(Path, Path) -> Bool) {
  var last = chain.path, from = chain.path.via, to = chain.spare
  var is_at_ingress = (@ingress[last.source.slot].busy & only(from)) != 0

  // A chain visits each edge card at most once.
  for _ in 0..2 * @ingress.size {
    links = if is_at_ingress { @ingress[last.source.slot] } else { @egress[last.monitor.slot] }
    if (links.busy & only(from)) == 0 { return }
    last = links.paths[from]
    if not visit(last, Path { ..last, via: to }) { return }
    (from, to, is_at_ingress) = (to, from, not is_at_ingress)
  }

  panic("a chain ran in a circle")
}

// Tries each pair of free links, from both ends. A chain is priced in writes and not by its length,
// since moving a feed that isn't live yet usually costs nothing.
fn Network.cheapest_chain(self, live: Image, source: Jack, monitor: Jack) -> Chain? {
  var best: Chain? = none, fewest = Int.max_value()
  for_each(@free(@ingress[source.slot]), a => {
    for_each(@free(@egress[monitor.slot]), b => {
      for (via, spare) in [(a, b), (b, a)] {
        chain = Chain { path: Path { source, via, monitor }, spare }
        var writes = live.writes_for(chain.path)
        @follow(chain, (from, to) => {
          writes += live.writes_for(to) - live.writes_for(from)
          writes < fewest
        })

        if writes < fewest { (best, fewest) = (chain, writes) }
      }
    })
  })

  best
}
