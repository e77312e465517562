// Gives each feed a middle card, so that no two feeds share a link.

import ./chassis { Pin, max_pins }
import ./image { Image, Jack, Path }

// A set of middle cards, with a bit for each slot.
pub type Middles = u64

pub fn only(middle: Pin) -> Middles { u64(1) << middle }

inline fn for_each(middles: Middles, visit: fn(Pin)) {
  var left = middles
  while left != 0 {
    decreases left

    visit(Pin(left.trailing_zeros()))
    left &= left - 1
  }
}

// An edge card's links. `paths[m]` is the feed on the link to middle card m, if `busy` has m.
type Links { busy: Middles, paths: [Path; max_pins] }

pub type Network { working: Middles, ingress: List<Links>, egress: List<Links> }

pub fn Network.new(edge_cards: Size, working: Middles) -> Network {
  corner = Jack { slot: 0, pin: 0 }
  idle = Links { busy: 0, paths: [Path { source: corner, via: 0, monitor: corner }; max_pins] }
  Network { working, ingress: List.filled(edge_cards, idle), egress: List.filled(edge_cards, idle) }
}

pub fn Network.each_path(self, visit: fn(Path)) {
  for links in @egress { for_each(links.busy, via => visit(links.paths[via])) }
}

// Adds a feed on a given path, whose two links have to be free.
pub fn Network.add(edit self, path: Path) {
  @ingress[path.source.slot].occupy(path)
  @egress[path.monitor.slot].occupy(path)
}

fn Links.occupy(edit self, path: Path) {
  require (@busy & only(path.via)) == 0

  @busy |= only(path.via)
  @paths[path.via] = path
}

// Adds a feed by the path that takes the fewest writes to the live registers. Returns false, and
// changes nothing, if there's none.
pub fn Network.route(edit self, live: Image, source: Jack, monitor: Jack) -> Bool {
  path = @cheapest_free_path(live, source, monitor) else return false
  @add(path)
  true
}

// Ties go to the lowest slot. That packs feeds together, and keeps the last cards free at both ends
// for later cuts.
fn Network.cheapest_free_path(self, live: Image, source: Jack, monitor: Jack) -> Path? {
  free = @working & ~@ingress[source.slot].busy & ~@egress[monitor.slot].busy
  var best: Path? = none, fewest = Int.max_value()
  for_each(free, via => {
    path = Path { source, via, monitor }
    writes = live.writes_for(path)
    if writes < fewest { (best, fewest) = (path, writes) }
  })

  best
}
