// Lemmas about a network's links, and why a chain ends.

part of network

pub proof fn feed_is_linked(network: Network, monitor: Jack) {
  claim if network.path_to(monitor) is some(path) {
    path.monitor == monitor and network.is_linked(path)
  }
}

pub proof fn link_has_feed(network: Network, side: Side, slot: Pin, via: Pin) {
  claim if network.on_link(side, slot, via) is some(path) {
    path.via == via
      and path.edge(side) == slot
      and network.path_to(path.monitor) == path
      and network.is_linked(path)
  }
}

// A chain ends because it never comes back to an edge card. The proofs mark those that it has seen
// in a list, which has the ingress cards first.
spec fn no_cards() -> [Bool] {
  claim result.size == 128 and every mark in result { not mark }

  range_list(0, 128).map(_ => false)
}

spec fn place(side: Side, slot: Pin) -> Int {
  if side == :ingress { slot } else { 64 + slot }
}

spec fn unseen(seen: [Bool]) -> Int { seen.count(mark => not mark) }

// The path has one end on a card that's been seen, and the other on one that hasn't.
spec fn leaves(path: Path, seen: [Bool]) -> Bool {
  seen.get(place(:ingress, path.source.slot)) != seen.get(place(:egress, path.monitor.slot))
}

// Of the feeds on the chain's two middle cards, only the one that led here leaves what's been seen.
spec fn Network.only_led_here(self, chain: Chain, seen: [Bool]) -> Bool {
  opaque
  every monitor: Jack {
    if @path_to(monitor) is some(path) and (path.via == chain.path.via or path.via == chain.spare) {
      leaves(path, seen) == (path.via == chain.spare and path.edge(chain.side) == chain.slot())
    }
  }
}

// Going on to the blocker's other end reaches a card that hasn't been seen.
proof fn price_step(network: Network, chain: Chain, blocker: Path, seen: [Bool]) {
  require seen.size == 128, not seen[place(chain.side, chain.slot())]
  require network.blocker(chain) == blocker,
    chain.path.via != chain.spare,
    network.only_led_here(chain, seen)

  spec next = seen.with_item_at(place(chain.side, chain.slot()), true)
  claim not next[place(chain.side.other(), blocker.edge(chain.side.other()))]
  claim network.only_led_here(chain.after(blocker), next)
}
