// Gives each feed a middle card, so that no two feeds share a link.
//
// A new feed is blocked if its ingress card has a free link to middle card a, and its egress card
// has one to b, but no middle card is free at both. To free a at the egress card, the feed that's
// there moves to b. That may displace a feed on b at its other end, which moves to a, and so on.
// This chain can only enter an ingress card by a, so it never reaches the new feed's, and a stays
// free there. So a feed can always be added while each of its edge cards has any free link.

part proofs/network

import ./chassis { Card, Pin, Stage, max_pins }
import ./image { Image, Jack, Path, Side }
import ./slots { Slots }

// An edge card's links. `paths[m]` is the feed on the link to middle card m, if `busy` has m.
type Links { busy: Slots, paths: [Path; max_pins] }

fn Links.at(self, via: Pin) -> Path? {
  if @busy.has(via) { @paths[via] } else { none }
}

fn Links.occupy(edit self, path: Path) {
  @busy.add(path.via)
  @paths[path.via] = path
}

pub type Network {
  working: [Slots; 3],
  ingress: List<Links>,
  egress: List<Links>,
  feeds: List<[Path?; max_pins]>,  // each monitor's feed, by its card and then its pin
} where ingress.size == feeds.size and egress.size == feeds.size
  claim every slot: Pin {
    slot < @feeds.size or not (@working[0].has(slot) or @working[2].has(slot))
  }
  claim @feeds_have_links() and @links_have_feeds()

// Each feed is on working cards, and has both of its links to itself.
spec fn Network.feeds_have_links(self) -> Bool {
  opaque
  every monitor: Jack {
    if @path_to(monitor) is some(path) { path.monitor == monitor and @is_linked(path) }
  }
}

pub spec fn Network.is_linked(self, path: Path) -> Bool {
  @can_use(path)
    and @on_link(:ingress, path.source.slot, path.via) == path
    and @on_link(:egress, path.monitor.slot, path.via) == path
}

// No link is busy without a feed.
spec fn Network.links_have_feeds(self) -> Bool {
  opaque
  every side: Side {
    every slot: Pin {
      every via: Pin {
        if @on_link(side, slot, via) is some(path) {
          path.via == via and path.edge(side) == slot and @path_to(path.monitor) == path
        }
      }
    }
  }
}

pub fn Network.new(edge_cards: Size, working_cards: [Card]) -> Network {
  proved require every card in working_cards { card.stage == :middle or card.slot < edge_cards }
  claim every card: Card { result.is_working(card) == working_cards.has(card) }
  claim every monitor: Jack { result.path_to(monitor) is none }

  var working = [Slots.empty(); 3]
  for done, card in working_cards {
    invariant every other: Card {
      working[Int(other.stage)].has(other.slot) == working_cards[..done].has(other)
    }

    working[Int(card.stage)].add(card.slot)
  }

  corner = Jack { slot: 0, pin: 0 }
  unused = Path { source: corner, via: 0, monitor: corner }
  idle = Links { busy: Slots.empty(), paths: [unused; max_pins] }
  Network {
    working,
    ingress: List.filled(edge_cards, idle),
    egress: List.filled(edge_cards, idle),
    feeds: List.filled(edge_cards, [none; max_pins]),
  }
}

pub fn Network.is_working(self, card: Card) -> Bool { @working[Int(card.stage)].has(card.slot) }

pub spec fn Network.has_same_cards(self, other: Network) -> Bool { @working == other.working }

// All three of the path's cards are working.
pub spec fn Network.can_use(self, path: Path) -> Bool {
  @is_working(path.card(:ingress))
    and @is_working(path.card(:middle))
    and @is_working(path.card(:egress))
}

pub fn Network.path_to(self, monitor: Jack) -> Path? { (try @feeds.get(monitor.slot))[monitor.pin] }

// The path of a monitor that's known to have a feed.
pub fn Network.feed_of(self, monitor: Jack) -> Path {
  @path_to(monitor) else panic("the monitor has no feed")
}

// The feed on the link between an edge card and a middle card.
pub fn Network.on_link(self, side: Side, slot: Pin, via: Pin) -> Path? {
  if side == :ingress { (try @ingress.get(slot)).at(via) } else { (try @egress.get(slot)).at(via) }
}

// Whether no feed has either of the path's links.
pub fn Network.is_free(self, path: Path) -> Bool {
  @on_link(:ingress, path.source.slot, path.via) is none
    and @on_link(:egress, path.monitor.slot, path.via) is none
}

// The working middle cards to which an edge card has a free link.
fn Network.free(self, links: Links) -> Slots { @working[Int(Stage.middle)].without(links.busy) }

// Adds a feed on a given path.
pub fn Network.add(edit self, path: Path) {
  proved require @can_use(path) and @is_free(path) and @path_to(path.monitor) is none
  claim never panics
  claim @working == old @working
  claim every monitor: Jack {
    @path_to(monitor) == if monitor == path.monitor { path } else { (old self).path_to(monitor) }
  }

  claim every side: Side {
    every slot: Pin {
      every via: Pin {
        @on_link(side, slot, via)
          == if slot == path.edge(side) and via == path.via {
            path
          } else {
            (old self).on_link(side, slot, via)
          }
      }
    }
  }

  @ingress[path.source.slot].occupy(path)
  @egress[path.monitor.slot].occupy(path)
  @feeds[path.monitor.slot][path.monitor.pin] = path
}

pub fn Network.remove(edit self, path: Path) {
  proved require @path_to(path.monitor) == path
  claim never panics
  claim @working == old @working
  claim every monitor: Jack {
    @path_to(monitor) == if monitor == path.monitor { none } else { (old self).path_to(monitor) }
  }

  claim every side: Side {
    every slot: Pin {
      every via: Pin {
        @on_link(side, slot, via)
          == if slot == path.edge(side) and via == path.via {
            none
          } else {
            (old self).on_link(side, slot, via)
          }
      }
    }
  }

  @ingress[path.source.slot].busy.remove(path.via)
  @egress[path.monitor.slot].busy.remove(path.via)
  @feeds[path.monitor.slot][path.monitor.pin] = none
}

// The edge card is working, and has a free link to a middle card that is too.
pub spec fn Network.has_free_link(self, side: Side, slot: Pin) -> Bool {
  @is_working(Card { stage: if side == :ingress { :ingress } else { :egress }, slot })
    and any via: Pin {
      @is_working(Card { stage: :middle, slot: via }) and @on_link(side, slot, via) is none
    }
}

// Adds a feed with as few writes to the live registers as it can find, and moves others only if
// it's blocked. Returns false, and changes nothing, if one of its edge cards has failed or has no
// free link.
pub fn Network.route(edit self, live: Image, source: Jack, monitor: Jack) -> Bool {
  proved require @path_to(monitor) is none
  claim never panics
  claim terminates
  claim @working == old @working
  claim result
    or not (old self).has_free_link(:ingress, source.slot)
    or not (old self).has_free_link(:egress, monitor.slot)
  claim result or identical(self, old self)

  // The new feed is there, and every other monitor has the source that it had.
  claim if result {
    every other: Jack {
      @path_to(other)?.source
        == if other == monitor { source } else { (old self).path_to(other)?.source }
    }
  }

  // Nothing moves if there's a free path.
  claim every via: Pin {
    if (old self).can_use(Path { source, via, monitor })
        and (old self).is_free(Path { source, via, monitor }) {
      every other: Jack {
        other == monitor or @path_to(other) == (old self).path_to(other)
      }
    }
  }

  if not @is_working(Card { stage: :ingress, slot: source.slot }) { return false }
  if not @is_working(Card { stage: :egress, slot: monitor.slot }) { return false }
  if @cheapest_free_path(live, source, monitor) is some(path) {
    @add(path)
    return true
  }

  @swap(@cheapest_chain(live, source, monitor) else return false)
  true
}

// Ties go to the lowest slot. That packs feeds together, and keeps the last cards free at both ends
// for later cuts.
fn Network.cheapest_free_path(self, live: Image, source: Jack, monitor: Jack) -> Path? {
  proved require @is_working(Card { stage: :ingress, slot: source.slot })
  proved require @is_working(Card { stage: :egress, slot: monitor.slot })
  claim never panics
  claim terminates
  claim if result is some(path) {
    path.source == source and path.monitor == monitor and @can_use(path) and @is_free(path)
  } else {
    every via: Pin {
      not (@can_use(Path { source, via, monitor }) and @is_free(Path { source, via, monitor }))
    }
  }

  free = @free(@ingress[source.slot]).without(@egress[monitor.slot].busy)
  var best: Path? = none, fewest = Int.max_value()
  for via in free {
    decreases _rest.weight()
    invariant every slot: Pin {
      if _rest.has(slot) { free.has(slot) }
    }

    invariant if best is some(path) {
      path.source == source and path.monitor == monitor and free.has(path.via)
    } else {
      _rest == free and fewest == Int.max_value()
    }

    path = Path { source, via, monitor }
    writes = live.writes_for(path)
    if writes < fewest { (best, fewest) = (path, writes) }
  }

  best
}

// What's left of a chain. A feed is to take `path`, whose link on one `side` may be busy. If it is,
// the feed that's there moves to the middle card `spare`, and the chain goes on at its other side.
type Chain { path: Path, spare: Pin, side: Side }

// The slot of the edge card at which the path may be blocked.
fn Chain.slot(self) -> Pin { @path.edge(@side) }

fn Network.blocker(self, chain: Chain) -> Path? {
  @on_link(chain.side, chain.slot(), chain.path.via)
}

fn Chain.after(self, blocker: Path) -> Chain {
  Chain { path: Path { ..blocker, via: @spare }, spare: @path.via, side: @side.other() }
}

// The path's link is free at its other end, and the blocker can move to the spare at this one.
spec fn Network.can_start(self, chain: Chain) -> Bool {
  @can_use(chain.path)
    and @is_working(Card { stage: :middle, slot: chain.spare })
    and @on_link(chain.side.other(), chain.path.edge(chain.side.other()), chain.path.via) is none
    and @on_link(chain.side, chain.slot(), chain.spare) is none
}

// Tries each pair of free links, from both ends.
fn Network.cheapest_chain(self, live: Image, source: Jack, monitor: Jack) -> Chain? {
  proved require @is_working(Card { stage: :ingress, slot: source.slot })
  proved require @is_working(Card { stage: :egress, slot: monitor.slot })
  claim never panics
  claim terminates
  claim if result is some(chain) {
    chain.path.source == source and chain.path.monitor == monitor and @can_start(chain)
  } else {
    not @has_free_link(:ingress, source.slot) or not @has_free_link(:egress, monitor.slot)
  }

  (at_source, at_monitor) = (@free(@ingress[source.slot]), @free(@egress[monitor.slot]))
  var best: Chain? = none, fewest = Int.max_value()
  for a in at_source {
    decreases _rest.weight()
    invariant every slot: Pin {
      if _rest.has(slot) { at_source.has(slot) }
    }

    invariant if best is some(chain) {
      chain.path.source == source and chain.path.monitor == monitor and @can_start(chain)
    } else {
      fewest == Int.max_value()
        and (_rest == at_source or every slot: Pin { not at_monitor.has(slot) })
    }

    for b in at_monitor {
      decreases _rest.weight()
      invariant every slot: Pin {
        if _rest.has(slot) { at_monitor.has(slot) }
      }

      invariant if best is some(chain) {
        chain.path.source == source and chain.path.monitor == monitor and @can_start(chain)
      } else {
        fewest == Int.max_value() and _rest == at_monitor
      }

      for (via, spare, side) in [(a, b, Side.egress), (b, a, Side.ingress)] {
        chain = Chain { path: Path { source, via, monitor }, spare, side }
        writes = @price(live, chain)
        if writes < fewest { (best, fewest) = (chain, writes) }
      }
    }
  }

  best
}

// A chain is priced in writes and not by its length, since moving a feed that isn't live yet
// usually costs nothing. It can even save writes, so a chain has to be followed to its end.
fn Network.price(self, live: Image, start: Chain) -> Int {
  proved require @can_start(start)
  claim never panics
  claim terminates
  claim result < Int.max_value()

  var chain = start, writes = live.writes_for(start.path)
  spec var seen = no_cards()
  prove every monitor: Jack {
    if @path_to(monitor) is some(path) { @is_linked(path) }
  } by {
    feed_is_linked(self, monitor)
  }

  while @blocker(chain) is some(blocker) {
    decreases unseen(seen)
    invariant -3 * (128 - unseen(seen)) <= writes <= 3 + 3 * (128 - unseen(seen))
    invariant chain.path.via != chain.spare or @blocker(chain) is none

    // This is why the chain never comes back to a card that it has seen.
    invariant seen.size == 128
      and not seen[place(chain.side, chain.slot())]
      and @only_led_here(chain, seen)

    proof price_step(self, chain, blocker, seen)
    spec seen = seen.with_item_at(place(chain.side, chain.slot()), true)
    chain = chain.after(blocker)
    writes += live.writes_for(chain.path) - live.writes_for(blocker)
  }

  writes
}

// Adds a chain's first feed, and moves each one that's displaced.
fn Network.swap(edit self, start: Chain) {
  proved require @can_start(start) and @path_to(start.path.monitor) is none
  claim never panics
  claim terminates
  claim @working == old @working
  claim every monitor: Jack {
    @path_to(monitor)?.source
      == if monitor == start.path.monitor {
        start.path.source
      } else {
        (old self).path_to(monitor)?.source
      }
  }

  var chain = start
  spec first = start.path.edge(start.side.other())
  spec var seen = no_cards().with_item_at(place(start.side.other(), first), true)
  while @blocker(chain) is some(blocker) {
    decreases unseen(seen)
    invariant @can_start(chain) and @path_to(chain.path.monitor) is none
    invariant every monitor: Jack {
      (if monitor == chain.path.monitor { chain.path.source } else { @path_to(monitor)?.source })
        == if monitor == start.path.monitor {
          start.path.source
        } else {
          (old self).path_to(monitor)?.source
        }
    }

    invariant if chain.side == start.side {
      chain.path.via == start.path.via and chain.spare == start.spare
    } else {
      chain.path.via == start.spare and chain.spare == start.path.via
    }

    invariant seen.size == 128 and seen[place(start.side.other(), first)]
    invariant leaves(chain.path, seen) and not seen[place(chain.side, chain.slot())]

    // Of the feeds on the two middle cards, only the first card's other one leaves those seen.
    invariant every monitor: Jack {
      if @path_to(monitor) is some(path)
          and (path.via == start.path.via or path.via == start.spare)
          and leaves(path, seen) {
        path.via == start.spare and path.edge(start.side.other()) == first
      }
    }

    proof link_has_feed(self, chain.side, chain.slot(), chain.path.via)
    prove every monitor: Jack {
      if @path_to(monitor) is some(path)
          and path.edge(chain.side) == chain.slot()
          and (path.via == chain.path.via or path.via == chain.spare) {
        path == blocker
      }
    } by {
      feed_is_linked(self, monitor)
    }

    spec seen = seen.with_item_at(place(chain.side, chain.slot()), true)
    @displace(chain, blocker)
    chain = chain.after(blocker)
  }

  @add(chain.path)
}

// Gives the blocker's link to the chain's feed, which leaves the blocker with no path.
fn Network.displace(edit self, chain: Chain, blocker: Path) {
  proved require @can_start(chain)
    and @path_to(chain.path.monitor) is none
    and @blocker(chain) == blocker
  claim never panics
  claim @working == old @working and @can_start(chain.after(blocker))
  claim every monitor: Jack {
    @path_to(monitor)
      == if monitor == chain.path.monitor {
        chain.path
      } else if monitor == blocker.monitor {
        none
      } else {
        (old self).path_to(monitor)
      }
  }

  proof link_has_feed(self, chain.side, chain.slot(), chain.path.via)
  @remove(blocker)
  @add(chain.path)
}
