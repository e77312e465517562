// How a network stands for what's wanted, and why a feed that it refuses has no path at all.

part of planner

// The path of a monitor's feed, if that's live and still wanted.
spec fn kept_path(live: Image, wanted: [Int?], monitor: Jack) -> Path? {
  if not monitor.is_in(live.shape) { return none }
  number = monitor.number(live.shape)
  if not 0 <= number < live.shape.ports() { return none }
  if wanted.get(number) == some(live.source_on(number)) { live.path_to(number) } else { none }
}

// Every live picture is on the network's working cards.
spec fn is_live_on(live: Image, network: Network) -> Bool {
  every number in 0..live.shape.ports() {
    if live.path_to(number) is some(path) { network.can_use(path) }
  }
}

spec fn is_in_order(paths: [Path], shape: Shape) -> Bool {
  every b in 0..paths.size {
    every a in 0..b {
      paths[a].monitor.number(shape) < paths[b].monitor.number(shape)
    }
  }
}

spec fn share_no_link(paths: [Path]) -> Bool {
  every a in paths {
    every b in paths {
      a == b
        or a.via != b.via
        or (a.source.slot != b.source.slot and a.monitor.slot != b.monitor.slot)
    }
  }
}

spec fn leads_to(paths: [Path], monitor: Jack) -> Bool {
  any path in paths { path.monitor == monitor }
}

// The network is `routed`, less the feeds of these paths' monitors.
spec fn is_without(network: Network, routed: Network, lifted: [Path]) -> Bool {
  network.has_same_cards(routed) and every monitor: Jack {
    network.path_to(monitor)
      == if leads_to(lifted, monitor) { none } else { routed.path_to(monitor) }
  }
}

proof fn routed_path_is_free(network: Network, routed: Network, lifted: [Path], path: Path) {
  require is_without(network, routed, lifted), lifted.has(path)
  claim if routed.path_to(path.monitor) is some(feed) {
    feed.monitor == path.monitor and network.can_use(feed) and network.is_free(feed)
  }

  if routed.path_to(path.monitor) is some(feed) {
    prove every side: Side { network.on_link(side, feed.edge(side), feed.via) is none } by {
      if network.on_link(side, feed.edge(side), feed.via) is some(rival) {
        routing.feed_is_linked(routed, rival.monitor)
      }
    }
  }
}

// A link of the path has a feed whose monitor isn't one of the group's.
spec fn is_taken(path: Path, network: Network, group: [Path]) -> Bool {
  any side: Side {
    network.on_link(side, path.edge(side), path.via) is some(rival)
      and not leads_to(group, rival.monitor)
  }
}

spec fn is_blocked(group: [Path], network: Network) -> Bool {
  any path in group { is_taken(path, network, group) }
}

spec fn none_could_return(lost: [Path], network: Network) -> Bool {
  opaque
  every group: List<Path> {
    if group.size > 0 and (every path in group { lost.has(path) }) { is_blocked(group, network) }
  }
}

// Any group of the feeds that strayed is blocked, unless all of them are still lifted out.
spec fn only_blocked_settle(network: Network, strayed: [Path], lifted: [Path]) -> Bool {
  opaque
  every group: List<Path> {
    if (every path in group { strayed.has(path) }) {
      (every path in group { lifted.has(path) }) or is_blocked(group, network)
    }
  }
}

spec fn keeps_paths(network: Network, before: Network) -> Bool {
  every monitor: Jack {
    before.path_to(monitor) is none or network.path_to(monitor) == before.path_to(monitor)
  }
}

proof fn stays_blocked(before: Network, network: Network) {
  require keeps_paths(network, before)
  claim every group: List<Path> {
    if is_blocked(group, before) { is_blocked(group, network) }
  }
}

// The first of a group to settle was blocked by a feed outside it, as the others were lifted out.
proof fn one_more_settles(
  before: Network,
  network: Network,
  routed: Network,
  strayed: [Path],
  waiting: [Path],
  lifted: [Path],
  blocked: Path,
) {
  require is_without(before, routed, waiting), only_blocked_settle(before, strayed, waiting)
  require keeps_paths(network, before), not before.is_free(blocked)
  require every path in waiting { path == blocked or lifted.has(path) }
  claim only_blocked_settle(network, strayed, lifted)

  routing.link_has_feed(before, :ingress, blocked.source.slot, blocked.via)
  routing.link_has_feed(before, :egress, blocked.monitor.slot, blocked.via)
  prove every group: List<Path> {
    if group.has(blocked) and (every path in group { waiting.has(path) }) {
      is_blocked(group, before)
    }
  } by {
    prove is_taken(blocked, before, group)
  }

  stays_blocked(before, network)
}

proof fn settled_cannot_return(
  before: Network,
  network: Network,
  strayed: [Path],
  returning: [Path],
  lost: [Path],
) {
  require only_blocked_settle(before, strayed, returning), keeps_paths(network, before)
  require every path in lost { strayed.has(path) and not returning.has(path) }
  claim none_could_return(lost, network)

  stays_blocked(before, network)
}

// Two live feeds that shared a link would have the same source, which can't be wanted twice.
proof fn live_path_is_free(network: Network, live: Image, wanted: [Int?], number: Int, path: Path) {
  require wanted.size == live.shape.ports(), requests.is_valid(wanted), 0 <= number < wanted.size
  require live.path_to(number) == path, live.source_on(number) == wanted[number]
  require network.path_to(path.monitor) is none
  require every monitor: Jack {
    network.path_to(monitor) is none or network.path_to(monitor) == kept_path(live, wanted, monitor)
  }

  claim network.is_free(path)

  prove every side: Side { network.on_link(side, path.edge(side), path.via) is none } by {
    routing.link_has_feed(network, side, path.edge(side), path.via)
    if network.on_link(side, path.edge(side), path.via) is some(rival) {
      prove kept_path(live, wanted, rival.monitor) == rival

      // So both monitors would want that one source.
      image.same_link_same_source(live, number, rival.monitor.number(live.shape), side)
    }
  }
}

spec fn has_cards(network: Network, working: [Card]) -> Bool {
  every card: Card { network.is_working(card) == working.has(card) }
}

spec fn has_feed(network: Network, shape: Shape, number: Int) -> Bool {
  0 <= number < shape.ports() and network.path_to(jack(shape, number)) is not none
}

// Each of the network's feeds is wanted.
spec fn serves(network: Network, shape: Shape, wanted: [Int?]) -> Bool {
  wanted.size == shape.ports()
    and requests.is_valid(wanted)
    and has_only_wanted(network, shape, wanted)
}

spec fn has_only_wanted(network: Network, shape: Shape, wanted: [Int?]) -> Bool {
  opaque
  every monitor: Jack {
    if network.path_to(monitor) is some(path) {
      monitor.is_in(shape)
        and path.source.is_in(shape)
        and wanted.get(monitor.number(shape)) == some(some(path.source.number(shape)))
    }
  }
}

// Every monitor that had a feed still has one.
spec fn extends(network: Network, before: Network) -> Bool {
  network.has_same_cards(before) and every monitor: Jack {
    before.path_to(monitor) is none or network.path_to(monitor) is not none
  }
}

// `other` shows what's wanted on a monitor, through the network's working cards.
spec fn delivers(other: Image, network: Network, wanted: [Int?], number: Int) -> Bool {
  0 <= number < other.shape.ports()
    and other.path_to(number) is some(path)
    and wanted.get(number) == some(other.source_on(number))
    and network.can_use(path)
}

spec fn delivers_all(other: Image, network: Network, wanted: [Int?]) -> Bool {
  every number in 0..other.shape.ports() {
    if has_feed(network, other.shape, number) { delivers(other, network, wanted, number) }
  }
}

// No registers could deliver this monitor's feed as well as all of the network's.
spec fn is_shut_out(network: Network, shape: Shape, wanted: [Int?], number: Int) -> Bool {
  opaque
  every other: Image {
    not (other.shape == shape
      and delivers_all(other, network, wanted)
      and delivers(other, network, wanted, number))
  }
}

// More feeds never make room.
proof fn stays_shut_out(before: Network, network: Network, shape: Shape, wanted: [Int?]) {
  require extends(network, before)
  claim every number: Int {
    if is_shut_out(before, shape, wanted, number) { is_shut_out(network, shape, wanted, number) }
  }

  prove every other: Image {
    if delivers_all(other, network, wanted) { delivers_all(other, before, wanted) }
  }
}

// A pass in order of monitor, which began with the network `start`, has dealt with this one. If
// its feed has no path, those of `start` and of the lower numbers are enough to shut it out.
spec fn had_its_turn(
  start: Network,
  network: Network,
  shape: Shape,
  wanted: [Int?],
  number: Int,
) -> Bool {
  opaque
  has_feed(network, shape, number) or every other: Image {
    not (other.shape == shape
      and delivers(other, network, wanted, number)
      and delivers_earlier(other, start, network, wanted, number))
  }
}

spec fn delivers_earlier(
  other: Image,
  start: Network,
  network: Network,
  wanted: [Int?],
  number: Int,
) -> Bool {
  every rival in 0..other.shape.ports() {
    if has_feed(network, other.shape, rival)
        and (rival < number or has_feed(start, other.shape, rival)) {
      delivers(other, network, wanted, rival)
    }
  }
}

proof fn one_more_turn(
  start: Network,
  before: Network,
  network: Network,
  shape: Shape,
  wanted: [Int?],
  monitor: Int,
) {
  require extends(network, before), wanted.size == shape.ports(), 0 <= monitor < wanted.size
  require wanted[monitor] is none
    or has_feed(network, shape, monitor)
    or is_shut_out(network, shape, wanted, monitor)
  require every number in 0..wanted.size {
    if has_feed(network, shape, number) { number <= monitor or has_feed(start, shape, number) }
  }

  claim had_its_turn(start, network, shape, wanted, monitor)
  claim every number: Int {
    if had_its_turn(start, before, shape, wanted, number) {
      had_its_turn(start, network, shape, wanted, number)
    }
  }

  prove every other: Image {
    every number: Int {
      if delivers_earlier(other, start, network, wanted, number) {
        delivers_earlier(other, start, before, wanted, number)
      }
    }
  }
}

// No registers could deliver this monitor's feed along with the network's that come before it.
spec fn is_outranked(
  network: Network,
  live: Image,
  wanted: [Int?],
  required: [Cut],
  vital: [Bool],
  number: Int,
) -> Bool {
  opaque
  every other: Image {
    not (other.shape == live.shape
      and delivers(other, network, wanted, number)
      and delivers_ahead(other, network, live, wanted, required, vital, number))
  }
}

spec fn delivers_ahead(
  other: Image,
  network: Network,
  live: Image,
  wanted: [Int?],
  required: [Cut],
  vital: [Bool],
  number: Int,
) -> Bool {
  every rival in 0..wanted.size {
    if has_feed(network, live.shape, rival)
        and (is_needed(live, wanted, required, rival) or outranks(vital, rival, number)) {
      delivers(other, network, wanted, rival)
    }
  }
}

// A dark feed lost its turn in the first pass if it's vital, and in the second if it isn't.
proof fn turns_follow_rank(
  with_required: Network,
  with_vital: Network,
  network: Network,
  live: Image,
  wanted: [Int?],
  required: [Cut],
  vital: [Bool],
) {
  require wanted.size == live.shape.ports(), vital.size == wanted.size, extends(network, with_vital)
  require every number in 0..wanted.size {
    if has_feed(with_required, live.shape, number) { is_needed(live, wanted, required, number) }
  }

  require every number in 0..wanted.size {
    if vital[number] {
      had_its_turn(with_required, with_vital, live.shape, wanted, number)
    } else {
      has_feed(with_vital, live.shape, number) == has_feed(with_required, live.shape, number)
    }
  }

  require every number in 0..wanted.size {
    had_its_turn(with_vital, network, live.shape, wanted, number)
  }

  claim every number in 0..wanted.size {
    has_feed(network, live.shape, number)
      or is_outranked(network, live, wanted, required, vital, number)
  }

  prove every other: Image {
    every number in 0..wanted.size {
      if other.shape == live.shape
          and delivers_ahead(other, network, live, wanted, required, vital, number) {
        if vital[number] {
          delivers_earlier(other, with_required, with_vital, wanted, number)
        } else {
          delivers_earlier(other, with_vital, network, wanted, number)
        }
      }
    }
  }
}

proof fn shut_out_is_unroutable(
  network: Network,
  live: Image,
  working: [Card],
  wanted: [Int?],
  required: [Cut],
  monitor: Int,
) {
  require wanted.size == live.shape.ports(), has_cards(network, working)
  require is_shut_out(network, live.shape, wanted, monitor),
    is_needed(live, wanted, required, monitor)
  require every number in 0..wanted.size {
    if has_feed(network, live.shape, number) { is_needed(live, wanted, required, number) }
  }

  claim not is_routable(live, working, wanted, required)
}

// This is why `Network.route` may give up as soon as one of a feed's edge cards has no room.
proof fn full_card_shuts_out(
  network: Network,
  shape: Shape,
  wanted: [Int?],
  number: Int,
  source: Int,
) {
  require serves(network, shape, wanted),
    0 <= number < wanted.size,
    wanted[number] == source,
    0 <= source < wanted.size
  claim has_feed(network, shape, number)
    or (network.has_free_link(:ingress, jack(shape, source).slot)
      and network.has_free_link(:egress, jack(shape, number).slot))
    or is_shut_out(network, shape, wanted, number)

  prove every other: Image {
    if other.shape == shape
        and delivers_all(other, network, wanted)
        and delivers(other, network, wanted, number)
        and not has_feed(network, shape, number) {
      network.has_free_link(:ingress, jack(shape, source).slot)
        and network.has_free_link(:egress, jack(shape, number).slot)
    }
  } by {
    if other.path_to(number) is some(path) {
      one_more_needs_room(network, other, wanted, number, path, :ingress)
      one_more_needs_room(network, other, wanted, number, path, :egress)
    }
  }
}

// The monitor whose feed is on a link in the network, or -1 if the link is free.
spec fn holder(network: Network, shape: Shape, side: Side, slot: Pin, via: Int) -> Int {
  if not 0 <= via < 64 { return -1 }
  feed = network.on_link(side, slot, Pin(via)) else return -1
  feed.monitor.number(shape)
}

spec fn middle_of(other: Image, number: Int) -> Int {
  if not 0 <= number < other.shape.ports() { return -1 }
  path = other.path_to(number) else return -1
  path.via
}

// Say that an edge card has a feed on every working link. `other` gives each of those feeds a
// different one of the same links, which leaves none for one more.
proof fn one_more_needs_room(
  network: Network,
  other: Image,
  wanted: [Int?],
  number: Int,
  path: Path,
  side: Side,
) {
  require serves(network, other.shape, wanted), delivers_all(other, network, wanted)
  require delivers(other, network, wanted, number), other.path_to(number) == path
  require not has_feed(network, other.shape, number)
  claim network.has_free_link(side, path.edge(side))

  (shape, slot) = (other.shape, path.edge(side))
  if not network.has_free_link(side, slot) {
    middles = range_list(0, 64).filter(via => is_middle(network, via))
    prove every via: Int { middles.has(via) == is_middle(network, via) }
    prove middles.all_distinct(via => via)
    prove every via in middles {
      crosses(other, network, wanted, holder(network, shape, side, slot, via), side, slot)
        and holder(network, shape, side, slot, via) != number
    } by {
      holder_crosses(network, other, wanted, side, slot, Pin(via))
    }

    prove every a in middles {
      every b in middles {
        a == b
          or middle_of(other, holder(network, shape, side, slot, a))
            != middle_of(other, holder(network, shape, side, slot, b))
      }
    } by {
      holder_crosses(network, other, wanted, side, slot, Pin(a))
      holder_crosses(network, other, wanted, side, slot, Pin(b))
    }

    prove every via in middles {
      middle_of(other, holder(network, shape, side, slot, via)) != path.via
    }

    pigeonhole(middles, via => middle_of(other, holder(network, shape, side, slot, via)), middles)
    prove middles.has(Int(path.via))
  }
}

spec fn is_middle(network: Network, via: Int) -> Bool {
  0 <= via < 64 and network.is_working(Card { stage: :middle, slot: Pin(via) })
}

// `other` delivers a monitor's feed through this edge card.
spec fn crosses(
  other: Image,
  network: Network,
  wanted: [Int?],
  number: Int,
  side: Side,
  slot: Pin,
) -> Bool {
  delivers(other, network, wanted, number)
    and other.path_to(number) is some(path)
    and path.edge(side) == slot
}

proof fn holder_crosses(
  network: Network,
  other: Image,
  wanted: [Int?],
  side: Side,
  slot: Pin,
  via: Pin,
) {
  require serves(network, other.shape, wanted), delivers_all(other, network, wanted)
  require network.on_link(side, slot, via) is not none

  spec number = holder(network, other.shape, side, slot, via)
  claim crosses(other, network, wanted, number, side, slot)
  claim network.path_to(jack(other.shape, number))?.via == via

  routing.link_has_feed(network, side, slot, via)
  if network.on_link(side, slot, via) is some(feed) {
    image.jack_has_number(other.shape, feed.monitor)
  }
}

// The registers make the monitor's path in the network, or make it black if it has none.
spec fn is_set(target: Image, network: Network, monitor: Jack) -> Bool {
  if network.path_to(monitor) is some(path) {
    target.has_path(path)
  } else {
    target.at(monitor.register()) == off
  }
}

// No output of a card that's out of service has been turned on.
spec fn spares_failed_cards(before: Image, target: Image, network: Network) -> Bool {
  every register: Register {
    network.is_working(register.card)
      or target.at(register) == off
      or target.at(register) == before.at(register)
  }
}

// The output is linked to a failed card, from which a picture could reach a rogue egress card.
spec fn leads_astray(
  network: Network,
  dead_egress: [Card],
  shape: Shape,
  register: Register,
) -> Bool {
  shape.has(register.card)
    and register.output < shape.outputs(register.card.stage)
    and match register.card.stage {
      :ingress => not network.is_working(Card { stage: :middle, slot: register.output })
        and has_rogue_egress(network, dead_egress, shape)
      :middle => is_rogue(network, dead_egress, register.output)
      :egress => false
    }
}

spec fn has_rogue_egress(network: Network, dead_egress: [Card], shape: Shape) -> Bool {
  any slot: Pin {
    slot < shape.edge_cards and is_rogue(network, dead_egress, slot)
  }
}

spec fn shows(target: Image, network: Network) -> Bool {
  every number in 0..target.shape.ports() {
    target.path_to(number) == network.path_to(jack(target.shape, number))
  }
}

// No planned path touches a failed card, so cutting those off leaves it whole.
proof fn survives_cut_off(
  before: Image,
  target: Image,
  network: Network,
  dead_egress: [Card],
  monitor: Jack,
) {
  require every register: Register {
    target.at(register)
      == if leads_astray(network, dead_egress, before.shape, register) {
        off
      } else {
        before.at(register)
      }
  }

  claim if is_set(before, network, monitor) { is_set(target, network, monitor) }

  prove not leads_astray(network, dead_egress, before.shape, monitor.register())
}

spec fn are_loose(
  loose: RegisterSet,
  network: Network,
  shape: Shape,
  working: [Card],
  dead_egress: [Card],
) -> Bool {
  every register: Register {
    loose.has(register)
      == (dead_egress.size > 0
        and working.has(register.card)
        and register.output < shape.outputs(register.card.stage)
        and is_loose(network, dead_egress, has_rogue_egress(network, dead_egress, shape), register))
  }
}

// The registers make the network's paths, and keep every other picture from a card that has power.
spec fn carries_out(target: Image, network: Network, live: Image, dead_egress: [Card]) -> Bool {
  target.shape == live.shape
    and spares_failed_cards(live, target, network)
    and shows(target, network)
    and (every register: Register {
      if leads_astray(network, dead_egress, live.shape, register) { target.at(register) == off }
    })
    and every monitor: Jack {
      if monitor.is_in(live.shape) { is_set(target, network, monitor) }
    }
}

// No planned path uses a loose register, and none has to be off.
proof fn loose_changes_nothing(
  network: Network,
  live: Image,
  target: Image,
  loaded: Image,
  working: [Card],
  dead_egress: [Card],
  loose: RegisterSet,
) {
  require carries_out(target, network, live, dead_egress), loaded.matches_except(target, loose)
  require has_cards(network, working), are_loose(loose, network, live.shape, working, dead_egress)
  claim carries_out(loaded, network, live, dead_egress)

  prove every monitor: Jack {
    if monitor.is_in(live.shape) { is_set(loaded, network, monitor) }
  } by {
    prove not loose.has(monitor.register())
  }
}

proof fn dead_egress_is_spared(
  network: Network,
  target: Image,
  working: [Card],
  dead_egress: [Card],
  wanted: [Int?],
  loose: RegisterSet,
) {
  require serves(network, target.shape, wanted), shows(target, network), has_cards(network, working)
  require are_loose(loose, network, target.shape, working, dead_egress)
  claim spares_dead_egress(loose, target, working, dead_egress)

  prove every register: Register {
    if register.card.stage == :ingress
        and network.on_link(:ingress, register.card.slot, register.output) is not none {
      target.is_watched(register)
    }
  } by {
    routing.link_has_feed(network, :ingress, register.card.slot, register.output)
    if network.on_link(:ingress, register.card.slot, register.output) is some(path) {
      image.jack_has_number(target.shape, path.monitor)
    }
  }

  prove every slot: Pin {
    every via: Pin {
      network.on_link(:egress, slot, via) is none or working.has(Card { stage: :egress, slot })
    }
  }
}

proof fn live_is_on_working_cards(live: Image, network: Network, working: [Card]) {
  require live.uses_only(working), has_cards(network, working)
  claim is_live_on(live, network)

  prove every number in 0..live.shape.ports() {
    if live.path_to(number) is some(path) { network.can_use(path) }
  } by {
    image.picture_has_path(live, number)
  }
}

// At first the network has only feeds that any plan would have to keep.
proof fn kept_feeds_are_needed(network: Network, live: Image, wanted: [Int?], required: [Cut]) {
  require wanted.size == live.shape.ports(), requests.is_valid(wanted)
  require every monitor: Jack { network.path_to(monitor) == kept_path(live, wanted, monitor) }
  claim serves(network, live.shape, wanted)
  claim every number in 0..wanted.size {
    if has_feed(network, live.shape, number) { is_needed(live, wanted, required, number) }
  }
}

// Each feed that's live and still wanted is in the network, though it may have moved.
spec fn has_kept_feeds(network: Network, live: Image, wanted: [Int?]) -> Bool {
  every monitor: Jack {
    if kept_path(live, wanted, monitor) is some(path) {
      network.can_use(path) and network.path_to(monitor)?.source == path.source
    }
  }
}

proof fn kept_feeds_remain(start: Network, network: Network, live: Image, wanted: [Int?]) {
  require every monitor: Jack { start.path_to(monitor) == kept_path(live, wanted, monitor) }
  require serves(start, live.shape, wanted),
    serves(network, live.shape, wanted),
    extends(network, start)
  claim has_kept_feeds(network, live, wanted)
}

proof fn paths_fit(network: Network, shape: Shape, working: [Card], wanted: [Int?]) {
  require serves(network, shape, wanted),
    has_cards(network, working),
    every card in working { shape.has(card) }
  claim every monitor: Jack {
    if network.path_to(monitor) is some(path) {
      monitor.is_in(shape) and path.source.is_in(shape) and path.via < shape.middle_cards
    }
  }
}

proof fn shows_what_is_wanted(network: Network, target: Image, wanted: [Int?]) {
  require serves(network, target.shape, wanted), shows(target, network)
  claim every number in 0..wanted.size {
    target.source_on(number)
      == if has_feed(network, target.shape, number) { wanted[number] } else { none }
  }
}

proof fn target_is_faithful(
  network: Network,
  live: Image,
  target: Image,
  wanted: [Int?],
  required: [Cut],
) {
  require target.shape == live.shape, serves(network, live.shape, wanted), shows(target, network)
  require requests.includes(wanted, required), has_kept_feeds(network, live, wanted)
  require every cut in required {
    cut.source is none or has_feed(network, live.shape, cut.monitor)
  }

  claim is_faithful(live, target, wanted, required)
}

// A picture that isn't planned would have to come from a rogue egress card, so through a failed
// middle card, and so from a failed ingress card.
proof fn target_is_sealed(
  network: Network,
  live: Image,
  target: Image,
  working: [Card],
  dead_egress: [Card],
) {
  require has_cards(network, working), live.uses_only(working)
  require carries_out(target, network, live, dead_egress)
  claim target.uses_only(working) and is_sealed(target, working, dead_egress)

  prove every actual: Image {
    every number in 0..target.shape.ports() {
      if actual.matches(target, working) and actual.is_off_on(dead_egress) {
        actual.path_to(number) == target.path_to(number)
          or (target.path_to(number) is none and actual.bypasses(working, number))
      }
    }
  } by {
    monitor = jack(target.shape, number)
    prove is_set(target, network, monitor)
    if network.path_to(monitor) is some(path) {
      // A planned path is all on working cards.
      prove actual.has_path(path)
    } else if actual.path_to(number) is some(path) {
      [first, second, third] = path.settings()

      // Any other is traced back from its egress card.
      prove not working.has(third.0.card)
      prove not working.has(second.0.card)

      // So it bypasses every working card.
      prove not working.has(first.0.card)
    }
  }
}

// A planned source is on a working card, so any picture of it is a planned one.
proof fn target_never_doubles(
  network: Network,
  target: Image,
  working: [Card],
  dead_egress: [Card],
  wanted: [Int?],
) {
  require serves(network, target.shape, wanted),
    shows(target, network),
    has_cards(network, working),
    is_sealed(target, working, dead_egress)
  claim never_doubles(target, working, dead_egress)

  shows_what_is_wanted(network, target, wanted)
  prove every actual: Image {
    every a in 0..target.shape.ports() {
      every b in 0..target.shape.ports() {
        if actual.matches(target, working)
            and actual.is_off_on(dead_egress)
            and actual.source_on(a) == actual.source_on(b) {
          a == b or actual.source_on(a) is none or actual.bypasses(working, a)
        }
      }
    }
  } by {
    if actual.path_to(a) is some(one)
        and actual.path_to(b) is some(other)
        and not actual.bypasses(working, a) {
      image.jack_has_number(target.shape, one.source)
      image.jack_has_number(target.shape, other.source)
      routing.feed_is_linked(network, jack(target.shape, a))
    }
  }
}

proof fn dark_is_listed(
  network: Network,
  target: Image,
  working: [Card],
  wanted: [Int?],
  dark: [Int],
) {
  require serves(network, target.shape, wanted),
    shows(target, network),
    has_cards(network, working),
    is_ascending(dark)
  require every number in dark {
    0 <= number < wanted.size and is_shut_out(network, target.shape, wanted, number)
  }

  require every number in 0..wanted.size {
    dark.has(number) == (wanted[number] is not none and not has_feed(network, target.shape, number))
  }

  claim lists_dark(dark, target, working, wanted)

  prove every monitor in dark {
    not is_routable(target, working, wanted, [Cut { monitor, source: wanted[monitor] }])
  } by {
    shut_out_is_unroutable(
      network,
      target,
      working,
      wanted,
      [Cut { monitor, source: wanted[monitor] }],
      monitor,
    )
  }
}

// `settled` has the feeds of `routed`, though some may be on other paths.
proof fn order_is_kept(
  routed: Network,
  settled: Network,
  live: Image,
  target: Image,
  working: [Card],
  wanted: [Int?],
  required: [Cut],
  vital: [Bool],
) {
  require target.shape == live.shape, serves(settled, live.shape, wanted), shows(target, settled)
  require extends(settled, routed), has_cards(settled, working), vital.size == wanted.size
  require every number in 0..wanted.size {
    has_feed(routed, live.shape, number)
      or is_outranked(routed, live, wanted, required, vital, number)
  }

  claim serves_in_order(live, target, working, wanted, required, vital)

  shows_what_is_wanted(settled, target, wanted)
  prove every other: Image {
    every dark in 0..wanted.size {
      if would_show(other, dark, live, target, working, wanted, required, vital) {
        delivers(other, routed, wanted, dark)
          and delivers_ahead(other, routed, live, wanted, required, vital, dark)
      }
    }
  }
}

proof fn moved_is_listed(
  network: Network,
  live: Image,
  target: Image,
  wanted: [Int?],
  kept: [Path],
  lost: [Path],
  moved: [Int],
) {
  require target.shape == live.shape, serves(network, live.shape, wanted), shows(target, network)
  require every path in kept { kept_path(live, wanted, path.monitor) == path }
  require every monitor: Jack {
    if kept_path(live, wanted, monitor) is some(path) { kept.has(path) }
  }

  require every path in lost { kept.has(path) }
  require none_could_return(lost, network), fits_in_a_list(lost)
  require every path in kept { lost.has(path) == (network.path_to(path.monitor) != path) }
  require is_in_order(lost, live.shape), moved.size == lost.size
  require every at in 0..lost.size { moved[at] == lost[at].monitor.number(live.shape) }
  claim lists_moved(moved, live, target, wanted)

  prove every at in 0..lost.size {
    0 <= moved[at] < wanted.size
      and live.path_to(moved[at]) == lost[at]
      and live.source_on(moved[at]) == wanted[moved[at]]
      and target.path_to(moved[at]) != lost[at]
  }

  prove every group: List<Int> {
    if group.size > 0 and (every monitor in group { moved.has(monitor) }) {
      is_pushed_out(group, live, target)
    }
  } by {
    group_is_pushed_out(network, live, target, wanted, lost, moved, group)
  }

  prove every number in 0..wanted.size {
    if live.source_on(number) == wanted[number] and target.path_to(number) != live.path_to(number) {
      moved.has(number)
    }
  } by {
    if live.path_to(number) is some(path) {
      prove lost.has(path) and path.monitor.number(live.shape) == number
    }
  }
}

// A lemma's slices can be any size, but a claim about every List only covers those that code can
// hold.
spec fn fits_in_a_list(paths: [Path]) -> Bool { paths.size <= 1 << 48 }

proof fn group_is_pushed_out(
  network: Network,
  live: Image,
  target: Image,
  wanted: [Int?],
  lost: [Path],
  moved: [Int],
  group: [Int],
) {
  require target.shape == live.shape, serves(network, live.shape, wanted), shows(target, network)
  require every path in lost { kept_path(live, wanted, path.monitor) == path }
  require none_could_return(lost, network), fits_in_a_list(lost), moved.size == lost.size
  require every at in 0..lost.size { moved[at] == lost[at].monitor.number(live.shape) }
  claim if group.size > 0 and (every monitor in group { moved.has(monitor) }) {
    is_pushed_out(group, live, target)
  }

  if group.size == 0 or not (every monitor in group { moved.has(monitor) }) { return }
  spec paths = lost.filter(path => group.has(path.monitor.number(live.shape)))
  prove any path in paths { path.monitor.number(live.shape) == group[0] }
  blocked_is_pushed_out(network, live, target, wanted, paths, group)
}

// `paths` are the live paths of the monitors in `group`.
proof fn blocked_is_pushed_out(
  network: Network,
  live: Image,
  target: Image,
  wanted: [Int?],
  paths: [Path],
  group: [Int],
) {
  require target.shape == live.shape, serves(network, live.shape, wanted), shows(target, network)
  require every path in paths {
    group.has(path.monitor.number(live.shape)) and kept_path(live, wanted, path.monitor) == path
  }

  require every number in group {
    any path in paths { path.monitor.number(live.shape) == number }
  }

  require is_blocked(paths, network)
  claim is_pushed_out(group, live, target)

  prove every path in paths {
    every side: Side {
      if network.on_link(side, path.edge(side), path.via) is some(rival)
          and not leads_to(paths, rival.monitor) {
        target.has_rival(path, group)
      }
    }
  } by {
    routing.link_has_feed(network, side, path.edge(side), path.via)
    if network.on_link(side, path.edge(side), path.via) is some(rival) {
      image.jack_has_number(live.shape, rival.monitor)
      image.only_one_jack(live.shape, rival.monitor.number(live.shape))
      prove not group.has(rival.monitor.number(live.shape))
    }
  }
}

// A feed that keeps its source has another path only if it has another middle card.
pub proof fn moved_changes_middle(
  moved: [Int],
  live: Image,
  target: Image,
  wanted: [Int?],
  required: [Cut],
) {
  require lists_moved(moved, live, target, wanted), is_faithful(live, target, wanted, required)
  claim every monitor in 0..wanted.size {
    if live.source_on(monitor) == wanted[monitor] {
      moved.has(monitor) == (target.path_to(monitor)?.via != live.path_to(monitor)?.via)
    }
  }
}

// A plan that was made with no marks and no rescues is good for any that it doesn't leave dark.
proof fn plain_will_do(
  plain: Plan,
  live: Image,
  working: [Card],
  dead_egress: [Card],
  wanted: [Int?],
  rescues: [Cut],
  changes: [Cut],
  unmarked: [Bool],
  vital: [Bool],
) {
  require wanted.size == live.shape.ports(), vital.size == wanted.size, unmarked.size == wanted.size
  require plain.is_good(live, working, dead_egress, wanted, changes, unmarked)
  require requests.includes(wanted, rescues), every mark in unmarked { not mark }
  require every monitor in plain.dark { vital.get(monitor) != true }
  require every cut in rescues { plain.target.source_on(cut.monitor) == cut.source }
  claim plain.is_good(live, working, dead_egress, wanted, rescues + changes, vital)

  prove lists_dark(plain.dark, plain.target, working, wanted)
  prove every loaded: Image {
    if loaded.matches_except(plain.target, plain.loose) {
      is_faithful(live, loaded, wanted, rescues + changes)
        and serves_in_order(live, loaded, working, wanted, rescues + changes, vital)
    }
  } by {
    ranks_agree(live, loaded, working, wanted, changes, rescues + changes, unmarked, vital)
  }
}

// If no vital feed is dark, the marks only add to the feeds that outrank a dark one.
proof fn ranks_agree(
  live: Image,
  target: Image,
  working: [Card],
  wanted: [Int?],
  changes: [Cut],
  required: [Cut],
  unmarked: [Bool],
  vital: [Bool],
) {
  require wanted.size == live.shape.ports(), target.shape == live.shape
  require vital.size == wanted.size,
    unmarked.size == wanted.size,
    every mark in unmarked { not mark }
  require serves_in_order(live, target, working, wanted, changes, unmarked)
  require every cut in changes { required.has(cut) }
  require every monitor in 0..wanted.size {
    target.source_on(monitor) == wanted[monitor] or not vital[monitor]
  }

  claim serves_in_order(live, target, working, wanted, required, vital)

  prove every other: Image {
    every dark in 0..wanted.size {
      if not vital[dark]
          and would_show(other, dark, live, target, working, wanted, required, vital) {
        would_show(other, dark, live, target, working, wanted, changes, unmarked)
      }
    }
  }
}

proof fn room_leaves_none_dark(dark: [Int], target: Image, working: [Card], wanted: [Int?]) {
  require lists_dark(dark, target, working, wanted)
  claim if has_room_for_all(target.shape, working, wanted) { dark.size == 0 }
}
