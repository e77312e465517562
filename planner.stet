// Works out what the registers should hold after a batch, without touching the hardware.
//
// Each plan starts from the live registers, and not from a table of routes that could drift from
// them. `route_in_order` is the algorithm, and its steps follow it.
//
// Three lists of cuts come up here. A batch's `changes` are its cuts, less those that only repeat
// what's wanted. Its `rescues` are the live feeds that it has to move off retired cards. The
// `required` feeds are those that must get a path, or else the batch is refused.

part specs/planner, proofs/planner

import ./chassis { Card, Pin, Register, Shape, Stage, off }
import ./image { Image, Jack, Path, Side, jack }
import ./network as routing { Network }
import ./problem { Problem }
import ./register_set { RegisterSet }
import ./requests { Cut }

pub data Plan {
  target: Image,
  loose: RegisterSet,  // the registers that may hold anything, in place of their target
  moved: List<Int>,    // the monitors whose live feed changes middle card to make room
  dark: List<Int>,     // the monitors whose feed is wanted, but has no path
}

// Feeds that are live and still wanted keep a path, and the `rescues` get a new one. Then each of
// the `changes` gets one, or the batch is refused. The links that are left go to feeds that a
// failed card has broken, and first to those of the `vital` monitors. `dead_egress` has the egress
// cards that have no power.
pub fn plan(
  live: Image,
  working: [Card],
  dead_egress: [Card],
  wanted: [Int?],
  rescues: [Cut],
  changes: [Cut],
  vital: [Bool],
) -> Plan fails Problem {
  require wanted.size == live.shape.ports() and vital.size == wanted.size
  proved require requests.is_valid(wanted) and live.uses_only(working)
  proved require requests.includes(wanted, rescues) and requests.includes(wanted, changes)

  claim never panics
  claim terminates
  claim if succeeds {
    result.is_good(live, working, dead_egress, wanted, rescues + changes, vital)
  }

  claim if fails {
    fails :no_path(_) and not is_routable(live, working, wanted, rescues + changes)
  }

  // Only a required feed can refuse a batch. A heal has none, so `plan_heal` can't fail.
  claim succeeds or rescues.size + changes.size > 0

  // While there's room for every feed, a mark changes nothing.
  claim if has_room_for_all(live.shape, working, wanted) {
    succeeds and identical(some(result), plain_plan(live, working, dead_egress, wanted, changes))
  }

  // A feed that's routed sooner may get another middle card, and meet a stuck register there. So no
  // feed goes ahead of its number unless a vital one or a rescue would otherwise be dark.
  if plain_plan(live, working, dead_egress, wanted, changes) is some(plain)
      and not plain.dark.any(monitor => vital[monitor])
      and rescues.all(cut => plain.target.source_on(cut.monitor) == cut.source) {
    proof plain_will_do(
      plain,
      live,
      working,
      dead_egress,
      wanted,
      rescues,
      changes,
      List.filled(wanted.size, false),
      vital,
    )
    return plain
  }

  route_in_order(live, working, dead_egress, wanted, rescues + changes, vital)
}

// The plan for an empty batch.
pub fn plan_heal(
  live: Image,
  working: [Card],
  dead_egress: [Card],
  wanted: [Int?],
  vital: [Bool],
) -> Plan {
  require wanted.size == live.shape.ports() and vital.size == wanted.size
  proved require requests.is_valid(wanted) and live.uses_only(working)
  claim never panics
  claim terminates
  claim result.target.shape == live.shape

  plan(live, working, dead_egress, wanted, [], [], vital) catch _ {
    panic("a heal has no cut to refuse")
  }
}

// The feeds that a batch has to move off retired cards, as cuts. They're on `air`, the batch leaves
// them as they are, and a heal would keep them. A batch that changes nothing is a heal, so has
// none.
pub fn rescues_for(
  air: Image,
  working: [Card],
  dead_egress: [Card],
  was_wanted: [Int?],
  wanted: [Int?],
  vital: [Bool],
) -> List<Cut> {
  require was_wanted.size == air.shape.ports()
    and wanted.size == was_wanted.size
    and vital.size == wanted.size
  proved require requests.is_valid(was_wanted) and air.only(working).uses_only(working)

  claim never panics
  claim terminates
  claim requests.includes(wanted, result)
  claim every monitor in 0..wanted.size {
    requests.mentions(result, monitor)
      == (wanted != was_wanted
        and air.only(working).source_on(monitor) != wanted[monitor]
        and air.source_on(monitor) == wanted[monitor]
        and plan_heal(air.only(working), working, dead_egress, was_wanted, vital).target
            .source_on(monitor)
          == wanted[monitor])
  }

  live = air.only(working)
  var rescues = List<Cut>()
  if air == live or wanted == was_wanted { return rescues }
  heal = plan_heal(live, working, dead_egress, was_wanted, vital).target
  for monitor, source in wanted {
    invariant every other in 0..wanted.size {
      requests.mentions(rescues, other)
        == (other < monitor
          and live.source_on(other) != wanted[other]
          and air.source_on(other) == wanted[other]
          and heal.source_on(other) == wanted[other])
    }

    if live.source_on(monitor) != source
        and air.source_on(monitor) == source
        and heal.source_on(monitor) == source {
      rescues.push(Cut { monitor, source })
    }
  }

  rescues
}

// The plan that takes no account of rescues or marks, unless even that has no path for a change.
fn plain_plan(
  live: Image,
  working: [Card],
  dead_egress: [Card],
  wanted: [Int?],
  changes: [Cut],
) -> Plan? {
  require wanted.size == live.shape.ports()
  proved require requests.is_valid(wanted) and requests.includes(wanted, changes)
  proved require live.uses_only(working)

  claim never panics
  claim terminates
  claim if result is some(plain) {
    plain.is_good(live, working, dead_egress, wanted, changes, List.filled(wanted.size, false))
  }

  claim if has_room_for_all(live.shape, working, wanted) {
    result is some(plain)
      and plain.dark.is_empty()
      and every monitor in 0..wanted.size { plain.target.source_on(monitor) == wanted[monitor] }
  }

  unmarked = List.filled(wanted.size, false)
  plain = route_in_order(live, working, dead_egress, wanted, changes, unmarked) catch _ {
    return none
  }

  proof room_leaves_none_dark(plain.dark, plain.target, working, wanted)
  plain
}

// Makes a plan by giving each feed its path in order of rank. It then undoes the moves that turned
// out to be needless, and works out the registers.
fn route_in_order(
  live: Image,
  working: [Card],
  dead_egress: [Card],
  wanted: [Int?],
  required: [Cut],
  vital: [Bool],
) -> Plan fails Problem {
  require wanted.size == live.shape.ports() and vital.size == wanted.size
  proved require requests.is_valid(wanted) and requests.includes(wanted, required)
  proved require live.uses_only(working)

  claim never panics
  claim terminates
  claim if succeeds {
    result.is_good(live, working, dead_egress, wanted, required, vital)
  }

  claim if fails {
    fails :no_path(_) and not is_routable(live, working, wanted, required) and required.size > 0
  }

  var network = Network(live.shape.edge_cards, working)
  proof live_is_on_working_cards(live, network, working)
  kept = keep_live_feeds(edit network, live, wanted)
  spec start = network

  // Any plan has to keep these, so if a cut can't join them, no other plan could make it either.
  proof kept_feeds_are_needed(start, live, wanted, required)
  route_required(edit network, live, wanted, required, proof_only(working))
  spec with_required = network
  route_vital(edit network, live, wanted, vital)
  spec with_vital = network
  dark = route_the_rest(edit network, live, wanted)
  proof turns_follow_rank(with_required, with_vital, network, live, wanted, required, vital)
  proof kept_feeds_remain(start, network, live, wanted)

  (settled, lost) = put_back(network, kept)
  proof stays_shut_out(network, settled, live.shape, wanted)
  proof paths_fit(settled, live.shape, working, wanted)

  target = registers_for(live, settled, dead_egress)
  loose = loose_links(settled, live.shape, working, dead_egress)
  moved = lost.map(path => path.monitor.number(live.shape))

  // The registers show just the network's feeds, and each guarantee follows from that.
  prove every loaded: Image {
    if loaded.matches_except(target, loose) {
      keeps_guarantees(loaded, moved, dark, live, working, dead_egress, wanted, required, vital)
    }
  } by {
    loose_changes_nothing(settled, live, target, loaded, working, dead_egress, loose)
    target_is_faithful(settled, live, loaded, wanted, required)
    target_is_sealed(settled, live, loaded, working, dead_egress)
    target_never_doubles(settled, loaded, working, dead_egress, wanted)
    dark_is_listed(settled, loaded, working, wanted, dark)
    moved_is_listed(settled, live, loaded, wanted, kept, lost, moved)
    order_is_kept(network, settled, live, loaded, working, wanted, required, vital)
  }

  proof dead_egress_is_spared(settled, target, working, dead_egress, wanted, loose)
  Plan { target, loose, moved, dark }
}

// Adds the feeds that are live and still wanted, and returns their paths.
fn keep_live_feeds(edit network: Network, live: Image, wanted: [Int?]) -> List<Path> {
  require wanted.size == live.shape.ports()
  proved require requests.is_valid(wanted) and is_live_on(live, network)
  proved require every monitor: Jack { network.path_to(monitor) is none }
  claim never panics
  claim network.has_same_cards(old network)
  claim every monitor: Jack { network.path_to(monitor) == kept_path(live, wanted, monitor) }
  claim is_in_order(result, live.shape)
  claim every path in result { kept_path(live, wanted, path.monitor) == path }
  claim every monitor: Jack {
    if kept_path(live, wanted, monitor) is some(path) { result.has(path) }
  }

  var kept = List<Path>()
  for number, entry in wanted {
    invariant every monitor: Jack {
      network.path_to(monitor)
        == if monitor.number(live.shape) < number { kept_path(live, wanted, monitor) } else { none }
    }

    invariant every path in kept { network.path_to(path.monitor) == path }

    if live.path_to(number) is some(path) and entry == path.source.number(live.shape) {
      proof live_path_is_free(network, live, wanted, number, path)
      network.add(path)
      kept.push(path)
    }
  }

  kept
}

// Gives each required feed a path, in order, or fails at the first that has none.
fn route_required(
  edit network: Network,
  live: Image,
  wanted: [Int?],
  required: [Cut],
  working: ProofOnly<[Card]>,
) fails Problem {
  proved require serves(network, live.shape, wanted) and requests.includes(wanted, required)
  proved require has_cards(network, working)
  proved require every number in 0..wanted.size {
    if has_feed(network, live.shape, number) { is_needed(live, wanted, required, number) }
  }

  claim never panics
  claim serves(network, live.shape, wanted) and extends(network, old network)
  claim if succeeds {
    every cut in required {
      cut.source is none or has_feed(network, live.shape, cut.monitor)
    }
  }

  claim every number in 0..wanted.size {
    if has_feed(network, live.shape, number) { is_needed(live, wanted, required, number) }
  }

  claim if fails {
    fails :no_path(_) and not is_routable(live, working, wanted, required) and required.size > 0
  }

  for Cut { monitor, .. } in required {
    if not give_path(edit network, live, wanted, monitor) {
      proof shut_out_is_unroutable(network, live, working, wanted, required, monitor)
      fail :no_path(monitor)
    }
  }
}

// Routes each vital monitor's feed that there's room for, in order. More feeds never make room, so
// `route_the_rest` will list the others as dark.
fn route_vital(edit network: Network, live: Image, wanted: [Int?], vital: [Bool]) {
  proved require serves(network, live.shape, wanted) and vital.size == wanted.size
  claim never panics
  claim serves(network, live.shape, wanted) and extends(network, old network)
  claim every number in 0..wanted.size {
    if vital[number] {
      had_its_turn(old network, network, live.shape, wanted, number)
    } else {
      has_feed(network, live.shape, number) == has_feed(old network, live.shape, number)
    }
  }

  for monitor, is_vital in vital {
    invariant every number in 0..wanted.size {
      if vital[number] and number < monitor {
        had_its_turn(old network, network, live.shape, wanted, number)
      } else {
        has_feed(network, live.shape, number) == has_feed(old network, live.shape, number)
      }
    }

    if not is_vital { continue }
    spec before = network
    _ = give_path(edit network, live, wanted, monitor)
    proof one_more_turn(old network, before, network, live.shape, wanted, monitor)
  }
}

// Routes every other feed that there's room for, and returns the monitors that are left dark.
fn route_the_rest(edit network: Network, live: Image, wanted: [Int?]) -> List<Int> {
  proved require serves(network, live.shape, wanted)
  claim never panics
  claim serves(network, live.shape, wanted) and extends(network, old network)
  claim is_ascending(result)
  claim every number in result {
    0 <= number < wanted.size and is_shut_out(network, live.shape, wanted, number)
  }

  claim every number in 0..wanted.size {
    result.has(number) == (wanted[number] is not none and not has_feed(network, live.shape, number))
  }

  claim every number in 0..wanted.size {
    had_its_turn(old network, network, live.shape, wanted, number)
  }

  var dark = List<Int>()
  for monitor in 0..wanted.size {
    invariant serves(network, live.shape, wanted) and extends(network, old network)
    invariant dark.size <= monitor and is_ascending(dark)
    invariant every number in dark {
      0 <= number < monitor and is_shut_out(network, live.shape, wanted, number)
    }

    invariant every number in 0..wanted.size {
      if number < monitor {
        had_its_turn(old network, network, live.shape, wanted, number)
      } else {
        has_feed(network, live.shape, number) == has_feed(old network, live.shape, number)
      }
    }

    spec before = network
    if not give_path(edit network, live, wanted, monitor) { dark.push(monitor) }
    proof stays_shut_out(before, network, live.shape, wanted)
    proof one_more_turn(old network, before, network, live.shape, wanted, monitor)
  }

  dark
}

// Routes a monitor's feed, if it needs a path. Returns false if there's none.
fn give_path(edit network: Network, live: Image, wanted: [Int?], monitor: Int) -> Bool {
  proved require serves(network, live.shape, wanted) and 0 <= monitor < wanted.size
  claim never panics
  claim serves(network, live.shape, wanted) and extends(network, old network)
  claim result == (wanted[monitor] is none or has_feed(network, live.shape, monitor))
  claim result or is_shut_out(network, live.shape, wanted, monitor)
  claim every number in 0..wanted.size {
    if has_feed(network, live.shape, number) {
      has_feed(old network, live.shape, number)
        or (number == monitor and wanted[monitor] is not none)
    }
  }

  source = wanted[monitor] else return true
  end = jack(live.shape, monitor)
  proof full_card_shuts_out(network, live.shape, wanted, monitor, source)
  network.path_to(end) is not none or network.route(live, jack(live.shape, source), end)
}

// One cut's chain can undo the need for an earlier one's moves, or leave feeds on each other's
// paths. Returns a network that has every path given back that can be, and the ones that can't.
fn put_back(routed: Network, kept: [Path]) -> (Network, List<Path>) {
  proved require kept.all_distinct(path => path.monitor) and share_no_link(kept)
  proved require every path in kept {
    routed.can_use(path) and routed.path_to(path.monitor)?.source == path.source
  }

  claim never panics
  claim terminates
  claim result.0.has_same_cards(routed)
  claim every monitor: Jack {
    result.0.path_to(monitor)?.source == routed.path_to(monitor)?.source
  }

  claim every path in result.1 { kept.has(path) }
  claim every path in kept {
    result.1.has(path) == (result.0.path_to(path.monitor) != path)
  }

  claim none_could_return(result.1, result.0)
  claim every shape: Shape {
    if is_in_order(kept, shape) { is_in_order(result.1, shape) }
  }

  strayed = kept.filter(path => routed.path_to(path.monitor) != path)
  var network = lift_out(routed, strayed)
  returning = settle_blocked(edit network, routed, strayed)
  spec settled = network
  add_all(edit network, returning)
  lost = kept.filter(path => network.path_to(path.monitor) != path)
  proof settled_cannot_return(settled, network, strayed, returning, lost)
  (network, lost)
}

// Removes all the feeds that have left these paths, so that they can't block each other's return.
fn lift_out(routed: Network, strayed: [Path]) -> Network {
  proved require strayed.all_distinct(path => path.monitor)
  proved require every path in strayed { routed.path_to(path.monitor) is not none }
  claim never panics
  claim is_without(result, routed, strayed)

  var network = routed
  for done, path in strayed {
    invariant is_without(network, routed, strayed[..done])

    network.remove(routed.feed_of(path.monitor))
  }

  network
}

// A feed whose old path is taken has to go where it was routed, which may take another's. This adds
// those feeds, and returns the old paths of the rest.
fn settle_blocked(edit network: Network, routed: Network, strayed: [Path]) -> List<Path> {
  proved require is_without(network, routed, strayed) and strayed.all_distinct(path => path.monitor)
  proved require every path in strayed { routed.path_to(path.monitor) is not none }
  claim never panics
  claim terminates
  claim is_without(network, routed, result) and result.all_distinct(path => path.monitor)
  claim every path in result { strayed.has(path) and network.is_free(path) }
  claim only_blocked_settle(network, strayed, result)

  var lifted = copy strayed
  while lifted.find_where(path => not network.is_free(path)) is some(at) {
    decreases lifted.size
    invariant is_without(network, routed, lifted) and lifted.all_distinct(path => path.monitor)
    invariant every path in lifted { strayed.has(path) }

    // This is why no group of the feeds that settle could have gone back.
    invariant only_blocked_settle(network, strayed, lifted)

    spec before = network
    spec waiting = lifted
    blocked = lifted.remove(at)
    proof routed_path_is_free(network, routed, waiting, blocked)
    network.add(routed.feed_of(blocked.monitor))
    proof one_more_settles(before, network, routed, strayed, waiting, lifted, blocked)
  }

  lifted
}

fn add_all(edit network: Network, paths: [Path]) {
  proved require paths.all_distinct(path => path.monitor) and share_no_link(paths)
  proved require every path in paths {
    network.can_use(path) and network.is_free(path) and network.path_to(path.monitor) is none
  }

  claim never panics
  claim network.has_same_cards(old network)
  claim every path in paths { network.path_to(path.monitor) == path }
  claim every monitor: Jack {
    leads_to(paths, monitor) or network.path_to(monitor) == (old network).path_to(monitor)
  }

  for done, path in paths {
    invariant every at in done..paths.size {
      network.is_free(paths[at]) and network.path_to(paths[at].monitor) is none
    }

    network.add(path)
  }
}

// Changes the live registers so that they make the network's paths, and no other pictures.
fn registers_for(live: Image, network: Network, dead_egress: [Card]) -> Image {
  proved require every monitor: Jack {
    if network.path_to(monitor) is some(path) {
      monitor.is_in(live.shape)
        and path.source.is_in(live.shape)
        and path.via < live.shape.middle_cards
    }
  }

  claim never panics
  claim result.shape == live.shape and spares_failed_cards(live, result, network)
  claim shows(result, network)
  claim every register: Register {
    if leads_astray(network, dead_egress, live.shape, register) { result.at(register) == off }
  }

  claim every monitor: Jack {
    if monitor.is_in(live.shape) { is_set(result, network, monitor) }
  }

  var target = live
  set_paths(edit target, network)
  spec before = target
  cut_off_rogue_egress(edit target, network, dead_egress)
  prove every monitor: Jack {
    if monitor.is_in(live.shape) { is_set(target, network, monitor) }
  } by {
    survives_cut_off(before, target, network, dead_egress, monitor)
  }

  target
}

// A monitor with no feed is turned off, but the rest of its old path is left as it is. Nothing is
// watching it, so clearing it would waste two writes, and a later cut may be able to use it.
fn set_paths(edit target: Image, network: Network) {
  claim never panics
  claim target.shape == old target.shape and spares_failed_cards(old target, target, network)
  claim every monitor: Jack {
    if monitor.is_in(target.shape) { is_set(target, network, monitor) }
  }

  for slot in 0..target.shape.edge_cards {
    for pin in 0..target.shape.ports_per_card {
      invariant every monitor: Jack {
        if monitor.is_in(target.shape)
            and (monitor.slot < slot or (monitor.slot == slot and monitor.pin < pin)) {
          is_set(target, network, monitor)
        }
      }

      set_path(edit target, network, Jack { slot: Pin(slot), pin: Pin(pin) })
    }
  }
}

fn set_path(edit target: Image, network: Network, monitor: Jack) {
  claim never panics
  claim target.shape == old target.shape and spares_failed_cards(old target, target, network)
  claim every other: Jack {
    if other == monitor or is_set(old target, network, other) { is_set(target, network, other) }
  }

  if network.path_to(monitor) is some(path) {
    target.connect(path)
  } else {
    target.at(monitor.register()) = off
  }
}

// The egress card is out of service but has power, so it still passes pictures, and its registers
// can't be trusted.
fn is_rogue(network: Network, dead_egress: [Card], slot: Pin) -> Bool {
  card = Card { stage: :egress, slot }
  not network.is_working(card) and not dead_egress.has(card)
}

// A rogue egress card's monitors would show whatever its links next carried, so those are turned
// off. A middle card that's out of service can't be told to do that, so the links into it are
// turned off instead.
fn cut_off_rogue_egress(edit target: Image, network: Network, dead_egress: [Card]) {
  claim never panics
  claim target.shape == old target.shape
  claim every register: Register {
    target.at(register)
      == if leads_astray(network, dead_egress, target.shape, register) {
        off
      } else {
        (old target).at(register)
      }
  }

  var has_rogue = false
  for slot in 0..target.shape.edge_cards {
    invariant has_rogue == any done: Pin { done < slot and is_rogue(network, dead_egress, done) }

    invariant every register: Register {
      target.at(register)
        == if register.card.stage == :middle
            and register.output < slot
            and leads_astray(network, dead_egress, target.shape, register) {
              off
            } else {
              (old target).at(register)
            }
    }

    if not is_rogue(network, dead_egress, Pin(slot)) { continue }
    target.turn_off(:middle, Pin(slot))
    has_rogue = true
  }

  if not has_rogue { return }
  for slot in 0..target.shape.middle_cards {
    invariant every register: Register {
      target.at(register)
        == if (register.card.stage == :middle or register.output < slot)
            and leads_astray(network, dead_egress, target.shape, register) {
              off
            } else {
              (old target).at(register)
            }
    }

    if network.is_working(Card { stage: :middle, slot: Pin(slot) }) { continue }
    target.turn_off(:ingress, Pin(slot))
  }
}

// The links that can be left as they are, since only a dead egress card could be watching them.
fn loose_links(
  network: Network,
  shape: Shape,
  working: [Card],
  dead_egress: [Card],
) -> RegisterSet {
  claim never panics
  claim are_loose(result, network, shape, working, dead_egress)

  var loose = RegisterSet.empty()
  if dead_egress.is_empty() { return loose }
  has_rogue = any slot in 0..shape.edge_cards { is_rogue(network, dead_egress, Pin(slot)) }
  prove has_rogue == has_rogue_egress(network, dead_egress, shape)
  for card in working {
    spec before = loose
    for output in 0..shape.outputs(card.stage) {
      invariant every other: Register {
        loose.has(other)
          == (before.has(other)
            or (other.card == card
              and other.output < output
              and is_loose(network, dead_egress, has_rogue, other)))
      }

      register = Register { card, output: Pin(output) }
      if is_loose(network, dead_egress, has_rogue, register) { loose.add(register) }
    }
  }

  loose
}

// Every middle card leads on to a dead egress card, so the idle links into them count too, apart
// from those that are turned off for a rogue one.
fn is_loose(network: Network, dead_egress: [Card], has_rogue: Bool, register: Register) -> Bool {
  Register { card, output } = register
  match card.stage {
    :ingress => network.on_link(:ingress, card.slot, output) is none
      and (network.is_working(Card { stage: :middle, slot: output }) or not has_rogue)
    :middle => network.on_link(:egress, output, card.slot) is none
      and dead_egress.has(Card { stage: :egress, slot: output })
    :egress => false
  }
}
