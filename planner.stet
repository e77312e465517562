// Works out what the registers should hold after a batch, without touching the hardware.
//
// Each plan starts from the live registers, and not from a table of routes that could drift from
// them.

import ./chassis { Card, Pin, off }
import ./image { Image, Jack, Path, jack }
import ./network { Network }
import ./problem { Problem }
import ./requests { Cut }

pub data Plan {
  target: Image,
  moved: List<Int>,  // the monitors whose live feed changes middle card to make room
  dark: List<Int>,   // the monitors whose feed is wanted, but has no path
}

// `wanted` already has the cuts in it, and cards that aren't `working` are blank in `live`.
pub fn plan(live: Image, working: [Card], wanted: [Int?], cuts: [Cut]) -> Plan fails Problem {
  require wanted.size == live.shape.ports()
  claim if succeeds { result.target.shape == live.shape }
  claim if succeeds { is_faithful(live, result.target, wanted, cuts) }

  proposal = propose(live, working, wanted, cuts)

  // The search isn't proved, and its mistakes would go out on air, so its answer is traced from end
  // to end. Only working cards get loaded, so a path through any other mustn't count.
  var loadable = Image.blank(live.shape)
  for card in working { loadable.bank(card) = proposal.target.bank(card) }
  if not check_faithful(live, loadable, wanted, cuts) { panic("a plan would show a wrong picture") }
  Plan { ..proposal, target: loadable }
}

// Going from `live` to `target` makes every cut, shows nothing that isn't wanted, and breaks no
// feed that is.
pub spec fn is_faithful(live: Image, target: Image, wanted: [Int?], cuts: [Cut]) -> Bool {
  wanted.size == live.shape.ports()
    and wanted.size == target.shape.ports()
    and (every cut in cuts {
      0 <= cut.monitor < wanted.size and target.source_on(cut.monitor) == cut.source
    })
    and every monitor in 0..wanted.size {
      target.source_on(monitor) == wanted[monitor]
        or (target.source_on(monitor) is none and live.source_on(monitor) != wanted[monitor])
    }
}

fn check_faithful(live: Image, target: Image, wanted: [Int?], cuts: [Cut]) -> Bool {
  require wanted.size == live.shape.ports(), wanted.size == target.shape.ports()
  claim result == is_faithful(live, target, wanted, cuts)

  for monitor, source in wanted {
    shown = target.source_on(monitor)
    if shown != source and (shown is not none or live.source_on(monitor) == source) { return false }
  }

  cuts.all(cut => target.source_on(cut.monitor) == cut.source)
}

// Feeds that are live and still wanted keep a path. Then each cut gets one, or the batch is
// refused. The links that are left go to feeds that a failed card has broken.
fn propose(live: Image, working: [Card], wanted: [Int?], cuts: [Cut]) -> Plan fails Problem {
  require wanted.size == live.shape.ports()

  shape = live.shape
  var network = Network(shape.edge_cards, working), kept = List<Path>()
  for monitor, entry in wanted {
    if live.path_to(monitor) is some(path) and entry == path.source.number(shape) {
      network.add(path)
      kept.push(path)
    }
  }

  for Cut { monitor, source: entry } in cuts {
    source = entry else continue
    if not give_path(edit network, live, source, monitor) { fail :no_path(monitor) }
  }

  var dark = List<Int>()
  for monitor, entry in wanted {
    source = entry else continue
    if not give_path(edit network, live, source, monitor) { dark.push(monitor) }
  }

  moved = put_back(edit network, kept).map(path => path.monitor.number(shape))
  var target = live
  set_paths(edit target, network)
  cut_off_failed_egress(edit target, network)
  Plan { target, moved, dark }
}

// Routes a feed unless it has a path already, and returns whether it now has one.
fn give_path(edit network: Network, live: Image, source: Int, monitor: Int) -> Bool {
  end = jack(live.shape, monitor)
  network.path_to(end) is not none or network.route(live, jack(live.shape, source), end)
}

// One cut's chain can free the path that an earlier one took from a live feed. This gives those
// paths back, and returns the ones that are still taken.
fn put_back(edit network: Network, kept: [Path]) -> List<Path> {
  var lost = kept.filter(path => network.path_to(path.monitor) != path)
  while lost.find_where(path => network.is_free(path)) is some(at) {
    network.move_to(lost.remove(at))
  }

  lost
}

// A monitor with no feed is turned off, but the rest of its old path is left as it is. Nothing is
// watching it, so clearing it would waste two writes, and a later cut may be able to use it.
fn set_paths(edit target: Image, network: Network) {
  for slot in 0..target.shape.edge_cards {
    for pin in 0..target.shape.ports_per_card {
      monitor = Jack { slot: Pin(slot), pin: Pin(pin) }
      if network.path_to(monitor) is some(path) {
        target.connect(path)
      } else {
        target.at(monitor.register()) = off
      }
    }
  }
}

// An egress card that's out of service may still pass pictures, and its registers can't be trusted.
// Its monitors would show whatever its links next carried, so those are turned off. A middle card
// that's out of service can't be told to do that, so the links into it are turned off instead.
fn cut_off_failed_egress(edit target: Image, network: Network) {
  var has_failed_egress = false
  for slot in 0..target.shape.edge_cards {
    if network.is_working(Card { stage: :egress, slot: Pin(slot) }) { continue }
    target.turn_off(:middle, Pin(slot))
    has_failed_egress = true
  }

  if not has_failed_egress { return }
  for slot in 0..target.shape.middle_cards {
    if network.is_working(Card { stage: :middle, slot: Pin(slot) }) { continue }
    target.turn_off(:ingress, Pin(slot))
  }
}
