// Works out what the registers should hold after a batch, without touching the hardware.
//
// Each plan starts from the live registers, and not from a table of routes that could drift from
// them.

import ./chassis { Card, Pin, off }
import ./image { Image, jack }
import ./network { Network }
import ./problem { Problem }
import ./requests { Cut }

pub data Plan {
  target: Image,
  moved: List<Int>,  // the monitors whose live feed changes middle card to make room
  dark: List<Int>,   // the monitors whose feed is wanted, but has no path
}

// `wanted` already has the cuts in it, and cards that aren't `working` are blank in `live`.
pub fn plan(live: Image, working: [Card], wanted: [Int?], cuts: [Cut]) -> Plan fails Problem {
  require wanted.size == live.shape.ports()
  claim if succeeds { result.target.shape == live.shape }
  claim if succeeds { is_faithful(live, result.target, wanted, cuts) }

  proposal = propose(live, working, wanted, cuts)

  // The search isn't proved, and its mistakes would go out on air, so its answer is traced from end
  // to end. Only working cards get loaded, so a path through any other mustn't count.
  var loadable = Image.blank(live.shape)
  for card in working { loadable.bank(card) = proposal.target.bank(card) }
  if not check_faithful(live, loadable, wanted, cuts) { panic("a plan would show a wrong picture") }
  Plan { ..proposal, target: loadable }
}

// Going from `live` to `target` makes every cut, shows nothing that isn't wanted, and breaks no
// feed that is.
pub spec fn is_faithful(live: Image, target: Image, wanted: [Int?], cuts: [Cut]) -> Bool {
  wanted.size == live.shape.ports()
    and wanted.size == target.shape.ports()
    and (every cut in cuts {
      0 <= cut.monitor < wanted.size and target.source_on(cut.monitor) == cut.source
    })
    and every monitor in 0..wanted.size {
      target.source_on(monitor) == wanted[monitor]
        or (target.source_on(monitor) is none and live.source_on(monitor) != wanted[monitor])
    }
}

fn check_faithful(live: Image, target: Image, wanted: [Int?], cuts: [Cut]) -> Bool {
  require wanted.size == live.shape.ports(), wanted.size == target.shape.ports()
  claim result == is_faithful(live, target, wanted, cuts)

  for monitor, source in wanted {
    shown = target.source_on(monitor)
    if shown != source and (shown is not none or live.source_on(monitor) == source) { return false }
  }

  cuts.all(cut => target.source_on(cut.monitor) == cut.source)
}

// Feeds that are live and still wanted keep a path. Then each cut gets one, or the batch is
// refused. The links that are left go to feeds that a failed card has broken.
fn propose(live: Image, working: [Card], wanted: [Int?], cuts: [Cut]) -> Plan fails Problem {
  require wanted.size == live.shape.ports()

  shape = live.shape
  var target = live, network = Network(shape.edge_cards, working)
  var has_path = List.filled(wanted.size, false), waiting = List<(Int, Int)>()
  for monitor, entry in wanted {
    if live.path_to(monitor) is some(path) and entry == path.source.number(shape) {
      network.add(path)
      has_path[monitor] = true
      continue
    }

    // The rest of the old path is left as it is. Nothing is watching it, so clearing it would waste
    // two writes, and a later cut may be able to use it.
    target.at(jack(shape, monitor).register()) = off
    if entry is some(source) { waiting.push((monitor, source)) }
  }

  for Cut { monitor, source: entry } in cuts {
    source = entry else continue
    if has_path[monitor] { continue }
    if not network.route(live, jack(shape, source), jack(shape, monitor)) { fail :no_path(monitor) }
    has_path[monitor] = true
  }

  var dark = List<Int>()
  for (monitor, source) in waiting {
    if has_path[monitor] { continue }
    if not network.route(live, jack(shape, source), jack(shape, monitor)) { dark.push(monitor) }
  }

  var moved = List<Int>()
  network.each_path(path => {
    if live.writes_for(path) > 0 {
      monitor = path.monitor.number(shape)
      if live.source_on(monitor) == wanted[monitor] { moved.push(monitor) }
    }

    target.connect(path)
  })

  moved.sort()
  cut_off_failed_egress(edit target, network)
  Plan { target, moved, dark }
}

// An egress card that's out of service may still pass pictures, and its registers can't be trusted.
// Its monitors would show whatever its links next carried, so those are turned off. A middle card
// that's out of service can't be told to do that, so the links into it are turned off instead.
fn cut_off_failed_egress(edit target: Image, network: Network) {
  var has_failed_egress = false
  for slot in 0..target.shape.edge_cards {
    if network.is_working(Card { stage: :egress, slot: Pin(slot) }) { continue }
    target.turn_off(:middle, Pin(slot))
    has_failed_egress = true
  }

  if not has_failed_egress { return }
  for slot in 0..target.shape.middle_cards {
    if network.is_working(Card { stage: :middle, slot: Pin(slot) }) { continue }
    target.turn_off(:ingress, Pin(slot))
  }
}
