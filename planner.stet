// Works out what the registers should hold after a batch, without touching the hardware.
//
// Each plan starts from the live registers, and not from a table of routes that could drift from
// them.

import ./chassis { off }
import ./image { Image, jack }
import ./network { Middles, Network }
import ./problem { Problem }
import ./requests { Cut }

pub data Plan {
  target: Image,
  moved: List<Int>,  // the monitors whose live feed changes middle card to make room
}

// `wanted` already has the cuts in it. Feeds that are live and still wanted keep a path.
pub fn plan(live: Image, middles: Middles, wanted: [Int?], cuts: [Cut]) -> Plan fails Problem {
  require wanted.size == live.shape.ports()

  shape = live.shape
  var target = live, network = Network(shape.edge_cards, middles)
  var has_path = List.filled(wanted.size, false)
  for monitor, source in wanted {
    if live.path_to(monitor) is some(path) and source == path.source.number(shape) {
      network.add(path)
      has_path[monitor] = true
    } else {
      // The rest of the old path is left as it is. Nothing is watching it, so clearing it would
      // waste two writes, and a later cut may be able to use it.
      target.at(jack(shape, monitor).register()) = off
    }
  }

  for Cut { monitor, source: entry } in cuts {
    source = entry else continue
    if has_path[monitor] { continue }
    if not network.route(live, jack(shape, source), jack(shape, monitor)) { fail :no_path(monitor) }
    has_path[monitor] = true
  }

  var moved = List<Int>()
  network.each_path(path => {
    if live.writes_for(path) > 0 {
      monitor = path.monitor.number(shape)
      if live.source_on(monitor) == wanted[monitor] { moved.push(monitor) }
    }

    target.connect(path)
  })

  moved.sort()
  Plan { target, moved }
}
