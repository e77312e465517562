// The terms in which the planner's claims say what a plan has to do. None of this is ever run.

part of planner

// The plan has every feed that it should, whatever its loose registers turn out to hold.
pub spec fn Plan.is_good(
  self,
  live: Image,
  working: [Card],
  dead_egress: [Card],
  wanted: [Int?],
  required: [Cut],
  vital: [Bool],
) -> Bool {
  @target.shape == live.shape
    and spares_dead_egress(@loose, @target, working, dead_egress)
    and every loaded: Image {
      if loaded.matches_except(@target, @loose) {
        keeps_guarantees(loaded, @moved, @dark, live, working, dead_egress, wanted, required, vital)
      }
    }
}

// What a plan guarantees, once the working cards hold `loaded` in place of `live`. The required
// feeds are made and the others kept, failed cards can't spoil them, scarce links have gone to the
// right ones, and the lists of feeds are exact.
pub spec fn keeps_guarantees(
  loaded: Image,
  moved: [Int],
  dark: [Int],
  live: Image,
  working: [Card],
  dead_egress: [Card],
  wanted: [Int?],
  required: [Cut],
  vital: [Bool],
) -> Bool {
  is_faithful(live, loaded, wanted, required)
    and loaded.uses_only(working)
    and is_sealed(loaded, working, dead_egress)
    and never_doubles(loaded, working, dead_egress)
    and lists_dark(dark, loaded, working, wanted)
    and lists_moved(moved, live, loaded, wanted)
    and serves_in_order(live, loaded, working, wanted, required, vital)
}

// The feeds that a batch has to give a path, or else be refused.
pub spec fn required_feeds(
  air: Image,
  working: [Card],
  dead_egress: [Card],
  was_wanted: [Int?],
  wanted: [Int?],
  cuts: [Cut],
  vital: [Bool],
) -> [Cut] {
  opaque
  rescues_for(air, working, dead_egress, was_wanted, wanted, vital)
    + requests.without_repeats(was_wanted, cuts)
}

// `target` makes every cut, apart from those that only repeat what was wanted.
pub spec fn makes_changes(target: Image, was_wanted: [Int?], cuts: [Cut]) -> Bool {
  was_wanted.size == target.shape.ports() and every cut in cuts {
    0 <= cut.monitor < was_wanted.size
      and (target.source_on(cut.monitor) == cut.source or was_wanted[cut.monitor] == cut.source)
  }
}

// `target` has each wanted feed that's both on `air` and in `healed`.
pub spec fn keeps_common_feeds(air: Image, healed: Image, target: Image, wanted: [Int?]) -> Bool {
  air.shape == target.shape
    and healed.shape == target.shape
    and wanted.size == target.shape.ports()
    and every monitor in 0..wanted.size {
      if air.source_on(monitor) == wanted[monitor]
          and healed.source_on(monitor) == wanted[monitor] {
        target.source_on(monitor) == wanted[monitor]
      }
    }
}

// Going from `live` to `target` makes every required feed, shows nothing that isn't wanted, and
// breaks no feed that is.
pub spec fn is_faithful(live: Image, target: Image, wanted: [Int?], required: [Cut]) -> Bool {
  wanted.size == live.shape.ports()
    and wanted.size == target.shape.ports()
    and (every cut in required {
      0 <= cut.monitor < wanted.size and target.source_on(cut.monitor) == cut.source
    })
    and every monitor in 0..wanted.size {
      target.source_on(monitor) == wanted[monitor]
        or (target.source_on(monitor) is none and live.source_on(monitor) != wanted[monitor])
    }
}

// Some setting of the working cards' registers, however it might be found, would make the required
// feeds and keep each feed that's live and still wanted.
pub spec fn is_routable(live: Image, working: [Card], wanted: [Int?], required: [Cut]) -> Bool {
  opaque
  wanted.size == live.shape.ports() and any other: Image {
    other.shape == live.shape and every monitor in 0..wanted.size {
      if is_needed(live, wanted, required, monitor) {
        other.source_on(monitor) == wanted[monitor]
          and other.path_to(monitor) is some(path)
          and every stage: Stage { working.has(path.card(stage)) }
      }
    }
  }
}

// Some setting of the working cards' registers would show every feed that's wanted.
spec fn has_room_for_all(shape: Shape, working: [Card], wanted: [Int?]) -> Bool {
  opaque
  wanted.size == shape.ports() and any other: Image {
    other.shape == shape and every monitor in 0..wanted.size {
      if wanted[monitor] is not none {
        other.source_on(monitor) == wanted[monitor]
          and other.path_to(monitor) is some(path)
          and every stage: Stage { working.has(path.card(stage)) }
      }
    }
  }
}

// The monitor's feed is required, or is live and still wanted.
spec fn is_needed(live: Image, wanted: [Int?], required: [Cut], monitor: Int) -> Bool {
  0 <= monitor < live.shape.ports()
    and wanted.get(monitor) is some(some(source))
    and (requests.mentions(required, monitor) or live.source_on(monitor) == source)
}

// Whatever the other cards hold, once the working ones hold `target` each monitor has the path
// that it has there, unless it's black there and has a picture through three of those others. It's
// only taken for granted that the egress cards with no power pass no picture.
pub spec fn is_sealed(target: Image, working: [Card], dead_egress: [Card]) -> Bool {
  opaque
  every actual: Image {
    if actual.matches(target, working) and actual.is_off_on(dead_egress) {
      every monitor in 0..target.shape.ports() {
        actual.path_to(monitor) == target.path_to(monitor)
          or (target.path_to(monitor) is none and actual.bypasses(working, monitor))
      }
    }
  }
}

// On the same terms, a picture that passes through any working card has a source that no other
// monitor shows.
pub spec fn never_doubles(target: Image, working: [Card], dead_egress: [Card]) -> Bool {
  opaque
  every actual: Image {
    if actual.matches(target, working) and actual.is_off_on(dead_egress) {
      every a in 0..target.shape.ports() {
        every b in 0..target.shape.ports() {
          a == b
            or actual.source_on(a) is none
            or actual.source_on(a) != actual.source_on(b)
            or actual.bypasses(working, a)
        }
      }
    }
  }
}

// Every link into a dead egress card is loose. While there is one, so is each link into a middle
// card that no picture uses, unless it's turned off for an egress card that has power.
pub spec fn spares_dead_egress(
  loose: RegisterSet,
  target: Image,
  working: [Card],
  dead_egress: [Card],
) -> Bool {
  opaque
  every register: Register {
    if working.has(register.card) and register.output < target.shape.outputs(register.card.stage) {
      loose.has(register) or match register.card.stage {
        :ingress => dead_egress.is_empty()
          or target.is_watched(register)
          or (not working.has(Card { stage: :middle, slot: register.output }) and any slot: Pin {
            card = Card { stage: :egress, slot }
            target.shape.has(card) and not working.has(card) and not dead_egress.has(card)
          })
        :middle => working.has(Card { stage: :egress, slot: register.output })
          or not dead_egress.has(Card { stage: :egress, slot: register.output })
        :egress => true
      }
    }
  }
}

// These are all the monitors whose feed is wanted but isn't shown, and none could have been added.
pub spec fn lists_dark(dark: [Int], target: Image, working: [Card], wanted: [Int?]) -> Bool {
  opaque
  wanted.size == target.shape.ports()
    and is_ascending(dark)
    and (every monitor in 0..wanted.size {
      dark.has(monitor) == (target.source_on(monitor) != wanted[monitor])
    })
    and every monitor in dark {
      0 <= monitor < wanted.size
        and not is_routable(target, working, wanted, [Cut { monitor, source: wanted[monitor] }])
    }
}

// No feed is dark for the sake of one that ranks below it.
pub spec fn serves_in_order(
  live: Image,
  target: Image,
  working: [Card],
  wanted: [Int?],
  required: [Cut],
  vital: [Bool],
) -> Bool {
  opaque
  wanted.size == live.shape.ports()
    and target.shape == live.shape
    and vital.size == wanted.size
    and every dark in 0..wanted.size {
      target.source_on(dark) == wanted[dark] or every other: Image {
        not would_show(other, dark, live, target, working, wanted, required, vital)
      }
    }
}

// `other` shows the feed of monitor `dark` through working cards, along with the live feeds, the
// required ones, and those of `target`'s feeds that outrank it.
spec fn would_show(
  other: Image,
  dark: Int,
  live: Image,
  target: Image,
  working: [Card],
  wanted: [Int?],
  required: [Cut],
  vital: [Bool],
) -> Bool {
  other.shape == live.shape and every monitor in 0..wanted.size {
    if monitor == dark
        or is_needed(live, wanted, required, monitor)
        or (outranks(vital, monitor, dark) and target.source_on(monitor) is not none) {
      other.source_on(monitor) == wanted[monitor]
        and other.path_to(monitor) is some(path)
        and every stage: Stage { working.has(path.card(stage)) }
    }
  }
}

// A vital monitor comes before one that isn't, and otherwise the lower number does.
spec fn outranks(vital: [Bool], a: Int, b: Int) -> Bool {
  if vital.get(a) == vital.get(b) { a < b } else { vital.get(a) == true }
}

// These are all the monitors whose live feed is still wanted but changes its path. No group of them
// could have stayed, since one of the group has lost a link of its old path to a feed outside it.
pub spec fn lists_moved(moved: [Int], live: Image, target: Image, wanted: [Int?]) -> Bool {
  opaque
  wanted.size == live.shape.ports()
    and target.shape == live.shape
    and is_ascending(moved)
    and (every monitor in 0..wanted.size {
      moved.has(monitor)
        == (live.source_on(monitor) == wanted[monitor]
          and target.path_to(monitor) != live.path_to(monitor))
    })
    and (every monitor in moved { 0 <= monitor < wanted.size })
    and every group: List<Int> {
      if group.size > 0 and (every monitor in group { moved.has(monitor) }) {
        is_pushed_out(group, live, target)
      }
    }
}

spec fn is_pushed_out(group: [Int], live: Image, target: Image) -> Bool {
  any monitor in group {
    0 <= monitor < live.shape.ports()
      and live.path_to(monitor) is some(left)
      and target.has_rival(left, group)
  }
}

pub spec fn is_ascending(numbers: [Int]) -> Bool {
  every b in 0..numbers.size {
    every a in 0..b { numbers[a] < numbers[b] }
  }
}
