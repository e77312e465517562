// What the operator has asked for, apart from how it's routed.

import ./problem { Clash, Problem }

// Puts a source on a monitor, or with none makes the monitor black.
pub data Cut { monitor: Int, source: Int? }

pub spec fn is_one_to_one(sources: [Int?]) -> Bool {
  every a in 0..sources.size {
    every b in 0..a { sources[a] is none or sources[a] != sources[b] }
  }
}

// The switch has each of these sources, and none is on two monitors.
pub spec fn is_valid(sources: [Int?]) -> Bool {
  is_one_to_one(sources) and every entry in sources {
    if entry is some(source) { 0 <= source < sources.size }
  }
}

pub spec fn includes(wanted: [Int?], cuts: [Cut]) -> Bool {
  every cut in cuts {
    0 <= cut.monitor < wanted.size and wanted[cut.monitor] == cut.source
  }
}

pub spec fn mentions(cuts: [Cut], monitor: Int) -> Bool {
  any cut in cuts { cut.monitor == monitor }
}

// Returns the source that's wanted on each monitor once the cuts are made. They count as being made
// at once, so their order doesn't matter, and two monitors can swap sources.
pub fn after_cuts(wanted: [Int?], cuts: [Cut]) -> List<Int?> fails Problem {
  claim if succeeds { result.size == wanted.size and is_one_to_one(result) }
  claim if succeeds {
    every cut in cuts {
      0 <= cut.monitor < result.size and result[cut.monitor] == cut.source
    }
  }

  claim if succeeds {
    every monitor in 0..wanted.size {
      mentions(cuts, monitor) or result[monitor] == wanted[monitor]
    }
  }

  var next = copy wanted
  for cut in cuts {
    if not 0 <= cut.monitor < wanted.size { fail :no_such_monitor(cut.monitor) }
    if cut.source is some(source) and not 0 <= source < wanted.size { fail :no_such_source(source) }
    next[cut.monitor] = cut.source
  }

  for cut in cuts {
    if next[cut.monitor] != cut.source { fail :conflicting_cuts(cut.monitor) }
  }

  check_one_to_one(next)
  next
}

pub fn check_one_to_one(sources: [Int?]) fails Problem {
  claim succeeds == is_one_to_one(sources)

  var holders: List<Int?> = List.filled(sources.size, none)
  for monitor, entry in sources {
    invariant every done in 0..monitor {
      if sources[done] is some(held) { holders.get(held) == some(some(done)) }
    }

    invariant every held, holder in holders {
      if holder is some(done) { 0 <= done < monitor and sources[done] == held }
    }

    source = entry else continue
    if holders[source] is some(first_monitor) {
      fail :shared_source(Clash { source, first_monitor, second_monitor: monitor })
    }

    holders[source] = monitor
  }
}
