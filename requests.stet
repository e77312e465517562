// What the operator has asked for, apart from how it's routed.

import ./problem { Clash, Problem }

// Puts a source on a monitor, or with none makes the monitor black.
pub data Cut { monitor: Int, source: Int? }

pub spec fn is_one_to_one(sources: [Int?]) -> Bool {
  every a in 0..sources.size {
    every b in 0..a { sources[a] is none or sources[a] != sources[b] }
  }
}

// The switch has each of these sources, and none is on two monitors.
pub spec fn is_valid(sources: [Int?]) -> Bool {
  is_one_to_one(sources) and every entry in sources {
    if entry is some(source) { 0 <= source < sources.size }
  }
}

pub spec fn includes(wanted: [Int?], cuts: [Cut]) -> Bool {
  every cut in cuts {
    0 <= cut.monitor < wanted.size and wanted[cut.monitor] == cut.source
  }
}

pub spec fn mentions(cuts: [Cut], monitor: Int) -> Bool {
  any cut in cuts { cut.monitor == monitor }
}

// `next` has the cuts, and is `wanted` on every other monitor.
pub spec fn is_outcome(next: [Int?], wanted: [Int?], cuts: [Cut]) -> Bool {
  next.size == wanted.size and includes(next, cuts) and every monitor in 0..wanted.size {
    mentions(cuts, monitor) or next[monitor] == wanted[monitor]
  }
}

// Cuts that have been checked, with the source that's wanted on each monitor once they're made.
pub type Batch { pub readonly cuts: [Cut], pub readonly wanted: List<Int?> }
  claim is_valid(@wanted) and includes(@wanted, @cuts)

pub fn Batch.new(was_wanted: [Int?], cuts: [Cut]) -> Batch fails Problem {
  proved require is_valid(was_wanted)

  Batch { cuts, wanted: after_cuts(was_wanted, cuts) }
}

// Returns the source that's wanted on each monitor once the cuts are made. They count as being made
// at once, so their order doesn't matter, and two monitors can swap sources.
pub fn after_cuts(wanted: [Int?], cuts: [Cut]) -> List<Int?> fails Problem {
  proved require is_valid(wanted)
  claim if succeeds { is_valid(result) and is_outcome(result, wanted, cuts) }
  claim succeeds
    or fails :no_such_monitor(_)
    or fails :no_such_source(_)
    or fails :conflicting_cuts(_)
    or fails :shared_source(_)

  // A batch is only refused if nothing valid could come of it.
  claim if fails {
    every other: List<Int?> { not (is_valid(other) and is_outcome(other, wanted, cuts)) }
  }

  var next = copy wanted
  for done, cut in cuts {
    invariant next.size == wanted.size
    invariant every entry in next {
      if entry is some(source) { 0 <= source < wanted.size }
    }

    invariant every earlier in cuts[..done] { 0 <= earlier.monitor < wanted.size }
    invariant every monitor in 0..wanted.size {
      (any earlier in cuts[..done] {
        earlier.monitor == monitor and earlier.source == next[monitor]
      }) or (not mentions(cuts[..done], monitor) and next[monitor] == wanted[monitor])
    }

    if not 0 <= cut.monitor < wanted.size { fail :no_such_monitor(cut.monitor) }
    if cut.source is some(source) and not 0 <= source < wanted.size { fail :no_such_source(source) }
    next[cut.monitor] = cut.source
  }

  for cut in cuts {
    if next[cut.monitor] != cut.source { fail :conflicting_cuts(cut.monitor) }
  }

  check_one_to_one(next)
  next
}

// The cuts that change what's wanted, in the batch's order.
pub fn without_repeats(wanted: [Int?], cuts: [Cut]) -> List<Cut> {
  claim never panics
  claim every cut: Cut {
    result.has(cut) == (cuts.has(cut) and wanted.get(cut.monitor) != some(cut.source))
  }

  cuts.filter(cut => wanted.get(cut.monitor) != some(cut.source))
}

pub fn check_one_to_one(sources: [Int?]) fails Problem {
  claim succeeds == is_one_to_one(sources)
  claim succeeds or fails :shared_source(_)

  var holders: List<Int?> = List.filled(sources.size, none)
  for monitor, entry in sources {
    invariant every done in 0..monitor {
      if sources[done] is some(held) { holders.get(held) == some(some(done)) }
    }

    invariant every held, holder in holders {
      if holder is some(done) { 0 <= done < monitor and sources[done] == held }
    }

    source = entry else continue
    if holders[source] is some(first_monitor) {
      fail :shared_source(Clash { source, first_monitor, second_monitor: monitor })
    }

    holders[source] = monitor
  }
}
