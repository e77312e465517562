// A driver for a three-stage video switch. It finds a path for each feed, moves live feeds out of
// the way where it has to, and commits each batch of cuts between two frames. A batch can also be
// armed ahead, and taken on cue.
//
// It reaches the hardware through the port in chassis.stet, which simulator.stet provides. This
// file has the public calls, and the parts in driver/ do their work.

pub module

part driver/planning, driver/on_air, driver/arming, specs/crosspoint

import ./chassis { Card, Chassis, Pin, Shape, Stage }
import ./cue { Basis, Cue, Verified }
import ./image { Image }
import ./loader { Load }
import ./planner
import ./problem
import ./requests { Batch }
import ./roster { Roster }

pub type Cut = requests.Cut
pub type Problem = problem.Problem
pub type Clash = problem.Clash
pub type Tries = loader.Tries
pub type Armed = cue.Armed

// What a commit did.
pub data Report {
  frame: Int?,       // the first frame with the new routes, or none if nothing had to change
  writes: Int,       // how many register writes it took, counting any that were repeated
  moved: List<Int>,  // the monitors whose live feed took another path to make room, in order
  dark: List<Int>,   // the monitors that are black because a failed card leaves their feed no path
}

// What arming a batch took, and what taking it would do.
pub data Preview {
  writes: Int,       // how many register writes it took, counting any that were repeated
  moved: List<Int>,  // the monitors whose live feed would take another path, in order
  dark: List<Int>,   // the monitors that a failed card would leave black
}

// A chassis has one driver. A copy would go on from registers that are no longer live.
pub unique type Driver {
  roster: Roster,
  tries: Tries,
  live: Image,
  wanted: List<Int?>,
  vital: List<Bool>,  // whether each monitor is marked as vital
  cue: Cue,
} where wanted.size == live.shape.ports() and vital.size == wanted.size
  claim requests.is_valid(@wanted) and @roster.fits(@live)

  // A mark stays, whatever else is done.
  claim every pub method except [mark_vital, unmark_vital] { @vital == old @vital }

// Takes over a chassis. It only reads, and keeps the feeds that it finds, so a program can restart
// while the switch is on air. It fails if it can't read a card that has power, since there may be
// feeds on it.
//
// Listing cards as `retired` is like calling `retire` afterward, except that they can't stop it
// from starting. It does without one that can't be read, and without all of them if they would put
// a source on two monitors. That gives up their feeds.
pub fn Driver.attach(shape: Shape, tries: Tries = 4, retired: [Card] = []) -> Driver fails Problem
    uses chassis.Chassis {
  require retired.all(card => shape.has(card))
  claim Chassis.write_standby never called and Chassis.trigger never called
  claim if succeeds {
    every monitor in 0..result.wanted.size {
      result.wanted_on(monitor) == result.source_on(monitor)
    }
  }

  claim if succeeds { result.vital.all(is_vital => not is_vital) }
  claim if fails :no_answer(card) { not retired.has(card) }

  // No card's feeds are given up if it can be read, unless a source is on two monitors.
  claim if succeeds {
    result.roster.knows_all_reachable() or requests.check_one_to_one failed _
  }

  var roster = Roster(shape), live = Image.blank(shape)
  unread = roster.survey(edit live, tries)
  if unread.last_where(card => not retired.has(card)) is some(card) { fail :no_answer(card) }
  for card in retired { roster.set_retired(card, true) }
  requests.check_one_to_one(live.sources()) catch _ {
    roster.forget_retired()
    live = live.only(roster.working())
  }

  Driver.adopt(roster, tries, live)
}

// Returns a driver that wants just the pictures in `live`.
fn Driver.adopt(take roster: Roster, tries: Tries, take live: Image) -> Driver fails Problem {
  proved require roster.fits(live)
  claim succeeds or fails :shared_source(_)
  claim if succeeds { result.vital.all(is_vital => not is_vital) }
  claim if succeeds {
    identical(result.roster, roster) and every monitor in 0..result.wanted.size {
      result.wanted_on(monitor) == result.source_on(monitor)
    }
  }

  wanted = live.sources()
  requests.check_one_to_one(wanted)
  Driver { roster, tries, live, wanted, vital: List.filled(wanted.size, false), cue: Cue() }
}

// Makes all the cuts on one frame, and returns once they're live. If it fails, it has made none.
// On the same frame, it routes around cards that have failed, and brings back what dark feeds it
// can. A cut that only repeats what's wanted counts as not given, unless it contradicts another.
pub fn Driver.commit(edit self, cuts: [Cut]) -> Report fails Problem uses chassis.Chassis {
  // It keeps all the rules of `put_on_air`, since that's all that it does.
  claim never uses Chassis except [Driver.put_on_air]
  claim Driver.put_on_air.calls.size == 1
  claim before Driver.put_on_air(driver, made, is_take) {
    identical(driver, old self) and made == cuts and not is_take
  }

  claim every Driver.put_on_air(driver, _, _) returned report {
    succeeds and result == report and identical(self, driver)
  }

  claim every Driver.put_on_air(driver, _, _) failed problem {
    fails problem and identical(self, driver)
  }

  claim @is_ready_only_if_untouched()

  @put_on_air(cuts, is_take: false)
}

// Commits an empty batch. Call it often, as on each idle frame, so that a card's failure or return
// doesn't have to wait for the next cut. With nothing armed, it doesn't use the bus unless there's
// something to do.
//
// If the air needs no change, it reads back a few registers of a ready batch, and loads an armed
// batch that fails that check or isn't ready. Its report then counts those writes, and `armed` says
// whether that worked.
pub fn Driver.heal(edit self) -> Report fails Problem uses chassis.Chassis {
  claim never uses Chassis except [Driver.commit, Driver.reload]
  claim Driver.commit.calls.size == 1
  claim before Driver.commit(_, cuts) { cuts.is_empty() }
  claim every Driver.commit(driver, _) failed problem { fails problem and identical(self, driver) }

  // Whatever becomes of the armed batch, the air and the report of it are the commit's.
  claim every Driver.commit(driver, _) returned air {
    succeeds and @has_same_record(driver) and result == Report { ..air, writes: result.writes }
  }

  claim @cue.cuts == old @cue.cuts

  var report = @commit([])
  if report.frame is none { @reload(edit report.writes) }
  report
}

// Does all of a commit's work except the trigger, and fails as a commit does. The batch replaces
// any that was armed, unless this fails. An empty one shows what retiring a card would cost.
pub fn Driver.arm(edit self, cuts: [Cut]) -> Preview fails Problem uses chassis.Chassis {
  claim Chassis.trigger never called and @keeps_air_of(old self)
  claim never uses Chassis.write_standby except [Driver.load_ahead]
  claim if succeeds {
    @armed() is some(armed) and armed.cuts == cuts and armed.is_ready and armed.problem is none
  } else {
    @has_only_unloaded(old self) and @is_ready_only_if_untouched()
  }

  claim if succeeds {
    last Driver.plan_load returned load
      and Driver.load_ahead(_, cuts, load, _) returned _
      and result.moved == load.moved
      and result.dark == load.dark
  }

  batch = Batch(@wanted, cuts)
  var writes = 0
  @keep_trying((edit driver) => driver.try_arm(batch, edit writes))
}

// The batch that's armed, if there is one.
pub fn Driver.armed(self) -> Armed? uses nothing { @cue.describe(@basis(), @vital) }

// Gives what a commit of the armed cuts would give now. It disarms them, unless it fails. If
// they're ready, and nothing has gone wrong since, it only reads each card once.
pub fn Driver.take(edit self) -> Report fails Problem uses chassis.Chassis {
  // It keeps all the rules of `put_on_air`, which it calls once, with the armed cuts.
  claim never uses Chassis except [Driver.put_on_air]
  claim Driver.put_on_air.calls.size == Int(old @cue.cuts is not none)
  claim before Driver.put_on_air(driver, made, _) {
    identical(driver, old self) and old @cue.cuts == some(made)
  }

  claim every Driver.put_on_air(driver, _, _) returned report {
    succeeds and result == report and @has_same_record(driver)
  }

  claim every Driver.put_on_air(driver, _, _) failed problem {
    fails problem and @has_same_record(driver)
  }

  claim if old @cue.cuts is none { fails :nothing_armed and identical(self, old self) }
  claim if succeeds { @armed() is none } else { @cue.cuts == old @cue.cuts }

  cuts = @cue.cuts else fail :nothing_armed
  report = @put_on_air(cuts, is_take: true) catch reason {
    // If only the trigger failed, the batch is loaded and ready.
    if reason != :no_sync { @cue.note_failure(reason) }
    fail reason
  }

  @cue.disarm()
  report
}

// Disarms the batch, even if it then fails to put the standby registers back. Returns how many
// writes that took. With nothing armed, it does nothing.
pub fn Driver.cancel(edit self) -> Int fails Problem uses chassis.Chassis {
  claim @armed() is none
  claim Chassis.trigger never called and @keeps_air_of(old self)
  claim if old @cue.cuts is none {
    succeeds and result == 0 and identical(self, old self) and loader.left_standby_alone()
  } else if succeeds {
    last Driver.try_unload returned _
  }

  if @cue.cuts is none { return 0 }
  @cue.disarm()

  // The caller can't cancel twice, so a card's failure mustn't leave the others loaded.
  var writes = 0
  @keep_trying((edit driver) => driver.try_unload(edit writes))
  writes
}

// From the next commit on, treats a card as failed although it has power. This is for one that
// keeps failing verification, or is about to be pulled. A middle card's feeds move to the others
// with no break in the picture, if a heal would find room for them.
pub fn Driver.retire(edit self, card: Card) {
  require @shape().has(card)

  @roster.set_retired(card, true)
}

// Undoes `retire`, from the next commit on.
pub fn Driver.reinstate(edit self, card: Card) {
  require @shape().has(card)

  @roster.set_retired(card, false)
}

// Marks a monitor as one of those that matter most, from the next commit, heal, arming or
// take on. If failed cards leave too few links, its feed gets a new path before those of other
// monitors do. It never takes one from a feed on working cards, or from a cut. While there's room
// for every feed, the mark changes nothing.
pub fn Driver.mark_vital(edit self, monitor: Int) uses nothing {
  require 0 <= monitor < @shape().ports()
  claim identical(self, Driver { ..old self, vital: (old @vital).with_item_at(monitor, true) })

  @vital[monitor] = true
}

// Undoes `mark_vital`.
pub fn Driver.unmark_vital(edit self, monitor: Int) uses nothing {
  require 0 <= monitor < @shape().ports()
  claim identical(self, Driver { ..old self, vital: (old @vital).with_item_at(monitor, false) })

  @vital[monitor] = false
}

// The monitors that are marked as vital, in order.
pub fn Driver.vital_monitors(self) -> List<Int> {
  claim every monitor: Int { result.has(monitor) == (@vital.get(monitor) == true) }
  claim planner.is_ascending(result)

  var monitors = List<Int>()
  for monitor, is_vital in @vital {
    if is_vital { monitors.push(monitor) }
  }

  monitors
}

// The cards that are retired, or whose registers weren't known when the driver last looked.
pub fn Driver.failed_cards(self) -> List<Card> { @roster.failed() }

// The source that a monitor shows, or none if it's black or on a card whose registers aren't known.
pub fn Driver.source_on(self, monitor: Int) -> Int? {
  require 0 <= monitor < @shape().ports()

  @live.source_on(monitor)
}

// The source that was last asked for on a monitor, even if the feed is dark.
pub fn Driver.wanted_on(self, monitor: Int) -> Int? {
  require 0 <= monitor < @shape().ports()

  @wanted[monitor]
}

// The slot of the middle card that carries a monitor's feed, if `source_on` finds one.
pub fn Driver.middle_for(self, monitor: Int) -> Pin? {
  require 0 <= monitor < @shape().ports()
  claim result
    == if @source_on(monitor) is none {
      none
    } else {
      @live.at(image.jack(@shape(), monitor).register())
    }

  @live.path_to(monitor)?.via
}

pub fn Driver.shape(self) -> Shape { @live.shape }
