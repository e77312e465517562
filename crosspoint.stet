// A driver for a three-stage video switch. It finds a path for each feed, moves live feeds out of
// the way where it has to, and commits each batch of cuts between two frames. A batch can also be
// armed ahead, and taken on cue.
//
// It reaches the hardware through the port in chassis.stet, which simulator.stet provides.

pub module

import ./chassis { Card, Chassis, Pin, Register, Shape, Stage }
import ./cue { Basis, Cue, Verified }
import ./image { Image }
import ./loader
import ./planner
import ./problem
import ./register_set { RegisterSet }
import ./requests { Batch }
import ./roster { Roster }

pub type Cut = requests.Cut
pub type Problem = problem.Problem
pub type Clash = problem.Clash
pub type Tries = loader.Tries
pub type Armed = cue.Armed

// What a commit did.
pub data Report {
  frame: Int?,       // the first frame with the new routes, or none if nothing had to change
  writes: Int,       // how many register writes it took, counting any that were repeated
  moved: List<Int>,  // the monitors whose live feed took another path to make room, in order
  dark: List<Int>,   // the monitors that are black because a failed card leaves their feed no path
}

// What arming a batch took, and what taking it would do.
pub data Preview {
  writes: Int,       // how many register writes it took, counting any that were repeated
  moved: List<Int>,  // the monitors whose live feed would take another path, in order
  dark: List<Int>,   // the monitors that a failed card would leave black
}

// A chassis has one driver. A copy would go on from registers that are no longer live.
pub unique type Driver {
  roster: Roster,
  tries: Tries,
  live: Image,
  wanted: List<Int?>,
  vital: List<Bool>,  // whether each monitor is marked as vital
  cue: Cue,
} where wanted.size == live.shape.ports() and vital.size == wanted.size
  claim requests.is_valid(@wanted) and @roster.fits(@live)

  // A mark stays, whatever else is done.
  claim every pub method except [mark_vital, unmark_vital] { @vital == old @vital }

// Takes over a chassis. It only reads, and keeps the feeds that it finds, so a program can restart
// while the switch is on air. It fails if it can't read a card that has power, since there may be
// feeds on it.
//
// Listing cards as `retired` is like calling `retire` afterward, except that they can't stop it
// from starting. It does without one that can't be read, and without all of them if they would put
// a source on two monitors. That gives up their feeds.
pub fn Driver.attach(shape: Shape, tries: Tries = 4, retired: [Card] = []) -> Driver fails Problem
    uses chassis.Chassis {
  require retired.all(card => shape.has(card))
  claim Chassis.write_standby never called and Chassis.trigger never called
  claim if succeeds {
    every monitor in 0..result.wanted.size {
      result.wanted_on(monitor) == result.source_on(monitor)
    }
  }

  claim if succeeds { result.vital.all(is_vital => not is_vital) }
  claim if fails :no_answer(card) { not retired.has(card) }

  // No card's feeds are given up if it can be read, unless a source is on two monitors.
  claim if succeeds {
    result.roster.knows_all_reachable() or requests.check_one_to_one failed _
  }

  var roster = Roster(shape), live = Image.blank(shape)
  unread = roster.survey(edit live, tries)
  if unread.last_where(card => not retired.has(card)) is some(card) { fail :no_answer(card) }
  for card in retired { roster.set_retired(card, true) }
  requests.check_one_to_one(live.sources()) catch _ {
    roster.forget_retired()
    live = live.only(roster.working())
  }

  Driver.adopt(roster, tries, live)
}

// Returns a driver that wants just the pictures in `live`.
fn Driver.adopt(take roster: Roster, tries: Tries, take live: Image) -> Driver fails Problem {
  proved require roster.fits(live)
  claim succeeds or fails :shared_source(_)
  claim if succeeds { result.vital.all(is_vital => not is_vital) }
  claim if succeeds {
    identical(result.roster, roster) and every monitor in 0..result.wanted.size {
      result.wanted_on(monitor) == result.source_on(monitor)
    }
  }

  wanted = live.sources()
  requests.check_one_to_one(wanted)
  Driver { roster, tries, live, wanted, vital: List.filled(wanted.size, false), cue: Cue() }
}

// Makes all the cuts on one frame, and returns once they're live. If it fails, it has made none.
// On the same frame, it routes around cards that have failed, and brings back what dark feeds it
// can. A cut that only repeats what's wanted counts as not given, unless it contradicts another.
pub fn Driver.commit(edit self, cuts: [Cut]) -> Report fails Problem uses chassis.Chassis {
  // It keeps all the rules of `put_on_air`, since that's all that it does.
  claim never uses Chassis except [Driver.put_on_air]
  claim Driver.put_on_air.calls.size == 1
  claim before Driver.put_on_air(driver, made, is_take) {
    identical(driver, old self) and made == cuts and not is_take
  }

  claim every Driver.put_on_air(driver, _, _) returned report {
    succeeds and result == report and identical(self, driver)
  }

  claim every Driver.put_on_air(driver, _, _) failed problem {
    fails problem and identical(self, driver)
  }

  claim @is_ready_only_if_untouched()

  @put_on_air(cuts, is_take: false)
}

// Makes the cuts of a commit or a take, so both keep these rules.
fn Driver.put_on_air(edit self, cuts: [Cut], is_take: Bool) -> Report fails Problem {
  // A feed that nobody asked to change keeps its source, unless one of its cards has failed.
  claim every monitor in 0..@wanted.size {
    if not requests.mentions(cuts, monitor) and (old self).has_sound_feed(monitor) {
      @source_on(monitor) == (old self).source_on(monitor)
    }
  }

  // Nothing gets round the rules that `try_on_air` has for loading and triggering.
  claim never uses Chassis.trigger except [Driver.try_on_air]
  claim never uses Chassis.write_standby except [Driver.try_on_air]
  claim never uses Chassis except [Driver.survey, Driver.try_on_air]

  // There's one trigger at most, and a batch that fails has had none that took.
  claim Chassis.trigger.calls.size <= 1
  claim if fails {
    not Chassis.trigger returned some(_) and @keeps_air_of(old self)
  }

  claim if not is_take { @has_only_unloaded(old self) }
  claim if fails { @cue.cuts == old @cue.cuts or @cue.cuts == some(cuts) }

  claim @shape() == (old self).shape()
  claim if succeeds {
    every cut in cuts {
      0 <= cut.monitor < @wanted.size
        and @wanted[cut.monitor] == cut.source
        and (@source_on(cut.monitor) == cut.source or (old @wanted)[cut.monitor] == cut.source)
    }
  }

  claim every monitor in 0..@wanted.size {
    requests.mentions(cuts, monitor) or @wanted_on(monitor) == (old self).wanted_on(monitor)
  }

  claim if succeeds {
    every monitor in 0..@wanted.size {
      @source_on(monitor) is none or @source_on(monitor) == @wanted_on(monitor)
    }
  }

  claim if succeeds { @is_settled(result) }
  claim if succeeds { last Driver.try_on_air returned result }
  claim if succeeds or fails :no_path(_) { @roster.is_justified() }

  // Even if a valid batch fails, the record keeps nothing of a card that had lost power before it.
  claim Driver.try_on_air never called or @roster.has_seen_power()

  // A batch is only refused for want of a path if no setting of the registers could make it.
  claim if fails :no_path(_) {
    if requests.after_cuts(@wanted, cuts) returns next {
      not planner.is_routable(@usable(), @roster.working(), next, @required_feeds(next, cuts))
    }
  }

  // Of the sound feeds that nobody asked to change, the report lists those on a new middle card.
  claim if succeeds {
    every monitor in 0..@wanted.size {
      if not requests.mentions(cuts, monitor) and (old self).has_sound_feed(monitor) {
        result.moved.has(monitor) == (@middle_for(monitor) != (old self).middle_for(monitor))
      }
    }
  }

  // It only gives up on cards that keep failing once it has made as many plans as it may. Each
  // survey is followed by a plan of its own.
  claim Driver.try_on_air.calls.size <= old @tries
  claim if fails :card_failed(_) { Driver.survey.calls.size == old @tries }
  claim after Driver.survey returned _ { Driver.try_on_air called }
  claim before Driver.survey {
    after Driver.survey returned _ { Driver.try_on_air called }
  }

  batch = Batch(@wanted, cuts)
  var writes = 0
  @keep_trying((edit driver) => driver.try_on_air(batch, is_take, edit writes), may_hurry: is_take)
}

// Surveys the cards and makes an attempt. If a card fails during that, it does both again, up to
// `tries` times in all. If it `may_hurry`, the survey is hurried while the armed batch is ready.
inline fn Driver.keep_trying<T>(
  edit self,
  attempt: fn(edit Driver) -> T fails Problem,
  may_hurry: Bool = false,
) -> T fails Problem {
  var tries_left: Int = @tries
  loop {
    decreases tries_left
    invariant Chassis.trigger never called
    invariant @tries == old @tries and 1 <= tries_left
    invariant @keeps_cards_of(old self)
    invariant identical(@wanted, old @wanted) and @shape() == (old self).shape()
    invariant @roster.fits(@live)
    invariant @has_only_unloaded(old self)
    invariant Driver.survey.calls.size == @tries - tries_left
    invariant Driver.try_on_air.calls.size <= @tries - tries_left

    @survey(is_hurried: may_hurry and @is_ready())
    proof image.same_cards_same_picture(old @live, @live)
    prove every monitor in 0..@wanted.size {
      if (old self).has_powered_picture(monitor) {
        @live.path_to(monitor) == (old @live).path_to(monitor)
          and @live.source_on(monitor) == (old @live).source_on(monitor)
      }
    }

    prove every monitor in 0..@wanted.size {
      if (old self).has_sound_feed(monitor) {
        @usable().path_to(monitor) == (old @live).path_to(monitor)
          and @usable().source_on(monitor) == (old @live).source_on(monitor)
      }
    } by {
      image.picture_has_path(@live, monitor)
      image.same_cards_same_picture(@live, @usable())
      if @live.path_to(monitor) is some(path) {
        prove every stage: Stage { @roster.is_working(path.card(stage)) } by { cases stage }
      }
    }

    tries_left -= 1
    return attempt(edit self) catch :card_failed(card) {
      if tries_left <= 0 { fail :card_failed(card) }
      continue
    }
  }
}

// Brings the record up to date with the cards. One that can't be read just stays out of service.
fn Driver.survey(edit self, is_hurried: Bool = false) {
  claim identical(@wanted, old @wanted) and identical(@cue, old @cue) and @tries == old @tries
  claim @shape() == (old self).shape() and @keeps_cards_of(old self)
  claim @roster.is_justified() and @roster.has_seen_power() and @roster.fits(@live)
  claim loader.left_standby_alone() and Chassis.trigger never called
  claim if (old @roster).has_nothing_to_read() { Chassis.read_live never called }

  _ = @roster.survey(edit @live, @tries, is_hurried)
}

// The monitor shows the source that's wanted on it, through three cards that haven't failed.
spec fn Driver.has_sound_feed(self, monitor: Int) -> Bool {
  0 <= monitor < @wanted.size
    and @source_on(monitor) == @wanted[monitor]
    and @live.path_to(monitor) is some(path)
    and every stage: Stage { @roster.is_steady(path.card(stage)) }
}

// The monitor has a picture, and none of its three cards has lost power.
spec fn Driver.has_powered_picture(self, monitor: Int) -> Bool {
  0 <= monitor < @wanted.size
    and @live.path_to(monitor) is some(path)
    and every stage: Stage { @roster.has_kept_power(path.card(stage)) }
}

// What's wanted is the same, and so is each picture, retired cards or not, unless one of its cards
// has lost power.
spec fn Driver.keeps_air_of(self, before: Driver) -> Bool {
  @wanted == before.wanted and @shape() == before.shape() and every monitor in 0..@wanted.size {
    if before.has_powered_picture(monitor) {
      @live.path_to(monitor) == before.live.path_to(monitor)
    }
  }
}

// The record of each card that has kept its power is the same.
spec fn Driver.keeps_cards_of(self, before: Driver) -> Bool {
  every card: Card {
    if before.roster.has_kept_power(card) {
      @live.bank(card) == before.live.bank(card) and @roster.agrees_on(before.roster, card)
    }
  }
}

// Failed cards can't spoil the pictures, and the report has the feeds that can't have a path.
spec fn Driver.is_settled(self, report: Report) -> Bool {
  (working, dead_egress) = (@roster.working(), @roster.dead_egress())
  planner.is_sealed(@live, working, dead_egress)
    and planner.never_doubles(@live, working, dead_egress)
    and planner.lists_dark(report.dark, @live, working, @wanted)
}

// What a plan starts from: the live registers of the cards that are in service.
spec fn Driver.usable(self) -> Image { @live.only(@roster.working()) }

// The feeds that a batch has to give a path, or else be refused.
spec fn Driver.required_feeds(self, wanted: [Int?], cuts: [Cut]) -> [Cut] {
  planner.required_feeds(
    @live,
    @roster.working(),
    @roster.dead_egress(),
    @wanted,
    wanted,
    cuts,
    @vital,
  )
}

// The two drivers differ in nothing but the armed batch.
spec fn Driver.has_same_record(self, other: Driver) -> Bool {
  identical(@roster, other.roster)
    and identical(@wanted, other.wanted)
    and identical(@vital, other.vital)
    and identical(@live, other.live)
    and @tries == other.tries
}

// The same cuts are armed, and they only count as verified if they did, and nothing has been
// written or triggered since.
spec fn Driver.has_only_unloaded(self, before: Driver) -> Bool {
  @cue.cuts == before.cue.cuts
    and if @cue.progress is :verified(_) {
      @cue.progress == before.cue.progress
        and Chassis.write_standby never called
        and Chassis.trigger never called
    }
}

// The caller is never told that a batch is ready after something else has been written or
// triggered.
spec fn Driver.is_ready_only_if_untouched(self) -> Bool {
  @armed()?.is_ready != true
    or (Chassis.write_standby never called and Chassis.trigger never called)
}

fn Driver.basis(self) -> Basis {
  Basis { cards: @roster.standings(), live: @live.only(@roster.working()), wanted: @wanted }
}

fn Driver.is_ready(self) -> Bool { @cue.is_ready(@basis(), @vital) }

// What a heal would do, with the cards that were working at the last survey.
fn Driver.plan_heal(self) -> planner.Plan {
  working = @roster.working()
  planner.plan_heal(@live.only(working), working, @roster.dead_egress(), @wanted, @vital)
}

// Plans, loads and triggers a batch, with the cards that were working at the last survey.
fn Driver.try_on_air(edit self, batch: Batch, is_take: Bool, edit writes: Int) -> Report
    fails Problem {
  require batch.wanted.size == @wanted.size

  spec required = (old self).required_feeds(batch.wanted, batch.cuts)

  // A feed that's live, and is still wanted, shows the same source after the trigger.
  claim if succeeds {
    planner.is_faithful((old self).usable(), @live, batch.wanted, required)
      and @wanted == batch.wanted
  }

  // No batch blacks out a live feed that it doesn't change, and that a heal would have kept.
  claim if succeeds and batch.wanted != old @wanted and (old self).plan_heal() returns heal {
    planner.keeps_common_feeds(old @live, heal.target, @live, batch.wanted)
  }

  claim if succeeds { planner.makes_changes(@live, old @wanted, batch.cuts) }

  // Scarce links go to the vital monitors first.
  claim if succeeds {
    planner.serves_in_order(
      (old self).usable(),
      @live,
      @roster.working(),
      batch.wanted,
      required,
      @vital,
    )
  }

  claim if fails {
    @has_same_record(old self) and not Chassis.trigger returned some(_)
  }

  claim if succeeds {
    @is_settled(result)
      and planner.lists_moved(result.moved, (old self).usable(), @live, batch.wanted)
  }

  claim if succeeds {
    every monitor in 0..batch.wanted.size {
      if (old self).usable().source_on(monitor) == batch.wanted[monitor] {
        result.moved.has(monitor)
          == (@middle_for(monitor) != (old self).usable().path_to(monitor)?.via)
      }
    }
  }

  claim if fails :no_path(_) {
    not planner.is_routable(@usable(), @roster.working(), batch.wanted, required)
  }

  claim @tries == old @tries and @roster.working() == (old @roster).working()
  claim @roster.dead_egress() == (old @roster).dead_egress() and @roster.fits(@live)
  claim if fails :card_failed(_) { Chassis.trigger never called }
  claim if fails {
    @cue.cuts == old @cue.cuts or (fails :no_sync and @cue.cuts == some(batch.cuts))
  }

  claim Chassis.read_live never called
  claim if succeeds and result.frame is none { loader.left_standby_alone() }
  claim if not is_take { @has_only_unloaded(old self) }

  // A card that wasn't verified has to be read again before it's used.
  claim if succeeds {
    @roster.knows_only_working() and @roster.is_without_retired(old @roster)
  }

  // The trigger only follows a load that passed verification, and what was loaded is what the
  // driver then takes to be live.
  claim Chassis.trigger.calls.size <= 1
  claim before Chassis.trigger { last Driver.plan_load returned load and last_load_was(load) }

  claim never uses Chassis.write_standby except [Driver.load_for_commit, Driver.load_for_take]
  claim if succeeds and result.frame is not none {
    (any Driver.load_for_commit returned loaded { loaded == @live })
      or any Driver.load_for_take returned loaded { loaded == @live }
  }

  claim if succeeds and @live != (old self).usable() {
    Chassis.trigger returned result.frame and result.frame is not none
  }

  load = @plan_load(batch)
  var loaded = load.target, frame: Int? = none
  if load.needs_trigger {
    loaded = if is_take {
      @load_for_take(batch.cuts, load, edit writes)
    } else {
      @load_for_commit(load, edit writes)
    }

    frame = Chassis.trigger() else fail :no_sync
    @cue.note_trigger()
  }

  Load { moved, dark, .. } = take load
  proof planner.moved_changes_middle(moved, @usable(), loaded, batch.wanted, required)
  @roster.forget_retired()
  (@live, @wanted) = (loaded, copy batch.wanted)
  Report { frame, writes, moved, dark }
}

// A batch's plan, with what it starts from.
type Load {
  cards: List<Card>,  // the cards in service
  live: Image,        // what their live registers hold
  target: Image,      // These four are as in `planner.Plan`.
  loose: RegisterSet,
  moved: List<Int>,
  dark: List<Int>,
  needs_trigger: Bool,
}

// Plans a batch for the cards that were working at the last survey.
fn Driver.plan_load(self, batch: Batch) -> Load fails Problem uses nothing {
  require batch.wanted.size == @wanted.size

  claim if succeeds { @is_start_of(result) }
  claim if succeeds {
    every loaded: Image {
      if loaded.matches_except(result.target, result.loose) {
        @is_served_by(result, loaded, batch.wanted, @required_feeds(batch.wanted, batch.cuts))
          and planner.makes_changes(loaded, @wanted, batch.cuts)
      }
    }
  }

  claim if succeeds and batch.wanted != @wanted and @plan_heal() returns heal {
    every loaded: Image {
      if loaded.matches_except(result.target, result.loose) {
        planner.keeps_common_feeds(@live, heal.target, loaded, batch.wanted)
      }
    }
  }

  claim if fails {
    fails :no_path(_)
      and not planner.is_routable(
        @usable(),
        @roster.working(),
        batch.wanted,
        @required_feeds(batch.wanted, batch.cuts),
      )
  }

  cards = @roster.working()
  live = @live.only(cards)
  dead_egress = @roster.dead_egress()
  rescues = planner.rescues_for(@live, cards, dead_egress, @wanted, batch.wanted, @vital)
  changes = requests.without_repeats(@wanted, batch.cuts)
  prove @required_feeds(batch.wanted, batch.cuts) == rescues + changes
  planner.Plan { target, loose, moved, dark } =
    planner.plan(live, cards, dead_egress, batch.wanted, rescues, changes, @vital)
  prove every loaded: Image {
    if loaded.matches_except(target, loose) {
      every cut in rescues { loaded.source_on(cut.monitor) == batch.wanted[cut.monitor] }
    }
  }

  Load { cards, live, target, loose, moved, dark, needs_trigger: target != live }
}

// The load is for the switch as the driver sees it, and leaves loose the links that only serve a
// dead egress card.
spec fn Driver.is_start_of(self, load: Load) -> Bool {
  load.cards == @roster.working()
    and load.live == @usable()
    and load.needs_trigger == (load.target != load.live)
    and planner.spares_dead_egress(load.loose, load.target, load.cards, @roster.dead_egress())
}

// With `loaded` in the standby registers, a trigger would keep all of the planner's guarantees.
spec fn Driver.is_served_by(
  self,
  load: Load,
  loaded: Image,
  wanted: [Int?],
  required: [Cut],
) -> Bool {
  planner.keeps_guarantees(
    loaded,
    load.moved,
    load.dark,
    @usable(),
    @roster.working(),
    @roster.dead_egress(),
    wanted,
    required,
    @vital,
  )
}

// A commit or a take has loaded and verified just this.
spec fn last_load_was(load: Load) -> Bool {
  (last Driver.load_for_commit(_, given, _) returned _ and given == load)
    or (last Driver.load_for_take(_, _, given, _) returned _ and given == load)
}

// The latest load was of this plan, and it passed verification and returned `loaded`.
spec fn Load.was_verified_as(self, loaded: Image) -> Bool {
  loader.has_loaded(@cards, @live, @target, loaded)
}

// Gets a commit's plan into the standby registers, and returns what they then hold.
fn Driver.load_for_commit(edit self, load: Load, edit writes: Int) -> Image fails Problem {
  proved require @is_start_of(load)
  claim @has_same_record(old self)
    and @has_only_unloaded(old self)
    and @cue.progress is not :verified(_)
  claim never uses Chassis except [loader.load, Chassis.status]
  claim succeeds or fails :no_answer(_) or fails :not_verified(_) or fails :card_failed(_)
  claim if succeeds {
    result.matches_except(load.target, load.loose) and load.was_verified_as(result)
  }

  claim if succeeds {
    after loader.load returned _ { Roster.check_after_load(old @roster) returned _ }
  }

  claim before Chassis.write_standby(register, _) { not load.loose.has(register) }
  claim if fails :not_verified(register) { not load.loose.has(register) }

  @cue.note_load()
  loaded = loader.load(
    load.cards,
    load.live,
    load.target,
    load.loose,
    @tries,
    edit writes,
  ) catch problem {
    fail @roster.blame(problem)
  }

  @roster.check_after_load()
  loaded
}

// The same for a take, which may only have to check an earlier load. The batch is then ready, in
// case the trigger fails.
fn Driver.load_for_take(edit self, cuts: [Cut], load: Load, edit writes: Int) -> Image
    fails Problem {
  proved require @is_start_of(load)
  claim @has_same_record(old self)
  claim if succeeds {
    @has_armed(cuts, load)
  } else {
    @has_only_unloaded(old self) and @cue.progress is not :verified(_)
  }

  claim never uses Chassis except [loader.load, loader.recheck, Chassis.status]
  claim succeeds or fails :no_answer(_) or fails :not_verified(_) or fails :card_failed(_)
  claim if succeeds {
    result.matches_except(load.target, load.loose)
      and (load.was_verified_as(result) or (old self).has_rechecked(load, result))
  }

  claim if succeeds {
    Cue.load_on_cue returned _
      and after Cue.load_on_cue returned _ { Roster.check_after_load(old @roster) returned _ }
  }

  claim before Chassis.write_standby(register, _) { not load.loose.has(register) }
  claim if fails :not_verified(register) { not load.loose.has(register) }

  basis = @basis()
  loaded = @cue.load_on_cue(
    basis,
    @vital,
    load.cards,
    load.target,
    load.loose,
    @tries,
    edit writes,
  ) catch problem {
    fail @roster.blame(problem)
  }

  @roster.check_after_load()
  @cue.arm(cuts, basis, @vital, load.target, load.dark)
  loaded
}

// An earlier call verified this load for the switch as it is now. This one has written nothing, and
// has found that load intact.
spec fn Driver.has_rechecked(self, load: Load, loaded: Image) -> Bool {
  @cue.is_ready_with(@basis(), @vital, load.target)
    and Chassis.write_standby never called
    and loader.is_intact(load.cards, load.live, load.target, loaded)
}

// These cuts are armed, and count as verified for just this load and the switch as it is now.
spec fn Driver.has_armed(self, cuts: [Cut], load: Load) -> Bool {
  @cue.cuts == some(cuts)
    and @cue.progress is :verified(Verified { basis, vital, target, .. })
    and basis == @basis()
    and vital == @vital
    and target == load.target
}

// Loads a batch ahead of its cue. If that succeeds, it's the armed batch, and is ready.
fn Driver.load_ahead(edit self, cuts: [Cut], load: Load, edit writes: Int) fails Problem {
  proved require @is_start_of(load)
  claim @has_same_record(old self) and Chassis.trigger never called
  claim if succeeds {
    @has_armed(cuts, load)
  } else {
    @has_only_unloaded(old self) and @cue.progress is not :verified(_)
  }

  claim never uses Chassis except [loader.load, Chassis.status]
  claim succeeds or fails :no_answer(_) or fails :not_verified(_) or fails :card_failed(_)
  claim load.needs_trigger or succeeds
  claim not load.needs_trigger or Driver.try_unload never called
  claim if succeeds and load.needs_trigger {
    last Cue.load returned loaded
      and loaded.matches_except(load.target, load.loose)
      and load.was_verified_as(loaded)
      and after Cue.load returned _ { Roster.check_after_load(old @roster) returned _ }
  }

  // It may write a loose register, to put back an armed value, but never fails over one.
  claim if fails :not_verified(register) { not load.loose.has(register) }

  if load.needs_trigger {
    _ = @cue.load(
      load.cards,
      load.live,
      load.target,
      load.loose,
      @tries,
      edit writes,
    ) catch problem {
      fail @roster.blame(problem)
    }

    @roster.check_after_load()
  } else if @cue.has_values_to_unload() {
    // This batch needs no trigger, so it's ready even if the one that it replaces can't be
    // unloaded.
    @try_unload(edit writes) catch _ {}
  }

  @cue.arm(cuts, @basis(), @vital, load.target, load.dark)
}

// Commits an empty batch. Call it often, as on each idle frame, so that a card's failure or return
// doesn't have to wait for the next cut. With nothing armed, it doesn't use the bus unless there's
// something to do.
//
// If the air needs no change, it reads back a few registers of a ready batch, and loads an armed
// batch that fails that check or isn't ready. Its report then counts those writes, and `armed` says
// whether that worked.
pub fn Driver.heal(edit self) -> Report fails Problem uses chassis.Chassis {
  claim never uses Chassis except [Driver.commit, Driver.reload]
  claim Driver.commit.calls.size == 1
  claim before Driver.commit(_, cuts) { cuts.is_empty() }
  claim every Driver.commit(driver, _) failed problem { fails problem and identical(self, driver) }

  // Whatever becomes of the armed batch, the air and the report of it are the commit's.
  claim every Driver.commit(driver, _) returned air {
    succeeds and @has_same_record(driver) and result == Report { ..air, writes: result.writes }
  }

  claim @cue.cuts == old @cue.cuts

  var report = @commit([])
  if report.frame is none { @reload(edit report.writes) }
  report
}

// Loads the armed batch if it isn't ready, or if one of its next few registers doesn't read back.
// It makes just one plan, since a card that fails meanwhile may have broken live feeds, and the
// next heal should see to those first.
fn Driver.reload(edit self, edit writes: Int) {
  claim @has_same_record(old self) and @cue.cuts == old @cue.cuts
  claim never uses Chassis except [Driver.try_reload, loader.reads_back]
  claim Chassis.trigger never called
  claim if old @cue.cuts is none {
    Driver.try_reload never called and loader.reads_back never called
  }

  // A ready batch gets one short check, and is loaded again just if it fails that.
  claim loader.reads_back.calls.size <= 1
  claim before loader.reads_back(settings, _) { settings.size <= 32 }
  claim if (old self).armed()?.is_ready == true {
    (loader.reads_back returned true
        and Driver.try_reload never called
        and @armed() == (old self).armed())
      or (loader.reads_back returned false and Driver.try_reload called)
  }

  cuts = @cue.cuts else return
  if @is_ready() and loader.reads_back(@cue.next_checks(), @tries) { return }
  @try_reload(cuts, edit writes) catch problem { @cue.note_failure(problem) }
}

// The fault that last failed the batch is tried first, so that a heal stays quick while it lasts.
fn Driver.try_reload(edit self, cuts: [Cut], edit writes: Int) fails Problem {
  claim @has_same_record(old self) and Chassis.trigger never called
  claim if succeeds { @cue.cuts == some(cuts) } else { @cue.cuts == old @cue.cuts }
  claim Driver.plan_load called or requests.after_cuts failed _
  claim if succeeds {
    last Driver.plan_load returned load and Driver.load_ahead(_, cuts, load, _) returned _
  }

  claim never uses Chassis except [loader.retry_fault, Driver.load_ahead, Chassis.status]
  claim before loader.retry_fault { Driver.load_ahead never called }
  claim loader.retry_fault never failed or Driver.load_ahead never called
  claim if fails :not_verified(register) {
    last Driver.plan_load returned load and not load.loose.has(register)
  }

  load = @plan_load(Batch(@wanted, cuts))
  if load.needs_trigger and @cue.problem() is some(fault) {
    loader.retry_fault(
      fault,
      load.cards,
      load.live,
      load.target,
      load.loose,
      @tries,
      edit writes,
    ) catch problem {
      fail @roster.blame(problem)
    }
  }

  @load_ahead(cuts, load, edit writes)
}

// Does all of a commit's work except the trigger, and fails as a commit does. The batch replaces
// any that was armed, unless this fails. An empty one shows what retiring a card would cost.
pub fn Driver.arm(edit self, cuts: [Cut]) -> Preview fails Problem uses chassis.Chassis {
  claim Chassis.trigger never called and @keeps_air_of(old self)
  claim never uses Chassis.write_standby except [Driver.load_ahead]
  claim if succeeds {
    @armed() is some(armed) and armed.cuts == cuts and armed.is_ready and armed.problem is none
  } else {
    @has_only_unloaded(old self) and @is_ready_only_if_untouched()
  }

  claim if succeeds {
    last Driver.plan_load returned load
      and Driver.load_ahead(_, cuts, load, _) returned _
      and result.moved == load.moved
      and result.dark == load.dark
  }

  batch = Batch(@wanted, cuts)
  var writes = 0
  @keep_trying((edit driver) => driver.try_arm(batch, edit writes))
}

fn Driver.try_arm(edit self, batch: Batch, edit writes: Int) -> Preview fails Problem {
  load = @plan_load(batch)
  @load_ahead(batch.cuts, load, edit writes)
  Preview { writes, moved: load.moved, dark: load.dark }
}

// The batch that's armed, if there is one.
pub fn Driver.armed(self) -> Armed? uses nothing { @cue.describe(@basis(), @vital) }

// Gives what a commit of the armed cuts would give now. It disarms them, unless it fails. If
// they're ready, and nothing has gone wrong since, it only reads each card once.
pub fn Driver.take(edit self) -> Report fails Problem uses chassis.Chassis {
  // It keeps all the rules of `put_on_air`, which it calls once, with the armed cuts.
  claim never uses Chassis except [Driver.put_on_air]
  claim Driver.put_on_air.calls.size == Int(old @cue.cuts is not none)
  claim before Driver.put_on_air(driver, made, _) {
    identical(driver, old self) and old @cue.cuts == some(made)
  }

  claim every Driver.put_on_air(driver, _, _) returned report {
    succeeds and result == report and @has_same_record(driver)
  }

  claim every Driver.put_on_air(driver, _, _) failed problem {
    fails problem and @has_same_record(driver)
  }

  claim if old @cue.cuts is none { fails :nothing_armed and identical(self, old self) }
  claim if succeeds { @armed() is none } else { @cue.cuts == old @cue.cuts }

  cuts = @cue.cuts else fail :nothing_armed
  report = @put_on_air(cuts, is_take: true) catch reason {
    // If only the trigger failed, the batch is loaded and ready.
    if reason != :no_sync { @cue.note_failure(reason) }
    fail reason
  }

  @cue.disarm()
  report
}

// Disarms the batch, even if it then fails to put the standby registers back. Returns how many
// writes that took. With nothing armed, it does nothing.
pub fn Driver.cancel(edit self) -> Int fails Problem uses chassis.Chassis {
  claim @armed() is none
  claim Chassis.trigger never called and @keeps_air_of(old self)
  claim if old @cue.cuts is none {
    succeeds and result == 0 and identical(self, old self) and loader.left_standby_alone()
  } else if succeeds {
    last Driver.try_unload returned _
  }

  if @cue.cuts is none { return 0 }
  @cue.disarm()

  // The caller can't cancel twice, so a card's failure mustn't leave the others loaded.
  var writes = 0
  @keep_trying((edit driver) => driver.try_unload(edit writes))
  writes
}

// Makes the working cards' standby registers equal to their live ones, apart from the stray values
// that a heal would leave.
fn Driver.try_unload(edit self, edit writes: Int) fails Problem {
  claim @has_same_record(old self) and Chassis.trigger never called
  claim @cue.cuts == old @cue.cuts and @cue.progress == old @cue.progress
  claim if succeeds {
    last loader.load(cards, _, target, _, _, _) returned _
      and cards == @roster.working()
      and target == @usable()
  }

  working = @roster.working()
  live = @live.only(working)
  loose = @plan_heal().loose
  @cue.unload(working, live, loose, @tries, edit writes) catch reason {
    @roster.check_unchanged()
    fail reason
  }
}

// From the next commit on, treats a card as failed although it has power. This is for one that
// keeps failing verification, or is about to be pulled. A middle card's feeds move to the others
// with no break in the picture, if a heal would find room for them.
pub fn Driver.retire(edit self, card: Card) {
  require @shape().has(card)

  @roster.set_retired(card, true)
}

// Undoes `retire`, from the next commit on.
pub fn Driver.reinstate(edit self, card: Card) {
  require @shape().has(card)

  @roster.set_retired(card, false)
}

// RegisterSet a monitor as one of those that matter most, from the next commit, heal, arming or
// take on. If failed cards leave too few links, its feed gets a new path before those of other
// monitors do. It never takes one from a feed on working cards, or from a cut. While there's room
// for every feed, the mark changes nothing.
pub fn Driver.mark_vital(edit self, monitor: Int) uses nothing {
  require 0 <= monitor < @shape().ports()
  claim identical(self, Driver { ..old self, vital: (old @vital).with_item_at(monitor, true) })

  @vital[monitor] = true
}

// Undoes `mark_vital`.
pub fn Driver.unmark_vital(edit self, monitor: Int) uses nothing {
  require 0 <= monitor < @shape().ports()
  claim identical(self, Driver { ..old self, vital: (old @vital).with_item_at(monitor, false) })

  @vital[monitor] = false
}

// The monitors that are marked as vital, in order.
pub fn Driver.vital_monitors(self) -> List<Int> {
  claim every monitor: Int { result.has(monitor) == (@vital.get(monitor) == true) }
  claim planner.is_ascending(result)

  var monitors = List<Int>()
  for monitor, is_vital in @vital {
    if is_vital { monitors.push(monitor) }
  }

  monitors
}

// The cards that are retired, or whose registers weren't known when the driver last looked.
pub fn Driver.failed_cards(self) -> List<Card> { @roster.failed() }

// The source that a monitor shows, or none if it's black or on a card whose registers aren't known.
pub fn Driver.source_on(self, monitor: Int) -> Int? {
  require 0 <= monitor < @shape().ports()

  @live.source_on(monitor)
}

// The source that was last asked for on a monitor, even if the feed is dark.
pub fn Driver.wanted_on(self, monitor: Int) -> Int? {
  require 0 <= monitor < @shape().ports()

  @wanted[monitor]
}

// The slot of the middle card that carries a monitor's feed, if `source_on` finds one.
pub fn Driver.middle_for(self, monitor: Int) -> Pin? {
  require 0 <= monitor < @shape().ports()
  claim result
    == if @source_on(monitor) is none {
      none
    } else {
      @live.at(image.jack(@shape(), monitor).register())
    }

  @live.path_to(monitor)?.via
}

pub fn Driver.shape(self) -> Shape { @live.shape }
