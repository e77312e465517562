// The terms in which the driver's claims are stated. None of this is ever run.

part of crosspoint

// The monitor shows the source that's wanted on it, through three cards that haven't failed.
spec fn Driver.has_sound_feed(self, monitor: Int) -> Bool {
  0 <= monitor < @wanted.size
    and @source_on(monitor) == @wanted[monitor]
    and @live.path_to(monitor) is some(path)
    and every stage: Stage { @roster.is_steady(path.card(stage)) }
}

// The monitor has a picture, and none of its three cards has lost power.
spec fn Driver.has_powered_picture(self, monitor: Int) -> Bool {
  0 <= monitor < @wanted.size
    and @live.path_to(monitor) is some(path)
    and every stage: Stage { @roster.has_kept_power(path.card(stage)) }
}

// What's wanted is the same, and so is each picture, retired cards or not, unless one of its cards
// has lost power.
spec fn Driver.keeps_air_of(self, before: Driver) -> Bool {
  @wanted == before.wanted and @shape() == before.shape() and every monitor in 0..@wanted.size {
    if before.has_powered_picture(monitor) {
      @live.path_to(monitor) == before.live.path_to(monitor)
    }
  }
}

// The record of each card that has kept its power is the same.
spec fn Driver.keeps_cards_of(self, before: Driver) -> Bool {
  every card: Card {
    if before.roster.has_kept_power(card) {
      @live.bank(card) == before.live.bank(card) and @roster.agrees_on(before.roster, card)
    }
  }
}

// Failed cards can't spoil the pictures, and the report has the feeds that can't have a path.
spec fn Driver.is_settled(self, report: Report) -> Bool {
  (working, dead_egress) = (@roster.working(), @roster.dead_egress())
  planner.is_sealed(@live, working, dead_egress)
    and planner.never_doubles(@live, working, dead_egress)
    and planner.lists_dark(report.dark, @live, working, @wanted)
}

// What a plan starts from: the live registers of the cards that are in service.
spec fn Driver.usable(self) -> Image { @live.only(@roster.working()) }

// The feeds that a batch has to give a path, or else be refused.
spec fn Driver.required_feeds(self, wanted: [Int?], cuts: [Cut]) -> [Cut] {
  planner.required_feeds(
    @live,
    @roster.working(),
    @roster.dead_egress(),
    @wanted,
    wanted,
    cuts,
    @vital,
  )
}

// The two drivers differ in nothing but the armed batch.
spec fn Driver.has_same_record(self, other: Driver) -> Bool {
  identical(@roster, other.roster)
    and identical(@wanted, other.wanted)
    and identical(@vital, other.vital)
    and identical(@live, other.live)
    and @tries == other.tries
}

// The same cuts are armed, and they only count as verified if they did, and nothing has been
// written or triggered since.
spec fn Driver.has_only_unloaded(self, before: Driver) -> Bool {
  @cue.cuts == before.cue.cuts
    and if @cue.progress is :verified(_) {
      @cue.progress == before.cue.progress
        and Chassis.write_standby never called
        and Chassis.trigger never called
    }
}

// The caller is never told that a batch is ready after something else has been written or
// triggered.
spec fn Driver.is_ready_only_if_untouched(self) -> Bool {
  @armed()?.is_ready != true
    or (Chassis.write_standby never called and Chassis.trigger never called)
}

// The load is for the switch as the driver sees it, and leaves loose the links that only serve a
// dead egress card.
spec fn Driver.is_start_of(self, load: Load) -> Bool {
  load.cards == @roster.working()
    and load.live == @usable()
    and load.needs_trigger == (load.target != load.live)
    and planner.spares_dead_egress(load.loose, load.target, load.cards, @roster.dead_egress())
}

// With `loaded` in the standby registers, a trigger would keep all of the planner's guarantees.
spec fn Driver.is_served_by(
  self,
  load: Load,
  loaded: Image,
  wanted: [Int?],
  required: [Cut],
) -> Bool {
  planner.keeps_guarantees(
    loaded,
    load.moved,
    load.dark,
    @usable(),
    @roster.working(),
    @roster.dead_egress(),
    wanted,
    required,
    @vital,
  )
}

// A commit or a take has loaded and verified just this.
spec fn last_load_was(load: Load) -> Bool {
  (last Driver.load_for_commit(_, given, _) returned _ and given == load)
    or (last Driver.load_for_take(_, _, given, _) returned _ and given == load)
}

// An earlier call verified this load for the switch as it is now. This one has written nothing, and
// has found that load intact.
spec fn Driver.has_rechecked(self, load: Load, loaded: Image) -> Bool {
  @cue.is_ready_with(@basis(), @vital, load.target)
    and Chassis.write_standby never called
    and loader.is_intact(load.cards, load.live, load.target, loaded)
}

// These cuts are armed, and count as verified for just this load and the switch as it is now.
spec fn Driver.has_armed(self, cuts: [Cut], load: Load) -> Bool {
  @cue.cuts == some(cuts)
    and @cue.progress is :verified(Verified { basis, vital, target, .. })
    and basis == @basis()
    and vital == @vital
    and target == load.target
}
