// A commit and a take, which are the two jobs that fire the trigger.

part of crosspoint

// Makes the cuts of a commit or a take, so both keep these rules.
fn Driver.put_on_air(edit self, cuts: [Cut], is_take: Bool) -> Report fails Problem {
  // A feed that nobody asked to change keeps its source, unless one of its cards has failed.
  claim every monitor in 0..@wanted.size {
    if not requests.mentions(cuts, monitor) and (old self).has_sound_feed(monitor) {
      @source_on(monitor) == (old self).source_on(monitor)
    }
  }

  // Nothing gets round the rules that `try_on_air` has for loading and triggering.
  claim never uses Chassis.trigger except [Driver.try_on_air]
  claim never uses Chassis.write_standby except [Driver.try_on_air]
  claim never uses Chassis except [Driver.survey, Driver.try_on_air]

  // There's one trigger at most, and a batch that fails has had none that took.
  claim Chassis.trigger.calls.size <= 1
  claim if fails {
    not Chassis.trigger returned some(_) and @keeps_air_of(old self)
  }

  claim if not is_take { @has_only_unloaded(old self) }
  claim if fails { @cue.cuts == old @cue.cuts or @cue.cuts == some(cuts) }

  claim @shape() == (old self).shape()
  claim if succeeds {
    every cut in cuts {
      0 <= cut.monitor < @wanted.size
        and @wanted[cut.monitor] == cut.source
        and (@source_on(cut.monitor) == cut.source or (old @wanted)[cut.monitor] == cut.source)
    }
  }

  claim every monitor in 0..@wanted.size {
    requests.mentions(cuts, monitor) or @wanted_on(monitor) == (old self).wanted_on(monitor)
  }

  claim if succeeds {
    every monitor in 0..@wanted.size {
      @source_on(monitor) is none or @source_on(monitor) == @wanted_on(monitor)
    }
  }

  claim if succeeds { @is_settled(result) }
  claim if succeeds { last Driver.try_on_air returned result }
  claim if succeeds or fails :no_path(_) { @roster.is_justified() }

  // Even if a valid batch fails, the record keeps nothing of a card that had lost power before it.
  claim Driver.try_on_air never called or @roster.has_seen_power()

  // A batch is only refused for want of a path if no setting of the registers could make it.
  claim if fails :no_path(_) {
    if requests.after_cuts(@wanted, cuts) returns next {
      not planner.is_routable(@usable(), @roster.working(), next, @required_feeds(next, cuts))
    }
  }

  // Of the sound feeds that nobody asked to change, the report lists those on a new middle card.
  claim if succeeds {
    every monitor in 0..@wanted.size {
      if not requests.mentions(cuts, monitor) and (old self).has_sound_feed(monitor) {
        result.moved.has(monitor) == (@middle_for(monitor) != (old self).middle_for(monitor))
      }
    }
  }

  // It only gives up on cards that keep failing once it has made as many plans as it may. Each
  // survey is followed by a plan of its own.
  claim Driver.try_on_air.calls.size <= old @tries
  claim if fails :card_failed(_) { Driver.survey.calls.size == old @tries }
  claim after Driver.survey returned _ { Driver.try_on_air called }
  claim before Driver.survey {
    after Driver.survey returned _ { Driver.try_on_air called }
  }

  batch = Batch(@wanted, cuts)
  var writes = 0
  @keep_trying((edit driver) => driver.try_on_air(batch, is_take, edit writes), may_hurry: is_take)
}

// Plans, loads and triggers a batch, with the cards that were working at the last survey.
fn Driver.try_on_air(edit self, batch: Batch, is_take: Bool, edit writes: Int) -> Report
    fails Problem {
  require batch.wanted.size == @wanted.size

  spec required = (old self).required_feeds(batch.wanted, batch.cuts)

  // A feed that's live, and is still wanted, shows the same source after the trigger.
  claim if succeeds {
    planner.is_faithful((old self).usable(), @live, batch.wanted, required)
      and @wanted == batch.wanted
  }

  // No batch blacks out a live feed that it doesn't change, and that a heal would have kept.
  claim if succeeds and batch.wanted != old @wanted and (old self).plan_heal() returns heal {
    planner.keeps_common_feeds(old @live, heal.target, @live, batch.wanted)
  }

  claim if succeeds { planner.makes_changes(@live, old @wanted, batch.cuts) }

  // Scarce links go to the vital monitors first.
  claim if succeeds {
    planner.serves_in_order(
      (old self).usable(),
      @live,
      @roster.working(),
      batch.wanted,
      required,
      @vital,
    )
  }

  claim if fails {
    @has_same_record(old self) and not Chassis.trigger returned some(_)
  }

  claim if succeeds {
    @is_settled(result)
      and planner.lists_moved(result.moved, (old self).usable(), @live, batch.wanted)
  }

  claim if succeeds {
    every monitor in 0..batch.wanted.size {
      if (old self).usable().source_on(monitor) == batch.wanted[monitor] {
        result.moved.has(monitor)
          == (@middle_for(monitor) != (old self).usable().path_to(monitor)?.via)
      }
    }
  }

  claim if fails :no_path(_) {
    not planner.is_routable(@usable(), @roster.working(), batch.wanted, required)
  }

  claim @tries == old @tries and @roster.working() == (old @roster).working()
  claim @roster.dead_egress() == (old @roster).dead_egress() and @roster.fits(@live)
  claim if fails :card_failed(_) { Chassis.trigger never called }
  claim if fails {
    @cue.cuts == old @cue.cuts or (fails :no_sync and @cue.cuts == some(batch.cuts))
  }

  claim Chassis.read_live never called
  claim if succeeds and result.frame is none { loader.left_standby_alone() }
  claim if not is_take { @has_only_unloaded(old self) }

  // A card that wasn't verified has to be read again before it's used.
  claim if succeeds {
    @roster.knows_only_working() and @roster.is_without_retired(old @roster)
  }

  // The trigger only follows a load that passed verification, and what was loaded is what the
  // driver then takes to be live.
  claim Chassis.trigger.calls.size <= 1
  claim before Chassis.trigger { last Driver.plan_load returned load and last_load_was(load) }

  claim never uses Chassis.write_standby except [Driver.load_for_commit, Driver.load_for_take]
  claim if succeeds and result.frame is not none {
    (any Driver.load_for_commit returned loaded { loaded == @live })
      or any Driver.load_for_take returned loaded { loaded == @live }
  }

  claim if succeeds and @live != (old self).usable() {
    Chassis.trigger returned result.frame and result.frame is not none
  }

  load = @plan_load(batch)
  var loaded = load.target, frame: Int? = none
  if load.needs_trigger {
    loaded = if is_take {
      @load_for_take(batch.cuts, load, edit writes)
    } else {
      @load_for_commit(load, edit writes)
    }

    frame = Chassis.trigger() else fail :no_sync
    @cue.note_trigger()
  }

  Load { moved, dark, .. } = take load
  proof planner.moved_changes_middle(moved, @usable(), loaded, batch.wanted, required)
  @roster.forget_retired()
  (@live, @wanted) = (loaded, copy batch.wanted)
  Report { frame, writes, moved, dark }
}

// Gets a commit's plan into the standby registers, and returns what they then hold.
fn Driver.load_for_commit(edit self, load: Load, edit writes: Int) -> Image fails Problem {
  proved require @is_start_of(load)
  claim @has_same_record(old self)
    and @has_only_unloaded(old self)
    and @cue.progress is not :verified(_)
  claim never uses Chassis except [loader.load, Chassis.status]
  claim succeeds or fails :no_answer(_) or fails :not_verified(_) or fails :card_failed(_)
  claim if succeeds {
    result.matches_except(load.target, load.loose) and load.was_verified_as(result)
  }

  claim if succeeds {
    after loader.load returned _ { Roster.check_after_load(old @roster) returned _ }
  }

  claim before Chassis.write_standby(register, _) { not load.loose.has(register) }
  claim if fails :not_verified(register) { not load.loose.has(register) }

  @cue.note_load()
  loaded = loader.load(
    load.cards,
    load.live,
    load.target,
    load.loose,
    @tries,
    edit writes,
  ) catch problem {
    fail @roster.blame(problem)
  }

  @roster.check_after_load()
  loaded
}

// The same for a take, which may only have to check an earlier load. The batch is then ready, in
// case the trigger fails.
fn Driver.load_for_take(edit self, cuts: [Cut], load: Load, edit writes: Int) -> Image
    fails Problem {
  proved require @is_start_of(load)
  claim @has_same_record(old self)
  claim if succeeds {
    @has_armed(cuts, load)
  } else {
    @has_only_unloaded(old self) and @cue.progress is not :verified(_)
  }

  claim never uses Chassis except [loader.load, loader.recheck, Chassis.status]
  claim succeeds or fails :no_answer(_) or fails :not_verified(_) or fails :card_failed(_)
  claim if succeeds {
    result.matches_except(load.target, load.loose)
      and (load.was_verified_as(result) or (old self).has_rechecked(load, result))
  }

  claim if succeeds {
    Cue.load_on_cue returned _
      and after Cue.load_on_cue returned _ { Roster.check_after_load(old @roster) returned _ }
  }

  claim before Chassis.write_standby(register, _) { not load.loose.has(register) }
  claim if fails :not_verified(register) { not load.loose.has(register) }

  basis = @basis()
  loaded = @cue.load_on_cue(load, basis, @vital, @tries, edit writes) catch problem {
    fail @roster.blame(problem)
  }

  @roster.check_after_load()
  @cue.arm(cuts, load, basis, @vital)
  loaded
}
