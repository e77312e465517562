// The jobs that only change the standby registers: an arming, a heal's reload and a cancel.

part of crosspoint

// Plans and loads a batch, with the cards that were working at the last survey.
fn Driver.try_arm(edit self, batch: Batch, edit writes: Int) -> Preview fails Problem {
  load = @plan_load(batch)
  @load_ahead(batch.cuts, load, edit writes)
  Preview { writes, moved: load.moved, dark: load.dark }
}

// Loads a batch ahead of its cue. If that succeeds, it's the armed batch, and is ready.
fn Driver.load_ahead(edit self, cuts: [Cut], load: Load, edit writes: Int) fails Problem {
  proved require @is_start_of(load)
  claim @has_same_record(old self) and Chassis.trigger never called
  claim if succeeds {
    @has_armed(cuts, load)
  } else {
    @has_only_unloaded(old self) and @cue.progress is not :verified(_)
  }

  claim never uses Chassis except [loader.load, Chassis.status]
  claim succeeds or fails :no_answer(_) or fails :not_verified(_) or fails :card_failed(_)
  claim load.needs_trigger or succeeds
  claim not load.needs_trigger or Driver.try_unload never called
  claim if succeeds and load.needs_trigger {
    last Cue.load returned loaded
      and loaded.matches_except(load.target, load.loose)
      and load.was_verified_as(loaded)
      and after Cue.load returned _ { Roster.check_after_load(old @roster) returned _ }
  }

  // It may write a loose register, to put back an armed value, but never fails over one.
  claim if fails :not_verified(register) { not load.loose.has(register) }

  if load.needs_trigger {
    _ = @cue.load(load, @tries, edit writes) catch problem { fail @roster.blame(problem) }
    @roster.check_after_load()
  } else if @cue.has_values_to_unload() {
    // This batch needs no trigger, so it's ready even if the one that it replaces can't be
    // unloaded.
    @try_unload(edit writes) catch _ {}
  }

  @cue.arm(cuts, load, @basis(), @vital)
}

// Loads the armed batch if it isn't ready, or if one of its next few registers doesn't read back.
// It makes just one plan, since a card that fails meanwhile may have broken live feeds, and the
// next heal should see to those first.
fn Driver.reload(edit self, edit writes: Int) {
  claim @has_same_record(old self) and @cue.cuts == old @cue.cuts
  claim never uses Chassis except [Driver.try_reload, loader.reads_back]
  claim Chassis.trigger never called
  claim if old @cue.cuts is none {
    Driver.try_reload never called and loader.reads_back never called
  }

  // A ready batch gets one short check, and is loaded again just if it fails that.
  claim loader.reads_back.calls.size <= 1
  claim before loader.reads_back(settings, _) { settings.size <= 32 }
  claim if (old self).armed()?.is_ready == true {
    (loader.reads_back returned true
        and Driver.try_reload never called
        and @armed() == (old self).armed())
      or (loader.reads_back returned false and Driver.try_reload called)
  }

  cuts = @cue.cuts else return
  if @is_ready() and loader.reads_back(@cue.next_checks(), @tries) { return }
  @try_reload(cuts, edit writes) catch problem { @cue.note_failure(problem) }
}

// The fault that last failed the batch is tried first, so that a heal stays quick while it lasts.
fn Driver.try_reload(edit self, cuts: [Cut], edit writes: Int) fails Problem {
  claim @has_same_record(old self) and Chassis.trigger never called
  claim if succeeds { @cue.cuts == some(cuts) } else { @cue.cuts == old @cue.cuts }
  claim Driver.plan_load called or requests.after_cuts failed _
  claim if succeeds {
    last Driver.plan_load returned load and Driver.load_ahead(_, cuts, load, _) returned _
  }

  claim never uses Chassis except [loader.retry_fault, Driver.load_ahead, Chassis.status]
  claim before loader.retry_fault { Driver.load_ahead never called }
  claim loader.retry_fault never failed or Driver.load_ahead never called
  claim if fails :not_verified(register) {
    last Driver.plan_load returned load and not load.loose.has(register)
  }

  load = @plan_load(Batch(@wanted, cuts))
  if load.needs_trigger and @cue.problem() is some(fault) {
    loader.retry_fault(
      fault,
      load.cards,
      load.live,
      load.target,
      load.loose,
      @tries,
      edit writes,
    ) catch problem {
      fail @roster.blame(problem)
    }
  }

  @load_ahead(cuts, load, edit writes)
}

// Makes the working cards' standby registers equal to their live ones, apart from the stray values
// that a heal would leave.
fn Driver.try_unload(edit self, edit writes: Int) fails Problem {
  claim @has_same_record(old self) and Chassis.trigger never called
  claim @cue.cuts == old @cue.cuts and @cue.progress == old @cue.progress
  claim if succeeds {
    last loader.load(cards, _, target, _, _, _) returned _
      and cards == @roster.working()
      and target == @usable()
  }

  working = @roster.working()
  live = @live.only(working)
  loose = @plan_heal().loose
  @cue.unload(working, live, loose, @tries, edit writes) catch reason {
    @roster.check_unchanged()
    fail reason
  }
}
