// What every job does first: it looks at the cards, and plans for those that are working.

part of crosspoint

// Surveys the cards and makes an attempt. If a card fails during that, it does both again, up to
// `tries` times in all. If it `may_hurry`, the survey is hurried while the armed batch is ready.
//
// The invariants and steps are for its callers, whose proofs follow their attempt through the loop.
inline fn Driver.keep_trying<T>(
  edit self,
  attempt: fn(edit Driver) -> T fails Problem,
  may_hurry: Bool = false,
) -> T fails Problem {
  var tries_left: Int = @tries
  loop {
    decreases tries_left
    invariant Chassis.trigger never called
    invariant @tries == old @tries and 1 <= tries_left
    invariant @keeps_cards_of(old self)
    invariant identical(@wanted, old @wanted) and @shape() == (old self).shape()
    invariant @roster.fits(@live)
    invariant @has_only_unloaded(old self)
    invariant Driver.survey.calls.size == @tries - tries_left
    invariant Driver.try_on_air.calls.size <= @tries - tries_left

    @survey(is_hurried: may_hurry and @is_ready())
    proof image.same_cards_same_picture(old @live, @live)
    prove every monitor in 0..@wanted.size {
      if (old self).has_powered_picture(monitor) {
        @live.path_to(monitor) == (old @live).path_to(monitor)
          and @live.source_on(monitor) == (old @live).source_on(monitor)
      }
    }

    prove every monitor in 0..@wanted.size {
      if (old self).has_sound_feed(monitor) {
        @usable().path_to(monitor) == (old @live).path_to(monitor)
          and @usable().source_on(monitor) == (old @live).source_on(monitor)
      }
    } by {
      image.picture_has_path(@live, monitor)
      image.same_cards_same_picture(@live, @usable())
      if @live.path_to(monitor) is some(path) {
        prove every stage: Stage { @roster.is_working(path.card(stage)) } by { cases stage }
      }
    }

    tries_left -= 1
    return attempt(edit self) catch :card_failed(card) {
      if tries_left <= 0 { fail :card_failed(card) }
      continue
    }
  }
}

// Brings the record up to date with the cards. One that can't be read just stays out of service.
fn Driver.survey(edit self, is_hurried: Bool = false) {
  claim identical(@wanted, old @wanted) and identical(@cue, old @cue) and @tries == old @tries
  claim @shape() == (old self).shape() and @keeps_cards_of(old self)
  claim @roster.is_justified() and @roster.has_seen_power() and @roster.fits(@live)
  claim loader.left_standby_alone() and Chassis.trigger never called
  claim if (old @roster).has_nothing_to_read() { Chassis.read_live never called }

  _ = @roster.survey(edit @live, @tries, is_hurried)
}

// Plans a batch for the cards that were working at the last survey.
fn Driver.plan_load(self, batch: Batch) -> Load fails Problem uses nothing {
  require batch.wanted.size == @wanted.size

  claim if succeeds { @is_start_of(result) }
  claim if succeeds {
    every loaded: Image {
      if loaded.matches_except(result.target, result.loose) {
        @is_served_by(result, loaded, batch.wanted, @required_feeds(batch.wanted, batch.cuts))
          and planner.makes_changes(loaded, @wanted, batch.cuts)
      }
    }
  }

  claim if succeeds and batch.wanted != @wanted and @plan_heal() returns heal {
    every loaded: Image {
      if loaded.matches_except(result.target, result.loose) {
        planner.keeps_common_feeds(@live, heal.target, loaded, batch.wanted)
      }
    }
  }

  claim if fails {
    fails :no_path(_)
      and not planner.is_routable(
        @usable(),
        @roster.working(),
        batch.wanted,
        @required_feeds(batch.wanted, batch.cuts),
      )
  }

  cards = @roster.working()
  live = @live.only(cards)
  dead_egress = @roster.dead_egress()
  rescues = planner.rescues_for(@live, cards, dead_egress, @wanted, batch.wanted, @vital)
  changes = requests.without_repeats(@wanted, batch.cuts)
  prove @required_feeds(batch.wanted, batch.cuts) == rescues + changes
  planner.Plan { target, loose, moved, dark } =
    planner.plan(live, cards, dead_egress, batch.wanted, rescues, changes, @vital)
  prove every loaded: Image {
    if loaded.matches_except(target, loose) {
      every cut in rescues { loaded.source_on(cut.monitor) == batch.wanted[cut.monitor] }
    }
  }

  Load { cards, live, target, loose, moved, dark, needs_trigger: target != live }
}

// What a heal would do, with the cards that were working at the last survey.
fn Driver.plan_heal(self) -> planner.Plan {
  working = @roster.working()
  planner.plan_heal(@live.only(working), working, @roster.dead_egress(), @wanted, @vital)
}

fn Driver.basis(self) -> Basis {
  Basis { cards: @roster.standings(), live: @live.only(@roster.working()), wanted: @wanted }
}

fn Driver.is_ready(self) -> Bool { @cue.is_ready(@basis(), @vital) }
