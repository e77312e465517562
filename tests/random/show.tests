// Runs a show on a simulated switch while things break, and judges every frame by the rules in
// NOTES.md. The model knows nothing of paths or chains. It only counts the feeds on each edge card,
// since they can all be routed exactly when no card has more than there are middle cards.

import crosspoint { Cut, Driver, Problem, Report }
import random
import crosspoint/chassis { Card, Chassis, Pin, Register, Shape }
import crosspoint/simulator { Noise, Simulator, bus_time }

pub data Show {
  shape: Shape,
  rng: random.Rng,
  rack: Simulator,
  driver: Driver,
  wanted: List<Int?>,
  vital: Set<Int> = Set(),
  dead: List<Card> = [],
  deaf: List<Card> = [],
  retired: List<Card> = [],
  left_out: List<Card> = [],    // those that were retired at the last commit that succeeded
  reinstated: List<Card> = [],  // These were left out, so may hold anything until the next one.
  is_bus_good: Bool = true,
  commits: Int = 0,
  armed: List<Cut>? = none,
  upsets: List<Register> = [],
  is_disturbed: Bool = false,  // whether a card or a register has been touched since the arming
  quick_takes: Int = 0,
}

pub fn Show.new(shape: Shape, seed: Int) -> Show {
  var rack = Simulator(shape, seed)
  driver = with Chassis = edit rack { Driver.attach(shape) }
  Show { shape, rng: random.new(seed), rack, driver, wanted: List.filled(shape.ports(), none) }
}

fn Show.edge_cards(self, monitor: Int, source: Int) -> [Card; 2] {
  [
    Card { stage: :ingress, slot: Pin(source / @shape.ports_per_card) },
    Card { stage: :egress, slot: Pin(monitor / @shape.ports_per_card) },
  ]
}

pub fn Show.can_route(self, feeds: [Int?], failed: [Card]) -> Bool {
  middles = @shape.middle_cards - failed.count(card => card.stage == :middle)
  var loads = Map<Card, Int>()
  for monitor, feed in feeds {
    for card in @edge_cards(monitor, feed else continue) { loads.increment(card) }
  }

  loads.all((card, load) => load <= middles and not failed.has(card))
}

fn Show.is_trusted(self, card: Card) -> Bool {
  not @retired.has(card) and not @reinstated.has(card)
}

fn Show.note_success(edit self, failed: [Card]) {
  @left_out = copy @retired
  @reinstated.retain(card => failed.has(card))
}

pub type Outcome = done(Report) | refused(Problem)

// How a batch is sent. A take or a heal is judged just as a commit of the same cuts is.
pub type Call = commit | cue | heal

pub fn Show.wanted_after(self, cuts: [Cut]) -> List<Int?> {
  var wanted = copy @wanted
  for cut in cuts { wanted[cut.monitor] = cut.source }
  wanted
}

// A cut that only repeats what's wanted is judged as if it hadn't been given.
pub fn Show.without_repeats(self, batch: [Cut]) -> List<Cut> {
  batch.filter(cut => cut.source != @wanted[cut.monitor])
}

// Commits a batch, during which the card `victim` may die.
pub fn Show.commit(edit self, batch: [Cut], victim: Card?, call: Call = :commit) {
  (cuts, wanted) = (@without_repeats(batch), @wanted_after(batch))
  before = copy @rack.picture
  cards_before = List.filled_by(before.size, monitor => @rack.cards_behind(monitor))
  (writes, needless_writes) = (@rack.writes, @rack.needless_writes)
  recorded = List.filled_by(before.size, monitor => @driver.source_on(monitor))
  _ = @rack.take_changes()

  if victim is some(card) { @rack.inject_after(@rng.below(12), :dead(card)) }
  outcome = @send(batch, call)
  changes = @rack.take_changes()

  // The feeds that nobody asked to change, and whose cards haven't failed.
  kept = List.filled_by(before.size, monitor => {
    is_safe = cards_before[monitor].all(card => @is_trusted(card) and victim != card)
    if is_safe and before[monitor] == wanted[monitor] { before[monitor] } else { none }
  })

  expect changes.all(change => kept[change.monitor] is none)

  // What's left of the changes, after those that the victim's death caused.
  made = changes.filter(change => {
    not (change.source is none and cards_before[change.monitor].any(card => victim == card))
  })

  is_quiet = @is_bus_good and victim is none
  failed = @driver.failed_cards()
  if is_quiet {
    expect Set.of(failed) == Set.of(@dead + @retired)
    expect @rack.needless_writes == needless_writes
  }

  // The live feeds that the batch leaves alone, and that a heal would keep. The driver can't see
  // through a middle card that a commit has left out, until it has read that card again.
  healed = @serve(@sound_feeds(before, cards_before), @monitors_by_rank())
  held = @monitors().filter(monitor => {
    middle = cards_before[monitor].get(1) else return false
    is_seen = recorded[monitor] == before[monitor] or not (@left_out + @reinstated).has(middle)
    is_seen and before[monitor] == wanted[monitor] and before[monitor] == healed[monitor]
  })

  match outcome {
    :done(report) => {
      expect made.all(change => report.frame == change.frame)
      expect report.writes == @rack.writes - writes
      @commits += 1
      @wanted = wanted
      @note_success(failed)

      // With no trigger, the driver has no reason to look for a death after its survey.
      if victim is none or report.frame is not none {
        @check_picture(cuts, report, failed)
        sound = @sound_feeds(before, cards_before)

        // If the victim was retired, the plan may have been made before or after it died.
        spared = held.filter(monitor => victim != cards_before[monitor][1])
        is_too_late =
          @retired.any(card => victim == card) and report.dark == @dark_in(sound, held, cuts)
        rescued = if is_too_late { held } else { spared }
        expect report.dark == @dark_in(sound, rescued, cuts)
        @check_moves(@routing_order(sound, rescued, cuts), report, before, cards_before)
      } else {
        expect report.moved == []
      }
    }
    :refused(problem) => {
      expect made == []

      // The record has no picture that was already gone.
      for monitor, shown in before {
        expect @driver.source_on(monitor) is none or @driver.source_on(monitor) == shown
      }

      if is_quiet {
        var needed = copy kept
        for monitor, cards in cards_before {
          // A reinstated card may have kept a feed alive.
          if cards.any(card => @reinstated.has(card))
              and @driver.source_on(monitor) == wanted[monitor] {
            needed[monitor] = wanted[monitor]
          }
        }

        for monitor in held { needed[monitor] = wanted[monitor] }
        for cut in cuts { needed[cut.monitor] = cut.source }
        expect problem is :no_path(_) and not @can_route(needed, failed)
      }
    }
  }

  if victim is some(card) { @kill(card) }
}

// Commits a batch, and has `victim` die or reboot after the driver's last look at it.
pub fn Show.commit_as_card_fails(edit self, cuts: [Cut], victim: Card, call: Call = :commit) {
  before = copy @rack.picture
  cards_before = List.filled_by(before.size, monitor => @rack.cards_behind(monitor))
  stays_dead = @rng.chance(0.5)
  _ = @rack.take_changes()

  @rack.inject_at_trigger(if stays_dead { :dead(victim) } else { :reboot(victim) })
  outcome = @send(cuts, call)
  made = @rack.take_changes().filter(change => {
    change.source is not none or not cards_before[change.monitor].has(victim)
  })

  if stays_dead { @kill(victim) } else { @reboot(victim) }
  :done(report) = outcome else {
    expect made == []
    return
  }

  failed = @driver.failed_cards()
  for cut in cuts { @wanted[cut.monitor] = cut.source }
  @note_success(failed)
  expect made.all(change => report.frame == change.frame)

  // The batch is made as planned, except that the feeds which were to use the victim are black.
  for monitor, source in @wanted {
    planned = @planned_cards(monitor)
    expect planned.is_empty() == (source is none or report.dark.has(monitor))
    if @rack.cards_behind(monitor).count(card => failed.has(card)) == 3 { continue }
    expect @rack.picture[monitor]
      == if planned.is_empty() or planned.has(victim) { none } else { source }
  }
}

// Commits a batch on a bus that misaddresses many writes, and has a dead card power up meanwhile.
pub fn Show.commit_as_card_returns(edit self, batch: [Cut], card: Card, call: Call = :commit) {
  cuts = @without_repeats(batch)
  @rack.noise = Noise { misaddressed: 0.3 }
  @is_bus_good = false
  @rack.inject_after(@rng.below(6), :reboot(card))
  _ = @rack.take_changes()
  outcome = @send(batch, call)
  if outcome is :done(report) {
    failed = @driver.failed_cards()
    for cut in cuts { @wanted[cut.monitor] = cut.source }
    @note_success(failed)
    expect @rack.changes.all(change => report.frame == change.frame)
    @check_picture(cuts, report, failed)
  } else {
    expect @rack.changes == []
  }

  @reboot(card)
}

// The three cards that the driver means a monitor's feed to pass through, if it has a feed.
fn Show.planned_cards(self, monitor: Int) -> List<Card> {
  slot = @driver.middle_for(monitor) else return []
  source = @driver.source_on(monitor) else panic("a feed has a source")
  [ingress, egress] = @edge_cards(monitor, source)
  [ingress, Card { stage: :middle, slot }, egress]
}

pub fn Show.send(edit self, cuts: [Cut], call: Call) -> Outcome {
  report = with Chassis = edit @rack {
    match call {
      :commit => @driver.commit(cuts)
      :cue => @driver.take()
      :heal => @driver.heal()
    }
  } catch problem {
    return :refused(problem)
  }

  if call == :cue { @armed = none }
  :done(report)
}

// After a commit, each monitor shows what's wanted, unless it's reported dark and can't be routed.
fn Show.check_picture(self, cuts: [Cut], report: Report, failed: [Card]) {
  var expected = copy @wanted
  for monitor in report.dark { expected[monitor] = none }
  for monitor, source in expected {
    expect @driver.source_on(monitor) == source and @driver.wanted_on(monitor) == @wanted[monitor]

    cards = @rack.cards_behind(monitor)
    expect @driver.middle_for(monitor) == if source is none { none } else { cards.get(1)?.slot }

    // The driver has no hold on a picture whose three cards have all failed.
    if cards.count(card => failed.has(card)) < 3 {
      shown = @rack.picture[monitor]
      expect shown == source
      expect shown is none or @rack.picture.count(other => other == shown) == 1
    }
  }

  for monitor in report.dark {
    var one_more = copy expected
    one_more[monitor] = @wanted[monitor]
    expect not cuts.any(cut => cut.monitor == monitor) and not @can_route(one_more, failed)
  }
}

// The report lists just the feeds that were on working cards and are now on another path, and each
// of them had to move. New feeds were routed in this order.
fn Show.check_moves(
  self,
  order: [Int],
  report: Report,
  before: [Int?],
  cards_before: [List<Card>],
) {
  (failed, monitors) = (@driver.failed_cards(), @monitors())
  cards_now = monitors.map(monitor => @rack.cards_behind(monitor))
  kept = monitors.filter(monitor => {
    before[monitor] is not none
      and before[monitor] == @wanted[monitor]
      and not cards_before[monitor].any(card => failed.has(card))
  })

  expect report.moved == kept.filter(monitor => cards_now[monitor] != cards_before[monitor])
  if report.moved.is_empty() { return }

  // Some other feed has taken a link of each one's old path.
  for monitor in report.moved {
    left = cards_before[monitor]
    expect cards_now.any(cards => cards.get(1) == left[1] and shares_an_edge(cards, left))
  }

  // Some new feed was blocked: it had no more free paths than the new ones before it could take.
  var added = List<Int>()
  for monitor in order {
    if @driver.source_on(monitor) is not none and not kept.has(monitor) {
      added.push_unique(monitor)
    }
  }

  middles = @shape.middle_cards - failed.count(card => card.stage == :middle)
  expect added.any(monitor => {
    is_rival = monitors.map(other => shares_an_edge(cards_now[other], cards_now[monitor]))
    busy = Set.of(kept.filter(other => is_rival[other]).map(other => cards_before[other][1]))
    earlier = added[..added.find(monitor) else panic("it's in the list")]
    middles - busy.size <= earlier.count(other => is_rival[other])
  })
}

fn Show.monitors(self) -> List<Int> { List.filled_by(@wanted.size, monitor => monitor) }

// The vital monitors and then the others, each from the lowest number up.
fn Show.monitors_by_rank(self) -> List<Int> {
  @monitors().sorted_by(monitor => (not @vital.has(monitor), monitor))
}

// The pictures that are still wanted, and were on working cards.
fn Show.sound_feeds(self, before: [Int?], cards_before: [List<Card>]) -> List<Int?> {
  failed = @driver.failed_cards()
  @monitors().map(monitor => {
    is_sound = not cards_before[monitor].any(card => failed.has(card))
    if is_sound and before[monitor] == @wanted[monitor] { before[monitor] } else { none }
  })
}

// Adds each monitor's feed to the sound ones in turn, if it fits.
fn Show.serve(self, sound: [Int?], order: [Int]) -> List<Int?> {
  failed = @driver.failed_cards()
  var feeds = copy sound
  for monitor in order {
    if feeds[monitor] == @wanted[monitor] { continue }
    feeds[monitor] = @wanted[monitor]
    if not @can_route(feeds, failed) { feeds[monitor] = none }
  }

  feeds
}

// The feeds on working cards and those that are `held` come first, and then the cuts. Then each
// other feed is added if it fits, in order of rank, and the rest are dark.
fn Show.dark_in(self, sound: [Int?], held: [Int], cuts: [Cut]) -> List<Int> {
  feeds = @serve(sound, held + cuts.map(cut => cut.monitor) + @monitors_by_rank())
  @monitors().filter(monitor => feeds[monitor] != @wanted[monitor])
}

// Feeds are routed by number, after the cuts, unless that leaves a vital or a held one dark.
fn Show.routing_order(self, sound: [Int?], held: [Int], cuts: [Cut]) -> List<Int> {
  named = cuts.map(cut => cut.monitor)
  first = if cuts.is_empty() { List<Int>() } else { copy held }
  plain = @serve(sound, named + @monitors())
  if (first + @vital.keys()).all(monitor => plain[monitor] == @wanted[monitor]) {
    named + @monitors()
  } else {
    first + named + @monitors_by_rank()
  }
}

// Whether two pictures, each given by the cards behind it, have an ingress or egress card in
// common.
fn shares_an_edge(a: [Card], b: [Card]) -> Bool {
  a.any(card => card.stage != :middle and b.has(card))
}

pub fn Show.kill(edit self, card: Card) {
  @rack.inject(:dead(card))
  @rack.cancel_scheduled()
  @dead.push_unique(card)
  @is_disturbed = true
}

pub fn Show.reboot(edit self, card: Card) {
  @rack.inject(:reboot(card))
  @rack.cancel_scheduled()
  @dead.retain(other => other != card)
  @deaf.retain(other => other != card)
  @is_disturbed = true
}

pub fn Show.repair(edit self) {
  @rack.repair()
  (@dead, @deaf, @is_bus_good, @is_disturbed) = ([], [], true, true)
}

pub fn Show.retire(edit self, card: Card) {
  @driver.retire(card)
  @retired.push_unique(card)
}

pub fn Show.reinstate_last(edit self) {
  card = @retired.pop() else return
  @driver.reinstate(card)
  if @left_out.has(card) { @reinstated.push(card) }
}

// The pictures that pass through none of these cards.
fn Show.picture_without(self, cards: [Card]) -> List<Int?> {
  List.filled_by(@wanted.size, monitor => {
    if @rack.cards_behind(monitor).any(card => cards.has(card)) {
      none
    } else {
      @rack.picture[monitor]
    }
  })
}

// Starts a new driver, which wants every picture whose cards can be read. If that has a source on
// two monitors, it does without the cards that are listed.
pub fn Show.restart(edit self) {
  listed = @shape.cards().filter(card => not @is_trusted(card))
  var unread = listed.filter(card => @dead.has(card) or @deaf.has(card))
  sources = @picture_without(unread).filter_map(source => source)
  if Set.of(sources).size < sources.size { unread = listed }

  @driver = with Chassis = edit @rack { Driver.attach(@shape, retired: listed) } catch problem {
    expect problem is :no_answer(card) and not listed.has(card) and not @is_bus_good
    return
  }

  @wanted = List.filled_by(@wanted.size, monitor => @driver.wanted_on(monitor))
  if @rack.noise.unanswered == 0.0 {
    expect @wanted == @picture_without(unread)
  } else {
    // Noise may have kept any of the listed cards from being read.
    unread = listed
    for monitor, least in @picture_without(listed) {
      expect @wanted[monitor] == least or @wanted[monitor] == @rack.picture[monitor]
    }
  }

  (@retired, @left_out, @reinstated, @armed) = (listed, unread, [], none)
  @vital = Set()
}

pub fn Show.silence(edit self, card: Card) {
  @rack.inject(:deaf(card))
  @deaf.push_unique(card)
  @is_bus_good = false
}

// A take can't tell one pending value from another, so if this may have spoiled an armed one, the
// operator arms the batch again.
pub fn Show.upset(edit self, register: Register, value: u8) {
  was_pending = @is_pending(register)
  @rack.upset(register, value)
  @is_disturbed = true
  if (was_pending or @upsets.has(register)) and @armed is some(cuts) {
    if @arm(cuts) is :refused(_) { @cancel() }
  }

  @upsets.push(register)
}

pub fn Show.is_pending(self, register: Register) -> Bool {
  var probe = copy @rack
  probe.repair()
  with Chassis = edit probe {
    Chassis.read_standby(register) != Chassis.read_live(register)
  }
}

// The cards in service that have a value pending.
pub fn Show.pending_cards(self) -> List<Card> {
  failed = @driver.failed_cards()
  var probe = copy @rack
  with Chassis = edit probe {
    @shape.cards().filter(card => not failed.has(card) and Chassis.status(card)?.is_pending == true)
  }
}

pub fn Show.has_dead_egress(self) -> Bool { @dead.any(card => card.stage == :egress) }

pub fn Show.is_ready(self) -> Bool { @driver.armed()?.is_ready == true }

// All the time since `before` has gone on the bus, so there's been no trigger.
fn Show.check_air_untouched(self, before: Simulator) {
  bus_uses = @rack.reads - before.reads + @rack.writes - before.writes
  expect @rack.elapsed == before.elapsed + bus_time * bus_uses and @rack.changes == before.changes
  for monitor, source in @wanted { expect @driver.wanted_on(monitor) == source }
}

// The outcome has the preview, as a report with no frame.
pub fn Show.arm(edit self, cuts: [Cut]) -> Outcome {
  before = copy @rack
  preview = with Chassis = edit @rack { @driver.arm(cuts) } catch problem {
    @check_air_untouched(before)
    return :refused(problem)
  }

  @check_air_untouched(before)
  expect @is_ready() and preview.writes == @rack.writes - before.writes
  expect not @is_bus_good or @rack.needless_writes == before.needless_writes
  (@armed, @is_disturbed) = (copy cuts, false)
  :done(Report { frame: none, writes: preview.writes, moved: preview.moved, dark: preview.dark })
}

pub fn Show.cancel(edit self) {
  before = copy @rack
  was_armed = @armed.take() is not none
  writes = with Chassis = edit @rack { @driver.cancel() } catch _ {
    expect was_armed and not @is_bus_good
    @check_air_untouched(before)
    return
  }

  @check_air_untouched(before)
  expect writes == @rack.writes - before.writes
  if was_armed {
    expect @has_dead_egress() or @pending_cards() == []
  } else {
    expect @rack.elapsed == before.elapsed
  }
}

// The armed cuts, unless there are none, or commits have since made them double a source.
pub fn Show.valid_armed_cuts(self) -> List<Cut>? {
  cuts = try @armed
  sources = @wanted_after(cuts).filter_map(source => source)
  if Set.of(sources).size == sources.size { cuts } else { none }
}

// On a good bus, one heal sees to the air and a second to the armed batch, so a third only reads
// back some of what a ready batch changes.
pub fn Show.idle(edit self) {
  for _ in 0..2 { @commit([], none, :heal) }
  if not @is_bus_good { return }
  expect @armed is none
    or @is_ready()
    or @driver.armed()?.problem is some(:no_path(_) | :shared_source(_))
  (start, writes) = (@rack.elapsed, @rack.writes)
  cards = @pending_cards()
  pending = @registers().count(register => cards.has(register.card) and @is_pending(register))
  @commit([], none, :heal)
  expect @rack.writes == writes
  expect @rack.elapsed <= start + bus_time * if @is_ready() { min(32, pending) } else { 0 }
}

pub fn Show.registers(self) -> List<Register> {
  @shape.cards().flat_map(card => {
    List.filled_by(@shape.outputs(card.stage), output => Register { card, output: Pin(output) })
  })
}

pub fn Show.paths(self) -> List<List<Card>> {
  List.filled_by(@wanted.size, monitor => @rack.cards_behind(monitor))
}
