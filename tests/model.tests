// Runs random shows on random switches while things break, and judges every frame by the rules in
// NOTES.md. The model knows nothing of paths or chains. It only counts the feeds on each edge card,
// since they can all be routed exactly when no card has more than there are middle cards.

import crosspoint { Cut, Driver, Problem, Report }
import random
import crosspoint/chassis { Card, Chassis, Pin, Register, Shape }
import crosspoint/simulator { Noise, Simulator, bus_time }

type Show {
  shape: Shape,
  rng: random.Rng,
  rack: Simulator,
  driver: Driver,
  wanted: List<Int?>,
  vital: Set<Int> = Set(),
  dead: List<Card> = [],
  deaf: List<Card> = [],
  retired: List<Card> = [],
  left_out: List<Card> = [],    // those that were retired at the last commit that succeeded
  reinstated: List<Card> = [],  // These were left out, so may hold anything until the next one.
  is_bus_good: Bool = true,
  commits: Int = 0,
  armed: List<Cut>? = none,
  upsets: List<Register> = [],
  is_disturbed: Bool = false,  // whether a card or a register has been touched since the arming
  quick_takes: Int = 0,
}

fn Show.new(shape: Shape, seed: Int) -> Show {
  var rack = Simulator(shape, seed)
  driver = with Chassis = edit rack { Driver.attach(shape) }
  Show { shape, rng: random.new(seed), rack, driver, wanted: List.filled(shape.ports(), none) }
}

fn Show.any_card(edit self) -> Card {
  if @rng.chance(0.6) {
    return Card { stage: :middle, slot: Pin(@rng.below(@shape.middle_cards)) }
  }

  @rng.choice(@shape.cards()) else panic("a switch has cards")
}

fn Show.any_register(edit self) -> Register {
  card = @any_card()
  Register { card, output: Pin(@rng.below(@shape.outputs(card.stage))) }
}

// Deals some monitors' sources, and the unused ones, out among those monitors.
fn Show.any_batch(edit self) -> List<Cut> {
  everything = List.filled_by(@shape.ports(), number => number)
  size = @rng.below(1 + if @rng.chance(0.8) { min(3, everything.size) } else { everything.size })
  monitors = @rng.sample(everything, size)
  var sources = everything.filter(source => {
    holder = @wanted.find(source) else return true
    monitors.has(holder)
  })

  @rng.shuffle(edit sources)
  monitors.map(monitor => Cut {
    monitor,
    source: if @rng.chance(0.2) { none } else { sources.pop() },
  })
}

fn Show.edge_cards(self, monitor: Int, source: Int) -> [Card; 2] {
  [
    Card { stage: :ingress, slot: Pin(source / @shape.ports_per_card) },
    Card { stage: :egress, slot: Pin(monitor / @shape.ports_per_card) },
  ]
}

fn Show.can_route(self, feeds: [Int?], failed: [Card]) -> Bool {
  middles = @shape.middle_cards - failed.count(card => card.stage == :middle)
  var loads = Map<Card, Int>()
  for monitor, feed in feeds {
    for card in @edge_cards(monitor, feed else continue) { loads.increment(card) }
  }

  loads.all((card, load) => load <= middles and not failed.has(card))
}

fn Show.is_trusted(self, card: Card) -> Bool {
  not @retired.has(card) and not @reinstated.has(card)
}

fn Show.note_success(edit self, failed: [Card]) {
  @left_out = copy @retired
  @reinstated.retain(card => failed.has(card))
}

type Outcome = done(Report) | refused(Problem)

// How a batch is sent. A take or a heal is judged just as a commit of the same cuts is.
type Call = commit | cue | heal

fn Show.wanted_after(self, cuts: [Cut]) -> List<Int?> {
  var wanted = copy @wanted
  for cut in cuts { wanted[cut.monitor] = cut.source }
  wanted
}

// A cut that only repeats what's wanted is judged as if it hadn't been given.
fn Show.without_repeats(self, batch: [Cut]) -> List<Cut> {
  batch.filter(cut => cut.source != @wanted[cut.monitor])
}

// Commits a batch, during which the card `victim` may die.
fn Show.commit(edit self, batch: [Cut], victim: Card?, call: Call = :commit) {
  (cuts, wanted) = (@without_repeats(batch), @wanted_after(batch))
  before = copy @rack.picture
  cards_before = List.filled_by(before.size, monitor => @rack.cards_behind(monitor))
  (writes, needless_writes) = (@rack.writes, @rack.needless_writes)
  recorded = List.filled_by(before.size, monitor => @driver.source_on(monitor))
  _ = @rack.take_changes()

  if victim is some(card) { @rack.inject_after(@rng.below(12), :dead(card)) }
  outcome = @send(batch, call)
  changes = @rack.take_changes()

  // The feeds that nobody asked to change, and whose cards haven't failed.
  kept = List.filled_by(before.size, monitor => {
    is_safe = cards_before[monitor].all(card => @is_trusted(card) and victim != card)
    if is_safe and before[monitor] == wanted[monitor] { before[monitor] } else { none }
  })

  expect changes.all(change => kept[change.monitor] is none)

  // What's left of the changes, after those that the victim's death caused.
  made = changes.filter(change => {
    not (change.source is none and cards_before[change.monitor].any(card => victim == card))
  })

  is_quiet = @is_bus_good and victim is none
  failed = @driver.failed_cards()
  if is_quiet {
    expect Set.of(failed) == Set.of(@dead + @retired)
    expect @rack.needless_writes == needless_writes
  }

  // The live feeds that the batch leaves alone, and that a heal would keep. The driver can't see
  // through a middle card that a commit has left out, until it has read that card again.
  healed = @serve(@sound_feeds(before, cards_before), @monitors_by_rank())
  held = @monitors().filter(monitor => {
    middle = cards_before[monitor].get(1) else return false
    is_seen = recorded[monitor] == before[monitor] or not (@left_out + @reinstated).has(middle)
    is_seen and before[monitor] == wanted[monitor] and before[monitor] == healed[monitor]
  })

  match outcome {
    :done(report) => {
      expect made.all(change => report.frame == change.frame)
      expect report.writes == @rack.writes - writes
      @commits += 1
      @wanted = wanted
      @note_success(failed)

      // With no trigger, the driver has no reason to look for a death after its survey.
      if victim is none or report.frame is not none {
        @check_picture(cuts, report, failed)
        sound = @sound_feeds(before, cards_before)

        // If the victim was retired, the plan may have been made before or after it died.
        spared = held.filter(monitor => victim != cards_before[monitor][1])
        is_too_late =
          @retired.any(card => victim == card) and report.dark == @dark_in(sound, held, cuts)
        rescued = if is_too_late { held } else { spared }
        expect report.dark == @dark_in(sound, rescued, cuts)
        @check_moves(@routing_order(sound, rescued, cuts), report, before, cards_before)
      } else {
        expect report.moved == []
      }
    }
    :refused(problem) => {
      expect made == []

      // The record has no picture that was already gone.
      for monitor, shown in before {
        expect @driver.source_on(monitor) is none or @driver.source_on(monitor) == shown
      }

      if is_quiet {
        var needed = copy kept
        for monitor, cards in cards_before {
          // A reinstated card may have kept a feed alive.
          if cards.any(card => @reinstated.has(card))
              and @driver.source_on(monitor) == wanted[monitor] {
            needed[monitor] = wanted[monitor]
          }
        }

        for monitor in held { needed[monitor] = wanted[monitor] }
        for cut in cuts { needed[cut.monitor] = cut.source }
        expect problem is :no_path(_) and not @can_route(needed, failed)
      }
    }
  }

  if victim is some(card) { @kill(card) }
}

// Commits a batch, and has `victim` die or reboot after the driver's last look at it.
fn Show.commit_as_card_fails(edit self, cuts: [Cut], victim: Card, call: Call = :commit) {
  before = copy @rack.picture
  cards_before = List.filled_by(before.size, monitor => @rack.cards_behind(monitor))
  stays_dead = @rng.chance(0.5)
  _ = @rack.take_changes()

  @rack.inject_at_trigger(if stays_dead { :dead(victim) } else { :reboot(victim) })
  outcome = @send(cuts, call)
  made = @rack.take_changes().filter(change => {
    change.source is not none or not cards_before[change.monitor].has(victim)
  })

  if stays_dead { @kill(victim) } else { @reboot(victim) }
  :done(report) = outcome else {
    expect made == []
    return
  }

  failed = @driver.failed_cards()
  for cut in cuts { @wanted[cut.monitor] = cut.source }
  @note_success(failed)
  expect made.all(change => report.frame == change.frame)

  // The batch is made as planned, except that the feeds which were to use the victim are black.
  for monitor, source in @wanted {
    planned = @planned_cards(monitor)
    expect planned.is_empty() == (source is none or report.dark.has(monitor))
    if @rack.cards_behind(monitor).count(card => failed.has(card)) == 3 { continue }
    expect @rack.picture[monitor]
      == if planned.is_empty() or planned.has(victim) { none } else { source }
  }
}

// Commits a batch on a bus that misaddresses many writes, and has a dead card power up meanwhile.
fn Show.commit_as_card_returns(edit self, batch: [Cut], card: Card, call: Call = :commit) {
  cuts = @without_repeats(batch)
  @rack.noise = Noise { misaddressed: 0.3 }
  @is_bus_good = false
  @rack.inject_after(@rng.below(6), :reboot(card))
  _ = @rack.take_changes()
  outcome = @send(batch, call)
  if outcome is :done(report) {
    failed = @driver.failed_cards()
    for cut in cuts { @wanted[cut.monitor] = cut.source }
    @note_success(failed)
    expect @rack.changes.all(change => report.frame == change.frame)
    @check_picture(cuts, report, failed)
  } else {
    expect @rack.changes == []
  }

  @reboot(card)
}

// The three cards that the driver means a monitor's feed to pass through, if it has a feed.
fn Show.planned_cards(self, monitor: Int) -> List<Card> {
  slot = @driver.middle_for(monitor) else return []
  source = @driver.source_on(monitor) else panic("a feed has a source")
  [ingress, egress] = @edge_cards(monitor, source)
  [ingress, Card { stage: :middle, slot }, egress]
}

fn Show.send(edit self, cuts: [Cut], call: Call) -> Outcome {
  report = with Chassis = edit @rack {
    match call {
      :commit => @driver.commit(cuts)
      :cue => @driver.take()
      :heal => @driver.heal()
    }
  } catch problem {
    return :refused(problem)
  }

  if call == :cue { @armed = none }
  :done(report)
}

// After a commit, each monitor shows what's wanted, unless it's reported dark and can't be routed.
fn Show.check_picture(self, cuts: [Cut], report: Report, failed: [Card]) {
  var expected = copy @wanted
  for monitor in report.dark { expected[monitor] = none }
  for monitor, source in expected {
    expect @driver.source_on(monitor) == source and @driver.wanted_on(monitor) == @wanted[monitor]

    cards = @rack.cards_behind(monitor)
    expect @driver.middle_for(monitor) == if source is none { none } else { cards.get(1)?.slot }

    // The driver has no hold on a picture whose three cards have all failed.
    if cards.count(card => failed.has(card)) < 3 {
      shown = @rack.picture[monitor]
      expect shown == source
      expect shown is none or @rack.picture.count(other => other == shown) == 1
    }
  }

  for monitor in report.dark {
    var one_more = copy expected
    one_more[monitor] = @wanted[monitor]
    expect not cuts.any(cut => cut.monitor == monitor) and not @can_route(one_more, failed)
  }
}

// The report lists just the feeds that were on working cards and are now on another path, and each
// of them had to move. New feeds were routed in this order.
fn Show.check_moves(
  self,
  order: [Int],
  report: Report,
  before: [Int?],
  cards_before: [List<Card>],
) {
  (failed, monitors) = (@driver.failed_cards(), @monitors())
  cards_now = monitors.map(monitor => @rack.cards_behind(monitor))
  kept = monitors.filter(monitor => {
    before[monitor] is not none
      and before[monitor] == @wanted[monitor]
      and not cards_before[monitor].any(card => failed.has(card))
  })

  expect report.moved == kept.filter(monitor => cards_now[monitor] != cards_before[monitor])
  if report.moved.is_empty() { return }

  // Some other feed has taken a link of each one's old path.
  for monitor in report.moved {
    left = cards_before[monitor]
    expect cards_now.any(cards => cards.get(1) == left[1] and shares_an_edge(cards, left))
  }

  // Some new feed was blocked: it had no more free paths than the new ones before it could take.
  var added = List<Int>()
  for monitor in order {
    if @driver.source_on(monitor) is not none and not kept.has(monitor) {
      added.push_unique(monitor)
    }
  }

  middles = @shape.middle_cards - failed.count(card => card.stage == :middle)
  expect added.any(monitor => {
    is_rival = monitors.map(other => shares_an_edge(cards_now[other], cards_now[monitor]))
    busy = Set.of(kept.filter(other => is_rival[other]).map(other => cards_before[other][1]))
    earlier = added[..added.find(monitor) else panic("it's in the list")]
    middles - busy.size <= earlier.count(other => is_rival[other])
  })
}

fn Show.monitors(self) -> List<Int> { List.filled_by(@wanted.size, monitor => monitor) }

// The vital monitors and then the others, each from the lowest number up.
fn Show.monitors_by_rank(self) -> List<Int> {
  @monitors().sorted_by(monitor => (not @vital.has(monitor), monitor))
}

// The pictures that are still wanted, and were on working cards.
fn Show.sound_feeds(self, before: [Int?], cards_before: [List<Card>]) -> List<Int?> {
  failed = @driver.failed_cards()
  @monitors().map(monitor => {
    is_sound = not cards_before[monitor].any(card => failed.has(card))
    if is_sound and before[monitor] == @wanted[monitor] { before[monitor] } else { none }
  })
}

// Adds each monitor's feed to the sound ones in turn, if it fits.
fn Show.serve(self, sound: [Int?], order: [Int]) -> List<Int?> {
  failed = @driver.failed_cards()
  var feeds = copy sound
  for monitor in order {
    if feeds[monitor] == @wanted[monitor] { continue }
    feeds[monitor] = @wanted[monitor]
    if not @can_route(feeds, failed) { feeds[monitor] = none }
  }

  feeds
}

// The feeds on working cards and those that are `held` come first, and then the cuts. Then each
// other feed is added if it fits, in order of rank, and the rest are dark.
fn Show.dark_in(self, sound: [Int?], held: [Int], cuts: [Cut]) -> List<Int> {
  feeds = @serve(sound, held + cuts.map(cut => cut.monitor) + @monitors_by_rank())
  @monitors().filter(monitor => feeds[monitor] != @wanted[monitor])
}

// Feeds are routed by number, after the cuts, unless that leaves a vital or a held one dark.
fn Show.routing_order(self, sound: [Int?], held: [Int], cuts: [Cut]) -> List<Int> {
  named = cuts.map(cut => cut.monitor)
  first = if cuts.is_empty() { List<Int>() } else { copy held }
  plain = @serve(sound, named + @monitors())
  if (first + @vital.keys()).all(monitor => plain[monitor] == @wanted[monitor]) {
    named + @monitors()
  } else {
    first + named + @monitors_by_rank()
  }
}

// Whether two pictures, each given by the cards behind it, have an ingress or egress card in
// common.
fn shares_an_edge(a: [Card], b: [Card]) -> Bool {
  a.any(card => card.stage != :middle and b.has(card))
}

// A batch that puts every source on a monitor.
fn Show.any_wall(edit self) -> List<Cut> {
  var sources = List.filled_by(@shape.ports(), number => number)
  @rng.shuffle(edit sources)
  List.filled_by(sources.size, monitor => Cut { monitor, source: sources[monitor] })
}

// Uses every port, so that links are short from the start.
fn Show.fill(edit self) { @commit(@any_wall(), none) }

fn Show.kill(edit self, card: Card) {
  @rack.inject(:dead(card))
  @rack.cancel_scheduled()
  @dead.push_unique(card)
  @is_disturbed = true
}

fn Show.reboot(edit self, card: Card) {
  @rack.inject(:reboot(card))
  @rack.cancel_scheduled()
  @dead.retain(other => other != card)
  @deaf.retain(other => other != card)
  @is_disturbed = true
}

fn Show.repair(edit self) {
  @rack.repair()
  (@dead, @deaf, @is_bus_good, @is_disturbed) = ([], [], true, true)
}

fn Show.retire(edit self, card: Card) {
  @driver.retire(card)
  @retired.push_unique(card)
}

fn Show.reinstate_last(edit self) {
  card = @retired.pop() else return
  @driver.reinstate(card)
  if @left_out.has(card) { @reinstated.push(card) }
}

// The pictures that pass through none of these cards.
fn Show.picture_without(self, cards: [Card]) -> List<Int?> {
  List.filled_by(@wanted.size, monitor => {
    if @rack.cards_behind(monitor).any(card => cards.has(card)) {
      none
    } else {
      @rack.picture[monitor]
    }
  })
}

// Starts a new driver, which wants every picture whose cards can be read. If that has a source on
// two monitors, it does without the cards that are listed.
fn Show.restart(edit self) {
  listed = @shape.cards().filter(card => not @is_trusted(card))
  var unread = listed.filter(card => @dead.has(card) or @deaf.has(card))
  sources = @picture_without(unread).filter_map(source => source)
  if Set.of(sources).size < sources.size { unread = listed }

  @driver = with Chassis = edit @rack { Driver.attach(@shape, retired: listed) } catch problem {
    expect problem is :no_answer(card) and not listed.has(card) and not @is_bus_good
    return
  }

  @wanted = List.filled_by(@wanted.size, monitor => @driver.wanted_on(monitor))
  if @rack.noise.unanswered == 0.0 {
    expect @wanted == @picture_without(unread)
  } else {
    // Noise may have kept any of the listed cards from being read.
    unread = listed
    for monitor, least in @picture_without(listed) {
      expect @wanted[monitor] == least or @wanted[monitor] == @rack.picture[monitor]
    }
  }

  (@retired, @left_out, @reinstated, @armed) = (listed, unread, [], none)
  @vital = Set()
}

fn Show.silence(edit self, card: Card) {
  @rack.inject(:deaf(card))
  @deaf.push_unique(card)
  @is_bus_good = false
}

fn Show.spoil_bus(edit self) {
  @is_bus_good = false
  match @rng.below(8) {
    0 => @silence(@any_card())
    1 => @rack.inject(:stuck(@any_register()))
    2 => @rack.inject(:lost_sync)
    else => @rack.noise = Noise { lost: 0.05, garbled: 0.05, misaddressed: 0.1, unanswered: 0.1 }
  }
}

fn Show.step(edit self) {
  match @rng.below(40) {
    0 => @kill(@any_card())
    1 => @reboot(@any_card())
    2 => @retire(@any_card())
    3..=5 => @reinstate_last()
    6..=7 => @spoil_bus()
    8..=9 => @upset(@any_register(), u8(@rng.below(4)))
    10..=12 => @repair()
    13 => @restart()
    14..=15 => @commit(@any_batch(), @any_card())
    16 => @commit_as_card_fails(@any_batch(), @any_card())
    else => @commit(@any_batch(), none)
  }
}

// A take can't tell one pending value from another, so if this may have spoiled an armed one, the
// operator arms the batch again.
fn Show.upset(edit self, register: Register, value: u8) {
  was_pending = @is_pending(register)
  @rack.upset(register, value)
  @is_disturbed = true
  if (was_pending or @upsets.has(register)) and @armed is some(cuts) {
    if @arm(cuts) is :refused(_) { @cancel() }
  }

  @upsets.push(register)
}

fn Show.is_pending(self, register: Register) -> Bool {
  var probe = copy @rack
  probe.repair()
  with Chassis = edit probe {
    Chassis.read_standby(register) != Chassis.read_live(register)
  }
}

// The cards in service that have a value pending.
fn Show.pending_cards(self) -> List<Card> {
  failed = @driver.failed_cards()
  var probe = copy @rack
  with Chassis = edit probe {
    @shape.cards().filter(card => not failed.has(card) and Chassis.status(card)?.is_pending == true)
  }
}

fn Show.has_dead_egress(self) -> Bool { @dead.any(card => card.stage == :egress) }

fn Show.is_ready(self) -> Bool { @driver.armed()?.is_ready == true }

// All the time since `before` has gone on the bus, so there's been no trigger.
fn Show.check_air_untouched(self, before: Simulator) {
  bus_uses = @rack.reads - before.reads + @rack.writes - before.writes
  expect @rack.elapsed == before.elapsed + bus_time * bus_uses and @rack.changes == before.changes
  for monitor, source in @wanted { expect @driver.wanted_on(monitor) == source }
}

// The outcome has the preview, as a report with no frame.
fn Show.arm(edit self, cuts: [Cut]) -> Outcome {
  before = copy @rack
  preview = with Chassis = edit @rack { @driver.arm(cuts) } catch problem {
    @check_air_untouched(before)
    return :refused(problem)
  }

  @check_air_untouched(before)
  expect @is_ready() and preview.writes == @rack.writes - before.writes
  expect not @is_bus_good or @rack.needless_writes == before.needless_writes
  (@armed, @is_disturbed) = (copy cuts, false)
  :done(Report { frame: none, writes: preview.writes, moved: preview.moved, dark: preview.dark })
}

fn Show.cancel(edit self) {
  before = copy @rack
  was_armed = @armed.take() is not none
  writes = with Chassis = edit @rack { @driver.cancel() } catch _ {
    expect was_armed and not @is_bus_good
    @check_air_untouched(before)
    return
  }

  @check_air_untouched(before)
  expect writes == @rack.writes - before.writes
  if was_armed {
    expect @has_dead_egress() or @pending_cards() == []
  } else {
    expect @rack.elapsed == before.elapsed
  }
}

// The armed cuts, unless there are none, or commits have since made them double a source.
fn Show.valid_armed_cuts(self) -> List<Cut>? {
  cuts = try @armed
  sources = @wanted_after(cuts).filter_map(source => source)
  if Set.of(sources).size == sources.size { cuts } else { none }
}

fn Show.take_armed(edit self) {
  (reads, writes) = (@rack.reads, @rack.writes)
  cuts = @valid_armed_cuts() else {
    outcome = @send([], :cue)
    expect if @armed is none {
      outcome == :refused(:nothing_armed)
    } else {
      outcome is :refused(:shared_source(_))
    }

    expect @rack.reads == reads and @rack.writes == writes
    return
  }

  is_quick = @is_ready() and @is_bus_good and not @is_disturbed
  pending = @pending_cards()
  match @rng.below(10) {
    0 => @commit(cuts, @any_card(), :cue)
    1 => @commit_as_card_fails(cuts, @any_card(), :cue)
    else => {
      @commit(cuts, none, :cue)
      if is_quick {
        expect @armed is none and @rack.writes == writes
        expect @rack.reads - reads <= pending.size or @has_dead_egress()
        @quick_takes += 1
      }
    }
  }
}

// On a good bus, one heal sees to the air and a second to the armed batch, so a third only reads
// back some of what a ready batch changes.
fn Show.idle(edit self) {
  for _ in 0..2 { @commit([], none, :heal) }
  if not @is_bus_good { return }
  expect @armed is none
    or @is_ready()
    or @driver.armed()?.problem is some(:no_path(_) | :shared_source(_))
  (start, writes) = (@rack.elapsed, @rack.writes)
  cards = @pending_cards()
  pending = @registers().count(register => cards.has(register.card) and @is_pending(register))
  @commit([], none, :heal)
  expect @rack.writes == writes
  expect @rack.elapsed <= start + bus_time * if @is_ready() { min(32, pending) } else { 0 }
}

// The armed cuts aren't in `wanted`, so any that reaches the air too soon breaks the usual checks.
fn Show.step_with_cues(edit self) {
  match @rng.below(20) {
    0..=3 => _ = @arm(@any_batch())
    4..=6 => @take_armed()
    7 => @cancel()
    8..=9 => @idle()
    10 => @commit([], @any_card(), :heal)
    11 => @upset(@any_register(), u8(@rng.below(4)))
    else => @step()
  }

  expect @driver.armed()?.cuts == @armed
}

// Marks or unmarks a monitor, which may be so already.
fn Show.change_a_mark(edit self) {
  monitor = @rng.below(@shape.ports())
  if @rng.chance(0.6) {
    @driver.mark_vital(monitor)
    @vital.add(monitor)
  } else {
    @driver.unmark_vital(monitor)
    _ = @vital.swap_remove(monitor)
  }
}

fn Show.step_with_marks(edit self) {
  if @rng.chance(0.3) { @change_a_mark() } else { @step_with_cues() }
  expect @driver.vital_monitors() == @vital.keys().sorted()
}

type Few = Int where 1 <= it <= 5

test "every frame keeps the rules, whatever breaks" (
  edge_cards: Few,
  ports_per_card: Few,
  middle_cards: Few,
  seed: Int,
) {
  var show = Show(Shape { edge_cards, ports_per_card, middle_cards }, seed)
  for _ in 0..150 { show.step() }
}

test "a long show on a switch with no spare cards keeps the rules" {
  var show = Show(Shape { edge_cards: 6, ports_per_card: 4, middle_cards: 4 }, 1)
  for _ in 0..3000 { show.step() }
  expect show.commits > 1000
}

test "with nothing broken, every batch goes through" (seed: Int) {
  var show = Show(Shape { edge_cards: 5, ports_per_card: 3, middle_cards: 3 }, seed)
  for _ in 0..50 { show.commit(show.any_batch(), none) }
  expect show.commits == 50
}

// Chance alone seldom retires two cards of the same feed.
test "the rules hold once several of a live feed's cards are retired" (seed: Int) {
  var show = Show(Shape { edge_cards: 3, ports_per_card: 2, middle_cards: 3 }, seed)
  for _ in 0..10 { show.commit(show.any_batch(), none) }
  for card in show.rack.cards_behind(show.rng.below(6)) {
    if show.rng.chance(0.7) { show.retire(card) }
  }

  for _ in 0..30 { show.step() }
}

// Chance alone seldom takes a retirement back so soon.
test "the rules hold when a retirement is taken back after a batch fails" (seed: Int) {
  var show = Show(Shape { edge_cards: 3, ports_per_card: 2, middle_cards: 3 }, seed)
  show.fill()
  for _ in 0..10 {
    card = show.any_card()
    show.spoil_bus()
    if show.rng.chance(0.5) { show.silence(card) }
    show.retire(card)
    show.commit(show.any_batch(), if show.rng.chance(0.2) { show.any_card() } else { none })
    if show.rng.chance(0.2) { show.reboot(card) }
    show.reinstate_last()
    show.commit(show.any_batch(), none)
    show.repair()
  }
}

// Chance alone seldom restarts while a retired card still has feeds.
test "a restart keeps every feed that can be read, whichever cards are listed" (
  edge_cards: Few,
  ports_per_card: Few,
  middle_cards: Few,
  seed: Int,
) {
  var show = Show(Shape { edge_cards, ports_per_card, middle_cards }, seed)
  show.fill()
  for _ in 0..5 {
    show.commit(show.any_batch(), none)
    for _ in 0..show.rng.below(4) {
      card = show.any_card()
      show.retire(card)
      if show.rng.chance(0.2) { show.silence(card) }
    }

    show.restart()
    if show.rng.chance(0.3) { show.reinstate_last() }
    show.commit([], none)
    show.repair()
    while not show.retired.is_empty() { show.reinstate_last() }
    show.commit([], none)
  }
}

// With one cut in a batch, `check_moves` is exact about whether it had a free path.
test "a cut moves nothing unless it's blocked" (seed: Int) {
  var show = Show(Shape { edge_cards: 5, ports_per_card: 3, middle_cards: 3 }, seed)
  for _ in 0..100 {
    cuts = show.any_batch().first_items(1)
    if cuts.all(cut => cut.source is none or not show.wanted.has(cut.source)) {
      show.commit(cuts, none)
    }
  }
}

test "the next commit repairs what a failure at the trigger has broken" (seed: Int) {
  var show = Show(Shape { edge_cards: 4, ports_per_card: 3, middle_cards: 4 }, seed)
  for _ in 0..20 {
    show.commit_as_card_fails(show.any_batch(), show.any_card())
    show.commit([], none)
    show.repair()
  }
}

// Returns a show on a good bus, in which some egress cards have just lost power, and no other
// egress card is out of service.
fn Show.with_dead_egress(shape: Shape, seed: Int) -> Show {
  var show = Show(shape, seed)
  show.fill()
  for _ in 0..show.rng.below(8) {
    match show.rng.below(6) {
      0 => show.kill(show.any_card())
      1..=2 => show.retire(show.any_card())
      else => show.commit(show.any_batch(), none)
    }
  }

  victim = Card { stage: :egress, slot: Pin(show.rng.below(shape.edge_cards)) }
  for card in show.retired.filter(card => card.stage == :egress) + [victim] { show.kill(card) }
  show
}

fn Show.registers(self) -> List<Register> {
  @shape.cards().flat_map(card => {
    List.filled_by(@shape.outputs(card.stage), output => Register { card, output: Pin(output) })
  })
}

// The outputs of ingress and middle cards that no monitor's picture passes through.
fn Show.idle_links(self) -> List<Register> {
  var busy = Set<Register>()
  for monitor in 0..@shape.ports() {
    cards = @rack.cards_behind(monitor)
    for at in 1..cards.size {
      busy.add(Register { card: cards[at - 1], output: cards[at].slot })
    }
  }

  @registers().filter(register => register.card.stage != :egress and not busy.has(register))
}

// The twin shows which links the working monitors end up needing. All the others are then spoiled.
test "with an egress card dead, a batch only needs the links of the pictures that it leaves" (
  edge_cards: Few,
  ports_per_card: Few,
  middle_cards: Few,
  seed: Int,
) {
  shape = Shape { edge_cards, ports_per_card, middle_cards }
  var show = Show.with_dead_egress(shape, seed), twin = Show.with_dead_egress(shape, seed)
  cuts = show.any_batch()
  twin.commit(cuts, none)
  for register in twin.idle_links() {
    show.rack.inject(:stuck(register))

    // Any ingress card's link can lead on to a dead card, but only some of a middle card's do.
    if register.card.stage == :ingress
        or show.dead.has(Card { stage: :egress, slot: register.output }) {
      if show.rng.chance(0.5) { show.rack.upset(register, u8(show.rng.below(4))) }
    }
  }

  show.commit(cuts, none)
  expect show.commits == twin.commits and show.rack.writes == twin.rack.writes
  expect show.rack.picture == twin.rack.picture

  show.repair()
  show.commit([], none)
}

test "an egress card can power up during any load, whatever stray writes reach it" (seed: Int) {
  var show =
    Show.with_dead_egress(Shape { edge_cards: 2, ports_per_card: 3, middle_cards: 3 }, seed)
  for _ in 0..20 {
    card = Card { stage: :egress, slot: Pin(show.rng.below(2)) }
    show.kill(card)
    show.commit_as_card_returns(show.any_batch(), card)
    show.repair()
    show.commit(show.any_batch(), none)
  }
}

type Many = Int where 33 <= it <= 64

test "a show keeps the rules on a switch with many edge cards, where chains are long" (
  edge_cards: Many,
  seed: Int,
) {
  var show =
    Show(Shape { edge_cards, ports_per_card: 2, middle_cards: 2 + seed.floor_mod(2) }, seed)
  show.fill()
  for _ in 0..30 { show.step() }
}

test "a show keeps the rules on a switch with many middle cards" (middle_cards: Many, seed: Int) {
  var show = Show(Shape { edge_cards: 3, ports_per_card: middle_cards, middle_cards }, seed)
  show.fill()
  for _ in 0..20 { show.step() }
}

test "every frame keeps the rules while batches are armed, taken and cancelled" (
  edge_cards: Few,
  ports_per_card: Few,
  middle_cards: Few,
  seed: Int,
) {
  var show = Show(Shape { edge_cards, ports_per_card, middle_cards }, seed)
  for _ in 0..100 { show.step_with_cues() }
}

test "a long show with cues keeps the rules, and many of its takes are quick" {
  var show = Show(Shape { edge_cards: 6, ports_per_card: 4, middle_cards: 5 }, 1)
  for _ in 0..3000 { show.step_with_cues() }
  expect show.quick_takes > 30
}

// Returns the same show each time, with no noise left on its bus.
fn Show.part_way(seed: Int) -> Show {
  var show = Show(Shape { edge_cards: 3, ports_per_card: 3, middle_cards: 3 }, seed)
  show.fill()
  for _ in 0..show.rng.below(30) { show.step_with_cues() }
  for _ in 0..show.rng.below(5) { show.change_a_mark() }
  _ = show.arm(show.any_batch())
  for _ in 0..show.rng.below(3) { show.step() }
  for _ in 0..show.rng.below(3) { show.change_a_mark() }
  show.rack.noise = Noise {}
  show
}

fn Show.paths(self) -> List<List<Card>> {
  List.filled_by(@wanted.size, monitor => @rack.cards_behind(monitor))
}

// A take spends less time on the bus, so it may have an earlier frame.
fn ignoring_frame(take outcome: Outcome) -> Outcome {
  :done(report) = outcome else return outcome
  :done(Report { ..report, frame: report.frame.map(_ => 0) })
}

test "a take gives what a commit of its cuts would give at that moment" (seed: Int) {
  var show = Show.part_way(seed), twin = Show.part_way(seed)
  cuts = show.armed else return
  expect ignoring_frame(show.send(cuts, :cue)) == ignoring_frame(twin.send(cuts, :commit))
  expect show.rack.picture == twin.rack.picture and show.paths() == twin.paths()
}

test "arming fails as a commit does, or says what it would move and leave dark" (seed: Int) {
  var show = Show.part_way(seed), twin = Show.part_way(seed)
  cuts = show.any_batch()
  armed = show.arm(cuts)
  match twin.send(cuts, :commit) {
    :done(report) => expect armed is :done(preview)
      and preview.moved == report.moved
      and preview.dark == report.dark
    :refused(:no_sync) => expect armed is :done(_)
    :refused(problem) => expect armed == :refused(problem)
  }
}

test "a batch does just the same if it also repeats what's wanted on other monitors" (seed: Int) {
  var show = Show.part_way(seed), twin = Show.part_way(seed), rng = random.new(seed)
  (cuts, card) = (show.without_repeats(show.any_batch()), show.any_card())
  show.kill(card)
  twin.kill(card)
  var wall = copy cuts
  for monitor, source in show.wanted {
    if rng.chance(0.7) and not cuts.any(cut => cut.monitor == monitor) {
      wall.insert(rng.below(wall.size + 1), Cut { monitor, source })
    }
  }

  is_armed = rng.chance(0.5)
  if is_armed { expect show.arm(wall) == twin.arm(cuts) }
  call: Call = if is_armed and show.armed == some(wall) { :cue } else { :commit }
  expect show.send(wall, call) == twin.send(cuts, call)
  expect show.rack.picture == twin.rack.picture and show.paths() == twin.paths()
}

// Chance alone seldom retires the cards that hold armed values.
test "no armed cut reaches the air by way of cards that are then retired" (seed: Int) {
  var show = Show(Shape { edge_cards: 3, ports_per_card: 2, middle_cards: 3 }, seed)
  show.fill()
  for _ in 0..10 {
    _ = show.arm(show.any_batch())
    for card in show.pending_cards() {
      if show.rng.chance(0.5) { show.retire(card) }
    }

    if show.rng.chance(0.3) { show.cancel() }
    show.commit(show.any_batch(), none)
    while not show.retired.is_empty() {
      show.reinstate_last()
      show.commit([], none, :heal)
    }
  }
}

test "with an egress card dead, replaced batches leave a take one read of each card" (seed: Int) {
  var show =
    Show.with_dead_egress(Shape { edge_cards: 4, ports_per_card: 3, middle_cards: 4 }, seed)
  for _ in 0..5 {
    for _ in 0..3 { _ = show.arm(show.any_batch()) }
    cuts = show.armed else continue
    if show.rng.chance(0.3) {
      show.cancel()
      expect show.pending_cards() == []
    } else {
      (reads, pending) = (show.rack.reads, show.pending_cards())
      show.commit(cuts, none, :cue)
      expect show.armed is none and show.rack.reads - reads == pending.size
    }
  }
}

test "an egress card can power up during any take, whatever stray writes reach it" (seed: Int) {
  var show =
    Show.with_dead_egress(Shape { edge_cards: 2, ports_per_card: 3, middle_cards: 3 }, seed)
  for _ in 0..10 {
    card = Card { stage: :egress, slot: Pin(show.rng.below(2)) }
    show.kill(card)
    _ = show.arm(show.any_batch())
    if show.valid_armed_cuts() is some(cuts) { show.commit_as_card_returns(cuts, card, :cue) }
    show.repair()
    show.commit(show.any_batch(), none)
  }
}

test "every frame keeps the rules while monitors are marked and unmarked" (
  edge_cards: Few,
  ports_per_card: Few,
  middle_cards: Few,
  seed: Int,
) {
  var show = Show(Shape { edge_cards, ports_per_card, middle_cards }, seed)
  show.fill()
  for _ in 0..100 { show.step_with_marks() }
}

// Chance alone seldom has many feeds compete for links, or changes a mark just before a take.
test "marks decide who gets scarce links, even if they change while a batch is armed" (seed: Int) {
  var show = Show(Shape { edge_cards: 4, ports_per_card: 3, middle_cards: 4 }, seed)
  for _ in 0..5 {
    show.fill()
    for _ in 0..3 {
      card = show.any_card()
      if show.rng.chance(0.5) { show.kill(card) } else { show.retire(card) }
    }

    for _ in 0..6 { show.change_a_mark() }
    _ = show.arm(show.any_batch().filter(cut => cut.source is none))
    show.change_a_mark()
    show.take_armed()
    show.commit([], none, :heal)
    show.repair()
    while not show.retired.is_empty() { show.reinstate_last() }
    show.commit([], none)
  }
}

// Returns a show on a good bus with a batch ready, and the registers that the batch changes.
fn Show.with_batch_ready(edge_cards: Few, seed: Int) -> (Show, List<Register>) {
  var show = Show(Shape { edge_cards, ports_per_card: 6, middle_cards: 7 }, seed)
  show.fill()
  if show.rng.chance(0.3) { show.kill(show.any_card()) }
  show.commit([], none, :heal)
  _ = show.arm(if show.rng.chance(0.7) { show.any_wall() } else { show.any_batch() })
  if show.armed is none { _ = show.arm([]) }
  changed = show.registers().filter(register => {
    not show.dead.has(register.card) and show.is_pending(register)
  })

  (show, changed)
}

test "no upset of a ready batch reaches the air once idle heals have been round it" (
  edge_cards: Few,
  seed: Int,
) {
  var (show, changed) = Show.with_batch_ready(edge_cards, seed)
  for _ in 0..show.rng.below(5) {
    (reads, writes) = (show.rack.reads, show.rack.writes)
    show.commit([], none, :heal)
    expect show.is_ready() and show.rack.writes == writes
    expect show.rack.reads - reads == min(32, changed.size)
  }

  for register in show.rng.sample(changed, min(changed.size, 1 + show.rng.below(2))) {
    show.rack.upset(register, u8(show.rng.below(8)))
  }

  for _ in 0..changed.size.ceil_div(32) { show.commit([], none, :heal) }
  cuts = show.armed else panic("a batch is armed")
  writes = show.rack.writes
  show.commit(cuts, none, :cue)
  expect show.armed is none and show.rack.writes == writes
}

test "a fault that keeps the armed batch from loading makes only one idle heal slow" (
  edge_cards: Few,
  seed: Int,
) {
  var (show, changed) = Show.with_batch_ready(edge_cards, seed)
  cuts = show.armed else panic("a batch is armed")

  // Some of the batch is lost, and maybe a stray value joins it. Any of those may then stick.
  for register in show.rng.sample(changed, show.rng.below(changed.size + 1))
      + [show.any_register()] {
    live = (with Chassis = edit show.rack { Chassis.read_live(register) }) else continue
    show.rack.upset(register, if show.rng.chance(0.7) { live } else { u8(show.rng.below(8)) })
  }

  show.is_bus_good = false
  for _ in 0..1 + show.rng.below(3) {
    register = show.rng.choice(changed + [show.any_register()]) else panic("the list has one")
    if show.rng.chance(0.5) {
      show.silence(register.card)
    } else {
      show.rack.inject(:stuck(register))
    }
  }

  for _ in 0..changed.size.ceil_div(32) { show.commit([], none, :heal) }
  problem = show.driver.armed()?.problem else return
  for _ in 0..5 {
    start = show.rack.elapsed
    show.commit([], none, :heal)
    expect show.rack.elapsed <= start + bus_time * 32 and show.driver.armed()?.problem == problem
  }

  // This leaves any dead card dead, so that the next heal is idle.
  dead = copy show.dead
  show.repair()
  for card in dead { show.kill(card) }
  show.commit([], none, :heal)
  expect show.is_ready()
  writes = show.rack.writes
  show.commit(cuts, none, :cue)
  expect show.armed is none and show.rack.writes == writes
}

// Returns the same show each time. Some registers are stuck, a batch may be armed, and some middle
// cards have failed or been retired since the last commit.
fn Show.before_repair(seed: Int) -> Show {
  var show = Show(Shape { edge_cards: 3, ports_per_card: 3, middle_cards: 5 }, seed)
  show.fill()
  for _ in 0..show.rng.below(4) { show.commit(show.any_batch(), none) }
  for _ in 0..1 + show.rng.below(3) {
    card = Card { stage: :middle, slot: Pin(show.rng.below(5)) }
    if show.rng.chance(0.5) { show.kill(card) } else { show.retire(card) }
  }

  show.is_bus_good = false
  for _ in 0..show.rng.below(3) { show.rack.inject(:stuck(show.any_register())) }
  _ = show.arm(show.any_batch())
  show
}

test "while there's room for every feed, a mark changes nothing, even with a stuck register" (
  seed: Int,
) {
  var show = Show.before_repair(seed), twin = Show.before_repair(seed)
  for _ in 0..3 {
    for _ in 0..3 { show.change_a_mark() }
    (cuts, call): (List<Cut>, Call) = match show.rng.below(3) {
      0 => (show.any_batch(), :commit)
      1 => (show.armed else [], :cue)
      else => ([], :heal)
    }

    // An idle heal plans the armed batch too.
    for batch in [cuts, show.armed else []] {
      if not show.can_route(show.wanted_after(batch), Set.of(show.dead + show.retired).keys()) {
        return
      }
    }

    expect show.driver.armed() == twin.driver.armed()
    expect show.send(cuts, call) == twin.send(cuts, call)
    expect show.paths() == twin.paths() and show.rack.picture == twin.rack.picture
    expect show.rack.writes == twin.rack.writes and show.rack.reads == twin.rack.reads
    show.wanted = List.filled_by(show.wanted.size, monitor => show.driver.wanted_on(monitor))
  }
}

// Returns the same show each time. Some monitors are clear and some are marked, a batch may be
// armed, and cards have been retired since the last commit.
fn Show.just_retired(seed: Int) -> Show {
  var show = Show(Shape { edge_cards: 3, ports_per_card: 4, middle_cards: 4 }, seed)
  show.fill()
  cleared = show.any_wall().filter(_ => show.rng.chance(0.4))
  show.commit(cleared.map(cut => Cut { ..cut, source: none }), none)
  for _ in 0..show.rng.below(4) { show.change_a_mark() }
  _ = show.arm(show.any_batch())
  if show.rng.chance(0.3) { show.kill(show.any_card()) }
  for _ in 0..1 + show.rng.below(3) { show.retire(show.any_card()) }
  show
}

test "no batch blacks out a live feed that it doesn't change, and that a heal would have kept" (
  seed: Int,
) {
  var show = Show.just_retired(seed), twin = Show.just_retired(seed)
  before = copy show.rack.picture
  twin.commit([], none, :heal)

  var cuts = show.any_batch(), call = Call.commit
  if show.rng.chance(0.3) { (cuts, call) = (show.armed else [], :cue) }
  wanted = show.wanted_after(cuts)
  _ = show.rack.take_changes()
  _ = show.send(cuts, call)
  for change in show.rack.changes {
    shown = before[change.monitor]
    expect shown is none
      or shown != wanted[change.monitor]
      or shown != twin.rack.picture[change.monitor]
  }
}

// Chance alone seldom cuts while a retired card still has feeds, and links are short.
test "a batch is only refused for the feeds of retired cards that a heal would keep" (seed: Int) {
  var show = Show.just_retired(seed)
  if show.rng.chance(0.3) {
    show.take_armed()
  } else {
    show.commit(show.any_batch(), if show.rng.chance(0.3) { show.any_card() } else { none })
  }
}
