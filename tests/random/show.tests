// A show on a simulated switch. It calls the driver, breaks things and keeps track of what it has
// done, and has each batch judged. draws.tests chooses its steps at random.

import crosspoint { Cut, Driver, Problem, Report }
import random
import crosspoint/chassis { Card, Chassis, Pin, Register, Shape }
import crosspoint/simulator { Noise, Simulator, bus_time }
import ./judge { Before, Sent }
import ./model { Model }

pub data Show {
  shape: Shape,
  rng: random.Rng,
  rack: Simulator,
  driver: Driver,
  wanted: List<Int?>,
  vital: Set<Int> = Set(),
  dead: List<Card> = [],
  deaf: List<Card> = [],
  retired: List<Card> = [],
  left_out: List<Card> = [],    // those that were retired at the last commit that succeeded
  reinstated: List<Card> = [],  // These were left out, so may hold anything until the next one.
  is_bus_good: Bool = true,
  commits: Int = 0,
  armed: List<Cut>? = none,
  upsets: List<Register> = [],
  is_disturbed: Bool = false,  // whether a card or a register has been touched since the arming
  quick_takes: Int = 0,
}

pub type Outcome = done(Report) | refused(Problem)

// How a batch is sent. A take or a heal is judged just as a commit of the same cuts is.
pub type Call = commit | cue | heal

pub fn Show.new(shape: Shape, seed: Int) -> Show {
  var rack = Simulator(shape, seed)
  driver = with Chassis = edit rack { Driver.attach(shape) }
  Show { shape, rng: random.new(seed), rack, driver, wanted: List.filled(shape.ports(), none) }
}

// Commits a batch, during which the card `victim` may die.
pub fn Show.commit(edit self, batch: [Cut], victim: Card?, call: Call = :commit) {
  if victim is some(card) { @rack.inject_after(@rng.below(12), :dead(card)) }
  sent = @send_and_record(batch, call)
  judge.check_batch(self, sent, victim)
  if sent.outcome is :done(_) { @commits += 1 }
  if victim is some(card) { @kill(card) }
}

// Commits a batch, and has `victim` die or reboot after the driver's last look at it.
pub fn Show.commit_as_card_fails(edit self, batch: [Cut], victim: Card, call: Call = :commit) {
  stays_dead = @rng.chance(0.5)
  @rack.inject_at_trigger(if stays_dead { :dead(victim) } else { :reboot(victim) })
  sent = @send_and_record(batch, call)
  if stays_dead { @kill(victim) } else { @reboot(victim) }
  judge.check_batch_as_card_fails(self, sent, victim)
}

// Commits a batch on a bus that misaddresses many writes, and has a dead card power up meanwhile.
pub fn Show.commit_as_card_returns(edit self, batch: [Cut], card: Card, call: Call = :commit) {
  @rack.noise = Noise { misaddressed: 0.3 }
  @is_bus_good = false
  @rack.inject_after(@rng.below(6), :reboot(card))
  sent = @send_and_record(batch, call)
  judge.check_batch_as_card_returns(self, sent)
  @reboot(card)
}

// Sends a batch, and brings the show up to date if it succeeds. Returns all that the judge needs.
fn Show.send_and_record(edit self, batch: [Cut], call: Call) -> Sent {
  (cuts, wanted) = (@without_repeats(batch), @wanted_after(batch))
  before = Before {
    wanted: @wanted,
    picture: @rack.picture,
    paths: @paths(),
    recorded: List.filled_by(@wanted.size, monitor => @driver.source_on(monitor)),
    untrusted: @untrusted(),
    left_out: @left_out,
    reinstated: @reinstated,
    writes: @rack.writes,
    needless_writes: @rack.needless_writes,
  }

  _ = @rack.take_changes()
  outcome = @send(batch, call)
  failed = @driver.failed_cards()
  if outcome is :done(_) {
    (@wanted, @left_out) = (wanted, copy @retired)
    @reinstated.retain(card => failed.has(card))
  }

  model = Model { shape: @shape, wanted, vital: @vital, failed }
  Sent { cuts, model, before, outcome, changes: @rack.take_changes() }
}

// Makes the call, and judges nothing.
pub fn Show.send(edit self, cuts: [Cut], call: Call) -> Outcome {
  report = with Chassis = edit @rack {
    match call {
      :commit => @driver.commit(cuts)
      :cue => @driver.take()
      :heal => @driver.heal()
    }
  } catch problem {
    return :refused(problem)
  }

  if call == :cue { @armed = none }
  :done(report)
}

// Takes the armed cuts with no card failing meanwhile. If they're ready and nothing has been
// disturbed, that has to be quick.
pub fn Show.take_valid(edit self, cuts: [Cut]) {
  (reads, writes) = (@rack.reads, @rack.writes)
  is_quick = @is_ready() and @is_bus_good and not @is_disturbed
  pending = @pending_cards()
  @commit(cuts, none, :cue)
  if not is_quick { return }
  expect @armed is none and @rack.writes == writes
  expect @rack.reads - reads <= pending.size or @has_dead_egress()
  @quick_takes += 1
}

// A take is refused without using the bus if nothing is armed, or the cuts would double a source.
pub fn Show.take_invalid(edit self) {
  (reads, writes) = (@rack.reads, @rack.writes)
  outcome = @send([], :cue)
  expect if @armed is none {
    outcome == :refused(:nothing_armed)
  } else {
    outcome is :refused(:shared_source(_))
  }

  expect @rack.reads == reads and @rack.writes == writes
}

// The outcome has the preview, as a report with no frame.
pub fn Show.arm(edit self, cuts: [Cut]) -> Outcome {
  before = copy @rack
  preview = with Chassis = edit @rack { @driver.arm(cuts) } catch problem {
    @check_air_untouched(before)
    return :refused(problem)
  }

  @check_air_untouched(before)
  expect @is_ready() and preview.writes == @rack.writes - before.writes
  expect not @is_bus_good or @rack.needless_writes == before.needless_writes
  (@armed, @is_disturbed) = (copy cuts, false)
  :done(Report { frame: none, writes: preview.writes, moved: preview.moved, dark: preview.dark })
}

pub fn Show.cancel(edit self) {
  before = copy @rack
  was_armed = @armed.take() is not none
  writes = with Chassis = edit @rack { @driver.cancel() } catch _ {
    expect was_armed and not @is_bus_good
    @check_air_untouched(before)
    return
  }

  @check_air_untouched(before)
  expect writes == @rack.writes - before.writes
  if was_armed {
    expect @has_dead_egress() or @pending_cards() == []
  } else {
    expect @rack.elapsed == before.elapsed
  }
}

// All the time since `before` has gone on the bus, so there's been no trigger.
fn Show.check_air_untouched(self, before: Simulator) {
  bus_uses = @rack.reads - before.reads + @rack.writes - before.writes
  expect @rack.elapsed == before.elapsed + bus_time * bus_uses and @rack.changes == before.changes
  for monitor, source in @wanted { expect @driver.wanted_on(monitor) == source }
}

// On a good bus, one heal sees to the air and a second to the armed batch, so a third only reads
// back some of what a ready batch changes.
pub fn Show.idle(edit self) {
  for _ in 0..2 { @commit([], none, :heal) }
  if not @is_bus_good { return }
  expect @armed is none
    or @is_ready()
    or @driver.armed()?.problem is some(:no_path(_) | :shared_source(_))
  (start, writes) = (@rack.elapsed, @rack.writes)
  cards = @pending_cards()
  pending = @registers().count(register => cards.has(register.card) and @is_pending(register))
  @commit([], none, :heal)
  expect @rack.writes == writes
  expect @rack.elapsed <= start + bus_time * if @is_ready() { min(32, pending) } else { 0 }
}

// Starts a new driver, which wants every picture whose cards can be read. If that has a source on
// two monitors, it does without the cards that are listed.
pub fn Show.restart(edit self) {
  listed = @untrusted()
  var unread = listed.filter(card => @dead.has(card) or @deaf.has(card))
  sources = @picture_without(unread).filter_map(source => source)
  if Set.of(sources).size < sources.size { unread = listed }

  @driver = with Chassis = edit @rack { Driver.attach(@shape, retired: listed) } catch problem {
    expect problem is :no_answer(card) and not listed.has(card) and not @is_bus_good
    return
  }

  @wanted = List.filled_by(@wanted.size, monitor => @driver.wanted_on(monitor))
  if @rack.noise.unanswered == 0.0 {
    expect @wanted == @picture_without(unread)
  } else {
    // Noise may have kept any of the listed cards from being read.
    unread = listed
    for monitor, least in @picture_without(listed) {
      expect @wanted[monitor] == least or @wanted[monitor] == @rack.picture[monitor]
    }
  }

  (@retired, @left_out, @reinstated, @armed) = (listed, unread, [], none)
  @vital = Set()
}

pub fn Show.retire(edit self, card: Card) {
  @driver.retire(card)
  @retired.push_unique(card)
}

pub fn Show.reinstate_last(edit self) {
  card = @retired.pop() else return
  @driver.reinstate(card)
  if @left_out.has(card) { @reinstated.push(card) }
}

pub fn Show.kill(edit self, card: Card) {
  @rack.inject(:dead(card))
  @rack.cancel_scheduled()
  @dead.push_unique(card)
  @is_disturbed = true
}

pub fn Show.reboot(edit self, card: Card) {
  @rack.inject(:reboot(card))
  @rack.cancel_scheduled()
  @dead.retain(other => other != card)
  @deaf.retain(other => other != card)
  @is_disturbed = true
}

pub fn Show.silence(edit self, card: Card) {
  @rack.inject(:deaf(card))
  @deaf.push_unique(card)
  @is_bus_good = false
}

// A take can't tell one pending value from another, so if this may have spoiled an armed one, the
// operator arms the batch again.
pub fn Show.upset(edit self, register: Register, value: u8) {
  was_pending = @is_pending(register)
  @rack.upset(register, value)
  @is_disturbed = true
  if (was_pending or @upsets.has(register)) and @armed is some(cuts) {
    if @arm(cuts) is :refused(_) { @cancel() }
  }

  @upsets.push(register)
}

pub fn Show.repair(edit self) {
  @rack.repair()
  (@dead, @deaf, @is_bus_good, @is_disturbed) = ([], [], true, true)
}

// The cards that are retired, or may still hold anything since they were.
fn Show.untrusted(self) -> List<Card> {
  @shape.cards().filter(card => @retired.has(card) or @reinstated.has(card))
}

// The cards that are neither dead nor retired could carry every feed after these cuts.
pub fn Show.has_room_for(self, cuts: [Cut]) -> Bool {
  (wanted, failed) = (@wanted_after(cuts), Set.of(@dead + @retired).keys())
  Model { shape: @shape, wanted, vital: @vital, failed }.can_route(wanted)
}

pub fn Show.wanted_after(self, cuts: [Cut]) -> List<Int?> {
  var wanted = copy @wanted
  for cut in cuts { wanted[cut.monitor] = cut.source }
  wanted
}

// A cut that only repeats what's wanted is judged as if it hadn't been given.
pub fn Show.without_repeats(self, batch: [Cut]) -> List<Cut> {
  batch.filter(cut => cut.source != @wanted[cut.monitor])
}

// The armed cuts, unless there are none, or commits have since made them double a source.
pub fn Show.valid_armed_cuts(self) -> List<Cut>? {
  cuts = try @armed
  sources = @wanted_after(cuts).filter_map(source => source)
  if Set.of(sources).size == sources.size { cuts } else { none }
}

// The cards behind each monitor's picture.
pub fn Show.paths(self) -> List<List<Card>> {
  List.filled_by(@wanted.size, monitor => @rack.cards_behind(monitor))
}

// The pictures that pass through none of these cards.
fn Show.picture_without(self, cards: [Card]) -> List<Int?> {
  List.filled_by(@wanted.size, monitor => {
    if @rack.cards_behind(monitor).any(card => cards.has(card)) {
      none
    } else {
      @rack.picture[monitor]
    }
  })
}

pub fn Show.registers(self) -> List<Register> {
  @shape.cards().flat_map(card => {
    List.filled_by(@shape.outputs(card.stage), output => Register { card, output: Pin(output) })
  })
}

pub fn Show.is_pending(self, register: Register) -> Bool {
  var probe = copy @rack
  probe.repair()
  with Chassis = edit probe {
    Chassis.read_standby(register) != Chassis.read_live(register)
  }
}

// The cards in service that have a value pending.
pub fn Show.pending_cards(self) -> List<Card> {
  failed = @driver.failed_cards()
  var probe = copy @rack
  with Chassis = edit probe {
    @shape.cards().filter(card => not failed.has(card) and Chassis.status(card)?.is_pending == true)
  }
}

fn Show.has_dead_egress(self) -> Bool { @dead.any(card => card.stage == :egress) }

pub fn Show.is_ready(self) -> Bool { @driver.armed()?.is_ready == true }
