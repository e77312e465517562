// A simulated chassis, which keeps time and records what each monitor shows. It shares no logic
// with the driver, so that it can judge it.

pub module

import random
import ./chassis { Card, Chassis, Pin, Register, Shape, Stage, Status, off }

// From this frame on, the monitor shows this source, or black if that's none.
pub data Change { frame: Int, monitor: Int, source: Int? }

pub const frame_time = 20ms  // 50 frames a second
pub const bus_time = 100us   // one read or write, as on I2C at 400 kHz

pub type Fault =
  | dead(Card)       // The card has no power, so it passes no pictures.
  | reboot(Card)     // The card loses power for a moment, or is swapped, and comes up blank.
  | deaf(Card)       // The card still passes pictures and takes the trigger, but ignores the bus.
  | stuck(Register)  // The standby register ignores writes.
  | lost_sync        // There's no reference signal, so the trigger does nothing.

// The chance of each accident, from 0 to 1, for each use of the bus.
pub data Noise {
  lost: F64 = 0.0,          // A write goes nowhere.
  garbled: F64 = 0.0,       // One bit of a write's value is flipped.
  misaddressed: F64 = 0.0,  // A write lands in any standby register of any card.
  unanswered: F64 = 0.0,    // A read gets no good reply.
}

type Chip {
  live: List<u8>,
  standby: List<u8>,
  boots: Int,
  has_power: Bool = true,
  is_deaf: Bool = false,
  stuck: List<Pin> = [],
}

fn Chip.new(outputs: Size, boots: Int = 0) -> Chip {
  Chip { live: List.filled(outputs, off), standby: List.filled(outputs, off), boots }
}

fn Chip.reboot(edit self) { self = Chip(@live.size, @boots + 1) }

fn Chip.is_on_bus(self) -> Bool { @has_power and not @is_deaf }

// A fault that strikes once the bus has been used this many times in all.
type Scheduled { fault: Fault, bus_uses: Int }

pub type Simulator {
  shape: Shape,
  stages: List<List<Chip>>,
  rng: random.Rng,
  has_sync: Bool = true,
  scheduled: List<Scheduled> = [],
  due_at_trigger: List<Fault> = [],
  pub noise: Noise = Noise {},
  pub readonly changes: List<Change> = [],  // every change of picture, in order
  pub readonly picture: List<Int?>,         // the source that each monitor shows now
  pub readonly elapsed: Duration = 0s,
  pub readonly writes: Int = 0,
  pub readonly needless_writes: Int = 0,  // those of a value that the register already had
  pub readonly reads: Int = 0,
}

// Returns a chassis whose outputs are all off. The seed decides where the noise strikes.
pub fn Simulator.new(shape: Shape, seed: Int = 0) -> Simulator {
  Simulator {
    shape,
    stages: Stage.all.map(stage => List.filled(shape.slots(stage), Chip(shape.outputs(stage)))),
    rng: random.new(seed),
    picture: List.filled(shape.ports(), none),
  }
}

// The number of the frame that's being shown.
pub fn Simulator.frame(self) -> Int { @elapsed.micros() / frame_time.micros() }

// Returns the changes so far, and forgets them.
pub fn Simulator.take_changes(edit self) -> List<Change> { replace(edit @changes, []) }

pub fn Simulator.inject(edit self, fault: Fault) {
  match fault {
    :dead(card) => @chip(card).has_power = false
    :reboot(card) => @chip(card).reboot()
    :deaf(card) => @chip(card).is_deaf = true
    :stuck(register) => @chip(register.card).stuck.push(register.output)
    :lost_sync => @has_sync = false
  }

  @record_changes()
}

// Has a fault strike in the middle of a commit, after so many more reads and writes.
pub fn Simulator.inject_after(edit self, bus_uses: Size, fault: Fault) {
  @scheduled.push(Scheduled { fault, bus_uses: @reads + @writes + bus_uses })
}

// Has a fault strike while the next trigger waits for its frame, when it's too late to be seen.
pub fn Simulator.inject_at_trigger(edit self, fault: Fault) { @due_at_trigger.push(fault) }

// Calls off the faults that haven't struck yet.
pub fn Simulator.cancel_scheduled(edit self) { (@scheduled, @due_at_trigger) = ([], []) }

// Changes a standby register behind the driver's back, as static might.
pub fn Simulator.upset(edit self, register: Register, value: u8) {
  @chip(register.card).standby[register.output] = value
}

// Ends every fault, and the noise. Dead cards come up blank.
pub fn Simulator.repair(edit self) {
  (@has_sync, @noise) = (true, Noise {})
  @cancel_scheduled()
  for edit chips in @stages {
    for edit chip in chips {
      if not chip.has_power { chip.reboot() }
      (chip.is_deaf, chip.stuck) = (false, [])
    }
  }
}

// Panics if there's no such card, as only a bug would ask for one.
fn Simulator.chip(self, card: Card) -> edit Chip { @stages[Int(card.stage)][card.slot] }

// The input that a card is passing to one of its outputs.
fn Simulator.selected(self, stage: Stage, slot: Int, output: Int, inputs: Int) -> Int? {
  chip = @stages[Int(stage)][slot]
  input = Int(chip.live[output])
  if chip.has_power and input < inputs { input } else { none }
}

// Returns a monitor's source, and the slot of the middle card that it comes through.
fn Simulator.follow_cables(self, monitor: Int) -> (Int, Int)? {
  ports = @shape.ports_per_card
  egress = monitor / ports
  middle = try @selected(:egress, egress, monitor % ports, @shape.middle_cards)
  ingress = try @selected(:middle, middle, egress, @shape.edge_cards)
  (ingress * ports + try @selected(:ingress, ingress, middle, ports), middle)
}

// The three cards that a monitor's picture passes through, or an empty list if it's black.
pub fn Simulator.cards_behind(self, monitor: Int) -> List<Card> {
  require 0 <= monitor < @picture.size

  (source, middle) = @follow_cables(monitor) else return []
  [
    Card { stage: :ingress, slot: Pin(source / @shape.ports_per_card) },
    Card { stage: :middle, slot: Pin(middle) },
    Card { stage: :egress, slot: Pin(monitor / @shape.ports_per_card) },
  ]
}

fn Simulator.record_changes(edit self) {
  for monitor in 0..@picture.size {
    source = @follow_cables(monitor).map(found => found.0)
    if source == @picture[monitor] { continue }
    @picture[monitor] = source
    @changes.push(Change { frame: @frame(), monitor, source })
  }
}

fn Simulator.use_bus(edit self) {
  while @scheduled.find_where(next => next.bus_uses <= @reads + @writes) is some(due) {
    @inject(@scheduled.remove(due).fault)
  }

  @elapsed += bus_time
}

// Spends the time for a read, and returns whether the card answers it.
fn Simulator.ask(edit self, card: Card) -> Bool {
  @use_bus()
  @reads += 1
  @chip(card).is_on_bus() and not @rng.chance(@noise.unanswered)
}

fn Simulator.any_register(edit self) -> Register {
  stage = Stage.all[@rng.below(3)]
  slot = Pin(@rng.below(@shape.slots(stage)))
  Register { card: Card { stage, slot }, output: Pin(@rng.below(@shape.outputs(stage))) }
}

pub Simulator is Chassis {
  fn status(self, card: Card) -> Status? {
    chip = @chip(card)
    if not chip.has_power { return none }
    Status { boots: chip.boots, is_pending: chip.standby != chip.live }
  }

  fn write_standby(edit self, register: Register, value: u8) {
    @use_bus()
    @writes += 1
    if @chip(register.card).standby[register.output] == value { @needless_writes += 1 }
    if @rng.chance(@noise.lost) { return }
    flipped: u8 = if @rng.chance(@noise.garbled) { u8(1) << @rng.below(8) } else { 0 }
    landed = if @rng.chance(@noise.misaddressed) { @any_register() } else { register }
    edit chip = @chip(landed.card)
    if not chip.is_on_bus() or chip.stuck.has(landed.output) { return }
    chip.standby[landed.output] = value ^ flipped
  }

  fn read_standby(edit self, register: Register) -> u8? {
    if not @ask(register.card) { return none }
    @chip(register.card).standby[register.output]
  }

  fn read_live(edit self, register: Register) -> u8? {
    if not @ask(register.card) { return none }
    @chip(register.card).live[register.output]
  }

  fn read_pending(edit self, card: Card) -> u64? {
    if not @ask(card) { return none }
    chip = @chip(card)
    var mask: u64 = 0
    for output, value in chip.standby {
      if value != chip.live[output] { mask |= u64(1) << output }
    }

    mask
  }

  fn trigger(edit self) -> Int? {
    for fault in replace(edit @due_at_trigger, []) { @inject(fault) }
    @elapsed = frame_time * (@frame() + 1)
    if not @has_sync { return none }
    for edit chips in @stages {
      for edit chip in chips { chip.live.copy_from(chip.standby) }
    }

    @record_changes()
    @frame()
  }
}
