// A simulated chassis, which keeps time and records what each monitor shows. It shares no logic
// with the driver, so that it can judge it.

pub module

import ./chassis { Card, Chassis, Pin, Register, Shape, Stage, Status, off }

// From this frame on, the monitor shows this source, or black if that's none.
pub data Change { frame: Int, monitor: Int, source: Int? }

pub const frame_time = 20ms  // 50 frames a second
pub const bus_time = 100us   // one read or write, as on I2C at 400 kHz

type Chip { live: List<u8>, standby: List<u8> }

fn Chip.new(outputs: Size) -> Chip {
  Chip { live: List.filled(outputs, off), standby: List.filled(outputs, off) }
}

pub type Simulator {
  shape: Shape,
  stages: List<List<Chip>>,
  changes: List<Change> = [],
  pub readonly picture: List<Int?>,  // the source that each monitor shows now
  pub readonly elapsed: Duration = 0s,
  pub readonly writes: Int = 0,
  pub readonly reads: Int = 0,
}

// Returns a chassis whose outputs are all off.
pub fn Simulator.new(shape: Shape) -> Simulator {
  Simulator {
    shape,
    stages: Stage.all.map(stage => List.filled(shape.slots(stage), Chip(shape.outputs(stage)))),
    picture: List.filled(shape.ports(), none),
  }
}

// The number of the frame that's being shown.
pub fn Simulator.frame(self) -> Int { @elapsed.micros() / frame_time.micros() }

// Returns every change of picture since the last call, in order.
pub fn Simulator.take_changes(edit self) -> List<Change> { replace(edit @changes, []) }

// Panics if there's no such card, as only a driver's bug would ask for one.
fn Simulator.chip(self, card: Card) -> edit Chip { @stages[Int(card.stage)][card.slot] }

// The input that a card is passing to one of its outputs.
fn Simulator.selected(self, stage: Stage, slot: Int, output: Int, inputs: Int) -> Int? {
  input = Int(@stages[Int(stage)][slot].live[output])
  if input < inputs { input } else { none }
}

fn Simulator.follow_cables(self, monitor: Int) -> Int? {
  ports = @shape.ports_per_card
  egress = monitor / ports
  middle = try @selected(:egress, egress, monitor % ports, @shape.middle_cards)
  ingress = try @selected(:middle, middle, egress, @shape.edge_cards)
  ingress * ports + try @selected(:ingress, ingress, middle, ports)
}

fn Simulator.record_changes(edit self) {
  for monitor in 0..@picture.size {
    source = @follow_cables(monitor)
    if source == @picture[monitor] { continue }
    @picture[monitor] = source
    @changes.push(Change { frame: @frame(), monitor, source })
  }
}

// Spends the time for a read, and returns whether the card answers it.
fn Simulator.ask(edit self, _card: Card) -> Bool {
  @elapsed += bus_time
  @reads += 1
  true
}

pub Simulator is Chassis {
  fn status(self, card: Card) -> Status? {
    chip = @chip(card)
    Status { boots: 0, is_pending: chip.standby != chip.live }
  }

  fn write_standby(edit self, register: Register, value: u8) {
    @elapsed += bus_time
    @writes += 1
    @chip(register.card).standby[register.output] = value
  }

  fn read_standby(edit self, register: Register) -> u8? {
    if not @ask(register.card) { return none }
    @chip(register.card).standby[register.output]
  }

  fn read_live(edit self, register: Register) -> u8? {
    if not @ask(register.card) { return none }
    @chip(register.card).live[register.output]
  }

  fn read_pending(edit self, card: Card) -> u64? {
    if not @ask(card) { return none }
    chip = @chip(card)
    var mask: u64 = 0
    for output, value in chip.standby {
      if value != chip.live[output] { mask |= u64(1) << output }
    }

    mask
  }

  fn trigger(edit self) -> Int? {
    @elapsed = frame_time * (@frame() + 1)
    for edit chips in @stages {
      for edit chip in chips { chip.live.copy_from(chip.standby) }
    }

    @record_changes()
    @frame()
  }
}
