// One bank of registers for the whole switch, and the pictures that it makes.

import ./chassis { Card, Pin, Register, Shape, Stage, max_pins, off }

// A connector on an edge card.
pub data Jack { slot: Pin, pin: Pin }

// A feed's way through the switch. `via` is the slot of its middle card.
pub data Path { source: Jack, via: Pin, monitor: Jack }

// The registers of one card. Those of outputs that it doesn't have stay off.
pub type Bank = [u8; max_pins]

pub const blank_bank: Bank = [off; max_pins]

pub data Image { shape: Shape, banks: [[Bank; max_pins]; 3] }

pub fn Image.blank(shape: Shape) -> Image { Image { shape, banks: [[blank_bank; max_pins]; 3] } }

pub fn Image.bank(self, card: Card) -> edit Bank { @banks[Int(card.stage)][card.slot] }

pub fn Image.at(self, register: Register) -> edit u8 { @bank(register.card)[register.output] }

// The jack of a source or a monitor.
pub fn jack(shape: Shape, number: Int) -> Jack {
  require 0 <= number < shape.ports()

  Jack { slot: Pin(number / shape.ports_per_card), pin: Pin(number % shape.ports_per_card) }
}

pub fn Jack.number(self, shape: Shape) -> Int { Int(@slot) * shape.ports_per_card + @pin }

// The register that feeds a monitor.
pub fn Jack.register(self) -> Register {
  Register { card: Card { stage: :egress, slot: @slot }, output: @pin }
}

pub fn Path.card(self, stage: Stage) -> Card {
  slot = match stage {
    :ingress => @source.slot
    :middle => @via
    :egress => @monitor.slot
  }

  Card { stage, slot }
}

// The slot of the path's ingress card, or else of its egress card.
pub fn Path.edge(self, is_ingress: Bool) -> Pin {
  if is_ingress { @source.slot } else { @monitor.slot }
}

// The three registers that make a path, each with the value that it needs.
pub fn Path.settings(self) -> [(Register, u8); 3] {
  [
    (Register { card: @card(:ingress), output: @via }, @source.pin),
    (Register { card: @card(:middle), output: @monitor.slot }, @source.slot),
    (@monitor.register(), @via),
  ]
}

pub fn Image.connect(edit self, path: Path) {
  for (register, value) in path.settings() { @at(register) = value }
}

// Turns off one output of every card in a stage. Those are all the links into one card of the next.
pub fn Image.turn_off(edit self, stage: Stage, output: Pin) {
  for slot in 0..@shape.slots(stage) { @bank(Card { stage, slot: Pin(slot) })[output] = off }
}

// How many registers would have to change to make the path.
pub fn Image.writes_for(self, path: Path) -> Int {
  var writes = 0
  for (register, value) in path.settings() { writes += Int(@at(register) != value) }
  writes
}

// Follows a monitor's picture back to its source. Returns none if the monitor is black.
pub fn Image.path_to(self, number: Int) -> Path? {
  require 0 <= number < @shape.ports()

  monitor = jack(@shape, number)
  via = @at(monitor.register())
  if via >= @shape.middle_cards { return none }
  slot = @bank(Card { stage: :middle, slot: via })[monitor.slot]
  if slot >= @shape.edge_cards { return none }
  pin = @bank(Card { stage: :ingress, slot })[via]
  if pin >= @shape.ports_per_card { return none }
  Path { source: Jack { slot, pin }, via, monitor }
}

pub fn Image.source_on(self, monitor: Int) -> Int? {
  require 0 <= monitor < @shape.ports()

  (try @path_to(monitor)).source.number(@shape)
}

// A picture depends on nothing but its own three cards.
pub proof fn same_cards_same_picture(a: Image, b: Image) {
  require a.shape == b.shape
  claim every monitor in 0..a.shape.ports() {
    if a.path_to(monitor) is some(path)
        and (every stage: Stage { a.bank(path.card(stage)) == b.bank(path.card(stage)) }) {
      b.source_on(monitor) == a.source_on(monitor)
    }
  }
}
