// One bank of registers for the whole switch, and the pictures that it makes.

import ./chassis { Card, Pin, Register, Shape, Stage, max_pins, off }
import ./register_set { RegisterSet }

// A connector on an edge card.
pub data Jack { slot: Pin, pin: Pin }

// A feed's way through the switch. `via` is the slot of its middle card.
pub data Path { source: Jack, via: Pin, monitor: Jack }

// One end of a path, and so one of the two stages of edge cards.
pub type Side = ingress | egress

pub fn Side.other(self) -> Side {
  if self == :ingress { :egress } else { :ingress }
}

// The registers of one card. Those of outputs that it doesn't have stay off.
pub type Bank = [u8; max_pins]

pub const blank_bank: Bank = [off; max_pins]

pub data Image { shape: Shape, banks: [[Bank; max_pins]; 3] }

pub fn Image.blank(shape: Shape) -> Image { Image { shape, banks: [[blank_bank; max_pins]; 3] } }

pub fn Image.bank(self, card: Card) -> edit Bank { @banks[Int(card.stage)][card.slot] }

pub fn Image.at(self, register: Register) -> edit u8 { @bank(register.card)[register.output] }

// The same registers on these cards, with every other card's outputs off.
pub fn Image.only(self, cards: [Card]) -> Image {
  claim result.shape == @shape
  claim every card: Card {
    result.bank(card) == if cards.has(card) { @bank(card) } else { blank_bank }
  }

  var kept = Image.blank(@shape)
  for card in cards { kept.bank(card) = @bank(card) }
  kept
}

// The registers that hold another value in `other`.
pub fn Image.differences(self, other: Image) -> RegisterSet {
  var registers = RegisterSet.empty()
  for card in @shape.cards() {
    var mask: u64 = 0
    for output in 0..@shape.outputs(card.stage) {
      mask |= u64(@bank(card)[output] != other.bank(card)[output]) << output
    }

    registers.add_outputs(card, mask)
  }

  registers
}

// The jack of a source or a monitor.
pub fn jack(shape: Shape, number: Int) -> Jack {
  require 0 <= number < shape.ports()
  claim result.is_in(shape) and result.number(shape) == number

  Jack { slot: Pin(number / shape.ports_per_card), pin: Pin(number % shape.ports_per_card) }
}

pub fn Jack.number(self, shape: Shape) -> Int { Int(@slot) * shape.ports_per_card + @pin }

pub spec fn Jack.is_in(self, shape: Shape) -> Bool {
  @slot < shape.edge_cards and @pin < shape.ports_per_card
}

// The register that feeds a monitor.
pub fn Jack.register(self) -> Register {
  Register { card: Card { stage: :egress, slot: @slot }, output: @pin }
}

pub fn Path.card(self, stage: Stage) -> Card {
  slot = match stage {
    :ingress => @source.slot
    :middle => @via
    :egress => @monitor.slot
  }

  Card { stage, slot }
}

// The slot of the path's edge card on this side.
pub fn Path.edge(self, side: Side) -> Pin {
  if side == :ingress { @source.slot } else { @monitor.slot }
}

// The three registers that make a path, each with the value that it needs.
pub fn Path.settings(self) -> [(Register, u8); 3] {
  [
    (Register { card: @card(:ingress), output: @via }, @source.pin),
    (Register { card: @card(:middle), output: @monitor.slot }, @source.slot),
    (@monitor.register(), @via),
  ]
}

// What the path needs a register to hold, if that's one of its three.
pub spec fn Path.value_for(self, register: Register) -> u8? {
  [first, second, third] = @settings()
  if register == first.0 { return first.1 }
  if register == second.0 { return second.1 }
  if register == third.0 { return third.1 }
  none
}

pub spec fn Image.has_path(self, path: Path) -> Bool {
  [first, second, third] = path.settings()
  @at(first.0) == first.1 and @at(second.0) == second.1 and @at(third.0) == third.1
}

pub fn Image.connect(edit self, path: Path) {
  claim @shape == old @shape
  claim every register: Register {
    @at(register) == (path.value_for(register) else (old self).at(register))
  }

  for (register, value) in path.settings() { @at(register) = value }
}

// Turns off one output of every card in a stage. Those are all the links into one card of the next.
pub fn Image.turn_off(edit self, stage: Stage, output: Pin) {
  claim @shape == old @shape
  claim every register: Register {
    @at(register)
      == if register.card.stage == stage
          and register.output == output
          and @shape.has(register.card) {
            off
          } else {
            (old self).at(register)
          }
  }

  for slot in 0..@shape.slots(stage) { @bank(Card { stage, slot: Pin(slot) })[output] = off }
}

// How many registers would have to change to make the path.
pub fn Image.writes_for(self, path: Path) -> Int {
  var writes = 0
  for (register, value) in path.settings() { writes += Int(@at(register) != value) }
  writes
}

// Follows a monitor's picture back to its source. Returns none if the monitor is black.
pub fn Image.path_to(self, number: Int) -> Path? {
  require 0 <= number < @shape.ports()

  monitor = jack(@shape, number)
  via = @at(monitor.register())
  if via >= @shape.middle_cards { return none }
  slot = @bank(Card { stage: :middle, slot: via })[monitor.slot]
  if slot >= @shape.edge_cards { return none }
  pin = @bank(Card { stage: :ingress, slot })[via]
  if pin >= @shape.ports_per_card { return none }
  Path { source: Jack { slot, pin }, via, monitor }
}

pub fn Image.source_on(self, monitor: Int) -> Int? {
  require 0 <= monitor < @shape.ports()

  (try @path_to(monitor)).source.number(@shape)
}

// What each monitor shows.
pub fn Image.sources(self) -> List<Int?> {
  claim result.size == @shape.ports()
  claim every monitor in 0..@shape.ports() { result[monitor] == @source_on(monitor) }

  List.filled_by(@shape.ports(), monitor => @source_on(monitor))
}

// These cards are all in the switch, and every other card's outputs are off.
pub spec fn Image.uses_only(self, cards: [Card]) -> Bool {
  (every card in cards { @shape.has(card) })
    and every register: Register { cards.has(register.card) or @at(register) == off }
}

// These cards pass no picture.
pub spec fn Image.is_off_on(self, cards: [Card]) -> Bool {
  every register: Register {
    if cards.has(register.card) { @at(register) == off }
  }
}

// The two images agree on these cards.
pub spec fn Image.matches(self, other: Image, cards: [Card]) -> Bool {
  @shape == other.shape and every register: Register {
    if cards.has(register.card) { @at(register) == other.at(register) }
  }
}

// The two images agree, apart from these registers.
pub spec fn Image.matches_except(self, other: Image, registers: RegisterSet) -> Bool {
  @shape == other.shape and every register: Register {
    registers.has(register) or @at(register) == other.at(register)
  }
}

// Some monitor's picture passes through this output.
pub spec fn Image.is_watched(self, register: Register) -> Bool {
  any monitor in 0..@shape.ports() {
    @path_to(monitor) is some(path) and path.value_for(register) is not none
  }
}

// The monitor has a picture that passes through none of these cards.
pub spec fn Image.bypasses(self, cards: [Card], monitor: Int) -> Bool {
  0 <= monitor < @shape.ports()
    and @path_to(monitor) is some(path)
    and not cards.has(path.card(:ingress))
    and not cards.has(path.card(:middle))
    and not cards.has(path.card(:egress))
}

// Some picture uses one of the path's two links, and its monitor isn't in the group.
pub spec fn Image.has_rival(self, path: Path, group: [Int]) -> Bool {
  any monitor in 0..@shape.ports() {
    not group.has(monitor)
      and @path_to(monitor) is some(other)
      and other.via == path.via
      and (other.source.slot == path.source.slot or other.monitor.slot == path.monitor.slot)
  }
}

pub proof fn jack_has_number(shape: Shape, end: Jack) {
  require end.is_in(shape)
  claim 0 <= end.number(shape) < shape.ports() and jack(shape, end.number(shape)) == end
}

pub proof fn only_one_jack(shape: Shape, number: Int) {
  require 0 <= number < shape.ports()
  claim every end: Jack {
    if end.is_in(shape) {
      (end.number(shape) == number) == (end == jack(shape, number))
    }
  }
}

pub proof fn picture_has_path(image: Image, monitor: Int) {
  require 0 <= monitor < image.shape.ports()
  claim if image.path_to(monitor) is some(path) { image.has_path(path) }
}

// A link carries one picture.
pub proof fn same_link_same_source(image: Image, a: Int, b: Int, side: Side) {
  require 0 <= a < image.shape.ports(), 0 <= b < image.shape.ports()
  claim if image.path_to(a) is some(one)
      and image.path_to(b) is some(other)
      and one.via == other.via
      and one.edge(side) == other.edge(side) {
    image.source_on(a) == image.source_on(b)
  }
}

// A picture depends on nothing but its own three cards.
pub proof fn same_cards_same_picture(a: Image, b: Image) {
  require a.shape == b.shape
  claim every monitor in 0..a.shape.ports() {
    if a.path_to(monitor) is some(path)
        and (every stage: Stage { a.bank(path.card(stage)) == b.bank(path.card(stage)) }) {
      b.path_to(monitor) == a.path_to(monitor) and b.source_on(monitor) == a.source_on(monitor)
    }
  }
}
