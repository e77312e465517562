// A set of registers, with a bit for each.

import ./chassis { Card, Pin, Register, Stage, max_pins }

// There's a mask for each card, by its stage and then its slot.
pub type RegisterSet { masks: [[u64; max_pins]; 3] }

pub fn RegisterSet.empty() -> RegisterSet {
  claim every register: Register { not result.has(register) }

  RegisterSet { masks: [[0; max_pins]; 3] }
}

pub fn RegisterSet.is_empty(self) -> Bool { self == RegisterSet.empty() }

pub fn RegisterSet.has(self, register: Register) -> Bool {
  ((@masks[Int(register.card.stage)][register.card.slot] >> register.output) & 1) == 1
}

pub fn RegisterSet.add(edit self, register: Register) {
  claim every other: Register { @has(other) == (other == register or (old self).has(other)) }

  @masks[Int(register.card.stage)][register.card.slot] |= u64(1) << register.output
}

// Adds each of the card's outputs whose bit is set in `mask`.
pub fn RegisterSet.add_outputs(edit self, card: Card, mask: u64) {
  @masks[Int(card.stage)][card.slot] |= mask
}

pub fn RegisterSet.add_all(edit self, others: RegisterSet) {
  for stage in 0..3 {
    for slot in 0..max_pins { @masks[stage][slot] |= others.masks[stage][slot] }
  }
}

pub fn RegisterSet.without(self, others: RegisterSet) -> RegisterSet {
  claim every register: Register {
    result.has(register) == (@has(register) and not others.has(register))
  }

  var rest = self
  for stage in 0..3 {
    for slot in 0..max_pins { rest.masks[stage][slot] &= ~others.masks[stage][slot] }
  }

  rest
}

// The registers in order of stage, slot and output.
pub fn RegisterSet.list(self) -> List<Register> {
  var registers = List<Register>()
  for stage in Stage.all {
    for slot, mask in @masks[Int(stage)] {
      card = Card { stage, slot: Pin(slot) }
      var left = mask
      while left != 0 {
        decreases left

        registers.push(Register { card, output: Pin(left.trailing_zeros()) })
        left &= left - 1
      }
    }
  }

  registers
}
