// A set of registers, with a bit for each.

import ./chassis { Register, max_pins }
import ./image { Image }

pub type Marks { masks: [[u64; max_pins]; 3] }

pub fn Marks.empty() -> Marks { Marks { masks: [[0; max_pins]; 3] } }

pub fn Marks.has(self, register: Register) -> Bool {
  ((@masks[Int(register.card.stage)][register.card.slot] >> register.output) & 1) == 1
}

// Adds the registers that hold different values in the two images.
pub fn Marks.add_differences(edit self, a: Image, b: Image) {
  for card in a.shape.cards() {
    for output, value in a.bank(card) {
      if value != b.bank(card)[output] { @masks[Int(card.stage)][card.slot] |= u64(1) << output }
    }
  }
}
