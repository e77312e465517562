// A set of cards in one stage, with a bit for each slot.

import ./chassis { Pin }

pub type Slots { bits: u64 }

pub fn Slots.empty() -> Slots {
  claim every slot: Pin { not result.has(slot) }

  Slots { bits: 0 }
}

pub fn Slots.has(self, slot: Pin) -> Bool { ((@bits >> slot) & 1) == 1 }

pub fn Slots.add(edit self, slot: Pin) {
  claim every other: Pin { @has(other) == (other == slot or (old self).has(other)) }

  @bits |= u64(1) << slot
}

pub fn Slots.remove(edit self, slot: Pin) {
  claim every other: Pin { @has(other) == (other != slot and (old self).has(other)) }

  @bits &= ~(u64(1) << slot)
}

pub fn Slots.without(self, others: Slots) -> Slots {
  claim every slot: Pin { result.has(slot) == (@has(slot) and not others.has(slot)) }

  Slots { bits: @bits & ~others.bits }
}

// A number that each step of a loop over the set makes smaller, to show that the loop ends.
pub spec fn Slots.weight(self) -> Int { @bits }

// A loop visits the slots from the lowest up.
pub Slots is Iterator {
  fn next(edit self) -> Pin? {
    claim every other: Pin { (old self).has(other) == (result == other or @has(other)) }
    claim if result is none {
      every slot: Pin { not (old self).has(slot) }
    } else {
      @weight() < (old self).weight()
    }

    if @bits == 0 { return none }
    slot = Pin(@bits.trailing_zeros())
    @bits &= @bits - 1
    slot
  }
}
