// Does all the work on the bus: loads the standby registers, verifies them, and reads the live
// ones.
//
// The trigger reaches every register of every card, so it isn't enough to read back what was
// written. A stray write, or an earlier batch that failed, may have left a wrong value anywhere.
// The cards' pending lines and masks find those without reading each register.

import ./chassis { Card, Chassis, Count, Pin, Register }
import ./image { Bank, Image, blank_bank }
import ./problem { Problem }

// How many times a read or a write is tried before the driver gives up on it.
pub type Tries = Int where it >= 1

// The chassis has said that this output's standby register equals its live one.
spec fn was_seen_idle(register: Register) -> Bool {
  (any Chassis.status(card) returned some(status) {
    card == register.card and not status.is_pending
  })
    or any Chassis.read_pending(card) returned some(mask) {
      card == register.card and ((mask >> register.output) & 1) == 0
    }
}

spec fn was_read_as(register: Register, value: u8) -> Bool {
  any Chassis.read_standby(asked) returned some(answer) { asked == register and answer == value }
}

spec fn is_confirmed(register: Register, live: Image, target: Image) -> Bool {
  was_read_as(register, target.at(register))
    or (was_seen_idle(register) and live.at(register) == target.at(register))
}

// The chassis's own answers show that every standby register of these cards holds its target.
pub spec fn is_verified(cards: [Card], live: Image, target: Image) -> Bool {
  every card in cards {
    every output in 0..live.shape.outputs(card.stage) {
      is_confirmed(Register { card, output: Pin(output) }, live, target)
    }
  }
}

// Makes the cards' standby registers equal to `target`, and adds the writes that it took to
// `writes`. `live` has to be what their live registers hold.
pub fn load(cards: [Card], live: Image, target: Image, tries: Tries, edit writes: Int)
    fails Problem {
  claim if succeeds { is_verified(cards, live, target) }
  claim succeeds or fails :no_answer(_) or fails :not_verified(_)

  // Answers from before the last write don't count, so a whole pass that finds nothing follows it.
  claim if succeeds {
    after Chassis.write_standby(_, _) returned _ { find_wrong(cards, live, target) returned [] }
  }

  // The pass before the first write, and one after each round of them.
  claim find_wrong.calls.size <= tries + 1
  claim if fails :not_verified(_) { find_wrong.calls.size == tries + 1 }

  // Asking before the first write costs no reads on a card with nothing pending, and saves writing
  // again what a failed batch left there.
  var wrong = find_wrong(cards, live, target, tries)
  for _ in 0..tries {
    if wrong.is_empty() { return }
    for register in wrong { Chassis.write_standby(register, target.at(register)) }
    writes += wrong.size

    // Any of those writes may have spoiled a register that was right, so all are checked again.
    wrong = find_wrong(cards, live, target, tries)
  }

  if wrong.first() is some(register) { fail :not_verified(register) }
}

// Returns the standby registers that don't hold their target values.
fn find_wrong(cards: [Card], live: Image, target: Image, tries: Tries) -> List<Register> {
  claim Chassis.write_standby never called
  claim if succeeds and result.is_empty() { is_verified(cards, live, target) }

  var wrong = List<Register>()
  for card in cards {
    pending = read_pending(card, tries)
    if pending == 0 and live.bank(card) == target.bank(card) { continue }
    for output in 0..live.shape.outputs(card.stage) {
      register = Register { card, output: Pin(output) }
      if not holds(register, pending, live.at(register), target.at(register), tries) {
        wrong.push(register)
      }
    }
  }

  wrong
}

// Whether a standby register holds `target`. It's only read if its pending bit leaves that open.
fn holds(register: Register, pending: u64, live: u8, target: u8, tries: Tries) -> Bool {
  if ((pending >> register.output) & 1) == 0 { return target == live }
  target != live and read_standby(register, tries) == target
}

fn read_pending(card: Card, tries: Tries) -> u64 {
  claim Chassis.read_pending.calls.size <= tries
  claim if fails {
    Chassis.status returned none or Chassis.read_pending.calls.size == tries
  }

  status = Chassis.status(card) else fail Problem.no_answer(card)
  if not status.is_pending { return 0 }
  for _ in 0..tries {
    if Chassis.read_pending(card) is some(mask) { return mask }
  }

  fail Problem.no_answer(card)
}

fn read_standby(register: Register, tries: Tries) -> u8 {
  claim Chassis.read_standby.calls.size <= tries
  claim if fails { Chassis.read_standby.calls.size == tries }

  for _ in 0..tries {
    if Chassis.read_standby(register) is some(value) { return value }
  }

  fail Problem.no_answer(register.card)
}

pub spec fn missed_a_live_read(card: Card) -> Bool {
  any Chassis.read_live(register) returned value { register.card == card and value is none }
}

pub fn read_live_bank(card: Card, outputs: Count, tries: Tries) -> Bank fails Problem {
  claim if fails { missed_a_live_read(card) }

  var bank = blank_bank
  for output in 0..outputs {
    bank[output] = read_live(Register { card, output: Pin(output) }, tries)
  }

  bank
}

fn read_live(register: Register, tries: Tries) -> u8 {
  claim Chassis.read_live.calls.size <= tries
  claim if fails {
    Chassis.read_live.calls.size == tries and missed_a_live_read(register.card)
  }

  for _ in 0..tries {
    if Chassis.read_live(register) is some(value) { return value }
  }

  fail Problem.no_answer(register.card)
}
