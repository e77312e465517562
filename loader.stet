// Does all the work on the bus: loads the standby registers, verifies them, and reads the live
// ones.
//
// The trigger reaches every register of every card, so it isn't enough to read back what was
// written. A stray write, or an earlier batch that failed, may have left a wrong value anywhere.
// The cards' pending lines and masks find those without reading each register.

import ./chassis { Card, Chassis, Count, Pin, Register }
import ./image { Bank, Image, blank_bank }
import ./problem { Problem }
import ./register_set { RegisterSet }

// How many times a read or a write is tried before the driver gives up on it.
pub type Tries = Int where it >= 1

// A batch's plan, with what it starts from, ready to be loaded.
pub data Load {
  cards: List<Card>,  // the cards in service
  live: Image,        // what their live registers hold
  target: Image,      // These four are as in `planner.Plan`.
  loose: RegisterSet,
  moved: List<Int>,
  dark: List<Int>,
  needs_trigger: Bool,
}

// The chassis has said that this output's standby register equals its live one.
spec fn was_seen_idle(register: Register) -> Bool {
  (any Chassis.status(card) returned some(status) {
    card == register.card and not status.is_pending
  })
    or any Chassis.read_pending(card) returned some(mask) {
      card == register.card and ((mask >> register.output) & 1) == 0
    }
}

spec fn was_seen_pending(register: Register) -> Bool {
  any Chassis.read_pending(card) returned some(mask) {
    card == register.card and ((mask >> register.output) & 1) == 1
  }
}

spec fn was_read_as(register: Register, value: u8) -> Bool {
  any Chassis.read_standby(asked) returned some(answer) { asked == register and answer == value }
}

spec fn is_confirmed(register: Register, live: Image, target: Image) -> Bool {
  was_read_as(register, target.at(register))
    or (was_seen_idle(register) and live.at(register) == target.at(register))
}

// The chassis's own answers show that every standby register of these cards holds its target.
pub spec fn is_verified(cards: [Card], live: Image, target: Image) -> Bool {
  every card in cards {
    every output in 0..live.shape.outputs(card.stage) {
      is_confirmed(Register { card, output: Pin(output) }, live, target)
    }
  }
}

// The same, except that a register which `target` changes need only have been seen to be pending.
pub spec fn is_intact(cards: [Card], live: Image, target: Image, loaded: Image) -> Bool {
  every card in cards {
    every output in 0..live.shape.outputs(card.stage) {
      is_rechecked(Register { card, output: Pin(output) }, live, target, loaded)
    }
  }
}

spec fn is_rechecked(register: Register, live: Image, target: Image, loaded: Image) -> Bool {
  was_read_as(register, loaded.at(register))
    or (loaded.at(register) == target.at(register)
      and if target.at(register) == live.at(register) {
        was_seen_idle(register)
      } else {
        was_seen_pending(register)
      })
}

// The latest load was of `target`, and it passed verification and returned `loaded`.
pub spec fn has_loaded(cards: [Card], live: Image, target: Image, loaded: Image) -> Bool {
  last load(these, from, to, _, _, _) returned image
    and these == cards
    and from == live
    and to == target
    and image == loaded
}

// The latest load was of this plan, and it passed verification and returned `loaded`.
pub spec fn Load.was_verified_as(self, loaded: Image) -> Bool {
  has_loaded(@cards, @live, @target, loaded)
}

// The bus hasn't been used, unless it was to read live registers.
pub spec fn left_standby_alone() -> Bool {
  Chassis.write_standby never called
    and Chassis.read_standby never called
    and Chassis.read_pending never called
}

// Makes the cards' standby registers equal to `target`, apart from the `loose` ones, which keep
// whatever they hold. Returns what's then loaded, and adds the writes that it took to `writes`.
// `live` has to be what their live registers hold.
pub fn load(
  cards: [Card],
  live: Image,
  target: Image,
  loose: RegisterSet,
  tries: Tries,
  edit writes: Int,
) -> Image fails Problem {
  claim if succeeds {
    is_verified(cards, live, result) and result.matches_except(target, loose)
  }

  claim succeeds or fails :no_answer(_) or fails :not_verified(_)
  claim before Chassis.write_standby(register, _) { not loose.has(register) }
  claim if fails :not_verified(register) { not loose.has(register) }

  // Answers from before the last write don't count, so a whole pass that finds nothing follows it.
  claim if succeeds {
    after Chassis.write_standby(_, _) returned _ {
      inspect(cards, live, target, loose) returned Pass { wrong: [], loaded: result }
    }
  }

  // The pass before the first write, and one after each round of them.
  claim inspect.calls.size <= tries + 1
  claim if fails :not_verified(_) { inspect.calls.size == tries + 1 }

  // Asking before the first write costs no reads on a card with nothing pending, and saves writing
  // again what a failed batch left there.
  var pass = inspect(cards, live, target, loose, tries)
  for _ in 0..tries {
    invariant if pass.wrong.is_empty() { is_verified(cards, live, pass.loaded) }

    if pass.wrong.is_empty() { return pass.loaded }
    for register in pass.wrong { Chassis.write_standby(register, target.at(register)) }
    writes += pass.wrong.size

    // Any of those writes may have spoiled a register that was right, so all are checked again.
    pass = inspect(cards, live, target, loose, tries)
  }

  if pass.wrong.first() is some(register) { fail :not_verified(register) }
  pass.loaded
}

// Like `load`, but it also puts back the loose registers that are in `written`, if it can. Left
// pending, each would cost a read at the cue, or at the next cut.
pub fn load_over(
  written: RegisterSet,
  cards: [Card],
  live: Image,
  target: Image,
  loose: RegisterSet,
  tries: Tries,
  edit writes: Int,
) -> Image fails Problem {
  claim never uses Chassis except [load]
  claim if succeeds {
    has_loaded(cards, live, target, result) and result.matches_except(target, loose)
  }

  claim succeeds or fails :no_answer(_) or fails :not_verified(_)
  claim before Chassis.write_standby(register, _) {
    written.has(register) or not loose.has(register)
  }

  claim if fails :not_verified(register) { not loose.has(register) }

  strays = loose.without(written)
  load(cards, live, target, strays, tries, edit writes) catch :not_verified(register) {
    if not loose.has(register) { fail :not_verified(register) }
    load(cards, live, target, loose, tries, edit writes)
  }
}

// Tries just the card or the register that an earlier load failed over, and fails if that would
// still fail a load of `target`. That takes a few bus accesses, however large the load is.
pub fn retry_fault(
  fault: Problem,
  cards: [Card],
  live: Image,
  target: Image,
  loose: RegisterSet,
  tries: Tries,
  edit writes: Int,
) fails Problem {
  claim succeeds or fails :no_answer(_) or fails :not_verified(_)
  claim before Chassis.write_standby(register, _) { not loose.has(register) }
  claim if fails :not_verified(register) { not loose.has(register) }
  claim never uses Chassis except [
    Chassis.status,
    Chassis.write_standby,
    read_pending,
    read_standby,
  ]
  claim Chassis.write_standby.calls.size <= tries
  claim if fails :not_verified(_) { Chassis.write_standby.calls.size == tries }
  claim read_pending.calls.size + read_standby.calls.size <= tries + 1

  match fault {
    :no_answer(card) if cards.has(card) => _ = read_pending(card, tries)
    :not_verified(register) if cards.has(register.card) and not loose.has(register) => {
      for _ in 0..tries {
        if standby_value(register, live, tries) == target.at(register) { return }
        Chassis.write_standby(register, target.at(register))
        writes += 1
      }

      if standby_value(register, live, tries) != target.at(register) {
        fail :not_verified(register)
      }
    }
    else => {}
  }
}

// Like a load, this doesn't ask a card that has nothing pending, so a silent one fails both alike.
fn standby_value(register: Register, live: Image, tries: Tries) -> u8 {
  status = Chassis.status(register.card) else fail Problem.no_answer(register.card)
  if status.is_pending { read_standby(register, tries) } else { live.at(register) }
}

// The standby registers that still have to be written, and what's loaded once they are.
type Pass { wrong: List<Register>, loaded: Image }

// The trigger will make a loose register's stray value live, so the driver has to know what it is.
fn inspect(cards: [Card], live: Image, target: Image, loose: RegisterSet, tries: Tries) -> Pass {
  claim Chassis.write_standby never called
  claim if succeeds and result.wrong.is_empty() { is_verified(cards, live, result.loaded) }
  claim if succeeds {
    result.loaded.matches_except(target, loose)
      and every register in result.wrong { not loose.has(register) }
  }

  differing = find_wrong(cards, live, target, tries)
  var wrong = List<Register>(), loaded = target
  for done, register in differing {
    invariant every other: Register {
      if differing[..done].has(other) {
        wrong.has(other) or was_read_as(other, loaded.at(other))
      } else {
        loaded.at(other) == target.at(other)
      }
    }

    if loose.has(register) {
      loaded.at(register) = read_standby(register, tries)
    } else {
      wrong.push(register)
    }
  }

  Pass { wrong, loaded }
}

// Returns the standby registers that don't hold their target values.
fn find_wrong(cards: [Card], live: Image, target: Image, tries: Tries) -> List<Register> {
  claim Chassis.write_standby never called
  claim if succeeds {
    every card in cards {
      every output in 0..live.shape.outputs(card.stage) {
        register = Register { card, output: Pin(output) }
        result.has(register) or is_confirmed(register, live, target)
      }
    }
  }

  var wrong = List<Register>()
  for card in cards {
    pending = read_pending(card, tries)
    if pending == 0 and live.bank(card) == target.bank(card) { continue }
    for output in 0..live.shape.outputs(card.stage) {
      register = Register { card, output: Pin(output) }
      if not holds(register, pending, live.at(register), target.at(register), tries) {
        wrong.push(register)
      }
    }
  }

  wrong
}

// Whether a standby register holds `target`. It's only read if its pending bit leaves that open.
fn holds(register: Register, pending: u64, live: u8, target: u8, tries: Tries) -> Bool {
  if ((pending >> register.output) & 1) == 0 { return target == live }
  target != live and read_standby(register, tries) == target
}

// Checks that a load which has passed verification is still there, by one read of each card that
// has a value pending. Returns what's loaded, or none if it has to be loaded again. A mask shows
// which registers will change, but not what to, so this is no use after any write.
pub fn recheck(
  cards: [Card],
  live: Image,
  target: Image,
  loose: RegisterSet,
  tries: Tries,
) -> Image? fails Problem {
  claim Chassis.write_standby never called
  claim succeeds or fails :no_answer(_)
  claim if succeeds and result is some(loaded) {
    is_intact(cards, live, target, loaded) and loaded.matches_except(target, loose)
  }

  // It asks for one mask for each card at most, and reads nothing else but loose registers.
  claim read_pending.calls.size <= cards.size and Chassis.read_live never called
  claim before Chassis.read_standby(register) { loose.has(register) }

  var loaded = target
  for done, card in cards {
    invariant is_intact(cards[..done], live, target, loaded)
    invariant every other: Register {
      loaded.at(other) == target.at(other) or was_read_as(other, loaded.at(other))
    }

    pending = read_pending(card, tries)
    for output in 0..live.shape.outputs(card.stage) {
      invariant is_intact(cards[..done], live, target, loaded)
      invariant every other: Register {
        loaded.at(other) == target.at(other) or was_read_as(other, loaded.at(other))
      }

      invariant every earlier in 0..output {
        is_rechecked(Register { card, output: Pin(earlier) }, live, target, loaded)
      }

      register = Register { card, output: Pin(output) }
      is_pending = ((pending >> output) & 1) == 1
      if is_pending == (live.at(register) != target.at(register)) { continue }
      if not loose.has(register) { return none }

      // A stray value may have changed while the batch waited, and the driver has to record it.
      loaded.at(register) = read_standby(register, tries)
    }
  }

  loaded
}

// Whether each of these standby registers can be read, and holds the value that's given with it.
pub fn reads_back(settings: [(Register, u8)], tries: Tries) -> Bool {
  claim never uses Chassis except [Chassis.read_standby]
  claim read_standby.calls.size <= settings.size
  claim if result {
    every setting in settings { was_read_as(setting.0, setting.1) }
  }

  for (register, expected) in settings {
    value = read_standby(register, tries) catch _ { return false }
    if value != expected { return false }
  }

  true
}

fn read_pending(card: Card, tries: Tries) -> u64 {
  claim Chassis.read_pending.calls.size <= tries
  claim if fails {
    Chassis.status returned none or Chassis.read_pending.calls.size == tries
  }

  status = Chassis.status(card) else fail Problem.no_answer(card)
  if not status.is_pending { return 0 }
  for _ in 0..tries {
    if Chassis.read_pending(card) is some(mask) { return mask }
  }

  fail Problem.no_answer(card)
}

fn read_standby(register: Register, tries: Tries) -> u8 {
  claim Chassis.read_standby.calls.size <= tries
  claim if fails { Chassis.read_standby.calls.size == tries }

  for _ in 0..tries {
    if Chassis.read_standby(register) is some(value) { return value }
  }

  fail Problem.no_answer(register.card)
}

pub spec fn missed_a_live_read(card: Card) -> Bool {
  any Chassis.read_live(register) returned value { register.card == card and value is none }
}

// Asks the card once.
pub fn is_answering(card: Card) -> Bool {
  claim result or missed_a_live_read(card)

  Chassis.read_live(Register { card, output: 0 }) is not none
}

pub fn read_live_bank(card: Card, outputs: Count, tries: Tries) -> Bank fails Problem {
  claim if fails { missed_a_live_read(card) }

  var bank = blank_bank
  for output in 0..outputs {
    bank[output] = read_live(Register { card, output: Pin(output) }, tries)
  }

  bank
}

fn read_live(register: Register, tries: Tries) -> u8 {
  claim Chassis.read_live.calls.size <= tries
  claim if fails {
    Chassis.read_live.calls.size == tries and missed_a_live_read(register.card)
  }

  for _ in 0..tries {
    if Chassis.read_live(register) is some(value) { return value }
  }

  fail Problem.no_answer(register.card)
}
