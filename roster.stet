// Keeps track of which cards are in service.

import ./chassis { Card, Chassis, Register, Shape, off }
import ./image { Image, blank_bank }
import ./loader { Tries }
import ./problem { Problem }

type Entry {
  card: Card,
  is_retired: Bool = false,
  has_power: Bool = true,  // at the last survey

  // The card's count of boots when its live registers were read, or none if they aren't known.
  boots: Int? = none,
}

fn Entry.is_working(self) -> Bool { @boots is not none and not @is_retired }

fn Entry.is_dead_egress(self) -> Bool { @card.stage == :egress and not @has_power }

pub type Roster { entries: List<Entry> }

// No card is in service until the first survey.
pub fn Roster.new(shape: Shape) -> Roster {
  claim result.fits(Image.blank(shape))

  Roster { entries: shape.cards().map(card => Entry { card }) }
}

spec fn Roster.lists(self, card: Card) -> Bool {
  any entry in @entries { entry.card == card }
}

spec fn Roster.knows(self, card: Card) -> Bool {
  any entry in @entries { entry.card == card and entry.boots is not none }
}

pub spec fn Roster.is_working(self, card: Card) -> Bool {
  any entry in @entries { entry.card == card and entry.is_working() }
}

pub spec fn Roster.knows_only_working(self) -> Bool {
  every entry in @entries { entry.boots is none or entry.is_working() }
}

// The roster has just the switch's cards, and `live` traces nothing through one whose registers
// aren't known.
pub spec fn Roster.fits(self, live: Image) -> Bool {
  opaque
  (every entry in @entries { live.shape.has(entry.card) })
    and (every card: Card {
      if live.shape.has(card) { @lists(card) }
    })
    and every register: Register { @knows(register.card) or live.at(register) == off }
}

pub fn Roster.working(self) -> List<Card> {
  claim every card: Card { result.has(card) == @is_working(card) }

  @entries.filter_map(entry => if entry.is_working() { entry.card } else { none })
}

pub fn Roster.failed(self) -> List<Card> {
  @entries.filter_map(entry => if entry.is_working() { none } else { entry.card })
}

// The egress cards that had no power at the last survey, whether or not they're retired.
pub fn Roster.dead_egress(self) -> List<Card> {
  claim every card: Card {
    result.has(card) == any entry in @entries { entry.card == card and entry.is_dead_egress() }
  }

  @entries.filter_map(entry => if entry.is_dead_egress() { entry.card } else { none })
}

// What a loaded batch depends on of a card. `boots` is none if the card is out of service, so it
// makes no difference when a retired card is pulled, or its registers are forgotten.
pub data Standing { boots: Int?, is_retired: Bool, is_dead_egress: Bool }

pub fn Roster.standings(self) -> List<Standing> {
  @entries.map(entry => Standing {
    boots: if entry.is_working() { entry.boots } else { none },
    is_retired: entry.is_retired,
    is_dead_egress: entry.is_dead_egress(),
  })
}

pub fn Roster.set_retired(edit self, card: Card, is_retired: Bool) {
  claim every live: Image {
    if (old self).fits(live) { @fits(live) }
  }

  for edit entry in @entries {
    if entry.card == card { entry.is_retired = is_retired }
  }
}

// The card's status lines have shown no loss of power since it was read.
pub spec fn Roster.has_kept_power(self, card: Card) -> Bool {
  every entry in @entries {
    if entry.card == card {
      every Chassis.status(asked) returned status { asked != card or status?.boots == entry.boots }
    }
  }
}

// The card has kept its power, and isn't retired.
pub spec fn Roster.is_steady(self, card: Card) -> Bool {
  @has_kept_power(card) and every entry in @entries { entry.card != card or not entry.is_retired }
}

// The two rosters say the same of this card's boots and its retirement.
pub spec fn Roster.agrees_on(self, other: Roster, card: Card) -> Bool {
  @entries.size == other.entries.size and every at, entry in @entries {
    theirs = other.entries[at]
    entry.card == theirs.card
      and (entry.card != card
        or (entry.boots == theirs.boots and entry.is_retired == theirs.is_retired))
  }
}

// No retired card is in service, and any other is, unless it was seen to have no power or a read of
// it went unanswered.
pub spec fn Roster.is_justified(self) -> Bool {
  every entry in @entries {
    if entry.is_retired {
      not entry.is_working()
    } else {
      entry.is_working() or was_unreachable(entry.card)
    }
  }
}

// Every card's registers are known, retired or not, unless it couldn't be reached.
pub spec fn Roster.knows_all_reachable(self) -> Bool {
  every entry in @entries { entry.boots is not none or was_unreachable(entry.card) }
}

// Each card's own status lines have said whether it has power, and if its registers are known, that
// it has had power ever since they were read. By `fits`, no other card has a picture in the record.
pub spec fn Roster.has_seen_power(self) -> Bool {
  every entry in @entries {
    any Chassis.status(asked) returned status {
      asked == entry.card
        and entry.has_power == (status is not none)
        and (entry.boots is none or entry.boots == status?.boots)
    }
  }
}

// Each card is retired, has no power, or has had power ever since its registers were read.
pub spec fn Roster.has_nothing_to_read(self) -> Bool {
  every entry in @entries {
    entry.is_retired
      or every Chassis.status(asked) returned status {
        asked != entry.card or status is none or status?.boots == entry.boots
      }
  }
}

spec fn was_unreachable(card: Card) -> Bool {
  (any Chassis.status(asked) returned status { asked == card and status is none })
    or loader.missed_a_live_read(card)
}

// Brings the roster and `live` up to date. A card that has lost power is blank in `live`, so no
// feed is traced through it. Once it's back it's read again, unless it's retired. Returns the
// cards that stay out of service only because they couldn't be read.
//
// If it's hurried, a card that was silent at the last survey only gets one read to show that it
// no longer is.
pub fn Roster.survey(
  edit self,
  edit live: Image,
  tries: Tries,
  is_hurried: Bool = false,
) -> List<Card> {
  proved require @fits(live)
  claim live.shape == old live.shape and @fits(live)
  claim @is_justified() and @has_seen_power()
  claim every card: Card {
    if (old self).has_kept_power(card) {
      live.bank(card) == (old live).bank(card) and @agrees_on(old self, card)
    }
  }

  claim if (old self).has_nothing_to_read() { Chassis.read_live never called }

  var unread = List<Card>()
  for edit entry in @entries {
    card = entry.card
    boots = Chassis.status(card)?.boots
    was_silent = entry.has_power and entry.boots is none
    entry.has_power = boots is not none
    if boots == entry.boots { continue }
    entry.boots = none
    live.bank(card) = blank_bank
    if boots is none or entry.is_retired { continue }
    if is_hurried and was_silent and not loader.is_answering(card) {
      unread.push(card)
      continue
    }

    bank = loader.read_live_bank(card, live.shape.outputs(card.stage), tries) catch _ {
      unread.push(card)
      continue
    }

    live.bank(card) = bank
    entry.boots = boots
  }

  unread
}

// The roster is as it was, except that no retired card's registers are known.
pub spec fn Roster.is_without_retired(self, before: Roster) -> Bool {
  @entries.size == before.entries.size and every at, entry in @entries {
    was = before.entries[at]
    entry == if was.is_retired { Entry { ..was, boots: none } } else { was }
  }
}

// The trigger reaches a retired card too, whose standby registers nobody has verified. So after a
// commit its live ones aren't known. Until then they are, and it can be reinstated without a read.
pub fn Roster.forget_retired(edit self) {
  claim @working() == (old self).working() and @dead_egress() == (old self).dead_egress()
  claim @is_without_retired(old self)

  for edit entry in @entries {
    if entry.is_retired { entry.boots = none }
  }
}

// A large batch takes many frames to verify, so a card that passed may have failed since.
pub fn Roster.check_after_load(self) fails Problem {
  claim succeeds or fails :card_failed(_)
  claim if succeeds {
    Roster.check_unchanged(self) returned _ and Roster.check_still_dead(self) returned _
  }

  @check_unchanged()
  @check_still_dead()
}

// What to report of a load that failed with `problem`. If a card's failure is the cause, or has
// removed it, another plan may work.
pub fn Roster.blame(self, take problem: Problem) -> Problem {
  claim result == problem or result is :card_failed(_)

  {
    @check_unchanged()
    @check_no_egress_died()
    problem
  } catch failure {
    failure
  }
}

// Fails if a card that's in service has died or rebooted since the survey.
pub fn Roster.check_unchanged(self) fails Problem {
  claim succeeds or fails :card_failed(_)

  // Pulling a retired card never costs a batch.
  claim if fails :card_failed(card) { @is_working(card) }
  claim if succeeds {
    every entry in @entries {
      not entry.is_working()
        or any Chassis.status(asked) returned some(status) {
          asked == entry.card and status.boots == entry.boots
        }
    }
  }

  for entry in @entries {
    if entry.is_working() and Chassis.status(entry.card)?.boots != entry.boots {
      fail :card_failed(entry.card)
    }
  }
}

// Fails if an egress card that had no power at the survey has some now. The plan has left its links
// on, and a stray write may have pointed one of its monitors at them.
fn Roster.check_still_dead(self) fails Problem {
  claim succeeds or fails :card_failed(_)
  claim if succeeds {
    every card in @dead_egress() {
      any Chassis.status(asked) returned status { asked == card and status is none }
    }
  }

  for card in @dead_egress() {
    if Chassis.status(card) is not none { fail :card_failed(card) }
  }
}

// Fails if an egress card has lost power since the survey, even one that's out of service. Another
// plan wouldn't have to turn off its links.
fn Roster.check_no_egress_died(self) fails Problem {
  claim succeeds or fails :card_failed(_)

  for Entry { card, has_power, .. } in @entries {
    if card.stage == :egress and has_power and Chassis.status(card) is none {
      fail :card_failed(card)
    }
  }
}
