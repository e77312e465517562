// The hardware, as the driver sees it.
//
// A source enters an ingress card, crosses one middle card and leaves by an egress card. Each edge
// card (ingress or egress) has one link to each middle card, and a link carries one picture.
//
// Each output of a card has two registers that hold the number of an input. The live one routes the
// picture. The standby one is loaded over the bus, and does nothing until the trigger.

pub module

// The largest chip has 64 inputs and 64 outputs, since its pending register has 64 bits.
pub const max_pins = 64

// The number of an input or an output on its card, or of a card in its stage. These are one type
// because of the wiring: output b of card a is linked to input a of card b in the next stage.
pub type Pin = u8 where it < max_pins
pub type Count = Int where 1 <= it <= max_pins

// The register value that selects no input, so that the output is black.
pub const off: u8 = 0xff

pub type Stage = ingress | middle | egress
pub data Card { stage: Stage, slot: Pin }
pub data Register { card: Card, output: Pin }

pub Card is Shown {
  fn text(self) -> Text { "{@stage.name} card {@slot}" }
}

// The size of a switch. Sources and monitors are numbered from 0, card by card.
pub data Shape {
  edge_cards: Count,      // how many ingress cards there are, and how many egress cards
  ports_per_card: Count,  // how many sources or monitors each of those has
  middle_cards: Count,    // as many as ports_per_card are enough for any routes; more are spares
}

// The number of sources, which is also the number of monitors.
pub fn Shape.ports(self) -> Size { @edge_cards * @ports_per_card }

pub fn Shape.slots(self, stage: Stage) -> Count {
  if stage == :middle { @middle_cards } else { @edge_cards }
}

pub fn Shape.outputs(self, stage: Stage) -> Count {
  match stage {
    :ingress => @middle_cards
    :middle => @edge_cards
    :egress => @ports_per_card
  }
}

pub fn Shape.has(self, card: Card) -> Bool { card.slot < @slots(card.stage) }

pub fn Shape.cards(self) -> List<Card> {
  claim every card: Card { result.has(card) == @has(card) }

  var cards = List<Card>()
  for done, stage in Stage.all {
    for slot in 0..@slots(stage) {
      invariant every card: Card {
        cards.has(card)
          == (@has(card) and (Int(card.stage) < done or (card.stage == stage and card.slot < slot)))
      }

      cards.push(Card { stage, slot: Pin(slot) })
    }
  }

  cards
}

// What a card's own lines on the backplane say.
pub data Status {
  boots: Int,        // changes each time that the card powers up, which resets its registers
  is_pending: Bool,  // whether any of its standby registers differs from the live one
}

pub port Chassis {
  // Returns none if the card is missing or has no power. This doesn't use the bus, so it's quick,
  // and a bad bus can't make a good card look dead.
  status(card: Card) -> Status?

  // Sends a value to a standby register. Nothing acknowledges it, and it may be lost, be garbled
  // or land in another standby register.
  write_standby(register: Register, value: u8)

  // A read returns the truth, or else none, as when the card is silent or the reply's check fails.
  read_standby(register: Register) -> u8?
  read_live(register: Register) -> u8?

  // Reads a mask with a bit set for each output whose standby register differs from its live one.
  read_pending(card: Card) -> u64?

  // Waits for the gap before the next frame, in which every card copies all of its standby
  // registers to its live ones. Returns that frame's number. If there's no reference signal to
  // time it by, it returns none, and nothing is copied, then or later.
  trigger() -> Int?
}
