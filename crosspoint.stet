// A driver for a three-stage video switch. It finds a path for each feed, moves live feeds out of
// the way where it has to, and commits each batch of cuts between two frames.
//
// It reaches the hardware through the port in chassis.stet, which simulator.stet provides.

pub module

import ./chassis { Card, Chassis, Shape }
import ./image { Image }
import ./loader
import ./planner
import ./problem
import ./requests

pub type Cut = requests.Cut
pub type Problem = problem.Problem
pub type Clash = problem.Clash
pub type Tries = loader.Tries

// What a commit did.
pub data Report {
  frame: Int?,       // the first frame with the new routes, or none if nothing had to change
  writes: Int,       // how many register writes it took, counting any that were repeated
  moved: List<Int>,  // the monitors whose live feed took another path, with no break in the picture
}

// A chassis has one driver. A copy would go on from registers that are no longer live.
pub unique type Driver { cards: List<Card>, tries: Tries, live: Image, wanted: List<Int?> }
  where wanted.size == live.shape.ports()

// Takes over a chassis. It only reads, and keeps the feeds that it finds, so a program can restart
// while the switch is on air.
pub fn Driver.attach(shape: Shape, tries: Tries = 4) -> Driver fails Problem uses chassis.Chassis {
  cards = shape.cards()
  var live = Image.blank(shape)
  for card in cards {
    live.bank(card) = loader.read_live_bank(card, shape.outputs(card.stage), tries)
  }

  wanted = List.filled_by(shape.ports(), monitor => live.source_on(monitor))
  requests.check_one_to_one(wanted)
  Driver { cards, tries, live, wanted }
}

// Makes all the cuts on one frame, and returns once they're live. If it fails, it has made none.
pub fn Driver.commit(edit self, cuts: [Cut]) -> Report fails Problem uses chassis.Chassis {
  wanted = requests.after_cuts(@wanted, cuts)
  middles = u64.max_value() >> (64 - @live.shape.middle_cards)
  planner.Plan { target, moved } = planner.plan(@live, middles, wanted, cuts)
  var frame: Int? = none, writes = 0
  if target != @live {
    loader.load(@cards, @live, target, @tries, edit writes)
    frame = Chassis.trigger() else fail :no_sync
  }

  (@live, @wanted) = (target, wanted)
  Report { frame, writes, moved }
}

// The source that a monitor shows, or none if it's black.
pub fn Driver.source_on(self, monitor: Int) -> Int? {
  require 0 <= monitor < @ports()

  @live.source_on(monitor)
}

// The number of monitors, which is also the number of sources.
pub fn Driver.ports(self) -> Size { @live.shape.ports() }
