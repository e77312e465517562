# crosspoint

A Stet package that drives a three-stage (Clos) video switch of up to 4,096 sources and monitors.
Give it a batch of one-to-one cuts. It finds a middle card for each, moves live feeds out of the way
if it has to, loads and verifies the chips' standby registers, and makes the whole change between
two frames. It routes around failed cards, and comes with a simulated chassis.

## Using it
Add it with `stet add DIR truck/crosspoint`, where DIR is this folder.

```stet
import truck/crosspoint { Cut, Driver }
import truck/crosspoint/chassis { Card, Chassis, Shape }
import truck/crosspoint/simulator { Simulator }

fn main() {
  // 128 sources and 128 monitors. 8 middle cards are enough for any routes, so one is a spare.
  shape = Shape { edge_cards: 16, ports_per_card: 8, middle_cards: 9 }
  var rack = Simulator(shape)
  var driver = with Chassis = edit rack { Driver.attach(shape) }

  cuts = [Cut { monitor: 0, source: 17 }, Cut { monitor: 1, source: 4 }]
  report = with Chassis = edit rack { driver.commit(cuts) }
  Console.print("{report.writes} writes")  // 6 writes

  rack.inject(:dead(Card { stage: :middle, slot: 0 }))
  healed = with Chassis = edit rack { driver.heal() }
  Console.print("{healed.dark.size} feeds are dark")  // 0 feeds are dark
}
```

| Call | What it does |
|-|-|
| `Driver.attach(shape)` | Reads the live registers, and keeps the feeds that are on air. |
| `commit(cuts)` | Makes all the cuts on one frame, or fails with a `Problem` and makes none. A cut with `source: none` makes its monitor black. The `Report` has the frame, the writes, the feeds that moved and those that a failed card leaves dark. |
| `heal()` | Routes around cards that have failed, and uses those that are back. `commit` does that too, so call this on idle frames. |
| `retire(card)`, `reinstate(card)` | Takes a card that has power out of service, or puts it back, at the next commit. Retire one that keeps failing verification, or before you pull it. |
| `source_on`, `wanted_on`, `middle_for` | What a monitor shows, what was asked for on it, and which middle card carries it. |
| `failed_cards()` | The cards that are out of service. |

For real hardware, provide the `Chassis` port in chassis.stet, which says what the driver takes for
granted. For a short show with a blocked cut, a dead card and a stuck register, build the demo:

    stet build demo/main.stet -o tmp/demo && tmp/demo

## What it costs
Only registers that change are written. A new feed takes at most 3 writes and clearing one takes 1,
since the rest of its path is left for a later cut to reuse. A blocked cut takes the alternating
chain that needs the fewest writes. That's chosen cut by cut, so a batch isn't always the cheapest
possible. These are from test/benchmark.stet, with every port in use and 100 µs for each bus access:

| Switch | Batch | Writes | Bus time | Processor time |
|-|-|-:|-:|-:|
| 128 ports, one spare card | shuffle 2 monitors | 3.6 | 1 ms | 0.01 ms |
| | shuffle all 128 | 275 | 59 ms | 0.03 ms |
| | a middle card dies | 189 | 42 ms | 0.03 ms |
| 4,096 ports, no spare | shuffle 2 monitors | 32 | 8 ms | 0.1 ms |
| | shuffle all 4,096 | 10,280 | 2.1 s | 1 ms |

## What's proved
These are about the driver's calls to the chassis, and its own record of the live registers.
- A commit fires the trigger at most once, and one that fails has fired none that took effect.
- The trigger is only fired after verification has passed. By then the chassis's own answers, all
  given after the last write, have confirmed every standby register of every card in service.
- Attaching never writes or fires the trigger.
- A commit changes what's wanted only on the monitors that its batch names, and no source is ever
  wanted on two monitors.

## What's checked on every commit
The search for paths isn't proved. Each plan is traced from every monitor before anything is written,
and a wrong one would panic. It's proved that a commit can't return unless these hold in the record:
- A feed that the batch doesn't name keeps its source, unless one of its three cards has lost power
  or been retired.
- If the commit succeeds, each cut has been made, and every other monitor shows what's wanted on it
  or is black.

## What's only tested
- That the record matches the real pictures, frame by frame, and that the right cards are in service.
  Random shows run on the simulator while writes are lost, garbled and misaddressed, registers stick,
  cards die in the middle of a load, and the driver restarts.
- That a valid batch is only refused for want of a path when there's none, and that a dark feed comes
  back when there is one.
- That each cut takes as few writes as a plain search of every chain finds.

Nothing covers a standby register that changes by itself between its verification and the trigger,
or a live one that changes without a loss of power.
