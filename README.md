# crosspoint

This Stet package drives a three-stage (Clos) video switch of up to 4,096 sources and monitors. You
give it a batch of *cuts*, each of which puts one source on one monitor. It finds a path for each
feed, moves live feeds out of the way if it has to, loads and verifies the chips' standby registers,
and makes the whole change between two frames. It also routes around failed cards, and it comes with
a simulated chassis.

## Using it
In your own project, run `stet add DIR truck/crosspoint`, where DIR is this folder. Save this as
src/main.stet, and run it with `stet run src/main.stet`.

```stet
import truck/crosspoint { Cut, Driver }
import truck/crosspoint/chassis { Card, Chassis, Shape }
import truck/crosspoint/simulator { Simulator }

fn main() {
  // This has 128 sources and 128 monitors. 8 middle cards are enough, so one is a spare.
  shape = Shape { edge_cards: 16, ports_per_card: 8, middle_cards: 9 }
  var rack = Simulator(shape)
  var driver = with Chassis = edit rack { Driver.attach(shape) }

  cuts = [Cut { monitor: 0, source: 17 }, Cut { monitor: 1, source: 4 }]
  report = with Chassis = edit rack { driver.commit(cuts) }
  Console.print("{report.writes} writes")  // 6 writes

  rack.inject(:dead(Card { stage: :middle, slot: 0 }))
  healed = with Chassis = edit rack { driver.heal() }
  Console.print("{healed.dark.size} feeds are dark")  // 0 feeds are dark

  // Load a swap ahead, and then take it on cue.
  swap = [Cut { monitor: 0, source: 4 }, Cut { monitor: 1, source: 17 }]
  _ = with Chassis = edit rack { driver.arm(swap) }
  taken = with Chassis = edit rack { driver.take() }
  Console.print("{taken.writes} writes")  // 0 writes
}
```

- `commit` makes all of its cuts on one frame, or fails with a `Problem` and makes none. A cut with
  `source: none` makes its monitor black. A feed that failed cards leave no path is reported *dark*.
- `heal` routes around failed cards and keeps an armed batch loaded, so call it on idle frames.
- `arm` loads a batch ahead, `take` puts it on air, and `cancel` drops it. `armed` says whether it's
  *ready*, which means that its take should need no writes.
- `retire` takes a card out of service at the next commit, and `reinstate` puts it back. Retire a
  card before you pull it, or if it keeps failing batches.
- `mark_vital` puts a monitor ahead of the other dark ones when links are short.

crosspoint.stet documents every call, and NOTES.md has the exact rules. To watch a short show in
which things go wrong, run `stet run demo/main.stet` in this folder.

For real hardware, provide the `Chassis` port that chassis.stet describes. A card has to power up
with its outputs off, and pass no picture without power. If a chip can't say which registers are
pending, the provider has to read both banks. The provider can't suspend its task, so it waits with
`Timer.block_core`, as test/blocking_provider.stet does. Keep it in your own program, and give the
driver a core of its own if that program has other work.

## What it costs
These figures are from test/benchmark.stet, with every port in use and 100 µs for each bus access.
None of these calls takes more than about 2 ms of processor time.

| Bus time to | 128 ports | 4,096 ports |
|-|-:|-:|
| Shuffle two monitors | 1 ms | 8 ms |
| Shuffle every monitor | 58 ms | 2.1 s |
| Take that shuffle, if it's ready | 4 ms | 19 ms |
| Shuffle 16 monitors while it's armed | 46 ms | 1.2 s |
| Heal on an idle frame while it's ready | 3 ms | 3 ms |

## Limits that an operator has to know
- **A chassis has one driver.** A second can put wrong sources on air, unnoticed.
- **A restart forgets the feeds of a dead card, and doesn't report them.** Cut them again. It also
  forgets other dark feeds, retirements, vital marks and the armed batch.
- **A silent card stops a restart unless you list it** in `Driver.attach(shape, retired: cards)`.
  Its feeds then go black, unreported, at the first commit or heal. For a middle card, you can save
  them by cutting them again in the first batch. For an ingress or egress card, that's refused.
- **A silent card or a stuck register can fail every batch, and every repair, until you retire that
  card.** That includes a spare, and a card that goes silent while it holds armed values.
- **A mark never takes a link from a working feed or a cut,** so mark monitors before cards fail. To
  bring back a dark one, clear it. Then send one batch that cuts its source to it again, and clears
  a live feed on each of its two edge cards that has no link left.
- **A commit or a repair is slow while a large batch is armed,** since it has to unload that first.
  The next idle heal then loads the batch again, which takes as long as arming did.
- **A large batch that's left loaded by a failed commit or a restart makes the next cut late.**
  Neither `heal` nor `cancel` alone unloads it. To do that, call `arm([])` and then `cancel()`.
- **A register that changes by itself after its last check can put a wrong source on air,
  unnoticed.** Sending the cut again doesn't help, but retiring the card for one commit and then
  reinstating it does. A take doesn't check the values that its batch changes. Each idle heal checks
  32 of them, so it takes about 320 heals to go round a shuffle of 4,096 monitors. Arming again
  checks them all.
- **A picture whose three cards are all retired is out of the driver's reach.** It stays on though
  it's reported dark, even if you clear it. The next change of routes makes live whatever those
  cards hold, even the cuts of a batch that failed or was cancelled.

## What's proved
`stet prove` proves these for every size of switch. They're about the driver's calls to the chassis,
and about its *record* of the live registers, and not about the real pictures.
- A live feed that a batch doesn't name keeps its source, unless one of its cards has lost power or
  been retired. A batch that changes other feeds also keeps a retired card's, if a heal would.
- A commit or a take fires the trigger at most once. If it fails, no trigger has taken effect, and
  the record keeps each picture whose cards have kept their power.
- If it succeeds, each cut that changes what's wanted has been made, and every monitor shows what's
  wanted on it or is black. Cards that are out of service can't spoil that, whatever they hold,
  unless all three of a picture's cards are.
- A commit only fires the trigger once every standby register of every card in service has been
  verified, after the last write. A take may rely on an earlier verification of the same plan, and
  then checks which registers are pending. That nothing has spoiled it since is only partly proved.
- A batch is only refused for want of a path if no routing could make it and keep the feeds in the
  first point. A feed is only left dark if it can't be carried along with those that outrank it.
- While there's room for every feed, none is dark, and the marks don't change the plan.
- A feed that has a free path at its turn moves no other, and a report's `moved` and `dark` are
  exact. Planning always ends, and never panics.
- Arming and cancelling never fire the trigger or change what's wanted. Attaching never writes.

Outside planning, indexes and sums are checked as the program runs, and not all proved. A monitor or
a card that the switch doesn't have is refused in a cut, and panics in any other call.

## What's only tested
Run the tests with `stet test --scripts`. Those in tests/random judge every frame of random shows
against a slow model, while cards, registers and the bus fail. Only fixed cases use all 4,096 ports.
- The record matches the real pictures, and a restart keeps the feeds that it can read.
- A valid batch that has a path goes through on a good bus, and failed cards are routed around.
- A take gives what a commit would give, and a ready batch's take is quick.
- A batch stops being ready if the switch or the marks change, or if its own load fails.
- Idle heals go round a ready batch, stay quick while a fault lasts, and load the batch again.
- A cancel leaves nothing pending, apart from stray values on the way to a dead egress card.
- No register is written needlessly, and each cut takes as few writes as a plain search finds.
