# crosspoint

A Stet package that drives a three-stage (Clos) video switch of up to 4,096 sources and monitors.
Give it a batch of one-to-one cuts. It finds a middle card for each, moves live feeds out of the way
if it has to, loads and verifies the chips' standby registers, and makes the whole change between
two frames. A batch can be armed ahead and taken on cue. The driver routes around failed cards,
sees to the monitors that you mark as vital first, and comes with a simulated chassis.

## Using it
Add it with `stet add DIR truck/crosspoint`, where DIR is this folder.

```stet
import truck/crosspoint { Cut, Driver }
import truck/crosspoint/chassis { Card, Chassis, Shape }
import truck/crosspoint/simulator { Simulator }

fn main() {
  // 128 sources and 128 monitors. 8 middle cards are enough for any routes, so one is a spare.
  shape = Shape { edge_cards: 16, ports_per_card: 8, middle_cards: 9 }
  var rack = Simulator(shape)
  var driver = with Chassis = edit rack { Driver.attach(shape) }

  cuts = [Cut { monitor: 0, source: 17 }, Cut { monitor: 1, source: 4 }]
  report = with Chassis = edit rack { driver.commit(cuts) }
  Console.print("{report.writes} writes")  // 6 writes

  // Monitor 1 is program. If cards fail and links are short, it's the first to get a new path.
  driver.mark_vital(1)
  Console.print("{driver.vital_monitors()}")  // [1]

  rack.inject(:dead(Card { stage: :middle, slot: 0 }))
  healed = with Chassis = edit rack { driver.heal() }
  Console.print("{healed.dark.size} feeds are dark")  // 0 feeds are dark

  // Load a swap ahead. Nothing changes on air, and a refusal would come now.
  swap = [Cut { monitor: 0, source: 4 }, Cut { monitor: 1, source: 17 }]
  preview = with Chassis = edit rack { driver.arm(swap) }
  Console.print("{preview.dark.size} feeds would be dark")  // 0 feeds would be dark

  // On cue:
  taken = with Chassis = edit rack { driver.take() }
  Console.print("{taken.writes} writes")  // 0 writes
}
```

| Call | What it does |
|-|-|
| `Driver.attach(shape)` | Reads the live registers, and keeps the feeds that are on air. It fails if a card has power but can't be read. |
| `Driver.attach(shape, retired: cards)` | The same, followed by `retire` for each card, except that those cards can't stop it from starting. |
| `commit(cuts)` | Makes all the cuts on one frame, or fails with a `Problem` and makes none. A cut with `source: none` makes its monitor black. One that only repeats what's wanted counts as not given, unless it contradicts another, so a panel can send the whole wall. The `Report` has the frame, the writes, the feeds that moved and those that a failed card leaves dark. |
| `heal()` | Routes around cards that have failed, and uses those that are back. `commit` does that too, so call this on idle frames. If it has nothing else to do, it reads back the next 32 of the registers that a ready batch changes. It loads the armed batch if one is wrong or can't be read, or if the batch isn't ready, and succeeds even if that fails. |
| `arm(cuts)` | Checks, plans, loads and verifies a batch as `commit` does, but fires no trigger. The `Preview` has the writes, and the feeds that a take would move or leave dark. It replaces the armed batch, unless it fails. After `retire`, `arm([])` shows what that would cost, until the next `heal` or `commit` carries it out. |
| `armed()` | The armed `cuts`, whether they're ready, and the `problem` if the last try to load them failed. It's none if nothing is armed, and doesn't use the bus. |
| `take()` | Gives what a commit of the armed cuts would give now, and disarms them unless it fails. If they're ready, it writes nothing and reads each card at most once. If they aren't, or it finds a stray value or a card that has failed or come back, it does all of a commit's work. |
| `cancel()` | Disarms the batch, and puts the standby registers back. It returns its writes, and disarms even if it fails. |
| `retire(card)`, `reinstate(card)` | Takes a card that has power out of service, or puts it back, at the next commit that succeeds. Retire one that keeps failing verification, or before you pull it. |
| `mark_vital(monitor)`, `unmark_vital(monitor)` | Marks a monitor as vital, or takes the mark off, from the next commit, heal, arming or take on. Neither uses the bus, and doing it twice does nothing more. The mark stays through cuts, clears and failures, but a new driver has none. |
| `vital_monitors()` | The monitors that are marked, in order. |
| `source_on`, `wanted_on`, `middle_for` | What a monitor shows, what was asked for on it, and which middle card carries it. |
| `failed_cards()` | The cards that are out of service. |

`attach` goes on without a listed card that has no power or can't be read. If what the listed cards
hold would put a source on two monitors, it goes on without any of them. **Feeds on such a card go
black, unreported, at the first commit that doesn't name them,** so cut them again in the first
batch.

When failed or retired cards leave too few links, at an ingress card or an egress card, feeds get
them in this order:
1. Feeds that are on air through working cards, and are still wanted. With them come those that are
   on air through a retired card, if the batch doesn't change them and a heal would keep them. They
   may be moved, but never lose their picture.
2. The batch's cuts, in the batch's order, apart from those that only repeat what's wanted. If one
   has no path, the batch is refused.
3. The other feeds of vital monitors, from the lowest monitor up. These are the feeds that are dark
   already, or were on a card that has failed or been retired. A heal ranks all of a retired card's
   feeds here or in 4, and that decides which it would keep.
4. The other feeds of the remaining monitors, from the lowest monitor up.

A feed in 3 or 4 that can't have a path is reported dark, holds no link, and is tried again at each
commit. Marks only count if a vital monitor would be dark without them, so while there's room for
every feed, they change no path, write, report or problem.

**A mark never takes a link from a working feed or a cut,** so mark a monitor before cards fail. To
bring back one that's dark for want of links, clear it. Then send one batch that cuts its source to
it again, and clears a live feed on each of its two edge cards that has no link left. If you clear
those one commit at a time, another dark feed can take the first link.

The show goes on while a batch is armed. A commit or a heal makes only its own changes, and may
leave the batch not ready until the next idle `heal`. So may changing the mark of a monitor that's
waiting for a link, if the batch leaves any feed dark. Arming has these limits:
- **A commit is slower while a large batch is armed,** since it first has to unload it. So is a heal
  that has to route around a card. The heal that loads the batch again takes as long as arming did.
- **If a stuck register or a silent card fails that load, further heals try only that fault,** in at
  most 32 bus accesses each, with the usual 4 tries. The batch keeps its problem until the fault has
  gone, and the next idle heal then loads it.
- **An upset after a register's last check still goes on air,** if the batch changes that register
  and it's upset to yet another value. Idle heals check 32 each, round and round, so it takes 8 of
  them to go round a batch of 256 writes, and about 320 for a shuffle of 4,096 monitors. Arming
  again checks them all at once.
- **A card that goes silent holding armed values fails every commit until it's retired,** apart from
  one that has nothing to change.
- **A picture whose three cards are all retired is out of the driver's reach.** The next trigger
  makes live whatever those cards hold, and that includes armed cuts, even cancelled or replaced
  ones.

For real hardware, provide the `Chassis` port in chassis.stet, which says what the driver takes for
granted. A card also has to power up with its outputs off.

**A provider has to block.** The port's operations can't suspend their task, so a `trigger` that
calls `Timer.sleep` doesn't compile. To wait for the frame's edge, or for the bus, `import clock {
Timer }` and call `Timer.block_core(time)`, as test/blocking_provider.stet does. No other task runs
on that core meanwhile, so give the driver a core of its own if the program has other work. Keep the
provider in your program, since a package can only call `block_core` if it's trusted with all of its
rights.

For a short show with a blocked cut, a dead card and a stuck register, build the demo:

    stet build demo/main.stet -o tmp/demo && tmp/demo

## What it costs
Only registers that change are written. A new feed takes at most 3 writes and clearing one takes 1,
since the rest of its path is left for a later cut to reuse. A blocked cut takes the alternating
chain that needs the fewest writes. That's chosen cut by cut, so a batch isn't always the cheapest
possible. These are from test/benchmark.stet, with every port in use and 100 µs for each bus access:

| Switch | Batch | Writes | Bus time | Processor time |
|-|-|-:|-:|-:|
| 128 ports, one spare card | shuffle 2 monitors | 3.7 | 1 ms | 0.01 ms |
| | shuffle all 128 | 271 | 58 ms | 0.03 ms |
| | a middle card dies | 158 | 36 ms | 0.03 ms |
| | take all 128, armed ahead | 0 | 4 ms | 0.03 ms |
| | shuffle 16, with all 128 armed | 296 | 46 ms | 0.04 ms |
| | an idle heal, with all 128 ready | 0 | 3 ms | 0.01 ms |
| 4,096 ports, no spare | shuffle 2 monitors | 32 | 8 ms | 0.1 ms |
| | shuffle all 4,096 | 10,275 | 2.1 s | 2 ms |
| | take all 4,096, armed ahead | 0 | 19 ms | 2 ms |
| | shuffle 16, with all 4,096 armed | 10,349 | 1.2 s | 0.7 ms |
| | an idle heal, with all 4,096 ready | 0 | 3 ms | 0.2 ms |

## What's proved
These hold for every size of switch. The numbers are those of the rules in NOTES.md.

They're about the driver's calls to the chassis, and about its *record*, which is what it takes the
live registers to hold. **That the record matches the real pictures is only tested.** A card is *in
service* if plans may use it, and to *load* a plan is to write and verify its standby registers.
Under the first three headings, what's said of a commit holds for a take too (11).

**Pictures**
- A feed that shows what's wanted, and that the batch doesn't name, keeps its source unless one of
  its three cards has lost power or been retired (1).
- A batch that changes what's wanted keeps each feed in the record that a heal's plan would keep,
  even on a retired card, unless it changes that feed (1).
- A commit that fails leaves each picture in the record, retired cards or not, unless one of its
  cards has lost power.
- Each commit of a valid batch, even one that fails, checks every card's power, retired or not. The
  record keeps no picture through a card that this check shows to have lost power.
- If a commit succeeds, each cut has been made, unless it only repeated what was wanted. Every
  monitor shows what's wanted on it or is black (4). What's wanted changes only as the cuts say.
- After a commit that succeeds, cards that are out of service can't change a picture or put a source
  on two monitors, whatever they hold (4, 6). The exception is a picture whose three cards are all
  out of service, which stays on even if a cut clears it. This takes for granted that an egress card
  which was seen to have no power passes no picture.

**Paths**
- Planning always ends, and never panics.
- A batch is only refused as invalid if it names a monitor or a source that isn't there, contradicts
  itself, or would put a source on two monitors.
- A batch is only refused for want of a path if the cards in service can't carry the feeds in 1 and
  2 of the order above, however they're routed. So a repeat never refuses it (15). A feed is only
  left dark if they can't carry it along with those shown (5).
- While there's room for every feed, none is dark, and the plan is the one that's made without the
  marks (14).
- No feed is dark for the sake of one that comes after it in the order above (1). It would still
  have no path if all of those were cleared.
- A new driver has no vital monitors. Marking or unmarking changes just that one mark, and no other
  call changes any. `vital_monitors` lists just those that are marked, in order (14).
- A card is only left out of a plan if it's retired, was seen to have no power, or missed a read of
  its live registers.
- A feed that has a free path at its turn moves no other. No feed that a commit moves to make room,
  or group of them, could have stayed, given the paths that all the other feeds get (7).
- A report's `dark` and `moved` are exact, and in order. `middle_for` agrees with the record.

**The bus**
- A commit fires the trigger at most once, and one that fails has fired none that took effect (2,
  3).
- The trigger is only fired once every standby register of every card in service has been verified,
  after the last write. The driver then checks that none of those cards has lost power, and that no
  dead egress card has powered up.
- A take may rely on an earlier verification of the same plan instead, unless a write or a trigger
  has spoiled it. That condition is only partly proved, as "Armed batches" says. The take then
  checks which registers are pending, but not the values that the batch put in them.
- While an egress card has no power, a commit never writes the *spared links*, or fails verification
  on them (8). Those are the links into that card, and the unused links into middle cards, apart
  from any that must be off to black out an egress card which has power but is out of service.
  Arming may write a spared link, but never fails verification on one.
- A read, a load or a commit gives up on a silent card, a wrong register or failing cards only after
  exactly the tries that it was given. That each read and load is given the driver's `tries` is only
  tested. A ready take gives just one to a card that came back silent.
- `commit`, `take` and `heal` have no other way to write a register or fire the trigger. A card that
  a successful commit left out has to be read again before it's used.
- If a commit's first plan succeeds with no frame, it has written nothing and verified nothing. It
  hasn't used the bus at all, unless a card that has come back or been reinstated had to be read
  (13).

**Restarts**
- Attaching never writes or fires the trigger, and takes each picture in its record to be wanted.
- It never fails because a listed card is silent. It only does without a card, listed or not, if
  that card has no power or misses a read, or if a source is on two monitors.
- That it records what it reads, and so keeps the live feeds (9), is only tested. So is that it
  fails if it can't read a card that isn't listed.

**Armed batches**
- Arming and cancelling fire no trigger, change nothing that's wanted, and leave each picture in the
  record unless one of its cards has lost power. A heal's load of the batch fires none either, can't
  fail the heal, and changes nothing in the record, or in the report but its writes.
- A commit or a heal leaves the same cuts armed. Since it only shows what's wanted, none of them
  reaches the air in the record (10).
- Arming that succeeds leaves its cuts armed and ready, with exact lists of what its plan moves and
  leaves dark. Arming that fails, and a take that fails, leave the same cuts armed as before.
- A take that succeeds, and any cancel, leave nothing armed. With nothing armed, a take fails and a
  cancel returns 0, and neither changes the driver.
- A batch is no longer ready after a commit, or a failed arming, that has written or triggered. Nor
  is it after its own load fails, but that isn't proved. It's tested for a heal, and not for a ready
  take that fails verification.
- A take's quick check of a ready batch writes nothing. It asks which registers are pending no more
  times than there are cards, apart from repeats after a missed answer, and reads the value of none
  but the spared links.
- With nothing armed, a heal does no more on the bus than an empty commit. For a ready batch, an
  idle heal reads back at most 32 registers. If that check passes, it loads nothing and the batch
  stays ready. Otherwise it tries to load the batch again (13).
- Trying an earlier fault again takes at most `tries` writes, and one read more than that, apart
  from repeats after a missed answer. If it fails, nothing more is loaded (13).

## What's checked as it runs
A monitor or a card that the switch doesn't have is a caller's mistake in `source_on`, `wanted_on`,
`middle_for`, `mark_vital`, `unmark_vital`, `retire`, `reinstate` and `attach`, and panics. Outside
planning, indexes and sums are guarded, and not all proved.

## What's only tested
- That the record matches the real pictures, frame by frame. The proofs trace pictures with the same
  function as the driver, so that's compared with the simulator's. Random shows, with up to 64 cards
  in a stage, run while writes are lost, garbled and misaddressed, registers stick, the driver
  restarts, cards fail in the middle of a load or at the trigger, egress cards power up during a
  load, batches are armed, taken and cancelled, and marks change. Only fixed cases run with all
  4,096 ports.
- That a take gives the very paths, report or refusal that a commit would, and that arming fails as
  a commit does. Those are compared with a twin driver.
- That a ready batch is in fact taken by the quick check (12), that retiring or reinstating a card
  makes it not ready, which problem it's given, and that an idle heal loads it again.
- That idle heals go round all the registers that a ready batch changes, and that their check passes
  just if those hold the batch's values (13).
- That a heal tries the batch's last fault first, so that it keeps to 32 bus accesses and the same
  problem, and that it loads the batch once the fault has gone (13).
- That a batch is no longer ready once a mark could change its plan, and that the mark of a feed on
  working cards leaves it ready.
- That a mark changes no write, report, problem or readiness while there's room for every feed (14),
  and that a repeat changes none (15). Those are compared with a twin driver.
- That a cancel leaves nothing pending, and that a new driver has nothing armed.
- That with an egress card dead, cancelling and arming only write the spared links that were armed
  earlier, and that a cancel doesn't fail over one.
- That a heal with nothing to do makes a plan that changes no register, and so uses no bus.
- That `retire` and `reinstate` mark the right card, that a dead card is taken out of service, and
  that a valid batch with a path goes through on a good bus.
- That `attach` retires the listed cards, and starts without them if they double a source.
- That pulling a retired card during a load doesn't cost the batch, and that a load which fails on
  the links of an egress card is planned again if that card has lost power.
- That the next commit repairs the feeds of a card that failed at the trigger.
- That a batch moves nothing unless one of its new feeds is blocked, and which cut a refusal for
  want of a path names.
- That a register which holds the right value isn't written (7), and that each cut, at its turn in a
  batch, takes as few writes as a plain search of every chain finds. That search uses four cards of
  each stage, in any slots.

Nothing covers a standby register that changes by itself between its last check and the trigger,
or a live one that changes without a loss of power. A monitor can then show the wrong source, and
the driver never notices, even when that cut is sent again. Retiring the card for one commit and
then reinstating it puts it right.
