# Notes

## What must always hold
1. A feed that nobody asked to change shows the same source in every frame, unless its card fails.
   So when links are short, at an ingress card or an egress card, feeds get them in this order:
   - First come the feeds that are on air through working cards and are still wanted. With them come
     those on air through a retired card, if the batch doesn't change them and a heal would keep
     them. They may be moved, but never lose their picture.
   - Then come the batch's cuts, in its order. One that has no path refuses the whole batch.
   - Then come the other feeds of vital monitors, and last those of the rest, each in order of
     monitor. One that can't have a path is reported dark, holds no link, and comes back at the
     first commit that has room for it.
2. All the cuts in a batch happen on the same frame, or none of them happens.
3. A batch that's refused, or that fails verification, leaves the live routes untouched.
4. A monitor on a working card never shows a source that wasn't asked for on it.
5. A cut is never refused, and a feed is never left dark, while moving others would make a path.
6. No source is on two monitors.
7. A register that already holds the right value isn't written, and no feed is moved for a cut that
   has a free path. A feed stays on its working path unless one of its links is taken by a new feed,
   or by one that had to move for the same reason.
8. While an egress card has no power, retired or not, no register is written for the sake of its
   monitors, and no batch fails over a register that only serves it. So a stray value is left on any
   link into it, and on any link into a middle card that carries no feed and needn't be off, until a
   feed needs that link.
9. A restart drops no live feed whose cards can be read, unless a source is on two monitors. If a
   retired card leaves that feed no path, it's reported dark.
10. No armed cut reaches the air before it's taken. One that's cancelled, replaced or left by an
    earlier driver never does.
11. A take keeps every rule that a commit keeps, and gives what a commit of its cuts would give at
    that moment. Its trigger only follows a verification that passed after the last write.
12. A take of a ready batch writes nothing and reads each card at most once, unless a card has
    failed, rebooted or come back, or a register that the batch leaves alone has a stray value.
13. An idle heal is quick. With nothing armed it uses no bus, even with a card retired. While a
    batch is ready, it reads back the next 32 of the registers that the batch changes, round and
    round, and only loads it again if one is wrong or can't be read. While the register or the
    silent card that last failed the batch would fail it again, it takes at most 32 bus accesses,
    with 4 tries, and the batch keeps its problem. Once that fault has gone, it loads the batch.
14. Only marking and unmarking change which monitors are vital, and neither uses the bus. While
    there's room for every feed, a mark changes no picture, path, write, report or problem, even
    with a stuck register.
15. A cut that only repeats what's wanted on its monitor counts as not given, in all these rules,
    except that it can contradict another cut. A take judges that when it's taken.

### Exceptions to those rules
README.md gives those that an operator has to know. These are the rest.
- **Rule 1.** A heal ranks a retired card's feeds with the dark ones, so it may black one out to
  bring back a dark feed that's vital or has a lower number. A picture that has stayed on through
  three retired cards ranks as dark until its middle card is reinstated. If a middle card fails
  between the last check and the frame's edge, the feeds that were just moved to it are black until
  the next commit.
- **Rules 2, 3, 6 and 10** can be broken for a picture whose three cards are all retired, until one
  of them is reinstated. Its source can't be cut to any other monitor meanwhile.
- **Rule 7.** A cut's free path is judged at its turn, in the batch's order. So now and then a feed
  is moved where other paths for the earlier cuts would have spared it.
- **Rule 8** goes by the card's power when the plan is made. A silent card can't say which of its
  standby values is wrong, so that still fails every batch. Cancelling and arming try to put back
  what an earlier arming wrote on the links that keep their stray values, but never fail over those.
  One that won't go back gets `tries` rounds of its own, and a ready take reads each that's left.
- **Rules 12 and 13.** A read that gets no answer is repeated. A card that has come back but can't
  be read is asked again by each heal, on top of the 32 accesses. The take of a ready batch asks it
  once, and goes on without it if it's still silent. If a retired card is pulled while it still has
  feeds, an armed batch stays ready, but if its plan has changed the take does a commit's work.

## Other rules that a user would notice

### Batches
- A chip has at most 64 inputs and 64 outputs, and a switch has as many sources as monitors.
- A batch's cuts count as being made at once, so their order doesn't decide whether it's valid. The
  same cut may be given twice, but two different ones for a monitor are refused.
- A source is never taken from a monitor that the batch doesn't name, even if that feed is dark. To
  move a source, clear its old monitor in the same batch. Clearing a monitor needs no path.
- A new feed takes at most 3 writes, and clearing one takes 1. A blocked cut takes the alternating
  chain that needs the fewest writes. That's chosen cut by cut, so a batch may not be the cheapest.
- A report's `moved` has only the feeds that made room for others, and not those that left a failed
  or retired card.
- Feeds that need a path are routed by number, after the cuts, unless that leaves a vital one dark,
  or one that the batch has to move off a retired card. Then all go in the order of rule 1, which
  can change the middle cards that a repair picks, its writes and what it moves.
- If a cut's picture is on air already, as one that three retired cards kept can be, a refusal may
  name the retired card's feed that it leaves no path, in place of the cut.
- `tries` (4 unless it's given) limits the plans of one commit, arming, take or cancel, the rounds
  of writes for each plan, and the attempts at each read.
- A batch is planned again if a card in service fails during its load, or an egress card powers up.
  So it is if the load fails, and any egress card has lost power meanwhile. A call that runs out of
  plans fails with `card_failed`, even if the card has only powered up.

### Cards
- A commit that fails doesn't route around a failed card. The next one that succeeds does.
- Only a card's power line, or `retire`, takes it out of service, so a bad bus cable never drops a
  feed. A card that's silent or has a stuck register fails each batch that needs to change what
  can't be written, and every batch if it holds a wrong standby value, apart from rule 8.
- A retired card is never written to, even by a cancel, and pulling it never costs a batch. One that
  loses power has no pictures in `source_on` after the next valid batch, even if that fails.
- A card that has come back stays out of service until its registers can be read. So does one that's
  reinstated, but only if a commit succeeded while it was retired. Until one does, its feeds are on
  air, `source_on` gives them, and `reinstate` keeps them without using the bus.
- The monitors of an egress card that has power but is out of service are made black. That takes
  writes to the middle cards, and to the ingress cards too if a middle card is also out of service.
- `attach` fails if a card that isn't listed has power but can't be read. If the listed cards would
  put a source on two monitors, it goes on without any of them, and fails if one is doubled even so.

### Armed batches
- Each of these makes an armed batch not ready, until it's undone or the batch is loaded again:
  - Any card is retired or reinstated, or the driver sees that one in service has lost power.
  - A commit changes what's wanted.
  - The batch leaves some feed dark, and a monitor is marked or unmarked whose feed is dark or is on
    a card that's out of service.
  - Any other batch's load starts, even if it fails.
  - The batch's own load fails, in a heal or a take. That's its problem until its next load. A take
    that only lacks the reference signal leaves it ready, with no problem.
- Each idle heal makes one plan for a batch that isn't ready, however often that has failed, and
  succeeds even if the load fails. If a card fails during it, the next heal repairs the air first.
  `commit([])` never loads the batch.
- A heal first tries the register or the card that last failed the batch, if its plan still depends
  on it. That register gets `tries` writes of its own. While it fails, the heal loads nothing else,
  even after a commit, so a second fault is only named once the first has gone.
- Arming replaces the armed batch, and a take disarms it, unless they fail. A cancel disarms it even
  if it fails.
- Arming a batch that changes no register still unloads what an earlier arming left. Like a commit
  of it, that can't fail, even if a register won't go back. Taking such a batch unloads nothing.
