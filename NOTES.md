# Notes

## Open questions about the spec
None.

## What must always hold
1. A feed that nobody asked to change shows the same source in every frame, unless its card fails.
   No batch blacks out a live feed that it doesn't change, and that a heal would have kept.
2. All the cuts in a batch happen on the same frame, or none of them happens.
3. A batch that's refused, or that fails verification, leaves the live routes untouched.
4. A monitor on a working card never shows a source that wasn't asked for on it.
5. A cut is never refused, and a feed is never left dark, while moving others would make a path.
6. No source is on two monitors.
7. A register that already holds the right value isn't written, and no feed is moved for a cut that
   has a free path. A feed stays on its working path unless one of its links is taken by a new feed,
   or by one that had to move for the same reason.
8. While an egress card has no power, retired or not, no register is written for the sake of its
   monitors, and no batch fails over a register that only serves it.
9. A restart drops no live feed whose cards can be read, unless a source is on two monitors. If a
   retired card leaves that feed no path, it's reported dark.
10. No armed cut reaches the air before it's taken. One that's cancelled, replaced or left by an
    earlier driver never does.
11. A take keeps every rule that a commit keeps, and gives what a commit of its cuts would give at
    that moment. Its trigger only follows a verification that passed after the last write.
12. A take of a ready batch writes nothing and reads each card at most once, unless a card has
    failed, rebooted or come back, or a register that the batch leaves alone has a stray value.
13. With nothing armed, a heal with nothing to do uses no bus, even with a card retired. While a
    batch is ready, each idle heal reads back the next 32 of the registers that it changes, round
    and round, and only loads it again if one is wrong or can't be read.
14. When links are short, feeds on working cards come first, along with those on air through a
    retired card that the batch doesn't change and that a heal would keep. Then come the batch's
    cuts. Of the feeds that still need a path, the vital monitors' come before the others, each in
    order of monitor. One that can't have a path holds no link.
15. While there's room for every feed, a vital mark changes no picture, path, write, report or
    problem, even with a stuck register. A mark never takes a link from a working feed or a cut.
16. Only marking and unmarking change which monitors are vital, and neither uses the bus.
17. While the register or the silent card that last failed the armed batch would fail it again, an
    idle heal takes at most 32 bus accesses, with 4 tries, and the batch keeps its problem. Once
    that fault has gone, the next idle heal loads the batch.
18. A cut that only repeats what's wanted on its monitor counts as not given, in all these rules,
    except that it can contradict another cut. A take judges that when it's taken.

## Limits of those rules
- The chips are as the `Chassis` port defines them. Real ones that can't say which standby registers
  are pending need a provider that makes up for it, by reading both banks. A card with no power
  passes no picture, and it powers up with its outputs off.
- A retired card is never written to. So a picture whose three cards are all retired is out of
  reach: it stays on, though it's reported dark, and a cut that clears it succeeds without doing so.
  Its source can't be cut to any other monitor. But the next trigger makes live whatever stray
  values those cards hold, even the cuts of a batch that failed or was armed. So rules 2, 3, 6 and
  10 can be broken there until one of the cards is reinstated. Until its middle card is, that
  picture ranks as a dark feed (rules 1 and 14).
- A heal ranks a retired card's feeds with the dark ones, so it may black one out to bring back a
  dark feed that's vital or has a lower number. A batch needn't keep that one either.
- If a cut's picture is on air already, as one that three retired cards kept can be, a refusal may
  name the retired card's feed that it leaves no path, in place of the cut.
- Live registers aren't read back. If a register changes by itself after it's verified, a monitor
  can show the wrong source, and the driver never notices, even when that monitor's cut is sent
  again. Retiring the card for one commit and then reinstating it puts it right.
- If a register that a ready batch changes is upset to yet another value after its last check, the
  take makes that value live, as above.
- A read that gets no answer is repeated, even for a ready batch (rules 12 and 13).
- A card that has come back but can't be read gives each heal something to do (rule 13), since it's
  asked again. Those reads come on top of the 32 in rules 13 and 17. The take of a ready batch asks
  it once, and goes on without it if it's still silent.
- Rule 8 goes by the card's power when the plan is made. If it's lost during a load that then fails,
  the next plan spares its links, so that takes a try.
- A cut's free path (rule 7) is judged at its turn, in the batch's order. So now and then a feed is
  moved where other paths for the earlier cuts would have spared it.
- Once a vital feed, or one that a batch has to move off a retired card, would otherwise be dark,
  all of those are routed earlier. That can change the middle cards that a repair picks, and with
  them its writes and what it moves.
- If a retired card is pulled while it still has feeds, an armed batch stays ready, though its plan
  may have changed. If it has, the take does all of a commit's work (rule 12).

## Other rules that a user would notice
- A chip has at most 64 inputs and 64 outputs, and a switch has as many sources as monitors.
- A batch's cuts count as being made at once, so their order doesn't decide whether it's valid. The
  same cut may be given twice, but two different ones for a monitor are refused.
- A source is never taken from a monitor that the batch doesn't name, even if that feed is dark. To
  move a source, clear its old monitor in the same batch.
- A cut that has no path refuses its whole batch. Clearing a monitor needs no path.
- A dark feed comes back by itself, at the first commit that has room for it.
- A report's `moved` has only the feeds that made room for others, and not those that left a failed
  or retired card.
- A commit that fails doesn't route around a failed card either. The next one that succeeds does.
- Only a card's power line, or `retire`, takes it out of service. One that's silent on the bus or
  has a stuck register stays in, so a bad bus cable never drops a feed. Until it's retired, it fails
  each batch that needs to change what can't be written, and every batch if it holds a wrong standby
  value, apart from rule 8. So a silent spare fails every `heal` that would move feeds to it.
- A card that has come back stays out of service until its registers can be read. So does one that's
  reinstated, but only if a commit succeeded while it was retired. Until one does, its feeds are on
  air, `source_on` gives them, and `reinstate` keeps them without using the bus.
- If a card in service fails during a load, or an egress card powers up, the batch is planned again.
  So it is if a load fails, and an egress card that's out of service has lost power meanwhile.
- Pulling a retired card never costs a batch. One that loses power has no pictures in `source_on`
  after the next valid batch, even if that fails.
- `tries` (4 unless it's given) limits the plans of one commit, arming, take or cancel, the rounds
  of writes for each plan, and the attempts at each read. A call that runs out of plans fails with
  `card_failed`, even if the card has only powered up.
- If a middle card fails between the last check and the frame's edge, the feeds that were just moved
  to it are black until the next commit.
- The monitors of an egress card that has power but is out of service are made black. That takes
  writes to the middle cards, and to the ingress cards too if a middle card is also out of service.
- While an egress card has no power, a stray value is left on any link into it, and on any link into
  a middle card that carries no feed and needn't be off. It's put right once a feed needs the link.
  A silent card can't say which of its standby values is wrong, so that still fails every batch.
- A new driver knows only the feeds that it can trace, so dark feeds, retirements and vital marks
  are forgotten. It refuses a chassis that has one source on two monitors even without the cards
  that are listed.
- Retiring or reinstating any card makes an armed batch not ready, until that's undone or the batch
  is loaded again. So does a commit that changes what's wanted, and any other batch whose load
  starts, even if it fails.
- Marking or unmarking a monitor whose feed is dark, or is on a card that's out of service, makes an
  armed batch not ready if it leaves any feed dark, until that's undone or the batch is loaded
  again. Any other mark leaves it ready.
- An armed batch's problem is that of its own last load, by a heal or a take, and it stays until the
  next. A batch that has one isn't ready. A take that only lacks the reference signal leaves the
  batch ready, with no problem.
- Each idle heal makes one plan for an armed batch that isn't ready, however often that has failed.
  If a card fails during the load, the next heal repairs the air first. `commit([])` never loads it.
- A heal first tries the register or the card that last failed the armed batch, if its plan still
  depends on it. That register gets `tries` writes of its own. While it fails, the heal loads
  nothing else, even after a commit, so a second fault is only named once the first has gone.
- Arming a batch that changes no register still unloads what an earlier arming left. Like a commit
  of it, that can't fail, even if a register won't go back. Taking such a batch unloads nothing.
- Cancelling leaves a retired card's standby registers as they are, since it's never written to.
- While an egress card has no power, cancelling and arming try to put back what an earlier arming
  wrote on the links that keep their stray values, but never fail over those. One that won't go back
  gets `tries` rounds of its own. A ready take reads each stray value that's left there, once.
