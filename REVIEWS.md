# Reviews

## 2027-01-07, at 0360044: no bug found

### What was tried
- README.md's example, from a program that adds the package, and the demo.
- 100,000 random shows of 200 steps, on switches of up to 9 ports, with a chassis written for this
  review. Its cards die, reboot, go silent or stick at any call, even between two status checks,
  and several at once. The shows mixed commits, heals, arming, takes, cancels, retirements, marks
  and restarts. The real pictures were checked after each of the 4 million batches that succeeded,
  and the dark feeds against the order in README.md if no card's power had changed meanwhile.
- 4,096 ports: a transpose, a stride, a shuffle, a batch of 2 million repeated cuts, and the loss of
  half the middle or egress cards. No call took over 26 ms of processor time.
- The gaps below.

### Gaps for the owner to decide
README.md or NOTES.md allows each of these, but each could hurt a show. All were run. Unless it says
otherwise, the switch is the ticket's: 3 edge cards of 2 ports, 3 middle cards, and sources 0 to 5
on monitors 0 to 5.

1. **A mark often doesn't save its monitor,** since working feeds and cuts come first. Mark monitor
   3, kill middle card 0, heal, kill card 1, and heal. Monitor 3 is black and 2 has a picture. On
   128 ports with one spare and random routes, one monitor was marked, and its middle card and one
   other were killed. It stayed dark in 32 of 200 runs if they died together, and in 165 of 200 if
   its own died one heal later. Should a vital feed take a link from one that isn't?
2. **A cancelled cut can go on air.** Clear monitor 1, and arm source 1 for monitor 0. Retire card 0
   of each stage, cancel, and heal. Monitor 0 shows source 1, and is reported dark. Clearing it
   succeeds and changes nothing, even after egress card 0 is reinstated, if that card is silent.
3. **A take can show a wrong source, and nothing notices.** Clear monitors 2 and 4, arm source 2 for
   monitor 0, and upset output 0 of middle card 0 to 2. The take succeeds and monitor 0 shows source
   4, but `source_on` says 2. Neither a heal nor the same cut mends it.
4. **One bad card blocks every repair until someone retires it.** With 4 middle cards, silence card
   2 and kill card 0. Every heal fails, and monitors 0, 2 and 4 stay black though card 3 is free.
   Arming adds a way in: arm a swap of monitors 0 and 1, and silence ingress card 0. Then clearing
   monitor 5 fails, as do a cancel and the heal of a dead middle card.
5. **With a stuck register, a mark can change pictures though every feed has room.** With 4 middle
   cards, have only source 0 on monitor 0 and source 2 on monitor 1. Stick output 2 of ingress card
   1, and kill middle cards 0 and 1. With no mark, a heal restores both. With monitor 1 marked,
   every heal fails and both stay black. The ticket's "a mark changes no picture" has no exception.
6. **A restart loses broken feeds with no warning.** Kill middle card 0, and attach a new driver.
   Monitors 0, 2 and 4 stay black, even once the card is back, and `dark` is empty. If the card is
   only silent and is listed as retired, the first heal blacks out those three live feeds.
7. **A feed can go black for a card that it wasn't on.** Retire middle card 0, and have card 2 die
   at the heal's trigger. Monitors 0, 2 and 4 go black, and that heal's `dark` is empty.
8. **A mark just before the cue can make it a second late.** On 4,096 ports with an ingress card
   dead, arm a shuffle of the other feeds, and mark one of the dark monitors. With no heal in
   between, the take needs 1 s in place of 35 ms, though the plan is the same.
9. **A batch that repeats a dark feed is refused whole.** Kill ingress card 2, and commit a swap of
   monitors 0 and 1 along with source 5 on monitor 5. A panel that sends the whole wall is stuck.

### What README.md said too strongly
- Its way to bring back a dark vital monitor can fail if the two clears are separate commits. With 2
  edge cards of 3 ports and 3 middle cards, show sources 1, 0, 3, 2, 4, 5. Kill middle cards 0 and
  1, reboot card 2, heal, and mark monitor 2. Clear monitor 0, and then 4. Monitors 1 and 5 get the
  links, as the ticket asks, and 2 stays dark. One batch with both clears and the cut works.
- It called too much proved. Each of these slips, made in a copy, passed `stet prove`:
  - `attach` discards the registers that it reads, or ignores a card that it can't read. Tests fail.
  - A heal whose load fails keeps the armed batch's old verification. Tests fail.
  - A take that fails verification leaves the batch ready. **All 177 tests pass too.** The driver
    as committed gets this right.

## 2027-01-07, at 50c5152, a second review: no bug found

### What was tried
The first review looked at the pictures after batches that succeeded, so this one looked elsewhere.
- 100,000 random shows of 200 steps on the simulator, with up to 128 ports, up to 64 cards in a
  stage, and too few middle cards as well as spares. They had bus noise, lost sync, upsets, failing
  cards, restarts, marks, and 1 to 4 tries. Each change of picture was checked, in the 5 million
  calls that failed too. So were the counts of writes, `moved`, and the bus use of idle heals, ready
  takes and cancels. The first review's gaps 2 and 3 were kept out: cards were retired in only two
  stages, and no register was upset while a batch was armed.
- The ticket's "with no monitor marked, every answer is as it is today". 30,000 such shows gave the
  same reports, failures, pictures, paths and bus use as at 0933b3e, the last commit before it.
- Batches with a known answer, made by shuffling one stage's registers, on 128 and 4,096 ports. The
  driver usually took just the known writes, and at worst 1.65 times as many.
- 2,048 cuts against live feeds that were laid out to block them. Arming took 14 ms of processor
  time at most.
- A switch of one port, the largest `tries`, the largest and smallest numbers in a cut,
  `stet release`, README.md's table of costs, and a blocking provider in a program that adds the
  package.

### More gaps for the owner to decide
README.md or NOTES.md allows each of these, but each could hurt a show. All were run. Each starts
with every monitor showing the source of its own number, and unless it says otherwise, with 3 edge
cards of 2 ports and 3 middle cards. A *wall* is a batch that shuffles every monitor.

10. **A second driver shows wrong sources, and nothing notices.** Attach two, as a standby
    controller might. The first swaps monitors 0 and 1. The second then cuts source 2 to monitor 0
    and source 0 to monitor 2. That succeeds, but monitor 2 shows source 1, while `source_on` says
    0. Only a comment in crosspoint.stet says that a chassis has one driver.
11. **An egress card that has power but is out of service can freeze the switch,** as a dead one
    once did. Stick output 0 of ingress card 0, retire middle card 0, and heal. Then retire egress
    card 2, or have it reboot and stay silent. A swap of monitors 0 and 1 now fails, and goes
    through once that egress card is pulled. But the problem names ingress card 0, so README.md's
    advice is to retire that one, which blacks out its sources.
12. **One stuck register can make every idle heal take 5 seconds.** On 4,096 ports, arm a wall, and
    commit a swap of monitors 0 and 1. Stick output 63 of egress card 63, which the wall changes.
    Each heal then succeeds after 50,700 reads, and a cut or a repair has to wait for it. On 128
    ports each takes 165 ms, or 8 frames. README.md says to heal on idle frames.
13. **A cut can black out a vital feed that's on air, though the preview showed none dark.** With 2
    edge cards of 3 ports and 3 middle cards, clear monitors 2 and 5, mark monitor 0, and retire
    middle card 0. `arm([])` has nothing dark. Commit source 2 to monitor 2 before any heal. That
    takes the link that monitor 0 would have moved to, and monitor 0 goes black, reported dark.
14. **README.md's advice to cut a listed card's feeds again only works for a middle card.** Silence
    ingress card 0 or egress card 0, and attach with it listed. A first batch that repeats monitors
    0 and 1 is refused for want of a path. A heal then blacks out both, with nothing reported dark.
15. **A wall that's left loaded makes the next cut a second late, with nothing armed.** On 4,096
    ports, commit a wall with no reference signal, and restore the signal. `heal` and `cancel` do
    nothing, and a swap then takes 1 s in place of one frame. A cancel that meets one silent card
    leaves the whole wall loaded too, and so does a restart. After the restart, `arm([])` and then
    `cancel()` unloaded it, but README.md doesn't give that way.
16. **With an egress card dead, a ready take can be 14 frames late.** On 4,096 ports, clear all but
    monitors 0 and 1, and kill egress card 63. Commit a shuffle of the first 4,032 monitors with no
    reference signal, restore the signal, and arm a swap of monitors 0 and 1. It's ready, but its
    take needs 2,720 reads and 282 ms.
