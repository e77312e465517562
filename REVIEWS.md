# Reviews

## 2027-01-07, at 0360044: no bug found

### What was tried
- README.md's example, from a program that adds the package, and the demo.
- 100,000 random shows of 200 steps, on switches of up to 9 ports, with a chassis written for this
  review. Its cards die, reboot, go silent or stick at any call, even between two status checks,
  and several at once. The shows mixed commits, heals, arming, takes, cancels, retirements, marks
  and restarts. The real pictures were checked after each of the 4 million batches that succeeded,
  and the dark feeds against the order in README.md if no card's power had changed meanwhile.
- 4,096 ports: a transpose, a stride, a shuffle, a batch of 2 million repeated cuts, and the loss of
  half the middle or egress cards. No call took over 26 ms of processor time.
- The gaps below.

### Gaps for the owner to decide
README.md or NOTES.md allows each of these, but each could hurt a show. All were run. Unless it says
otherwise, the switch is the ticket's: 3 edge cards of 2 ports, 3 middle cards, and sources 0 to 5
on monitors 0 to 5.

1. **A mark often doesn't save its monitor,** since working feeds and cuts come first. Mark monitor
   3, kill middle card 0, heal, kill card 1, and heal. Monitor 3 is black and 2 has a picture. On
   128 ports with one spare and random routes, one monitor was marked, and its middle card and one
   other were killed. It stayed dark in 32 of 200 runs if they died together, and in 165 of 200 if
   its own died one heal later. Should a vital feed take a link from one that isn't?
2. **A cancelled cut can go on air.** Clear monitor 1, and arm source 1 for monitor 0. Retire card 0
   of each stage, cancel, and heal. Monitor 0 shows source 1, and is reported dark. Clearing it
   succeeds and changes nothing, even after egress card 0 is reinstated, if that card is silent.
3. **A take can show a wrong source, and nothing notices.** Clear monitors 2 and 4, arm source 2 for
   monitor 0, and upset output 0 of middle card 0 to 2. The take succeeds and monitor 0 shows source
   4, but `source_on` says 2. Neither a heal nor the same cut mends it.
4. **One bad card blocks every repair until someone retires it.** With 4 middle cards, silence card
   2 and kill card 0. Every heal fails, and monitors 0, 2 and 4 stay black though card 3 is free.
   Arming adds a way in: arm a swap of monitors 0 and 1, and silence ingress card 0. Then clearing
   monitor 5 fails, as do a cancel and the heal of a dead middle card.
5. **With a stuck register, a mark can change pictures though every feed has room.** With 4 middle
   cards, have only source 0 on monitor 0 and source 2 on monitor 1. Stick output 2 of ingress card
   1, and kill middle cards 0 and 1. With no mark, a heal restores both. With monitor 1 marked,
   every heal fails and both stay black. The ticket's "a mark changes no picture" has no exception.
6. **A restart loses broken feeds with no warning.** Kill middle card 0, and attach a new driver.
   Monitors 0, 2 and 4 stay black, even once the card is back, and `dark` is empty. If the card is
   only silent and is listed as retired, the first heal blacks out those three live feeds.
7. **A feed can go black for a card that it wasn't on.** Retire middle card 0, and have card 2 die
   at the heal's trigger. Monitors 0, 2 and 4 go black, and that heal's `dark` is empty.
8. **A mark just before the cue can make it a second late.** On 4,096 ports with an ingress card
   dead, arm a shuffle of the other feeds, and mark one of the dark monitors. With no heal in
   between, the take needs 1 s in place of 35 ms, though the plan is the same.
9. **A batch that repeats a dark feed is refused whole.** Kill ingress card 2, and commit a swap of
   monitors 0 and 1 along with source 5 on monitor 5. A panel that sends the whole wall is stuck.

### What README.md said too strongly
- Its way to bring back a dark vital monitor can fail if the two clears are separate commits. With 2
  edge cards of 3 ports and 3 middle cards, show sources 1, 0, 3, 2, 4, 5. Kill middle cards 0 and
  1, reboot card 2, heal, and mark monitor 2. Clear monitor 0, and then 4. Monitors 1 and 5 get the
  links, as the ticket asks, and 2 stays dark. One batch with both clears and the cut works.
- It called too much proved. Each of these slips, made in a copy, passed `stet prove`:
  - `attach` discards the registers that it reads, or ignores a card that it can't read. Tests fail.
  - A heal whose load fails keeps the armed batch's old verification. Tests fail.
  - A take that fails verification leaves the batch ready. **All 177 tests pass too.** The driver
    as committed gets this right.
