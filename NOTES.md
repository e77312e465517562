# Notes

## Open questions about the spec
- **Which chips?** The spec names none, so the `Chassis` port defines them. Besides the two banks of
  registers and the trigger, a card can say which of its standby registers differ from the live
  ones, and has status lines for its power. Real chips without those need a provider that makes up
  for them, by reading both banks.
- **Who goes dark when a failed card leaves too few paths?** Taken to be the failed card's own
  feeds, and never one that was on working cards. No monitor has priority over another.

## What must always hold
1. A feed that nobody asked to change shows the same source in every frame, unless its card fails.
2. All the cuts in a batch happen on the same frame, or none of them happens.
3. A batch that's refused, or that fails verification, leaves the live routes untouched.
4. A monitor on a working card never shows a source that wasn't asked for on it.
5. A cut is never refused, and a feed is never left dark, while moving others would make a path.
6. No source is on two monitors.
7. A register that already holds the right value isn't written, and no feed is moved for a cut that
   has a free path.
