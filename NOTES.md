# Notes

## Rules that must always hold
1. The chance on a receipt is exactly the chance that the draw had, after floors and exclusions.
2. An excluded action is never shown, and no action is shown twice in one list.
3. No eligible action's chance is below the floor. A floor that can't be met is refused.
4. A source that gives the same word every time gets no receipt. Random bits are refused at most
   once in 2⁶⁰ draws, and the check for a repeat favors no list.
5. The same request and the same stream of bits give the same list in every release.
6. Each reward counts once, and only for its own receipt, however often either is delivered. It names
   no action or one that its receipt shows, and by position, it counts just where that was shown.
7. No reward is lost by coming early. It waits, changing no answer, until its receipt is added. Then
   it counts, unless the caller has withdrawn it, or that receipt doesn't show its action.
8. A policy that might show something that the logger never could is flagged, and gets no estimate.
9. Any other policy's reweighted estimate is right on average, over all the ways the draws could go,
   with `:no_evidence` counted as 0. By position, that holds for the total if what an action earns
   depends only on the request, the action and its position.
10. Both evaluations give the same gaps. With one slot in every request, their estimates agree too,
    apart from rounding.
11. A position's weight is right to one part in a billion, and is never sampled.
12. No estimate claims to be more precise than the logger's own mean would be on as few draws, so an
    error is never 0 just because the few receipts that matter earned the same. A total's error is at
    least `logged`'s, and at least the root of the summed squares of share × error over the positions
    that have one.
13. Where `reweighted` has an error, `normalized` is within one such error of it. That goes for
    whole lists, each position and the totals.

## Other rules
### Drawing
- A draw gives up with `BitsNotRandom` after 128 unusable tries in a row, so that a stuck source
  can't hang it. That moves a list's chance by under one part in 2¹²⁸ for each slot.
- A draw asks for bits and checks them even if its policy leaves nothing to chance, but asks for none
  if the policy is refused.
- A policy's faults are looked for in this order: a repeated id, too few actions, the floor, and the
  scores.
- If every proportional score that's left is 0, those actions share evenly.
- A floor outside 0 to 1 in JSON fails the read, and doesn't panic.

### The ledger
- A reward may be negative, but is refused at once if it isn't finite, even if it would have waited.
- A reward's faults are looked for in this order: a value that isn't finite, a conflict, an unknown
  receipt, and an action that wasn't shown. `add_reward` reports an unknown receipt even for a reward
  that's already waiting.
- A reward that reuses an id with another action is a conflict. Naming none differs from naming any,
  even with one slot.
- A refused reward stays in `refused`, whatever becomes of a later one with its id.
- Two ledgers are equal if they have the same receipts and rewards, in any order, and the same lists
  of waiting and refused rewards. Whether a reward once waited or was withdrawn makes no difference.

### Evaluating
- A weight too small for an F64 counts as 0, so if they all are, the answer is `:no_evidence`.
- An evaluation fails at the first receipt whose policy is refused or, by position, that's too
  costly, even if other receipts are unsupported. If one receipt is both, its policy is refused.
- By position, an unnamed reward on a receipt with several slots is reported before any policy is
  asked for, even if its value is 0. The first that was added is named, and a reward that waited was
  added when its receipt was.
