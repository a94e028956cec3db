# Reviews

## 2027-01-07, at 007f5a6
**No bug was found.**

### What was tried
- 8,000 random logs against a separate model in exact fractions, which lists every possible draw.
  They mixed both rules, ties, exclusions, extreme scores and floors, 1 to 4 slots and odd ids, with
  receipts and rewards shuffled, repeated, conflicting and missing. Each addition's outcome, the
  rewards, the wait list and `refused` agreed. So did the gaps and every figure of both evaluations,
  leaving out 182 logs that were within rounding of a threshold for having an error.
- Rewards and weights that overflow, cancel or are tiny. Receipts and rewards in bad JSON, and in
  bytes that were cut short. Every change to one byte of a saved receipt. Nothing panicked.
- Two million rewards waiting while two million more came and as many left (6 s), and a million for
  one receipt (0.7 s). A million receipts, a list of 5,000, and both sides of each limit on cost.
- The demo, and README.md's three examples from a new project that added the package.

### For the owner to decide
Each of these follows the ticket, README.md or NOTES.md, but could hurt a user. Below, the logger
prefers a to b, and "always b" lists only b.

1. **A correction that comes while the wrong reward waits is refused, and then neither counts.** r1
   shows b. Add w for r1 naming a, then w naming b, and then r1. The second w is a conflict, the
   first goes to `refused`, and `logged` is 0. With r1 first, the second w counts, and `logged` is 1.
   The caller is told of the conflict, but has to keep the correction and retry it. If the first w
   has a mistyped receipt id, it blocks the correction for good, since nothing can withdraw it.
   Should there be a way to withdraw or replace a waiting reward?
2. **An early reward that names the wrong action fails no call.** With only the first w above, both
   additions succeed, `waiting()` is empty, and the reward doesn't count. The ticket says that every
   waiting reward counts. Only `refused` shows the loss, and it still lists w after a corrected w has
   counted. This is the open question in NOTES.md.
3. **A standard error can be far too small for a rare action that does well.** In 1,000 logs of 1,000
   visits, b was shown 1 time in 100 and clicked at 10%, and a at 0.2%. For always b, 250 logs missed
   the truth by over five errors, as with 0 ± 0.018. README.md's smaller sample gives about 22 in 100.
   Should the error be withheld when `rewarded` is 0?
4. **By position, a biased total looks precise.** Two slots are filled from a, b and c, scored in that
   order, with a floor of 1/10. Visitors click a or b half the time, never click c, and stop at their
   first click. The list c, b really earns 0.5. On 100,000 visits, `evaluate` gave 0.48 ± 0.02, and
   evaluation by position gave 0.250 ± 0.005.
5. **Evaluation by position repeats its work for identical policies.** 500 receipts that shared one
   proportional policy of 17 actions and 10 slots took 25 s, so 10,000 would take 8 minutes.
   `evaluate` took 5 ms.
6. **Rounding can turn "no error" into a nearly perfect one.** Three receipts show b, b and a, and
   earn nothing, so always b has no errors. Give the third rewards of 0.1, 0.2 and a refund of -0.3,
   and always b gets 0 ± 1e-17.
7. **Some bad input goes unnoticed.** Plain `json.decode` skips `"excluded": true`, and that action was
   then drawn. A saved receipt whose id was changed reads back. Bits that are all zeros showed the
   first action, with a chance of 1/10 on its receipt.
