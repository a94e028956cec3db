# Reviews

## 2027-01-07, at 007f5a6
**No bug was found.**

### What was tried
- 8,000 random logs against a separate model in exact fractions, which lists every possible draw.
  They mixed both rules, ties, exclusions, extreme scores and floors, 1 to 4 slots and odd ids, with
  receipts and rewards shuffled, repeated, conflicting and missing. Each addition's outcome, the
  rewards, the wait list and `refused` agreed. So did the gaps and every figure of both evaluations,
  leaving out 182 logs that were within rounding of a threshold for having an error.
- Rewards and weights that overflow, cancel or are tiny. Receipts and rewards in bad JSON, and in
  bytes that were cut short. Every change to one byte of a saved receipt. Nothing panicked.
- Two million rewards waiting while two million more came and as many left (6 s), and a million for
  one receipt (0.7 s). A million receipts, a list of 5,000, and both sides of each limit on cost.
- The demo, and README.md's three examples from a new project that added the package.

### For the owner to decide
Each of these follows the ticket, README.md or NOTES.md, but could hurt a user. Below, the logger
prefers a to b, and "always b" lists only b.

1. **A correction that comes while the wrong reward waits is refused, and then neither counts.** r1
   shows b. Add w for r1 naming a, then w naming b, and then r1. The second w is a conflict, the
   first goes to `refused`, and `logged` is 0. With r1 first, the second w counts, and `logged` is 1.
   The caller is told of the conflict, but has to keep the correction and retry it. If the first w
   has a mistyped receipt id, it blocks the correction for good, since nothing can withdraw it.
   Should there be a way to withdraw or replace a waiting reward?
2. **An early reward that names the wrong action fails no call.** With only the first w above, both
   additions succeed, `waiting()` is empty, and the reward doesn't count. The ticket says that every
   waiting reward counts. Only `refused` shows the loss, and it still lists w after a corrected w has
   counted. This is the open question in NOTES.md.
3. **A standard error can be far too small for a rare action that does well.** In 1,000 logs of 1,000
   visits, b was shown 1 time in 100 and clicked at 10%, and a at 0.2%. For always b, 250 logs missed
   the truth by over five errors, as with 0 ± 0.018. README.md's smaller sample gives about 22 in 100.
   Should the error be withheld when `rewarded` is 0?
4. **By position, a biased total looks precise.** Two slots are filled from a, b and c, scored in that
   order, with a floor of 1/10. Visitors click a or b half the time, never click c, and stop at their
   first click. The list c, b really earns 0.5. On 100,000 visits, `evaluate` gave 0.48 ± 0.02, and
   evaluation by position gave 0.250 ± 0.005.
5. **Evaluation by position repeats its work for identical policies.** 500 receipts that shared one
   proportional policy of 17 actions and 10 slots took 25 s, so 10,000 would take 8 minutes.
   `evaluate` took 5 ms.
6. **Rounding can turn "no error" into a nearly perfect one.** Three receipts show b, b and a, and
   earn nothing, so always b has no errors. Give the third rewards of 0.1, 0.2 and a refund of -0.3,
   and always b gets 0 ± 1e-17.
7. **Some bad input goes unnoticed.** Plain `json.decode` skips `"excluded": true`, and that action was
   then drawn. A saved receipt whose id was changed reads back. Bits that are all zeros showed the
   first action, with a chance of 1/10 on its receipt.

## 2027-01-07, at 6e80bad
**No bug was found.** This review looked where the one above didn't.

### What was tried
- 600 random logs with up to 12 slots and 13 actions, against a new model in fractions and 60-digit
  decimals. They mixed loggers, list lengths, and extreme scores and floors. Every receipt's chance
  was exact. Every figure of both evaluations agreed to one part in 10¹⁰, leaving out 80 logs that
  were within rounding of a threshold for having an error. A JavaScript build gave the same digits.
- Receipts and rewards written by builds of cfa7ecf and df28650, in lists, maps, a caller's own
  record and a stream. All read back. Going the other way, df28650 refuses today's rewards in bytes,
  as README.md warns.
- A restart: 100,000 receipts, their rewards and 1,000 waiting ones were saved as JSON, and added
  again in another order. The ledger was equal, and so were its answers, apart from rounding.
- Two million drawn lists of three, half of them with over 2¹²⁴ tickets. They came at the right
  rates.
- Eleven ways for an importer to change a receipt or a ledger directly, none of which compiled. Nulls,
  wrong types and repeated fields in strict JSON.
- A receipt with a million actions and 200,000 rewards, a proportional list of 8,000, and 300,000
  refused rewards. No step took over 2 s. Also the benchmark's arguments, and `stet release --scripts`.

### For the owner to decide
These are in addition to the seven above. Each follows the documents, but could hurt a user.

8. **`reweighted` can be sure and wrong when rewards are large beside their spread.** The logger
   prefers a to b, with a floor of 1/100. Both earn ratings of 4 or 5, equally often. 100 visits all
   show a. For the same policy with a floor of 1/10, the truth is 4.5, but both evaluations give
   `reweighted` 4.09 ± 0.05. `effective_size` is 100, and only `mean_weight`, at 0.91, hints at it.
   Of 1,000 such logs, 358 missed by over five errors. So did 374 logs of 1,000 visits that succeed
   99 times in 100, going from a floor of 1/1,000 to 1/40. `normalized` missed in 0 and 2.
   README.md's warnings are about rewards that vary more under the new policy, or about few
   receipts with weight, and neither is so here. Should it warn of this, or the error allow for it?
9. **Giving a draw the same random word twice can take away all exploration.** To keep a visitor's
   choice stable, a caller might pass `() => hash`, with a well-mixed hash for each visitor. With a
   floor of 1/10 on two actions, the rates were right. With 1/30, all 30,000 draws showed a, each with
   a receipt of 29/30. With three tied actions and no floor, all showed the first, at 1/3. Nothing
   failed. `draw`'s comment asks for fresh bits each time, but README.md's "Drawing" doesn't. Should
   it say so, and show how to seed a generator from a hash?
10. **Two draws with one request id are often taken for a repeat.** If they show the same list, they
    become one receipt, which gets both draws' rewards. With 50,000 ids that were each drawn twice,
    as on a reload, 8,944 second draws were conflicts, and were skipped with their rewards. The rest
    merged silently. a was clicked 1 time in 10, and always a got 0.191 ± 0.002. README.md says that
    a request has an id of its own, but not that a reload or a retry needs a new one.
11. **One odd record can spoil evaluation by position for a whole ledger.** On 100,000 receipts of
    three slots, the `normalized` total was 0.299 ± 0.002. One more receipt, of four slots, took away
    both estimated totals' errors, though its last position has a share of 1 in 100,001. One receipt
    of 13 slots, or one unnamed reward of 0, made the call fail. `evaluate` still answered with errors.
    Nothing can be taken out of a ledger, so the caller has to build another without that record.
