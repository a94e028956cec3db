# Notes

## Rules that must always hold
1. The chance on a receipt is exactly the chance that the draw had, after floors and exclusions.
2. An excluded action is never shown, and no action is shown twice in one list.
3. No eligible action's chance is below the floor. A floor that can't be met is refused.
4. Each reward counts once, and only for its own receipt, however often either is delivered. By
   position, it counts just where that receipt showed its action.
5. A policy that might show something that the logger never could is flagged, and gets no estimate.
   Both evaluations give the same gaps.
6. Any other policy's reweighted estimate is right on average, over all the ways the draws could go,
   with `:no_evidence` counted as 0. By position, that holds for the total if what an action earns
   depends only on the request, the action and its position.
7. No estimate claims to be more precise than the logger's own mean would be on as few draws. For
   a total by position, that means at least `logged`'s error, and at least the root of the summed
   squares of share × error over the positions that have one.
8. A standard error is never 0 just because the few receipts that matter happened to earn the same.
9. Each of a ledger's rewards names no action, or one that its receipt shows.
10. A position's weight is right to one part in a billion, and is never sampled.
11. With one slot in every request, both evaluations agree, apart from rounding.
12. No reward is lost by coming early. It waits until its receipt is added, and then counts, unless
    the caller withdraws it first, or rule 9 would have refused it anyway.
13. A reward that's waiting changes no evaluation's answer.
14. A source that gives the same word every time gets no receipt. Random bits are refused at most
    once in 2⁶⁰ draws, and the check for a repeat favors no list.
15. The same request and the same stream of bits give the same list in every release.
16. Where `reweighted` has an error, `normalized` is within one such error of it. That goes for
    whole lists, each position and the totals.

## Other rules
- The floor comes first: every eligible action gets it, and the scores share out the rest.
- Scores are whole numbers, under one of two rules: the best wins, or chances are proportional.
- A receipt may earn several rewards, which add up. A repeat is known by the reward's own id.
- A receipt with no reward counts as 0, and is never left out.
- If every proportional score that's left is 0, those actions share evenly.
- A list is never cut short, and a floor is never lowered to fit. The policy is refused instead.
- If `evaluate` is given a policy that `draw` would refuse, it fails and names the first such
  receipt, even if other receipts are unsupported.
- A draw gives up with `BitsNotRandom` after 128 unusable tries in a row, so that a stuck source
  can't hang it. That moves a list's chance by under one part in 2¹²⁸ for each slot.
- A draw asks for bits and checks them even if its policy leaves nothing to chance.
- A request's JSON keeps its defaults, so `is_excluded` may be left out. A misspelled field is only
  refused by `json.decode_strict`, which has to work on requests, policies and receipts.
- A reward's id is unique in the whole ledger, wait list included, so one reward can't be credited
  to two receipts.
- A reward may be negative. It's refused if it isn't finite. If its receipt hasn't been added yet,
  `add_reward` refuses it, even if it's already waiting, and `add_reward_or_wait` lets it wait.
- A value that isn't finite is reported ahead of a conflict, and a conflict ahead of an unknown
  receipt.
- A waiting reward never expires, and a repeat doesn't move it in the wait list.
- A waiting reward whose action its receipt turns out not to show stops waiting, doesn't count, is
  listed in `refused`, and frees its id.
- Only a waiting reward can be withdrawn. The ledger then keeps no trace of it, so if a queue
  delivers it again, it's new. An earlier reward with that id stays in `refused`.
- Two ledgers are equal if they have the same receipts and rewards, in any order, and the same lists
  of waiting and refused rewards. Whether a reward once waited makes no difference.
- A reward that reuses an id with another action is a conflict, even if its receipt doesn't show
  that action. Naming none differs from naming any, even with one slot.
- Thin evidence still gets an estimate, and no answer of its own. Its standard error may be raised or
  withheld, but its value is left alone.
- An estimate has no standard error if its `effective_size` is under 2.
- No mean has a standard error if every receipt earned the same total, to within 10⁻¹² times the
  largest reward that counts. That's a single reward, and not a receipt's total, and its receipt
  needn't have any weight. The totals by position go by all the rewards that count.
- If `mean_weight` is short of 1 by more than three of its own standard errors, the rest of the
  shortfall, u, is taken to be lists that the log missed. `effective_size` is then at most 1 / u²,
  and if that lowers it, the estimate has no standard error.
- A weight too small for an F64 counts as 0, so if they all are, the answer is `:no_evidence`.
- If a weight, a sum or a figure is too large for an F64, there's no estimate, and `evaluate` fails.
- By position, those rules apply to each position's own weights and rewards. So a position has no
  errors if every receipt earned the same there, but that alone doesn't withhold the totals' errors.
  They're withheld if its weights are too little for an error, whether or not its rewards vary.
- A position's error that rule 16 raised enters the `reweighted` total's as raised, by rule 7. So
  that total's error can grow even where the two totals agree.
- When lists differ in length, a receipt's effect on a total includes its effect on the shares.
- By position, an unnamed reward on a receipt with several slots fails even if its value is 0. The
  first is the first that was added, and it's reported before any policy is asked for. A reward
  that waited was added when its receipt was.
- After that, the first receipt that's too costly or whose policy is refused is reported. If one
  receipt is both, its policy is refused.
