# odds
A site that sometimes shows a random option can later find out how an idea that it never launched
would have done, provided it kept the odds. This Stet package keeps them.

You give it a *policy*: some scored actions, and a *floor*, which is the least chance that each one
gets. It draws an action or a short ranked list, and gives you a *receipt* with the exact chance of
that draw. Later you give it the receipts, the *rewards* that they earned and another policy, and it
estimates what that policy would have earned. The policy that made the draws is called the *logger*.
The package uses no ports, so you bring the random bits and keep the logs.

## A first example
Add the package to a Stet project with `stet add PATH/TO/THIS/FOLDER you/odds`. Then put this in
src/main.stet, and run `stet run`.

```stet
import json
import you/odds { Action, Floor, Ledger, Policy, Receipt, Request, Reward }

fn main() {
  // Show the best banner, but give every eligible one at least 1 chance in 10.
  actions = [
    Action { id: "red", score: 80 },
    Action { id: "blue", score: 55 },
    Action { id: "green", score: 99, is_excluded: true },
  ]

  policy = Policy { actions, floor: Floor(1, 10) }
  var log = List<Text>(), clicks = List<Reward>()
  for visit in 0..10_000 {
    id = "visit-{visit}"
    request = Request { id, policy: copy policy }
    receipt = odds.draw(request, () => Random.bytes(8).load_le64(0))
    log.push(json.encode(receipt))  // It ends with "shown":["red"],"chance":"9/10", or blue's 1/10.

    // These visitors click on 30% of blue banners, and 10% of red ones.
    if Random.below(100) < (if receipt.shown[0] == "blue" { 30 } else { 10 }) {
      clicks.push(Reward { id: "click-{visit}", receipt_id: id, value: 1.0 })
    }
  }

  // Later: how would it have gone if we'd always shown blue?
  var ledger = Ledger()
  for line in log { ledger.add_receipt(json.decode_strict<Receipt>(line)) }
  for click in clicks { ledger.add_reward(click) }
  always_blue = Policy { actions: [Action { id: "blue", score: 1 }], floor: Floor(0, 1) }
  match odds.evaluate(ledger, _request => always_blue) {
    :estimated(estimate) => {
      rate = estimate.normalized.value.to_fixed(3)
      error = estimate.normalized.standard_error.map(error => error.to_fixed(3)) else "unknown"
      worth = estimate.evidence.effective_size.to_fixed(0)
      Console.print("{rate} ± {error} clicks a visit, on evidence worth {worth} visits")
    }
    :unsupported(gaps) => Console.print("the logger could never show {gaps[0].list}")
    :no_evidence => Console.print("no receipt matches yet")
  }
}
```

It prints a line like `0.292 ± 0.014 clicks a visit, on evidence worth 1050 visits`. The true rate is
0.30. The visits are random, so each run differs, and about 19 in 20 give from 0.27 to 0.33.

The demo goes further, with ranked lists, a policy that depends on the visitor, and an idea that
can't be evaluated. Run it with `stet run demo/main.stet` in this folder.

## Drawing
`draw(request, next_bits)` returns a `Receipt`, which has the `request`, the ids that are to be
`shown`, and the exact `chance` of that list. A request has an `id`, a `policy`, the number of
`slots` to fill (1 by default), and any `context` that a later policy may want to read.

An action is *eligible* unless it's excluded. Each of the n eligible actions gets the floor, and the
policy's `rule` shares out the other 1 − n × floor. A list is filled in that way one position at a
time, from the actions that are left. `policy.chance_of(list)` gives a list's chance without drawing.

| Rule | Who gets the rest | Scores 3, 1 and 0, with `Floor(1, 10)` |
|-|-|-|
| `:best`, the default | The highest score gets it, and a tie splits it. | 8/10, 1/10, 1/10 |
| `:proportional` | Each score gets its part of their sum. | 25/40, 11/40, 4/40 |

Scores are Ints, so scale a model's floats first, for instance to parts per million. A policy is
refused with a `PolicyError` if it lists an id twice, has too few eligible actions for the slots, has
floors that add up to more than 1, or has proportional scores that are negative or whose sum doesn't
fit in an Int. A `Floor` outside 0 to 1, or fewer than 1 slot, panics where your code makes it.

**Every draw needs a new id, even for a reload or a retry.** If two draws have the same request and
show the same list, they silently become one receipt with the rewards of both. So if you draw twice
for each id, a click rate of 0.10 can come out near 0.19, with a small error. If they differ, the
second is refused as a conflict, and its rewards go to the first, unless they name an action that
the first doesn't show.

**Show what was drawn.** If you filter the list afterward, or draw again until you like it, the
receipt's chance is no longer true. Exclude actions before the draw.

### Random bits
**`next_bits` has to give 64 fresh random bits each time.** A draw usually asks for two words a
slot, and then two more. If those last two are the same, as they are from `() => hash`, it fails
with `BitsNotRandom`. Random bits are refused less than once in 2⁶³ draws. **Other bad bits can
pass,** such as a counter's, or those of a generator that starts from the same seed for everyone.
Their receipts look sound, but the chances on them are untrue, and nothing can check that.

To keep a visitor's choice stable, seed a generator with that visitor's hash. One visitor's draws
then aren't independent, so if visitors come back often, the standard errors can be too small.

```stet
import random
import sha256
import you/odds { Action, Floor, Policy, Receipt, Request }

// The same visitor and policy always give the same list.
fn draw_for(visitor: Str, request: Request) -> Receipt {
  // With the experiment's name in the hash, a visitor's choices in two experiments are unrelated.
  hash = sha256.sha256("banner/{visitor}").load_le64(0)
  var rng = random.new(hash)
  odds.draw(request, () => rng.next())
}

fn main() {
  actions = [Action { id: "red", score: 1 }, Action { id: "blue", score: 0 }]
  policy = Policy { actions, floor: Floor(1, 30) }
  for id in ["visit-1", "visit-2"] {
    Console.print("{draw_for("ada", Request { id, policy }).shown}")  // The same both times.
  }
}
```

### Saving
Receipts and rewards can be saved with `json` or `bytes`. A receipt isn't read back unless its
chance agrees with its policy and its list. That isn't a checksum or a signature: it misses damage
to the id or the context, and a list that's changed to another with the same chance.

**Read requests, policies, receipts and rewards with `json.decode_strict`,** which refuses a
misspelled field and names it. Plain `json.decode` skips the field, and a missing one takes its
default. So `"excluded": true`, where `is_excluded` was meant, would let that action be shown.

Rewards that were saved before they could name an action read back, and name none. Releases from
before then can't read a reward's bytes as they're written now, so upgrade readers before writers.

## Collecting rewards
Put receipts in a `Ledger`, which is kept in memory, and then their rewards. Adding the same one
again changes nothing, and a different one with the same id is refused as a conflict. A reward may
name the `action` that earned it, and is refused if its receipt doesn't show that action.

A receipt's rewards add up, and **one with no reward counts as 0.** So add every receipt of a period,
once its rewards have had time to arrive.

### Rewards that come early
`add_reward` refuses a reward whose receipt isn't in the ledger. If the two come through separate
queues, use `add_reward_or_wait`. It does the same if the receipt is there, and otherwise the reward
waits for it.

```stet
import you/odds { Action, Floor, Ledger, Policy, Request, Reward }

fn main() {
  policy = Policy { actions: [Action { id: "red", score: 1 }], floor: Floor(0, 1) }
  receipt = odds.draw(Request { id: "visit-1", policy }, () => Random.bytes(8).load_le64(0))

  // Both clicks get here first, and the second has a mistyped id.
  var ledger = Ledger()
  ledger.add_reward_or_wait(Reward { id: "click-1", receipt_id: "visit-1", value: 1.0 })
  ledger.add_reward_or_wait(Reward { id: "click-2", receipt_id: "vist-1", value: 1.0 })
  ledger.add_receipt(receipt)
  Console.print("{ledger.rewards.keys().join(", ")} counts")  // click-1 counts

  // At the end of the period, look at what didn't count.
  for click in ledger.waiting() { Console.print("{click.id} still waits for {click.receipt_id}") }
  for click in ledger.refused { Console.print("{click.id} names an action that wasn't shown") }

  // To correct a waiting reward, withdraw it, and add it again.
  if ledger.withdraw("click-2") is some(click) {
    ledger.add_reward_or_wait(Reward { ..click, receipt_id: "visit-1" })
  }

  Console.print("{ledger.rewards.keys().join(", ")} count")  // click-1, click-2 count
}
```

A waiting reward isn't in `ledger.rewards` and changes no evaluation, but its id is taken, for both
ways of adding. It never expires. `waiting()` lists these rewards in the order in which they first
came. When a receipt is added, its waiting rewards are added at that moment, in that order.

`withdraw(id)` removes a waiting reward and returns it. The others keep their order, its id is free,
and if it's added again, it's new. If nothing waits under that id, it returns none and changes
nothing, so a reward that counts can't be withdrawn.

**Rewards that still wait at the end of a period may mean that receipts were lost or ids mistyped.**
They're in no estimate, so look into them before you rely on one.

**Check `ledger.refused` too.** If a receipt turns out not to show a waiting reward's action, the
reward goes to that list and doesn't count, and its id is free for a correction. The receipt is still
accepted, and its other rewards count.

## Evaluating
There are two ways to evaluate a policy. With either, don't train it on the same rewards.

| Use | When |
|-|-|
| `evaluate` | Actions affect each other, a reward belongs to the whole list, or enough whole lists match. It assumes nothing about how a list earns its reward. |
| `evaluate_by_position` | Whole lists seldom match, and what an action earns depends only on the request, the action and its position. |
| Either | Every request has one slot. They then agree, apart from rounding. |

### By whole lists
`evaluate(ledger, request => policy)` asks what your policy would have done with each request. It
ignores the action that a reward names. A list only matches as a whole and in order, so each extra
slot needs far more receipts. It fails if your policy is refused or a figure overflows, and otherwise
gives one of three answers.
- `:unsupported(gaps)` means that the policy has some chance, however small, of a list that a
  receipt's logger had no chance of. Each gap names such a receipt and how the list starts. Exclude
  those actions from the policy, or log with a floor.
- `:no_evidence` means that it's supported, but no receipt has a list that it would show.
- `:estimated(estimate)` has the fields below. A receipt's *weight* is your policy's chance of its
  list, divided by the chance on the receipt.

The first three fields are rewards per draw, each with a `value` and a `standard_error`.

| Field | What it is |
|-|-|
| `reweighted` | The mean of weight × reward (IPS). It's right on average, if `:no_evidence` is counted as 0. |
| `normalized` | The same sum over the sum of the weights (SNIPS). It's usually steadier, but a little biased. |
| `logged` | What the logger itself earned. |
| `evidence.effective_size` | About how many draws by your policy the receipts are worth. It's low if a few have most of the weight, or if they miss much of what your policy would show. |
| `evidence.receipts`, `.matching`, `.rewarded` | How many receipts there are, how many of them have any weight, and how many of those earned something. |
| `evidence.mean_weight` | It should be near 1. If not, there are too few receipts, or some are missing. |
| `evidence.largest_share` | The heaviest receipt's part of all the weight. |

### By position
`evaluate_by_position` takes the same inputs, and matches each position of a list by itself. In this
example, whole lists match about once in 100 logs, and each position about 100 times in every log.

```stet
import random
import you/odds { Action, Floor, Ledger, Policy, Request, Reward }

fn main() {
  // Show three items out of twenty. The launched ranker prefers low numbers.
  actions = List.filled_by(20, n => Action { id: "item-{n}", score: -n })
  launched = Policy { actions, floor: Floor(1, 100) }

  // The seed makes this example repeat. A real site needs fresh bits, as in the first example.
  var rng = random.new(1), ledger = Ledger()
  for visit in 0..10_000 {
    id = "visit-{visit}"
    request = Request { id, policy: copy launched, slots: 3 }
    receipt = odds.draw(request, () => rng.next())
    ledger.add_receipt(copy receipt)

    // These visitors click on 30% of item-19s, and 5% of the others. A click names its action.
    for action in receipt.shown {
      if rng.chance(if action == "item-19" { 0.30 } else { 0.05 }) {
        ledger.add_reward(Reward { id: "{id}/{action}", receipt_id: id, value: 1.0, action })
      }
    }
  }

  // How would a ranker that prefers high numbers have done?
  reversed = actions.map(action => Action { ..action, score: -action.score })
  ranker = Policy { actions: reversed, floor: Floor(0, 1) }
  match odds.evaluate_by_position(ledger, _request => ranker) {
    :estimated(estimate) => {
      rate = estimate.normalized.value.to_fixed(2)
      error = estimate.normalized.standard_error.map(error => error.to_fixed(2)) else "unknown"
      Console.print("{rate} ± {error} clicks a visit")
      for at, position in estimate.positions {
        match position {
          :estimated(own) => Console.print("position {at + 1}: {own.evidence.matching} receipts")
          :no_evidence => Console.print("position {at + 1}: no evidence, so it added 0")
        }
      }
    }
    :unsupported(gaps) => Console.print("the logger could never show {gaps[0].list}")
    :no_evidence => Console.print("no position matches yet")
  }
}
```

It prints this:

```text
0.42 ± 0.06 clicks a visit
position 1: 106 receipts
position 2: 99 receipts
position 3: 107 receipts
```

The true rate is 0.40, but 100 receipts a position give only a rough estimate. With other seeds,
about 19 runs in 20 give from 0.30 to 0.51.

**It's biased if an action's reward depends on its neighbors,** as when similar items share clicks,
or a visitor stops at the first good one. It credits each action with what it earned beside the
logger's other choices, and not beside yours. More receipts don't cure that, and the errors don't
show it. Otherwise the `reweighted` total is right on average, if no evidence is counted as 0.

At each position, a receipt's weight is your policy's chance of putting the shown action there, over
the logger's. Each chance covers every way of filling the earlier positions. Weights are right to
one part in a billion, and are never sampled. The reward there is the sum of the receipt's rewards
that name that action. With one slot, those that name none count too.

It has the same three answers, and flags the same policies with the same gaps. The answer is
`:no_evidence` only if no position has any.

| Field | What it is |
|-|-|
| `positions` | One for each position of the longest list, in order. It's `:estimated`, with all of `evaluate`'s fields and rules, over just the receipts that have that position. Or it's `:no_evidence`, if none of those has any weight. |
| `reweighted`, `normalized` | Totals per draw: the sum of the positions' values, each times its *share*, the fraction of receipts that have that position. **A position with no evidence adds 0.** |
| `logged` | What the logger itself earned per draw, as in `evaluate`. |

It fails as `evaluate` does. It also fails with a `PositionError`, ahead of any answer, in two cases.
- `:unnamed_reward(id)` names the first reward that has no action, on a receipt with several slots.
- `:too_costly(id)` names the first receipt that has over 12 slots, or for which either policy is
  proportional and has more eligible actions than this table allows. That keeps it to 100,000 sets of
  actions smaller than the list, counting the empty set. `draw` and `evaluate` have no such limits,
  and `:best` has none on actions.

| Slots | 1 | 2 | 3 | 4 | 5 | 6 | 7 | 8 | 9 or 10 | 11 or 12 |
|-|-|-|-|-|-|-|-|-|-|-|
| Most eligible actions, if proportional | Any | 99,999 | 446 | 84 | 39 | 26 | 21 | 19 | 17 | 16 |

## Standard errors
A standard error says about how far chance alone may have put a value from the truth. **If it's
none, don't rely on the value.** Each starts as the textbook's error, which takes the draws to be
independent. Five rules may then withhold it or raise it, but they never change a value. The first
four apply to whole lists, and to each position by its own weights and rewards.

1. **No mean has an error if every receipt earned the same total,** since the log then shows nothing
   of how rewards vary. Floats round, so totals count as the same if they differ by at most 10⁻¹²
   times the largest single reward that counts, whatever its sign or its receipt's weight. Sales of
   19.99 and 4.99 and a refund of 24.98 are then the same as nothing.
2. **`reweighted` and `normalized` have no error if the evidence is too thin.** That's so if
   `effective_size` is under 2, or if the log missed too much of what your policy would show. The
   part that it missed, u, is what `mean_weight` is short of 1 by, beyond three of its own standard
   errors. `effective_size` is at most 1 / u², and if that lowers it, the log missed too much.
3. **Their errors are at least what the logger's would be on so few draws,** because a few receipts
   can agree by luck. That's `logged`'s error × √(`receipts` / `effective_size`).
4. **`reweighted`'s error is at least its distance from `normalized`,** because weights that don't
   average 1 can put it far off even if the rewards hardly vary.
5. **A total by position is no surer than the logger or its own positions.** Its error takes a
   receipt as one draw, and adds up its effects on all the positions and their shares, since one
   visitor's clicks go together. It's at least `logged`'s error, and at least the root of the summed
   squares of share × error over the positions that have one. Those errors count as raised, so the
   `reweighted` total's can grow even where the two totals agree. Rule 4 applies to the totals too,
   and so does rule 1, by all the rewards. They have no error if any position has no evidence or too
   little for rule 2, but a position whose rewards never vary doesn't withhold it.

**An error can still mislead.** Rule 3 goes by how much the logger's rewards vary, so it can be too
small for a policy whose rewards vary more, and too large for one whose rewards vary less. Both
estimates can be wrong together, as when the log missed a rare action that earns far more than the
others. Take most care if `effective_size` is under about 10, or few of the heavier receipts were
rewarded.

These simulated logs showed b 1 time in 100, and were evaluated for a policy that favors b. They're
only examples, and other logs can do worse.

| Visits in a log | Rewards of a and b | Logs in 100 that miss by over five errors |
|-|-|-|
| 30 to 1,000 | 0.2 and 0.5, each with noise of up to ± 0.5 | At most 1 |
| 1,000 | Clicks at 3% and 5%, 1% and 2%, or 5% and 1% | At most 1 |
| 1,000 | Clicks at 3% and 30% | About 2 |
| 1,000 | Clicks at 1% and 20% | About 12 |
| 1,000 | Clicks at 0.2% and 10% | About 25 |

## Time and memory
These are rough figures from one machine. bench/main.stet measures other sizes under `:proportional`.

| Job | Rule | Actions | Slots | Time | Memory |
|-|-|-|-|-|-|
| Draw a million receipts | `:proportional` | 10 | 3 | 3 s | 1 GB |
| Evaluate them by whole lists | `:proportional` | 10 | 3 | 5 s | 1 GB |
| Evaluate them by position | `:proportional` | 10 | 3 | 12 s | 1.3 GB |
| Evaluate 10,000 by position | `:proportional` | 20 | 4 | 3 s | |
| Evaluate 10,000 by position | `:best` | 100 | 10 | 1 s | |
| Add 200,000 early rewards, and then their receipts | `:best` | 1 | 1 | 0.3 s | 200 MB |
| Withdraw those rewards instead | None | | | 0.1 s | |

A ledger's memory grows with the number of actions, and time grows with actions × slots. By position,
a proportional policy's time grows with its sets × slots, and near the limit, one receipt takes up to
about 70 ms. Nothing is cached, so that's over 10 minutes for 10,000.

A long wait list doesn't slow adding or withdrawing. But `waiting()` copies and sorts the whole list,
so don't call it after every addition.

## What's proved
### Draws
- Every receipt, drawn or read back, holds exactly its list's chance, which isn't 0. `chance_of` is
  exact too. The list fills its slots with eligible actions, and has none twice.
- Each position is filled by a lottery that's fair if its bits are random. Its chances add up to 1,
  and no eligible action that's left is below the floor.
- A list is never thrown away for what it shows. `BitsNotRandom` comes only after 128 unusable tries
  in a row, or if the two words checked at the end are equal. A constant source never gets a receipt.
- `draw` refuses a policy for the reasons under "Drawing", and for no others.

### Saved records and the ledger
- A saved receipt is accepted exactly when its policy could draw its list, and its chance is the text
  that `chance_of` gives. A reward with a finite value reads back unchanged, from JSON or bytes.
- A reward is credited once, to its own receipt, and never to an action that wasn't shown. A repeat
  or a call that fails changes nothing, and nothing in `receipts` or `rewards` is dropped or replaced.
- A finite reward with a free id may wait, and is then never lost unless you withdraw it. The
  ledger's lists change just as "Rewards that come early" says, in just that order.

### Evaluations
These hold if your function gives the same policy whenever it's given the same request.
- A policy is flagged as unsupported exactly when it might show a list that some receipt's logger
  never could. Each such receipt gets one real gap, in order. Otherwise, an answer or a position is
  `:no_evidence` exactly when all its weights are 0.
- Each receipt's reward is the sum of its own, and `logged.value` is the mean of those.
- By whole lists, a weight is the exact ratio of the two chances, rounded once. `reweighted.value` is
  the mean of weight × reward, with nothing capped or left out, and the three counts are right.
- By position, each reward counts just where its receipt showed its action. Each position's figures
  come from just the receipts that have it, by the same formulas as in `evaluate`.
- `logged` has an error unless rule 1 withholds them all. No error is under what rules 3 and 4 ask,
  going by the figures that are reported. A total's error is never under `logged`'s, and there's none
  if a position has no evidence.
- Unless your function fails, `evaluate` fails just for a refused policy, or a mean or an error that
  overflows. `evaluate_by_position` never answers if a policy is refused, or if either case of
  `PositionError` applies. A receipt or a reward that a failure names really has that fault.

### What the proofs assume
In this package's own code, no index is out of range and no integer overflows, whatever the scores
and the floor, so long as fewer than 2⁶³ rewards have ever waited. The proofs are about calls that
return, so they don't show that a call never panics. They take the claims of Stet's libraries as
given, and don't show that `big` rounds the weights correctly, or `math.exact_sum` the sums. That
reducing a fraction leaves no remainder, and that a weight isn't negative, are checked on every call.

## What's only tested
**The weights by position are only tested.** So by position, it isn't proved that any `reweighted` or
`normalized` figure is right, or that a log with matching receipts gets an estimate. For up to 6
actions, tests compare each chance with the sum over every list, to one part in 10¹². They also try
12 slots, and extreme scores and floors.

These are only tested too.
- Each try and the last check use fresh words of yours, and lists come up at the right rates. A
  stream of bits keeps its list in every release, and choices from a hash are stable and still explore.
- `reweighted` is right on average, which is tested over every possible draw of small policies.
- `normalized`, the totals, the sizes of the errors, rule 2, the rest of rule 5, `effective_size`,
  `mean_weight` and `largest_share` are right. They're compared with a plain model.
- Errors are about the right size. With plenty of simulated receipts, the truth is within two errors
  about 95 times in 100. By position, the test asks for 85, and two rankers got 98 and 94. Other tests
  try small logs, tiny floors and rewards far from 0, and give the table under "Standard errors".
- Both evaluations give the same gaps, agree on one slot, ignore waiting rewards, and ask your
  function about each request once, in order.
- A call reports the right failure, and the first one. Ordinary rewards and weights don't overflow,
  and the right figures count as an overflow by position.
- Receipts survive the whole trip through JSON or bytes, older rewards read back, strict reads refuse
  misspelled fields, and fractions are in lowest terms.
- A list of 1,500 is handled without a long wait. Of the jobs under "Time and memory", those on
  10,000 receipts take under a minute, and those on 200,000 rewards under 10 seconds.

## Working on the package
Run `stet prove --thorough` for the proofs, and `stet test --thorough --scripts` for the tests.
AGENTS.md says where things are, and NOTES.md has the smaller rules.
