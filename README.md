# odds
Draws actions or short ranked lists with exploration floors, records their exact chances, and uses
those records to estimate how a different policy would have done. It uses no ports: you bring the
random bits and keep the logs.

Add it to a Stet project with `stet add PATH/TO/THIS/FOLDER you/odds`, and then:

```stet
import json
import you/odds { Action, Floor, Ledger, Policy, Receipt, Request, Reward }

fn main() {
  // Show the best banner, but give every eligible one at least 1 chance in 10.
  actions = [
    Action { id: "red", score: 80 },
    Action { id: "blue", score: 55 },
    Action { id: "green", score: 99, is_excluded: true },
  ]

  policy = Policy { actions, floor: Floor(1, 10) }
  var log = List<Text>(), clicks = List<Reward>()
  for visit in 0..10_000 {
    id = "visit-{visit}"
    request = Request { id, policy: copy policy }
    receipt = odds.draw(request, () => Random.bytes(8).load_le64(0))
    log.push(json.encode(receipt))  // It ends with "shown":["red"],"chance":"9/10", or blue's 1/10.

    // These visitors click on 30% of blue banners, and 10% of red ones.
    if Random.below(100) < (if receipt.shown[0] == "blue" { 30 } else { 10 }) {
      clicks.push(Reward { id: "click-{visit}", receipt_id: id, value: 1.0 })
    }
  }

  // Later: how would it have gone if we'd always shown blue?
  var ledger = Ledger()
  for line in log { ledger.add_receipt(json.decode_strict<Receipt>(line)) }
  for click in clicks { ledger.add_reward(click) }
  always_blue = Policy { actions: [Action { id: "blue", score: 1 }], floor: Floor(0, 1) }
  match odds.evaluate(ledger, _request => always_blue) {
    :estimated(estimate) => {
      rate = estimate.normalized.value.to_fixed(2)
      worth = estimate.evidence.effective_size.to_fixed(0)
      Console.print("{rate} clicks a visit, on evidence worth {worth} visits")  // About 0.30 and 1000.
    }
    :unsupported(gaps) => Console.print("the logger could never show {gaps[0].list}")
    :no_evidence => Console.print("no receipt matches yet")
  }
}
```

demo/main.stet goes further, with both ways to evaluate ranked lists, a policy that depends on the
visitor, and an idea that's flagged. Build it with `stet build demo/main.stet -o tmp/demo`, and run
`tmp/demo`.

## Drawing
`draw(request, next_bits)` returns a `Receipt`, which has the `request`, the ids that are to be
`shown`, and the exact `chance` of that list. A request has an `id` of its own, a `policy`, the
number of `slots` to fill (1 by default), and any `context` that a later policy may want to read.

Each of the n eligible actions gets the floor, and the policy's `rule` shares out the other 1 − n ×
floor. A list is filled one position at a time, in that way, from the actions that are left.

| Rule | Who gets the rest | Scores 3, 1 and 0, with `Floor(1, 10)` |
|-|-|-|
| `:best`, the default | The highest score, and a tie splits it | 8/10, 1/10, 1/10 |
| `:proportional` | Each score its part of their sum | 25/40, 11/40, 4/40 |

Scores are Ints, so scale a model's floats first, as to parts per million. `policy.chance_of(list)`
gives any list's chance without drawing. A policy fails with a `PolicyError` if its floors add up to
more than 1, it has too few eligible actions for the slots, it lists an id twice, or it has
proportional scores that are negative or whose sum doesn't fit in an Int.

**Every draw needs a new id, even for a reload or a retry.** If two draws have the same request and
show the same list, a ledger can't tell the second receipt from a repeat. They silently become one
receipt with both draws' rewards, so if you draw twice for each id, a click rate of 0.10 can come
out near 0.19, with a small error. If they differ, the second is refused as a conflict, and its
rewards go to the first, unless they name an action that the first doesn't show.

**`next_bits` has to give 64 fresh random bits each time.** A draw usually asks for two words a
slot, and then two more. If those last two are the same, as they are from `() => hash`, it fails
with `BitsNotRandom`. Random bits are refused less than once in 2⁶³ draws. **Other bad bits can
pass,** such as a counter's, or those of a generator that starts from the same seed for everyone.
Their receipts look sound, but the chances on them are untrue.

To keep a visitor's choice stable, seed a generator with that visitor's hash:

```stet
import random
import sha256
import you/odds { Action, Floor, Policy, Receipt, Request }

// The same visitor and policy always give the same list.
fn draw_for(visitor: Str, request: Request) -> Receipt {
  // With the experiment's name in the hash, a visitor's choices in two experiments are unrelated.
  hash = sha256.sha256("banner/{visitor}").load_le64(0)
  var rng = random.new(hash)
  odds.draw(request, () => rng.next())
}

fn main() {
  actions = [Action { id: "red", score: 1 }, Action { id: "blue", score: 0 }]
  policy = Policy { actions, floor: Floor(1, 30) }
  for id in ["visit-1", "visit-2"] {
    Console.print("{draw_for("ada", Request { id, policy }).shown}")  // The same both times.
  }
}
```

One visitor's draws then aren't independent, so if visitors come back often, the standard errors can
be too small.

**Show what was drawn.** If you filter the list afterward, or draw again until you like it, the
receipt's chance is no longer true. Exclude actions before the draw.

**Read requests, policies and receipts with `json.decode_strict`.** A field that's left out takes its
default, and plain `json.decode` skips one that it doesn't know. So with `"excluded": true`, where
`is_excluded` was meant, it would let an action be shown that you meant to withhold.
`json.decode_strict<Request>(text)` refuses that, and its error names the field.

Receipts and rewards can be saved with `json` or `bytes`. A receipt isn't read back unless its
chance agrees with its policy and its list. That isn't a checksum or a signature: it misses damage
to the id or the context, and a list that's changed to another with the same chance.

## Evaluating
Put receipts in a `Ledger`, and then their rewards, or let early rewards wait (see below).
Adding the same one again changes nothing, and a different one with the same id fails. A receipt's
rewards add up, and **one with no reward counts as 0**, so add every receipt of a period, once its
rewards have had time to arrive.

A reward may name the `action` that earned it, and is refused if its receipt doesn't show that
action. Rewards that were saved before they could name one read back, and name none. Releases from
before then can't read a reward's bytes as they're written now, so upgrade readers before writers.

`evaluate(ledger, request => policy)` asks what your policy would have done with each request. Don't
train that policy on the same rewards. The answer is one of these:
- `:unsupported(gaps)`: the policy has some chance, however small, of a list that a receipt's logger
  had no chance of. Each gap names such a receipt and how the list starts. Exclude those actions
  from the policy, or log with a floor.
- `:no_evidence`: it's supported, but no receipt has a list that it would show.
- `:estimated(estimate)`, with the fields below. A receipt's *weight* is your policy's chance of its
  list, divided by the chance on the receipt.

| Field | What it is |
|-|-|
| `reweighted` | The mean of weight × reward (IPS). It's right on average, if `:no_evidence` is counted as 0. |
| `normalized` | The same sum over the sum of the weights (SNIPS). It's usually steadier, but a little biased. |
| `logged` | What the logger itself earned. |
| `evidence.effective_size` | About how many draws by your policy the receipts are worth. It's low if a few have most of the weight, or if they miss much of what your policy would show. |
| `evidence.receipts`, `.matching`, `.rewarded` | How many receipts there are, how many of them have any weight, and how many of those earned something. |
| `evidence.mean_weight` | It should be near 1. If not, there are too few receipts, or some are missing. |
| `evidence.largest_share` | The heaviest receipt's part of all the weight. |

The first three are rewards per draw, each with a `value` and a `standard_error`. **If the error is
none, don't rely on the value.** The receipts are then worth fewer than two draws, or miss too much
of what your policy would show, or all earned the same total. In that last case the log shows nothing
of how rewards vary, so none of the three has an error.

Floats round, so totals are taken to be the same if the highest and the lowest differ by at most
10⁻¹² times the largest reward that counts, ignoring its sign. Sales of 19.99 and 4.99 and a refund
of 24.98 are then the same as nothing. A position goes by the rewards that count there. That only
withholds errors, and changes no value or count.

A few receipts can agree by luck. So an error on `reweighted` or `normalized` is at least what the
logger itself would have on so few draws: `logged`'s error × √(`receipts` / `effective_size`). One
that's already larger stays as it is. **That goes by how much the logger's rewards vary.** It can
still be too small for a policy whose rewards vary more, and too large for one whose rewards vary
less. Take most care if `effective_size` is under about 10, or few of the heavier receipts were
rewarded.

An error on `reweighted` is also at least the distance between its value and `normalized`'s, since
weights that don't average 1 can put it far off even if the rewards hardly vary. **Both can still be
wrong together,** as when the log missed a rare action that earns far more than the others.

The errors take draws to be independent. `evaluate` ignores the action that a reward names. A list
only matches as a whole and in order, so each extra slot needs far more receipts.

A ledger is kept in memory. With 10 actions and 3 slots, a million receipts took 1 GB, about 3
seconds to draw and 5 to evaluate. Memory grows with the number of actions, and time with actions ×
slots. bench/main.stet measures other sizes.

## Rewards that come early
`add_reward` refuses a reward whose receipt isn't in the ledger. If the two come through separate
queues, use `add_reward_or_wait`. It does the same if the receipt is there, and otherwise the reward
waits for it:

```stet
import you/odds { Action, Floor, Ledger, Policy, Request, Reward }

fn main() {
  policy = Policy { actions: [Action { id: "red", score: 1 }], floor: Floor(0, 1) }
  receipt = odds.draw(Request { id: "visit-1", policy }, () => Random.bytes(8).load_le64(0))

  // Both clicks get here first, and the second has a mistyped id.
  var ledger = Ledger()
  ledger.add_reward_or_wait(Reward { id: "click-1", receipt_id: "visit-1", value: 1.0 })
  ledger.add_reward_or_wait(Reward { id: "click-2", receipt_id: "vist-1", value: 1.0 })
  ledger.add_receipt(receipt)
  Console.print("{ledger.rewards.keys().join(", ")} counts")  // click-1 counts

  // At the end of the period, look at what didn't count.
  for click in ledger.waiting() { Console.print("{click.id} still waits for {click.receipt_id}") }
  for click in ledger.refused { Console.print("{click.id} names an action that wasn't shown") }

  // To correct a waiting reward, withdraw it, and add it again.
  if ledger.withdraw("click-2") is some(click) {
    ledger.add_reward_or_wait(Reward { ..click, receipt_id: "visit-1" })
  }

  Console.print("{ledger.rewards.keys().join(", ")} count")  // click-1, click-2 count
}
```

A waiting reward isn't in `ledger.rewards`, and changes neither evaluation, but its id is taken. A
repeat changes nothing, and a different reward with that id is a conflict, by either way of adding.
A value that isn't finite is refused at once. `waiting()` lists them in the order in which they
first came, and they never expire. When a receipt is added, its waiting rewards are added at that
moment, in that order.

`withdraw(id)` takes a waiting reward out of the ledger, and returns it. Its id is then free, the
others keep their order, and if it's added again, it's new. If nothing waits under that id, it
returns none and changes nothing, so a reward that counts can't be withdrawn.

**Rewards that still wait at the end of a period may mean that receipts were lost or ids mistyped.**
They're in no estimate, so look into them before you rely on one.

**Check `ledger.refused` too.** A waiting reward's action can't be checked until its receipt comes.
If the receipt doesn't show it, the reward goes to that list and doesn't count, as it wouldn't have
if it had come later. Its id is then free for a corrected reward. The receipt is still accepted, and
its other rewards count.

A long wait list doesn't slow adding or withdrawing. 200,000 rewards and then their receipts took
about 0.3 seconds and 200 MB, and withdrawing them instead took about 0.1. `waiting()` copies and
sorts the whole list, so don't call it after every addition.

## Evaluating by position
`evaluate_by_position` takes the same inputs, and matches each position of a list by itself. Here,
whole lists match about once in 100 logs, and each position about 100 times in every log:

```stet
import you/odds { Action, Floor, Ledger, Policy, Request, Reward }

fn main() {
  // Show three items out of twenty. The launched ranker prefers low numbers.
  actions = List.filled_by(20, n => Action { id: "item-{n}", score: -n })
  launched = Policy { actions, floor: Floor(1, 100) }
  var ledger = Ledger()
  for visit in 0..10_000 {
    id = "visit-{visit}"
    request = Request { id, policy: copy launched, slots: 3 }
    receipt = odds.draw(request, () => Random.bytes(8).load_le64(0))
    ledger.add_receipt(copy receipt)

    // These visitors click on 30% of item-19s, and 5% of the others. A click names its action.
    for action in receipt.shown {
      if Random.below(100) < (if action == "item-19" { 30 } else { 5 }) {
        ledger.add_reward(Reward { id: "{id}/{action}", receipt_id: id, value: 1.0, action })
      }
    }
  }

  // How would a ranker that prefers high numbers have done?
  reversed = actions.map(action => Action { ..action, score: -action.score })
  ranker = Policy { actions: reversed, floor: Floor(0, 1) }
  match odds.evaluate_by_position(ledger, _request => ranker) {
    :estimated(estimate) => {
      Console.print("{estimate.normalized.value.to_fixed(2)} clicks a visit")  // About 0.40.
      for at, position in estimate.positions {
        match position {
          :estimated(own) => Console.print("position {at + 1}: {own.evidence.matching} receipts")
          :no_evidence => Console.print("position {at + 1}: no evidence, so it added 0")
        }
      }
    }
    :unsupported(gaps) => Console.print("the logger could never show {gaps[0].list}")
    :no_evidence => Console.print("no position matches yet")
  }
}
```

**It's biased if an action's reward depends on its neighbors,** as when similar items share clicks,
or a visitor stops at the first good one. It credits each action with what it earned beside the
logger's other choices, and not beside yours. More receipts don't cure that, and the errors don't
show it.

| Use | When |
|-|-|
| `evaluate_by_position` | Whole lists seldom match, and what an action earns depends only on the request, the action and its position. The `reweighted` total is then right on average, if no evidence is counted as 0. |
| `evaluate` | Actions affect each other, a reward belongs to the whole list, or enough whole lists match. It assumes nothing about how a list earns its reward. |
| Either | Every request has one slot. They agree, apart from rounding. |

It has the same three answers, and flags the same policies with the same gaps. The answer is
`:no_evidence` only if no position has any.

At each position, a receipt's weight is your policy's chance of putting the shown action there, over
the logger's. Each chance covers every way of filling the earlier positions. Weights are right to
one part in a billion, and are never sampled. The reward there is the sum of the receipt's rewards
that name that action. With one slot, those that name none count too.

| Field | What it is |
|-|-|
| `positions` | One for each position of the longest list, in order. It's `:estimated`, with all of `evaluate`'s fields and rules, over just the receipts that have that position. Or it's `:no_evidence`, if none of those has any weight. |
| `reweighted`, `normalized` | Totals per draw: the sum of the positions' values, each times its *share*, the fraction of receipts that have that position. **A position with no evidence adds 0.** |
| `logged` | What the logger itself earned per draw, as in `evaluate`. |

A total's error takes a receipt as one draw, and adds up its effects on all the positions, since one
visitor's clicks go together. It's at least `logged`'s error, and at least the root of the summed
squares of share × error over the positions that have one. On `reweighted`, it's also at least the
distance between the two totals. **If it's none, don't rely on the total.** Then some position has
no evidence or too little for an error, or every receipt earned the same.

It fails as `evaluate` does, for a refused policy or an overflow. It also fails, ahead of any answer,
with a `PositionError`:
- `:unnamed_reward(id)` names the first reward that has no action, on a receipt with several slots.
  If you read rewards from JSON, use `json.decode_strict`, which refuses a misspelled `action`.
- `:too_costly(id)` names the first receipt that has over 12 slots, or for which either policy is
  proportional with over 100,000 sets of eligible actions smaller than the list, counting the empty
  set. `draw` and `evaluate` have no such limits, and best-wins policies have none on actions.

| Slots | 1 | 2 | 3 | 4 | 5 | 6 | 7 | 8 | 9 or 10 | 11 or 12 |
|-|-|-|-|-|-|-|-|-|-|-|
| Most eligible actions, if proportional | Any | 99,999 | 446 | 84 | 39 | 26 | 21 | 19 | 17 | 16 |

10,000 best-wins receipts of 100 actions and 10 slots took about 1 second, and 10,000 proportional
ones of 20 actions and 4 slots about 3. A million of 10 actions and 3 slots took 12 seconds and 1.3
GB. A proportional policy's time grows with its sets × slots, and near the limit, one receipt takes
up to about 70 ms. Nothing is cached, so that's over 10 minutes for 10,000.

## What's proved
Drawing:
- Every receipt, whether drawn or read back, holds exactly the chance that the rule above gives its
  list, after floors and exclusions, and that chance isn't 0. `chance_of` is exact for every list.
- A receipt's list fills its slots, has only eligible actions, and has none twice.
- At each position, the chances add up to 1, and no eligible action that's left is below the floor.
- Each position is filled by a fair lottery of its own. Each action holds exactly its share of the
  tickets, and if your bits are random, no ticket is likelier than another. That each try uses fresh
  bits of yours is only tested.
- A source that gives the same word every time never gets a receipt. That the failure is then
  `BitsNotRandom`, unless the policy is refused, is only tested.
- A list is drawn once, and never thrown away for what it shows. `draw` fails with `BitsNotRandom`
  only after 128 unusable tries in a row, or at the one check that follows the last ticket. That
  check refuses two words just if they're equal. That they're fresh words of yours is only tested.
- `draw` refuses a policy only for the reasons above, and always for those. Which reason it gives is
  only tested.

Saving and the ledger:
- A saved receipt is accepted exactly when its policy could draw its list, and its chance is the
  text that `chance_of` gives. It keeps its request and its list. The whole trip through JSON or
  bytes is only tested.
- A reward with a finite value reads back unchanged, from JSON or from bytes.
- A new reward is credited once, to its own receipt and no other. A repeat or a call that fails
  changes nothing, and nothing in `receipts` or `rewards` is ever dropped or replaced.
- Each of `rewards` names no action, or one that its own receipt shows. A reward whose id is there or
  is waiting is accepted only if it's the same, action and all.
- `add_reward_or_wait` accepts an early reward if its value is finite and its id is free. A
  correction to a waiting reward has the same id, so it's refused until you withdraw that one.
- No early reward is lost once it's accepted, unless you withdraw it. It waits until its receipt is
  added, and no longer. That receipt's waiting rewards then join `rewards` in the order in which they
  came, except that any which name an action that it doesn't show join `refused`, and don't count.
- `withdraw` returns the reward that's waiting under an id, which is then in none of the ledger's
  lists, and that id is free. The others go on waiting in the same order, and nothing else changes.
  If none is waiting under that id, it returns none, and nothing changes at all.
- A receipt is never refused because of the rewards that wait for it.
- A reward that starts to wait leaves `receipts` and `rewards` as they were. That both evaluations'
  answers are then the same to the last digit is only tested.
- `waiting()` lists every reward that's waiting, once, in the order in which they came, and no other.

Evaluating, with a function that gives the same policy whenever it's given the same request:
- A policy is flagged as unsupported exactly when, for some receipt, it might show a list that the
  logger never could. There's one gap for each such receipt, in order, and each gap is real.
- A receipt's weight is your policy's exact chance of its list over the logger's, rounded once to a
  float. Its reward is the sum of all its own rewards, or 0 if it has none.
- `reweighted.value` is the sum of weight × reward over every receipt, divided by their number, and
  `logged.value` is the same without the weights. Nothing is capped or left out. The counts
  `receipts`, `matching` and `rewarded` are right.
- An error on `reweighted` or `normalized` is never under `logged`'s × √(`receipts` /
  `effective_size`). None of the three has an error if every receipt earned the same total, to
  within the limit above, and otherwise `logged` has one. That `logged`'s error and `effective_size`
  are right, and when else the two estimates have no error, are only tested.
- Where `reweighted` has an error, `normalized` is within one such error of it.
- The answer is `:no_evidence` exactly when the policy is supported and every weight is 0.
- Unless your function fails, `evaluate` fails just when `draw` would refuse one of its policies, or
  when working out a mean or a standard error overflows. For a refused policy, it names a receipt
  that was given one. That ordinary rewards and weights don't overflow is only tested.

Evaluating by position, with such a function too. **Here the weights are only tested.** So it isn't
proved that any `reweighted` or `normalized` figure is right, or that a log with matching receipts
gets an estimate, and not `:no_evidence` or an overflow. This much is proved:
- A policy is flagged by the same rule, with one real gap for each such receipt, in order. That a
  gap's list is the very one that `evaluate` gives is only tested.
- Each reward counts at exactly one position, where its own receipt showed its action. A receipt's
  reward at a position is the sum of those that count there, or 0 if there are none.
- `positions` is as long as the longest list. Each position's figures come from the weights and
  rewards of just the receipts that have it, by the same formulas as in `evaluate`.
- A position has no evidence exactly when its weights are all 0. A supported policy's answer is
  `:no_evidence` exactly when no position has any.
- `logged.value` is as above. An error on a total is never under `logged`'s, and there's none if
  every receipt earned the same total, to within the limit, or a position has no evidence. The
  totals' values, and the rest of the rules for their errors, are only tested.
- Where `reweighted` has an error, at a position or in total, `normalized` is within one such error.
- There's never an answer if a reward names no action on a receipt with several slots, a receipt is
  too costly or a policy is refused. The error names a reward or a receipt that has that fault. That
  it names the first one, and which figures count as an overflow, are only tested.

In this package's own code, no index is out of range and no integer overflows, whatever the scores
and the floor. The count of rewards that have ever waited is taken to stay under 2⁶³. The proofs are
about calls that return, so they don't show that a call never panics. They take the claims of Stet's
libraries as given, and don't show that those round correctly: `big` rounds the weights above, and
`math.exact_sum` the sums.

## What's only tested
- That the reweighted estimate is right on average. The proofs give its formula, and stop there. For
  small policies, its average over every possible draw is a plain model's true reward.
- `normalized`, the standard errors, `effective_size`, `mean_weight` and `largest_share`. They're
  compared with a plain model, on ledgers that mix loggers, slots, rewards and policies. In a
  simulation with plenty of receipts, the truth is within two standard errors about 95 times in 100.
- That a log which is too small doesn't look sure of itself. No one receipt moves `normalized` by
  over four standard errors, and a tiny floor on your policy adds no evidence.
- How often an estimate misses the truth by over five standard errors, in simulated logs that show b
  1 time in 100, when the policy favors b. These are examples, and other logs can do worse.

  | Visits in a log | Rewards of a and b | Logs in 100 that miss |
  |-|-|-|
  | 30 to 1,000 | 0.2 and 0.5, each with noise of up to ± 0.5 | At most 1 |
  | 1,000 | Clicks at 3% and 5%, 1% and 2%, or 5% and 1% | At most 1 |
  | 1,000 | Clicks at 3% and 30% | About 2 |
  | 1,000 | Clicks at 1% and 20% | About 12 |
  | 1,000 | Clicks at 0.2% and 10% | About 25 |

- That `reweighted` misses by over five errors in at most 1 of 100 logs of 100 visits, going from a
  floor of 1/100 to 1/10, when every action earns the same on average, whether that's 0, 4.5 or
  −1,000.
- The weights by position. For policies of up to 6 actions, each chance is compared with the sum over
  every list, to one part in 10¹². For 12 slots, the chances add up to 1 by position and by action,
  and there are examples at the extremes of scores and floors.
- That the `reweighted` total is right on average, over every possible draw of small policies, and
  that both evaluations agree on one slot. The totals and their errors are compared with the model.
- That on 100 simulated logs of 10,000 rows of three items out of twenty, with clicks at 1% to 8%,
  the `normalized` total is within two errors of the truth at least 85 times. Two rankers got 98
  and 94. And that each of the logs of 10,000 that are timed above takes under a minute.
- That 200,000 waiting rewards and then their receipts are added in under 10 seconds, with the
  receipts in order or in reverse, or with one receipt for them all. Withdrawing them, in order or
  in reverse, takes under 10 seconds too, and leaves a ledger that equals a new one.
- That a list of 1,500 is drawn, read back and evaluated without a long wait.
- That your function is asked about each request once, in order.
- That bits become lists at the right rates. For small policies, every ticket is tried, and each
  list comes up exactly as often as its receipt says. Longer lists are sampled.
- That a stream of bits keeps its list from one release to the next, and that choices from the
  hashes of 30,000 visitors are stable and explore at the floor's rate.
- That `json.decode_strict` refuses a misspelled field in a request, a policy, a receipt or a
  reward.
- That saved receipts and older rewards read back, that fractions are in lowest terms, and which
  error a ledger gives.

That reducing a fraction leaves no remainder, and that a weight isn't negative, are checked on every
call. A `Floor` outside 0 to 1, or fewer than 1 slot, panics where it's made. Nothing can check that
your bits are random.
