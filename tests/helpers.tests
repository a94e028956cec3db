// Policies, ledgers and ways to read an answer that several test files share.
import json
import odds {
  Action, Estimate, Floor, Ledger, Mean, Policy, PositionEstimate, Receipt, Request, Reward,
}
import random { Rng }
import ./model { scored }

pub const no_floor = Floor(0, 1)

// It prefers a, and shows b first once in this many draws.
pub fn b_one_in(draws: Int) -> Policy { scored([1, 0], Floor(1, draws)) }

// It prefers a, then b, then c, with a floor of 1/10.
pub fn prefers_abc() -> Policy { scored([3, 2, 1], Floor(1, 10)) }

// It lists just these actions, and shows them in this order.
pub fn only(list: [Text]) -> Policy {
  actions = List.filled_by(list.size, at => Action { id: list[at], score: list.size - at })
  Policy { actions, floor: no_floor }
}

pub fn always_b() -> Policy { only(["b"]) }

// It prefers these actions in reverse, so this is the order that it shows least often.
pub fn seldom(list: [Text], floor: Floor) -> Policy { Policy { ..only(list.reversed()), floor } }

// The ids 0, 1 and so on.
pub fn numbered(size: Size) -> List<Text> { List.filled_by(size, n => "{n}") }

// A failure of a caller's own.
pub data UnknownContext {}

// The receipt that a draw of this list would have had.
pub fn receipt_of(id: Str, policy: Policy, list: List<Text>, context: Str = "") -> Receipt {
  request = json.encode(Request { id, policy, slots: list.size, context })
  chance = policy.chance_of(list)
  json.decode<Receipt>(
    "\{\"request\":{request},\"shown\":{json.encode(list)},\"chance\":\"{chance}\"}"
  )
}

// Draws with bits that are the same in every run.
pub fn drawn(request: Request, seed: Int = 1) -> Receipt {
  var rng = random.new(seed)
  odds.draw(request, () => rng.next())
}

// Draws from a source that has just these words. Says how that ended, and how many it asked for.
pub fn draw_from(request: Request, words: [u64]) -> (Text, Int) {
  var asked = 0
  receipt = odds.draw(request, () => {
    asked += 1
    words[asked - 1]
  }) catch e {
    return ("{e}", asked)
  }

  ("{receipt.shown.join(", ")} at {receipt.chance}", asked)
}

// One receipt for each draw of an action. Its reward names no action, and a 0 is left out.
pub fn ledger_of(logger: Policy, draws: [(Str, F64)]) -> Ledger {
  var ledger = Ledger()
  for at, (action, value) in draws {
    ledger.add_receipt(receipt_of("r{at}", logger, [action]))
    if value != 0.0 {
      ledger.add_reward(Reward { id: "first {at}", receipt_id: "r{at}", value })
    }
  }

  ledger
}

// Adds this many receipts that show the list, each with these rewards for its actions.
pub fn add_visits(
  edit ledger: Ledger,
  logger: Policy,
  count: Int,
  list: [Text],
  rewards: [(Text, F64)] = [],
) {
  for _ in 0..count {
    receipt_id = "r{ledger.receipts.size}"
    ledger.add_receipt(receipt_of(receipt_id, logger, list))
    for n, (action, value) in rewards {
      ledger.add_reward(Reward { id: "{receipt_id}/{n}", receipt_id, value, action })
    }
  }
}

// A reward of 1 for each of these actions.
pub fn clicks(actions: [Text]) -> List<(Text, F64)> { actions.map(action => (action, 1.0)) }

// 100 lists of two. Each comes up exactly as often as `prefers_abc` draws it.
pub fn log_of_pairs() -> Ledger {
  var ledger = Ledger()
  add_visits(edit ledger, prefers_abc(), 10, ["a", "b"], clicks(["a", "b"]))
  add_visits(edit ledger, prefers_abc(), 10, ["a", "b"], clicks(["a"]))
  add_visits(edit ledger, prefers_abc(), 2, ["a", "b"], clicks(["b"]))
  add_visits(edit ledger, prefers_abc(), 50, ["a", "b"])
  add_visits(edit ledger, prefers_abc(), 8, ["a", "c"])
  add_visits(edit ledger, prefers_abc(), 9, ["b", "a"])
  add_visits(edit ledger, prefers_abc(), 1, ["b", "c"])
  add_visits(edit ledger, prefers_abc(), 3, ["c", "a"], clicks(["c"]))
  add_visits(edit ledger, prefers_abc(), 6, ["c", "a"])
  add_visits(edit ledger, prefers_abc(), 1, ["c", "b"])
  ledger
}

// Draws one action for each visit, which is then clicked at its own rate.
pub fn click_log(logger: Policy, visits: Int, edit rng: Rng, rate_of: fn(Str) -> F64) -> Ledger {
  var ledger = Ledger()
  for n in 0..visits {
    receipt = odds.draw(Request { id: "{n}", policy: logger }, () => rng.next())
    is_clicked = rng.chance(rate_of(receipt.shown[0]))
    ledger.add_receipt(receipt)
    if is_clicked {
      ledger.add_reward(Reward { id: "{n}", receipt_id: "{n}", value: 1.0 })
    }
  }

  ledger
}

// The estimate by whole lists.
pub fn estimate_of(ledger: Ledger, target: Policy) -> Estimate {
  :estimated(estimate) = odds.evaluate(ledger, _ => target) else panic("there's no estimate")
  estimate
}

// The estimate by position.
pub fn totals_of(ledger: Ledger, target: Policy) -> PositionEstimate {
  :estimated(totals) =
    odds.evaluate_by_position(ledger, _ => target) else panic("there's no estimate")
  totals
}

pub fn position_of(totals: PositionEstimate, at: Size) -> Estimate {
  :estimated(estimate) = totals.positions[at] else panic("the position has no evidence")
  estimate
}

pub fn means(estimate: Estimate) -> List<Mean> {
  [estimate.reweighted, estimate.normalized, estimate.logged]
}

pub fn total_means(totals: PositionEstimate) -> List<Mean> {
  [totals.reweighted, totals.normalized, totals.logged]
}

// Prints each value, followed by its standard error if it has one.
pub fn rounded(figures: [Mean], places: Int = 6) -> Text {
  figures
    .map(mean => {
      error = mean.standard_error else return mean.value.to_fixed(places)
      "{mean.value.to_fixed(places)} ± {error.to_fixed(places)}"
    })
    .join(", ")
}

// With one slot, whole lists, the position and the totals all have these three means.
pub fn expect_means(ledger: Ledger, target: Policy, expected: Str, places: Int = 6) {
  whole = estimate_of(ledger, target)
  totals = totals_of(ledger, target)
  expect rounded(means(whole), places) == expected
  expect rounded(total_means(totals), places) == expected
  expect totals.positions == [:estimated(whole)]
}

// Whether there's a number, and it's right to one part in 10^12.
pub fn is_near(actual: F64?, expected: F64) -> Bool {
  actual is some(number) and (number - expected).abs() <= 1e-12 * expected.abs()
}
