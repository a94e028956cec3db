import odds { Action, EvaluationError, Floor, Gap, Ledger, LedgerError, Policy, Reward }
import ./helpers {
  UnknownContext, b_one_in, estimate_of, ledger_of, no_floor, numbered, only, receipt_of, seldom,
}
import ./model { Sketch, all_lists, can_draw_all, names, scored }

test "a rare draw counts for more, and one with no reward counts as 0" {
  ledger = ledger_of(b_one_in(4), [("a", 1.0), ("a", 0.0), ("a", 0.0), ("b", 2.0)])
  estimate = estimate_of(ledger, scored([0, 1], no_floor))
  expect estimate.reweighted.value == 2.0 and estimate.normalized.value == 2.0
  expect estimate.logged.value == 0.75
  expect estimate.evidence.receipts == 4 and estimate.evidence.matching == 1
  expect estimate.evidence.mean_weight == 1.0
}

test "a weight is never capped, and never rounded down to 0" {
  (denominator, slots, weight) = each((100, 2, 1e4), (100, 5, 1e10), (1_000_000_000_000, 25, 1e300))
  ids = numbered(26)
  rare = seldom(ids, Floor(1, denominator))
  var heavy = Ledger()
  heavy.add_receipt(receipt_of("r", rare, ids[..slots]))
  heavy.add_reward(Reward { id: "r", receipt_id: "r", value: 1.0 })
  expect estimate_of(heavy, only(ids)).reweighted.value == weight

  // This logger draws every list equally often.
  even = Policy { actions: ids.map(id => Action { id, score: 0 }), floor: no_floor }
  var light = Ledger()
  light.add_receipt(receipt_of("r", even, ids[..slots]))
  var lists = 1.0
  for position in 0..slots { lists *= F64(26 - position) }
  expect (estimate_of(light, rare).evidence.mean_weight * weight / lists - 1.0).abs() < 1e-12
}

test "the logger's own estimate is what it earned, with all the evidence" {
  estimate = estimate_of(ledger_of(b_one_in(4), [("a", 1.0), ("b", 0.0), ("b", 5.0)]), b_one_in(4))
  expect estimate.reweighted == estimate.logged and estimate.normalized.value == 2.0
  expect estimate.evidence.effective_size == 3.0
}

test "a receipt's rewards add up, and a log that's delivered twice counts once" {
  var ledger = ledger_of(b_one_in(4), [("a", 1.0), ("b", 0.0)])
  ledger.add_reward(Reward { id: "second", receipt_id: "r0", value: 5.0 })
  once = copy ledger
  for _, receipt in once.receipts { ledger.add_receipt(receipt) }
  for _, reward in once.rewards { ledger.add_reward(reward) }
  expect estimate_of(ledger, b_one_in(4)).reweighted.value == 3.0
  expect estimate_of(ledger, b_one_in(4)) == estimate_of(once, b_one_in(4))
}

// README.md warns of this.
test "two draws that share an id are one receipt, which gets the rewards of both" {
  var ledger = ledger_of(b_one_in(4), [("a", 1.0)])
  ledger.add_receipt(receipt_of("r0", b_one_in(4), ["a"]))
  ledger.add_reward(Reward { id: "after a reload", receipt_id: "r0", value: 1.0 })
  estimate = estimate_of(ledger, b_one_in(4))
  expect estimate.evidence.receipts == 1 and estimate.logged.value == 2.0
}

test "a draw that differs under the same id is refused, and its rewards go to the first" {
  logger = b_one_in(10)
  var ledger = Ledger()
  ledger.add_receipt(receipt_of("r1", logger, ["a"]))
  for other in [
    receipt_of("r1", logger, ["b"]),
    receipt_of("r1", logger, ["a"], context: "reload"),
  ] {
    expect ledger.add_receipt(other) fails LedgerError.conflicting_receipt("r1")
  }

  named = Reward { id: "x", receipt_id: "r1", value: 1.0, action: "b" }
  expect ledger.add_reward(named) fails LedgerError.action_not_shown("x")
  ledger.add_reward(Reward { id: "y", receipt_id: "r1", value: 2.0 })
  expect estimate_of(ledger, logger).logged.value == 2.0
}

test "all of a receipt's rewards count, however many there are" {
  count = each(0, 1, 2, 3, 1000)
  var ledger = ledger_of(b_one_in(4), [("a", 0.0), ("b", 0.0)])
  for n in 1..=count {
    ledger.add_reward(Reward { id: "{n}", receipt_id: "r1", value: F64(n) })
  }

  sum = F64(count * (count + 1) / 2)
  estimate = estimate_of(ledger, scored([0, 1], no_floor))
  expect estimate.logged.value == sum / 2.0 and estimate.reweighted.value == 4.0 * sum / 2.0
}

test "a small reward isn't lost between a large one and its refund" {
  var ledger = ledger_of(b_one_in(4), [("a", 1e20)])
  ledger.add_reward(Reward { id: "tip", receipt_id: "r0", value: 3.0 })
  ledger.add_reward(Reward { id: "refund", receipt_id: "r0", value: -1e20 })
  expect estimate_of(ledger, b_one_in(4)).reweighted.value == 3.0
}

test "only the receipts whose logger couldn't show the action are flagged" {
  var sold_out = b_one_in(4)
  sold_out.actions[1].is_excluded = true
  var ledger = ledger_of(b_one_in(4), [("b", 1.0)])
  ledger.add_receipt(receipt_of("excluded", sold_out, ["a"]))
  ledger.add_receipt(receipt_of("unlisted", scored([1], Floor(1, 4)), ["a"]))
  ledger.add_receipt(receipt_of("greedy", scored([1, 0], no_floor), ["a"]))
  gaps = ["excluded", "unlisted", "greedy"].map(receipt_id => Gap { receipt_id, list: ["b"] })
  expect odds.evaluate(ledger, _ => scored([0, 1], no_floor)) == :unsupported(gaps)
}

test "a policy that no receipt matches has no evidence, rather than a reward of 0" {
  target = scored([0, 1], no_floor)
  expect odds.evaluate(ledger_of(b_one_in(4), [("a", 1.0)]), _ => target) == :no_evidence
  expect odds.evaluate(Ledger(), _ => target) == :no_evidence
}

test "a weight that's too small for a float is no evidence" {
  actions = List.filled_by(20, n => Action { id: "{n}", score: n })
  even = Policy { actions, floor: Floor(1, 20) }
  var ledger = Ledger()
  ledger.add_receipt(receipt_of("r", even, actions.map(action => action.id)))
  target = Policy { actions, floor: Floor(1, Int.max_value()) }
  expect odds.evaluate(ledger, _ => target) == :no_evidence
}

test "a policy that's refused, or fails, stops the evaluation" {
  ledger = ledger_of(b_one_in(4), [("a", 1.0)])
  expect odds.evaluate(ledger, _ => scored([], no_floor)) fails EvaluationError.bad_policy(
    "r0",
    :too_few_actions(0, 1),
  )

  expect "{EvaluationError.bad_policy("r0", :duplicate_action("a"))}"
    == "the policy for the receipt r0 is refused: the action a is listed twice"

  expect odds.evaluate(ledger, request => {
    if request.context == "" { fail UnknownContext {} }
    request.policy
  }) fails UnknownContext {}
}

test "a reward or a weight that overflows is reported" {
  ledger = ledger_of(b_one_in(4), [("b", F64.max_value())])
  expect odds.evaluate(ledger, _ => scored([0, 1], no_floor)) fails EvaluationError.too_large

  // The logger's least likely order is the target's only one.
  ids = numbered(20)
  var unlikely = Ledger()
  unlikely.add_receipt(receipt_of("r", seldom(ids, Floor(1, Int.max_value())), ids))
  expect odds.evaluate(unlikely, _ => only(ids)) fails EvaluationError.too_large

  // Each reward is finite, but their sum isn't.
  var rich = ledger_of(b_one_in(4), [("a", F64.max_value()), ("b", 1.0)])
  rich.add_reward(Reward { id: "more", receipt_id: "r0", value: F64.max_value() })
  expect odds.evaluate(rich, _ => b_one_in(4)) fails EvaluationError.too_large
  expect odds.evaluate(rich, _ => scored([0, 1], no_floor)) fails EvaluationError.too_large
  expect "{EvaluationError.too_large}" == "a weight or a sum of rewards is too large for an F64"
}

// Every list has a reward of its own, which isn't a sum over its actions.
fn reward_for(list: [Text]) -> F64 {
  var code = 1
  for id in list {
    code = code * 5 + (names.find(id) else panic("no such name"))
  }

  F64(code * code % 101 - 30)
}

test "over all the draws that the logger could make, the estimate is the true reward" (
  logged: Sketch,
  tried: Sketch,
) {
  logger = logged.policy()
  target = tried.policy()
  for slots in 1..=min(logged.eligible(), tried.eligible()) {
    is_supported = can_draw_all(logger, target, slots)
    var truth = 0.0, expected = 0.0
    for list in all_lists(slots) {
      truth += model.chance(target, list).float() * reward_for(list)
      chance = model.chance(logger, list).float()
      if chance == 0.0 { continue }
      var ledger = Ledger()
      ledger.add_receipt(receipt_of("r", logger, list))
      ledger.add_reward(Reward { id: "r", receipt_id: "r", value: reward_for(list) })
      evaluation = odds.evaluate(ledger, _ => target)
      expect (evaluation is :unsupported(_)) == not is_supported
      if evaluation is :estimated(estimate) { expected += chance * estimate.reweighted.value }
    }

    if is_supported { expect (expected - truth).abs() < 1e-9 }
  }
}
