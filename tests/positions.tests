import json
import odds {
  Action, Estimate, EvaluationError, Floor, Gap, Ledger, Policy, PositionError, Request, Reward,
  Rule,
}
import ./helpers {
  UnknownContext, add_visits, b_one_in, clicks, drawn, log_of_pairs, means, no_floor, numbered,
  only, position_of, prefers_abc, receipt_of, rounded, seldom, total_means, totals_of,
}
import ./model { Sketch, all_lists, can_draw_all, names, scored }

fn one_visit(list: [Text], clicked: [Text] = [], logger: Policy = prefers_abc()) -> Ledger {
  var ledger = Ledger()
  add_visits(edit ledger, logger, 1, list, clicks(clicked))
  ledger
}

fn counts(estimate: Estimate) -> Text {
  evidence = estimate.evidence
  "{evidence.matching} of {evidence.receipts} match, {evidence.rewarded} rewarded, worth {evidence.effective_size.to_fixed(6)}"
}

test "a list that matches once as a whole has evidence at each position" {
  expect odds.evaluate(log_of_pairs(), _ => only(["c", "b"])) is :estimated(whole)
    and whole.evidence.matching == 1
    and rounded(means(whole)) == "0.000000, 0.000000, 0.350000 ± 0.065713"

  totals = totals_of(log_of_pairs(), only(["c", "b"]))
  expect totals.positions.size == 2
  expect rounded(means(position_of(totals, 0)))
    == "0.300000 ± 0.171447, 0.300000 ± 0.145644, 0.230000 ± 0.042295"
  expect counts(position_of(totals, 0)) == "10 of 100 match, 3 rewarded, worth 10.000000"
  expect rounded(means(position_of(totals, 1)))
    == "0.164384 ± 0.044740, 0.164384 ± 0.043597, 0.120000 ± 0.032660"
  expect counts(position_of(totals, 1)) == "73 of 100 match, 12 rewarded, worth 73.000000"
  expect rounded(total_means(totals))
    == "0.464384 ± 0.177188, 0.464384 ± 0.152477, 0.350000 ± 0.065713"
}

test "a log that's delivered twice counts once" {
  once = log_of_pairs()
  var twice = log_of_pairs()
  for _, receipt in once.receipts { twice.add_receipt(receipt) }
  for _, reward in once.rewards { twice.add_reward(reward) }
  expect totals_of(twice, only(["c", "b"])) == totals_of(once, only(["c", "b"]))
}

// The log of pairs, and 100 receipts of one slot, whose rewards name no action.
fn mixed_log() -> Ledger {
  var ledger = log_of_pairs()
  add_visits(edit ledger, prefers_abc(), 80, ["a"])
  add_visits(edit ledger, prefers_abc(), 10, ["b"])
  add_visits(edit ledger, prefers_abc(), 10, ["c"])
  for n in 195..200 {
    ledger.add_reward(Reward { id: "{n}", receipt_id: "r{n}", value: 1.0 })
  }

  ledger
}

test "a position is estimated from just the receipts that have it" {
  totals = totals_of(mixed_log(), only(["c", "b"]))
  first = position_of(totals, 0)
  expect counts(first) == "20 of 200 match, 8 rewarded, worth 20.000000"
  expect first.reweighted.value == 0.4 and first.normalized.value == 0.4
  expect position_of(totals, 1) == position_of(totals_of(log_of_pairs(), only(["c", "b"])), 1)
  expect total_means(totals).map(mean => mean.value.to_fixed(6))
    == ["0.482192", "0.482192", "0.200000"]
}

test "a position may have no evidence, and the answer has none only if they all have none" {
  ledger = one_visit(["c", "a"], ["c", "a"])
  totals = totals_of(ledger, only(["c", "b"]))
  expect rounded(means(position_of(totals, 0))) == "10.000000, 1.000000, 1.000000"
  expect totals.positions[1] == :no_evidence
  expect rounded(total_means(totals)) == "10.000000, 1.000000, 2.000000"
  expect totals_of(ledger, only(["b", "a"])).positions is [:no_evidence, :estimated(_)]
  expect odds.evaluate_by_position(ledger, _ => only(["a", "b"])) == :no_evidence
  expect odds.evaluate_by_position(Ledger(), _ => prefers_abc()) == :no_evidence
}

test "an unsupported policy has the gap that whole lists give" {
  ledger = one_visit(["a", "b"], logger: scored([3, 2, 1], no_floor))
  gaps: List<Gap> = [Gap { receipt_id: "r0", list: ["b"] }]
  expect odds.evaluate(ledger, _ => only(["b", "a"])) == :unsupported(gaps)
  expect odds.evaluate_by_position(ledger, _ => only(["b", "a"])) == :unsupported(gaps)
}

test "a proportional policy may be the logger or the one that's tried" {
  proportional = scored([3, 1, 0], Floor(1, 10), :proportional)
  as_logger = totals_of(one_visit(["c", "b"], ["b"], proportional), only(["a", "b"]))
  expect rounded([as_logger.reweighted]) == "1.687764"
  as_tried = totals_of(one_visit(["a", "b"], ["b"]), proportional)
  expect rounded([as_tried.reweighted]) == "0.811644"
}

test "an unnamed reward on several slots counts for whole lists, and fails by position" {
  var ledger = Ledger()
  ledger.add_receipt(receipt_of("r", prefers_abc(), ["a", "b"]))
  ledger.add_reward(Reward { id: "w", receipt_id: "r", value: 1.0, action: "a" })
  ledger.add_reward(json.decode_strict<Reward>(`{"id":"old","receipt_id":"r","value":1.0}`))
  expect odds.evaluate(ledger, _ => prefers_abc()) is :estimated(whole)
    and whole.logged.value == 2.0

  // These would be estimated, without evidence, unsupported and refused.
  target = each(prefers_abc(), only(["c", "a"]), only(["d", "a"]), scored([], no_floor))
  expect odds.evaluate_by_position(ledger, _ => target) fails PositionError.unnamed_reward("old")
  expect "{PositionError.unnamed_reward("old")}"
    == "the reward old names no action, and its receipt shows several"
}

test "the unnamed reward that was added first is named, even if it's 0" {
  var ledger = Ledger()
  add_visits(edit ledger, prefers_abc(), 2, ["a", "b"])
  ledger.add_reward(Reward { id: "z", receipt_id: "r1", value: 0.0 })
  ledger.add_reward(Reward { id: "y", receipt_id: "r0", value: 1.0 })
  expect odds.evaluate_by_position(ledger, _ => prefers_abc()) fails PositionError.unnamed_reward(
    "z"
  )
}

// It's refused for r2, and unsupported for any other. It notes each request that it's asked about.
fn faulty_policy(request: Request, edit asked: List<Text>) -> Policy {
  asked.push(request.id)
  if request.id == "r2" { only(["a"]) } else { only(["c", "a"]) }
}

test "a refused policy is reported ahead of gaps, and an unnamed reward ahead of both" {
  var ledger = Ledger(), asked = List<Text>()
  for id in ["r1", "r2", "r3"] { ledger.add_receipt(receipt_of(id, b_one_in(10), ["a", "b"])) }
  has_unnamed_reward = each(false, true)
  if has_unnamed_reward {
    ledger.add_reward(Reward { id: "u", receipt_id: "r3", value: 1.0 })
  }

  expect odds.evaluate(
    ledger,
    request => faulty_policy(request, edit asked),
  ) fails EvaluationError.bad_policy("r2", :too_few_actions(1, 2))
  expect asked == ["r1", "r2"]

  asked.clear()
  if has_unnamed_reward {
    expect odds.evaluate_by_position(
      ledger,
      request => faulty_policy(request, edit asked),
    ) fails PositionError.unnamed_reward("u")
    expect asked.is_empty()
  } else {
    expect odds.evaluate_by_position(
      ledger,
      request => faulty_policy(request, edit asked),
    ) fails EvaluationError.bad_policy("r2", :too_few_actions(1, 2))
    expect asked == ["r1", "r2"]
  }
}

// It has two excluded actions too.
fn wide(eligible: Size, rule: Rule) -> Policy {
  actions =
    List.filled_by(eligible + 2, n => Action { id: "{n}", score: n, is_excluded: n >= eligible })
  Policy { actions, floor: Floor(1, 1000), rule }
}

fn add_drawn(edit ledger: Ledger, id: Str, logger: Policy, slots: Int) {
  ledger.add_receipt(drawn(Request { id, policy: logger, slots }, seed: slots))
}

fn outcome(logged: Rule, tried: Rule, eligible: Size, slots: Int) -> Text {
  var ledger = Ledger()
  add_drawn(edit ledger, "r", wide(eligible, logged), slots)
  expect odds.evaluate(ledger, _ => wide(eligible, tried)) is :estimated(_)
  answer = odds.evaluate_by_position(
    ledger,
    _ => wide(eligible, tried),
  ) catch PositionError.too_costly(id) {
    return "{id} is too costly"
  }

  :estimated(totals) = answer else panic("every receipt matches")
  "{totals.positions.count(position => position is :estimated(_))} positions"
}

test outcome {
  :best, :best, 13, 12         => "12 positions"
  :best, :best, 13, 13         => "r is too costly"
  :best, :best, 1000, 12       => "12 positions"
  :proportional, :best, 446, 3 => "3 positions"
  :proportional, :best, 447, 3 => "r is too costly"
  :best, :proportional, 446, 3 => "3 positions"
  :best, :proportional, 447, 3 => "r is too costly"
}

// Tries a proportional policy whose actions all score 1 on one receipt of its own.
fn evaluate_even(size: Size, slots: Int) -> odds.PositionEvaluation {
  actions = numbered(size).map(id => Action { id, score: 1 })
  policy = Policy { actions, floor: no_floor, rule: :proportional }
  var ledger = Ledger()
  add_drawn(edit ledger, "r", policy, slots)
  odds.evaluate_by_position(ledger, _ => policy)
}

test "a proportional policy may have as many actions as README.md says, and no more" {
  (slots, most) = each((4, 84), (5, 39), (6, 26), (7, 21), (8, 19), (9, 17), (10, 17), (11, 16))
  expect evaluate_even(most, slots) is :estimated(_)
  expect evaluate_even(most + 1, slots) fails PositionError.too_costly("r")
}

test "the first receipt that's too costly is named, even if it and others are unsupported" {
  var ledger = Ledger()
  add_drawn(edit ledger, "short", wide(13, :best), 2)
  add_drawn(edit ledger, "long", wide(13, :best), 13)
  add_drawn(edit ledger, "longer", wide(14, :best), 14)
  expect odds.evaluate_by_position(ledger, _ => wide(15, :best)) fails PositionError.too_costly(
    "long"
  )
  expect "{PositionError.too_costly("long")}"
    == "the receipt long is too costly to evaluate by position: it has over 12 slots, "
      + "or a proportional policy with over 100,000 sets of earlier actions"

  expect odds.evaluate_by_position(ledger, _ => wide(12, :best)) fails EvaluationError.bad_policy(
    "long",
    :too_few_actions(12, 13),
  )
}

test "a policy that fails stops the evaluation" {
  expect odds.evaluate_by_position(log_of_pairs(), request => {
    if request.context == "" { fail UnknownContext {} }
    request.policy
  }) fails UnknownContext {}
}

test "an overflow at one position is reported" {
  var ledger = one_visit(["c", "b"])
  ledger.add_reward(Reward {
    id: "huge",
    receipt_id: "r0",
    value: F64.max_value(),
    action: each("c", "b"),
  })

  expect odds.evaluate_by_position(ledger, _ => only(["c", "b"])) fails EvaluationError.too_large
}

test "a total that overflows is reported, though each position fits" {
  // With the logger's policy it's `logged` that overflows, and with the other it's `reweighted`.
  (part, target) = each((0.6, prefers_abc()), (0.45, only(["a", "b"])))
  var ledger = one_visit(["a", "b"])
  value = part * F64.max_value()
  for action in ["a", "b"] {
    ledger.add_reward(Reward { id: action, receipt_id: "r0", value, action })
  }

  expect odds.evaluate_by_position(ledger, _ => target) fails EvaluationError.too_large
}

fn worth_at(id: Str, position: Int) -> F64 {
  F64(((names.find(id) else panic("no such name")) * 5 + position + 1).pow(2) % 101 - 30)
}

test "over all the draws that the logger could make, the total is the true reward" (
  logged: Sketch,
  tried: Sketch,
) {
  logger = logged.policy()
  target = tried.policy()
  for slots in 1..=min(logged.eligible(), tried.eligible()) {
    is_supported = can_draw_all(logger, target, slots)
    var truth = 0.0, expected = 0.0
    for list in all_lists(slots) {
      for position, id in list {
        truth += model.chance(target, list).float() * worth_at(id, position)
      }

      chance = model.chance(logger, list).float()
      if chance == 0.0 { continue }
      var ledger = one_visit(list, logger: logger)
      for position, action in list {
        ledger.add_reward(Reward {
          id: action,
          receipt_id: "r0",
          value: worth_at(action, position),
          action,
        })
      }

      evaluation = odds.evaluate_by_position(ledger, _ => target)
      expect (evaluation is :unsupported(_)) == not is_supported
      if evaluation is :estimated(totals) { expected += chance * totals.reweighted.value }
    }

    if is_supported { expect (expected - truth).abs() < 1e-9 }
  }
}

// Only b, a earns anything, as if a's click came of b's being above it. "c then a" would earn 0.
test "the total is biased if an action's reward depends on its neighbors" {
  var ledger = Ledger()
  for (count, list) in [
    (72, ["a", "b"]),
    (8, ["a", "c"]),
    (1, ["b", "c"]),
    (9, ["c", "a"]),
    (1, ["c", "b"]),
  ] {
    add_visits(edit ledger, prefers_abc(), count, list.map(id => Text(id)))
  }

  add_visits(edit ledger, prefers_abc(), 9, ["b", "a"], clicks(["a"]))
  expect odds.evaluate(ledger, _ => only(["c", "a"])) is :estimated(whole)
    and whole.reweighted.value == 0.0
  expect totals_of(ledger, only(["c", "a"])).reweighted.value.to_fixed(6) == "0.500000"
}

// The logger's chance at the last position is about 1e-201.
test "a weight is right at the limits of a floor and of the slots" {
  ids = numbered(12)
  var weight = 1.0
  for others in 1..=11 { weight *= F64(Int.max_value()) / F64(others) }
  totals = totals_of(one_visit(ids, ["11"], seldom(ids, Floor(1, Int.max_value()))), only(ids))
  expect (totals.reweighted.value / weight - 1.0).abs() < 1e-12
}
