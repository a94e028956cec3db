// Compares whole evaluations with a plain model, on ledgers in which each receipt has its own
// logger, slots, rewards and policy to try.
import odds {
  Estimate, EvaluationError, Floor, Ledger, Mean, Policy, PositionEstimate, Receipt, Request,
  Reward,
}
import random { Rng }
import ./model { Sketch, can_draw, can_draw_all, chance_in_place, large_policy, next_chance }

// Each reward has the position that earned it.
data Visit { receipt: Receipt, target: Policy, rewards: List<(Int, F64)> }

fn visit(id: Str, logger: Policy, target: Policy, slots: Int, edit rng: Rng) -> Visit {
  request = Request { id, policy: logger, slots, context: "context of {id}" }
  receipt = odds.draw(request, () => rng.next())
  rewards = List.filled_by(
    rng.below(2) * rng.below(7),
    _ => (rng.below(slots), F64(rng.below(40) - 12) / 4.0),
  )
  Visit { receipt, target, rewards }
}

// Everything is delivered twice, and the rewards come in any order.
fn delivered(visits: [Visit], edit rng: Rng) -> Ledger {
  var ledger = Ledger(), rewards = List<Reward>()
  for _ in 0..2 {
    for each in visits {
      receipt_id = each.receipt.request.id
      ledger.add_receipt(each.receipt)
      for n, (position, value) in each.rewards {
        var reward = Reward { id: "{receipt_id}/{n}", receipt_id, value }
        if each.receipt.shown.size > 1 or n % 2 == 0 {
          reward.action = each.receipt.shown[position]
        }

        rewards.push(reward)
      }
    }
  }

  rng.shuffle(edit rewards)
  for reward in rewards { ledger.add_reward(reward) }
  ledger
}

// Also checks that the policy is asked about each request once, in order.
fn evaluated(visits: [Visit], edit rng: Rng) -> odds.Evaluation {
  var asked = 0
  evaluation = odds.evaluate(delivered(visits, edit rng), request => {
    expect request == visits[asked].receipt.request
    asked += 1
    visits[asked - 1].target
  })

  expect asked == visits.size
  evaluation
}

fn evaluated_by_position(visits: [Visit], edit rng: Rng) -> odds.PositionEvaluation {
  var asked = 0
  evaluation = odds.evaluate_by_position(delivered(visits, edit rng), request => {
    expect request == visits[asked].receipt.request
    asked += 1
    visits[asked - 1].target
  })

  expect asked == visits.size
  evaluation
}

fn Visit.is_accepted(self) -> Bool {
  @target.actions.count(action => not action.is_excluded) >= @receipt.request.slots
}

fn Visit.is_supported(self) -> Bool {
  can_draw_all(@receipt.request.policy, @target, @receipt.request.slots)
}

fn Visit.weight(self) -> F64 {
  var weight = 1.0
  for at, id in @receipt.shown {
    weight *= next_chance(@target, @receipt.shown[..at], id).float()
    weight /= next_chance(@receipt.request.policy, @receipt.shown[..at], id).float()
  }

  weight
}

fn Visit.earned(self) -> F64 { total(@values()) }

fn Visit.weight_at(self, position: Int) -> F64 {
  id = @receipt.shown[position]
  chance_in_place(@target, id, position) / chance_in_place(@receipt.request.policy, id, position)
}

fn Visit.earned_at(self, position: Int) -> F64 { total(@values_at(position)) }

fn Visit.values(self) -> List<F64> { @rewards.map(((_, value)) => value) }

fn Visit.values_at(self, position: Int) -> List<F64> {
  @rewards.filter(((at, _)) => at == position).map(((_, value)) => value)
}

// Whether these totals, of these rewards, count as the same.
fn are_same(totals: [F64], values: [F64]) -> Bool {
  limit = 1e-12 * (values.map(value => value.abs()).max() else 0.0)
  totals.all(one => totals.all(other => one - other <= limit))
}

fn total(values: [F64]) -> F64 {
  var sum = 0.0
  for value in values { sum += value }
  sum
}

// Terms may cancel, so the rounding that's allowed goes by how large they are.
fn agrees(actual: F64, expected: F64, terms: [F64]) -> Bool {
  (actual - expected).abs() <= 1e-11 * total(terms.map(term => term.abs())) / F64(terms.size)
}

// The textbook's standard error from these residuals.
fn error_of(residuals: [F64]) -> F64 {
  size = F64(residuals.size)
  (total(residuals.map(residual => residual * residual)) / (size - 1.0) / size).sqrt()
}

// The textbook's mean of these terms. It has an error if there's a least one, and that's the larger
// of it and the textbook's.
fn expect_mean(mean: Mean, terms: [F64], residual_of: fn(Int, F64) -> F64, least_error: F64?) {
  value = total(terms) / F64(terms.size)
  expect agrees(mean.value, value, terms)
  expect (mean.standard_error is none) == (least_error is none)
  if mean.standard_error is some(error) and least_error is some(least) {
    own = error_of(List.filled_by(terms.size, at => residual_of(at, value)))
    expect if own >= least { agrees(error, own, terms) } else { agrees(error, least, [least]) }
  }
}

fn expect_estimate(estimate: Estimate, visits: [Visit]) {
  earned = visits.map(each => each.earned())
  are_alike = are_same(earned, visits.flat_map(each => each.values()))
  _ = expect_figures(estimate, visits.map(each => each.weight()), earned, are_alike)
}

// Returns whether these weights are evidence enough for an error, or none if rounding decides.
fn expect_figures(estimate: Estimate, weights: [F64], rewards: [F64], are_alike: Bool) -> Bool? {
  matching = weights.count(weight => weight > 0.0)
  mean_weight = total(weights) / F64(weights.size)
  terms = List.filled_by(weights.size, at => weights[at] * rewards[at])

  size = F64(weights.size)
  by_spread = total(weights).powi(2) / total(weights.map(weight => weight * weight))
  variance = total(weights.map(weight => (weight - mean_weight).powi(2))) / max(size - 1.0, 1.0)
  by_unseen = 1.0 / max(1.0 - mean_weight - 3.0 * (variance / size).sqrt(), 0.0).powi(2)

  // At a tie, rounding decides.
  is_tied = agrees(by_spread / 2.0, 1.0, [1.0]) or agrees(by_spread / by_unseen, 1.0, [1.0])
  has_evidence = if is_tied {
    estimate.normalized.standard_error is not none
  } else {
    2.0 < by_spread < by_unseen
  }

  logged_error = error_of(rewards.map(reward => reward - total(rewards) / size))
  least_error: F64? = if has_evidence and not are_alike {
    logged_error * (size / min(by_spread, by_unseen)).sqrt()
  } else {
    none
  }

  expect_mean(
    estimate.logged,
    rewards,
    (at, mean) => rewards[at] - mean,
    if are_alike { none } else { 0.0 },
  )
  distance = (total(terms) / size - total(terms) / total(weights)).abs()
  expect_mean(
    estimate.reweighted,
    terms,
    (at, mean) => terms[at] - mean,
    least_error.map(least => max(least, distance)),
  )
  expect_mean(
    estimate.normalized,
    terms.map(term => term / mean_weight),
    (at, mean) => weights[at] * (rewards[at] - mean) / mean_weight,
    least_error,
  )

  evidence = estimate.evidence
  expect evidence.receipts == weights.size and evidence.matching == matching
  expect evidence.rewarded == terms.count(term => term != 0.0)
  heaviest = weights.max_by(weight => weight) else panic("there's a visit")
  expect agrees(evidence.effective_size / min(by_spread, by_unseen), 1.0, [1.0])
  expect agrees(evidence.mean_weight / mean_weight, 1.0, [1.0])
  expect agrees(evidence.largest_share * total(weights) / heaviest, 1.0, [1.0])
  if is_tied { none } else { has_evidence }
}

// The textbook's mean of each visit's sum over its positions. With `errors`, the positions' shares
// times their errors, it has the largest of three errors.
fn expect_total(mean: Mean, terms: [F64], scale: [F64], errors: [F64], least_error: F64?) {
  value = total(terms) / F64(terms.size)
  expect agrees(mean.value, value, scale)
  expect (mean.standard_error is none) == (least_error is none)
  if mean.standard_error is some(error) and least_error is some(least) {
    own = error_of(terms.map(term => term - value))
    apart = total(errors.map(each => each * each)).sqrt()
    expect agrees(error, max(own, max(least, apart)), scale + [least])
  }
}

fn expect_by_position(estimate: PositionEstimate, visits: [Visit]) {
  size = F64(visits.size)
  earned = visits.map(each => each.earned())
  are_alike = are_same(earned, visits.flat_map(each => each.values()))
  expect_mean(
    estimate.logged,
    earned,
    (at, mean) => earned[at] - mean,
    if are_alike { none } else { 0.0 },
  )
  expect estimate.positions.size == visits.map(each => each.receipt.shown.size).max()

  var reweighted = List.filled(visits.size, 0.0), normalized = List.filled(visits.size, 0.0)
  var reweighted_errors = List<F64>(), normalized_errors = List<F64>(), scale = List<F64>()
  var has_error = not are_alike
  for at, position in estimate.positions {
    having = List.filled_by(visits.size, n => n).filter(n => visits[n].receipt.shown.size > at)
    weights = having.map(n => visits[n].weight_at(at))
    rewards = having.map(n => visits[n].earned_at(at))
    expect (position is :no_evidence) == (total(weights) == 0.0)
    :estimated(own) = position else {
      has_error = false
      continue
    }

    are_alike_here = are_same(rewards, having.flat_map(n => visits[n].values_at(at)))
    is_enough = expect_figures(own, weights, rewards, are_alike_here)
      else (estimate.normalized.standard_error is not none)
    has_error = has_error and is_enough
    share = F64(having.size) / size
    reweighted_errors.push(share * (own.reweighted.standard_error else 0.0))
    normalized_errors.push(share * (own.normalized.standard_error else 0.0))
    for k, n in having {
      relative = weights[k] / own.evidence.mean_weight
      reweighted[n] += weights[k] * rewards[k]
      normalized[n] += own.normalized.value + relative * (rewards[k] - own.normalized.value)
      scale.push((weights[k] + relative) * rewards[k])
    }
  }

  least = if has_error { estimate.logged.standard_error } else { none }
  distance = (total(reweighted) - total(normalized)).abs() / size
  least_reweighted = least.map(error => max(error, distance))
  expect_total(estimate.reweighted, reweighted, scale, reweighted_errors, least_reweighted)
  expect_total(estimate.normalized, normalized, scale, normalized_errors, least)
}

fn expect_as_model(visits: [Visit], edit rng: Rng) {
  if visits.first_where(each => not each.is_accepted()) is some(refused) {
    eligible = refused.target.actions.count(action => not action.is_excluded)
    request = refused.receipt.request
    expect evaluated(visits, edit rng) fails EvaluationError.bad_policy(
      request.id,
      :too_few_actions(eligible, request.slots),
    )

    expect evaluated_by_position(visits, edit rng) fails EvaluationError.bad_policy(
      request.id,
      :too_few_actions(eligible, request.slots),
    )

    return
  }

  flagged = visits.filter(each => not each.is_supported())
  match evaluated(visits, edit rng) {
    :unsupported(gaps) => {
      expect not gaps.is_empty()
      expect gaps.map(gap => gap.receipt_id) == flagged.map(each => each.receipt.request.id)
      for at, gap in gaps {
        request = flagged[at].receipt.request
        expect gap.list.size <= request.slots
        expect can_draw(flagged[at].target, gap.list) and not can_draw(request.policy, gap.list)
      }
    }
    :no_evidence => expect flagged.is_empty() and visits.all(each => each.weight() == 0.0)
    :estimated(estimate) => {
      expect flagged.is_empty() and visits.any(each => each.weight() > 0.0)
      expect_estimate(estimate, visits)
    }
  }

  match evaluated_by_position(visits, edit rng) {
    :unsupported(gaps) => expect evaluated(visits, edit rng) == :unsupported(gaps)
    :no_evidence => {
      expect flagged.is_empty()
      for each in visits {
        for at in 0..each.receipt.shown.size { expect each.weight_at(at) == 0.0 }
      }
    }
    :estimated(estimate) => {
      expect flagged.is_empty() and estimate.positions.any(position => position is :estimated(_))
      expect_by_position(estimate, visits)
    }
  }
}

type Pairs = List<(Sketch, Sketch)> where it.size <= 24

test "a mixed ledger gets the model's answer" (pairs: Pairs, seed: Int) {
  var rng = random.new(seed), visits = List<Visit>()
  for n, (logged, tried) in pairs {
    if logged.eligible() == 0 { continue }
    slots = 1 + rng.below(logged.eligible())
    visits.push(visit("r{n}", logged.policy(), tried.policy(), slots, edit rng))
  }

  // One bad visit decides the answer, so each kind of them is taken out in turn.
  expect_as_model(visits, edit rng)
  visits.retain(each => each.is_accepted())
  expect_as_model(visits, edit rng)
  visits.retain(each => each.is_supported())
  expect_as_model(visits, edit rng)
  visits.retain(each => each.weight() == 0.0)
  expect_as_model(visits, edit rng)
}

test "a large ledger with long lists gets the model's estimate, and all of its gaps" {
  var rng = random.new(17), visits = List<Visit>()
  for n in 0..1500 {
    // With a floor, the logger supports any policy that has the same eligible actions.
    size = 2 + rng.below(9)
    logger = Policy { ..large_policy(size, edit rng), floor: Floor(1, size + rng.below(100)) }
    visits.push(visit("r{n}", logger, large_policy(size, edit rng), 1 + rng.below(size), edit rng))
  }

  :estimated(estimate) = evaluated(visits, edit rng) else panic("there's no estimate")
  expect_estimate(estimate, visits)

  for edit each in visits[1..] {
    each.target = Policy { ..each.target, floor: Floor(1, 1000) }
    each.target.actions.push(odds.Action { id: "new", score: 0 })
  }

  gaps = visits[1..].map(each => odds.Gap { receipt_id: each.receipt.request.id, list: ["new"] })
  expect evaluated(visits, edit rng) == :unsupported(gaps)
}

// With a floor, the logger supports any policy that has the same eligible actions.
fn supported_visits(count: Int, most_slots: Int, edit rng: Rng) -> List<Visit> {
  List.filled_by(count, n => {
    size = most_slots + rng.below(3)
    logger = Policy { ..large_policy(size, edit rng), floor: Floor(1, size + rng.below(10)) }
    visit("r{n}", logger, large_policy(size, edit rng), 1 + rng.below(most_slots), edit rng)
  })
}

test "a ledger with evidence enough for errors gets the model's totals" {
  var rng = random.new(each(0..8))
  visits = supported_visits(200, 4, edit rng)
  :estimated(estimate) = evaluated_by_position(visits, edit rng) else panic("there's no estimate")
  expect estimate.normalized.standard_error is not none
  expect_by_position(estimate, visits)
}

fn is_same(total: Mean, whole: Mean) -> Bool {
  (total.standard_error is none) == (whole.standard_error is none)
    and total.value == whole.value
    and (total.standard_error else 0.0).is_near(whole.standard_error else 0.0, 1e-12)
}

test "with one slot in every request, both evaluations agree" (seed: Int) {
  var rng = random.new(seed)
  visits = supported_visits(rng.below(12), 1, edit rng)
  by_position = evaluated_by_position(visits, edit rng)
  :estimated(whole) = evaluated(visits, edit rng) else {
    expect by_position == :no_evidence
    return
  }

  :estimated(estimate) = by_position else panic("there's no estimate")
  expect estimate.positions == [:estimated(whole)] and estimate.logged == whole.logged
  expect is_same(estimate.reweighted, whole.reweighted)
    and is_same(estimate.normalized, whole.normalized)
}

test "no answer depends on which rewards came early, or on those that still wait" (seed: Int) {
  var rng = random.new(seed)
  visits = supported_visits(rng.below(12), 3, edit rng)
  orderly = delivered(visits, edit rng)
  strays =
    orderly.rewards.map((id, _) => Reward { id: "stray {id}", receipt_id: "lost", value: 9.0 })

  // The rewards are delivered twice, in any order, before and between the receipts.
  var queue = orderly.rewards.values() + orderly.rewards.values() + strays, ledger = Ledger()
  rng.shuffle(edit queue)
  for each in visits {
    for reward in queue.split_off(rng.below(queue.size + 1)) { ledger.add_reward_or_wait(reward) }
    ledger.add_receipt(each.receipt)
  }

  for reward in queue { ledger.add_reward_or_wait(reward) }
  expect ledger.rewards == orderly.rewards and ledger.refused.is_empty()
  expect ledger.waiting().sorted_by(stray => stray.id) == strays.sorted_by(stray => stray.id)

  targets = Map.of(visits, each => (each.receipt.request.id, each.target))
  expect odds.evaluate(ledger, request => targets[request.id])
    == odds.evaluate(orderly, request => targets[request.id])
  expect odds.evaluate_by_position(ledger, request => targets[request.id])
    == odds.evaluate_by_position(orderly, request => targets[request.id])
}
