// Standard errors on simulated logs, where the truth is known. A log that says little about a
// policy must never look as if it said a lot. Exact examples of the rules are in errors.tests.
import odds { Action, Estimate, Floor, Ledger, Mean, Policy, Request, Reward }
import random { Rng }
import ./helpers { b_one_in, click_log, estimate_of, position_of, totals_of }
import ./model { large_policy, scored }

// Draws this many lists, and gives each a reward that's near its true worth.
fn logged_by(logger: Policy, slots: Int, draws: Int, edit rng: Rng) -> Ledger {
  var ledger = Ledger()
  for n in 0..draws {
    receipt = odds.draw(Request { id: "{n}", policy: logger, slots }, () => rng.next())
    value = worth_of(receipt.shown[0]) + rng.float() - 0.5
    ledger.add_receipt(receipt)
    ledger.add_reward(Reward { id: "{n}", receipt_id: "{n}", value })
  }

  ledger
}

fn worth_of(id: Str) -> F64 {
  if id == "item 0" { 0.5 } else { 0.2 }
}

fn has_error(estimate: Estimate) -> Bool {
  estimate.reweighted.standard_error is not none or estimate.normalized.standard_error is not none
}

fn is_far_off(mean: Mean, truth: F64) -> Bool {
  mean.standard_error is some(error) and (mean.value - truth).abs() > 5.0 * error
}

test "a floor that's too small to matter adds no confidence" (seed: Int) {
  var rng = random.new(seed)
  size = 2 + rng.below(4)
  logger = Policy { ..large_policy(size, edit rng), floor: Floor(1, size + rng.below(30)) }
  ledger = logged_by(logger, 1 + rng.below(size), 1 + rng.below(30), edit rng)
  strict = Policy { ..large_policy(size, edit rng), floor: Floor(0, 1) }
  loose = Policy { ..strict, floor: Floor(1, 1_000_000_000_000_000) }
  after = estimate_of(ledger, loose)
  match odds.evaluate(ledger, _ => strict) {
    :estimated(before) => {
      expect (after.evidence.effective_size - before.evidence.effective_size).abs() < 1e-3
      expect has_error(before) or not has_error(after)
    }
    :no_evidence => expect after.evidence.effective_size < 1.001 and not has_error(after)
    :unsupported(_) => panic("the logger has a floor")
  }
}

fn preferring(best: Int, floor: Floor) -> Policy {
  actions = List.filled_by(2, n => Action { id: "item {n}", score: if n == best { 1 } else { 0 } })
  Policy { actions, floor }
}

// The logger seldom shows item 0, and the policy shows it at least half the time.
test "from a log too small to a large one, a standard error is seldom far too small" {
  (draws, least_given) = each((30, 0), (100, 0), (200, 40), (1000, 98))
  floor = each(Floor(1, 2), Floor(1, 5), Floor(1, 1000))
  target = preferring(0, floor)
  share = 1.0 - F64(floor.numerator) / F64(floor.denominator)
  truth = share * worth_of("item 0") + (1.0 - share) * worth_of("item 1")
  var rng = random.new(draws), given = 0, misses = 0
  for _ in 0..100 {
    ledger = logged_by(preferring(1, Floor(1, 100)), 1, draws, edit rng)
    estimate = estimate_of(ledger, target)
    if has_error(estimate) { given += 1 }
    if is_far_off(estimate.normalized, truth) or is_far_off(estimate.reweighted, truth) {
      misses += 1
    }
  }

  expect misses <= 1 and given >= least_given
}

// Draws 300 logs of 1,000 visits that show item 0 once in 100, and tries always showing it. Returns
// how many logs gave a standard error, and how many missed the truth by over five of them.
fn tally_click_logs(usual_rate: F64, rare_rate: F64) -> (Int, Int) {
  logger = preferring(1, Floor(1, 100))
  target = preferring(0, Floor(0, 1))
  var rng = random.new(1), given = 0, misses = 0
  for _ in 0..300 {
    ledger =
      click_log(logger, 1000, edit rng, id => if id == "item 0" { rare_rate } else { usual_rate })
    :estimated(estimate) = odds.evaluate(ledger, _ => target) else continue
    if has_error(estimate) { given += 1 }
    if is_far_off(estimate.normalized, rare_rate) or is_far_off(estimate.reweighted, rare_rate) {
      misses += 1
    }
  }

  (given, misses)
}

test "at low click rates that are alike, a standard error is seldom far too small" {
  set_time_limit(120s)
  (usual_rate, rare_rate) = each((0.03, 0.05), (0.01, 0.02), (0.05, 0.01))
  (given, misses) = tally_click_logs(usual_rate, rare_rate)
  expect misses <= 3 and given >= 270
}

// README.md gives these figures as the limit of going by how the logger's rewards vary.
test "a standard error is more often too small for a rare action that's clicked far more" {
  set_time_limit(120s)
  (usual_rate, rare_rate, misses_in_100) = each((0.03, 0.3, 2), (0.01, 0.2, 12), (0.002, 0.1, 25))
  (_, misses) = tally_click_logs(usual_rate, rare_rate)
  expect misses.ceil_div(3) == misses_in_100
}

test "the truth is within two standard errors about 95 times in 100" {
  logger = scored([3, 2, 1], Floor(1, 6))
  target = scored([1, 2, 3], Floor(1, 10))
  click_rates = Map.of_pairs([("a", 0.2), ("b", 0.4), ("c", 0.6)])
  truth = 0.1 * 0.2 + 0.1 * 0.4 + 0.8 * 0.6
  var rng = random.new(11), covered = [0, 0]
  for _ in 0..200 {
    ledger = click_log(logger, 300, edit rng, id => click_rates[id])
    estimate = estimate_of(ledger, target)
    for at, mean in [estimate.reweighted, estimate.normalized] {
      error = mean.standard_error else panic("too few receipts matched")
      if (mean.value - truth).abs() <= 2.0 * error { covered[at] += 1 }
    }
  }

  expect covered.all(count => 180 <= count <= 198)
}

// Both actions earn the same, so every policy's true reward is `level` a slot.
test "however far from 0 the rewards are, reweighted is seldom off by over five errors" {
  set_time_limit(120s)
  level = each(0.0, 4.5, -1000.0)
  slots = each(1, 2)
  var rng = random.new(3), given = 0, misses = 0
  for _ in 0..200 {
    var ledger = Ledger()
    for n in 0..100 {
      receipt = odds.draw(Request { id: "{n}", policy: b_one_in(100), slots }, () => rng.next())
      ledger.add_receipt(receipt)
      for action in receipt.shown {
        value = level + if rng.chance(0.5) { 0.5 } else { -0.5 }
        ledger.add_reward(Reward { id: "{n}/{action}", receipt_id: "{n}", value, action })
      }
    }

    totals = totals_of(ledger, b_one_in(10))
    figures = [
      (estimate_of(ledger, b_one_in(10)).reweighted, level * F64(slots)),
      (totals.reweighted, level * F64(slots)),
      (position_of(totals, slots - 1).reweighted, level),
    ]

    if figures.all(((mean, _)) => mean.standard_error is not none) { given += 1 }
    if figures.any(((mean, truth)) => is_far_off(mean, truth)) { misses += 1 }
  }

  expect misses <= 2 and given == 200
}
