// A log that says little about a policy must never look as if it said a lot.
import odds { Action, Estimate, Floor, Ledger, Policy, Request, Reward }
import random { Rng }
import ./helpers { click_log, estimate_of, is_far_off }
import ./model { large_policy }

// Draws this many lists, and gives each a reward that's near its true worth.
fn logged_by(logger: Policy, slots: Int, draws: Int, edit rng: Rng) -> Ledger {
  var ledger = Ledger()
  for n in 0..draws {
    receipt = odds.draw(Request { id: "{n}", policy: logger, slots }, () => rng.next())
    value = worth_of(receipt.shown[0]) + rng.float() - 0.5
    ledger.add_receipt(receipt)
    ledger.add_reward(Reward { id: "{n}", receipt_id: "{n}", value })
  }

  ledger
}

fn worth_of(id: Str) -> F64 {
  if id == "item 0" { 0.5 } else { 0.2 }
}

fn has_error(estimate: Estimate) -> Bool {
  estimate.reweighted.standard_error is not none or estimate.normalized.standard_error is not none
}

test "a floor that's too small to matter adds no confidence" (seed: Int) {
  var rng = random.new(seed)
  size = 2 + rng.below(4)
  logger = Policy { ..large_policy(size, edit rng), floor: Floor(1, size + rng.below(30)) }
  ledger = logged_by(logger, 1 + rng.below(size), 1 + rng.below(30), edit rng)
  strict = Policy { ..large_policy(size, edit rng), floor: Floor(0, 1) }
  loose = Policy { ..strict, floor: Floor(1, 1_000_000_000_000_000) }
  after = estimate_of(ledger, loose)
  match odds.evaluate(ledger, _ => strict) {
    :estimated(before) => {
      expect (after.evidence.effective_size - before.evidence.effective_size).abs() < 1e-3
      expect has_error(before) or not has_error(after)
    }
    :no_evidence => expect after.evidence.effective_size < 1.001 and not has_error(after)
    :unsupported(_) => panic("the logger has a floor")
  }
}

fn preferring(best: Int, floor: Floor) -> Policy {
  actions = List.filled_by(2, n => Action { id: "item {n}", score: if n == best { 1 } else { 0 } })
  Policy { actions, floor }
}

// The logger seldom shows item 0, and the policy shows it at least half the time.
test "from a log too small to a large one, a standard error is seldom far too small" {
  (draws, least_given) = each((30, 0), (100, 0), (200, 40), (1000, 98))
  floor = each(Floor(1, 2), Floor(1, 5), Floor(1, 1000))
  target = preferring(0, floor)
  share = 1.0 - F64(floor.numerator) / F64(floor.denominator)
  truth = share * worth_of("item 0") + (1.0 - share) * worth_of("item 1")
  var rng = random.new(draws), given = 0, misses = 0
  for _ in 0..100 {
    ledger = logged_by(preferring(1, Floor(1, 100)), 1, draws, edit rng)
    estimate = estimate_of(ledger, target)
    if has_error(estimate) { given += 1 }
    if is_far_off(estimate.normalized, truth) or is_far_off(estimate.reweighted, truth) {
      misses += 1
    }
  }

  expect misses <= 1 and given >= least_given
}

// Draws 300 logs of 1,000 visits that show item 0 once in 100, and tries always showing it. Returns
// how many logs gave a standard error, and how many missed the truth by over five of them.
fn tally_click_logs(usual_rate: F64, rare_rate: F64) -> (Int, Int) {
  logger = preferring(1, Floor(1, 100))
  target = preferring(0, Floor(0, 1))
  var rng = random.new(1), given = 0, misses = 0
  for _ in 0..300 {
    ledger =
      click_log(logger, 1000, edit rng, id => if id == "item 0" { rare_rate } else { usual_rate })
    :estimated(estimate) = odds.evaluate(ledger, _ => target) else continue
    if has_error(estimate) { given += 1 }
    if is_far_off(estimate.normalized, rare_rate) or is_far_off(estimate.reweighted, rare_rate) {
      misses += 1
    }
  }

  (given, misses)
}

test "at low click rates that are alike, a standard error is seldom far too small" {
  set_time_limit(120s)
  (usual_rate, rare_rate) = each((0.03, 0.05), (0.01, 0.02), (0.05, 0.01))
  (given, misses) = tally_click_logs(usual_rate, rare_rate)
  expect misses <= 3 and given >= 270
}

// README.md gives these figures as the limit of going by how the logger's rewards vary.
test "a standard error is more often too small for a rare action that's clicked far more" {
  set_time_limit(120s)
  (usual_rate, rare_rate, misses_in_100) = each((0.03, 0.3, 2), (0.01, 0.2, 12), (0.002, 0.1, 25))
  (_, misses) = tally_click_logs(usual_rate, rare_rate)
  expect misses.ceil_div(3) == misses_in_100
}
