// A log that says little about a policy must never look as if it said a lot.
import odds { Estimate, Floor, Ledger, Policy, Request, Reward }
import random { Rng }
import ./model { large_policy }

// Draws this many lists, and gives each a reward that's near its true worth.
fn logged_by(logger: Policy, slots: Int, draws: Int, edit rng: Rng) -> Ledger {
  var ledger = Ledger()
  for n in 0..draws {
    receipt = odds.draw(Request { id: "{n}", policy: logger, slots }, () => rng.next())
    value = worth_of(receipt.shown[0]) + rng.float() - 0.5
    ledger.add_receipt(receipt)
    ledger.add_reward(Reward { id: "{n}", receipt_id: "{n}", value })
  }

  ledger
}

fn worth_of(id: Str) -> F64 {
  if id == "item 0" { 0.5 } else { 0.2 }
}

fn has_error(estimate: Estimate) -> Bool {
  estimate.reweighted.standard_error is not none or estimate.normalized.standard_error is not none
}

test "a floor that's too small to matter adds no confidence" (seed: Int) {
  var rng = random.new(seed)
  size = 2 + rng.below(4)
  logger = Policy { ..large_policy(size, edit rng), floor: Floor(1, size + rng.below(30)) }
  ledger = logged_by(logger, 1 + rng.below(size), 1 + rng.below(30), edit rng)
  strict = Policy { ..large_policy(size, edit rng), floor: Floor(0, 1) }
  loose = Policy { ..strict, floor: Floor(1, 1_000_000_000_000_000) }
  :estimated(after) = odds.evaluate(ledger, _ => loose) else panic("every receipt matches")
  if odds.evaluate(ledger, _ => strict) is :estimated(before) {
    expect (after.evidence.effective_size - before.evidence.effective_size).abs() < 1e-3
    expect has_error(before) or not has_error(after)
  }
}
