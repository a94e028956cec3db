// Tries a new ranker on 100 logs of 10,000 rows of three items out of twenty. It's a script because
// a million draws are too many for a test.
import odds { Action, Floor, Ledger, Policy, Request, Reward }
import random { Rng }

const items = 20

// From 1% to 8% in the first position, half that in the second, and a third in the third.
fn click_rate(item: Int, position: Int) -> F64 {
  (0.01 + 0.07 * F64(item) / F64(items - 1)) / F64(position + 1)
}

// It prefers this item, and then those that follow it.
fn starting_at(first: Int, floor: Floor) -> Policy {
  actions =
    List.filled_by(items, item => Action { id: "{item}", score: -(item - first).floor_mod(items) })
  Policy { actions, floor }
}

fn log_of(logger: Policy, edit rng: Rng) -> Ledger {
  var ledger = Ledger()
  for n in 0..10_000 {
    receipt = odds.draw(Request { id: "{n}", policy: copy logger, slots: 3 }, () => rng.next())
    ledger.add_receipt(receipt)
    for position, action in receipt.shown {
      if rng.chance(click_rate(action.to_int() else panic("an id is a number"), position)) {
        ledger.add_reward(Reward { id: "{n}/{action}", receipt_id: "{n}", value: 1.0, action })
      }
    }
  }

  ledger
}

fn main() {
  // The logger shows the worst three items, so its rewards vary least, and raise an error least.
  // One ranker shows the next three, and the other the best three.
  firsts = [3, 17]
  var rng = random.new(8), covered = [0, 0]
  for _ in 0..100 {
    ledger = log_of(starting_at(0, Floor(1, 100)), edit rng)
    for ranker, first in firsts {
      target = starting_at(first, Floor(0, 1))
      :estimated(estimate) =
        odds.evaluate_by_position(ledger, _ => target) else panic("there's no estimate")
      var truth = 0.0
      for at, position in estimate.positions {
        truth += click_rate(first + at, at)
        :estimated(own) = position else panic("a position has no evidence")
        if not (60 <= own.evidence.matching <= 140) { panic("about 100 receipts should match") }
      }

      total = estimate.normalized
      if total.standard_error is some(error) and total.value.is_near(truth, 2.0 * error) {
        covered[ranker] += 1
      }
    }
  }

  Console.print("logs in 100 that have the truth within two errors: {covered}")
  if covered.any(count => count < 85) { panic("the errors are too small") }
}
