// Evaluates by position at the sizes that README.md promises, and at the limits of what's allowed.
import odds { Action, Floor, Ledger, Policy, Request, Reward, Rule }
import random

// With scores this close, best-wins policies have many ties, which cost the most.
fn any_policy(rule: Rule, size: Size, seed: Int) -> Policy {
  var rng = random.new(seed)
  actions = List.filled_by(size, n => Action { id: "item-{n}", score: rng.below(size / 2) })
  Policy { actions, floor: Floor(1, 2 * size), rule }
}

// Every action that's shown earns 1, so any policy earns as much as it has slots.
fn check_size(receipts: Int, rule: Rule, size: Size, slots: Int) {
  var rng = random.new(1), ledger = Ledger()
  for n in 0..receipts {
    request = Request { id: "{n}", policy: any_policy(rule, size, n), slots }
    receipt = odds.draw(request, () => rng.next())
    ledger.add_receipt(receipt)
    for action in receipt.shown {
      ledger.add_reward(Reward { id: "{n}/{action}", receipt_id: "{n}", value: 1.0, action })
    }
  }

  start = Clock.monotonic()
  answer = odds.evaluate_by_position(ledger, request => {
    any_policy(rule, size, receipts + (request.id.to_int() else panic("an id is a number")))
  })

  time = Clock.monotonic() - start
  Console.print("{receipts} receipts, {rule.name}, {size} actions, {slots} slots: {time}")
  :estimated(estimate) = answer else panic("every receipt matches")
  if not estimate.normalized.value.is_near(F64(slots), 1e-9) { panic("the total is wrong") }
  if time >= 1m { panic("it took too long") }
}

fn main() {
  check_size(10_000, :best, 100, 10)
  check_size(10_000, :proportional, 20, 4)
  check_size(2, :best, 100_000, 12)
  check_size(2, :proportional, 99_999, 2)
  check_size(2, :proportional, 446, 3)
  check_size(2, :proportional, 16, 12)
}
