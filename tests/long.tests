// Every call that multiplies out a list's chance, on a list so long that the chance has tens of
// thousands of digits. Work that grows with the cube of the list runs past a test's limit on steps,
// so don't raise that limit here.
import bytes
import json
import odds { Action, Floor, Ledger, Policy, Receipt, Request, Rule }
import random

const slots = 1500

test "a very long list is drawn, read back and evaluated without a long wait" {
  var rng = random.new(9)
  actions = List.filled_by(slots, n => Action { id: "{n}", score: rng.below(1 << 50) })
  policy = Policy { actions, floor: Floor(1, Int.max_value()), rule: each(Rule.all) }
  receipt = odds.draw(Request { id: "r", policy, slots }, () => rng.next())
  expect policy.chance_of(receipt.shown) == receipt.chance
  expect json.decode<Receipt>(json.encode(receipt)) == receipt
  expect bytes.try_decode<Receipt>(bytes.encode(receipt)) == receipt

  var ledger = Ledger()
  ledger.add_receipt(receipt)
  expect odds.evaluate(ledger, _ => policy) is :estimated(estimate)
    and estimate.evidence.mean_weight == 1.0
}
