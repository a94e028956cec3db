// Rewards that come before their receipts.
import odds { Ledger, LedgerError, PositionError, Receipt, Reward }
import ./helpers { always_b, b_one_in, estimate_of, expect_means, receipt_of, rounded, totals_of }

fn showing(id: Str, list: List<Text>) -> Receipt { receipt_of(id, b_one_in(10), list) }

fn r1() -> Receipt { showing("r1", ["b"]) }

fn r2() -> Receipt { showing("r2", ["a"]) }

fn w() -> Reward {
  Reward { id: "w", receipt_id: "r1", value: 1.0, action: "b" }
}

// Both evaluations give these means for always b, from this many receipts.
fn expect_answers(ledger: Ledger, receipts: Int, expected: Str) {
  expect estimate_of(ledger, always_b()).evidence.receipts == receipts
  expect_means(ledger, always_b(), expected)
}

fn expect_logged(ledger: Ledger, value: F64) {
  expect estimate_of(ledger, b_one_in(10)).logged.value == value
  expect totals_of(ledger, b_one_in(10)).logged.value == value
}

test "a reward waits, and counts once its receipt comes" {
  var ledger = Ledger()
  ledger.add_reward_or_wait(w())
  expect ledger.waiting() == [w()] and ledger.rewards.is_empty()
  expect odds.evaluate(ledger, _ => always_b()) is :no_evidence
  expect odds.evaluate_by_position(ledger, _ => always_b()) is :no_evidence

  ledger.add_receipt(r1())
  expect ledger.waiting().is_empty() and ledger.rewards.values() == [w()]
  expect_answers(ledger, 1, "10.000000, 1.000000, 1.000000")
}

test "a repeat changes nothing, before or after the receipt" {
  var ledger = Ledger()
  for _ in 0..3 { ledger.add_reward_or_wait(w()) }
  expect ledger.waiting() == [w()]

  for _ in 0..2 { ledger.add_receipt(r1()) }
  ledger.add_reward_or_wait(w())
  ledger.add_reward(w())
  expect ledger.waiting().is_empty() and ledger.rewards.values() == [w()]
  expect_answers(ledger, 1, "10.000000, 1.000000, 1.000000")
}

test "a reward whose receipt never comes changes no answer" {
  x = Reward { id: "x", receipt_id: "r9", value: 100.0 }
  early: List<Reward> = if each(true, false) { [x] } else { [] }
  var ledger = Ledger()
  for reward in early { ledger.add_reward_or_wait(reward) }
  ledger.add_receipt(r1())
  ledger.add_receipt(r2())
  ledger.add_reward_or_wait(w())
  expect ledger.waiting() == early
  expect_answers(ledger, 2, "5.000000, 1.000000, 0.500000 ± 0.500000")
}

test "a waiting reward's id is taken" {
  var ledger = Ledger()
  ledger.add_receipt(r2())
  ledger.add_reward_or_wait(w())
  for other in [
    Reward { ..w(), value: 2.0 },
    Reward { ..w(), action: none },
    Reward { ..w(), receipt_id: "r2" },
    Reward { ..w(), receipt_id: "r2", action: "a" },
  ] {
    expect ledger.add_reward_or_wait(other) fails LedgerError.conflicting_reward("w")
    expect ledger.add_reward(other) fails LedgerError.conflicting_reward("w")
  }

  expect ledger.add_reward(w()) fails LedgerError.unknown_receipt("r1")
  for id in ["v", "w"] {
    endless = Reward { id, receipt_id: "r1", value: each(F64.infinity(), 0.0 / 0.0) }
    expect ledger.add_reward_or_wait(endless) fails LedgerError.reward_not_finite(id)
  }

  expect ledger.waiting() == [w()] and ledger.rewards.is_empty()
}

test "rewards that waited count at their actions' positions" {
  var ledger = Ledger()
  ledger.add_reward_or_wait(Reward { id: "x", receipt_id: "r", value: 1.0, action: "a" })
  ledger.add_reward_or_wait(Reward { id: "y", receipt_id: "r", value: 2.0, action: "b" })
  ledger.add_receipt(showing("r", ["a", "b"]))
  expect odds.evaluate(ledger, _ => b_one_in(10)) is :estimated(whole) and whole.logged.value == 3.0
  expect odds.evaluate_by_position(ledger, _ => b_one_in(10)) is :estimated(total)
    and total.positions is [:estimated(first), :estimated(second)]
    and [first.logged.value, second.logged.value, total.logged.value] == [1.0, 2.0, 3.0]
}

test "rewards are listed as they came, and added when their receipts are" {
  var ledger = Ledger()
  for (id, receipt_id) in [("x", "r2"), ("y", "r1"), ("z", "r2")] {
    ledger.add_reward_or_wait(Reward { id, receipt_id, value: 1.0 })
  }

  expect ledger.waiting().map(reward => reward.id) == ["x", "y", "z"]
  expect odds.evaluate_by_position(ledger, _ => b_one_in(10)) is :no_evidence

  ledger.add_receipt(showing("r1", ["a", "b"]))
  expect ledger.waiting().map(reward => reward.id) == ["x", "z"]

  ledger.add_receipt(showing("r2", ["a", "b"]))
  expect ledger.waiting().is_empty() and ledger.rewards.keys() == ["y", "x", "z"]
  expect odds.evaluate(ledger, _ => b_one_in(10)) is :estimated(whole)
    and rounded([whole.logged]) == "1.500000 ± 0.500000"
  expect odds.evaluate_by_position(ledger, _ => b_one_in(10)) fails PositionError.unnamed_reward(
    "y"
  )
}

test "a waiting reward whose action wasn't shown is set aside, and the others count" {
  unseen = Reward { id: "u", receipt_id: "r1", value: 100.0, action: "a" }
  var ledger = Ledger()
  ledger.add_reward_or_wait(unseen)
  ledger.add_reward_or_wait(w())
  ledger.add_receipt(r1())
  expect ledger.waiting().is_empty() and ledger.rewards.values() == [w()]
  expect_answers(ledger, 1, "10.000000, 1.000000, 1.000000")

  // From here on, it's as if it had come late and been refused then.
  expect ledger.add_reward_or_wait(unseen) fails LedgerError.action_not_shown("u")
  ledger.add_reward_or_wait(Reward { ..unseen, action: "b" })
  expect ledger.rewards.keys() == ["w", "u"] and ledger.refused == [unseen]
}

test "a ledger is the same whether a reward came early or late" {
  var early = Ledger(), late = Ledger()
  early.add_reward_or_wait(w())
  expect early != late

  early.add_receipt(r1())
  late.add_receipt(r1())
  late.add_reward(w())
  expect early == late
}

fn add_all(edit ledger: Ledger, receipts: [Receipt], rewards: [Reward]) {
  for receipt in receipts { ledger.add_receipt(receipt) }
  for reward in rewards { ledger.add_reward(reward) }
}

test "ledgers are equal whatever the order of delivery, unless one lists a refused reward" {
  (first, second) = (showing("r1", ["a"]), showing("r2", ["b"]))
  x = Reward { id: "x", receipt_id: "r1", value: 1.0 }
  y = Reward { id: "y", receipt_id: "r2", value: 2.0 }
  unseen = Reward { id: "u", receipt_id: "r1", value: 1.0, action: "b" }
  var forward = Ledger(), backward = Ledger(), with_refusal = Ledger()
  add_all(edit forward, [first, second], [x, y])
  add_all(edit backward, [second, first], [y, x])
  with_refusal.add_reward_or_wait(unseen)
  add_all(edit with_refusal, [first, second], [x, y])

  expect forward == backward
  expect with_refusal != forward and with_refusal != backward and with_refusal.refused == [unseen]
  for ledger in [forward, backward, with_refusal] {
    expect rounded([estimate_of(ledger, b_one_in(10)).logged]) == "1.500000 ± 0.500000"
  }
}

test "a reward with a mistyped receipt is withdrawn, and its correction counts" {
  mistyped = Reward { ..w(), receipt_id: "rl" }
  var ledger = Ledger()
  ledger.add_receipt(r1())
  untouched = copy ledger
  ledger.add_reward_or_wait(mistyped)
  expect ledger.add_reward_or_wait(w()) fails LedgerError.conflicting_reward("w")

  expect ledger.withdraw("w") == mistyped
  expect ledger.waiting().is_empty() and ledger.refused.is_empty() and ledger == untouched

  ledger.add_reward_or_wait(w())
  expect_logged(ledger, 1.0)

  corrected = copy ledger
  expect ledger.withdraw(each("w", "never used", "r1")) is none and ledger == corrected
}

test "the others keep their order, and a withdrawn reward that's added again is new" {
  x = Reward { ..w(), id: "x", value: 1.0 }
  y = Reward { ..w(), id: "y", value: 2.0 }
  z = Reward { ..w(), id: "z", value: 4.0 }
  var ledger = Ledger()
  for reward in [x, y, z] { ledger.add_reward_or_wait(reward) }
  expect ledger.withdraw("y") == y and ledger.waiting() == [x, z]

  ledger.add_reward_or_wait(y)
  expect ledger.waiting() == [x, z, y]

  expect ledger.withdraw("x") == x
  ledger.add_receipt(r1())
  expect ledger.rewards.values() == [z, y]
  expect ledger.waiting().is_empty() and ledger.refused.is_empty()
  expect_logged(ledger, 6.0)
}

test "a refused reward can't be withdrawn, and stays listed when another with its id is" {
  unseen = Reward { ..w(), action: "a" }
  var ledger = Ledger()
  ledger.add_reward_or_wait(unseen)
  ledger.add_receipt(r1())
  expect ledger.withdraw("w") is none

  moved = Reward { ..unseen, receipt_id: "r2" }
  ledger.add_reward_or_wait(moved)
  expect ledger.withdraw("w") == moved and ledger.refused == [unseen]
}
