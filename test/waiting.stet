// A long wait list mustn't make adding or withdrawing slow.
import odds { Action, Floor, Ledger, Policy, Request, Reward }
import random

const rewards = 200_000

// Each reward is 1, and they're dealt out evenly to the receipts.
fn reward_for(n: Int, receipts: Int) -> Reward {
  Reward { id: "w{n}", receipt_id: "r{n % receipts}", value: 1.0 }
}

// The receipts all come afterward.
fn check_wait(receipts: Int, is_reversed: Bool) {
  policy = Policy { actions: [Action { id: "a", score: 1 }], floor: Floor(0, 1) }
  start = Clock.monotonic()
  var rng = random.new(1), ledger = Ledger()
  for n in 0..rewards { ledger.add_reward_or_wait(reward_for(n, receipts)) }
  if ledger.waiting().size != rewards { panic("a reward isn't waiting") }
  for n in 0..receipts {
    id = "r{if is_reversed { receipts - 1 - n } else { n }}"
    ledger.add_receipt(odds.draw(Request { id, policy }, () => rng.next()))
  }

  time = Clock.monotonic() - start
  order = if is_reversed { "in reverse" } else { "in order" }
  Console.print(
    "{rewards} rewards, then {receipts.with_noun("receipt", "receipts")} {order}: {time}"
  )
  if not ledger.waiting().is_empty() { panic("a reward is still waiting") }
  :estimated(estimate) = odds.evaluate(ledger, _ => policy) else panic("every receipt matches")
  if estimate.logged.value != F64(rewards / receipts) { panic("the logged mean is wrong") }
  if time >= 10s { panic("it took too long") }
}

// The receipts never come.
fn check_withdrawal(receipts: Int, is_reversed: Bool) {
  var ledger = Ledger()
  for n in 0..rewards { ledger.add_reward_or_wait(reward_for(n, receipts)) }
  start = Clock.monotonic()
  for n in 0..rewards {
    reward = reward_for(if is_reversed { rewards - 1 - n } else { n }, receipts)
    if ledger.withdraw(reward.id) != reward { panic("a reward didn't come back") }
  }

  time = Clock.monotonic() - start
  order = if is_reversed { "in reverse" } else { "in order" }
  Console.print(
    "{rewards} rewards for {receipts.with_noun("receipt", "receipts")}, withdrawn {order}: {time}"
  )
  if ledger != Ledger() { panic("something was left behind") }
  if time >= 10s { panic("it took too long") }
}

fn main() {
  check_wait(rewards, is_reversed: false)
  check_wait(rewards, is_reversed: true)
  check_wait(1, is_reversed: false)
  for receipts in [rewards, 1] {
    check_withdrawal(receipts, is_reversed: false)
    check_withdrawal(receipts, is_reversed: true)
  }
}
