import ./receipt { Request }
import ./tests/helpers { drawn, only }

fn receipt_for(id: Str, action: Str = "a") -> Receipt {
  drawn(Request { id, policy: only([action]) })
}

fn ledger_with_click() -> Ledger {
  var ledger = Ledger()
  ledger.add_receipt(receipt_for("r1"))
  ledger.add_receipt(receipt_for("r2"))
  ledger.add_reward(Reward { id: "click", receipt_id: "r1", value: 1.0 })
  ledger
}

test "a repeat changes nothing, but a second reward is added" {
  var ledger = ledger_with_click()
  ledger.add_receipt(receipt_for("r1"))
  ledger.add_reward(Reward { id: "click", receipt_id: "r1", value: 1.0 })
  expect ledger == ledger_with_click()

  ledger.add_reward(Reward { id: "another click", receipt_id: "r1", value: 1.0 })
  expect ledger.values_by_receipt().get("r1") == [1.0, 1.0]
    and not ledger.values_by_receipt().has("r2")
}

fn refusal(id: Str, receipt_id: Str, value: F64) -> Text {
  var ledger = ledger_with_click()
  ledger.add_reward(Reward { id, receipt_id, value }) catch e {
    return if ledger == ledger_with_click() { "{e}" } else { "changed" }
  }

  "accepted"
}

test refusal {
  "refund", "r1", -5.0         => "accepted"
  "click", "r1", 2.0           => "a different reward already has the id click"
  "click", "r2", 1.0           => "a different reward already has the id click"
  "sale", "r3", 1.0            => "no receipt has the id r3"
  "sale", "r1", F64.infinity() => "the value of the reward sale isn't a finite number"
  "sale", "r1", 0.0 / 0.0      => "the value of the reward sale isn't a finite number"
}

test "a reward may name an action that its own receipt shows, and no other" {
  policy = only(["a", "b", "c"])
  var ledger = Ledger()
  ledger.add_receipt(drawn(Request { id: "r", policy, slots: 2 }))
  ledger.add_receipt(receipt_for("another", "c"))
  before = copy ledger
  click = Reward { id: "w", receipt_id: "r", value: 1.0, action: "c" }
  expect ledger.add_reward(click) fails LedgerError.action_not_shown("w")
  expect ledger == before
  expect "{LedgerError.action_not_shown("w")}"
    == "the reward w names an action that its receipt doesn't show"

  ledger.add_reward(Reward { ..click, action: "a" })
  others: List<Text?> = ["b", "c", none]
  for action in others {
    expect ledger.add_reward(Reward { ..click, action }) fails LedgerError.conflicting_reward("w")
  }

  expect ledger.rewards.values() == [Reward { ..click, action: "a" }]
}

test "two draws can't share an id" {
  var ledger = ledger_with_click()
  expect ledger.add_receipt(receipt_for("r1", "b")) fails LedgerError.conflicting_receipt("r1")
  expect ledger == ledger_with_click()
  expect "{LedgerError.conflicting_receipt("r1")}" == "a different receipt already has the id r1"
}

// With so few ids, repeats and conflicts are common.
type Name = x | y | z
type ActionName = a | b

type Delivery =
  | receipt(Name, is_altered: Bool)
  | reward(Name, receipt: Name, is_altered: Bool, action: ActionName?, may_wait: Bool)
  | withdrawal(Name)

fn deliver(edit ledger: Ledger, reward: Reward, may_wait: Bool) {
  if may_wait { ledger.add_reward_or_wait(reward) } else { ledger.add_reward(reward) }
}

test "any run of deliveries leaves what plain lists would hold" (deliveries: List<Delivery>) {
  var ledger = Ledger(), receipts = List<Receipt>(), rewards = List<Reward>()
  var waiting = List<Reward>(), refused = List<Reward>()
  for delivery in deliveries {
    match delivery {
      :receipt(name, is_altered) => {
        receipt = receipt_for(name.name, if is_altered { "b" } else { "a" })
        if receipts.any(kept => kept.request.id == name.name and kept != receipt) {
          expect ledger.add_receipt(receipt) fails LedgerError.conflicting_receipt(name.name)
        } else {
          ledger.add_receipt(receipt)
          receipts.push_unique(receipt)
          for reward in waiting.filter(early => early.receipt_id == name.name) {
            if reward.action is some(action) and receipt.shown != [action] {
              refused.push(reward)
            } else {
              rewards.push(reward)
            }
          }

          waiting.retain(early => early.receipt_id != name.name)
        }
      }
      :reward(name, earner, is_altered, named, may_wait) => {
        value = F64(Int(name)) + if is_altered { 0.5 } else { 0.0 }
        var reward = Reward { id: name.name, receipt_id: earner.name, value }
        if named is some(action) { reward.action = action.name }
        if (rewards + waiting).any(kept => kept.id == reward.id and kept != reward) {
          expect deliver(edit ledger, reward, may_wait) fails LedgerError.conflicting_reward(
            reward.id
          )
        } else if not receipts.any(kept => kept.request.id == earner.name) {
          if may_wait {
            ledger.add_reward_or_wait(reward)
            waiting.push_unique(reward)
          } else {
            expect ledger.add_reward(reward) fails LedgerError.unknown_receipt(earner.name)
          }
        } else if named is some(action)
            and not receipts.has(receipt_for(earner.name, action.name)) {
          expect deliver(edit ledger, reward, may_wait) fails LedgerError.action_not_shown(
            reward.id
          )
        } else {
          deliver(edit ledger, reward, may_wait)
          rewards.push_unique(reward)
        }
      }
      :withdrawal(name) => {
        expect ledger.withdraw(name.name) == waiting.first_where(early => early.id == name.name)
        waiting.retain(early => early.id != name.name)
      }
    }

    expect ledger.receipts.values() == receipts and ledger.rewards.values() == rewards
    expect ledger.waiting() == waiting and ledger.refused == refused
  }
}
