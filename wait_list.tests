fn reward_of(id: Str, receipt_id: Str) -> Reward { Reward { id, receipt_id, value: 1.0 } }

fn list_of(pairs: [(Str, Str)]) -> WaitList {
  var list = WaitList()
  for (id, receipt_id) in pairs { list.add(reward_of(id, receipt_id)) }
  list
}

test "the rest keep their order when a receipt's rewards are released" {
  var list = list_of([("v", "r1"), ("w", "r2"), ("x", "r1"), ("y", "r3"), ("z", "r2")])
  expect list.release("r1").map(reward => reward.id) == ["v", "x"]
  expect list.release("r1").is_empty() and list.get("v") is none

  list.add(reward_of("u", "r3"))
  list.add(reward_of("w", "r2"))
  expect list.in_order().map(reward => reward.id) == ["w", "y", "z", "u"]
}

test "the rest keep their order when one is withdrawn" {
  var list = list_of([("w", "r1"), ("x", "r1"), ("y", "r1"), ("z", "r1")])
  expect list.withdraw("w") == reward_of("w", "r1") and list.withdraw("w") is none
  expect list.in_order().map(reward => reward.id) == ["x", "y", "z"]
  expect list.release("r1").map(reward => reward.id) == ["x", "y", "z"]
}

test "wait lists are equal if they list the same, whatever has come and gone" {
  var list = list_of([("x", "r1"), ("y", "r2"), ("z", "r3")])
  _ = list.release("r1")
  expect list == list_of([("y", "r2"), ("z", "r3")])
  expect list != list_of([("z", "r3"), ("y", "r2")])
}

type RewardNumber = Int where 0 <= it < 10
type ReceiptNumber = Int where 0 <= it < 4
type Step = add(RewardNumber, ReceiptNumber) | release(ReceiptNumber) | withdraw(RewardNumber)

test "any run of steps leaves what a plain list would hold" (steps: List<Step>) {
  var list = WaitList(), plain = List<Reward>()
  for step in steps {
    match step {
      :add(id, receipt) => {
        reward = reward_of("{id}", "r{receipt}")
        list.add(reward)
        if not plain.any(kept => kept.id == reward.id) { plain.push(reward) }
      }
      :release(receipt) => {
        expect list.release("r{receipt}") == plain.filter(kept => kept.receipt_id == "r{receipt}")
        plain.retain(kept => kept.receipt_id != "r{receipt}")
      }
      :withdraw(id) => {
        expect list.withdraw("{id}") == plain.first_where(kept => kept.id == "{id}")
        plain.retain(kept => kept.id != "{id}")
      }
    }

    expect list.in_order() == plain
    expect list.by_receipt.all((_, rewards) => not rewards.is_empty())
    for id in 0..10 {
      expect list.get("{id}") == plain.first_where(kept => kept.id == "{id}")
    }
  }
}
