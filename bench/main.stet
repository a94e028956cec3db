// Times each call on a large log. Its arguments are the numbers of receipts, actions and slots.
import json
import odds { Action, Floor, Ledger, Policy, Receipt, Request, Reward }
import random

fn timed<E>(title: Str, count: Int, work: fn() fails E) fails E {
  start = Clock.monotonic()
  work()
  micros = F64((Clock.monotonic() - start).micros()) / F64(count)
  Console.print("{title}: {micros.to_fixed(1)} µs a receipt")
}

fn main() -> u8 {
  [some(count), some(size), some(slots)] = Env.args().map(arg => arg.to_int()) else {
    Log.line("usage: bench RECEIPTS ACTIONS SLOTS")
    return 2
  }

  if count < 1 or not (1 <= slots <= size <= 1 << 32) {
    Log.line("there has to be a receipt, a slot, and an action for each slot")
    return 2
  }

  var rng = random.new(1), ledger = Ledger()
  actions = List.filled_by(size, n => Action { id: "item-{n}", score: 1 + rng.below(1_000_000) })
  logger = Policy { actions, floor: Floor(1, 10 * size), rule: :proportional }
  timed(
    "draw and file",
    count,
    () => for n in 0..count {
      receipt = odds.draw(Request { id: "r{n}", policy: logger, slots }, () => rng.next())
      action = copy receipt.shown[0]
      ledger.add_receipt(receipt)
      if rng.chance(0.1) {
        ledger.add_reward(Reward { id: "c{n}", receipt_id: "r{n}", value: 1.0, action })
      }
    },
  )

  timed(
    "write and read JSON",
    count,
    () => for _, receipt in ledger.receipts {
      if json.decode_strict<Receipt>(json.encode(receipt)) != receipt {
        panic("a receipt reads back")
      }
    },
  )

  timed("evaluate", count, () => {
    evaluation =
      odds.evaluate(ledger, request => Policy { ..request.policy, floor: Floor(1, 5 * size) })
    :estimated(estimate) = evaluation else panic("every receipt matches")
    Console.print("estimate {estimate.normalized.value.to_fixed(4)}, where the truth is 0.1")
  })

  timed("evaluate by position", count, () => {
    evaluation = odds.evaluate_by_position(ledger, request => Policy {
      ..request.policy,
      floor: Floor(1, 5 * size),
    })

    :estimated(estimate) = evaluation else panic("every receipt matches")
    Console.print("estimate {estimate.normalized.value.to_fixed(4)}, where the truth is 0.1")
  }) catch odds.PositionError(e) {
    Console.print("{e}")
  }

  0
}
