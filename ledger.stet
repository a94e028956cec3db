// Joins rewards to receipts. Logs and queues often deliver a record twice, so a repeat is harmless.
import ./receipt { Receipt }
import ./reward { Reward }
import ./wait_list { WaitList }

// Each case holds the id of the receipt or the reward that it names.
pub type LedgerError =
  | conflicting_receipt(Text)
  | conflicting_reward(Text)
  | unknown_receipt(Text)
  | reward_not_finite(Text)
  | action_not_shown(Text)

pub LedgerError is Shown {
  fn text(self) -> Text {
    match self {
      :conflicting_receipt(id) => "a different receipt already has the id {id}"
      :conflicting_reward(id) => "a different reward already has the id {id}"
      :unknown_receipt(id) => "no receipt has the id {id}"
      :reward_not_finite(id) => "the value of the reward {id} isn't a finite number"
      :action_not_shown(id) => "the reward {id} names an action that its receipt doesn't show"
    }
  }
}

pub type Ledger {
  pub readonly receipts: Map<Text, Receipt>,
  pub readonly rewards: Map<Text, Reward>,
  // Rewards that waited for a receipt which turned out not to show their action. They don't count.
  pub readonly refused: List<Reward>,
  wait_list: WaitList,
}
  // Each is kept under its own id, so none can be here twice.
  claim every id, receipt in @receipts { receipt.request.id == id }
  claim every id, reward in @rewards { reward.id == id }
  claim every _, reward in @rewards { reward.value.is_finite() }

  // Each reward's receipt is here, and none is credited to an action that its visitor never saw.
  claim every _, reward in @rewards {
    @receipts.get(reward.receipt_id) is some(receipt) and can_earn(receipt, reward)
  }

  // A reward only waits while its receipt is missing, and it doesn't count yet.
  claim every id: Text {
    if @wait_list.get(id) is some(reward) {
      reward.value.is_finite() and not @receipts.has(reward.receipt_id) and not @rewards.has(id)
    }
  }

  // No reward is lost by coming early, unless it's withdrawn. It's only refused if it would have
  // been had it come late.
  claim every reward in @refused {
    @receipts.get(reward.receipt_id) is some(receipt) and not can_earn(receipt, reward)
  }

  claim every method except [withdraw] {
    every id: Text {
      if (old @wait_list).get(id) is some(reward) {
        @wait_list.get(id) == reward or @rewards.get(id) == reward or @refused.has(reward)
      }
    }
  }

  // Nothing is ever dropped or replaced, or a later repeat would count again.
  claim every method {
    (every id, receipt in old @receipts { @receipts.get(id) == receipt })
      and every id, reward in old @rewards { @rewards.get(id) == reward }
  }

pub Ledger is Equal

pub fn Ledger.new() -> Ledger {
  claim result.receipts.is_empty() and result.rewards.is_empty() and result.refused.is_empty()
  claim every id: Text { result.wait_list.get(id) is none }

  Ledger { receipts: Map(), rewards: Map(), refused: [], wait_list: WaitList() }
}

// Adds a receipt, unless it's here already. Add those that earned nothing too, since they count
// as 0. The rewards that wait for it are added too, in the order in which they came.
pub fn Ledger.add_receipt(edit self, take receipt: Receipt) fails LedgerError {
  spec new = old receipt
  spec known = (old @receipts).get(new.request.id)

  claim fails == (known is some(other) and other != new)
  claim if succeeds { @receipts.get(new.request.id) == new }
  claim if known is not none { identical(self, old self) }
  claim every id: Text {
    id == new.request.id or @receipts.get(id) == (old @receipts).get(id)
  }

  // Its waiting rewards go after all the others, in order. No other reward is added or stops
  // waiting.
  spec waited = (old @wait_list).waiting_for(new.request.id)
  claim if waited.is_empty() { identical(@rewards, old @rewards) }
  claim if succeeds {
    identical(
      @rewards.values(),
      (old @rewards).values() + waited.filter(reward => can_earn(new, reward)),
    ) and identical(@refused, old @refused + waited.filter(reward => not can_earn(new, reward)))
  }

  claim identical(
    @wait_list.queue,
    (old @wait_list).queue.filter(reward => reward.receipt_id != new.request.id),
  )

  id = copy receipt.request.id
  if @receipts.get(id) is some(kept) {
    // Nothing waits for a receipt that's here.
    prove if waited.first() is some(first) { identical(@wait_list.get(first.id), some(first)) }
    prove waited.is_empty()
    if kept != receipt { fail :conflicting_receipt(id) }
    return
  }

  early = @wait_list.release(id)
  @receipts[id] = receipt

  // A bad reward mustn't cost the ledger a receipt, and its sender is no longer here to be told.
  spec start = self
  for at, reward in early {
    invariant identical(@receipts, start.receipts) and identical(@wait_list, start.wait_list)
    invariant every later in early[at..] { not @rewards.has(later.id) }
    invariant every done in early[..at] { @rewards.get(done.id) == done or @refused.has(done) }
    invariant identical(
      @rewards.values(),
      start.rewards.values() + early[..at].filter(each => can_earn(new, each)),
    )
    invariant identical(
      @refused,
      start.refused + early[..at].filter(each => not can_earn(new, each)),
    )

    @add_reward(reward) catch _ { @refused.push(reward) }
  }
}

// Adds a reward, unless it's here already. Its receipt has to be added first.
pub fn Ledger.add_reward(edit self, reward: Reward) fails LedgerError {
  spec known = (old @rewards).get(reward.id)

  claim succeeds
    == (reward.value.is_finite()
      and @receipts.get(reward.receipt_id) is some(earner)
      and can_earn(earner, reward)
      and (known is none or known == reward)
      and (old @wait_list).get(reward.id) is none)
  claim identical(@receipts, old @receipts)
  claim identical(@wait_list, old @wait_list) and identical(@refused, old @refused)
  claim if fails or known is not none { identical(self, old self) }

  // A new reward is added once, after all the others, which stay as they were.
  claim if succeeds and known is none {
    identical(@rewards.values(), (old @rewards).values() + [reward])
  }

  if not reward.value.is_finite() { fail :reward_not_finite(reward.id) }
  if @rewards.get(reward.id) is some(kept) {
    if kept != reward { fail :conflicting_reward(reward.id) }
    return
  }

  if @wait_list.get(reward.id) is some(waiting) and waiting != reward {
    fail :conflicting_reward(reward.id)
  }

  receipt = @receipts.get(reward.receipt_id) else fail :unknown_receipt(reward.receipt_id)
  if reward.action is some(action) and not receipt.shown.has(action) {
    fail :action_not_shown(reward.id)
  }

  @rewards[reward.id] = reward
}

// Does what `add_reward` does, but if the receipt isn't here yet, the reward waits for it.
pub fn Ledger.add_reward_or_wait(edit self, reward: Reward) fails LedgerError {
  spec is_early = not (old @receipts).has(reward.receipt_id)
  spec known = (old @rewards).get(reward.id) else (old @wait_list).get(reward.id)

  claim succeeds
    == (reward.value.is_finite()
      and (known is none or known == reward)
      and (@receipts.get(reward.receipt_id) is not some(earner) or can_earn(earner, reward)))
  claim if fails or known is not none { identical(self, old self) }

  // Evaluations read only the receipts and the rewards, so a reward that waits changes no answer.
  claim identical(@receipts, old @receipts) and identical(@refused, old @refused)
  claim if is_early {
    identical(@rewards, old @rewards)
  } else {
    identical(@wait_list, old @wait_list)
  }

  claim if succeeds and known is none and not is_early {
    identical(@rewards.values(), (old @rewards).values() + [reward])
  }

  claim if succeeds and known is none and is_early {
    @wait_list.get(reward.id) == reward
      and identical(@wait_list.queue, (old @wait_list).queue + [reward])
  }

  @add_reward(reward) catch :unknown_receipt(_) { @wait_list.add(reward) }
}

// Takes back the waiting reward that has this id, which is then free. Returns none, and changes
// nothing, if none is waiting, so a reward that counts can't be withdrawn.
pub fn Ledger.withdraw(edit self, reward_id: Str) -> Reward? {
  claim identical(result, (old @wait_list).get(reward_id))
  claim if result is none { identical(self, old self) }

  // It's then in none of the lists, and its id is free.
  claim if result is some(reward) {
    @wait_list.get(reward_id) is none and not @rewards.has(reward_id) and not @refused.has(reward)
  }

  // The others go on waiting, in the same order, and nothing else changes.
  claim identical(@wait_list.queue, (old @wait_list).queue.filter(each => each.id != reward_id))
  claim every id: Text {
    id == reward_id or identical(@wait_list.get(id), (old @wait_list).get(id))
  }

  claim identical(@receipts, old @receipts) and identical(@rewards, old @rewards)
  claim identical(@refused, old @refused)

  @wait_list.withdraw(reward_id)
}

// Returns the rewards that are waiting for their receipts, in the order in which they first came.
pub fn Ledger.waiting(self) -> List<Reward> {
  claim identical(result, @wait_list.queue)
  claim every reward in result { @wait_list.get(reward.id) == reward }
  claim every id: Text {
    (@wait_list.get(id) is not none) == any reward in result { reward.id == id }
  }

  @wait_list.in_order()
}

// Returns the values of each receipt's rewards, by the receipt's id. One that has none is left out.
internal fn Ledger.values_by_receipt(self) -> Map<Str, List<F64>> {
  claim every id: Text { identical(result.get(id) else [], @earned_by(id)) }

  var values = Map<Str, List<F64>>()
  for _, reward in @rewards {
    values.get_or_insert(reward.receipt_id, []).push(reward.value)
  }

  values
}

pub spec fn Ledger.earned_by(self, id: Str) -> [F64] {
  @rewards.values().filter(reward => reward.receipt_id == id).map(reward => reward.value)
}

// The reward names no action, or one that the receipt shows.
spec fn can_earn(receipt: Receipt, reward: Reward) -> Bool {
  reward.action is not some(action) or receipt.shown.has(action)
}
