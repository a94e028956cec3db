// Holds the rewards that came before their receipts. Adding one, withdrawing one and releasing a
// receipt's don't have to look at the others.
import ./ledger
import ./reward { Reward }

// A removal moves the last reward into the gap, so each has a numbered turn to keep its order.
type Place { receipt_id: Text, at: Size, turn: Int }

pub type WaitList {
  // Each receipt's rewards, in any order.
  by_receipt: Map<Text, List<Reward>>,
  // Where each of those is, by its own id.
  places: Map<Text, Place>,
  next_turn: Int,
  // The plain list that all this stands for.
  pub readonly queue: ProofOnly<List<Reward>>,
}
  // Each reward has a place that leads to it, and there are no other places.
  claim every receipt_id, rewards in @by_receipt {
    every at, reward in rewards {
      reward.receipt_id == receipt_id
        and @places.get(reward.id) is some(place)
        and place.receipt_id == receipt_id
        and place.at == at
    }
  }

  claim every id, place in @places {
    @by_receipt.get(place.receipt_id) is some(rewards)
      and place.at < rewards.size
      and rewards[place.at].id == id
  }

  // The queue has just those rewards, by their turns.
  claim every reward in @queue {
    @places.get(reward.id) is some(place)
      and place.turn < @next_turn
      and identical(@by_receipt[place.receipt_id][place.at], reward)
  }

  claim every id, _ in @places {
    any reward in @queue { reward.id == id }
  }
  claim every j in 0..@queue.size {
    every i in 0..j { @places[@queue[i].id].turn < @places[@queue[j].id].turn }
  }

// The turns depend on what has come and gone, which callers can't see.
pub WaitList is Equal {
  fn equals(self, other: Self) -> Bool { @in_order() == other.in_order() }
}

pub fn WaitList.new() -> WaitList {
  claim every id: Text { result.get(id) is none }

  WaitList { by_receipt: Map(), places: Map(), next_turn: 0, queue: proof_only([]) }
}

pub fn WaitList.get(self, id: Str) -> read Reward? {
  place = try @places.get(id)
  @by_receipt[place.receipt_id][place.at]
}

pub spec fn WaitList.waiting_for(self, receipt_id: Str) -> [Reward] {
  @queue.filter(reward => reward.receipt_id == receipt_id)
}

spec fn WaitList.turn_of(self, reward: Reward) -> Int {
  if @places.get(reward.id) is some(place) { place.turn } else { 0 }
}

// Adds a reward, unless one with its id is here already.
pub fn WaitList.add(edit self, reward: Reward) {
  spec is_new = (old self).get(reward.id) is none

  claim is_new or identical(self, old self)
  claim if is_new { identical(@queue, old @queue + [reward]) }
  claim if is_new { identical(@get(reward.id), some(reward)) }
  claim every id: Text { id == reward.id or identical(@get(id), (old self).get(id)) }

  if @places.has(reward.id) { return }
  edit rewards = @by_receipt.get_or_insert(reward.receipt_id, [])
  @places[reward.id] = Place { receipt_id: reward.receipt_id, at: rewards.size, turn: @next_turn }
  rewards.push(reward)
  @next_turn += 1
  @queue = proof_only(@queue + [reward])
}

// Removes the rewards that wait for this receipt, and returns them in the order in which they came.
pub fn WaitList.release(edit self, receipt_id: Str) -> List<Reward> {
  claim identical(result, (old self).waiting_for(receipt_id))
  claim identical(@queue, (old @queue).filter(reward => reward.receipt_id != receipt_id))
  claim every reward in result {
    reward.receipt_id == receipt_id and identical((old self).get(reward.id), some(reward))
  }

  claim every at, reward in result {
    every earlier in result[..at] { earlier.id != reward.id }
  }

  claim every id: Text {
    if (old self).get(id) is some(reward) and reward.receipt_id == receipt_id {
      @get(id) is none and any released in result { identical(released, reward) }
    } else {
      identical(@get(id), (old self).get(id))
    }
  }

  var rewards = @by_receipt.swap_remove(receipt_id) else return []
  rewards.sort_by_int(reward => @places[reward.id].turn)
  proof same_members_sorted(
    rewards,
    (old self).waiting_for(receipt_id),
    (a, b) => (old self).turn_of(a) < (old self).turn_of(b),
  )
  for reward in rewards { @places.swap_remove(reward.id) }
  @queue = proof_only(@queue.filter(reward => reward.receipt_id != receipt_id))
  rewards
}

// Removes the reward that has this id, and returns it.
pub fn WaitList.withdraw(edit self, id: Str) -> Reward? {
  claim identical(result, (old self).get(id)) and @get(id) is none
  claim if result is none { identical(self, old self) }
  claim every other: Text { other == id or identical(@get(other), (old self).get(other)) }
  claim identical(@queue, (old @queue).filter(reward => reward.id != id))

  place = try @places.swap_remove(id)
  @queue = proof_only(@queue.filter(reward => reward.id != id))
  edit rewards = @by_receipt[place.receipt_id]
  reward = rewards.swap_remove(place.at)
  if rewards.get(place.at) is some(moved) { @places[moved.id].at = place.at }

  // A mistyped receipt never comes to release its list.
  if rewards.is_empty() { @by_receipt.swap_remove(place.receipt_id) }
  reward
}

// Returns all the rewards, in the order in which they came.
pub fn WaitList.in_order(self) -> List<Reward> {
  claim identical(result, @queue)
  claim every reward in result { identical(@get(reward.id), some(reward)) }
  claim every id: Text {
    (@get(id) is not none) == any reward in result { reward.id == id }
  }

  var places = @places.values()
  places.sort_by_int(place => place.turn)
  rewards = places.map(place => @by_receipt[place.receipt_id][place.at])
  proof same_members_sorted(rewards, @queue, (a, b) => @turn_of(a) < @turn_of(b))
  rewards
}
