// Holds the rewards that came before their receipts. Neither adding one nor releasing a receipt's
// has to look at the others.
import ./ledger { Reward }

// A Map loses its order when an entry is removed, so each reward has a numbered turn.
type Place { receipt_id: Text, at: Size, turn: Int }

pub type WaitList {
  // Each receipt's rewards, in the order in which they came.
  by_receipt: Map<Text, List<Reward>>,
  // Where each of those is, by its own id.
  places: Map<Text, Place>,
  next_turn: Int,
}

// The turns depend on what has come and gone, which callers can't see.
pub WaitList is Equal {
  fn equals(self, other: Self) -> Bool { @in_order() == other.in_order() }
}

pub fn WaitList.new() -> WaitList { WaitList { by_receipt: Map(), places: Map(), next_turn: 0 } }

pub fn WaitList.get(self, id: Str) -> read Reward? {
  place = try @places.get(id)
  @by_receipt[place.receipt_id][place.at]
}

pub spec fn WaitList.waiting_for(self, receipt_id: Str) -> [Reward] {
  @by_receipt.get(receipt_id) else []
}

// Adds a reward, unless one with its id is here already.
pub fn WaitList.add(edit self, reward: Reward) {
  if @places.has(reward.id) { return }
  edit rewards = @by_receipt.get_or_insert(reward.receipt_id, [])
  @places[reward.id] = Place { receipt_id: reward.receipt_id, at: rewards.size, turn: @next_turn }
  rewards.push(reward)
  @next_turn += 1
}

// Removes the rewards that wait for this receipt, and returns them in the order in which they came.
pub fn WaitList.release(edit self, receipt_id: Str) -> List<Reward> {
  rewards = @by_receipt.swap_remove(receipt_id) else return []
  for reward in rewards { @places.swap_remove(reward.id) }
  rewards
}

// Returns all the rewards, in the order in which they came.
pub fn WaitList.in_order(self) -> List<Reward> {
  var places = @places.values()
  places.sort_by_int(place => place.turn)
  places.map(place => @by_receipt[place.receipt_id][place.at])
}
