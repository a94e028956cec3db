// What a list's chance has to be, and which policies can be followed. Nothing here is compiled.
part of policy

pub spec fn Policy.eligible(self) -> [Action] { @actions.filter(action => not action.is_excluded) }

// The actions that could follow these in a list.
pub spec fn Policy.left_after(self, list: [Text]) -> [Action] {
  claim every action in result {
    @actions.has(action) and not action.is_excluded and not list.has(action.id)
  }

  last = list.last() else return @eligible()
  @left_after(list[..list.size - 1]).filter(action => action.id != last)
}

// A list's chance is the product of its positions' chances, each given the actions before it.
pub spec fn Policy.gives(self, list: [Text], chance: Chance) -> Bool {
  chance.is_exactly(@winning_ways(list), @all_ways(list))
}

pub spec fn Policy.winning_ways(self, list: [Text]) -> Int {
  last = list.last() else return 1
  earlier = list[..list.size - 1]
  left = @left_after(earlier)
  winner = left.first_where(action => action.id == last) else return 0
  @winning_ways(earlier) * tickets_due(scores_of(left), @rule, @floor, winner.score)
}

pub spec fn Policy.all_ways(self, list: [Text]) -> Int {
  if list.is_empty() { return 1 }
  earlier = list[..list.size - 1]
  @all_ways(earlier) * tickets_in_all(scores_of(@left_after(earlier)), @rule, @floor)
}

// After this list, there are `total` tickets, which are handed out in order, and `id` holds this
// one.
pub spec fn Policy.picks(self, list: [Text], ticket: Int, total: Int, id: Text) -> Bool {
  opaque

  left = @left_after(list)
  scores = scores_of(left)
  held = scores.map(score => tickets_due(scores, @rule, @floor, score))
  total == tickets_in_all(scores, @rule, @floor) and any at, action in left {
    action.id == id and held[..at].sum() <= ticket < held[..at].sum() + held[at]
  }
}

pub spec fn scores_of(actions: [Action]) -> [Int] { actions.map(action => action.score) }

pub spec fn Policy.allows(self, id: Str) -> Bool {
  (any action in @actions { action.id == id }) and every action in @actions {
    if action.id == id { not action.is_excluded }
  }
}

pub spec fn Policy.can_fill(self, slots: Int) -> Bool {
  are_distinct(@actions)
    and @eligible().size >= slots
    and @eligible().size * @floor.numerator <= @floor.denominator
    and (@rule == :best or are_proportions(@eligible()))
}

pub spec fn has_no_repeats(ids: [Text]) -> Bool {
  every i in 0..ids.size {
    every j in 0..i { ids[i] != ids[j] }
  }
}

spec fn are_distinct(actions: [Action]) -> Bool {
  every i in 0..actions.size {
    every j in 0..i { actions[i].id != actions[j].id }
  }
}

spec fn are_proportions(actions: [Action]) -> Bool {
  (every action in actions { action.score >= 0 })
    and actions.sum(action => action.score) <= Int.max_value()
}
