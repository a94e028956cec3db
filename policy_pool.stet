// Checks a policy, and keeps track of its actions while a list is drawn. Callers never see this.
part of policy

// The actions that can still be drawn for a list.
pub type Pool {
  pub readonly actions: List<Action>,
  pub readonly floor: Floor,
  pub readonly rule: Rule,
}
  claim are_distinct(@actions)
  claim @actions.size * @floor.numerator <= @floor.denominator
  claim @rule == :best or are_proportions(@actions)

pub fn Pool.new(policy: Policy, slots: Int) -> Pool fails PolicyError {
  claim succeeds == policy.can_fill(slots)
  claim if succeeds {
    result.actions == policy.eligible()
      and result.floor == policy.floor
      and result.rule == policy.rule
  }

  check_distinct(policy.actions)
  actions = policy.actions.filter(action => not action.is_excluded)
  if actions.size < slots { fail PolicyError.too_few_actions(actions.size, slots) }

  // Lowering the floor to fit would break its promise without anyone knowing.
  if not policy.floor.fits(actions.size) { fail PolicyError.floor_too_high(actions.size) }
  if policy.rule == :proportional { check_proportions(actions) }
  Pool { actions, floor: policy.floor, rule: policy.rule }
}

fn check_distinct(actions: [Action]) fails PolicyError {
  claim succeeds == are_distinct(actions)

  var seen = Set<Str>()
  for at, action in actions {
    invariant every id in seen {
      any i in 0..at { actions[i].id == id }
    }

    if seen.has(action.id) { fail :duplicate_action(action.id) }
    seen.add(action.id)
  }
}

fn check_proportions(actions: [Action]) fails PolicyError {
  claim succeeds == are_proportions(actions)

  var total = 0
  for action in actions {
    if action.score < 0 { fail :negative_score(action.id) }
    total = total.checked_add(action.score) else fail :scores_too_large
  }
}

// Returns the lottery for the next position, with the actions' tickets in the pool's order.
pub fn Pool.lottery(self) -> Lottery {
  proved require not @actions.is_empty()
  claim result.tickets.size == @actions.size
  claim result.total == tickets_in_all(scores_of(@actions), @rule, @floor)
  claim every at, action in @actions {
    result.tickets[at] == tickets_due(scores_of(@actions), @rule, @floor, action.score)
  }

  Lottery(@actions.map(action => action.score), @rule, @floor)
}

// Returns the ids that have any chance at the next position.
pub fn Pool.possible(self) -> List<Str> {
  require not @actions.is_empty()
  claim not result.is_empty()
  claim every id: Text { result.has(id) == @has_tickets(id) }

  lottery = @lottery()
  var ids = List<Str>()
  for at, action in @actions {
    invariant ids.is_empty() == (lottery.tickets[..at].sum() == 0)
      and lottery.tickets[..at].sum() >= 0

    if lottery.tickets[at] > 0 { ids.push(action.id) }
  }

  ids
}

pub fn Pool.find(self, id: Str) -> Size? { @actions.find_where(action => action.id == id) }

// Takes an action out, and returns its id.
pub fn Pool.remove(edit self, at: Size) -> Text {
  proved require at < @actions.size
  claim result == (old @actions)[at].id and @actions.size == old @actions.size - 1
  claim @actions == (old @actions).filter(action => action.id != result)
  claim @floor == old @floor and @rule == old @rule

  @actions.remove(at).id
}

pub spec fn Pool.follows(self, policy: Policy, list: [Text]) -> Bool {
  @actions == policy.left_after(list) and @floor == policy.floor and @rule == policy.rule
}

pub spec fn Pool.has_tickets(self, id: Text) -> Bool {
  any action in @actions {
    action.id == id and tickets_due(scores_of(@actions), @rule, @floor, action.score) > 0
  }
}
