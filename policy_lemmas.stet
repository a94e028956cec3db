// Facts about a list's chance, which follow from policy_spec.stet. Nothing here is compiled.
part of policy

pub proof fn one_more_position(
  policy: Policy,
  list: [Text],
  pool: Pool,
  at: Int,
  so_far: Chance,
  step: Chance,
  product: Chance,
) {
  require pool.follows(policy, list) and policy.gives(list, so_far) and 0 <= at < pool.actions.size
  require product.is_product(so_far, step)
  require step.is_exactly(
    tickets_due(scores_of(pool.actions), pool.rule, pool.floor, pool.actions[at].score),
    tickets_in_all(scores_of(pool.actions), pool.rule, pool.floor),
  )

  claim policy.gives(list + [pool.actions[at].id], product)

  winner = pool.actions[at]
  held = tickets_due(scores_of(pool.actions), pool.rule, pool.floor, winner.score)
  total = tickets_in_all(scores_of(pool.actions), pool.rule, pool.floor)
  prove policy.winning_ways(list + [winner.id]) == policy.winning_ways(list) * held
  product_is_exact(
    product,
    so_far,
    policy.winning_ways(list),
    policy.all_ways(list),
    step,
    held,
    total,
  )
}

pub proof fn holder_is_picked(
  policy: Policy,
  list: [Text],
  pool: Pool,
  lottery: Lottery,
  ticket: Int,
  at: Int,
) {
  spec scores = scores_of(pool.actions)

  require pool.follows(policy, list) and lottery.tickets.size == pool.actions.size
  require lottery.total == tickets_in_all(scores, pool.rule, pool.floor)
  require every i, action in pool.actions {
    lottery.tickets[i] == tickets_due(scores, pool.rule, pool.floor, action.score)
  }

  require 0 <= at < pool.actions.size
  require lottery.tickets[..at].sum() <= ticket < lottery.tickets[..at].sum() + lottery.tickets[at]

  claim policy.picks(list, ticket, lottery.total, pool.actions[at].id)

  held = scores.map(score => tickets_due(scores, pool.rule, pool.floor, score))
  prove held == lottery.tickets
  prove held[..at].sum() == lottery.tickets[..at].sum()
}

// A list that has any chance at all has only eligible actions, and none of them twice.
pub proof fn possible_list_is_allowed(policy: Policy, list: [Text]) {
  require policy.can_fill(0) and policy.winning_ways(list) != 0
  claim every id in list { policy.allows(id) }
  claim has_no_repeats(list)

  if list.last() is some(last) {
    earlier = list[..list.size - 1]
    possible_list_is_allowed(policy, earlier)
    prove policy.allows(last) and not earlier.has(last)
  }
}

// A list that has any chance at all starts in a way that has some.
pub proof fn start_is_possible(policy: Policy, list: [Text], size: Int) {
  require policy.winning_ways(list) != 0 and 0 <= size <= list.size
  claim policy.winning_ways(list[..size]) != 0

  if size < list.size { start_is_possible(policy, list[..list.size - 1], size) }
}

// No eligible action is starved. After any list that could be drawn, each one that isn't in it yet
// comes next with at least the floor's chance.
pub proof fn floor_is_kept(policy: Policy, list: [Text], action: Action) {
  require policy.can_fill(list.size + 1) and policy.actions.has(action)
  require not action.is_excluded and not list.has(action.id)

  spec longer = list + [action.id]
  claim policy.winning_ways(longer) * policy.all_ways(list) * policy.floor.denominator
    >= policy.floor.numerator * policy.winning_ways(list) * policy.all_ways(longer)

  what_is_left(policy, list)
  ways_exist(policy, list)
  enough_is_left(policy, list)
  left = policy.left_after(list)
  scores = scores_of(left)
  held = tickets_due(scores, policy.rule, policy.floor, action.score)
  total = tickets_in_all(scores, policy.rule, policy.floor)
  prove left.has(action)
  prove policy.winning_ways(longer) == policy.winning_ways(list) * held
  prove policy.all_ways(longer) == policy.all_ways(list) * total
  prove scores.size * policy.floor.numerator <= policy.floor.denominator
  prove held * policy.floor.denominator >= policy.floor.numerator * total
  never_negative(policy, list)
}

proof fn never_negative(policy: Policy, list: [Text]) {
  require policy.can_fill(list.size)
  claim policy.winning_ways(list) >= 0

  if list.last() is some(last) {
    earlier = list[..list.size - 1]
    never_negative(policy, earlier)
    what_is_left(policy, earlier)
    enough_is_left(policy, earlier)
    scores = scores_of(policy.left_after(earlier))
    some_score_has_merit(scores, policy.rule)
    if policy.left_after(earlier).first_where(action => action.id == last) is some(winner) {
      prove tickets_due(scores, policy.rule, policy.floor, winner.score) >= 0
    }
  }
}

// A list has no chance if one of its ids isn't left when its turn comes.
proof fn no_way_back(policy: Policy, list: [Text], position: Int) {
  require policy.can_fill(list.size) and 0 <= position < list.size
  require every action in policy.left_after(list[..position]) { action.id != list[position] }
  claim policy.winning_ways(list) == 0 and policy.all_ways(list) >= 1

  ways_exist(policy, list)
  if position < list.size - 1 { no_way_back(policy, list[..list.size - 1], position) }
}

// Each position takes out at most one action, so every one of them has a lottery.
pub proof fn ways_exist(policy: Policy, list: [Text]) {
  require policy.can_fill(list.size)
  claim policy.all_ways(list) >= 1

  if not list.is_empty() {
    earlier = list[..list.size - 1]
    ways_exist(policy, earlier)
    enough_is_left(policy, earlier)
    some_score_has_merit(scores_of(policy.left_after(earlier)), policy.rule)
  }
}

proof fn enough_is_left(policy: Policy, list: [Text]) {
  require policy.can_fill(0)
  claim are_distinct(policy.left_after(list))
  claim policy.left_after(list).size >= policy.eligible().size - list.size

  if list.last() is some(last) {
    earlier = list[..list.size - 1]
    enough_is_left(policy, earlier)
    one_goes(policy.left_after(earlier), last)
  }
}

proof fn one_goes(actions: [Action], id: Text) {
  require are_distinct(actions)
  claim actions.filter(action => action.id != id).size >= actions.size - 1
}

pub proof fn what_is_left(policy: Policy, list: [Text]) {
  claim every action in policy.eligible() {
    policy.left_after(list).has(action) or list.has(action.id)
  }

  claim every action in policy.left_after(list) { policy.eligible().has(action) }
  claim policy.left_after(list).size <= policy.eligible().size

  if not list.is_empty() { what_is_left(policy, list[..list.size - 1]) }
}
