// What a policy would do in one situation, and the exact chance that it gives each list.
import json { Json }
import ./chance { Chance, product_is_exact }
import ./floor { Floor }
import ./lottery { Lottery, Rule, some_score_has_merit, tickets_due, tickets_in_all }

// An excluded action is never drawn, gets no floor, and has no effect on the others' chances.
pub data Action { id: Text, score: Int, is_excluded: Bool = false }

// A list is drawn one position at a time. At each, the floor and the rule apply afresh to the
// eligible actions that aren't in the list yet.
pub data Policy is Json { actions: List<Action>, floor: Floor, rule: Rule = :best }

pub type PolicyError =
  | duplicate_action(Text)
  | too_few_actions(eligible: Int, slots: Int)
  | floor_too_high(eligible: Int)
  | negative_score(Text)
  | scores_too_large

pub PolicyError is Shown {
  fn text(self) -> Text {
    match self {
      :duplicate_action(id) => "the action {id} is listed twice"
      :too_few_actions(eligible, slots) =>
        "{eligible.with_noun("eligible action", "eligible actions")} can't fill a list of {slots}"
      :floor_too_high(eligible) => "the floors of {eligible} eligible actions add up to more than 1"
      :negative_score(id) => "the action {id} has a negative score, which can't be a proportion"
      :scores_too_large => "the sum of the scores doesn't fit in an Int"
    }
  }
}

// Returns the chance that this policy draws exactly this list, when it's asked for one of that
// size.
pub fn Policy.chance_of(self, list: [Text]) -> Chance fails PolicyError {
  claim succeeds == @can_fill(list.size)
  claim if succeeds { @gives(list, result) }

  var pool = Pool(self, list.size), chance = Chance(1, 1)
  for position, id in list {
    invariant pool.follows(self, list[..position]) and @gives(list[..position], chance)

    at = pool.find(id) else {
      proof no_way_back(self, list, position)
      return Chance(0, 1)
    }

    lottery = pool.lottery()
    spec before = chance
    step = lottery.chance_at(at)
    chance = chance.times(step)
    proof one_more_position(self, list[..position], pool, at, before, step, chance)
    _ = pool.remove(at)
  }

  chance
}

// The actions that can still be drawn for a list.
pub type Pool {
  pub readonly actions: List<Action>,
  pub readonly floor: Floor,
  pub readonly rule: Rule,
}
  claim are_distinct(@actions)
  claim @actions.size * @floor.numerator <= @floor.denominator
  claim @rule == :best or are_proportions(@actions)

pub fn Pool.new(policy: Policy, slots: Int) -> Pool fails PolicyError {
  claim succeeds == policy.can_fill(slots)
  claim if succeeds {
    result.actions == policy.eligible()
      and result.floor == policy.floor
      and result.rule == policy.rule
  }

  check_distinct(policy.actions)
  actions = policy.actions.filter(action => not action.is_excluded)
  if actions.size < slots { fail PolicyError.too_few_actions(actions.size, slots) }

  // Lowering the floor to fit would break its promise without anyone knowing.
  if not policy.floor.fits(actions.size) { fail PolicyError.floor_too_high(actions.size) }
  if policy.rule == :proportional { check_proportions(actions) }
  Pool { actions, floor: policy.floor, rule: policy.rule }
}

fn check_distinct(actions: [Action]) fails PolicyError {
  claim succeeds == are_distinct(actions)

  var seen = Set<Str>()
  for at, action in actions {
    invariant every id in seen {
      any i in 0..at { actions[i].id == id }
    }

    if seen.has(action.id) { fail :duplicate_action(action.id) }
    seen.add(action.id)
  }
}

fn check_proportions(actions: [Action]) fails PolicyError {
  claim succeeds == are_proportions(actions)

  var total = 0
  for action in actions {
    if action.score < 0 { fail :negative_score(action.id) }
    total = total.checked_add(action.score) else fail :scores_too_large
  }
}

// Returns the lottery for the next position, with the actions' tickets in the pool's order.
pub fn Pool.lottery(self) -> Lottery {
  proved require not @actions.is_empty()
  claim result.tickets.size == @actions.size
  claim result.total == tickets_in_all(scores_of(@actions), @rule, @floor)
  claim every at, action in @actions {
    result.tickets[at] == tickets_due(scores_of(@actions), @rule, @floor, action.score)
  }

  Lottery(@actions.map(action => action.score), @rule, @floor)
}

// Returns the ids that have any chance at the next position.
pub fn Pool.possible(self) -> List<Str> {
  require not @actions.is_empty()
  claim not result.is_empty()
  claim every id: Text { result.has(id) == @has_tickets(id) }

  lottery = @lottery()
  var ids = List<Str>()
  for at, action in @actions {
    invariant ids.is_empty() == (lottery.tickets[..at].sum() == 0)
      and lottery.tickets[..at].sum() >= 0

    if lottery.tickets[at] > 0 { ids.push(action.id) }
  }

  ids
}

pub fn Pool.find(self, id: Str) -> Size? { @actions.find_where(action => action.id == id) }

// Takes an action out, and returns its id.
pub fn Pool.remove(edit self, at: Size) -> Text {
  proved require at < @actions.size
  claim result == (old @actions)[at].id and @actions.size == old @actions.size - 1
  claim @actions == (old @actions).filter(action => action.id != result)
  claim @floor == old @floor and @rule == old @rule

  @actions.remove(at).id
}

pub spec fn Policy.eligible(self) -> [Action] { @actions.filter(action => not action.is_excluded) }

// The actions that could follow these in a list.
pub spec fn Policy.left_after(self, list: [Text]) -> [Action] {
  claim every action in result {
    @actions.has(action) and not action.is_excluded and not list.has(action.id)
  }

  last = list.last() else return @eligible()
  @left_after(list[..list.size - 1]).filter(action => action.id != last)
}

// A list's chance is the product of its positions' chances, each given the actions before it.
pub spec fn Policy.gives(self, list: [Text], chance: Chance) -> Bool {
  chance.is_exactly(@winning_ways(list), @all_ways(list))
}

pub spec fn Policy.winning_ways(self, list: [Text]) -> Int {
  last = list.last() else return 1
  earlier = list[..list.size - 1]
  left = @left_after(earlier)
  winner = left.first_where(action => action.id == last) else return 0
  @winning_ways(earlier) * tickets_due(scores_of(left), @rule, @floor, winner.score)
}

pub spec fn Policy.all_ways(self, list: [Text]) -> Int {
  if list.is_empty() { return 1 }
  earlier = list[..list.size - 1]
  @all_ways(earlier) * tickets_in_all(scores_of(@left_after(earlier)), @rule, @floor)
}

// After this list, there are `total` tickets, which are handed out in order, and `id` holds this
// one.
pub spec fn Policy.picks(self, list: [Text], ticket: Int, total: Int, id: Text) -> Bool {
  opaque

  left = @left_after(list)
  scores = scores_of(left)
  held = scores.map(score => tickets_due(scores, @rule, @floor, score))
  total == tickets_in_all(scores, @rule, @floor) and any at, action in left {
    action.id == id and held[..at].sum() <= ticket < held[..at].sum() + held[at]
  }
}

pub spec fn scores_of(actions: [Action]) -> [Int] { actions.map(action => action.score) }

pub spec fn Policy.allows(self, id: Str) -> Bool {
  (any action in @actions { action.id == id }) and every action in @actions {
    if action.id == id { not action.is_excluded }
  }
}

pub spec fn Policy.can_fill(self, slots: Int) -> Bool {
  are_distinct(@actions)
    and @eligible().size >= slots
    and @eligible().size * @floor.numerator <= @floor.denominator
    and (@rule == :best or are_proportions(@eligible()))
}

pub spec fn has_no_repeats(ids: [Text]) -> Bool {
  every i in 0..ids.size {
    every j in 0..i { ids[i] != ids[j] }
  }
}

spec fn are_distinct(actions: [Action]) -> Bool {
  every i in 0..actions.size {
    every j in 0..i { actions[i].id != actions[j].id }
  }
}

spec fn are_proportions(actions: [Action]) -> Bool {
  (every action in actions { action.score >= 0 })
    and actions.sum(action => action.score) <= Int.max_value()
}

pub spec fn Pool.follows(self, policy: Policy, list: [Text]) -> Bool {
  @actions == policy.left_after(list) and @floor == policy.floor and @rule == policy.rule
}

pub spec fn Pool.has_tickets(self, id: Text) -> Bool {
  any action in @actions {
    action.id == id and tickets_due(scores_of(@actions), @rule, @floor, action.score) > 0
  }
}

pub proof fn one_more_position(
  policy: Policy,
  list: [Text],
  pool: Pool,
  at: Int,
  so_far: Chance,
  step: Chance,
  product: Chance,
) {
  require pool.follows(policy, list) and policy.gives(list, so_far) and 0 <= at < pool.actions.size
  require product.is_product(so_far, step)
  require step.is_exactly(
    tickets_due(scores_of(pool.actions), pool.rule, pool.floor, pool.actions[at].score),
    tickets_in_all(scores_of(pool.actions), pool.rule, pool.floor),
  )

  claim policy.gives(list + [pool.actions[at].id], product)

  winner = pool.actions[at]
  held = tickets_due(scores_of(pool.actions), pool.rule, pool.floor, winner.score)
  total = tickets_in_all(scores_of(pool.actions), pool.rule, pool.floor)
  prove policy.winning_ways(list + [winner.id]) == policy.winning_ways(list) * held
  product_is_exact(
    product,
    so_far,
    policy.winning_ways(list),
    policy.all_ways(list),
    step,
    held,
    total,
  )
}

pub proof fn holder_is_picked(
  policy: Policy,
  list: [Text],
  pool: Pool,
  lottery: Lottery,
  ticket: Int,
  at: Int,
) {
  spec scores = scores_of(pool.actions)

  require pool.follows(policy, list) and lottery.tickets.size == pool.actions.size
  require lottery.total == tickets_in_all(scores, pool.rule, pool.floor)
  require every i, action in pool.actions {
    lottery.tickets[i] == tickets_due(scores, pool.rule, pool.floor, action.score)
  }

  require 0 <= at < pool.actions.size
  require lottery.tickets[..at].sum() <= ticket < lottery.tickets[..at].sum() + lottery.tickets[at]

  claim policy.picks(list, ticket, lottery.total, pool.actions[at].id)

  held = scores.map(score => tickets_due(scores, pool.rule, pool.floor, score))
  prove held == lottery.tickets
  prove held[..at].sum() == lottery.tickets[..at].sum()
}

// A list that has any chance at all has only eligible actions, and none of them twice.
pub proof fn possible_list_is_allowed(policy: Policy, list: [Text]) {
  require policy.can_fill(0) and policy.winning_ways(list) != 0
  claim every id in list { policy.allows(id) }
  claim has_no_repeats(list)

  if list.last() is some(last) {
    earlier = list[..list.size - 1]
    possible_list_is_allowed(policy, earlier)
    prove policy.allows(last) and not earlier.has(last)
  }
}

// A list that has any chance at all starts in a way that has some.
pub proof fn start_is_possible(policy: Policy, list: [Text], size: Int) {
  require policy.winning_ways(list) != 0 and 0 <= size <= list.size
  claim policy.winning_ways(list[..size]) != 0

  if size < list.size { start_is_possible(policy, list[..list.size - 1], size) }
}

// No eligible action is starved. After any list that could be drawn, each one that isn't in it yet
// comes next with at least the floor's chance.
pub proof fn floor_is_kept(policy: Policy, list: [Text], action: Action) {
  require policy.can_fill(list.size + 1) and policy.actions.has(action)
  require not action.is_excluded and not list.has(action.id)

  spec longer = list + [action.id]
  claim policy.winning_ways(longer) * policy.all_ways(list) * policy.floor.denominator
    >= policy.floor.numerator * policy.winning_ways(list) * policy.all_ways(longer)

  what_is_left(policy, list)
  ways_exist(policy, list)
  enough_is_left(policy, list)
  left = policy.left_after(list)
  scores = scores_of(left)
  held = tickets_due(scores, policy.rule, policy.floor, action.score)
  total = tickets_in_all(scores, policy.rule, policy.floor)
  prove left.has(action)
  prove policy.winning_ways(longer) == policy.winning_ways(list) * held
  prove policy.all_ways(longer) == policy.all_ways(list) * total
  prove scores.size * policy.floor.numerator <= policy.floor.denominator
  prove held * policy.floor.denominator >= policy.floor.numerator * total
  never_negative(policy, list)
}

proof fn never_negative(policy: Policy, list: [Text]) {
  require policy.can_fill(list.size)
  claim policy.winning_ways(list) >= 0

  if list.last() is some(last) {
    earlier = list[..list.size - 1]
    never_negative(policy, earlier)
    what_is_left(policy, earlier)
    enough_is_left(policy, earlier)
    scores = scores_of(policy.left_after(earlier))
    some_score_has_merit(scores, policy.rule)
    if policy.left_after(earlier).first_where(action => action.id == last) is some(winner) {
      prove tickets_due(scores, policy.rule, policy.floor, winner.score) >= 0
    }
  }
}

// A list has no chance if one of its ids isn't left when its turn comes.
proof fn no_way_back(policy: Policy, list: [Text], position: Int) {
  require policy.can_fill(list.size) and 0 <= position < list.size
  require every action in policy.left_after(list[..position]) { action.id != list[position] }
  claim policy.winning_ways(list) == 0 and policy.all_ways(list) >= 1

  ways_exist(policy, list)
  if position < list.size - 1 { no_way_back(policy, list[..list.size - 1], position) }
}

// Each position takes out at most one action, so every one of them has a lottery.
pub proof fn ways_exist(policy: Policy, list: [Text]) {
  require policy.can_fill(list.size)
  claim policy.all_ways(list) >= 1

  if not list.is_empty() {
    earlier = list[..list.size - 1]
    ways_exist(policy, earlier)
    enough_is_left(policy, earlier)
    some_score_has_merit(scores_of(policy.left_after(earlier)), policy.rule)
  }
}

proof fn enough_is_left(policy: Policy, list: [Text]) {
  require policy.can_fill(0)
  claim are_distinct(policy.left_after(list))
  claim policy.left_after(list).size >= policy.eligible().size - list.size

  if list.last() is some(last) {
    earlier = list[..list.size - 1]
    enough_is_left(policy, earlier)
    one_goes(policy.left_after(earlier), last)
  }
}

proof fn one_goes(actions: [Action], id: Text) {
  require are_distinct(actions)
  claim actions.filter(action => action.id != id).size >= actions.size - 1
}

pub proof fn what_is_left(policy: Policy, list: [Text]) {
  claim every action in policy.eligible() {
    policy.left_after(list).has(action) or list.has(action.id)
  }

  claim every action in policy.left_after(list) { policy.eligible().has(action) }
  claim policy.left_after(list).size <= policy.eligible().size

  if not list.is_empty() { what_is_left(policy, list[..list.size - 1]) }
}
