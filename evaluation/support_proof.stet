// The proof that support.stet misses no gap. Nothing here is compiled.
//
// Every policy sorts its actions into tiers, and can draw just those that are in the highest tier
// that's left. Which lists it can draw depends on nothing else.
import ../lottery { some_score_has_merit, tickets_due }
import ../policy { Action, Policy, Pool, has_no_repeats, scores_of, what_is_left }

// Whether the logger has some chance of every list, up to this size, that the target has a chance
// of.
pub spec fn supports(logger: Policy, target: Policy, slots: Int) -> Bool {
  every list: [Text] {
    if list.size <= slots and target.winning_ways(list) != 0 { logger.winning_ways(list) != 0 }
  }
}

spec fn tier(policy: Policy, action: Action) -> Int {
  if policy.floor.numerator > 0 { return 0 }
  match policy.rule {
    :best => action.score
    :proportional => min(action.score, 1)
  }
}

spec fn is_next(policy: Policy, list: [Text], action: Action) -> Bool {
  not list.has(action.id) and every other in policy.eligible() {
    tier(policy, other) <= tier(policy, action) or list.has(other.id)
  }
}

pub spec fn can_follow(policy: Policy, list: [Text], id: Text) -> Bool {
  any action in policy.eligible() { action.id == id and is_next(policy, list, action) }
}

proof fn tickets_follow_tiers(policy: Policy, list: [Text], action: Action) {
  require policy.can_fill(0) and policy.left_after(list).has(action)

  spec scores = scores_of(policy.left_after(list))
  spec held = tickets_due(scores, policy.rule, policy.floor, action.score)
  claim held >= 0 and (held > 0) == is_next(policy, list, action)

  what_is_left(policy, list)
  some_score_has_merit(scores, policy.rule)
  prove every score in scores {
    any other in policy.left_after(list) { other.score == score }
  }

  prove is_next(policy, list, action)
    == every other in policy.left_after(list) { tier(policy, other) <= tier(policy, action) }
  prove scores.size * policy.floor.numerator <= policy.floor.denominator
}

pub proof fn possible_can_follow(policy: Policy, list: [Text], pool: Pool) {
  require policy.can_fill(0) and pool.follows(policy, list)
  claim every id: Text { pool.has_tickets(id) == can_follow(policy, list, id) }

  what_is_left(policy, list)
  prove every action in pool.actions {
    (tickets_due(scores_of(pool.actions), pool.rule, pool.floor, action.score) > 0)
      == is_next(policy, list, action)
  } by {
    tickets_follow_tiers(policy, list, action)
  }
}

pub proof fn one_more_id(policy: Policy, list: [Text], id: Text) {
  require policy.can_fill(0)
  claim (policy.winning_ways(list + [id]) != 0)
    == (policy.winning_ways(list) != 0 and can_follow(policy, list, id))

  what_is_left(policy, list)
  if policy.left_after(list).first_where(action => action.id == id) is some(winner) {
    tickets_follow_tiers(policy, list, winner)

    prove can_follow(policy, list, id) == is_next(policy, list, winner)
  }
}

spec fn outranks(policy: Policy, id: Text, action: Action) -> Bool {
  any other in policy.eligible() {
    other.id == id and tier(policy, other) > tier(policy, action)
  }
}

// The logger has this action of the target's, and whatever it puts first, so does the target.
spec fn is_safe(logger: Policy, target: Policy, action: Action) -> Bool {
  any twin in logger.eligible() {
    twin.id == action.id and waits_for_no_more(logger, target, action, twin)
  }
}

spec fn waits_for_no_more(logger: Policy, target: Policy, action: Action, twin: Action) -> Bool {
  every other in logger.eligible() {
    tier(logger, other) <= tier(logger, twin) or outranks(target, other.id, action)
  }
}

spec fn is_below(target: Policy, list: [Text], action: Action) -> Bool {
  every id in list { outranks(target, id, action) }
}

// Each of the target's actions is safe, unless it's in a tier that this list hasn't reached.
pub spec fn is_safe_so_far(logger: Policy, target: Policy, list: [Text]) -> Bool {
  every action in target.eligible() {
    is_safe(logger, target, action) or is_below(target, list, action)
  }
}

pub proof fn stays_safe(logger: Policy, target: Policy, list: [Text], next: Text) {
  require target.can_fill(0)
    and is_safe_so_far(logger, target, list)
    and can_follow(target, list, next)
  require every id: Text {
    if can_follow(target, list, id) { can_follow(logger, list, id) }
  }

  claim is_safe_so_far(logger, target, list + [next])

  prove every action in target.eligible() {
    is_safe(logger, target, action) or is_below(target, list + [next], action)
  } by {
    if is_below(target, list, action) and not outranks(target, next, action) {
      // The list has just reached this action's tier, so the logger was asked about it.
      prove is_next(target, list, action)
      prove can_follow(logger, list, action.id)
    }
  }
}

// No other list of the target's can reach a lower tier in as many positions.
pub proof fn one_list_is_enough(logger: Policy, target: Policy, walked: [Text], list: [Text]) {
  require logger.can_fill(0) and target.can_fill(0)
  require is_safe_so_far(logger, target, walked) and has_no_repeats(walked)
  claim if list.size <= walked.size and target.winning_ways(list) != 0 {
    logger.winning_ways(list) != 0
  }

  if list.last() is some(last) and list.size <= walked.size and target.winning_ways(list) != 0 {
    earlier = list[..list.size - 1]
    prove list == earlier + [last]
    one_list_is_enough(logger, target, walked, earlier)
    one_more_id(target, earlier, last)
    one_more_id(logger, earlier, last)
    prove every action in target.eligible() {
      if is_next(target, earlier, action) { can_follow(logger, earlier, action.id) }
    } by {
      if is_next(target, earlier, action) {
        if is_below(target, walked, action) { pigeonhole(walked, id => id, earlier) }
        prove is_safe(logger, target, action)
      }
    }
  }
}
