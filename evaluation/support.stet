// Finds out whether a policy might show a list that the logger never could. Receipts say nothing
// about such a list, so an estimate would quietly count it as earning 0.
import ../policy { Policy, PolicyError, Pool }
import ./support_proof {
  is_safe_so_far, one_list_is_enough, one_more_id, possible_can_follow, stays_safe, supports,
}

// For this receipt's request, the policy might start its list this way, and the logger never could.
pub data Gap { receipt_id: Text, list: List<Text> }

// Returns the start of a list that the target could draw and the logger couldn't, if there is one.
//
// It's enough to follow one of the target's lists. Every policy can draw any action that's left in
// its top tier. So if the logger can start on the target's next tier with any of its actions,
// they're all in one tier of the logger's, and can follow in any order.
pub fn find_gap(logger: Policy, target: Policy, slots: Int) -> List<Text>? fails PolicyError {
  proved require slots >= 1 and logger.can_fill(slots)
  claim succeeds == target.can_fill(slots)
  claim if succeeds and result is none { supports(logger, target, slots) }
  claim if succeeds and result is some(gap) {
    gap.size <= slots and target.winning_ways(gap) != 0 and logger.winning_ways(gap) == 0
  }

  var logger_pool = Pool(logger, slots), target_pool = Pool(target, slots), list = List<Text>()
  for position in 0..slots {
    invariant list.size == position and target.winning_ways(list) != 0
    invariant is_safe_so_far(logger, target, list)

    // Each pool has what its policy could add to the list so far.
    invariant logger_pool.follows(logger, list) and target_pool.follows(target, list)

    proof possible_can_follow(logger, list, logger_pool)
    proof possible_can_follow(target, list, target_pool)
    allowed = Set.of(logger_pool.possible())
    wanted = target_pool.possible()
    if wanted.first_where(id => not allowed.has(id)) is some(id) {
      proof one_more_id(logger, list, id)
      proof one_more_id(target, list, id)
      return list + [id]
    }

    next: Text = wanted[0]
    proof stays_safe(logger, target, list, next)
    for_logger = logger_pool.find(next) else panic("the logger could draw it")
    for_target = target_pool.find(next) else panic("the target could draw it")
    _ = logger_pool.remove(for_logger)
    list.push(target_pool.remove(for_target))
  }

  prove every other: [Text] {
    if other.size <= slots and target.winning_ways(other) != 0 { logger.winning_ways(other) != 0 }
  } by {
    one_list_is_enough(logger, target, list, other)
  }

  none
}
