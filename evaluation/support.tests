import ../floor { Floor }
import ../lottery { Rule }
import ../tests/helpers { no_floor }
import ../tests/model { Sketch, all_lists, can_draw, can_draw_all, scored }

test "a logger with a floor supports any policy over its eligible actions" {
  logger = scored([9, 5, 1], Floor(1, 1_000_000))
  expect find_gap(logger, scored([1, 5, 9], no_floor), 3) is none
  expect find_gap(logger, scored([4, 3, 2, 1], no_floor), 3) is none
  expect find_gap(logger, scored([4, 3, 2, 1], Floor(1, 1_000_000)), 1) == ["d"]
}

test "an order can be unsupported, though the logger shows all of its actions" {
  logger = scored([9, 5, 1], no_floor)
  expect find_gap(logger, scored([9, 1, 5], no_floor), 1) is none
  expect find_gap(logger, scored([9, 1, 5], no_floor), 3) == ["a", "c"]
  expect find_gap(logger, scored([9, 9, 1], no_floor), 2) == ["b"]
}

test "a gap is real, and none is missed" (logged: Sketch, tried: Sketch) {
  logger = logged.policy()
  target = tried.policy()
  for slots in 1..=min(logged.eligible(), tried.eligible()) {
    if find_gap(logger, target, slots) is some(list) {
      expect list.size <= slots and can_draw(target, list) and not can_draw(logger, list)
    } else {
      expect can_draw_all(logger, target, slots)
    }
  }
}

// Every way to score three actions from 0 to 2, or exclude them, by either rule and with or without
// a floor.
fn small_policies() -> List<Policy> {
  var policies = List<Policy>()
  for code in 0..64 {
    scores = [code % 4, code / 4 % 4, code / 16]
    for rule in Rule.all {
      for floor in [no_floor, Floor(1, 4)] {
        var policy = scored(scores, floor, rule)
        for edit action in policy.actions { action.is_excluded = action.score == 3 }
        policies.push(policy)
      }
    }
  }

  policies
}

test "every pair of small policies is flagged exactly when it should be" {
  slots = each(1..4)
  policies = small_policies()
    .filter(policy => policy.actions.count(action => not action.is_excluded) >= slots)
  lists = policies.map(policy => Set.of(all_lists(slots).filter(list => can_draw(policy, list))))
  for i, logger in policies {
    for j, target in policies {
      expect (find_gap(logger, target, slots) is none) == lists[i].has_all(lists[j])
    }
  }
}
