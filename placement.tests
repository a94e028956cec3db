import math
import random
import ./policy { Action, Policy }
import ./tests/model { chance_in_place, large_policy, scored }

fn chance_at(policy: Policy, id: Str, position: Size) -> F64 {
  chances_in_place(Pool(policy, position + 1), List.filled(position + 1, Text(id)))[position]
}

fn is_near(actual: F64, expected: F64) -> Bool { (actual - expected).abs() <= 1e-12 * expected }

test "the chances of a logger that prefers a, then b, then c" {
  (id, first, second) = each(("a", 0.8, 0.18), ("b", 0.1, 0.73), ("c", 0.1, 0.09), ("d", 0.0, 0.0))
  logger = scored([3, 2, 1], Floor(1, 10))
  expect is_near(chance_at(logger, id, 0), first) and is_near(chance_at(logger, id, 1), second)
}

test "a chance is the sum over every list that puts the action there" (seed: Int) {
  var rng = random.new(seed)
  size = 1 + rng.below(6)
  policy = Policy { ..large_policy(size, edit rng), rule: :best }
  for position in 0..size {
    action = rng.choice(policy.actions) else panic("there are actions")
    expected = chance_in_place(policy, action.id, position)
    expect is_near(chance_at(policy, action.id, position), expected)
  }
}

test "each of twelve positions is filled once, and each action fills one" (seed: Int) {
  var rng = random.new(seed)
  policy = Policy { ..large_policy(12, edit rng), rule: :best }
  pool = Pool(policy, 12)
  rows = pool.actions.map(action => chances_in_place(pool, List.filled(12, action.id)))
  for at in 0..12 {
    expect is_near(math.exact_sum(rows[at]), 1.0)
    expect is_near(math.exact_sum(rows.map(row => row[at])), 1.0)
  }
}

// The best of twelve comes last only if the floor passes it over eleven times.
test "the least chance of all keeps its precision" {
  actions = List.filled_by(12, n => Action { id: "{n}", score: n })
  var expected = 1.0
  for others in 1..=11 { expected *= F64(others) / F64(Int.max_value()) }
  expect is_near(
    chance_at(Policy { actions, floor: Floor(1, Int.max_value()) }, "11", 11),
    expected,
  )
}
