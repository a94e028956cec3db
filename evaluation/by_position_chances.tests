import math
import random
import ../lottery { Rule }
import ../policy { Action, Policy }
import ../tests/helpers { is_near }
import ../tests/model { chance_in_place, large_policy, scored }

fn chance_at(policy: Policy, id: Str, position: Size) -> F64 {
  chances_in_place(Pool(policy, position + 1), List.filled(position + 1, Text(id)))[position]
}

test "the chances of a logger that prefers a, then b, then c" {
  (id, first, second) = each(("a", 0.8, 0.18), ("b", 0.1, 0.73), ("c", 0.1, 0.09), ("d", 0.0, 0.0))
  logger = scored([3, 2, 1], Floor(1, 10))
  expect is_near(chance_at(logger, id, 0), first) and is_near(chance_at(logger, id, 1), second)
}

test "a proportional policy shares evenly once only scores of 0 are left" {
  expect is_near(chance_at(scored([3, 1, 0], Floor(1, 10), :proportional), "b", 1), 237.0 / 400.0)
  expect is_near(chance_at(scored([3, 0, 0], Floor(0, 1), :proportional), "b", 1), 0.5)
}

test "a chance is the sum over every list that puts the action there" (seed: Int) {
  var rng = random.new(seed)
  size = 1 + rng.below(6)
  policy = large_policy(size, edit rng)
  for position in 0..size {
    action = rng.choice(policy.actions) else panic("there are actions")
    expected = chance_in_place(policy, action.id, position)
    expect is_near(chance_at(policy, action.id, position), expected)
  }
}

test "each of twelve positions is filled once, and each action fills one" (seed: Int) {
  var rng = random.new(seed)
  policy = large_policy(12, edit rng)
  pool = Pool(policy, 12)
  rows = pool.actions.map(action => chances_in_place(pool, List.filled(12, action.id)))
  for at in 0..12 {
    expect is_near(math.exact_sum(rows[at]), 1.0)
    expect is_near(math.exact_sum(rows.map(row => row[at])), 1.0)
  }
}

// The best of twelve comes last only if the floor passes it over eleven times.
test "the least chance of all keeps its precision" {
  actions = List.filled_by(12, n => Action { id: "{n}", score: n })
  var expected = 1.0
  for others in 1..=11 { expected *= F64(others) / F64(Int.max_value()) }
  expect is_near(
    chance_at(Policy { actions, floor: Floor(1, Int.max_value()) }, "11", 11),
    expected,
  )
}

// As floats, the sum of these scores less the largest would be 0.
test "small scores aren't lost beside a huge one" {
  policy = scored([Int.max_value() - 3, 2, 1], Floor(0, 1), :proportional)
  expect is_near(chance_at(policy, "b", 1), 2.0 / 3.0)
  expect is_near(chance_at(policy, "a", 1), 3.0 / F64(Int.max_value()))
  expect is_near(chance_at(policy, "a", 2), 4.0 / F64(Int.max_value()).powi(2))
}

test "the order of a policy's actions doesn't change a chance by a bit" (seed: Int) {
  var rng = random.new(seed)
  policy = large_policy(7, edit rng)
  var shuffled = copy policy
  rng.shuffle(edit shuffled.actions)
  list = policy.actions[..5].map(action => action.id)
  expect chances_in_place(Pool(policy, 5), list) == chances_in_place(Pool(shuffled, 5), list)
}

fn costs_too_much(rule: Rule, size: Size, slots: Int) -> Bool {
  actions = List.filled_by(size, n => Action { id: "{n}", score: n })
  is_too_costly(Pool(Policy { actions, floor: Floor(0, 1), rule }, slots), slots)
}

test costs_too_much {
  :best, 100_000, 12         => false
  :best, 13, 13              => true
  :proportional, 100_000, 1  => false
  :proportional, 99_999, 2   => false
  :proportional, 100_000, 2  => true
  :proportional, 446, 3      => false
  :proportional, 447, 3      => true
  :proportional, 16, 12      => false
  :proportional, 17, 12      => true
  :proportional, 13, 13      => true
  :proportional, 100_000, 12 => true
}
