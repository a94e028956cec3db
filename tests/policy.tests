import odds { Chance, Floor, PolicyError }
import random
import ./model { Sketch, all_lists, is_chance_of, large_policy, scored }

test "each action gets the floor, and the best one gets the rest" {
  policy = scored([5, 9, -2], Floor(1, 10))
  expect policy.chance_of(["a"]) == Chance(1, 10)
  expect policy.chance_of(["b"]) == Chance(8, 10)
  expect policy.chance_of(["b", "a"]) == Chance(8 * 9, 100)
  expect policy.chance_of(["b", "b"]).is_zero() and policy.chance_of(["z"]).is_zero()
}

test "an excluded action has no chance, and takes none from the others" {
  var policy = scored([3, -100, 1], Floor(1, 10), :proportional)
  policy.actions[1].is_excluded = true
  expect policy.chance_of(["a"]) == Chance(7, 10)
  expect policy.chance_of(["b"]).is_zero()
  expect policy.chance_of(["c"]) == Chance(3, 10)
}

test "every list has the chance that the model gives it" (sketch: Sketch) {
  policy = sketch.policy()
  for size in 1..=sketch.eligible() {
    var sum = model.fraction(0, 1)
    for list in all_lists(size) {
      expected = model.chance(policy, list)
      expect "{policy.chance_of(list)}" == "{expected.top}/{expected.bottom}"
      sum = sum.plus(expected)
    }

    expect sum == model.fraction(1, 1)
  }
}

test "a long list has the chance that the model gives it, possible or not" (seed: Int) {
  var rng = random.new(seed)
  policy = large_policy(12, edit rng)
  var ids = policy.actions.filter(action => not action.is_excluded).map(action => action.id)
  for size in 0..=12 {
    rng.shuffle(edit ids)
    var list = copy ids[..size]
    expect is_chance_of(policy.chance_of(list), policy, list)
    if size == 0 { continue }

    // This may be a repeat, an excluded action or one that isn't listed.
    list[rng.below(size)] = "item {rng.below(15)}"
    expect is_chance_of(policy.chance_of(list), policy, list)
  }
}

fn refusal(policy: odds.Policy, list: [Text]) -> Text {
  _ = policy.chance_of(list) catch e { return "{e}" }
  "accepted"
}

test "a policy that can't be followed is refused, with the reason" {
  var twice = scored([1, 2], Floor(0, 1))
  twice.actions.push(odds.Action { id: "a", score: 0, is_excluded: true })
  expect twice.chance_of(["b"]) fails PolicyError.duplicate_action("a")
  expect refusal(twice, ["b"]) == "the action a is listed twice"
  expect refusal(scored([], Floor(0, 1)), ["a"]) == "0 eligible actions can't fill a list of 1"
  expect refusal(scored([1, 2, 3], Floor(1, 3)), ["a"]) == "accepted"
  expect refusal(scored([1, 2, 3], Floor(34, 100)), ["a"])
    == "the floors of 3 eligible actions add up to more than 1"

  expect refusal(scored([1, -1], Floor(0, 1), :proportional), ["a"])
    == "the action b has a negative score, which can't be a proportion"

  expect refusal(scored([Int.max_value(), 1], Floor(0, 1), :best), ["a"]) == "accepted"
  expect refusal(scored([Int.max_value(), 1], Floor(0, 1), :proportional), ["a"])
    == "the sum of the scores doesn't fit in an Int"
}
