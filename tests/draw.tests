import odds { Action, BitsNotRandom, Chance, Floor, Policy, PolicyError, Receipt, Request, Rule }
import random
import sha256
import ./helpers { always_b, b_one_in, draw_from }
import ./model { Sketch, all_lists, is_chance_of, large_policy, scored }

// Draws with bits that spell these numbers, one for each slot, and then end with these words.
fn draw_with(request: Request, numbers: [Int], ending: [Int] = [1, 2]) -> Receipt {
  words = numbers.flat_map(number => [0, 2 * number]) + ending
  var used = 0
  odds.draw(request, () => {
    used += 1
    u64(words[used - 1])
  })
}

test "a receipt has the request, the list and its chance" {
  request = Request {
    id: "r1",
    policy: scored([5, 9, -2], Floor(1, 10)),
    slots: 2,
    context: "home",
  }

  receipt = draw_with(request, [3, 9])
  expect receipt.request == request
  expect receipt.shown == ["b", "c"] and receipt.chance == Chance(8, 100)
}

// Every lottery here has a total that divides 48, so these bits cover all of its tickets evenly.
test "over all the bits, each list comes up exactly as often as its receipt says" {
  scores = each([3, 1, 0], [1, 1, 0], [0, 0, 0])
  var policy = scored(scores + [9], each(Floor(0, 1), Floor(1, 4)), each(Rule.all))
  policy.actions[3].is_excluded = true
  request = Request { id: "r", policy, slots: 2 }
  var counts = Map<List<Text>, Int>(), stated = Map<List<Text>, Chance>()
  for first in 0..48 {
    for second in 0..48 {
      receipt = draw_with(request, [first, second])
      counts.increment(receipt.shown)
      expect stated.get_or_insert(receipt.shown, receipt.chance) == receipt.chance
    }
  }

  for list, count in counts { expect stated.get(list) == Chance(count, 48 * 48) }
}

test "a draw is one that the model allows, at the model's chance" (sketch: Sketch, seed: Int) {
  var rng = random.new(seed)
  policy = sketch.policy()
  for slots in 1..=sketch.eligible() {
    receipt = odds.draw(Request { id: "r", policy, slots }, () => rng.next())
    expected = model.chance(policy, receipt.shown)
    expect receipt.shown.size == slots and expected.top > 0
    expect "{receipt.chance}" == "{expected.top}/{expected.bottom}"
  }
}

test "a long draw has the model's chance, and so does its list when it's asked for" (seed: Int) {
  var rng = random.new(seed)
  policy = large_policy(40, edit rng)
  for slots in [5, 6 + rng.below(34), 40] {
    receipt = odds.draw(Request { id: "r", policy, slots }, () => rng.next())
    expect receipt.shown.size == slots and not receipt.chance.is_zero()
    expect is_chance_of(receipt.chance, policy, receipt.shown)
    expect policy.chance_of(receipt.shown) == receipt.chance
  }
}

test "with a real generator, lists of three come up about as often as they should" {
  policy = scored([6, 3, 1, 0], Floor(1, 10), :proportional)
  var rng = random.new(7), counts = Map<List<Text>, Int>()
  for _ in 0..20_000 {
    counts.increment(odds.draw(Request { id: "r", policy, slots: 3 }, () => rng.next()).shown)
  }

  for list in all_lists(3) {
    expected = 20_000.0 * model.chance(policy, list).float()
    expect (F64(counts.get(list) else 0) - expected).abs() <= 4.0 * expected.sqrt()
  }
}

test "at each position of a long list, each action comes up about as often as it should" {
  actions = List.filled_by(8, n => Action { id: "item {n}", score: n * n % 7 })
  policy = Policy { actions, floor: Floor(1, 20), rule: each(Rule.all) }
  var rng = random.new(5), words = 0
  var counts = Map<(Int, Int), Int>(), due = Map<(Int, Int), F64>()
  for _ in 0..2000 {
    shown = odds.draw(Request { id: "r", policy, slots: 8 }, () => {
      words += 1
      rng.next()
    }).shown

    for position, id in shown {
      for n, action in actions {
        chance = model.next_chance(policy, shown[..position], action.id)
        due.get_or_insert((position, n), 0.0) += chance.float()
        if action.id == id { counts.increment((position, n)) }
      }
    }
  }

  expect words == 2000 * (8 * 2 + 2)
  for place, expected in due {
    expect (F64(counts.get(place) else 0) - expected).abs() <= 4.0 * expected.sqrt()
  }
}

test "a list that can't be filled is refused before any bits are used" {
  request = Request { id: "r", policy: scored([1, 2], Floor(0, 1)), slots: 3 }
  expect draw_with(request, [], []) fails PolicyError.too_few_actions(2, 3)
}

test "a policy's faults are reported in a fixed order, and no bits are asked for" {
  var policy = scored([1, -1], Floor(2, 3), :proportional)
  policy.actions.push(Action { id: "a", score: 1 })
  var request = Request { id: "r", policy, slots: 4 }
  expect draw_from(request, []) == ("the action a is listed twice", 0)

  request.policy.actions.truncate(2)
  expect draw_from(request, []) == ("2 eligible actions can't fill a list of 4", 0)

  request.slots = 1
  expect draw_from(request, []) == ("the floors of 2 eligible actions add up to more than 1", 0)

  request.policy.floor = Floor(1, 2)
  expect draw_from(request, [])
    == ("the action b has a negative score, which can't be a proportion", 0)
}

test "stuck bits give no receipt" {
  request = Request { id: "r", policy: scored([1, 2], Floor(1, 3)) }
  expect odds.draw(request, () => u64.max_value()) fails BitsNotRandom {}
}

test "a draw gives up after 128 unusable tries in a row, and no sooner" {
  request = Request { id: "r", policy: b_one_in(3) }
  usable: List<u64> = [0, 4, 1, 2]
  expect draw_from(request, List.filled(254, u64.max_value()) + usable) == ("b at 1/3", 258)
  expect draw_from(request, List.filled(256, u64.max_value()) + usable)
    == ("{BitsNotRandom {}}", 256)
}

test "a source that gives one word every time gives no receipt" {
  word: u64 = each(12345, 0, u64.max_value())
  tied = scored([1, 1, 1], Floor(0, 1))
  (policy, slots) = each((b_one_in(100), 1), (tied, 1), (tied, 2), (always_b(), 1))
  expect odds.draw(Request { id: "r", policy, slots }, () => word) fails BitsNotRandom {}
}

test "no word gets a receipt by being repeated, whatever the policy" (sketch: Sketch, word: u64) {
  for slots in 1..=sketch.eligible() {
    request = Request { id: "r", policy: sketch.policy(), slots }
    expect odds.draw(request, () => word) fails BitsNotRandom {}
  }
}

// The number 0 is spelled by two words that are the same, and the ending may repeat those too.
test "whether a draw is refused depends on its last two words, and never on its list" {
  request = Request { id: "r", policy: scored([1, 1, 0], Floor(1, 4)), slots: 2 }
  numbers = [each(0..8), each(0..8)]
  word = each(0, 2, 12345)
  expect draw_with(request, numbers, [word, word]) fails BitsNotRandom {}
  expect draw_with(request, numbers, [word, word + 1]) == draw_with(request, numbers)
}

test "a refused policy is reported ahead of a stuck source, which is asked for nothing" {
  request = Request { id: "r", policy: scored([1, 0], Floor(2, 3)) }
  var asked = 0
  expect odds.draw(request, () => {
    asked += 1
    12345
  }) fails PolicyError.floor_too_high(2)

  expect asked == 0
}

// This is how README.md keeps a visitor's choice stable.
fn stable_list(visitor: Str) -> List<Text> {
  var rng = random.new(sha256.sha256("banner/{visitor}").load_le64(0))
  odds.draw(Request { id: "r", policy: b_one_in(30) }, () => rng.next()).shown
}

test "a generator that's seeded with a visitor's hash is stable, and still explores" {
  lists = List.filled_by(30_000, n => stable_list("visitor-{n}"))
  expect 850 <= lists.count(list => list == ["b"]) <= 1150
  for n, list in lists { expect stable_list("visitor-{n}") == list }
}

fn counted_draw(scores: [Int], floor: Floor, rule: Rule, slots: Int) -> Text {
  request = Request { id: "r", policy: scored(scores, floor, rule), slots }
  draw_from(request, List.filled_by(10, n => u64(n + 1))).0
}

// A stream has to keep its list from one release to the next. This one is 1, 2, 3 and so on.
test counted_draw {
  [1, 0], Floor(1, 100), :best, 1             => "a at 99/100"
  [1, 0], Floor(1, 30), :best, 1              => "a at 29/30"
  [1, 1, 1], Floor(0, 1), :best, 2            => "b, a at 1/6"
  [1, 3, 6, 2], Floor(1, 7), :proportional, 4 => "a, b, c, d at 2185/60368"
}

test "a stream's list depends on the order of the actions, and not on a word's lowest bit" {
  var request = Request {
    id: "r",
    policy: scored([3, 1, 0], Floor(1, 10), :proportional),
    slots: 2,
  }

  expect draw_from(request, [6, 30, 2, 6, 1, 2]) == ("c, a at 7/100", 6)
  expect draw_from(request, [7, 31, 3, 7, 1, 2]) == ("c, a at 7/100", 6)

  request.policy.actions.reverse()
  expect draw_from(request, [6, 30, 2, 6, 1, 2]) == ("a, b at 9/16", 6)
}

data OutOfBits {}

test "a source that runs out passes its own failure on" {
  request = Request { id: "r", policy: scored([1, 2], Floor(1, 3)), slots: 2 }
  var words = List.filled_by(each(3, 4, 5), n => u64(n))
  expect odds.draw(request, () => words.pop() else fail OutOfBits {}) fails OutOfBits {}
}
