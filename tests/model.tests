// A slow, plain account of a policy's chances, and worlds to compare the package with it in.
// It uses the package's records, and none of its functions.
import odds { Action, Chance, Floor, Policy, Rule }
import random { Rng }

pub const names: List<Text> = ["a", "b", "c", "d"]

pub data Fraction { top: Int, bottom: Int }

pub fn fraction(top: Int, bottom: Int) -> Fraction {
  common = Int(top.gcd(bottom))
  Fraction { top: top / common, bottom: bottom / common }
}

pub fn Fraction.plus(self, other: Fraction) -> Fraction {
  fraction(@top * other.bottom + other.top * @bottom, @bottom * other.bottom)
}

pub fn Fraction.times(self, other: Fraction) -> Fraction {
  fraction(@top * other.top, @bottom * other.bottom)
}

pub fn Fraction.float(self) -> F64 { F64(@top) / F64(@bottom) }

// The policy either explores, with each action as likely as the floor, or follows its rule.
pub fn next_chance(policy: Policy, earlier: [Text], id: Str) -> Fraction {
  left = policy.actions.filter(action => not action.is_excluded and not earlier.has(action.id))
  mine = left.first_where(action => action.id == id) else return fraction(0, 1)
  by_rule = match policy.rule {
    :best => if left.any(action => action.score > mine.score) {
      fraction(0, 1)
    } else {
      fraction(1, left.count(action => action.score == mine.score))
    }
    :proportional => {
      sum = left.sum(action => action.score)
      if sum == 0 { fraction(1, left.size) } else { fraction(mine.score, sum) }
    }
  }

  floor = fraction(policy.floor.numerator, policy.floor.denominator)
  follows_rule = fraction(1, 1).plus(floor.times(fraction(-left.size, 1)))
  floor.plus(follows_rule.times(by_rule))
}

pub fn chance(policy: Policy, list: [Text]) -> Fraction {
  var product = fraction(1, 1)
  for at, id in list { product = product.times(next_chance(policy, list[..at], id)) }
  product
}

pub fn can_draw(policy: Policy, list: [Text]) -> Bool { chance(policy, list).top > 0 }

// Whether the logger could draw every list of this size that the target could.
pub fn can_draw_all(logger: Policy, target: Policy, slots: Int) -> Bool {
  all_lists(slots).all(list => can_draw(logger, list) or not can_draw(target, list))
}

// The chance of this action at this position, by trying every way to fill those before it.
pub fn chance_in_place(policy: Policy, id: Str, position: Int, earlier: [Text] = []) -> F64 {
  if earlier.size == position { return next_chance(policy, earlier, id).float() }
  var sum = 0.0
  for action in policy.actions {
    step = next_chance(policy, earlier, action.id).float()
    if step > 0.0 {
      sum += step * chance_in_place(policy, id, position, earlier + [action.id])
    }
  }

  sum
}

// For a list that's too long for a Fraction.
pub fn is_chance_of(stated: Chance, policy: Policy, list: [Text]) -> Bool {
  var left = copy stated.numerator, right = copy stated.denominator
  for at, id in list {
    step = next_chance(policy, list[..at], id)
    left = left.mul_int(step.bottom)
    right = right.mul_int(step.top)
  }

  left == right
}

// Every list of this size, including those that repeat a name.
pub fn all_lists(size: Int) -> List<List<Text>> {
  if size == 0 { return [[]] }
  all_lists(size - 1).flat_map(list => names.map(name => list + [name]))
}

// With so few scores, ties and zeros are common.
table Offer | score: Int | is_excluded: Bool {
  zero      | 0          | false
  one       | 1          | false
  three     | 3          | false
  excluded  | 2          | true
  unlisted  | 0          | true
}

table SmallFloor | numerator: Int | denominator: Int {
  no_floor       | 0              | 1
  two_ninths     | 2              | 9
  quarter        | 1              | 4
}

pub type Sketch { offers: [Offer; 4], floor: SmallFloor, rule: Rule, is_reversed: Bool }

pub fn Sketch.policy(self) -> Policy {
  var actions = List<Action>()
  for at, offer in @offers {
    if offer == :unlisted { continue }
    actions.push(Action { id: names[at], score: offer.score, is_excluded: offer.is_excluded })
  }

  if @is_reversed { actions.reverse() }
  floor = Floor { numerator: @floor.numerator, denominator: @floor.denominator }
  Policy { actions, floor, rule: @rule }
}

pub fn Sketch.eligible(self) -> Int { @offers.count(offer => not offer.is_excluded) }

// A policy over a, b and so on, with these scores.
pub fn scored(scores: [Int], floor: Floor, rule: Rule = :best) -> Policy {
  actions = List.filled_by(scores.size, at => Action { id: names[at], score: scores[at] })
  Policy { actions, floor, rule }
}

// A policy with this many eligible actions and two excluded ones, in any order.
pub fn large_policy(size: Int, edit rng: Rng) -> Policy {
  spread = if rng.chance(0.5) { 3 } else { 1000 }
  var actions = List.filled_by(size + 2, n => {
    Action { id: "item {n}", score: rng.below(spread), is_excluded: n >= size }
  })

  rng.shuffle(edit actions)
  floor = match rng.below(4) {
    0 => Floor { numerator: 0, denominator: 1 }
    1 => Floor { numerator: 1, denominator: size }
    else => Floor { numerator: 3, denominator: 100 * size }
  }

  Policy { actions, floor, rule: if rng.chance(0.5) { :best } else { :proportional } }
}
