// What a receipt earned, in all or at one position.
import math

// The sum of some rewards, and the largest of them, ignoring signs. That says how much rounding
// there may be in the sum. Both are 0 if there are no rewards.
pub data Earnings { sum: F64, largest_reward: F64 }

pub fn Earnings.of(rewards: [F64]) -> Earnings {
  claim result.is_from(rewards)

  sum = if rewards.is_empty() { 0.0 } else { math.exact_sum(rewards) }
  Earnings { sum, largest_reward: largest_of(rewards) }
}

// Returns the largest of these rewards, ignoring signs, or 0 if there are none.
pub fn largest_of(rewards: [F64]) -> F64 {
  claim is_largest(result, rewards)

  var largest = 0.0
  for reward in rewards {
    if reward.abs() > largest { largest = reward.abs() }
  }

  largest
}

// Whether the totals are within 10^-12 times the largest reward that went into any of them. As
// floats, sales of 19.99 and 4.99 and a refund of 24.98 don't quite add up to 0.
pub fn are_alike(totals: [F64], largest_reward: F64) -> Bool {
  claim if largest_reward.is_finite() { result == are_all_near(totals, largest_reward) }

  highest = totals.max() else return true
  lowest = totals.min() else return true
  prove every one in totals {
    every other in totals {
      if (highest - lowest).is_finite() { one - other <= highest - lowest }
    }
  } by {
    none_is_further_apart(lowest, one, other, highest)
  }

  // A float holds 1e12 exactly, and not 1e-12.
  highest - lowest <= largest_reward / 1e12
}

pub spec fn Earnings.is_from(self, rewards: [F64]) -> Bool {
  opaque

  is_sum(@sum, rewards) and is_largest(@largest_reward, rewards)
}

spec fn is_sum(sum: F64, rewards: [F64]) -> Bool {
  opaque

  if rewards.is_empty() { return sum == 0.0 }
  math.exact_sum(rewards) returns _ and identical(sum, math.exact_sum(rewards))
}

spec fn is_largest(largest: F64, rewards: [F64]) -> Bool {
  opaque

  largest >= 0.0
    and (every reward in rewards { not (reward.abs() > largest) })
    and (largest == 0.0 or any reward in rewards { reward.abs() == largest })
}

pub spec fn are_all_near(totals: [F64], largest_reward: F64) -> Bool {
  every one in totals {
    every other in totals { one - other <= largest_reward / 1e12 }
  }
}

// Rounding keeps differences in order.
proof fn none_is_further_apart(lowest: F64, one: F64, other: F64, highest: F64) {
  spec are_between = lowest <= one <= highest and lowest <= other <= highest
  claim if are_between and (highest - lowest).is_finite() { one - other <= highest - lowest }

  if are_between and (highest - lowest).is_finite() { prove one - other <= highest - other }
}
