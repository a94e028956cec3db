// Turns reweighted rewards into estimates, with measures of how far to trust them.
import math { exact_sum }
import ./earnings { Earnings, are_alike, are_all_near, largest_of }

// What one receipt says about a policy. The weight is the policy's chance of showing the same list,
// divided by the chance on the receipt.
pub data Sample { weight: Weight, earned: Earnings }
pub type Weight = F64 where it >= 0.0

// A mean reward per draw. The standard error takes the draws to be independent, and is at least
// what the logger's would be on as few. It's none if the receipts behind it are worth fewer than
// two, leave out too much of what the policy shows, or are from a ledger whose rewards never vary.
pub data Mean { value: F64, standard_error: F64? }

pub data Estimate {
  // The mean of weight * reward, or inverse propensity score. It's right on average, if a log that
  // has no evidence counts as 0. Its error is at least its distance from `normalized`.
  reweighted: Mean,
  // The same sum over the sum of the weights. It's usually steadier, but is a little biased.
  normalized: Mean,
  // What the logger itself earned, to compare with.
  logged: Mean,
  evidence: Evidence,
}

pub data Evidence {
  receipts: Int,
  // How many receipts have a list that the policy might have shown too.
  matching: Int,
  // How many of those earned something other than 0. If few did, distrust the standard errors.
  rewarded: Int,
  // About how many draws by the policy itself the receipts are worth, from 1 to `matching`.
  effective_size: F64,
  // This is 1 on average. Far from 1, it means that there are too few receipts, or some are
  // missing.
  mean_weight: F64,
  // The heaviest receipt's part of the total weight, from 0 to 1.
  largest_share: F64,
}

// Returns none if no sample has any weight. A figure that overflows isn't finite.
pub fn summarize(samples: [Sample]) -> Estimate? {
  claim (result is none) == samples.all(sample => sample.weight == 0.0)
  claim if result is some(estimate) {
    estimate.evidence.receipts == samples.size
      and estimate.evidence.matching == samples.count(sample => sample.weight > 0.0)
      and estimate.evidence.rewarded
        == samples.count(sample => sample.weight > 0.0 and sample.earned.sum != 0.0)
  }

  // Every sample counts in full. None is capped, trimmed or left out.
  claim if result is some(estimate) {
    identical(
      estimate.reweighted.value,
      exact_sum(samples.map(sample => sample.weight * sample.earned.sum)) / F64(samples.size),
    )
  }

  claim if result is some(estimate) {
    identical(
      estimate.logged.value,
      exact_sum(samples.map(sample => sample.earned.sum)) / F64(samples.size),
    )
  }

  // No estimate is more precise than the logger's own mean would be on as few draws.
  claim if result is some(estimate) {
    estimate.is_no_surer_than_logger(estimate.reweighted)
      and estimate.is_no_surer_than_logger(estimate.normalized)
  }

  claim if result is some(estimate) { estimate.reweighted.reaches(estimate.normalized) }
  claim if result is some(estimate) {
    estimate.logged.has_error_just_if_varied(samples.map(sample => sample.earned))
  }

  Weighing { matching, heaviest, weights, total, effective_size, is_enough } = try weigh(samples)
  logged = logged_mean(samples.map(sample => sample.earned))
  has_error = logged.standard_error is not none and is_enough
  reweighted = mean(samples.map(sample => sample.weight * sample.earned.sum), has_error)
  normalized =
    weighted_mean(matching.map(sample => sample.earned.sum), weights, samples.size, has_error)

  // The few receipts that matter may agree by luck, so the whole log sets the least error.
  least_error =
    logged.standard_error.map(error => error * (F64(samples.size) / effective_size).sqrt())
  Estimate {
    reweighted: reweighted.with_error_at_least(least_error).with_error_reaching(normalized),
    normalized: normalized.with_error_at_least(least_error),
    logged,
    evidence: Evidence {
      receipts: samples.size,
      matching: matching.size,
      rewarded: matching.count(sample => sample.earned.sum != 0.0),
      effective_size,
      mean_weight: total / F64(samples.size) * heaviest,
      largest_share: 1.0 / total,
    },
  }
}

// What the logger itself earned. A standard error can't see how rewards vary if these are all the
// same.
pub fn logged_mean(earnings: [Earnings]) -> Mean {
  claim identical(result.value, exact_sum(earnings.map(each => each.sum)) / F64(earnings.size))
  claim result.has_error_just_if_varied(earnings)

  sums = earnings.map(each => each.sum)
  mean(sums, not are_alike(sums, largest_of(earnings.map(each => each.largest_reward))))
}

// Whether the samples' weights would allow a standard error, however their rewards vary.
pub fn is_enough_for_error(samples: [Sample]) -> Bool {
  claim if result { samples.any(sample => sample.weight != 0.0) }

  weigh(samples) is some(weighing) and weighing.is_enough
}

// The samples that have any weight, those weights as parts of the heaviest, and what they're worth.
data Weighing {
  matching: List<Sample>,
  heaviest: F64,
  weights: List<F64>,
  total: F64,
  effective_size: F64,
  is_enough: Bool,
}

fn weigh(samples: [Sample]) -> Weighing? {
  matching = samples.filter(sample => sample.weight > 0.0)
  heaviest = (try matching.max_by(sample => sample.weight)).weight

  // With the heaviest scaled to 1, the sum of the squares can't overflow or vanish.
  weights = matching.map(sample => sample.weight / heaviest)
  total = exact_sum(weights)
  size_by_spread = total * total / math.exact_dot(weights, weights)

  // n draws give a mean to within about 1 / √n, and what's unseen can move it by its whole share.
  unseen = unseen_share(samples)
  size_by_unseen = if unseen > 0.0 { 1.0 / (unseen * unseen) } else { F64.infinity() }
  effective_size = min(size_by_spread, size_by_unseen)

  // A standard error only measures how far the receipts are from their mean. So it can't see lists
  // that are missing, or that one receipt has so much of the weight that it sets the mean.
  is_enough = 2.0 <= size_by_spread <= size_by_unseen
  Weighing { matching, heaviest, weights, total, effective_size, is_enough }
}

// Weights are 1 on average. If theirs is lower than chance explains, then that much of what the
// policy would show is lists that the logger seldom draws, and that these receipts missed.
fn unseen_share(samples: [Sample]) -> F64 {
  weight = mean(samples.map(sample => sample.weight), samples.size >= 2)
  shortfall = 1.0 - weight.value - 3.0 * (weight.standard_error else 0.0)
  if shortfall > 0.0 { shortfall } else { 0.0 }
}

fn mean(values: [F64], has_error: Bool) -> Mean {
  claim identical(result.value, exact_sum(values) / F64(values.size))
  claim (result.standard_error is not none) == has_error

  size = F64(values.size)
  value = exact_sum(values) / size
  if not has_error { return Mean { value, standard_error: none } }
  Mean {
    value,
    standard_error: standard_error(values.map(each => (each - value) / size), values.size),
  }
}

fn weighted_mean(values: [F64], weights: [F64], draws: Size, has_error: Bool) -> Mean {
  require values.size == weights.size

  total = exact_sum(weights)
  value = math.exact_dot(values, weights) / total
  if not has_error { return Mean { value, standard_error: none } }
  pulls = List.filled_by(values.size, at => (values[at] - value) * (weights[at] / total))
  Mean { value, standard_error: standard_error(pulls, draws) }
}

// An error that overflowed may be NaN, and has to stay so.
internal fn Mean.with_error_at_least(self, least_error: F64?) -> Mean {
  if @standard_error is some(error) and least_error is some(least) and error < least {
    return Mean { ..self, standard_error: least }
  }

  self
}

// Weights that don't average 1 move `reweighted` by a part of the whole reward, however little the
// rewards vary. They don't move `normalized` that way, so the distance between the two shows it.
internal fn Mean.with_error_reaching(self, normalized: Mean) -> Mean {
  @with_error_at_least((@value - normalized.value).abs())
}

// A pull is how far one draw moves the mean. hypot adds their squares without overflowing.
pub fn standard_error(pulls: [F64], draws: Size) -> F64 {
  var length = 0.0
  for pull in pulls { length = length.hypot(pull) }
  length * (F64(draws) / F64(draws - 1)).sqrt()
}

internal fn Estimate.is_finite(self) -> Bool {
  claim result == (@reweighted.fits() and @normalized.fits() and @logged.fits())

  @reweighted.is_finite() and @normalized.is_finite() and @logged.is_finite()
}

internal fn Mean.is_finite(self) -> Bool {
  claim result == @fits()

  @value.is_finite() and (@standard_error is not some(error) or error.is_finite())
}

spec fn Mean.fits(self) -> Bool {
  @value.is_finite() and (@standard_error else 0.0).is_finite()
}

// There's an error to go by exactly when some two sums differ by more than rounding.
internal spec fn Mean.has_error_just_if_varied(self, earnings: [Earnings]) -> Bool {
  largest = largest_of(earnings.map(each => each.largest_reward))
  not largest.is_finite()
    or (@standard_error is none) == are_all_near(earnings.map(each => each.sum), largest)
}

// Whether the other's value is within one standard error, if there is one. A figure that isn't a
// number passes, and `is_finite` refuses it.
internal spec fn Mean.reaches(self, other: Mean) -> Bool {
  @standard_error is not some(error) or not (error < (@value - other.value).abs())
}

// An error that isn't a number passes, and `is_finite` refuses it.
spec fn Estimate.is_no_surer_than_logger(self, estimated: Mean) -> Bool {
  error = estimated.standard_error else return true
  logged_error = @logged.standard_error else return false
  not (error < logged_error * (F64(@evidence.receipts) / @evidence.effective_size).sqrt())
}
