// Turns reweighted rewards into estimates, with measures of how far to trust them.
import math { exact_sum }
import ./earnings { Earnings }
import ./mean { Mean, RawMean }
import ./standard_errors { Worth, estimated_means, logged_mean }

// What one receipt says about a policy, for its whole list or for one position. The weight is the
// policy's chance of showing the same there, divided by the logger's.
pub data Sample { weight: Weight, earned: Earnings }
pub type Weight = F64 where it >= 0.0

pub data Estimate {
  // The mean of weight * reward, or inverse propensity score. It's right on average, if a log that
  // has no evidence counts as 0. Its error is at least its distance from `normalized`.
  reweighted: Mean,
  // The same sum over the sum of the weights. It's usually steadier, but is a little biased.
  normalized: Mean,
  // What the logger itself earned, to compare with.
  logged: Mean,
  evidence: Evidence,
}

pub data Evidence {
  receipts: Int,
  // How many receipts show what the policy might have too: the same list, or for a position, the
  // same action there.
  matching: Int,
  // How many of those earned something other than 0. If few did, distrust the standard errors.
  rewarded: Int,
  // About how many draws by the policy itself the receipts are worth, from 1 to `matching`.
  effective_size: F64,
  // This is 1 on average. Far from 1, it means that there are too few receipts, or some are
  // missing.
  mean_weight: F64,
  // The heaviest receipt's part of the total weight, from 0 to 1.
  largest_share: F64,
}

// A total by position needs to know what each position's samples were worth.
pub data Summary { estimate: Estimate, worth: Worth }

// Returns none if no sample has any weight. A figure that overflows isn't finite.
pub fn summarize(samples: [Sample]) -> Summary? {
  claim (result is none) == samples.all(sample => sample.weight == 0.0)
  claim if result?.estimate is some(estimate) {
    estimate.evidence.receipts == samples.size
      and estimate.evidence.matching == samples.count(sample => sample.weight > 0.0)
      and estimate.evidence.rewarded
        == samples.count(sample => sample.weight > 0.0 and sample.earned.sum != 0.0)
  }

  // Every sample counts in full. None is capped, trimmed or left out.
  claim if result?.estimate is some(estimate) {
    identical(
      estimate.reweighted.value,
      exact_sum(samples.map(sample => sample.weight * sample.earned.sum)) / F64(samples.size),
    )
  }

  claim if result?.estimate is some(estimate) {
    identical(
      estimate.logged.value,
      exact_sum(samples.map(sample => sample.earned.sum)) / F64(samples.size),
    )
  }

  // No estimate is more precise than the logger's own mean would be on as few draws.
  claim if result?.estimate is some(estimate) {
    estimate.is_no_surer_than_logger(estimate.reweighted)
      and estimate.is_no_surer_than_logger(estimate.normalized)
  }

  claim if result?.estimate is some(estimate) { estimate.reweighted.reaches(estimate.normalized) }
  claim if result?.estimate is some(estimate) {
    estimate.logged.has_error_just_if_varied(samples.map(sample => sample.earned))
  }

  Weighing { matching, heaviest, weights, total, worth } = try weigh(samples)
  logged = logged_mean(samples.map(sample => sample.earned))
  (reweighted, normalized) = estimated_means(
    RawMean.of(samples.map(sample => sample.weight * sample.earned.sum)),
    RawMean.weighted(matching.map(sample => sample.earned.sum), weights, samples.size),
    logged,
    worth,
  )

  evidence = Evidence {
    receipts: samples.size,
    matching: matching.size,
    rewarded: matching.count(sample => sample.earned.sum != 0.0),
    effective_size: worth.effective_size(),
    mean_weight: total / F64(samples.size) * heaviest,
    largest_share: 1.0 / total,
  }

  Summary { estimate: Estimate { reweighted, normalized, logged, evidence }, worth }
}

// The samples that have any weight, those weights as parts of the heaviest, and what they're worth.
data Weighing {
  matching: List<Sample>,
  heaviest: F64,
  weights: List<F64>,
  total: F64,
  worth: Worth,
}

fn weigh(samples: [Sample]) -> Weighing? {
  matching = samples.filter(sample => sample.weight > 0.0)
  heaviest = (try matching.max_by(sample => sample.weight)).weight

  // With the heaviest scaled to 1, the sum of the squares can't overflow or vanish.
  weights = matching.map(sample => sample.weight / heaviest)
  total = exact_sum(weights)
  by_spread = total * total / math.exact_dot(weights, weights)

  // n draws give a mean to within about 1 / √n, and what's unseen can move it by its whole share.
  unseen = unseen_share(samples)
  by_unseen = if unseen > 0.0 { 1.0 / (unseen * unseen) } else { F64.infinity() }
  Weighing { matching, heaviest, weights, total, worth: Worth { by_spread, by_unseen } }
}

// Weights are 1 on average. If theirs is lower than chance explains, then that much of what the
// policy would show is something that the logger seldom draws, and that these receipts missed.
fn unseen_share(samples: [Sample]) -> F64 {
  weight = RawMean.of(samples.map(sample => sample.weight))
  error = if samples.size >= 2 { weight.own_error() } else { 0.0 }
  shortfall = 1.0 - weight.value - 3.0 * error
  if shortfall > 0.0 { shortfall } else { 0.0 }
}

internal fn Estimate.is_finite(self) -> Bool {
  claim result == (@reweighted.fits() and @normalized.fits() and @logged.fits())

  @reweighted.is_finite() and @normalized.is_finite() and @logged.is_finite()
}

// An error that isn't a number passes, and `is_finite` refuses it.
spec fn Estimate.is_no_surer_than_logger(self, estimated: Mean) -> Bool {
  error = estimated.standard_error else return true
  logged_error = @logged.standard_error else return false
  not (error < logged_error * (F64(@evidence.receipts) / @evidence.effective_size).sqrt())
}
