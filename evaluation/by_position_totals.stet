// Estimates each position of a list by itself, and adds the positions up.
import math { exact_sum }
import ./earnings { Earnings }
import ./estimate { Estimate, Sample, summarize }
import ./mean { Mean, RawMean }
import ./standard_errors { RawTotal, logged_mean, total_means }

// What one receipt says about a policy: a sample for each of its positions, and all that it earned.
pub data Row { samples: List<Sample>, earned: Earnings }

pub type Position =
  // It's over just the receipts whose lists have this position.
  | estimated(Estimate)
  // None of those has an action here that the policy might have put here.
  | no_evidence

pub data PositionEstimate {
  // The sums of the positions' values, each times the fraction of receipts that have that position.
  // One with no evidence adds 0. They have no errors if any position has too little for one.
  reweighted: Mean,
  normalized: Mean,
  // What the logger itself earned per draw, to compare with.
  logged: Mean,
  // From the first to the last of the longest list.
  positions: List<Position>,
}

// Returns none if no sample has any weight. A figure that overflows isn't finite.
pub fn summarize_rows(rows: [Row]) -> PositionEstimate? {
  claim (result is none) == every row in rows {
    every sample in row.samples { sample.weight == 0.0 }
  }

  // Each position up to the longest list is estimated from just the rows that have it.
  claim if result is some(estimate) {
    (every row in rows { row.samples.size <= estimate.positions.size })
      and any row in rows { row.samples.size == estimate.positions.size }
  }

  claim if result is some(estimate) {
    every at, position in estimate.positions {
      identical(position.estimate(), summarize(column(rows, at))?.estimate)
    }
  }

  claim if result is some(estimate) {
    identical(estimate.logged.value, exact_sum(rows.map(row => row.earned.sum)) / F64(rows.size))
  }

  // No total is more precise than the logger's own mean, or has an error while a part is unknown.
  claim if result is some(estimate) {
    estimate.is_no_surer_than_logger(estimate.reweighted)
      and estimate.is_no_surer_than_logger(estimate.normalized)
  }

  claim if result is some(estimate) { estimate.reweighted.reaches(estimate.normalized) }
  claim if result is some(estimate)
      and estimate.positions.any(position => position is :no_evidence) {
    estimate.reweighted.standard_error is none and estimate.normalized.standard_error is none
  }

  claim if result is some(estimate) {
    estimate.logged.has_error_just_if_varied(rows.map(row => row.earned))
  }

  longest = try rows.map(row => row.samples.size).max()
  summaries = List.filled_by(longest, at => summarize(column(rows, at)))
  if summaries.all(summary => summary is none) { return none }
  positions = summaries.map(each => {
    if each is some(summary) { Position.estimated(summary.estimate) } else { :no_evidence }
  })

  logged = logged_mean(rows.map(row => row.earned))
  (reweighted, normalized) = total_means(
    total(rows, positions, :reweighted),
    total(rows, positions, :normalized),
    logged,
    summaries.map(summary => summary?.worth),
  )

  PositionEstimate { reweighted, normalized, logged, positions }
}

// Returns the samples of the rows that have this position.
fn column(rows: [Row], at: Size) -> List<Sample> {
  claim identical(result, rows.filter(row => at < row.samples.size).map(row => row.samples[at]))

  rows.filter_map(row => row.samples.get(at))
}

type Estimator = reweighted | normalized

fn Estimator.mean_in(self, estimate: Estimate) -> Mean {
  match self {
    :reweighted => estimate.reweighted
    :normalized => estimate.normalized
  }
}

// Adds up one estimator's means, each times its position's share of the rows.
fn total(rows: [Row], positions: [Position], estimator: Estimator) -> RawTotal {
  draws = F64(rows.size)
  var parts = List<F64>(), position_errors = List<F64>(), pulls = List.filled(rows.size, 0.0)
  for at, position in positions {
    :estimated(estimate) = position else continue
    own = estimator.mean_in(estimate)
    share = F64(estimate.evidence.receipts) / draws
    parts.push(share * own.value)
    if own.standard_error is some(error) { position_errors.push(share * error) }

    // One visitor's clicks go together, so a row's pulls are added up before they're squared.
    for index, row in rows {
      pulls[index] += estimator.pull(row.samples.get(at), estimate, share, draws)
    }
  }

  RawTotal { sum: RawMean { value: exact_sum(parts), pulls, draws: rows.size }, position_errors }
}

// Returns how far one row moves a position's share × value. It moves the share by having that
// position or not, and the value by its sample there.
fn Estimator.pull(self, sample: Sample?, estimate: Estimate, share: F64, draws: F64) -> F64 {
  value = @mean_in(estimate).value
  some(Sample { weight, earned }) = sample else return -share * value / draws
  on_value = match self {
    :reweighted => (weight * earned.sum - value) / draws
    :normalized if weight == 0.0 => 0.0
    :normalized => (earned.sum - value) * (weight / estimate.evidence.mean_weight / draws)
  }

  (1.0 - share) * value / draws + on_value
}

internal fn PositionEstimate.is_finite(self) -> Bool {
  [@reweighted, @normalized, @logged].all(each => each.is_finite())
    and @positions.all(position => position is not :estimated(estimate) or estimate.is_finite())
}

spec fn Position.estimate(self) -> Estimate? {
  if self is :estimated(estimate) { estimate } else { none }
}

// An error that isn't a number passes, and `is_finite` refuses it.
spec fn PositionEstimate.is_no_surer_than_logger(self, estimated: Mean) -> Bool {
  error = estimated.standard_error else return true
  logged_error = @logged.standard_error else return false
  not (error < logged_error)
}
