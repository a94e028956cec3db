import ../tests/helpers { is_near }

// Its receipt has just one reward.
fn sample_of(weight: F64, reward: F64) -> Sample {
  Sample { weight, earned: Earnings.of([reward]) }
}

fn estimate_from(pairs: [(F64, F64)]) -> Estimate {
  summarize(pairs.map(((weight, reward)) => sample_of(weight, reward)))?.estimate
    else panic("no weight")
}

test "an example that was worked out by hand" {
  estimate = estimate_from([(2.0, 1.0), (0.0, 5.0), (0.5, 4.0), (2.5, 0.0)])

  // The rewards' sample variance is 17/3, and the receipts are worth 25/10.5 draws. That gives a
  // larger error than either estimate's own.
  least_error = (17.0 / 3.0 * 10.5 / 25.0).sqrt()
  expect estimate.reweighted.value == 1.0
  expect is_near(estimate.reweighted.standard_error, least_error)
  expect is_near(estimate.normalized.value, 0.8)
  expect is_near(estimate.normalized.standard_error, least_error)

  expect estimate.logged.value == 2.5
  expect is_near(estimate.logged.standard_error, (17.0 / 12.0).sqrt())

  evidence = estimate.evidence
  expect evidence.receipts == 4 and evidence.matching == 3 and evidence.rewarded == 2
  expect is_near(evidence.effective_size, 25.0 / 10.5)
  expect is_near(evidence.mean_weight, 1.25) and is_near(evidence.largest_share, 0.5)
}

test "an example by hand in which the heavy receipts vary most, and keep their own errors" {
  estimate = estimate_from([(2.0, 4.0), (2.0, 0.0), (1.0, 2.0), (0.0, 2.0)])

  // The terms are 8, 0, 2 and 0, whose sample variance is 43/3.
  expect estimate.reweighted.value == 2.5
  expect is_near(estimate.reweighted.standard_error, (43.0 / 12.0).sqrt())

  // Each weight times its reward's distance from 2 is 4, -4, 0 and 0.
  expect estimate.normalized.value == 2.0
  expect is_near(estimate.normalized.standard_error, (32.0 * 4.0 / 3.0).sqrt() / 5.0)
}

test "with no weight there's no estimate" {
  expect summarize([]) is none
  expect summarize([sample_of(0.0, 1.0)]) is none
}

test "one matching receipt gives no standard error, rather than a perfect one" {
  estimate = estimate_from([(3.0, 2.0), (0.0, 1.0), (0.0, 1.0)])
  expect estimate.reweighted == Mean { value: 2.0, standard_error: none }
  expect estimate.normalized == Mean { value: 2.0, standard_error: none }
  expect estimate.evidence.effective_size == 1.0
  expect estimate_from([(1.0, 2.0)]).logged.standard_error is none
}

test "weights whose squares don't fit in a float still give sound figures" {
  heavy = estimate_from([(1e200, 1.0), (1e200, 3.0)])
  expect heavy.is_finite() and heavy.evidence.effective_size == 2.0
  expect is_near(heavy.reweighted.standard_error, 2e200)
  expect is_near(estimate_from([(1e200, -1.0), (1e200, 2.0)]).reweighted.standard_error, 1.5e200)
  expect heavy.normalized.value == 2.0 and is_near(heavy.normalized.standard_error, 1.0)

  light = estimate_from([(1e-200, 1.0), (1e-200, 3.0)])
  expect light.is_finite() and light.evidence.effective_size == 1.0
  expect light.reweighted == Mean { value: 2e-200, standard_error: none }
  expect light.normalized == Mean { value: 2.0, standard_error: none }
}

test "rewards whose squares don't fit in a float still get their standard errors" {
  unit = each(1e-200, 1e200)
  estimate = estimate_from([(1.0, unit), (1.0, 3.0 * unit)])
  expect is_near(estimate.reweighted.standard_error, unit)
  expect is_near(estimate.normalized.standard_error, unit)
}

test "the least error fits in a float whenever the logger's does" {
  unit = each(1e-200, F64.max_value())
  estimate = estimate_from([(2.0, 0.0), (2.0, 0.0), (0.0, unit), (0.0, -unit)])
  expect estimate.is_finite() and is_near(estimate.normalized.standard_error, unit / 3.0.sqrt())
}

// The last reward is too far from the mean for a float, and its share of the weight rounds to 0.
test "the least error doesn't hide one that overflowed" {
  estimate = estimate_from([(1.0, 0.8e308), (1.0, 0.8e308), (5e-324, -1.7e308)])
  expect estimate.normalized.standard_error is some(error) and error.is_nan()
  expect not estimate.is_finite()
}

// Returns the effective size of 100 receipts that have this weight, and whether they get an error.
fn worth(weight: F64) -> (F64, Bool) {
  estimate = estimate_from(List.filled_by(100, n => (weight, F64(n % 2))))
  (estimate.evidence.effective_size, estimate.normalized.standard_error is not none)
}

test "missing weight lowers the evidence only once it matters more than chance" {
  expect worth(1.0) == (100.0, true) and worth(0.9375) == (100.0, true)
  expect worth(0.875) == (64.0, false) and worth(0.5) == (4.0, false)
}

// These weights average 0.3, with a standard error of 0.1.
test "a shortfall of weight only counts beyond three standard errors" {
  expect is_near(unseen_share([0.2, 0.4].map(weight => sample_of(weight, 0.0))), 0.4)
}

test "a small reward isn't lost beside large ones that cancel" {
  expect estimate_from([(1.0, 1e20), (1.0, 3.0), (1.0, -1e20)]).reweighted.value == 1.0
}

test "the evidence is never overstated" (pairs: List<(u32, i16)>) {
  samples = pairs.map(((weight, reward)) => sample_of(F64(weight) / 7.0, F64(reward)))
  estimate = summarize(samples)?.estimate else return
  evidence = estimate.evidence
  expect 1.0 <= evidence.effective_size <= F64(evidence.matching) * (1.0 + 1e-12)
  expect samples.any(
    sample => sample.weight > 0.0 and sample.earned.sum >= estimate.normalized.value - 1e-9
  )
  expect samples.any(
    sample => sample.weight > 0.0 and sample.earned.sum <= estimate.normalized.value + 1e-9
  )
}

test "no one receipt moves the normalized mean by many standard errors" (pairs: List<(u8, i8)>) {
  samples = pairs.map(((halvings, reward)) => sample_of(4.0 * 0.5.powi(halvings % 40), F64(reward)))
  estimate = (summarize(samples)?.estimate else return).normalized
  error = estimate.standard_error else return
  for at in 0..samples.size {
    without =
      summarize(samples[..at] + samples[at + 1..])?.estimate else panic("there's another receipt")
    expect (without.normalized.value - estimate.value).abs() <= 4.0 * error + 1e-9
  }
}

// With so few weights and rewards, the receipts that matter often earn the same.
table Heft | weight: F64 {
  nothing  | 0.0
  tiny     | 1e-6
  even     | 1.0
  heavy    | 30.0
}

table Outcome | reward: F64 {
  refund      | -2.0
  no_click    | 0.0
  dime        | 0.1
  click       | 1.0
}

test "no mean is more precise than the rewards' spread allows on so few draws" (
  visits: List<(Heft, Outcome)>,
) {
  samples = visits.map(((heft, outcome)) => sample_of(heft.weight, outcome.reward))
  estimate = summarize(samples)?.estimate else return

  // The variance is half the mean square of the difference between two receipts.
  squares = exact_sum(
    samples.flat_map(one => samples.map(other => (one.earned.sum - other.earned.sum).powi(2)))
  )
  size = F64(samples.size)
  worth = estimate.evidence.effective_size
  for (each, draws) in [
    (estimate.reweighted, worth),
    (estimate.normalized, worth),
    (estimate.logged, size),
  ] {
    error = each.standard_error else continue
    variance = squares / (2.0 * size * (size - 1.0))
    expect error > 0.0 and error * error * draws >= variance * (1.0 - 1e-12)
  }
}
