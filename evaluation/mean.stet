// A mean as callers get it, and the arithmetic behind it.
import math { exact_sum }
import ./earnings { Earnings, are_all_near, largest_of }

// A mean reward per draw. The standard error takes the draws to be independent, and is at least
// what the logger's would be on as few. It's none if the receipts behind it are worth fewer than
// two, leave out too much of what the policy shows, or are from a ledger whose rewards never vary.
pub data Mean { value: F64, standard_error: F64? }

// A mean that the rules in standard_errors.stet haven't been applied to. A pull is how far one draw
// moves the value. Draws that have no weight needn't have one.
pub data RawMean { value: F64, pulls: List<F64>, draws: Size }

pub fn RawMean.of(values: [F64]) -> RawMean {
  claim identical(result.value, exact_sum(values) / F64(values.size))

  size = F64(values.size)
  value = exact_sum(values) / size
  RawMean { value, pulls: values.map(each => (each - value) / size), draws: values.size }
}

pub fn RawMean.weighted(values: [F64], weights: [F64], draws: Size) -> RawMean {
  require values.size == weights.size

  total = exact_sum(weights)
  value = math.exact_dot(values, weights) / total
  pulls = List.filled_by(values.size, at => (values[at] - value) * (weights[at] / total))
  RawMean { value, pulls, draws }
}

// Returns the textbook's standard error.
pub fn RawMean.own_error(self) -> F64 {
  root_of_squares(@pulls) * (F64(@draws) / F64(@draws - 1)).sqrt()
}

// Returns the root of the sum of their squares. hypot keeps the squares from overflowing.
pub fn root_of_squares(numbers: [F64]) -> F64 {
  var root = 0.0
  for number in numbers { root = root.hypot(number) }
  root
}

internal fn Mean.is_finite(self) -> Bool {
  claim result == @fits()

  @value.is_finite() and (@standard_error is not some(error) or error.is_finite())
}

internal spec fn Mean.fits(self) -> Bool {
  @value.is_finite() and (@standard_error else 0.0).is_finite()
}

// There's an error to go by exactly when some two sums differ by more than rounding.
internal spec fn Mean.has_error_just_if_varied(self, earnings: [Earnings]) -> Bool {
  largest = largest_of(earnings.map(each => each.largest_reward))
  not largest.is_finite()
    or (@standard_error is none) == are_all_near(earnings.map(each => each.sum), largest)
}

// Whether the other's value is within one standard error, if there is one. A figure that isn't a
// number passes, and `is_finite` refuses it.
internal spec fn Mean.reaches(self, other: Mean) -> Bool {
  @standard_error is not some(error) or not (error < (@value - other.value).abs())
}
