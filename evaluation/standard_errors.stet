// All the rules for when a mean has a standard error, and how small it may be. They're numbered as
// in README.md. Every Mean is made here.
import math { exact_sum }
import ./earnings { Earnings, are_alike, largest_of }
import ./mean { Mean, RawMean, root_of_squares }

// Two measures of how many draws by the policy itself some weighted receipts are worth. One goes by
// how uneven the weights are, and the other by how much of what the policy shows they missed.
pub data Worth { by_spread: F64, by_unseen: F64 }

pub fn Worth.effective_size(self) -> F64 { min(@by_spread, @by_unseen) }

// Rule 2. A standard error only measures how far the receipts are from their mean. So it can't see
// what's missing, or that one receipt has so much of the weight that it sets the mean.
fn Worth.is_enough(self) -> Bool { 2.0 <= @by_spread <= @by_unseen }

// A sum of the positions' means, with share × error for each position that has an error.
pub data RawTotal { sum: RawMean, position_errors: List<F64> }

// Returns what the logger itself earned.
pub fn logged_mean(earnings: [Earnings]) -> Mean {
  claim identical(result.value, exact_sum(earnings.map(each => each.sum)) / F64(earnings.size))
  claim result.has_error_just_if_varied(earnings)

  // Rule 1. Receipts that all earned the same show nothing of how rewards vary. The estimates go by
  // this error, so they have none then either.
  sums = earnings.map(each => each.sum)
  largest_reward = largest_of(earnings.map(each => each.largest_reward))
  raw = RawMean.of(sums)
  if are_alike(sums, largest_reward) { without_error(raw) } else { with_error(raw) }
}

// Returns `reweighted` and `normalized`, for whole lists or for one position.
pub fn estimated_means(
  reweighted: RawMean,
  normalized: RawMean,
  logged: Mean,
  worth: Worth,
) -> (Mean, Mean) {
  if logged.standard_error is some(logged_error) and worth.is_enough() {
    // Rule 3. The few receipts that matter may agree by luck, so the whole log sets a least error.
    on_as_few = logged_error * (F64(reweighted.draws) / worth.effective_size()).sqrt()
    return (
      with_error(reweighted, at_least: [on_as_few, distance(reweighted, normalized)]),
      with_error(normalized, at_least: [on_as_few]),
    )
  }

  (without_error(reweighted), without_error(normalized))
}

// Returns the `reweighted` and `normalized` totals. A position with no evidence has no worth.
pub fn total_means(
  reweighted: RawTotal,
  normalized: RawTotal,
  logged: Mean,
  worths: [Worth?],
) -> (Mean, Mean) {
  claim every total in [result.0, result.1] {
    (total.standard_error is not none)
      == (logged.standard_error is not none
        and every each in worths { each is some(worth) and worth.is_enough() })
  }

  if logged.standard_error is some(logged_error)
      and worths.all(each => each is some(worth) and worth.is_enough()) {
    // Rule 5. A total is no surer than the logger's own mean, or than its positions.
    apart = distance(reweighted.sum, normalized.sum)
    return (
      with_error(reweighted.sum, at_least: [
        logged_error,
        reweighted.error_if_independent(),
        apart,
      ]),
      with_error(normalized.sum, at_least: [logged_error, normalized.error_if_independent()]),
    )
  }

  (without_error(reweighted.sum), without_error(normalized.sum))
}

// Rule 4. Weights that don't average 1 move `reweighted` by a part of the whole reward, however
// little the rewards vary. They don't move `normalized` that way, so the distance shows it.
fn distance(reweighted: RawMean, normalized: RawMean) -> F64 {
  (reweighted.value - normalized.value).abs()
}

// The total's own error can't see that its positions' errors were raised, and this can.
fn RawTotal.error_if_independent(self) -> F64 { root_of_squares(@position_errors) }

fn without_error(raw: RawMean) -> Mean { Mean { value: raw.value, standard_error: none } }

// An error that overflowed may be NaN, and has to stay so.
fn with_error(raw: RawMean, at_least: [F64] = []) -> Mean {
  claim identical(result.value, raw.value)
  claim result.standard_error is some(raised) and every least in at_least { not (raised < least) }

  var error = raw.own_error()
  for least in at_least {
    if error < least { error = least }
  }

  Mean { value: raw.value, standard_error: error }
}
