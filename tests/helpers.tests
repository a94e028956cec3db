import json
import odds { Mean, Policy, Receipt, Request }

// The receipt that a draw of this list would have had.
pub fn receipt_of(id: Str, policy: Policy, list: List<Text>) -> Receipt {
  request = json.encode(Request { id, policy, slots: list.size })
  chance = policy.chance_of(list)
  json.decode<Receipt>(
    "\{\"request\":{request},\"shown\":{json.encode(list)},\"chance\":\"{chance}\"}"
  )
}

pub fn rounded(mean: Mean) -> Text {
  error = mean.standard_error else return mean.value.to_fixed(6)
  "{mean.value.to_fixed(6)} ± {error.to_fixed(6)}"
}

pub fn is_far_off(mean: Mean, truth: F64) -> Bool {
  mean.standard_error is some(error) and (mean.value - truth).abs() > 5.0 * error
}
