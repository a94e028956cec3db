// Policies, ledgers and ways to read an answer that several test files share.
import json
import odds { Action, Floor, Mean, Policy, Receipt, Request }
import ./model { scored }

pub const no_floor = Floor(0, 1)

// It prefers a, and shows b first once in this many draws.
pub fn b_one_in(draws: Int) -> Policy { scored([1, 0], Floor(1, draws)) }

// It prefers a, then b, then c, with a floor of 1/10.
pub fn prefers_abc() -> Policy { scored([3, 2, 1], Floor(1, 10)) }

// It lists just these actions, and shows them in this order.
pub fn only(list: [Text]) -> Policy {
  actions = List.filled_by(list.size, at => Action { id: list[at], score: list.size - at })
  Policy { actions, floor: no_floor }
}

pub fn always_b() -> Policy { only(["b"]) }

// It prefers these actions in reverse, so this is the order that it shows least often.
pub fn seldom(list: [Text], floor: Floor) -> Policy { Policy { ..only(list.reversed()), floor } }

// The ids 0, 1 and so on.
pub fn numbered(size: Size) -> List<Text> { List.filled_by(size, n => "{n}") }

// A failure of a caller's own.
pub data UnknownContext {}

// The receipt that a draw of this list would have had.
pub fn receipt_of(id: Str, policy: Policy, list: List<Text>) -> Receipt {
  request = json.encode(Request { id, policy, slots: list.size })
  chance = policy.chance_of(list)
  json.decode<Receipt>(
    "\{\"request\":{request},\"shown\":{json.encode(list)},\"chance\":\"{chance}\"}"
  )
}

pub fn rounded(mean: Mean) -> Text {
  error = mean.standard_error else return mean.value.to_fixed(6)
  "{mean.value.to_fixed(6)} ± {error.to_fixed(6)}"
}

pub fn is_far_off(mean: Mean, truth: F64) -> Bool {
  mean.standard_error is some(error) and (mean.value - truth).abs() > 5.0 * error
}
