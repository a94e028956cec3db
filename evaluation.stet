// Replays a ledger under another policy.
import math
import ./estimate { Estimate, Sample, summarize }
import ./ledger { Ledger }
import ./policy { Policy, PolicyError, Pool }
import ./receipt { Receipt, Request }
import ./support { find_gap }

pub type Evaluation =
  | estimated(Estimate)
  // The policy might show something that the logger couldn't. There's a gap for each such receipt.
  | unsupported(List<Gap>)
  // The logger could have shown whatever the policy would, but it never happened to.
  | no_evidence

// For this receipt's request, the policy might start its list this way, and the logger never could.
pub data Gap { receipt_id: Text, list: List<Text> }

pub type EvaluationError = bad_policy(receipt_id: Text, reason: PolicyError) | too_large

pub EvaluationError is Shown {
  fn text(self) -> Text {
    match self {
      :bad_policy(receipt_id, reason) =>
        "the policy for the receipt {receipt_id} is refused: {reason}"
      :too_large => "a weight or a sum of rewards is too large for an F64"
    }
  }
}

pub fn evaluate<E>(ledger: Ledger, policy_for: fn(Request) -> Policy fails E) -> Evaluation
    fails EvaluationError | E {
  // No receipt is left out, and none is counted twice.
  claim if succeeds and result is :estimated(estimate) {
    estimate.evidence.receipts == ledger.receipts.size
  }

  earnings = ledger.earnings()
  var samples = List<Sample>(), gaps = List<Gap>()
  for id, receipt in ledger.receipts {
    target = policy_for(receipt.request)
    finding = examine(receipt, target) catch reason { fail EvaluationError.bad_policy(id, reason) }
    match finding {
      :gap(list) => gaps.push(Gap { receipt_id: id, list })
      :weight(weight) => {
        reward = if earnings.get(id) is some(values) { math.exact_sum(values) } else { 0.0 }
        samples.push(Sample { weight, reward })
      }
    }
  }

  if not gaps.is_empty() { return :unsupported(gaps) }
  estimate = summarize(samples) else return :no_evidence
  if not estimate.is_finite() { fail EvaluationError.too_large }
  :estimated(estimate)
}

type Finding = gap(List<Text>) | weight(F64)

fn examine(receipt: Receipt, target: Policy) -> Finding fails PolicyError {
  slots = receipt.request.slots
  logger = Pool(receipt.request.policy, slots) catch _ { panic("a receipt's policy drew its list") }
  if find_gap(logger, Pool(target, slots), slots) is some(list) { return :gap(list) }
  :weight(target.chance_of(receipt.shown).ratio_to(receipt.chance))
}
