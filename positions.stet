// Replays a ledger under another policy, one position at a time.
import math
import ./estimate { Sample, Weight }
import ./evaluation { EvaluationError, Gap }
import ./ledger { Ledger }
import ./placement { chances_in_place, is_too_costly, max_sets, max_slots }
import ./policy { Policy, PolicyError, Pool, start_is_possible }
import ./receipt { Receipt, Request }
import ./support { find_gap }
import ./totals { PositionEstimate, Row, summarize_rows }

pub type PositionEvaluation =
  | estimated(PositionEstimate)
  // These are the gaps that whole lists have.
  | unsupported(List<Gap>)
  // At no position does any receipt show an action that the policy might have put there.
  | no_evidence

// Why a ledger can't be evaluated by position, though it could be by whole lists.
pub type PositionError = unnamed_reward(reward_id: Text) | too_costly(receipt_id: Text)

pub PositionError is Shown {
  fn text(self) -> Text {
    match self {
      :unnamed_reward(id) => "the reward {id} names no action, and its receipt shows several"
      :too_costly(id) =>
        "the receipt {id} is too costly to evaluate by position: it has over {max_slots} slots, "
          + "or a proportional policy with over {max_sets.with_commas()} sets of earlier actions"
    }
  }
}

pub fn evaluate<E>(ledger: Ledger, policy_for: fn(Request) -> Policy fails E) -> PositionEvaluation
    fails EvaluationError | PositionError | E {
  by_position = earnings_by_position(ledger)
  by_receipt = ledger.earnings()
  var rows = List<Row>(), gaps = List<Gap>()
  for id, receipt in ledger.receipts {
    target = policy_for(receipt.request)
    finding = examine(receipt, target) catch reason { fail EvaluationError.bad_policy(id, reason) }
    match finding {
      :too_costly => fail PositionError.too_costly(id)
      :gap(list) => gaps.push(Gap { receipt_id: id, list })
      :weights(weights) => {
        samples = List.filled_by(weights.size, at => {
          Sample { weight: weights[at], reward: sum_of(by_position.get((id, at)) else []) }
        })

        rows.push(Row { samples, earned: sum_of(by_receipt.get(id) else []) })
      }
    }
  }

  if not gaps.is_empty() { return :unsupported(gaps) }
  estimate = summarize_rows(rows) else return :no_evidence
  if not estimate.is_finite() { fail EvaluationError.too_large }
  :estimated(estimate)
}

// Returns the values of the rewards, by their receipt's id and their action's position there.
fn earnings_by_position(ledger: Ledger) -> Map<(Str, Size), List<F64>> fails PositionError {
  var earnings = Map<(Str, Size), List<F64>>()
  for id, reward in ledger.rewards {
    shown = ledger.receipts[reward.receipt_id].shown
    position = match reward.action {
      some(action) => shown.find(action) else panic("a reward's action was shown")
      none => if shown.size == 1 { 0 } else { fail PositionError.unnamed_reward(id) }
    }

    earnings.get_or_insert((reward.receipt_id, position), []).push(reward.value)
  }

  earnings
}

fn sum_of(values: [F64]) -> F64 {
  if values.is_empty() { 0.0 } else { math.exact_sum(values) }
}

type Finding = too_costly | gap(List<Text>) | weights(List<Weight>)

fn examine(receipt: Receipt, target: Policy) -> Finding fails PolicyError {
  logger = receipt.request.policy
  slots = receipt.request.slots
  logger_pool = Pool(logger, slots)
  target_pool = Pool(target, slots)
  if is_too_costly(logger_pool, slots) or is_too_costly(target_pool, slots) { return :too_costly }
  if find_gap(logger, target, slots) is some(list) { return :gap(list) }

  // The first weight is worked out just as a one-slot list's is. Rounded another way, it could tip
  // an effective size of 2 to just under, and only one of the evaluations would give an error.
  first = receipt.shown[..1]
  proof start_is_possible(logger, receipt.shown, 1)
  first_ratio = target.chance_of(first).ratio_to(logger.chance_of(first))
  logged = chances_in_place(logger_pool, receipt.shown)
  tried = chances_in_place(target_pool, receipt.shown)
  :weights(List.filled_by(slots, at => {
    ratio = if at == 0 { first_ratio } else { tried[at] / logged[at] }
    Weight.of(ratio) else panic("a ratio of chances isn't negative")
  }))
}
