// Replays a ledger under another policy, one position at a time.
import ../ledger { Ledger }
import ../policy { Policy, PolicyError, Pool, start_is_possible }
import ../receipt { Receipt, Request }
import ../reward { Reward }
import ./by_position_chances { chances_in_place, is_too_costly }
import ./by_position_spec {
  are_allowed, counts_at, earned_at, is_costly, is_position_answer, is_position_overflow, is_row,
  is_unplaced, values_at,
}
import ./by_position_totals { PositionEstimate, Row, summarize_rows }
import ./earnings { Earnings }
import ./estimate { Sample, Weight }
import ./failures { EvaluationError, PositionError }
import ./support { Gap, find_gap }
import ./support_proof { supports }
import ./targets_spec { are_gaps, are_targets, is_gap }

pub type PositionEvaluation =
  | estimated(PositionEstimate)
  // These are the gaps that whole lists have.
  | unsupported(List<Gap>)
  // At no position does any receipt show an action that the policy might have put there.
  | no_evidence

pub fn replay_by_position<E>(
  ledger: Ledger,
  policy_for: fn(Request) -> Policy fails E,
) -> PositionEvaluation fails EvaluationError | PositionError | E {
  claim if succeeds {
    any targets: [Policy] {
      are_targets(targets, ledger, policy_for) and is_position_answer(result, ledger, targets)
    }
  }

  claim if succeeds {
    every _, reward in ledger.rewards { not is_unplaced(reward, ledger) }
  }

  claim if fails PositionError.unnamed_reward(id) {
    ledger.rewards.get(id) is some(reward) and is_unplaced(reward, ledger)
  }

  claim if fails PositionError.too_costly(id) {
    ledger.receipts.get(id) is some(kept) and is_costly(kept, policy_for(kept.request))
  }

  claim if fails EvaluationError.too_large {
    any targets: [Policy] {
      are_targets(targets, ledger, policy_for) and is_position_overflow(ledger, targets)
    }
  }

  claim if fails EvaluationError.bad_policy(id, _) {
    ledger.receipts.get(id) is some(kept)
      and not policy_for(kept.request).can_fill(kept.request.slots)
  }

  spec receipts = ledger.receipts.values()
  by_position = values_by_position(ledger)
  by_receipt = ledger.values_by_receipt()
  var rows = List<Row>(), gaps = List<Gap>()
  spec var asked: [Policy] = []
  for id, receipt in ledger.receipts {
    invariant asked.size + _rest.size() == receipts.size
    invariant every at, known in asked { known == policy_for(receipts[at].request) }
    invariant are_allowed(receipts, asked) and are_gaps(gaps, receipts, asked)
    invariant not gaps.is_empty()
      or (rows.size == asked.size and every at, row in rows { is_row(row, receipts[at], ledger) })

    prove receipt == receipts[asked.size] and receipt.request.id == id
    target = policy_for(receipt.request)
    finding = weigh_positions(receipt, target) catch reason {
      fail EvaluationError.bad_policy(id, reason)
    }

    match finding {
      :too_costly => fail PositionError.too_costly(id)
      :gap(list) => gaps.push(Gap { receipt_id: id, list })
      :weights(weights) => {
        samples = List.filled_by(weights.size, at => {
          Sample { weight: weights[at], earned: Earnings.of(by_position.get((id, at)) else []) }
        })

        rows.push(Row { samples, earned: Earnings.of(by_receipt.get(id) else []) })
      }
    }

    spec asked += [target]
  }

  if not gaps.is_empty() { return :unsupported(gaps) }
  estimate = summarize_rows(rows) else return :no_evidence
  if not estimate.is_finite() { fail EvaluationError.too_large }
  :estimated(estimate)
}

// Returns the values of the rewards, by their receipt's id and their action's position there.
fn values_by_position(ledger: Ledger) -> Map<(Str, Size), List<F64>> fails PositionError {
  claim succeeds == every _, reward in ledger.rewards { not is_unplaced(reward, ledger) }
  claim if fails {
    fails PositionError.unnamed_reward(id)
      and ledger.rewards.get(id) is some(reward)
      and is_unplaced(reward, ledger)
  }

  claim if succeeds {
    every id: Text {
      every position: Size {
        identical(result.get((id, position)) else [], earned_at(ledger, id, position))
      }
    }
  }

  var values = Map<(Str, Size), List<F64>>()
  spec var done: [Reward] = []
  for id, reward in ledger.rewards {
    invariant done.size + _rest.size() == ledger.rewards.size
    invariant identical(done, ledger.rewards.values()[..done.size])
    invariant every key: Text {
      every at: Size {
        identical(values.get((key, at)) else [], values_at(done, ledger, key, at))
      }
    }

    prove identical(reward, ledger.rewards.values()[done.size])
    shown = ledger.receipts[reward.receipt_id].shown
    position = match reward.action {
      some(action) => shown.find(action) else panic("a reward's action was shown")
      none => if shown.size == 1 { 0 } else { fail PositionError.unnamed_reward(id) }
    }

    prove every key: Text {
      every at: Size {
        counts_at(reward, ledger, key, at) == (key == reward.receipt_id and at == position)
      }
    }

    values.get_or_insert((reward.receipt_id, position), []).push(reward.value)
    spec done += [reward]
  }

  values
}

type PositionFinding = too_costly | gap(List<Text>) | weights(List<Weight>)

fn weigh_positions(receipt: Receipt, target: Policy) -> PositionFinding fails PolicyError {
  claim succeeds == target.can_fill(receipt.request.slots)
  claim if succeeds { (result is :too_costly) == is_costly(receipt, target) }
  claim if succeeds and result is :gap(list) {
    is_gap(list, receipt.request, target)
      and not supports(receipt.request.policy, target, receipt.request.slots)
  }

  claim if succeeds and result is :weights(weights) {
    weights.size == receipt.shown.size
      and supports(receipt.request.policy, target, receipt.request.slots)
  }

  logger = receipt.request.policy
  slots = receipt.request.slots
  logger_pool = Pool(logger, slots)
  target_pool = Pool(target, slots)
  if is_too_costly(logger_pool, slots) or is_too_costly(target_pool, slots) { return :too_costly }
  if find_gap(logger, target, slots) is some(list) { return :gap(list) }

  // The first weight is worked out just as a one-slot list's is. Rounded another way, it could tip
  // an effective size of 2 to just under, and only one of the evaluations would give an error.
  first = receipt.shown[..1]
  proof start_is_possible(logger, receipt.shown, 1)
  first_ratio = target.chance_of(first).ratio_to(logger.chance_of(first))
  logged = chances_in_place(logger_pool, receipt.shown)
  tried = chances_in_place(target_pool, receipt.shown)
  :weights(List.filled_by(slots, at => {
    ratio = if at == 0 { first_ratio } else { tried[at] / logged[at] }
    Weight.of(ratio) else panic("a ratio of chances isn't negative")
  }))
}
