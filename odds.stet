// Draws actions or short ranked lists with exploration floors, records their exact chances, and
// uses those records to estimate how a different policy would have done.

pub module

// No scores, floor or saved receipt may overflow a sum or index out of range.
must only panic explicitly

import ./bits
import ./chance
import ./evaluation/by_position { replay_by_position }
import ./evaluation/by_position_spec {
  is_costly, is_position_answer, is_position_overflow, is_unplaced,
}
import ./evaluation/by_position_totals
import ./evaluation/estimate
import ./evaluation/failures
import ./evaluation/mean
import ./evaluation/support
import ./evaluation/targets_spec { are_targets }
import ./evaluation/whole_lists { replay_whole_lists }
import ./evaluation/whole_lists_spec { is_list_answer, is_list_overflow }
import ./floor
import ./ledger
import ./lottery
import ./policy
import ./receipt
import ./reward

pub type Action = policy.Action
pub type BitsNotRandom = bits.BitsNotRandom
pub type Chance = chance.Chance
pub type Estimate = estimate.Estimate
pub type Evaluation = whole_lists.Evaluation
pub type EvaluationError = failures.EvaluationError
pub type Evidence = estimate.Evidence
pub type Floor = floor.Floor
pub type Gap = support.Gap
pub type Ledger = ledger.Ledger
pub type LedgerError = ledger.LedgerError
pub type Mean = mean.Mean
pub type Policy = policy.Policy
pub type PolicyError = policy.PolicyError
pub type Position = by_position_totals.Position
pub type PositionError = failures.PositionError
pub type PositionEstimate = by_position_totals.PositionEstimate
pub type PositionEvaluation = by_position.PositionEvaluation
pub type Receipt = receipt.Receipt
pub type Request = receipt.Request
pub type Reward = reward.Reward
pub type Rule = lottery.Rule
pub type Slots = receipt.Slots

// Draws a list of request.slots actions, and returns its receipt.
//
// next_bits has to return 64 fresh, evenly random bits each time. It's usually called twice for
// each slot and twice more, and not at all if the policy is refused. If those last two words are
// the same, the draw fails with BitsNotRandom. The same request and bits give the same receipt. If
// next_bits fails, so does the draw.
pub fn draw<E>(take request: Request, next_bits: fn() -> u64 fails E) -> Receipt
    fails PolicyError | BitsNotRandom | E {
  claim (fails PolicyError) == not (old request).policy.can_fill((old request).slots)
  claim if succeeds { result.request == old request }

  // Drawing again, to get a list that's liked better, would make the receipt's chance untrue.
  claim receipt.draw.calls.size == 1
  claim if succeeds { last receipt.draw returned drawn and drawn == result }
  claim if fails { receipt.draw failed _ }

  receipt.draw(request, next_bits)
}

// Estimates the mean reward per draw that another policy would have earned on the ledger's
// requests.
//
// policy_for is called once for each receipt, and says what that policy would have done. It gets
// the request and not the receipt, since a policy that saw what was drawn would bias the estimate.
pub fn evaluate<E>(log: Ledger, policy_for: fn(Request) -> Policy fails E) -> Evaluation
    fails EvaluationError | E {
  claim if succeeds {
    any targets: [Policy] {
      are_targets(targets, log, policy_for) and is_list_answer(result, log, targets)
    }
  }

  claim if fails EvaluationError.too_large {
    any targets: [Policy] {
      are_targets(targets, log, policy_for) and is_list_overflow(log, targets)
    }
  }

  claim if fails EvaluationError.bad_policy(id, _) {
    log.receipts.get(id) is some(kept) and not policy_for(kept.request).can_fill(kept.request.slots)
  }

  replay_whole_lists(log, policy_for)
}

// Estimates the same as `evaluate`, but matches each position of a list by itself, so it needs far
// fewer receipts. It's biased if what an action earns depends on the others in its list.
//
// Each reward has to name its action, unless its receipt has one slot.
pub fn evaluate_by_position<E>(
  log: Ledger,
  policy_for: fn(Request) -> Policy fails E,
) -> PositionEvaluation fails EvaluationError | PositionError | E {
  claim if succeeds {
    any targets: [Policy] {
      are_targets(targets, log, policy_for) and is_position_answer(result, log, targets)
    }
  }

  claim if succeeds {
    every _, reward in log.rewards { not is_unplaced(reward, log) }
  }

  claim if fails PositionError.unnamed_reward(id) {
    log.rewards.get(id) is some(reward) and is_unplaced(reward, log)
  }

  claim if fails PositionError.too_costly(id) {
    log.receipts.get(id) is some(kept) and is_costly(kept, policy_for(kept.request))
  }

  claim if fails EvaluationError.too_large {
    any targets: [Policy] {
      are_targets(targets, log, policy_for) and is_position_overflow(log, targets)
    }
  }

  claim if fails EvaluationError.bad_policy(id, _) {
    log.receipts.get(id) is some(kept) and not policy_for(kept.request).can_fill(kept.request.slots)
  }

  replay_by_position(log, policy_for)
}
