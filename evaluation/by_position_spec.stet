// What an evaluation by position has to answer. Nothing here is compiled.
//
// `targets` has the policy that's being tried on each of the ledger's receipts, in their order.
// This doesn't say what the weights are, which tests compare with a model.
import ../ledger { Ledger }
import ../policy { Policy }
import ../receipt { Receipt }
import ../reward { Reward }
import ./by_position { PositionEvaluation }
import ./by_position_chances { is_over_limit }
import ./by_position_totals { Row, summarize_rows }
import ./targets_spec { are_gaps }

pub spec fn is_position_answer(
  answer: PositionEvaluation,
  ledger: Ledger,
  targets: [Policy],
) -> Bool {
  receipts = ledger.receipts.values()
  targets.size == receipts.size and are_allowed(receipts, targets) and match answer {
    :unsupported(gaps) => not gaps.is_empty() and are_gaps(gaps, receipts, targets)
    :no_evidence => are_gaps([], receipts, targets) and any rows: [Row] {
      are_rows(rows, ledger) and summarize_rows(rows) returns _ and summarize_rows(rows) is none
    }
    :estimated(estimate) => are_gaps([], receipts, targets) and any rows: [Row] {
      are_rows(rows, ledger)
        and summarize_rows(rows) returns _
        and identical(summarize_rows(rows), some(estimate))
        and estimate.is_finite()
    }
  }
}

// There would be an estimate, but one of its figures doesn't fit in a float.
pub spec fn is_position_overflow(ledger: Ledger, targets: [Policy]) -> Bool {
  receipts = ledger.receipts.values()
  are_allowed(receipts, targets) and are_gaps([], receipts, targets) and any rows: [Row] {
    are_rows(rows, ledger)
      and summarize_rows(rows) returns _
      and summarize_rows(rows) is some(estimate)
      and not estimate.is_finite()
  }
}

// No policy so far is refused, and no receipt is too costly.
pub spec fn are_allowed(receipts: [Receipt], targets: [Policy]) -> Bool {
  targets.size <= receipts.size and every at, target in targets {
    target.can_fill(receipts[at].request.slots) and not is_costly(receipts[at], target)
  }
}

pub spec fn is_costly(receipt: Receipt, target: Policy) -> Bool {
  logger = receipt.request.policy
  is_over_limit(logger.rule, logger.eligible().size, receipt.request.slots)
    or is_over_limit(target.rule, target.eligible().size, receipt.request.slots)
}

// Each receipt has one row.
spec fn are_rows(rows: [Row], ledger: Ledger) -> Bool {
  receipts = ledger.receipts.values()
  rows.size == receipts.size and every at, row in rows { is_row(row, receipts[at], ledger) }
}

// It has the sum and the largest of all the receipt's rewards, and at each position, of those
// earned there.
pub spec fn is_row(row: Row, receipt: Receipt, ledger: Ledger) -> Bool {
  opaque

  row.earned.is_from(ledger.earned_by(receipt.request.id))
    and row.samples.size == receipt.shown.size
    and every position, sample in row.samples {
      sample.earned.is_from(earned_at(ledger, receipt.request.id, position))
    }
}

pub spec fn earned_at(ledger: Ledger, id: Str, position: Int) -> [F64] {
  values_at(ledger.rewards.values(), ledger, id, position)
}

pub spec fn values_at(rewards: [Reward], ledger: Ledger, id: Str, position: Int) -> [F64] {
  rewards.filter(reward => counts_at(reward, ledger, id, position)).map(reward => reward.value)
}

// Whether a reward counts at this position of the receipt that has this id.
pub spec fn counts_at(reward: Reward, ledger: Ledger, id: Str, position: Int) -> Bool {
  receipt = ledger.receipts.get(id) else return false
  reward.receipt_id == id and 0 <= position < receipt.shown.size and match reward.action {
    some(action) => receipt.shown[position] == action
    none => receipt.shown.size == 1
  }
}

// It names no action, and its receipt has several slots.
pub spec fn is_unplaced(reward: Reward, ledger: Ledger) -> Bool {
  reward.action is none
    and ledger.receipts.get(reward.receipt_id) is some(receipt)
    and receipt.request.slots > 1
}

// No reward is lost, or counted at two positions.
pub proof fn a_reward_counts_once(ledger: Ledger, reward_id: Text, reward: Reward) {
  require ledger.rewards.get(reward_id) == reward and not is_unplaced(reward, ledger)
  claim any position: Int {
    counts_at(reward, ledger, reward.receipt_id, position) and every other: Int {
      other == position or not counts_at(reward, ledger, reward.receipt_id, other)
    }
  }

  if ledger.receipts.get(reward.receipt_id) is some(receipt) {
    position = if reward.action is some(action) { receipt.shown.find(action) else 0 } else { 0 }
    prove counts_at(reward, ledger, reward.receipt_id, position)
  }
}
