// Why an evaluation may fail.
import ../policy { PolicyError }
import ./by_position_chances { max_sets, max_slots }

pub type EvaluationError = bad_policy(receipt_id: Text, reason: PolicyError) | too_large

pub EvaluationError is Shown {
  fn text(self) -> Text {
    match self {
      :bad_policy(receipt_id, reason) =>
        "the policy for the receipt {receipt_id} is refused: {reason}"
      :too_large => "a weight or a sum of rewards is too large for an F64"
    }
  }
}

// Why a ledger can't be evaluated by position, though it could be by whole lists.
pub type PositionError = unnamed_reward(reward_id: Text) | too_costly(receipt_id: Text)

pub PositionError is Shown {
  fn text(self) -> Text {
    match self {
      :unnamed_reward(id) => "the reward {id} names no action, and its receipt shows several"
      :too_costly(id) =>
        "the receipt {id} is too costly to evaluate by position: it has over {max_slots} slots, "
          + "or a proportional policy with over {max_sets.with_commas()} sets of earlier actions"
    }
  }
}
