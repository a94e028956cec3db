// What an evaluation of whole lists has to answer. Nothing here is compiled.
//
// `targets` has the policy that's being tried on each of the ledger's receipts, in their order.
import ../chance { is_rounded }
import ../ledger { Ledger }
import ../policy { Policy }
import ../receipt { Receipt }
import ./estimate { Sample, summarize }
import ./targets_spec { are_gaps }
import ./whole_lists { Evaluation }

pub spec fn is_list_answer(answer: Evaluation, ledger: Ledger, targets: [Policy]) -> Bool {
  receipts = ledger.receipts.values()
  are_accepted(receipts, targets) and match answer {
    :unsupported(gaps) => not gaps.is_empty() and are_gaps(gaps, receipts, targets)
    :no_evidence => are_gaps([], receipts, targets) and any samples: [Sample] {
      are_samples(samples, ledger, targets) and every sample in samples { sample.weight == 0.0 }
    }
    :estimated(estimate) => are_gaps([], receipts, targets) and any samples: [Sample] {
      are_samples(samples, ledger, targets)
        and summarize(samples) returns _
        and identical(summarize(samples)?.estimate, some(estimate))
        and estimate.is_finite()
    }
  }
}

// There would be an estimate, but one of its figures doesn't fit in a float.
pub spec fn is_list_overflow(ledger: Ledger, targets: [Policy]) -> Bool {
  receipts = ledger.receipts.values()
  are_accepted(receipts, targets) and are_gaps([], receipts, targets) and any samples: [Sample] {
    are_samples(samples, ledger, targets)
      and summarize(samples) returns _
      and summarize(samples)?.estimate is some(estimate)
      and not estimate.is_finite()
  }
}

spec fn are_accepted(receipts: [Receipt], targets: [Policy]) -> Bool {
  targets.size == receipts.size
    and every at, target in targets { target.can_fill(receipts[at].request.slots) }
}

// Each receipt has one sample, with its own weight, and the sum and the largest of all its own
// rewards.
pub spec fn are_samples(samples: [Sample], ledger: Ledger, targets: [Policy]) -> Bool {
  receipts = ledger.receipts.values()
  samples.size == targets.size and targets.size <= receipts.size and every at, sample in samples {
    is_weight(sample.weight, receipts[at], targets[at])
      and sample.earned.is_from(ledger.earned_by(receipts[at].request.id))
  }
}

// The target's exact chance of the list that was shown, divided by the logger's, and rounded once.
pub spec fn is_weight(weight: F64, receipt: Receipt, target: Policy) -> Bool {
  opaque

  logger = receipt.request.policy
  is_rounded(
    weight,
    target.winning_ways(receipt.shown) * logger.all_ways(receipt.shown),
    target.all_ways(receipt.shown) * logger.winning_ways(receipt.shown),
  )
}
