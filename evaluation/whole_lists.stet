// Replays a ledger under another policy, matching each list as a whole.
import ../chance { ratio_is_exact }
import ../ledger { Ledger }
import ../policy { Policy, PolicyError }
import ../receipt { Receipt, Request }
import ./earnings { Earnings }
import ./estimate { Estimate, Sample, Weight, summarize }
import ./failures { EvaluationError }
import ./support { Gap, find_gap }
import ./support_proof { supports }
import ./targets_spec { are_gaps, are_targets, is_gap }
import ./whole_lists_spec { are_samples, is_list_answer, is_list_overflow, is_weight }

pub type Evaluation =
  | estimated(Estimate)
  // The policy might show something that the logger couldn't. There's a gap for each such receipt.
  | unsupported(List<Gap>)
  // The logger could have shown whatever the policy would, but it never happened to.
  | no_evidence

pub fn replay_whole_lists<E>(
  ledger: Ledger,
  policy_for: fn(Request) -> Policy fails E,
) -> Evaluation fails EvaluationError | E {
  // It gives the right answer for the policies that it was handed, and only fails for good reason.
  claim if succeeds {
    any targets: [Policy] {
      are_targets(targets, ledger, policy_for) and is_list_answer(result, ledger, targets)
    }
  }

  claim if fails EvaluationError.too_large {
    any targets: [Policy] {
      are_targets(targets, ledger, policy_for) and is_list_overflow(ledger, targets)
    }
  }

  claim if fails EvaluationError.bad_policy(id, _) {
    ledger.receipts.get(id) is some(receipt)
      and not policy_for(receipt.request).can_fill(receipt.request.slots)
  }

  spec receipts = ledger.receipts.values()
  by_receipt = ledger.values_by_receipt()
  var samples = List<Sample>(), gaps = List<Gap>()
  spec var asked: [Policy] = []
  for id, receipt in ledger.receipts {
    invariant asked.size + _rest.size() == receipts.size
    invariant every at, known in asked {
      known == policy_for(receipts[at].request) and known.can_fill(receipts[at].request.slots)
    }

    invariant are_gaps(gaps, receipts, asked)
    invariant not gaps.is_empty()
      or (samples.size == asked.size and are_samples(samples, ledger, asked))

    prove receipt == receipts[asked.size] and receipt.request.id == id
    target = policy_for(receipt.request)
    finding = weigh_list(receipt, target) catch reason {
      fail EvaluationError.bad_policy(id, reason)
    }

    match finding {
      :gap(list) => gaps.push(Gap { receipt_id: id, list })
      :weight(weight) => {
        samples.push(Sample { weight, earned: Earnings.of(by_receipt.get(id) else []) })
      }
    }

    spec asked += [target]
  }

  if not gaps.is_empty() { return :unsupported(gaps) }
  estimate = summarize(samples)?.estimate else return :no_evidence
  if not estimate.is_finite() { fail EvaluationError.too_large }
  :estimated(estimate)
}

type ListFinding = gap(List<Text>) | weight(Weight)

fn weigh_list(receipt: Receipt, target: Policy) -> ListFinding fails PolicyError {
  claim succeeds == target.can_fill(receipt.request.slots)
  claim if succeeds {
    (result is :weight(_)) == supports(receipt.request.policy, target, receipt.request.slots)
  }

  claim if succeeds and result is :gap(list) { is_gap(list, receipt.request, target) }
  claim if succeeds and result is :weight(weight) { is_weight(weight, receipt, target) }

  if find_gap(receipt.request.policy, target, receipt.request.slots) is some(list) {
    return :gap(list)
  }

  chance = target.chance_of(receipt.shown)
  ratio = chance.ratio_to(receipt.chance)
  proof ratio_is_exact(
    ratio,
    chance,
    target.winning_ways(receipt.shown),
    target.all_ways(receipt.shown),
    receipt.chance,
    receipt.request.policy.winning_ways(receipt.shown),
    receipt.request.policy.all_ways(receipt.shown),
  )

  :weight(Weight.of(ratio) else panic("a ratio of chances isn't negative"))
}
