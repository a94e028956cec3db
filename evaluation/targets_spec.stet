// What both evaluations have to say of their targets, which are the policies that are being tried
// on the ledger's receipts, one for each, in order. Nothing here is compiled.
import ../ledger { Ledger }
import ../policy { Policy }
import ../receipt { Receipt, Request }
import ./support { Gap }
import ./support_proof { supports }

pub spec fn are_targets<E>(
  targets: [Policy],
  ledger: Ledger,
  policy_for: fn(Request) -> Policy fails E,
) -> Bool {
  targets.size == ledger.receipts.size and every at, receipt in ledger.receipts.values() {
    policy_for(receipt.request) returns target and target == targets[at]
  }
}

// There's one real gap for each receipt whose logger doesn't support its target, in order, and no
// other.
pub spec fn are_gaps(gaps: [Gap], receipts: [Receipt], targets: [Policy]) -> Bool {
  claim if result {
    targets.size <= receipts.size
      and gaps.is_empty() == every at, target in targets {
        supports(receipts[at].request.policy, target, receipts[at].request.slots)
      }
  }

  target = targets.last() else return gaps.is_empty()
  earlier = targets[..targets.size - 1]
  if targets.size > receipts.size { return false }
  request = receipts[earlier.size].request
  if supports(request.policy, target, request.slots) { return are_gaps(gaps, receipts, earlier) }
  gap = gaps.last() else return false
  gap.receipt_id == request.id
    and is_gap(gap.list, request, target)
    and are_gaps(gaps[..gaps.size - 1], receipts, earlier)
}

// The target might start its list this way, and the logger never could.
pub spec fn is_gap(list: [Text], request: Request, target: Policy) -> Bool {
  opaque

  list.size <= request.slots
    and target.winning_ways(list) != 0
    and request.policy.winning_ways(list) == 0
}
