// Estimates each position of a list by itself.
import ./estimate { Estimate, Sample, summarize }

// What one receipt says about a policy. It has a sample for each of its positions.
pub data Row { samples: List<Sample> }

pub type Position =
  // It's over just the receipts whose lists have this position.
  | estimated(Estimate)
  // None of those has an action here that the policy might have put here.
  | no_evidence

pub data PositionEstimate {
  // From the first to the last of the longest list.
  positions: List<Position>,
}

// Returns none if no sample has any weight. A figure that overflows isn't finite.
pub fn summarize_rows(rows: [Row]) -> PositionEstimate? {
  longest = try rows.map(row => row.samples.size).max()
  positions = List.filled_by(longest, at => {
    if summarize(column(rows, at)) is some(estimate) {
      Position.estimated(estimate)
    } else {
      :no_evidence
    }
  })

  if positions.all(position => position is :no_evidence) { return none }
  PositionEstimate { positions }
}

// Returns the samples of the rows that have this position.
fn column(rows: [Row], at: Size) -> List<Sample> { rows.filter_map(row => row.samples.get(at)) }

internal fn PositionEstimate.is_finite(self) -> Bool {
  @positions.all(position => position is not :estimated(estimate) or estimate.is_finite())
}
