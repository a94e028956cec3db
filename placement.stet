// A policy's chance of putting an action at a position, over every way of filling the earlier ones.
//
// The ways are far too many to list, so those that leave the same situation are taken together.
// Whatever is subtracted is a whole number, and floats are only added, multiplied and divided. So
// nothing cancels, and a chance is off by at most a rounding for each term in its sums.
import ./floor { Floor }
import ./policy { Pool }

// Returns the chance of each of the list's ids being drawn at the position that it has there.
pub fn chances_in_place(pool: Pool, list: [Text]) -> List<F64> {
  require pool.rule == :best
  claim result.size == list.size

  scores = pool.actions.map(action => action.score)
  List.filled_by(list.size, position => {
    action = pool.actions.first_where(action => action.id == list[position]) else return 0.0
    chance_if_best_wins(scores, pool.floor, action.score, position)
  })
}

// The actions that are left, by how they compare with one of them. `tied` counts that one too.
data Field { better: Size, tied: Size, worse: Size }

fn chance_if_best_wins(scores: [Int], floor: Floor, score: Int, position: Size) -> F64 {
  at_first = Field {
    better: scores.count(other => other > score),
    tied: scores.count(other => other == score),
    worse: scores.count(other => other < score),
  }

  // The chance of each field that still has the action.
  var fields = Map.of_pairs([(at_first, 1.0)])
  for earlier in 0..position {
    split = Split(floor, scores.size - earlier)
    var next = Map<Field, F64>()
    for field, chance in fields {
      if field.better > 0 {
        step = split.floor * F64(field.better) + split.spare
        next.get_or_insert(Field { ..field, better: field.better - 1 }, 0.0) += chance * step
      }

      if field.tied > 1 {
        step = field.chance_for_tied(split) * F64(field.tied - 1)
        next.get_or_insert(Field { ..field, tied: field.tied - 1 }, 0.0) += chance * step
      }

      if field.worse > 0 {
        step = split.floor * F64(field.worse)
        next.get_or_insert(Field { ..field, worse: field.worse - 1 }, 0.0) += chance * step
      }
    }

    fields = next
  }

  split = Split(floor, scores.size - position)
  var total = 0.0
  for field, chance in fields { total += chance * field.chance_for_tied(split) }
  total
}

// Returns each tied action's chance of coming next.
fn Field.chance_for_tied(self, split: Split) -> F64 {
  if @better > 0 { split.floor } else { split.floor + split.spare / F64(@tied) }
}

// At one position, the chance that each action gets as its floor, and what the rule shares out.
data Split { floor: F64, spare: F64 }

fn Split.new(floor: Floor, actions: Int) -> Split {
  spare = floor.denominator - i128(actions) * floor.numerator
  Split {
    floor: F64(floor.numerator) / F64(floor.denominator),
    spare: F64(spare) / F64(floor.denominator),
  }
}
