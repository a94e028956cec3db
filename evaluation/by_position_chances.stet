// A policy's chance of putting an action at a position, over every way of filling the earlier ones.
//
// The ways are far too many to list, so those that leave the same situation are taken together.
// Whatever is subtracted is a whole number, and floats are only added, multiplied and divided. So
// nothing cancels, and a chance is off by at most a rounding for each term in its sums.
import ../floor { Floor }
import ../lottery { Rule }
import ../policy { Pool }

pub const max_slots = 12
pub const max_sets = 100_000

// Whether it would take too long to work out this pool's chances for a list of this size.
pub fn is_too_costly(pool: Pool, slots: Int) -> Bool {
  require 0 <= slots <= pool.actions.size
  claim result == is_over_limit(pool.rule, pool.actions.size, slots)

  if slots > max_slots { return true }
  if pool.rule == :best { return false }
  var sets: i128 = 0, of_this_size: i128 = 1
  for size in 0..slots {
    invariant sets == sets_smaller_than(size, pool.actions.size) and 0 <= sets <= max_sets

    // The count before this one was at most max_sets, or we'd have returned, and it was multiplied
    // by at most the number of actions, and no Size is over 2^56. That bound shows the prover that
    // adding this count to `sets` can't overflow.
    invariant of_this_size == choose(pool.actions.size, size) and of_this_size <= max_sets << 56

    sets += of_this_size
    if sets > max_sets { return true }

    proof next_choose(pool.actions.size, size)
    of_this_size = of_this_size * (pool.actions.size - size) / (size + 1)
  }

  false
}

// Returns the chance of each of the list's ids being drawn at the position that it has there.
pub fn chances_in_place(pool: Pool, list: [Text]) -> List<F64> {
  claim result.size == list.size

  // With the scores sorted, the order of a policy's actions can't change how a chance is rounded.
  scores = pool.actions.map(action => action.score).sorted()
  wanted = list.map(id => pool.actions.first_where(action => action.id == id)?.score)
  match pool.rule {
    :best => List.filled_by(list.size, position => {
      score = wanted[position] else return 0.0
      chance_if_best_wins(scores, pool.floor, score, position)
    })
    :proportional => chances_if_proportional(scores, pool.floor, wanted)
  }
}

// The actions that are left, by how they compare with one of them. `tied` counts that one too.
data Rivals { better: Size, tied: Size, worse: Size }

// When the best wins, it only matters how many better, tied and worse actions have gone, and not
// which ones.
fn chance_if_best_wins(scores: [Int], floor: Floor, score: Int, position: Size) -> F64 {
  at_first = Rivals {
    better: scores.count(other => other > score),
    tied: scores.count(other => other == score),
    worse: scores.count(other => other < score),
  }

  // The chance that the action is still undrawn, with each count of rivals.
  var undrawn = Map.of_pairs([(at_first, 1.0)])
  for earlier in 0..position {
    budget = ChanceBudget(floor, scores.size - earlier)
    var next = Map<Rivals, F64>()
    for rivals, chance in undrawn {
      if rivals.better > 0 {
        step = budget.floor * F64(rivals.better) + budget.spare
        next.get_or_insert(Rivals { ..rivals, better: rivals.better - 1 }, 0.0) += chance * step
      }

      if rivals.tied > 1 {
        step = rivals.chance_for_tied(budget) * F64(rivals.tied - 1)
        next.get_or_insert(Rivals { ..rivals, tied: rivals.tied - 1 }, 0.0) += chance * step
      }

      if rivals.worse > 0 {
        step = budget.floor * F64(rivals.worse)
        next.get_or_insert(Rivals { ..rivals, worse: rivals.worse - 1 }, 0.0) += chance * step
      }
    }

    undrawn = next
  }

  budget = ChanceBudget(floor, scores.size - position)
  var total = 0.0
  for rivals, chance in undrawn { total += chance * rivals.chance_for_tied(budget) }
  total
}

// Returns each tied action's chance of coming next.
fn Rivals.chance_for_tied(self, budget: ChanceBudget) -> F64 {
  if @better > 0 { budget.floor } else { budget.floor + budget.spare / F64(@tied) }
}

// The lists that start with one set of actions, in any order.
data Start { chance: F64, scores_left: Int }

// `wanted` has the score of the action that was shown at each position, or none if it's ineligible.
fn chances_if_proportional(scores: [Int], floor: Floor, wanted: [Int?]) -> List<F64> {
  proved require (every score in scores { score >= 0 }) and scores.sum() <= Int.max_value()
  claim result.size == wanted.size

  // A key has the indexes of the scores that have been drawn, in rising order.
  var starts = Map.of_pairs([(List<Size>(), Start { chance: 1.0, scores_left: scores.sum() })])
  var chances = List<F64>()
  for position, score in wanted {
    budget = ChanceBudget(floor, scores.size - position)
    var total = 0.0

    // This finds the first action with that score, which may not be the one that was shown. The
    // floor and the rule go only by scores, so the two have the same chance at every position.
    if score is some(own) and scores.find(own) is some(index) {
      for drawn, start in starts {
        if not drawn.has(index) { total += start.chance_then(own, budget) }
      }
    }

    chances.push(total)
    if position + 1 < wanted.size { starts = one_longer(starts, scores, budget) }
  }

  chances
}

// Returns the starts that have one more action. Keys stay sorted, so that a set's orders share one.
fn one_longer(
  starts: Map<List<Size>, Start>,
  scores: [Int],
  budget: ChanceBudget,
) -> Map<List<Size>, Start> {
  var longer = Map<List<Size>, Start>(), key = List<Size>()
  for drawn, start in starts {
    for index, score in scores {
      if drawn.has(index) { continue }
      key.clear()
      key.extend(drawn)
      key.insert(drawn.count(other => other < index), index)
      scores_left = start.scores_left.checked_sub(score) else panic("a score is part of the sum")
      edit next = longer.get_or_insert(key, Start { chance: 0.0, scores_left })
      next.chance += start.chance_then(score, budget)
    }
  }

  longer
}

// Returns the chance of this start, followed by an action that has this score.
fn Start.chance_then(self, score: Int, budget: ChanceBudget) -> F64 {
  part = if @scores_left == 0 { 1.0 / budget.actions } else { F64(score) / F64(@scores_left) }
  @chance * (budget.floor + budget.spare * part)
}

// At one position, how many actions are left, the floor of each, and what the rule shares out.
data ChanceBudget { actions: F64, floor: F64, spare: F64 }

fn ChanceBudget.new(floor: Floor, actions: Int) -> ChanceBudget {
  spare = floor.denominator - i128(actions) * floor.numerator
  ChanceBudget {
    actions: F64(actions),
    floor: F64(floor.numerator) / F64(floor.denominator),
    spare: F64(spare) / F64(floor.denominator),
  }
}

// The limits are written out again, so that a slip in the constants would break the proof.
pub spec fn is_over_limit(rule: Rule, eligible: Int, slots: Int) -> Bool {
  slots > 12 or (rule == :proportional and sets_smaller_than(slots, eligible) > 100_000)
}

spec fn sets_smaller_than(size: Int, actions: Int) -> Int {
  if size <= 0 {
    0
  } else {
    sets_smaller_than(size - 1, actions) + choose(actions, size - 1)
  }
}

// A set either has the last action or doesn't.
spec fn choose(actions: Int, size: Int) -> Int {
  claim result >= 0

  if size <= 0 {
    return if size == 0 { 1 } else { 0 }
  }

  if actions <= 0 { 0 } else { choose(actions - 1, size - 1) + choose(actions - 1, size) }
}

proof fn next_choose(actions: Int, size: Int) {
  require actions >= 0 and size >= 0
  claim choose(actions, size + 1) * (size + 1) == choose(actions, size) * (actions - size)

  if actions > 0 {
    next_choose(actions - 1, size)
    if size > 0 { next_choose(actions - 1, size - 1) }
  }
}
