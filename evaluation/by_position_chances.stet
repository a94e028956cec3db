// A policy's chance of putting an action at a position, over every way of filling the earlier ones.
//
// The ways are far too many to list, so those that leave the same situation are taken together.
// Whatever is subtracted is a whole number, and floats are only added, multiplied and divided. So
// nothing cancels, and a chance is off by at most a rounding for each term in its sums.
import ../floor { Floor }
import ../lottery { Rule }
import ../policy { Pool }

pub const max_slots = 12
pub const max_sets = 100_000

// Whether it would take too long to work out this pool's chances for a list of this size.
pub fn is_too_costly(pool: Pool, slots: Int) -> Bool {
  require 0 <= slots <= pool.actions.size
  claim result == is_over_limit(pool.rule, pool.actions.size, slots)

  if slots > max_slots { return true }
  if pool.rule == :best { return false }
  var sets: i128 = 0, of_this_size: i128 = 1
  for size in 0..slots {
    invariant sets == sets_smaller_than(size, pool.actions.size) and 0 <= sets <= max_sets
    invariant of_this_size == choose(pool.actions.size, size) and of_this_size <= max_sets << 56

    sets += of_this_size
    if sets > max_sets { return true }

    proof next_choose(pool.actions.size, size)
    of_this_size = of_this_size * (pool.actions.size - size) / (size + 1)
  }

  false
}

// Returns the chance of each of the list's ids being drawn at the position that it has there.
pub fn chances_in_place(pool: Pool, list: [Text]) -> List<F64> {
  claim result.size == list.size

  // With the scores sorted, the order of a policy's actions can't change how a chance is rounded.
  scores = pool.actions.map(action => action.score).sorted()
  wanted = list.map(id => pool.actions.first_where(action => action.id == id)?.score)
  match pool.rule {
    :best => List.filled_by(list.size, position => {
      score = wanted[position] else return 0.0
      chance_if_best_wins(scores, pool.floor, score, position)
    })
    :proportional => chances_if_proportional(scores, pool.floor, wanted)
  }
}

// The actions that are left, by how they compare with one of them. `tied` counts that one too.
data Field { better: Size, tied: Size, worse: Size }

fn chance_if_best_wins(scores: [Int], floor: Floor, score: Int, position: Size) -> F64 {
  at_first = Field {
    better: scores.count(other => other > score),
    tied: scores.count(other => other == score),
    worse: scores.count(other => other < score),
  }

  // The chance of each field that still has the action.
  var fields = Map.of_pairs([(at_first, 1.0)])
  for earlier in 0..position {
    split = Split(floor, scores.size - earlier)
    var next = Map<Field, F64>()
    for field, chance in fields {
      if field.better > 0 {
        step = split.floor * F64(field.better) + split.spare
        next.get_or_insert(Field { ..field, better: field.better - 1 }, 0.0) += chance * step
      }

      if field.tied > 1 {
        step = field.chance_for_tied(split) * F64(field.tied - 1)
        next.get_or_insert(Field { ..field, tied: field.tied - 1 }, 0.0) += chance * step
      }

      if field.worse > 0 {
        step = split.floor * F64(field.worse)
        next.get_or_insert(Field { ..field, worse: field.worse - 1 }, 0.0) += chance * step
      }
    }

    fields = next
  }

  split = Split(floor, scores.size - position)
  var total = 0.0
  for field, chance in fields { total += chance * field.chance_for_tied(split) }
  total
}

// Returns each tied action's chance of coming next.
fn Field.chance_for_tied(self, split: Split) -> F64 {
  if @better > 0 { split.floor } else { split.floor + split.spare / F64(@tied) }
}

// The lists that start with one set of actions, in any order.
data Start { chance: F64, scores_left: Int }

fn chances_if_proportional(scores: [Int], floor: Floor, wanted: [Int?]) -> List<F64> {
  proved require (every score in scores { score >= 0 }) and scores.sum() <= Int.max_value()
  claim result.size == wanted.size

  // A key has the indexes of the scores that have been drawn, in rising order.
  var starts = Map.of_pairs([(List<Size>(), Start { chance: 1.0, scores_left: scores.sum() })])
  var chances = List<F64>()
  for position, score in wanted {
    split = Split(floor, scores.size - position)
    var total = 0.0
    if score is some(own) and scores.find(own) is some(index) {
      for drawn, start in starts {
        if not drawn.has(index) { total += start.chance_then(own, split) }
      }
    }

    chances.push(total)
    if position + 1 < wanted.size { starts = one_longer(starts, scores, split) }
  }

  chances
}

fn one_longer(
  starts: Map<List<Size>, Start>,
  scores: [Int],
  split: Split,
) -> Map<List<Size>, Start> {
  var longer = Map<List<Size>, Start>(), key = List<Size>()
  for drawn, start in starts {
    for index, score in scores {
      if drawn.has(index) { continue }
      key.clear()
      key.extend(drawn)
      key.insert(drawn.count(other => other < index), index)
      scores_left = start.scores_left.checked_sub(score) else panic("a score is part of the sum")
      edit next = longer.get_or_insert(key, Start { chance: 0.0, scores_left })
      next.chance += start.chance_then(score, split)
    }
  }

  longer
}

// Returns the chance of this start, followed by an action that has this score.
fn Start.chance_then(self, score: Int, split: Split) -> F64 {
  part = if @scores_left == 0 { 1.0 / split.actions } else { F64(score) / F64(@scores_left) }
  @chance * (split.floor + split.spare * part)
}

// At one position, how many actions are left, the floor of each, and what the rule shares out.
data Split { actions: F64, floor: F64, spare: F64 }

fn Split.new(floor: Floor, actions: Int) -> Split {
  spare = floor.denominator - i128(actions) * floor.numerator
  Split {
    actions: F64(actions),
    floor: F64(floor.numerator) / F64(floor.denominator),
    spare: F64(spare) / F64(floor.denominator),
  }
}

pub spec fn is_over_limit(rule: Rule, eligible: Int, slots: Int) -> Bool {
  slots > 12 or (rule == :proportional and sets_smaller_than(slots, eligible) > 100_000)
}

spec fn sets_smaller_than(size: Int, actions: Int) -> Int {
  if size <= 0 {
    0
  } else {
    sets_smaller_than(size - 1, actions) + choose(actions, size - 1)
  }
}

// A set either has the last action or doesn't.
spec fn choose(actions: Int, size: Int) -> Int {
  claim result >= 0

  if size <= 0 {
    return if size == 0 { 1 } else { 0 }
  }

  if actions <= 0 { 0 } else { choose(actions - 1, size - 1) + choose(actions - 1, size) }
}

proof fn next_choose(actions: Int, size: Int) {
  require actions >= 0 and size >= 0
  claim choose(actions, size + 1) * (size + 1) == choose(actions, size) * (actions - size)

  if actions > 0 {
    next_choose(actions - 1, size)
    if size > 0 { next_choose(actions - 1, size - 1) }
  }
}
