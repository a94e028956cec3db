// What a policy would do in one situation, and the exact chance that it gives each list.
part policy_pool, policy_spec, policy_lemmas

import json { Json }
import ./chance { Chance, product_is_exact }
import ./floor { Floor }
import ./lottery { Lottery, Rule, some_score_has_merit, tickets_due, tickets_in_all }

// An excluded action is never drawn, gets no floor, and has no effect on the others' chances.
pub data Action { id: Text, score: Int, is_excluded: Bool = false }

// A list is drawn one position at a time. At each, the floor and the rule apply afresh to the
// eligible actions that aren't in the list yet.
pub data Policy is Json { actions: List<Action>, floor: Floor, rule: Rule = :best }

pub type PolicyError =
  | duplicate_action(Text)
  | too_few_actions(eligible: Int, slots: Int)
  | floor_too_high(eligible: Int)
  | negative_score(Text)
  | scores_too_large

pub PolicyError is Shown {
  fn text(self) -> Text {
    match self {
      :duplicate_action(id) => "the action {id} is listed twice"
      :too_few_actions(eligible, slots) =>
        "{eligible.with_noun("eligible action", "eligible actions")} can't fill a list of {slots}"
      :floor_too_high(eligible) => "the floors of {eligible} eligible actions add up to more than 1"
      :negative_score(id) => "the action {id} has a negative score, which can't be a proportion"
      :scores_too_large => "the sum of the scores doesn't fit in an Int"
    }
  }
}

// Returns the chance that this policy draws exactly this list, when it's asked for one of that
// size.
pub fn Policy.chance_of(self, list: [Text]) -> Chance fails PolicyError {
  claim succeeds == @can_fill(list.size)
  claim if succeeds { @gives(list, result) }

  var pool = Pool(self, list.size), chance = Chance(1, 1)
  for position, id in list {
    invariant pool.follows(self, list[..position]) and @gives(list[..position], chance)

    at = pool.find(id) else {
      proof no_way_back(self, list, position)
      return Chance(0, 1)
    }

    lottery = pool.lottery()
    spec before = chance
    step = lottery.chance_at(at)
    chance = chance.times(step)
    proof one_more_position(self, list[..position], pool, at, before, step, chance)
    _ = pool.remove(at)
  }

  chance
}
