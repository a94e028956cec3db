// Turns scores and a floor into whole numbers of tickets.
//
// A draw picks one ticket, and a receipt gives the winner's tickets over the total. Both read the
// same Lottery, and nothing is rounded, so the receipt can't differ from what happened.
import ./chance { Chance }
import ./floor { Floor }

// How scores share out the chance that's left once each action has had its floor.
// - best: the highest score takes it all, and a tie splits it evenly. This is epsilon-greedy.
// - proportional: each takes its part of the scores' sum, or an even share if they're all 0.
pub type Rule = best | proportional

// The product of two Ints is always below this.
pub const ticket_limit: i128 = 0x4000_0000_0000_0000_0000_0000_0000_0000

pub type Lottery { pub readonly tickets: List<i128>, pub readonly total: i128 }
  claim 1 <= @total <= ticket_limit
  claim @total == @tickets.sum()
  claim every held in @tickets { held >= 0 }

pub spec fn can_rank(scores: [Int], rule: Rule) -> Bool {
  scores.size >= 1 and match rule {
    :best => true
    :proportional => (every score in scores { score >= 0 }) and scores.sum() <= Int.max_value()
  }
}

// A score's weight when the rule shares out what's left.
pub spec fn merit(scores: [Int], rule: Rule, score: Int) -> Int {
  match rule {
    :best => if every other in scores { other <= score } { 1 } else { 0 }
    :proportional => if every other in scores { other == 0 } { 1 } else { score }
  }
}

pub spec fn total_merit(scores: [Int], rule: Rule) -> Int {
  scores.sum(score => merit(scores, rule, score))
}

// A score's chance is floor + (1 - scores.size * floor) * merit / total merit, which is
// tickets_due / tickets_in_all.
pub spec fn tickets_due(scores: [Int], rule: Rule, floor: Floor, score: Int) -> Int {
  spare = floor.denominator - scores.size * floor.numerator
  floor.numerator * total_merit(scores, rule) + spare * merit(scores, rule, score)
}

pub spec fn tickets_in_all(scores: [Int], rule: Rule, floor: Floor) -> Int {
  floor.denominator * total_merit(scores, rule)
}

pub fn Lottery.new(scores: [Int], rule: Rule, floor: Floor) -> Lottery {
  proved require can_rank(scores, rule) and scores.size * floor.numerator <= floor.denominator
  claim result.tickets.size == scores.size
  claim result.total == tickets_in_all(scores, rule, floor)
  claim every at, score in scores {
    result.tickets[at] == tickets_due(scores, rule, floor, score)
  }

  // Nobody's chance is below the floor.
  claim every held in result.tickets { held * floor.denominator >= floor.numerator * result.total }

  share_out(merits(scores, rule), floor)
}

fn merits(scores: [Int], rule: Rule) -> List<Int> {
  proved require can_rank(scores, rule)
  claim result == scores.map(score => merit(scores, rule, score))
  claim every weight in result { weight >= 0 }
  claim 1 <= result.sum() <= Int.max_value()

  match rule {
    :best => {
      top = scores.max() else panic("a lottery has at least one score")
      scores.map(score => if score == top { 1 } else { 0 })
    }
    :proportional => if scores.all(score => score == 0) { scores.map(_ => 1) } else { copy scores }
  }
}

fn share_out(weights: [Int], floor: Floor) -> Lottery {
  proved require every weight in weights { weight >= 0 }
  proved require 1 <= weights.sum() <= Int.max_value()
  proved require weights.size * floor.numerator <= floor.denominator

  total_weight = i128(weights.sum())
  guaranteed = total_weight * floor.numerator
  spare = i128(floor.denominator - weights.size * floor.numerator)
  Lottery {
    tickets: weights.map(weight => guaranteed + spare * weight),
    total: total_weight * floor.denominator,
  }
}

// Returns the chance that this position wins.
pub fn Lottery.chance_at(self, at: Size) -> Chance {
  proved require at < @tickets.size
  claim result.is_exactly(@tickets[at], @total)

  Chance(@tickets[at], @total)
}

// Returns the position of whoever holds this ticket. They're handed out in order from 0, so each
// position wins on exactly as many tickets as it holds.
pub fn Lottery.holder(self, ticket: i128) -> Size {
  proved require 0 <= ticket < @total
  claim result < @tickets.size
  claim @tickets[..result].sum() <= ticket < @tickets[..result].sum() + @tickets[result]

  var rest = ticket
  for at, held in @tickets {
    if rest < held { return at }
    rest -= held
  }

  panic("the tickets add up to the total")
}

pub proof fn some_score_has_merit(scores: [Int], rule: Rule) {
  require scores.size >= 1 and (rule == :best or every score in scores { score >= 0 })
  claim total_merit(scores, rule) >= 1
}
