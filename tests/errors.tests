// Standard errors that would claim more than a log shows.
import odds { Ledger, Mean, Reward }
import random
import ./helpers {
  add_visits, always_b, b_one_in, estimate_of, expect_means, means, position_of, rounded,
  total_means, totals_of,
}

// 100 visits. Half rate a at 4 and the rest at 5, but this many of the rest were shown b.
fn ratings(bs: Int, sign: F64 = 1.0) -> Ledger {
  var ledger = Ledger()
  add_visits(edit ledger, b_one_in(100), 50, ["a"], [("a", 4.0 * sign)])
  add_visits(edit ledger, b_one_in(100), 50 - bs, ["a"], [("a", 5.0 * sign)])
  add_visits(edit ledger, b_one_in(100), bs, ["b"], [("b", 5.0 * sign)])
  ledger
}

test "a log that missed a rare action leaves reweighted unsure by all that it's short" {
  expect_means(
    ratings(0),
    b_one_in(10),
    "4.0909 ± 0.4091, 4.5000 ± 0.0503, 4.5000 ± 0.0503",
    places: 4,
  )
  expect_means(
    ratings(0, -1.0),
    b_one_in(10),
    "-4.0909 ± 0.4091, -4.5000 ± 0.0503, -4.5000 ± 0.0503",
    places: 4,
  )
}

test "where the two estimates agree, reweighted keeps its own error" {
  expect_means(
    ratings(0),
    b_one_in(100),
    "4.5000 ± 0.0503, 4.5000 ± 0.0503, 4.5000 ± 0.0503",
    places: 4,
  )
  expect_means(
    ratings(1),
    b_one_in(10),
    "4.5455 ± 0.4614, 4.5455 ± 0.0678, 4.5000 ± 0.0503",
    places: 4,
  )
}

test "positions that are all short make a total unsure by their sum" {
  var ledger = Ledger()
  for (first, second) in [(4.0, 4.0), (4.0, 5.0), (5.0, 4.0), (5.0, 5.0)] {
    add_visits(edit ledger, b_one_in(100), 25, ["a", "b"], [("a", first), ("b", second)])
  }

  totals = totals_of(ledger, b_one_in(10))
  expect rounded([position_of(totals, each(0, 1)).reweighted], places: 4) == "4.0909 ± 0.4091"
  expect rounded([totals.reweighted, totals.normalized], places: 4)
    == "8.1818 ± 0.8182, 9.0000 ± 0.0711"
  whole = estimate_of(ledger, b_one_in(10))
  expect rounded([whole.reweighted, whole.normalized], places: 4)
    == "8.1818 ± 0.8182, 9.0000 ± 0.0711"
}

// The totals agree, but each position is unsure by 0.4091.
test "a total is no surer than its positions, even if their distances cancel" {
  var ledger = Ledger()
  for (first, second) in [(4.0, -4.0), (4.0, -5.0), (5.0, -4.0), (5.0, -5.0)] {
    add_visits(edit ledger, b_one_in(100), 25, ["a", "b"], [("a", first), ("b", second)])
  }

  totals = totals_of(ledger, b_one_in(10))
  expect rounded([totals.reweighted, totals.normalized], places: 4)
    == "0.0000 ± 0.5785, 0.0000 ± 0.0711"
}

test "an error that's missing stays missing, however far apart the estimates are" {
  expect_means(ratings(0), b_one_in(2), "2.2727, 4.5000, 4.5000 ± 0.0503", places: 4)
}

// Three visits show b, b and a, and only the third earns anything.
fn third_earning(values: [F64]) -> Ledger {
  var ledger = Ledger()
  add_visits(edit ledger, b_one_in(100), 2, ["b"])
  add_visits(edit ledger, b_one_in(100), 1, ["a"], values.map(value => ("a", value)))
  ledger
}

test "sales that were refunded in full give no errors, like visits that earned nothing" {
  ledger = third_earning([19.99, 4.99, -24.98])
  expect_means(ledger, always_b(), "0.0000, 0.0000, -0.0000", places: 4)
  expect_means(ledger, b_one_in(100), "-0.0000, -0.0000, -0.0000", places: 4)
}

test "a refund that's a cent short still gives errors" {
  expected = "0.00000 ± 0.00408, 0.00000 ± 0.00408, 0.00333 ± 0.00333"
  expect_means(third_earning([19.99, 4.99, -24.97]), always_b(), expected, places: 5)
}

test "a tiny reward still gives an error, even while a large one is waiting" {
  var ledger = third_earning([1e-20])
  ledger.add_reward_or_wait(Reward { id: "waiting", receipt_id: "lost", value: 100.0 })
  target = each(always_b(), b_one_in(100))
  for logged in [estimate_of(ledger, target).logged, totals_of(ledger, target).logged] {
    expect rounded([logged], places: 23) == "0.00000000000000000000333 ± 0.00000000000000000000333"
  }
}

// An action's sales in cents. A last reward, often a refund, brings their sum to 30, or 31.
type Takings { sales: [u16; 3], has_extra_cent: Bool }

fn Takings.sum(self) -> Int {
  if @has_extra_cent { 31 } else { 30 }
}

fn Takings.rewards(self, action: Str, cent: F64) -> List<(Text, F64)> {
  sales = @sales.map(sale => Int(sale))
  (sales + [@sum() - sales.sum()]).map(cents => (Text(action), F64(cents) * cent))
}

fn expect_errors(figures: [Mean], sums: [Int]) {
  expect figures.all(mean => (mean.standard_error is none) == (sums.min() == sums.max()))
}

test "in any unit, there are errors just if the receipts' exact takings differ" (
  visits: [(Takings, Takings); 3],
) {
  cent = each(0.01, -1e-30, 1e30)
  var ledger = Ledger()
  for (a, b) in visits {
    add_visits(
      edit ledger,
      b_one_in(100),
      1,
      ["a", "b"],
      a.rewards("a", cent) + b.rewards("b", cent),
    )
  }

  whole = estimate_of(ledger, b_one_in(100))
  totals = totals_of(ledger, b_one_in(100))
  sums = visits.map(((a, b)) => a.sum() + b.sum())
  expect_errors(means(whole), sums)
  expect_errors(total_means(totals), sums)
  for position in 0..2 {
    own = position_of(totals, position)
    own_sums = visits.map(((a, b)) => if position == 0 { a.sum() } else { b.sum() })
    expect_errors(means(own), own_sums)
  }
}

// Whether visits with these totals get errors, beside one that has a sale and its refund.
fn has_errors(totals: [F64], sale: F64) -> Bool {
  var ledger = third_earning([sale, -sale])
  for value in totals {
    add_visits(edit ledger, b_one_in(100), 1, ["b"], [("b", value)])
  }

  whole = estimate_of(ledger, always_b())
  by_position = totals_of(ledger, always_b())
  expect position_of(by_position, 0) == whole and by_position.logged == whole.logged
  whole.logged.standard_error is not none
}

test has_errors {
  [1.0], 1e12       => false
  [1.000001], 1e12  => true
  [1e-10], 100.0    => false
  [0.5, -0.5], 1e12 => false
  [0.6, -0.6], 1e12 => true
  [5e-324], 0.0     => true
}

test "the largest reward may be a refund, and is never a sum or one that was refused" {
  var ledger = third_earning([-1e12, 0.5e12, 0.5e12, 1.0])
  expect estimate_of(ledger, b_one_in(100)).logged.standard_error is none

  ledger = Ledger()
  ledger.add_reward_or_wait(Reward { id: "unseen", receipt_id: "r0", value: 1e20, action: "b" })
  add_visits(edit ledger, b_one_in(100), 1, ["a"], [("a", 0.5e12), ("a", 0.5e12)])
  add_visits(edit ledger, b_one_in(100), 1, ["a"], [("a", 0.5e12), ("a", 0.5e12), ("a", 1.0)])
  expect estimate_of(ledger, b_one_in(100)).logged.standard_error is not none
}

test "a position goes by its own rewards, and the totals by all of them" {
  var ledger = Ledger()
  add_visits(edit ledger, b_one_in(100), 1, ["a", "b"], [("a", 1e13), ("a", -1e13), ("b", 1.0)])
  add_visits(edit ledger, b_one_in(100), 1, ["a", "b"], [("a", 1.0)])
  add_visits(edit ledger, b_one_in(100), 1, ["a", "b"])
  totals = totals_of(ledger, b_one_in(100))
  expect rounded([position_of(totals, 0).logged, position_of(totals, 1).logged], places: 4)
    == "0.3333, 0.3333 ± 0.3333"
  expect rounded(total_means(totals), places: 4) == "0.6667, 0.6667, 0.6667"
}
