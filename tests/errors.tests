// Exact examples of the rules for standard errors, by whole lists and by position, with a section
// for each rule. How often errors cover the truth is in errors_simulated.tests.
import odds { Floor, Ledger, Mean, Reward }
import ./helpers {
  add_visits, always_b, b_one_in, clicks, estimate_of, expect_means, ledger_of, log_of_pairs, means,
  no_floor, only, position_of, prefers_abc, rounded, total_means, totals_of,
}
import ./model { scored }

// 1. There's no error if every receipt earned the same.

test "if every receipt earned the same, no mean has a standard error" {
  (reward, value) = each((0.0, "0.000000"), (0.1, "0.100000"))
  draws = List.filled(297, ("a", reward)) + List.filled(3, ("b", reward))
  estimate = estimate_of(ledger_of(b_one_in(100), draws), always_b())
  for mean in means(estimate) { expect rounded([mean]) == value }
}

test "it's a receipt's total that has to differ, and not its rewards" {
  var ledger = ledger_of(b_one_in(4), [("a", 2.0), ("a", 0.0), ("b", 0.0)])
  ledger.add_reward(Reward { id: "refund", receipt_id: "r0", value: -2.0 })
  ledger.add_reward(Reward { id: "nothing", receipt_id: "r1", value: -0.0 })
  estimate = estimate_of(ledger, b_one_in(4))
  for mean in means(estimate) { expect mean == Mean { value: 0.0, standard_error: none } }
}

// Three visits show b, b and a, and only the third earns anything.
fn third_earning(values: [F64]) -> Ledger {
  var ledger = Ledger()
  add_visits(edit ledger, b_one_in(100), 2, ["b"])
  add_visits(edit ledger, b_one_in(100), 1, ["a"], values.map(value => ("a", value)))
  ledger
}

test "sales that were refunded in full give no errors, like visits that earned nothing" {
  ledger = third_earning([19.99, 4.99, -24.98])
  expect_means(ledger, always_b(), "0.0000, 0.0000, -0.0000", places: 4)
  expect_means(ledger, b_one_in(100), "-0.0000, -0.0000, -0.0000", places: 4)
}

test "a refund that's a cent short still gives errors" {
  expected = "0.00000 ± 0.00408, 0.00000 ± 0.00408, 0.00333 ± 0.00333"
  expect_means(third_earning([19.99, 4.99, -24.97]), always_b(), expected, places: 5)
}

test "a tiny reward still gives an error, even while a large one is waiting" {
  var ledger = third_earning([1e-20])
  ledger.add_reward_or_wait(Reward { id: "waiting", receipt_id: "lost", value: 100.0 })
  target = each(always_b(), b_one_in(100))
  for logged in [estimate_of(ledger, target).logged, totals_of(ledger, target).logged] {
    expect rounded([logged], places: 23) == "0.00000000000000000000333 ± 0.00000000000000000000333"
  }
}

// An action's sales in cents. A last reward, often a refund, brings their sum to 30, or 31.
type Takings { sales: [u16; 3], has_extra_cent: Bool }

fn Takings.sum(self) -> Int {
  if @has_extra_cent { 31 } else { 30 }
}

fn Takings.rewards(self, action: Str, cent: F64) -> List<(Text, F64)> {
  sales = @sales.map(sale => Int(sale))
  (sales + [@sum() - sales.sum()]).map(cents => (Text(action), F64(cents) * cent))
}

fn expect_errors(figures: [Mean], sums: [Int]) {
  expect figures.all(mean => (mean.standard_error is none) == (sums.min() == sums.max()))
}

test "in any unit, there are errors just if the receipts' exact takings differ" (
  visits: [(Takings, Takings); 3],
) {
  cent = each(0.01, -1e-30, 1e30)
  var ledger = Ledger()
  for (a, b) in visits {
    add_visits(
      edit ledger,
      b_one_in(100),
      1,
      ["a", "b"],
      a.rewards("a", cent) + b.rewards("b", cent),
    )
  }

  whole = estimate_of(ledger, b_one_in(100))
  totals = totals_of(ledger, b_one_in(100))
  sums = visits.map(((a, b)) => a.sum() + b.sum())
  expect_errors(means(whole), sums)
  expect_errors(total_means(totals), sums)
  for position in 0..2 {
    own = position_of(totals, position)
    own_sums = visits.map(((a, b)) => if position == 0 { a.sum() } else { b.sum() })
    expect_errors(means(own), own_sums)
  }
}

// Whether visits with these totals get errors, beside one that has a sale and its refund.
fn has_errors(totals: [F64], sale: F64) -> Bool {
  var ledger = third_earning([sale, -sale])
  for value in totals {
    add_visits(edit ledger, b_one_in(100), 1, ["b"], [("b", value)])
  }

  whole = estimate_of(ledger, always_b())
  by_position = totals_of(ledger, always_b())
  expect position_of(by_position, 0) == whole and by_position.logged == whole.logged
  whole.logged.standard_error is not none
}

test has_errors {
  [1.0], 1e12       => false
  [1.000001], 1e12  => true
  [1e-10], 100.0    => false
  [0.5, -0.5], 1e12 => false
  [0.6, -0.6], 1e12 => true
  [5e-324], 0.0     => true
}

test "the largest reward may be a refund, and is never a sum or one that was refused" {
  var ledger = third_earning([-1e12, 0.5e12, 0.5e12, 1.0])
  expect estimate_of(ledger, b_one_in(100)).logged.standard_error is none

  ledger = Ledger()
  ledger.add_reward_or_wait(Reward { id: "unseen", receipt_id: "r0", value: 1e20, action: "b" })
  add_visits(edit ledger, b_one_in(100), 1, ["a"], [("a", 0.5e12), ("a", 0.5e12)])
  add_visits(edit ledger, b_one_in(100), 1, ["a"], [("a", 0.5e12), ("a", 0.5e12), ("a", 1.0)])
  expect estimate_of(ledger, b_one_in(100)).logged.standard_error is not none
}

test "a position goes by its own rewards, and the totals by all of them" {
  var ledger = Ledger()
  add_visits(edit ledger, b_one_in(100), 1, ["a", "b"], [("a", 1e13), ("a", -1e13), ("b", 1.0)])
  add_visits(edit ledger, b_one_in(100), 1, ["a", "b"], [("a", 1.0)])
  add_visits(edit ledger, b_one_in(100), 1, ["a", "b"])
  totals = totals_of(ledger, b_one_in(100))
  expect rounded([position_of(totals, 0).logged, position_of(totals, 1).logged], places: 4)
    == "0.3333, 0.3333 ± 0.3333"
  expect rounded(total_means(totals), places: 4) == "0.6667, 0.6667, 0.6667"
}

test "a position whose rewards never vary has no error, but leaves the totals theirs" {
  var ledger = Ledger()
  add_visits(edit ledger, prefers_abc(), 2, ["a", "b"], clicks(["a"]))
  add_visits(edit ledger, prefers_abc(), 2, ["a", "b"])
  totals = totals_of(ledger, prefers_abc())
  expect rounded(means(position_of(totals, 1))) == "0.000000, 0.000000, 0.000000"
  expect rounded(total_means(totals))
    == "0.500000 ± 0.288675, 0.500000 ± 0.288675, 0.500000 ± 0.288675"
}

test "if every receipt earned the same, no total has an error, though each position has" {
  var ledger = Ledger()
  add_visits(edit ledger, prefers_abc(), 2, ["a", "b"], clicks(["a"]))
  add_visits(edit ledger, prefers_abc(), 2, ["a", "b"], clicks(["b"]))
  totals = totals_of(ledger, prefers_abc())
  expect rounded(means(position_of(totals, each(0, 1))))
    == "0.500000 ± 0.288675, 0.500000 ± 0.288675, 0.500000 ± 0.288675"
  expect rounded(total_means(totals)) == "1.000000, 1.000000, 1.000000"
}

// 2. An estimate has no error if there's too little evidence for one.

// It shows a 199 times in 200, and every tenth of those is clicked.
fn ledger_with_few_bs(bs: Size) -> Ledger {
  draws = List.filled_by(200, n => {
    if n < bs {
      ("b", 1.0)
    } else {
      ("a", if n % 10 == 9 { 1.0 } else { 0.0 })
    }
  })

  ledger_of(b_one_in(200), draws)
}

test "one receipt that has nearly all the weight gives no standard error" {
  floor = each(no_floor, Floor(1, 1_000_000), Floor(1, 100))
  estimate = estimate_of(ledger_with_few_bs(1), scored([0, 1], floor))
  expect estimate.normalized.value > 0.99 and estimate.evidence.effective_size < 1.1
  expect estimate.normalized.standard_error is none and estimate.reweighted.standard_error is none
}

test "receipts that all miss a policy's favorite are worth about one draw" {
  floor = each(Floor(1, 1_000_000), Floor(1, 100))
  estimate = estimate_of(ledger_with_few_bs(0), scored([0, 1], floor))
  expect estimate.evidence.matching == 200 and 1.0 <= estimate.evidence.effective_size < 1.1
  expect estimate.normalized.standard_error is none and estimate.reweighted.standard_error is none
  expect estimate.logged.standard_error is not none
}

// 300 receipts. The bs earned these rewards, and 30 of the as earned 1.
fn banner_ledger(b_rewards: [F64]) -> Ledger {
  a_draws = List.filled_by(300 - b_rewards.size, n => ("a", if n < 30 { 1.0 } else { 0.0 }))
  ledger_of(b_one_in(100), a_draws + b_rewards.map(reward => ("b", reward)))
}

test "one visit without a click gets no standard error, though the logger has one" {
  estimate = estimate_of(banner_ledger([0.0]), always_b())
  expect estimate.reweighted == Mean { value: 0.0, standard_error: none }
  expect estimate.normalized == Mean { value: 0.0, standard_error: none }
  expect rounded([estimate.logged]) == "0.100000 ± 0.017349"
}

test "one position with too little evidence withholds the totals' errors" {
  var ledger = Ledger()
  add_visits(edit ledger, prefers_abc(), 2, ["a", "c"], clicks(["a"]))
  add_visits(edit ledger, prefers_abc(), 2, ["a", "c"])

  // The second position has no match, or just one, whose reward may be like the rest or not.
  rewards = clicks(if each(true, false) { ["b"] } else { [] })
  add_visits(edit ledger, prefers_abc(), each(0, 1), ["a", "b"], rewards)
  totals = totals_of(ledger, only(["a", "b"]))
  expect position_of(totals, 0).normalized.standard_error is not none
  expect totals.reweighted.standard_error is none and totals.normalized.standard_error is none
  expect totals.logged.standard_error is not none
}

// 3. An estimate is no surer than the logger's own mean would be on as few draws.

test "three visits without a click don't pass for certainty" {
  estimate = estimate_of(banner_ledger([0.0, 0.0, 0.0]), always_b())
  expect rounded([estimate.reweighted]) == "0.000000 ± 0.173494"
  expect rounded([estimate.normalized]) == "0.000000 ± 0.173494"
  expect rounded([estimate.logged]) == "0.100000 ± 0.017349"
  expect estimate.evidence.effective_size == 3.0
}

test "a tiny floor doesn't make three visits without a click look precise" {
  estimate = estimate_of(banner_ledger([0.0, 0.0, 0.0]), scored([0, 1], Floor(1, 1_000_000)))
  for mean in [estimate.reweighted, estimate.normalized] {
    expect mean.value.to_fixed(9) == "0.000000101" and rounded([mean]) == "0.000000 ± 0.173494"
  }
}

test "the logger's own errors aren't raised" {
  estimate = estimate_of(banner_ledger([0.0, 0.0, 0.0]), b_one_in(100))
  for mean in means(estimate) { expect rounded([mean]) == "0.100000 ± 0.017349" }
}

test "three visits that all had a click don't pass for certainty" {
  estimate = estimate_of(banner_ledger([1.0, 1.0, 1.0]), always_b())
  expect rounded([estimate.normalized]) == "1.000000 ± 0.180949"
  expect rounded([estimate.reweighted]) == "1.000000 ± 0.575416"
}

test "an error that's larger than the logger's on as few draws stays as it is" {
  estimate = estimate_of(banner_ledger([1.0, 0.0, 0.0]), always_b())
  expect rounded([estimate.reweighted]) == "0.333333 ± 0.333333"
  expect rounded([estimate.normalized]) == "0.333333 ± 0.272620"
}

// 4. The error on `reweighted` is at least its distance from `normalized`.

// 100 visits. Half rate a at 4 and the rest at 5, but this many of the rest were shown b.
fn ratings(bs: Int, sign: F64 = 1.0) -> Ledger {
  var ledger = Ledger()
  add_visits(edit ledger, b_one_in(100), 50, ["a"], [("a", 4.0 * sign)])
  add_visits(edit ledger, b_one_in(100), 50 - bs, ["a"], [("a", 5.0 * sign)])
  add_visits(edit ledger, b_one_in(100), bs, ["b"], [("b", 5.0 * sign)])
  ledger
}

test "a log that missed a rare action leaves reweighted unsure by all that it's short" {
  expect_means(
    ratings(0),
    b_one_in(10),
    "4.0909 ± 0.4091, 4.5000 ± 0.0503, 4.5000 ± 0.0503",
    places: 4,
  )
  expect_means(
    ratings(0, -1.0),
    b_one_in(10),
    "-4.0909 ± 0.4091, -4.5000 ± 0.0503, -4.5000 ± 0.0503",
    places: 4,
  )
}

test "where the two estimates agree, reweighted keeps its own error" {
  expect_means(
    ratings(0),
    b_one_in(100),
    "4.5000 ± 0.0503, 4.5000 ± 0.0503, 4.5000 ± 0.0503",
    places: 4,
  )
  expect_means(
    ratings(1),
    b_one_in(10),
    "4.5455 ± 0.4614, 4.5455 ± 0.0678, 4.5000 ± 0.0503",
    places: 4,
  )
}

test "positions that are all short make a total unsure by their sum" {
  var ledger = Ledger()
  for (first, second) in [(4.0, 4.0), (4.0, 5.0), (5.0, 4.0), (5.0, 5.0)] {
    add_visits(edit ledger, b_one_in(100), 25, ["a", "b"], [("a", first), ("b", second)])
  }

  totals = totals_of(ledger, b_one_in(10))
  expect rounded([position_of(totals, each(0, 1)).reweighted], places: 4) == "4.0909 ± 0.4091"
  expect rounded([totals.reweighted, totals.normalized], places: 4)
    == "8.1818 ± 0.8182, 9.0000 ± 0.0711"
  whole = estimate_of(ledger, b_one_in(10))
  expect rounded([whole.reweighted, whole.normalized], places: 4)
    == "8.1818 ± 0.8182, 9.0000 ± 0.0711"
}

test "an error that's missing stays missing, however far apart the estimates are" {
  expect_means(ratings(0), b_one_in(2), "2.2727, 4.5000, 4.5000 ± 0.0503", places: 4)
}

// 5. A total takes a receipt as one draw, and is no surer than its positions.

test "clicks that go together make a total's error larger than its positions' would" {
  expect rounded(total_means(totals_of(log_of_pairs(), only(["a", "b"]))))
    == "0.414384 ± 0.084593, 0.414384 ± 0.081092, 0.350000 ± 0.065713"
  expect rounded(total_means(totals_of(log_of_pairs(), prefers_abc())))
    == "0.350000 ± 0.065713, 0.350000 ± 0.065713, 0.350000 ± 0.065713"
}

// Every match has a weight of 2, so 4 receipts add 4 to the sum, and 12 add 0. Their sample
// variance is 3.2, and √(3.2 / 16) is the error. With the shares taken as fixed, it would be
// 0.387298.
test "a total's error allows for a draw's list having had another length" {
  even = scored([0, 0], no_floor)
  var ledger = Ledger()
  add_visits(edit ledger, even, 4, ["a", "b"], clicks(["a", "b"]))
  add_visits(edit ledger, even, 4, ["b", "a"])
  add_visits(edit ledger, even, 4, ["a"])
  add_visits(edit ledger, even, 4, ["b"])
  expect rounded([totals_of(ledger, only(["a", "b"])).reweighted]) == "1.000000 ± 0.447214"
}

// The totals agree, but each position is unsure by 0.4091.
test "a total is no surer than its positions, even if their distances cancel" {
  var ledger = Ledger()
  for (first, second) in [(4.0, -4.0), (4.0, -5.0), (5.0, -4.0), (5.0, -5.0)] {
    add_visits(edit ledger, b_one_in(100), 25, ["a", "b"], [("a", first), ("b", second)])
  }

  totals = totals_of(ledger, b_one_in(10))
  expect rounded([totals.reweighted, totals.normalized], places: 4)
    == "0.0000 ± 0.5785, 0.0000 ± 0.0711"
}
