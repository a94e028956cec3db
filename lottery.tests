fn shares(scores: [Int], rule: Rule, floor: Floor) -> Text {
  lottery = Lottery(scores, rule, floor)
  "{lottery.tickets} of {lottery.total}"
}

test shares {
  [5, 9, -2], :best, Floor(1, 10)        => "[1, 8, 1] of 10"
  [9, 9, 2], :best, Floor(1, 10)         => "[9, 9, 2] of 20"
  [5, 9], :best, Floor(0, 1)             => "[0, 1] of 1"
  [5, 9], :best, Floor(1, 2)             => "[1, 1] of 2"
  [-7], :best, Floor(1, 1)               => "[1] of 1"
  [3, 1, 0], :proportional, Floor(0, 1)  => "[3, 1, 0] of 4"
  [3, 1, 0], :proportional, Floor(1, 10) => "[25, 11, 4] of 40"
  [0, 0], :proportional, Floor(1, 10)    => "[10, 10] of 20"
}

test "the largest scores and the finest floor don't overflow" {
  most = Int.max_value()
  lottery = Lottery([most - 1, 1, 0], :proportional, Floor(1, most))
  expect lottery.total == i128(most) * most and lottery.tickets[2] == most
  expect lottery.holder(0) == 0 and lottery.holder(lottery.total - 1) == 2
}

test "each position wins on exactly as many tickets as it holds" {
  scores = [each(0..4), each(0..4), each(0..4)]
  lottery = Lottery(scores, each(Rule.all), each(Floor(0, 1), Floor(2, 7), Floor(1, 3)))
  var wins = List.filled(3, i128(0))
  for ticket in 0..Int(lottery.total) { wins[lottery.holder(ticket)] += 1 }
  expect wins == lottery.tickets
}
