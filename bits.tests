import random

const all_ones: u64 = 0xffff_ffff_ffff_ffff

// 2^126 leaves 1 when it's divided by 3, so just the last pattern is left over.
test ticket_for {
  0, 3                               => 0
  5, 3                               => 2
  ticket_limit - 2, 3                => 2
  ticket_limit - 1, 3                => none
  ticket_limit - 1, 4                => 3
  ticket_limit - 1, ticket_limit - 1 => none
}

expect ticket_for(ticket_limit - 1, ticket_limit) == ticket_limit - 1

test "a pattern that's left over is replaced by a fresh one" {
  words = [all_ones, all_ones, 0, 2]
  var used = 0
  ticket = random_ticket(3, () => {
    used += 1
    words[used - 1]
  })

  expect ticket == 1 and used == 4
}

test "a ticket is made of both words" (high: u64, low: u64) {
  var words: List<u64> = [low, high]
  ticket = random_ticket(ticket_limit, () => words.pop() else panic("one try is enough"))
  expect ticket >> 63 == high >> 1 and ticket % (1 << 63) == low >> 1
}

test "whatever the total, a try takes two new words" (size: u64, shift: u8, high: u64, low: u64) {
  total = (i128(size) << (shift % 62)) + 1

  // A pattern in the lower half is always usable.
  var words: List<u64> = [low, high / 2]
  ticket = random_ticket(total, () => words.pop() else panic("one try is enough"))
  expect words.is_empty() and ticket == pattern_of(high / 2, low) % total
}

test "a ticket doesn't refuse a repeated word, which would favor the other tickets" {
  expect random_ticket(3, () => 0) == 0 and random_ticket(4, () => all_ones) == 3
}

test "a stuck source fails, and doesn't hang" {
  expect random_ticket(3, () => all_ones) fails BitsNotRandom {}
  expect "{BitsNotRandom {}}"
    == "the random bits repeated a word, or were unusable 128 times in a row"
}

test "two words are refused just if they're the same in every bit" (word: u64) {
  expect check_not_stuck(() => word) fails BitsNotRandom {}
  for bit in 0..64 {
    var words: List<u64> = [word, word ^ (1 << bit)]
    check_not_stuck(() => words.pop() else panic("two words are enough"))
  }
}

// With a plain remainder, the lower half of these tickets would win two thirds of the time.
test "a total near the limit is drawn evenly" {
  total = ticket_limit / 3 * 2
  var rng = random.new(1), lower = 0
  for _ in 0..10_000 {
    if random_ticket(total, () => rng.next()) < total / 2 { lower += 1 }
  }

  expect 4800 < lower < 5200
}
