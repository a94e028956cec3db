// Turns random bits into a ticket, with every ticket exactly as likely as every other.
import ./lottery { ticket_limit }

// A try is accepted more than half the time, so real random bits fail this many in a row less than
// once in 2^128 tickets. Without a limit, a source that's stuck would hang its caller.
const max_tries = 128

// The source of random bits repeated itself, or gave nothing usable.
pub data BitsNotRandom {}

pub BitsNotRandom is Shown {
  fn text(self) -> Text {
    "the random bits repeated a word, or were unusable {max_tries} times in a row"
  }
}

// Takes two words, and fails if they're the same, as random ones are once in 2^64 times. Nothing
// else may use them: among the words that make a ticket, refusing a repeat would favor some
// tickets.
pub fn check_not_stuck<E>(next_bits: fn() -> u64 fails E) fails BitsNotRandom | E {
  first = next_bits()
  if next_bits() == first { fail BitsNotRandom {} }
}

// Of the 2^128 pairs of words that a draw could end with, just 2^64 are refused. Nothing calls
// this, and it's only here for its claim.
pub fn only_a_repeat_is_refused(first: u64, second: u64) {
  claim fails == (first == second)

  var is_first = true
  check_not_stuck(() => if replace(edit is_first, false) { first } else { second })
}

// Returns a ticket from 0 to total - 1. Each try takes two words of 64 bits.
pub fn random_ticket<E>(total: i128, next_bits: fn() -> u64 fails E) -> i128
    fails BitsNotRandom | E {
  proved require 1 <= total <= ticket_limit
  claim if succeeds { 0 <= result < total }
  claim if succeeds { last ticket_for(_, total) returned some(result) }

  // Each try has a pattern of its own, and the first that's usable decides.
  claim before ticket_for(pattern, _) {
    last pattern_of returned pattern and pattern_of.calls.size == ticket_for.calls.size + 1
  }

  claim before pattern_of(_, _) { not (ticket_for returned some(_)) }
  claim if fails BitsNotRandom(_) {
    ticket_for.calls.size == 128 and not (ticket_for returned some(_))
  }

  for _ in 0..max_tries {
    high = next_bits()
    low = next_bits()
    if ticket_for(pattern_of(high, low), total) is some(ticket) { return ticket }
  }

  fail BitsNotRandom {}
}

// Joins the top 63 bits of two words.
fn pattern_of(high: u64, low: u64) -> i128 {
  claim 0 <= result < ticket_limit
  claim result / (1 << 63) == high / 2 and result % (1 << 63) == low / 2

  i128(high / 2) * 0x8000_0000_0000_0000 + i128(low / 2)
}

// The patterns are dealt to the tickets in rounds. A last round that doesn't reach every ticket
// would favor the first ones, so its patterns get none.
fn ticket_for(pattern: i128, total: i128) -> i128? {
  proved require 0 <= pattern < ticket_limit and 1 <= total <= ticket_limit
  claim (result is not none) == (pattern / total < ticket_limit / total)
  claim if result is some(ticket) { ticket == pattern % total }

  ticket = pattern % total
  if pattern - ticket <= ticket_limit - total { ticket } else { none }
}

// Every ticket gets the same number of patterns, which is one from each full round.
pub proof fn no_ticket_is_favored(pattern: i128, total: i128, ticket: i128) {
  require 0 <= pattern < ticket_limit and 0 <= ticket < total <= ticket_limit

  claim (ticket_for(pattern, total) == ticket)
    == (pattern == pattern / total * total + ticket and pattern / total < ticket_limit / total)
}
