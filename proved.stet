// Rules that a function's own claims can't state. Nothing calls these.
import ./bits { check_not_stuck }
import ./receipt { Request, draw }

// Whatever the request and the word, a source that never changes gets no receipt.
pub fn a_stuck_source_is_refused(request: Request, word: u64) {
  claim fails

  _ = draw(request, () => word)
}

// Of the 2^128 pairs of words that a draw could end with, just 2^64 are refused.
pub fn only_a_repeat_is_refused(first: u64, second: u64) {
  claim fails == (first == second)

  var is_first = true
  check_not_stuck(() => if replace(edit is_first, false) { first } else { second })
}
