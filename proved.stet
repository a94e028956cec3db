// Rules that a function's own claims can't state. Nothing calls these.
import ./odds { Request }

// Whatever the request and the word, a source that never changes gets no receipt.
pub fn a_stuck_source_is_refused(request: Request, word: u64) {
  claim fails

  _ = odds.draw(request, () => word)
}
