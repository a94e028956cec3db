// Draws a list, and issues the receipt for it. A receipt can only be made here.
import bytes { Bytes }
import json { Json }
import ./bits { BitsNotRandom, check_not_stuck, random_ticket }
import ./chance { Chance, product_is_positive }
import ./policy {
  Policy, PolicyError, Pool, has_no_repeats, holder_is_picked, one_more_position,
  possible_list_is_allowed,
}

pub type Slots = Int where it >= 1

// Everything that's known before a draw.
pub data Request is Json {
  // Rewards name their receipt by this, so give each draw its own, even a reload or a retry.
  id: Text,
  policy: Policy,
  // How many actions to draw.
  slots: Slots = 1,
  // Whatever another policy may later need to know about the situation. It's kept, and never read.
  context: Text = "",
}

pub type Receipt {
  pub readonly request: Request,
  // The ids of the actions that were drawn, in order.
  pub readonly shown: List<Text>,
  // The chance of drawing exactly that list.
  pub readonly chance: Chance,
}
  claim @shown.size == @request.slots and @request.policy.can_fill(@request.slots)
  claim @request.policy.gives(@shown, @chance)

  // An estimate divides by it.
  claim @chance.numerator.value() > 0

  // Nothing that's excluded is shown, and nothing is shown twice.
  claim every id in @shown { @request.policy.allows(id) }
  claim has_no_repeats(@shown)

pub Receipt is Equal

pub fn draw<E>(take request: Request, next_bits: fn() -> u64 fails E) -> Receipt
    fails PolicyError | BitsNotRandom | E {
  claim if succeeds { result.request == old request }
  claim (fails PolicyError) == not (old request).policy.can_fill((old request).slots)
  claim if fails PolicyError(_) { random_ticket never called and check_not_stuck never called }

  // A list is never thrown away for what it shows, since the caller would draw again. Each gets the
  // same one check, which comes after all its tickets and sees nothing of them.
  claim if fails BitsNotRandom(_) { random_ticket failed _ or check_not_stuck failed _ }
  claim if succeeds { check_not_stuck returned _ }
  claim check_not_stuck.calls.size <= 1
  claim before random_ticket(_, _) { check_not_stuck never called }

  // A ticket is drawn from all that its lottery has.
  claim before random_ticket(total, _) {
    last Pool.lottery returned lottery and total == lottery.total
  }

  // Each position gets a lottery and a ticket of its own, and shows that ticket's holder.
  claim if succeeds {
    was_drawn(result.request.policy, result.shown, Pool.lottery.calls, random_ticket.calls)
  }

  var pool = Pool(request.policy, request.slots), shown = List<Text>(), chance = Chance(1, 1)
  for position in 0..request.slots {
    invariant shown.size == position and pool.actions.size >= request.slots - position

    // The pool and the chance are the policy's own for the list so far.
    invariant pool.follows(request.policy, shown) and request.policy.gives(shown, chance)

    // Each winner so far held its position's ticket.
    invariant was_drawn(request.policy, shown, Pool.lottery.calls, random_ticket.calls)

    // So each had some chance, and so has the list.
    invariant chance.numerator.value() > 0

    lottery = pool.lottery()
    ticket = random_ticket(lottery.total, next_bits)
    winner = lottery.holder(ticket)
    proof holder_is_picked(request.policy, shown, pool, lottery, ticket, winner)
    step = lottery.chance_at(winner)
    spec before = chance
    chance = chance.times(step)
    proof product_is_positive(chance, before, step, lottery.tickets[winner], lottery.total)
    proof one_more_position(request.policy, shown, pool, winner, before, step, chance)
    shown.push(pool.remove(winner))
  }

  check_not_stuck(next_bits)
  proof possible_list_is_allowed(request.policy, shown)
  Receipt { request, shown, chance }
}

spec fn was_drawn(
  policy: Policy,
  shown: [Text],
  lotteries: [CallOf<Pool.lottery>],
  tickets: [CallOf<random_ticket>],
) -> Bool {
  lotteries.size == shown.size and tickets.size == shown.size and every at, id in shown {
    lotteries[at].result is some(lottery)
      and tickets[at].result is some(ticket)
      and policy.picks(shown[..at], ticket, lottery.total, id)
  }
}

// Whatever the request and the word, a source that never changes gets no receipt. Nothing calls
// this, and it's only here for its claim.
pub fn a_stuck_source_is_refused(request: Request, word: u64) {
  claim fails

  _ = draw(request, () => word)
}

// The chance is written as text, such as "3/20", since many JSON readers would round a long number.
pub data SavedReceipt is Json, Bytes { request: Request, shown: List<Text>, chance: Text }

pub Receipt is StandIn {
  rejection = "must show a list that its policy could draw, with that list's chance"

  fn stand_in(self) -> SavedReceipt {
    claim result.request == @request and result.shown == @shown and result.chance == @chance.text()

    SavedReceipt { request: @request, shown: @shown, chance: @chance.text() }
  }

  // A wrong chance would skew every estimate and never be noticed, so it's worked out again.
  fn from_stand_in(take saved: SavedReceipt) -> Receipt? {
    spec given = old saved
    spec policy = given.request.policy
    claim if result is some(receipt) {
      receipt.request == given.request and receipt.shown == given.shown
    }

    // A sound receipt is never refused, and no other is read.
    claim (result is not none)
      == (given.shown.size == given.request.slots
        and policy.can_fill(given.request.slots)
        and policy.winning_ways(given.shown) != 0
        and policy.chance_of(given.shown).text() == given.chance)

    SavedReceipt { request, shown, chance: stated } = take saved
    if shown.size != request.slots { return none }
    chance = request.policy.chance_of(shown) catch _ { return none }
    if chance.is_zero() or chance.text() != stated { return none }
    proof possible_list_is_allowed(request.policy, shown)
    Receipt { request, shown, chance }
  }
}
