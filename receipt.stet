// Draws a list, and issues the receipt for it. A receipt can only be made here.
import ./bits { BitsNotRandom, random_ticket }
import ./chance { Chance }
import ./policy { Policy, PolicyError, Pool, left_is_allowed, one_more_position }

pub type Slots = Int where it >= 1

// Everything that's known before a draw.
pub data Request {
  // Rewards name their receipt by this, so give each draw its own.
  id: Text,
  policy: Policy,
  // How many actions to draw.
  slots: Slots = 1,
  // Whatever another policy may later need to know about the situation. It's kept, and never read.
  context: Text = "",
}

pub type Receipt {
  pub readonly request: Request,
  // The ids of the actions that were drawn, in order.
  pub readonly shown: List<Text>,
  // The chance of drawing exactly that list.
  pub readonly chance: Chance,
}
  claim @shown.size == @request.slots
  claim @request.policy.gives(@shown, @chance)

  // An estimate divides by it.
  claim @chance.numerator.value() > 0

  // Nothing that's excluded is shown, and nothing is shown twice.
  claim every id in @shown { @request.policy.allows(id) }
  claim has_no_repeats(@shown)

pub Receipt is Equal

pub fn draw(take request: Request, next_bits: fn() -> u64) -> Receipt
    fails PolicyError | BitsNotRandom {
  claim if succeeds { result.request == old request }
  claim (fails PolicyError) == not (old request).policy.can_fill((old request).slots)

  var pool = Pool(request.policy, request.slots), shown = List<Text>(), chance = Chance(1, 1)
  for position in 0..request.slots {
    invariant shown.size == position and pool.actions.size >= request.slots - position
    invariant pool.follows(request.policy, shown) and request.policy.gives(shown, chance)
    invariant chance.numerator.value() > 0
    invariant has_no_repeats(shown) and every id in shown { request.policy.allows(id) }

    lottery = pool.lottery()
    winner = lottery.holder(random_ticket(lottery.total, next_bits))
    step = Chance(lottery.tickets[winner], lottery.total)
    spec before = chance
    chance = chance.times(step)
    proof one_more_position(request.policy, shown, pool, winner, before, step, chance)
    proof left_is_allowed(request.policy, shown, pool.actions[winner])
    shown.push(pool.remove(winner))
  }

  Receipt { request, shown, chance }
}

spec fn has_no_repeats(ids: [Text]) -> Bool {
  every i in 0..ids.size {
    every j in 0..i { ids[i] != ids[j] }
  }
}
