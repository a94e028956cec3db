// A recipe site shows each visitor two dishes, and sometimes explores. Afterward it asks how three
// ideas that it never launched would have done.
import json
import odds { Action, Floor, Ledger, Mean, Policy, Receipt, Request, Reward }
import random

const visits = 20_000

// The site only knows the scores. The rest is how the simulated visitors behave.
table Dish | score: Int | morning_clicks: F64 | evening_clicks: F64 {
  pasta    | 90         | 0.04                | 0.20
  salad    | 70         | 0.06                | 0.10
  pancakes | 40         | 0.30                | 0.02
  curry    | 30         | 0.02                | 0.24
  oysters  | 10         | 0.01                | 0.15
}

// Oysters are out of season, and each other dish has at least 1 chance in 10 at each position.
fn launched_policy() -> Policy {
  actions =
    Dish.all.map(dish => Action { id: dish.name, score: dish.score, is_excluded: dish == :oysters })
  Policy { actions, floor: Floor(1, 10) }
}

fn always(first: Dish, second: Dish) -> Policy {
  actions = [Action { id: first.name, score: 2 }, Action { id: second.name, score: 1 }]
  Policy { actions, floor: Floor(0, 1) }
}

fn by_time_of_day(request: Request) -> Policy {
  if request.context == "morning" { always(:pancakes, :salad) } else { always(:curry, :pasta) }
}

// The second position gets half as much attention as the first.
fn click_rate(id: Str, position: Int, time_of_day: Str) -> F64 {
  dish = Dish.from_name(id) else panic("only dishes are offered")
  rate = if time_of_day == "morning" { dish.morning_clicks } else { dish.evening_clicks }
  rate / F64(position + 1)
}

// Returns the site's two logs: a line of JSON for each receipt, and the clicks.
fn run_site() -> (List<Text>, List<Reward>) {
  // The seed makes the demo repeat. A real site would pass () => Random.bytes(8).load_le64(0).
  var rng = random.new(2027), lines = List<Text>(), clicks = List<Reward>()
  for visit in 0..visits {
    context = if rng.chance(0.5) { "morning" } else { "evening" }
    request = Request { id: "visit-{visit}", policy: launched_policy(), slots: 2, context }
    receipt = odds.draw(request, () => rng.next())
    lines.push(json.encode(receipt))
    for position, id in receipt.shown {
      if rng.chance(click_rate(id, position, context)) {
        clicks.push(Reward {
          id: "{request.id}/{id}",
          receipt_id: request.id,
          value: 1.0,
          action: id,
        })
      }
    }
  }

  (lines, clicks)
}

fn describe(mean: Mean) -> Text {
  error = mean.standard_error else return mean.value.to_fixed(3)
  "{mean.value.to_fixed(3)} ± {(2.0 * error).to_fixed(3)}"
}

fn report(title: Str, ledger: Ledger, policy_for: fn(Request) -> Policy) {
  Console.print("\n{title}")
  match odds.evaluate(ledger, policy_for) {
    :estimated(estimate) => {
      Console.print(
        "  {describe(estimate.normalized)} clicks a visit, against {describe(estimate.logged)} as launched"
      )
      Console.print(
        "  {estimate.evidence.matching} receipts match, worth about {estimate.evidence.effective_size.to_fixed(0)} visits"
      )
    }
    :unsupported(gaps) => {
      Console.print("  unsupported on {gaps.size} receipts")
      Console.print("  {gaps[0].receipt_id} could never have begun with {gaps[0].list.join(", ")}")
    }
    :no_evidence => Console.print("  no receipt matches yet")
  }
}

// These visitors' clicks depend only on the time, the dish and its position, so this is sound too.
fn report_by_position(title: Str, ledger: Ledger, policy_for: fn(Request) -> Policy) {
  Console.print("\n{title}")
  :estimated(estimate) = odds.evaluate_by_position(ledger, policy_for) else {
    Console.print("  no estimate")
    return
  }

  Console.print("  {describe(estimate.normalized)} clicks a visit")
  for at, position in estimate.positions {
    match position {
      :estimated(own) => Console.print(
        "  position {at + 1}: {describe(own.normalized)}, from {own.evidence.matching} receipts"
      )
      :no_evidence => Console.print("  position {at + 1}: no receipt matches yet")
    }
  }
}

fn main() {
  (lines, clicks) = run_site()
  var ledger = Ledger()
  for line in lines { ledger.add_receipt(json.decode_strict<Receipt>(line)) }

  // The queue of clicks was delivered twice.
  for click in clicks + clicks { ledger.add_reward(click) }

  first = ledger.receipts["visit-0"]
  Console.print("visit-0 saw {first.shown.join(", ")}, with chance {first.chance}")
  Console.print("{ledger.receipts.size} visits earned {ledger.rewards.size} clicks")

  // These visitors would really click 0.220 times a visit on the first idea, and 0.335 on the
  // second.
  report("Pancakes and pasta, all day", ledger, _ => always(:pancakes, :pasta))
  report("Pancakes in the morning, curry in the evening", ledger, by_time_of_day)
  report_by_position("The same, position by position", ledger, by_time_of_day)
  report("Pasta and oysters", ledger, _ => always(:pasta, :oysters))
}
