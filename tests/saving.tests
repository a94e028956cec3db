import bytes
import codec
import json
import odds { Action, Chance, Floor, Policy, Receipt, Request, Reward }
import random
import ./helpers { draw_from }
import ./model { Sketch, large_policy }

// Logs outlive the code that wrote them, so this has to stay readable.
const saved = `{"request":{"id":"r1","policy":{"actions":[`
  + `{"id":"a","score":5,"is_excluded":false},`
  + `{"id":"b","score":9,"is_excluded":false},`
  + `{"id":"c","score":7,"is_excluded":true}],`
  + `"floor":{"numerator":1,"denominator":10},"rule":"best"},`
  + `"slots":2,"context":"home"},"shown":["b","a"],"chance":"9/10"}`

test "a saved receipt is read, and written back the same" {
  receipt = json.decode<Receipt>(saved)
  expect receipt.shown == ["b", "a"] and receipt.chance == Chance(9, 10)
  expect json.encode(receipt) == saved and json.decode_strict<Receipt>(saved) == receipt
}

test "every receipt reads back as it was" (sketch: Sketch, seed: Int) {
  var rng = random.new(seed)
  for slots in 1..=sketch.eligible() {
    receipt = odds.draw(Request { id: "r", policy: sketch.policy(), slots }, () => rng.next())
    expect json.decode<Receipt>(json.encode(receipt)) == receipt
    expect json.decode_strict<Receipt>(json.encode(receipt)) == receipt
    expect bytes.try_decode<Receipt>(bytes.encode(receipt)) == receipt
  }
}

test "a receipt of any length reads back, whatever its texts" (id: Text, context: Text, seed: Int) {
  var rng = random.new(seed)
  policy = large_policy(9, edit rng)
  for slots in 1..=9 {
    receipt = odds.draw(Request { id, policy, slots, context }, () => rng.next())
    expect json.decode<Receipt>(json.encode(receipt)) == receipt
    expect json.decode_strict<Receipt>(json.encode(receipt)) == receipt
    expect bytes.try_decode<Receipt>(bytes.encode(receipt)) == receipt
  }
}

test "a receipt that couldn't have been issued isn't read" {
  (sound, damaged) = each(
    (`"9/10"`, `"1/10"`),
    (`"9/10"`, `"0.9"`),
    (`["b","a"]`, `["a","b"]`),
    (`["b","a"]`, `["b"]`),
    (`["b","a"],"chance":"9/10"`, `["b","b"],"chance":"0/1"`),
    (`["b","a"],"chance":"9/10"`, `["b","c"],"chance":"0/1"`),
    (`"is_excluded":true`, `"is_excluded":false`),
    (`"id":"c"`, `"id":"a"`),
    (`"numerator":1`, `"numerator":6`),
    (`"denominator":10`, `"denominator":0`),
    (`"slots":2`, `"slots":0`),
  )

  expect json.decode<Receipt>(saved.replace(sound, damaged)) fails json.Error { .. }
  expect json.decode_strict<Receipt>(saved.replace(sound, damaged)) fails json.Error { .. }
}

// Its best action is meant to be withheld, by a field of this name.
fn policy_json(field: Str) -> Text {
  `{"actions":[{"id":"a","score":9,"`
    + field
    + `":true},{"id":"b","score":1}],`
    + `"floor":{"numerator":0,"denominator":1}}`
}

fn request_json(field: Str) -> Text { `{"id":"r","policy":` + policy_json(field) + "}" }

test "a strict read refuses a misspelled exclusion, and names it" {
  expect json.decode_strict<Request>(request_json("excluded")) fails json.Error {
    path: "policy.actions[0].excluded",
    ..,
  }

  expect json.decode_strict<Policy>(policy_json("excluded")) fails json.Error {
    path: "actions[0].excluded",
    ..,
  }

  // The receipt is sound but for that field.
  misspelled = saved.replace(`"score":5,"is_excluded":false`, `"score":5,"excluded":true`)
  expect json.decode_strict<Receipt>(misspelled) fails json.Error {
    path: "request.policy.actions[0].excluded",
    ..,
  }
}

test "a strict read keeps the defaults, and withholds an excluded action" (seed: Int) {
  request = json.decode_strict<Request>(request_json("is_excluded"))
  expect request.policy == json.decode_strict<Policy>(policy_json("is_excluded"))
  expect request.slots == 1 and request.context == "" and request.policy.rule == :best

  var rng = random.new(seed)
  receipt = odds.draw(request, () => rng.next())
  expect receipt.shown == ["b"] and "{receipt.chance}" == "1/1"
}

fn request_with_floor(numerator: Int, denominator: Int) -> Request {
  floor = "\{\"numerator\":{numerator},\"denominator\":{denominator}}"
  json.decode_strict<Request>(
    `{"id":"r","policy":{"actions":[{"id":"a","score":1}],"floor":` + floor + "}}"
  )
}

test "a strict read refuses a floor outside 0 to 1, and names it" {
  expect request_with_floor(each(3, -1), 2) fails json.Error { path: "policy.floor", .. }
  expect draw_from(request_with_floor(1, 1), [1, 2, 3, 4]) == ("a at 1/1", 4)
}

test "a chance with thousands of digits reads back" {
  actions = List.filled_by(200, n => Action { id: "{n}", score: 1_000_000_000_000_037 + n })
  policy = Policy { actions, floor: Floor(1, Int.max_value()), rule: :proportional }
  var rng = random.new(3)
  receipt = odds.draw(Request { id: "r", policy, slots: 200 }, () => rng.next())
  expect "{receipt.chance.denominator}".size > 5000
  expect json.decode<Receipt>(json.encode(receipt)) == receipt
}

test "a reward is saved as JSON" {
  reward = Reward { id: "sale", receipt_id: "r1", value: 2.5 }
  expect json.encode(reward) == `{"id":"sale","receipt_id":"r1","value":2.5}`
  expect json.encode(Reward { ..reward, action: "a" })
    == `{"id":"sale","receipt_id":"r1","value":2.5,"action":"a"}`
}

test "a saved reward is read, from JSON or from bytes" {
  reward = Reward { id: "sale", receipt_id: "r1", value: 2.5 }
  expect json.decode<Reward>(`{"id":"sale","receipt_id":"r1","value":2.5}`) == reward
  saved_bytes =
    codec.from_hex("83d85d9491d2de4473616c65e20000000000000440427231") else panic("it's hex")
  expect bytes.try_decode<Reward>(saved_bytes) == reward
}

test "a reward that was saved before they could name an action names none" {
  reward = Reward { id: "old", receipt_id: "r", value: 1.0, action: none }
  expect json.decode_strict<Reward>(`{"id":"old","receipt_id":"r","value":1.0}`) == reward
  saved_bytes =
    codec.from_hex("83d85d9491d2de436f6c64e2000000000000f03f4172") else panic("it's hex")
  expect bytes.try_decode<Reward>(saved_bytes) == reward
}

test "a strict read refuses a reward's misspelled action" {
  line = `{"id":"w","receipt_id":"r","value":1.0,"acton":"a"}`
  expect json.decode_strict<Reward>(line) fails json.Error { path: "acton", .. }
}

test "a reward whose value is lost isn't read as 0" {
  value = each("", `,"value":null`, `,"value":1e999`)
  expect json.decode<Reward>(`{"id":"sale","receipt_id":"r1"` + value + "}") fails json.Error { .. }
}

// A value that changed in its last bit would make a repeat of the reward a conflict.
fn expect_to_read_back(reward: Reward) {
  for decoded in [
    json.try_decode<Reward>(json.encode(reward)),
    bytes.try_decode<Reward>(bytes.encode(reward)),
  ] {
    expect decoded is some(same) and same == reward and same.value.bits() == reward.value.bits()
  }
}

test "every reward that a ledger could hold reads back" (
  id: Text,
  receipt_id: Text,
  bits: u64,
  action: Text?,
) {
  value = F64.from_bits(bits)
  if value.is_finite() {
    expect_to_read_back(Reward { id, receipt_id, value, action })
  }
}

test "a reward reads back at the edges of a float" {
  value = each(0.0, -0.0, 0.1 + 0.2, -5.0, 5e-324, F64.max_value(), -F64.max_value())
  expect_to_read_back(Reward { id: "sale", receipt_id: "r1", value })
}

test "a damaged receipt with a very long list is refused without a long wait" {
  actions = List.filled_by(2000, n => Action { id: "{n}", score: 1_000_000_000_000_037 + n * n })
  policy = Policy { actions, floor: Floor(1, Int.max_value()), rule: :proportional }
  request = json.encode(Request { id: "r", policy, slots: actions.size })
  shown = json.encode(actions.map(action => action.id))
  line = "\{\"request\":{request},\"shown\":{shown},\"chance\":\"1/2\"}"
  expect json.decode<Receipt>(line) fails json.Error { .. }
}
