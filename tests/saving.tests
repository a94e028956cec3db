import bytes
import json
import odds { Action, Chance, Floor, Policy, Receipt, Request }
import random
import ./model { Sketch }

// Logs outlive the code that wrote them, so this has to stay readable.
const saved = `{"request":{"id":"r1","policy":{"actions":[`
  + `{"id":"a","score":5,"is_excluded":false},`
  + `{"id":"b","score":9,"is_excluded":false},`
  + `{"id":"c","score":7,"is_excluded":true}],`
  + `"floor":{"numerator":1,"denominator":10},"rule":"best"},`
  + `"slots":2,"context":"home"},"shown":["b","a"],"chance":"9/10"}`

test "a saved receipt is read, and written back the same" {
  receipt = json.decode<Receipt>(saved)
  expect receipt.shown == ["b", "a"] and receipt.chance == Chance(9, 10)
  expect json.encode(receipt) == saved
}

test "every receipt reads back as it was" (sketch: Sketch, seed: Int) {
  var rng = random.new(seed)
  for slots in 1..=sketch.eligible() {
    receipt = odds.draw(Request { id: "r", policy: sketch.policy(), slots }, () => rng.next())
    expect json.decode<Receipt>(json.encode(receipt)) == receipt
    expect bytes.try_decode<Receipt>(bytes.encode(receipt)) == receipt
  }
}

test "a receipt that couldn't have been issued isn't read" {
  (sound, damaged) = each(
    (`"9/10"`, `"1/10"`),
    (`"9/10"`, `"0.9"`),
    (`["b","a"]`, `["a","b"]`),
    (`["b","a"]`, `["b"]`),
    (`["b","a"],"chance":"9/10"`, `["b","b"],"chance":"0/1"`),
    (`["b","a"],"chance":"9/10"`, `["b","c"],"chance":"0/1"`),
    (`"is_excluded":true`, `"is_excluded":false`),
    (`"id":"c"`, `"id":"a"`),
    (`"numerator":1`, `"numerator":6`),
    (`"denominator":10`, `"denominator":0`),
    (`"slots":2`, `"slots":0`),
  )

  expect json.decode<Receipt>(saved.replace(sound, damaged)) fails json.Error { .. }
}

test "a chance with thousands of digits reads back" {
  actions = List.filled_by(200, n => Action { id: "{n}", score: 1_000_000_000_000_037 + n })
  policy = Policy { actions, floor: Floor(1, Int.max_value()), rule: :proportional }
  var rng = random.new(3)
  receipt = odds.draw(Request { id: "r", policy, slots: 200 }, () => rng.next())
  expect "{receipt.chance.denominator}".size > 5000
  expect json.decode<Receipt>(json.encode(receipt)) == receipt
}
