test "a chance is in lowest terms" {
  expect "{Chance(6, 40)}" == "3/20" and Chance(6, 40) == Chance(3, 20)
  expect "{Chance(0, 7)}" == "0/1" and "{Chance(7, 7)}" == "1/1"
  expect Chance(2, 3).times(Chance(3, 4)) == Chance(1, 2)
  expect Chance(1, 4).to_float() == 0.25
}

test "a product stays exact when it's too small for a float" {
  var product = Chance(1, 1)
  for _ in 0..40 { product = product.times(Chance(1, 10_000_000_000)) }
  expect "{product}" == "1/1{"0".repeat(400)}"
  expect product.to_float() == 0.0 and not product.is_zero()
}

// A receipt's chance is saved as text, so any other form of the same fraction wouldn't read back.
test "a product is in lowest terms" (steps: List<(u8, u8)>) {
  var product = Chance(1, 1), part = i128(1), whole = i128(1)
  for (won, lost) in steps.first_items(12) {
    total = max(Int(won) + lost, 1)
    product = product.times(Chance(won, total))
    part *= won
    whole *= total
    expect product == Chance(part, whole)
  }
}
