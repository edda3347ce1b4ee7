test "a small term survives beside a large one" {
  expect Wide(1.0).plus(Wide(1e-25)).minus(Wide(1.0)) == Wide(1e-25)
}

test "it agrees with exact integers that are too long for a float" (a: i32, b: i32, c: i32) {
  exact = i128(a) * 1_000_003 * i128(b) + i128(c)
  wide = Wide(F64(a)).times(1_000_003.0).times(F64(b)).plus(Wide(F64(c)))
  high = Wide(F64(Int(exact >> 40))).times(F64(1 << 40))
  expect wide.minus(high) == Wide(F64(Int(exact - ((exact >> 40) << 40))))
}

test "a sum keeps its first 32 digits, whatever cancels on the way" {
  expect Wide.sum([1e80, 1e40, 1.0, 1e-25, -1e80, -1e40]) == Wide { rounded: 1.0, rest: 1e-25 }
}

test "a product keeps the digits that a float would drop" {
  expect Wide { rounded: 1.0, rest: 1e-25 }.times(-4.0) == Wide { rounded: -4.0, rest: -4e-25 }
}

test "a quotient has about 31 digits" (top: u32, bottom: u32) {
  // Each is scaled by the same Wide, which no float could hold.
  scale = Wide(1.0).plus(Wide(2.0.powi(-60)))
  (a, b) = (F64(top), F64(bottom) + 1.0)
  quotient = scale.times(a).over(scale.times(b))
  expect quotient.times(b).minus(Wide(a)).rounded.abs() <= 1e-31 * a
}

test "clamping goes by all of a number's digits" {
  (above, below) = (Wide { rounded: 1.0, rest: 1e-25 }, Wide { rounded: 1.0, rest: -1e-25 })
  expect above.clamp(0.0, 1.0) == Wide(1.0) and below.clamp(0.0, 1.0) == below
  expect below.clamp(1.0, 2.0) == Wide(1.0) and above.clamp(1.0, 2.0) == above
}
