import random

test "rounding isn't an imbalance" {
  expect adds_up_to_zero([]) and adds_up_to_zero([0.1, 0.2, -0.3])
  expect adds_up_to_zero(List.filled(10_000, 1e-4) + [-1.0])
  expect adds_up_to_zero([1e308, 1e308, -1e308, -1e308])
}

test "a small imbalance is still one, at any scale" {
  expect not adds_up_to_zero([5e-324]) and not adds_up_to_zero([1e308, 1e308])
  expect not adds_up_to_zero([1e13, -1e13, 1.0])
  expect not adds_up_to_zero(List.filled(10_000, 0.0) + [1.0, -1.0 + 1e-14])
}

test "the allowance for rounding ends where NOTES.md says, at any scale" {
  unit = each(1.0, -1.0, 2.0.powi(-900), 2.0.powi(1000))

  // Two injections whose sizes add up to about 2 may be off by 4 epsilons, and four by 16.
  for (ones, allowed) in [([-1.0], 4.0), ([-1.0, 0.0, 1.0, -1.0], 16.0)] {
    expect adds_up_to_zero((ones + [1.0 + allowed * F64.epsilon()]).map(flow => flow * unit))
    expect not adds_up_to_zero(
      (ones + [1.0 + (allowed + 1.0) * F64.epsilon()]).map(flow => flow * unit)
    )
  }
}

test "whole numbers get that allowance once a float's sum of them could be rounded" {
  half = 2.0.powi(52)
  expect not adds_up_to_zero([half, 1.0 - half]) and adds_up_to_zero([half + 1.0, -half])
}

test "taking out the float sum of what was put in balances, and missing a billionth doesn't" (
  amounts: List<i32>,
  exponent: i8,
) {
  flows = amounts.map(amount => F64(amount) * 10.0.powi(2 * Int(exponent) - 1))
  var total = 0.0, sizes = 0.0
  for flow in flows { (total, sizes) = (total + flow, sizes + flow.abs()) }

  expect adds_up_to_zero(flows + [-total])
  expect sizes == 0.0 or not adds_up_to_zero(flows + [1e-9 * sizes - total])
}

type Surplus = Int where -3 <= it <= 3

test "whole numbers that a float can count balance just when they do as Ints" (
  seed: u32,
  surplus: Surplus,
) {
  var rng = random.new(seed)
  count = 1 + rng.below(200)
  limit = (1 << (52 - rng.below(20))) / (count + 1)
  amounts = List.filled_by(count, _ => rng.below(2 * limit) - limit)
  flows = (amounts + [surplus - amounts.sum()]).map(amount => F64(amount))
  expect adds_up_to_zero(flows) == (surplus == 0)
}
