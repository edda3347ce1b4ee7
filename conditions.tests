import random
import ./network { Edge }

// Its pieces are 0-4-2, 1-5 and 3.
fn three_pieces() -> Network {
  Network(6, [(0, 4), (4, 2), (5, 1)].map(((from, to)) => Edge { from, to, conductance: 1.0 }))
}

fn grounded(fixed: [(Int, F64)], injected: [(Int, F64)]) -> List<Int> {
  network = three_pieces()
  Conditions(network, fixed, injected).grounding(network).nodes
}

test "a piece with no fixed value is grounded at its lowest node" {
  expect grounded([(5, 1.0)], [(1, 7.0), (4, 2.0), (2, -2.0)]) == [0, 3]
}

test "every unbalanced piece is refused, with exactly its nodes" {
  pieces = [
    Piece { nodes: [0, 2, 4], net_injection: 2.0 },
    Piece { nodes: [3], net_injection: -2.0 },
  ]
  expect grounded([], [(4, 2.0), (3, -2.0)]) fails Unbalanced { pieces }
  expect "{Unbalanced { pieces: pieces[..1] }}"
    == "nodes [0, 2, 4] have no fixed value, and a net injection of 2"
}

test "rounding isn't an imbalance" {
  expect is_balanced([]) and is_balanced([0.1, 0.2, -0.3])
  expect is_balanced(List.filled(10_000, 1e-4) + [-1.0])
  expect is_balanced([1e308, 1e308, -1e308, -1e308])
}

test "a small imbalance is still one, at any scale" {
  expect not is_balanced([5e-324]) and not is_balanced([1e308, 1e308])
  expect not is_balanced([1e13, -1e13, 1.0])
  expect not is_balanced(List.filled(10_000, 0.0) + [1.0, -1.0 + 1e-14])
}

test "the allowance for rounding ends where NOTES.md says, at any scale" {
  unit = each(1.0, -1.0, 2.0.powi(-900), 2.0.powi(1000))

  // Two injections whose sizes add up to about 2 may be off by 4 epsilons, and four by 16.
  for (ones, allowed) in [([-1.0], 4.0), ([-1.0, 0.0, 1.0, -1.0], 16.0)] {
    expect is_balanced((ones + [1.0 + allowed * F64.epsilon()]).map(flow => flow * unit))
    expect not is_balanced(
      (ones + [1.0 + (allowed + 1.0) * F64.epsilon()]).map(flow => flow * unit)
    )
  }
}

test "whole numbers get that allowance once a float's sum of them could be rounded" {
  half = 2.0.powi(52)
  expect not is_balanced([half, 1.0 - half]) and is_balanced([half + 1.0, -half])
}

test "taking out the float sum of what was put in balances, and missing a billionth doesn't" (
  amounts: List<i32>,
  exponent: i8,
) {
  flows = amounts.map(amount => F64(amount) * 10.0.powi(2 * Int(exponent) - 1))
  var total = 0.0, sizes = 0.0
  for flow in flows { (total, sizes) = (total + flow, sizes + flow.abs()) }

  expect is_balanced(flows + [-total])
  expect sizes == 0.0 or not is_balanced(flows + [1e-9 * sizes - total])
}

type Surplus = Int where -3 <= it <= 3

test "whole numbers that a float can count balance just when they do as Ints" (
  seed: u32,
  surplus: Surplus,
) {
  var rng = random.new(seed)
  count = 1 + rng.below(200)
  limit = (1 << (52 - rng.below(20))) / (count + 1)
  amounts = List.filled_by(count, _ => rng.below(2 * limit) - limit)
  flows = (amounts + [surplus - amounts.sum()]).map(amount => F64(amount))
  expect is_balanced(flows) == (surplus == 0)
}

test "a node may be fixed twice only to one value" {
  expect grounded([(0, 1.0), (0, 1.0)], []) == [1, 3]
  expect grounded([(0, 1.0), (0, 2.0)], []) fails Invalid.conflict(0)
}

test "an unknown node or a number that isn't finite is refused" {
  node = each(-1, 6)
  expect grounded([(node, 1.0)], []) fails Invalid.no_such_node(node)
  expect grounded([], [(node, 1.0)]) fails Invalid.no_such_node(node)

  bad = each(F64.nan(), -F64.infinity())
  expect grounded([(2, bad)], []) fails Invalid.not_finite(2)
  expect grounded([], [(2, bad)]) fails Invalid.not_finite(2)
}

test "sums are ordered by their exact sizes" {
  expect size_of_sum([5.0, -5.5]) == size_of_sum([0.5])
  expect size_of_sum([1.0, -1e-40]) < size_of_sum([-1.0])
  expect size_of_sum([1.0, 1e-40]) < size_of_sum([-1e-80, -1e-40, -1.0])
  expect size_of_sum([1e308]) < size_of_sum([-1e308, -1e308])
}
