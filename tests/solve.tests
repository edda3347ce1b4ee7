import resistors { Options, Piece, Unbalanced, Unconverged, solve }
import ./helpers/checks { are_near }
import ./helpers/shapes { grid, network_of, path, shifted, triples_of }

test "a voltage divider" {
  network = network_of(3, [(0, 1, 1.0), (2, 1, 0.5)])
  solution = solve(network, fixed: [(0, 9.0), (2, 0.0)]).or_fail()
  expect solution.values == [9.0, 6.0, 0.0] and solution.flows == [3.0, -3.0]
  expect solution.residual == 0.0 and solution.throughput == 3.0 and solution.iterations == 0
}

test "parallel edges share a flow, and a loop or an open edge carries none" {
  network = network_of(2, [(0, 1, 1.0), (1, 0, 3.0), (0, 0, 5.0), (0, 1, 0.0)])
  solution = solve(network, fixed: [(1, 1.0)], injected: [(0, 5.0), (0, 3.0), (1, 99.0)]).or_fail()
  expect solution.values == [3.0, 1.0] and solution.flows == [2.0, -6.0, 0.0, 0.0]
}

test "a network with no nodes or no edges" {
  expect solve(network_of(0, [])).or_fail().values.is_empty()
  solution = solve(network_of(2, []), fixed: [(1, 4.0)]).or_fail()
  expect solution.values == [0.0, 4.0] and solution.grounded == [0]
}

test "a balanced piece with no fixed value is measured from its lowest node" {
  network = network_of(3, [(0, 1, 0.1), (1, 2, 0.1)])
  solution = solve(network, injected: [(0, 0.1), (1, 0.2), (2, -0.3)]).or_fail()
  expect are_near(solution.values, [0.0, -1.0, -4.0]) and solution.grounded == [0]
  expect 0.0 < solution.residual < 1e-15
}

test "an unbalanced piece is refused, though an open edge leads to a fixed node" {
  network = network_of(4, [(3, 1, 1.0), (1, 0, 0.0), (0, 2, 1.0)])
  pieces = [Piece { nodes: [1, 3], net_injection: 0.5 }]
  expect solve(network, fixed: [(0, 1.0)], injected: [(3, 0.5), (2, 1.0)]) fails Unbalanced {
    pieces,
  }
}

test "heat falls evenly across a plate, even far from 0" {
  side = 30
  base = each(0.0, 1e15)
  var fixed = List<(Int, F64)>()
  for row in 0..side {
    fixed.extend([(row * side, base), (row * side + side - 1, base + 29.0)])
  }

  network = grid(side, (_, _) => 2.0)
  solution = solve(network, fixed).or_fail()
  expect 0 < solution.iterations < 60
  expect are_near(solution.values, List.filled_by(side * side, node => base + F64(node % side)))
  expect are_near(solution.flows, network.edges.map(edge => if edge.to == edge.from + 1 {
    -2.0
  } else {
    0.0
  }))
}

test "a long ladder is solved by simplifying alone" {
  rungs = 5000
  var edges = List<(Int, Int, F64)>()
  for node in 1..=rungs { edges.extend([(node, 0, 1.0), (node, node + 1, 1.0)]) }

  solution = solve(network_of(rungs + 2, edges), injected: [(1, 1.0), (0, -1.0)]).or_fail()
  expect solution.iterations == 0
  expect solution.values[1].is_near((5.0.sqrt() - 1.0) / 2.0, 1e-12)
}

test "too few iterations are marked unconverged, and keep the fixed values" {
  options = Options { max_iterations: each(0, 3) }
  outcome = solve(grid(20, (_, _) => 1.0), fixed: [(0, 0.1), (399, -0.0)], options: options)
  expect outcome.or_fail() fails Unconverged {}

  solution = outcome.best_effort()
  expect solution.iterations == options.max_iterations and solution.residual > 1e-6
  expect solution.values[0] == 0.1 and solution.values[399].bits() == (-0.0).bits()
}

test "a tolerance that floats can't meet is marked unconverged" {
  options = Options { tolerance: 1e-20 }
  expect solve(grid(5, (_, _) => 0.3), [(0, 1.0), (24, 0.0)], options: options) is :unconverged(_)
}

test "an overflow is marked unconverged" {
  expect solve(network_of(2, [(0, 1, 1e300)]), fixed: [(0, 1e300), (1, 0.0)]) is :unconverged(_)
  expect solve(network_of(2, [(0, 1, 1e-300)]), [(0, 0.0)], [(1, 1e300)]) is :unconverged(_)
}

test "a small injection isn't lost among huge ones that cancel" {
  injected = [1e40, 1e20, 1.0, -1e40, -1e20].map(flow => (1, flow))
  solution = solve(network_of(2, [(1, 0, 0.5)]), [(0, 0.0)], injected).or_fail()
  expect solution.values == [0.0, 2.0] and solution.flows == [1.0]
}

test "the limit on iterations is for each region, over all its rounds, and they're added up" {
  plate = triples_of(grid(8, (from, to) => 10.0.powi(from * to % 13)))
  two_plates = plate + shifted(plate, 64)
  fixed = [(0, 1.0), (63, 0.0), (64, 1.0), (127, 0.0)]
  options = Options { tolerance: 1e-25, max_iterations: each(1..60) }

  one = solve(network_of(64, plate), fixed[..2], options: options).best_effort()
  both = solve(network_of(128, two_plates), fixed, options: options).best_effort()
  expect 0 < one.iterations <= options.max_iterations and both.iterations == 2 * one.iterations
  expect both.values == one.values + one.values
}

test "whole numbers that are off by one are refused, however many there are" {
  (size, amount) = each((2, 1e15), (1000, 1e10))
  network = path(size)
  injected = List.filled_by(size, node => (node, if node % 2 == 0 { amount } else { -amount }))
  pieces = [Piece { nodes: List.filled_by(size, node => node), net_injection: 1.0 }]
  expect solve(network, injected: injected + [(1, 1.0)]) fails Unbalanced { pieces }
}

test "the allowance for rounding can hide a real imbalance, which shows in the residual" {
  network = network_of(3, [(0, 1, 1.0), (1, 2, 1.0)])
  solution = solve(network, injected: [(0, 1e40), (1, 1.0), (2, -1e40)]).or_fail()
  expect solution.residual.is_near(1.0, 1e-9)
}

test "a plate of 10,000 nodes converges within 50 iterations" {
  options = Options { max_iterations: 50 }
  expect solve(grid(100, (_, _) => 1.0), [(0, 1.0), (9999, 0.0)], options: options) is :converged(_)
}
