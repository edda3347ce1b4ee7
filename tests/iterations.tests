// How many iterations a call takes, and how it keeps to the limit on them.

import resistors { Options, Unconverged, resistance, solve }
import ./helpers/checks { are_near, converged_rankings, is_ranking }
import ./helpers/shapes { grid, network_of, shifted, triples_of }

test "a long ladder is solved by simplifying alone" {
  rungs = 5000
  var edges = List<(Int, Int, F64)>()
  for node in 1..=rungs { edges.extend([(node, 0, 1.0), (node, node + 1, 1.0)]) }

  solution = solve(network_of(rungs + 2, edges), injected: [(1, 1.0), (0, -1.0)]).or_fail()
  expect solution.iterations == 0
  expect solution.values[1].is_near((5.0.sqrt() - 1.0) / 2.0, 1e-12)
}

test "a plate of 10,000 nodes converges within 50 iterations" {
  options = Options { max_iterations: 50 }
  expect solve(grid(100, (_, _) => 1.0), [(0, 1.0), (9999, 0.0)], options: options) is :converged(_)
}

test "too few iterations are marked unconverged, and keep the fixed values" {
  options = Options { max_iterations: each(0, 3) }
  outcome = solve(grid(20, (_, _) => 1.0), fixed: [(0, 0.1), (399, -0.0)], options: options)
  expect outcome.or_fail() fails Unconverged {}

  solution = outcome.best_effort()
  expect solution.iterations == options.max_iterations and solution.residual > 1e-6
  expect solution.values[0] == 0.1 and solution.values[399].bits() == (-0.0).bits()
}

test "the limit on iterations is for each region, over all its rounds, and they're added up" {
  plate = triples_of(grid(8, (from, to) => 10.0.powi(from * to % 13)))
  two_plates = plate + shifted(plate, 64)
  fixed = [(0, 1.0), (63, 0.0), (64, 1.0), (127, 0.0)]
  options = Options { tolerance: 1e-25, max_iterations: each(1..60) }

  one = solve(network_of(64, plate), fixed[..2], options: options).best_effort()
  both = solve(network_of(128, two_plates), fixed, options: options).best_effort()
  expect 0 < one.iterations <= options.max_iterations and both.iterations == 2 * one.iterations
  expect both.values == one.values + one.values
}

test "with a limit of 0, every call converges if simplifying is enough" {
  network = network_of(4, [(0, 1, 1.0), (1, 2, 2.0), (2, 3, 2.0)])
  options = Options { max_iterations: 0 }
  solution = solve(network, [(0, 8.0), (3, 0.0)], options: options).or_fail()
  expect are_near(solution.values, [8.0, 4.0, 2.0, 0.0]) and are_near(solution.flows, [4.0; 3])
  expect solution.iterations == 0
  expect resistance(network, 0, 3, options).or_fail().is_near(2.0, 1e-9)

  known: [(Int, Char); 2] = [(0, 'A'), (3, 'B')]
  plain = converged_rankings(network, known, options)
  expect is_ranking(plain[1], [('A', 0.5), ('B', 0.5)])
  expect is_ranking(plain[2], [('B', 0.75), ('A', 0.25)])

  balanced = converged_rankings(network, known, options, :balanced)
  expect is_ranking(balanced[1], [('A', 0.5625), ('B', 0.4375)])
  expect is_ranking(balanced[2], [('B', 0.7), ('A', 0.3)])
}
