// Rule 12: where only fixed values drive a piece, its values lie between them.

import random
import resistors { Options, solve }
import ./helpers/checks { expect_honest, expect_ohms_law }
import ./helpers/shapes { network_of }

// A grid, numbered row by row, whose nodes all leak to one more node.
fn leaky_strip(width: Size, length: Size, leak: F64) -> List<(Int, Int, F64)> {
  var edges = List<(Int, Int, F64)>()
  drain = width * length
  for node in 0..drain {
    if node % width < width - 1 { edges.push((node, node + 1, 1.0)) }
    if node + width < drain { edges.push((node, node + width, 1.0)) }
    edges.push((node, drain, leak))
  }

  edges
}

test "a concentration that decays along a strip stays from 0 to 1" {
  network = network_of(401, leaky_strip(4, 100, 0.1))
  (source, second) = each((1.0, 0.6127055062), (0.0, 0.3872944938))
  fixed = [(0, source), (400, 1.0 - source)]
  solution = solve(network, fixed).or_fail()
  expect solution.values[1].is_near(second, 1e-9)
  expect solution.values.all(value => 0.0 <= value <= 1.0)
  expect_honest(network, fixed, [], solution)
  expect_ohms_law(network, solution)
}

test "an injection can still take a value outside the fixed ones" {
  network = network_of(401, leaky_strip(4, 100, 0.1))
  solution = solve(network, [(0, 1.0), (400, 0.0)], [(399, -1.0)]).or_fail()
  expect solution.values[399].is_near(-1.1247545506, 1e-9)
}

// solve's claim leaves out injections that cancel, and doesn't say that the answer converges.
test "where injections add up to nothing, values converge between their own piece's fixed ones" (
  seed: u32,
) {
  var rng = random.new(seed)
  (width, length) = (3 + rng.below(3), 20 + rng.below(40))
  drain = width * length
  other_piece = (drain + 1, drain + 2, 1.0)
  network = network_of(drain + 3, leaky_strip(width, length, 5.0 * rng.float()) + [other_piece])
  (source, sink) = (rng.float() - 0.5, rng.float() - 0.5)
  fixed = [(0, source), (drain, sink), (drain + 1, 100.0 * sink)]
  node = rng.below(drain)
  injected = [(0, 3.0), (node, 5.0), (node, -5.0), (rng.below(drain), 0.0), (drain + 2, -1.0)]

  for tolerance in [0.5, 1e-4, 1e-10] {
    solution = solve(network, fixed, injected, Options { tolerance }).or_fail()
    expect solution.values[..drain].all(value => min(source, sink) <= value <= max(source, sink))
    expect_honest(network, fixed, injected, solution)
    expect_ohms_law(network, solution)
  }
}
