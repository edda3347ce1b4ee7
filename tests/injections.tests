// Injections at one node add up, and a small one isn't lost among large ones that cancel.

import random
import resistors { solve }
import ./helpers/flow_problems { FlowProblem, random_flow_problem, random_number }
import ./helpers/shapes { network_of }

test "a small injection isn't lost among huge ones that cancel" {
  injected = [1e40, 1e20, 1.0, -1e40, -1e20].map(flow => (1, flow))
  solution = solve(network_of(2, [(1, 0, 0.5)]), [(0, 0.0)], injected).or_fail()
  expect solution.values == [0.0, 2.0] and solution.flows == [1.0]
}

test "a small flow that's lost among huge ones at two nodes isn't passed over" {
  injected = [
    (1, 2.0.powi(200)),
    (1, 2.0.powi(100)),
    (1, each(1.0, 5.0, -1.0)),
    (2, -(2.0.powi(200))),
    (2, -(2.0.powi(100))),
  ]
  edges = [(0, 1, 1.0), (1, 2, 2.0.powi(200))]
  _ = FlowProblem { size: 3, edges, fixed: [(0, 0.0)], injected }.try_solving()
}

test "injections that cancel at one node change nothing, however large they are" (seed: u32) {
  var problem = random_flow_problem(seed, 6.0), rng = random.new(seed)
  for _ in 0..8 {
    (node, flow) = (rng.below(2), random_number(edit rng, 200.0))
    problem.injected.extend([(node, flow), (node, -flow)])
  }

  rng.shuffle(edit problem.injected)
  expect problem.try_solving()
}

test "an injection at a fixed node is absorbed there, and isn't part of the throughput" {
  solution = solve(network_of(2, [(0, 1, 2.0)]), [(0, 5.0), (1, 1.0)], [(0, 7.0)]).or_fail()
  expect solution.values == [5.0, 1.0] and solution.flows == [8.0] and solution.grounded.is_empty()
  expect solution.residual == 0.0 and solution.throughput == 0.0 and solution.iterations == 0
}
