import ./network { Edge }

// Nodes 0 and 3 are fixed, and node 1 has an injection.
fn audit(flows: [F64]) -> (F64, F64) {
  edges = [(0, 1), (2, 1), (2, 3), (0, 3)].map(((from, to)) => Edge { from, to, conductance: 1.0 })
  network = Network(4, edges)
  conditions = Conditions(network, [(0, 1.0), (3, 0.0)], [(1, 2.0), (0, 50.0)])
  (residual(network, conditions, flows), throughput(network, conditions, flows))
}

test "balanced flows have no residual, and what bypasses the free nodes doesn't count" {
  expect audit([1.0, -3.0, 3.0, 100.0]) == (0.0, 3.0)
}

test "the residual is just over the worst imbalance" {
  expect 2.0 < audit([1.0, -2.0, 4.0, 0.0]).0 < 2.000001
}

test "an imbalance that a plain sum would round away is seen" {
  expect audit([1e20, -1e20, 1e20, 0.0]).0 >= 2.0
}

test "a flow that isn't finite has an infinite residual" {
  expect audit([1.0, each(F64.nan(), F64.infinity()), 3.0, 0.0]).0 == F64.infinity()
}
