import ./network { Edge }

// Nodes 0 and 3 are fixed, and node 1 has an injection.
fn audit(flows: [F64]) -> (F64, F64) {
  edges = [(0, 1), (2, 1), (2, 3), (0, 3)].map(((from, to)) => Edge { from, to, conductance: 1.0 })
  network = Network(4, edges)
  fixed = [(0, 1.0), (3, 0.0)]
  injected = [(1, 2.0), (0, 50.0)]
  conditions = Conditions(network, fixed, injected)
  (residual(network, conditions, flows), throughput(network, fixed, injected, flows))
}

test "balanced flows have no residual, and what bypasses the free nodes doesn't count" {
  expect audit([1.0, -3.0, 3.0, 100.0]) == (0.0, 3.0)
}

test "the residual is just over the worst imbalance" {
  expect 2.0 < audit([1.0, -2.0, 4.0, 0.0]).0 < 2.000001
}

test "an imbalance that a plain sum would round away is seen" {
  expect audit([1e20, -1e20, 1e20, 0.0]).0 >= 2.0
}

test "a flow that isn't finite has an infinite residual" {
  expect audit([1.0, each(F64.nan(), F64.infinity()), 3.0, 0.0]).0 == F64.infinity()
}

fn matches(conductance: F64, from: F64, to: F64, flow: F64) -> Bool {
  flows_match_values(Network(2, [Edge { from: 0, to: 1, conductance }]), [from, to], [flow])
}

test "a flow has to match its drop to 14 digits, whatever the conductance" {
  conductance = each(1e-290, 1.0, 1e290)
  expect matches(conductance, 1.0, -2.0, 3.0 * conductance)
  expect not matches(conductance, 1.0, -2.0, each(-3.0, 0.0, 3.0 + 1e-14, F64.nan()) * conductance)
}

test "a flow may come from a drop that's too small to show in the values, and no larger one" {
  expect matches(1e18, 1.0, 1.0, 1.0) and not matches(1e14, 1.0, 1.0, 1.0)
}

test "a flow or a drop may underflow" {
  expect matches(1e-200, 1e-200, 0.0, 0.0) and not matches(1e-200, 1e-120, 0.0, 0.0)
  expect matches(1e200, 0.0, 0.0, 1e-124) and not matches(1e200, 0.0, 0.0, 1e-120)
}
