// Measures how well the flows that a caller gets are balanced. It uses nothing of the solver's, so
// a mistake there can't make the residual look small.

import math
import ./conditions { Conditions }
import ./network { Network }

// Returns a bound on the net flow into or out of any node that isn't fixed.
pub fn residual(network: Network, conditions: Conditions, flows: [F64]) -> F64 {
  var largest = 0.0, terms = List<F64>()
  for node in 0..network.node_count() {
    if conditions.fixed[node] is not none { continue }
    terms.clear()
    terms.extend(conditions.injected[node])
    for at in network.edges_at(node) {
      terms.push(if network.edges[at].to == node { flows[at] } else { -flows[at] })
    }

    imbalance = math.exact_sum(terms).abs()
    if imbalance.is_nan() { return F64.infinity() }
    largest = max(largest, imbalance)
  }

  // An exact sum is rounded once, and that may have been downward.
  if largest == 0.0 { 0.0 } else { largest.nextafter(F64.infinity()) }
}

// Returns the flow that passes through the nodes that aren't fixed. It's half of all that enters or
// leaves them, by injection or along an edge to a fixed node.
pub fn throughput(network: Network, conditions: Conditions, flows: [F64]) -> F64 {
  var total = 0.0
  for node, injected in conditions.injected {
    if conditions.fixed[node] is none { total += math.sum_of(injected, flow => flow.abs()) }
  }

  for at, edge in network.edges {
    if (conditions.fixed[edge.from] is none) != (conditions.fixed[edge.to] is none) {
      total += flows[at].abs()
    }
  }

  total / 2.0
}
