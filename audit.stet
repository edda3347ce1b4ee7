// Measures how well the flows that a caller gets are balanced, and whether they match the values.
// It uses nothing of the solver's, so a mistake there can't make a wrong answer look right.

import math
import ./conditions { Conditions, is_fixed }
import ./network { Network, touching }

// The flow into a node along each edge that can carry any.
pub spec fn inflows(network: Network, flows: [F64], node: Int) -> [F64] {
  touching(network.edges, network.edges.size, node).map(at => inflow(network, flows, node, at))
}

spec fn inflow(network: Network, flows: [F64], node: Int, at: Int) -> F64 {
  if not (0 <= at < min(flows.size, network.edges.size)) { return F64.nan() }
  if network.edges[at].to == node { flows[at] } else { -flows[at] }
}

// An infinite bound promises nothing.
pub spec fn cancel_within(terms: [F64], bound: F64) -> Bool {
  bound == F64.infinity() or (terms.size <= 1 << 48 and math.exact_sum(terms).abs() <= bound)
}

// Returns a bound on the net flow into or out of any node that isn't fixed.
pub fn residual(network: Network, conditions: Conditions, flows: [F64]) -> F64 {
  require flows.size == network.edges.size
  require conditions.fixed.size == network.node_count(),
    conditions.injected.size == network.node_count()

  claim every node, value in conditions.fixed {
    value is not none
      or cancel_within(conditions.injected[node] + inflows(network, flows, node), result)
  }

  var largest = 0.0, terms = List<F64>()
  for node in 0..network.node_count() {
    invariant largest >= 0.0
    invariant every done in 0..node {
      conditions.fixed[done] is not none
        or cancel_within(conditions.injected[done] + inflows(network, flows, done), largest)
    }

    if conditions.fixed[node] is not none { continue }
    terms.clear()
    terms.extend(conditions.injected[node])
    for count, at in network.edges_at(node) {
      invariant identical(terms, conditions.injected[node] + inflows(network, flows, node)[..count])

      terms.push(if network.edges[at].to == node { flows[at] } else { -flows[at] })
    }

    imbalance = math.exact_sum(terms).abs()
    if imbalance.is_nan() { return F64.infinity() }
    largest = max(largest, imbalance)
  }

  // An exact sum is rounded once, and that may have been downward.
  if largest == 0.0 { 0.0 } else { largest.nextafter(F64.infinity()) }
}

// Whether `total` is half the sum of these flows' sizes, rounded once.
pub spec fn is_half_of(flows: [F64], total: F64) -> Bool {
  flows.size <= 1 << 48 and identical(total, math.exact_sum(flows.map(flow => flow.abs())) / 2.0)
}

// The flows that enter or leave the nodes that aren't fixed, taken as a whole: their injections,
// and the flow along each edge that has just one fixed end.
pub spec fn free_traffic(
  network: Network,
  fixed: [(Int, F64)],
  injected: [(Int, F64)],
  flows: [F64],
) -> [F64] {
  crossing = range_list(0, min(network.edges.size, flows.size)).filter(at => {
    is_fixed(fixed, network.edges[at].from) != is_fixed(fixed, network.edges[at].to)
  })

  injected.filter(pair => not is_fixed(fixed, pair.0)).map(pair => pair.1)
    + crossing.map(at => flows[at])
}

// Returns the flow that passes through the nodes that aren't fixed. It's half of all that enters or
// leaves them, by injection or along an edge to a fixed node.
pub fn throughput(
  network: Network,
  fixed: [(Int, F64)],
  injected: [(Int, F64)],
  flows: [F64],
) -> F64 {
  require flows.size == network.edges.size

  claim is_half_of(free_traffic(network, fixed, injected, flows), result)

  var is_free = List.filled(network.node_count(), true)
  for (node, _) in fixed { is_free[node] = false }
  prove every node, flag in is_free { flag == not is_fixed(fixed, node) }

  var sizes = injected.filter(pair => is_free[pair.0]).map(pair => pair.1.abs())
  for at, edge in network.edges {
    invariant identical(
      sizes,
      free_traffic(network, fixed, injected, flows[..at]).map(flow => flow.abs()),
    )

    if is_free[edge.from] != is_free[edge.to] { sizes.push(flows[at].abs()) }
  }

  math.exact_sum(sizes) / 2.0
}

// The drop that a flow implies is the one between two values, apart from rounding. The two values,
// their difference, the flow and its quotient have been rounded, which adds up to under 5 epsilons
// of the larger value. What underflows may also be off by a few of the smallest floats.
pub spec fn obeys_ohms_law(flow: F64, conductance: F64, from: F64, to: F64) -> Bool {
  gap = (flow / conductance - (from - to)).abs()
  excess = gap - 5.0 * F64.epsilon() * max(from.abs(), to.abs())
  excess <= 0.0 or excess <= 2e-323 + 2e-323 / conductance
}

// Whether each edge's flow is its conductance times the drop in value along it.
pub fn flows_match_values(network: Network, values: [F64], flows: [F64]) -> Bool {
  require values.size == network.node_count(), flows.size == network.edges.size

  claim result == every at, edge in network.edges {
    if edge.conductance > 0.0 {
      obeys_ohms_law(flows[at], edge.conductance, values[edge.from], values[edge.to])
    }
  }

  for at, edge in network.edges {
    if not (edge.conductance > 0.0) { continue }
    (from, to) = (values[edge.from], values[edge.to])
    rounding = 5.0 * F64.epsilon() * max(from.abs(), to.abs())
    excess = (flows[at] / edge.conductance - (from - to)).abs() - rounding

    // Arithmetic on the smallest floats is slow, so it's left for the few edges that need it.
    if excess <= 0.0 { continue }
    if not (excess <= 2e-323 + 2e-323 / edge.conductance) { return false }
  }

  true
}
