// The values that are fixed, the flows that are injected and the nodes to measure from, once
// they've been checked and indexed by node.

import ./network { Invalid, Network }

pub type Conditions {
  // These two have an item for each node.
  pub readonly fixed: List<F64?>,
  pub readonly injected: List<List<F64>>,
  pub readonly references: List<Int>,
  // Where each reference is first listed.
  pub readonly reference_positions: Map<Int, Int>,
  // The caller's own lists, so that claims can be about those.
  pub readonly fixed_pairs: ProofOnly<List<(Int, F64)>>,
  pub readonly injected_pairs: ProofOnly<List<(Int, F64)>>,
}
  claim holds_exactly(@fixed, @fixed_pairs)
  claim every node, flows in @injected { identical(flows, injected_at(@injected_pairs, node)) }
  claim every node: Int { @reference_positions.get(node) == @references.find(node) }

pub fn Conditions.new(
  network: Network,
  fixed: [(Int, F64)],
  injected: [(Int, F64)],
  references: [Int] = [],
) -> Conditions fails Invalid {
  claim succeeds == are_valid(network.node_count(), fixed, injected, references)
  claim if succeeds {
    result.fixed.size == network.node_count()
      and result.injected.size == network.node_count()
      and identical(result.fixed_pairs, fixed)
      and identical(result.injected_pairs, injected)
      and result.references == references
  }

  Conditions {
    fixed: values_by_node(network, fixed),
    injected: flows_by_node(network, injected),
    references,
    reference_positions: first_positions(network, references),
    fixed_pairs: proof_only(fixed),
    injected_pairs: proof_only(injected),
  }
}

fn values_by_node(network: Network, fixed: [(Int, F64)]) -> List<F64?> fails Invalid {
  claim if succeeds {
    result.size == network.node_count() and holds_exactly(result, fixed)
  }

  var values = List<F64?>.filled(network.node_count(), none)
  for (node, value) in fixed {
    network.check_node(node)
    if not value.is_finite() { fail :not_finite(node) }
    if values[node] is some(earlier) and earlier != value { fail :conflict(node) }
    values[node] = value
  }

  values
}

fn flows_by_node(network: Network, injected: [(Int, F64)]) -> List<List<F64>> fails Invalid {
  claim if succeeds {
    result.size == network.node_count()
      and every node, flows in result { identical(flows, injected_at(injected, node)) }
  }

  var flows = List.filled(network.node_count(), List<F64>())
  for at, (node, flow) in injected {
    invariant every other, so_far in flows { identical(so_far, injected_at(injected[..at], other)) }

    network.check_node(node)
    if not flow.is_finite() { fail :not_finite(node) }
    flows[node].push(flow)
  }

  flows
}

fn first_positions(network: Network, nodes: [Int]) -> Map<Int, Int> fails Invalid {
  claim if succeeds {
    every node: Int { result.get(node) == nodes.find(node) }
  }

  var positions = Map<Int, Int>()
  for at, node in nodes {
    network.check_node(node)
    if not positions.has(node) { positions[node] = at }
  }

  positions
}

// The claims here, and those about solving, are written in terms of these definitions.

// Every node exists, every number is finite, and no node is fixed to two values.
pub spec fn are_valid(
  node_count: Int,
  fixed: [(Int, F64)],
  injected: [(Int, F64)],
  references: [Int],
) -> Bool {
  (every (node, value) in fixed { 0 <= node < node_count and value.is_finite() })
    and (every (node, flow) in injected { 0 <= node < node_count and flow.is_finite() })
    and (every node in references { 0 <= node < node_count })
    and every a in fixed {
      every b in fixed { a.0 != b.0 or a.1 == b.1 }
    }
}

pub spec fn is_fixed(fixed: [(Int, F64)], node: Int) -> Bool {
  any pair in fixed { pair.0 == node }
}

// The nodes that are fixed have their values, and no others have any.
spec fn holds_exactly(values: [F64?], fixed: [(Int, F64)]) -> Bool {
  (every (node, value) in fixed {
    0 <= node < values.size and values[node] is some(held) and held == value
  }) and every node, value in values { value is none or is_fixed(fixed, node) }
}

pub spec fn injected_at(injected: [(Int, F64)], node: Int) -> [F64] {
  injected.filter(pair => pair.0 == node).map(pair => pair.1)
}

// This node's piece has no fixed value.
pub spec fn is_floating(network: Network, node: Int, fixed: [(Int, F64)]) -> Bool {
  every pair in fixed { not network.are_joined(node, pair.0) }
}

// This node's piece has a fixed value, and no injection at a node that isn't fixed.
pub spec fn is_passive(
  network: Network,
  node: Int,
  fixed: [(Int, F64)],
  injected: [(Int, F64)],
) -> Bool {
  not is_floating(network, node, fixed) and every pair in injected {
    is_fixed(fixed, pair.0) or not network.are_joined(node, pair.0)
  }
}

// The value lies from the lowest that's fixed in this node's piece to the highest.
pub spec fn is_between_fixed(value: F64, network: Network, node: Int, fixed: [(Int, F64)]) -> Bool {
  (any low in fixed { network.are_joined(node, low.0) and low.1 <= value })
    and any high in fixed { network.are_joined(node, high.0) and value <= high.1 }
}
