// Why the values in a piece that only its fixed values drive lie between them.

part of resistors

// Nothing is injected into a region of such a piece, and all that's held at its border is one of
// the piece's fixed values.
proof fn region_is_confined(
  network: Network,
  given: Conditions,
  free: Region,
  held: [F64],
  injected: [Wide],
  values: [Wide],
) {
  require given.fixed.size == network.node_count(), given.injected.size == network.node_count()
  require free.nodes.size > 0, values.size == free.nodes.size, injected.size == free.nodes.size
  require held.size == free.border.size
  require every at, node in free.nodes {
    0 <= node < network.node_count()
      and network.are_joined(free.nodes[0], node)
      and given.fixed[node] is none
      and is_accounted_for(injected[at], network, node, given)
  }

  require every at, node in free.border {
    0 <= node < network.node_count()
      and network.are_joined(free.nodes[0], node)
      and match given.fixed[node] {
        some(value) => identical(held[at], value)
        none => conditions.is_floating(network, node, given.fixed_pairs)
      }
  }

  require if every flow in injected { flow.rounded == 0.0 } {
    every value in values { region.is_among(value.rounded, held) }
  }

  claim every at, node in free.nodes { is_confined(values[at].rounded, network, node, given) }

  if conditions.is_passive(network, free.nodes[0], given.fixed_pairs, given.injected_pairs) {
    prove every flow in injected { flow.rounded == 0.0 }
    prove every node in free.border { given.fixed[node] is not none }
  }
}

// A net injection that isn't 0 comes from the caller's own, or from a floating piece's leftover.
spec fn is_accounted_for(net: Wide, network: Network, node: Int, given: Conditions) -> Bool {
  net.rounded == 0.0
    or (0 <= node < given.injected.size and given.injected[node].size > 0)
    or conditions.is_floating(network, node, given.fixed_pairs)
}
