// Lemmas about which pieces are refused or grounded, and in what order.

part of grounding

proof fn sorted_piece(network: Network, found: [Int], nodes: [Int]) {
  require network.is_piece(found), every node in found { found[0] <= node }
  require is_permutation(nodes, found), nodes.sorted((a, b) => a < b)

  claim network.is_piece(nodes) and is_ascending(nodes) and nodes[0] == found[0]
  claim (every node in found { nodes.has(node) }) and every node in nodes { found.has(node) }

  no_repeats(nodes)
}

proof fn no_repeats(nodes: [Int]) {
  require every node in nodes { nodes.count_of(node) == 1 }

  claim every later, node in nodes {
    every earlier in 0..later { nodes[earlier] != node }
  }
}

// No two nodes have the same precedence, so a piece that has no fixed value has just one ground.
proof fn only_ground(network: Network, given: Conditions, nodes: [Int], ground: Int) {
  require network.is_piece(nodes), nodes.has(ground)
  require every node in nodes {
    precedence(ground, given.references) <= precedence(node, given.references)
      and not is_fixed(given.fixed_pairs, node)
  }

  claim every node in nodes {
    is_ground(network, node, given.fixed_pairs, given.references) == (node == ground)
  }
}

pub proof fn first_reference_is_ground(network: Network, fixed: [(Int, F64)], references: [Int]) {
  claim every at, node in references {
    is_ground(network, node, fixed, references)
      or (any earlier in 0..at { network.are_joined(node, references[earlier]) })
      or any pair in fixed { network.are_joined(node, pair.0) }
  }
}

// Two pieces that have a node in common are the same one.
proof fn pieces_are_apart(network: Network, pieces: [Piece]) {
  require are_in_order(pieces), every piece in pieces { network.is_piece(piece.nodes) }

  claim are_apart(pieces)
}

// With one source and one fixed node, a piece is unbalanced just if it has only the source.
pub proof fn one_source_and_sink(from: Int, to: Int) {
  spec fixed = [(to, 0.0)]
  spec injected = [(from, 1.0)]

  claim every nodes: List<Int> {
    is_unbalanced(nodes, fixed, injected) == (nodes.has(from) and not nodes.has(to))
  } by {
    only_flow(nodes, from)
  }
}

proof fn only_flow(nodes: [Int], from: Int) {
  spec flows = nodes.flat_map(node => injected_at([(from, 1.0)], node))

  claim every flow in flows { flow == 1.0 }
  claim (flows.size > 0) == nodes.has(from)

  if nodes.size > 0 { only_flow(nodes[..nodes.size - 1], from) }
}
