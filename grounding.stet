// A piece that has no fixed value has either many answers or none. This grounds a node in each one
// whose injections add up to 0, to pick one answer, and refuses the others.

part proofs/grounding

import math
import ./allowance { adds_up_to_zero, cancel_out }
import ./conditions { Conditions, injected_at, is_fixed, is_floating }
import ./leftovers { Taker }
import ./network { Network }

// A connected piece of a network, with its nodes in order and the net flow that's injected into it.
pub data Piece { nodes: List<Int>, net_injection: F64 }

// The pieces that have no steady state, since flow is injected and no fixed node can absorb it.
// They're in the order of their lowest nodes.
pub data Unbalanced { pieces: List<Piece> }

Unbalanced is Shown {
  fn text(self) -> Text {
    @pieces
      .map(
        piece => "nodes {piece.nodes} have no fixed value, and a net injection of {piece.net_injection}"
      )
      .join("; ")
  }
}

// What gives the pieces that have no fixed value exactly one answer.
pub data Grounding {
  // A node of each, in order. Its values could all be shifted alike, so one has to be chosen.
  nodes: List<Int>,
  // One for each whose injections add up to 0 only to within rounding.
  takers: List<Taker>,
}

pub fn Grounding.new(network: Network, given: Conditions) -> Grounding fails Unbalanced {
  require given.fixed.size == network.node_count(), given.injected.size == network.node_count()

  claim if fails Unbalanced(refusal) {
    refusal.pieces.size > 0 and every piece in refusal.pieces {
      network.is_piece(piece.nodes)
        and is_unbalanced(piece.nodes, given.fixed_pairs, given.injected_pairs)
    }
  }

  claim every node in 0..network.node_count() {
    is_in_sound_piece(network, node, given.fixed_pairs, given.injected_pairs)
      or (fails Unbalanced(refusal) and any piece in refusal.pieces { piece.nodes.has(node) })
  }

  claim if fails Unbalanced(refusal) {
    are_in_order(refusal.pieces)
      and are_apart(refusal.pieces)
      and every piece in refusal.pieces { has_true_net(piece, given.injected_pairs) }
  }

  claim if succeeds {
    are_grounds(result.nodes, network, given.fixed_pairs, given.references)
  }

  claim if succeeds {
    every taker in result.takers { is_floating(network, taker.node, given.fixed_pairs) }
  }

  var grounded = List<Int>(), takers = List<Taker>(), refused = List<Piece>()
  pieces = network.pieces(List.filled(network.node_count(), false))
  for at, found in pieces {
    invariant every done in pieces[..at] {
      every node in done {
        is_in_sound_piece(network, node, given.fixed_pairs, given.injected_pairs)
          or any piece in refused { piece.nodes.has(node) }
      }
    }

    invariant are_in_order(refused) and every node in grounded { grounded.count_of(node) == 1 }
    invariant every later in at..pieces.size {
      (every node in grounded { not pieces[later].has(node) })
        and every piece in refused { piece.nodes[0] < pieces[later][0] }
    }

    invariant every node in grounded {
      0 <= node < network.node_count()
        and is_ground(network, node, given.fixed_pairs, given.references)
    }

    invariant refused.size > 0 or every done in pieces[..at] {
      every node in done {
        grounded.has(node) or not is_ground(network, node, given.fixed_pairs, given.references)
      }
    }

    if found.any(node => given.fixed[node] is not none) { continue }
    nodes = found.sorted()
    proof sorted_piece(network, found, nodes)
    flows = nodes.flat_map(node => given.injected[node])
    prove identical(flows, nodes.flat_map(node => injected_at(given.injected_pairs, node)))
    if adds_up_to_zero(flows) {
      ground = ground_of(nodes, given)
      proof only_ground(network, given, nodes, ground)
      grounded.push(ground)
      if math.exact_sum(flows) != 0.0 { takers.push(Taker(nodes, given)) }
    } else {
      refused.push(Piece { nodes, net_injection: math.exact_sum(flows) })
    }
  }

  proof pieces_are_apart(network, refused)
  if not refused.is_empty() { fail Unbalanced { pieces: refused } }
  grounded.sort()
  proof no_repeats(grounded)
  Grounding { nodes: grounded, takers }
}

// The first listed of a piece's references, or else its lowest node.
fn ground_of(nodes: [Int], given: Conditions) -> Int {
  proved require nodes.size > 0, nodes[0] >= 0, is_ascending(nodes)

  claim nodes.has(result)
  claim every node in nodes {
    precedence(result, given.references) <= precedence(node, given.references)
  }

  first = nodes.filter_map(node => given.reference_positions.get(node)).min() else return nodes[0]
  given.references[first]
}

// The claims above are written in terms of these definitions.

// Whether a piece has no steady state: none of its nodes is fixed, and its injections don't
// balance.
pub spec fn is_unbalanced(nodes: [Int], fixed: [(Int, F64)], injected: [(Int, F64)]) -> Bool {
  (every node in nodes { not is_fixed(fixed, node) })
    and not cancel_out(nodes.flat_map(node => injected_at(injected, node)))
}

pub spec fn is_in_sound_piece(
  network: Network,
  node: Int,
  fixed: [(Int, F64)],
  injected: [(Int, F64)],
) -> Bool {
  any nodes: List<Int> {
    nodes.has(node) and network.is_piece(nodes) and not is_unbalanced(nodes, fixed, injected)
  }
}

// Each piece's nodes are in order, and the pieces are in the order of their lowest nodes.
pub spec fn are_in_order(pieces: [Piece]) -> Bool {
  (every piece in pieces { piece.nodes.size > 0 and is_ascending(piece.nodes) })
    and every later, piece in pieces {
      every earlier in 0..later { pieces[earlier].nodes[0] < piece.nodes[0] }
    }
}

// No node is in two pieces.
pub spec fn are_apart(pieces: [Piece]) -> Bool {
  every later, piece in pieces {
    every earlier in 0..later {
      every node in piece.nodes { not pieces[earlier].nodes.has(node) }
    }
  }
}

spec fn is_ascending(nodes: [Int]) -> Bool {
  every later, node in nodes {
    every earlier in 0..later { nodes[earlier] < node }
  }
}

// A piece's net injection is the sum of all that's injected at its nodes, rounded once.
pub spec fn has_true_net(piece: Piece, injected: [(Int, F64)]) -> Bool {
  flows = piece.nodes.flat_map(node => injected_at(injected, node))
  flows.size <= 1 << 48 and identical(piece.net_injection, math.exact_sum(flows))
}

// These are, in order, the nodes to measure from in exactly the pieces that have no fixed value.
pub spec fn are_grounds(
  nodes: [Int],
  network: Network,
  fixed: [(Int, F64)],
  references: [Int],
) -> Bool {
  is_ascending(nodes)
    and (every node in nodes { 0 <= node < network.node_count() })
    and every node in 0..network.node_count() {
      nodes.has(node) == is_ground(network, node, fixed, references)
    }
}

// No route leads from this node to one that should be chosen over it, or to one that's fixed.
spec fn is_ground(network: Network, node: Int, fixed: [(Int, F64)], references: [Int]) -> Bool {
  every other in 0..network.node_count() {
    if network.are_joined(node, other) {
      precedence(node, references) <= precedence(other, references) and not is_fixed(fixed, other)
    }
  }
}

// References come first, in the order that they're listed, and then the other nodes by number.
spec fn precedence(node: Int, references: [Int]) -> Int {
  references.find(node) else (references.size + node)
}
