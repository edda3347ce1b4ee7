// The values that are fixed, the flows that are injected and the nodes to measure from, and whether
// they leave a network with an answer.

part proofs/conditions

import math
import ./network { Invalid, Network }
import ./solver/wide { Wide }

pub type Conditions {
  // These two have an item for each node.
  pub readonly fixed: List<F64?>,
  pub readonly injected: List<List<F64>>,
  pub readonly references: List<Int>,
  // Where each reference is first listed.
  reference_positions: Map<Int, Int>,
  // The caller's own lists, so that claims can be about those.
  pub readonly fixed_pairs: ProofOnly<List<(Int, F64)>>,
  pub readonly injected_pairs: ProofOnly<List<(Int, F64)>>,
}
  claim holds_exactly(@fixed, @fixed_pairs)
  claim every node, flows in @injected { identical(flows, injected_at(@injected_pairs, node)) }
  claim every node: Int { @reference_positions.get(node) == @references.find(node) }

pub fn Conditions.new(
  network: Network,
  fixed: [(Int, F64)],
  injected: [(Int, F64)],
  references: [Int] = [],
) -> Conditions fails Invalid {
  claim succeeds == are_valid(network.node_count(), fixed, injected, references)
  claim if succeeds {
    result.fixed.size == network.node_count()
      and result.injected.size == network.node_count()
      and identical(result.fixed_pairs, fixed)
      and identical(result.injected_pairs, injected)
      and result.references == references
  }

  Conditions {
    fixed: values_by_node(network, fixed),
    injected: flows_by_node(network, injected),
    references,
    reference_positions: first_positions(network, references),
    fixed_pairs: proof_only(fixed),
    injected_pairs: proof_only(injected),
  }
}

fn values_by_node(network: Network, fixed: [(Int, F64)]) -> List<F64?> fails Invalid {
  claim if succeeds {
    result.size == network.node_count() and holds_exactly(result, fixed)
  }

  var values = List<F64?>.filled(network.node_count(), none)
  for (node, value) in fixed {
    network.check_node(node)
    if not value.is_finite() { fail :not_finite(node) }
    if values[node] is some(earlier) and earlier != value { fail :conflict(node) }
    values[node] = value
  }

  values
}

pub spec fn is_fixed(fixed: [(Int, F64)], node: Int) -> Bool {
  any pair in fixed { pair.0 == node }
}

// The nodes that are fixed have their values, and no others have any.
spec fn holds_exactly(values: [F64?], fixed: [(Int, F64)]) -> Bool {
  (every (node, value) in fixed {
    0 <= node < values.size and values[node] is some(held) and held == value
  }) and every node, value in values { value is none or is_fixed(fixed, node) }
}

pub spec fn injected_at(injected: [(Int, F64)], node: Int) -> [F64] {
  injected.filter(pair => pair.0 == node).map(pair => pair.1)
}

fn flows_by_node(network: Network, injected: [(Int, F64)]) -> List<List<F64>> fails Invalid {
  claim if succeeds {
    result.size == network.node_count()
      and every node, flows in result { identical(flows, injected_at(injected, node)) }
  }

  var flows = List.filled(network.node_count(), List<F64>())
  for at, (node, flow) in injected {
    invariant every other, so_far in flows { identical(so_far, injected_at(injected[..at], other)) }

    network.check_node(node)
    if not flow.is_finite() { fail :not_finite(node) }
    flows[node].push(flow)
  }

  flows
}

fn first_positions(network: Network, nodes: [Int]) -> Map<Int, Int> fails Invalid {
  claim if succeeds {
    every node: Int { result.get(node) == nodes.find(node) }
  }

  var positions = Map<Int, Int>()
  for at, node in nodes {
    network.check_node(node)
    if not positions.has(node) { positions[node] = at }
  }

  positions
}

// A connected piece of a network, with its nodes in order and the net flow that's injected into it.
pub data Piece { nodes: List<Int>, net_injection: F64 }

// The pieces that have no steady state, since flow is injected and no fixed node can absorb it.
// They're in the order of their lowest nodes.
pub data Unbalanced { pieces: List<Piece> }

Unbalanced is Shown {
  fn text(self) -> Text {
    @pieces
      .map(
        piece => "nodes {piece.nodes} have no fixed value, and a net injection of {piece.net_injection}"
      )
      .join("; ")
  }
}

// What gives the pieces that have no fixed value exactly one answer.
pub data Grounding {
  // A node of each, in order. Its values could all be shifted alike, so one has to be chosen.
  nodes: List<Int>,
  // For each that balances only to within rounding, a node and the net injection to give it
  // instead.
  corrections: List<(Int, Wide)>,
}

pub fn Conditions.grounding(self, network: Network) -> Grounding fails Unbalanced {
  require @fixed.size == network.node_count(), @injected.size == network.node_count()

  claim if fails Unbalanced(refusal) {
    refusal.pieces.size > 0 and every piece in refusal.pieces {
      network.is_piece(piece.nodes) and is_unbalanced(piece.nodes, @fixed_pairs, @injected_pairs)
    }
  }

  claim every node in 0..network.node_count() {
    is_in_sound_piece(network, node, @fixed_pairs, @injected_pairs)
      or (fails Unbalanced(refusal) and any piece in refusal.pieces { piece.nodes.has(node) })
  }

  claim if fails Unbalanced(refusal) {
    are_in_order(refusal.pieces)
      and are_apart(refusal.pieces)
      and every piece in refusal.pieces { has_true_net(piece, @injected_pairs) }
  }

  claim if succeeds {
    are_grounds(result.nodes, network, @fixed_pairs, @references)
  }

  claim if succeeds {
    every (node, _) in result.corrections { is_floating(network, node, @fixed_pairs) }
  }

  var grounded = List<Int>(), corrections = List<(Int, Wide)>(), refused = List<Piece>()
  pieces = network.pieces(List.filled(network.node_count(), false))
  for at, found in pieces {
    invariant every done in pieces[..at] {
      every node in done {
        is_in_sound_piece(network, node, @fixed_pairs, @injected_pairs)
          or any piece in refused { piece.nodes.has(node) }
      }
    }

    invariant are_in_order(refused) and every node in grounded { grounded.count_of(node) == 1 }
    invariant every later in at..pieces.size {
      (every node in grounded { not pieces[later].has(node) })
        and every piece in refused { piece.nodes[0] < pieces[later][0] }
    }

    invariant every node in grounded {
      0 <= node < network.node_count() and is_ground(network, node, @fixed_pairs, @references)
    }

    invariant refused.size > 0 or every done in pieces[..at] {
      every node in done {
        grounded.has(node) or not is_ground(network, node, @fixed_pairs, @references)
      }
    }

    if found.any(node => @fixed[node] is not none) { continue }
    nodes = found.sorted()
    proof sorted_piece(network, found, nodes)
    flows = nodes.flat_map(node => @injected[node])
    prove identical(flows, nodes.flat_map(node => injected_at(@injected_pairs, node)))
    if is_balanced(flows) {
      ground = @ground_of(nodes)
      proof only_ground(network, self, nodes, ground)
      grounded.push(ground)
      if math.exact_sum(flows) != 0.0 { corrections.push(@correction(nodes)) }
    } else {
      refused.push(Piece { nodes, net_injection: math.exact_sum(flows) })
    }
  }

  proof pieces_are_apart(network, refused)
  if not refused.is_empty() { fail Unbalanced { pieces: refused } }
  grounded.sort()
  proof no_repeats(grounded)
  Grounding { nodes: grounded, corrections }
}

// The first listed of a piece's references, or else its lowest node.
fn Conditions.ground_of(self, nodes: [Int]) -> Int {
  proved require nodes.size > 0, nodes[0] >= 0, is_ascending(nodes)

  claim nodes.has(result)
  claim every node in nodes {
    precedence(result, @references) <= precedence(node, @references)
  }

  first = nodes.filter_map(node => @reference_positions.get(node)).min() else return nodes[0]
  @references[first]
}

// Has the first node with a piece's largest net injection take out exactly what its other nodes put
// in. What rounding left over would otherwise drain into the grounded node, and on its way there it
// could cause a large drop along a weak edge.
fn Conditions.correction(self, nodes: [Int]) -> (Int, Wide) {
  claim nodes.has(result.0)

  largest = nodes.max_by(node => size_of_sum(@injected[node])) else panic("a piece has a node")
  others = nodes.filter(node => node != largest).flat_map(node => @injected[node])
  (largest, Wide.sum(others.map(flow => -flow)))
}

// The exact size of a sum, as floats that each hold what rounding left out of those before. These
// lists are in the order of the sizes, even of two that round to the same float.
fn size_of_sum(flows: [F64]) -> List<F64> {
  if flows.size <= 1 { return [(flows.first() else 0.0).abs(), 0.0] }

  sign = if math.exact_sum(flows) < 0.0 { -1.0 } else { 1.0 }
  var left = flows.map(flow => sign * flow), terms = List<F64>()
  loop {
    term = math.exact_sum(left)
    terms.push(term)
    if term == 0.0 or not term.is_finite() { return terms }
    left.push(-term)
  }
}

// Whether flows add up to 0, apart from the rounding that a caller's own sum of them could have.
// To ask for more would refuse 0.1, 0.2 and -0.3.
fn is_balanced(flows: [F64]) -> Bool {
  claim result == cancel_out(flows)

  // Whatever is allowed for rounding, flow never vanishes into a piece or comes from nowhere, and
  // injections that cancel exactly are never refused.
  claim if result {
    flows.any(flow => flow > 0.0) == flows.any(flow => flow < 0.0)
  }

  claim if flows.all(flow => flow == 0.0) { result }
  claim if flows.any(flow => flow > 0.0) and flows.any(flow => flow < 0.0) {
    result or math.exact_sum(flows) != 0.0
  }

  // Not one unit goes missing from whole numbers, so long as a float can count them all.
  claim if result and flows.any(flow => flow > 0.0) and are_countable(flows) {
    math.exact_sum(flows) == 0.0
  }

  (has_source, has_sink) = (flows.any(flow => flow > 0.0), flows.any(flow => flow < 0.0))
  if not (has_source and has_sink) { return has_source == has_sink }

  net = math.exact_sum(flows).abs()
  if net == 0.0 { return true }

  // Floats hold and add whole numbers of this size exactly, so rounding explains nothing.
  is_whole = flows.all(flow => flow == flow.floor())
  if is_whole and math.exact_sum(flows.map(flow => flow.abs())) < F64(1 << 53) { return false }

  rounding = math.exact_sum(flows.map(flow => flow.abs() * F64.epsilon()))
  net <= rounding * F64(flows.count(flow => flow != 0.0))
}

// Every node exists, every number is finite, and no node is fixed to two values.
pub spec fn are_valid(
  node_count: Int,
  fixed: [(Int, F64)],
  injected: [(Int, F64)],
  references: [Int],
) -> Bool {
  (every (node, value) in fixed { 0 <= node < node_count and value.is_finite() })
    and (every (node, flow) in injected { 0 <= node < node_count and flow.is_finite() })
    and (every node in references { 0 <= node < node_count })
    and every a in fixed {
      every b in fixed { a.0 != b.0 or a.1 == b.1 }
    }
}

// Whether a piece has no steady state: none of its nodes is fixed, and its injections don't
// balance.
pub spec fn is_unbalanced(nodes: [Int], fixed: [(Int, F64)], injected: [(Int, F64)]) -> Bool {
  (every node in nodes { not is_fixed(fixed, node) })
    and not cancel_out(nodes.flat_map(node => injected_at(injected, node)))
}

pub spec fn is_in_sound_piece(
  network: Network,
  node: Int,
  fixed: [(Int, F64)],
  injected: [(Int, F64)],
) -> Bool {
  any nodes: List<Int> {
    nodes.has(node) and network.is_piece(nodes) and not is_unbalanced(nodes, fixed, injected)
  }
}

// This node's piece has no fixed value.
pub spec fn is_floating(network: Network, node: Int, fixed: [(Int, F64)]) -> Bool {
  every pair in fixed { not network.are_joined(node, pair.0) }
}

// This node's piece has a fixed value, and no injection at a node that isn't fixed.
pub spec fn is_passive(
  network: Network,
  node: Int,
  fixed: [(Int, F64)],
  injected: [(Int, F64)],
) -> Bool {
  not is_floating(network, node, fixed) and every pair in injected {
    is_fixed(fixed, pair.0) or not network.are_joined(node, pair.0)
  }
}

// The value lies from the lowest that's fixed in this node's piece to the highest.
pub spec fn is_between_fixed(value: F64, network: Network, node: Int, fixed: [(Int, F64)]) -> Bool {
  (any low in fixed { network.are_joined(node, low.0) and low.1 <= value })
    and any high in fixed { network.are_joined(node, high.0) and value <= high.1 }
}

// Each piece's nodes are in order, and the pieces are in the order of their lowest nodes.
pub spec fn are_in_order(pieces: [Piece]) -> Bool {
  (every piece in pieces { piece.nodes.size > 0 and is_ascending(piece.nodes) })
    and every later, piece in pieces {
      every earlier in 0..later { pieces[earlier].nodes[0] < piece.nodes[0] }
    }
}

// No node is in two pieces.
pub spec fn are_apart(pieces: [Piece]) -> Bool {
  every later, piece in pieces {
    every earlier in 0..later {
      every node in piece.nodes { not pieces[earlier].nodes.has(node) }
    }
  }
}

spec fn is_ascending(nodes: [Int]) -> Bool {
  every later, node in nodes {
    every earlier in 0..later { nodes[earlier] < node }
  }
}

// A piece's net injection is the sum of all that's injected at its nodes, rounded once.
pub spec fn has_true_net(piece: Piece, injected: [(Int, F64)]) -> Bool {
  flows = piece.nodes.flat_map(node => injected_at(injected, node))
  flows.size <= 1 << 48 and identical(piece.net_injection, math.exact_sum(flows))
}

// These are, in order, the nodes to measure from in exactly the pieces that have no fixed value.
pub spec fn are_grounds(
  nodes: [Int],
  network: Network,
  fixed: [(Int, F64)],
  references: [Int],
) -> Bool {
  is_ascending(nodes)
    and (every node in nodes { 0 <= node < network.node_count() })
    and every node in 0..network.node_count() {
      nodes.has(node) == is_ground(network, node, fixed, references)
    }
}

// No route leads from this node to one that should be chosen over it, or to one that's fixed.
spec fn is_ground(network: Network, node: Int, fixed: [(Int, F64)], references: [Int]) -> Bool {
  every other in 0..network.node_count() {
    if network.are_joined(node, other) {
      precedence(node, references) <= precedence(other, references) and not is_fixed(fixed, other)
    }
  }
}

// References come first, in the order that they're listed, and then the other nodes by number.
spec fn precedence(node: Int, references: [Int]) -> Int {
  references.find(node) else (references.size + node)
}

// Injections balance if they're all 0, or if they go both ways and their sum is no more than the
// number that aren't 0, times 2^-52, times the sum of their sizes. Whole numbers that a float can
// count have to add up to exactly 0.
spec fn cancel_out(flows: [F64]) -> Bool {
  goes_in = any flow in flows { flow > 0.0 }
  goes_out = any flow in flows { flow < 0.0 }
  if not goes_in and not goes_out { return true }
  if not goes_in or not goes_out or flows.size > 1 << 48 { return false }

  net = math.exact_sum(flows)
  if are_countable(flows) { return net == 0.0 }
  roundings = flows.map(flow => flow.abs() * 2.220446049250313e-16)
  net == 0.0 or net.abs() <= math.exact_sum(roundings) * F64(flows.count(flow => flow != 0.0))
}

// These are whole numbers whose sizes add up to less than 2^53.
spec fn are_countable(flows: [F64]) -> Bool {
  (every flow in flows { flow == flow.floor() })
    and flows.size <= 1 << 48
    and math.exact_sum(flows.map(flow => flow.abs())) < 9007199254740992.0
}
