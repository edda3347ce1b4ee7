// Treats a network's edges as conductors, to find the value at each node and the flow along each
// edge.
//
//     network = Network(3, [
//       Edge { from: 0, to: 1, conductance: 1.0 },
//       Edge { from: 1, to: 2, conductance: 0.5 },
//     ])
//     solution = resistors.solve(network, fixed: [(0, 9.0), (2, 0.0)]).or_fail()

pub module

part filling, rankings, proofs/resistors

import ./audit
import ./conditions { Conditions }
import ./grounding { Grounding }
import ./labels/guess { certain }
import ./labels/lead { Lead }
import ./labels/masses { Masses, balanced_row, score_with_masses }
import ./labels/numbering { are_consistent, can_meet, can_reach, is_cut_off, number_labels }
import ./labels/row { is_drawn_from }
import ./labels/scores { Border, Scores, are_of, as_chance, regions_between }
import ./network
import ./outcome
import ./solver/region { Region }
import ./solver/wide { Wide }

pub type Network = network.Network
pub type Edge = network.Edge
pub type Invalid = network.Invalid
pub type Piece = grounding.Piece
pub type Unbalanced = grounding.Unbalanced
pub type Guess<Label: Owned> = guess.Guess<Label>
pub type Outcome<T: Owned> = outcome.Outcome<T>
pub type Unconverged = outcome.Unconverged
pub type Options = region.Options
pub type Tolerance = region.Tolerance

pub data Solution {
  // One for each node.
  values: List<F64>,
  // One for each edge, which is positive if it goes from the edge's `from` to its `to`.
  flows: List<F64>,
  // No node that isn't fixed gains or loses more flow than this, even in an unconverged solution.
  residual: F64,
  // The flow that passes through the nodes that aren't fixed, to judge the residual by.
  throughput: F64,
  // In ascending order, the node that was given the value 0 in each piece that had no fixed value.
  // That's the piece's reference, or else its lowest node.
  grounded: List<Int>,
  // This is 0 if simplifying the series and parallel links was enough.
  iterations: Size,
}

// `fixed` and `injected` pair a node with its value, or with a flow into it from outside.
//
// A piece that has no fixed value is measured from the first of its nodes in `references`, or else
// from its lowest. In a piece that has one, a reference is an ordinary node.
pub fn solve(
  network: Network,
  fixed: [(Int, F64)] = [],
  injected: [(Int, F64)] = [],
  options: Options = Options {},
  references: [Int] = [],
) -> Outcome<Solution> fails Invalid | Unbalanced {
  // Fixed values come back unchanged.
  claim if succeeds and result is :converged(found) | :unconverged(found) {
    found.values.size == network.node_count()
      and found.flows.size == network.edges.size
      and every (node, value) in fixed { found.values[node] == value }
  }

  // At every other node, the injections and the edges' flows cancel to within the residual.
  claim if succeeds and result is :converged(found) | :unconverged(found) {
    every node in 0..network.node_count() {
      conditions.is_fixed(fixed, node)
        or audit.cancel_within(
          conditions.injected_at(injected, node) + audit.inflows(network, found.flows, node),
          found.residual,
        )
    }
  }

  // The edges that `inflows` leaves out carry nothing.
  claim if succeeds and result is :converged(found) | :unconverged(found) {
    every at, edge in network.edges {
      if edge.conductance == 0.0 or edge.from == edge.to { found.flows[at] == 0.0 }
    }
  }

  // The throughput is half of all that enters or leaves the nodes that aren't fixed.
  claim if succeeds and result is :converged(found) | :unconverged(found) {
    audit.is_half_of(audit.free_traffic(network, fixed, injected, found.flows), found.throughput)
  }

  // A converged solution has a small residual, and no NaN or overflow.
  claim if succeeds and result is :converged(found) {
    found.throughput.is_finite()
      and found.residual.is_finite()
      and found.residual <= options.tolerance * found.throughput
      and (every value in found.values { value.is_finite() })
      and (every flow in found.flows { flow.is_finite() })
  }

  // In a converged solution, each flow is its conductance times the drop in the returned values.
  claim if succeeds and result is :converged(found) {
    every at, edge in network.edges {
      if edge.conductance > 0.0 {
        audit.obeys_ohms_law(
          found.flows[at],
          edge.conductance,
          found.values[edge.from],
          found.values[edge.to],
        )
      }
    }
  }

  // In a converged solution, a piece that only its fixed values drive has no value below the lowest
  // of them, or above the highest.
  claim if succeeds and result is :converged(found) {
    every node, value in found.values {
      if conditions.is_passive(network, node, fixed, injected) {
        conditions.is_between_fixed(value, network, node, fixed)
      }
    }
  }

  // Each piece that has no fixed value has its first reference, or else its lowest node, put at 0
  // and listed as grounded.
  claim if succeeds and result is :converged(found) | :unconverged(found) {
    grounding.are_grounds(found.grounded, network, fixed, references)
      and every node in found.grounded { found.values[node] == 0.0 }
  }

  // A reference is never passed over, unless it's joined to an earlier one or to a fixed node.
  claim if succeeds and result is :converged(found) | :unconverged(found) {
    every at, node in references {
      (found.values[node] == 0.0 and found.grounded.has(node))
        or (any earlier in 0..at { network.are_joined(node, references[earlier]) })
        or any pair in fixed { network.are_joined(node, pair.0) }
    }
  }

  claim (fails Invalid(_))
    == not conditions.are_valid(network.node_count(), fixed, injected, references)

  // Each piece that's listed is a whole one, and deserves to be refused.
  claim if fails Unbalanced(refusal) {
    refusal.pieces.size > 0 and every piece in refusal.pieces {
      network.is_piece(piece.nodes)
        and grounding.is_unbalanced(piece.nodes, fixed, injected)
        and grounding.has_true_net(piece, injected)
    }
  }

  // The pieces and their nodes are in order, and no node is in two of them.
  claim if fails Unbalanced(refusal) {
    grounding.are_in_order(refusal.pieces) and grounding.are_apart(refusal.pieces)
  }

  // Any node that isn't listed is in a piece that has a steady state.
  claim fails Invalid(_) or every node in 0..network.node_count() {
    (fails Unbalanced(refusal) and any piece in refusal.pieces { piece.nodes.has(node) })
      or grounding.is_in_sound_piece(network, node, fixed, injected)
  }

  proof grounding.first_reference_is_ground(network, fixed, references)
  given = Conditions(network, fixed, injected, references)
  grounds = Grounding(network, given)
  computed = find_values(network, given, grounds, options)

  values = List.filled_by(
    network.node_count(),
    node => given.fixed[node] else computed.values[node].rounded,
  )
  flows = network.edges.map(edge => flow_along(edge, computed.values))
  residual = audit.residual(network, given, flows)
  throughput = audit.throughput(network, fixed, injected, flows)

  is_converged = computed.is_converged
    and throughput.is_finite()
    and residual.is_finite()
    and residual <= options.tolerance * throughput
    and values.all(value => value.is_finite())
    and flows.all(flow => flow.is_finite())
    and audit.flows_match_values(network, values, flows)
  solution = Solution {
    values,
    flows,
    residual,
    throughput,
    grounded: grounds.nodes,
    iterations: computed.iterations,
  }

  Outcome.of(solution, is_converged)
}

// The effective resistance between two nodes, which is the drop in value that one unit of flow from
// one to the other causes. It's infinite if no route joins them.
pub fn resistance(
  network: Network,
  from: Int,
  to: Int,
  options: Options = Options {},
) -> Outcome<F64> fails Invalid {
  claim succeeds == (0 <= from < network.node_count() and 0 <= to < network.node_count())

  // Two nodes with no route between them are always found to be infinitely far apart. Any other
  // converged resistance is finite, so an overflow is never taken for a missing route.
  claim if succeeds and not network.are_joined(from, to) {
    result is :converged(ohms) and ohms == F64.infinity()
  }

  claim if succeeds and network.are_joined(from, to) and result is :converged(ohms) {
    ohms.is_finite()
  }

  claim if succeeds and from == to {
    result is :converged(ohms) | :unconverged(ohms) and ohms == 0.0
  }

  proof grounding.one_source_and_sink(from, to)
  solved = solve(network, [(to, 0.0)], [(from, 1.0)], options) catch Unbalanced(refusal) {
    // The piece that's refused has one of the two nodes and not the other, so no route joins them.
    prove refusal.pieces[0].nodes.has(from) and not refusal.pieces[0].nodes.has(to)
    prove not network.are_joined(from, to)  // It's closed, like any piece.
    return :converged(F64.infinity())
  }

  match solved {
    :converged(solution) => :converged(solution.values[from])
    :unconverged(solution) => :unconverged(solution.values[from])
  }
}

// `values` has one for each of the network's nodes.
type NodeValues { values: List<Wide>, iterations: Size, is_converged: Bool }

// Holds the fixed and grounded nodes, and settles each region between them.
fn find_values(
  network: Network,
  given: Conditions,
  grounds: Grounding,
  options: Options,
) -> NodeValues {
  require given.fixed.size == network.node_count(), given.injected.size == network.node_count()
  proved require every node in grounds.nodes {
    conditions.is_floating(network, node, given.fixed_pairs)
  }

  proved require every taker in grounds.takers {
    conditions.is_floating(network, taker.node, given.fixed_pairs)
  }

  claim keeps_held(result.values, given, grounds.nodes)
  claim every node, value in result.values { is_confined(value.rounded, network, node, given) }

  var is_held = given.fixed.map(value => value is not none)
  for node in grounds.nodes { is_held[node] = true }
  prove every node, value in given.fixed {
    is_held[node] == (value is not none or grounds.nodes.has(node))
  }

  var net_injected = given.injected.map(flows => Wide.sum(flows))
  for taker in grounds.takers {
    invariant every other, net in net_injected { is_accounted_for(net, network, other, given) }

    net_injected[taker.node] = taker.net_injection
  }

  var values = given.fixed.map(value => Wide(value else 0.0))
  var iterations: Size = 0, is_converged = true
  regions = region.regions_of(network, is_held)
  spec all = regions
  for turn, found in take regions {
    // A region writes only its own nodes, and none of those is held.
    invariant keeps_held(values, given, grounds.nodes)
    invariant every done in all[..turn] {
      every node in done.nodes { is_confined(values[node].rounded, network, node, given) }
    }

    var free = found
    held = free.border.map(node => values[node].rounded)
    injected = free.nodes.map(node => net_injected[node])
    settled = free.settle(held, injected, options)
    proof region_is_confined(network, given, free, held, injected, settled.values)
    for at, node in free.nodes { values[node] = settled.values[at] }
    iterations += settled.iterations
    is_converged = is_converged and settled.verdict.is_converged
  }

  NodeValues { values, iterations, is_converged }
}

// Each fixed node has its value, and each grounded one has 0.
spec fn keeps_held(values: [Wide], given: Conditions, grounded: [Int]) -> Bool {
  values.size == given.fixed.size and every node, value in given.fixed {
    if value is not none or grounded.has(node) { identical(values[node].rounded, value else 0.0) }
  }
}

// If it's a number, and only fixed values drive the node's piece, it lies between them.
spec fn is_confined(value: F64, network: Network, node: Int, given: Conditions) -> Bool {
  value.is_nan()
    or not conditions.is_passive(network, node, given.fixed_pairs, given.injected_pairs)
    or conditions.is_between_fixed(value, network, node, given.fixed_pairs)
}

fn flow_along(edge: Edge, values: [Wide]) -> F64 {
  if not edge.conducts() { return 0.0 }
  values[edge.from].minus(values[edge.to]).times(edge.conductance).rounded
}
