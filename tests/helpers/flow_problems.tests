// Compares solutions with those of the solver in exact arithmetic.

import math
import random
import resistors { Options, Solution, solve }
import ../exact { Exact, is_larger_sum, solve_exactly }
import ../model { Model }
import ./shapes { network_of, random_edges }

pub data FlowProblem {
  size: Size,
  edges: List<(Int, Int, F64)>,
  fixed: List<(Int, F64)>,
  injected: List<(Int, F64)>,
  references: List<Int> = [],
}

pub fn FlowProblem.injected_at(self, node: Int) -> List<F64> {
  @injected.filter(pair => pair.0 == node).map(pair => pair.1)
}

// Returns whether the problem converged, and if it did, expects its true answer.
pub fn FlowProblem.try_solving(self, options: Options = Options {}) -> Bool {
  outcome = solve(network_of(@size, @edges), @fixed, @injected, options, @references)
  :converged(solution) = outcome else return false

  model = Model(@size, @edges)
  var grounded = List<Int>(), balanced = copy self
  for node in 0..@size {
    piece = model.piece_of(node)
    if piece[0] != node or @fixed.any(pair => piece.has(pair.0)) { continue }
    grounded.push(@references.first_where(reference => piece.has(reference)) else node)

    // What's left over comes off the lowest node whose injections add up to the largest size.
    var largest = node
    for other in piece {
      if is_larger_sum(@injected_at(other), @injected_at(largest)) { largest = other }
    }

    inside = @injected.filter(pair => piece.has(pair.0))
    if math.exact_sum(inside.map(pair => pair.1)) != 0.0 {
      balanced.injected.extend(inside.map(pair => (largest, -pair.1)))
    }
  }

  expect solution.grounded == grounded.sorted()
  held = @fixed + grounded.map(node => (node, 0.0))
  exact = solve_exactly(@size, @edges, held, balanced.injected)
  balanced.expect_accurate(solution, exact, held.map(pair => pair.0), options.tolerance)
  true
}

// The tolerance applies to each region by itself. It's a fraction of the region's true range of
// values and of the true flow through it, so a large conductance excuses no error in a flow.
fn FlowProblem.expect_accurate(
  self,
  solution: Solution,
  exact: Exact,
  held: [Int],
  tolerance: F64,
) {
  for node in held { expect solution.values[node] == exact.values[node] }
  for at, (from, to, _) in @edges {
    if held.has(from) and held.has(to) {
      expect is_within(solution.flows[at], exact.flows[at], 0.0)
    }
  }

  inner = Model(@size, @edges.filter(edge => not held.has(edge.0) and not held.has(edge.1)))
  for lowest in 0..@size {
    region = inner.piece_of(lowest)
    if held.has(lowest) or region[0] != lowest { continue }

    var values = region.map(node => exact.values[node]), positions = List<Int>()
    var traffic = region.map(node => math.exact_sum(@injected_at(node)).abs())

    for at, (from, to, conductance) in @edges {
      if conductance == 0.0 or not (region.has(from) or region.has(to)) { continue }
      positions.push(at)
      values.extend([exact.values[from], exact.values[to]])
      if region.has(from) != region.has(to) { traffic.push(exact.flows[at].abs()) }
    }

    value_error = tolerance * (values.max() else 0.0) - tolerance * (values.min() else 0.0)
    flow_error = math.sum_of(traffic, flow => tolerance * flow / 2.0)
    for node in region {
      expect is_within(solution.values[node], exact.values[node], value_error)
    }

    for at in positions {
      expect is_within(solution.flows[at], exact.flows[at], flow_error)
    }
  }
}

// Both numbers have been rounded, so they may also differ in their last bit.
fn is_within(found: F64, exact: F64, error: F64) -> Bool {
  exact.is_finite() and found.is_near(exact, error + max(F64.epsilon() * exact.abs(), 5e-324))
}

// Conductances range over `decades` powers of ten. Values and injections have either sign, and
// range over `given_decades`. About half of the pieces have no fixed value, and whatever is
// injected into one of those is taken out again.
pub fn random_flow_problem(seed: Int, decades: F64, given_decades: F64 = 6.0) -> FlowProblem {
  var rng = random.new(seed)
  size = 2 + rng.below(14)
  edges = random_edges(edit rng, size, decades)
  model = Model(size, edges)

  var fixed = List<(Int, F64)>(), injected = List<(Int, F64)>()
  for lowest in 0..size {
    piece = model.piece_of(lowest)
    if piece[0] != lowest { continue }
    is_floating = rng.chance(0.5)
    anchor = piece[rng.below(piece.size)]
    for node in piece {
      if not is_floating and (node == anchor or rng.chance(0.2)) {
        fixed.push((node, random_number(edit rng, given_decades)))
      }

      if rng.chance(0.3) {
        flow = random_number(edit rng, given_decades)
        injected.push((node, flow))
        if is_floating { injected.push((piece[rng.below(piece.size)], -flow)) }
      }
    }
  }

  FlowProblem { size, edges, fixed, injected }
}

// Some pieces get several references and some none, and a node may be listed twice.
pub fn FlowProblem.with_references(self, seed: Int) -> FlowProblem {
  var rng = random.new(seed + 1)
  FlowProblem { ..self, references: List.filled_by(1 + rng.below(5), _ => rng.below(@size)) }
}

pub fn random_number(edit rng: random.Rng, decades: F64) -> F64 {
  (rng.float() - 0.5) * 10.0.pow(decades * (rng.float() - 0.5))
}
