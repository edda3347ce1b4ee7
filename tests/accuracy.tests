// Rule 3: a converged solution is accurate, and any other is marked. Rules 1, 2 and 5 are checked
// on the way. strips.tests has the networks where the solver's estimate of its error is at its
// worst.

import random
import resistors { Options, Unbalanced, solve }
import ./helpers/checks { are_near, expect_honest, expect_ohms_law }
import ./helpers/flow_problems { FlowProblem, random_flow_problem }
import ./helpers/shapes { grid, network_of, random_edges }
import ./model { Model }

test "conductances that range over 15 powers of ten converge to the true values and flows" (
  seed: u32,
) {
  for decades in [1.0, 9.0, 15.0] { expect random_flow_problem(seed, decades).try_solving() }
}

test "with wilder conductances, whatever is called converged has the true values and flows" (
  seed: u32,
) {
  for decades in [25.0, 40.0, 100.0, 300.0] { _ = random_flow_problem(seed, decades).try_solving() }
}

test "with wild values and injections, whatever is called converged has the true values and flows" (
  seed: u32,
) {
  for (decades, given_decades) in [(1.0, 60.0), (30.0, 60.0), (3.0, 610.0), (610.0, 610.0)] {
    _ = random_flow_problem(seed, decades, given_decades).try_solving()
  }
}

test "with few iterations or another tolerance, whatever is called converged is within it" (
  seed: u32,
) {
  problem = random_flow_problem(seed, 6.0)
  for max_iterations in [0, 2, 6] { _ = problem.try_solving(Options { max_iterations }) }
  for tolerance in [0.1, 1e-4, 1e-14] { expect problem.try_solving(Options { tolerance }) }
}

test "a loose tolerance is a fraction of the true flow, and not of a first guess's larger one" {
  edges = [(0, 2, 1.5), (2, 3, 1e-3), (3, 1, 1e3)]
  problem = FlowProblem { size: 4, edges, fixed: [(0, 0.0), (1, 1.0)], injected: [(2, 0.6)] }
  expect problem.try_solving(Options { tolerance: 0.9 })
}

test "a value that would overflow is unconverged, though the flow that causes it is negligible" {
  edges = [(0, 1, 5e-324), (1, 2, 1.0)]
  injected = [(1, 1.0), (1, -1e150), (2, 1e150)]
  expect not FlowProblem { size: 3, edges, fixed: [(0, 0.0)], injected }.try_solving()
}

test "with fixed values far from 0, whatever is called converged has the true values and flows" (
  seed: u32,
) {
  for offset in [1e3, -1e9, 1e15] {
    var problem = random_flow_problem(seed, 15.0)
    for edit pair in problem.fixed { pair.1 += offset }
    _ = problem.try_solving()
  }
}

test "values among the smallest floats converge, if their flows don't underflow" {
  edges = List.filled_by(25, at => (at / 5, at % 5, F64(1 + at % 3) * 1e100))
  fixed = [(0, F64(each(4..16)) * 1e-313), (3, 0.0)]
  expect FlowProblem { size: 5, edges, fixed, injected: [] }.try_solving()
}

type Node = Int where 0 <= it < 5
type Finite = F64 where it.is_finite()

test "whatever the floats, a converged answer is the true one" (
  links: List<(Node, Node, Finite)>,
  held: Map<Node, Finite>,
  sources: List<(Node, Finite)>,
) {
  problem = FlowProblem {
    size: 5,
    edges: links.map(((from, to, size)) => (Int(from), Int(to), size.abs())),
    fixed: held.map((node, value) => (Int(node), F64(value))),
    injected: sources.map(((node, flow)) => (Int(node), F64(flow))),
  }

  _ = problem.try_solving() catch Unbalanced(_) { return }
}

test "a tolerance that floats can't meet is marked unconverged" {
  options = Options { tolerance: 1e-20 }
  expect solve(grid(5, (_, _) => 0.3), [(0, 1.0), (24, 0.0)], options: options) is :unconverged(_)
}

test "an overflow is marked unconverged" {
  expect solve(network_of(2, [(0, 1, 1e300)]), fixed: [(0, 1e300), (1, 0.0)]) is :unconverged(_)
  expect solve(network_of(2, [(0, 1, 1e-300)]), [(0, 0.0)], [(1, 1e300)]) is :unconverged(_)
}

fn expect_values(found: [F64], expected: [F64]) {
  largest = expected.map(value => value.abs()).max() else 0.0
  expect are_near(found, expected, 1e-9 * largest)
}

// Checks a random network that's too large to solve exactly, and returns whether it converged.
fn try_against_model(seed: Int, decades: F64, options: Options = Options {}) -> Bool {
  var rng = random.new(seed)
  size = 2 + rng.below(30)
  edges = random_edges(edit rng, size, decades)
  (network, model) = (network_of(size, edges), Model(size, edges))

  var fixed = List<(Int, F64)>(), injected = List<(Int, F64)>()
  for node in 0..size {
    if model.piece_of(node)[0] == node or rng.chance(0.1) { fixed.push((node, rng.float())) }
    if seed % 2 == 0 and rng.chance(0.1) { injected.push((node, rng.float())) }
  }

  outcome = solve(network, fixed, injected, options)
  expect_honest(network, fixed, injected, outcome.best_effort())
  expect_ohms_law(network, outcome.best_effort(), may_overflow: outcome is :unconverged(_))
  :converged(solution) = outcome else return false
  expect_values(solution.values, model.values(Map.of_pairs(fixed), injected))
  true
}

test "conductances that range over 18 powers of ten converge to the model's values" {
  expect try_against_model(each(0..100), each(1.0, 9.0, 18.0))
}

test "with wilder conductances, whatever is called converged is right" {
  _ = try_against_model(each(0..100), each(40.0, 100.0, 300.0))
}

test "with few iterations, whatever is called converged is right" {
  _ = try_against_model(each(0..100), 3.0, Options { max_iterations: each(0, 2, 12) })
}

type NodeOfSeven = Int where 0 <= it < 7

test "any floats at all get a refusal or an honest answer" (
  links: List<(NodeOfSeven, NodeOfSeven, F64)>,
  held: List<(NodeOfSeven, F64)>,
  sources: List<(NodeOfSeven, F64)>,
) {
  network = network_of(
    7,
    links
      .filter(link => link.2.is_finite())
      .map(((from, to, size)) => (Int(from), Int(to), size.abs())),
  )
  fixed = held.map(((node, value)) => (Int(node), value))
  injected = sources.map(((node, flow)) => (Int(node), flow))
  outcome = solve(network, fixed, injected) catch _ { return }
  expect_honest(network, fixed, injected, outcome.best_effort())
  if outcome is :converged(solution) {
    expect (solution.values + solution.flows + [solution.residual]).all(
      number => number.is_finite()
    )
  }
}
