import random
import resistors { Options, Unbalanced, solve }
import ./helpers/checks { are_near }
import ./helpers/flow_problems { FlowProblem, random_flow_problem, random_number }
import ./helpers/shapes { network_of }
import ./model { Model }

test "conductances that range over 15 powers of ten converge to the true values and flows" (
  seed: u32,
) {
  for decades in [1.0, 9.0, 15.0] { expect random_flow_problem(seed, decades).try_solving() }
}

test "with wilder conductances, whatever is called converged has the true values and flows" (
  seed: u32,
) {
  for decades in [25.0, 40.0, 100.0, 300.0] { _ = random_flow_problem(seed, decades).try_solving() }
}

test "with wild values and injections, whatever is called converged has the true values and flows" (
  seed: u32,
) {
  for (decades, given_decades) in [(1.0, 60.0), (30.0, 60.0), (3.0, 610.0), (610.0, 610.0)] {
    _ = random_flow_problem(seed, decades, given_decades).try_solving()
  }
}

test "injections that cancel at one node change nothing, however large they are" (seed: u32) {
  var problem = random_flow_problem(seed, 6.0), rng = random.new(seed)
  for _ in 0..8 {
    (node, flow) = (rng.below(2), random_number(edit rng, 200.0))
    problem.injected.extend([(node, flow), (node, -flow)])
  }

  rng.shuffle(edit problem.injected)
  expect problem.try_solving()
}

test "with few iterations or another tolerance, whatever is called converged is within it" (
  seed: u32,
) {
  problem = random_flow_problem(seed, 6.0)
  for max_iterations in [0, 2, 6] { _ = problem.try_solving(Options { max_iterations }) }
  for tolerance in [0.1, 1e-4, 1e-14] { expect problem.try_solving(Options { tolerance }) }
}

test "with references, up to 15 powers of ten converge to the true values and flows" (seed: u32) {
  for decades in [1.0, 9.0, 15.0] {
    expect random_flow_problem(seed, decades).with_references(seed).try_solving()
  }
}

test "with references, whatever is called converged has the true values and flows" (seed: u32) {
  for (decades, given_decades) in [(40.0, 6.0), (30.0, 60.0), (610.0, 610.0)] {
    _ = random_flow_problem(seed, decades, given_decades).with_references(seed).try_solving()
  }

  problem = random_flow_problem(seed, 6.0).with_references(seed)
  for max_iterations in [0, 2, 6] { _ = problem.try_solving(Options { max_iterations }) }
  for tolerance in [0.1, 1e-4, 1e-14] { expect problem.try_solving(Options { tolerance }) }
}

test "references change no flow and no difference, and nothing at all in other pieces" (seed: u32) {
  FlowProblem { size, edges, fixed, injected, references } =
    random_flow_problem(seed, 15.0).with_references(seed)
  (network, model) = (network_of(size, edges), Model(size, edges))
  before = solve(network, fixed, injected).or_fail()
  after = solve(network, fixed, injected, references: references).or_fail()
  expect are_near(after.flows, before.flows, 1e-10 * before.throughput)

  for lowest in 0..size {
    piece = model.piece_of(lowest)
    if piece[0] != lowest { continue }
    (old_values, new_values) =
      (piece.map(node => before.values[node]), piece.map(node => after.values[node]))
    if before.grounded.has(lowest) and references.any(node => piece.has(node)) {
      range = (old_values.max() else 0.0) - (old_values.min() else 0.0)
      expect are_near(new_values.map(value => value - new_values[0]), old_values, 1e-10 * range)
    } else {
      expect new_values == old_values
    }
  }
}

test "a small flow that's lost among huge ones at two nodes isn't passed over" {
  injected = [
    (1, 2.0.powi(200)),
    (1, 2.0.powi(100)),
    (1, each(1.0, 5.0, -1.0)),
    (2, -(2.0.powi(200))),
    (2, -(2.0.powi(100))),
  ]
  edges = [(0, 1, 1.0), (1, 2, 2.0.powi(200))]
  _ = FlowProblem { size: 3, edges, fixed: [(0, 0.0)], injected }.try_solving()
}

test "a loose tolerance is a fraction of the true flow, and not of a first guess's larger one" {
  edges = [(0, 2, 1.5), (2, 3, 1e-3), (3, 1, 1e3)]
  problem = FlowProblem { size: 4, edges, fixed: [(0, 0.0), (1, 1.0)], injected: [(2, 0.6)] }
  expect problem.try_solving(Options { tolerance: 0.9 })
}

test "a value that would overflow is unconverged, though the flow that causes it is negligible" {
  edges = [(0, 1, 5e-324), (1, 2, 1.0)]
  injected = [(1, 1.0), (1, -1e150), (2, 1e150)]
  expect not FlowProblem { size: 3, edges, fixed: [(0, 0.0)], injected }.try_solving()
}

test "with fixed values far from 0, whatever is called converged has the true values and flows" (
  seed: u32,
) {
  for offset in [1e3, -1e9, 1e15] {
    var problem = random_flow_problem(seed, 15.0)
    for edit pair in problem.fixed { pair.1 += offset }
    _ = problem.try_solving()
  }
}

test "values among the smallest floats converge, if their flows don't underflow" {
  edges = List.filled_by(25, at => (at / 5, at % 5, F64(1 + at % 3) * 1e100))
  fixed = [(0, F64(each(4..16)) * 1e-313), (3, 0.0)]
  expect FlowProblem { size: 5, edges, fixed, injected: [] }.try_solving()
}

type Node = Int where 0 <= it < 5
type Finite = F64 where it.is_finite()

test "whatever the floats, a converged answer is the true one" (
  links: List<(Node, Node, Finite)>,
  held: Map<Node, Finite>,
  sources: List<(Node, Finite)>,
) {
  problem = FlowProblem {
    size: 5,
    edges: links.map(((from, to, size)) => (Int(from), Int(to), size.abs())),
    fixed: held.map((node, value) => (Int(node), F64(value))),
    injected: sources.map(((node, flow)) => (Int(node), F64(flow))),
  }

  _ = problem.try_solving() catch Unbalanced(_) { return }
}
