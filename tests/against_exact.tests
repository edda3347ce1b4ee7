import math
import random
import resistors { Options, Solution, solve }
import ./exact { Exact, is_larger_sum, solve_exactly }
import ./helpers/checks { are_near }
import ./helpers/shapes { network_of, random_edges }
import ./model { Model }

data Problem {
  size: Size,
  edges: List<(Int, Int, F64)>,
  fixed: List<(Int, F64)>,
  injected: List<(Int, F64)>,
  references: List<Int> = [],
}

fn Problem.injected_at(self, node: Int) -> List<F64> {
  @injected.filter(pair => pair.0 == node).map(pair => pair.1)
}

// Returns whether the problem converged, and if it did, expects its true answer.
fn Problem.try_solving(self, options: Options = Options {}) -> Bool {
  outcome = solve(network_of(@size, @edges), @fixed, @injected, options, @references)
  :converged(solution) = outcome else return false

  model = Model(@size, @edges)
  var grounded = List<Int>(), balanced = copy self
  for node in 0..@size {
    piece = model.piece_of(node)
    if piece[0] != node or @fixed.any(pair => piece.has(pair.0)) { continue }
    grounded.push(@references.first_where(reference => piece.has(reference)) else node)

    // What's left over comes off the lowest node whose injections add up to the largest size.
    var largest = node
    for other in piece {
      if is_larger_sum(@injected_at(other), @injected_at(largest)) { largest = other }
    }

    inside = @injected.filter(pair => piece.has(pair.0))
    if math.exact_sum(inside.map(pair => pair.1)) != 0.0 {
      balanced.injected.extend(inside.map(pair => (largest, -pair.1)))
    }
  }

  expect solution.grounded == grounded.sorted()
  held = @fixed + grounded.map(node => (node, 0.0))
  exact = solve_exactly(@size, @edges, held, balanced.injected)
  balanced.expect_accurate(solution, exact, held.map(pair => pair.0), options.tolerance)
  true
}

// The tolerance applies to each region by itself. It's a fraction of the region's true range of
// values and of the true flow through it, so a large conductance excuses no error in a flow.
fn Problem.expect_accurate(self, solution: Solution, exact: Exact, held: [Int], tolerance: F64) {
  for node in held { expect solution.values[node] == exact.values[node] }
  for at, (from, to, _) in @edges {
    if held.has(from) and held.has(to) {
      expect is_within(solution.flows[at], exact.flows[at], 0.0)
    }
  }

  inner = Model(@size, @edges.filter(edge => not held.has(edge.0) and not held.has(edge.1)))
  for lowest in 0..@size {
    region = inner.piece_of(lowest)
    if held.has(lowest) or region[0] != lowest { continue }

    var values = region.map(node => exact.values[node]), positions = List<Int>()
    var traffic = region.map(node => math.exact_sum(@injected_at(node)).abs())

    for at, (from, to, conductance) in @edges {
      if conductance == 0.0 or not (region.has(from) or region.has(to)) { continue }
      positions.push(at)
      values.extend([exact.values[from], exact.values[to]])
      if region.has(from) != region.has(to) { traffic.push(exact.flows[at].abs()) }
    }

    value_error = tolerance * (values.max() else 0.0) - tolerance * (values.min() else 0.0)
    flow_error = math.sum_of(traffic, flow => tolerance * flow / 2.0)
    for node in region {
      expect is_within(solution.values[node], exact.values[node], value_error)
    }

    for at in positions {
      expect is_within(solution.flows[at], exact.flows[at], flow_error)
    }
  }
}

// Both numbers have been rounded, so they may also differ in their last bit.
fn is_within(found: F64, exact: F64, error: F64) -> Bool {
  exact.is_finite() and found.is_near(exact, error + max(F64.epsilon() * exact.abs(), 5e-324))
}

// Conductances range over `decades` powers of ten. Values and injections have either sign, and
// range over `given_decades`. About half of the pieces have no fixed value, and whatever is
// injected into one of those is taken out again.
fn random_problem(seed: Int, decades: F64, given_decades: F64 = 6.0) -> Problem {
  var rng = random.new(seed)
  size = 2 + rng.below(14)
  edges = random_edges(edit rng, size, decades)
  model = Model(size, edges)

  var fixed = List<(Int, F64)>(), injected = List<(Int, F64)>()
  for lowest in 0..size {
    piece = model.piece_of(lowest)
    if piece[0] != lowest { continue }
    is_floating = rng.chance(0.5)
    anchor = piece[rng.below(piece.size)]
    for node in piece {
      if not is_floating and (node == anchor or rng.chance(0.2)) {
        fixed.push((node, random_number(edit rng, given_decades)))
      }

      if rng.chance(0.3) {
        flow = random_number(edit rng, given_decades)
        injected.push((node, flow))
        if is_floating { injected.push((piece[rng.below(piece.size)], -flow)) }
      }
    }
  }

  Problem { size, edges, fixed, injected }
}

fn random_number(edit rng: random.Rng, decades: F64) -> F64 {
  (rng.float() - 0.5) * 10.0.pow(decades * (rng.float() - 0.5))
}

test "conductances that range over 15 powers of ten converge to the true values and flows" (
  seed: u32,
) {
  for decades in [1.0, 9.0, 15.0] { expect random_problem(seed, decades).try_solving() }
}

test "with wilder conductances, whatever is called converged has the true values and flows" (
  seed: u32,
) {
  for decades in [25.0, 40.0, 100.0, 300.0] { _ = random_problem(seed, decades).try_solving() }
}

test "with wild values and injections, whatever is called converged has the true values and flows" (
  seed: u32,
) {
  for (decades, given_decades) in [(1.0, 60.0), (30.0, 60.0), (3.0, 610.0), (610.0, 610.0)] {
    _ = random_problem(seed, decades, given_decades).try_solving()
  }
}

test "injections that cancel at one node change nothing, however large they are" (seed: u32) {
  var problem = random_problem(seed, 6.0), rng = random.new(seed)
  for _ in 0..8 {
    (node, flow) = (rng.below(2), random_number(edit rng, 200.0))
    problem.injected.extend([(node, flow), (node, -flow)])
  }

  rng.shuffle(edit problem.injected)
  expect problem.try_solving()
}

// Nobody knows which injection was rounded, so there's a true answer for each one that's large
// enough to have been. Large ones that cancel at a node count as their sum, so the largest net
// injection may stand in for them. No other node can be what took the difference.
test "if injections balance only to within rounding, the values are those of some that do" (
  seed: u32,
) {
  var rng = random.new(seed)
  size = 3 + rng.below(6)
  tree = List.filled_by(size - 1, at => (at + 1, rng.below(at + 1), 10.0.powi(7 - rng.below(15))))
  edges = tree + random_edges(edit rng, size, 15.0).first_items(rng.below(4))
  var injected = List.filled_by(4, _ => (rng.below(size), random_number(edit rng, 12.0)))
  injected.push((rng.below(size), -injected.map(pair => pair.1).sum()))

  found = solve(network_of(size, edges), injected: injected).or_fail().values
  leftover = math.exact_sum(injected.map(pair => pair.1)).abs()
  problem = Problem { size, edges, fixed: [], injected }
  nets = List.filled_by(size, node => math.exact_sum(problem.injected_at(node)).abs())
  takers = injected.filter(pair => leftover <= 1e-14 * pair.1.abs() or nets[pair.0] == nets.max())
  answers = takers.map(((rounded, _)) => {
    balanced = injected + injected.map(pair => (rounded, -pair.1))
    solve_exactly(size, edges, [(0, 0.0)], balanced).values
  })

  error = 1e-10 * ((found.max() else 0.0) - (found.min() else 0.0))
  for node, value in found {
    expect answers.any(values => values[node] <= value + error)
    expect answers.any(values => values[node] >= value - error)
  }
}

// Several pieces with weak edges, whose injections balance only to within rounding.
fn problem_with_leftovers(seed: Int) -> Problem {
  // The pieces' nodes are dealt out in turn, so node n is the lowest of piece n.
  var rng = random.new(seed)
  count = 2 + rng.below(3)
  var edges = List<(Int, Int, F64)>(), injected = List<(Int, F64)>()
  for lowest in 0..count {
    nodes = List.filled_by(4, at => lowest + at * count)
    for at in 1..4 {
      edges.push((nodes[at], nodes[rng.below(at)], 10.0.powi(-rng.below(16))))
    }

    // Two inflows and their float sum, which is the largest and is usually rounded.
    var shuffled = copy nodes
    rng.shuffle(edit shuffled)
    (a, b) = (0.1 + rng.float(), 10.0.powi(-rng.below(12)) * (0.1 + rng.float()))
    injected.extend([(shuffled[0], a), (shuffled[1], b), (shuffled[2], -(a + b))])
  }

  Problem { size: 4 * count, edges, fixed: [], injected }
}

test "in each piece, what rounding leaves over comes off that piece's largest net injection" (
  seed: u32,
) {
  problem = problem_with_leftovers(seed)
  expect problem.try_solving() and problem.with_references(seed).try_solving()
}

// Three flows, which may be far larger than this one, and add up to exactly it.
fn split(edit rng: random.Rng, flow: F64) -> List<F64> {
  first = random_number(edit rng, 20.0)
  second = flow - first
  [first, second, math.exact_sum([flow, -first, -second])]
}

test "splitting a node's injection into several with the same sum changes no value or flow" (
  seed: u32,
) {
  problem = each(problem_with_leftovers(seed), random_problem(seed, 15.0))
  Problem { size, edges, fixed, injected, references } =
    each(problem, problem.with_references(seed))
  var rng = random.new(seed), parts = List<(Int, F64)>()
  for (node, flow) in injected + List.filled_by(size, node => (node, 0.0)) {
    shares: List<F64> = if rng.chance(0.5) { split(edit rng, flow) } else { [flow] }
    parts.extend(shares.map(share => (node, share)))
  }

  rng.shuffle(edit parts)
  network = network_of(size, edges)
  whole = solve(network, fixed, injected, references: references).or_fail()
  in_parts = solve(network, fixed, parts, references: references).or_fail()
  expect in_parts.values == whole.values and in_parts.flows == whole.flows
}

test "with few iterations or another tolerance, whatever is called converged is within it" (
  seed: u32,
) {
  problem = random_problem(seed, 6.0)
  for max_iterations in [0, 2, 6] { _ = problem.try_solving(Options { max_iterations }) }
  for tolerance in [0.1, 1e-4, 1e-14] { expect problem.try_solving(Options { tolerance }) }
}

// Some pieces get several references and some none, and a node may be listed twice.
fn Problem.with_references(self, seed: Int) -> Problem {
  var rng = random.new(seed + 1)
  Problem { ..self, references: List.filled_by(1 + rng.below(5), _ => rng.below(@size)) }
}

test "with references, up to 15 powers of ten converge to the true values and flows" (seed: u32) {
  for decades in [1.0, 9.0, 15.0] {
    expect random_problem(seed, decades).with_references(seed).try_solving()
  }
}

test "with references, whatever is called converged has the true values and flows" (seed: u32) {
  for (decades, given_decades) in [(40.0, 6.0), (30.0, 60.0), (610.0, 610.0)] {
    _ = random_problem(seed, decades, given_decades).with_references(seed).try_solving()
  }

  problem = random_problem(seed, 6.0).with_references(seed)
  for max_iterations in [0, 2, 6] { _ = problem.try_solving(Options { max_iterations }) }
  for tolerance in [0.1, 1e-4, 1e-14] { expect problem.try_solving(Options { tolerance }) }
}

test "references change no flow and no difference, and nothing at all in other pieces" (seed: u32) {
  Problem { size, edges, fixed, injected, references } =
    random_problem(seed, 15.0).with_references(seed)
  (network, model) = (network_of(size, edges), Model(size, edges))
  before = solve(network, fixed, injected).or_fail()
  after = solve(network, fixed, injected, references: references).or_fail()
  expect are_near(after.flows, before.flows, 1e-10 * before.throughput)

  for lowest in 0..size {
    piece = model.piece_of(lowest)
    if piece[0] != lowest { continue }
    (old_values, new_values) =
      (piece.map(node => before.values[node]), piece.map(node => after.values[node]))
    if before.grounded.has(lowest) and references.any(node => piece.has(node)) {
      range = (old_values.max() else 0.0) - (old_values.min() else 0.0)
      expect are_near(new_values.map(value => value - new_values[0]), old_values, 1e-10 * range)
    } else {
      expect new_values == old_values
    }
  }
}

test "a small flow that's lost among huge ones at two nodes isn't passed over" {
  injected = [
    (1, 2.0.powi(200)),
    (1, 2.0.powi(100)),
    (1, each(1.0, 5.0, -1.0)),
    (2, -(2.0.powi(200))),
    (2, -(2.0.powi(100))),
  ]
  edges = [(0, 1, 1.0), (1, 2, 2.0.powi(200))]
  _ = Problem { size: 3, edges, fixed: [(0, 0.0)], injected }.try_solving()
}

test "a loose tolerance is a fraction of the true flow, and not of a first guess's larger one" {
  edges = [(0, 2, 1.5), (2, 3, 1e-3), (3, 1, 1e3)]
  problem = Problem { size: 4, edges, fixed: [(0, 0.0), (1, 1.0)], injected: [(2, 0.6)] }
  expect problem.try_solving(Options { tolerance: 0.9 })
}

test "a value that would overflow is unconverged, though the flow that causes it is negligible" {
  edges = [(0, 1, 5e-324), (1, 2, 1.0)]
  injected = [(1, 1.0), (1, -1e150), (2, 1e150)]
  expect not Problem { size: 3, edges, fixed: [(0, 0.0)], injected }.try_solving()
}

test "with fixed values far from 0, whatever is called converged has the true values and flows" (
  seed: u32,
) {
  for offset in [1e3, -1e9, 1e15] {
    var problem = random_problem(seed, 15.0)
    for edit pair in problem.fixed { pair.1 += offset }
    _ = problem.try_solving()
  }
}

test "values among the smallest floats converge, if their flows don't underflow" {
  edges = List.filled_by(25, at => (at / 5, at % 5, F64(1 + at % 3) * 1e100))
  fixed = [(0, F64(each(4..16)) * 1e-313), (3, 0.0)]
  expect Problem { size: 5, edges, fixed, injected: [] }.try_solving()
}

type Node = Int where 0 <= it < 5
type Finite = F64 where it.is_finite()

test "whatever the floats, a converged answer is the true one" (
  links: List<(Node, Node, Finite)>,
  held: Map<Node, Finite>,
  sources: List<(Node, Finite)>,
) {
  problem = Problem {
    size: 5,
    edges: links.map(((from, to, size)) => (Int(from), Int(to), size.abs())),
    fixed: held.map((node, value) => (Int(node), F64(value))),
    injected: sources.map(((node, flow)) => (Int(node), F64(flow))),
  }

  _ = problem.try_solving() catch resistors.Unbalanced(_) { return }
}

test "injections at one node that cancel only to within rounding send nothing to the grounded one" {
  injected = [(1, 0.5000000000000001), (1, -0.5)]
  expect Problem { size: 2, edges: [(1, 0, 1.0)], fixed: [], injected }.try_solving()
  expect solve(network_of(2, [(1, 0, 1.0)]), injected: injected).or_fail().values == [0.0, 0.0]
}
