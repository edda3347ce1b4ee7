// What becomes of the leftover, where a piece's injections balance only to within rounding.

import math
import random
import resistors { solve }
import ./exact { solve_exactly }
import ./helpers/checks { are_near }
import ./helpers/flow_problems { FlowProblem, random_flow_problem, random_number }
import ./helpers/shapes { network_of, random_edges }

test "a dead end has its neighbor's value, though the injections only balance on paper" {
  network = network_of(4, [(0, 1, each(1e-9, 1e-15)), (1, 2, 1.0), (2, 3, 1.0)])
  solution = solve(network, injected: [(1, 0.1), (2, 0.2), (3, -0.3)]).or_fail()
  expect are_near(solution.values, [0.0, 0.0, -0.1, -0.4], 1e-10)
}

test "each piece that only balances on paper has its own leftover taken off" {
  edges = [(0, 1, 1e-15), (1, 2, 1.0), (2, 3, 1.0), (4, 5, 1e-15), (5, 6, 1.0), (6, 7, 1.0)]
  injected = [(1, 0.1), (5, 0.1), (2, 0.2), (6, 0.2), (3, -0.3), (7, -0.3)]
  solution = solve(network_of(8, edges), injected: injected).or_fail()
  expect are_near(solution.values, [0.0, 0.0, -0.1, -0.4, 0.0, 0.0, -0.1, -0.4])
  expect solution.grounded == [0, 4]
}

test "what rounding leaves over doesn't drain into a weakly linked reference" {
  network = network_of(4, [(0, 1, 1.0), (1, 2, 1.0), (2, 3, 1e-15)])
  solution = solve(network, injected: [(0, 0.1), (1, 0.2), (2, -0.3)], references: [3]).or_fail()
  expect are_near(solution.values, [0.4, 0.3, 0.0, 0.0])
}

test "injections at one node that cancel only to within rounding send nothing to the grounded one" {
  injected = [(1, 0.5000000000000001), (1, -0.5)]
  expect FlowProblem { size: 2, edges: [(1, 0, 1.0)], fixed: [], injected }.try_solving()
  expect solve(network_of(2, [(1, 0, 1.0)]), injected: injected).or_fail().values == [0.0, 0.0]
}

// The injections at nodes 0 to 2 balance only on paper, and nodes 3 and 4 are past a very weak
// edge.
fn values_past_weak_edge(size: Size, beyond: [(Int, F64)], references: [Int] = []) -> List<F64> {
  edges = [(0, 1, 1.0), (1, 2, 1.0), (2, 3, 1e-15), (3, 4, 1.0)]
  injected = [(0, 0.1), (1, 0.2), (2, -0.3)] + beyond
  solve(network_of(size, edges[..size - 1]), [], injected, references: references).or_fail().values
}

test "a generator and an equal load at a dead end don't draw the leftover to it" {
  pair = [(3, 5.0), (3, -5.0)]
  expect are_near(values_past_weak_edge(4, pair), [0.0, -0.1, -0.4, -0.4])
  expect are_near(values_past_weak_edge(4, pair, [3]), [0.4, 0.3, 0.0, 0.0])
}

test "nor do large injections that nearly cancel" {
  values = values_past_weak_edge(5, [(3, 5.0), (3, -4.875), (4, -0.125)])
  expect are_near(values, [0.0, -0.1, -0.4, -0.4, -0.525])
}

test "a leftover does cross a weak edge to reach the largest net injection, as README.md warns" {
  values = values_past_weak_edge(5, [(3, 5.0), (4, -5.0)])
  expect are_near(values, [0.0, -0.1, -0.4, -0.4277555756, -5.4277555756])
}

test "of the largest net injections, the lowest node's takes the leftover, if they tie exactly" {
  expect are_near(values_past_weak_edge(5, [(3, 0.3), (4, -0.3)]), [0.0, -0.1, -0.4, -0.4, -0.7])

  values = values_past_weak_edge(5, [(3, 0.3), (4, -0.3), (4, -1e-300)])
  expect are_near(values, [0.0, -0.1, -0.4, -0.4277555756, -0.7277555756])
}

// Nobody knows which injection was rounded, so there's a true answer for each one that's large
// enough to have been. Large ones that cancel at a node count as their sum, so the largest net
// injection may stand in for them. No other node can be what took the difference.
test "if injections balance only to within rounding, the values are those of some that do" (
  seed: u32,
) {
  var rng = random.new(seed)
  size = 3 + rng.below(6)
  tree = List.filled_by(size - 1, at => (at + 1, rng.below(at + 1), 10.0.powi(7 - rng.below(15))))
  edges = tree + random_edges(edit rng, size, 15.0).first_items(rng.below(4))
  var injected = List.filled_by(4, _ => (rng.below(size), random_number(edit rng, 12.0)))
  injected.push((rng.below(size), -injected.map(pair => pair.1).sum()))

  found = solve(network_of(size, edges), injected: injected).or_fail().values
  leftover = math.exact_sum(injected.map(pair => pair.1)).abs()
  problem = FlowProblem { size, edges, fixed: [], injected }
  nets = List.filled_by(size, node => math.exact_sum(problem.injected_at(node)).abs())
  takers = injected.filter(pair => leftover <= 1e-14 * pair.1.abs() or nets[pair.0] == nets.max())
  answers = takers.map(((rounded, _)) => {
    balanced = injected + injected.map(pair => (rounded, -pair.1))
    solve_exactly(size, edges, [(0, 0.0)], balanced).values
  })

  error = 1e-10 * ((found.max() else 0.0) - (found.min() else 0.0))
  for node, value in found {
    expect answers.any(values => values[node] <= value + error)
    expect answers.any(values => values[node] >= value - error)
  }
}

// Several pieces with weak edges, whose injections balance only to within rounding.
fn problem_with_leftovers(seed: Int) -> FlowProblem {
  // The pieces' nodes are dealt out in turn, so node n is the lowest of piece n.
  var rng = random.new(seed)
  count = 2 + rng.below(3)
  var edges = List<(Int, Int, F64)>(), injected = List<(Int, F64)>()
  for lowest in 0..count {
    nodes = List.filled_by(4, at => lowest + at * count)
    for at in 1..4 {
      edges.push((nodes[at], nodes[rng.below(at)], 10.0.powi(-rng.below(16))))
    }

    // Two inflows and their float sum, which is the largest and is usually rounded.
    var shuffled = copy nodes
    rng.shuffle(edit shuffled)
    (a, b) = (0.1 + rng.float(), 10.0.powi(-rng.below(12)) * (0.1 + rng.float()))
    injected.extend([(shuffled[0], a), (shuffled[1], b), (shuffled[2], -(a + b))])
  }

  FlowProblem { size: 4 * count, edges, fixed: [], injected }
}

test "in each piece, what rounding leaves over comes off that piece's largest net injection" (
  seed: u32,
) {
  problem = problem_with_leftovers(seed)
  expect problem.try_solving() and problem.with_references(seed).try_solving()
}

// Three flows, which may be far larger than this one, and add up to exactly it.
fn split(edit rng: random.Rng, flow: F64) -> List<F64> {
  first = random_number(edit rng, 20.0)
  second = flow - first
  [first, second, math.exact_sum([flow, -first, -second])]
}

// Rule 11.
test "splitting a node's injection into several with the same sum changes no value or flow" (
  seed: u32,
) {
  problem = each(problem_with_leftovers(seed), random_flow_problem(seed, 15.0))
  FlowProblem { size, edges, fixed, injected, references } =
    each(problem, problem.with_references(seed))
  var rng = random.new(seed), parts = List<(Int, F64)>()
  for (node, flow) in injected + List.filled_by(size, node => (node, 0.0)) {
    shares: List<F64> = if rng.chance(0.5) { split(edit rng, flow) } else { [flow] }
    parts.extend(shares.map(share => (node, share)))
  }

  rng.shuffle(edit parts)
  network = network_of(size, edges)
  whole = solve(network, fixed, injected, references: references).or_fail()
  in_parts = solve(network, fixed, parts, references: references).or_fail()
  expect in_parts.values == whole.values and in_parts.flows == whole.flows
}
