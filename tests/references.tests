// Which node a piece with no fixed value is measured from, and what that choice leaves alone.

import resistors { Invalid, Options, Outcome, Piece, Solution, Unbalanced, solve }
import ./helpers/checks { are_near }
import ./helpers/flow_problems { FlowProblem, random_flow_problem }
import ./helpers/shapes { grid, network_of }
import ./model { Model }

fn solve_path(references: [Int], fixed: [(Int, F64)] = []) -> Outcome<Solution> {
  network = network_of(3, [(0, 1, 1.0), (1, 2, 0.5)])
  solve(network, fixed, [(0, 3.0), (2, -3.0)], references: references)
}

test "values are measured from the reference, or else from the lowest node" {
  cases: List<(List<Int>, List<F64>, Int)> = [
    ([], [0.0, -3.0, -9.0], 0),
    ([2], [9.0, 6.0, 0.0], 2),
    ([1], [3.0, 0.0, -6.0], 1),
  ]

  for (references, values, ground) in cases {
    solution = solve_path(references).or_fail()
    expect solution.values == values and solution.grounded == [ground]
    expect solution.flows == [3.0, 3.0]
  }
}

test "a piece's reference is the first that's listed, and a node may be listed twice" {
  expect solve_path([2, each(1, 2)]) == solve_path([2])
  expect solve_path([1, 2]) == solve_path([1])
  expect solve_path([2, 1, 2]) == solve_path([2])
}

test "an unknown reference is refused, wherever it's listed and whatever the pieces are like" {
  expect solve_path([3]) fails Invalid.no_such_node(3)
  expect solve_path([2, -1]) fails Invalid.no_such_node(-1)
  expect solve_path([3], fixed: [(0, 1.0)]) fails Invalid.no_such_node(3)
  expect solve(network_of(0, []), references: [0]) fails Invalid.no_such_node(0)
  expect solve(network_of(1, []), injected: [(0, 1.0)], references: [1]) fails Invalid.no_such_node(
    1
  )
}

test "a bridge is measured from one of its middle nodes" {
  bridge = network_of(4, [(0, 1, 1.0), (0, 2, 2.0), (1, 2, 1.0), (1, 3, 2.0), (2, 3, 1.0)])
  solution = solve(bridge, injected: [(0, 7.0), (3, -7.0)], references: [2]).or_fail()
  expect are_near(solution.values, [2.0, -1.0, 0.0, -3.0])
  expect are_near(solution.flows, [3.0, 4.0, -1.0, 4.0, 3.0])
}

test "each piece has its own reference, and the grounded nodes stay in order" {
  network = network_of(7, [(0, 5, 1.0), (1, 2, 2.0), (3, 4, 4.0), (2, 3, 0.0)])
  injected = [(0, 2.0), (1, 2.0), (3, 2.0), (2, -2.0), (4, -2.0), (5, -2.0)]
  solution = solve(network, injected: injected, references: [5, 2]).or_fail()
  expect solution.values == [2.0, 1.0, 0.0, 0.0, -0.5, 0.0, 0.0]
  expect solution.flows == [2.0, 2.0, 2.0, 0.0] and solution.grounded == [2, 3, 5, 6]
}

test "values near the reference keep their digits, however far off the lowest node is" {
  network = network_of(4, [(0, 1, 1e-12), (1, 2, 1000.0), (2, 3, 1000.0)])
  solution = solve(network, injected: [(0, 1.0), (3, -1.0)], references: [3]).or_fail()
  expect solution.values[0].is_near(1e12, 1e3)
  expect are_near(solution.values[1..], [0.002, 0.001, 0.0], 1e-12)
  expect are_near(solution.flows, [1.0; 3])
}

test "a plate's reference reads exactly 0, whether or not it converged" {
  (plate, injected) = (grid(100, (_, _) => 1.0), [(0, 1.0), (9999, -1.0)])
  solution = solve(plate, injected: injected, references: [99]).or_fail()
  corners = [0, 9900, 9999].map(node => solution.values[node])
  expect are_near(corners, [2.9704151433, 0.0, -2.9704151433])
  expect solution.values[99].bits() == 0 and solution.grounded == [99]

  outcome = solve(plate, [], injected, Options { max_iterations: 0 }, [99])
  expect outcome is :unconverged(rough) and rough.values[99].bits() == 0 and rough.grounded == [99]
}

test "in a piece that has a fixed value, a reference is an ordinary node" {
  fixed = [(1, each(5.0, 0.0))]
  expect solve_path([each(0..3)], fixed) == solve_path([], fixed)
}

test "a reference absorbs no flow, so an unbalanced piece is still refused" {
  network = network_of(2, [(0, 1, 1.0)])
  pieces = [Piece { nodes: [0, 1], net_injection: 1.0 }]
  expect solve(network, injected: [(0, 1.0)], references: [each(0, 1)]) fails Unbalanced { pieces }
}

test "with references, up to 15 powers of ten converge to the true values and flows" (seed: u32) {
  for decades in [1.0, 9.0, 15.0] {
    expect random_flow_problem(seed, decades).with_references(seed).try_solving()
  }
}

test "with references, whatever is called converged has the true values and flows" (seed: u32) {
  for (decades, given_decades) in [(40.0, 6.0), (30.0, 60.0), (610.0, 610.0)] {
    _ = random_flow_problem(seed, decades, given_decades).with_references(seed).try_solving()
  }

  problem = random_flow_problem(seed, 6.0).with_references(seed)
  for max_iterations in [0, 2, 6] { _ = problem.try_solving(Options { max_iterations }) }
  for tolerance in [0.1, 1e-4, 1e-14] { expect problem.try_solving(Options { tolerance }) }
}

// Rule 10.
test "references change no flow and no difference, and nothing at all in other pieces" (seed: u32) {
  FlowProblem { size, edges, fixed, injected, references } =
    random_flow_problem(seed, 15.0).with_references(seed)
  (network, model) = (network_of(size, edges), Model(size, edges))
  before = solve(network, fixed, injected).or_fail()
  after = solve(network, fixed, injected, references: references).or_fail()
  expect are_near(after.flows, before.flows, 1e-10 * before.throughput)

  for lowest in 0..size {
    piece = model.piece_of(lowest)
    if piece[0] != lowest { continue }
    (old_values, new_values) =
      (piece.map(node => before.values[node]), piece.map(node => after.values[node]))
    if before.grounded.has(lowest) and references.any(node => piece.has(node)) {
      range = (old_values.max() else 0.0) - (old_values.min() else 0.0)
      expect are_near(new_values.map(value => value - new_values[0]), old_values, 1e-10 * range)
    } else {
      expect new_values == old_values
    }
  }
}
