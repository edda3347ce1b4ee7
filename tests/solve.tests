// Networks whose values and flows are known.

import resistors { solve }
import ./helpers/checks { are_near }
import ./helpers/shapes { grid, network_of, path }

test "a voltage divider" {
  network = network_of(3, [(0, 1, 1.0), (2, 1, 0.5)])
  solution = solve(network, fixed: [(0, 9.0), (2, 0.0)]).or_fail()
  expect solution.values == [9.0, 6.0, 0.0] and solution.flows == [3.0, -3.0]
  expect solution.residual == 0.0 and solution.throughput == 3.0 and solution.iterations == 0
}

test "parallel edges share a flow, and a loop or an open edge carries none" {
  network = network_of(2, [(0, 1, 1.0), (1, 0, 3.0), (0, 0, 5.0), (0, 1, 0.0)])
  solution = solve(network, fixed: [(1, 1.0)], injected: [(0, 5.0), (0, 3.0), (1, 99.0)]).or_fail()
  expect solution.values == [3.0, 1.0] and solution.flows == [2.0, -6.0, 0.0, 0.0]
}

test "a network with no nodes or no edges" {
  expect solve(network_of(0, [])).or_fail().values.is_empty()
  solution = solve(network_of(2, []), fixed: [(1, 4.0)]).or_fail()
  expect solution.values == [0.0, 4.0] and solution.grounded == [0]
}

test "a balanced piece with no fixed value is measured from its lowest node" {
  network = network_of(3, [(0, 1, 0.1), (1, 2, 0.1)])
  solution = solve(network, injected: [(0, 0.1), (1, 0.2), (2, -0.3)]).or_fail()
  expect are_near(solution.values, [0.0, -1.0, -4.0]) and solution.grounded == [0]
  expect 0.0 < solution.residual < 1e-15
}

test "heat falls evenly across a plate, even far from 0" {
  side = 30
  base = each(0.0, 1e15)
  var fixed = List<(Int, F64)>()
  for row in 0..side {
    fixed.extend([(row * side, base), (row * side + side - 1, base + 29.0)])
  }

  network = grid(side, (_, _) => 2.0)
  solution = solve(network, fixed).or_fail()
  expect 0 < solution.iterations < 60
  expect are_near(solution.values, List.filled_by(side * side, node => base + F64(node % side)))
  expect are_near(solution.flows, network.edges.map(edge => if edge.to == edge.from + 1 {
    -2.0
  } else {
    0.0
  }))
}

test "flow that's injected between two fixed nodes drains to both" {
  solution = solve(path(5), [(0, 0.0), (4, 0.0), (2, 1.0)], [(3, 4.0)]).or_fail()
  expect are_near(solution.values, [0.0, 0.5, 1.0, 2.5, 0.0])
  expect are_near(solution.flows, [-0.5, -0.5, -1.5, 2.5])
    and solution.throughput.is_near(4.5, 1e-9)
}
