fn edge(from: Int, to: Int, conductance: F64 = 1.0) -> Edge { Edge { from, to, conductance } }

test "a node lists the edges that can carry flow to it" {
  network = Network(4, [edge(0, 1), edge(1, 1), edge(1, 2, 0.0), edge(1, 0)])
  expect network.node_count() == 4
  expect network.incident == [[0, 3], [0, 3], [], []]
}

test "an edge to a node that doesn't exist is refused" {
  node = each(-1, 2, Int.max_value())
  expect Network(2, [edge(0, node)]) fails Invalid.no_such_node(node)
  expect Network(2, [edge(node, 0)]) fails Invalid.no_such_node(node)
}

test "a conductance that's negative or isn't finite is refused" {
  bad = each(-1e-300, F64.nan(), F64.infinity())
  expect Network(2, [edge(0, 1), edge(0, 1, bad)]) fails Invalid.bad_conductance(1)
}

test "an edge with no conductance doesn't join two pieces" {
  network = Network(5, [edge(3, 0), edge(0, 1, 0.0), edge(4, 1), edge(2, 2)])
  expect network.pieces([false; 5]) == [[0, 3], [1, 4], [2]]
}

test "leaving a node out cuts the routes through it" {
  network = Network(4, [edge(0, 1), edge(1, 2), edge(2, 3)])
  expect network.pieces([false, true, false, false]) == [[0], [2, 3]]
}
