fn on_six_nodes(fixed: [(Int, F64)], injected: [(Int, F64)]) -> Conditions {
  Conditions(Network(6, []), fixed, injected)
}

test "a node may be fixed twice only to one value" {
  expect on_six_nodes([(0, 1.0), (0, 1.0)], []).fixed[0] == 1.0
  expect on_six_nodes([(0, 1.0), (0, 2.0)], []) fails Invalid.conflict(0)
}

test "an unknown node or a number that isn't finite is refused" {
  node = each(-1, 6)
  expect on_six_nodes([(node, 1.0)], []) fails Invalid.no_such_node(node)
  expect on_six_nodes([], [(node, 1.0)]) fails Invalid.no_such_node(node)

  bad = each(F64.nan(), -F64.infinity())
  expect on_six_nodes([(2, bad)], []) fails Invalid.not_finite(2)
  expect on_six_nodes([], [(2, bad)]) fails Invalid.not_finite(2)
}
