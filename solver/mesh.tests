fn mesh_of(ground: Size, edges: [(Int, Int, F64)]) -> Mesh {
  Mesh(ground, edges.map(((from, to, conductance)) => Edge { from, to, conductance }))
}

test "links in series and in parallel are solved by removals alone" {
  var mesh = mesh_of(3, [(0, 1, 1.0), (1, 0, 1.0), (1, 3, 2.0), (1, 2, 8.0)])
  removals = mesh.simplify()
  expect mesh.remaining().is_empty()

  var values = [4.0, 0.0, 0.0, 0.0]
  removals.pass_on(edit values)
  removals.fill_in(edit values)
  expect values == [4.0, 2.0, 2.0, 0.0]
}

test "a hub goes once the routes from it have merged" {
  var edges = List<(Int, Int, F64)>()
  for middle in 2..50 { edges.extend([(0, middle, 1.0), (middle, 1, 1.0)]) }
  edges.push((1, 50, 1.0))

  var mesh = mesh_of(50, edges)
  _ = mesh.simplify()
  expect mesh.remaining().is_empty()
}

test "a bridge between two routes is left, without what hangs from it" {
  bridge = [(0, 1, 1.0), (0, 2, 1.0), (1, 2, 1.0), (1, 5, 1.0), (2, 5, 1.0)]
  var mesh = mesh_of(5, bridge + [(0, 3, 1.0), (3, 5, 1.0), (3, 4, 1.0)])
  _ = mesh.simplify()
  expect mesh.remaining() == [0, 1, 2]
}

expect in_series(1e300, 1e-300) == 1e-300 and in_series(1e300, 1e300) == 5e299

test "what's left is numbered afresh, with the ground last" {
  bridge = [(1, 2, 1.0), (1, 3, 2.0), (2, 3, 3.0), (2, 4, 4.0), (3, 4, 5.0)]
  var mesh = mesh_of(4, bridge + [(0, 1, 12.0), (0, 4, 12.0)])
  _ = mesh.simplify()
  edges = mesh.remaining_edges().map(edge => (edge.from, edge.to, edge.conductance))
  expect edges == [(0, 1, 1.0), (0, 2, 2.0), (0, 3, 6.0), (1, 2, 3.0), (1, 3, 4.0), (2, 3, 5.0)]
}

test "on average, a random tree has the links of an exact removal" {
  (trials, draws) = (4000, each(1, 2))
  var mesh = mesh_of(4, []), tails = List<F64>(), rng = random.new(1)
  for _ in 0..trials {
    var links = List.filled_by(4, node => Link { node, conductance: F64(4 - node) })
    mesh.join_by_random_tree(edit links, edit tails, edit rng, draws)
  }

  for node in 0..4 {
    expect mesh.merge_parallel(node) == 3
    for link in mesh.links[node] {
      exact = F64(4 - node) * F64(4 - link.node) / 10.0
      expect (link.conductance / F64(trials)).is_near(exact, 0.03)
    }
  }
}
