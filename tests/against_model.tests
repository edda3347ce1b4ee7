import random
import resistors { Options, Piece, Unbalanced, solve }
import ./helpers/checks { are_near, expect_honest, expect_ohms_law }
import ./helpers/shapes { network_of, random_edges }
import ./model { Model }

fn expect_values(found: [F64], expected: [F64]) {
  largest = expected.map(value => value.abs()).max() else 0.0
  expect are_near(found, expected, 1e-9 * largest)
}

type Node = Int where 0 <= it < 7
type Small = Int where -2 <= it <= 2

test "a small network is solved or refused as the model says" (
  links: List<(Node, Node, Small)>,
  held: List<Node>,
  sources: List<(Node, Small)>,
  chosen: List<Node>,
) {
  edges = links.map(((from, to, size)) => (Int(from), Int(to), F64(size.abs())))
  fixed = held.map(node => (Int(node), F64(node % 3) - 0.7))
  injected = sources.map(((node, flow)) => (Int(node), F64(flow)))
  references = each(List<Int>(), chosen.map(node => Int(node)))
  (network, model) = (network_of(7, edges), Model(7, edges))

  var pieces = List<Piece>(), grounded = List<Int>()
  for node in 0..7 {
    nodes = model.piece_of(node)
    if nodes[0] != node or fixed.any(pair => nodes.has(pair.0)) { continue }
    net_injection = injected.filter(pair => nodes.has(pair.0)).map(pair => pair.1).sum()
    if net_injection == 0.0 {
      grounded.push(references.first_where(reference => nodes.has(reference)) else node)
    } else {
      pieces.push(Piece { nodes, net_injection })
    }
  }

  if not pieces.is_empty() {
    expect solve(network, fixed, injected, references: references) fails Unbalanced { pieces }
    return
  }

  solution = solve(network, fixed, injected, references: references).or_fail()
  expect solution.grounded == grounded.sorted()
  expect_honest(network, fixed, injected, solution)
  expect_ohms_law(network, solution)
  expect are_near(
    solution.values,
    model.values(Map.of_pairs(fixed + grounded.map(node => (node, 0.0))), injected),
  )
}

// Checks a random network, and returns whether it converged.
fn try_against_model(seed: Int, decades: F64, options: Options = Options {}) -> Bool {
  var rng = random.new(seed)
  size = 2 + rng.below(30)
  edges = random_edges(edit rng, size, decades)
  (network, model) = (network_of(size, edges), Model(size, edges))

  var fixed = List<(Int, F64)>(), injected = List<(Int, F64)>()
  for node in 0..size {
    if model.piece_of(node)[0] == node or rng.chance(0.1) { fixed.push((node, rng.float())) }
    if seed % 2 == 0 and rng.chance(0.1) { injected.push((node, rng.float())) }
  }

  outcome = solve(network, fixed, injected, options)
  expect_honest(network, fixed, injected, outcome.best_effort())
  expect_ohms_law(network, outcome.best_effort(), may_overflow: outcome is :unconverged(_))
  :converged(solution) = outcome else return false
  expect_values(solution.values, model.values(Map.of_pairs(fixed), injected))
  true
}

test "conductances that range over 18 powers of ten converge to the model's values" {
  expect try_against_model(each(0..100), each(1.0, 9.0, 18.0))
}

test "with wilder conductances, whatever is called converged is right" {
  _ = try_against_model(each(0..100), each(40.0, 100.0, 300.0))
}

test "with few iterations, whatever is called converged is right" {
  _ = try_against_model(each(0..100), 3.0, Options { max_iterations: each(0, 2, 12) })
}

test "any floats at all get a refusal or an honest answer" (
  links: List<(Node, Node, F64)>,
  held: List<(Node, F64)>,
  sources: List<(Node, F64)>,
) {
  network = network_of(
    7,
    links
      .filter(link => link.2.is_finite())
      .map(((from, to, size)) => (Int(from), Int(to), size.abs())),
  )
  fixed = held.map(((node, value)) => (Int(node), value))
  injected = sources.map(((node, flow)) => (Int(node), flow))
  outcome = solve(network, fixed, injected) catch _ { return }
  expect_honest(network, fixed, injected, outcome.best_effort())
  if outcome is :converged(solution) {
    expect (solution.values + solution.flows + [solution.residual]).all(
      number => number.is_finite()
    )
  }
}

// A grid, numbered row by row, whose nodes all leak to one more node.
fn leaky_strip(width: Size, length: Size, leak: F64) -> List<(Int, Int, F64)> {
  var edges = List<(Int, Int, F64)>()
  drain = width * length
  for node in 0..drain {
    if node % width < width - 1 { edges.push((node, node + 1, 1.0)) }
    if node + width < drain { edges.push((node, node + width, 1.0)) }
    edges.push((node, drain, leak))
  }

  edges
}

test "a concentration that decays along a strip stays from 0 to 1" {
  network = network_of(401, leaky_strip(4, 100, 0.1))
  (source, second) = each((1.0, 0.6127055062), (0.0, 0.3872944938))
  fixed = [(0, source), (400, 1.0 - source)]
  solution = solve(network, fixed).or_fail()
  expect solution.values[1].is_near(second, 1e-9)
  expect solution.values.all(value => 0.0 <= value <= 1.0)
  expect_honest(network, fixed, [], solution)
  expect_ohms_law(network, solution)
}

test "an injection can still take a value outside the fixed ones" {
  network = network_of(401, leaky_strip(4, 100, 0.1))
  solution = solve(network, [(0, 1.0), (400, 0.0)], [(399, -1.0)]).or_fail()
  expect solution.values[399].is_near(-1.1247545506, 1e-9)
}

// solve's claim leaves out injections that cancel, and doesn't say that the answer converges.
test "where injections add up to nothing, values converge between their own piece's fixed ones" (
  seed: u32,
) {
  var rng = random.new(seed)
  (width, length) = (3 + rng.below(3), 20 + rng.below(40))
  drain = width * length
  other_piece = (drain + 1, drain + 2, 1.0)
  network = network_of(drain + 3, leaky_strip(width, length, 5.0 * rng.float()) + [other_piece])
  (source, sink) = (rng.float() - 0.5, rng.float() - 0.5)
  fixed = [(0, source), (drain, sink), (drain + 1, 100.0 * sink)]
  node = rng.below(drain)
  injected = [(0, 3.0), (node, 5.0), (node, -5.0), (rng.below(drain), 0.0), (drain + 2, -1.0)]

  for tolerance in [0.5, 1e-4, 1e-10] {
    solution = solve(network, fixed, injected, Options { tolerance }).or_fail()
    expect solution.values[..drain].all(value => min(source, sink) <= value <= max(source, sink))
    expect_honest(network, fixed, injected, solution)
    expect_ohms_law(network, solution)
  }
}
