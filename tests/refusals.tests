// Rule 4: which pieces are refused, and how invalid input is. allowance.tests has the edges of the
// allowance for rounding.

import resistors { Invalid, Piece, Unbalanced, solve }
import ./helpers/checks { are_near, expect_honest, expect_ohms_law }
import ./helpers/shapes { network_of, path }
import ./model { Model }

test "an unbalanced piece is refused, though an open edge leads to a fixed node" {
  network = network_of(4, [(3, 1, 1.0), (1, 0, 0.0), (0, 2, 1.0)])
  pieces = [Piece { nodes: [1, 3], net_injection: 0.5 }]
  expect solve(network, fixed: [(0, 1.0)], injected: [(3, 0.5), (2, 1.0)]) fails Unbalanced {
    pieces,
  }
}

test "whole numbers that are off by one are refused, however many there are" {
  (size, amount) = each((2, 1e15), (1000, 1e10))
  network = path(size)
  injected = List.filled_by(size, node => (node, if node % 2 == 0 { amount } else { -amount }))
  pieces = [Piece { nodes: List.filled_by(size, node => node), net_injection: 1.0 }]
  expect solve(network, injected: injected + [(1, 1.0)]) fails Unbalanced { pieces }
}

test "the allowance for rounding can hide a real imbalance, which shows in the residual" {
  network = network_of(3, [(0, 1, 1.0), (1, 2, 1.0)])
  solution = solve(network, injected: [(0, 1e40), (1, 1.0), (2, -1e40)]).or_fail()
  expect solution.residual.is_near(1.0, 1e-9)
}

type Node = Int where 0 <= it < 7
type Small = Int where -2 <= it <= 2

test "a small network is solved or refused as the model says" (
  links: List<(Node, Node, Small)>,
  held: List<Node>,
  sources: List<(Node, Small)>,
  chosen: List<Node>,
) {
  edges = links.map(((from, to, size)) => (Int(from), Int(to), F64(size.abs())))
  fixed = held.map(node => (Int(node), F64(node % 3) - 0.7))
  injected = sources.map(((node, flow)) => (Int(node), F64(flow)))
  references = each(List<Int>(), chosen.map(node => Int(node)))
  (network, model) = (network_of(7, edges), Model(7, edges))

  var pieces = List<Piece>(), grounded = List<Int>()
  for node in 0..7 {
    nodes = model.piece_of(node)
    if nodes[0] != node or fixed.any(pair => nodes.has(pair.0)) { continue }
    net_injection = injected.filter(pair => nodes.has(pair.0)).map(pair => pair.1).sum()
    if net_injection == 0.0 {
      grounded.push(references.first_where(reference => nodes.has(reference)) else node)
    } else {
      pieces.push(Piece { nodes, net_injection })
    }
  }

  if not pieces.is_empty() {
    expect solve(network, fixed, injected, references: references) fails Unbalanced { pieces }
    return
  }

  solution = solve(network, fixed, injected, references: references).or_fail()
  expect solution.grounded == grounded.sorted()
  expect_honest(network, fixed, injected, solution)
  expect_ohms_law(network, solution)
  expect are_near(
    solution.values,
    model.values(Map.of_pairs(fixed + grounded.map(node => (node, 0.0))), injected),
  )
}

fn why_invalid(fixed: [(Int, F64)], injected: [(Int, F64)], references: [Int]) -> Text {
  _ = solve(path(3), fixed, injected, references: references) catch Invalid(reason) {
    return "{reason}"
  }

  panic("it wasn't refused")
}

test "a refusal names a bad fixed value first, then an injection, and then a reference" {
  injected = [(1, F64.infinity())]
  expect why_invalid([(0, 1.0), (0, 2.0)], injected, [7])
    == "node 0 is given two different values or labels"
  expect why_invalid([(0, 1.0)], injected, [7])
    == "the value or flow that's given for node 1 isn't finite"
  expect why_invalid([(0, 1.0)], [], [7]) == "the network has no node 7"
}

test "a refusal names the edge whose conductance is negative" {
  refusal = Invalid.bad_conductance(1)
  expect network_of(3, [(0, 1, 1.0), (1, 2, -1.0)]) fails refusal
  expect "{refusal}" == "the conductance of edge 1 is negative or isn't finite"
}
