import ./network { Edge }

// Its pieces are 0-4-2, 1-5 and 3.
fn three_pieces() -> Network {
  Network(6, [(0, 4), (4, 2), (5, 1)].map(((from, to)) => Edge { from, to, conductance: 1.0 }))
}

fn grounded(fixed: [(Int, F64)], injected: [(Int, F64)]) -> List<Int> {
  network = three_pieces()
  Grounding(network, Conditions(network, fixed, injected)).nodes
}

test "a piece with no fixed value is grounded at its lowest node" {
  expect grounded([(5, 1.0)], [(1, 7.0), (4, 2.0), (2, -2.0)]) == [0, 3]
}

test "every unbalanced piece is refused, with exactly its nodes" {
  pieces = [
    Piece { nodes: [0, 2, 4], net_injection: 2.0 },
    Piece { nodes: [3], net_injection: -2.0 },
  ]
  expect grounded([], [(4, 2.0), (3, -2.0)]) fails Unbalanced { pieces }
  expect "{Unbalanced { pieces: pieces[..1] }}"
    == "nodes [0, 2, 4] have no fixed value, and a net injection of 2"
}

test "a node that's fixed twice to one value anchors its piece as if it were fixed once" {
  expect grounded([(0, 1.0), (0, 1.0)], []) == [1, 3]
}
