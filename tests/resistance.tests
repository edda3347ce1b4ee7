import random
import resistors { Edge, Invalid, Network, Options, resistance }
import ./exact { solve_exactly }
import ./helpers/shapes { grid, network_of, random_edges }
import ./model { Model }

fn ohms(network: Network, from: Int, to: Int) -> F64 { resistance(network, from, to).or_fail() }

test "resistances add in series, and conductances in parallel" {
  expect ohms(network_of(3, [(0, 1, 0.5), (1, 2, 0.25)]), 0, 2) == 6.0
  expect ohms(network_of(2, [(0, 1, 1.0), (0, 1, 3.0)]), 0, 1) == 0.25
}

test "a cube of one-ohm edges has its known resistances, in any unit" {
  unit = each(1.0, 1e-250, 1e250)
  var edges = List<(Int, Int, F64)>()
  for node in 0..8 {
    for bit in [1, 2, 4] {
      if node & bit == 0 { edges.push((node, node | bit, unit)) }
    }
  }

  (corner, expected) = each((1, 7.0 / 12.0), (3, 3.0 / 4.0), (7, 5.0 / 6.0))
  expect (ohms(network_of(8, edges), 0, corner) * unit).is_near(expected, 1e-10)
}

test "a node is 0 from itself, and infinitely far from another piece" {
  network = network_of(4, [(0, 1, 1.0), (1, 2, 0.0), (2, 3, 1.0)])
  expect ohms(network, 1, 1) == 0.0 and ohms(network, 1, 2) == F64.infinity()
}

test "a resistance too large for a float is unconverged, and isn't taken for a missing route" {
  expect resistance(network_of(3, [(0, 1, 1e-308), (1, 2, 1e-308)]), 0, 2) is :unconverged(_)
}

test "an unknown node is refused" {
  expect resistance(network_of(2, []), 0, 2) fails Invalid.no_such_node(2)
  expect resistance(network_of(2, []), -1, 0) fails Invalid.no_such_node(-1)
}

test "too few iterations are marked unconverged" {
  expect resistance(grid(10, (_, _) => 1.0), 0, 99, Options { max_iterations: 2 })
    is :unconverged(_)
}

test "an unconverged resistance is still an estimate" {
  plate = grid(10, (_, _) => 1.0)
  rough = resistance(plate, 0, 99, Options { max_iterations: 2 }).best_effort()
  expect rough.is_near(ohms(plate, 0, 99), 0.5)
}

test "it's symmetric, and another route never raises it" {
  var rng = random.new(each(0..40))
  network = network_of(12, random_edges(edit rng, 12, 4.0))
  extra = Edge { from: rng.below(12), to: rng.below(12), conductance: 1.0 }
  before = ohms(network, 0, 1)
  expect ohms(network, 1, 0) <= before * (1.0 + 1e-9)
    and before <= ohms(network, 1, 0) * (1.0 + 1e-9)
  expect ohms(Network(12, network.edges + [extra]), 0, 1) <= before * (1.0 + 1e-9)
}

// Foster's theorem
test "each edge's conductance times its resistance adds up to one less than the nodes" {
  network = grid(6, (from, to) => F64(1 + from * to % 7))
  shares = network.edges.map(edge => edge.conductance * ohms(network, edge.from, edge.to))
  expect shares.sum().is_near(35.0, 1e-8)
}

test "a converged resistance is the true one, and up to 15 powers of ten it converges" (seed: u32) {
  var rng = random.new(seed)
  for decades in [1.0, 15.0, 40.0, 300.0] {
    edges = random_edges(edit rng, 10, decades)
    (from, to) = (rng.below(10), rng.below(10))
    :converged(found) = resistance(network_of(10, edges), from, to) else {
      expect decades > 15.0
      continue
    }

    piece = Model(10, edges).piece_of(to)
    if not piece.has(from) {
      expect found == F64.infinity()
      continue
    }

    held =
      List.filled_by(10, node => (node, 0.0)).filter(pair => pair.0 == to or not piece.has(pair.0))
    exact = solve_exactly(10, edges, held, [(from, 1.0)]).values[from]
    expect found.is_near(exact, 1e-10 * exact)
  }
}
