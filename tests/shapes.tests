// Networks that several tests use.

import random
import resistors { Edge, Network }

pub fn network_of(node_count: Size, edges: [(Int, Int, F64)]) -> Network {
  Network(node_count, edges.map(((from, to, conductance)) => Edge { from, to, conductance }))
}

// A square grid, numbered row by row. `conductance` is given an edge's two ends.
pub fn grid(side: Size, conductance: fn(Int, Int) -> F64) -> Network {
  var edges = List<(Int, Int, F64)>()
  for node in 0..side * side {
    if node % side < side - 1 { edges.push((node, node + 1, conductance(node, node + 1))) }
    if node / side < side - 1 {
      edges.push((node, node + side, conductance(node, node + side)))
    }
  }

  network_of(side * side, edges)
}

pub fn are_near(found: [F64], expected: [F64], tolerance: F64 = 1e-9) -> Bool {
  found.size == expected.size
    and every at, number in found { number.is_near(expected[at], tolerance) }
}

// Edges between random nodes, whose conductances range over this many powers of ten.
pub fn random_edges(edit rng: random.Rng, node_count: Size, decades: F64) -> List<(Int, Int, F64)> {
  var edges = List<(Int, Int, F64)>()
  for _ in 0..rng.below(4 * node_count) {
    conductance = if rng.chance(0.05) { 0.0 } else { 10.0.pow(decades * (rng.float() - 0.5)) }
    edges.push((rng.below(node_count), rng.below(node_count), conductance))
  }

  edges
}

// A ring of random links, with its first half doubled into a left and a right that mirror each
// other. Returns it and a known node for each label. Labels 0 and 1 hang from those two halves, so
// their scores are equal on paper at the nodes from `2 * size` up to `3 * size`.
pub fn mirrored(seed: Int, size: Size, label_count: Size) -> (Network, List<(Int, Int)>) {
  var rng = random.new(seed), edges = List<(Int, Int, F64)>()
  for _ in 0..6 * size {
    a = rng.below(2 * size)
    b = (a + 1 + rng.below(if size > 10 { 6 } else { 4 })) % (2 * size)
    left = [a, b].map(at => if at < size { at } else { size + at })
    edges.extend([(size + a, size + b, 1.0), (left[0], left[1], 1.0)])
  }

  // The two sides then get different errors.
  rng.shuffle(edit edges)

  tied = rng.below(size)
  edges.extend([(tied, 3 * size, 1.0), (tied + size, 3 * size + 1, 1.0)])
  for label in 2..label_count {
    edges.push((2 * size + rng.below(size), 3 * size + label, F64(1 + rng.below(3))))
  }

  known = List.filled_by(label_count, label => (3 * size + label, label))
  (network_of(3 * size + label_count, edges), known)
}
