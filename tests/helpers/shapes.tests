// Networks that several tests use.

import random
import resistors { Edge, Network }

pub fn network_of(node_count: Size, edges: [(Int, Int, F64)]) -> Network {
  Network(node_count, edges.map(((from, to, conductance)) => Edge { from, to, conductance }))
}

// The triples that `network_of` takes, as the model and the exact solver do too.
pub fn triples_of(network: Network) -> List<(Int, Int, F64)> {
  network.edges.map(edge => (edge.from, edge.to, edge.conductance))
}

// Adds `offset` to each node's number, to make room for others before them.
pub fn shifted(edges: [(Int, Int, F64)], offset: Int) -> List<(Int, Int, F64)> {
  edges.map(((from, to, conductance)) => (from + offset, to + offset, conductance))
}

pub fn path(size: Size) -> Network {
  network_of(size, List.filled_by(size - 1, node => (node, node + 1, 1.0)))
}

// A square grid, numbered row by row. `conductance` is given an edge's two ends.
pub fn grid(side: Size, conductance: fn(Int, Int) -> F64) -> Network {
  var edges = List<(Int, Int, F64)>()
  for node in 0..side * side {
    if node % side < side - 1 { edges.push((node, node + 1, conductance(node, node + 1))) }
    if node / side < side - 1 {
      edges.push((node, node + side, conductance(node, node + side)))
    }
  }

  network_of(side * side, edges)
}

// Edges between random nodes, whose conductances range over this many powers of ten.
pub fn random_edges(edit rng: random.Rng, node_count: Size, decades: F64) -> List<(Int, Int, F64)> {
  var edges = List<(Int, Int, F64)>()
  for _ in 0..rng.below(4 * node_count) {
    conductance = if rng.chance(0.05) { 0.0 } else { 10.0.pow(decades * (rng.float() - 0.5)) }
    edges.push((rng.below(node_count), rng.below(node_count), conductance))
  }

  edges
}

// A ring of random links, each to one of the next `reach` nodes. Its first half is doubled into a
// left and a right that mirror each other, so the left, the right and the rest have `size` nodes
// each, in that order.
//
// Tests name seeds whose networks are hard for the solver. So this and its callers have to keep
// drawing the same numbers in the same order.
fn mirrored_ring(edit rng: random.Rng, size: Size, reach: Int) -> List<(Int, Int, F64)> {
  var edges = List<(Int, Int, F64)>()
  for _ in 0..6 * size {
    a = rng.below(2 * size)
    b = (a + 1 + rng.below(reach)) % (2 * size)
    left = [a, b].map(at => if at < size { at } else { size + at })
    edges.extend([(size + a, size + b, 1.0), (left[0], left[1], 1.0)])
  }

  edges
}

// Returns a mirrored ring, and a known node for each label. Labels 0 and 1 hang from its left and
// its right, so their scores are equal on paper at the nodes from `2 * size` up to `3 * size`.
pub fn ring_with_labels(seed: Int, size: Size, label_count: Size) -> (Network, List<(Int, Int)>) {
  var rng = random.new(seed)
  var edges = mirrored_ring(edit rng, size, if size > 10 { 6 } else { 4 })

  // The two sides then get different errors.
  rng.shuffle(edit edges)

  tied = rng.below(size)
  edges.extend([(tied, 3 * size, 1.0), (tied + size, 3 * size + 1, 1.0)])
  for label in 2..label_count {
    edges.push((2 * size + rng.below(size), 3 * size + label, F64(1 + rng.below(3))))
  }

  known = List.filled_by(label_count, label => (3 * size + label, label))
  (network_of(3 * size + label_count, edges), known)
}

// Nodes 0 and 1 are tied to a mirrored ring's left and right, so their chances are equal from node
// `2 + 2 * size` on. A shortcut between them carries nearly all of the flow, so the solver can stop
// as soon as its estimate of the values' errors allows.
pub fn ring_with_shortcut(seed: Int, size: Size) -> Network {
  var rng = random.new(seed)
  var edges = shifted(mirrored_ring(edit rng, size, 4), 2)
  (tied, shortcut) = (2 + rng.below(size), 2 + 3 * size)
  edges.extend([(0, tied, 10.0), (1, tied + size, 10.0)])
  edges.extend([(0, shortcut, 1e6), (1, shortcut, 1e6), (shortcut - 1, shortcut, 1e-3)])
  network_of(shortcut + 1, edges)
}
