// Finds plain scores, by the harmonic method of Zhu, Ghahramani and Lafferty. The chance that a
// walk from a node meets a label first is the node's value when that label's nodes are held at 1,
// and the other known ones at 0.

import ../network { Network }
import ../solver/region { Options, Region, Settled }
import ../solver/wide { Wide }

// Two scores may each be off by several times their estimated error.
pub const blur_per_error = 8.0

// The known nodes cut the network into regions.
pub fn regions_between(network: Network, known: [Int?]) -> List<Region> {
  region.regions_of(network, known.map(label => label is not none))
}

// The labels on a region's border, in order. A walk from the region can meet no other first.
pub fn labels_around(free: Region, known: [Int?]) -> List<Int> {
  claim are_of(free.nodes, result, free, known)

  labels = free.border.map(node => known[node] else panic("only known nodes are held"))
  Set.of(labels).keys().sorted()
}

// A label's chances in a region, which may stray past 0 or 1. Filling and ranking both get theirs
// here, since a ranking has to begin with the very score that filling gives.
pub fn chances_of(label: Int, edit free: Region, known: [Int?], options: Options) -> Settled {
  claim result.values.size == free.nodes.size

  free.settle(held_for(label, free, known), [], options)
}

fn held_for(label: Int, free: Region, known: [Int?]) -> List<F64> {
  free.border.map(node => if known[node] == label { 1.0 } else { 0.0 })
}

// The chances of all the labels around a region.
pub type Scores {
  pub readonly nodes: List<Int>,
  pub readonly labels: List<Int>,
  // One for each label.
  pub readonly columns: List<Settled>,
}

// Each label's score at one node, and how far apart errors could put two that are equal on paper.
// Scores that didn't converge are taken as they are, so they have no blur.
pub data Row { scores: List<Wide>, blur: F64, is_converged: Bool }

pub fn Scores.new(edit free: Region, known: [Int?], options: Options) -> Scores {
  claim are_of(result.nodes, result.labels, old free, known)

  labels = labels_around(free, known)
  columns = labels.map(label => chances_of(label, edit free, known, options))
  Scores { nodes: free.nodes, labels, columns }
}

// `sharpness` has one for each label.
pub fn Scores.sharpen(edit self, free: Region, known: [Int?], options: Options, sharpness: [F64]) {
  claim @nodes == old @nodes and @labels == old @labels

  for at, label in @labels {
    free.sharpen(edit @columns[at], held_for(label, free, known), options, sharpness[at])
  }
}

// The plain scores at the node that has this position in `nodes`.
pub fn Scores.row(self, position: Int) -> Row {
  var error = 0.0, is_converged = true
  for column in @columns {
    error = max(error, column.verdict.worst_error)
    is_converged = is_converged and column.verdict.is_converged
  }

  Row {
    scores: @columns.map(column => as_chance(column.values[position])),
    blur: if is_converged { blur_per_error * error } else { 0.0 },
    is_converged,
  }
}

// A score can stray past 0 or 1 by its error, and a chance can't.
pub fn as_chance(score: Wide) -> Wide {
  if 0.0 <= score.rounded <= 1.0 { score } else { Wide(score.rounded.clamp(0.0, 1.0)) }
}

// These are the region's nodes, and labels from its border. There's one if it has a border.
pub spec fn are_of(nodes: [Int], labels: [Int], free: Region, known: [Int?]) -> Bool {
  nodes == free.nodes and (labels.size > 0 or free.border.size == 0) and every label in labels {
    any node in free.border { 0 <= node < known.size and known[node] == label }
  }
}
