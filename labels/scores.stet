// The scores of the labels that a walk from a region's nodes could meet first.

import ../solver/region { Options, Region, Settled }
import ../solver/wide { Wide }

// Two scores may each be off by several times their estimated error.
pub const blur_per_error = 8.0

pub type Scores {
  pub readonly nodes: List<Int>,
  // The labels on the region's border, in order.
  pub readonly labels: List<Int>,
  // Each label's chances, which may stray past 0 or 1.
  pub readonly columns: List<Settled>,
}

// Each label's score at one node, and how far apart errors could put two that are equal on paper.
// Scores that didn't converge are taken as they are, so they have no blur.
pub data Row { scores: List<Wide>, blur: F64, is_converged: Bool }

pub fn Scores.new(edit free: Region, known: [Int?], options: Options) -> Scores {
  claim are_of(result.nodes, result.labels, old free, known)

  labels = Set.of(border_labels(free, known)).keys().sorted()
  nothing = List.filled(free.nodes.size, Wide(0.0))
  columns = labels.map(label => free.settle(held_for(label, free, known), nothing, options))
  Scores { nodes: free.nodes, labels, columns }
}

// `sharpness` has one for each label.
pub fn Scores.sharpen(edit self, free: Region, known: [Int?], options: Options, sharpness: [F64]) {
  claim @nodes == old @nodes and @labels == old @labels

  for at, label in @labels {
    free.sharpen(edit @columns[at], held_for(label, free, known), options, sharpness[at])
  }
}

// The plain scores at the node that has this position in `nodes`.
pub fn Scores.row(self, position: Int) -> Row {
  var error = 0.0, is_converged = true
  for column in @columns {
    error = max(error, column.verdict.worst_error)
    is_converged = is_converged and column.verdict.is_converged
  }

  Row {
    scores: @columns.map(column => as_chance(column.values[position])),
    blur: if is_converged { blur_per_error * error } else { 0.0 },
    is_converged,
  }
}

pub fn border_labels(free: Region, known: [Int?]) -> List<Int> {
  free.border.map(node => known[node] else panic("only known nodes are held"))
}

fn held_for(label: Int, free: Region, known: [Int?]) -> List<F64> {
  free.border.map(node => if known[node] == label { 1.0 } else { 0.0 })
}

// A score can stray past 0 or 1 by its error, and a chance can't.
pub fn as_chance(score: Wide) -> Wide {
  if 0.0 <= score.rounded <= 1.0 { score } else { Wide(score.rounded.clamp(0.0, 1.0)) }
}

// These are the region's nodes, and labels from its border. There's one if it has a border.
pub spec fn are_of(nodes: [Int], labels: [Int], free: Region, known: [Int?]) -> Bool {
  nodes == free.nodes and (labels.size > 0 or free.border.size == 0) and every label in labels {
    any node in free.border { 0 <= node < known.size and known[node] == label }
  }
}
