// Finds plain scores, by the harmonic method of Zhu, Ghahramani and Lafferty. The chance that a
// walk from a node meets a label first is the node's value when that label's nodes are held at 1,
// and the other known ones at 0.

import ../network { Network }
import ../solver/region { Options, Region, Settled, Tolerance }
import ../solver/wide { Wide }
import ./row { Row }

// The known nodes cut the network into regions.
pub fn regions_between(network: Network, known: [Int?]) -> List<Region> {
  region.regions_of(network, known.map(label => label is not none))
}

// The label of each node in a region's `border`. Filling and ranking both get their labels and
// chances from this, since a ranking has to begin with the very score that filling gives.
pub type Border { by_position: List<Int> }

pub fn Border.new(free: Region, known: [Int?]) -> Border {
  Border {
    by_position: free.border.map(node => known[node] else panic("only known nodes are held")),
  }
}

// Each label once, in order. A walk from the region can meet no other first.
pub fn Border.labels(self) -> List<Int> { Set.of(@by_position).keys().sorted() }

// A label's chances in the region, which may stray past 0 or 1.
pub fn Border.chances_of(self, label: Int, edit free: Region, options: Options) -> Settled {
  free.settle(@held_for(label), [], options)
}

fn Border.held_for(self, label: Int) -> List<F64> {
  @by_position.map(given => if given == label { 1.0 } else { 0.0 })
}

// The chances of all the labels around a region.
pub type Scores {
  pub readonly nodes: List<Int>,
  pub readonly labels: List<Int>,
  // One for each label.
  pub readonly columns: List<Settled>,
}

pub fn Scores.new(edit free: Region, known: [Int?], options: Options) -> Scores {
  claim are_of(result.nodes, result.labels, old free, known)

  border = Border(free, known)
  labels = border.labels()
  columns = labels.map(label => border.chances_of(label, edit free, options))
  Scores { nodes: free.nodes, labels, columns }
}

// `sharpness` has one for each label.
pub fn Scores.sharpen(edit self, free: Region, known: [Int?], options: Options, sharpness: [F64]) {
  claim @nodes == old @nodes and @labels == old @labels

  border = Border(free, known)
  for at, label in @labels {
    free.sharpen(edit @columns[at], border.held_for(label), options, sharpness[at])
  }
}

// The plain scores at the node that has this position in `nodes`.
pub fn Scores.row(self, position: Int, tolerance: Tolerance) -> Row {
  claim result.labels == @labels

  var error = 0.0, is_converged = true
  for column in @columns {
    error = max(error, column.verdict.worst_error)
    is_converged = is_converged and column.verdict.is_converged
  }

  scores = @columns.map(column => as_chance(column.values[position]))
  Row(@labels, scores, tolerance, error, is_converged)
}

// A score can stray past 0 or 1 by its error, and a chance can't.
pub fn as_chance(score: Wide) -> Wide {
  if 0.0 <= score.rounded <= 1.0 { score } else { Wide(score.rounded.clamp(0.0, 1.0)) }
}

// These are the region's nodes, and labels from its border. There's one if it has a border.
pub spec fn are_of(nodes: [Int], labels: [Int], free: Region, known: [Int?]) -> Bool {
  nodes == free.nodes and (labels.size > 0 or free.border.size == 0) and every label in labels {
    any node in free.border { 0 <= node < known.size and known[node] == label }
  }
}
