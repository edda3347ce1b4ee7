// The scores of the labels that a walk from a region's nodes could meet first.

import ./solver/region { Options, Region }
import ./solver/wide { Wide }

// Scores that are equal on paper are only found to be tied if their errors add up to less than the
// tolerance. Converging leaves each an estimated quarter of it, but that estimate has been seen to
// be several times too low.
pub const score_sharpness = 16.0

pub type Scores {
  pub readonly nodes: List<Int>,
  // The ranks of the labels on the region's border, in order.
  pub readonly labels: List<Int>,
  // One for each label.
  columns: List<Column>,
  pub readonly is_converged: Bool,
}

// A label's chance at each of the region's nodes.
type Column { chances: List<Wide> }

// `known` has the rank of each known node's label.
pub fn Scores.new(take free: Region, known: [Int?], options: Options) -> Scores {
  border = free.border.map(node => known[node] else panic("only known nodes are held"))
  nothing = List.filled(free.nodes.size, Wide(0.0))
  labels = Set.of(border).keys().sorted()

  var columns = List<Column>(), is_converged = true
  for label in labels {
    held = border.map(rank => if rank == label { 1.0 } else { 0.0 })
    var settled = free.settle(held, nothing, options)
    free.sharpen(edit settled, held, nothing, options, score_sharpness)
    is_converged = is_converged and settled.progress.is_converged
    columns.push(Column { chances: settled.values.map(as_chance) })
  }

  Scores { nodes: free.nodes, labels, columns, is_converged }
}

// Each label's score at the node that has this position in `nodes`.
pub fn Scores.at(self, position: Int) -> List<Wide> {
  @columns.map(column => column.chances[position])
}

// A score can stray past 0 or 1 by its error, and a chance can't.
pub fn as_chance(score: Wide) -> Wide {
  if 0.0 <= score.rounded <= 1.0 { score } else { Wide(score.rounded.clamp(0.0, 1.0)) }
}
