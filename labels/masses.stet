// Balances the labels, by dividing each one's chances by its mass. That's the sum of its chances
// over a connected piece, so it's at least 1 and at most the piece's size.
//
// Dividing magnifies errors. A light label's chance can be a large part of a balanced score while
// it's still far below the tolerance, and its mass collects the errors of all the piece's nodes.

import math
import ../network { Network }
import ../solver/region { Options, Region, Settled, Tolerance }
import ../solver/wide { Wide }
import ./numbering { can_meet }
import ./row { Row }
import ./scores { Scores, are_of, as_chance, regions_between }

// `error` estimates the most that `total` is off by.
pub type Mass { total: Wide = Wide(0.0), error: F64 = 0.0 }

pub type Masses {
  // The number of each node's piece, and the size of each piece.
  pieces: List<Int>,
  sizes: List<Int>,
  // The key is a piece's number and a label's.
  by_label: Map<(Int, Int), Mass>,
}

// Scores every region, and finds the masses to balance them by. A label's mass isn't known until
// every region of its piece has been scored.
pub fn score_with_masses(
  network: Network,
  known: [Int?],
  options: Options,
) -> (List<Scores>, Masses) {
  require known.size == network.node_count()

  claim every scored in result.0 { can_meet(scored.nodes, scored.labels, network, known) }
  claim every node, label in known {
    label is not none or any scored in result.0 { scored.nodes.has(node) }
  }

  regions = regions_between(network, known)
  spec all = regions
  var masses = Masses(network, known), scored = List<Scores>()
  for at, free in take regions {
    invariant scored.size == at
      and every done, found in scored { are_of(found.nodes, found.labels, all[done], known) }

    scored.push(masses.score(free, known, options))
  }

  (scored, masses)
}

// Counts just the known nodes.
fn Masses.new(network: Network, known: [Int?]) -> Masses {
  var masses = Masses { pieces: List.filled(known.size, 0), sizes: [], by_label: Map() }
  for piece, nodes in network.pieces(List.filled(known.size, false)) {
    masses.sizes.push(nodes.size)
    for node in nodes {
      masses.pieces[node] = piece
      label = known[node] else continue
      edit mass = masses.by_label.get_or_insert((piece, label), Mass {})
      mass.total = mass.total.plus(Wide(1.0))
    }
  }

  masses
}

// This allows for a poor estimate of a mass, and keeps the blur at the edge of a tie narrow.
const spare_sharpness = 100.0

// Finds a region's chances, sharply enough to be balanced, and adds them to their labels' masses.
fn Masses.score(edit self, take free: Region, known: [Int?], options: Options) -> Scores {
  claim are_of(result.nodes, result.labels, old free, known)

  piece = @pieces[free.nodes[0]]
  var scored = Scores(edit free, known, options)

  // An error in a chance grows by at most the piece's size over its label's mass, and the errors of
  // all the labels at a node add up.
  for_unit_mass = F64(@sizes[piece]) * (F64(scored.labels.size) + spare_sharpness)
  sharpness = List.filled_by(scored.labels.size, at => {
    counted = @by_label[(piece, scored.labels[at])].total.rounded
    for_unit_mass / (counted + least_sum(scored.columns[at]))
  })

  scored.sharpen(free, known, options, sharpness)
  for at, label in scored.labels {
    edit mass = @by_label[(piece, label)]
    mass = mass.with_chances(scored.columns[at])
  }

  scored
}

// About the least that a label's true chances in a region could add up to.
fn least_sum(column: Settled) -> F64 {
  sum = math.sum_of(column.values, chance => chance.rounded)
  max(sum - column.verdict.worst_error * F64(column.values.size), 0.0)
}

// The mass of each of a region's labels.
pub fn Masses.in_region(self, scored: Scores) -> List<Mass> {
  scored.labels.map(label => @by_label[(@pieces[scored.nodes[0]], label)])
}

fn Mass.with_chances(self, column: Settled) -> Mass {
  Mass {
    total: @total.plus(sum_of_chances(column.values)),
    error: @error + column.verdict.worst_error * F64(column.values.size),
  }
}

// A balanced score's estimated error has to be this many times smaller than the tolerance.
const balanced_margin = 16.0

// The balanced scores at the node that has this position in a region.
pub fn balanced_row(scored: Scores, masses: [Mass], position: Int, tolerance: Tolerance) -> Row {
  claim result.labels == scored.labels

  var shares = List.filled_by(masses.size, at => {
    as_chance(scored.columns[at].values[position]).over(masses[at].total)
  })

  // Chances that are far from converged can all be 0, and then they're left so.
  total = sum_of_chances(shares)
  if total.rounded > 0.0 {
    for edit share in shares { share = as_chance(share.over(total)) }
  }

  var from_chances = 0.0, from_masses = 0.0
  for at, mass in masses {
    from_chances += scored.columns[at].verdict.worst_error / mass.total.rounded
    from_masses = max(from_masses, mass.error / mass.total.rounded)
  }

  error = from_chances / total.rounded + from_masses
  Row(scored.labels, shares, tolerance, error, error * balanced_margin <= tolerance)
}

// A score that isn't a number is left out, so that it doesn't spoil the others.
fn sum_of_chances(terms: [Wide]) -> Wide {
  var sum = Wide(0.0)
  for term in terms {
    if not term.rounded.is_nan() { sum = sum.plus(as_chance(term)) }
  }

  sum
}
