// Lists, at each node, all the labels that a walk from it could meet first.

part of resistors

// Returns each node's labels in order, with their scores. The first is the one that `fill_labels`
// gives, and each later one would win among those left. A node that has no route to a known one has
// none.
pub fn rank_labels<Label: Key + Copy + Owned>(
  network: Network,
  known: [(Int, Label)],
  options: Options = Options {},
  scoring: Scoring = :plain,
) -> Outcome<List<List<Guess<Label>>>> fails Invalid {
  (known_ranks, labels) = rank_known(network, known)
  (ranked, is_converged) = order_ranks(network, known_ranks, options, scoring)
  rankings = ranked.map(found => found.map(guess => Guess {
    label: labels[guess.label],
    confidence: guess.confidence,
  }))

  Outcome.of(rankings, is_converged)
}

// Also returns whether every ranking converged.
fn order_ranks(
  network: Network,
  known: [Int?],
  options: Options,
  scoring: Scoring,
) -> (List<List<Guess<Int>>>, Bool) {
  require known.size == network.node_count()

  var rankings = known.map(ranking_of_known), is_converged = true
  regions = region.regions_of(network, known.map(rank => rank is not none))
  match scoring {
    :plain => for found in take regions {
      has_converged = rank_plainly(found, known, options, edit rankings)
      is_converged = is_converged and has_converged
    }
    :balanced => {
      // A label's mass isn't known until every region of its piece has been scored.
      var masses = Masses(network, known), all = List<Scores>()
      for found in take regions { all.push(masses.score(found, known, options)) }
      for scored in take all {
        has_converged = rank_balanced(scored, masses, options.tolerance, edit rankings)
        is_converged = is_converged and has_converged
      }
    }
  }

  (rankings, is_converged)
}

fn ranking_of_known(rank: Int?) -> List<Guess<Int>> {
  if rank is some(label) { [Guess { label, confidence: 1.0 }] } else { [] }
}

// This is for telling close scores from equal ones, where the edge of a tie falls between them.
const doubt_sharpness = 1e4 * score_sharpness

// Ranks the labels at each of a region's nodes, and returns whether every ranking converged.
fn rank_plainly(
  take free: region.Region,
  known: [Int?],
  options: Options,
  edit rankings: [List<Guess<Int>>],
) -> Bool {
  var scored = Scores(edit free, known, options), doubtful = List<Int>(), is_converged = true
  if scored.labels.is_empty() { return true }

  // These are then the very scores that filling uses.
  scored.sharpen(free, known, options, List.filled(scored.labels.size, score_sharpness))
  for at, node in scored.nodes {
    row = scored.row(at)
    winner = Ranking(row.scores, options.tolerance).winner()
    rankings[node] = [
      Guess { label: scored.labels[winner], confidence: row.scores[winner].rounded },
    ]
    if complete(edit rankings[node], scored.labels, row, options.tolerance) != :clear {
      doubtful.push(at)
    }

    is_converged = is_converged and row.is_converged
  }

  if doubtful.is_empty() { return is_converged }

  scored.sharpen(free, known, options, List.filled(scored.labels.size, doubt_sharpness))
  for at in doubtful {
    // The first place stands, since it has to be the one that filling gives.
    edit guesses = rankings[scored.nodes[at]]
    guesses.truncate(1)
    order = complete(edit guesses, scored.labels, scored.row(at), options.tolerance)
    is_converged = is_converged and order != :unsafe
  }

  is_converged
}

// Ranks the labels at each of a region's nodes, and returns whether every ranking converged.
fn rank_balanced(
  scored: Scores,
  masses: Masses,
  tolerance: Tolerance,
  edit rankings: [List<Guess<Int>>],
) -> Bool {
  if scored.labels.is_empty() { return true }

  var is_converged = true
  own_masses = masses.in_region(scored)
  for at, node in scored.nodes {
    row = balance.row(scored, own_masses, at, tolerance)
    order = complete(edit rankings[node], scored.labels, row, tolerance)
    is_converged = is_converged and row.is_converged and order != :unsafe
  }

  is_converged
}

// The rule for ties may put a label ahead of an earlier one that could be equal to it on paper. If
// it did, the order was either mended or is unsafe.
type Order = clear | mended | unsafe

// Adds the rest of a node's labels to a ranking that has at most its first place.
fn complete(
  edit guesses: List<Guess<Int>>,
  labels: [Int],
  row: Row,
  tolerance: Tolerance,
) -> Order {
  var left = Ranking(row.scores, tolerance), is_clear = true, is_safe = true
  blur = min(row.blur, tolerance / 2.0)
  if guesses.first() is some(first) {
    at = labels.find(first.label) else panic("the winner is one of the labels")
    left.remove(at)
    is_safe = not row.scores[..at].any(score => score.minus(row.scores[at]).rounded.abs() < blur)
  }

  guesses.reserve(labels.size - guesses.size)
  while guesses.size < labels.size {
    winner = left.winner()
    safe = left.safe_winner(winner, blur)
    is_clear = is_clear and safe == winner
    is_safe = is_safe and safe is not none

    at = safe else winner
    left.remove(at)
    guesses.push(Guess { label: labels[at], confidence: row.scores[at].rounded })
  }

  if not is_safe { :unsafe } else if is_clear { :clear } else { :mended }
}
