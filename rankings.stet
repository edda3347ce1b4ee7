// Lists, at each node, all the labels that a walk from it could meet first.

part of resistors

// Returns each node's labels in order, with their scores. The first is the one that `fill_labels`
// gives, and each later one would win among those left. A node that has no route to a known one has
// none.
pub fn rank_labels<Label: Key + Copy + Owned>(
  network: Network,
  known: [(Int, Label)],
  options: Options = Options {},
) -> Outcome<List<List<Guess<Label>>>> fails Invalid {
  (known_ranks, labels) = rank_known(network, known)
  (ranked, is_converged) = order_ranks(network, known_ranks, options)
  rankings = ranked.map(found => found.map(guess => Guess {
    label: labels[guess.label],
    confidence: guess.confidence,
  }))

  Outcome.of(rankings, is_converged)
}

// Also returns whether every ranking converged.
fn order_ranks(
  network: Network,
  known: [Int?],
  options: Options,
) -> (List<List<Guess<Int>>>, Bool) {
  require known.size == network.node_count()

  var rankings = known.map(ranking_of_known), is_converged = true
  for found in take region.regions_of(network, known.map(rank => rank is not none)) {
    scored = Scores(found, known, options)
    is_converged = is_converged and scored.is_converged
    for at, node in scored.nodes { rankings[node] = order_at(scored, at, options.tolerance) }
  }

  (rankings, is_converged)
}

fn ranking_of_known(rank: Int?) -> List<Guess<Int>> {
  if rank is some(label) { [Guess { label, confidence: 1.0 }] } else { [] }
}

// Ranks the labels at the node that has this position in a region.
fn order_at(scored: Scores, position: Int, tolerance: Tolerance) -> List<Guess<Int>> {
  own = scored.at(position)
  var left = Ranking(own, tolerance), guesses = List<Guess<Int>>()
  guesses.reserve(own.size)
  for _ in own {
    winner = left.winner()
    left.remove(winner)
    guesses.push(Guess { label: scored.labels[winner], confidence: own[winner].rounded })
  }

  guesses
}
