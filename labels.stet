// Fills in unknown labels by the harmonic method of Zhu, Ghahramani and Lafferty. A label's score
// at a node is the node's value when that label's nodes are held at 1, and the other known ones
// at 0.

part of resistors

pub data Guess<Label: Owned> {
  label: Label,
  // The chance that a random walk from the node meets this label before any other.
  confidence: F64,
}

// Returns the likeliest label for each node, or none for a node that has no route to a known one.
// `known` pairs a node with its label, which it keeps.
pub fn fill_labels<Label: Key + Copy + Owned>(
  network: Network,
  known: [(Int, Label)],
  options: Options = Options {},
) -> Outcome<List<Guess<Label>?>> fails Invalid {
  // Labels are ranked in the order that they first appear.
  var ranks = Map<Label, Int>(), known_ranks = List<Int?>.filled(network.node_count(), none)
  for (node, label) in known {
    network.check_node(node)
    rank = ranks.get_or_insert(label, ranks.size)
    if known_ranks[node] is some(earlier) and earlier != rank { fail :conflict(node) }
    known_ranks[node] = rank
  }

  (ranked, is_converged) = guess_ranks(network, known_ranks, options)
  labels = ranks.keys()
  guesses = ranked.map(found => found.map(guess => Guess {
    label: labels[guess.label],
    confidence: guess.confidence,
  }))

  Outcome.of(guesses, is_converged)
}

// Also returns whether every score converged.
fn guess_ranks(network: Network, known: [Int?], options: Options) -> (List<Guess<Int>?>, Bool) {
  var guesses = known.map(rank => rank.map(label => Guess { label, confidence: 1.0 }))
  var is_converged = true
  for found in take region.regions_of(network, known.map(rank => rank is not none)) {
    var free = found
    border = free.border.map(node => known[node] else panic("only known nodes are held"))
    nothing = List.filled(free.nodes.size, Wide(0.0))

    // A label that isn't on the border has a score of 0 throughout the region.
    for label in Set.of(border).keys().sorted() {
      scores =
        free.settle(border.map(rank => if rank == label { 1.0 } else { 0.0 }), nothing, options)
      is_converged = is_converged and scores.is_converged
      for at, node in free.nodes {
        // A score can stray past 0 or 1 by its error, and a chance can't.
        confidence = scores.values[at].rounded.clamp(0.0, 1.0)
        if guesses[node] is some(best) and not (confidence > best.confidence) { continue }
        guesses[node] = Guess { label, confidence }
      }
    }
  }

  (guesses, is_converged)
}
