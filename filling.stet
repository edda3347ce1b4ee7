// Gives each node the label that wins there.

part of resistors

pub data Guess<Label: Owned> {
  label: Label,
  // The label's score at the node.
  confidence: F64,
}

// A label's plain score is the chance that a random walk from the node meets it before any other.
// Its balanced score is that divided by the sum of its chances over the connected piece, and then
// scaled so that the node's scores add up to 1. That isn't a chance.
pub type Scoring = plain | balanced

// Returns the winning label for each node, or none for a node that has no route to a known one.
// `known` pairs a node with its label, which it keeps. Labels whose scores are within the tolerance
// of the highest are tied, and the one that first appears in `known` wins.
pub fn fill_labels<Label: Key + Copy + Owned>(
  network: Network,
  known: [(Int, Label)],
  options: Options = Options {},
  scoring: Scoring = :plain,
) -> Outcome<List<Guess<Label>?>> fails Invalid {
  claim succeeds == are_consistent(known, network)

  // A known node keeps its label.
  claim if succeeds and result is :converged(found) | :unconverged(found) {
    found.size == network.node_count() and every (node, label) in known {
      found[node] is some(guess) and guess.label == label and guess.confidence == 1.0
    }
  }

  // A node's label is that of a known node that it has a route to, and it only goes without one if
  // it has no such route.
  claim if succeeds and result is :converged(found) | :unconverged(found) {
    every node, maybe in found {
      match maybe {
        some(guess) => any (source, label) in known {
          label == guess.label and network.are_joined(node, source)
        }
        none => every (source, _) in known { not network.are_joined(node, source) }
      }
    }
  }

  claim if succeeds and result is :converged(found) { are_chances(found) }

  (by_node, labels) = number_labels(network, known)
  (ranked, is_converged) = match scoring {
    :plain => fill_plainly(network, by_node, options)
    :balanced => first_places(rank_numbered(network, by_node, options, scoring, 1))
  }

  guesses = ranked.map(found => found.map(guess => Guess {
    label: labels[guess.label],
    confidence: guess.confidence,
  }))

  Outcome.of(guesses, is_converged)
}

fn first_places(ranked: (List<List<Guess<Int>>>, Bool)) -> (List<Guess<Int>?>, Bool) {
  (ranked.0.map(guesses => guesses.first()), ranked.1)
}

// Also returns whether every score converged.
fn fill_plainly(network: Network, known: [Int?], options: Options) -> (List<Guess<Int>?>, Bool) {
  require known.size == network.node_count()

  claim are_founded(result.0, network, known)
  claim every node, guess in result.0 { guess is not none or is_cut_off(node, network, known) }
  claim if result.1 { are_chances(result.0) }

  var guesses = known.map(number => number.map(label => Guess { label, confidence: 1.0 }))
  var is_converged = true
  regions = regions_between(network, known)
  spec all = regions
  for at, found in take regions {
    // A region's nodes all get a label from its border. If it has none, they're cut off.
    invariant every done in all[..at] {
      every node in done.nodes {
        guesses[node] is not none or is_cut_off(node, network, known)
      }
    }

    has_converged = guess_in(found, network, known, options, edit guesses)
    is_converged = is_converged and has_converged
  }

  (guesses, is_converged)
}

// Gives each of a region's nodes the label that wins there, and returns whether every score
// converged.
fn guess_in(
  take free: region.Region,
  network: Network,
  known: [Int?],
  options: Options,
  edit guesses: [Guess<Int>?],
) -> Bool {
  proved require free.is_cut_from(network, known.map(number => number is not none))
  proved require are_founded(guesses, network, known)

  claim are_founded(guesses, network, known)
  claim every node, guess in old guesses { guess is none or guesses[node] is not none }
  claim every node in (old free).nodes {
    guesses[node] is not none or is_cut_off(node, network, known)
  }

  claim if result and are_chances(old guesses) { are_chances(guesses) }

  labels = labels_around(free, known)
  var is_converged = true
  var leads = List<Lead>()
  for turn, label in reverse labels {
    invariant leads.size == if turn == labels.size { 0 } else { free.nodes.size }
    invariant every lead in leads { has_only(lead, labels[turn..], is_converged) }

    settled = chances_of(label, edit free, known, options)
    is_converged = is_converged and settled.verdict.is_converged
    for at in 0..free.nodes.size {
      invariant leads.size == if turn == labels.size - 1 { at } else { free.nodes.size }
      invariant every other, lead in leads {
        has_only(lead, labels[(if other < at { turn } else { turn + 1 })..], is_converged)
      }

      score = as_chance(settled.values[at])
      is_converged = is_converged and not score.rounded.is_nan()
      if at < leads.size {
        leads[at].enter(label, score)
      } else {
        leads.push(Lead(label, score, options.tolerance))
      }
    }
  }

  prove every node in free.nodes {
    0 <= node < known.size
      and known[node] is none
      and every label in labels { can_reach(node, label, network, known) }
  }

  for at, lead in leads {
    invariant are_founded(guesses, network, known)
    invariant every done in free.nodes[..at] { guesses[done] is not none }

    guesses[free.nodes[at]] = Guess { label: lead.label, confidence: lead.score.rounded }
  }

  is_converged
}

// No other labels have been entered, and if the scores converged, each is from 0 to 1.
spec fn has_only(lead: Lead, labels: [Int], is_converged: Bool) -> Bool {
  every (label, score) in lead.entries {
    labels.has(label) and (not is_converged or 0.0 <= score.rounded <= 1.0)
  }
}

// Every confidence is from 0 to 1, so none is NaN.
spec fn are_chances<Label: Owned>(guesses: [Guess<Label>?]) -> Bool {
  every maybe in guesses {
    if maybe is some(guess) { 0.0 <= guess.confidence <= 1.0 }
  }
}

// The known nodes have their own labels, and each other label could have spread from one of them.
spec fn are_founded(guesses: [Guess<Int>?], network: Network, known: [Int?]) -> Bool {
  guesses.size == known.size and every node, maybe in guesses {
    match maybe {
      some(guess) => can_reach(node, guess.label, network, known)
        and (known[node] is none or (known[node] == guess.label and guess.confidence == 1.0))
      none => known[node] is none
    }
  }
}
