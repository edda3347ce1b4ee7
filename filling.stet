// Gives each node the label that wins there.

part of resistors

// A label's plain score is the chance that a random walk from the node meets it before any other.
// Its balanced score is that divided by the sum of its chances over the connected piece, and then
// scaled so that the node's scores add up to 1. That isn't a chance.
pub type Scoring = plain | balanced

// Returns the winning label for each node, or none for a node that has no route to a known one.
// `known` pairs a node with its label, which it keeps. Labels whose scores are within the tolerance
// of the highest are tied, and the one that first appears in `known` wins.
pub fn fill_labels<Label: Key + Copy + Owned>(
  network: Network,
  known: [(Int, Label)],
  options: Options = Options {},
  scoring: Scoring = :plain,
) -> Outcome<List<Guess<Label>?>> fails Invalid {
  claim succeeds == are_consistent(known, network)

  // A known node keeps its label.
  claim if succeeds and result is :converged(found) | :unconverged(found) {
    found.size == network.node_count() and every (node, label) in known {
      found[node] is some(guess) and guess.label == label and guess.confidence == 1.0
    }
  }

  // A node's label is that of a known node that it has a route to, and it only goes without one if
  // it has no such route.
  claim if succeeds and result is :converged(found) | :unconverged(found) {
    every node, maybe in found {
      match maybe {
        some(guess) => any (source, label) in known {
          label == guess.label and network.are_joined(node, source)
        }
        none => every (source, _) in known { not network.are_joined(node, source) }
      }
    }
  }

  claim if succeeds and result is :converged(found) { are_chances(found) }

  (by_node, labels) = number_labels(network, known)
  (numbered, is_converged) = match scoring {
    :plain => fill_plainly(network, by_node, options)
    :balanced => fill_balanced(network, by_node, options)
  }

  guesses = numbered.map(found => found.map(guess => Guess {
    label: labels[guess.label],
    confidence: guess.confidence,
  }))

  Outcome.of(guesses, is_converged)
}

// These two also return whether every score converged.

fn fill_plainly(network: Network, known: [Int?], options: Options) -> (List<Guess<Int>?>, Bool) {
  require known.size == network.node_count()

  claim are_founded(result.0, network, known)
  claim every node, guess in result.0 { guess is not none or is_cut_off(node, network, known) }
  claim if result.1 { are_chances(result.0) }

  var guesses = known.map(label => label.map(certain)), is_converged = true
  regions = regions_between(network, known)
  spec all = regions
  for at, free in take regions {
    invariant every done in all[..at] {
      every node in done.nodes {
        guesses[node] is not none or is_cut_off(node, network, known)
      }
    }

    has_converged = plain_winners(free, known, options).store(edit guesses, network, known)
    is_converged = is_converged and has_converged
  }

  (guesses, is_converged)
}

fn fill_balanced(network: Network, known: [Int?], options: Options) -> (List<Guess<Int>?>, Bool) {
  require known.size == network.node_count()

  claim are_founded(result.0, network, known)
  claim every node, guess in result.0 { guess is not none or is_cut_off(node, network, known) }
  claim if result.1 { are_chances(result.0) }

  (regions, masses) = score_with_masses(network, known, options)
  spec all = regions
  var guesses = known.map(label => label.map(certain)), is_converged = true
  for at, scored in take regions {
    invariant every done in all[..at] {
      every node in done.nodes {
        guesses[node] is not none or is_cut_off(node, network, known)
      }
    }

    has_converged =
      balanced_winners(scored, masses, options.tolerance).store(edit guesses, network, known)
    is_converged = is_converged and has_converged
  }

  (guesses, is_converged)
}

// The label that wins at each of a region's nodes, if it has any labels.
type Winners { nodes: List<Int>, labels: List<Int>, guesses: List<Guess<Int>>, is_converged: Bool }
  claim @guesses.size == if @labels.is_empty() { 0 } else { @nodes.size }
  claim every guess in @guesses { @labels.has(guess.label) }

// This holds just one label's chances at a time, so its memory doesn't grow with their number.
fn plain_winners(take free: Region, known: [Int?], options: Options) -> Winners {
  claim are_of(result.nodes, result.labels, old free, known)

  border = Border(free, known)
  labels = border.labels()
  var leads = List<Lead>(), is_converged = true
  for turn, label in reverse labels {
    invariant leads.size == if turn == labels.size { 0 } else { free.nodes.size }
    invariant every lead in leads { has_only(lead, labels[turn..]) }

    chances = border.chances_of(label, edit free, options)
    is_converged = is_converged and chances.verdict.is_converged
    for at in 0..free.nodes.size {
      invariant leads.size == if turn == labels.size - 1 { at } else { free.nodes.size }
      invariant every other, lead in leads {
        has_only(lead, labels[(if other < at { turn } else { turn + 1 })..])
      }

      score = as_chance(chances.values[at])
      if at < leads.size {
        leads[at].enter(label, score)
      } else {
        leads.push(Lead(label, score, options.tolerance))
      }
    }
  }

  guesses = leads.map(lead => Guess { label: lead.label, confidence: lead.score.rounded })
  Winners { nodes: free.nodes, labels, guesses, is_converged }
}

fn balanced_winners(take scored: Scores, masses: Masses, tolerance: Tolerance) -> Winners {
  claim result.nodes == (old scored).nodes and result.labels == (old scored).labels

  var guesses = List<Guess<Int>>(), is_converged = true
  if scored.labels is [label] {
    guesses = List.filled(scored.nodes.size, certain(label))
  } else if scored.labels.size > 1 {
    own_masses = masses.in_region(scored)
    for at in 0..scored.nodes.size {
      row = balanced_row(scored, own_masses, at, tolerance)
      (guess, is_safe) = row.careful_winner()
      guesses.push(guess)
      is_converged = is_converged and row.is_converged and is_safe
    }
  }

  Winners { nodes: scored.nodes, labels: scored.labels, guesses, is_converged }
}

// Puts each winner at its node's number, and returns whether they converged.
fn Winners.store(self, edit guesses: [Guess<Int>?], network: Network, known: [Int?]) -> Bool {
  proved require can_meet(@nodes, @labels, network, known)
  proved require are_founded(guesses, network, known)

  claim are_founded(guesses, network, known)
  claim every node, guess in old guesses { guess is none or guesses[node] is not none }
  claim every node in @nodes {
    guesses[node] is not none or is_cut_off(node, network, known)
  }

  claim if result and are_chances(old guesses) { are_chances(guesses) }

  for at, guess in @guesses { guesses[@nodes[at]] = guess }
  @is_converged and @guesses.all(guess => 0.0 <= guess.confidence <= 1.0)
}

// No other labels have been entered.
spec fn has_only(lead: Lead, labels: [Int]) -> Bool {
  every (label, _) in lead.entries { labels.has(label) }
}

// Every confidence is from 0 to 1, so none is NaN.
spec fn are_chances<Label: Owned>(guesses: [Guess<Label>?]) -> Bool {
  every maybe in guesses {
    if maybe is some(guess) { 0.0 <= guess.confidence <= 1.0 }
  }
}

// The known nodes have their own labels, and each other label could have spread from one of them.
spec fn are_founded(guesses: [Guess<Int>?], network: Network, known: [Int?]) -> Bool {
  guesses.size == known.size and every node, maybe in guesses {
    match maybe {
      some(guess) => can_reach(node, guess.label, network, known)
        and (known[node] is none or (known[node] == guess.label and guess.confidence == 1.0))
      none => known[node] is none
    }
  }
}
