// Lists, at each node, all the labels that a walk from it could meet first.

part of resistors

// Returns each node's labels in order, with their scores. The first is the one that `fill_labels`
// gives, and each later one would win among those left. A node that has no route to a known one has
// none.
pub fn rank_labels<Label: Key + Copy + Owned>(
  network: Network,
  known: [(Int, Label)],
  options: Options = Options {},
  scoring: Scoring = :plain,
) -> Outcome<List<List<Guess<Label>>>> fails Invalid {
  claim succeeds == are_consistent(known, network)

  // A known node has just its own label.
  claim if succeeds and result is :converged(found) | :unconverged(found) {
    found.size == network.node_count() and every (node, label) in known {
      found[node] is [guess] and guess.label == label and guess.confidence == 1.0
    }
  }

  // Each of a node's labels is that of a known node that it has a route to, and it only goes
  // without any if it has no such route.
  claim if succeeds and result is :converged(found) | :unconverged(found) {
    every node, guesses in found {
      (every guess in guesses {
        any (source, label) in known { label == guess.label and network.are_joined(node, source) }
      })
        and (guesses.size > 0
          or every (source, _) in known { not network.are_joined(node, source) })
    }
  }

  claim if succeeds and result is :converged(found) { are_in_range(found) }

  (by_node, labels) = number_labels(network, known)
  (numbered, is_converged) = match scoring {
    :plain => rank_plainly(network, by_node, options)
    :balanced => rank_balanced(network, by_node, options)
  }

  rankings = numbered.map(found => found.map(guess => Guess {
    label: labels[guess.label],
    confidence: guess.confidence,
  }))

  Outcome.of(rankings, is_converged)
}

// These two also return whether every ranking converged.

fn rank_plainly(
  network: Network,
  known: [Int?],
  options: Options,
) -> (List<List<Guess<Int>>>, Bool) {
  require known.size == network.node_count()

  claim are_all_founded(result.0, network, known)
  claim every node, guesses in result.0 { guesses.size > 0 or is_cut_off(node, network, known) }
  claim if result.1 { are_in_range(result.0) }

  var rankings = known.map(only_label), is_converged = true
  regions = regions_between(network, known)
  spec all = regions
  for at, free in take regions {
    invariant every done in all[..at] {
      every node in done.nodes { rankings[node].size > 0 or is_cut_off(node, network, known) }
    }

    has_converged = plain_rankings(free, known, options).store(edit rankings, network, known)
    is_converged = is_converged and has_converged
  }

  (rankings, is_converged)
}

fn rank_balanced(
  network: Network,
  known: [Int?],
  options: Options,
) -> (List<List<Guess<Int>>>, Bool) {
  require known.size == network.node_count()

  claim are_all_founded(result.0, network, known)
  claim every node, guesses in result.0 { guesses.size > 0 or is_cut_off(node, network, known) }
  claim if result.1 { are_in_range(result.0) }

  (regions, masses) = score_with_masses(network, known, options)
  spec all = regions
  var rankings = known.map(only_label), is_converged = true
  for at, scored in take regions {
    invariant every done in all[..at] {
      every node in done.nodes { rankings[node].size > 0 or is_cut_off(node, network, known) }
    }

    has_converged =
      balanced_rankings(scored, masses, options.tolerance).store(edit rankings, network, known)
    is_converged = is_converged and has_converged
  }

  (rankings, is_converged)
}

// A ranking of a region's labels for each of its nodes.
type Ranked {
  nodes: List<Int>,
  labels: List<Int>,
  rankings: List<List<Guess<Int>>>,
  is_converged: Bool,
}
  claim @rankings.size == @nodes.size
  claim every guesses in @rankings { is_drawn_from(guesses, @labels) }

// This is for telling close scores from equal ones, where the edge of a tie falls between them.
const doubt_sharpness = 1e4

fn plain_rankings(take free: Region, known: [Int?], options: Options) -> Ranked {
  claim are_of(result.nodes, result.labels, old free, known)

  var scored = Scores(edit free, known, options)
  if scored.labels.size <= 1 { return unopposed(scored) }

  // The first place has to be the one that filling gives. So a doubtful node's is picked now, while
  // these are still the very scores that filling uses.
  var rankings = List<List<Guess<Int>>>(), doubtful = List<(Int, Guess<Int>)>()
  var is_converged = true
  for at in 0..scored.nodes.size {
    row = scored.row(at, options.tolerance)
    is_converged = is_converged and row.is_converged
    if row.ranking_if_safe() is some(guesses) {
      rankings.push(guesses)
    } else {
      first = row.winner()
      rankings.push([first])
      doubtful.push((at, first))
    }
  }

  if not doubtful.is_empty() {
    scored.sharpen(free, known, options, List.filled(scored.labels.size, doubt_sharpness))
  }

  for (at, first) in doubtful {
    (guesses, is_safe) = scored.row(at, options.tolerance).careful_ranking_after(first)
    rankings[at] = guesses
    is_converged = is_converged and is_safe
  }

  Ranked { nodes: scored.nodes, labels: scored.labels, rankings, is_converged }
}

fn balanced_rankings(take scored: Scores, masses: Masses, tolerance: Tolerance) -> Ranked {
  claim result.nodes == (old scored).nodes and result.labels == (old scored).labels

  if scored.labels.size <= 1 { return unopposed(scored) }

  var rankings = List<List<Guess<Int>>>(), is_converged = true
  own_masses = masses.in_region(scored)
  for at in 0..scored.nodes.size {
    row = balanced_row(scored, own_masses, at, tolerance)
    (guesses, is_safe) = row.careful_ranking()
    rankings.push(guesses)
    is_converged = is_converged and row.is_converged and is_safe
  }

  Ranked { nodes: scored.nodes, labels: scored.labels, rankings, is_converged }
}

// Ranks a region that has at most one label.
fn unopposed(take scored: Scores) -> Ranked {
  rankings = List.filled(scored.nodes.size, only_label(scored.labels.first()))
  Ranked { nodes: scored.nodes, labels: scored.labels, rankings, is_converged: true }
}

fn only_label(found: Int?) -> List<Guess<Int>> {
  if found is some(label) { [certain(label)] } else { [] }
}

// Puts each ranking at its node's number, and returns whether they converged.
fn Ranked.store(
  take self,
  edit rankings: [List<Guess<Int>>],
  network: Network,
  known: [Int?],
) -> Bool {
  proved require can_meet(@nodes, @labels, network, known)
  proved require are_all_founded(rankings, network, known)

  claim every node, guesses in rankings {
    if (old self).nodes.has(node) {
      is_drawn_from(guesses, (old self).labels)
    } else {
      identical(guesses, (old rankings)[node])
    }
  }

  claim are_all_founded(rankings, network, known)
  claim every node in (old self).nodes {
    rankings[node].size > 0 or is_cut_off(node, network, known)
  }

  claim if result and are_in_range(old rankings) { are_in_range(rankings) }

  Ranked { nodes, rankings: own, is_converged, .. } = take self
  are_scores = own.all(guesses => guesses.all(guess => 0.0 <= guess.confidence <= 1.0))
  for at, guesses in take own { rankings[nodes[at]] = guesses }
  is_converged and are_scores
}

// The known nodes have just their own labels, and each other label could have spread from one.
spec fn are_all_founded(rankings: [List<Guess<Int>>], network: Network, known: [Int?]) -> Bool {
  rankings.size == known.size and every node, guesses in rankings {
    (every guess in guesses { can_reach(node, guess.label, network, known) })
      and (known[node] is none
        or (guesses is [guess] and known[node] == guess.label and guess.confidence == 1.0))
  }
}

// Every score is from 0 to 1, so none is NaN.
spec fn are_in_range<Label: Owned>(rankings: [List<Guess<Label>>]) -> Bool {
  every guesses in rankings {
    every guess in guesses { 0.0 <= guess.confidence <= 1.0 }
  }
}
