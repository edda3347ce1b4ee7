// Lists, at each node, all the labels that a walk from it could meet first.

part of resistors

// Returns each node's labels in order, with their scores. The first is the one that `fill_labels`
// gives, and each later one would win among those left. A node that has no route to a known one has
// none.
pub fn rank_labels<Label: Key + Copy + Owned>(
  network: Network,
  known: [(Int, Label)],
  options: Options = Options {},
  scoring: Scoring = :plain,
) -> Outcome<List<List<Guess<Label>>>> fails Invalid {
  claim succeeds == are_consistent(known, network)

  // A known node has just its own label.
  claim if succeeds and result is :converged(found) | :unconverged(found) {
    found.size == network.node_count() and every (node, label) in known {
      found[node] is [guess] and guess.label == label and guess.confidence == 1.0
    }
  }

  // Each of a node's labels is that of a known node that it has a route to, and it only goes
  // without any if it has no such route.
  claim if succeeds and result is :converged(found) | :unconverged(found) {
    every node, guesses in found {
      (every guess in guesses {
        any (source, label) in known { label == guess.label and network.are_joined(node, source) }
      })
        and (guesses.size > 0
          or every (source, _) in known { not network.are_joined(node, source) })
    }
  }

  claim if succeeds and result is :converged(found) { are_in_range(found) }

  (by_node, labels) = number_labels(network, known)
  (ranked, is_converged) = rank_numbered(network, by_node, options, scoring, all_places)
  rankings = ranked.map(found => found.map(guess => Guess {
    label: labels[guess.label],
    confidence: guess.confidence,
  }))

  Outcome.of(rankings, is_converged)
}

type Places = Int where it > 0

const all_places = Int.max_value()

// Gives each node at most this many places. Also returns whether every ranking converged.
fn rank_numbered(
  network: Network,
  known: [Int?],
  options: Options,
  scoring: Scoring,
  places: Places,
) -> (List<List<Guess<Int>>>, Bool) {
  require known.size == network.node_count()

  claim are_all_founded(result.0, network, known)
  claim every node, guesses in result.0 { guesses.size > 0 or is_cut_off(node, network, known) }
  claim if result.1 { are_in_range(result.0) }

  regions = regions_between(network, known)
  spec all = regions
  var ranked = List<Ranked>()
  match scoring {
    :plain => for at, free in take regions {
      invariant are_ranked_regions(ranked, all[..at], known)

      ranked.push(rank_plainly(free, known, options, places))
    }
    :balanced => {
      // A label's mass isn't known until every region of its piece has been scored.
      var masses = Masses(network, known), scored = List<Scores>()
      for at, free in take regions {
        invariant scored.size == at
          and every done, found in scored { are_of(found.nodes, found.labels, all[done], known) }

        scored.push(masses.score(free, known, options))
      }

      for at, found in take scored {
        invariant are_ranked_regions(ranked, all[..at], known)

        ranked.push(rank_balanced(found, masses, options, places))
      }
    }
  }

  var rankings = known.map(only_label), is_converged = true
  for at, found in take ranked {
    invariant are_all_founded(rankings, network, known)
    invariant every done in all[..at] {
      every node in done.nodes { rankings[node].size > 0 or is_cut_off(node, network, known) }
    }

    prove every node in found.nodes {
      0 <= node < known.size
        and known[node] is none
        and (every label in found.labels { can_reach(node, label, network, known) })
        and (found.labels.size > 0 or is_cut_off(node, network, known))
    }

    has_converged = found.store(edit rankings)
    is_converged = is_converged and has_converged
  }

  (rankings, is_converged)
}

// A ranking of a region's labels for each of its nodes.
type Ranked {
  nodes: List<Int>,
  labels: List<Int>,
  rankings: List<List<Guess<Int>>>,
  is_converged: Bool,
}
  claim @rankings.size == @nodes.size
  claim every guesses in @rankings { is_drawn_from(guesses, @labels, false) }

// Puts each ranking at its node's number, and returns whether they converged.
fn Ranked.store(take self, edit rankings: [List<Guess<Int>>]) -> Bool {
  claim every node, guesses in rankings {
    if (old self).nodes.has(node) {
      is_drawn_from(guesses, (old self).labels, result)
    } else {
      identical(guesses, (old rankings)[node])
    }
  }

  Ranked { nodes, rankings: own, is_converged, .. } = take self
  are_scores = own.all(guesses => guesses.all(guess => 0.0 <= guess.confidence <= 1.0))
  for at, guesses in take own { rankings[nodes[at]] = guesses }
  is_converged and are_scores
}

// This is for telling close scores from equal ones, where the edge of a tie falls between them.
const doubt_sharpness = 1e4

fn rank_plainly(
  take free: region.Region,
  known: [Int?],
  options: Options,
  places: Places,
) -> Ranked {
  claim are_of(result.nodes, result.labels, old free, known)

  var scored = Scores(edit free, known, options)
  if scored.labels.size <= 1 { return unopposed(scored) }

  // Until they're sharpened, these are the very scores that filling uses.
  var rankings = List<List<Guess<Int>>>(), doubtful = List<(Int, Guess<Int>)>()
  var is_converged = true
  for at in 0..scored.nodes.size {
    row = scored.row(at)
    (guesses, order) = rank_row(row, scored.labels, options.tolerance, places)
    rankings.push(guesses)
    is_converged = is_converged and row.is_converged
    if order != :clear {
      // The first place has to be the one that filling gives, which is by the rule alone.
      winner = Tournament(row.scores, options.tolerance).winner()
      doubtful.push((at, guess_of(winner, row, scored.labels)))
    }
  }

  if not doubtful.is_empty() {
    scored.sharpen(free, known, options, List.filled(scored.labels.size, doubt_sharpness))
  }

  for (at, first) in doubtful {
    (guesses, order) = rank_row(scored.row(at), scored.labels, options.tolerance, places, first)
    rankings[at] = guesses
    is_converged = is_converged and order != :unsafe
  }

  Ranked { nodes: scored.nodes, labels: scored.labels, rankings, is_converged }
}

fn rank_balanced(take scored: Scores, masses: Masses, options: Options, places: Places) -> Ranked {
  claim result.nodes == (old scored).nodes and result.labels == (old scored).labels

  if scored.labels.size <= 1 { return unopposed(scored) }

  var rankings = List<List<Guess<Int>>>(), is_converged = true
  own_masses = masses.in_region(scored)
  for at in 0..scored.nodes.size {
    row = balanced_row(scored, own_masses, at, options.tolerance)
    (guesses, order) = rank_row(row, scored.labels, options.tolerance, places)
    rankings.push(guesses)
    is_converged = is_converged and row.is_converged and order != :unsafe
  }

  Ranked { nodes: scored.nodes, labels: scored.labels, rankings, is_converged }
}

// Ranks a region that has at most one label.
fn unopposed(take scored: Scores) -> Ranked {
  rankings = List.filled(scored.nodes.size, only_label(scored.labels.first()))
  Ranked { nodes: scored.nodes, labels: scored.labels, rankings, is_converged: true }
}

fn only_label(number: Int?) -> List<Guess<Int>> {
  if number is some(label) { [Guess { label, confidence: 1.0 }] } else { [] }
}

// The rule for ties may put a label ahead of an earlier one that could be equal to it on paper. If
// it did, the order was either mended or is unsafe.
type Order = clear | mended | unsafe

// Ranks one node's labels. If `first` is given, it gets the first place whatever the scores.
fn rank_row(
  row: Row,
  labels: [Int],
  tolerance: Tolerance,
  places: Places,
  first: Guess<Int>? = none,
) -> (List<Guess<Int>>, Order) {
  proved require if first is some(guess) { labels.has(guess.label) }

  claim is_drawn_from(result.0, labels, false)

  count = min(places, labels.size)
  blur = min(row.blur, tolerance / 2.0)
  var left = Tournament(row.scores, tolerance), guesses = List<Guess<Int>>()
  var is_clear = true, is_safe = true
  guesses.reserve(count)
  if first is some(guess) {
    at = labels.find(guess.label) else panic("the winner is one of the labels")
    is_safe = not row.scores[..at].any(score => score.minus(row.scores[at]).rounded.abs() < blur)
    left.remove(at)
    guesses.push(guess)
  }

  while guesses.size < count {
    winner = left.winner()
    safe = left.safe_winner(winner, blur)
    is_clear = is_clear and safe == winner
    is_safe = is_safe and safe is not none

    at = safe else winner
    left.remove(at)
    guesses.push(guess_of(at, row, labels))
  }

  (guesses, if not is_safe { :unsafe } else if is_clear { :clear } else { :mended })
}

fn guess_of(at: Int, row: Row, labels: [Int]) -> Guess<Int> {
  Guess { label: labels[at], confidence: row.scores[at].rounded }
}

// It has no other labels, it's only empty if they are, and if it converged its scores are from 0
// to 1.
spec fn is_drawn_from(guesses: [Guess<Int>], labels: [Int], is_converged: Bool) -> Bool {
  (guesses.size > 0 or labels.size == 0) and every guess in guesses {
    labels.has(guess.label) and (not is_converged or 0.0 <= guess.confidence <= 1.0)
  }
}

spec fn are_ranked_regions(ranked: [Ranked], regions: [region.Region], known: [Int?]) -> Bool {
  ranked.size == regions.size
    and every at, found in ranked { are_of(found.nodes, found.labels, regions[at], known) }
}

// The known nodes have just their own labels, and each other label could have spread from one.
spec fn are_all_founded(rankings: [List<Guess<Int>>], network: Network, known: [Int?]) -> Bool {
  rankings.size == known.size and every node, guesses in rankings {
    (every guess in guesses { can_reach(node, guess.label, network, known) })
      and (known[node] is none
        or (guesses is [guess] and known[node] == guess.label and guess.confidence == 1.0))
  }
}

// Every score is from 0 to 1, so none is NaN.
spec fn are_in_range<Label: Owned>(rankings: [List<Guess<Label>>]) -> Bool {
  every guesses in rankings {
    every guess in guesses { 0.0 <= guess.confidence <= 1.0 }
  }
}
