// Lists, at each node, all the labels that a walk from it could meet first.

part of resistors

// Returns each node's labels in order, with their scores. The first is the one that `fill_labels`
// gives, and each later one would win among those left. A node that has no route to a known one has
// none.
pub fn rank_labels<Label: Key + Copy + Owned>(
  network: Network,
  known: [(Int, Label)],
  options: Options = Options {},
  scoring: Scoring = :plain,
) -> Outcome<List<List<Guess<Label>>>> fails Invalid {
  (known_ranks, labels) = rank_known(network, known)
  (ranked, is_converged) = order_ranks(network, known_ranks, options, scoring, labels.size)
  rankings = ranked.map(found => found.map(guess => Guess {
    label: labels[guess.label],
    confidence: guess.confidence,
  }))

  Outcome.of(rankings, is_converged)
}

// Gives each node at most this many places. Also returns whether every ranking converged.
fn order_ranks(
  network: Network,
  known: [Int?],
  options: Options,
  scoring: Scoring,
  places: Int,
) -> (List<List<Guess<Int>>>, Bool) {
  require known.size == network.node_count()

  regions = region.regions_of(network, known.map(rank => rank is not none))
  var ranked = List<Ranked>()
  match scoring {
    :plain => for free in take regions { ranked.push(rank_plainly(free, known, options, places)) }
    :balanced => {
      // A label's mass isn't known until every region of its piece has been scored.
      var masses = Masses(network, known), all = List<Scores>()
      for free in take regions { all.push(masses.score(free, known, options)) }
      for scored in take all { ranked.push(rank_balanced(scored, masses, options, places)) }
    }
  }

  var rankings = known.map(only_label), is_converged = true
  for found in take ranked {
    is_converged = is_converged and found.is_converged
    for at, guesses in take found.rankings { rankings[found.nodes[at]] = guesses }
  }

  (rankings, is_converged)
}

// A ranking for each of a region's nodes.
type Ranked { nodes: List<Int>, rankings: List<List<Guess<Int>>>, is_converged: Bool }

// This is for telling close scores from equal ones, where the edge of a tie falls between them.
const doubt_sharpness = 1e4 * score_sharpness

fn rank_plainly(take free: region.Region, known: [Int?], options: Options, places: Int) -> Ranked {
  var scored = Scores(edit free, known, options)
  if scored.labels.size <= 1 { return unopposed(scored) }

  // These are then the very scores that filling uses.
  scored.sharpen(free, known, options, List.filled(scored.labels.size, score_sharpness))
  var rankings = List<List<Guess<Int>>>(), doubtful = List<(Int, Guess<Int>)>()
  var is_converged = true
  for at in 0..scored.nodes.size {
    row = scored.row(at)
    (guesses, order) = rank_row(row, scored.labels, options.tolerance, places)
    rankings.push(guesses)
    is_converged = is_converged and row.is_converged
    if order != :clear {
      // The first place has to be the one that filling gives, which is by the rule alone.
      winner = Ranking(row.scores, options.tolerance).winner()
      doubtful.push((at, guess_of(winner, row, scored.labels)))
    }
  }

  if not doubtful.is_empty() {
    scored.sharpen(free, known, options, List.filled(scored.labels.size, doubt_sharpness))
  }

  for (at, first) in doubtful {
    (guesses, order) = rank_row(scored.row(at), scored.labels, options.tolerance, places, first)
    rankings[at] = guesses
    is_converged = is_converged and order != :unsafe
  }

  Ranked { nodes: scored.nodes, rankings, is_converged }
}

fn rank_balanced(take scored: Scores, masses: Masses, options: Options, places: Int) -> Ranked {
  if scored.labels.size <= 1 { return unopposed(scored) }

  var rankings = List<List<Guess<Int>>>(), is_converged = true
  own_masses = masses.in_region(scored)
  for at in 0..scored.nodes.size {
    row = balance.row(scored, own_masses, at, options.tolerance)
    (guesses, order) = rank_row(row, scored.labels, options.tolerance, places)
    rankings.push(guesses)
    is_converged = is_converged and row.is_converged and order != :unsafe
  }

  Ranked { nodes: scored.nodes, rankings, is_converged }
}

// Ranks a region that has at most one label.
fn unopposed(take scored: Scores) -> Ranked {
  rankings = List.filled(scored.nodes.size, only_label(scored.labels.first()))
  Ranked { nodes: scored.nodes, rankings, is_converged: true }
}

fn only_label(rank: Int?) -> List<Guess<Int>> {
  if rank is some(label) { [Guess { label, confidence: 1.0 }] } else { [] }
}

// The rule for ties may put a label ahead of an earlier one that could be equal to it on paper. If
// it did, the order was either mended or is unsafe.
type Order = clear | mended | unsafe

// Ranks one node's labels. If `first` is given, it gets the first place whatever the scores.
fn rank_row(
  row: Row,
  labels: [Int],
  tolerance: Tolerance,
  places: Int,
  first: Guess<Int>? = none,
) -> (List<Guess<Int>>, Order) {
  count = min(places, labels.size)
  blur = min(row.blur, tolerance / 2.0)
  var left = Ranking(row.scores, tolerance), guesses = List<Guess<Int>>()
  var is_clear = true, is_safe = true
  guesses.reserve(count)
  if first is some(guess) {
    at = labels.find(guess.label) else panic("the winner is one of the labels")
    is_safe = not row.scores[..at].any(score => score.minus(row.scores[at]).rounded.abs() < blur)
    left.remove(at)
    guesses.push(guess)
  }

  while guesses.size < count {
    winner = left.winner()
    safe = left.safe_winner(winner, blur)
    is_clear = is_clear and safe == winner
    is_safe = is_safe and safe is not none

    at = safe else winner
    left.remove(at)
    guesses.push(guess_of(at, row, labels))
  }

  (guesses, if not is_safe { :unsafe } else if is_clear { :clear } else { :mended })
}

fn guess_of(at: Int, row: Row, labels: [Int]) -> Guess<Int> {
  Guess { label: labels[at], confidence: row.scores[at].rounded }
}
