// Comparisons that several tests make of an answer.

import math
import resistors { Guess, Network, Options, Scoring, Solution, fill_labels, rank_labels }

pub fn are_near(found: [F64], expected: [F64], tolerance: F64 = 1e-9) -> Bool {
  found.size == expected.size
    and every at, number in found { number.is_near(expected[at], tolerance) }
}

pub fn is_guess(found: Guess<Char>?, label: Char, confidence: F64) -> Bool {
  found is some(guess) and guess.label == label and guess.confidence.is_near(confidence, 1e-9)
}

pub fn is_ranking(found: [Guess<Char>], expected: [(Char, F64)]) -> Bool {
  found.map(guess => guess.label) == expected.map(pair => pair.0)
    and are_near(found.map(guess => guess.confidence), expected.map(pair => pair.1))
}

// Also expects each ranking to begin with what filling gives.
pub fn converged_rankings(
  network: Network,
  known: [(Int, Char)],
  options: Options = Options {},
  scoring: Scoring = :plain,
) -> List<List<Guess<Char>>> {
  rankings = rank_labels(network, known, options, scoring).or_fail()
  guesses = fill_labels(network, known, options, scoring).or_fail()
  expect rankings.map(ranking => ranking.first()) == guesses
  rankings
}

// Rules 1 and 2, which hold whether or not a solution converged.
pub fn expect_honest(
  network: Network,
  fixed: [(Int, F64)],
  injected: [(Int, F64)],
  solution: Solution,
) {
  for (node, value) in fixed { expect solution.values[node] == value }
  if solution.residual == F64.infinity() { return }

  for node in 0..network.node_count() {
    if fixed.any(pair => pair.0 == node) { continue }
    var terms = injected.filter(pair => pair.0 == node).map(pair => pair.1)
    for at, edge in network.edges {
      if edge.to == node { terms.push(solution.flows[at]) }
      if edge.from == node { terms.push(-solution.flows[at]) }
    }

    expect math.exact_sum(terms + [solution.residual]) >= 0.0
    expect math.exact_sum(terms + [-solution.residual]) <= 0.0
  }
}

// Rule 5, converged or not, to within the rounding of the values and the flow. That's a wide margin
// for a very good conductor, so `try_solving` also compares each flow with the true one.
pub fn expect_ohms_law(network: Network, solution: Solution, may_overflow: Bool = false) {
  for at, edge in network.edges {
    (from, to) = (solution.values[edge.from], solution.values[edge.to])
    if may_overflow and not (edge.conductance * (from - to)).is_finite() { continue }
    rounding = 4.0 * F64.epsilon() * max(from.abs(), to.abs()) * edge.conductance
    expect solution.flows[at].is_near(
      edge.conductance * (from - to),
      rounding + F64.smallest_normal(),
    )
  }
}
