// Comparisons that several tests make of an answer.

import resistors { Guess, Network, Options, Scoring, fill_labels, rank_labels }

pub fn are_near(found: [F64], expected: [F64], tolerance: F64 = 1e-9) -> Bool {
  found.size == expected.size
    and every at, number in found { number.is_near(expected[at], tolerance) }
}

pub fn is_guess(found: Guess<Char>?, label: Char, confidence: F64) -> Bool {
  found is some(guess) and guess.label == label and guess.confidence.is_near(confidence, 1e-9)
}

pub fn is_ranking(found: [Guess<Char>], expected: [(Char, F64)]) -> Bool {
  found.map(guess => guess.label) == expected.map(pair => pair.0)
    and are_near(found.map(guess => guess.confidence), expected.map(pair => pair.1))
}

// Also expects each ranking to begin with what filling gives.
pub fn converged_rankings(
  network: Network,
  known: [(Int, Char)],
  options: Options = Options {},
  scoring: Scoring = :plain,
) -> List<List<Guess<Char>>> {
  rankings = rank_labels(network, known, options, scoring).or_fail()
  guesses = fill_labels(network, known, options, scoring).or_fail()
  expect rankings.map(ranking => ranking.first()) == guesses
  rankings
}
