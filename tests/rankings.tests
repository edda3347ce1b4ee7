// Which labels a ranking has, and that its scores are the true ones, plain or balanced. Rule 8 is
// checked on the way, by `converged_rankings` and `try_ranking`.

import resistors { Guess, Invalid, Options, Scoring, fill_labels, rank_labels }
import ./helpers/checks { converged_rankings, is_ranking }
import ./helpers/label_problems { LabelProblem, lopsided, random_label_problem }
import ./helpers/shapes { network_of, path, shifted }

test "a ranking has just the labels that a walk could meet first" {
  network = network_of(5, [(0, 1, 1.0), (1, 2, 1.0), (2, 3, 1.0)])
  rankings = converged_rankings(network, [(0, 'A'), (1, 'B'), (3, 'C')], scoring: each(Scoring.all))
  expect is_ranking(rankings[2], [('B', 0.5), ('C', 0.5)]) and rankings[4].is_empty()
}

test "invalid input is refused" {
  network = network_of(5, [(0, 1, 1.0), (1, 2, 1.0), (2, 3, 1.0)])
  (node, refusal) = each((1, Invalid.conflict(1)), (5, Invalid.no_such_node(5)))
  known: [(Int, Char); 4] = [(0, 'A'), (1, 'B'), (3, 'C'), (node, 'C')]
  scoring = each(Scoring.all)
  expect rank_labels(network, known, scoring: scoring) fails refusal
  expect fill_labels(network, known, scoring: scoring) fails refusal
}

test "a label is ranked however small its score" {
  network = network_of(4, [(0, 1, 1e-300), (0, 2, 1.0), (0, 3, 1.0)])
  rankings = converged_rankings(network, [(1, 'A'), (2, 'B'), (3, 'C')], scoring: each(Scoring.all))
  expect is_ranking(rankings[0], [('B', 0.5), ('C', 0.5), ('A', 0.0)])
}

test "converged rankings are the true ones, and up to 15 powers of ten they converge" (seed: u32) {
  for scoring in Scoring.all {
    for decades in [0.0, 3.0, 15.0, 40.0, 100.0] {
      problem = random_label_problem(seed, decades)
      truth = problem.truth(scoring)
      expect problem.try_ranking(truth, Options {}, scoring) or decades > 15.0
      for tolerance in [1e-13, 1e-4, 0.0213, 0.317, 0.99] {
        _ = problem.try_ranking(truth, Options { tolerance }, scoring)
        _ = problem.try_ranking(truth, Options { tolerance, max_iterations: seed % 6 }, scoring)
      }
    }
  }
}

// Rule 9.
test "another piece changes no score, even if it has the same labels and doesn't converge" (
  seed: u32,
) {
  (problem, other) = (lopsided(seed), random_label_problem(seed, 600.0))
  edges = other.edges + shifted(problem.edges, 12)
  known = other.known + problem.known.map(((node, label)) => (node + 12, label))
  for scoring in Scoring.all {
    alone = rank_labels(network_of(68, problem.edges), problem.known, scoring: scoring).or_fail()
    together = rank_labels(network_of(80, edges), known, scoring: scoring).best_effort()

    // The other piece may list the labels in another order, which does decide ties.
    for node, ranking in alone {
      expect together[12 + node].sorted_by(guess => guess.label)
        == ranking.sorted_by(guess => guess.label)
    }
  }
}

test "a score that isn't a number is ranked last, and spoils no other region" {
  edges = [(0, 1, 1.5e308), (0, 2, 1e308), (0, 3, 1e308), (1, 4, 1.0)]
  known: [(Int, Int); 3] = [(1, 0), (2, 1), (3, 1)]
  outcome = rank_labels(network_of(5, edges), known, scoring: each(Scoring.all))
  :unconverged(rankings) = outcome else panic("it converged")
  expect rankings[0].map(guess => guess.confidence.is_nan()).is_sorted()
  expect rankings[4] == [Guess { label: 0, confidence: 1.0 }]
}

type Node = Int where 0 <= it < 6
type Conductance = F64 where 0.0 <= it < F64.infinity()

test "whatever the floats, a ranking has its labels, and a converged one is the true one" (
  links: List<(Node, Node, Conductance)>,
  held: Map<Node, Node>,
  scoring: Scoring,
) {
  problem = LabelProblem {
    size: 6,
    edges: links.map(((from, to, size)) => (Int(from), Int(to), F64(size))),
    known: held.map((node, label) => (Int(node), Int(label))),
  }

  _ = problem.try_ranking(problem.truth(scoring), Options {}, scoring)
}

test "a tolerance finer than a float is met to the nearest float" {
  network = network_of(3, [(0, 1, 1.0), (1, 2, 2.0)])
  expect converged_rankings(network, [(0, 'A'), (2, 'B')], Options { tolerance: 1e-20 })[1] == [
    Guess { label: 'B', confidence: 0.6666666666666666 },
    Guess { label: 'A', confidence: 0.3333333333333333 },
  ]
}

test "no node may be known, or every node" {
  scoring = each(Scoring.all)
  expect converged_rankings(path(3), [], scoring: scoring) == [[], [], []]

  known: [(Int, Char); 3] = [(0, 'A'), (1, 'A'), (2, 'B')]
  rankings = converged_rankings(path(3), known, scoring: scoring)
  for (node, label) in known { expect rankings[node] == [Guess { label, confidence: 1.0 }] }
}
