// Compares rankings, plain and balanced, with scores that are worked out from the rules' words.

import resistors { Guess, Options, Scoring, rank_labels }
import ./helpers/label_problems { LabelProblem, expect_true_order, lopsided, random_label_problem }
import ./helpers/shapes { network_of, ring_with_labels, shifted }

test "converged rankings are the true ones, and up to 15 powers of ten they converge" (seed: u32) {
  for scoring in Scoring.all {
    for decades in [0.0, 3.0, 15.0, 40.0, 100.0] {
      problem = random_label_problem(seed, decades)
      truth = problem.truth(scoring)
      expect problem.try_ranking(truth, Options {}, scoring) or decades > 15.0
      for tolerance in [1e-13, 1e-4, 0.0213, 0.317, 0.99] {
        _ = problem.try_ranking(truth, Options { tolerance }, scoring)
        _ = problem.try_ranking(truth, Options { tolerance, max_iterations: seed % 6 }, scoring)
      }
    }
  }
}

test "with unequal masses, whatever is called converged is accurate, at any limit on iterations" {
  problem = lopsided(each(0..6))
  truth = problem.truth(:balanced)
  for tolerance in [0.9, 0.2, 0.1, 0.05, 1e-3, 1e-10] {
    expect problem.try_ranking(truth, Options { tolerance }, :balanced)
    for max_iterations in 0..16 {
      _ = problem.try_ranking(truth, Options { tolerance, max_iterations }, :balanced)
    }
  }
}

test "balanced scores are as accurate where a label gets nearly all of its mass from another region" {
  problem = lopsided(each(0..3), 0.001)
  tail = List.filled_by(5000, at => (68 + at, 64, 1.0))
  network = network_of(68 + tail.size, problem.edges + tail)
  chances = problem.truth(:plain)
  var masses = [F64(tail.size), 0.0, 0.0]
  for guess in chances.flat_map(guesses => guesses) { masses[guess.label] += guess.confidence }
  truth = chances.map(guesses => {
    total = guesses.map(guess => guess.confidence / masses[guess.label]).sum()
    guesses.map(guess => Guess {
      ..guess,
      confidence: guess.confidence / masses[guess.label] / total,
    })
  })

  for max_iterations in [0, 1, 2, 3, 4, 1000] {
    options = Options { tolerance: 0.1, max_iterations }
    outcome = rank_labels(network, problem.known, options, :balanced)
    expect outcome is :converged(_) or max_iterations < 1000
    :converged(rankings) = outcome else continue
    for node, guesses in truth {
      expect_true_order(rankings[node], guesses, options.tolerance)
    }
  }
}

test "balanced scores that are equal on paper keep their order, at any limit on iterations" (
  seed: u32,
) {
  for (size, tolerance) in [(2, 0.1), (2, 0.25), (20, 0.1), (20, 1e-10), (20, 1e-20)] {
    (network, known) = ring_with_labels(seed, size, 2 + seed % 4)
    for max_iterations in [seed % 32, 1000] {
      outcome = rank_labels(network, known, Options { tolerance, max_iterations }, :balanced)
      expect outcome is :converged(_) or max_iterations < 1000
      :converged(rankings) = outcome else continue
      for ranking in rankings[2 * size..3 * size] {
        expect ranking.map(guess => guess.label).filter(label => label < 2) != [1, 0]
      }
    }
  }
}

test "equal balanced scores keep their order where the edge of a tie is right on them" {
  (seed, tolerance) =
    each((1533, 0.25), (16363, 0.2), (1270, 0.1), (13182, 0.25), (2584, 0.2), (4262, 0.1))
  (network, known) = ring_with_labels(seed, 2, 3)
  problem = LabelProblem.of(network, known)
  expect problem.try_ranking(problem.truth(:balanced), Options { tolerance }, :balanced)
}

test "another piece changes no score, even if it has the same labels and doesn't converge" (
  seed: u32,
) {
  (problem, other) = (lopsided(seed), random_label_problem(seed, 600.0))
  edges = other.edges + shifted(problem.edges, 12)
  known = other.known + problem.known.map(((node, label)) => (node + 12, label))
  for scoring in Scoring.all {
    alone = rank_labels(network_of(68, problem.edges), problem.known, scoring: scoring).or_fail()
    together = rank_labels(network_of(80, edges), known, scoring: scoring).best_effort()

    // The other piece may list the labels in another order, which does decide ties.
    for node, ranking in alone {
      expect together[12 + node].sorted_by(guess => guess.label)
        == ranking.sorted_by(guess => guess.label)
    }
  }
}

test "a score that isn't a number is ranked last, and spoils no other region" {
  edges = [(0, 1, 1.5e308), (0, 2, 1e308), (0, 3, 1e308), (1, 4, 1.0)]
  known: [(Int, Int); 3] = [(1, 0), (2, 1), (3, 1)]
  outcome = rank_labels(network_of(5, edges), known, scoring: each(Scoring.all))
  :unconverged(rankings) = outcome else panic("it converged")
  expect rankings[0].map(guess => guess.confidence.is_nan()).is_sorted()
  expect rankings[4] == [Guess { label: 0, confidence: 1.0 }]
}

type Node = Int where 0 <= it < 6
type Conductance = F64 where 0.0 <= it < F64.infinity()

test "whatever the floats, a ranking has its labels, and a converged one is the true one" (
  links: List<(Node, Node, Conductance)>,
  held: Map<Node, Node>,
  scoring: Scoring,
) {
  problem = LabelProblem {
    size: 6,
    edges: links.map(((from, to, size)) => (Int(from), Int(to), F64(size))),
    known: held.map((node, label) => (Int(node), Int(label))),
  }

  _ = problem.try_ranking(problem.truth(scoring), Options {}, scoring)
}
