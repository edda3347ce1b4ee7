// Compares rankings, plain and balanced, with scores that are worked out from the rules' words.

import random
import resistors { Guess, Network, Options, Scoring, fill_labels, rank_labels }
import ./exact { solve_exactly }
import ./helpers/shapes { grid, network_of, random_edges, ring_with_labels, shifted, triples_of }
import ./model { Model }

data Problem { size: Size, edges: List<(Int, Int, F64)>, known: List<(Int, Int)> }

fn Problem.of(network: Network, known: [(Int, Int)]) -> Problem {
  Problem { size: network.node_count(), edges: triples_of(network), known }
}

fn random_problem(seed: Int, decades: F64) -> Problem {
  var rng = random.new(seed), nodes = List.filled_by(12, node => node)
  edges = random_edges(edit rng, 12, decades)
  rng.shuffle(edit nodes)
  Problem { size: 12, edges, known: nodes[..1 + rng.below(6)].map(node => (node, rng.below(5))) }
}

// The nodes that a walk can get to, if it ends at any of `ends`.
fn Problem.reach(self, start: Int, ends: [Int]) -> Set<Int> {
  var reached = Set.of([start]), before = 0
  while before < reached.size {
    before = reached.size
    for (from, to, conductance) in @edges {
      for (a, b) in [(from, to), (to, from)] {
        if conductance > 0.0 and reached.has(a) and not ends.has(a) { reached.add(b) }
      }
    }
  }

  reached
}

// For each node, the labels that a walk could meet first, as they're listed, with their true
// scores.
fn Problem.truth(self, scoring: Scoring) -> List<List<Guess<Int>>> {
  ends = @known.map(pair => pair.0)
  listed = Set.of(@known.map(pair => pair.1)).keys()
  pieces = List.filled_by(@size, node => @reach(node, []).keys().sorted())
  cut_off = List
    .filled_by(@size, node => node)
    .filter(node => not pieces[node].any(other => ends.has(other)))
  chances = Map.of(listed, label => {
    held = @known.map(((node, given)) => (node, if given == label { 1.0 } else { 0.0 }))
      + cut_off.map(node => (node, 0.0))
    values = if @size <= 12 {
      solve_exactly(@size, @edges, held, []).values
    } else {
      Model(@size, @edges).values(Map.of_pairs(held), [])
    }

    (label, values)
  })

  List.filled_by(@size, node => {
    reached = @reach(node, ends)
    met = listed.filter(label => @known.any(pair => pair.1 == label and reached.has(pair.0)))
    shares = met.map(label => match scoring {
      :plain => chances[label][node]
      :balanced => chances[label][node] / pieces[node].map(other => chances[label][other]).sum()
    })

    List.filled_by(met.size, at => Guess { label: met[at], confidence: shares[at] / shares.sum() })
  })
}

// The true scores have been rounded a few times.
const rounding = 1e-14

// Returns whether the rankings converged, and if they did, expects them to be the true ones.
fn Problem.try_ranking(
  self,
  truth: [List<Guess<Int>>],
  options: Options,
  scoring: Scoring,
) -> Bool {
  network = network_of(@size, @edges)
  outcome = rank_labels(network, @known, options, scoring)
  rankings = outcome.best_effort()
  guesses = fill_labels(network, @known, options, scoring).best_effort()
  expect rankings.map(ranking => bits_of(ranking.first())) == guesses.map(bits_of)

  for node, ranking in rankings {
    expect ranking.map(guess => guess.label).sorted()
      == truth[node].map(guess => guess.label).sorted()
    if outcome is :converged(_) { expect_true_order(ranking, truth[node], options.tolerance) }
  }

  outcome is :converged(_)
}

// A NaN's bits are equal to themselves.
fn bits_of(found: Guess<Int>?) -> (Int, u64)? {
  found.map(guess => (guess.label, guess.confidence.bits()))
}

// The errors in two scores, of up to half of the tolerance together, may blur the edge of a tie.
fn expect_true_order(ranking: [Guess<Int>], truth: [Guess<Int>], tolerance: F64) {
  var left = copy truth
  for guess in ranking {
    highest = left.map(other => other.confidence).max() else panic("a label is left")
    at = left.find_where(other => other.label == guess.label) else panic("it's ranked once")
    score = left.remove(at).confidence
    expect 0.0 <= guess.confidence <= 1.0 and guess.confidence.is_near(score, tolerance + rounding)
    expect highest - score <= 1.5 * tolerance + rounding
    for earlier in left[..at] {
      expect earlier.confidence != score and highest - earlier.confidence > 0.5 * tolerance
    }
  }
}

test "converged rankings are the true ones, and up to 15 powers of ten they converge" (seed: u32) {
  for scoring in Scoring.all {
    for decades in [0.0, 3.0, 15.0, 40.0, 100.0] {
      problem = random_problem(seed, decades)
      truth = problem.truth(scoring)
      expect problem.try_ranking(truth, Options {}, scoring) or decades > 15.0
      for tolerance in [1e-13, 1e-4, 0.0213, 0.317, 0.99] {
        _ = problem.try_ranking(truth, Options { tolerance }, scoring)
        _ = problem.try_ranking(truth, Options { tolerance, max_iterations: seed % 6 }, scoring)
      }
    }
  }
}

// Label 0 is tied to every node of a plate, and the others hang from it by weak links. So they're
// light, and most of what decides their balanced scores is far below a loose tolerance. A shortcut
// among the labels carries nearly all of the flow, so their chances converge while still rough.
fn lopsided(seed: Int, link: F64 = 0.2) -> Problem {
  var rng = random.new(seed)
  plate = triples_of(grid(8, (_, _) => 10.0.pow(2.0 * rng.float())))
  heavy = List.filled_by(64, node => (node, 64, rng.float()))
  light = [65, 66].map(end => (rng.below(64), end, link * rng.float()))
  shortcut = [64, 65, 66].map(end => (67, end, 1e6)) + [(67, 0, 1e-3)]
  edges = plate + heavy + light + shortcut
  Problem { size: 68, edges, known: [(64, 0), (65, 1), (66, 2)] }
}

test "with unequal masses, whatever is called converged is accurate, at any limit on iterations" {
  problem = lopsided(each(0..6))
  truth = problem.truth(:balanced)
  for tolerance in [0.9, 0.2, 0.1, 0.05, 1e-3, 1e-10] {
    expect problem.try_ranking(truth, Options { tolerance }, :balanced)
    for max_iterations in 0..16 {
      _ = problem.try_ranking(truth, Options { tolerance, max_iterations }, :balanced)
    }
  }
}

test "balanced scores are as accurate where a label gets nearly all of its mass from another region" {
  problem = lopsided(each(0..3), 0.001)
  tail = List.filled_by(5000, at => (68 + at, 64, 1.0))
  network = network_of(68 + tail.size, problem.edges + tail)
  chances = problem.truth(:plain)
  var masses = [F64(tail.size), 0.0, 0.0]
  for guess in chances.flat_map(guesses => guesses) { masses[guess.label] += guess.confidence }
  truth = chances.map(guesses => {
    total = guesses.map(guess => guess.confidence / masses[guess.label]).sum()
    guesses.map(guess => Guess {
      ..guess,
      confidence: guess.confidence / masses[guess.label] / total,
    })
  })

  for max_iterations in [0, 1, 2, 3, 4, 1000] {
    options = Options { tolerance: 0.1, max_iterations }
    outcome = rank_labels(network, problem.known, options, :balanced)
    expect outcome is :converged(_) or max_iterations < 1000
    :converged(rankings) = outcome else continue
    for node, guesses in truth {
      expect_true_order(rankings[node], guesses, options.tolerance)
    }
  }
}

test "balanced scores that are equal on paper keep their order, at any limit on iterations" (
  seed: u32,
) {
  for (size, tolerance) in [(2, 0.1), (2, 0.25), (20, 0.1), (20, 1e-10), (20, 1e-20)] {
    (network, known) = ring_with_labels(seed, size, 2 + seed % 4)
    for max_iterations in [seed % 32, 1000] {
      outcome = rank_labels(network, known, Options { tolerance, max_iterations }, :balanced)
      expect outcome is :converged(_) or max_iterations < 1000
      :converged(rankings) = outcome else continue
      for ranking in rankings[2 * size..3 * size] {
        expect ranking.map(guess => guess.label).filter(label => label < 2) != [1, 0]
      }
    }
  }
}

test "equal balanced scores keep their order where the edge of a tie is right on them" {
  (seed, tolerance) =
    each((1533, 0.25), (16363, 0.2), (1270, 0.1), (13182, 0.25), (2584, 0.2), (4262, 0.1))
  (network, known) = ring_with_labels(seed, 2, 3)
  problem = Problem.of(network, known)
  expect problem.try_ranking(problem.truth(:balanced), Options { tolerance }, :balanced)
}

test "another piece changes no score, even if it has the same labels and doesn't converge" (
  seed: u32,
) {
  (problem, other) = (lopsided(seed), random_problem(seed, 600.0))
  edges = other.edges + shifted(problem.edges, 12)
  known = other.known + problem.known.map(((node, label)) => (node + 12, label))
  for scoring in Scoring.all {
    alone = rank_labels(network_of(68, problem.edges), problem.known, scoring: scoring).or_fail()
    together = rank_labels(network_of(80, edges), known, scoring: scoring).best_effort()

    // The other piece may list the labels in another order, which does decide ties.
    for node, ranking in alone {
      expect together[12 + node].sorted_by(guess => guess.label)
        == ranking.sorted_by(guess => guess.label)
    }
  }
}

test "a score that isn't a number is ranked last, and spoils no other region" {
  edges = [(0, 1, 1.5e308), (0, 2, 1e308), (0, 3, 1e308), (1, 4, 1.0)]
  known: [(Int, Int); 3] = [(1, 0), (2, 1), (3, 1)]
  outcome = rank_labels(network_of(5, edges), known, scoring: each(Scoring.all))
  :unconverged(rankings) = outcome else panic("it converged")
  expect rankings[0].map(guess => guess.confidence.is_nan()).is_sorted()
  expect rankings[4] == [Guess { label: 0, confidence: 1.0 }]
}

type Node = Int where 0 <= it < 6
type Conductance = F64 where 0.0 <= it < F64.infinity()

test "whatever the floats, a ranking has its labels, and a converged one is the true one" (
  links: List<(Node, Node, Conductance)>,
  held: Map<Node, Node>,
  scoring: Scoring,
) {
  problem = Problem {
    size: 6,
    edges: links.map(((from, to, size)) => (Int(from), Int(to), F64(size))),
    known: held.map((node, label) => (Int(node), Int(label))),
  }

  _ = problem.try_ranking(problem.truth(scoring), Options {}, scoring)
}
