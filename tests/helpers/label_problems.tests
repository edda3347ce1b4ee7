// Compares rankings, plain and balanced, with scores that are worked out from the rules' words.

import random
import resistors { Guess, Network, Options, Scoring, fill_labels, rank_labels }
import ./chances { reach, true_chances }
import ./shapes { grid, network_of, random_edges, triples_of }

pub data LabelProblem { size: Size, edges: List<(Int, Int, F64)>, known: List<(Int, Int)> }

pub fn LabelProblem.of(network: Network, known: [(Int, Int)]) -> LabelProblem {
  LabelProblem { size: network.node_count(), edges: triples_of(network), known }
}

pub fn random_label_problem(seed: Int, decades: F64) -> LabelProblem {
  var rng = random.new(seed), nodes = List.filled_by(12, node => node)
  edges = random_edges(edit rng, 12, decades)
  rng.shuffle(edit nodes)
  LabelProblem {
    size: 12,
    edges,
    known: nodes[..1 + rng.below(6)].map(node => (node, rng.below(5))),
  }
}

// Label 0 is tied to every node of a plate, and the others hang from it by weak links. So they're
// light, and most of what decides their balanced scores is far below a loose tolerance. A shortcut
// among the labels carries nearly all of the flow, so their chances converge while still rough.
pub fn lopsided(seed: Int, link: F64 = 0.2) -> LabelProblem {
  var rng = random.new(seed)
  plate = triples_of(grid(8, (_, _) => 10.0.pow(2.0 * rng.float())))
  heavy = List.filled_by(64, node => (node, 64, rng.float()))
  light = [65, 66].map(end => (rng.below(64), end, link * rng.float()))
  shortcut = [64, 65, 66].map(end => (67, end, 1e6)) + [(67, 0, 1e-3)]
  edges = plate + heavy + light + shortcut
  LabelProblem { size: 68, edges, known: [(64, 0), (65, 1), (66, 2)] }
}

// For each node, the labels that a walk could meet first, as they're listed, with their true
// scores.
pub fn LabelProblem.truth(self, scoring: Scoring) -> List<List<Guess<Int>>> {
  ends = @known.map(pair => pair.0)
  listed = Set.of(@known.map(pair => pair.1)).keys()
  pieces = List.filled_by(@size, node => reach(@edges, [node]).keys().sorted())
  chances = Map.of(listed, label => (label, true_chances(@size, @edges, @known, label)))

  List.filled_by(@size, node => {
    reached = reach(@edges, [node], ends)
    met = listed.filter(label => @known.any(pair => pair.1 == label and reached.has(pair.0)))
    shares = met.map(label => match scoring {
      :plain => chances[label][node]
      :balanced => chances[label][node] / pieces[node].map(other => chances[label][other]).sum()
    })

    List.filled_by(met.size, at => Guess { label: met[at], confidence: shares[at] / shares.sum() })
  })
}

// The true scores have been rounded a few times.
const rounding = 1e-14

// Returns whether the rankings converged, and if they did, expects them to be the true ones.
pub fn LabelProblem.try_ranking(
  self,
  truth: [List<Guess<Int>>],
  options: Options,
  scoring: Scoring,
) -> Bool {
  network = network_of(@size, @edges)
  outcome = rank_labels(network, @known, options, scoring)
  rankings = outcome.best_effort()
  guesses = fill_labels(network, @known, options, scoring).best_effort()
  expect rankings.map(ranking => bits_of(ranking.first())) == guesses.map(bits_of)

  for node, ranking in rankings {
    expect ranking.map(guess => guess.label).sorted()
      == truth[node].map(guess => guess.label).sorted()
    if outcome is :converged(_) { expect_true_order(ranking, truth[node], options.tolerance) }
  }

  outcome is :converged(_)
}

// A NaN's bits are equal to themselves.
fn bits_of(found: Guess<Int>?) -> (Int, u64)? {
  found.map(guess => (guess.label, guess.confidence.bits()))
}

// The errors in two scores, of up to half of the tolerance together, may blur the edge of a tie.
pub fn expect_true_order(ranking: [Guess<Int>], truth: [Guess<Int>], tolerance: F64) {
  var left = copy truth
  for guess in ranking {
    highest = left.map(other => other.confidence).max() else panic("a label is left")
    at = left.find_where(other => other.label == guess.label) else panic("it's ranked once")
    score = left.remove(at).confidence
    expect 0.0 <= guess.confidence <= 1.0 and guess.confidence.is_near(score, tolerance + rounding)
    expect highest - score <= 1.5 * tolerance + rounding
    for earlier in left[..at] {
      expect earlier.confidence != score and highest - earlier.confidence > 0.5 * tolerance
    }
  }
}
