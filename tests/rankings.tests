import random
import resistors { Guess, Invalid, Options, Scoring, fill_labels, rank_labels }
import ./helpers/chances { rough_chances, true_chances }
import ./helpers/checks { converged_rankings, is_ranking }
import ./helpers/shapes { grid, network_of, ring_with_labels, triples_of }

test "each place goes to the label that would win among those left" {
  network = network_of(4, [(0, 1, 320.0), (0, 2, 333.0), (0, 3, 347.0)])
  scores: [(Char, F64); 3] = [('A', 0.32), ('B', 0.333), ('C', 0.347)]
  (tolerance, order) = each((1e-10, [2, 1, 0]), (0.02, [1, 2, 0]), (0.03, [0, 1, 2]))
  rankings = converged_rankings(network, [(1, 'A'), (2, 'B'), (3, 'C')], Options { tolerance })
  expect is_ranking(rankings[0], order.map(at => scores[at]))
  expect is_ranking(rankings[1], [('A', 1.0)])
}

test "a ranking has just the labels that a walk could meet first" {
  network = network_of(5, [(0, 1, 1.0), (1, 2, 1.0), (2, 3, 1.0)])
  rankings = converged_rankings(network, [(0, 'A'), (1, 'B'), (3, 'C')], scoring: each(Scoring.all))
  expect is_ranking(rankings[2], [('B', 0.5), ('C', 0.5)]) and rankings[4].is_empty()
}

test "invalid input is refused" {
  network = network_of(5, [(0, 1, 1.0), (1, 2, 1.0), (2, 3, 1.0)])
  (node, refusal) = each((1, Invalid.conflict(1)), (5, Invalid.no_such_node(5)))
  known: [(Int, Char); 4] = [(0, 'A'), (1, 'B'), (3, 'C'), (node, 'C')]
  scoring = each(Scoring.all)
  expect rank_labels(network, known, scoring: scoring) fails refusal
  expect fill_labels(network, known, scoring: scoring) fails refusal
}

test "a label is ranked however small its score" {
  network = network_of(4, [(0, 1, 1e-300), (0, 2, 1.0), (0, 3, 1.0)])
  rankings = converged_rankings(network, [(1, 'A'), (2, 'B'), (3, 'C')], scoring: each(Scoring.all))
  expect is_ranking(rankings[0], [('B', 0.5), ('C', 0.5), ('A', 0.0)])
}

test "an unconverged ranking follows the same rule on the scores that it has" {
  plate = grid(9, (_, _) => 1.0)
  known: [(Int, Int); 4] = [(0, 0), (8, 1), (72, 2), (80, 3)]
  options = Options { tolerance: each(1e-10, 0.05), max_iterations: each(0, 1, 2) }
  :unconverged(rankings) = rank_labels(plate, known, options) else panic("it converged")

  scores = List.filled_by(4, label => rough_chances(plate, known, label, options))

  for node, ranking in rankings {
    var left = List.filled_by(4, label => Guess { label, confidence: scores[label][node] })
    if known.any(pair => pair.0 == node) { left.retain(guess => guess.confidence == 1.0) }
    expect ranking.size == left.size
    for guess in ranking {
      expect guess == left.first_where(own => {
        left.all(other => other.confidence - own.confidence <= options.tolerance)
      })

      left.retain(other => other != guess)
    }
  }
}

// The places whose labels are listed after one that's placed later, and is equal to them on paper.
fn places_out_of_order(ranking: [Guess<Int>], are_equal: fn(Int, Int) -> Bool) -> List<Int> {
  List.filled_by(ranking.size, place => place).filter(place => {
    label = ranking[place].label
    ranking[place..].any(later => later.label < label and are_equal(later.label, label))
  })
}

test "where the edge of a tie is right on equal labels, only filling's choice can be out of order" {
  (label_count, options) = (each(3, 4, 5), Options { tolerance: each(0.1, 0.25) })
  for seed in 0..300 {
    (network, known) = ring_with_labels(seed, 2, label_count)
    outcome = rank_labels(network, known, options)
    rankings = outcome.best_effort()
    expect rankings.map(ranking => ranking.first())
      == fill_labels(network, known, options).or_fail()
    if rankings.any(ranking => ranking.is_empty()) { continue }

    edges = triples_of(network)
    scores = List.filled_by(label_count, label => true_chances(rankings.size, edges, known, label))

    var wrong = List<Int>()
    for node, ranking in rankings {
      wrong.append(places_out_of_order(ranking, (a, b) => scores[a][node] == scores[b][node]))
    }

    expect wrong.all(place => place == 0) and (outcome is :converged(_)) == wrong.is_empty()
  }
}

test "labels that are equal on paper keep their order where their errors straddle such an edge" {
  (seed, label_count, tolerance) =
    each((1, 4, 0.02), (550, 4, 0.001), (7, 30, 0.02), (39, 30, 0.02))
  (network, known) = ring_with_labels(seed, 200, label_count)
  for ranking in rank_labels(network, known, Options { tolerance }).or_fail()[400..600] {
    expect places_out_of_order(ranking, (a, b) => a == 0 and b == 1).is_empty()
  }
}

test "a ranking is unconverged if filling picks the later of two labels that are equal on paper" {
  // Which networks it does that in depends on the solver's errors, so this looks for them.
  (seeds, size, label_count, tolerance) = each((2000, 2, 3, 0.25), (100, 200, 4, 0.5))
  var found = 0
  for seed in 0..seeds {
    (network, known) = ring_with_labels(seed, size, label_count)
    guesses = fill_labels(network, known, Options { tolerance }).or_fail()
    if not guesses[2 * size..3 * size].any(guess => guess?.label == 1) { continue }
    expect rank_labels(network, known, Options { tolerance }) is :unconverged(_)
    found += 1
  }

  expect found > 0
}

test "scores that are merely close don't keep a loose ranking from converging" {
  var rng = random.new(each(0..5)), nodes = List.filled_by(900, node => node)
  rng.shuffle(edit nodes)
  known = List.filled_by(30, at => (nodes[at], ['A', 'B', 'C', 'D', 'E'][at % 5]))
  _ = converged_rankings(grid(30, (_, _) => 1.0), known, Options { tolerance: each(0.1, 0.5) })
}
