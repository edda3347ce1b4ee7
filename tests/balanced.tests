// Labels' masses, and the balanced scores that come from them.

import resistors { Guess, Network, Options, Scoring, fill_labels, rank_labels }
import ./helpers/checks { converged_rankings, is_ranking }
import ./helpers/label_problems { expect_true_order, lopsided }
import ./helpers/shapes { grid, network_of, path, triples_of }

fn balanced(network: Network, known: [(Int, Char)]) -> List<List<Guess<Char>>> {
  converged_rankings(network, known, scoring: :balanced)
}

test "a mass is of the whole piece, and counts a known node once" {
  network = network_of(5, [(0, 1, 3.0), (1, 2, 2.0), (0, 3, 1.0), (3, 4, 1.0)])
  known = [(0, 'A')] + List.filled(each(1, 3), (2, 'B'))
  expect is_ranking(converged_rankings(network, known)[1], [('A', 0.6), ('B', 0.4)])

  rankings = balanced(network, known)
  expect is_ranking(rankings[1], [('B', 12.0 / 19.0), ('A', 7.0 / 19.0)])
  for node in [0, 3, 4] {
    expect rankings[node] == [Guess { label: 'A', confidence: 1.0 }]
  }
}

test "a mass leaves out other pieces" {
  network = network_of(5, [(0, 1, 3.0), (1, 2, 2.0), (0, 3, 0.0), (3, 4, 1.0)])
  rankings = balanced(network, [(0, 'A'), (2, 'B'), (4, 'A')])
  expect is_ranking(rankings[1], [('A', 21.0 / 37.0), ('B', 16.0 / 37.0)])
}

test "balanced scores are accurate where one mass is thousands of times another" {
  plate = triples_of(grid(100, (_, _) => 1.0))
  to_a = List.filled_by(10_000, node => (node, 10_000, 1.0))
  to_b = List.filled_by(10_000, node => (node, 10_001, 0.0001))
  network = network_of(10_002, plate + to_a + to_b)
  (scoring, a, b) = each(
    (Scoring.plain, 10_000.0 / 10_001.0, 1.0 / 10_001.0),
    (Scoring.balanced, 0.666655554074, 0.333344445926),
  )

  rankings = converged_rankings(network, [(10_000, 'A'), (10_001, 'B')], scoring: scoring)
  for ranking in rankings[..10_000] { expect is_ranking(ranking, [('A', a), ('B', b)]) }
}

// Three groups of 100 nodes. Ten of the first are known, and one of each other.
fn three_groups() -> (Network, List<(Int, Char)>) {
  var edges = List<(Int, Int, F64)>()
  for node in 0..300 {
    for step in [1, 7, 23, 41] {
      edges.push((node, node / 100 * 100 + (node + step) % 100, 1.0))
    }

    edges.push((node, (node + 100) % 300, 1.0))
  }

  (network_of(300, edges), List.filled_by(10, at => (10 * at, 'A')) + [(100, 'B'), (200, 'C')])
}

test "balancing keeps the best-connected label from taking nearly everything" {
  (network, known) = three_groups()
  expect converged_rankings(network, known).count(ranking => ranking[0].label == 'A') == 298

  rankings = balanced(network, known)
  winners = rankings.map(ranking => ranking[0].label)
  groups: [Char; 3] = ['A', 'B', 'C']
  expect groups.map(label => winners.count(winner => winner == label)) == [122, 89, 89]
  expect List.filled_by(300, node => winners[node] == groups[node / 100]).count(it => it) == 278
  expect is_ranking(rankings[150], [('A', 0.3708171947), ('B', 0.3335206505), ('C', 0.2956621548)])
}

test "with no iterations, every request is unconverged and still has all of its labels" {
  (network, known) = three_groups()
  (options, scoring) = (Options { max_iterations: 0 }, each(Scoring.all))
  :unconverged(rankings) = rank_labels(network, known, options, scoring) else panic("it converged")
  :unconverged(guesses) = fill_labels(network, known, options, scoring) else panic("it converged")
  expect rankings.map(ranking => ranking.first()) == guesses
  for node, ranking in rankings {
    if known.first_where(pair => pair.0 == node) is some((_, label)) {
      expect ranking == [Guess { label, confidence: 1.0 }]
    } else {
      expect ranking.map(guess => guess.label).sorted() == ['A', 'B', 'C']
    }
  }
}

test "with unequal masses, whatever is called converged is accurate, at any limit on iterations" {
  problem = lopsided(each(0..6))
  truth = problem.truth(:balanced)
  for tolerance in [0.9, 0.2, 0.1, 0.05, 1e-3, 1e-10] {
    expect problem.try_ranking(truth, Options { tolerance }, :balanced)
    for max_iterations in 0..16 {
      _ = problem.try_ranking(truth, Options { tolerance, max_iterations }, :balanced)
    }
  }
}

test "balanced scores are as accurate where a label gets nearly all of its mass from another region" {
  problem = lopsided(each(0..3), 0.001)
  tail = List.filled_by(5000, at => (68 + at, 64, 1.0))
  network = network_of(68 + tail.size, problem.edges + tail)
  chances = problem.truth(:plain)
  var masses = [F64(tail.size), 0.0, 0.0]
  for guess in chances.flat_map(guesses => guesses) { masses[guess.label] += guess.confidence }
  truth = chances.map(guesses => {
    total = guesses.map(guess => guess.confidence / masses[guess.label]).sum()
    guesses.map(guess => Guess {
      ..guess,
      confidence: guess.confidence / masses[guess.label] / total,
    })
  })

  for max_iterations in [0, 1, 2, 3, 4, 1000] {
    options = Options { tolerance: 0.1, max_iterations }
    outcome = rank_labels(network, problem.known, options, :balanced)
    expect outcome is :converged(_) or max_iterations < 1000
    :converged(rankings) = outcome else continue
    for node, guesses in truth {
      expect_true_order(rankings[node], guesses, options.tolerance)
    }
  }
}

test "a mass can come from two regions" {
  known: [(Int, Char); 3] = each([(0, 'A'), (2, 'B'), (4, 'C')], [(2, 'B'), (0, 'A'), (4, 'C')])
  rankings = balanced(path(5), known)
  expect is_ranking(rankings[1], [('A', 4.0 / 7.0), ('B', 3.0 / 7.0)])
  expect is_ranking(rankings[3], [('C', 4.0 / 7.0), ('B', 3.0 / 7.0)])

  plain = converged_rankings(path(5), known)
  expect is_ranking(plain[1], [(known[0].1, 0.5), (known[1].1, 0.5)])
  expect is_ranking(plain[3], [('B', 0.5), ('C', 0.5)])
}
