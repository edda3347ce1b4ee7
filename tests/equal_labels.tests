// Rule 7: labels that are equal on paper come in the order that they're listed, whatever the
// solver's errors.

import random
import resistors { Guess, Options, fill_labels, rank_labels, solve }
import ./helpers/chances { cut_off_nodes, held_for, true_chances }
import ./helpers/checks { converged_rankings, is_guess, is_ranking }
import ./helpers/label_problems { LabelProblem }
import ./helpers/shapes {
  grid, network_of, path, random_edges, ring_with_labels, ring_with_shortcut, triples_of,
}

test "the middle of a path goes to the end that's listed first" {
  known: [(Int, Char); 2] = each([(0, 'A'), (10, 'B')], [(10, 'B'), (0, 'A')])
  guesses = fill_labels(path(11), known).or_fail()
  for node in 0..5 {
    confidence = 1.0 - F64(node) / 10.0
    expect is_guess(guesses[node], 'A', confidence)
      and is_guess(guesses[10 - node], 'B', confidence)
  }

  expect is_guess(guesses[5], known[0].1, 0.5)
}

test "a grid's other diagonal goes to the corner that's listed first" {
  known: [(Int, Char); 2] = each([(0, 'A'), (24, 'B')], [(24, 'B'), (0, 'A')])
  guesses = fill_labels(grid(5, (_, _) => 1.0), known).or_fail()
  for node in [4, 8, 12, 16, 20] { expect is_guess(guesses[node], known[0].1, 0.5) }
  expect is_guess(guesses[7], 'A', 27.0 / 47.0) and is_guess(guesses[17], 'B', 27.0 / 47.0)
}

test "with equal conductances, ties on paper go to the label that's listed first" (seed: u32) {
  var rng = random.new(seed), nodes = List.filled_by(12, node => node)
  edges = random_edges(edit rng, 12, 0.0)
  rng.shuffle(edit nodes)
  known = nodes[..5].map(node => (node, rng.below(4)))
  listed = Set.of(known.map(pair => pair.1)).keys()

  cut_off = cut_off_nodes(12, edges, known)
  scores = listed.map(label => true_chances(12, edges, known, label))

  for tolerance in [1e-20, 1e-10, 0.02, 0.3, 0.99] {
    guesses = fill_labels(network_of(12, edges), known, Options { tolerance }).or_fail()
    for node, found in guesses {
      expect (found is none) == cut_off.has(node)
      guess = found else continue
      chances = scores.map(values => values[node])
      winner = listed.find(guess.label) else panic("the label is a known one")
      likeliest = chances.find_where(own => chances.all(other => other <= own))
        else panic("one is the highest")

      // No two of these chances differ by as little as a tight tolerance. With a loose one, the
      // errors in the two scores, of up to half of it together, may blur the edge of a tie.
      expect chances[winner] > 0.0
      expect if tolerance <= 1e-10 { winner == likeliest } else { winner <= likeliest }
      expect chances[likeliest] - chances[winner] <= 1.5 * tolerance
      expect guess.confidence.is_near(chances[winner], tolerance + F64.epsilon())
      for chance in chances[..winner] {
        expect chance == 0.0 or chances[likeliest] - chance > 0.5 * tolerance
      }
    }
  }
}

// Also expects the labels to converge just when `solve` does for each one's scores.
fn expect_mirror_ties(seed: Int, size: Size, options: Options) {
  ring = ring_with_shortcut(seed, size)
  for known in [[(0, 0), (1, 1)], [(1, 1), (0, 0)]] {
    outcome = fill_labels(ring, known, options)
    expect (outcome is :converged(_))
      == [0, 1].all(label => solve(ring, held_for(label, known), options: options) is :converged(_))
    :converged(guesses) = outcome else continue
    for guess in guesses[2 + 2 * size..] { expect guess is none or guess?.label == known[0].1 }
  }
}

test "a tie on paper holds where the solver's first estimate of its error is far too low" {
  (seed, size, tolerance) =
    each((33379, 60, 1e-10), (37414, 60, 1e-6), (4303, 60, 0.02), (17321, 30, 0.1))
  expect fill_labels(ring_with_shortcut(seed, size), [(0, 0), (1, 1)], Options { tolerance })
    is :converged(_)
  for max_iterations in 0..30 {
    expect_mirror_ties(seed, size, Options { tolerance, max_iterations })
  }
}

test "a tie on paper holds at any tolerance and any limit on iterations" (seed: u32) {
  for tolerance in [0.9, 0.02, 1e-10, 1e-20] {
    expect_mirror_ties(seed, 20, Options { tolerance })
    expect_mirror_ties(seed, 20, Options { tolerance, max_iterations: seed % 32 })
  }
}

// The places whose labels are listed after one that's placed later, and is equal to them on paper.
fn places_out_of_order(ranking: [Guess<Int>], are_equal: fn(Int, Int) -> Bool) -> List<Int> {
  List.filled_by(ranking.size, place => place).filter(place => {
    label = ranking[place].label
    ranking[place..].any(later => later.label < label and are_equal(later.label, label))
  })
}

test "where the edge of a tie is right on equal labels, only filling's choice can be out of order" {
  (label_count, options) = (each(3, 4, 5), Options { tolerance: each(0.1, 0.25) })
  for seed in 0..300 {
    (network, known) = ring_with_labels(seed, 2, label_count)
    outcome = rank_labels(network, known, options)
    rankings = outcome.best_effort()
    expect rankings.map(ranking => ranking.first())
      == fill_labels(network, known, options).or_fail()
    if rankings.any(ranking => ranking.is_empty()) { continue }

    edges = triples_of(network)
    scores = List.filled_by(label_count, label => true_chances(rankings.size, edges, known, label))

    var wrong = List<Int>()
    for node, ranking in rankings {
      wrong.append(places_out_of_order(ranking, (a, b) => scores[a][node] == scores[b][node]))
    }

    expect wrong.all(place => place == 0) and (outcome is :converged(_)) == wrong.is_empty()
  }
}

test "labels that are equal on paper keep their order where their errors straddle such an edge" {
  (seed, label_count, tolerance) =
    each((1, 4, 0.02), (550, 4, 0.001), (7, 30, 0.02), (39, 30, 0.02))
  (network, known) = ring_with_labels(seed, 200, label_count)
  for ranking in rank_labels(network, known, Options { tolerance }).or_fail()[400..600] {
    expect places_out_of_order(ranking, (a, b) => a == 0 and b == 1).is_empty()
  }
}

test "a ranking is unconverged if filling picks the later of two labels that are equal on paper" {
  // Which networks it does that in depends on the solver's errors, so this looks for them.
  (seeds, size, label_count, tolerance) = each((2000, 2, 3, 0.25), (100, 200, 4, 0.5))
  var found = 0
  for seed in 0..seeds {
    (network, known) = ring_with_labels(seed, size, label_count)
    guesses = fill_labels(network, known, Options { tolerance }).or_fail()
    if not guesses[2 * size..3 * size].any(guess => guess?.label == 1) { continue }
    expect rank_labels(network, known, Options { tolerance }) is :unconverged(_)
    found += 1
  }

  expect found > 0
}

test "scores that are merely close don't keep a loose ranking from converging" {
  var rng = random.new(each(0..5)), nodes = List.filled_by(900, node => node)
  rng.shuffle(edit nodes)
  known = List.filled_by(30, at => (nodes[at], ['A', 'B', 'C', 'D', 'E'][at % 5]))
  _ = converged_rankings(grid(30, (_, _) => 1.0), known, Options { tolerance: each(0.1, 0.5) })
}

test "equal balanced scores come in the order that they're listed" {
  network = network_of(4, [(0, 1, 2.0), (1, 2, 1.0), (0, 3, 1.0)])
  known: [(Int, Char); 2] = each([(0, 'A'), (2, 'B')], [(2, 'B'), (0, 'A')])
  options = Options { tolerance: each(1e-10, 1e-24) }
  rankings = converged_rankings(network, known, options, :balanced)
  expect is_ranking(rankings[1], [(known[0].1, 0.5), (known[1].1, 0.5)])
  expect is_ranking(converged_rankings(network, known)[1], [('A', 2.0 / 3.0), ('B', 1.0 / 3.0)])
}

test "balanced scores that are equal on paper keep their order, at any limit on iterations" (
  seed: u32,
) {
  for (size, tolerance) in [(2, 0.1), (2, 0.25), (20, 0.1), (20, 1e-10), (20, 1e-20)] {
    (network, known) = ring_with_labels(seed, size, 2 + seed % 4)
    for max_iterations in [seed % 32, 1000] {
      outcome = rank_labels(network, known, Options { tolerance, max_iterations }, :balanced)
      expect outcome is :converged(_) or max_iterations < 1000
      :converged(rankings) = outcome else continue
      for ranking in rankings[2 * size..3 * size] {
        expect ranking.map(guess => guess.label).filter(label => label < 2) != [1, 0]
      }
    }
  }
}

test "equal balanced scores keep their order where the edge of a tie is right on them" {
  (seed, tolerance) =
    each((1533, 0.25), (16363, 0.2), (1270, 0.1), (13182, 0.25), (2584, 0.2), (4262, 0.1))
  (network, known) = ring_with_labels(seed, 2, 3)
  problem = LabelProblem.of(network, known)
  expect problem.try_ranking(problem.truth(:balanced), Options { tolerance }, :balanced)
}
