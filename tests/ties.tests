// Which labels are tied for the lead, and which of those wins. equal_labels.tests has the ones that
// are equal on paper.

import resistors { Guess, Options, fill_labels, rank_labels }
import ./helpers/chances { rough_chances }
import ./helpers/checks { converged_rankings, is_guess, is_ranking }
import ./helpers/shapes { grid, network_of }

test "a small real lead wins, unless it's within the tolerance" {
  network = network_of(3, [(0, 1, 1.0), (1, 2, 1.00000001)])
  known: [(Int, Char); 2] = [(0, 'A'), (2, 'B')]
  expect is_guess(fill_labels(network, known).or_fail()[1], 'B', 0.5000000025)

  loose = Options { tolerance: 1e-6 }
  expect is_guess(fill_labels(network, known, loose).or_fail()[1], 'A', 0.4999999975)
}

test "near ties don't chain" {
  network = network_of(4, [(0, 1, 320.0), (0, 2, 333.0), (0, 3, 347.0)])
  known: [(Int, Char); 3] = [(1, 'A'), (2, 'B'), (3, 'C')]
  expect is_guess(fill_labels(network, known, Options { tolerance: 0.02 }).or_fail()[0], 'B', 0.333)
  expect is_guess(fill_labels(network, known, Options { tolerance: 0.03 }).or_fail()[0], 'A', 0.32)
  expect is_guess(fill_labels(network, known).or_fail()[0], 'C', 0.347)
}

test "a label's first appearance counts, wherever that is" {
  network = network_of(4, [(0, 1, 1.0), (1, 2, 1.0)])
  expect is_guess(fill_labels<Char>(network, [(3, 'B'), (0, 'A'), (2, 'B')]).or_fail()[1], 'B', 0.5)
}

test "however loose the tolerance, a label doesn't win where a walk can't meet it first" {
  network = network_of(5, [(0, 1, 1.0), (1, 2, 1.0), (2, 3, 1.0)])
  options = Options { tolerance: each(0.6, 0.999) }
  guesses = fill_labels<Char>(network, [(0, 'A'), (1, 'B'), (3, 'C')], options).or_fail()
  expect is_guess(guesses[2], 'B', 0.5) and guesses[4] is none
}

test "a label that a walk can meet first is in a tie, however small its chance" {
  network = network_of(4, [(0, 1, 1e-300), (0, 2, 1.0), (0, 3, 1.0)])
  options = Options { tolerance: 0.6 }
  guesses = fill_labels<Char>(network, [(1, 'A'), (2, 'B'), (3, 'C')], options).or_fail()
  expect is_guess(guesses[0], 'A', 0.0)
}

test "an unconverged answer follows the same rule on the scores that it has" {
  plate = grid(9, (_, _) => 1.0)
  known: [(Int, Int); 4] = [(0, 0), (8, 1), (72, 2), (80, 3)]
  options = Options { tolerance: each(1e-10, 0.05), max_iterations: each(0, 1, 2) }
  :unconverged(guesses) = fill_labels(plate, known, options) else panic("it converged")

  scores = List.filled_by(4, label => rough_chances(plate, known, label, options))

  for node, guess in guesses {
    chances = scores.map(values => values[node])
    label = chances.find_where(own => chances.all(other => other - own <= options.tolerance))
      else panic("the highest is tied with itself")
    expect guess == Guess { label, confidence: chances[label] }
  }
}

test "a tolerance can be finer than a float" {
  network = network_of(3, [(0, 1, 1.0), (1, 2, 1.0), (1, 2, 1e-18)])
  (tolerance, label) = each((1e-18, 'A'), (1e-20, 'B'))
  guesses = fill_labels<Char>(network, [(0, 'A'), (2, 'B')], Options { tolerance }).or_fail()
  expect is_guess(guesses[1], label, 0.5)
}

test "each place goes to the label that would win among those left" {
  network = network_of(4, [(0, 1, 320.0), (0, 2, 333.0), (0, 3, 347.0)])
  scores: [(Char, F64); 3] = [('A', 0.32), ('B', 0.333), ('C', 0.347)]
  (tolerance, order) = each((1e-10, [2, 1, 0]), (0.02, [1, 2, 0]), (0.03, [0, 1, 2]))
  rankings = converged_rankings(network, [(1, 'A'), (2, 'B'), (3, 'C')], Options { tolerance })
  expect is_ranking(rankings[0], order.map(at => scores[at]))
  expect is_ranking(rankings[1], [('A', 1.0)])
}

test "an unconverged ranking follows the same rule on the scores that it has" {
  plate = grid(9, (_, _) => 1.0)
  known: [(Int, Int); 4] = [(0, 0), (8, 1), (72, 2), (80, 3)]
  options = Options { tolerance: each(1e-10, 0.05), max_iterations: each(0, 1, 2) }
  :unconverged(rankings) = rank_labels(plate, known, options) else panic("it converged")

  scores = List.filled_by(4, label => rough_chances(plate, known, label, options))

  for node, ranking in rankings {
    var left = List.filled_by(4, label => Guess { label, confidence: scores[label][node] })
    if known.any(pair => pair.0 == node) { left.retain(guess => guess.confidence == 1.0) }
    expect ranking.size == left.size
    for guess in ranking {
      expect guess == left.first_where(own => {
        left.all(other => other.confidence - own.confidence <= options.tolerance)
      })

      left.retain(other => other != guess)
    }
  }
}
