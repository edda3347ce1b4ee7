import random
import resistors { Guess, Options, fill_labels, solve }
import ./helpers/chances { cut_off_nodes, held_for, rough_chances, true_chances }
import ./helpers/checks { is_guess }
import ./helpers/shapes { grid, network_of, path, random_edges, ring_with_shortcut }

test "the middle of a path goes to the end that's listed first" {
  known: [(Int, Char); 2] = each([(0, 'A'), (10, 'B')], [(10, 'B'), (0, 'A')])
  guesses = fill_labels(path(11), known).or_fail()
  for node in 0..5 {
    confidence = 1.0 - F64(node) / 10.0
    expect is_guess(guesses[node], 'A', confidence)
      and is_guess(guesses[10 - node], 'B', confidence)
  }

  expect is_guess(guesses[5], known[0].1, 0.5)
}

test "a grid's other diagonal goes to the corner that's listed first" {
  known: [(Int, Char); 2] = each([(0, 'A'), (24, 'B')], [(24, 'B'), (0, 'A')])
  guesses = fill_labels(grid(5, (_, _) => 1.0), known).or_fail()
  for node in [4, 8, 12, 16, 20] { expect is_guess(guesses[node], known[0].1, 0.5) }
  expect is_guess(guesses[7], 'A', 27.0 / 47.0) and is_guess(guesses[17], 'B', 27.0 / 47.0)
}

test "a small real lead wins, unless it's within the tolerance" {
  network = network_of(3, [(0, 1, 1.0), (1, 2, 1.00000001)])
  known: [(Int, Char); 2] = [(0, 'A'), (2, 'B')]
  expect is_guess(fill_labels(network, known).or_fail()[1], 'B', 0.5000000025)

  loose = Options { tolerance: 1e-6 }
  expect is_guess(fill_labels(network, known, loose).or_fail()[1], 'A', 0.4999999975)
}

test "near ties don't chain" {
  network = network_of(4, [(0, 1, 320.0), (0, 2, 333.0), (0, 3, 347.0)])
  known: [(Int, Char); 3] = [(1, 'A'), (2, 'B'), (3, 'C')]
  expect is_guess(fill_labels(network, known, Options { tolerance: 0.02 }).or_fail()[0], 'B', 0.333)
  expect is_guess(fill_labels(network, known, Options { tolerance: 0.03 }).or_fail()[0], 'A', 0.32)
  expect is_guess(fill_labels(network, known).or_fail()[0], 'C', 0.347)
}

test "a label's first appearance counts, wherever that is" {
  network = network_of(4, [(0, 1, 1.0), (1, 2, 1.0)])
  expect is_guess(fill_labels<Char>(network, [(3, 'B'), (0, 'A'), (2, 'B')]).or_fail()[1], 'B', 0.5)
}

test "however loose the tolerance, a label doesn't win where a walk can't meet it first" {
  network = network_of(5, [(0, 1, 1.0), (1, 2, 1.0), (2, 3, 1.0)])
  options = Options { tolerance: each(0.6, 0.999) }
  guesses = fill_labels<Char>(network, [(0, 'A'), (1, 'B'), (3, 'C')], options).or_fail()
  expect is_guess(guesses[2], 'B', 0.5) and guesses[4] is none
}

test "a label that a walk can meet first is in a tie, however small its chance" {
  network = network_of(4, [(0, 1, 1e-300), (0, 2, 1.0), (0, 3, 1.0)])
  options = Options { tolerance: 0.6 }
  guesses = fill_labels<Char>(network, [(1, 'A'), (2, 'B'), (3, 'C')], options).or_fail()
  expect is_guess(guesses[0], 'A', 0.0)
}

test "an unconverged answer follows the same rule on the scores that it has" {
  plate = grid(9, (_, _) => 1.0)
  known: [(Int, Int); 4] = [(0, 0), (8, 1), (72, 2), (80, 3)]
  options = Options { tolerance: each(1e-10, 0.05), max_iterations: each(0, 1, 2) }
  :unconverged(guesses) = fill_labels(plate, known, options) else panic("it converged")

  scores = List.filled_by(4, label => rough_chances(plate, known, label, options))

  for node, guess in guesses {
    chances = scores.map(values => values[node])
    label = chances.find_where(own => chances.all(other => other - own <= options.tolerance))
      else panic("the highest is tied with itself")
    expect guess == Guess { label, confidence: chances[label] }
  }
}

test "with equal conductances, ties on paper go to the label that's listed first" (seed: u32) {
  var rng = random.new(seed), nodes = List.filled_by(12, node => node)
  edges = random_edges(edit rng, 12, 0.0)
  rng.shuffle(edit nodes)
  known = nodes[..5].map(node => (node, rng.below(4)))
  listed = Set.of(known.map(pair => pair.1)).keys()

  cut_off = cut_off_nodes(12, edges, known)
  scores = listed.map(label => true_chances(12, edges, known, label))

  for tolerance in [1e-20, 1e-10, 0.02, 0.3, 0.99] {
    guesses = fill_labels(network_of(12, edges), known, Options { tolerance }).or_fail()
    for node, found in guesses {
      expect (found is none) == cut_off.has(node)
      guess = found else continue
      chances = scores.map(values => values[node])
      winner = listed.find(guess.label) else panic("the label is a known one")
      likeliest = chances.find_where(own => chances.all(other => other <= own))
        else panic("one is the highest")

      // No two of these chances differ by as little as a tight tolerance. With a loose one, the
      // errors in the two scores, of up to half of it together, may blur the edge of a tie.
      expect chances[winner] > 0.0
      expect if tolerance <= 1e-10 { winner == likeliest } else { winner <= likeliest }
      expect chances[likeliest] - chances[winner] <= 1.5 * tolerance
      expect guess.confidence.is_near(chances[winner], tolerance + F64.epsilon())
      for chance in chances[..winner] {
        expect chance == 0.0 or chances[likeliest] - chance > 0.5 * tolerance
      }
    }
  }
}

test "a tolerance can be finer than a float" {
  network = network_of(3, [(0, 1, 1.0), (1, 2, 1.0), (1, 2, 1e-18)])
  (tolerance, label) = each((1e-18, 'A'), (1e-20, 'B'))
  guesses = fill_labels<Char>(network, [(0, 'A'), (2, 'B')], Options { tolerance }).or_fail()
  expect is_guess(guesses[1], label, 0.5)
}

// Also expects the labels to converge just when `solve` does for each one's scores.
fn expect_mirror_ties(seed: Int, size: Size, options: Options) {
  ring = ring_with_shortcut(seed, size)
  for known in [[(0, 0), (1, 1)], [(1, 1), (0, 0)]] {
    outcome = fill_labels(ring, known, options)
    expect (outcome is :converged(_))
      == [0, 1].all(label => solve(ring, held_for(label, known), options: options) is :converged(_))
    :converged(guesses) = outcome else continue
    for guess in guesses[2 + 2 * size..] { expect guess is none or guess?.label == known[0].1 }
  }
}

test "a tie on paper holds where the solver's first estimate of its error is far too low" {
  (seed, size, tolerance) =
    each((33379, 60, 1e-10), (37414, 60, 1e-6), (4303, 60, 0.02), (17321, 30, 0.1))
  expect fill_labels(ring_with_shortcut(seed, size), [(0, 0), (1, 1)], Options { tolerance })
    is :converged(_)
  for max_iterations in 0..30 {
    expect_mirror_ties(seed, size, Options { tolerance, max_iterations })
  }
}

test "a tie on paper holds at any tolerance and any limit on iterations" (seed: u32) {
  for tolerance in [0.9, 0.02, 1e-10, 1e-20] {
    expect_mirror_ties(seed, 20, Options { tolerance })
    expect_mirror_ties(seed, 20, Options { tolerance, max_iterations: seed % 32 })
  }
}
