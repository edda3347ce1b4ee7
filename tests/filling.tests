// Which nodes plain filling labels, and that its scores are the true ones.

import random
import resistors { Invalid, Network, Options, fill_labels }
import ./helpers/chances { cut_off_nodes, true_chances }
import ./helpers/shapes { grid, network_of, path, random_edges, shifted, triples_of }

type Color = red | green | blue

fn colors(network: Network, known: [(Int, Color)]) -> List<Color?> {
  fill_labels(network, known).or_fail().map(guess => guess?.label)
}

test "a path takes the nearer label, and an exact tie the one that's listed first" {
  guesses = fill_labels<Text>(path(5), [(4, "dog"), (0, "cat")]).or_fail()
  expect guesses.filter_map(guess => guess?.label) == ["cat", "cat", "dog", "dog", "dog"]
  expect guesses.filter_map(guess => guess?.confidence) == [1.0, 0.75, 0.5, 0.75, 1.0]
}

test "several long routes outweigh one short one" {
  routes = [2, 3, 4].flat_map(middle => [(0, middle, 1.0), (middle, 5, 1.0)])
  expect colors(network_of(6, routes + [(0, 1, 1.0)]), [(1, :red), (5, :blue)])[0] == :blue
}

test "a node with no route to a known one has no label" {
  network = network_of(4, [(0, 1, 1e-300), (1, 2, 0.0), (2, 3, 1.0)])
  expect colors(network, [(0, :red)]) == [:red, :red, none, none]
  expect colors(network, []) == [none, none, none, none]
}

test "a node may be given only one label, and has to exist" {
  network = network_of(1, [])
  expect colors(network, [(0, :red), (0, :red)]) == [:red]
  expect colors(network, [(0, :red), (0, :blue)]) fails Invalid.conflict(0)
  expect colors(network, [(1, :red)]) fails Invalid.no_such_node(1)
}

test "too few iterations are marked unconverged" {
  outcome = fill_labels(grid(10, (_, _) => 1.0), [(0, 1), (99, 2)], Options { max_iterations: 1 })
  expect outcome is :unconverged(_)
}

test "each node gets the label that the model scores highest" {
  var rng = random.new(each(0..60))
  edges = random_edges(edit rng, 20, each(1.0, 16.0))
  known = List.filled_by(5, node => (node, Color.all[rng.below(3)]))
  guesses = fill_labels(network_of(20, edges), known).or_fail()

  cut_off = cut_off_nodes(20, edges, known)
  scores = Color.all.map(color => true_chances(20, edges, known, color))
  for node, found in guesses {
    expect (found is none) == cut_off.has(node)
    guess = found else continue
    expect guess.confidence.is_near(scores[Int(guess.label)][node], 1e-9)
    expect scores.all(score => score[node] <= guess.confidence + 1e-9)
  }
}

// Returns whether a random network's labels converged, and if they did, expects the true ones.
fn try_filling(seed: Int, decades: F64, options: Options = Options {}) -> Bool {
  var rng = random.new(seed), nodes = List.filled_by(12, node => node)
  edges = random_edges(edit rng, 12, decades)
  rng.shuffle(edit nodes)
  known = nodes[..4].map(node => (node, Color.all[rng.below(3)]))
  :converged(guesses) = fill_labels(network_of(12, edges), known, options) else return false

  cut_off = cut_off_nodes(12, edges, known)
  scores = Color.all.map(color => true_chances(12, edges, known, color))
  for node, found in guesses {
    expect (found is none) == cut_off.has(node)
    guess = found else continue
    expect guess.confidence.is_near(scores[Int(guess.label)][node], options.tolerance)
    expect scores.all(score => score[node] <= guess.confidence + options.tolerance)
  }

  true
}

test "converged labels are the true ones, and up to 15 powers of ten they converge" (seed: u32) {
  expect try_filling(seed, 15.0)
  for decades in [40.0, 100.0] { _ = try_filling(seed, decades) }
  _ = try_filling(seed, 3.0, Options { max_iterations: seed % 8 })
}

test "one region that doesn't converge marks the result, wherever it comes" {
  // Nodes 0 and 101 hang from the plate's known corners, and each is a region that needs no work.
  plate = shifted(triples_of(grid(10, (_, _) => 1.0)), 1)
  network = network_of(102, plate + [(0, 1, 1.0), (100, 101, 1.0)])
  options = Options { max_iterations: 1 }
  expect fill_labels(network, [(1, 'a'), (100, 'b')], options) is :unconverged(_)
}

test "scores whose flows overflow are marked unconverged" {
  network = network_of(4, [(0, 1, 1.5e308), (0, 2, 1e308), (0, 3, 1e308)])
  expect fill_labels(network, [(1, 'a'), (2, 'b'), (3, 'b')]) is :unconverged(_)
}
