import random
import resistors { Network, Options, fill_labels, rank_labels, resistance, solve }
import ./helpers/shapes { network_of }

// Dense groups, each tied to one or two of a few hubs. The groups may differ in size or lack some
// of their edges, and the nodes are numbered at random.
fn groups_on_hubs(edit rng: random.Rng) -> Network {
  (hubs, least_size) = (1 + rng.below(4), 4 + rng.below(20))
  (spread, density, ties) =
    (1 + 8 * rng.below(2), 1.0 - 0.3 * F64(rng.below(2)), 1 + rng.below(4) / 3)
  var ends = List.filled_by(hubs - 1, hub => (hub + 1, rng.below(hub + 1))), node_count = hubs
  for _ in 0..hubs * (2 + rng.below(20)) {
    first = node_count
    node_count += least_size + rng.below(spread)
    for from in first..node_count {
      for to in first..from {
        if to == from - 1 or rng.chance(density) { ends.push((from, to)) }
      }
    }

    for at in 0..ties { ends.push((rng.below(hubs), first + at)) }
  }

  var numbers = List.filled_by(node_count, node => node)
  rng.shuffle(edit numbers)
  network_of(node_count, ends.map(((from, to)) => (numbers[from], numbers[to], 1.0)))
}

test "dense groups on a few hubs converge within 40 iterations, for every call" (seed: u32) {
  set_time_limit(120s)
  var rng = random.new(seed)
  (network, options) = (groups_on_hubs(edit rng), Options { max_iterations: 40 })
  expect solve(network, [], [(0, 1.0), (1, -1.0)], options, [2]) is :converged(_)
  expect resistance(network, 0, 1, options) is :converged(_)
  expect fill_labels(network, [(0, 0), (1, 1), (2, 2)], options) is :converged(_)
  expect rank_labels(network, [(0, 0), (1, 1)], options, :balanced) is :converged(_)
}
