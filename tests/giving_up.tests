// With the largest limit on iterations, a call that didn't give up would run out of time.

import random
import resistors { Network, Options, Scoring, fill_labels, rank_labels, resistance, solve }
import ./shapes { are_near, grid, network_of, random_edges }

const no_limit = Options { max_iterations: 1 << 56 }

fn beyond_floats() -> Network {
  plain = [(1, 2), (1, 3), (1, 4), (2, 3)].map(((from, to)) => (from, to, 1.0))
  network_of(5, [(0, 3, 1e-13)] + plain + [(2, 4, 1e18), (3, 4, 1.0)])
}

test "five nodes whose conductances differ by 31 powers of ten return, with no limit" {
  outcome = solve(beyond_floats(), [(0, 0.0)], [(4, 1.0)], no_limit)
  expect outcome.best_effort().values[0] == 0.0 and outcome.best_effort().iterations < 10_000
  expect outcome is :unconverged(_)
    or are_near(outcome.best_effort().flows, [-1.0, -0.125, 0.25, -0.125, 0.375, -0.5, -0.375])
}

test "so does their resistance" {
  outcome = resistance(beyond_floats(), 4, 0, no_limit)
  expect outcome is :unconverged(_) or outcome.best_effort().is_near(1e13, 1e4)
}

// A call that has given up by itself gets the same answer with any higher limit.
test "whatever the conductances and the tolerance, every call ends long before a high limit" (
  seed: u32,
) {
  var rng = random.new(seed)
  for decades in [1.0, 35.0, 60.0, 200.0] {
    size = 5 + rng.below(10)
    path = List.filled_by(size - 1, node => (node, node + 1, 10.0.pow(-decades / 2.0)))
    network = network_of(size, path + random_edges(edit rng, size, decades))
    tolerance = if rng.chance(0.8) { 1e-10 } else { 1e-60 }
    (high, highest) =
      (Options { tolerance, max_iterations: 30_000 }, Options { ..no_limit, tolerance })

    (fixed, injected) = ([(0, 0.0)], [(1, 1.0)])
    outcome = solve(network, fixed, injected, high)
    expect outcome.best_effort().iterations < high.max_iterations

    // Answers are compared as text, since a NaN isn't equal to itself.
    expect "{solve(network, fixed, injected, highest)}" == "{outcome}"

    known: [(Int, Int); 2] = [(0, 0), (1, 1)]
    scoring = Scoring.all[rng.below(2)]
    expect (fill_labels(network, known, highest, scoring) is :converged(_))
      == (fill_labels(network, known, high, scoring) is :converged(_))
    expect "{rank_labels(network, known, highest, scoring)}"
      == "{rank_labels(network, known, high, scoring)}"
  }
}

test "a call that's slowly getting closer keeps going" {
  var rng = random.new(1)
  plate = grid(150, (_, _) => if rng.chance(0.5) { 1e15 } else { 1.0 })
  expect solve(plate, [(0, 1.0), (22_499, 0.0)], options: no_limit) is :converged(_)
}
