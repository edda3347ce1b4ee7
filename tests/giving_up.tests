// With the largest limit on iterations, a call that didn't give up would run out of time.

import random
import resistors { Network, Options, Scoring, fill_labels, rank_labels, resistance, solve }
import ./helpers/checks { are_near }
import ./helpers/shapes { grid, network_of, random_edges }

const no_limit = Options { max_iterations: 1 << 56 }

fn beyond_floats() -> Network {
  plain = [(1, 2), (1, 3), (1, 4), (2, 3)].map(((from, to)) => (from, to, 1.0))
  network_of(5, [(0, 3, 1e-13)] + plain + [(2, 4, 1e18), (3, 4, 1.0)])
}

test "five nodes whose conductances differ by 31 powers of ten return, with no limit" {
  outcome = solve(beyond_floats(), [(0, 0.0)], [(4, 1.0)], no_limit)
  expect outcome.best_effort().values[0] == 0.0 and outcome.best_effort().iterations < 10_000
  expect outcome is :unconverged(_)
    or are_near(outcome.best_effort().flows, [-1.0, -0.125, 0.25, -0.125, 0.375, -0.5, -0.375])
}

test "so does their resistance" {
  outcome = resistance(beyond_floats(), 4, 0, no_limit)
  expect outcome is :unconverged(_) or outcome.best_effort().is_near(1e13, 1e4)
}

fn expect_calls_to_end(seed: Int) {
  var rng = random.new(seed)
  for decades in [1.0, 35.0, 60.0, 200.0] {
    size = 5 + rng.below(10)
    path = List.filled_by(size - 1, node => (node, node + 1, 10.0.pow(-decades / 2.0)))
    network = network_of(size, path + random_edges(edit rng, size, decades))
    options = Options { ..no_limit, tolerance: if rng.chance(0.8) { 1e-10 } else { 1e-60 } }

    [sooner, later, last] = [15_000, 30_000, no_limit.max_iterations].map(max_iterations => {
      solve(network, [(0, 0.0)], [(1, 1.0)], Options { ..options, max_iterations }).best_effort()
    }) else panic("there are three")

    // Solutions are compared as text, since a NaN isn't equal to itself.
    if later.iterations < 30_000 {
      expect "{last}" == "{later}"
    } else {
      expect later.residual < sooner.residual
    }

    (known, scoring) = ([(0, 0), (1, 1)], Scoring.all[rng.below(2)])
    expect fill_labels(network, known, options, scoring) succeeds
    expect rank_labels(network, known, options, scoring) succeeds
  }
}

test "whatever the conductances and the tolerance, a call goes on only while it gets closer" (
  seed: u32,
) {
  expect_calls_to_end(seed)
}

test "that holds of a network that can take hundreds of rounds" { expect_calls_to_end(1537482815) }

test "a call that's slowly getting closer keeps going" {
  var rng = random.new(1)
  plate = grid(150, (_, _) => if rng.chance(0.5) { 1e15 } else { 1.0 })
  expect solve(plate, [(0, 1.0), (22_499, 0.0)], options: no_limit) is :converged(_)
}
