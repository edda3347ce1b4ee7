// With the largest limit on iterations, a call that didn't give up would run out of time.

import resistors { Network, Options, resistance, solve }
import ./shapes { are_near, network_of }

const no_limit = Options { max_iterations: 1 << 56 }

fn beyond_floats() -> Network {
  plain = [(1, 2), (1, 3), (1, 4), (2, 3)].map(((from, to)) => (from, to, 1.0))
  network_of(5, [(0, 3, 1e-13)] + plain + [(2, 4, 1e18), (3, 4, 1.0)])
}

test "five nodes whose conductances differ by 31 powers of ten return, with no limit" {
  outcome = solve(beyond_floats(), [(0, 0.0)], [(4, 1.0)], no_limit)
  expect outcome.best_effort().values[0] == 0.0 and outcome.best_effort().iterations < 10_000
  expect outcome is :unconverged(_)
    or are_near(outcome.best_effort().flows, [-1.0, -0.125, 0.25, -0.125, 0.375, -0.5, -0.375])
}

test "so does their resistance" {
  outcome = resistance(beyond_floats(), 4, 0, no_limit)
  expect outcome is :unconverged(_) or outcome.best_effort().is_near(1e13, 1e4)
}
