// Long strips, where the solver's estimate of its error is at its worst. A shortcut between the
// ends carries nearly all of the flow, so that estimate alone decides when the values have
// converged.

import random
import resistors { Options, Outcome, Solution, fill_labels, solve }
import ./helpers/checks { are_near }
import ./helpers/shapes { network_of }
import ./model { Model }

// In layers, a node is joined to all of the layer before. In a band, it's joined to the nodes just
// before it.
type Weave = layers | band

data Strip { size: Size, edges: List<(Int, Int, F64)> }

// The shortcut passes through the node `stop`.
fn Strip.new(weave: Weave, size: Size, width: Size, stop: Int) -> Strip {
  var edges = List<(Int, Int, F64)>()
  for node in 0..size {
    for at in 0..width {
      other = match weave {
        :layers => (node / width - 1) * width + at
        :band => node - 1 - at
      }

      if other >= 0 { edges.push((node, other, 1.0)) }
    }
  }

  Strip { size, edges: edges + [(0, stop, 1e6), (stop, size - 1, 1e6)] }
}

fn Strip.ends(self) -> List<(Int, F64)> { [(0, 1.0), (@size - 1, 0.0)] }

fn Strip.solve(self, options: Options) -> Outcome<Solution> {
  solve(network_of(@size, @edges), @ends(), options: options)
}

fn Strip.truth(self) -> List<F64> { Model(@size, @edges).values(Map.of_pairs(@ends()), []) }

test "a strip of layers is within the tolerance, or else unconverged, at any limit" {
  strip = Strip(:layers, 639, 4, 536)
  truth = strip.truth()
  expect truth[137].is_near(0.85955672569735, 1e-14)
  expect are_near(strip.solve(Options { tolerance: 1.1e-10 }).or_fail().values, truth, 1.1e-10)
  for max_iterations in 0..40 {
    :converged(solution) = strip.solve(Options { max_iterations }) else continue
    expect are_near(solution.values, truth, 1e-10)
  }
}

test "a band converges to within the tolerance" {
  strip = Strip(:band, 762, 4, 476)
  values = strip.solve(Options { tolerance: 2.5e-8 }).or_fail().values
  expect values[104].is_near(0.8865620849, 2.5e-8) and are_near(values, strip.truth(), 2.5e-8)
}

// An estimate that's poor enough to miss the tolerance is too rare to draw. But a solver that
// allows one also comes near the tolerance on many strips, so this asks for room to spare.
test "converged values and scores are well within any tolerance, at any limit" (seed: u32) {
  var rng = random.new(seed)
  size = 100 + rng.below(300)
  strip = Strip(Weave.all[rng.below(2)], size, 3 + rng.below(6), 1 + rng.below(size - 2))
  (network, truth) = (network_of(size, strip.edges), strip.truth())
  for max_iterations in [rng.below(10), rng.below(25), 1000, 1000, 1000] {
    options = Options { tolerance: 0.9 * 10.0.pow(-11.0 * rng.float()), max_iterations }
    :converged(solution) = strip.solve(options) else {
      expect max_iterations < 1000
      continue
    }

    error = options.tolerance / 8.0
    expect are_near(solution.values, truth, error)
    for node, found in fill_labels(network, [(0, 1), (size - 1, 0)], options).or_fail() {
      guess = found else panic("a strip is connected")
      chance = if guess.label == 1 { truth[node] } else { 1.0 - truth[node] }
      expect guess.confidence.is_near(chance, error)
    }
  }
}
