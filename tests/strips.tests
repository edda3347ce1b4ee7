// Long strips, where the solver's estimate of its error is at its worst. A shortcut between the
// ends carries nearly all of the flow, so that estimate alone decides when the values have
// converged.

import resistors { Options, Outcome, Solution, solve }
import ./model { Model }
import ./shapes { are_near, network_of }

// In layers, a node is joined to all of the layer before. In a band, it's joined to the nodes just
// before it.
type Weave = layers | band

data Strip { size: Size, edges: List<(Int, Int, F64)> }

// The shortcut passes through the node `stop`.
fn Strip.new(weave: Weave, size: Size, width: Size, stop: Int) -> Strip {
  var edges = List<(Int, Int, F64)>()
  for node in 0..size {
    for at in 0..width {
      other = match weave {
        :layers => (node / width - 1) * width + at
        :band => node - 1 - at
      }

      if other >= 0 { edges.push((node, other, 1.0)) }
    }
  }

  Strip { size, edges: edges + [(0, stop, 1e6), (stop, size - 1, 1e6)] }
}

fn Strip.ends(self) -> List<(Int, F64)> { [(0, 1.0), (@size - 1, 0.0)] }

fn Strip.solve(self, options: Options) -> Outcome<Solution> {
  solve(network_of(@size, @edges), @ends(), options: options)
}

fn Strip.truth(self) -> List<F64> { Model(@size, @edges).values(Map.of_pairs(@ends()), []) }

test "a strip of layers is within the tolerance, or else unconverged, at any limit" {
  strip = Strip(:layers, 639, 4, 536)
  truth = strip.truth()
  expect truth[137].is_near(0.85955672569735, 1e-14)
  expect are_near(strip.solve(Options { tolerance: 1.1e-10 }).or_fail().values, truth, 1.1e-10)
  for max_iterations in 0..40 {
    :converged(solution) = strip.solve(Options { max_iterations }) else continue
    expect are_near(solution.values, truth, 1e-10)
  }
}

test "a band converges to within the tolerance" {
  strip = Strip(:band, 762, 4, 476)
  values = strip.solve(Options { tolerance: 2.5e-8 }).or_fail().values
  expect values[104].is_near(0.8865620849, 2.5e-8) and are_near(values, strip.truth(), 2.5e-8)
}
