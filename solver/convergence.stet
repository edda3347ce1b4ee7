// Judges whether a region's values have converged. They have if their estimated error is within a
// goal that's set by the tolerance, and rounding can't be hiding a larger one.

import math
import ../network { Edge }
import ./system { Error, System }
import ./wide { Wide }

// A region is allowed a quarter of the tolerance. That leaves room for a grounded node, which
// collects the imbalances of the regions around it.
const region_margin = 4.0

// The values' error is only estimated, by the rough elimination, and on a long strip that can be
// several times too low. So the estimate has to be within a 64th of the tolerance, which also keeps
// two scores that are equal on paper tied.
const estimate_margin = 64.0

// Rounding alone adds a few of the smallest floats to an estimate, so that margin stops here.
const finest_estimate = 2e-323

pub data Verdict {
  is_converged: Bool,
  estimate: Error,
  // What the estimate has to be within.
  goal: Error,
  // An estimate of the most that a value is off by, with what rounding could hide. It's infinite
  // unless they converged.
  worst_error: F64,
}

// For values that are known to be exact.
pub const exact = Verdict {
  is_converged: true,
  estimate: Error { flow: 0.0, value: 0.0 },
  goal: Error { flow: 0.0, value: 0.0 },
  worst_error: 0.0,
}

// `tally` is of the flows that these values cause.
pub fn Verdict.new(values: [Wide], tally: Tally, system: System, tolerance: F64) -> Verdict {
  estimate = Error.of(tally.imbalances, system.estimate(tally.imbalances))

  // A first guess has no range if the border has just one value. That would leave a goal of 0, and
  // the first round would go on far past the tolerance. So the estimate stands in for the range
  // while it's the larger. That passes nothing, since it can't be within a fraction of itself.
  range = max(spread(values), estimate.value)
  allowed = Error { flow: tally.throughput, value: range }.times(tolerance / region_margin)
  with_margin = allowed.value / (estimate_margin / region_margin)
  goal = Error { ..allowed, value: min(allowed.value, max(with_margin, finest_estimate)) }

  unconverged = Verdict { is_converged: false, estimate, goal, worst_error: F64.infinity() }
  if not (unconverged.is_finite() and estimate.is_within(goal)) { return unconverged }

  hidden = tally.hidden_error(system)
  if not (hidden <= allowed.value) { return unconverged }
  Verdict { is_converged: true, estimate, goal, worst_error: estimate.value + hidden }
}

// If this is false, something has overflowed, and no correction can mend that.
pub fn Verdict.is_finite(self) -> Bool { @estimate.is_finite() and @goal.is_finite() }

// The values' estimated error, as a fraction of their goal. It's 0 for exact ones.
pub fn Verdict.share_of_goal(self) -> F64 {
  if @estimate.value == 0.0 { 0.0 } else { @estimate.value / @goal.value }
}

fn spread(values: [Wide]) -> F64 {
  var low = F64.infinity(), high = -F64.infinity()
  for value in values {
    offset = value.minus(values[0]).rounded
    (low, high) = (min(low, offset), max(high, offset))
  }

  high - low
}

// The flows at a region's nodes, added up. The lists have an item for each free node, and then one
// for the ground.
pub type Tally {
  // The net flow into each node.
  pub readonly imbalances: List<F64>,
  // The sum of the sizes of the flows at each node.
  traffic: List<F64>,
  // The flow that enters the region, and so also leaves it.
  throughput: F64,
}

// The free nodes are those below `ground`. `values` has theirs and then the border's, and
// `injected` has theirs or is empty.
pub fn Tally.new(ground: Size, edges: [Edge], values: [Wide], injected: [Wide]) -> Tally {
  var sums = List.filled(ground + 1, Wide(0.0))
  sums[..injected.size].copy_from(injected)
  var traffic = sums.map(flow => flow.rounded.abs())
  injected_traffic = math.sum(traffic)
  for edge in edges {
    flow = values[edge.from].minus(values[edge.to]).times(edge.conductance)
    to = min(edge.to, ground)
    sums[edge.from] = sums[edge.from].minus(flow)
    sums[to] = sums[to].plus(flow)
    traffic[edge.from] += flow.rounded.abs()
    traffic[to] += flow.rounded.abs()
  }

  throughput = (injected_traffic + traffic[ground]) / 2.0
  Tally { imbalances: sums.map(sum => sum.rounded), traffic, throughput }
}

// Estimates the largest error in a value that rounding or underflow could be hiding. That matters
// only for nodes whose every route to the border is extremely weak.
fn Tally.hidden_error(self, system: System) -> F64 {
  epsilon = F64.epsilon()
  hidden = List.filled_by(@imbalances.size, node => {
    epsilon * (@imbalances[node].abs() + epsilon * @traffic[node] + F64.smallest_normal())
  })

  Error.of(hidden, system.estimate(hidden)).value
}
