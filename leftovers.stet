// Where a piece's injections add up to 0 only to within rounding, this picks the node that the
// leftover comes off.

import math
import ./conditions { Conditions }
import ./solver/wide { Wide }

// The node that a piece's leftover comes off, and its net injection once that's done.
pub data Taker { node: Int, net_injection: Wide }

// Has the first node with a piece's largest net injection take out exactly what its other nodes put
// in. What rounding left over would otherwise drain into the grounded node, and on its way there it
// could cause a large drop along a weak edge.
pub fn Taker.new(nodes: [Int], given: Conditions) -> Taker {
  claim nodes.has(result.node)

  largest = nodes.max_by(node => size_of_sum(given.injected[node])) else panic("a piece has a node")
  others = nodes.filter(node => node != largest).flat_map(node => given.injected[node])
  Taker { node: largest, net_injection: Wide.sum(others.map(flow => -flow)) }
}

// The exact size of a sum, as floats that each hold what rounding left out of those before. These
// lists are in the order of the sizes, even of two that round to the same float.
fn size_of_sum(flows: [F64]) -> List<F64> {
  // The terms end with a 0, as the loop's do. A list sorts before any longer one that it begins, so
  // without that, 1 would come before 1 - 1e-40, whose terms are 1, -1e-40 and 0.
  if flows.size <= 1 { return [(flows.first() else 0.0).abs(), 0.0] }

  sign = if math.exact_sum(flows) < 0.0 { -1.0 } else { 1.0 }
  var left = flows.map(flow => sign * flow), terms = List<F64>()
  loop {
    term = math.exact_sum(left)
    terms.push(term)
    if term == 0.0 or not term.is_finite() { return terms }
    left.push(-term)
  }
}
