// Injections that add up to 0 on paper seldom do as floats. This decides whether rounding explains
// the difference.

import math

// Whether flows add up to 0, apart from the rounding that a caller's own sum of them could have.
// To ask for more would refuse 0.1, 0.2 and -0.3.
pub fn adds_up_to_zero(flows: [F64]) -> Bool {
  claim result == cancel_out(flows)

  // Whatever is allowed for rounding, flow never vanishes into a piece or comes from nowhere, and
  // injections that cancel exactly are never refused.
  claim if result {
    flows.any(flow => flow > 0.0) == flows.any(flow => flow < 0.0)
  }

  claim if flows.all(flow => flow == 0.0) { result }
  claim if flows.any(flow => flow > 0.0) and flows.any(flow => flow < 0.0) {
    result or math.exact_sum(flows) != 0.0
  }

  // Not one unit goes missing from whole numbers, so long as a float can count them all.
  claim if result and flows.any(flow => flow > 0.0) and are_countable(flows) {
    math.exact_sum(flows) == 0.0
  }

  (has_source, has_sink) = (flows.any(flow => flow > 0.0), flows.any(flow => flow < 0.0))
  if not (has_source and has_sink) { return has_source == has_sink }

  net = math.exact_sum(flows).abs()
  if net == 0.0 { return true }

  // Floats hold and add whole numbers of this size exactly, so rounding explains nothing.
  is_whole = flows.all(flow => flow == flow.floor())
  if is_whole and math.exact_sum(flows.map(flow => flow.abs())) < F64(1 << 53) { return false }

  rounding = math.exact_sum(flows.map(flow => flow.abs() * F64.epsilon()))
  net <= rounding * F64(flows.count(flow => flow != 0.0))
}

// The claims above are written in terms of these definitions.

// Injections balance if they're all 0, or if they go both ways and their sum is no more than the
// number that aren't 0, times 2^-52, times the sum of their sizes. Whole numbers that a float can
// count have to add up to exactly 0.
pub spec fn cancel_out(flows: [F64]) -> Bool {
  goes_in = any flow in flows { flow > 0.0 }
  goes_out = any flow in flows { flow < 0.0 }
  if not goes_in and not goes_out { return true }
  if not goes_in or not goes_out or flows.size > 1 << 48 { return false }

  net = math.exact_sum(flows)
  if are_countable(flows) { return net == 0.0 }
  roundings = flows.map(flow => flow.abs() * 2.220446049250313e-16)
  net == 0.0 or net.abs() <= math.exact_sum(roundings) * F64(flows.count(flow => flow != 0.0))
}

// These are whole numbers whose sizes add up to less than 2^53.
spec fn are_countable(flows: [F64]) -> Bool {
  (every flow in flows { flow == flow.floor() })
    and flows.size <= 1 << 48
    and math.exact_sum(flows.map(flow => flow.abs())) < 9007199254740992.0
}
