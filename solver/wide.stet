// A number with about 32 digits, kept as the sum of two floats.
//
// The values at the two ends of a very good conductor can agree in all 16 of a float's digits, and
// its flow depends on their difference.

import math

// `rest` is what rounding left out of `rounded`.
pub type Wide { pub readonly rounded: F64, rest: F64 }

pub fn Wide.new(number: F64) -> Wide { Wide { rounded: number, rest: 0.0 } }

// Adding them one at a time would lose a small number among large ones that later cancel.
pub fn Wide.sum(numbers: [F64]) -> Wide {
  if numbers.size <= 1 { return Wide(numbers.first() else 0.0) }

  rounded = math.exact_sum(numbers)
  Wide { rounded, rest: math.exact_sum(numbers + [-rounded]) }
}

// Knuth's two-sum, which is exact.
fn sum_of(a: F64, b: F64) -> Wide {
  rounded = a + b
  from_b = rounded - a
  Wide { rounded, rest: (a - (rounded - from_b)) + (b - from_b) }
}

pub fn Wide.plus(self, other: Wide) -> Wide {
  high = sum_of(@rounded, other.rounded)
  low = sum_of(@rest, other.rest)
  most = sum_of(high.rounded, high.rest + low.rounded)
  sum_of(most.rounded, most.rest + low.rest)
}

pub fn Wide.minus(self, other: Wide) -> Wide {
  @plus(Wide { rounded: -other.rounded, rest: -other.rest })
}

pub fn Wide.times(self, factor: F64) -> Wide {
  product = @rounded * factor
  sum_of(product, @rounded.mul_add(factor, -product) + @rest * factor)
}

pub fn Wide.over(self, divisor: Wide) -> Wide {
  quotient = @rounded / divisor.rounded
  sum_of(quotient, @minus(divisor.times(quotient)).rounded / divisor.rounded)
}

// A number that rounds to a bound but lies past it is moved too. NaN stays NaN.
pub fn Wide.clamp(self, low: F64, high: F64) -> Wide {
  if @exceeds(Wide(high)) { Wide(high) } else if Wide(low).exceeds(self) { Wide(low) } else { self }
}

// This is false if either is NaN.
pub fn Wide.exceeds(self, other: Wide) -> Bool {
  @rounded > other.rounded or (@rounded == other.rounded and @rest > other.rest)
}
