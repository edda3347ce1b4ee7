// A solver in whole numbers of any size, which shares no code with the package. Nothing is rounded
// until the end, so unlike `Model` it's right for numbers of either sign, and for the flow between
// two values that round to the same float.

import big { Integer }

// Each number is the float that's nearest to the true one, or an infinity if there's none.
pub data Exact { values: List<F64>, flows: List<F64> }

// Every piece needs a fixed node.
pub fn solve_exactly(
  node_count: Size,
  edges: [(Int, Int, F64)],
  fixed: [(Int, F64)],
  injected: [(Int, F64)],
) -> Exact {
  numbers = edges.map(edge => edge.2) + fixed.map(pair => pair.1) + injected.map(pair => pair.1)
  scale: Size = numbers.map(fraction_bits).max() else 0

  // A row is one node's equation, and its last item is the right-hand side. Conductances and values
  // are multiplied by 2^scale, and so flows are by its square.
  zero = Integer.from_int(0)
  var rows = List.filled(node_count, List.filled(node_count + 1, zero))
  for (from, to, conductance) in edges {
    for (a, b) in [(from, to), (to, from)] {
      rows[a][a] = rows[a][a].add(scaled(conductance, scale))
      rows[a][b] = rows[a][b].sub(scaled(conductance, scale))
    }
  }

  for (node, flow) in injected {
    rows[node][node_count] = rows[node][node_count].add(scaled(flow, 2 * scale))
  }

  for (node, value) in fixed {
    rows[node] = List.filled(node_count + 1, zero)
    rows[node][node] = Integer.from_int(1)
    rows[node][node_count] = scaled(value, scale)
  }

  divisor = eliminate(edit rows).shl(scale)
  values = rows.map(row => row[node_count])
  Exact {
    values: values.map(value => quotient(value, divisor)),
    flows: edges.map(((from, to, conductance)) => {
      quotient(values[from].sub(values[to]).mul(scaled(conductance, scale)), divisor.shl(scale))
    }),
  }
}

// Bareiss's elimination, whose divisions leave no remainder. It returns the determinant, and leaves
// each row's last item as its unknown times that.
fn eliminate(edit rows: [List<Integer>]) -> Integer {
  var last_pivot = Integer.from_int(1)
  for step in 0..rows.size {
    pivot_row = copy rows[step]
    for at in 0..rows.size {
      if at == step { continue }
      edit row = rows[at]
      for column in step + 1..row.size {
        crossed = row[column].mul(pivot_row[step]).sub(row[step].mul(pivot_row[column]))
        division = crossed.div_rem_floor(last_pivot) else panic("a piece has no fixed node")
        row[column] = division.quotient
      }
    }

    last_pivot = pivot_row[step]
  }

  last_pivot
}

// How many binary digits a number has after its point.
fn fraction_bits(number: F64) -> Size {
  var shifted = number, count: Size = 0
  while shifted != shifted.floor() {
    shifted *= 2.0
    count += 1
  }

  count
}

// A finite number times 2^scale, which has to be whole.
pub fn scaled(number: F64, scale: Size) -> Integer {
  bits = fraction_bits(number)
  whole = number * 2.0.powi(bits / 2) * 2.0.powi(bits - bits / 2)
  (Integer.from_float(whole) else panic("the number is finite")).shl(scale - bits)
}

// Whether the first numbers add up to a larger size than the second.
pub fn is_larger_sum(first: [F64], second: [F64]) -> Bool {
  square_of_sum(first).sub(square_of_sum(second)).sign() > 0
}

fn square_of_sum(numbers: [F64]) -> Integer {
  var sum = Integer.from_int(0)
  for number in numbers { sum = sum.add(scaled(number, 1074)) }
  sum.mul(sum)
}

fn quotient(dividend: Integer, divisor: Integer) -> F64 {
  if divisor.is_zero() { panic("a piece has no fixed node") }
  dividend.divide_to_float(divisor) else (F64(dividend.sign()) * F64.infinity())
}

expect solve_exactly(3, [(0, 1, 1.0), (2, 1, 0.5)], [(2, -1.0)], [(0, -2.0)])
  == Exact { values: [-7.0, -5.0, -1.0], flows: [-2.0, 2.0] }

expect solve_exactly(3, [(0, 1, 1e300), (1, 2, 1e-300)], [(0, 1.0), (2, 0.0)], [])
  == Exact { values: [1.0, 1.0, 0.0], flows: [1e-300, 1e-300] }

expect scaled(5e-324, 1074) == Integer.from_int(1)
