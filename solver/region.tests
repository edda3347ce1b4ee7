fn path(conductances: [F64]) -> Network {
  edges = List.filled_by(conductances.size, at => Edge {
    from: at,
    to: at + 1,
    conductance: conductances[at],
  })

  Network(edges.size + 1, edges)
}

// Holds the two ends of a path of three edges.
fn settle_path(conductances: [F64], ends: [F64]) -> Settled {
  var regions = regions_of(path(conductances), [true, false, false, true])
  regions[0].settle(ends, [Wide(0.0); 2], Options {})
}

test "held nodes cut a network into regions" {
  regions = regions_of(path([1.0; 5]), [true, false, false, true, true, false])
  expect regions.map(region => (region.nodes, region.border)) == [([1, 2], [0, 3]), ([5], [4])]
}

test "a region where nothing flows is exact, and takes no work" {
  var regions = regions_of(path([3.0, 7.0]), [true, false, true])
  expect regions[0].settle([0.1, 0.1], [Wide(0.0)], Options {}).values == [Wide(0.1)]
  expect regions[0].system is none
}

test "a drop too small for a float is still found" {
  settled = settle_path([1.0, 1e18, 2.0], [1.0, 0.0])
  expect settled.verdict.is_converged
  expect settled.values[0].minus(settled.values[1]).times(1e18).rounded.is_near(2.0 / 3.0, 1e-10)
}

test "flows that overflow or underflow don't count as converged" {
  size = each(1e200, 1e-200)
  expect not settle_path([size; 3], [size, 0.0]).verdict.is_converged
}

// Each node of a ring is linked to two that come after it. Nodes 0 and 1 are held.
fn tangled_region() -> Region {
  edges = List.filled_by(80, at => Edge {
    from: at / 2,
    to: (at / 2 + 1 + 6 * (at % 2)) % 40,
    conductance: 1.0,
  })

  regions_of(Network(40, edges), List.filled_by(40, node => node < 2))[0]
}

test "sharpening cuts the error, and takes the limit on iterations at most once more" {
  var free = tangled_region()
  held = free.border.map(node => F64(node))
  truth = free.settle(held, [], Options { tolerance: 1e-28 })

  options = Options { tolerance: 0.01, max_iterations: each(8, 12, 1000) }
  sharpness = each(1e3, 1e8, 1e14, 1e20)
  var settled = free.settle(held, [], options)
  limit = settled.iterations + options.max_iterations
  free.sharpen(edit settled, held, options, sharpness)

  error = settled.verdict.worst_error
  expect settled.verdict.is_converged and settled.iterations <= limit <= 2 * options.max_iterations
  expect error * sharpness <= 0.01 or settled.iterations == limit
  for at, value in settled.values {
    expect value.minus(truth.values[at]).rounded.abs() <= 4.0 * error
  }
}
