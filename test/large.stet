// Solves large networks of several shapes, prints how long each took, and fails if one doesn't
// converge or takes too many iterations. An argument sets the number of nodes.

import random
import resistors { Edge, Network, Options, Scoring }

// A rocky plate's conductances range over 12 powers of ten. A tangle is linked at random, and hubs
// are what you get when new nodes link to popular ones.
type Shape = chain | star | plate | rocky_plate | block | tangle | hubs | complete

data TooManyIterations { shape: Shape, iterations: Int }
data WrongAnswer {}

const max_iterations = 150

fn edges_of(shape: Shape, size: Int) -> List<Edge> {
  var rng = random.new(1), ends = List<(Int, Int)>()
  side = size.isqrt()
  depth = F64(size).cbrt().round().to_int() else panic("a size's cube root is an Int")
  for node in 1..size {
    earlier: List<Int> = match shape {
      :chain => [node - 1]
      :star => [0]
      :plate | :rocky_plate => grid_neighbors(node, [1, side], side)
      :block => grid_neighbors(node, [1, depth, depth * depth], depth)
      :tangle => [node - 1, rng.below(size), rng.below(size)]
      :hubs => List.filled_by(3, _ => rng.choice(ends)?.1 else 0) + [rng.below(node)]
      :complete => if node < 2 * side { List.filled_by(node, other => other) } else { [0] }
    }

    for other in earlier { ends.push((node, other)) }
  }

  decades = if shape is :rocky_plate { 12.0 } else { 0.0 }
  ends.map(((from, to)) => Edge { from, to, conductance: 10.0.pow(decades * rng.float()) })
}

// The neighbors that come before a node in a grid. Its last dimension has room for any node.
fn grid_neighbors(node: Int, strides: [Int], side: Int) -> List<Int> {
  strides
    .filter(stride => node / stride % side > 0 or (stride == strides.last() and node >= stride))
    .map(stride => node - stride)
}

fn seconds_since(start: MonotonicTime) -> Text {
  "{(Clock.monotonic() - start).float_seconds().to_fixed(2)} s"
}

// Between neighbors far from the sides of a large plate, the resistance is half of one edge's.
fn measure_plate(size: Int) {
  side = size.isqrt()
  middle = side / 2 * (side + 1)
  plate = Network(size, edges_of(:plate, size))

  var start = Clock.monotonic()
  ohms = resistors.resistance(plate, middle, middle + 1).or_fail()
  Console.print("resistance on a plate: {ohms.to_fixed(6)}, {seconds_since(start)}")
  if not ohms.is_near(0.5, 2.0 / F64(size)) { fail WrongAnswer {} }

  start = Clock.monotonic()
  known: [(Int, Char); 3] = [(0, 'a'), (middle, 'b'), (size - 1, 'c')]
  guesses = resistors.fill_labels(plate, known).or_fail()
  Console.print("three labels on a plate: {seconds_since(start)}")
  if guesses[1]?.label != 'a' or guesses[middle + 1]?.label != 'b' { fail WrongAnswer {} }

  for scoring in Scoring.all {
    start = Clock.monotonic()
    rankings = resistors.rank_labels(plate, known, scoring: scoring).or_fail()
    Console.print("{scoring} rankings on a plate: {seconds_since(start)}")
    if rankings[1].map(guess => guess.label) != ['a', 'b', 'c'] { fail WrongAnswer {} }
  }
}

// Each piece is a path of three nodes, whose ends have labels that no other piece has. A score for
// every label at every node wouldn't fit in memory.
fn rank_small_pieces(count: Int) {
  var edges = List<Edge>(), known = List<(Int, Int)>()
  for first in 0..3 * count by 3 {
    edges.push(Edge { from: first, to: first + 1, conductance: 1.0 })
    edges.push(Edge { from: first + 1, to: first + 2, conductance: 2.0 })
    known.extend([(first, first), (first + 2, first + 2)])
  }

  network = Network(3 * count, edges)
  for scoring in Scoring.all {
    start = Clock.monotonic()
    rankings = resistors.rank_labels(network, known, scoring: scoring).or_fail()
    Console.print("{scoring} rankings in {count} pieces: {seconds_since(start)}")
    for first in 0..3 * count by 3 {
      if rankings[first + 1].map(guess => guess.label) != [first + 2, first] { fail WrongAnswer {} }
    }
  }
}

// The reference hangs from a corner of a plate by a very weak edge. A flow crosses the plate along
// the other diagonal, so the two ends of that have opposite values.
fn measure_from_electrode(side: Int) {
  electrode = side * side
  lead = Edge { from: side - 1, to: electrode, conductance: 1e-12 }
  network = Network(electrode + 1, edges_of(:plate, electrode) + [lead])
  injected = [(0, 1.0), (electrode - 1, -1.0)]

  start = Clock.monotonic()
  values = resistors.solve(network, injected: injected, references: [electrode]).or_fail().values
  Console.print("a plate with a reference: {seconds_since(start)}")
  if not (values[0] > 0.0 and values[0].is_near(-values[electrode - 1], 1e-9)) {
    fail WrongAnswer {}
  }
}

// Each piece is a pair of nodes, and every node is a reference, from the highest down. Searching
// that list for each piece would take minutes.
fn measure_small_pieces(count: Int) {
  size = 2 * count
  edges = List.filled_by(count, at => Edge { from: 2 * at, to: 2 * at + 1, conductance: 1.0 })
  injected = List.filled_by(size, node => (node, if node % 2 == 0 { 1.0 } else { -1.0 }))
  references = List.filled_by(size, at => size - 1 - at)

  start = Clock.monotonic()
  outcome = resistors.solve(Network(size, edges), injected: injected, references: references)
  Console.print("references in {count} pieces: {seconds_since(start)}")
  for node, value in outcome.or_fail().values {
    if value != F64(1 - node % 2) { fail WrongAnswer {} }
  }
}

// The hubs are a path, and each has `count` complete groups, which hang from it by their first
// nodes. A flow from the first group to the last crosses each of those two with a resistance of 2 /
// size.
fn cross_groups(hubs: Int, count: Int, size: Int) {
  var edges = List.filled_by(hubs - 1, hub => Edge { from: hub, to: hub + 1, conductance: 1.0 })
  for group in 0..hubs * count {
    first = hubs + size * group
    for from in first..first + size {
      for to in first..from { edges.push(Edge { from, to, conductance: 1.0 }) }
    }

    edges.push(Edge { from: group / count, to: first, conductance: 1.0 })
  }

  network = Network(hubs + hubs * count * size, edges)
  (source, sink) = (hubs + 1, network.node_count() - 2)
  expected = F64(hubs + 1) + 4.0 / F64(size)
  options = Options { max_iterations: 100 }

  start = Clock.monotonic()
  solution = resistors.solve(network, [(sink, 0.0)], [(source, 1.0)], options).or_fail()
  Console.print(
    "{hubs * count} groups of {size}: {solution.iterations} iterations, {seconds_since(start)}"
  )
  ohms = resistors.resistance(network, source, sink, options).or_fail()
  if not (solution.values[source].is_near(expected, 1e-9) and ohms.is_near(expected, 1e-9)) {
    fail WrongAnswer {}
  }
}

fn main() {
  size = if Env.args() is [count] {
    count.to_int() else panic("give a number of nodes")
  } else {
    250_000
  }

  for shape in Shape.all {
    edges = edges_of(shape, size)
    edge_count = edges.size
    injected = List.filled_by(size, node => (node, if node == 0 { F64(1 - size) } else { 1.0 }))

    start = Clock.monotonic()
    solution = resistors.solve(Network(size, edges), injected: injected).or_fail()
    Console.print(
      "{shape}: {edge_count} edges, {solution.iterations} iterations, {seconds_since(start)}"
    )
    if solution.iterations > max_iterations {
      fail TooManyIterations { shape, iterations: solution.iterations }
    }
  }

  measure_plate(size)
  rank_small_pieces(100_000)
  measure_from_electrode(size.isqrt())
  measure_small_pieces(500_000)
  cross_groups(1, 149, 150)
  cross_groups(3, 99, 100)
}
