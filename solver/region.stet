// Held nodes cut a network into regions of free nodes that don't affect each other. Each is solved
// by itself, so that a region with tiny flows is as accurate as one with huge ones.

import ../network { Edge, Network, touches }
import ./convergence { Tally, Verdict }
import ./system { Error, Headway, System }
import ./wide { Wide }

pub type Tolerance = F64 where 0.0 < it < 1.0

pub data Options {
  // The error that's allowed, as a fraction of the flow through the network and of its range of
  // values. Labels whose scores differ by no more than this are tied.
  tolerance: Tolerance = 1e-10,
  // The most iterations to spend on any one region, for any one label. For a ranking or a balanced
  // answer, scores that converge within them may get as many again. A region that has stopped
  // getting closer is given up sooner, so the largest limit, 2^56, can stand for none.
  max_iterations: Size = 1000,
}

pub type Region {
  // The network's numbers for the free nodes. Here they're numbered by their positions in this
  // list.
  pub readonly nodes: List<Int>,
  // The held node at the end of each edge that leaves the region. Here they follow the free nodes.
  pub readonly border: List<Int>,
  // `from` is always a free node.
  edges: List<Edge>,
  // This is built when it's first needed, since nothing flows in many regions.
  system: System? = none,
}

pub fn regions_of(network: Network, is_held: [Bool]) -> List<Region> {
  require is_held.size == network.node_count()

  claim every found in result { found.is_cut_from(network, is_held) }
  claim every node, flag in is_held {
    flag or any found in result { found.nodes.has(node) }
  }

  var regions = List<Region>(), numbers = List.filled(network.node_count(), 0)
  for nodes in take network.pieces(is_held) {
    regions.push(Region(network, nodes, is_held, edit numbers))
  }

  regions
}

// `numbers` is scratch space, with an item for each of the network's nodes.
fn Region.new(
  network: Network,
  take nodes: List<Int>,
  is_held: [Bool],
  edit numbers: [Int],
) -> Region {
  proved require network.is_region(nodes, is_held)

  claim result.nodes == old nodes and result.is_cut_from(network, is_held)

  for number, node in nodes { numbers[node] = number }

  var edges = List<Edge>(), border = List<Int>()
  for from, node in nodes {
    invariant is_border(border, network, nodes[0], is_held)
    invariant border.size > 0
      or every done in nodes[..from] { has_free_neighbors(network, done, is_held) }

    for count, at in network.edges_at(node) {
      invariant border.size > 0 or every passed in network.edges_at(node)[..count] {
        not is_held[network.edges[passed].other_end(node)]
      }

      conductance = network.edges[at].conductance
      other = network.edges[at].other_end(node)
      if is_held[other] {
        edges.push(Edge { from, to: nodes.size + border.size, conductance })
        border.push(other)
      } else if from < numbers[other] {
        edges.push(Edge { from, to: numbers[other], conductance })
      }
    }
  }

  Region { nodes, border, edges }
}

// Its own nodes are free and its border is held, and they're all joined. If it has no border, no
// route leaves it.
pub spec fn Region.is_cut_from(self, network: Network, is_held: [Bool]) -> Bool {
  network.is_region(@nodes, is_held)
    and is_border(@border, network, @nodes[0], is_held)
    and (@border.size > 0 or network.is_closed(@nodes))
}

spec fn is_border(border: [Int], network: Network, inside: Int, is_held: [Bool]) -> Bool {
  every node in border {
    0 <= node < is_held.size and is_held[node] and network.are_joined(inside, node)
  }
}

spec fn has_free_neighbors(network: Network, node: Int, is_held: [Bool]) -> Bool {
  is_held.size == network.node_count() and every edge in network.edges {
    if touches(edge, node) { not is_held[edge.other_end(node)] }
  }
}

// `values` has one for each of the region's free nodes.
pub data Settled { values: List<Wide>, iterations: Size, verdict: Verdict }

// A round usually gains 13 digits, but near the limit of a Wide's precision, it can lose some that
// later ones win back. A region is given up after this many in a row that bring it no closer.
const max_idle_rounds = 12

// Finds the free nodes' values, given the border's and the flow that's injected at each free node.
// `injected` may be empty if there's none.
pub fn Region.settle(edit self, held: [F64], injected: [Wide], options: Options) -> Settled {
  require held.size == @border.size, held.size > 0
  require injected.is_empty() or injected.size == @nodes.size

  claim result.values.size == @nodes.size
  claim if every flow in injected { flow.rounded == 0.0 } {
    every value in result.values { is_among(value.rounded, held) }
  }

  is_passive = injected.all(flow => flow.rounded == 0.0)
  guess = held[@strongest_tie()]
  var values = List.filled(@nodes.size, Wide(guess))
  if is_passive and held.all(value => value == guess) {
    return Settled { values, iterations: 0, verdict: convergence.exact }
  }

  if @system is none { @system = @grounded() }
  system = @system else panic("the system was just built")

  for value in held { values.push(Wide(value)) }
  (verdict, iterations) = @refine(system, edit values, injected, options, 1.0)
  values.truncate(@nodes.size)
  if is_passive { confine(edit values, held) }
  Settled { values, iterations, verdict }
}

// With nothing injected, the true values lie between the held ones. So moving a stray value to the
// nearer bound only brings it closer. Nor does it add to the sum of the imbalances' sizes, since
// the flow that it cuts off had nowhere to go.
fn confine(edit values: [Wide], held: [F64]) {
  claim every value in values { is_among(value.rounded, held) }

  low = held.min() else panic("a region that's settled has a border")
  high = held.max() else panic("a region that's settled has a border")
  for edit value in values { value = value.clamp(low, high) }
}

// If they're all numbers, the value lies from the lowest that's held to the highest.
pub spec fn is_among(value: F64, held: [F64]) -> Bool {
  value.is_nan()
    or (any bound in held { bound.is_nan() })
    or ((any low in held { low <= value }) and any high in held { value <= high })
}

// Takes what `settle` returned for these held values and options, with nothing injected. If that
// converged, it tries to get the errors `sharpness` times smaller than converging takes, which
// never changes whether they count as converged. It gets the limit on iterations afresh.
pub fn Region.sharpen(self, edit settled: Settled, held: [F64], options: Options, sharpness: F64) {
  before = settled.verdict
  if not (before.is_converged and before.share_of_goal() * sharpness > 1.0) { return }
  system = @system else panic("values that have an error came from the system")

  var values = List<Wide>()
  values.reserve(@nodes.size + held.size)
  values.extend(settled.values)
  for value in held { values.push(Wide(value)) }

  (after, iterations) = @refine(system, edit values, [], options, sharpness)
  if after.is_converged and after.share_of_goal() < before.share_of_goal() {
    values.truncate(@nodes.size)
    (settled.values, settled.verdict) = (values, after)
  }

  settled.iterations += iterations
}

// Corrects the values in rounds, until they've converged with an estimated error that's `sharpness`
// times smaller than that takes, or it has to give up. Each round tallies the imbalances in Wide
// numbers, and solves for a correction in plain floats. `values` has the free nodes' and then the
// border's. Also returns the number of iterations.
fn Region.refine(
  self,
  system: System,
  edit values: [Wide],
  injected: [Wide],
  options: Options,
  sharpness: F64,
) -> (Verdict, Size) {
  var iterations: Size = 0, headway = Headway()
  loop {
    tally = Tally(@nodes.size, @edges, values, injected)
    verdict = Verdict(values, tally, system, options.tolerance)
    aim = Error { ..verdict.goal, value: verdict.goal.value / sharpness }
    if verdict.is_converged and verdict.estimate.is_within(aim) { return (verdict, iterations) }

    headway.record(verdict.estimate, aim)
    is_stuck = not verdict.is_finite() or headway.idle_steps == max_idle_rounds
    if is_stuck or is_spent(iterations, options) { return (verdict, iterations) }

    correction = system.solve(tally.imbalances, aim.times(0.5), options.max_iterations - iterations)
    for node in 0..@nodes.size {
      values[node] = values[node].plus(Wide(correction.values[node]))
    }

    iterations += correction.iterations
  }
}

// A limit of 0 is never spent. Series and parallel links are solved by rounds that take no
// iterations, so those still have to run. They end once they stop gaining.
fn is_spent(iterations: Size, options: Options) -> Bool {
  iterations > 0 and iterations == options.max_iterations
}

// The position in `border` of the edge out of the region that has the most conductance.
fn Region.strongest_tie(self) -> Int {
  var strongest = 0, most = 0.0
  for edge in @edges {
    if edge.to >= @nodes.size and edge.conductance > most {
      strongest = edge.to - @nodes.size
      most = edge.conductance
    }
  }

  strongest
}

// A correction leaves the border's values alone, so to it the whole border is the ground.
fn Region.grounded(self) -> System {
  ground = @nodes.size
  System(ground, @edges.map(edge => Edge { ..edge, to: min(edge.to, ground) }))
}
