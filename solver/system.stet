// Finds the values that injected flows cause in a grounded network, to the precision of a float.
// Series and parallel links are removed exactly. The core that's left is solved by conjugate
// gradients, with a rough elimination as the preconditioner.
//
// Each list of flows or values has an item for each node, and then one for the ground.

import math
import ../network { Edge }
import ./mesh { Mesh, Removals }

pub type System { simplified: Removals, core_nodes: List<Size>, core: Core }

type Core { edges: List<Edge>, rough: Removals }

// How far some values are from the answer: the sum of the sizes of the nodes' imbalances, and an
// estimate of the largest error in a value. It takes both, since a weakly linked node can have any
// value and still nearly balance.
pub data Error { flow: F64, value: F64 }

pub fn Error.of(imbalances: [F64], changes: [F64]) -> Error {
  var value = 0.0
  for change in changes { value = max(value, change.abs()) }
  Error { flow: total_size(imbalances), value }
}

pub fn Error.is_within(self, limit: Error) -> Bool { @flow <= limit.flow and @value <= limit.value }

pub fn Error.is_finite(self) -> Bool { @flow.is_finite() and @value.is_finite() }

pub fn Error.times(self, factor: F64) -> Error {
  Error { flow: @flow * factor, value: @value * factor }
}

// What flows into the ground is no imbalance, so it's left out.
fn total_size(imbalances: [F64]) -> F64 {
  math.sum_of(imbalances[..imbalances.size - 1], flow => flow.abs())
}

// Tells an error that's still nearing its goal, even by fits and starts, from one that has stopped.
pub type Headway {
  // Each part of the error, as it was at its last gain.
  best: Error,
  // The steps since the last gain.
  pub readonly idle_steps: Size,
}

pub fn Headway.new() -> Headway {
  Headway { best: Error { flow: F64.infinity(), value: F64.infinity() }, idle_steps: 0 }
}

pub fn Headway.record(edit self, error: Error, goal: Error) {
  flow_gains = is_gain(error.flow, @best.flow, goal.flow)
  value_gains = is_gain(error.value, @best.value, goal.value)
  if flow_gains { @best.flow = error.flow }
  if value_gains { @best.value = error.value }
  @idle_steps = if flow_gains or value_gains { 0 } else { @idle_steps + 1 }
}

// A float can only fall by a tenth some 14,000 times, so the gains have to end. A part that has met
// its goal doesn't count, since it can go on falling while the other is stuck.
fn is_gain(error: F64, best: F64, goal: F64) -> Bool { goal < error < 0.9 * best }

pub data Answer { values: List<F64>, iterations: Size }

pub fn System.new(ground: Size, edges: [Edge]) -> System {
  var mesh = Mesh(ground, edges)
  simplified = mesh.simplify()
  core_nodes = mesh.remaining()
  core_edges = mesh.remaining_edges()

  var core_mesh = Mesh(core_nodes.size, core_edges)
  System {
    simplified,
    core_nodes,
    core: Core { edges: core_edges, rough: core_mesh.remove_all_roughly() },
  }
}

// Returns values of about the right size, for the cost of one iteration.
pub fn System.estimate(self, injected: [F64]) -> List<F64> {
  @solve_by(injected, (edit flows) => @core.estimate(edit flows))
}

// Iterates until the error is within the goal, or rounding or the limit stops it.
pub fn System.solve(self, injected: [F64], goal: Error, max_iterations: Size) -> Answer {
  var iterations: Size = 0
  values = @solve_by(injected, (edit flows) => {
    iterations = @core.solve(edit flows, goal, max_iterations)
  })

  Answer { values, iterations }
}

// `solve_core` turns the flows that are injected in the core into its values.
fn System.solve_by(self, injected: [F64], solve_core: fn(edit [F64])) -> List<F64> {
  var values = copy injected
  @simplified.pass_on(edit values)

  var in_core = @core_nodes.map(node => values[node])
  in_core.push(0.0)
  solve_core(edit in_core)
  for at, node in @core_nodes { values[node] = in_core[at] }

  @simplified.fill_in(edit values)
  values
}

fn Core.estimate(self, edit flows: [F64]) {
  @rough.pass_on(edit flows)
  @rough.fill_in(edit flows)
}

// One run can't cut the error by much more than this, since it works in plain floats.
const best_reduction = 1e-13

// Rounding can stop a run far short of that. One that's going well gains every few iterations.
const max_idle_iterations = 100

// Turns injected flows into values, and returns the number of iterations that took.
fn Core.solve(self, edit values: [F64], goal: Error, max_iterations: Size) -> Size {
  // Flows are measured in this unit, so that their squares stay in range.
  unit = total_size(values)
  if unit == 0.0 { return 0 }
  var imbalances = values.map(flow => flow / unit)
  values.fill(0.0)

  var changes = copy imbalances
  @estimate(edit changes)
  var error = Error.of(imbalances, changes)
  limit = Error {
    flow: max(goal.flow / unit, error.flow * best_reduction),
    value: max(goal.value / unit, error.value * best_reduction),
  }

  var direction = copy changes, outflows = List.filled(values.size, 0.0)
  var energy = math.dot(imbalances, changes), iterations: Size = 0
  var headway = Headway()
  while iterations < max_iterations and not error.is_within(limit) {
    step = energy / @find_outflows(direction, edit outflows)
    if not (step > 0.0 and step.is_finite()) { break }
    add_scaled(edit values, step, direction)
    add_scaled(edit imbalances, -step, outflows)

    changes.copy_from(imbalances)
    @estimate(edit changes)
    error = Error.of(imbalances, changes)

    last_energy = replace(edit energy, math.dot(imbalances, changes))
    kept = energy / last_energy
    for at, change in changes { direction[at] = change + kept * direction[at] }
    iterations += 1

    headway.record(error, limit)
    if headway.idle_steps == max_idle_iterations { break }
  }

  for edit value in values { value *= unit }
  iterations
}

// Finds the net flow out of each node, and returns the power that the edges dissipate. Working from
// each edge's drop keeps a weak edge from being lost in rounding beside a strong one.
fn Core.find_outflows(self, values: [F64], edit outflows: [F64]) -> F64 {
  outflows.fill(0.0)
  var power = 0.0
  for edge in @edges {
    drop = values[edge.from] - values[edge.to]
    flow = edge.conductance * drop
    outflows[edge.from] += flow
    outflows[edge.to] -= flow
    power += flow * drop
  }

  power
}

simd fn add_scaled(edit sums: [F64], scale: F64, terms: [F64]) {
  require sums.size == terms.size

  for at in 0..sums.size { sums[at] += scale * terms[at] }
}
