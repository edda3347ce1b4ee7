// Works out labels' chances from the rules' words, without the package's code for labels.

import resistors { Network, Options, solve }
import ../exact { solve_exactly }
import ../model { Model }

// What to fix, to make each node's value its chance of meeting one label first.
pub fn held_for<Label: Equal>(label: Label, known: [(Int, Label)]) -> List<(Int, F64)> {
  known.map(((node, given)) => (node, if given == label { 1.0 } else { 0.0 }))
}

// The nodes that a walk from one of `starts` can get to, if it ends at any of `ends`.
pub fn reach(edges: [(Int, Int, F64)], starts: [Int], ends: [Int] = []) -> Set<Int> {
  var reached = Set.of(starts), before = 0
  while before < reached.size {
    before = reached.size
    for (from, to, conductance) in edges {
      for (a, b) in [(from, to), (to, from)] {
        if conductance > 0.0 and reached.has(a) and not ends.has(a) { reached.add(b) }
      }
    }
  }

  reached
}

// The nodes that have no route to a known one.
pub fn cut_off_nodes<Label>(
  size: Size,
  edges: [(Int, Int, F64)],
  known: [(Int, Label)],
) -> List<Int> {
  reached = reach(edges, known.map(pair => pair.0))
  List.filled_by(size, node => node).filter(node => not reached.has(node))
}

// A label's chance at each node. It's exact for up to 12 nodes, and the model's for more.
pub fn true_chances<Label: Equal>(
  size: Size,
  edges: [(Int, Int, F64)],
  known: [(Int, Label)],
  label: Label,
) -> List<F64> {
  held = held_for(label, known) + cut_off_nodes(size, edges, known).map(node => (node, 0.0))
  if size <= 12 { return solve_exactly(size, edges, held, []).values }
  Model(size, edges).values(Map.of_pairs(held), [])
}

// A label's chance at each node, as far as `solve` gets with these options.
pub fn rough_chances(
  network: Network,
  known: [(Int, Int)],
  label: Int,
  options: Options,
) -> List<F64> {
  solution = solve(network, held_for(label, known), options: options).best_effort()
  solution.values.map(value => value.clamp(0.0, 1.0))
}
