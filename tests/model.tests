// A slow, plain solver on a full matrix of conductances, which shares no code with the package.

pub type Model { conductances: List<List<F64>> }

pub fn Model.new(node_count: Size, edges: [(Int, Int, F64)]) -> Model {
  var conductances = List.filled(node_count, List.filled(node_count, 0.0))
  for (from, to, conductance) in edges {
    if from == to { continue }
    conductances[from][to] += conductance
    conductances[to][from] += conductance
  }

  Model { conductances }
}

// The nodes that have a route to this one, in order.
pub fn Model.piece_of(self, node: Int) -> List<Int> {
  var piece = Set.of([node])
  for _ in @conductances {
    for from in piece.keys() {
      for to, conductance in @conductances[from] {
        if conductance > 0.0 { piece.add(to) }
      }
    }
  }

  piece.keys().sorted()
}

// Gaussian elimination, in a form that never subtracts. So it's accurate for any conductances, if
// the values and injections that it's given aren't negative. Every piece needs a fixed node.
pub fn Model.values(self, fixed: Map<Int, F64>, injected: [(Int, F64)]) -> List<F64> {
  size = @conductances.size
  var matrix = copy @conductances, flows = List.filled(size, 0.0), free = List<Int>()
  for (node, flow) in injected { flows[node] += flow }

  for node in 0..size {
    if fixed.has(node) { continue }
    free.push(node)
    total = matrix[node].sum()
    for a in 0..size {
      share = matrix[node][a] / total
      if share == 0.0 { continue }
      flows[a] += share * flows[node]
      matrix[a][node] = 0.0
      for b in 0..size {
        if b != a { matrix[a][b] += share * matrix[node][b] }
      }
    }
  }

  var values = List.filled_by(size, node => fixed.get(node) else 0.0)
  for node in reverse free {
    var pull = flows[node]
    for other, conductance in matrix[node] { pull += conductance * values[other] }
    values[node] = pull / matrix[node].sum()
  }

  values
}

expect Model(3, [(0, 1, 1.0), (1, 2, 0.5)]).values(Map.of_pairs([(2, 1.0)]), [(0, 2.0)])
  == [7.0, 5.0, 1.0]
