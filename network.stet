// A network of conductors, whose edges have been checked and indexed by node.

// A flow along an edge is positive if it goes from `from` to `to`. The direction means nothing
// else.
pub data Edge { from: Int, to: Int, conductance: F64 }

// Input that has no meaning. Each case holds a node's number, or an edge's position in its list.
pub type Invalid = no_such_node(Int) | bad_conductance(Int) | not_finite(Int) | conflict(Int)

Invalid is Shown {
  fn text(self) -> Text {
    match self {
      :no_such_node(node) => "the network has no node {node}"
      :bad_conductance(edge) => "the conductance of edge {edge} is negative or isn't finite"
      :not_finite(node) => "the value or flow that's given for node {node} isn't finite"
      :conflict(node) => "node {node} is given two different values or labels"
    }
  }
}

// Nodes are numbered from 0.
pub type Network {
  pub readonly edges: List<Edge>,
  // For each node, the positions of the edges that can carry flow to or from it.
  incident: List<List<Size>>,
}
  claim every edge in @edges {
    0 <= edge.from < @incident.size and 0 <= edge.to < @incident.size
  }
  claim every node, positions in @incident { positions == touching(@edges, @edges.size, node) }

// Of the first `count` edges, the positions of those that can carry flow to or from a node.
pub spec fn touching(edges: [Edge], count: Int, node: Int) -> [Int] {
  claim every at in result {
    0 <= at < min(count, edges.size) and touches(edges[at], node)
  }

  claim if count <= edges.size {
    every at in 0..count {
      if touches(edges[at], node) { result.has(at) }
    }
  }

  if not (0 < count <= edges.size) { return [] }
  earlier = touching(edges, count - 1, node)
  if touches(edges[count - 1], node) { earlier + [count - 1] } else { earlier }
}

pub spec fn touches(edge: Edge, node: Int) -> Bool {
  edge.conductance > 0.0 and (edge.from == node) != (edge.to == node)
}

// Edges may repeat, join a node to itself, or have a conductance of 0.
pub fn Network.new(node_count: Size, take edges: List<Edge>) -> Network fails Invalid {
  claim if succeeds {
    result.node_count() == node_count and identical(result.edges, old edges)
  }

  var incident = List.filled(node_count, List<Size>())
  for at, edge in edges {
    invariant incident.size == node_count
    invariant every earlier in edges[..at] {
      0 <= earlier.from < node_count and 0 <= earlier.to < node_count
    }

    invariant every node, positions in incident { positions == touching(edges, at, node) }

    if not (0 <= edge.from < node_count) { fail :no_such_node(edge.from) }
    if not (0 <= edge.to < node_count) { fail :no_such_node(edge.to) }
    if not (edge.conductance >= 0.0 and edge.conductance.is_finite()) { fail :bad_conductance(at) }
    if edge.conducts() {
      incident[edge.from].push(at)
      incident[edge.to].push(at)
    }
  }

  Network { edges, incident }
}

pub fn Network.node_count(self) -> Size { @incident.size }

internal fn Network.check_node(self, node: Int) fails Invalid {
  if not (0 <= node < @node_count()) { fail :no_such_node(node) }
}

// The positions of the edges that can carry flow to or from a node.
internal fn Network.edges_at(self, node: Int) -> [Size] { @incident[node] }

internal fn Edge.conducts(self) -> Bool { @conductance > 0.0 and @from != @to }

internal fn Edge.other_end(self, node: Int) -> Int {
  if @from == node { @to } else { @from }
}

// Splits the network into its connected pieces, as if the nodes that are left out weren't there.
// Each piece begins with its lowest node, and the pieces are in the order of those.
internal fn Network.pieces(self, is_left_out: [Bool]) -> List<List<Int>> {
  require is_left_out.size == @node_count()

  var pieces = List<List<Int>>(), is_seen = copy is_left_out
  for start in 0..@node_count() {
    if not is_seen[start] { pieces.push(@spread_from(start, edit is_seen)) }
  }

  pieces
}

// Marks and returns all the nodes that can be reached without passing one that's been seen.
fn Network.spread_from(self, start: Int, edit is_seen: [Bool]) -> List<Int> {
  var piece: List<Int> = [start], done = 0
  is_seen[start] = true
  while done < piece.size {
    node = piece[done]
    for at in @edges_at(node) {
      next = @edges[at].other_end(node)
      if not is_seen[next] {
        is_seen[next] = true
        piece.push(next)
      }
    }

    done += 1
  }

  piece
}
