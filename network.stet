// A network of conductors, whose edges have been checked and indexed by node.

// A flow along an edge is positive if it goes from `from` to `to`. The direction means nothing
// else.
pub data Edge { from: Int, to: Int, conductance: F64 }

// Input that has no meaning. Each case holds a node's number, or an edge's position in its list.
pub type Invalid = no_such_node(Int) | bad_conductance(Int) | not_finite(Int) | conflict(Int)

Invalid is Shown {
  fn text(self) -> Text {
    match self {
      :no_such_node(node) => "the network has no node {node}"
      :bad_conductance(edge) => "the conductance of edge {edge} is negative or isn't finite"
      :not_finite(node) => "the value or flow that's given for node {node} isn't finite"
      :conflict(node) => "node {node} is given two different values or labels"
    }
  }
}

// Nodes are numbered from 0.
pub type Network {
  pub readonly edges: List<Edge>,
  // For each node, the positions of the edges that can carry flow to or from it.
  incident: List<List<Size>>,
}
  claim every edge in @edges {
    0 <= edge.from < @incident.size and 0 <= edge.to < @incident.size
  }
  claim every node, positions in @incident { positions == touching(@edges, @edges.size, node) }

// Of the first `count` edges, the positions of those that can carry flow to or from a node.
pub spec fn touching(edges: [Edge], count: Int, node: Int) -> [Int] {
  claim every at in result {
    0 <= at < min(count, edges.size) and touches(edges[at], node)
  }

  claim if count <= edges.size {
    every at in 0..count {
      if touches(edges[at], node) { result.has(at) }
    }
  }

  if not (0 < count <= edges.size) { return [] }
  earlier = touching(edges, count - 1, node)
  if touches(edges[count - 1], node) { earlier + [count - 1] } else { earlier }
}

pub spec fn touches(edge: Edge, node: Int) -> Bool {
  edge.conductance > 0.0 and (edge.from == node) != (edge.to == node)
}

// Edges may repeat, join a node to itself, or have a conductance of 0.
pub fn Network.new(node_count: Size, take edges: List<Edge>) -> Network fails Invalid {
  claim succeeds == every edge in old edges {
    0 <= edge.from < node_count
      and 0 <= edge.to < node_count
      and 0.0 <= edge.conductance < F64.infinity()
  }

  claim if succeeds {
    result.node_count() == node_count and identical(result.edges, old edges)
  }

  var incident = List.filled(node_count, List<Size>())
  for at, edge in edges {
    if not (0 <= edge.from < node_count) { fail :no_such_node(edge.from) }
    if not (0 <= edge.to < node_count) { fail :no_such_node(edge.to) }
    if not (edge.conductance >= 0.0 and edge.conductance.is_finite()) { fail :bad_conductance(at) }
    if edge.conducts() {
      incident[edge.from].push(at)
      incident[edge.to].push(at)
    }
  }

  Network { edges, incident }
}

pub fn Network.node_count(self) -> Size { @incident.size }

internal fn Network.check_node(self, node: Int) fails Invalid {
  if not (0 <= node < @node_count()) { fail :no_such_node(node) }
}

// The positions of the edges that can carry flow to or from a node.
internal fn Network.edges_at(self, node: Int) -> [Size] { @incident[node] }

internal fn Edge.conducts(self) -> Bool { @conductance > 0.0 and @from != @to }

internal fn Edge.other_end(self, node: Int) -> Int {
  if @from == node { @to } else { @from }
}

// Splits the network into its connected pieces, as if the nodes that are left out weren't there.
// Each is listed breadth first from its lowest node, and the pieces are in the order of those.
internal fn Network.pieces(self, is_left_out: [Bool]) -> List<List<Int>> {
  require is_left_out.size == @node_count()

  spec is_whole = every flag in is_left_out { not flag }
  claim if is_whole {
    every piece in result { @is_piece(piece) }
  }

  claim every piece in result { @is_region(piece, is_left_out) }
  claim every piece in result {
    piece.size > 0 and every node in piece { piece[0] <= node }
  }

  claim every later, piece in result {
    every earlier in 0..later { result[earlier][0] < piece[0] }
  }

  claim every node, flag in is_left_out {
    flag or any piece in result { piece.has(node) }
  }

  var pieces = List<List<Int>>(), is_seen = copy is_left_out
  for start in 0..@node_count() {
    invariant every node, flag in is_seen {
      if flag {
        is_left_out[node] or any piece in pieces { piece.has(node) }
      }
    }

    invariant every node, flag in is_left_out {
      if flag { is_seen[node] }
    }

    invariant every edge in @edges {
      if edge.conductance > 0.0 and not is_left_out[edge.from] and not is_left_out[edge.to] {
        is_seen[edge.from] == is_seen[edge.to]
      }
    }

    invariant every node in 0..start { is_seen[node] }
    invariant every piece in pieces {
      piece.size > 0 and piece[0] < start and every node in piece { piece[0] <= node }
    }

    if not is_seen[start] { pieces.push(@spread_from(start, edit is_seen)) }
  }

  pieces
}

// Marks and returns all the nodes that can be reached without passing one that's been seen.
fn Network.spread_from(self, start: Int, edit is_seen: [Bool]) -> List<Int> {
  require is_seen.size == @node_count(), 0 <= start < is_seen.size, not is_seen[start]

  claim @has_spread(start, result, old is_seen, is_seen)
  claim every node in result { @has_seen_neighbors(node, is_seen) }

  var piece: List<Int> = [start], done = 0
  is_seen[start] = true
  while done < piece.size {
    node = piece[done]
    for count, at in @edges_at(node) {
      invariant done < piece.size
        and piece[done] == node
        and @has_spread(start, piece, old is_seen, is_seen)
      invariant every earlier in 0..done { @has_seen_neighbors(piece[earlier], is_seen) }
      invariant every passed in @incident[node][..count] { is_seen[@edges[passed].other_end(node)] }

      next = @edges[at].other_end(node)
      prove @are_joined(node, next)
      if not is_seen[next] {
        is_seen[next] = true
        piece.push(next)
      }
    }

    done += 1
  }

  piece
}

// The claims above are written in terms of these definitions.

// No edge that conducts has just one of its ends among these nodes.
pub spec fn Network.is_closed(self, nodes: [Int]) -> Bool {
  every edge in @edges {
    if edge.conductance > 0.0 { nodes.has(edge.from) == nodes.has(edge.to) }
  }
}

// The two nodes can't be parted without cutting an edge that conducts, so there's a route between
// them.
pub spec fn Network.are_joined(self, a: Int, b: Int) -> Bool {
  every side: List<Int> {
    if @is_closed(side) { side.has(a) == side.has(b) }
  }
}

// These are exactly the nodes of one connected piece, and each is listed once.
pub spec fn Network.is_piece(self, nodes: [Int]) -> Bool {
  nodes.size > 0
    and @is_closed(nodes)
    and (every node in nodes { 0 <= node < @node_count() and nodes.count_of(node) == 1 })
    and every a in nodes {
      every b in nodes { @are_joined(a, b) }
    }
}

// These nodes are all joined, none is held, and any edge that conducts out of them leads to one
// that is.
pub spec fn Network.is_region(self, nodes: [Int], is_held: [Bool]) -> Bool {
  nodes.size > 0
    and is_held.size == @node_count()
    and (every node in nodes {
      0 <= node < is_held.size and not is_held[node] and @are_joined(nodes[0], node)
    })
    and every edge in @edges {
      if edge.conductance > 0.0 and not is_held[edge.from] and not is_held[edge.to] {
        nodes.has(edge.from) == nodes.has(edge.to)
      }
    }
}

// `piece` lists, once each, the nodes that have been marked since `before`, and all are joined to
// `start`.
spec fn Network.has_spread(self, start: Int, piece: [Int], before: [Bool], after: [Bool]) -> Bool {
  before.size == @node_count()
    and after.size == before.size
    and piece.first() == start
    and (every node in piece {
      0 <= node < before.size
        and not before[node]
        and piece.count_of(node) == 1
        and @are_joined(start, node)
    })
    and every node, flag in after { flag == (before[node] or piece.has(node)) }
}

spec fn Network.has_seen_neighbors(self, node: Int, is_seen: [Bool]) -> Bool {
  is_seen.size == @node_count() and every edge in @edges {
    if touches(edge, node) { is_seen[edge.other_end(node)] }
  }
}
