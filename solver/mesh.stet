// Gaussian elimination, done on the network itself. Removing a node replaces its links with links
// among its neighbors, and records how to get its value back from theirs.
//
// A mesh's nodes are numbered from 0, and its last node is the ground, whose value is always 0.
// Every node has to have a route to the ground.

import random
import ../network { Edge }
import ./tree { Tree }

type Link { node: Size, conductance: F64 }

pub type Mesh {
  // A list may repeat a neighbor, or name one that's gone, until `merge_parallel` tidies it. The
  // ground is never removed, so its own list is left empty.
  links: List<List<Link>>,
  is_removed: List<Bool>,
  // How many of each node's links have been merged into others.
  merge_counts: List<Int>,
  // Scratch space for `merge_parallel`: where each neighbor was last put in a list.
  positions: List<Size>,
}

pub fn Mesh.new(ground: Size, edges: [Edge]) -> Mesh {
  var mesh = Mesh {
    links: List.filled(ground + 1, List<Link>()),
    is_removed: List.filled(ground + 1, false),
    merge_counts: List.filled(ground + 1, 0),
    positions: List.filled(ground + 1, Size(0)),
  }

  for edge in edges { mesh.join(edge.from, edge.to, edge.conductance) }
  mesh
}

fn Mesh.ground(self) -> Size { @links.size - 1 }

fn Mesh.join(edit self, a: Size, b: Size, conductance: F64) {
  if a != @ground() { @links[a].push(Link { node: b, conductance }) }
  if b != @ground() { @links[b].push(Link { node: a, conductance }) }
}

// Leaves a node with one link to each of its neighbors, and returns how many it has.
fn Mesh.merge_parallel(edit self, node: Size) -> Size {
  edit links = @links[node]
  var kept: Size = 0
  for at in 0..links.size {
    link = links[at]
    if @is_removed[link.node] { continue }
    position = @positions[link.node]
    if position < kept and links[position].node == link.node {
      links[position].conductance += link.conductance
      @merge_counts[node] += 1
    } else {
      @positions[link.node] = kept
      links[kept] = link
      kept += 1
    }
  }

  links.truncate(kept)
  kept
}

// Removes a node whose links have been merged, and returns them.
fn Mesh.remove(edit self, node: Size, edit removals: Removals) -> List<Link> {
  links = replace(edit @links[node], [])
  @is_removed[node] = true
  removals.record(node, links)
  links
}

// Merges parallel links, and removes dead ends and nodes between two links in series, until there
// are none. This is exact, and takes time in proportion to the mesh's size.
pub fn Mesh.simplify(edit self) -> Removals {
  var removals = Removals {}

  // A removal costs a node at most one neighbor. So a hub isn't looked at again until it has seen
  // nearly as many removals as it has links, which pays for the look.
  var least_degree = List.filled(@ground(), 0)
  var waiting = List.filled_by(@ground(), at => Size(@ground() - 1 - at))
  while waiting.pop() is some(node) {
    least_degree[node] = @merge_parallel(node)
    if least_degree[node] > 2 { continue }

    links = @remove(node, edit removals)
    if links is [a, b] {
      @join(a.node, b.node, in_series(a.conductance, b.conductance))
    }

    for link in links {
      if link.node == @ground() { continue }
      least_degree[link.node] -= 1
      if least_degree[link.node] == 2 { waiting.push(link.node) }
    }
  }

  removals
}

// This order of operations keeps a very large or very small conductance in range.
fn in_series(a: F64, b: F64) -> F64 { min(a, b) * (max(a, b) / (a + b)) }

// The nodes that haven't been removed, apart from the ground.
pub fn Mesh.remaining(self) -> List<Size> {
  var nodes = List<Size>()
  for node in 0..@ground() {
    if not @is_removed[node] { nodes.push(node) }
  }

  nodes
}

// What's left of the mesh as a network of its own, in which `remaining()[n]` has the number n, and
// the ground comes next.
pub fn Mesh.remaining_edges(edit self) -> List<Edge> {
  nodes = @remaining()
  var numbers = List.filled(@links.size, nodes.size)
  for number, node in nodes { numbers[node] = number }

  var edges = List<Edge>()
  for from, node in nodes {
    _ = @merge_parallel(node)
    for link in @links[node] {
      to = numbers[link.node]
      if from < to { edges.push(Edge { from, to, conductance: link.conductance }) }
    }
  }

  edges
}

// Removes every node, inexactly. Done exactly, each removal would link every pair of the node's
// neighbors, and the mesh would soon be dense. This links them by a random tree whose average is
// those links, as in Gao, Kyng and Spielman's "Robust and Practical Solution of Laplacian Equations
// by Approximate Elimination".
pub fn Mesh.remove_all_roughly(edit self) -> Removals {
  var removals = Removals {}, nodes = @remaining(), tails = List<F64>(), tree = @spanning_tree()
  var rng = random.new(0)  // The same network always gets the same answer.
  while not nodes.is_empty() {
    // A hub may be all that joins its branches, and a few random links would be a poor stand-in for
    // that. So it waits for them to go, however few neighbors it has. A leaf is always ready.
    ready = nodes.filter(node => not tree.is_hub(node))

    // Of the others, those with few neighbors go first, since they add the least error.
    var total_degree = 0
    for node in ready { total_degree += @merge_parallel(node) }
    max_degree = total_degree.ceil_div(ready.size)

    // This order takes children before their parents, so that few nodes have to wait.
    for node in reverse nodes {
      if tree.is_hub(node) or @merge_parallel(node) > max_degree { continue }
      tree.remove(node)
      var links = @remove(node, edit removals)
      draws = @draws_for(node, links.size)
      @join_by_random_tree(edit links, edit tails, edit rng, draws)
    }

    nodes.retain(node => not @is_removed[node])
  }

  removals
}

// Hangs each node from its lowest neighbor, or from the ground if it has no lower one. A region's
// nodes are numbered breadth first, so this gives a hub a child in each part that it leads to.
fn Mesh.spanning_tree(self) -> Tree {
  var parents = List.filled(@ground(), @ground())
  for node in 0..@ground() {
    lowest = @links[node].min_by(link => link.node)
    if lowest is some(link) and link.node < node { parents[node] = link.node }
  }

  Tree(parents)
}

// Along a strip or a grid, each removal builds on the errors of the last, and a second draw keeps
// them down. Links often merge there, which makes room for the extra ones. Where they don't, or a
// node has many neighbors, they'd cost more time than they save.
fn Mesh.draws_for(self, node: Size, degree: Size) -> Size {
  if degree <= 10 and degree <= 2 * @merge_counts[node] { 2 } else { 1 }
}

// Joins each neighbor to one that had a stronger link, chosen in proportion to that link. With
// several draws, that new link is split among them. `tails` is scratch space.
fn Mesh.join_by_random_tree(
  edit self,
  edit links: [Link],
  edit tails: List<F64>,
  edit rng: random.Rng,
  draws: Size,
) {
  links.sort_with((a, b) => a.conductance < b.conductance)

  // tails[n] is the conductance of the links from the nth on.
  tails.clear()
  tails.grow_to(links.size + 1, 0.0)
  for at, link in reverse links { tails[at] = tails[at + 1] + link.conductance }

  for at in 0..links.size - 1 {
    stronger = tails[at + 1]
    conductance = links[at].conductance * (stronger / tails[0]) / F64(draws)
    for draw in 0..draws {
      // Each draw has its own share of the range, so that they seldom pick the same partner.
      drawn = (F64(draw) + rng.float()) / F64(draws) * stronger
      partner = at + 1 + tails[at + 2..].partition_point(tail => tail > drawn)
      @join(links[at].node, links[partner].node, conductance)
    }
  }
}

// The nodes that were removed from a mesh, in order.
pub type Removals { steps: List<Step> = [], shares: List<Share> = [] }

// A removed node's total conductance, and where its neighbors are in `shares`.
type Step { node: Size, conductance: F64, start: Size, end: Size }

// The part of a removed node's conductance that led to one neighbor.
type Share { node: Size, fraction: F64 }

fn Removals.record(edit self, node: Size, links: [Link]) {
  var conductance = 0.0
  for link in links { conductance += link.conductance }

  start = @shares.size
  for link in links {
    @shares.push(Share { node: link.node, fraction: link.conductance / conductance })
  }

  @steps.push(Step { node, conductance, start, end: @shares.size })
}

// Given the flow that's injected at each node, passes each removed node's on to its neighbors.
pub fn Removals.pass_on(self, edit injected: [F64]) {
  for step in @steps {
    flow = injected[step.node]
    for share in @shares[step.start..step.end] { injected[share.node] += share.fraction * flow }
  }
}

// Takes what `pass_on` left, with values in place of the remaining nodes' flows, and works out the
// values of the ground and the removed nodes.
pub fn Removals.fill_in(self, edit values: [F64]) {
  values[values.size - 1] = 0.0
  for step in reverse @steps {
    var value = values[step.node] / step.conductance
    for share in @shares[step.start..step.end] { value += share.fraction * values[share.node] }
    values[step.node] = value
  }
}
