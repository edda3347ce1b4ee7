// A spanning tree of a mesh, which is kept up as nodes are removed. It shows which nodes have
// several parts of the mesh hanging from them.

// The root is the mesh's ground, which is never removed.
pub type Tree {
  // A parent may have been removed, and then its own parent stands in for it.
  parents: List<Size>,
  child_counts: List<Int>,
  is_removed: List<Bool>,
}

// `parents` has one for each node but the root, which comes last.
pub fn Tree.new(take parents: List<Size>) -> Tree {
  var child_counts = List.filled(parents.size + 1, 0)
  for parent in parents { child_counts[parent] += 1 }
  is_removed = List.filled(parents.size + 1, false)
  Tree { parents, child_counts, is_removed }
}

pub fn Tree.is_hub(self, node: Size) -> Bool { @child_counts[node] > 2 }

// The node's children pass to its parent.
pub fn Tree.remove(edit self, node: Size) {
  var parent = @parents[node]
  while @is_removed[parent] { parent = @parents[parent] }

  // This keeps the next search short.
  var passed = node
  while passed != parent { passed = replace(edit @parents[passed], parent) }

  @is_removed[node] = true
  @child_counts[parent] += @child_counts[node] - 1
}
