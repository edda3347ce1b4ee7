test "a hub of three branches is one until a whole branch is gone, in whatever order" {
  // Node 0 has the branches 1-2-3, 4 and 5.
  var tree = Tree([6, 0, 1, 2, 0, 0])
  for node in each([1, 2, 3], [3, 2, 1], [2, 1, 3], [2, 3, 1]) {
    expect tree.is_hub(0) and not tree.is_hub(node)
    tree.remove(node)
  }

  expect not tree.is_hub(0)
}

test "a node can become a hub by inheriting children" {
  var tree = Tree([5, 0, 0, 1, 1])
  expect not tree.is_hub(0)
  tree.remove(1)
  expect tree.is_hub(0)
}
