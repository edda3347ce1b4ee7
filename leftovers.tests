test "sums are ordered by their exact sizes" {
  expect size_of_sum([5.0, -5.5]) == size_of_sum([0.5])
  expect size_of_sum([1.0, -1e-40]) < size_of_sum([-1.0])
  expect size_of_sum([1.0, 1e-40]) < size_of_sum([-1e-80, -1e-40, -1.0])
  expect size_of_sum([1e308]) < size_of_sum([-1e308, -1e308])
}
