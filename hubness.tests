import ./src/samples { on_line }

test "a list needs at least one neighbor, and can't need more than there are" {
  distances = on_line([0.0, 1.0, 3.0])
  expect neighbor_lists(distances, 2).items() == [[1, 2], [0, 2], [1, 0]]
  expect neighbor_lists(distances, 0) fails :bad_list_size(0, 3)
  expect neighbor_lists(distances, 3) fails :bad_list_size(3, 3)
  expect neighbor_lists(on_line([]), 1) fails :bad_list_size(1, 0)
}
