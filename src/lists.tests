import ./samples { Sample, on_line }

test "a list has the nearest items, the nearest first" {
  distances = on_line([0.0, 1.0, 3.0, 7.0])
  lists = find_lists(distances, distances, 2)
  expect lists.items() == [[1, 2], [0, 2], [1, 0], [2, 1]]
  expect lists.neighbors[3][0] == Neighbor { item: 2, distance: 4.0, original_distance: 4.0 }
}

test "identical items list each other and not themselves, and share the places evenly" {
  distances = on_line([5.0, 5.0, 5.0, 5.0])
  expect find_lists(distances, distances, 2).items() == [[1, 2], [2, 3], [3, 0], [0, 1]]
}

test "the original distances settle a tie between corrected ones" {
  corrected = on_line([0.0, 0.0, 0.0, 0.0])
  expect find_lists(corrected, on_line([0.0, 9.0, 1.0, 7.0]), 1).items() == [[2], [3], [0], [1]]
}

test "the lists agree with sorting every row in full" (sample: Sample, other_seed: u32) {
  corrected = sample.distances()
  original = Sample { ..sample, seed: other_seed }.distances()
  lists = find_lists(corrected, original, sample.list_size()).items()
  for owner in 0..sample.item_count {
    var items = List.filled_by(sample.item_count, item => item).filter(item => item != owner)
    items.sort_by(item => {
      steps_after_owner = (item - owner).floor_mod(sample.item_count)
      (corrected.between(owner, item), original.between(owner, item), steps_after_owner)
    })

    expect lists[owner] == items[..sample.list_size()]
  }
}
