import hubness { Options }
import ./plain { lists_by }
import ./samples { Sample, everyone_found_item_2, last_found_nothing, on_line }

test "a list has the nearest items, the nearest first" {
  distances = on_line([0.0, 1.0, 3.0, 7.0])
  lists = find_lists(distances, distances, 2)
  expect lists.items() == [[1, 2], [0, 2], [1, 0], [2, 1]]
  expect lists.neighbors[3][0] == Neighbor { item: 2, distance: 4.0, original_distance: 4.0 }
}

test "identical items list each other and not themselves, and share the places evenly" {
  distances = on_line([5.0, 5.0, 5.0, 5.0])
  expect find_lists(distances, distances, 2).items() == [[1, 2], [2, 3], [3, 0], [0, 1]]
}

test "the original distances settle a tie between corrected ones" {
  corrected = on_line([0.0, 0.0, 0.0, 0.0])
  expect find_lists(corrected, on_line([0.0, 9.0, 1.0, 7.0]), 1).items() == [[2], [3], [0], [1]]
}

test "the lists agree with sorting every row in full" (sample: Sample, other_seed: u32) {
  corrected = sample.distances()
  original = Sample { ..sample, seed: other_seed }.distances()
  lists = find_lists(corrected, original, sample.list_size()).items()
  for owner in 0..sample.item_count {
    var items = List.filled_by(sample.item_count, item => item).filter(item => item != owner)
    items.sort_by(item => {
      steps_after_owner = (item - owner).floor_mod(sample.item_count)
      (corrected.between(owner, item), original.between(owner, item), steps_after_owner)
    })

    expect lists[owner] == items[..sample.list_size()]
  }
}

test "a list is chosen from its item's partners, whichever of the two gave the pair" {
  distances = Distances.from_results(last_found_nothing())
  lists = find_lists(distances, distances, 2)
  expect lists.items() == [[1, 2], [0, 3], [0, 3], [1, 2]]
  expect lists.neighbors[0][0] == Neighbor { item: 1, distance: 1.5, original_distance: 1.5 }
  expect lists.neighbors[1][0] == Neighbor { item: 0, distance: 1.5, original_distance: 1.5 }
}

test "an item with no results of its own gets a full list" {
  distances = Distances.from_results(last_found_nothing())
  options = Options { list_size: 2 }
  report = hubness.analyze(distances, options)
  expect report.original.lists.items() == [[1, 2], [0, 3], [0, 3], [1, 2]]
  expect report.recommended() is none
  expect hubness.correct(distances, :local_scaling, options).distances.get(0, 1) == -0.5
}

test "of partners that tie, a list takes the one that follows its item, though it wasn't found" {
  distances = Distances.from_results(everyone_found_item_2())
  expect find_lists(distances, distances, 1).items() == [[2], [2], [3], [2]]
}

test "the lists of search results agree with sorting each item's partners" (sample: Sample) {
  distances = Distances.from_results(sample.results())
  size = sample.size_for(distances)
  expect find_lists(distances, distances, size).items() == lists_by(distances, size, (_, _) => 0)
}
