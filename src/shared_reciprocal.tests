import ./lists { find_lists }
import ./samples { Sample, on_line }

fn corrected(original: Distances, neighborhood: Int) -> Distances {
  SharedReciprocal.fit(find_lists(original, original, neighborhood)).correct()
}

test "a pair is as near as their circles are alike" {
  // The lists are [1, 2], [0, 2], [1, 3], [2, 1] and [3, 2], so the circles are {0, 1}, {0, 1, 2},
  // {1, 2, 3}, {2, 3} and {4}.
  distances = corrected(on_line([0.0, 3.0, 5.0, 9.0, 20.0]), 2)
  expect distances.between(0, 1) == 1.0 - 2.0 / 3.0
  expect distances.between(1, 2) == 0.5
  expect distances.between(0, 2) == 0.75
  expect distances.between(0, 3) == 1.0 and distances.between(3, 4) == 1.0
}

test "it agrees with intersecting the sets" (sample: Sample) {
  original = sample.distances()
  lists = find_lists(original, original, sample.list_size()).items()
  items = List.filled_by(sample.item_count, item => item)
  circles =
    items.map(a => Set.of(items.filter(b => a == b or (lists[a].has(b) and lists[b].has(a)))))
  distances = corrected(original, sample.list_size())
  for b in items {
    for a in 0..b {
      likeness =
        F64(circles[a].intersection(circles[b]).size) / F64(circles[a].union(circles[b]).size)
      expect distances.between(a, b) == 1.0 - likeness
    }
  }
}
