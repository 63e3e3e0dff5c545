import ./lists { find_lists }
import ./samples { Sample, on_line, row_of }

fn corrected(original: Distances, neighborhood: Int) -> Distances {
  LocalScaling.fit(find_lists(original, original, neighborhood)).correct(original)
}

test "a distance is judged against the spacing at its two ends" {
  // The spacings are 2, 1.5, 2.5 and 5.
  distances = corrected(on_line([0.0, 1.0, 3.0, 7.0]), 2)
  expect distances.between(0, 1) == (1.0 - 1.75) / 2.0
  expect distances.between(3, 0) == (7.0 - 3.5) / 2.0
}

test "an item beside a clump of duplicates stays nearest to them" {
  distances = corrected(on_line([0.0, 0.0, 0.0, 0.1, 5.0, 9.0]), 2)
  expect distances.between(3, 0) < distances.between(3, 4)
}

test "it agrees with the formula" (sample: Sample) {
  original = sample.distances()
  size = sample.list_size()
  distances = corrected(original, size)
  means =
    List.filled_by(sample.item_count, a => row_of(a, original).sorted()[..size].sum() / F64(size))
  for a in 0..sample.item_count {
    for b in 0..sample.item_count {
      csls = 2.0 * original.between(a, b) - means[a] - means[b]
      expect a == b or (distances.between(a, b) - csls / 4.0).abs() < 1e-9
    }
  }
}
