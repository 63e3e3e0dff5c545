import ./plain { plain_distance }
import ./samples { Sample, last_found_nothing, results_of }

test "a pair is known if either item found the other, and gets the mean if both did" {
  partners = Partners.of(last_found_nothing())
  expect partners.rows.map(row => row.map(partner => (partner.item, partner.distance)))
    == [[(1, 1.5), (2, 4.0)], [(0, 1.5), (3, 3.0)], [(0, 4.0), (3, 5.0)], [(1, 3.0), (2, 5.0)]]

  expect partners.get(3, 1) == 3.0 and partners.get(0, 3) is none
}

test "an item's own results are ignored, however many it has" {
  expect Partners.of(results_of([[(0, 1.0), (0, F64.infinity())]])).rows == [[]]
  expect Partners.of([]).rows.is_empty()
}

test "the mean of two results neither overflows nor loses the smallest distance" {
  distance = each(F64.max_value(), -F64.max_value(), F64.from_bits(1))
  expect Partners.of(results_of([[(1, distance)], [(0, distance)]])).get(0, 1) == distance
}

test "the pairs agree with searching the results" (sample: Sample) {
  results = sample.results()
  partners = Partners.of(results)
  for a in 0..sample.item_count {
    for b in 0..sample.item_count {
      expect partners.get(a, b) == if a == b { none } else { plain_distance(results, a, b) }
    }
  }
}
