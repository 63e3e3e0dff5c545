import hubness { Options }
import ./checks { expect_of_five, scores }
import ./overlap { entries_per_lookup }
import ./plain { row_of }
import ./samples { Sample, everyone_found_item_2, fitted, five_searched, on_line, without_last }

fn corrected(original: Distances, neighborhood: Int) -> Distances {
  require 1 <= neighborhood < original.item_count()

  SharedReciprocal.fit(original, neighborhood).correct(original)
}

// Whether a neighborhood of `size` has room for all the distances in `row` up to `distance`.
fn has_room(row: [F64], distance: F64, size: Int) -> Bool {
  row.count(other => other <= distance) <= size
}

fn circle_of(item: Int, original: Distances, size: Int) -> Set<Int> {
  Set.of(List.filled_by(original.item_count(), other => other).filter(other => {
    other == item
      or (original.get(item, other) is some(distance)
        and [item, other].all(end => has_room(row_of(end, original), distance, size)))
  }))
}

test "a pair is as near as their circles are alike" {
  // The lists are [1, 2], [0, 2], [1, 3], [2, 1] and [3, 2], so the circles are {0, 1}, {0, 1, 2},
  // {1, 2, 3}, {2, 3} and {4}.
  distances = corrected(on_line([0.0, 3.0, 5.0, 9.0, 20.0]), 2)
  expect distances.between(0, 1) == 1.0 - 2.0 / 3.0
  expect distances.between(1, 2) == 0.5
  expect distances.between(0, 2) == 0.75
  expect distances.between(0, 3) == 1.0 and distances.between(3, 4) == 1.0
}

test "a tie that doesn't fit in a neighborhood is left out of it" {
  // Item 1 has room for just one of items 0 and 2.
  original = on_line([2.0, 3.0, 4.0])
  expect SharedReciprocal.fit(original, 1).circles == [[0], [1], [2]]
  expect SharedReciprocal.fit(original, 2).circles.all(circle => circle.size == 3)
}

test "twins list each other, when a neighborhood has room for just one of them" {
  // The three nearest to item 2 are items 3 and 4, and either twin.
  options = Options { list_size: 1, neighborhood: 3 }
  corrected = hubness.correct(on_line([0.0, 0.0, 4.0, 5.0, 7.0]), :shared_reciprocal, options)
  expect corrected.lists.items()[..2] == [[1], [0]]
}

test "it agrees with intersecting the sets" (sample: Sample) {
  original = sample.distances()
  items = List.filled_by(sample.item_count, item => item)
  circles = items.map(item => circle_of(item, original, sample.list_size()))
  distances = corrected(original, sample.list_size())
  for b in items {
    for a in 0..b {
      likeness =
        F64(circles[a].intersection(circles[b]).size) / F64(circles[a].union(circles[b]).size)
      expect distances.between(a, b) == 1.0 - likeness
    }
  }
}

test "a query shares in the circles of its reciprocal neighbors" {
  // The circles are {0, 1}, {0, 1, 2}, {1, 2, 3}, {2, 3} and {4}. The query is at 12, and items 3
  // and 4 accept it, but item 2 doesn't.
  adjustment = fitted(:shared_reciprocal, on_line([0.0, 3.0, 5.0, 9.0, 20.0]), 2)
  expect scores(adjustment.rerank([12.0, 9.0, 7.0, 3.0, 8.0]))
    == [(4, 1.0 - 2.0 / 3.0), (3, 0.5), (2, 0.8), (1, 1.0), (0, 1.0)]
}

test "a copy of an item finds it, when the item's two neighbors tie" {
  options = Options { list_size: 1, neighborhood: 1 }
  corrected = hubness.correct(on_line([2.0, 3.0, 4.0]), :shared_reciprocal, options)
  expect corrected.adjustment.rerank([1.0, 0.0, 1.0])[0].item == 1
}

test "a query that's slightly nearer than a tie joins the neighborhood that left the tie out" {
  // Item 1 has no room for both of the others, which are at 1 from it.
  options = Options { list_size: 1, neighborhood: 1 }
  adjustment = hubness.correct(on_line([0.0, 1.0, 2.0]), :shared_reciprocal, options).adjustment
  to_item_1 = each(0.9999, 1.0.nextafter(0.0))
  nearer = adjustment.rerank([1.9999, to_item_1, 0.0001])
  expect scores(nearer) == [(2, 1.0 - 2.0 / 3.0), (1, 1.0 - 2.0 / 3.0), (0, 1.0)]

  tied = adjustment.rerank([2.0, 1.0, 0.0])
  expect scores(tied) == [(2, 0.0), (1, 1.0), (0, 1.0)]
}

test "a query's distances agree with putting it in the sets" (sample: Sample, size_choice: u8) {
  // The last item is the query, and the rest are the collection.
  all = sample.distances()
  query = sample.item_count - 1
  if query < 2 { return }
  original = without_last(all)
  size = 1 + Int(size_choice) % (query - 1)
  items = List.filled_by(query, item => item)
  by_distance = items.sorted_by(item => all.between(query, item))
  joined = items.filter(item => {
    distance = all.between(query, item)
    row = row_of(item, original)
    has_room(row_of(query, all), distance, size + 1)
      and has_room(row, distance, size)
      and distance <= row.sorted()[size - 1]
  })

  candidates = by_distance.map(item => Candidate { item, distance: all.between(query, item) })
  distances = SharedReciprocal.fit(original, size).correct_query(candidates)
  query_circle = Set.of(joined + [query])
  for at, item in by_distance {
    var circle = circle_of(item, original, size)
    if joined.has(item) { circle.add(query) }
    expect distances[at]
      == 1.0 - F64(circle.intersection(query_circle).size) / F64(circle.union(query_circle).size)
  }
}

// A sample is so small that its overlaps are counted in a table. With the loners, they're in a Map.
test "items that a shortlist doesn't reach change none of its distances, however many there are" (
  sample: Sample,
  query_levels: List<u8>,
) {
  model = SharedReciprocal.fit(sample.distances(), sample.list_size())
  loner_count = entries_per_lookup * sample.item_count * (sample.item_count + 1)
  with_loners = SharedReciprocal {
    neighborhood: model.neighborhood,
    radii: model.radii + List.filled(loner_count, 0.0),
    circles: model.circles + List.filled_by(loner_count, at => [sample.item_count + at]),
  }

  given = sample.query(query_levels)
  if given.is_empty() { return }
  candidates = List
    .filled_by(given.size, item => Candidate { item, distance: given[item] })
    .sorted_by(candidate => candidate.distance)
  expect with_loners.correct_query(candidates) == model.correct_query(candidates)
}

test "search results get a distance for each known pair, and for no other" {
  expect_of_five(corrected(five_searched(), 2), [0.0, 0.0, 1.0, 1.0, 0.0, 0.0])
}

test "a tie among partners is left out of a neighborhood, whichever of them gave their pairs" {
  original = Distances.from_results(everyone_found_item_2())
  distances = corrected(original, 1)
  expect [0, 1, 3].all(item => distances.get(item, 2) == 1.0)
}

test "search results agree with intersecting the sets" (sample: Sample) {
  original = Distances.from_results(sample.results())
  size = sample.size_for(original)
  circles = List.filled_by(sample.item_count, item => circle_of(item, original, size))
  distances = corrected(original, size)
  for b in 0..sample.item_count {
    for a in 0..b {
      likeness =
        F64(circles[a].intersection(circles[b]).size) / F64(circles[a].union(circles[b]).size)
      expect distances.get(a, b) == original.get(a, b).map(_ => 1.0 - likeness)
    }
  }
}
