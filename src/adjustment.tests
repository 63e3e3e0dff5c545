import ./correction { Method }
import ./options { Options }
import ./checks { items_of, scores }
import ./plain { row_of }
import ./samples { Sample, copy_of, fitted, noisy_pairs, on_line, without_last }

test "local scaling judges a query by its own spacing and each item's" {
  // The items' spacings are 2, 1.5, 2.5 and 5. The query is at 4.75, so its spacing is 2.
  ranked = fitted(:local_scaling, on_line([0.0, 1.0, 3.0, 7.0]), 2).rerank([4.75, 3.75, 1.75, 2.25])
  expect scores(ranked) == [(3, -0.625), (2, -0.25), (1, 1.0), (0, 1.375)]
  expect ranked[0].original_distance == 2.25
}

test "a query shares in the circles of its reciprocal neighbors" {
  // The circles are {0, 1}, {0, 1, 2}, {1, 2, 3}, {2, 3} and {4}. The query is at 12, and items 3
  // and 4 accept it, but item 2 doesn't.
  adjustment = fitted(:shared_reciprocal, on_line([0.0, 3.0, 5.0, 9.0, 20.0]), 2)
  expect scores(adjustment.rerank([12.0, 9.0, 7.0, 3.0, 8.0]))
    == [(4, 1.0 - 2.0 / 3.0), (3, 0.5), (2, 0.8), (1, 1.0), (0, 1.0)]
}

test "mutual proximity gives a query what it would get in the collection" (sample: Sample) {
  query = sample.item_count - 1
  if query < 2 { return }
  all = sample.distances()
  joined = correction.apply(:mutual_proximity, all, Options { list_size: 1 }).distances
  adjustment = fitted(:mutual_proximity, without_last(all), 1)
  for neighbor in adjustment.rerank(row_of(query, all)) {
    expect neighbor.distance == joined.between(query, neighbor.item)
  }
}

test "a copy of an item finds that item first" (seed: u8) {
  distances = noisy_pairs(6, seed)
  for method in Method.all {
    adjustment = fitted(method, distances, 1 + Int(seed) % 11)
    for item in 0..12 {
      expect adjustment.rerank(copy_of(item, distances))[0].item == item
    }
  }
}

test "a query that ties with everything gets every item, in order" {
  ranked = fitted(each(Method.all), on_line([1.0, 1.0, 1.0, 1.0]), 2).rerank([5.0, 5.0, 5.0, 5.0])
  expect items_of(ranked) == [0, 1, 2, 3]
}

test "a query needs a finite distance to each item" {
  adjustment = fitted(each(Method.all), on_line([0.0, 1.0, 3.0]), 1)
  expect adjustment.rerank([1.0, 2.0]) fails :wrong_query_size(2, 3)
  expect adjustment.rerank([1.0, F64.nan(), 2.0]) fails :query_not_finite(1)
}

test "a shortlist of the nearest items gets the full query's distances" (seed: u8) {
  all = noisy_pairs(8, seed)
  query = row_of(15, all)
  by_distance = List
    .filled_by(15, item => Candidate { item, distance: query[item] })
    .sorted_by(given => given.distance)
  neighborhood = 1 + Int(seed) % 8
  shortlist = by_distance[..=neighborhood].reversed()
  for method in Method.all {
    adjustment = fitted(method, without_last(all), neighborhood)
    expect adjustment.rerank_shortlist(shortlist) == adjustment.rerank(query)
      .filter(neighbor => shortlist.any(given => given.item == neighbor.item))
  }
}

test "a shortlist with ties gets the full query's distances, unless it splits one" (
  sample: Sample,
  size_choice: u8,
) {
  all = sample.distances()
  count = sample.item_count - 1
  if count < 2 { return }
  size = 1 + Int(size_choice) % (count - 1)
  query = row_of(count, all)
  farthest = query.sorted()[size]
  shortlist = List
    .filled_by(count, item => Candidate { item, distance: query[item] })
    .filter(given => given.distance <= farthest)
  for method in Method.all {
    adjustment = fitted(method, without_last(all), size)
    expect adjustment.rerank_shortlist(shortlist)
      == adjustment.rerank(query).filter(neighbor => neighbor.original_distance <= farthest)
  }
}

test "a shortlist may be smaller than the neighborhood, or empty" {
  adjustment = fitted(each(Method.all), on_line([0.0, 1.0, 3.0, 7.0]), 3)
  expect adjustment.rerank_shortlist([]) == []
  expect items_of(adjustment.rerank_shortlist([Candidate { item: 2, distance: 1.0 }])) == [2]
}

test "a shortlist names items of the collection, once each" {
  adjustment = fitted(:local_scaling, on_line([0.0, 1.0, 3.0]), 1)
  first = Candidate { item: 1, distance: 1.0 }
  expect adjustment.rerank_shortlist([first, first]) fails :repeated_candidate(1)
  item = each(-1, 3)
  expect adjustment.rerank_shortlist([
    first,
    Candidate { item, distance: 1.0 },
  ]) fails :unknown_candidate(item)
}

test "the order of a shortlist doesn't settle its ties" {
  adjustment = fitted(each(Method.all), on_line([1.0, 1.0, 1.0, 1.0]), 1)
  shortlist = List.filled_by(4, item => Candidate { item, distance: 0.0 })
  expect adjustment.rerank_shortlist(shortlist.reversed()) == adjustment.rerank_shortlist(shortlist)
}

test "local scaling gives a query the formula's distances" (sample: Sample, size_choice: u8) {
  all = sample.distances()
  count = sample.item_count - 1
  if count < 2 { return }
  original = without_last(all)
  size = 1 + Int(size_choice) % (count - 1)
  query = row_of(count, all)
  for neighbor in fitted(:local_scaling, original, size).rerank(query) {
    totals = query.sorted()[..size].sum() + row_of(neighbor.item, original).sorted()[..size].sum()
    csls = 2.0 * query[neighbor.item] - totals / F64(size)
    expect (neighbor.distance - csls / 4.0).abs() < 1e-9
  }
}
