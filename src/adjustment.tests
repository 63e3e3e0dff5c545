// What every method's adjustment does. Each formula for a query is tested with its method.

import bytes
import hubness { Distances, Method, Options, Report }
import json
import ./checks { items_of, outcomes, scores }
import ./plain { row_of }
import ./samples { Sample, copy_of, fitted, five_searched, noisy_pairs, on_line, without_last }

test "a copy of an item finds that item first" (seed: u8) {
  distances = noisy_pairs(6, seed)
  for method in Method.all {
    adjustment = fitted(method, distances, 1 + Int(seed) % 11)
    for item in 0..12 {
      expect adjustment.rerank(copy_of(item, distances))[0].item == item
    }
  }
}

test "the smallest collection gets no recommendation, but every method reranks its queries" {
  report = hubness.analyze(on_line([0.0, 8.0]), Options { list_size: 1 })
  expect report.recommended() is none
  expect_neighborhoods(report, [none, 1, none, 1])
  expect report.corrections.map(outcome => scores(outcome.adjustment.rerank([6.0, 2.0])))
    == [[(1, -1.5), (0, 0.5)], [(1, 0.0), (0, 0.5)], [(1, 0.0), (0, 0.0)]]
}

test "a query that ties with everything gets every item, in order" {
  ranked = fitted(each(Method.all), on_line([1.0, 1.0, 1.0, 1.0]), 2).rerank([5.0, 5.0, 5.0, 5.0])
  expect items_of(ranked) == [0, 1, 2, 3]
}

test "a shortlist of the nearest items gets the full query's distances" (seed: u8) {
  all = noisy_pairs(8, seed)
  query = row_of(15, all)
  by_distance = List
    .filled_by(15, item => Candidate { item, distance: query[item] })
    .sorted_by(given => given.distance)
  neighborhood = 1 + Int(seed) % 8
  shortlist = by_distance[..=neighborhood].reversed()
  for method in Method.all {
    adjustment = fitted(method, without_last(all), neighborhood)
    expect adjustment.rerank_shortlist(shortlist) == adjustment.rerank(query)
      .filter(neighbor => shortlist.any(given => given.item == neighbor.item))
  }
}

test "a shortlist with ties gets the full query's distances, unless it splits one" (
  sample: Sample,
  size_choice: u8,
) {
  all = sample.distances()
  count = sample.item_count - 1
  if count < 2 { return }
  size = 1 + Int(size_choice) % (count - 1)
  query = row_of(count, all)
  farthest = query.sorted()[size]
  shortlist = List
    .filled_by(count, item => Candidate { item, distance: query[item] })
    .filter(given => given.distance <= farthest)
  for method in Method.all {
    adjustment = fitted(method, without_last(all), size)
    expect adjustment.rerank_shortlist(shortlist)
      == adjustment.rerank(query).filter(neighbor => neighbor.original_distance <= farthest)
  }
}

test "a shortlist may be smaller than the neighborhood, or empty" {
  adjustment = fitted(each(Method.all), on_line([0.0, 1.0, 3.0, 7.0]), 3)
  expect adjustment.rerank_shortlist([]) == []
  expect items_of(adjustment.rerank_shortlist([Candidate { item: 2, distance: 1.0 }])) == [2]
}

test "the order of a shortlist doesn't settle its ties" {
  adjustment = fitted(each(Method.all), on_line([1.0, 1.0, 1.0, 1.0]), 1)
  shortlist = List.filled_by(4, item => Candidate { item, distance: 0.0 })
  expect adjustment.rerank_shortlist(shortlist.reversed()) == adjustment.rerank_shortlist(shortlist)
}

// The original outcome's neighborhood is first, and then each method's. Saving mustn't change them.
fn expect_neighborhoods(report: Report, expected: [Int?]) {
  for at, outcome in outcomes(report) {
    adjustment = outcome.adjustment
    from_json = json.decode<Adjustment>(json.encode(adjustment))
    from_bytes = bytes.try_decode<Adjustment>(bytes.encode(adjustment)) else panic("unreadable")
    for asked in [adjustment, from_json, from_bytes] { expect asked.neighborhood() == expected[at] }
  }
}

test "an adjustment tells the neighborhood that it was fitted with, if it uses one" {
  distances = on_line([3.0, 10.0, 11.0, 19.0])
  by_default = hubness.analyze(distances, Options { list_size: 1 })
  expect_neighborhoods(by_default, [none, 2, none, 2])

  chosen = hubness.analyze(distances, Options { list_size: 1, neighborhood: 3 })
  expect_neighborhoods(chosen, [none, 3, none, 3])
}

test "a default neighborhood is told as it was cut down to fit the search results" {
  report = hubness.analyze(five_searched(), Options { list_size: 2 })
  expect_neighborhoods(report, [none, 2, none, 2])
}

test "fitting again with the neighborhood that's told gives the same adjustment" (sample: Sample) {
  distances = Distances.from_results(sample.results())
  options = Options { list_size: sample.size_for(distances) }
  for outcome in hubness.analyze(distances, options).corrections {
    method = outcome.method else panic("a correction has a method")
    told = Options { list_size: 1, neighborhood: outcome.adjustment.neighborhood() }
    expect hubness.correct(distances, method, told).adjustment == outcome.adjustment
  }
}

// Item 0 is everyone's partner, and the others also have the two that follow them.
fn results_with_a_hub(owner: Int, item_count: Size) -> List<Candidate> {
  List.filled_by(3, at => Candidate {
    item: if at == 0 { 0 } else { 1 + (owner + at - 1) % (item_count - 1) },
    distance: F64(at + 1),
  })
}

// A test's limit on its steps allows work for each of these candidates. It doesn't allow each query
// to go over all the items, or all the hub's partners, even just to clear a table.
test "by every method, a shortlist's work doesn't go by the number of items" {
  item_count = 500_000
  results = List.filled_by(item_count, owner => results_with_a_hub(owner, item_count))
  report = hubness.analyze(Distances.from_results(results), Options { list_size: 1 })
  for outcome in outcomes(report) {
    for owner, found in results {
      shortlist = found[..1 + owner % 3]
      expect outcome.adjustment.rerank_shortlist(shortlist).size == shortlist.size
    }
  }
}
