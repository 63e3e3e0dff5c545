// What `analyze` reports of each outcome and the known matches. src/choice.tests has its choice.

import ./src/samples {
  Sample, copy_of, five_searched, matches_of, noisy_pairs, on_line, star_with_far_points,
}

test "a report names the hubs of a small collection, in corrected lists too" {
  report = analyze(star_with_far_points(21, 18))
  expect report.original.imbalance.hubs == [0] and report.recommended() is none

  scaled = report.corrections[0]
  expect scaled.method == :local_scaling
  expect [19, 20, 0].map(item => scaled.imbalance.appearances[item]) == [19, 19, 18]
  expect scaled.imbalance.hubs == [19, 20, 0]
}

test "a report has what each correction gives by itself" (sample: Sample) {
  distances = sample.distances()
  options = Options { list_size: sample.list_size() }
  report = analyze(distances, options)
  expect report.original.imbalance.appearances
    == Imbalance.of(neighbor_lists(distances, options.list_size)).appearances
  query = copy_of(0, distances)
  for at, method in Method.all {
    alone = correct(distances, method, options)
    outcome = report.corrections[at]
    expect outcome.lists.neighbors == alone.lists.neighbors
    expect outcome.imbalance.appearances == Imbalance.of(alone.lists).appearances
    expect outcome.adjustment.rerank(query) == alone.adjustment.rerank(query)
  }
}

test "a match is only looked for in its item's list" {
  distances = on_line([0.0, 1.0, 3.0])
  options = Options { list_size: 1 }
  expect analyze(distances, options, matches_of([(2, 1)])).original.matches_found == 1
  expect analyze(distances, options, matches_of([(1, 2)])).original.matches_found == 0
}

test "a match whose pair is unknown is out of reach, and is never found" {
  // Item 0 didn't find item 3, but their pair is known.
  matches = matches_of([(1, 3), (3, 1), (0, 3), (1, 0)])
  report = analyze(five_searched(), Options { list_size: 1 }, matches)
  expect report.matches_out_of_reach == 2
  expect report.original.matches_found == 1
  expect report.corrections.all(outcome => outcome.matches_found == 1)
  expect analyze(noisy_pairs(3, 1), Options { list_size: 1 }, matches).matches_out_of_reach == 0
}

test "a known match has to name two different items of the collection" {
  (item, partner) = each((1, 1), (-1, 0), (3, 0), (0, -1), (0, 3))
  distances = on_line([0.0, 1.0, 3.0])
  matches = matches_of([(item, partner)])
  expect analyze(distances, Options { list_size: 1 }, matches) fails :bad_match(item, partner)
}

test "search results refuse the same known matches as a matrix" {
  (item, partner) = each((1, 1), (-1, 0), (0, 5))
  matches = matches_of([(item, partner)])
  expect analyze(five_searched(), Options { list_size: 1 }, matches) fails :bad_match(item, partner)
}
