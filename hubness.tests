import ./src/samples {
  Sample, copy_of, five_searched, matches_of, noisy_pairs, on_line, star_with_far_points,
}

test "with the default options and no matches, the imbalance alone decides" {
  report = analyze(noisy_pairs(30, 2))
  expect report.best().lists.list_size == 10 and report.best().matches_found == 0
  expect report.best().imbalance.surplus
    == report.corrections.map(outcome => outcome.imbalance.surplus).min()
}

test "a report names the hubs of a small collection, in corrected lists too" {
  report = analyze(star_with_far_points(21, 18))
  expect report.original.imbalance.hubs == [0] and report.recommended() is none

  scaled = report.corrections[0]
  expect scaled.method == :local_scaling
  expect [19, 20, 0].map(item => scaled.imbalance.appearances[item]) == [19, 19, 18]
  expect scaled.imbalance.hubs == [19, 20, 0]
}

test "a report has what each correction gives by itself" (sample: Sample) {
  distances = sample.distances()
  options = Options { list_size: sample.list_size() }
  report = analyze(distances, options)
  expect report.original.imbalance.appearances
    == Imbalance.of(neighbor_lists(distances, options.list_size)).appearances
  query = copy_of(0, distances)
  for at, method in Method.all {
    alone = correct(distances, method, options)
    outcome = report.corrections[at]
    expect outcome.lists.neighbors == alone.lists.neighbors
    expect outcome.imbalance.appearances == Imbalance.of(alone.lists).appearances
    expect outcome.adjustment.rerank(query) == alone.adjustment.rerank(query)
  }
}

test "a known match has to name two different items of the collection" {
  (item, partner) = each((1, 1), (-1, 0), (3, 0), (0, -1), (0, 3))
  distances = on_line([0.0, 1.0, 3.0])
  matches = matches_of([(item, partner)])
  expect analyze(distances, Options { list_size: 1 }, matches) fails :bad_match(item, partner)
}

test "search results refuse the same known matches as a matrix" {
  (item, partner) = each((1, 1), (-1, 0), (0, 5))
  matches = matches_of([(item, partner)])
  expect analyze(five_searched(), Options { list_size: 1 }, matches) fails :bad_match(item, partner)
}
