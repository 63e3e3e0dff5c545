// How long a shortlist has to be, and how long it takes, as a user sees them.

import bytes
import hubness { Adjustment, Candidate, Distances, Options, Report }
import json
import ../src/checks { outcomes }
import ../src/samples { Sample, five_searched, on_line }

// The original outcome's neighborhood is first, and then each method's. Saving mustn't change them.
fn expect_neighborhoods(report: Report, expected: [Int?]) {
  for at, outcome in outcomes(report) {
    adjustment = outcome.adjustment
    from_json = json.decode<Adjustment>(json.encode(adjustment))
    from_bytes = bytes.try_decode<Adjustment>(bytes.encode(adjustment)) else panic("unreadable")
    for asked in [adjustment, from_json, from_bytes] { expect asked.neighborhood() == expected[at] }
  }
}

test "an adjustment tells the neighborhood that it was fitted with, if it uses one" {
  distances = on_line([3.0, 10.0, 11.0, 19.0])
  by_default = hubness.analyze(distances, Options { list_size: 1 })
  expect_neighborhoods(by_default, [none, 2, none, 2])

  chosen = hubness.analyze(distances, Options { list_size: 1, neighborhood: 3 })
  expect_neighborhoods(chosen, [none, 3, none, 3])
}

test "a default neighborhood is told as it was cut down to fit the search results" {
  report = hubness.analyze(five_searched(), Options { list_size: 2 })
  expect_neighborhoods(report, [none, 2, none, 2])
}

test "fitting again with the neighborhood that's told gives the same adjustment" (sample: Sample) {
  distances = Distances.from_results(sample.results())
  options = Options { list_size: sample.size_for(distances) }
  for outcome in hubness.analyze(distances, options).corrections {
    method = outcome.method else panic("a correction has a method")
    told = Options { list_size: 1, neighborhood: outcome.adjustment.neighborhood() }
    expect hubness.correct(distances, method, told).adjustment == outcome.adjustment
  }
}

// Item 0 is everyone's partner, and the others also have the two that follow them.
fn results_with_a_hub(owner: Int, item_count: Size) -> List<Candidate> {
  List.filled_by(3, at => Candidate {
    item: if at == 0 { 0 } else { 1 + (owner + at - 1) % (item_count - 1) },
    distance: F64(at + 1),
  })
}

// A test's limit on its steps allows work for each of these candidates. It doesn't allow each query
// to go over all the items, or all the hub's partners, even just to clear a table.
test "by every method, a shortlist's work doesn't go by the number of items" {
  item_count = 500_000
  results = List.filled_by(item_count, owner => results_with_a_hub(owner, item_count))
  report = hubness.analyze(Distances.from_results(results), Options { list_size: 1 })
  for outcome in outcomes(report) {
    for owner, found in results {
      shortlist = found[..1 + owner % 3]
      expect outcome.adjustment.rerank_shortlist(shortlist).size == shortlist.size
    }
  }
}
