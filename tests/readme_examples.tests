// README.md's examples, in its order.

import hubness { Distances, Options, Outcome }
import ../src/checks { outcomes }
import ../src/samples {
  five_as_matrix, five_searched, matches_of, query_for_five, shortlist_for_five,
}

test "from a matrix, the hub is found, and a query's match rises above it" {
  report = hubness.analyze(five_as_matrix(), Options { list_size: 1 }, matches_of([(4, 3)]))
  expect report.original.imbalance.hubs == [0] and report.original.imbalance.orphans == [2, 3, 4]
  expect report.best().method == :mutual_proximity
  expect report.best().lists.items() == [[1], [0], [0], [4], [3]]
  expect report.best().adjustment.rerank(query_for_five())[0].item == 4
}

test "from search results, only known pairs are corrected, and a shortlist's match comes first" {
  options = Options { list_size: 1 }
  corrected = hubness.correct(five_searched(), :mutual_proximity, options).distances
  expect corrected.get(3, 4) == 0.4375 and corrected.get(1, 3) is none

  report = hubness.analyze(five_searched(), options, matches_of([(4, 3), (1, 3)]))
  expect report.best().adjustment.rerank_shortlist(shortlist_for_five())[0].item == 4
}

test "five items' results are measured, corrected and compared" {
  matches = matches_of([(4, 3), (1, 3)])
  report = hubness.analyze(five_searched(), Options { list_size: 1 }, matches)
  expect report.matches_out_of_reach == 1
  expect report.recommended()?.method == :mutual_proximity
  expect outcomes(report).map(outcome => summary(outcome)) == [
    "[[1], [0], [0], [0], [0]], hubs [0], orphans [2, 3, 4], surplus 3, found 0",
    "[[1], [0], [0], [0], [3]], hubs [0], orphans [2, 4], surplus 2, found 1",
    "[[1], [0], [0], [4], [3]], hubs [], orphans [2], surplus 1, found 1",
    "[[1], [0], [0], [4], [3]], hubs [], orphans [2], surplus 1, found 1",
  ]
}

fn summary(outcome: Outcome) -> Text {
  imbalance = outcome.imbalance
  "{outcome.lists.items()}, hubs {imbalance.hubs}, orphans {imbalance.orphans}, "
    + "surplus {imbalance.surplus}, found {outcome.matches_found}"
}

test "a preferred method that's within the margin is recommended" {
  distances = Distances.by(5, (a, b) => if a == 0 { F64(b) } else if a == 3 { 5.0 } else { 9.0 })
  expect distances == five_as_matrix()

  options = Options { list_size: 1, preferred_method: :local_scaling, margin: 1 }
  report = hubness.analyze(distances, options, matches_of([(4, 3), (3, 4)]))
  expect report.recommended() == report.best() and report.best().method == :local_scaling
  expect report.passed_over == :mutual_proximity
  expect report.corrections[..2].map(outcome => outcome.matches_found) == [1, 2]
}
