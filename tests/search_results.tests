// The whole package on a search index's results, as a user calls it.

import hubness { Candidate, Distances, Match, Method, Options, Outcome, Report }
import random
import ../src/samples {
  everyone_found_item_2, five_rows, last_found_nothing, matches_of, query_for_five,
}

test "an item with no results of its own gets a full list" {
  distances = Distances.from_results(last_found_nothing())
  options = Options { list_size: 2 }
  report = hubness.analyze(distances, options)
  expect report.original.lists.items() == [[1, 2], [0, 3], [0, 3], [1, 2]]
  expect report.recommended() is none
  expect hubness.correct(distances, :local_scaling, options).distances.get(0, 1) == -0.5
}

test "an item that all the others found is a hub, though it found just one" {
  distances = Distances.from_results(everyone_found_item_2())
  original = hubness.analyze(distances, Options { list_size: 1 }).original
  expect original.lists.items() == [[2], [2], [3], [2]] and original.imbalance.hubs == [2]
}

test "results that hold every pair give the matrix's answers" {
  rows = five_rows()
  is_whole = each(true, false)
  results = List.filled_by(5, owner => {
    List
      .filled_by(5, item => Candidate { item, distance: rows[owner][item] })
      .filter(given => is_whole or given.item > owner)
  })

  matrix = Distances.from_rows(rows)
  searched = Distances.from_results(results)
  options = Options { list_size: 1 }
  matches = matches_of([(4, 3)])
  report = hubness.analyze(searched, options, matches)
  expect report == hubness.analyze(matrix, options, matches)
  expect report.matches_out_of_reach == 0
  expect report.best().adjustment.rerank(query_for_five())[0].item == 4
  for method in Method.all {
    expect hubness.correct(searched, method, options) == hubness.correct(matrix, method, options)
  }
}
