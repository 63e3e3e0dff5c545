// Which search results are refused.

import ./distances { Distances }
import ./samples { five_results, results_of }

test "search results are checked" {
  expect Distances.from_results(results_of([[], [(-1, 7.0)]])) fails :unknown_result(1, -1)
}

// The problem with the five results, when item 3 has one more.
fn problem_with(item: Int, distance: F64) -> Problem? {
  var results = five_results()
  results[3].push(Candidate { item, distance })
  _ = Distances.from_results(results) catch problem { return problem }
  none
}

test problem_with {
  1, 7.0             => none
  -1, 7.0            => :unknown_result(3, -1)
  5, 7.0             => :unknown_result(3, 5)
  -1, F64.infinity() => :unknown_result(3, -1)
  4, 5.0             => :repeated_result(3, 4)
  1, F64.infinity()  => :not_finite(3, 1)
  1, -F64.infinity() => :not_finite(3, 1)
  1, F64.nan()       => :not_finite(3, 1)
}

// Item 0 found nothing, and item 2 found an item that isn't in the collection.
fn read_with_item_1_finding(found: List<(Int, F64)>) -> Distances {
  Distances.from_results(results_of([[], found, [(-1, 1.0)]]))
}

test "results with several faults are refused for the lowest item's first" {
  nan = F64.nan()
  expect read_with_item_1_finding([(1, nan), (0, nan), (7, 1.0)]) fails :not_finite(1, 0)
  expect read_with_item_1_finding([(1, nan), (0, 1.0), (0, nan)]) fails :repeated_result(1, 0)
  expect read_with_item_1_finding([(1, nan), (0, 1.0), (1, 2.0)]) fails :unknown_result(2, -1)
}
