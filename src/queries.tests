// Which queries and shortlists are refused.

import ./method { Method }
import ./samples { candidates_of, fitted, five_as_matrix, on_line }

test "a query needs a finite distance to each item" {
  adjustment = fitted(each(Method.all), on_line([0.0, 1.0, 3.0]), 1)
  expect adjustment.rerank([1.0, 2.0]) fails :wrong_query_size(2, 3)
  expect adjustment.rerank([1.0, F64.nan(), 2.0]) fails :query_not_finite(1)
}

test "a shortlist names items of the collection, once each" {
  adjustment = fitted(:local_scaling, on_line([0.0, 1.0, 3.0]), 1)
  first = Candidate { item: 1, distance: 1.0 }
  expect adjustment.rerank_shortlist([first, first]) fails :repeated_candidate(1)
  item = each(-1, 3)
  expect adjustment.rerank_shortlist([
    first,
    Candidate { item, distance: 1.0 },
  ]) fails :unknown_candidate(item)
}

test "a shortlist with several faults is refused for its first faulty entry" {
  adjustment = fitted(each(Method.all), five_as_matrix(), 2)
  nan = F64.nan()
  not_finite = candidates_of([(1, nan), (7, 1.0)])
  expect adjustment.rerank_shortlist(not_finite) fails :query_not_finite(1)

  unknown = candidates_of([(7, nan), (1, nan)])
  expect adjustment.rerank_shortlist(unknown) fails :unknown_candidate(7)

  repeated = candidates_of([(1, 1.0), (1, nan)])
  expect adjustment.rerank_shortlist(repeated) fails :repeated_candidate(1)
}
