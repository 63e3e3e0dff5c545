// What a search index found for each item. `results[item]` has that item's results, in any order.

import ./candidates { Candidate, are_faultless, first_fault }
import ./problem { Problem }

// Apart from itself, each item has items of the collection, once each, at finite distances.
pub spec fn are_valid(results: [List<Candidate>]) -> Bool {
  every item, found in results { are_faultless(found, results.size, item) }
}

pub fn check_results(results: [List<Candidate>]) fails Problem {
  claim succeeds == are_valid(results)

  for item, found in results {
    fault = first_fault(found, results.size, item) else continue
    match fault {
      :unknown(other) => fail :unknown_result(item, other)
      :repeated(other) => fail :repeated_result(item, other)
      :not_finite(other) => fail :not_finite(item, other)
    }
  }
}

// The distance that the results give two different items, or none if neither found the other.
pub spec fn distance_in(results: [List<Candidate>], a: Int, b: Int) -> F64? {
  if not (0 <= a < results.size and 0 <= b < results.size) { return none }
  mean_of_given(distance_among(results[a], b), distance_among(results[b], a))
}

pub spec fn distance_among(found: [Candidate], item: Int) -> F64? {
  found.first_where(given => given.item == item)?.distance
}

pub spec fn mean_of_given(there: F64?, back: F64?) -> F64? {
  if there is some(x) and back is some(y) { midpoint(x, y) } else { there else back }
}

// Halving first would round the smallest numbers, so that's only for a sum that overflows.
pub fn midpoint(a: F64, b: F64) -> F64 {
  if (a + b).is_finite() { (a + b) / 2.0 } else { a / 2.0 + b / 2.0 }
}

pub proof fn midpoint_is_symmetric(a: F64, b: F64) {
  require a.is_finite(), b.is_finite()

  claim identical(midpoint(a, b), midpoint(b, a))

  prove identical(a / 2.0 + b / 2.0, b / 2.0 + a / 2.0)
}
