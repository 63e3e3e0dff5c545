// What a search index found for each item. `results[item]` has that item's results, in any order.

import ./problem { Problem }

// A result of a search: an item, and its distance from what was searched for.
pub data Candidate { item: Int, distance: F64 }

// Apart from itself, each item has items of the collection, once each, at finite distances.
pub spec fn are_valid(results: [List<Candidate>]) -> Bool {
  every item, found in results { are_valid_for(item, found, results.size) }
}

pub spec fn are_valid_for(item: Int, found: [Candidate], item_count: Int) -> Bool {
  every at, given in found {
    if given.item != item {
      0 <= given.item < item_count
        and given.distance.is_finite()
        and every i in 0..at { found[i].item != given.item }
    }
  }
}

pub fn check_results(results: [List<Candidate>]) fails Problem {
  claim succeeds == are_valid(results)

  for item, found in results { check_results_of(item, found, results.size) }
}

fn check_results_of(item: Int, found: [Candidate], item_count: Size) fails Problem {
  claim succeeds == are_valid_for(item, found, item_count)

  var seen = Set<Int>()
  for at, given in found {
    invariant every other in 0..item_count {
      other == item or seen.has(other) == any i in 0..at { found[i].item == other }
    }

    if given.item == item { continue }
    if not (0 <= given.item < item_count) { fail :unknown_result(item, given.item) }
    if seen.has(given.item) { fail :repeated_result(item, given.item) }
    if not given.distance.is_finite() { fail :not_finite(item, given.item) }
    seen.add(given.item)
  }
}

// The distance that the results give two different items, or none if neither found the other.
pub spec fn distance_in(results: [List<Candidate>], a: Int, b: Int) -> F64? {
  if not (0 <= a < results.size and 0 <= b < results.size) { return none }
  mean_of_given(distance_among(results[a], b), distance_among(results[b], a))
}

pub spec fn distance_among(found: [Candidate], item: Int) -> F64? {
  found.first_where(given => given.item == item)?.distance
}

pub spec fn mean_of_given(there: F64?, back: F64?) -> F64? {
  if there is some(x) and back is some(y) { midpoint(x, y) } else { there else back }
}

// Halving first would round the smallest numbers, so that's only for a sum that overflows.
pub fn midpoint(a: F64, b: F64) -> F64 {
  if (a + b).is_finite() { (a + b) / 2.0 } else { a / 2.0 + b / 2.0 }
}

pub proof fn midpoint_is_symmetric(a: F64, b: F64) {
  require a.is_finite(), b.is_finite()

  claim identical(midpoint(a, b), midpoint(b, a))

  prove identical(a / 2.0 + b / 2.0, b / 2.0 + a / 2.0)
}
