// The correction by mutual rank: mutual proximity (Schnitzer and others, 2012).
//
// Each item of a pair says what share of the other items are its partner or farther away. The
// pair's proximity is the product of those shares, so it's high only if each ranks the other well.
// Treating the two as independent spares a pass over every third item for each pair.
//
// What it learns is a row for each item, with the distances to its partners in ascending order. An
// item that isn't in the row is farther than all of those, and than any query.

import parallel
import sorted/numbers
import ./candidates { Candidate, distances_of }
import ./distances { Distances }
import ./problem { Problem }
import ./queries { is_sorted_shortlist }

pub spec fn are_rows(rows: [List<F64>]) -> Bool {
  rows.size >= 2 and every row in rows {
    1 <= row.size < rows.size and row.is_sorted() and every distance in row { distance.is_finite() }
  }
}

// Each row has all of its item's known distances.
spec fn are_fitted_to(rows: [List<F64>], original: Distances) -> Bool {
  rows.size == original.item_count() and every item, row in rows {
    row.size == original.partner_count(item) and has_distances_of(item, row, original)
  }
}

spec fn has_distances_of(item: Int, row: [F64], original: Distances) -> Bool {
  0 <= item < original.item_count() and every other in 0..original.item_count() {
    if other != item and original.get(item, other) is some(known) {
      any distance in row { distance == known }
    }
  }
}

pub fn fit(original: Distances) -> List<List<F64>> {
  proved require original.has_partners_for(1)

  claim are_rows(result) and are_fitted_to(result, original)

  parallel.filled_by(original.item_count(), item => sorted_row(item, original))
}

fn sorted_row(item: Int, original: Distances) -> List<F64> {
  require 0 <= item < original.item_count()

  claim result.size == original.partner_count(item) and result.is_sorted()
  claim every distance in result { distance.is_finite() }
  claim has_distances_of(item, result, original)

  var row = original.partners_of(item).map(other => original.between(item, other))
  spec unsorted = row
  numbers.sort_floats(edit row)
  prove is_permutation(row, unsorted)
  row
}

pub fn correct(rows: [List<F64>], original: Distances) -> Distances {
  proved require are_fitted_to(rows, original), are_rows(rows)

  claim result.has_same_pairs(original) and result.are_from_zero_to_one()

  (if original.is_complete() {
    correct_row_by_row(rows, original)
  } else {
    correct_pair_by_pair(rows, original)
  }) catch _ {
    panic("a mutual distance is always finite")
  }
}

fn correct_pair_by_pair(rows: [List<F64>], original: Distances) -> Distances fails Problem {
  proved require are_fitted_to(rows, original), are_rows(rows)

  claim if succeeds { result.are_from_zero_to_one() }

  other_count = rows.size - 1
  original.remeasured(
    (a, b, distance) => mutual_distance(
      count_farther(rows[a], distance, other_count),
      count_farther(rows[b], distance, other_count),
      other_count,
    )
  )
}

// The same distances, faster for a matrix. Searching one row at a time keeps it in the cache.
fn correct_row_by_row(rows: [List<F64>], original: Distances) -> Distances fails Problem {
  proved require original.is_complete(), are_fitted_to(rows, original), are_rows(rows)

  claim if succeeds { result.are_from_zero_to_one() }

  other_count = rows.size - 1
  farther = parallel.filled_by(rows.size, item => {
    List.filled_by(
      rows.size,
      other => u32(count_farther(rows[item], original.between(item, other), other_count)),
    )
  })

  Distances.by(rows.size, (a, b) => mutual_distance(farther[a][b], farther[b][a], other_count))
}

// The corrected distance from a query to each candidate. It's what the pair would get if the query
// joined the collection, with its candidates for partners.
pub fn correct_query(rows: [List<F64>], candidates: [Candidate]) -> List<F64> {
  proved require is_sorted_shortlist(candidates, rows.size), are_rows(rows)

  claim result.size == candidates.size and every distance in result { 0.0 <= distance <= 1.0 }

  query_row = distances_of(candidates)
  candidates.map(candidate => {
    // Fetching the row before the query's search starts makes a full query about a tenth faster.
    row = rows[candidate.item][..]
    mutual_distance(
      count_farther(query_row, candidate.distance, rows.size),
      count_farther(row, candidate.distance, rows.size - 1),
      rows.size,
    )
  })
}

// How many of an item's `other_count` others are farther than `distance`, which includes all that
// aren't in its row. Those that tie aren't counted. If they were, an item that's equally far from
// everything would rank all the others first, and become a hub.
fn count_farther(row: [F64], distance: F64, other_count: Size) -> Int {
  claim other_count - row.size <= result <= other_count
  claim if row.is_sorted() and any other in row { other <= distance } { result < other_count }

  other_count - row.partition_point(other => other <= distance)
}

// From 0, if each item is the other's nearest, to just under 1. Each has `other_count` other items,
// and the 1 that's added is its partner.
fn mutual_distance(farther_from_a: Int, farther_from_b: Int, other_count: Size) -> F64 {
  claim if 0 <= farther_from_a < other_count and 0 <= farther_from_b < other_count {
    0.0 <= result <= 1.0
  } by {
    prove F64(farther_from_a + 1) * F64(farther_from_b + 1) <= F64(other_count) * F64(other_count)
  }

  1.0 - F64(farther_from_a + 1) * F64(farther_from_b + 1) / (F64(other_count) * F64(other_count))
}
