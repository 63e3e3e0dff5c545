// The correction by mutual rank: mutual proximity (Schnitzer and others, 2012).
//
// Each item of a pair says what share of the other items are its partner or farther away. The
// pair's proximity is the product of those shares, so it's high only if each ranks the other well.
// Treating the two as independent spares a pass over every third item for each pair.

import bytes { Bytes }
import json { Json }
import parallel
import sorted/numbers
import ./distances { Distances }
import ./lists { Neighbor, are_candidates }

// `rows[item]` has that item's distances to all the others, in ascending order.
pub type MutualProximity { rows: List<List<F64>> } where rows.all(row => row.size == rows.size - 1)
  claim @rows.size >= 2
  claim every row in @rows {
    every distance in row { distance.is_finite() }
  }
  claim every row in @rows { row.is_sorted() }

pub MutualProximity is Json, Bytes

// The same when some pairs are unknown, so a row has only the distances to its item's partners. The
// rest are farther than those, and than any query. Their number is kept so that a saved row that
// has lost a distance is refused.
pub type PartialProximity { rows: List<List<F64>>, non_partner_counts: List<Size> }
  where non_partner_counts.size == rows.size
    and every item, row in rows { row.size + non_partner_counts[item] == rows.size - 1 }
  claim @rows.size >= 2
  claim every row in @rows {
    every distance in row { distance.is_finite() }
  }
  claim every row in @rows { row.size >= 1 and row.is_sorted() }

pub PartialProximity is Json, Bytes

pub fn MutualProximity.fit(original: Distances) -> MutualProximity {
  proved require original.item_count() >= 2, original.is_complete()

  claim result.is_fitted_to(original)

  MutualProximity {
    rows: parallel.filled_by(original.item_count(), item => sorted_row(item, original)),
  }
}

pub fn PartialProximity.fit(original: Distances) -> PartialProximity {
  proved require original.has_partners_for(1)

  claim result.is_fitted_to(original)

  rows = parallel.filled_by(original.item_count(), item => sorted_row(item, original))
  PartialProximity { non_partner_counts: rows.map(row => Size(rows.size - 1 - row.size)), rows }
}

fn sorted_row(item: Int, original: Distances) -> List<F64> {
  require 0 <= item < original.item_count()

  claim result.size == original.partner_count(item) and result.is_sorted()
  claim every distance in result { distance.is_finite() }
  claim has_distances_of(item, result, original)

  var row = original.partners_of(item).map(other => original.between(item, other))
  spec unsorted = row
  numbers.sort_floats(edit row)
  prove is_permutation(row, unsorted)
  row
}

pub fn MutualProximity.item_count(self) -> Size { @rows.size }

pub fn PartialProximity.item_count(self) -> Size { @rows.size }

pub spec fn MutualProximity.is_fitted_to(self, original: Distances) -> Bool {
  original.is_complete() and are_rows_of(@rows, original)
}

pub spec fn PartialProximity.is_fitted_to(self, original: Distances) -> Bool {
  are_rows_of(@rows, original)
}

// Each row has all of its item's known distances.
spec fn are_rows_of(rows: [List<F64>], original: Distances) -> Bool {
  rows.size == original.item_count()
    and every item, row in rows { has_distances_of(item, row, original) }
}

spec fn has_distances_of(item: Int, row: [F64], original: Distances) -> Bool {
  0 <= item < original.item_count() and every other in 0..original.item_count() {
    if other != item and original.get(item, other) is some(known) {
      any distance in row { distance == known }
    }
  }
}

pub fn MutualProximity.correct(self, original: Distances) -> Distances {
  require original.item_count() == @rows.size
  proved require @is_fitted_to(original)

  claim result.has_same_pairs(original) and result.are_from_zero_to_one()

  // Searching one row at a time keeps it in the cache, where going pair by pair wouldn't.
  farther = parallel.filled_by(@rows.size, item => {
    List.filled_by(
      @rows.size,
      other => u32(count_farther(@rows[item], original.between(item, other))),
    )
  })

  Distances.by(
    @rows.size,
    (a, b) => mutual_distance(farther[a][b], farther[b][a], @rows.size - 1),
  ) catch _ {
    panic("a mutual distance is always finite")
  }
}

pub fn PartialProximity.correct(self, original: Distances) -> Distances {
  require original.item_count() == @rows.size
  proved require @is_fitted_to(original)

  claim result.has_same_pairs(original) and result.are_from_zero_to_one()

  other_count = @rows.size - 1
  original.remeasured(
    (a, b, distance) => mutual_distance(
      count_farther(@rows[a], distance) + @non_partner_counts[a],
      count_farther(@rows[b], distance) + @non_partner_counts[b],
      other_count,
    )
  ) catch _ {
    panic("a mutual distance is always finite")
  }
}

pub fn MutualProximity.correct_query(self, candidates: [Neighbor]) -> List<F64> {
  proved require are_candidates(candidates, @item_count())

  claim result.size == candidates.size and every distance in result { 0.0 <= distance <= 1.0 }

  query_distances(candidates, @rows)
}

pub fn PartialProximity.correct_query(self, candidates: [Neighbor]) -> List<F64> {
  proved require are_candidates(candidates, @item_count())

  claim result.size == candidates.size and every distance in result { 0.0 <= distance <= 1.0 }

  query_distances(candidates, @rows)
}

// The corrected distance from a query to each candidate. They come with the nearest first. It's
// what the pair would get if the query joined the collection, taking any items that aren't
// candidates to be farther from it, and any that aren't in a row to be farther from its item.
fn query_distances(candidates: [Neighbor], rows: [List<F64>]) -> List<F64> {
  proved require are_candidates(candidates, rows.size), every row in rows { row.size < rows.size }

  claim result.size == candidates.size and every distance in result { 0.0 <= distance <= 1.0 }

  query_row = candidates.map(candidate => candidate.original_distance)
  left_out = rows.size - candidates.size
  candidates.map(candidate => {
    distance = candidate.original_distance
    row = rows[candidate.item]
    mutual_distance(
      count_farther(query_row, distance) + left_out,
      count_farther(row, distance) + (rows.size - 1 - row.size),
      rows.size,
    )
  })
}

// Items that tie with `distance` aren't counted. If they were, an item that's equally far from
// everything would rank all the others first, and become a hub.
fn count_farther(sorted: [F64], distance: F64) -> Int {
  claim 0 <= result <= sorted.size
  claim if sorted.is_sorted() and any other in sorted { other <= distance } { result < sorted.size }

  sorted.size - sorted.partition_point(other => other <= distance)
}

// From 0, if each item is the other's nearest, to just under 1. Each has `other_count` other items,
// and the 1 that's added is its partner.
fn mutual_distance(farther_from_a: Int, farther_from_b: Int, other_count: Size) -> F64 {
  claim if 0 <= farther_from_a < other_count and 0 <= farther_from_b < other_count {
    0.0 <= result <= 1.0
  } by {
    prove F64(farther_from_a + 1) * F64(farther_from_b + 1) <= F64(other_count) * F64(other_count)
  }

  1.0 - F64(farther_from_a + 1) * F64(farther_from_b + 1) / (F64(other_count) * F64(other_count))
}
