// The correction by local spacing, in the form known as CSLS (Conneau and others, 2018).
//
// An item's spacing is its mean distance to its nearest neighbors. A pair is judged by how far its
// distance exceeds the spacing of its two items, so being near a hub counts for little. The older
// forms divide by the spacing, which would put a clump of duplicates infinitely far from the rest.

import bytes { Bytes }
import json { Json }
import parallel
import ./candidates { Candidate, distances_of }
import ./distances { Distances }
import ./lists { Lists, original_distances }
import ./queries { is_sorted_shortlist }

pub type LocalScaling { pub readonly neighborhood: Size, spacings: List<F64> }
  where 1 <= neighborhood < spacings.size
  claim every item_spacing in @spacings { item_spacing.is_finite() }

pub LocalScaling is Json, Bytes

pub fn LocalScaling.fit(neighborhoods: Lists) -> LocalScaling {
  LocalScaling {
    neighborhood: neighborhoods.list_size,
    spacings: parallel.map(neighborhoods.neighbors, list => spacing(original_distances(list))),
  }
}

pub fn LocalScaling.item_count(self) -> Size { @spacings.size }

// `original` has to be the distances that this was fitted to.
pub fn LocalScaling.correct(self, original: Distances) -> Distances {
  require original.item_count() == @spacings.size

  claim result.has_same_pairs(original)

  // Going by the spacings' sizes keeps the rounding from depending on how the items are numbered.
  original.remeasured((a, b, distance) => {
    @scaled(distance, max(@spacings[a], @spacings[b]), min(@spacings[a], @spacings[b]))
  }) catch _ {
    panic("a scaled distance is always finite")
  }
}

// The corrected distance from a query to each candidate.
pub fn LocalScaling.correct_query(self, candidates: [Candidate]) -> List<F64> {
  proved require is_sorted_shortlist(candidates, @item_count())

  claim result.size == candidates.size and every distance in result { distance.is_finite() }

  // A short shortlist's spacing may not give an exact total, so it comes last, where it can't break
  // a tie.
  query_spacing = spacing(distances_of(candidates.first_items(@neighborhood)))
  candidates.map(candidate => @scaled(candidate.distance, @spacings[candidate.item], query_spacing))
}

// `nearest` has the distances to the nearest neighbors, in ascending order.
fn spacing(nearest: [F64]) -> F64 {
  require nearest.size > 0

  claim if nearest.all(distance => distance.is_finite()) { result.is_finite() }

  // Dividing last rounds only once, which `total_of` relies on. But the sum may overflow.
  total = nearest.sum()
  mean = if total.is_finite() {
    total / F64(nearest.size)
  } else {
    nearest.sum(distance => distance / F64(nearest.size))
  }

  // Rounding can carry a mean just past the largest of its terms, and so out of F64's range.
  mean.clamp(nearest[0], nearest[nearest.size - 1])
}

// Half of the distance's excess over the mean of the two spacings. The whole could overflow.
fn LocalScaling.scaled(self, distance: F64, first_spacing: F64, second_spacing: F64) -> F64 {
  claim if distance.is_finite() and first_spacing.is_finite() and second_spacing.is_finite() {
    result.is_finite()
  }

  // A spacing such as 10/3 has been rounded, so this works with totals and divides last. For whole
  // numbers nothing else rounds, and so pairs that tie by the formula get the same distance.
  size = F64(@neighborhood)
  excess = 2.0 * size * distance - total_of(first_spacing, size) - total_of(second_spacing, size)
  if excess.is_finite() { return excess / (4.0 * size) }

  // This can't overflow, so the clamp changes nothing. The prover can't follow numbers this large.
  (distance / 2.0 - (first_spacing / 4.0 + second_spacing / 4.0)).clamp(
    -F64.max_value(),
    F64.max_value(),
  )
}

// Returns the sum that `mean` came from, exactly if that had at most 50 significant bits.
fn total_of(mean: F64, size: F64) -> F64 {
  // The product can be off in its last two bits, as 1/49 * 49 is, so three are rounded away.
  product = mean * size
  rounded = F64.from_bits((product.bits() +% 4) & ~7)
  if rounded / size == mean { rounded } else { product }
}
