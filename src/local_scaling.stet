// The correction by local spacing, in the form known as CSLS (Conneau and others, 2018).
//
// An item's spacing is its mean distance to its nearest neighbors. A pair is judged by how far its
// distance exceeds the spacing of its two items, so being near a hub counts for little. The older
// forms divide by the spacing, which would put a clump of duplicates infinitely far from the rest.

import bytes { Bytes }
import json { Json }
import ./distances { Distances }
import ./lists { Lists, Neighbor }

pub type LocalScaling { neighborhood: Size, spacings: List<F64> }
  where 1 <= neighborhood < spacings.size

pub LocalScaling is Json, Bytes

pub fn LocalScaling.fit(neighborhoods: Lists) -> LocalScaling {
  LocalScaling {
    neighborhood: neighborhoods.list_size,
    spacings: neighborhoods.neighbors.map(list => spacing(list)),
  }
}

pub fn LocalScaling.item_count(self) -> Size { @spacings.size }

// `original` has to be the distances that this was fitted to.
pub fn LocalScaling.correct(self, original: Distances) -> Distances {
  require original.item_count() == @spacings.size

  Distances.by(
    @spacings.size,
    (a, b) => scaled(original.between(a, b), @spacings[a], @spacings[b]),
  ) catch _ {
    panic("a scaled distance is always finite")
  }
}

// The corrected distance from a query to each candidate. They come with the nearest first.
pub fn LocalScaling.correct_query(self, candidates: [Neighbor]) -> List<F64> {
  query_spacing = spacing(candidates.first_items(@neighborhood))
  candidates.map(
    candidate => scaled(candidate.original_distance, query_spacing, @spacings[candidate.item])
  )
}

// `nearest` is in order, the nearest first.
fn spacing(nearest: [Neighbor]) -> F64 {
  require nearest.size > 0

  // Rounding can carry a mean just past the largest of its terms, and so out of F64's range.
  mean = nearest.sum(neighbor => neighbor.original_distance / F64(nearest.size))
  mean.clamp(nearest[0].original_distance, nearest[nearest.size - 1].original_distance)
}

// Half of the distance's excess over the mean of the two spacings. The whole could overflow.
fn scaled(distance: F64, spacing_a: F64, spacing_b: F64) -> F64 {
  distance / 2.0 - (spacing_a / 4.0 + spacing_b / 4.0)
}
