// The correction by shared reciprocal neighbors: the Jaccard distance between k-reciprocal sets
// (Zhong and others, 2017), without that paper's expansion and weighting of the sets.
//
// Two items are reciprocal neighbors if each is in the other's neighborhood. An item's circle is
// itself and its reciprocal neighbors. A hub returns few of the listings that it gets, so its
// circle is no larger than any other can be. A pair is judged by how much their circles overlap.
//
// Items that tie for the last places in a neighborhood, and don't all fit, are all left out. Taking
// some would let their numbers decide. Taking all would make one great circle of the items that are
// related to nothing, and so equally far from everything.

part saved_circles

import bytes { Bytes }
import json { Json }
import parallel
import ./candidates { Candidate, distances_of }
import ./distances { Distances }
import ./lists { list_of, original_distances }
import ./overlap {
  all_overlaps_in_table, has_each_once, is_in, pair_overlap_by_set, query_overlaps,
}
import ./problem { Problem }
import ./queries { is_sorted_shortlist }

pub type SharedReciprocal {
  pub readonly neighborhood: Size,

  // For each item, the greatest distance that's within its neighborhood.
  radii: List<F64>,
  circles: List<List<Int>>,
}
  where 1 <= neighborhood < circles.size
    and radii.size == circles.size
    and circles.all(circle => circle.all(member => 0 <= member < circles.size))
  claim every radius in @radii { radius.is_finite() }
  claim every circle in @circles { circle.size <= @neighborhood + 1 }
  claim every item, circle in @circles { is_in(item, circle) and has_each_once(circle) }
  claim every item, circle in @circles {
    every member in circle { is_in(item, @circles[member]) }
  }

pub fn SharedReciprocal.fit(original: Distances, neighborhood: Int) -> SharedReciprocal {
  require 1 <= neighborhood < original.item_count()
  proved require original.has_partners_for(neighborhood)

  claim result.item_count() == original.item_count() and result.neighborhood == neighborhood

  // One more than a neighborhood holds shows whether there's a tie at its edge. If an item has no
  // more partners there's none, since its unknown pairs are farther.
  nearest = parallel.filled_by(
    original.item_count(),
    item => list_of(item, original, original, min(neighborhood + 1, original.partner_count(item))),
  )

  lists = nearest.map(list => {
    list[..count_within(original_distances(list), neighborhood)].map(near => near.item)
  })

  prove every item, list in lists { has_each_once(list) and not list.has(item) }

  sets = lists.map(list => Set.of(list))
  circles = List.filled_by(
    lists.size,
    item => lists[item].filter(neighbor => sets[neighbor].has(item)) + [item],
  )

  prove every item, circle in circles {
    every member in circle {
      member == item or (lists[item].has(member) and lists[member].has(item))
    }
  }

  prove every item, circle in circles {
    every member in lists[item] {
      if lists[member].has(item) { is_in(member, circle) }
    }
  }

  prove every item, circle in circles { is_in(item, circle) }

  radii = nearest.map(list => radius_in(original_distances(list), neighborhood))
  SharedReciprocal { neighborhood, radii, circles }
}

// How many of the `nearest` distances, which are in ascending order, are in a neighborhood. That's
// the first `size`, without any that tie with the next one.
fn count_within(nearest: [F64], size: Size) -> Size {
  claim result <= size and result <= nearest.size

  next = nearest.get(size)
  nearest.first_items(size).count(distance => distance != next)
}

// A neighborhood reaches to its last place, or stops just short of a tie that it left out.
fn radius_in(nearest: [F64], size: Size) -> F64 {
  require 1 <= size <= nearest.size

  spec edge = nearest[size - 1]
  spec is_tied = size < nearest.size and nearest[size] == edge

  // It takes in whatever is nearer than its edge, however slightly, and nothing farther.
  claim if edge.is_finite() {
    result <= edge and every distance: F64 {
      if distance.is_finite() and distance < edge { distance <= result }
    }
  }

  // It takes in the edge itself unless that's a tie, and there's a finite F64 to stop short at.
  claim if edge.is_finite() {
    (edge <= result) == (not is_tied or edge == -F64.max_value())
  }

  last = nearest[size - 1]
  if nearest.get(size) == last { last.nextafter(-F64.max_value()) } else { last }
}

pub fn SharedReciprocal.item_count(self) -> Size { @circles.size }

// `original` has to be the distances that this was fitted to.
pub fn SharedReciprocal.correct(self, original: Distances) -> Distances {
  require original.item_count() == @circles.size

  claim result.has_same_pairs(original) and result.are_from_zero_to_one()

  (if original.is_complete() {
    @correct_all_pairs()
  } else {
    @correct_known_pairs(original)
  }) catch _ {
    panic("no circle is empty")
  }
}

fn SharedReciprocal.correct_all_pairs(self) -> Distances fails Problem {
  claim if succeeds { result.are_from_zero_to_one() }

  overlaps = parallel.map(@circles, circle => all_overlaps_in_table(circle, @circles))
  Distances.by(@circles.size, (a, b) => jaccard(overlaps[b][a], @circles[a].size, @circles[b].size))
}

fn SharedReciprocal.correct_known_pairs(self, original: Distances) -> Distances fails Problem {
  require original.item_count() == @circles.size

  claim if succeeds { result.are_from_zero_to_one() }

  sets = parallel.map(@circles, circle => Set.of(circle))
  original.remeasured((a, b, _) => {
    jaccard(pair_overlap_by_set(@circles[a], sets[b]), @circles[a].size, sets[b].size)
  })
}

// The corrected distance from a query to each candidate.
//
// The query joins each neighborhood whose radius it's within, and pushes nobody out. So those grow
// by one, and its own is one larger too. That gives a copy of an item the same circle as the item.
pub fn SharedReciprocal.correct_query(self, candidates: [Candidate]) -> List<F64> {
  proved require is_sorted_shortlist(candidates, @item_count())

  claim result.size == candidates.size and every distance in result { 0.0 <= distance <= 1.0 }

  size = @neighborhood + 1
  within = count_within(distances_of(candidates.first_items(size + 1)), size)
  reciprocal = candidates[..within]
    .filter(candidate => candidate.distance <= @radii[candidate.item])
    .map(candidate => candidate.item)

  overlaps = query_overlaps(reciprocal, candidates, @circles, @neighborhood)
  joined = Set.of(reciprocal)
  List.filled_by(candidates.size, at => {
    // The query is always in its own circle, and in those of its reciprocal neighbors. Each of them
    // overlaps with it, so most of a full query's items needn't be looked up.
    item = candidates[at].item
    gained = Int(overlaps[at] > 0 and joined.has(item))
    jaccard(overlaps[at] + gained, reciprocal.size + 1, @circles[item].size + gained)
  })
}

// From 0, for two circles that are the same, to 1, for two that have nothing in common.
fn jaccard(overlap: Int, size_a: Size, size_b: Size) -> F64 {
  claim if 0 <= overlap <= size_a and overlap <= size_b and size_a >= 1 {
    0.0 <= result <= 1.0
  } by {
    prove F64(overlap) <= F64(size_a + size_b - overlap)
  }

  1.0 - F64(overlap) / F64(size_a + size_b - overlap)
}
