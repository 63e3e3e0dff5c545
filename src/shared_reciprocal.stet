// The correction by shared reciprocal neighbors: the Jaccard distance between k-reciprocal sets
// (Zhong and others, 2017), without that paper's expansion and weighting of the sets.
//
// Two items are reciprocal neighbors if each is in the other's neighborhood. An item's circle is
// itself and its reciprocal neighbors. A hub returns few of the listings that it gets, so its
// circle is no larger than any other can be. A pair is judged by how much their circles overlap.

import parallel
import ./distances { Distances }
import ./lists { Lists }

// If a's circle has b, then b's has a.
pub type SharedReciprocal { circles: List<List<Int>> }

pub fn SharedReciprocal.fit(neighborhoods: Lists) -> SharedReciprocal {
  lists = neighborhoods.items()
  sets = lists.map(list => Set.of(list))
  circles = List.filled_by(
    lists.size,
    item => lists[item].filter(neighbor => sets[neighbor].has(item)) + [item],
  )

  SharedReciprocal { circles }
}

pub fn SharedReciprocal.correct(self) -> Distances {
  overlaps = parallel.map(@circles, circle => @overlaps_with(circle))
  Distances.by(
    @circles.size,
    (a, b) => jaccard(overlaps[b][a], @circles[a].size, @circles[b].size),
  ) catch _ {
    panic("no circle is empty")
  }
}

// For each item, how many of `members` are in its circle.
fn SharedReciprocal.overlaps_with(self, members: [Int]) -> List<u32> {
  var overlaps = List.filled(@circles.size, u32(0))
  for member in members {
    for item in @circles[member] { overlaps[item] += 1 }
  }

  overlaps
}

// From 0, for two circles that are the same, to 1, for two that have nothing in common.
fn jaccard(overlap: Int, size_a: Int, size_b: Int) -> F64 {
  1.0 - F64(overlap) / F64(size_a + size_b - overlap)
}
