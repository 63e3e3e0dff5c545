// Each item's list of its nearest neighbors.

import parallel
import ./distances { Distances }

// `distance` is the corrected one. Without a correction it's the same as `original_distance`.
pub data Neighbor { item: Int, distance: F64, original_distance: F64 }

// `neighbors[item]` holds that item's `list_size` nearest neighbors, the nearest first.
pub type Lists { pub readonly list_size: Size, pub readonly neighbors: List<List<Neighbor>> }
  claim 1 <= @list_size < @neighbors.size
  claim every list in @neighbors { list.size == @list_size and has_no_repeats(list) }
  claim every list in @neighbors { are_finite(list) }
  claim every owner, list in @neighbors {
    every neighbor in list {
      0 <= neighbor.item < @neighbors.size and neighbor.item != owner
    }
  }

pub spec fn has_no_repeats(list: [Neighbor]) -> Bool {
  list.all_distinct(neighbor => neighbor.item)
}

pub spec fn are_nearest(lists: Lists, corrected: Distances, original: Distances) -> Bool {
  lists.neighbors.size == original.item_count()
    and corrected.has_same_pairs(original)
    and every owner, list in lists.neighbors { holds_nearest(list, owner, corrected, original) }
}

// The nearest are always partners, at their original distances, so no list has a made-up pair.
pub proof fn no_pair_is_made_up(lists: Lists, corrected: Distances, original: Distances) {
  require are_nearest(lists, corrected, original)

  claim every owner, list in lists.neighbors {
    every neighbor in list {
      identical(original.get(owner, neighbor.item), some(neighbor.original_distance))
    }
  }
}

// The list gives partners with their true distances, in order, and leaves out no partner that's
// nearer than one in it.
spec fn holds_nearest(
  list: [Neighbor],
  owner: Int,
  corrected: Distances,
  original: Distances,
) -> Bool {
  is_in_order(list)
    and every neighbor in list {
      identical(some(neighbor), seen_from(owner, neighbor.item, corrected, original))
    }
    and every item in 0..original.item_count() {
      if seen_from(owner, item, corrected, original) is some(other) {
        is_listed_or_no_nearer(other, list)
      }
    }
}

// It's none unless the two are partners.
spec fn seen_from(owner: Int, item: Int, corrected: Distances, original: Distances) -> Neighbor? {
  if item == owner { return none }
  Neighbor {
    item,
    distance: try corrected.get(owner, item),
    original_distance: try original.get(owner, item),
  }
}

spec fn is_in_order(list: [Neighbor]) -> Bool {
  every j in 0..list.size {
    every i in 0..j { is_as_near(list[i], list[j]) }
  }
}

spec fn is_listed_or_no_nearer(other: Neighbor, list: [Neighbor]) -> Bool {
  (any neighbor in list { neighbor.item == other.item })
    or every neighbor in list { is_as_near(neighbor, other) }
}

// Equal corrected distances are ordered by the original ones.
spec fn is_as_near(a: Neighbor, b: Neighbor) -> Bool {
  a.distance <= b.distance
    and if a.distance == b.distance { a.original_distance <= b.original_distance }
}

pub spec fn are_finite(list: [Neighbor]) -> Bool {
  every neighbor in list {
    neighbor.distance.is_finite() and neighbor.original_distance.is_finite()
  }
}

// Lists the neighbors by their corrected distances, and settles ties by the original ones.
pub fn find_lists(corrected: Distances, original: Distances, list_size: Int) -> Lists {
  proved require corrected.has_same_pairs(original)
  proved require 1 <= list_size, original.has_partners_for(list_size)

  claim result.list_size == list_size and result.neighbors.size == original.item_count()
  claim are_nearest(result, corrected, original)

  neighbors = parallel.filled_by(
    original.item_count(),
    owner => list_of(owner, corrected, original, list_size),
  )

  Lists { list_size, neighbors }
}

// One item's list.
pub fn list_of(owner: Int, corrected: Distances, original: Distances, size: Int) -> List<Neighbor> {
  require 0 <= owner < original.item_count(), 1 <= size <= original.partner_count(owner)
  proved require corrected.has_same_pairs(original)

  claim result.size == size and has_no_repeats(result) and are_finite(result)
  claim every neighbor in result {
    0 <= neighbor.item < original.item_count() and neighbor.item != owner
  }

  claim holds_nearest(result, owner, corrected, original)

  nearest(partners_as_neighbors(owner, corrected, original), size)
}

// Returns `owner`'s partners, starting after it and wrapping around. This order settles exact ties.
// If it started at item 0 for every owner, ties alone would turn the first items into hubs.
fn partners_as_neighbors(owner: Int, corrected: Distances, original: Distances) -> List<Neighbor> {
  require 0 <= owner < original.item_count()
  proved require corrected.has_same_pairs(original)

  claim result.size == original.partner_count(owner) and has_no_repeats(result)
  claim every other in result {
    0 <= other.item < original.item_count() and other.item != owner
  }

  claim are_finite(result)
  claim every other in result {
    identical(some(other), seen_from(owner, other.item, corrected, original))
  }

  claim every item in 0..original.item_count() {
    if original.are_partners(owner, item) {
      any other in result { other.item == item }
    }
  }

  original.partners_of(owner).map(item => Neighbor {
    item,
    distance: corrected.between(owner, item),
    original_distance: original.between(owner, item),
  })
}

// Returns the `count` nearest of `others`, in order. Those that tie stay in the order given.
fn nearest(others: [Neighbor], count: Size) -> List<Neighbor> {
  require 1 <= count <= others.size
  proved require are_finite(others)

  claim result.size == count
  claim every neighbor in result {
    any other in others { identical(neighbor, other) }
  }

  claim if has_no_repeats(others) { has_no_repeats(result) }
  claim is_in_order(result)
  claim every other in others { is_listed_or_no_nearer(other, result) }

  // Neighbors gather in `best`, which is cut back whenever it has doubled. Most of the others are
  // no nearer than the last one to survive a cut, and cost a single comparison.
  var best = List<Neighbor>(), cutoff: Neighbor? = none
  for at, other in others {
    invariant if cutoff is none { best.size == at } else { best.size >= count }
    invariant every kept in best {
      any i in 0..at { identical(kept, others[i]) }
    }

    invariant if has_no_repeats(others) { has_no_repeats(best) }
    invariant if cutoff is some(last) {
      last.distance.is_finite()
        and last.original_distance.is_finite()
        and every kept in best { is_as_near(kept, last) }
    }

    invariant every i in 0..at {
      (any kept in best { identical(kept, others[i]) })
        or (cutoff is some(last) and is_as_near(last, others[i]))
    }

    if cutoff is some(last) and not is_nearer(other, last) { continue }
    best.push(other)
    if best.size == 2 * count {
      keep_nearest(edit best, count)
      cutoff = best[count - 1]
    }
  }

  keep_nearest(edit best, count)

  // A report keeps four lists for each item, so their spare room would be most of its memory.
  best.shrink_to_fit()
  best
}

fn keep_nearest(edit neighbors: List<Neighbor>, count: Size) {
  proved require are_finite(neighbors)

  claim is_in_order(neighbors)
  claim every before in old neighbors {
    (any kept in neighbors { identical(kept, before) })
      or every kept in neighbors { is_as_near(kept, before) }
  }

  neighbors.sort_with(is_nearer)
  neighbors.truncate(count)
}

pub fn is_nearer(a: Neighbor, b: Neighbor) -> Bool {
  a.distance < b.distance
    or (a.distance == b.distance and a.original_distance < b.original_distance)
}

// The lists without their distances.
pub fn Lists.items(self) -> List<List<Int>> {
  claim result.size == @neighbors.size
  claim every owner, list in @neighbors {
    result[owner].size == list.size
      and every at, neighbor in list { result[owner][at] == neighbor.item }
  }

  @neighbors.map(list => list.map(neighbor => neighbor.item))
}

pub fn original_distances(list: [Neighbor]) -> List<F64> {
  list.map(neighbor => neighbor.original_distance)
}
