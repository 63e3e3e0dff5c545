// Counts how many members of one circle are in another, for shared reciprocal neighbors. There are
// three ways, which all give `overlap_of`, and each is the fastest for some job.

import ./candidates { Candidate }
import ./queries { is_sorted_shortlist }

pub spec fn is_in(item: Int, circle: [Int]) -> Bool {
  any member in circle { member == item }
}

pub spec fn has_each_once(circle: [Int]) -> Bool {
  every j in 0..circle.size {
    every i in 0..j { circle[i] != circle[j] }
  }
}

pub spec fn overlap_of(members: [Int], circle: [Int]) -> Int {
  claim 0 <= result <= members.size
  claim if has_each_once(members) { result <= circle.size } by {
    pigeonhole(members.filter(member => is_in(member, circle)), member => member, circle)
  }

  members.count(member => is_in(member, circle))
}

// An item's own circle says which circles it's in, so counting needn't visit the others.
spec fn are_mutual(circles: [List<Int>]) -> Bool {
  every item, circle in circles {
    has_each_once(circle)
      and every member in circle { 0 <= member < circles.size and is_in(item, circles[member]) }
  }
}

// For one pair. Search results have too few known pairs to pay for a table.
pub fn pair_overlap_by_set(members: [Int], circle: Set<Int>) -> Int {
  claim result == overlap_of(members, circle.keys())

  members.count(member => circle.has(member))
}

// Clearing about this many entries of a table takes as long as one lookup in a Map.
internal const entries_per_lookup = 32

// For a query whose circle has `members`, with each of its candidates.
pub fn query_overlaps(
  members: [Int],
  candidates: [Candidate],
  circles: [List<Int>],
  neighborhood: Size,
) -> List<Int> {
  proved require are_mutual(circles), is_sorted_shortlist(candidates, circles.size)
  proved require every member in members { 0 <= member < circles.size }

  claim result.size == candidates.size
  claim every at, overlap in result { overlap == overlap_of(members, circles[candidates[at].item]) }

  // Counting in a table is several times as fast as in a Map, but a table has an entry for every
  // item. So it's only used if the lookups that it saves pay for those, as a full query's do.
  lookups = members.size * neighborhood + candidates.size
  if circles.size / entries_per_lookup <= lookups {
    overlaps = all_overlaps_in_table(members, circles)
    candidates.map(candidate => Int(overlaps[candidate.item]))
  } else {
    overlaps = nonzero_overlaps_in_map(members, circles)
    candidates.map(candidate => overlaps.get(candidate.item) else 0)
  }
}

// With every item's circle. This is the fastest way when most are needed, as they are for a matrix.
pub fn all_overlaps_in_table(members: [Int], circles: [List<Int>]) -> List<u32> {
  proved require are_mutual(circles), every member in members { 0 <= member < circles.size }

  claim result.size == circles.size
  claim every item, overlap in result { overlap == overlap_of(members, circles[item]) }

  var overlaps = List.filled(circles.size, u32(0))
  for done, member in members {
    invariant every item, overlap in overlaps {
      overlap == overlap_of(members[..done], circles[item])
    }

    spec before = overlaps
    for at, item in circles[member] {
      invariant every other, overlap in overlaps {
        overlap == before[other] + Int(is_in(other, circles[member][..at]))
      }

      overlaps[item] += 1
    }
  }

  overlaps
}

// With just the circles that have any of `members`, so the time doesn't grow with the collection.
fn nonzero_overlaps_in_map(members: [Int], circles: [List<Int>]) -> Map<Int, Int> {
  proved require are_mutual(circles), every member in members { 0 <= member < circles.size }

  claim every item, circle in circles { (result.get(item) else 0) == overlap_of(members, circle) }

  var overlaps = Map<Int, Int>()
  for done, member in members {
    invariant every item, circle in circles {
      (overlaps.get(item) else 0) == overlap_of(members[..done], circle)
    }

    spec before = overlaps
    for at, item in circles[member] {
      invariant every other in 0..circles.size {
        (overlaps.get(other) else 0)
          == (before.get(other) else 0) + Int(is_in(other, circles[member][..at]))
      }

      overlaps.increment(item)
    }
  }

  overlaps
}
