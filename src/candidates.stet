// What one search found, whether it was for an item of the collection or for a query.

// A result of a search: an item, and its distance from what was searched for.
pub data Candidate { item: Int, distance: F64 }

// Apart from the `ignored` item, they're items of the collection, once each, at finite distances.
pub spec fn are_faultless(found: [Candidate], item_count: Int, ignored: Int?) -> Bool {
  every at, given in found {
    if given.item != ignored {
      0 <= given.item < item_count
        and given.distance.is_finite()
        and every i in 0..at { found[i].item != given.item }
    }
  }
}

pub type Fault = unknown(item: Int) | repeated(item: Int) | not_finite(item: Int)

pub fn first_fault(found: [Candidate], item_count: Size, ignored: Int?) -> Fault? {
  claim (result is none) == are_faultless(found, item_count, ignored)

  var seen = Set<Int>()
  for at, given in found {
    invariant every item in 0..item_count {
      item == ignored or seen.has(item) == any i in 0..at { found[i].item == item }
    }

    if given.item == ignored { continue }
    if not (0 <= given.item < item_count) { return :unknown(given.item) }
    if seen.has(given.item) { return :repeated(given.item) }
    if not given.distance.is_finite() { return :not_finite(given.item) }
    seen.add(given.item)
  }

  none
}

pub fn distances_of(found: [Candidate]) -> List<F64> { found.map(given => given.distance) }
