// Slow, plain versions of what the package works out, for the tests to compare it with.

import ./candidates { Candidate }
import ./distances { Distances }

// The distances from one item to all its partners.
pub fn row_of(item: Int, distances: Distances) -> List<F64> {
  others = List.filled_by(distances.item_count(), other => other).filter(other => other != item)
  others.filter_map(other => distances.get(item, other))
}

// The mean of what two different items' results say about their distance, if they say anything.
pub fn plain_distance(results: [List<Candidate>], a: Int, b: Int) -> F64? {
  both = results[a].filter(given => given.item == b) + results[b].filter(given => given.item == a)
  if both.is_empty() { none } else { both.sum(given => given.distance) / F64(both.size) }
}

// What each list should be if its partners are ordered by `score`, which has no rounding in it.
// Ties go to the original distance, and then to the item that follows the list's own.
pub fn lists_by(
  original: Distances,
  list_size: Int,
  score: fn(Int, Int) -> Int,
) -> List<List<Int>> {
  items = List.filled_by(original.item_count(), item => item)
  items.map(owner => {
    var others = items.filter(item => item != owner and original.get(owner, item) is not none)
    others.sort_by(item => {
      (score(owner, item), original.between(owner, item), (item - owner).floor_mod(items.size))
    })

    copy others[..list_size]
  })
}
