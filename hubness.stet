// Finds the items that turn up in far too many nearest-neighbor lists, and rescales distances so
// that specific matches rise above them.

pub module

import ./src/distances
import ./src/imbalance
import ./src/lists
import ./src/problem

pub type Distances = distances.Distances
pub type Imbalance = imbalance.Imbalance
pub type Lists = lists.Lists
pub type Neighbor = lists.Neighbor
pub type Problem = problem.Problem

// Finds each item's nearest neighbors, with no correction.
pub fn neighbor_lists(distances: Distances, list_size: Int = 10) -> Lists fails Problem {
  claim succeeds == (1 <= list_size < distances.item_count())

  if not (1 <= list_size < distances.item_count()) {
    fail :bad_list_size(list_size, distances.item_count())
  }

  lists.find_lists(distances, distances, list_size)
}
