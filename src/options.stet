// The sizes that a caller chooses.

import ./problem { Problem }

pub data Options {
  // The number of neighbors in each list.
  list_size: Int = 10,

  // The number of an item's nearest neighbors that a correction learns from. By default it's twice
  // `list_size`, or all the other items if there aren't that many.
  neighborhood: Int? = none,
}

pub spec fn Options.suits(self, item_count: Int) -> Bool {
  1 <= @list_size < item_count and if @neighborhood is some(size) { 1 <= size < item_count }
}

pub fn Options.check(self, item_count: Size) fails Problem {
  claim succeeds == @suits(item_count)

  if not (1 <= @list_size < item_count) { fail :bad_list_size(@list_size, item_count) }
  if @neighborhood is some(size) and not (1 <= size < item_count) {
    fail :bad_neighborhood(size, item_count)
  }
}

internal fn Options.neighborhood_among(self, item_count: Size) -> Int {
  @neighborhood else min(2 * @list_size, item_count - 1)
}
