// The sizes that a caller chooses, and the method that they'd rather have.

import ./distances { Distances }
import ./method { Method }
import ./problem { Problem }

pub data Options {
  // The number of neighbors in each list.
  list_size: Int = 10,

  // The number of an item's nearest neighbors that a correction learns from. By default it's twice
  // `list_size`, or the fewest partners that any item has, if that's less. Mutual proximity learns
  // from all of an item's partners instead.
  neighborhood: Int? = none,

  // The method to recommend in place of the usual choice, if it helps and is within the margin.
  preferred_method: Method? = none,

  // How many of the usual choice's known matches to give up, at most, for the preferred method.
  margin: Int = 0,
}

pub spec fn Options.suits(self, distances: Distances) -> Bool {
  1 <= @list_size
    and distances.has_partners_for(@list_size)
    and (if @neighborhood is some(size) { 1 <= size and distances.has_partners_for(size) })
    and @margin >= 0
}

pub fn Options.check(self, distances: Distances) fails Problem {
  claim succeeds == @suits(distances)

  item_count = distances.item_count()
  if not (1 <= @list_size < item_count) { fail :bad_list_size(@list_size, item_count) }
  if @neighborhood is some(size) and not (1 <= size < item_count) {
    fail :bad_neighborhood(size, item_count)
  }

  needed = max(@list_size, @neighborhood else @list_size)
  for item in 0..item_count {
    count = distances.partner_count(item)
    if count < needed { fail :too_few_partners(item, count, needed) }
  }

  if @margin < 0 { fail :bad_margin(@margin) }
}

internal fn Options.neighborhood_among(self, distances: Distances) -> Int {
  proved require @suits(distances)

  claim 1 <= result and distances.has_partners_for(result)

  if @neighborhood is some(chosen) { return chosen }
  var size = 2 * @list_size
  for item in 0..distances.item_count() { size = min(size, distances.partner_count(item)) }
  size
}
