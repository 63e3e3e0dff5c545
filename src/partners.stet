// The pairs that search results make known. A pair is known if either of its items found the other,
// and the two are then partners.

import parallel
import ./candidates { Candidate, are_faultless }
import ./problem { Problem }
import ./results {
  are_valid, check_results, distance_among, distance_in, mean_of_given, midpoint,
  midpoint_is_symmetric,
}

// The other item of a known pair, and the pair's distance.
pub data Partner { item: Int, distance: F64 }

// `rows[item]` has that item's partners, in the order of their numbers. Each pair is in both of its
// items' rows, so that an item's partners can be read from one place.
pub type Partners { pub readonly rows: List<List<Partner>> }
  claim every item, row in @rows { is_row_of(item, row, @rows.size) and are_finite(row) }
  claim are_symmetric(@rows)

// It has other items of the collection, in order, and so once each.
spec fn is_row_of(item: Int, row: [Partner], item_count: Int) -> Bool {
  is_by_item(row) and every other in row { 0 <= other.item < item_count and other.item != item }
}

spec fn is_by_item(row: [Partner]) -> Bool {
  every j in 0..row.size {
    every i in 0..j { row[i].item < row[j].item }
  }
}

spec fn are_finite(row: [Partner]) -> Bool {
  every other in row { other.distance.is_finite() }
}

spec fn distance_in_row(row: [Partner], item: Int) -> F64? {
  row.first_where(partner => partner.item == item)?.distance
}

spec fn are_symmetric(rows: [List<Partner>]) -> Bool {
  every a in 0..rows.size {
    every b in 0..rows.size {
      identical(distance_in_row(rows[a], b), distance_in_row(rows[b], a))
    }
  }
}

pub fn Partners.of(results: [List<Candidate>]) -> Partners fails Problem {
  claim succeeds == are_valid(results)
  claim if succeeds {
    result.rows.size == results.size and every a in 0..results.size {
      every b in 0..results.size {
        a == b or identical(distance_in_row(result.rows[a], b), distance_in(results, a, b))
      }
    }
  }

  check_results(results)
  found = parallel.filled_by(results.size, item => others_in_order(item, results))
  finders = finders_of(found)
  rows = parallel.filled_by(results.size, item => merged(found[item], finders[item]))
  prove every a in 0..results.size {
    every b in 0..results.size {
      identical(
        distance_in_row(rows[a], b),
        mean_of_given(distance_in_row(found[a], b), distance_in_row(found[b], a)),
      )
    }
  }

  prove every a in 0..results.size {
    every b in 0..results.size {
      identical(distance_in_row(rows[a], b), distance_in_row(rows[b], a))
    }
  } by {
    if distance_in_row(found[a], b) is some(there) and distance_in_row(found[b], a) is some(back) {
      midpoint_is_symmetric(there, back)
    }
  }

  check_finite(rows) catch _ { panic("the mean of two finite distances is finite") }
  Partners { rows }
}

fn others_in_order(item: Int, results: [List<Candidate>]) -> List<Partner> {
  require 0 <= item < results.size
  proved require are_faultless(results[item], results.size, item)

  claim is_row_of(item, result, results.size) and are_finite(result)
  claim every other in 0..results.size {
    other == item or identical(distance_in_row(result, other), distance_among(results[item], other))
  }

  var others = results[item].map(given => Partner { item: given.item, distance: given.distance })
  others.retain(other => other.item != item)
  others.sort_by_int(other => other.item)
  others
}

// For each item, those that found it, in order, with the distances that they gave.
fn finders_of(found: [List<Partner>]) -> List<List<Partner>> {
  proved require every item, row in found { is_row_of(item, row, found.size) }

  claim result.size == found.size
  claim every item, row in result { is_row_of(item, row, found.size) }
  claim every a in 0..found.size {
    every b in 0..found.size {
      identical(distance_in_row(result[a], b), distance_in_row(found[b], a))
    }
  }

  var finders = List.filled(found.size, List<Partner>())
  for finder, row in found {
    invariant every item, list in finders { is_row_of(item, list, finder) }
    invariant every a in 0..found.size {
      every b in 0..finder {
        identical(distance_in_row(finders[a], b), distance_in_row(found[b], a))
      }
    }

    spec before = finders
    for at, given in row {
      invariant every item, list in finders {
        if distance_in_row(row[..at], item) is some(distance) {
          identical(list, before[item] + [Partner { item: finder, distance }])
        } else {
          identical(list, before[item])
        }
      }

      finders[given.item].push(Partner { item: finder, distance: given.distance })
    }
  }

  finders
}

// The items of two rows, in order. One that's in both gets the mean of its two distances.
fn merged(found: [Partner], finders: [Partner]) -> List<Partner> {
  proved require is_by_item(found), is_by_item(finders)

  claim is_by_item(result)
  claim every partner in result {
    (any given in found { given.item == partner.item })
      or any finder in finders { finder.item == partner.item }
  }

  claim every item: Int {
    identical(
      distance_in_row(result, item),
      mean_of_given(distance_in_row(found, item), distance_in_row(finders, item)),
    )
  }

  averaged = found.map(given => {
    back = distance_to(given.item, finders) else return given
    Partner { ..given, distance: midpoint(given.distance, back) }
  })

  var row = averaged + finders.filter(finder => distance_to(finder.item, found) is none)
  prove row.all_distinct(partner => partner.item)
  row.sort_by_int(partner => partner.item)
  row
}

// The same pairs, each at `measure(a, b, distance)` with a < b. That's called from both its rows.
pub fn Partners.remeasured(self, measure: pure fn(Int, Int, F64) -> F64) -> Partners fails Problem {
  claim if succeeds {
    result.rows.size == @rows.size and every a in 0..@rows.size {
      every b in 0..@rows.size {
        if distance_in_row(@rows[a], b) is some(distance) {
          identical(
            distance_in_row(result.rows[a], b),
            some(measure(min(a, b), max(a, b), distance)),
          )
        } else {
          distance_in_row(result.rows[a], b) is none
        }
      }
    }
  }

  rows = parallel.filled_by(@rows.size, item => @rows[item].map(partner => Partner {
    item: partner.item,
    distance: measure(min(item, partner.item), max(item, partner.item), partner.distance),
  }))

  prove every a in 0..@rows.size {
    every b in 0..@rows.size {
      if distance_in_row(@rows[a], b) is some(distance) {
        identical(distance_in_row(rows[a], b), some(measure(min(a, b), max(a, b), distance)))
      } else {
        distance_in_row(rows[a], b) is none
      }
    }
  }

  check_finite(rows)
  Partners { rows }
}

fn check_finite(rows: [List<Partner>]) fails Problem {
  claim succeeds == every row in rows { are_finite(row) }

  for item, row in rows {
    if row.first_where(partner => not partner.distance.is_finite()) is some(partner) {
      fail :not_finite(item, partner.item)
    }
  }
}

// An item has fewer partners than there are items, and just one fewer if it has all the others.
pub proof fn Partners.row_fits(self, item: Int) {
  require 0 <= item < @rows.size

  spec row = @rows[item]

  claim row.size < @rows.size
  claim (row.size == @rows.size - 1)
    == every other in 0..@rows.size { other == item or distance_in_row(row, other) is not none }

  spec items = row.map(partner => partner.item) + [item]
  prove items.all_distinct(other => other)
  pigeonhole_in_range(items, other => other, 0, @rows.size)
  if every other in 0..@rows.size { other == item or distance_in_row(row, other) is not none } {
    prove every other in 0..@rows.size { items.has(other) }
    pigeonhole(range_list(0, @rows.size), other => other, items)
  }
}

// The distance of two items, or none if they aren't partners.
pub fn Partners.get(self, a: Int, b: Int) -> F64? {
  require 0 <= a < @rows.size

  claim identical(result, distance_in_row(@rows[a], b))

  distance_to(b, @rows[a])
}

fn distance_to(item: Int, row: [Partner]) -> F64? {
  claim if is_by_item(row) { identical(result, distance_in_row(row, item)) }

  first = try row.get(row.partition_point(other => other.item < item))
  if first.item == item { first.distance } else { none }
}
