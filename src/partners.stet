// The pairs that search results make known. A pair is known if either of its items found the other,
// and the two are then partners.

import parallel
import ./problem { Problem }
import ./results { Candidate, are_valid, check_results, distance_in, midpoint }

// `rows[item]` has that item's partners, in the order of their numbers. Each pair is in both of its
// items' rows, so that an item's partners can be read from one place.
pub type Partners { pub readonly rows: List<List<Candidate>> }
  claim every row in @rows { is_by_item(row) }
  claim every item, row in @rows {
    every partner in row {
      0 <= partner.item < @rows.size
        and partner.item != item
        and partner.distance.is_finite()
        and identical(distance_to(item, @rows[partner.item]), some(partner.distance))
    }
  }

spec fn is_by_item(row: [Candidate]) -> Bool {
  every j in 0..row.size {
    every i in 0..j { row[i].item < row[j].item }
  }
}

pub fn Partners.of(results: [List<Candidate>]) -> Partners fails Problem {
  claim succeeds == are_valid(results)
  claim if succeeds {
    result.rows.size == results.size and every a in 0..results.size {
      every b in 0..results.size {
        a == b or identical(result.get(a, b), distance_in(results, a, b))
      }
    }
  }

  check_results(results)
  found = parallel.filled_by(results.size, item => others_in_order(results[item], item))
  finders = finders_of(found)
  Partners { rows: parallel.filled_by(results.size, item => merged(found[item], finders[item])) }
}

fn others_in_order(found: [Candidate], item: Int) -> List<Candidate> {
  var others = found.filter(given => given.item != item)
  others.sort_by_int(given => given.item)
  others
}

// For each item, those that found it, in order, with the distances that they gave.
fn finders_of(found: [List<Candidate>]) -> List<List<Candidate>> {
  var finders = List.filled(found.size, List<Candidate>())
  for finder, row in found {
    for given in row {
      finders[given.item].push(Candidate { item: finder, distance: given.distance })
    }
  }

  finders
}

// The items of two rows, in order. One that's in both gets the mean of its two distances.
fn merged(found: [Candidate], finders: [Candidate]) -> List<Candidate> {
  averaged = found.map(given => {
    back = distance_to(given.item, finders) else return given
    Candidate { ..given, distance: midpoint(given.distance, back) }
  })

  var row = averaged + finders.filter(finder => distance_to(finder.item, found) is none)
  row.sort_by_int(partner => partner.item)
  row
}

// The same pairs, each at `measure(a, b, distance)` with a < b. That's called from both its rows.
pub fn Partners.remeasured(self, measure: pure fn(Int, Int, F64) -> F64) -> Partners fails Problem {
  rows = parallel.filled_by(@rows.size, item => @rows[item].map(partner => Candidate {
    item: partner.item,
    distance: measure(min(item, partner.item), max(item, partner.item), partner.distance),
  }))

  for item, row in rows {
    if row.first_where(partner => not partner.distance.is_finite()) is some(partner) {
      fail :not_finite(item, partner.item)
    }
  }

  Partners { rows }
}

// The distance of two items, or none if they aren't partners.
pub fn Partners.get(self, a: Int, b: Int) -> F64? { distance_to(b, try @rows.get(a)) }

// `row` is in the order of its items.
fn distance_to(item: Int, row: [Candidate]) -> F64? {
  first = try row.get(row.partition_point(other => other.item < item))
  if first.item == item { first.distance } else { none }
}
