// The distances between the items of a collection.

import parallel
import ./candidates { Candidate }
import ./partners { Partners }
import ./problem { Problem }
import ./results { are_valid, distance_in, midpoint }

// One distance for each known pair of items, which are numbered from 0. Smaller means nearer. Any
// finite number is accepted, but unless they obey the triangle inequality, local scaling can rank
// another item above an exact copy. So don't just negate a similarity: README.md says what to pass.
//
// An item's partners are those that it has a known pair with. Only search results leave any pairs
// unknown.
pub type Distances { pairs: Pairs }
  claim if @pairs is :complete(triangle) {
    every item, row in triangle {
      row.size == item and every distance in row { distance.is_finite() }
    }
  }

type Pairs =
  // Each pair is stored once, in the row of its later item, so its two directions can't differ.
  | complete(triangle: List<List<F64>>)
  | partial(Partners)

// Calls `measure(a, b)` once for each pair with a < b, on several threads.
pub fn Distances.by(item_count: Size, measure: pure fn(Int, Int) -> F64) -> Distances
    fails Problem {
  claim succeeds == every b in 0..item_count {
    every a in 0..b { measure(a, b).is_finite() }
  }

  claim if succeeds {
    result.is_complete() and result.item_count() == item_count and every b in 0..item_count {
      every a in 0..b { identical(result.get(a, b), some(measure(a, b))) }
    }
  }

  triangle = parallel.filled_by(item_count, b => List.filled_by(b, a => measure(a, b)))
  for b, row in triangle {
    if row.find_where(distance => not distance.is_finite()) is some(a) { fail :not_finite(a, b) }
  }

  Distances { pairs: :complete(triangle) }
}

// Reads a square, symmetric matrix. Its diagonal is ignored.
pub fn Distances.from_rows(rows: [List<F64>]) -> Distances fails Problem {
  claim succeeds
    == (is_matrix(rows) and every b in 0..rows.size {
      every a in 0..b { rows[a][b] == rows[b][a] }
    })

  claim if succeeds {
    result.is_complete() and result.item_count() == rows.size and every a, row in rows {
      every b, distance in row { a == b or result.get(a, b) == distance }
    }
  }

  check_matrix(rows)
  for b in 0..rows.size {
    for a in 0..b {
      // Choosing one of the two would make the results depend on how the items are numbered.
      if rows[a][b] != rows[b][a] { fail :asymmetric(a, b) }
    }
  }

  Distances.by(rows.size, (a, b) => rows[b][a])
}

// Reads a square matrix whose two directions may differ, as they do for a divergence or after
// rounding, and uses their mean. Its diagonal is ignored.
pub fn Distances.from_rows_averaged(rows: [List<F64>]) -> Distances fails Problem {
  check_matrix(rows)
  Distances.by(rows.size, (a, b) => midpoint(rows[a][b], rows[b][a]))
}

// Reads what a search index found for each item, in any order. A pair is known if either of its
// items found the other, and if both did, it gets the mean. An item's result for itself is ignored.
pub fn Distances.from_results(results: [List<Candidate>]) -> Distances fails Problem {
  claim succeeds == are_valid(results)
  claim if succeeds {
    result.item_count() == results.size and every a in 0..results.size {
      every b in 0..results.size {
        a == b or identical(result.get(a, b), distance_in(results, a, b))
      }
    }
  }

  claim if succeeds {
    result.is_complete() == every a in 0..results.size {
      every b in 0..results.size { a == b or distance_in(results, a, b) is not none }
    }
  }

  partners = Partners.of(results)
  prove every a, row in partners.rows {
    (row.size == results.size - 1)
      == every b in 0..results.size { a == b or distance_in(results, a, b) is not none }
  } by {
    partners.row_fits(a)
  }

  // Results that hold every pair are kept as a matrix is, so nothing can treat the two differently.
  if partners.rows.all(row => row.size == results.size - 1) {
    return Distances.by(
      results.size,
      (a, b) => partners.get(a, b) else panic("every pair is known"),
    )
  }

  Distances { pairs: :partial(partners) }
}

// It's square, and finite off its diagonal.
spec fn is_matrix(rows: [List<F64>]) -> Bool {
  every a, row in rows {
    row.size == rows.size and every b, distance in row { a == b or distance.is_finite() }
  }
}

fn check_matrix(rows: [List<F64>]) fails Problem {
  claim succeeds == is_matrix(rows)

  for from, row in rows {
    if row.size != rows.size { fail :wrong_row_size(from, row.size, rows.size) }
    for to, distance in row {
      if to != from and not distance.is_finite() { fail :not_finite(from, to) }
    }
  }
}

// The same pairs, each at `measure(a, b, distance)` with a < b.
internal fn Distances.remeasured(self, measure: pure fn(Int, Int, F64) -> F64) -> Distances
    fails Problem {
  claim if succeeds { result.has_same_pairs(self) }
  claim if succeeds {
    every b in 0..@item_count() {
      every a in 0..b {
        if @get(a, b) is some(distance) {
          identical(result.get(a, b), some(measure(a, b, distance)))
        }
      }
    }
  }

  match @pairs {
    :complete(triangle) => Distances.by(triangle.size, (a, b) => measure(a, b, triangle[b][a]))
    :partial(partners) => Distances { pairs: :partial(partners.remeasured(measure)) }
  }
}

pub fn Distances.item_count(self) -> Size {
  match @pairs {
    :complete(triangle) => triangle.size
    :partial(partners) => partners.rows.size
  }
}

// Whether every pair is known.
pub fn Distances.is_complete(self) -> Bool { @pairs is :complete(_) }

// The distance between two items, in either order, or none if they aren't a known pair. An item is
// at 0 from itself. Without `inline` here and on `between`, analyzing a matrix takes half as long
// again.
pub inline fn Distances.get(self, a: Int, b: Int) -> F64? {
  claim if result is some(distance) { distance.is_finite() }

  if not (0 <= a < @item_count() and 0 <= b < @item_count()) { return none }
  if a == b { return 0.0 }
  match @pairs {
    :complete(triangle) => triangle[max(a, b)][min(a, b)]
    :partial(partners) => partners.get(a, b)
  }
}

// The same, for a pair that has to be known, as they all are unless they came from search results.
pub inline fn Distances.between(self, a: Int, b: Int) -> F64 {
  require 0 <= a < @item_count(), 0 <= b < @item_count()

  claim result.is_finite() and identical(@get(a, b), some(result))

  @get(a, b) else panic("this pair isn't known, so ask with `get`")
}

pub spec fn Distances.are_partners(self, a: Int, b: Int) -> Bool {
  a != b and @get(a, b) is not none
}

pub fn Distances.partner_count(self, item: Int) -> Size {
  require 0 <= item < @item_count()

  claim result < @item_count() by {
    if @pairs is :partial(partners) { partners.row_fits(item) }
  }

  match @pairs {
    :complete(triangle) => triangle.size - 1
    :partial(partners) => partners.rows[item].size
  }
}

pub spec fn Distances.has_partners_for(self, count: Int) -> Bool {
  count < @item_count() and every item in 0..@item_count() { count <= @partner_count(item) }
}

pub spec fn Distances.has_same_pairs(self, other: Distances) -> Bool {
  @item_count() == other.item_count() and every a in 0..@item_count() {
    every b in 0..@item_count() { @are_partners(a, b) == other.are_partners(a, b) }
  }
}

// An item's partners, starting after it and wrapping around.
internal fn Distances.partners_of(self, item: Int) -> List<Int> {
  require 0 <= item < @item_count()

  claim result.size == @partner_count(item) and result.all_distinct(other => other)
  claim every other in result { @are_partners(item, other) }
  claim every other in 0..@item_count() {
    if @are_partners(item, other) { result.has(other) }
  }

  match @pairs {
    :complete(triangle) => {
      later_count = triangle.size - 1 - item
      others = List.filled_by(triangle.size - 1, at => if at < later_count {
        item + 1 + at
      } else {
        at - later_count
      })

      prove every other in 0..triangle.size {
        other == item
          or others[if other > item { other - item - 1 } else { other + later_count }] == other
      }

      others
    }
    :partial(partners) => {
      others = partners.rows[item].map(partner => partner.item)
      others.filter(other => other > item) + others.filter(other => other < item)
    }
  }
}

pub spec fn Distances.are_from_zero_to_one(self) -> Bool {
  every b in 0..@item_count() {
    every a in 0..b {
      if @get(a, b) is some(distance) { 0.0 <= distance <= 1.0 }
    }
  }
}

pub proof fn distances_are_symmetric(distances: Distances, a: Int, b: Int) {
  claim identical(distances.get(a, b), distances.get(b, a))
}

// Results that give every pair a matrix's distance make that very matrix. So they get its answers.
pub proof fn whole_results_are_the_matrix(results: [List<Candidate>], matrix: Distances) {
  require matrix.is_complete(), matrix.item_count() == results.size
  require every a in 0..results.size {
    every b in 0..results.size {
      a == b or identical(distance_in(results, a, b), matrix.get(a, b))
    }
  }

  claim if Distances.from_results(results) returns searched { identical(searched, matrix) }

  if Distances.from_results(results) returns searched { matrices_are_identical(searched, matrix) }
}

proof fn matrices_are_identical(first: Distances, second: Distances) {
  require first.is_complete(), second.is_complete(), first.item_count() == second.item_count()
  require every b in 0..first.item_count() {
    every a in 0..b { identical(first.get(a, b), second.get(a, b)) }
  }

  claim identical(first, second)
}
