// The distances between the items of a collection.

import parallel
import ./problem { Problem }
import ./results { midpoint }

// One distance for each pair of items, which are numbered from 0. Smaller means nearer, and any
// finite number will do, so similarities can be given by negating them.
//
// Each pair is stored once, in the row of its later item, so its two directions can't differ.
pub type Distances { triangle: List<List<F64>> }
  claim every item, row in @triangle { row.size == item }
  claim every row in @triangle {
    every distance in row { distance.is_finite() }
  }

// Calls `measure(a, b)` once for each pair with a < b, on several threads.
pub fn Distances.by(item_count: Size, measure: pure fn(Int, Int) -> F64) -> Distances
    fails Problem {
  claim succeeds == every b in 0..item_count {
    every a in 0..b { measure(a, b).is_finite() }
  }

  claim if succeeds {
    result.item_count() == item_count and every b in 0..item_count {
      every a in 0..b { identical(result.between(a, b), measure(a, b)) }
    }
  }

  triangle = parallel.filled_by(item_count, b => List.filled_by(b, a => measure(a, b)))
  for b, row in triangle {
    if row.find_where(distance => not distance.is_finite()) is some(a) { fail :not_finite(a, b) }
  }

  Distances { triangle }
}

// Reads a square, symmetric matrix. Its diagonal is ignored.
pub fn Distances.from_rows(rows: [List<F64>]) -> Distances fails Problem {
  claim succeeds
    == (is_matrix(rows) and every b in 0..rows.size {
      every a in 0..b { rows[a][b] == rows[b][a] }
    })

  claim if succeeds {
    result.item_count() == rows.size and every a, row in rows {
      every b, distance in row { a == b or result.between(a, b) == distance }
    }
  }

  check_matrix(rows)
  for b in 0..rows.size {
    for a in 0..b {
      // Choosing one of the two would make the results depend on how the items are numbered.
      if rows[a][b] != rows[b][a] { fail :asymmetric(a, b) }
    }
  }

  Distances.by(rows.size, (a, b) => rows[b][a])
}

// Reads a square matrix whose two directions may differ, as they do for a divergence or after
// rounding, and uses their mean. Its diagonal is ignored.
pub fn Distances.from_rows_averaged(rows: [List<F64>]) -> Distances fails Problem {
  check_matrix(rows)
  Distances.by(rows.size, (a, b) => midpoint(rows[a][b], rows[b][a]))
}

// It's square, and finite off its diagonal.
spec fn is_matrix(rows: [List<F64>]) -> Bool {
  every a, row in rows {
    row.size == rows.size and every b, distance in row { a == b or distance.is_finite() }
  }
}

fn check_matrix(rows: [List<F64>]) fails Problem {
  claim succeeds == is_matrix(rows)

  for from, row in rows {
    if row.size != rows.size { fail :wrong_row_size(from, row.size, rows.size) }
    for to, distance in row {
      if to != from and not distance.is_finite() { fail :not_finite(from, to) }
    }
  }
}

pub fn Distances.item_count(self) -> Size { @triangle.size }

// The distance between two items, in either order. An item is at 0 from itself.
pub fn Distances.between(self, a: Int, b: Int) -> F64 {
  require 0 <= a < @item_count(), 0 <= b < @item_count()

  claim result.is_finite()

  if a == b { 0.0 } else { @triangle[max(a, b)][min(a, b)] }
}

pub spec fn Distances.are_from_zero_to_one(self) -> Bool {
  every b in 0..@item_count() {
    every a in 0..b { 0.0 <= @between(a, b) <= 1.0 }
  }
}

pub proof fn distances_are_symmetric(distances: Distances, a: Int, b: Int) {
  require 0 <= a < distances.item_count(), 0 <= b < distances.item_count()

  claim identical(distances.between(a, b), distances.between(b, a))
}
