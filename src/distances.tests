test "a matrix is read in both directions, and its diagonal is ignored" {
  distances = Distances.from_rows([[9.0, 1.0, -2.0], [1.0, F64.nan(), 3.0], [-2.0, 3.0, 0.0]])
  expect distances.item_count() == 3
  expect distances.between(0, 1) == 1.0 and distances.between(1, 0) == 1.0
  expect distances.between(0, 2) == -2.0 and distances.between(2, 1) == 3.0
  expect distances.between(0, 0) == 0.0
}

test "a measure is given the earlier item first" {
  expect Distances.by(3, (a, b) => F64(10 * a + b)).between(2, 1) == 12.0
}

test "a matrix has to be square" {
  expect Distances.from_rows([[0.0, 1.0], [1.0]]) fails :wrong_row_size(1, 1, 2)
  expect Distances.from_rows_averaged([[0.0, 1.0]]) fails :wrong_row_size(0, 2, 1)
}

test "a distance has to be finite" {
  bad = each(F64.nan(), F64.infinity(), -F64.infinity())
  expect Distances.from_rows([[0.0, 1.0], [bad, 0.0]]) fails :not_finite(1, 0)
  expect Distances.from_rows_averaged([[0.0, bad], [1.0, 0.0]]) fails :not_finite(0, 1)
  expect Distances.by(3, (a, _) => if a == 1 { bad } else { 1.0 }) fails :not_finite(1, 2)
}

test "two directions that differ are refused, unless they're to be averaged" {
  rows: List<List<F64>> = [[0.0, 1.0], [2.0, 0.0]]
  expect Distances.from_rows(rows) fails :asymmetric(0, 1)
  expect Distances.from_rows_averaged(rows).between(0, 1) == 1.5
}

test "averaging the largest distances doesn't overflow" {
  far = F64.max_value()
  expect Distances.from_rows_averaged([[0.0, far], [far, 0.0]]).between(0, 1) == far
}

test "averaging the smallest distance with itself doesn't lose it" {
  near = F64.from_bits(1)
  expect Distances.from_rows_averaged([[0.0, near], [near, 0.0]]).between(0, 1) == near
}

test "two directions give their exact mean, rounded once, at any scale" (there: u32, back: u32) {
  for unit in [F64.from_bits(1), 1.0, (2.0).powi(992)] {
    for signed in [unit, -unit] {
      rows: List<List<F64>> = [[0.0, F64(there) * signed], [F64(back) * signed, 0.0]]
      expect Distances.from_rows_averaged(rows).between(0, 1)
        == F64(Int(there) + back) / 2.0 * signed
    }
  }
}
