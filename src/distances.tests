import hubness { Method, Options }
import ./samples { Sample, five_rows, five_searched, matches_of, query_for_five }

test "a matrix is read in both directions, and its diagonal is ignored" {
  distances = Distances.from_rows([[9.0, 1.0, -2.0], [1.0, F64.nan(), 3.0], [-2.0, 3.0, 0.0]])
  expect distances.item_count() == 3
  expect distances.between(0, 1) == 1.0 and distances.between(1, 0) == 1.0
  expect distances.between(0, 2) == -2.0 and distances.between(2, 1) == 3.0
  expect distances.between(0, 0) == 0.0
}

test "a measure is given the earlier item first" {
  expect Distances.by(3, (a, b) => F64(10 * a + b)).between(2, 1) == 12.0
}

test "a matrix has to be square" {
  expect Distances.from_rows([[0.0, 1.0], [1.0]]) fails :wrong_row_size(1, 1, 2)
  expect Distances.from_rows_averaged([[0.0, 1.0]]) fails :wrong_row_size(0, 2, 1)
}

test "a distance has to be finite" {
  bad = each(F64.nan(), F64.infinity(), -F64.infinity())
  expect Distances.from_rows([[0.0, 1.0], [bad, 0.0]]) fails :not_finite(1, 0)
  expect Distances.from_rows_averaged([[0.0, bad], [1.0, 0.0]]) fails :not_finite(0, 1)
  expect Distances.by(3, (a, _) => if a == 1 { bad } else { 1.0 }) fails :not_finite(1, 2)
}

test "two directions that differ are refused, unless they're to be averaged" {
  rows: List<List<F64>> = [[0.0, 1.0], [2.0, 0.0]]
  expect Distances.from_rows(rows) fails :asymmetric(0, 1)
  expect Distances.from_rows_averaged(rows).between(0, 1) == 1.5
}

test "averaging the largest distances doesn't overflow" {
  far = F64.max_value()
  expect Distances.from_rows_averaged([[0.0, far], [far, 0.0]]).between(0, 1) == far
}

test "averaging the smallest distance with itself doesn't lose it" {
  near = F64.from_bits(1)
  expect Distances.from_rows_averaged([[0.0, near], [near, 0.0]]).between(0, 1) == near
}

test "two directions give their exact mean, rounded once, at any scale" (there: u32, back: u32) {
  for unit in [F64.from_bits(1), 1.0, (2.0).powi(992)] {
    for signed in [unit, -unit] {
      rows: List<List<F64>> = [[0.0, F64(there) * signed], [F64(back) * signed, 0.0]]
      expect Distances.from_rows_averaged(rows).between(0, 1)
        == F64(Int(there) + back) / 2.0 * signed
    }
  }
}

test "search results give a known pair's distance in both directions, and none for another" {
  distances = five_searched()
  expect distances.item_count() == 5 and not distances.is_complete()
  expect distances.get(0, 4) == 4.0 and distances.between(4, 0) == 4.0
  expect distances.get(1, 3) is none and distances.get(3, 1) is none
  expect distances.get(3, 3) == 0.0
  expect distances.get(-1, 0) is none and distances.get(0, 5) is none
}

test "an item's partners start after it, whichever of the two gave the pair" {
  distances = five_searched()
  expect distances.partners_of(0) == [1, 2, 3, 4] and distances.partner_count(0) == 4
  expect distances.partners_of(3) == [4, 0] and distances.partner_count(3) == 2
}

test "results that hold every pair are the same as a matrix, whichever items gave them" (
  sample: Sample,
) {
  matrix = sample.distances()
  rows = List.filled_by(sample.item_count, a => {
    List.filled_by(sample.item_count, item => Candidate { item, distance: matrix.between(a, item) })
  })

  expect Distances.from_results(rows) == matrix
  expect Distances.from_results(List.filled_by(rows.size, a => copy rows[a][a + 1..])) == matrix
  expect Distances.from_results(List.filled_by(rows.size, a => rows[a][..a].reversed())) == matrix
}

test "results that hold every pair give the matrix's answers" {
  rows = five_rows()
  is_whole = each(true, false)
  results = List.filled_by(5, owner => {
    List
      .filled_by(5, item => Candidate { item, distance: rows[owner][item] })
      .filter(given => is_whole or given.item > owner)
  })

  matrix = Distances.from_rows(rows)
  searched = Distances.from_results(results)
  options = Options { list_size: 1 }
  matches = matches_of([(4, 3)])
  report = hubness.analyze(searched, options, matches)
  expect report == hubness.analyze(matrix, options, matches)
  expect report.matches_out_of_reach == 0
  expect report.best().adjustment.rerank(query_for_five())[0].item == 4
  for method in Method.all {
    expect hubness.correct(searched, method, options) == hubness.correct(matrix, method, options)
  }
}
