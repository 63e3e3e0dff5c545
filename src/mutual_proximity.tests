import hubness { Candidate, Options }
import ./checks { expect_of_five, expect_scores_near }
import ./lists { find_lists }
import ./plain { lists_by, row_of }
import ./samples {
  Sample, everyone_found_item_2, fitted, five_as_matrix, five_rows, five_searched, on_line,
  query_for_five, without_last,
}

fn corrected(original: Distances) -> Distances {
  require original.item_count() >= 2

  correct(fit(original), original)
}

test "a pair is near only if each item ranks the other well" {
  distances = corrected(on_line([0.0, 1.0, 3.0, 7.0, 15.0]))
  expect distances.between(0, 1) == 0.0     // First and first.
  expect distances.between(1, 2) == 0.25    // Second and first.
  expect distances.between(3, 4) == 0.75    // Last and first.
  expect distances.between(0, 4) == 0.9375  // Last and last.
}

test "a specific match rises above a hub" {
  // Item 0 is nearest to everything, but it ranks item 4 last. Items 3 and 4 are a match.
  original = Distances.by(5, (a, b) => if a == 0 { F64(b) } else if a == 3 { 5.0 } else { 9.0 })
  distances = corrected(original)
  expect original.between(4, 0) < original.between(4, 3)
  expect distances.between(4, 3) < distances.between(4, 0)
}

test "two items are each other's nearest" {
  expect corrected(on_line([0.0, 8.0])).between(0, 1) == 0.0
}

test "it agrees with counting the farther items" (sample: Sample) {
  original = sample.distances()
  distances = corrected(original)
  for b in 0..sample.item_count {
    for a in 0..b {
      distance = original.between(a, b)
      shares = [a, b].map(item => {
        F64(1 + row_of(item, original).count(other => other > distance))
          / F64(sample.item_count - 1)
      })

      expect (distances.between(a, b) - (1.0 - shares[0] * shares[1])).abs() < 1e-12
    }
  }
}

test "the lists are those that exact arithmetic gives" (sample: Sample) {
  original = sample.distances()
  expect find_lists(corrected(original), original, sample.item_count - 1).items()
    == lists_by(original, sample.item_count - 1, (a, b) => {
      counts = [a, b].map(
        item => 1 + row_of(item, original).count(other => other > original.between(a, b))
      )
      0 - counts[0] * counts[1]
    })
}

test "an item's non-partners all count as farther" {
  expect_of_five(corrected(five_searched()), [0.0, 0.25, 0.5, 0.75, 7.0 / 16.0, 7.0 / 16.0])
}

test "partners that tie don't count as farther, whichever of them gave their pairs" {
  original = Distances.from_results(everyone_found_item_2())
  distances = corrected(original)
  expect [0, 1, 3].all(item => distances.between(item, 2).is_near(2.0 / 3.0, 1e-15))
}

test "with every pair known, going pair by pair gives the same distances" (sample: Sample) {
  original = sample.distances()
  rows = fit(original)
  expect correct_pair_by_pair(rows, original) == correct_row_by_row(rows, original)
}

test "the neighborhood has no effect" (sample: Sample) {
  distances = sample.distances()
  expect hubness.correct(distances, :mutual_proximity, Options {
    list_size: 1,
    neighborhood: sample.list_size(),
  }).distances
    == hubness.correct(distances, :mutual_proximity, Options {
      list_size: 1,
      neighborhood: 1,
    }).distances
}

test "a query gets what it would get in the collection" (sample: Sample) {
  query = sample.item_count - 1
  if query < 2 { return }
  all = sample.distances()
  joined = hubness.correct(all, :mutual_proximity, Options { list_size: 1 }).distances
  adjustment = fitted(:mutual_proximity, without_last(all), 1)
  for neighbor in adjustment.rerank(row_of(query, all)) {
    expect neighbor.distance == joined.between(query, neighbor.item)
  }
}

test "one unknown pair counts as farther for its two items, in the collection and for a query" {
  results = List.filled_by(5, owner => {
    List
      .filled_by(5, item => Candidate { item, distance: five_rows()[owner][item] })
      .filter(given => not [(1, 2), (2, 1)].has((owner, given.item)))
  })

  options = Options { list_size: 1 }
  searched = hubness.correct(Distances.from_results(results), :mutual_proximity, options)
  expect searched.distances.get(1, 2) is none
  expect searched.distances.get(1, 3) == 7.0 / 8.0 and searched.distances.get(3, 4) == 7.0 / 16.0

  nearest = [(4, 9.0 / 25.0), (0, 3.0 / 5.0), (3, 16.0 / 25.0)]
  expect_scores_near(
    searched.adjustment.rerank(query_for_five()),
    nearest + [(1, 23.0 / 25.0), (2, 23.0 / 25.0)],
  )

  whole = hubness.correct(five_as_matrix(), :mutual_proximity, options)
  expect whole.distances.get(1, 3) == 15.0 / 16.0
  expect_scores_near(
    whole.adjustment.rerank(query_for_five()),
    nearest + [(1, 24.0 / 25.0), (2, 24.0 / 25.0)],
  )
}
