import hubness { Options }
import ./checks { expect_of_five, items_of, scores }
import ./lists { find_lists }
import ./plain { lists_by, row_of }
import ./samples { Sample, fitted, five_searched, last_found_nothing, on_line, without_last }

fn corrected(original: Distances, neighborhood: Int) -> Distances {
  require 1 <= neighborhood < original.item_count()

  LocalScaling.fit(find_lists(original, original, neighborhood)).correct(original)
}

test "a distance is judged against the spacing at its two ends" {
  // The spacings are 2, 1.5, 2.5 and 5.
  distances = corrected(on_line([0.0, 1.0, 3.0, 7.0]), 2)
  expect distances.between(0, 1) == (1.0 - 1.75) / 2.0
  expect distances.between(3, 0) == (7.0 - 3.5) / 2.0
}

test "an item beside a clump of duplicates stays nearest to them" {
  distances = corrected(on_line([0.0, 0.0, 0.0, 0.1, 5.0, 9.0]), 2)
  expect distances.between(3, 0) < distances.between(3, 4)
}

test "it agrees with the formula" (sample: Sample) {
  original = sample.distances()
  size = sample.list_size()
  distances = corrected(original, size)
  means =
    List.filled_by(sample.item_count, a => row_of(a, original).sorted()[..size].sum() / F64(size))
  for a in 0..sample.item_count {
    for b in 0..sample.item_count {
      csls = 2.0 * original.between(a, b) - means[a] - means[b]
      expect a == b or (distances.between(a, b) - csls / 4.0).abs() < 1e-9
    }
  }
}

test "rounding doesn't settle a tie between thirds" {
  // Item 1 is at -2/3 from both item 0 and item 2, and item 2 was the nearer.
  original = on_line([0.0, 3.0, 5.0, 8.0])
  distances = corrected(original, 3)
  expect distances.between(1, 0) == -2.0 / 3.0 and distances.between(1, 2) == -2.0 / 3.0
  expect find_lists(distances, original, 1).items()[1] == [2]
}

fn whole(number: F64) -> Int { number.to_int() else panic("a sample has whole numbers") }

// The formula in whole numbers, before it's divided and without the owner's own spacing. Neither
// of those changes the order.
fn exact_score(distance: F64, item: Int, original: Distances, neighborhood: Int) -> Int {
  2 * neighborhood * whole(distance)
    - row_of(item, original).sorted()[..neighborhood].sum(near => whole(near))
}

// A sample's distances can be moved up to the limit that NOTES.md gives, or be eighths.
table Units | offset: F64    | unit: F64 {
  small     | 0.0            | 1.0
  large     | 999_999_000.0  | 1.0
  negative  | -999_999_000.0 | 1.0
  eighths   | 0.0            | 0.125
}

fn Units.of(self, distance: F64) -> F64 { @offset + distance * @unit }

fn Units.of_all(self, distances: Distances) -> Distances {
  Distances.by(distances.item_count(), (a, b) => @of(distances.between(a, b)))
}

test "the lists are those that exact arithmetic gives" (sample: Sample, units: Units) {
  plain = sample.distances()
  original = units.of_all(plain)
  size = sample.list_size()
  expect find_lists(corrected(original, size), original, sample.item_count - 1).items() == lists_by(
    plain,
    sample.item_count - 1,
    (a, b) => exact_score(plain.between(a, b), b, plain, size),
  )
}

test "a query is judged by its own spacing and each item's" {
  // The items' spacings are 2, 1.5, 2.5 and 5. The query is at 4.75, so its spacing is 2.
  ranked = fitted(:local_scaling, on_line([0.0, 1.0, 3.0, 7.0]), 2).rerank([4.75, 3.75, 1.75, 2.25])
  expect scores(ranked) == [(3, -0.625), (2, -0.25), (1, 1.0), (0, 1.375)]
  expect ranked[0].original_distance == 2.25
}

test "a query gets the formula's distances" (sample: Sample, size_choice: u8) {
  all = sample.distances()
  count = sample.item_count - 1
  if count < 2 { return }
  original = without_last(all)
  size = 1 + Int(size_choice) % (count - 1)
  query = row_of(count, all)
  for neighbor in fitted(:local_scaling, original, size).rerank(query) {
    totals = query.sorted()[..size].sum() + row_of(neighbor.item, original).sorted()[..size].sum()
    csls = 2.0 * query[neighbor.item] - totals / F64(size)
    expect (neighbor.distance - csls / 4.0).abs() < 1e-9
  }
}

test "a tie is kept in a report, and for a query" {
  options = Options { list_size: 1, neighborhood: 3 }
  outcome = hubness.analyze(on_line([0.0, 3.0, 5.0, 8.0]), options).corrections[0]
  expect outcome.lists.items() == [[1], [2], [1], [2]]

  // Items 0 and 1 have spacings of 16/3 and 10/3, so a query that's 1 nearer to item 1 ties them.
  ranked = outcome.adjustment.rerank([2.0, 1.0, 3.0, 6.0])
  expect items_of(ranked) == [1, 0, 2, 3]
  expect ranked[0].distance == ranked[1].distance
}

test "a query's distances compare as they do in exact arithmetic" (
  sample: Sample,
  units: Units,
  query: List<u8>,
) {
  plain = sample.distances()
  original = units.of_all(plain)
  size = sample.list_size()

  // The shortlist may be shorter than the neighborhood.
  given = query.first_items(sample.item_count).map(level => F64(Int(level) % sample.level_count))
  if given.is_empty() { return }
  candidates = List
    .filled_by(given.size, item => Candidate { item, distance: units.of(given[item]) })
    .sorted_by(candidate => candidate.distance)
  distances = LocalScaling.fit(find_lists(original, original, size)).correct_query(candidates)
  scores =
    candidates.map(candidate => exact_score(given[candidate.item], candidate.item, plain, size))
  for a in 0..given.size {
    for b in 0..given.size {
      expect (distances[a] < distances[b]) == (scores[a] < scores[b])
    }
  }
}

test "a total comes back from its mean" (total: i32, size_choice: u16) {
  size = F64(size_choice) + 1.0
  for scale in [1.0, 0.125, 500_001.0] {
    expect total_of(F64(total) * scale / size, size) == F64(total) * scale
  }
}

test "a total is exact where multiplying isn't, and loses no digits of other numbers" {
  expect 1.0 / 49.0 * 49.0 != 1.0 and total_of(1.0 / 49.0, 49.0) == 1.0
  expect total_of(0.1, 1.0) == 0.1
}

test "distances whose totals overflow follow the same formula" {
  // These are the points of the first test, so the spacings are 2, 1.5, 2.5 and 5 units.
  unit = (2.0).powi(1021)
  distances = corrected(on_line([0.0, unit, 3.0 * unit, 7.0 * unit]), 2)
  expect distances.between(0, 1) == (1.0 - 1.75) / 2.0 * unit
  expect distances.between(3, 0) == (7.0 - 3.5) / 2.0 * unit
}

test "search results get a distance for each known pair, and for no other" {
  expect_of_five(corrected(five_searched(), 2), [-0.75, -0.375, 0.125, 0.5, 1.125, 0.375])
}

test "a spacing counts the partners that an item didn't find" {
  original = Distances.from_results(last_found_nothing())
  expect corrected(original, 2).get(0, 1) == -0.5
}

test "the lists of search results are those that exact arithmetic gives" (sample: Sample) {
  original = Distances.from_results(sample.results())
  size = sample.size_for(original)
  expect find_lists(corrected(original, size), original, size).items()
    == lists_by(original, size, (a, b) => exact_score(original.between(a, b), b, original, size))
}
