// How adjustments are saved, and which saved ones are read.

import bytes
import codec
import hubness { Method, Options }
import json
import ./adjustment { Adjustment, of_model }
import ./checks { expect_scores_near }
import ./distances { Distances }
import ./lists
import ./plain { row_of }
import ./samples {
  Sample, fitted, five_searched, noisy_pairs, on_line, query_for_five, shortlist_for_five,
  without_last,
}

test "a saved adjustment reranks as it did before" {
  all = noisy_pairs(6, 3)
  adjustment = fitted(each(Method.all), without_last(all), 4)
  query = row_of(11, all)
  expect json.decode<Adjustment>(json.encode(adjustment)).rerank(query) == adjustment.rerank(query)
  from_bytes = bytes.try_decode<Adjustment>(bytes.encode(adjustment)) else panic("unreadable")
  expect from_bytes.rerank(query) == adjustment.rerank(query)
}

test "every adjustment that's fitted can be read back" (sample: Sample) {
  for method in Method.all {
    adjustment = fitted(method, sample.distances(), sample.list_size())
    expect json.try_decode<Adjustment>(json.encode(adjustment)) == adjustment
    expect bytes.try_decode<Adjustment>(bytes.encode(adjustment)) == adjustment
  }
}

test "every adjustment that's fitted to search results can be read back" (sample: Sample) {
  distances = Distances.from_results(sample.results())
  for method in Method.all {
    adjustment = fitted(method, distances, sample.size_for(distances))
    expect json.try_decode<Adjustment>(json.encode(adjustment)) == adjustment
    expect bytes.try_decode<Adjustment>(bytes.encode(adjustment)) == adjustment
  }
}

// The adjustment of the five search results, after it's been saved and read back in both formats.
fn read_back(method: Method) -> Adjustment {
  adjustment = fitted(method, five_searched(), 2)
  from_json = json.decode<Adjustment>(json.encode(adjustment))
  bytes.try_decode<Adjustment>(bytes.encode(from_json)) else panic("unreadable")
}

test "the saved adjustments of search results rerank a shortlist" {
  shortlist = shortlist_for_five()
  expect_scores_near(read_back(:local_scaling).rerank_shortlist(shortlist), [
    (4, -1.0 / 16.0),
    (0, 7.0 / 16.0),
    (3, 17.0 / 16.0),
  ])

  expect_scores_near(read_back(:mutual_proximity).rerank_shortlist(shortlist), [
    (4, 9.0 / 25.0),
    (0, 3.0 / 5.0),
    (3, 16.0 / 25.0),
  ])

  expect_scores_near(read_back(:shared_reciprocal).rerank_shortlist(shortlist), [
    (4, 1.0 / 3.0),
    (3, 2.0 / 3.0),
    (0, 1.0),
  ])
}

test "a saved adjustment still takes an item's non-partners to be farther than any query" {
  expect_scores_near(read_back(:mutual_proximity).rerank(query_for_five()), [
    (4, 9.0 / 25.0),
    (0, 3.0 / 5.0),
    (3, 16.0 / 25.0),
    (1, 22.0 / 25.0),
    (2, 22.0 / 25.0),
  ])
}

// The first release wrote these, for the same collection.
table saved_as_json(method: Method) -> Str {
  :local_scaling     => `{"model":{"local_scaling":{"neighborhood":2,"spacings":[2,1.5,2.5,5]}}}`
  :mutual_proximity  => `{"model":{"mutual_proximity":{"rows":[[1,3,7],[1,2,6],[2,3,4],[4,6,7]]}}}`
  :shared_reciprocal => `{"model":{"shared_reciprocal":{"neighborhood":2,"radii":[3,2,3,6],"circles":[[1,2,0],[0,2,1],[1,0,2],[3]]}}}`
}

const circles_saved_as_hex = "81d1d6c12fda831167ceb72aff02f104"
  + "0000000000000840000000000000004000000000000008400000000000001840"
  + "644301020043000201430100024103"

test "what the first release saved is still read" {
  distances = on_line([0.0, 1.0, 3.0, 7.0])
  for method in Method.all {
    expect json.decode<Adjustment>(saved_as_json(method)) == fitted(method, distances, 2)
  }

  saved = codec.from_hex(circles_saved_as_hex) else panic("not hex")
  expect bytes.try_decode<Adjustment>(saved) == fitted(:shared_reciprocal, distances, 2)
}

test "what the first release saved tells its neighborhood" {
  expect Method.all.map(method => json.decode<Adjustment>(saved_as_json(method)).neighborhood())
    == [2, none, 2]

  saved = codec.from_hex(circles_saved_as_hex) else panic("not hex")
  expect bytes.try_decode<Adjustment>(saved)?.neighborhood() == 2
}

test "circles are still written as the first release wrote them, so it can read them" {
  adjustment = fitted(:shared_reciprocal, on_line([0.0, 1.0, 3.0, 7.0]), 2)
  expect json.encode(adjustment) == saved_as_json(:shared_reciprocal)
  expect codec.hex(bytes.encode(adjustment)) == circles_saved_as_hex
}

// The last release before search results wrote this, for the same collection.
const rows_saved_as_hex = "81d1d6c1983281af9964"
  + "f103000000000000f03f00000000000008400000000000001c40"
  + "f103000000000000f03f00000000000000400000000000001840"
  + "f103000000000000004000000000000008400000000000001040"
  + "f103000000000000104000000000000018400000000000001c40"

test "a matrix's mutual proximity is still read and written as it was" {
  adjustment = fitted(:mutual_proximity, on_line([0.0, 1.0, 3.0, 7.0]), 2)
  expect json.encode(adjustment) == saved_as_json(:mutual_proximity)
  saved = bytes.encode(adjustment)
  expect codec.hex(saved) == rows_saved_as_hex and bytes.try_decode<Adjustment>(saved) == adjustment
}

test "mutual proximity for search results is saved with its counts of non-partners" {
  adjustment = fitted(:mutual_proximity, five_searched(), 2)
  saved = `{"model":{"partial_proximity":{"rows":[[1,2,3,4],[1,6],[2,6],[3,5],[4,5]],`
    + `"non_partner_counts":[0,2,2,2,2]}}}`
  expect json.encode(adjustment) == saved and json.decode<Adjustment>(saved) == adjustment
}

test "the original outcome's adjustment is saved as its number of items" {
  adjustment = hubness.analyze(five_searched(), Options { list_size: 1 }).original.adjustment
  as_json = `{"model":{"uncorrected":5}}`
  expect json.encode(adjustment) == as_json and json.decode<Adjustment>(as_json) == adjustment

  as_bytes = bytes.encode(adjustment)
  expect codec.hex(as_bytes) == "81d1d6c161e605"
  expect bytes.try_decode<Adjustment>(as_bytes) == adjustment
}

fn is_readable(model: Str) -> Bool {
  json.try_decode<Adjustment>("\{\"model\":{model}}") is not none
}

test "a saved adjustment whose parts don't fit together is refused" {
  scaling = `{"local_scaling":{"neighborhood":1,"spacings":[2,2]}}`
  expect is_readable(scaling) and not is_readable(scaling.replace(":1", ":0"))

  proximity = `{"mutual_proximity":{"rows":[[2],[2]]}}`
  expect is_readable(proximity) and not is_readable(proximity.replace("[2]]", "[]]"))

  reciprocal = `{"shared_reciprocal":{"neighborhood":1,"radii":[2,2],"circles":[[1,0],[0,1]]}}`
  expect is_readable(reciprocal)
  expect not is_readable(reciprocal.replace("[2,2]", "[2]"))
  expect not is_readable(reciprocal.replace("[0,1]", "[0,2]"))
}

test "a saved adjustment with a number that isn't finite is refused" {
  model = each(
    `{"local_scaling":{"neighborhood":1,"spacings":[X,2,2]}}`,
    `{"mutual_proximity":{"rows":[[X],[2]]}}`,
    `{"shared_reciprocal":{"neighborhood":1,"radii":[2,X],"circles":[[1,0],[0,1]]}}`,
  )

  expect is_readable(model.replace("X", "2"))
  expect not is_readable(model.replace("X", each(`"NaN"`, `"Infinity"`, `"-Infinity"`)))
}

fn reads_rows(rows: Str) -> Bool {
  is_readable(`{"mutual_proximity":{"rows":X}}`.replace("X", rows))
}

test reads_rows {
  "[[1,3],[1,2],[2,3]]" => true
  "[[1,1],[1,1],[1,1]]" => true
  "[[1,3],[1,2],[3,2]]" => false  // The last row is out of order.
  "[[]]"                => false
  "[]"                  => false
}

test "a matrix's mutual proximity still has to have whole rows" {
  expect not reads_rows("[[1,2],[1],[2]]")
}

fn reads_partial_rows(rows: Str, counts: Str) -> Bool {
  is_readable("\{\"partial_proximity\":\{\"rows\":{rows},\"non_partner_counts\":{counts}}}")
}

test reads_partial_rows {
  "[[1,2],[1],[2]]", "[0,1,1]"     => true
  "[[1],[1],[2]]", "[0,1,1]"       => false  // A row has lost a distance.
  "[[1,2],[1,2],[2]]", "[0,1,1]"   => false  // One has gained a distance.
  "[[1,2],[1]]", "[0,1]"           => false  // An item is missing.
  "[[1,2],[1],[2]]", "[0,1]"       => false  // A count is missing.
  "[[1,2],[1],[2]]", "[0,1,1,1]"   => false  // There's one too many.
  "[[1,2,3],[1],[2]]", "[-1,1,1]"  => false  // Item 0 has more partners than there are.
  "[[1],[1],[]]", "[1,1,2]"        => false  // Item 2 has none.
  "[[2,1],[1],[2]]", "[0,1,1]"     => false  // A row is out of order.
  `[[1,2],[1],["NaN"]]`, "[0,1,1]" => false
  "[]", "[]"                       => false
}

fn reads_circles(circles: Str) -> Bool {
  is_readable(
    `{"shared_reciprocal":{"neighborhood":1,"radii":[5,5,5],"circles":X}}`.replace("X", circles)
  )
}

test reads_circles {
  "[[1,0],[0,1],[2]]"     => true
  "[[2,2,2],[1],[]]"      => false  // This once put item 2 at -Infinity.
  "[[1,0],[0,1],[]]"      => false  // A circle is empty.
  "[[1],[0],[2]]"         => false  // Two lack their own items.
  "[[0,0],[1],[2]]"       => false  // One has an item twice.
  "[[1,0],[1],[2]]"       => false  // Item 1 doesn't return the listing.
  "[[1,2,0],[0,1],[0,2]]" => false  // Item 0 has more neighbors than a neighborhood holds.
}

test "bytes with any bit flipped are refused, or still give finite distances" {
  distances = each(on_line([0.0, 1.0, 2.5, 7.0]), five_searched())
  saved = bytes.encode(fitted(each(Method.all), distances, 2))
  var refused = 0
  for bit in 0..8 * saved.size {
    var damaged = copy saved
    damaged[bit / 8] ^= u8(1 << (bit % 8))
    if bytes.try_decode<Adjustment>(damaged) is some(adjustment) {
      ranked = adjustment.rerank(List.filled(adjustment.item_count(), 0.5))
      expect ranked.all(neighbor => neighbor.distance.is_finite())
    } else {
      refused += 1
    }
  }

  expect refused > 0
}

// Only the model, since correcting the collection's own distances is the slow part of a fit.
fn model_of(method: Method, distances: Distances, neighborhood: Int) -> SavedModel {
  require 1 <= neighborhood < distances.item_count()

  match method {
    :local_scaling =>
      :local_scaling(LocalScaling.fit(lists.find_lists(distances, distances, neighborhood)))
    :mutual_proximity => SavedModel.of_rows(mutual_proximity.fit(distances))
    :shared_reciprocal => :shared_reciprocal(SharedReciprocal.fit(distances, neighborhood))
  }
}

// A test's limit on its steps allows work for each pair of these items, and not for each triple.
test "saving and reading take work in proportion to what's saved, at the largest neighborhood" {
  distances = Distances.by(2000, (_, _) => 1.0)
  adjustment = of_model(model_of(each(Method.all), distances, 1999))
  expect bytes.try_decode<Adjustment>(bytes.encode(adjustment)) == adjustment
  expect json.try_decode<Adjustment>(json.encode(adjustment)) == adjustment
}

// A reader that searches a circle for each of its members runs out of the steps that a test gets.
test "large circles are read back without delay" {
  members = json.encode(List.filled_by(2000, item => item))
  radii = json.encode(List.filled(2000, 1.0))
  circles = List.filled(2000, members).join(",")
  saved = "\{\"neighborhood\":1999,\"radii\":{radii},\"circles\":[{circles}]}"
  expect json.decode<SharedReciprocal>(saved).item_count() == 2000
}
