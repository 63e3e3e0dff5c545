// Shows README.md's limits, and that following its advice gives what it promises.

import hubness { Adjustment, Candidate, Distances, Imbalance, Method, Neighbor, Options }
import math
import random
import ../src/checks { expect_copies_first, items_of, scores }
import ../src/samples { Sample, candidates_of, copy_of, five_as_matrix, on_line, results_of }

test "blank items are all named as hubs only once they're shuffled" {
  var rng = random.new(1), is_blank = List.filled_by(1030, item => item >= 1000)
  expect hubs_among(is_blank) == List.filled_by(10, at => 1000 + at)
  rng.shuffle(edit is_blank)
  hubs = hubs_among(is_blank)
  expect hubs.size == 30 and hubs.all(hub => is_blank[hub])
}

// Blank items are at 0 from each other and at 1 from the rest, which are 2 apart.
fn hubs_among(is_blank: [Bool]) -> List<Int> {
  distances = Distances.by(is_blank.size, (a, b) => F64(2 - Int(is_blank[a]) - Int(is_blank[b])))
  Imbalance.of(hubness.neighbor_lists(distances)).hubs
}

test "an exact copy comes first in local scaling, unless the distances are squared" {
  (power, first) = each((1, 0), (2, 1))
  positions = [0.0, 1.0, -10.0]
  distances = Distances.by(3, (a, b) => (positions[a] - positions[b]).abs().powi(power))
  adjustment = hubness.correct(distances, :local_scaling, Options { list_size: 1 }).adjustment
  expect adjustment.rerank(positions.map(position => position.abs().powi(power)))[0].item == first
}

// What README.md says to pass for a cosine.
fn distance_for(cosine: F64) -> F64 { max(2.0 - 2.0 * cosine, 0.0).sqrt() }

// How local scaling ranks directions at 0, 20, 40 and 50 degrees, for a query at 40.
fn rank_directions(measure: fn(F64) -> F64) -> List<Int> {
  angles = [0.0, 20.0, 40.0, 50.0].map(degrees => degrees.to_radians())
  distances = Distances.by(4, (a, b) => measure((angles[a] - angles[b]).cos()))
  adjustment = hubness.correct(distances, :local_scaling, Options { list_size: 1 }).adjustment
  items_of(adjustment.rerank(angles.map(angle => measure((angle - angles[2]).cos()))))
}

test "by the recipe for cosines, a query's copy comes first among four directions" {
  expect rank_directions(distance_for) == [2, 3, 1, 0]
}

test "a negated cosine, or one minus it, lets local scaling put another item above a copy" {
  expect rank_directions(cosine => -cosine) == [3, 2, 1, 0]
  expect rank_directions(cosine => 1.0 - cosine) == [3, 2, 1, 0]
}

test "the recipe gives 0 for a cosine that's rounded above 1" {
  expect distance_for(1.0000000000000002) == 0.0
}

test "the recipe doesn't make a zero vector, which has no cosine, a copy of everything" {
  expect Distances.by(2, (_, _) => distance_for(cosine_of([0.0], [1.0]))) fails :not_finite(0, 1)
}

fn dot(a: [F64], b: [F64]) -> F64 { math.sum_of_pairs(a, b, (x, y) => x * y) }

// Rounding often puts a vector's cosine with itself just above 1, or just below.
fn cosine_of(a: [F64], b: [F64]) -> F64 { dot(a, b) / (dot(a, a).sqrt() * dot(b, b).sqrt()) }

test "by the recipe for cosines, a query's copy comes first among any vectors" (sample: Sample) {
  var rng = random.new(sample.seed)
  feature_count = 2 + sample.level_count % 8
  vectors = List.filled_by(sample.item_count, _ => List.filled_by(feature_count, _ => rng.normal()))
  distances = Distances.by(vectors.size, (a, b) => distance_for(cosine_of(vectors[a], vectors[b])))
  options = Options { list_size: 1, neighborhood: sample.list_size() }
  for method in Method.all {
    adjustment = hubness.correct(distances, method, options).adjustment
    for item, vector in vectors {
      query = vectors.map(other => distance_for(cosine_of(vector, other)))
      expect adjustment.rerank(query)[0].item == item
    }
  }
}

// What an exact index returns: the `count` smallest of `distances`. Ties go by `order`.
fn search(distances: [F64], count: Int, order: [Int]) -> List<Candidate> {
  found = order.map(item => Candidate { item, distance: distances[item] })
  copy found.sorted_by(given => given.distance).first_items(count)
}

fn all_items(distances: Distances) -> List<Int> {
  List.filled_by(distances.item_count(), item => item)
}

// How many results README.md says to ask for, from an index that counts the item itself.
// `most_copies` is the most that any item has.
fn results_to_fetch(neighborhood: Int, most_copies: Int) -> Int {
  max(neighborhood, most_copies) + 2
}

test "an item outranks exact copies, unless it found them all" {
  // Items 0 to 3 are copies, and item 4 is at 1 from them.
  (found_count, first) = each((1, 4), (4, 1))
  distances = Distances.from_results(results_of([
    [],
    [(0, 0.0)],
    [(0, 0.0), (1, 0.0)],
    [(0, 0.0), (1, 0.0), (2, 0.0)],
    List.filled_by(found_count, item => (item, 1.0)),
    [(6, 1.0)],
    [],
  ]))

  lists = hubness.correct(distances, :mutual_proximity, Options { list_size: 1 }).lists
  expect lists.items()[0] == [first]
}

// Items 2 and 5 are twins, and the neighborhood is 4.
fn list_of_twin(result_count: Int) -> List<Int> {
  all = on_line([2.0, 18.0, 11.0, 23.0, 23.0, 11.0, 20.0, 7.0])
  results = all_items(all).map(item => search(copy_of(item, all), result_count, all_items(all)))
  distances = Distances.from_results(results)
  hubness.correct(distances, :shared_reciprocal, Options { list_size: 2 }).lists.items()[5]
}

test "with the results that are advised, an item lists its twin first" {
  expect list_of_twin(results_to_fetch(4, 1)) == [2, 7]
}

test "five results aren't enough for a neighborhood of 4, if the item itself is one" {
  expect list_of_twin(6) == [2, 7] and list_of_twin(5) == [7, 2]
}

test "an item with no copies of its own needs enough results for another's" {
  // Items 0 to 9 are copies. Item 11 is at 2 from them, and finds just three unless it gets more.
  all = on_line(List.filled(10, 0.0) + [-1.0, 2.0] + List.filled_by(8, at => 100.0 + F64(at)))
  (copies_allowed_for, first) = each((0, 11), (9, 1))
  distances = Distances.from_results(all_items(all).map(item => {
    count = results_to_fetch(2, if item == 11 { copies_allowed_for } else { 9 })
    search(copy_of(item, all), count, all_items(all))
  }))

  lists = hubness.correct(distances, :mutual_proximity, Options { list_size: 1 }).lists
  expect lists.items()[0] == [first]
}

test "an index that misses one near pair can put a copy second, though it returns all the rest" {
  // Items 0 and 2 miss each other, but the query finds them both.
  all = on_line([0.0, 1.0, 2.0, 10.0, 11.0, 12.0])
  missed = [(0, 2), (2, 0)]
  distances = Distances.from_results(all_items(all).map(item => {
    search(copy_of(item, all), 6, all_items(all))
      .filter(given => not missed.has((item, given.item)))
  }))

  adjustment = hubness.correct(distances, :shared_reciprocal, Options { list_size: 1 }).adjustment
  expect items_of(adjustment.rerank(copy_of(0, all)))[..2] == [1, 0]
}

// How long README.md says that a shortlist has to be.
fn shortlist_size(adjustment: Adjustment) -> Int { (adjustment.neighborhood() else 0) + 2 }

test "a shortlist that's no longer than the neighborhood is accepted, but can put a copy second" {
  distances = on_line([3.0, 10.0, 11.0, 19.0])
  adjustment = hubness.correct(distances, :shared_reciprocal, Options { list_size: 1 }).adjustment
  shortlist = candidates_of([(1, 0.0), (2, 1.0), (0, 7.0)])
  expect scores(adjustment.rerank_shortlist(shortlist)) == [(1, 0.0), (2, 0.25), (0, 0.25)]
  expect scores(adjustment.rerank_shortlist(shortlist[..2])) == [(2, 0.0), (1, 0.25)]
}

test "a shortlist that's just one longer than the neighborhood can put a copy second, in a tie" {
  // Items 2 and 3 tie for the query's third place.
  all = on_line([0.0, 1.0, 2.0, -2.0])
  adjustment = hubness.correct(all, :shared_reciprocal, Options { list_size: 1 }).adjustment
  expect adjustment.neighborhood() == 2
  (size, first) = each((3, 1), (shortlist_size(adjustment), 0))
  expect adjustment.rerank_shortlist(search(copy_of(0, all), size, all_items(all)))[0].item == first
}

// A grid has many copies and ties, and the index settles each search's ties in a new way.
test "with the results and shortlists that are advised, nothing comes before a copy" (
  sample: Sample,
) {
  all = sample.on_grid()
  var rng = random.new(sample.seed), order = all_items(all)
  copy_counts = order.map(item => copy_of(item, all).count(distance => distance == 0.0) - 1)
  most_copies = copy_counts.max() else panic("a sample has items")
  most_extra = Int(sample.size_choice) % 3  // Fetching more for some items does no harm.
  for neighborhood in 1..sample.item_count {
    results = List.filled_by(sample.item_count, item => {
      rng.shuffle(edit order)
      count = results_to_fetch(neighborhood, most_copies) + rng.below(most_extra + 1)
      search(copy_of(item, all), count, order)
    })

    options = Options { list_size: neighborhood, neighborhood }
    for method in Method.all {
      corrected = hubness.correct(Distances.from_results(results), method, options)
      for item, list in corrected.lists.neighbors {
        expect_copies_first(list, copy_counts[item])

        rng.shuffle(edit order)
        query = copy_of(item, all)
        shortlist = search(query, shortlist_size(corrected.adjustment), order)
        expect_copies_first(corrected.adjustment.rerank(query), copy_counts[item] + 1)
        expect_copies_first(corrected.adjustment.rerank_shortlist(shortlist), copy_counts[item] + 1)
      }
    }
  }
}

// README.md says to leave out the items that can't be reached.
fn reachable(distances: [F64?]) -> List<Candidate> {
  var found = List<Candidate>()
  for item, given in distances {
    if given is some(distance) { found.push(Candidate { item, distance }) }
  }

  found
}

// Local scaling for README.md's first matrix, in which item 0 is the hub.
fn scaling_with_a_hub() -> Adjustment {
  distances = five_as_matrix()
  hubness.correct(distances, :local_scaling, Options { list_size: 1, neighborhood: 3 }).adjustment
}

test "a query that can't reach some items is still corrected for the hub" {
  ranked = scaling_with_a_hub().rerank_shortlist(reachable([3.5, none, none, none, 4.0]))
  expect scores(ranked) == [(4, -7.0 / 16.0), (0, 5.0 / 16.0)]
}

test "a huge number for the items that a query can't reach brings the hub back" {
  (far, first) = each((9.0, 4), (1_000_000.0, 4), (3.4e38, 0))
  expect scaling_with_a_hub().rerank([3.5, far, far, far, 4.0])[0].item == first
}

test "a large number for unreachable pairs puts a remote item first, and leaving them out doesn't" {
  // Item 3 only reaches item 0, and is far from it.
  rows: List<List<F64?>> = [
    [0.0, 1.0, 2.0, 50.0],
    [1.0, 0.0, 1.0, none],
    [2.0, 1.0, 0.0, none],
    [50.0, none, none, 0.0],
  ]

  options = Options { list_size: 1 }
  far = each(1_000_000.0, 3.4e38)
  filled = Distances.by(4, (a, b) => rows[a][b] else far)
  expect hubness.correct(filled, :local_scaling, options).lists.items()[0] == [3]

  left_out = Distances.from_results(rows.map(row => reachable(row)))
  expect hubness.correct(left_out, :local_scaling, options).lists.items()[0] == [1]
}

// A sample's distances are under 200, so 1000 is farther, and too small to round them away.
test "the items that a query can reach are in the order that they'd have if the rest were just far" (
  sample: Sample,
  query_levels: [u8?; 24],
) {
  query = query_levels[..sample.item_count].map(
    given => given.map(level => F64(Int(level) % sample.level_count))
  )
  options = Options { list_size: 1, neighborhood: sample.list_size() }
  for method in Method.all {
    adjustment = hubness.correct(sample.distances(), method, options).adjustment
    far = adjustment.rerank(query.map(distance => distance else 1000.0))
    expect items_of(adjustment.rerank_shortlist(reachable(query)))
      == items_of(far).filter(item => query[item] is not none)
  }
}
