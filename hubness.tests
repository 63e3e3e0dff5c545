import random
import ./src/checks { expect_copies_first }
import ./src/samples { Sample, copy_of, matches_of, noisy_pairs, on_line, star_with_far_points }

test "a list needs at least one neighbor, and can't need more than there are" {
  distances = on_line([0.0, 1.0, 3.0])
  expect neighbor_lists(distances, 2).items() == [[1, 2], [0, 2], [1, 0]]
  expect neighbor_lists(distances, 0) fails :bad_list_size(0, 3)
  expect neighbor_lists(distances, 3) fails :bad_list_size(3, 3)
  expect neighbor_lists(on_line([]), 1) fails :bad_list_size(1, 0)
}

test "a neighborhood has the same limits as a list" {
  distances = on_line([0.0, 1.0, 3.0])
  size = each(-1, 0, 3)
  expect correct(distances, :local_scaling, Options {
    list_size: 1,
    neighborhood: size,
  }) fails :bad_neighborhood(size, 3)

  expect correct(distances, :local_scaling, Options { list_size: size }) fails :bad_list_size(
    size,
    3,
  )
}

test "each correction evens out a collection with many features" {
  original = noisy_pairs(40, 1)
  before = Imbalance.of(neighbor_lists(original, 5))
  after = Imbalance.of(correct(original, each(Method.all), Options { list_size: 5 }).lists)
  expect after.surplus < before.surplus
}

// The package stores each pair once, so a lopsided formula would only show when the items are
// numbered the other way around.
test "a corrected distance doesn't depend on which of its items comes first" (seed: u8) {
  original = noisy_pairs(5, seed)
  reversed = Distances.by(10, (a, b) => original.between(9 - a, 9 - b))
  for method in Method.all {
    forward = correct(original, method, Options { list_size: 2 }).distances
    backward = correct(reversed, method, Options { list_size: 2 }).distances
    for a in 0..10 {
      for b in 0..10 {
        expect forward.between(a, b) == backward.between(9 - b, 9 - a)
      }
    }
  }
}

type Extreme = lowest | negative_zero | zero | tiniest | one | highest

fn Extreme.value(self) -> F64 {
  match self {
    :lowest => -F64.max_value()
    :negative_zero => -0.0
    :zero => 0.0
    :tiniest => F64.from_bits(1)
    :one => 1.0
    :highest => F64.max_value()
  }
}

test "corrected distances are finite for any finite input" (
  values: [Extreme; 10],
  query: [Extreme; 5],
  size_choice: u8,
) {
  original = Distances.by(5, (a, b) => values[b * (b - 1) / 2 + a].value())
  options = Options { list_size: 4, neighborhood: 1 + Int(size_choice) % 4 }
  for method in Method.all {
    corrected = correct(original, method, options)
    expect corrected.lists.neighbors.flatten().all(neighbor => neighbor.distance.is_finite())
    ranked = corrected.adjustment.rerank(query.map(extreme => extreme.value()))
    expect ranked.all(neighbor => neighbor.distance.is_finite())
  }
}

test "a known match has to name two different items of the collection" {
  (item, partner) = each((1, 1), (-1, 0), (3, 0), (0, -1), (0, 3))
  expect analyze(on_line([0.0, 1.0, 3.0]), Options { list_size: 1 }, matches_of([
    (item, partner),
  ])) fails :bad_match(item, partner)
}

test "with the default options and no matches, the imbalance alone decides" {
  report = analyze(noisy_pairs(30, 2))
  expect report.best().lists.list_size == 10 and report.best().matches_found == 0
  expect report.best().imbalance.surplus
    == report.corrections.map(outcome => outcome.imbalance.surplus).min()
}

test "a report names the hubs of a small collection, in corrected lists too" {
  report = analyze(star_with_far_points(21, 18))
  expect report.original.imbalance.hubs == [0] and report.recommended() is none

  scaled = report.corrections[0]
  expect scaled.method == :local_scaling
  expect [19, 20, 0].map(item => scaled.imbalance.appearances[item]) == [19, 19, 18]
  expect scaled.imbalance.hubs == [19, 20, 0]
}

test "a report has what each correction gives by itself" (sample: Sample) {
  distances = sample.distances()
  options = Options { list_size: sample.list_size() }
  report = analyze(distances, options)
  expect report.original.imbalance.appearances
    == Imbalance.of(neighbor_lists(distances, options.list_size)).appearances
  query = copy_of(0, distances)
  for at, method in Method.all {
    alone = correct(distances, method, options)
    outcome = report.corrections[at]
    expect outcome.lists.neighbors == alone.lists.neighbors
    expect outcome.imbalance.appearances == Imbalance.of(alone.lists).appearances
    expect outcome.adjustment.rerank(query) == alone.adjustment.rerank(query)
  }
}

test "the default neighborhood is twice the list size, or all the other items" {
  (list_size, neighborhood) = each((2, 4), (6, 9))
  distances = noisy_pairs(5, 1)
  expect correct(distances, :local_scaling, Options { list_size }).lists.neighbors
    == correct(distances, :local_scaling, Options { list_size, neighborhood }).lists.neighbors
}

test "numbering the items another way changes no corrected distance" (
  sample: Sample,
  query_levels: [u8; 24],
  seed: u32,
) {
  count = sample.item_count
  original = sample.distances()
  query = sample.query(query_levels)
  var rng = random.new(seed), was = List.filled_by(count, item => item)
  rng.shuffle(edit was)
  renumbered = Distances.by(count, (a, b) => original.between(was[a], was[b]))
  options = Options { list_size: 1, neighborhood: sample.list_size() }
  for method in Method.all {
    before = correct(original, method, options)
    after = correct(renumbered, method, options)
    expect after.distances
      == Distances.by(count, (a, b) => before.distances.between(was[a], was[b]))

    by_item = before.adjustment.rerank(query).sorted_by(neighbor => neighbor.item)
    for neighbor in after.adjustment.rerank(was.map(item => query[item])) {
      expect neighbor.distance == by_item[was[neighbor.item]].distance
    }
  }
}

// This squeezes a sample's distances onto consecutive F64s, so a margin of any size would show.
test "the corrections that go by rank tell apart distances that differ however slightly" (
  sample: Sample,
  query_levels: [u8; 24],
) {
  count = sample.item_count
  wide = sample.distances()
  query = sample.query(query_levels)
  options = Options { list_size: 1, neighborhood: sample.list_size() }
  for lowest in [-1e300, -1.0, -F64.from_bits(2), 1e-9, 1.0, 1e300] {
    var steps: List<F64> = [lowest]
    for at in 1..sample.level_count { steps.push(steps[at - 1].nextafter(F64.max_value())) }
    narrow = Distances.by(count, (a, b) => squeezed(wide.between(a, b), steps))
    for method in [Method.mutual_proximity, Method.shared_reciprocal] {
      before = correct(wide, method, options)
      after = correct(narrow, method, options)
      expect after.distances == before.distances
      expect after.adjustment.rerank(query.map(distance => squeezed(distance, steps)))
        == before.adjustment.rerank(query).map(neighbor => Neighbor {
          ..neighbor,
          original_distance: squeezed(neighbor.original_distance, steps),
        })
    }
  }
}

// A sample's distances are whole numbers from -2.
fn squeezed(distance: F64, steps: [F64]) -> F64 {
  steps[(distance.to_int() else panic("not a whole number")) + 2]
}

test "nothing comes before an exact copy, in a list or for a query" (sample: Sample) {
  original = sample.on_grid()
  options = Options { list_size: sample.item_count - 1, neighborhood: sample.list_size() }
  for method in Method.all {
    corrected = correct(original, method, options)
    for item, list in corrected.lists.neighbors {
      query = copy_of(item, original)
      copy_count = query.count(distance => distance == 0.0) - 1
      expect_copies_first(list, copy_count)
      expect_copies_first(corrected.adjustment.rerank(query), copy_count + 1)
    }
  }
}
