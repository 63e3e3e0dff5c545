// The rules that hold for every method. Each formula is tested with its method.

import hubness { Candidate, Imbalance, Neighbor }
import random
import ./checks { expect_copies_first, outcomes }
import ./plain { plain_distance }
import ./samples { Sample, copy_of, five_searched, noisy_pairs }

test "each correction evens out a collection with many features" {
  original = noisy_pairs(40, 1)
  before = Imbalance.of(hubness.neighbor_lists(original, 5))
  after = Imbalance.of(hubness.correct(original, each(Method.all), Options { list_size: 5 }).lists)
  expect after.surplus < before.surplus
}

// The package stores each pair once, so a lopsided formula would only show when the items are
// numbered the other way around.
test "a corrected distance doesn't depend on which of its items comes first" (seed: u8) {
  original = noisy_pairs(5, seed)
  reversed = Distances.by(10, (a, b) => original.between(9 - a, 9 - b))
  for method in Method.all {
    forward = hubness.correct(original, method, Options { list_size: 2 }).distances
    backward = hubness.correct(reversed, method, Options { list_size: 2 }).distances
    for a in 0..10 {
      for b in 0..10 {
        expect forward.between(a, b) == backward.between(9 - b, 9 - a)
      }
    }
  }
}

test "numbering the items another way changes no corrected distance" (
  sample: Sample,
  query_levels: [u8; 24],
  seed: u32,
) {
  count = sample.item_count
  original = sample.distances()
  query = sample.query(query_levels)
  var rng = random.new(seed), was = List.filled_by(count, item => item)
  rng.shuffle(edit was)
  renumbered = Distances.by(count, (a, b) => original.between(was[a], was[b]))
  options = Options { list_size: 1, neighborhood: sample.list_size() }
  for method in Method.all {
    before = hubness.correct(original, method, options)
    after = hubness.correct(renumbered, method, options)
    expect after.distances
      == Distances.by(count, (a, b) => before.distances.between(was[a], was[b]))

    by_item = before.adjustment.rerank(query).sorted_by(neighbor => neighbor.item)
    for neighbor in after.adjustment.rerank(was.map(item => query[item])) {
      expect neighbor.distance == by_item[was[neighbor.item]].distance
    }
  }
}

fn query_for(sample: Sample, levels: [u8]) -> List<F64> {
  List.filled_by(sample.item_count, item => F64(Int(levels[item]) % (2 * sample.level_count) - 2))
}

test "numbering the items of search results another way changes no corrected distance" (
  sample: Sample,
  query_levels: [u8; 24],
  seed: u32,
) {
  results = sample.results()
  var rng = random.new(seed), was = List.filled_by(results.size, item => item)
  rng.shuffle(edit was)
  original = Distances.from_results(results)
  renumbered = Distances.from_results(was.map(owner => results[owner].map(given => Candidate {
    ..given,
    item: was.find(given.item) else panic("every item has a number"),
  })))

  options = Options { list_size: sample.size_for(original) }
  query = query_for(sample, query_levels)
  for method in Method.all {
    before = hubness.correct(original, method, options)
    after = hubness.correct(renumbered, method, options)
    for a in 0..results.size {
      for b in 0..results.size {
        expect after.distances.get(a, b) == before.distances.get(was[a], was[b])
      }
    }

    by_item = before.adjustment.rerank(query).sorted_by(neighbor => neighbor.item)
    for neighbor in after.adjustment.rerank(was.map(item => query[item])) {
      expect neighbor.distance == by_item[was[neighbor.item]].distance
    }
  }
}

// No sample's distance or query is as large as 1000.
test "the formulas give what they would if each unknown pair were far apart" (
  sample: Sample,
  query_levels: [u8; 24],
) {
  results = sample.results()
  searched = Distances.from_results(results)
  filled = Distances.by(results.size, (a, b) => plain_distance(results, a, b) else 1000.0)
  size = sample.size_for(searched)
  options = Options { list_size: size, neighborhood: size }
  query = query_for(sample, query_levels)
  for method in Method.all {
    corrected = hubness.correct(searched, method, options)
    plain = hubness.correct(filled, method, Options { ..options, list_size: results.size - 1 })
    expect corrected.adjustment.rerank(query) == plain.adjustment.rerank(query)
    for owner, list in plain.lists.neighbors {
      partners = list.filter(neighbor => neighbor.original_distance < 1000.0)
      expect corrected.lists.neighbors[owner] == partners[..size]
      for neighbor in list {
        expect corrected.distances.get(owner, neighbor.item)
          == partners.first_where(partner => partner.item == neighbor.item)?.distance
      }
    }
  }
}

type Extreme = lowest | negative_zero | zero | tiniest | one | highest

fn Extreme.value(self) -> F64 {
  match self {
    :lowest => -F64.max_value()
    :negative_zero => -0.0
    :zero => 0.0
    :tiniest => F64.from_bits(1)
    :one => 1.0
    :highest => F64.max_value()
  }
}

test "corrected distances are finite for any finite input" (
  values: [Extreme; 10],
  query: [Extreme; 5],
  size_choice: u8,
) {
  original = Distances.by(5, (a, b) => values[b * (b - 1) / 2 + a].value())
  options = Options { list_size: 4, neighborhood: 1 + Int(size_choice) % 4 }
  for method in Method.all {
    corrected = hubness.correct(original, method, options)
    expect corrected.lists.neighbors.flatten().all(neighbor => neighbor.distance.is_finite())
    ranked = corrected.adjustment.rerank(query.map(extreme => extreme.value()))
    expect ranked.all(neighbor => neighbor.distance.is_finite())
  }
}

test "corrected distances are finite for any finite results" (sample: Sample) {
  far = F64.max_value()
  extremes = [-far, -0.0, 0.0, F64.from_bits(1), 1.0, far]
  var rng = random.new(sample.seed)
  distances = Distances.from_results(sample.results().map(found => found.map(given => Candidate {
    ..given,
    distance: extremes[rng.below(extremes.size)],
  })))

  report = hubness.analyze(distances, Options { list_size: sample.size_for(distances) })
  query = List.filled_by(sample.item_count, _ => extremes[rng.below(extremes.size)])
  for outcome in outcomes(report) {
    ranked = outcome.lists.neighbors.flatten() + outcome.adjustment.rerank(query)
    expect ranked.all(neighbor => neighbor.distance.is_finite())
  }
}

// This squeezes a sample's distances onto consecutive F64s, so a margin of any size would show.
test "the corrections that go by rank tell apart distances that differ however slightly" (
  sample: Sample,
  query_levels: [u8; 24],
) {
  count = sample.item_count
  wide = sample.distances()
  query = sample.query(query_levels)
  options = Options { list_size: 1, neighborhood: sample.list_size() }
  for lowest in [-1e300, -1.0, -F64.from_bits(2), 1e-9, 1.0, 1e300] {
    var steps: List<F64> = [lowest]
    for at in 1..sample.level_count { steps.push(steps[at - 1].nextafter(F64.max_value())) }
    narrow = Distances.by(count, (a, b) => squeezed(wide.between(a, b), steps))
    for method in [Method.mutual_proximity, Method.shared_reciprocal] {
      before = hubness.correct(wide, method, options)
      after = hubness.correct(narrow, method, options)
      expect after.distances == before.distances
      expect after.adjustment.rerank(query.map(distance => squeezed(distance, steps)))
        == before.adjustment.rerank(query).map(neighbor => Neighbor {
          ..neighbor,
          original_distance: squeezed(neighbor.original_distance, steps),
        })
    }
  }
}

// A sample's distances are whole numbers from -2.
fn squeezed(distance: F64, steps: [F64]) -> F64 {
  steps[(distance.to_int() else panic("not a whole number")) + 2]
}

test "nothing comes before an exact copy, in a list or for a query" (sample: Sample) {
  original = sample.on_grid()
  options = Options { list_size: sample.item_count - 1, neighborhood: sample.list_size() }
  for method in Method.all {
    corrected = hubness.correct(original, method, options)
    for item, list in corrected.lists.neighbors {
      query = copy_of(item, original)
      copy_count = query.count(distance => distance == 0.0) - 1
      expect_copies_first(list, copy_count)
      expect_copies_first(corrected.adjustment.rerank(query), copy_count + 1)
    }
  }
}

test "applying one correction ignores a preference" {
  options = Options { list_size: 1, preferred_method: :local_scaling, margin: 1 }
  expect hubness.correct(five_searched(), :mutual_proximity, options).distances.get(3, 4)
    == 7.0 / 16.0
  for method in Method.all {
    expect hubness.correct(five_searched(), method, options)
      == hubness.correct(five_searched(), method, Options { list_size: 1 })
  }
}
