// The whole package on a search index's results, as a user calls it.

import hubness { Candidate, Distances, Match, Method, Options, Outcome, Report }
import random
import ../src/checks { outcomes }
import ../src/plain { plain_distance }
import ../src/samples {
  Sample, everyone_found_item_2, five_rows, five_searched, last_found_nothing, matches_of,
  query_for_five,
}

test "an item with no results of its own gets a full list" {
  distances = Distances.from_results(last_found_nothing())
  options = Options { list_size: 2 }
  report = hubness.analyze(distances, options)
  expect report.original.lists.items() == [[1, 2], [0, 3], [0, 3], [1, 2]]
  expect report.recommended() is none
  expect hubness.correct(distances, :local_scaling, options).distances.get(0, 1) == -0.5
}

test "an item that all the others found is a hub, though it found just one" {
  distances = Distances.from_results(everyone_found_item_2())
  original = hubness.analyze(distances, Options { list_size: 1 }).original
  expect original.lists.items() == [[2], [2], [3], [2]] and original.imbalance.hubs == [2]
}

test "every call refuses an item with too few partners, and a match that's refused for a matrix" {
  five = five_searched()
  expect hubness.neighbor_lists(five, 3) fails :too_few_partners(1, 2, 3)
  for options in [Options { list_size: 3 }, Options { list_size: 1, neighborhood: 3 }] {
    expect hubness.analyze(five, options) fails :too_few_partners(1, 2, 3)
    for method in Method.all {
      expect hubness.correct(five, method, options) fails :too_few_partners(1, 2, 3)
    }
  }

  (item, partner) = each((1, 1), (-1, 0), (0, 5))
  matches = matches_of([(item, partner)])
  expect hubness.analyze(five, Options { list_size: 1 }, matches) fails :bad_match(item, partner)
}

test "results that hold every pair give the matrix's answers" {
  rows = five_rows()
  is_whole = each(true, false)
  results = List.filled_by(5, owner => {
    List
      .filled_by(5, item => Candidate { item, distance: rows[owner][item] })
      .filter(given => is_whole or given.item > owner)
  })

  matrix = Distances.from_rows(rows)
  searched = Distances.from_results(results)
  options = Options { list_size: 1 }
  matches = matches_of([(4, 3)])
  report = hubness.analyze(searched, options, matches)
  expect report == hubness.analyze(matrix, options, matches)
  expect report.matches_out_of_reach == 0
  expect report.best().adjustment.rerank(query_for_five())[0].item == 4
  for method in Method.all {
    expect hubness.correct(searched, method, options) == hubness.correct(matrix, method, options)
  }
}

fn query_for(sample: Sample, levels: [u8]) -> List<F64> {
  List.filled_by(sample.item_count, item => F64(Int(levels[item]) % (2 * sample.level_count) - 2))
}

// No sample's distance or query is as large as 1000.
test "the formulas give what they would if each unknown pair were far apart" (
  sample: Sample,
  query_levels: [u8; 24],
) {
  results = sample.results()
  searched = Distances.from_results(results)
  filled = Distances.by(results.size, (a, b) => plain_distance(results, a, b) else 1000.0)
  size = sample.size_for(searched)
  options = Options { list_size: size, neighborhood: size }
  query = query_for(sample, query_levels)
  for method in Method.all {
    corrected = hubness.correct(searched, method, options)
    plain = hubness.correct(filled, method, Options { ..options, list_size: results.size - 1 })
    expect corrected.adjustment.rerank(query) == plain.adjustment.rerank(query)
    for owner, list in plain.lists.neighbors {
      partners = list.filter(neighbor => neighbor.original_distance < 1000.0)
      expect corrected.lists.neighbors[owner] == partners[..size]
      for neighbor in list {
        expect corrected.distances.get(owner, neighbor.item)
          == partners.first_where(partner => partner.item == neighbor.item)?.distance
      }
    }
  }
}

test "numbering the items another way changes no corrected distance" (
  sample: Sample,
  query_levels: [u8; 24],
  seed: u32,
) {
  results = sample.results()
  var rng = random.new(seed), was = List.filled_by(results.size, item => item)
  rng.shuffle(edit was)
  original = Distances.from_results(results)
  renumbered = Distances.from_results(was.map(owner => results[owner].map(given => Candidate {
    ..given,
    item: was.find(given.item) else panic("every item has a number"),
  })))

  options = Options { list_size: sample.size_for(original) }
  query = query_for(sample, query_levels)
  for method in Method.all {
    before = hubness.correct(original, method, options)
    after = hubness.correct(renumbered, method, options)
    for a in 0..results.size {
      for b in 0..results.size {
        expect after.distances.get(a, b) == before.distances.get(was[a], was[b])
      }
    }

    by_item = before.adjustment.rerank(query).sorted_by(neighbor => neighbor.item)
    for neighbor in after.adjustment.rerank(was.map(item => query[item])) {
      expect neighbor.distance == by_item[was[neighbor.item]].distance
    }
  }
}

test "corrected distances are finite for any finite results" (sample: Sample) {
  far = F64.max_value()
  extremes = [-far, -0.0, 0.0, F64.from_bits(1), 1.0, far]
  var rng = random.new(sample.seed)
  distances = Distances.from_results(sample.results().map(found => found.map(given => Candidate {
    ..given,
    distance: extremes[rng.below(extremes.size)],
  })))

  report = hubness.analyze(distances, Options { list_size: sample.size_for(distances) })
  query = List.filled_by(sample.item_count, _ => extremes[rng.below(extremes.size)])
  for outcome in outcomes(report) {
    ranked = outcome.lists.neighbors.flatten() + outcome.adjustment.rerank(query)
    expect ranked.all(neighbor => neighbor.distance.is_finite())
  }
}
