// Which correction is recommended: first the usual choice, and then with a preference.

import hubness { Distances, Lists, Match, Method, Options, Report }
import ./checks { outcomes, scores }
import ./samples {
  Sample, five_as_matrix, five_searched, last_found_nothing, matches_of, noisy_pairs, on_line,
  shortlist_for_five,
}

test "a correction is recommended when it tames the hubs and finds more matches" {
  matches = Set.of(List.filled_by(80, item => Match { item, partner: item ^ 1 }))
  report = hubness.analyze(noisy_pairs(40, 1), Options { list_size: 5 }, matches)
  expect report.corrections.map(outcome => outcome.method) == Method.all.map(method => some(method))
  expect report.recommended() is not none and report.best().method == report.recommended()?.method
  expect report.best().matches_found > report.original.matches_found
  expect report.best().imbalance.hubs.size < report.original.imbalance.hubs.size
  expect report.best().imbalance.orphans.size < report.original.imbalance.orphans.size
}

// Everything that the lists hold, as known matches.
fn matches_in(lists: Lists) -> Set<Match> {
  var matches = Set<Match>()
  for item, list in lists.items() { matches.extend(list.map(partner => Match { item, partner })) }
  matches
}

test "nothing is recommended if the hubs are the right answers" {
  distances = noisy_pairs(40, 1)
  report = hubness.analyze(
    distances,
    Options { list_size: 5 },
    matches_in(hubness.neighbor_lists(distances, 5)),
  )
  expect report.corrections.all(
    outcome => outcome.imbalance.surplus < report.original.imbalance.surplus
  )
  expect report.original.matches_found == 400
  expect report.recommended() is none and report.best().method is none
}

test "even lists are left alone, and so are later queries" {
  report = hubness.analyze(on_line([0.0, 1.0, 5.0, 6.0]), Options { list_size: 1 })
  expect report.recommended() is none
  ranked = report.best().adjustment.rerank([4.0, 3.0, 1.0, 2.0])
  expect scores(ranked) == [(2, 1.0), (3, 2.0), (1, 3.0), (0, 4.0)]
}

test "with the default options and no matches, the imbalance alone decides" {
  report = hubness.analyze(noisy_pairs(30, 2))
  expect report.best().lists.list_size == 10 and report.best().matches_found == 0
  expect report.best().imbalance.surplus
    == report.corrections.map(outcome => outcome.imbalance.surplus).min()
}

test "the most matches win, then the least surplus, then the earliest method" (
  sample: Sample,
  pairs: List<(u8, u8)>,
) {
  matches = sample.matches(pairs)
  report = hubness.analyze(sample.distances(), Options { list_size: sample.list_size() }, matches)
  var method: Method? = none
  var found = report.original.matches_found, surplus = report.original.imbalance.surplus
  for outcome in report.corrections {
    if outcome.imbalance.surplus >= report.original.imbalance.surplus { continue }
    if outcome.matches_found > found
        or (outcome.matches_found == found and outcome.imbalance.surplus < surplus) {
      (method, found, surplus) = (outcome.method, outcome.matches_found, outcome.imbalance.surplus)
    }
  }

  expect report.best().method == method
}

fn preferring(preferred_method: Method?, margin: Int) -> Options {
  Options { list_size: 1, preferred_method, margin }
}

// The method that's recommended, and the one that was passed over.
fn choice(report: Report) -> (Method?, Method?) {
  expect report.best() == (report.recommended() else report.original)
  (report.recommended()?.method, report.passed_over)
}

test "a preferred method that finds as many matches is the best, though its surplus is larger" {
  report = hubness.analyze(five_searched(), preferring(:local_scaling, 0), matches_of([(4, 3)]))
  expect choice(report) == (:local_scaling, :mutual_proximity)
  expect report.best().lists.items() == [[1], [0], [0], [0], [3]]

  shortlist = shortlist_for_five()
  ranked = report.best().adjustment.rerank_shortlist(shortlist)
  expect scores(ranked) == [(4, -1.0 / 16.0), (0, 7.0 / 16.0), (3, 17.0 / 16.0)]
}

fn choice_with_two_matches(preferred: Method?, margin: Int) -> (Method?, Method?) {
  matches = matches_of([(4, 3), (3, 4)])
  report = hubness.analyze(five_searched(), preferring(preferred, margin), matches)
  expect report.corrections.map(outcome => outcome.matches_found) == [1, 2, 2]
  expect outcomes(report)
    == outcomes(hubness.analyze(five_searched(), Options { list_size: 1 }, matches))
  choice(report)
}

test choice_with_two_matches {
  :local_scaling, 0               => (:mutual_proximity, none)
  :local_scaling, 1               => (:local_scaling, :mutual_proximity)
  :local_scaling, 1_000_000       => (:local_scaling, :mutual_proximity)
  :local_scaling, Int.max_value() => (:local_scaling, :mutual_proximity)
  :shared_reciprocal, 0           => (:shared_reciprocal, :mutual_proximity)
  :mutual_proximity, 0            => (:mutual_proximity, none)
  none, 5                         => (:mutual_proximity, none)
}

test "with no known matches, any preferred method that helps is near enough" {
  report = hubness.analyze(five_as_matrix(), preferring(:local_scaling, 0))
  expect choice(report) == (:local_scaling, :mutual_proximity)
  expect outcomes(report)[..3].map(outcome => outcome.imbalance.surplus) == [3, 2, 1]
}

test "with no usual choice, a preference changes nothing" {
  distances = Distances.from_results(last_found_nothing())
  report = hubness.analyze(distances, Options {
    list_size: 2,
    preferred_method: :local_scaling,
    margin: 1,
  })

  expect choice(report) == (none, none) and report.best() == report.original
}

test "no margin lets in a method that finds fewer matches than the original lists" {
  options = preferring(:local_scaling, each(1, 1_000_000))
  report = hubness.analyze(five_searched(), options, matches_of([(4, 0), (3, 4)]))
  expect outcomes(report).map(outcome => outcome.matches_found) == [1, 0, 1, 1]
  expect choice(report) == (:mutual_proximity, none)
}

test "a method that doesn't reduce the imbalance isn't recommended, however near it is" {
  options = preferring(:mutual_proximity, each(0, 1_000_000))
  report = hubness.analyze(on_line([1.0, 3.0, 4.0, 6.0, 10.0]), options)
  expect outcomes(report).map(outcome => outcome.imbalance.surplus) == [2, 2, 2, 1]
  expect choice(report) == (:shared_reciprocal, none)
}

test "a preference changes only the choice, and only for a method that helps and is near enough" (
  sample: Sample,
  is_searched: Bool,
  pairs: List<(u8, u8)>,
) {
  distances = if is_searched {
    Distances.from_results(sample.results())
  } else {
    sample.distances()
  }

  matches = sample.matches(pairs)
  options = Options { list_size: sample.size_for(distances) }
  plain = hubness.analyze(distances, options, matches)
  usual = plain.best()
  expect plain.passed_over is none
  for margin in 0..3 {
    expect hubness.analyze(distances, Options { ..options, margin }, matches) == plain
    for wanted in plain.corrections {
      report = hubness.analyze(
        distances,
        Options { ..options, preferred_method: wanted.method, margin },
        matches,
      )
      expect outcomes(report) == outcomes(plain)
      expect report.matches_out_of_reach == plain.matches_out_of_reach

      needed = max(usual.matches_found - margin, plain.original.matches_found)
      is_taken = wanted.method != usual.method
        and wanted.matches_found >= needed
        and wanted.imbalance.surplus < plain.original.imbalance.surplus
      expect choice(report)
        == if is_taken { (wanted.method, usual.method) } else { (usual.method, none) }
    }
  }
}
