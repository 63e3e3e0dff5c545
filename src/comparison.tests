import ./checks { scores }
import ./samples { Sample, five_searched, matches_of, noisy_pairs, on_line }

// Everything that the lists hold, as known matches.
fn matches_in(lists: Lists) -> Set<Match> {
  var matches = Set<Match>()
  for item, list in lists.items() { matches.extend(list.map(partner => Match { item, partner })) }
  matches
}

test "a correction is recommended when it tames the hubs and finds more matches" {
  matches = Set.of(List.filled_by(80, item => Match { item, partner: item ^ 1 }))
  report = compare(noisy_pairs(40, 1), Options { list_size: 5 }, matches)
  expect report.corrections.map(outcome => outcome.method) == Method.all.map(method => some(method))
  expect report.recommended() is not none and report.best().method == report.recommended()?.method
  expect report.best().matches_found > report.original.matches_found
  expect report.best().imbalance.hubs.size < report.original.imbalance.hubs.size
  expect report.best().imbalance.orphans.size < report.original.imbalance.orphans.size
}

test "nothing is recommended if the hubs are the right answers" {
  distances = noisy_pairs(40, 1)
  report =
    compare(distances, Options { list_size: 5 }, matches_in(find_lists(distances, distances, 5)))
  expect report.corrections.all(
    outcome => outcome.imbalance.surplus < report.original.imbalance.surplus
  )
  expect report.original.matches_found == 400
  expect report.recommended() is none and report.best().method is none
}

test "even lists are left alone, and so are later queries" {
  report = compare(on_line([0.0, 1.0, 5.0, 6.0]), Options { list_size: 1 }, Set())
  expect report.recommended() is none
  ranked = report.best().adjustment.rerank([4.0, 3.0, 1.0, 2.0])
  expect scores(ranked) == [(2, 1.0), (3, 2.0), (1, 3.0), (0, 4.0)]
}

test "a match is only looked for in its item's list" {
  distances = on_line([0.0, 1.0, 3.0])
  options = Options { list_size: 1 }
  expect compare(distances, options, matches_of([(2, 1)])).original.matches_found == 1
  expect compare(distances, options, matches_of([(1, 2)])).original.matches_found == 0
}

test "the most matches win, then the least surplus, then the earliest method" (
  sample: Sample,
  pairs: List<(u8, u8)>,
) {
  matches = sample.matches(pairs)
  report = compare(sample.distances(), Options { list_size: sample.list_size() }, matches)
  var method: Method? = none
  var found = report.original.matches_found, surplus = report.original.imbalance.surplus
  for outcome in report.corrections {
    if outcome.imbalance.surplus >= report.original.imbalance.surplus { continue }
    if outcome.matches_found > found
        or (outcome.matches_found == found and outcome.imbalance.surplus < surplus) {
      (method, found, surplus) = (outcome.method, outcome.matches_found, outcome.imbalance.surplus)
    }
  }

  expect report.best().method == method
}

test "a match whose pair is unknown is out of reach, and is never found" {
  // Item 0 didn't find item 3, but their pair is known.
  matches = matches_of([(1, 3), (3, 1), (0, 3), (1, 0)])
  report = compare(five_searched(), Options { list_size: 1 }, matches)
  expect report.matches_out_of_reach == 2
  expect report.original.matches_found == 1
  expect report.corrections.all(outcome => outcome.matches_found == 1)
  expect compare(noisy_pairs(3, 1), Options { list_size: 1 }, matches).matches_out_of_reach == 0
}
