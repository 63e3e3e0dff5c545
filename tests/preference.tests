// Preferring a method, as a user does it.

import hubness { Distances, Match, Method, Options }
import ../src/samples { five_results }

fn five() -> Distances { Distances.from_results(five_results()) }

fn preferring(preferred_method: Method?, margin: Int) -> Options {
  Options { list_size: 1, preferred_method, margin }
}

test "a negative margin is refused, with or without a preferred method" {
  margin = each(-1, Int.min_value())
  for preferred in [none, some(Method.local_scaling)] {
    options = preferring(preferred, margin)
    expect hubness.analyze(five(), options) fails :bad_margin(margin)
    for method in Method.all {
      expect hubness.correct(five(), method, options) fails :bad_margin(margin)
    }
  }
}

test "a wrong size is named before a negative margin, and a wrong match after it" {
  options = preferring(none, -1)
  expect hubness.analyze(five(), Options { ..options, list_size: 3 }) fails :too_few_partners(
    1,
    2,
    3,
  )
  expect hubness.analyze(five(), options, Set.of([
    Match { item: 1, partner: 1 },
  ])) fails :bad_margin(-1)
}

test "applying one correction ignores a preference" {
  options = preferring(:local_scaling, 1)
  expect hubness.correct(five(), :mutual_proximity, options).distances.get(3, 4) == 7.0 / 16.0
  for method in Method.all {
    expect hubness.correct(five(), method, options)
      == hubness.correct(five(), method, Options { list_size: 1 })
  }
}
