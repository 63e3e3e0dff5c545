// Makes and measures the original lists, and each correction's.

part of report

pub fn measure_original(distances: Distances, list_size: Int, matches: Set<Match>) -> Outcome {
  proved require 1 <= list_size, distances.has_partners_for(list_size)
  proved require every known in matches { known.suits(distances.item_count()) }

  claim identical(result.lists, find_lists(distances, distances, list_size))
  claim result.method is none and is_uncorrected(result, distances)
  claim has_sizes_and_matches(result, distances.item_count(), list_size, matches)

  lists = find_lists(distances, distances, list_size)
  measure(none, lists, adjustment.of_model(:uncorrected(distances.item_count())), matches)
}

pub fn measure_corrections(
  distances: Distances,
  options: Options,
  matches: Set<Match>,
) -> List<Outcome> {
  proved require options.suits(distances)
  proved require every known in matches { known.suits(distances.item_count()) }

  claim result.size == Method.all.size
  claim every at, method in Method.all {
    result[at].method == method
      and is_outcome_of(result[at], correction.apply(method, distances, options), distances)
  }

  claim every outcome in result {
    has_sizes_and_matches(outcome, distances.item_count(), options.list_size, matches)
      and identical(outcome.imbalance, Imbalance.of(outcome.lists))
  }

  // The corrected distances are as large as the input, so each set is dropped before the next.
  Method.all.map(method => {
    corrected = correction.apply(method, distances, options)
    measure(method, take corrected.lists, take corrected.adjustment, matches)
  })
}

// Options that differ only in their preference give the same outcomes.
pub proof fn preference_changes_only_the_choice(
  distances: Distances,
  a: Options,
  b: Options,
  matches: Set<Match>,
) {
  require a.suits(distances), b.suits(distances)
  require a.list_size == b.list_size, a.neighborhood == b.neighborhood
  require every known in matches { known.suits(distances.item_count()) }

  claim identical(
    measure_original(distances, a.list_size, matches),
    measure_original(distances, b.list_size, matches),
  )

  claim if measure_corrections(distances, a, matches) returns one {
    if measure_corrections(distances, b, matches) returns other {
      every at, outcome in one { identical(outcome, other[at]) }
    }
  }

  if measure_corrections(distances, a, matches) returns one {
    if measure_corrections(distances, b, matches) returns other {
      prove every at, method in Method.all {
        identical(one[at].lists, other[at].lists)
          and identical(one[at].adjustment, other[at].adjustment)
      } by {
        // Each outcome's lists and adjustment are those of one correction.
        correction.ignores_preference(method, distances, a, b)
      }
    }
  }
}

fn measure(
  method: Method?,
  take lists: Lists,
  take adjustment: Adjustment,
  matches: Set<Match>,
) -> Outcome {
  proved require every known in matches { known.suits(lists.neighbors.size) }

  claim result.matches_found == found_in(result.lists, matches)

  matches_found = matches.keys()
    .count(known => lists.neighbors[known.item].any(neighbor => neighbor.item == known.partner))
  imbalance = Imbalance.of(lists)
  Outcome { method, lists, imbalance, matches_found, adjustment }
}

fn count_out_of_reach(distances: Distances, matches: Set<Match>) -> Int {
  proved require every known in matches { known.suits(distances.item_count()) }

  claim result == out_of_reach_in(distances, matches)

  matches.keys().count(known => distances.get(known.item, known.partner) is none)
}
