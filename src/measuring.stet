// Makes and measures the original lists, and each correction's.

part of report

pub fn compare(distances: Distances, options: Options, matches: Set<Match>) -> Report {
  proved require options.suits(distances)
  proved require every known in matches { known.suits(distances.item_count()) }

  claim recommends_soundly(result, matches) and usual_choice_is_the_best(result, matches)
  claim follows_preference(result, options, matches)
  claim gives_up_at_most(result, options.margin, matches)
  claim result.matches_out_of_reach == out_of_reach_in(distances, matches)
  claim identical(result.original.lists, find_lists(distances, distances, options.list_size))
  claim are_nearest(result.original.lists, distances, distances)
  claim answers(result.original, distances.item_count(), options, matches)
  claim result.original.adjustment.neighborhood() is none
  claim every outcome in result.corrections {
    answers(outcome, distances.item_count(), options, matches)
  }

  claim every outcome in result.corrections {
    identical(outcome.imbalance, Imbalance.of(outcome.lists))
  }

  claim has_only_known_pairs(result.original.lists, distances)
  claim every outcome in result.corrections { has_only_known_pairs(outcome.lists, distances) }
  claim every at, method in Method.all {
    is_outcome_of(result.corrections[at], correction.apply(method, distances, options), distances)
  }

  original = assess(
    none,
    find_lists(distances, distances, options.list_size),
    adjustment.of_model(:uncorrected(distances.item_count())),
    matches,
  )

  // The corrected distances are as large as the input, so each set is dropped before the next.
  corrections = Method.all.map(method => {
    corrected = correction.apply(method, distances, options)
    assess(method, take corrected.lists, take corrected.adjustment, matches)
  })

  // The choice is made on the reported numbers, and the rule is stated on the lists.
  prove every outcome in corrections {
    helps(outcome, original) == improves_on(original.lists, outcome.lists, matches)
  }

  matches_out_of_reach =
    matches.keys().count(known => distances.get(known.item, known.partner) is none)
  (recommended_at, passed_over) = choice_after_preference(original, corrections, options)
  Report { original, corrections, matches_out_of_reach, passed_over, recommended_at }
}

// Options that differ only in their preference give the same outcomes.
pub proof fn preference_changes_only_the_choice(
  distances: Distances,
  a: Options,
  b: Options,
  matches: Set<Match>,
) {
  require a.suits(distances), b.suits(distances)
  require a.list_size == b.list_size, a.neighborhood == b.neighborhood
  require every known in matches { known.suits(distances.item_count()) }

  claim if compare(distances, a, matches) returns one {
    if compare(distances, b, matches) returns other {
      identical(one.original, other.original)
        and (every at, outcome in one.corrections { identical(outcome, other.corrections[at]) })
        and one.matches_out_of_reach == other.matches_out_of_reach
    }
  }

  if compare(distances, a, matches) returns one {
    if compare(distances, b, matches) returns other {
      prove every at, method in Method.all {
        identical(one.corrections[at].lists, other.corrections[at].lists)
          and identical(one.corrections[at].adjustment, other.corrections[at].adjustment)
      } by {
        // Each outcome's lists and adjustment are those of one correction.
        correction.ignores_preference(method, distances, a, b)
      }

      prove every at, outcome in one.corrections {
        identical(outcome.imbalance, other.corrections[at].imbalance)
      }

      prove every at, outcome in one.corrections {
        outcome.matches_found == other.corrections[at].matches_found
      }
    }
  }
}

fn assess(
  method: Method?,
  take lists: Lists,
  take adjustment: Adjustment,
  matches: Set<Match>,
) -> Outcome {
  proved require every known in matches { known.suits(lists.neighbors.size) }

  claim result.matches_found == found_in(result.lists, matches)

  matches_found = matches.keys()
    .count(known => lists.neighbors[known.item].any(neighbor => neighbor.item == known.partner))
  imbalance = Imbalance.of(lists)
  Outcome { method, lists, imbalance, matches_found, adjustment }
}
