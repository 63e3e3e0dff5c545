// Compares the corrections with the original lists, and decides which to recommend.

import ./adjustment { Adjustment }
import ./correction { Correction, Method }
import ./distances { Distances }
import ./imbalance { Imbalance, surplus_of }
import ./lists { Lists, are_nearest, find_lists, has_only_known_pairs }
import ./options { Options }

// Says that `partner` belongs in `item`'s list. To expect the reverse too, add a second Match.
pub data Match { item: Int, partner: Int }

pub fn Match.suits(self, item_count: Int) -> Bool {
  0 <= @item < item_count and 0 <= @partner < item_count and @item != @partner
}

// What one correction achieved. `method` is none for the original distances.
pub type Outcome {
  pub readonly method: Method?,
  pub readonly lists: Lists,
  pub readonly imbalance: Imbalance,
  pub readonly matches_found: Int,
  pub readonly adjustment: Adjustment,
}
  claim @imbalance.describes(@lists)

// `corrections` has an outcome for each method, in the order of `Method.all`.
pub type Report {
  pub readonly original: Outcome,
  pub readonly corrections: List<Outcome>,

  // The number of known matches whose pairs are unknown, so that no list can hold them. Longer
  // search results may reach them.
  pub readonly matches_out_of_reach: Int,

  // The method of the usual choice, if the preferred method is recommended in its place.
  pub readonly passed_over: Method?,
  recommended_at: Size?,
}
  claim if @recommended_at is some(at) { at < @corrections.size }
  claim @original.method is none and @corrections.size == Method.all.size
  claim every at, outcome in @corrections { outcome.method == Method.all[at] }

// The recommended correction, or none if none of them helps.
pub fn Report.recommended(self) -> read Outcome? { @corrections[try @recommended_at] }

// The outcome to use: the recommended correction if there is one, and otherwise the original.
pub fn Report.best(self) -> read Outcome {
  claim identical(result, @recommended() else @original)
  claim identical(result, @original) or any outcome in @corrections { identical(result, outcome) }

  if @recommended_at is some(at) { @corrections[at] } else { @original }
}

// The rule for a recommendation, stated on the lists and not on the numbers that are reported.
pub spec fn recommends_soundly(report: Report, matches: Set<Match>) -> Bool {
  if report.recommended() is some(chosen) {
    improves_on(report.original.lists, chosen.lists, matches)
  } else {
    every outcome in report.corrections {
      not improves_on(report.original.lists, outcome.lists, matches)
    }
  }
}

// The usual choice is the correction that was passed over, or else the one that's recommended.
spec fn Report.is_usual_choice(self, outcome: Outcome) -> Bool {
  outcome.method == (@passed_over else @recommended()?.method)
}

// The usual choice helps. No other correction that helps finds more matches, or as many with a
// smaller surplus, or does just as well and comes earlier.
pub spec fn usual_choice_is_the_best(report: Report, matches: Set<Match>) -> Bool {
  every usual_at, usual in report.corrections {
    if report.is_usual_choice(usual) {
      improves_on(report.original.lists, usual.lists, matches)
        and every at, other in report.corrections {
          if at != usual_at and improves_on(report.original.lists, other.lists, matches) {
            wins_over(usual, other, usual_at < at)
          }
        }
    }
  }
}

// A method is passed over only for the preferred one, and just if that's another method that helps
// and is within the margin.
pub spec fn follows_preference(report: Report, options: Options, matches: Set<Match>) -> Bool {
  (if report.passed_over is not none {
    report.recommended() is some(chosen) and chosen.method == options.preferred_method
  })
    and every usual in report.corrections {
      every preferred in report.corrections {
        if report.is_usual_choice(usual) and preferred.method == options.preferred_method {
          (report.passed_over is not none)
            == (preferred.method != usual.method
              and improves_on(report.original.lists, preferred.lists, matches)
              and preferred.matches_found + options.margin >= usual.matches_found)
        }
      }
    }
}

// Whoever takes the best outcome has no fewer matches than they began with, and at most `margin`
// fewer than any correction with a smaller surplus than the original would have given them.
pub spec fn gives_up_at_most(report: Report, margin: Int, matches: Set<Match>) -> Bool {
  found = found_in(report.best().lists, matches)
  found >= found_in(report.original.lists, matches) and every other in report.corrections {
    if surplus_of(other.lists) < surplus_of(report.original.lists) {
      found_in(other.lists, matches) - found <= margin
    }
  }
}

spec fn wins_over(a: Outcome, b: Outcome, is_earlier: Bool) -> Bool {
  if a.matches_found != b.matches_found { return a.matches_found > b.matches_found }
  if a.imbalance.surplus != b.imbalance.surplus { return a.imbalance.surplus < b.imbalance.surplus }
  is_earlier
}

spec fn improves_on(before: Lists, after: Lists, matches: Set<Match>) -> Bool {
  surplus_of(after) < surplus_of(before) and found_in(after, matches) >= found_in(before, matches)
}

// Each outcome has lists of the size that was asked for, counts the matches that are in them, and
// has an adjustment for the whole collection.
pub spec fn answers(
  outcome: Outcome,
  item_count: Int,
  options: Options,
  matches: Set<Match>,
) -> Bool {
  outcome.lists.list_size == options.list_size
    and outcome.matches_found == found_in(outcome.lists, matches)
    and outcome.adjustment.item_count() == item_count
}

// The outcome has the nearest items by the corrected distances, and the adjustment that gave those.
pub spec fn is_outcome_of(outcome: Outcome, corrected: Correction, original: Distances) -> Bool {
  identical(outcome.lists, corrected.lists)
    and identical(outcome.adjustment, corrected.adjustment)
    and are_nearest(outcome.lists, corrected.distances, original)
}

spec fn found_in(lists: Lists, matches: Set<Match>) -> Int {
  matches.keys().count(
    known => lists.neighbors.get(known.item) is some(list)
      and any neighbor in list { neighbor.item == known.partner }
  )
}

pub spec fn out_of_reach_in(distances: Distances, matches: Set<Match>) -> Int {
  matches.keys().count(known => not distances.are_partners(known.item, known.partner))
}

pub fn compare(distances: Distances, options: Options, matches: Set<Match>) -> Report {
  proved require options.suits(distances)
  proved require every known in matches { known.suits(distances.item_count()) }

  claim recommends_soundly(result, matches) and usual_choice_is_the_best(result, matches)
  claim follows_preference(result, options, matches)
  claim gives_up_at_most(result, options.margin, matches)
  claim result.matches_out_of_reach == out_of_reach_in(distances, matches)
  claim identical(result.original.lists, find_lists(distances, distances, options.list_size))
  claim are_nearest(result.original.lists, distances, distances)
  claim answers(result.original, distances.item_count(), options, matches)
  claim result.original.adjustment.neighborhood() is none
  claim every outcome in result.corrections {
    answers(outcome, distances.item_count(), options, matches)
  }

  claim every outcome in result.corrections {
    identical(outcome.imbalance, Imbalance.of(outcome.lists))
  }

  claim has_only_known_pairs(result.original.lists, distances)
  claim every outcome in result.corrections { has_only_known_pairs(outcome.lists, distances) }
  claim every at, method in Method.all {
    is_outcome_of(result.corrections[at], correction.apply(method, distances, options), distances)
  }

  original = assess(
    none,
    find_lists(distances, distances, options.list_size),
    adjustment.of_model(:uncorrected(distances.item_count())),
    matches,
  )

  // The corrected distances are as large as the input, so each set is dropped before the next.
  corrections = Method.all.map(method => {
    corrected = correction.apply(method, distances, options)
    assess(method, take corrected.lists, take corrected.adjustment, matches)
  })

  // The choice is made on the reported numbers, and the rule is stated on the lists.
  prove every outcome in corrections {
    helps(outcome, original) == improves_on(original.lists, outcome.lists, matches)
  }

  matches_out_of_reach =
    matches.keys().count(known => distances.get(known.item, known.partner) is none)
  (recommended_at, passed_over) = recommend(original, corrections, options)
  Report { original, corrections, matches_out_of_reach, passed_over, recommended_at }
}

// Options that differ only in their preference give the same outcomes.
pub proof fn preference_changes_only_the_choice(
  distances: Distances,
  a: Options,
  b: Options,
  matches: Set<Match>,
) {
  require a.suits(distances), b.suits(distances)
  require a.list_size == b.list_size, a.neighborhood == b.neighborhood
  require every known in matches { known.suits(distances.item_count()) }

  claim if compare(distances, a, matches) returns one {
    if compare(distances, b, matches) returns other {
      identical(one.original, other.original)
        and (every at, outcome in one.corrections { identical(outcome, other.corrections[at]) })
        and one.matches_out_of_reach == other.matches_out_of_reach
    }
  }

  if compare(distances, a, matches) returns one {
    if compare(distances, b, matches) returns other {
      prove every at, method in Method.all {
        identical(one.corrections[at].lists, other.corrections[at].lists)
          and identical(one.corrections[at].adjustment, other.corrections[at].adjustment)
      } by {
        // Each outcome's lists and adjustment are those of one correction.
        correction.ignores_preference(method, distances, a, b)
      }

      prove every at, outcome in one.corrections {
        identical(outcome.imbalance, other.corrections[at].imbalance)
      }

      prove every at, outcome in one.corrections {
        outcome.matches_found == other.corrections[at].matches_found
      }
    }
  }
}

fn assess(
  method: Method?,
  take lists: Lists,
  take adjustment: Adjustment,
  matches: Set<Match>,
) -> Outcome {
  proved require every known in matches { known.suits(lists.neighbors.size) }

  claim result.matches_found == found_in(result.lists, matches)

  matches_found = matches.keys()
    .count(known => lists.neighbors[known.item].any(neighbor => neighbor.item == known.partner))
  imbalance = Imbalance.of(lists)
  Outcome { method, lists, imbalance, matches_found, adjustment }
}

// Returns the position of the correction to recommend, and the method that's passed over for it.
fn recommend(original: Outcome, corrections: [Outcome], options: Options) -> (Size?, Method?) {
  usual_at = choose(original, corrections) else return (none, none)
  usual = corrections[usual_at]
  for at, outcome in corrections {
    if at == usual_at or outcome.method != options.preferred_method { continue }

    // No margin excuses a method that doesn't help.
    if helps(outcome, original) and usual.matches_found - outcome.matches_found <= options.margin {
      return (at, usual.method)
    }
  }

  (usual_at, none)
}

// Returns the position of the usual choice: of the corrections that help, the one that finds the
// most matches. A tie goes to the smaller surplus, and then to the earlier one.
fn choose(original: Outcome, corrections: [Outcome]) -> Size? {
  claim if result is some(at) {
    at < corrections.size and helps(corrections[at], original)
  } else {
    every outcome in corrections { not helps(outcome, original) }
  }

  claim if result is some(chosen) {
    every at, other in corrections {
      if at != chosen and helps(other, original) {
        wins_over(corrections[chosen], other, chosen < at)
      }
    }
  }

  List
    .filled_by(corrections.size, at => Size(at))
    .filter(at => helps(corrections[at], original))
    .min_by(at => (-corrections[at].matches_found, corrections[at].imbalance.surplus))
}

fn helps(corrected: Outcome, original: Outcome) -> Bool {
  corrected.imbalance.surplus < original.imbalance.surplus
    and corrected.matches_found >= original.matches_found
}
