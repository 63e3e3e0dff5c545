// What `analyze` promises of a report. Only claims use these.

part of report

// The outcome has the nearest items by the original distances, and learned no neighborhood.
pub spec fn is_uncorrected(outcome: Outcome, distances: Distances) -> Bool {
  are_nearest(outcome.lists, distances, distances) and outcome.adjustment.neighborhood() is none
}

// The outcome has the nearest items by the corrected distances, and the adjustment that gave those.
pub spec fn is_outcome_of(outcome: Outcome, corrected: Correction, original: Distances) -> Bool {
  identical(outcome.lists, corrected.lists)
    and identical(outcome.adjustment, corrected.adjustment)
    and are_nearest(outcome.lists, corrected.distances, original)
}

// An outcome's imbalance isn't mentioned here, since the claim on Outcome covers it.
pub spec fn has_true_numbers(
  report: Report,
  distances: Distances,
  options: Options,
  matches: Set<Match>,
) -> Bool {
  item_count = distances.item_count()
  has_sizes_and_matches(report.original, item_count, options.list_size, matches)
    and (every outcome in report.corrections {
      has_sizes_and_matches(outcome, item_count, options.list_size, matches)
    })
    and report.matches_out_of_reach == out_of_reach_in(distances, matches)
    and if distances.is_complete() { report.matches_out_of_reach == 0 }
}

// The outcome has an adjustment for the whole collection and lists of the size that was asked for,
// and counts the matches that are in them.
spec fn has_sizes_and_matches(
  outcome: Outcome,
  item_count: Int,
  list_size: Int,
  matches: Set<Match>,
) -> Bool {
  outcome.adjustment.item_count() == item_count
    and outcome.lists.list_size == list_size
    and outcome.matches_found == found_in(outcome.lists, matches)
}

spec fn found_in(lists: Lists, matches: Set<Match>) -> Int {
  matches.keys().count(
    known => lists.neighbors.get(known.item) is some(list)
      and any neighbor in list { neighbor.item == known.partner }
  )
}

spec fn out_of_reach_in(distances: Distances, matches: Set<Match>) -> Int {
  matches.keys().count(known => not distances.are_partners(known.item, known.partner))
}

pub spec fn recommends_by_the_rules(report: Report, options: Options, matches: Set<Match>) -> Bool {
  recommends_soundly(report, matches)
    and usual_choice_is_the_best(report, matches)
    and follows_preference(report, options, matches)
    and gives_up_at_most(report, options.margin, matches)
    and if options.preferred_method is none { report.passed_over is none }
}

// The rule for a recommendation, stated on the lists and not on the numbers that are reported.
spec fn recommends_soundly(report: Report, matches: Set<Match>) -> Bool {
  if report.recommended() is some(chosen) {
    improves_on(report.original.lists, chosen.lists, matches)
  } else {
    every outcome in report.corrections {
      not improves_on(report.original.lists, outcome.lists, matches)
    }
  }
}

// The usual choice is the correction that was passed over, or else the one that's recommended.
spec fn Report.is_usual_choice(self, outcome: Outcome) -> Bool {
  outcome.method == (@passed_over else @recommended()?.method)
}

// The usual choice helps. No other correction that helps finds more matches, or as many with a
// smaller surplus, or does just as well and comes earlier.
spec fn usual_choice_is_the_best(report: Report, matches: Set<Match>) -> Bool {
  every usual_at, usual in report.corrections {
    if report.is_usual_choice(usual) {
      improves_on(report.original.lists, usual.lists, matches)
        and every at, other in report.corrections {
          if at != usual_at and improves_on(report.original.lists, other.lists, matches) {
            wins_over(usual, other, usual_at < at)
          }
        }
    }
  }
}

// A method is passed over only for the preferred one, and just if that's another method that helps
// and is within the margin.
spec fn follows_preference(report: Report, options: Options, matches: Set<Match>) -> Bool {
  (if report.passed_over is not none {
    report.recommended() is some(chosen) and chosen.method == options.preferred_method
  })
    and every usual in report.corrections {
      every preferred in report.corrections {
        if report.is_usual_choice(usual) and preferred.method == options.preferred_method {
          (report.passed_over is not none)
            == (preferred.method != usual.method
              and improves_on(report.original.lists, preferred.lists, matches)
              and preferred.matches_found + options.margin >= usual.matches_found)
        }
      }
    }
}

// Whoever takes the best outcome has no fewer matches than they began with, and at most `margin`
// fewer than any correction with a smaller surplus than the original would have given them.
spec fn gives_up_at_most(report: Report, margin: Int, matches: Set<Match>) -> Bool {
  found = found_in(report.best().lists, matches)
  found >= found_in(report.original.lists, matches) and every other in report.corrections {
    if surplus_of(other.lists) < surplus_of(report.original.lists) {
      found_in(other.lists, matches) - found <= margin
    }
  }
}

spec fn wins_over(a: Outcome, b: Outcome, is_earlier: Bool) -> Bool {
  if a.matches_found != b.matches_found { return a.matches_found > b.matches_found }
  if a.imbalance.surplus != b.imbalance.surplus { return a.imbalance.surplus < b.imbalance.surplus }
  is_earlier
}

spec fn improves_on(before: Lists, after: Lists, matches: Set<Match>) -> Bool {
  surplus_of(after) < surplus_of(before) and found_in(after, matches) >= found_in(before, matches)
}
