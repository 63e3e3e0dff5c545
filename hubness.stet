// Finds the items that turn up in far too many nearest-neighbor lists, and rescales distances so
// that specific matches rise above them.

pub module

import ./src/adjustment
import ./src/correction
import ./src/distances
import ./src/imbalance
import ./src/lists
import ./src/options
import ./src/problem
import ./src/report
import ./src/results

pub type Adjustment = adjustment.Adjustment
pub type Candidate = results.Candidate
pub type Correction = correction.Correction
pub type Distances = distances.Distances
pub type Imbalance = imbalance.Imbalance
pub type Lists = lists.Lists
pub type Match = report.Match
pub type Method = correction.Method
pub type Neighbor = lists.Neighbor
pub type Options = options.Options
pub type Outcome = report.Outcome
pub type Problem = problem.Problem
pub type Report = report.Report

// Measures the imbalance, tries every correction, and recommends one if any helps. A correction
// helps if it reduces the imbalance without finding fewer of the known `matches`. The options can
// prefer a method, which is recommended if it helps and is within their margin of the usual choice.
pub fn analyze(
  distances: Distances,
  options: Options = Options {},
  matches: Set<Match> = Set(),
) -> Report fails Problem {
  claim succeeds
    == (options.suits(distances) and every known in matches { known.suits(distances.item_count()) })
  claim if succeeds { report.recommends_soundly(result, matches) }
  claim if succeeds { report.usual_choice_is_the_best(result, matches) }
  claim if succeeds { report.follows_preference(result, options, matches) }
  claim if succeeds { report.gives_up_at_most(result, options.margin, matches) }
  claim if succeeds and options.preferred_method is none { result.passed_over is none }
  claim if succeeds {
    result.matches_out_of_reach == report.out_of_reach_in(distances, matches)
  }

  claim if succeeds and distances.is_complete() { result.matches_out_of_reach == 0 }
  claim if succeeds { result.original.adjustment.neighborhood() is none }
  claim if succeeds {
    lists.are_nearest(result.original.lists, distances, distances)
  }

  claim if succeeds {
    every outcome in [result.original] + result.corrections {
      report.answers(outcome, distances.item_count(), options, matches)
    }
  }

  // No pair is made up, so a match that's out of reach is never found.
  claim if succeeds {
    every outcome in [result.original] + result.corrections {
      lists.has_only_known_pairs(outcome.lists, distances)
    }
  }

  // Every method is tried, and its outcome is what `correct` gives.
  claim if succeeds {
    every at, method in Method.all {
      report.is_outcome_of(result.corrections[at], correct(distances, method, options), distances)
    }
  }

  // So the lists that a caller reads hold the nearest items, whichever outcome is the best.
  claim if succeeds {
    if result.best().method is some(method) {
      report.is_outcome_of(result.best(), correct(distances, method, options), distances)
    } else {
      lists.are_nearest(result.best().lists, distances, distances)
    }
  }

  // So `preference_changes_only_the_choice` covers this report.
  claim if succeeds {
    identical(result, report.compare(distances, options, matches))
  }

  options.check(distances)
  for known in matches {
    if not known.suits(distances.item_count()) { fail :bad_match(known.item, known.partner) }
  }

  report.compare(distances, options, matches)
}

// Finds each item's nearest neighbors, with no correction.
pub fn neighbor_lists(distances: Distances, list_size: Int = 10) -> Lists fails Problem {
  claim succeeds == (1 <= list_size and distances.has_partners_for(list_size))
  claim if succeeds {
    result.list_size == list_size and lists.are_nearest(result, distances, distances)
  }

  Options { list_size }.check(distances)
  lists.find_lists(distances, distances, list_size)
}

// Applies one correction, whether or not it helps.
pub fn correct(distances: Distances, method: Method, options: Options = Options {}) -> Correction
    fails Problem {
  claim succeeds == options.suits(distances)
  claim if succeeds {
    result.lists.list_size == options.list_size
      and lists.are_nearest(result.lists, result.distances, distances)
  }

  claim if succeeds and method != :local_scaling { result.distances.are_from_zero_to_one() }

  // The adjustment tells the neighborhood that was chosen, if its method uses one.
  claim if succeeds {
    (result.adjustment.neighborhood() is none) == (method == :mutual_proximity)
  }

  claim if succeeds and method != :mutual_proximity and options.neighborhood is some(chosen) {
    result.adjustment.neighborhood() == chosen
  }

  // So `ignores_preference` covers this correction.
  claim if succeeds {
    identical(result, correction.apply(method, distances, options))
  }

  options.check(distances)
  correction.apply(method, distances, options)
}
