// Finds the items that turn up in far too many nearest-neighbor lists, and rescales distances so
// that specific matches rise above them.

pub module

import ./src/adjustment
import ./src/candidates
import ./src/correction
import ./src/distances
import ./src/imbalance
import ./src/lists
import ./src/method
import ./src/options
import ./src/problem
import ./src/report

pub type Adjustment = adjustment.Adjustment
pub type Candidate = candidates.Candidate
pub type Correction = correction.Correction
pub type Distances = distances.Distances
pub type Imbalance = imbalance.Imbalance
pub type Lists = lists.Lists
pub type Match = report.Match
pub type Method = method.Method
pub type Neighbor = lists.Neighbor
pub type Options = options.Options
pub type Outcome = report.Outcome
pub type Problem = problem.Problem
pub type Report = report.Report

// Measures the imbalance, tries every correction, and recommends one if any helps. A correction
// helps if it reduces the imbalance without finding fewer of the known `matches`. The options can
// prefer a method, which is recommended if it helps and is within their margin of the usual choice.
// The terms in these claims are defined in src/promises.stet.
pub fn analyze(
  distances: Distances,
  options: Options = Options {},
  matches: Set<Match> = Set(),
) -> Report fails Problem {
  claim succeeds
    == (options.suits(distances) and every known in matches { known.suits(distances.item_count()) })

  // There's an outcome with no correction, and each method's outcome is what `correct` gives.
  claim if succeeds { report.is_uncorrected(result.original, distances) }
  claim if succeeds {
    every at, method in Method.all {
      report.is_outcome_of(result.corrections[at], correct(distances, method, options), distances)
    }
  }

  // Their numbers are true, and the recommendation follows from their lists.
  claim if succeeds { report.has_true_numbers(result, distances, options, matches) }
  claim if succeeds { report.recommends_by_the_rules(result, options, matches) }

  // So the lists that a caller reads hold the nearest items, whichever outcome is the best.
  claim if succeeds {
    if result.best().method is some(method) {
      report.is_outcome_of(result.best(), correct(distances, method, options), distances)
    } else {
      report.is_uncorrected(result.best(), distances)
    }
  }

  // So `preference_changes_only_the_choice` covers this report.
  claim if succeeds {
    identical(result.original, report.measure_original(distances, options.list_size, matches))
      and identical(result.corrections, report.measure_corrections(distances, options, matches))
  }

  options.check(distances)
  for known in matches {
    if not known.suits(distances.item_count()) { fail :bad_match(known.item, known.partner) }
  }

  original = report.measure_original(distances, options.list_size, matches)
  corrections = report.measure_corrections(distances, options, matches)
  report.of_outcomes(original, corrections, distances, options, matches)
}

// Finds each item's nearest neighbors, with no correction.
pub fn neighbor_lists(distances: Distances, list_size: Int = 10) -> Lists fails Problem {
  claim succeeds == (1 <= list_size and distances.has_partners_for(list_size))
  claim if succeeds {
    result.list_size == list_size and lists.are_nearest(result, distances, distances)
  }

  Options { list_size }.check(distances)
  lists.find_lists(distances, distances, list_size)
}

// Applies one correction, whether or not it helps.
pub fn correct(distances: Distances, method: Method, options: Options = Options {}) -> Correction
    fails Problem {
  claim succeeds == options.suits(distances)
  claim if succeeds {
    result.lists.list_size == options.list_size
      and lists.are_nearest(result.lists, result.distances, distances)
  }

  claim if succeeds and method != :local_scaling { result.distances.are_from_zero_to_one() }

  // The adjustment tells the neighborhood that was chosen, if its method uses one.
  claim if succeeds {
    (result.adjustment.neighborhood() is none) == (method == :mutual_proximity)
  }

  claim if succeeds and method != :mutual_proximity and options.neighborhood is some(chosen) {
    result.adjustment.neighborhood() == chosen
  }

  // So `ignores_preference` covers this correction.
  claim if succeeds {
    identical(result, correction.apply(method, distances, options))
  }

  options.check(distances)
  correction.apply(method, distances, options)
}
