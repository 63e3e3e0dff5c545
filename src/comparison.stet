// Compares the corrections with the original lists, and decides which to recommend.

import ./adjustment { Adjustment }
import ./correction { Correction, Method }
import ./distances { Distances }
import ./imbalance { Imbalance, surplus_of }
import ./lists { Lists, are_nearest, find_lists }
import ./options { Options }

// Says that `partner` belongs in `item`'s list. To expect the reverse too, add a second Match.
pub data Match { item: Int, partner: Int }

pub fn Match.suits(self, item_count: Int) -> Bool {
  0 <= @item < item_count and 0 <= @partner < item_count and @item != @partner
}

// What one correction achieved. `method` is none for the original distances.
pub type Outcome {
  pub readonly method: Method?,
  pub readonly lists: Lists,
  pub readonly imbalance: Imbalance,
  pub readonly matches_found: Int,
  pub readonly adjustment: Adjustment,
}
  claim @imbalance.describes(@lists)

// `corrections` has an outcome for each method, in the order of `Method.all`.
pub type Report {
  pub readonly original: Outcome,
  pub readonly corrections: List<Outcome>,
  recommended_at: Size?,
}
  claim if @recommended_at is some(at) { at < @corrections.size }

// The recommended correction, or none if none of them helps.
pub fn Report.recommended(self) -> read Outcome? { @corrections[try @recommended_at] }

// The outcome to use: the recommended correction if there is one, and otherwise the original.
pub fn Report.best(self) -> read Outcome {
  if @recommended_at is some(at) { @corrections[at] } else { @original }
}

// The rule for a recommendation, stated on the lists and not on the numbers that are reported.
pub spec fn recommends_soundly(report: Report, matches: Set<Match>) -> Bool {
  if report.recommended() is some(chosen) {
    improves_on(report.original.lists, chosen.lists, matches)
  } else {
    every outcome in report.corrections {
      not improves_on(report.original.lists, outcome.lists, matches)
    }
  }
}

spec fn improves_on(before: Lists, after: Lists, matches: Set<Match>) -> Bool {
  surplus_of(after) < surplus_of(before) and found_in(after, matches) >= found_in(before, matches)
}

spec fn found_in(lists: Lists, matches: Set<Match>) -> Int {
  matches.keys().count(
    known => lists.neighbors.get(known.item) is some(list)
      and any neighbor in list { neighbor.item == known.partner }
  )
}

pub fn compare(distances: Distances, options: Options, matches: Set<Match>) -> Report {
  proved require options.suits(distances.item_count())
  proved require every known in matches { known.suits(distances.item_count()) }

  claim recommends_soundly(result, matches)
  claim identical(result.original.lists, find_lists(distances, distances, options.list_size))
  claim are_nearest(result.original.lists, distances, distances)

  original = assess(
    none,
    find_lists(distances, distances, options.list_size),
    adjustment.of_model(:uncorrected(distances.item_count())),
    matches,
  )

  // The corrected distances are as large as the input, so each set is dropped before the next.
  corrections = Method.all.map(method => {
    corrected = correction.apply(method, distances, options)
    assess(method, take corrected.lists, take corrected.adjustment, matches)
  })

  prove every outcome in corrections {
    helps(outcome, original) == improves_on(original.lists, outcome.lists, matches)
  }

  Report { recommended_at: choose(original, corrections), original, corrections }
}

fn assess(
  method: Method?,
  take lists: Lists,
  take adjustment: Adjustment,
  matches: Set<Match>,
) -> Outcome {
  proved require every known in matches { known.suits(lists.neighbors.size) }

  claim result.matches_found == found_in(result.lists, matches)

  matches_found = matches.keys()
    .count(known => lists.neighbors[known.item].any(neighbor => neighbor.item == known.partner))
  imbalance = Imbalance.of(lists)
  Outcome { method, lists, imbalance, matches_found, adjustment }
}

// Of the corrections that help, returns the position of the one that finds the most matches. A tie
// goes to the smaller surplus, and then to the earlier one.
fn choose(original: Outcome, corrections: [Outcome]) -> Size? {
  claim if result is some(at) {
    at < corrections.size and helps(corrections[at], original)
  } else {
    every outcome in corrections { not helps(outcome, original) }
  }

  List
    .filled_by(corrections.size, at => Size(at))
    .filter(at => helps(corrections[at], original))
    .min_by(at => (-corrections[at].matches_found, corrections[at].imbalance.surplus))
}

fn helps(corrected: Outcome, original: Outcome) -> Bool {
  corrected.imbalance.surplus < original.imbalance.surplus
    and corrected.matches_found >= original.matches_found
}
