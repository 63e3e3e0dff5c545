// A report compares the corrections with the original lists, and says which is recommended.

part choice, measuring, promises

import ./adjustment { Adjustment }
import ./correction { Correction }
import ./distances { Distances }
import ./imbalance { Imbalance, surplus_of }
import ./lists { Lists, are_nearest, find_lists }
import ./method { Method }
import ./options { Options }

// Says that `partner` belongs in `item`'s list. To expect the reverse too, add a second Match.
pub data Match { item: Int, partner: Int }

pub fn Match.suits(self, item_count: Int) -> Bool {
  0 <= @item < item_count and 0 <= @partner < item_count and @item != @partner
}

// What one correction achieved. `method` is none for the original distances.
pub type Outcome {
  pub readonly method: Method?,
  pub readonly lists: Lists,
  pub readonly imbalance: Imbalance,
  pub readonly matches_found: Int,
  pub readonly adjustment: Adjustment,
}
  claim @imbalance.describes(@lists)

// `corrections` has an outcome for each method, in the order of `Method.all`.
pub type Report {
  pub readonly original: Outcome,
  pub readonly corrections: List<Outcome>,

  // The number of known matches whose pairs are unknown, so that no list can hold them. Longer
  // search results may reach them.
  pub readonly matches_out_of_reach: Int,

  // The method of the usual choice, if the preferred method is recommended in its place.
  pub readonly passed_over: Method?,
  recommended_at: Size?,
}
  claim if @recommended_at is some(at) { at < @corrections.size }
  claim @original.method is none and @corrections.size == Method.all.size
  claim every at, outcome in @corrections { outcome.method == Method.all[at] }

// Chooses among these outcomes, and makes the report on them.
pub fn of_outcomes(
  take original: Outcome,
  take corrections: List<Outcome>,
  distances: Distances,
  options: Options,
  matches: Set<Match>,
) -> Report {
  proved require original.method is none, corrections.size == Method.all.size, options.margin >= 0
  proved require every at, outcome in corrections { outcome.method == Method.all[at] }
  proved require every known in matches { known.suits(distances.item_count()) }
  proved require original.matches_found == found_in(original.lists, matches)
  proved require every outcome in corrections {
    outcome.matches_found == found_in(outcome.lists, matches)
  }

  claim recommends_by_the_rules(result, options, matches)

  // The choice is made on the reported numbers, and the rule is stated on the lists.
  prove every outcome in corrections {
    helps(outcome, original) == improves_on(original.lists, outcome.lists, matches)
  }

  matches_out_of_reach = count_out_of_reach(distances, matches)
  (recommended_at, passed_over) = choice_after_preference(original, corrections, options)
  Report { original, corrections, matches_out_of_reach, passed_over, recommended_at }
}

// The recommended correction, or none if none of them helps.
pub fn Report.recommended(self) -> read Outcome? { @corrections[try @recommended_at] }

// The outcome to use: the recommended correction if there is one, and otherwise the original.
pub fn Report.best(self) -> read Outcome {
  claim identical(result, @recommended() else @original)
  claim identical(result, @original) or any outcome in @corrections { identical(result, outcome) }

  if @recommended_at is some(at) { @corrections[at] } else { @original }
}
