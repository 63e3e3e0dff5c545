// What a query has to be. A full query is checked as a shortlist of all the items.

import ./candidates { Candidate, first_fault }
import ./problem { Problem }

pub spec fn is_shortlist(shortlist: [Candidate], item_count: Int) -> Bool {
  shortlist.all_distinct(given => given.item)
    and every given in shortlist { 0 <= given.item < item_count and given.distance.is_finite() }
}

// What each method can take for granted about a query. It isn't empty, and the nearest come first.
pub spec fn is_sorted_shortlist(candidates: [Candidate], item_count: Int) -> Bool {
  1 <= candidates.size <= item_count
    and is_shortlist(candidates, item_count)
    and every i in 1..candidates.size { candidates[i - 1].distance <= candidates[i].distance }
}

pub fn check_shortlist(shortlist: [Candidate], item_count: Size) fails Problem {
  claim succeeds == is_shortlist(shortlist, item_count)

  fault = first_fault(shortlist, item_count, none) else return
  match fault {
    :unknown(item) => fail :unknown_candidate(item)
    :repeated(item) => fail :repeated_candidate(item)
    :not_finite(item) => fail :query_not_finite(item)
  }
}
