// Reranks later queries by what a correction learned from the collection.

import bytes { Bytes }
import json { Json }
import ./candidates { Candidate, distances_of }
import ./lists { Neighbor, are_finite, has_no_repeats, is_nearer }
import ./mutual_proximity
import ./problem { Problem }
import ./queries { check_shortlist, is_shortlist, is_sorted_shortlist }
import ./saved { SavedModel }

// A correction that's fitted to a collection. It doesn't need the collection's distances any more,
// and queries don't change it. It can be saved as JSON or as bytes.
pub type Adjustment { model: SavedModel }

pub Adjustment is Json, Bytes

pub fn of_model(take model: SavedModel) -> Adjustment { Adjustment { model } }

pub fn Adjustment.item_count(self) -> Size {
  match @model.view() {
    :uncorrected(item_count) => item_count
    :local_scaling(model) => model.item_count()
    :mutual_proximity(rows) => rows.size
    :shared_reciprocal(model) => model.item_count()
  }
}

// The neighborhood that this was fitted with. Mutual proximity and the original outcome use none.
pub fn Adjustment.neighborhood(self) -> Int? {
  match @model.view() {
    :local_scaling(model) => model.neighborhood
    :shared_reciprocal(model) => model.neighborhood
    :uncorrected(_) | :mutual_proximity(_) => none
  }
}

// Ranks all the items for a query from outside the collection, the nearest first. `distances[item]`
// is the query's distance to that item, measured as the collection's were.
pub fn Adjustment.rerank(self, distances: [F64]) -> List<Neighbor> fails Problem {
  claim succeeds
    == (distances.size == @item_count() and distances.all(distance => distance.is_finite()))
  claim if succeeds { result.size == distances.size and has_no_repeats(result) }
  claim if succeeds { are_finite(result) and is_ranked(result) }
  claim if succeeds {
    every neighbor in result {
      0 <= neighbor.item < distances.size
        and identical(neighbor.original_distance, distances[neighbor.item])
    }
  }

  if distances.size != @item_count() { fail :wrong_query_size(distances.size, @item_count()) }
  @rerank_shortlist(List.filled_by(distances.size, item => Candidate {
    item,
    distance: distances[item],
  }))
}

// Ranks just some of the items, such as those that a search index returned, in any order. The
// rest are taken to be farther from the query. If they are, and the shortlist is longer than a
// neighborhood, each item gets the distance that `rerank` would give it.
pub fn Adjustment.rerank_shortlist(self, shortlist: [Candidate]) -> List<Neighbor> fails Problem {
  claim succeeds == is_shortlist(shortlist, @item_count())
  claim if succeeds { result.size == shortlist.size and has_no_repeats(result) }
  claim if succeeds { are_finite(result) and is_ranked(result) }
  claim if succeeds {
    every neighbor in result {
      any given in shortlist {
        neighbor.item == given.item and identical(neighbor.original_distance, given.distance)
      }
    }
  }

  check_shortlist(shortlist, @item_count())
  if shortlist.is_empty() { return [] }

  candidates = shortlist.sorted_by(candidate => (candidate.distance, candidate.item))
  proof pigeonhole_in_range(candidates, candidate => candidate.item, 0, @item_count())
  corrected = @correct_query(candidates)
  var ranked = List.filled_by(candidates.size, at => Neighbor {
    item: candidates[at].item,
    distance: corrected[at],
    original_distance: candidates[at].distance,
  })

  ranked.sort_with(is_nearer)
  ranked
}

// The nearest come first. A tie goes to the smaller original distance, and then to the lower item.
spec fn is_ranked(ranked: [Neighbor]) -> Bool {
  every j in 0..ranked.size {
    every i in 0..j { ranks_before(ranked[i], ranked[j]) }
  }
}

spec fn ranks_before(a: Neighbor, b: Neighbor) -> Bool {
  if a.distance != b.distance { return a.distance < b.distance }
  if a.original_distance != b.original_distance { return a.original_distance < b.original_distance }
  a.item < b.item
}

// The corrected distance from a query to each candidate.
fn Adjustment.correct_query(self, candidates: [Candidate]) -> List<F64> {
  proved require is_sorted_shortlist(candidates, @item_count())

  claim result.size == candidates.size and every distance in result { distance.is_finite() }

  match @model.view() {
    :uncorrected(_) => distances_of(candidates)
    :local_scaling(model) => model.correct_query(candidates)
    :mutual_proximity(rows) => mutual_proximity.correct_query(rows, candidates)
    :shared_reciprocal(model) => model.correct_query(candidates)
  }
}
