// Reranks later queries by what a correction learned from the collection.

import ./lists { Neighbor, has_no_repeats, is_nearer }
import ./local_scaling { LocalScaling }
import ./mutual_proximity { MutualProximity }
import ./problem { Problem }
import ./shared_reciprocal { SharedReciprocal }

pub type Model =
  | uncorrected(item_count: Size)
  | local_scaling(LocalScaling)
  | mutual_proximity(MutualProximity)
  | shared_reciprocal(SharedReciprocal)

// A correction that's fitted to a collection. It doesn't need the collection's distances any more,
// and queries don't change it.
pub type Adjustment { model: Model }

pub fn of_model(take model: Model) -> Adjustment { Adjustment { model } }

pub fn Adjustment.item_count(self) -> Size {
  match @model {
    :uncorrected(item_count) => item_count
    :local_scaling(model) => model.item_count()
    :mutual_proximity(model) => model.item_count()
    :shared_reciprocal(model) => model.item_count()
  }
}

// Ranks all the items for a query from outside the collection, the nearest first. `distances[item]`
// is the query's distance to that item, measured as the collection's were.
pub fn Adjustment.rerank(self, distances: [F64]) -> List<Neighbor> fails Problem {
  claim succeeds
    == (distances.size == @item_count() and distances.all(distance => distance.is_finite()))
  claim if succeeds { result.size == distances.size and has_no_repeats(result) }
  claim if succeeds {
    every neighbor in result {
      0 <= neighbor.item < distances.size
        and identical(neighbor.original_distance, distances[neighbor.item])
    }
  }

  if distances.size != @item_count() { fail :wrong_query_size(distances.size, @item_count()) }
  if distances.find_where(distance => not distance.is_finite()) is some(item) {
    fail :query_not_finite(item)
  }

  var candidates = List.filled_by(distances.size, item => Neighbor {
    item,
    distance: distances[item],
    original_distance: distances[item],
  })

  candidates.sort_with(is_nearer)
  corrected = @correct_query(candidates)
  var ranked =
    List.filled_by(candidates.size, at => Neighbor { ..candidates[at], distance: corrected[at] })
  ranked.sort_with(is_nearer)
  ranked
}

fn Adjustment.correct_query(self, candidates: [Neighbor]) -> List<F64> {
  match @model {
    :uncorrected(_) => candidates.map(candidate => candidate.original_distance)
    :local_scaling(model) => model.correct_query(candidates)
    :mutual_proximity(model) => model.correct_query(candidates)
    :shared_reciprocal(model) => model.correct_query(candidates)
  }
}
