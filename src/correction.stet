// Applies any of the corrections to a collection.

import ./adjustment { Adjustment }
import ./distances { Distances }
import ./lists { Lists, are_nearest, find_lists }
import ./local_scaling { LocalScaling }
import ./method { Method }
import ./mutual_proximity
import ./options { Options }
import ./saved { SavedModel }
import ./shared_reciprocal { SharedReciprocal }

pub data Correction { distances: Distances, lists: Lists, adjustment: Adjustment }

pub fn apply(method: Method, original: Distances, options: Options) -> Correction {
  proved require options.suits(original)

  claim result.lists.list_size == options.list_size
    and are_nearest(result.lists, result.distances, original)
  claim result.adjustment.item_count() == original.item_count()
  claim result.adjustment.neighborhood()
    == if method == :mutual_proximity { none } else { some(options.neighborhood_among(original)) }
  claim if method != :local_scaling { result.distances.are_from_zero_to_one() }

  (distances, model) = fit(method, original, options.neighborhood_among(original))
  Correction {
    lists: find_lists(distances, original, options.list_size),
    distances,
    adjustment: adjustment.of_model(model),
  }
}

// A correction goes by the sizes alone, and ignores the preferred method and the margin.
pub proof fn ignores_preference(method: Method, original: Distances, a: Options, b: Options) {
  require a.suits(original), b.suits(original)
  require a.list_size == b.list_size, a.neighborhood == b.neighborhood

  claim identical(apply(method, original, a), apply(method, original, b))
}

// Returns the corrected distances, and what was learned in making them.
fn fit(method: Method, original: Distances, neighborhood: Int) -> (Distances, SavedModel) {
  proved require 1 <= neighborhood, original.has_partners_for(neighborhood)

  match method {
    :local_scaling => {
      model = LocalScaling.fit(find_lists(original, original, neighborhood))
      (model.correct(original), :local_scaling(model))
    }
    :mutual_proximity => {
      rows = mutual_proximity.fit(original)
      (mutual_proximity.correct(rows, original), SavedModel.of_rows(rows))
    }
    :shared_reciprocal => {
      model = SharedReciprocal.fit(original, neighborhood)
      (model.correct(original), :shared_reciprocal(model))
    }
  }
}
