// Applies any of the corrections to a collection.

import ./distances { Distances }
import ./lists { Lists, find_lists }
import ./local_scaling { LocalScaling }
import ./mutual_proximity { MutualProximity }
import ./options { Options }
import ./shared_reciprocal { SharedReciprocal }

pub type Method =
  // By local spacing: how a pair's distance compares with what's usual around its two items.
  | local_scaling
  // By mutual rank: how highly each item of a pair ranks the other.
  | mutual_proximity
  // By shared reciprocal neighbors: how many of those the two items have in common.
  | shared_reciprocal

pub data Correction { distances: Distances, lists: Lists }

pub fn apply(method: Method, original: Distances, options: Options) -> Correction {
  proved require options.suits(original.item_count())

  neighborhood = options.neighborhood_among(original.item_count())
  distances = match method {
    :local_scaling =>
      LocalScaling.fit(find_lists(original, original, neighborhood)).correct(original)
    :mutual_proximity => MutualProximity.fit(original).correct(original)
    :shared_reciprocal =>
      SharedReciprocal.fit(find_lists(original, original, neighborhood)).correct()
  }

  Correction { lists: find_lists(distances, original, options.list_size), distances }
}
