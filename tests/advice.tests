// Does as README.md advises, and expects what it promises. Where it gives a limit, shows that too.

import hubness { Distances, Neighbor, Options }

fn items_of(ranked: [Neighbor]) -> List<Int> { ranked.map(neighbor => neighbor.item) }

// What README.md says to pass for a cosine.
fn distance_for(cosine: F64) -> F64 { -cosine }

// How local scaling ranks directions at 0, 20, 40 and 50 degrees, for a query at 40.
fn rank_directions(measure: fn(F64) -> F64) -> List<Int> {
  angles = [0.0, 20.0, 40.0, 50.0].map(degrees => degrees.to_radians())
  distances = Distances.by(4, (a, b) => measure((angles[a] - angles[b]).cos()))
  adjustment = hubness.correct(distances, :local_scaling, Options { list_size: 1 }).adjustment
  items_of(adjustment.rerank(angles.map(angle => measure((angle - angles[2]).cos()))))
}

test "by the recipe for cosines, a query's copy comes first among four directions" {
  expect rank_directions(distance_for) == [2, 3, 1, 0]
}
