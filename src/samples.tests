// Collections, queries and known matches for the tests.

import math
import random
import ./adjustment { Adjustment }
import ./candidates { Candidate }
import ./correction
import ./distances { Distances }
import ./method { Method }
import ./options { Options }
import ./report { Match }

// Points on a line.
pub fn on_line(positions: [F64]) -> Distances {
  Distances.by(positions.size, (a, b) => (positions[a] - positions[b]).abs())
}

pub type ItemCount = Int where 2 <= it <= 24
pub type LevelCount = Int where 1 <= it <= 200

// The recipe for a random collection. One with few levels of distance has many ties.
pub data Sample { item_count: ItemCount, level_count: LevelCount, seed: u32, size_choice: u8 }

// Whole numbers, some of them negative, that needn't fit any geometry.
pub fn Sample.distances(self) -> Distances {
  var rng = random.new(@seed)
  levels = List.filled_by(@item_count * @item_count, _ => rng.below(@level_count) - 2)
  Distances.by(@item_count, (a, b) => F64(levels[a * @item_count + b]))
}

// Any size that this collection allows.
pub fn Sample.list_size(self) -> Int { 1 + Int(@size_choice) % (@item_count - 1) }

// A query's distances, on the same levels, to as many of the items as `levels` has numbers for.
pub fn Sample.query(self, levels: [u8]) -> List<F64> {
  levels.first_items(@item_count).map(level => F64(Int(level) % @level_count - 2))
}

// Known matches among this collection's items, from any numbers.
pub fn Sample.matches(self, pairs: [(u8, u8)]) -> Set<Match> {
  in_range = pairs.map(((a, b)) => (Int(a) % @item_count, Int(b) % @item_count))
  matches_of(in_range.filter(((a, b)) => a != b))
}

// Distances along the streets of a small grid. They often tie, and some items are on the same spot.
pub fn Sample.on_grid(self) -> Distances {
  var rng = random.new(@seed)
  width = 1 + @level_count % 8
  spots = List.filled_by(@item_count, _ => (rng.below(width), rng.below(width)))
  Distances.by(
    @item_count,
    (a, b) => F64((spots[a].0 - spots[b].0).abs() + (spots[a].1 - spots[b].1).abs()),
  )
}

// Item 0 is at 1 from every other item, and they're at 2 from each other.
pub fn star(item_count: Size) -> Distances { star_with_far_points(item_count, item_count - 1) }

// The same, but only items 1 to `near_count` are at 1 from item 0. The rest are at 3 from it.
pub fn star_with_far_points(item_count: Size, near_count: Int) -> Distances {
  Distances.by(item_count, (a, b) => if a != 0 { 2.0 } else if b <= near_count { 1.0 } else { 3.0 })
}

// Two items of each topic, side by side, in a space with enough dimensions to have hubs.
pub fn noisy_pairs(topic_count: Size, seed: Int) -> Distances {
  var rng = random.new(seed), points = List<List<F64>>()
  for _ in 0..topic_count {
    topic = List.filled_by(60, _ => rng.normal())
    strength = 0.7 + 0.6 * rng.float()
    for _ in 0..2 {
      points.push(topic.map(x => strength * (x + 1.5 * rng.normal())))
    }
  }

  Distances.by(
    points.size,
    (a, b) => math.sum_of_pairs(points[a], points[b], (x, y) => (x - y) * (x - y)).sqrt(),
  )
}

// Shuffled results of many lengths, whose two directions often differ. Some are empty and some have
// their own item, but every item has a partner. The distances are even, so their means are whole.
pub fn Sample.results(self) -> List<List<Candidate>> {
  var rng = random.new(@seed)
  density = rng.below(11)
  List.filled_by(@item_count, item => {
    sure = if item == 0 { 0 } else { rng.below(item) }
    var found = List<Candidate>()
    for other in 0..@item_count {
      if rng.below(10) < density or (other == sure and other != item) {
        found.push(Candidate { item: other, distance: F64(2 * rng.below(@level_count) - 2) })
      }
    }

    rng.shuffle(edit found)
    found
  })
}

// Any size that every item has enough partners for.
pub fn Sample.size_for(self, distances: Distances) -> Int {
  counts = List.filled_by(@item_count, item => distances.partner_count(item))
  1 + Int(@size_choice) % (counts.min() else panic("a sample has items"))
}

// One search's results, from pairs of an item and a distance.
pub fn candidates_of(pairs: [(Int, F64)]) -> List<Candidate> {
  pairs.map(((item, distance)) => Candidate { item, distance })
}

// The same, for each item of a collection.
pub fn results_of(rows: [List<(Int, F64)>]) -> List<List<Candidate>> {
  rows.map(row => candidates_of(row))
}

// README.md's first example. Item 0 is nearest to everything, and items 3 and 4 belong together.
pub fn five_rows() -> List<List<F64>> {
  [
    [0.0, 1.0, 2.0, 3.0, 4.0],
    [1.0, 0.0, 9.0, 9.0, 9.0],
    [2.0, 9.0, 0.0, 9.0, 9.0],
    [3.0, 9.0, 9.0, 0.0, 5.0],
    [4.0, 9.0, 9.0, 5.0, 0.0],
  ]
}

pub fn five_as_matrix() -> Distances { Distances.from_rows(five_rows()) }

// README.md's second example. The other items all found item 0. Items 1 and 2 found each other too,
// and so did items 3 and 4.
pub fn five_results() -> List<List<Candidate>> {
  results_of([
    [(1, 1.0), (2, 2.0)],
    [(0, 1.0), (2, 6.0)],
    [(0, 2.0), (1, 6.0)],
    [(0, 3.0), (4, 5.0)],
    [(0, 4.0), (3, 5.0)],
  ])
}

pub fn five_searched() -> Distances { Distances.from_results(five_results()) }

// The query of both examples. It's nearest to the hub, but belongs with item 4.
pub fn query_for_five() -> List<F64> { [3.5, 9.0, 9.0, 6.0, 4.0] }

pub fn shortlist_for_five() -> List<Candidate> { candidates_of([(0, 3.5), (4, 4.0), (3, 6.0)]) }

// Item 3 has no results, but two others found it. Item 0 found itself, and it disagrees with item 1
// about their distance.
pub fn last_found_nothing() -> List<List<Candidate>> {
  results_of([[(2, 4.0), (0, F64.nan()), (1, 1.0)], [(0, 2.0), (3, 3.0)], [(3, 5.0)], []])
}

// Item 2 has three partners that tie, and it found just one of them.
pub fn everyone_found_item_2() -> List<List<Candidate>> {
  results_of([[(2, 1.0)], [(2, 1.0)], [(0, 1.0)], [(2, 1.0)]])
}

// Known matches, from pairs of an item and its partner.
pub fn matches_of(pairs: [(Int, Int)]) -> Set<Match> {
  Set.of(pairs.map(((item, partner)) => Match { item, partner }))
}

// The distances of a query that's an exact copy of `item`.
pub fn copy_of(item: Int, distances: Distances) -> List<F64> {
  List.filled_by(distances.item_count(), other => distances.between(item, other))
}

// The collection that's left when its last item is taken out to be a query.
pub fn without_last(all: Distances) -> Distances {
  Distances.by(all.item_count() - 1, (a, b) => all.between(a, b))
}

pub fn fitted(method: Method, distances: Distances, neighborhood: Int) -> Adjustment {
  correction.apply(method, distances, Options { list_size: 1, neighborhood }).adjustment
}
