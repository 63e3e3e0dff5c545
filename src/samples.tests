// Collections for the tests.

import math
import random
import ./distances { Distances }
import ./results { Candidate }

// Points on a line.
pub fn on_line(positions: [F64]) -> Distances {
  Distances.by(positions.size, (a, b) => (positions[a] - positions[b]).abs())
}

pub type ItemCount = Int where 2 <= it <= 24
pub type LevelCount = Int where 1 <= it <= 200

// The recipe for a random collection. One with few levels of distance has many ties.
pub data Sample { item_count: ItemCount, level_count: LevelCount, seed: u32, size_choice: u8 }

// Whole numbers, some of them negative, that needn't fit any geometry.
pub fn Sample.distances(self) -> Distances {
  var rng = random.new(@seed)
  levels = List.filled_by(@item_count * @item_count, _ => rng.below(@level_count) - 2)
  Distances.by(@item_count, (a, b) => F64(levels[a * @item_count + b]))
}

// Any size that this collection allows.
pub fn Sample.list_size(self) -> Int { 1 + Int(@size_choice) % (@item_count - 1) }

// Distances along the streets of a small grid. They often tie, and some items are on the same spot.
pub fn Sample.on_grid(self) -> Distances {
  var rng = random.new(@seed)
  width = 1 + @level_count % 8
  spots = List.filled_by(@item_count, _ => (rng.below(width), rng.below(width)))
  Distances.by(
    @item_count,
    (a, b) => F64((spots[a].0 - spots[b].0).abs() + (spots[a].1 - spots[b].1).abs()),
  )
}

// Item 0 is at 1 from every other item, and they're at 2 from each other.
pub fn star(item_count: Size) -> Distances { star_with_far_points(item_count, item_count - 1) }

// The same, but only items 1 to `near_count` are at 1 from item 0. The rest are at 3 from it.
pub fn star_with_far_points(item_count: Size, near_count: Int) -> Distances {
  Distances.by(item_count, (a, b) => if a != 0 { 2.0 } else if b <= near_count { 1.0 } else { 3.0 })
}

// The distances from one item to all its partners.
pub fn row_of(item: Int, distances: Distances) -> List<F64> {
  others = List.filled_by(distances.item_count(), other => other).filter(other => other != item)
  others.filter_map(other => distances.get(item, other))
}

// Two items of each topic, side by side, in a space with enough dimensions to have hubs.
pub fn noisy_pairs(topic_count: Size, seed: Int) -> Distances {
  var rng = random.new(seed), points = List<List<F64>>()
  for _ in 0..topic_count {
    topic = List.filled_by(60, _ => rng.normal())
    strength = 0.7 + 0.6 * rng.float()
    for _ in 0..2 {
      points.push(topic.map(x => strength * (x + 1.5 * rng.normal())))
    }
  }

  Distances.by(
    points.size,
    (a, b) => math.sum_of_pairs(points[a], points[b], (x, y) => (x - y) * (x - y)).sqrt(),
  )
}

// What each list should be if its partners are ordered by `score`, which has no rounding in it.
// Ties go to the original distance, and then to the item that follows the list's own.
pub fn lists_by(
  original: Distances,
  list_size: Int,
  score: fn(Int, Int) -> Int,
) -> List<List<Int>> {
  items = List.filled_by(original.item_count(), item => item)
  items.map(owner => {
    var others = items.filter(item => item != owner and original.get(owner, item) is not none)
    others.sort_by(item => {
      (score(owner, item), original.between(owner, item), (item - owner).floor_mod(items.size))
    })

    copy others[..list_size]
  })
}

// Shuffled results of many lengths, whose two directions often differ. Some are empty and some have
// their own item, but every item has a partner. The distances are even, so their means are whole.
pub fn Sample.results(self) -> List<List<Candidate>> {
  var rng = random.new(@seed)
  density = rng.below(11)
  List.filled_by(@item_count, item => {
    sure = if item == 0 { 0 } else { rng.below(item) }
    var found = List<Candidate>()
    for other in 0..@item_count {
      if rng.below(10) < density or (other == sure and other != item) {
        found.push(Candidate { item: other, distance: F64(2 * rng.below(@level_count) - 2) })
      }
    }

    rng.shuffle(edit found)
    found
  })
}

// Any size that every item has enough partners for.
pub fn Sample.size_for(self, distances: Distances) -> Int {
  counts = List.filled_by(@item_count, item => distances.partner_count(item))
  1 + Int(@size_choice) % (counts.min() else panic("a sample has items"))
}

// The mean of what two different items' results say about their distance, if they say anything.
pub fn plain_distance(results: [List<Candidate>], a: Int, b: Int) -> F64? {
  both = results[a].filter(given => given.item == b) + results[b].filter(given => given.item == a)
  if both.is_empty() { none } else { both.sum(given => given.distance) / F64(both.size) }
}

// Checks the distances that a correction gives `five_results`, in both directions. `expected` has
// those of its six known pairs.
pub fn expect_of_five(corrected: Distances, expected: [F64]) {
  known = [(0, 1), (0, 2), (0, 3), (0, 4), (1, 2), (3, 4)]
  for b in 0..5 {
    for a in 0..b {
      distance = known.find((a, b)).map(at => expected[at])
      expect corrected.get(a, b) == distance and corrected.get(b, a) == distance
    }
  }
}

// One search's results, from pairs of an item and a distance.
pub fn candidates_of(pairs: [(Int, F64)]) -> List<Candidate> {
  pairs.map(((item, distance)) => Candidate { item, distance })
}

// The same, for each item of a collection.
pub fn results_of(rows: [List<(Int, F64)>]) -> List<List<Candidate>> {
  rows.map(row => candidates_of(row))
}

// README.md's first example. Item 0 is nearest to everything, and items 3 and 4 belong together.
pub fn five_rows() -> List<List<F64>> {
  [
    [0.0, 1.0, 2.0, 3.0, 4.0],
    [1.0, 0.0, 9.0, 9.0, 9.0],
    [2.0, 9.0, 0.0, 9.0, 9.0],
    [3.0, 9.0, 9.0, 0.0, 5.0],
    [4.0, 9.0, 9.0, 5.0, 0.0],
  ]
}

pub fn five_as_matrix() -> Distances { Distances.from_rows(five_rows()) }

// README.md's second example. The other items all found item 0. Items 1 and 2 found each other too,
// and so did items 3 and 4.
pub fn five_results() -> List<List<Candidate>> {
  results_of([
    [(1, 1.0), (2, 2.0)],
    [(0, 1.0), (2, 6.0)],
    [(0, 2.0), (1, 6.0)],
    [(0, 3.0), (4, 5.0)],
    [(0, 4.0), (3, 5.0)],
  ])
}

pub fn five_searched() -> Distances { Distances.from_results(five_results()) }

// The query of both examples. It's nearest to the hub, but belongs with item 4.
pub fn query_for_five() -> List<F64> { [3.5, 9.0, 9.0, 6.0, 4.0] }

pub fn shortlist_for_five() -> List<Candidate> { candidates_of([(0, 3.5), (4, 4.0), (3, 6.0)]) }

// Item 3 has no results, but two others found it. Item 0 found itself, and it disagrees with item 1
// about their distance.
pub fn last_found_nothing() -> List<List<Candidate>> {
  results_of([[(2, 4.0), (0, F64.nan()), (1, 1.0)], [(0, 2.0), (3, 3.0)], [(3, 5.0)], []])
}

// Item 2 has three partners that tie, and it found just one of them.
pub fn everyone_found_item_2() -> List<List<Candidate>> {
  results_of([[(2, 1.0)], [(2, 1.0)], [(0, 1.0)], [(2, 1.0)]])
}
