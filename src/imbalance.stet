// Measures how unevenly the items appear in each other's lists.

import ./lists { Lists, Neighbor }

// If the lists were perfectly even, each item would appear in `list_size` of them. That's its fair
// share.
pub type Imbalance {
  // For each item, the number of lists that it's in.
  pub readonly appearances: List<Int>,

  // The items with more than twice their fair share, and those with more than their fair share that
  // are in at least nine tenths of the other items' lists. The most popular come first.
  pub readonly hubs: List<Int>,

  // The items that are in no list, in order.
  pub readonly orphans: List<Int>,

  // The places that items hold beyond their fair share, which is how many would have to change
  // hands to make the lists even. Corrections are judged by this.
  pub readonly surplus: Int,

  // The surplus as a part of all the places, from 0 to 1. It's known as the Robin Hood index.
  pub readonly surplus_share: F64,

  // The skewness of the appearance counts, or 0 if they're all equal.
  pub readonly skewness: F64,
}

pub fn Imbalance.of(lists: Lists) -> Imbalance {
  claim result.describes(lists)

  // However small the collection, an item that all the others list is named, if they had a choice.
  claim every item, count in result.appearances {
    if lists.list_size < count == lists.neighbors.size - 1 { result.hubs.has(item) }
  }

  // Even lists raise no alarm.
  claim if result.appearances.all(count => count == lists.list_size) { result.hubs.is_empty() }

  fair_share = lists.list_size
  appearances = count_appearances(lists)
  items = List.filled_by(appearances.size, item => item)
  var hubs = items.filter(item => {
    count = appearances[item]
    count > 2 * fair_share or (10 * count >= 9 * (items.size - 1) and count > fair_share)
  })

  hubs.sort_by_int(item => -appearances[item])
  surplus = appearances.sum(count => max(count - fair_share, 0))
  Imbalance {
    hubs,
    orphans: items.filter(item => appearances[item] == 0),
    surplus,
    surplus_share: F64(surplus) / F64(appearances.size * fair_share),
    skewness: skewness(appearances, fair_share),
    appearances,
  }
}

// The counts, the hubs, the orphans and the surplus are those of `lists`.
pub spec fn Imbalance.describes(self, lists: Lists) -> Bool {
  @appearances.size == lists.neighbors.size
    and @appearances.sum() == lists.neighbors.sum(list => list.size)
    and (every item, count in @appearances { count == places_of(item, lists.neighbors) })
    and (every item, count in @appearances {
      @hubs.has(item) == makes_a_hub(count, lists) and @orphans.has(item) == (count == 0)
    })
    and (every item in @hubs + @orphans { 0 <= item < lists.neighbors.size })
    and @surplus == surplus_of(lists)
    and @has_items_in_order()
}

// More than twice the fair share is enough. So is nine tenths of the other items' lists, unless
// that's no more than the fair share.
spec fn makes_a_hub(count: Int, lists: Lists) -> Bool {
  if count <= lists.list_size { return false }
  count > 2 * lists.list_size or count >= (9 * (lists.neighbors.size - 1)).ceil_div(10)
}

// These orders are strict, so no hub or orphan is named twice.
spec fn Imbalance.has_items_in_order(self) -> Bool {
  (every i in 1..@orphans.size { @orphans[i - 1] < @orphans[i] })
    and every i in 1..@hubs.size { is_more_popular(@hubs[i - 1], @hubs[i], @appearances) }
}

spec fn is_more_popular(a: Int, b: Int, appearances: [Int]) -> Bool {
  appearances.get(a) is some(count_a)
    and appearances.get(b) is some(count_b)
    and (count_a > count_b or (count_a == count_b and a < b))
}

pub spec fn surplus_of(lists: Lists) -> Int {
  range_list(0, lists.neighbors.size)
    .sum(item => max(places_of(item, lists.neighbors) - lists.list_size, 0))
}

spec fn places_of(item: Int, lists: [List<Neighbor>]) -> Int {
  lists.sum(list => list.count(neighbor => neighbor.item == item))
}

fn count_appearances(lists: Lists) -> List<Int> {
  claim result.size == lists.neighbors.size
  claim result.sum() == lists.neighbors.sum(list => list.size)
  claim every item, count in result { count == places_of(item, lists.neighbors) }

  var appearances = List.filled(lists.neighbors.size, 0)
  for owner, list in lists.neighbors {
    // Each place in the lists so far has been counted once.
    invariant appearances.sum() == lists.neighbors[..owner].sum(done => done.size)
    invariant every item, count in appearances {
      count == places_of(item, lists.neighbors[..owner])
    }

    spec before = appearances
    for at, neighbor in list {
      invariant appearances.sum() == before.sum() + at
      invariant every item, count in appearances {
        count == before[item] + list[..at].count(done => done.item == item)
      }

      appearances[neighbor.item] += 1
    }
  }

  appearances
}

fn skewness(counts: [Int], mean: Int) -> F64 {
  size = F64(counts.size)
  variance = counts.sum(count => F64(count - mean).powi(2)) / size
  if variance == 0.0 { return 0.0 }
  counts.sum(count => F64(count - mean).powi(3)) / size / (variance * variance.sqrt())
}
