import hubness { Options }
import ./distances { Distances }
import ./lists { find_lists }
import ./samples { Sample, everyone_found_item_2, on_line, star, star_with_far_points }

fn imbalance_of(distances: Distances, list_size: Int) -> Imbalance {
  Imbalance.of(find_lists(distances, distances, list_size))
}

test "the center of a star is a hub, and most of its points are orphans" {
  imbalance = imbalance_of(star(5), 1)
  expect imbalance.appearances == [4, 1, 0, 0, 0]
  expect imbalance.hubs == [0] and imbalance.orphans == [2, 3, 4]
  expect imbalance.surplus == 3 and imbalance.surplus_share == 0.6

  // The deviations are 3, 0, -1, -1 and -1, so the moments are 12/5 and 24/5.
  expect imbalance.skewness.is_near(1.2909944487, 1e-9)
}

test "an item that's in every other list of a small collection is a hub" {
  imbalance = imbalance_of(star(21), 10)
  expect imbalance.appearances == [20] + List.filled(10, 10) + List.filled(10, 9)
  expect imbalance.hubs == [0] and imbalance.orphans == [] and imbalance.surplus == 10

  smallest = imbalance_of(star(3), 1)
  expect smallest.appearances == [2, 1, 0] and smallest.hubs == [0]
}

test "an item that all the others found is a hub, though it found just one" {
  distances = Distances.from_results(everyone_found_item_2())
  original = hubness.analyze(distances, Options { list_size: 1 }).original
  expect original.lists.items() == [[2], [2], [3], [2]] and original.imbalance.hubs == [2]
}

fn hubs_of_star(item_count: Size, near_count: Int) -> List<Int> {
  imbalance_of(star_with_far_points(item_count, near_count), 10).hubs
}

test hubs_of_star {
  21, 18  => [0]  // This is exactly nine tenths of the other lists.
  21, 17  => []
  22, 19  => [0]
  22, 18  => []   // Nine tenths of 21 isn't rounded down.
  11, 10  => []   // Every item is in all the other lists, which is just its fair share.
  100, 21 => [0]  // This is more than twice the fair share.
  100, 20 => []
}

test "exactly twice the fair share isn't enough by itself to make a hub" {
  imbalance = imbalance_of(on_line([0.0, 1.0, 3.0, 7.0]), 1)
  expect imbalance.appearances == [1, 2, 1, 0] and imbalance.hubs == []
  expect imbalance_of(star(4), 1).hubs == [0]
}

test "an orphan that stands out more than the hubs makes the skewness negative" {
  report = hubness.analyze(on_line([0.0, 1.0, 3.0, 10.0]), Options { list_size: 2 })
  imbalance = report.original.imbalance
  expect imbalance.appearances == [2, 3, 3, 0]
  expect imbalance.hubs == [1, 2] and imbalance.orphans == [3]
  expect imbalance.surplus == 2 and imbalance.surplus_share == 0.25
  expect imbalance.skewness.is_near(-(2.0 / 3.0).sqrt(), 1e-15)
  expect report.recommended() is none
}

test "even lists have no imbalance" {
  imbalance = imbalance_of(on_line([0.0, 1.0, 5.0, 6.0]), 1)
  expect imbalance.hubs == [] and imbalance.orphans == []
  expect imbalance.surplus == 0 and imbalance.skewness == 0.0
}

test "the hubs come in order of popularity" {
  // Item 0 is the center of three items, and item 4 is the center of four.
  stars = Distances.by(9, (a, b) => if (a == 0 and b < 4) or a == 4 { 1.0 } else { 2.0 })
  expect imbalance_of(stars, 1).hubs == [4, 0]
}

test "the counts agree with searching the lists" (sample: Sample) {
  distances = sample.distances()
  lists = find_lists(distances, distances, sample.list_size())
  imbalance = Imbalance.of(lists)
  items = lists.items()
  for item, count in imbalance.appearances { expect count == items.count(list => list.has(item)) }

  // What the popular items have too much of is just what the others lack.
  expect imbalance.surplus == imbalance.appearances.sum(count => max(lists.list_size - count, 0))
}
