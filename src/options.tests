import hubness
import ./candidates { Candidate }
import ./samples { five_searched, matches_of, noisy_pairs, on_line, results_of }

test "a list needs at least one neighbor, and can't need more than there are" {
  distances = on_line([0.0, 1.0, 3.0])
  expect hubness.neighbor_lists(distances, 2).items() == [[1, 2], [0, 2], [1, 0]]
  expect hubness.neighbor_lists(distances, 0) fails :bad_list_size(0, 3)
  expect hubness.neighbor_lists(distances, 3) fails :bad_list_size(3, 3)
  expect hubness.neighbor_lists(on_line([]), 1) fails :bad_list_size(1, 0)
}

test "a neighborhood has the same limits as a list" {
  distances = on_line([0.0, 1.0, 3.0])
  size = each(-1, 0, 3)
  expect hubness.correct(distances, :local_scaling, Options {
    list_size: 1,
    neighborhood: size,
  }) fails :bad_neighborhood(size, 3)

  expect hubness.correct(distances, :local_scaling, Options {
    list_size: size,
  }) fails :bad_list_size(size, 3)
}

fn problem_for_five(list_size: Int, neighborhood: Int?) -> Problem? {
  distances = five_searched()
  Options { list_size, neighborhood }.check(distances) catch problem { return problem }
  none
}

test problem_for_five {
  2, none => none
  2, 2    => none
  3, none => :too_few_partners(1, 2, 3)
  3, 1    => :too_few_partners(1, 2, 3)
  1, 3    => :too_few_partners(1, 2, 3)
  0, none => :bad_list_size(0, 5)
  5, none => :bad_list_size(5, 5)
  1, 0    => :bad_neighborhood(0, 5)
  1, 5    => :bad_neighborhood(5, 5)
}

test "the lowest item that's short of either size is named" {
  // Item 0 has enough partners for a list, and item 2 has none.
  distances = Distances.from_results(results_of([[(1, 1.0)], [], []]))
  expect Options { list_size: 1 }.check(distances) fails :too_few_partners(2, 0, 1)
  expect Options { list_size: 1, neighborhood: 2 }.check(distances) fails :too_few_partners(0, 1, 2)
}

test "every call refuses an item with too few partners" {
  five = five_searched()
  expect hubness.neighbor_lists(five, 3) fails :too_few_partners(1, 2, 3)
  for options in [Options { list_size: 3 }, Options { list_size: 1, neighborhood: 3 }] {
    expect hubness.analyze(five, options) fails :too_few_partners(1, 2, 3)
    for method in Method.all {
      expect hubness.correct(five, method, options) fails :too_few_partners(1, 2, 3)
    }
  }
}

test "a negative margin is refused, with or without a preferred method" {
  margin = each(-1, Int.min_value())
  for preferred_method in [none, some(Method.local_scaling)] {
    options = Options { list_size: 1, preferred_method, margin }
    expect hubness.analyze(five_searched(), options) fails :bad_margin(margin)
    for method in Method.all {
      expect hubness.correct(five_searched(), method, options) fails :bad_margin(margin)
    }
  }
}

test "a wrong size is named before a negative margin, and a wrong match after it" {
  options = Options { list_size: 1, margin: -1 }
  expect hubness.analyze(five_searched(), Options {
    ..options,
    list_size: 3,
  }) fails :too_few_partners(1, 2, 3)

  expect hubness.analyze(five_searched(), options, matches_of([(1, 1)])) fails :bad_margin(-1)
}

test "the default neighborhood is twice the list size, or all the other items" {
  (list_size, neighborhood) = each((2, 4), (6, 9))
  distances = noisy_pairs(5, 1)
  expect hubness.correct(distances, :local_scaling, Options { list_size }).lists.neighbors
    == hubness.correct(distances, :local_scaling, Options {
      list_size,
      neighborhood,
    }).lists.neighbors
}

// In a ring of 12, each item finds the 3 that follow it, except that item 7 finds just one.
fn default_neighborhood_in_ring(list_size: Int) -> Int {
  distances = Distances.from_results(List.filled_by(12, owner => {
    List.filled_by(if owner == 7 { 1 } else { 3 }, at => Candidate {
      item: (owner + 1 + at) % 12,
      distance: 1.0,
    })
  }))

  Options { list_size }.neighborhood_among(distances)
}

test default_neighborhood_in_ring {
  1 => 2
  2 => 4
  3 => 4  // Item 7 has the fewest partners.
  4 => 4
}
