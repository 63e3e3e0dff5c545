import ./results { Candidate }
import ./samples { five_searched, results_of }

fn problem_for_five(list_size: Int, neighborhood: Int?) -> Problem? {
  distances = five_searched()
  Options { list_size, neighborhood }.check(distances) catch problem { return problem }
  none
}

test problem_for_five {
  2, none => none
  2, 2    => none
  3, none => :too_few_partners(1, 2, 3)
  3, 1    => :too_few_partners(1, 2, 3)
  1, 3    => :too_few_partners(1, 2, 3)
  0, none => :bad_list_size(0, 5)
  5, none => :bad_list_size(5, 5)
  1, 0    => :bad_neighborhood(0, 5)
  1, 5    => :bad_neighborhood(5, 5)
}

test "the lowest item that's short of either size is named" {
  // Item 0 has enough partners for a list, and item 2 has none.
  distances = Distances.from_results(results_of([[(1, 1.0)], [], []]))
  expect Options { list_size: 1 }.check(distances) fails :too_few_partners(2, 0, 1)
  expect Options { list_size: 1, neighborhood: 2 }.check(distances) fails :too_few_partners(0, 1, 2)
}

// In a ring of 12, each item finds the 3 that follow it, except that item 7 finds just one.
fn default_neighborhood_in_ring(list_size: Int) -> Int {
  distances = Distances.from_results(List.filled_by(12, owner => {
    List.filled_by(if owner == 7 { 1 } else { 3 }, at => Candidate {
      item: (owner + 1 + at) % 12,
      distance: 1.0,
    })
  }))

  Options { list_size }.neighborhood_among(distances)
}

test default_neighborhood_in_ring {
  1 => 2
  2 => 4
  3 => 4  // Item 7 has the fewest partners.
  4 => 4
}
