// Reranks 200,000 shortlists in a ring of 10,000 items and in one of 500,000, by every method.

import hubness { Adjustment, Candidate, Distances, Report }

// An item has the 21 that follow it around the ring, at 1 to 21.
fn results_in_ring(owner: Int, item_count: Size) -> List<Candidate> {
  List.filled_by(21, at => Candidate { item: (owner + at + 1) % item_count, distance: F64(at + 1) })
}

fn analyze_ring(item_count: Size) -> Report {
  results = List.filled_by(item_count, owner => results_in_ring(owner, item_count))
  hubness.analyze(Distances.from_results(results))
}

fn time_shortlists(adjustment: Adjustment) -> Duration {
  item_count = adjustment.item_count()
  start = Clock.monotonic()
  for query in 0..200_000 {
    ranked = adjustment.rerank_shortlist(results_in_ring(query % item_count, item_count))
    check(ranked.size == 21, "every candidate is ranked")
  }

  Clock.monotonic() - start
}

data Unmet { expectation: Text }

fn check(is_met: Bool, expectation: Str) {
  if not is_met { fail Unmet { expectation } }
}

fn check_first_shortlist(shared_reciprocal: Adjustment) {
  ranked = shared_reciprocal.rerank_shortlist(results_in_ring(0, shared_reciprocal.item_count()))
  check(
    ranked.map(neighbor => neighbor.item) == List.filled_by(21, at => at + 1),
    "items 1 to 21 come in order",
  )

  check(ranked[..10].all(neighbor => neighbor.distance == 0.5), "items 1 to 10 are at 1/2")
  check(ranked[10].distance == 1.0 - 5.0 / 11.0, "item 11 is at 6/11")
  check(ranked[11].distance == 1.0 - 9.0 / 23.0, "item 12 is at 14/23")
  check(ranked[20].distance == 1.0, "item 21 is at 1")
}

fn main() {
  check_first_shortlist(analyze_ring(100).corrections[2].adjustment)
  small = analyze_ring(10_000)
  large = analyze_ring(500_000)
  check_first_shortlist(large.corrections[2].adjustment)

  compare_times("original", small.original.adjustment, large.original.adjustment)
  for at, method in hubness.Method.all {
    compare_times(method.name, small.corrections[at].adjustment, large.corrections[at].adjustment)
  }
}

// The two take turns, and each one's best time counts, as other work may be running beside them.
fn compare_times(name: Str, small: Adjustment, large: Adjustment) {
  var small_time = time_shortlists(small), large_time = time_shortlists(large)
  for _ in 0..2 {
    small_time = min(small_time, time_shortlists(small))
    large_time = min(large_time, time_shortlists(large))
  }

  Console.print("{name}: {small_time} among 10,000 items, and {large_time} among 500,000")
  check(large_time <= small_time * 5, "{name} takes about as long in the larger ring")
}
