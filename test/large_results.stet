// Analyzes 100,000 items with 100 results each, where one hub is in everyone's results.

import bytes
import hubness { Adjustment, Candidate, Distances }

const item_count = 100_000

// Item 0 has items 1 to 100, at 1. Every other item has item 0 at 1, and the 99 that follow it at 2
// to 100. Item 1 follows the last.
fn results_around_a_hub(owner: Int) -> List<Candidate> {
  List.filled_by(100, at => {
    if owner == 0 { return Candidate { item: at + 1, distance: 1.0 } }
    item = if at == 0 { 0 } else { 1 + (owner - 1 + at) % (item_count - 1) }
    Candidate { item, distance: F64(at + 1) }
  })
}

data Unmet { expectation: Text }

fn check(is_met: Bool, expectation: Str) {
  if not is_met { fail Unmet { expectation } }
}

fn main() {
  results = List.filled_by(item_count, owner => results_around_a_hub(owner))
  start = Clock.monotonic()
  report = hubness.analyze(Distances.from_results(results))
  elapsed = Clock.monotonic() - start
  Console.print("analyzed in {elapsed}")
  check(elapsed < 1m, "it takes under a minute")

  imbalance = report.original.imbalance
  check(
    imbalance.appearances == [99_999] + List.filled(10, 10) + List.filled(item_count - 11, 9),
    "item 0 is in all the other lists, items 1 to 10 are in 10, and the rest are in 9",
  )

  check(imbalance.hubs == [0] and imbalance.orphans.is_empty(), "there's one hub, and no orphan")
  check(imbalance.surplus == 99_989, "the surplus is 99,989")

  for outcome in report.corrections {
    // A result's distance is 8 bytes, and may be kept for both of its items.
    saved = bytes.encode(outcome.adjustment)
    check(saved.size < 17 * 100 * item_count, "an adjustment's size goes by the number of results")

    read_back = bytes.try_decode<Adjustment>(saved) else fail Unmet { expectation: "it's read" }
    check(
      read_back.rerank_shortlist(results[7]) == outcome.adjustment.rerank_shortlist(results[7]),
      "a saved adjustment reranks as it did",
    )
  }
}
