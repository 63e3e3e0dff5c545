// Ways to read and check the package's answers, for the tests.

import ./distances { Distances }
import ./lists { Neighbor }
import ./report { Outcome, Report }

// The original outcome, and then each method's.
pub fn outcomes(report: Report) -> List<Outcome> { [report.original] + report.corrections }

pub fn items_of(ranked: [Neighbor]) -> List<Int> { ranked.map(neighbor => neighbor.item) }

// Each item with its corrected distance.
pub fn scores(ranked: [Neighbor]) -> List<(Int, F64)> {
  ranked.map(neighbor => (neighbor.item, neighbor.distance))
}

// For distances that are rounded, and so can't be compared exactly.
pub fn expect_scores_near(ranked: [Neighbor], expected: [(Int, F64)]) {
  expect items_of(ranked) == expected.map(((item, _)) => item)
  for at, (_, distance) in expected { expect ranked[at].distance.is_near(distance, 1e-15) }
}

pub fn expect_copies_first(ranked: [Neighbor], copy_count: Int) {
  expect ranked.first_items(copy_count).all(neighbor => neighbor.original_distance == 0.0)
}

// Checks the distances that a correction gives `five_results`, in both directions. `expected` has
// those of its six known pairs.
pub fn expect_of_five(corrected: Distances, expected: [F64]) {
  known = [(0, 1), (0, 2), (0, 3), (0, 4), (1, 2), (3, 4)]
  for b in 0..5 {
    for a in 0..b {
      distance = known.find((a, b)).map(at => expected[at])
      expect corrected.get(a, b) == distance and corrected.get(b, a) == distance
    }
  }
}
