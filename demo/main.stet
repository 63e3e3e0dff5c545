// Searches a made-up library of recordings, which has two takes of each song. The quiet recordings
// are near the middle of the feature space, and so near to everything.

import hubness { Adjustment, Distances, Match, Options, Outcome }
import math
import random

const song_count = 100
const feature_count = 80

type Song { tune: List<F64>, loudness: F64 }

fn Song.new(edit rng: random.Rng) -> Song {
  Song { tune: List.filled_by(feature_count, _ => rng.normal()), loudness: 0.7 + 0.6 * rng.float() }
}

// Returns the features of a new take.
fn Song.record(self, edit rng: random.Rng) -> List<F64> {
  @tune.map(feature => @loudness * (feature + 1.4 * rng.normal()))
}

fn distance(a: [F64], b: [F64]) -> F64 {
  math.sum_of_pairs(a, b, (x, y) => (x - y) * (x - y)).sqrt()
}

fn main() {
  var rng = random.new(7)
  songs = List.filled_by(song_count, _ => Song.new(edit rng))

  // Recordings 0 and 1 are of song 0, recordings 2 and 3 are of song 1, and so on.
  library = List.filled_by(2 * song_count, item => songs[item / 2].record(edit rng))
  matches = Set.of(List.filled_by(library.size, item => Match { item, partner: item ^ 1 }))

  distances = Distances.by(library.size, (a, b) => distance(library[a], library[b]))
  report = hubness.analyze(distances, Options { list_size: 5 }, matches)

  before = report.original.imbalance
  for hub in before.hubs.first_items(3) {
    Console.print("Recording {hub} is in {before.appearances[hub]} of the {library.size} lists.")
  }

  Console.print("")
  Console.print("method             hubs  orphans  surplus  matches found")
  print_row(report.original)
  for outcome in report.corrections { print_row(outcome) }
  Console.print("")
  Console.print("Recommended: {report.recommended()?.method?.name else "no correction"}")

  // A third take of each song arrives later. All that's needed is its distances to the library.
  queries = songs.map(song => {
    features = song.record(edit rng)
    library.map(recording => distance(features, recording))
  })

  Console.print("Of {song_count} new takes, the right song comes first for:")
  Console.print(
    "  {count_recognized(queries, report.original.adjustment)} by the original distances"
  )
  Console.print("  {count_recognized(queries, report.best().adjustment)} after reranking")
}

fn print_row(outcome: Outcome) {
  imbalance = outcome.imbalance
  counts = [imbalance.hubs.size, imbalance.orphans.size, imbalance.surplus, outcome.matches_found]
  var line = (outcome.method?.name else "original").pad_end(17)
  for at, width in [6, 9, 9, 15] { line.add("{counts[at]}".pad_start(width)) }
  Console.print(line)
}

// `queries[song]` has the distances from a new take of that song.
fn count_recognized(queries: [List<F64>], adjustment: Adjustment) -> Int {
  var count = 0
  for song, query in queries {
    if adjustment.rerank(query)[0].item / 2 == song { count += 1 }
  }

  count
}
