# hubness

With many features, a few bland items become the nearest neighbors of almost everything, while
others are never found. This Stet package takes your distances, finds those *hubs* and *orphans*,
tries three corrections, and recommends one only if it reduces the imbalance without finding fewer
of your known matches. It also gives you a fitted adjustment for reranking later queries.

Add it to a project with `stet add PATH/TO/THIS/FOLDER local/hubness`.

```stet
import local/hubness { Distances, Match, Options }

fn main() {
  // Item 0 is bland, and nearest to everything. Items 3 and 4 are known to belong together.
  distances = Distances.from_rows([
    [0.0, 1.0, 2.0, 3.0, 4.0],
    [1.0, 0.0, 9.0, 9.0, 9.0],
    [2.0, 9.0, 0.0, 9.0, 9.0],
    [3.0, 9.0, 9.0, 0.0, 5.0],
    [4.0, 9.0, 9.0, 5.0, 0.0],
  ])

  matches = Set.of([Match { item: 4, partner: 3 }])
  report = hubness.analyze(distances, Options { list_size: 1 }, matches)
  Console.print("{report.original.imbalance.hubs}")  // [0]
  Console.print("{report.original.imbalance.orphans}")  // [2, 3, 4]

  best = report.best()  // The recommended correction, or the original if none helps.
  Console.print(best.method?.name else "no correction")  // mutual_proximity
  Console.print("{best.lists.items()}")  // [[1], [0], [0], [4], [3]]

  // A later query gives its distance to each item. It's nearest to the hub, but item 4 wins.
  ranked = best.adjustment.rerank([3.5, 9.0, 9.0, 6.0, 4.0])
  Console.print("{ranked[0].item}")  // 4
}
```

For a larger example, run `stet run demo/main.stet`. Among its 200 recordings, the correction cuts
the orphans from 90 to 4, and puts the right song first for 79 of 100 new queries in place of 45.

## The calls
Items are numbered from 0. A distance is any finite number for which smaller means nearer, so negate
a similarity. A call that refuses its input fails with a `Problem`, which says what's wrong.

| Call | What it does |
|-|-|
| `Distances.from_rows(rows)` | Reads a symmetric matrix, and ignores its diagonal. |
| `Distances.from_rows_averaged(rows)` | Reads a matrix whose two directions may differ, if only by rounding, and uses their mean. |
| `Distances.by(count, (a, b) => …)` | Measures each pair once, with no matrix to build. |
| `analyze(distances, options, matches)` | Returns a `Report`. The options and the matches can be left out. |
| `report.original`, `report.corrections` | Each `Outcome` has its `method`, `lists`, `imbalance`, `matches_found` and `adjustment`. |
| `report.recommended()`, `report.best()` | The recommended outcome. If no correction helps, the first gives none and the second gives the original. |
| `correct(distances, method, options)` | Applies one method, and returns all the corrected `distances`, the `lists` and the `adjustment`. |
| `Imbalance.of(neighbor_lists(distances, 10))` | Only measures: `appearances`, `hubs`, `orphans`, `surplus`, `surplus_share` and `skewness`. |
| `adjustment.rerank(query_distances)` | Ranks all the items for a query from outside the collection. |
| `adjustment.rerank_shortlist(candidates)` | Ranks just a query's nearest items, as a search index returns them. |
| `json.encode(adjustment)`, `bytes.encode(adjustment)` | Saves an adjustment, to read back as an `Adjustment`. |

`Options` has `list_size`, which is 10 by default, and `neighborhood`, the number of neighbors that
a correction learns from. That's twice the list size by default, or all the other items if there
are fewer. Both have to be less than the number of items.

An item's fair share is to be in `list_size` lists. A hub is in more than twice that many, and an
orphan is in none. The imbalance that decides a recommendation is the *surplus*: the number of list
places that items hold beyond their fair share.

## The corrections
| Method | A pair is near if | Its distances | Its adjustment keeps |
|-|-|-|-|
| `:local_scaling` | its distance is small compared with the usual spacing around its two items (CSLS) | are in your units, and negative for a pair that's nearer than usual | a number for each item |
| `:mutual_proximity` | each item ranks the other highly | are from 0 to 1 | each item's distances to all the others |
| `:shared_reciprocal` | its items share reciprocal neighbors, which suits groups more than pairs | are from 0 to 1 | a neighborhood for each item |

Time and memory grow with the square of the number of items. On four cores, `analyze` takes about 2
seconds and 2 GB for 10,000 items.

## What's proved
- Appearance counts add up exactly to the total length of the lists. Each is the number of times
  that its item is listed, and the hubs, the orphans and the surplus are those that the counts give.
- No item is its own neighbor, and no list names an item twice.
- Each list from `neighbor_lists` or `correct`, and each of a report's original lists, is in order
  and leaves out no item that's nearer than one in it.
- Corrected distances are finite, and the same in both directions.
- A correction is recommended only if its lists have a smaller surplus than the original lists and
  hold no fewer of the known matches. If any correction does that, one is recommended.
- Reranking returns each of its candidates exactly once.

The proofs cover calls that return. That no formula produces an infinity is checked on every call.

The rest is only tested: the three formulas, against plain versions and cases worked by hand; that a
report's corrected lists and counts are those of `correct` and `Imbalance.of`; reading a matrix; how
ties are settled; which of several helpful corrections is chosen; the order of the hubs; the
skewness; the distances and the order that reranking gives; and saving.
