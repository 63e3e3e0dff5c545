# hubness

With many features, a few bland items become the nearest neighbors of almost everything, while
others are never found. This Stet package takes your distances, measures that imbalance, and tries
three corrections. It recommends one only if that reduces the imbalance without finding fewer of
your known matches, and it gives you a fitted *adjustment* for reranking later queries.

Each item has a list of its nearest neighbors. If the lists were even, every item would be in as
many lists as a list has places, which is its *fair share*.
- A *hub* has more than twice its fair share. An item is also a hub if it has more than its fair
  share, and is in at least nine tenths of the other items' lists: 18 of 20, but not 18 of 21.
- An *orphan* is in no list.
- The *surplus* is the number of places that items hold beyond their fair share. It's the imbalance
  that a correction has to reduce.

## Getting started
Add the package to your project with `stet add PATH/TO/THIS/FOLDER local/hubness`. Then save this
as src/main.stet, and run `stet run src/main.stet`. Items are numbered from 0.

```stet
import local/hubness { Distances, Match, Options }

fn main() {
  // Item 0 is bland, and nearest to everything.
  distances = Distances.from_rows([
    [0.0, 1.0, 2.0, 3.0, 4.0],
    [1.0, 0.0, 9.0, 9.0, 9.0],
    [2.0, 9.0, 0.0, 9.0, 9.0],
    [3.0, 9.0, 9.0, 0.0, 5.0],
    [4.0, 9.0, 9.0, 5.0, 0.0],
  ])

  // Item 3 is known to belong in item 4's list. The reverse would be a second match.
  matches = Set.of([Match { item: 4, partner: 3 }])
  report = hubness.analyze(distances, Options { list_size: 1 }, matches)
  Console.print("{report.original.imbalance.hubs}")  // [0]
  Console.print("{report.original.imbalance.orphans}")  // [2, 3, 4]

  best = report.best()  // The recommended correction, or the original if none helps.
  Console.print(best.method?.name else "no correction")  // mutual_proximity
  Console.print("{best.lists.items()}")  // [[1], [0], [0], [4], [3]]

  // A later query gives its distance to each item. It's nearest to the hub, but item 4 wins.
  ranked = best.adjustment.rerank([3.5, 9.0, 9.0, 6.0, 4.0])
  Console.print("{ranked[0].item}")  // 4
}
```

For a larger example, run `stet run demo/main.stet` in this folder. Among its 200 recordings, the
correction puts the right song first for 79 of 100 new queries, in place of 45.

## Starting from a search index
A large collection has too many distances to give them all. Each item's nearest hundred or so are
enough, as a search index returns them.

```stet
import local/hubness { Candidate, Distances, Match, Options }

fn found(item: Int, distance: F64) -> Candidate { Candidate { item, distance } }

fn main() {
  // Each item's results, in any order. If they have the item itself, that's ignored.
  distances = Distances.from_results([
    [found(1, 1.0), found(2, 2.0)],
    [found(0, 1.0), found(2, 6.0)],
    [found(0, 2.0), found(1, 6.0)],
    [found(0, 3.0), found(4, 5.0)],
    [found(0, 4.0), found(3, 5.0)],
  ])

  matches = Set.of([Match { item: 4, partner: 3 }, Match { item: 1, partner: 3 }])
  report = hubness.analyze(distances, Options { list_size: 1 }, matches)
  Console.print("{report.best().lists.items()}")  // [[1], [0], [0], [4], [3]]
  Console.print("{report.matches_out_of_reach}")  // 1, as neither of items 1 and 3 found the other.

  // A later query gives its own results, which are its shortlist.
  ranked = report.best().adjustment.rerank_shortlist([found(0, 3.5), found(4, 4.0), found(3, 6.0)])
  Console.print("{ranked[0].item}")  // 4
}
```

A pair is *known* if either item found the other, and if both did, it gets the mean distance. The
two are then *partners*, as all of a matrix's items are. Lists are chosen from partners, and the
corrections count an unknown pair as farther than every known pair and every query.

Results may differ in length, or be empty. They're refused if they repeat another item, give it a
distance that isn't finite, or name one that isn't in the collection, so remove any padding of -1.

## Choosing a correction
| Method | A pair is near if | Its distances are | Its adjustment keeps |
|-|-|-|-|
| `:local_scaling` | its distance is small beside the usual spacing around its items (CSLS) | half of the excess over that spacing, which may be negative | a number for each item |
| `:mutual_proximity` | each item ranks the other highly | from 0 to 1 | each item's distances to all its partners |
| `:shared_reciprocal` | its items share reciprocal neighbors, which suits groups more than pairs | from 0 to 1 | a neighborhood for each item |

A correction *helps* if its lists have a smaller surplus than the original lists, and hold no fewer
known matches. Of those that help, the *usual choice* finds the most matches. A tie goes to the
smaller surplus, and then to the earlier method in the table.

You may prefer a method, such as local scaling for its small adjustment. If it helps, and finds at
most `margin` fewer matches than the usual choice, it's recommended instead, even with a larger
surplus. With no known matches, it only has to help.

```stet
import local/hubness { Distances, Match, Options }

fn main() {
  // The first example's distances.
  distances = Distances.by(5, (a, b) => if a == 0 { F64(b) } else if a == 3 { 5.0 } else { 9.0 })
  matches = Set.of([Match { item: 4, partner: 3 }, Match { item: 3, partner: 4 }])
  options = Options { list_size: 1, preferred_method: :local_scaling, margin: 1 }
  report = hubness.analyze(distances, options, matches)
  Console.print(report.best().method?.name else "no correction")  // local_scaling, which finds 1
  Console.print(report.passed_over?.name else "none")  // mutual_proximity, which finds 2
}
```

## The calls
A call that refuses its input fails with a `Problem`, which says what's wrong.

| Call | What it does |
|-|-|
| `Distances.from_rows(rows)` | Reads a symmetric matrix, and ignores its diagonal. `from_rows_averaged` takes the mean of two directions that may differ, if only by rounding. |
| `Distances.by(count, (a, b) => …)` | Measures each pair once, with no matrix to build. |
| `Distances.from_results(results)` | Reads each item's search results. |
| `distances.get(a, b)` | Gives a pair's distance, or none if it's unknown. `between(a, b)` would panic for that. |
| `distances.partner_count(item)`, `distances.is_complete()` | Say how many partners an item has, and whether every pair is known. |
| `analyze(distances, options, matches)` | Returns a `Report`. The options and the matches can be left out. |
| `report.original`, `report.corrections` | Give each `Outcome`, with its `method`, `lists`, `imbalance`, `matches_found` and `adjustment`. |
| `report.recommended()`, `report.best()` | Give the recommended outcome. If none helps, they give none and the original. |
| `report.passed_over` | Names the usual choice, if your preferred method replaced it. |
| `report.matches_out_of_reach` | Counts the known matches whose pairs are unknown. |
| `correct(distances, method, options)` | Applies one method, and returns the corrected `distances`, `lists` and `adjustment`. |
| `Imbalance.of(neighbor_lists(distances, 10))` | Only measures `appearances`, `hubs`, `orphans`, `surplus`, `surplus_share` and `skewness`. |
| `adjustment.rerank(distances)`, `adjustment.rerank_shortlist(candidates)` | Rank all the items for a query from outside the collection, or just its shortlist. |
| `adjustment.neighborhood()` | Gives the neighborhood that was fitted, or none for mutual proximity and the original outcome. |
| `json.encode(adjustment)`, `bytes.encode(adjustment)` | Save an adjustment, to read back as an `Adjustment`. |

| Option | What it is | Default |
|-|-|-|
| `list_size` | The number of neighbors in each list. | 10 |
| `neighborhood` | The number of neighbors that a correction learns from. Mutual proximity uses none. | Twice the list size, or the fewest partners that any item has, if that's less |
| `preferred_method` | The method that you'd rather have. `correct` ignores it. | none |
| `margin` | The most known matches to give up for that method. It can't be negative. | 0 |

Both sizes have to be at least 1, and no more than any item's number of partners.

## Limits and advice
### Distances
A distance is any finite number for which smaller means nearer. But local scaling can rank another
item above an exact copy unless the distances obey the triangle inequality, as squared distances and
negated similarities needn't.
- **Take the square root of a squared distance.**
- **For a cosine, pass `max(2.0 - 2.0 * cosine, 0.0).sqrt()`,** in queries too. A negated cosine, or
  one minus it, acts as a squared distance. The `max` allows for a cosine that's rounded above 1.
- **Leave out what's unreachable,** by using `from_results` and `rerank_shortlist`. A shortlist of
  all that a query can reach is long enough. Each item still needs as many partners as the list
  size, and the one with the fewest limits the neighborhood.
- **Never give a huge number for it.** Infinity is refused, and any other number counts as real. In
  a query's neighborhood, one that's about 10^15 times the differences that matter silently undoes
  local scaling. In an item's, even a much smaller one can put that item first for all it reaches.
- **Keep to the same units.** Rounding can settle a near tie in local scaling, so giving the same
  distances in tenths can change its lists, and so the recommendation.
- **Shuffle the items, or remove duplicates.** Lists that can't hold a whole group of identical,
  consecutive items take its first few, so only those are named as hubs.

### Search results and shortlists
- **Fetch several times the list size,** since a pair that neither item found can't be listed.
- **For every item, fetch more results than the neighborhood, and more than any item has copies.**
  Otherwise a correction can rank another item above an exact copy. The item itself doesn't count.
  With the default options and few copies, that's 21 others, or 22 if your index returns the item.
- **Make a shortlist two longer than `adjustment.neighborhood()`,** which is 22 by default. One
  longer is enough if nothing that's left out ties with its last. A shorter one can be ranked
  differently from the full query, and shared reciprocal neighbors can then outrank a copy. If the
  neighborhood is none, a copy comes first at any length.
- **To be sure of a copy, take the candidate with the smallest `original_distance`.** The advice
  above is for an exact index. If yours misses near items, no number of results is sure to be
  enough, even when it finds the copy. With cosines, rounding can leave a copy just above 0.

### Reports and adjustments
- **Give known matches if you can.** A recommendation can lose true matches, above all when the
  imbalance alone decides. Known ones count as a total, so one can be lost if another is gained.
- **Expect a smaller surplus, but not always fewer hubs or orphans.** Rarely, there are more.
- **Keep the lists short.** When they hold most of the collection, many items can be hubs.
- **Fit a new adjustment when the collection changes.**
- **Protect a saved adjustment from damage.** It has no checksum, so it's only refused if its parts
  don't fit together.

### Time and memory
These are for `analyze` on four cores.

| Input | They grow with | Example | With larger sizes |
|-|-|-|-|
| A matrix | the square of the number of items | 10,000 items take about 2 seconds and 2 GB. | A neighborhood of 2,000 takes 10 to 20 seconds, and one of 5,000 takes a minute. |
| Search results | the number of results, as saved adjustments do | 100,000 items with 100 each take about 5 seconds and 1.3 GB. | Lists of 100 take 17 seconds and 3.2 GB. As many results take 50 seconds with a neighborhood of 1,000. |

A shortlist's time goes by its length and the neighborhood, and not by the number of items. With the
default options, one of 21 takes a few microseconds by any method.

## What's proved
The main promises are proved, for a matrix and for search results:
- **Appearance counts add up exactly** to the total length of the lists.
- **No item is its own neighbor.**
- **Corrected distances are symmetric.**
- **A correction is recommended only if it helps,** whatever you prefer.

So are these details:
- `from_rows` accepts just the square, symmetric, finite matrices, and `from_results` and the
  options just what's described above. Each pair keeps its distance, or the mean of its two results.
  Results that give every pair a matrix's distance get that matrix's answers.
- A shortlist is accepted just if it has items of the collection, once each, at finite distances,
  and a full query just if it has a finite distance to every item.
- Each list has its full size, has no repeats, and holds the nearest partners in order. Just the
  known pairs get corrected distances, which are from 0 to 1 where the table says so.
- The counts, hubs, orphans, surplus and numbers of matches are right. Hubs come with the most
  popular first, and otherwise hubs and orphans come in order of their numbers.
- A report has every method's outcome, as `correct` gives it, and chooses by the rules above. A
  preference changes only the choice. An adjustment tells the neighborhood that you chose.
- Reranking returns each candidate once, at a finite distance, the nearest first, even by a damaged
  adjustment. Ties go to the original distance, as in the lists, and then to the lower item number.

The proofs take the formulas and the mean of two results as they're computed, and rely on the claims
of Stet's own libraries. They don't rule out a panic, or a call that never ends. That corrected
distances and those means are finite is checked on every call, which would panic otherwise. That an
adjustment's parts fit together, as NOTES.md lists, is checked whenever one is read.

## What's only tested
- The three formulas are compared with plain versions and cases worked by hand, for the collection
  and for queries. That covers their neighborhoods, unknown pairs, ties and rounding, distances that
  barely differ, and renumbering the items.
- Nothing is ranked before an exact copy if you follow the advice above, with a matrix or an exact
  index. A long enough shortlist gets the full query's distances, and leaving out what's unreachable
  keeps the order of the rest.
- A saved adjustment reads back as it was, and the original outcome's leaves a query alone.
- Tests also cover `Distances.by`, both kinds of averaging, `surplus_share`, the skewness, the
  default neighborhood, the order of a list's exact ties, which known matches are refused, and what
  each refusal names.
- A shortlist takes about as long among 500,000 items as among 10,000. The time and saved size for
  100,000 items' results are tested too. Other times, and memory, are measured by hand.
