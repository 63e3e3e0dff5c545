# hubness

With many features, a few bland items become the nearest neighbors of almost everything, while
others are never found. This Stet package takes your distances, finds those *hubs* and *orphans*,
tries three corrections, and recommends one only if it reduces the imbalance without finding fewer
of your known matches. It also gives you a fitted adjustment for reranking later queries.

Add it to a project with `stet add PATH/TO/THIS/FOLDER local/hubness`.

```stet
import local/hubness { Distances, Match, Options }

fn main() {
  // Item 0 is bland, and nearest to everything. Items 3 and 4 are known to belong together.
  distances = Distances.from_rows([
    [0.0, 1.0, 2.0, 3.0, 4.0],
    [1.0, 0.0, 9.0, 9.0, 9.0],
    [2.0, 9.0, 0.0, 9.0, 9.0],
    [3.0, 9.0, 9.0, 0.0, 5.0],
    [4.0, 9.0, 9.0, 5.0, 0.0],
  ])

  matches = Set.of([Match { item: 4, partner: 3 }])
  report = hubness.analyze(distances, Options { list_size: 1 }, matches)
  Console.print("{report.original.imbalance.hubs}")  // [0]
  Console.print("{report.original.imbalance.orphans}")  // [2, 3, 4]

  best = report.best()  // The recommended correction, or the original if none helps.
  Console.print(best.method?.name else "no correction")  // mutual_proximity
  Console.print("{best.lists.items()}")  // [[1], [0], [0], [4], [3]]

  // A later query gives its distance to each item. It's nearest to the hub, but item 4 wins.
  ranked = best.adjustment.rerank([3.5, 9.0, 9.0, 6.0, 4.0])
  Console.print("{ranked[0].item}")  // 4
}
```

For a larger example, run `stet run demo/main.stet`. Among its 200 recordings, the correction cuts
the orphans from 90 to 4, and puts the right song first for 79 of 100 new queries in place of 45.

## From a search index's results
A large collection has too many distances to give them all. Each item's nearest hundred or so are
enough, as a search index returns them.

```stet
import local/hubness { Candidate, Distances, Match, Options }

fn found(item: Int, distance: F64) -> Candidate { Candidate { item, distance } }

fn main() {
  // Each item's results, in any order. If they have the item itself, that's ignored.
  distances = Distances.from_results([
    [found(1, 1.0), found(2, 2.0)],
    [found(0, 1.0), found(2, 6.0)],
    [found(0, 2.0), found(1, 6.0)],
    [found(0, 3.0), found(4, 5.0)],
    [found(0, 4.0), found(3, 5.0)],
  ])

  matches = Set.of([Match { item: 4, partner: 3 }, Match { item: 1, partner: 3 }])
  options = Options { list_size: 1 }
  report = hubness.analyze(distances, options, matches)
  Console.print("{report.original.imbalance.hubs}")  // [0]
  Console.print("{report.best().lists.items()}")  // [[1], [0], [0], [4], [3]]
  Console.print("{report.matches_out_of_reach}")  // 1, as neither of items 1 and 3 found the other.

  corrected = hubness.correct(distances, :mutual_proximity, options).distances
  Console.print("{corrected.get(3, 4) == 0.4375} {corrected.get(1, 3) is none}")  // true true

  // A later query gives its own results.
  ranked = report.best().adjustment.rerank_shortlist([found(0, 3.5), found(4, 4.0), found(3, 6.0)])
  Console.print("{ranked[0].item}")  // 4
}
```

A pair is *known* if either of its items has the other in its results. If both do, its distance is
the mean of the two. An item's *partners* are those that it has a known pair with, whichever gave
it, and its lists are chosen from them. In the corrections, an unknown pair counts as farther than
every known pair and every query.

**A pair that neither item found can't be listed, so fetch several times the list size.**
`report.matches_out_of_reach` is the number of your known matches that are lost in that way.

Results may differ in length, or be empty. These are refused, naming the item that's at fault:
- A result that isn't in the collection. If your index pads its results with -1, remove those.
- The same other item twice in one item's results.
- A distance to another item that isn't finite.
- Fewer partners than the list size, or than a neighborhood that you chose.

## Preferring a method
Local scaling can find nearly as many matches as mutual proximity, and its adjustment is far
smaller to ship. Say which method you'd rather have, and how many known matches you'll give up for
it. With the `distances` of either example above:

```stet
matches = Set.of([Match { item: 4, partner: 3 }, Match { item: 3, partner: 4 }])
options = Options { list_size: 1, preferred_method: :local_scaling, margin: 1 }
report = hubness.analyze(distances, options, matches)
Console.print(report.best().method?.name else "no correction")  // local_scaling, which finds 1
Console.print(report.passed_over?.name else "none")  // mutual_proximity, which finds 2
```

The *usual choice* is the correction that's recommended when you have no preference. Your method
replaces it if it finds at most `margin` fewer known matches, even if its surplus is larger. With no
known matches, every method is that near.

**A preferred method still has to help.** If it doesn't reduce the imbalance, or finds fewer known
matches than the original lists, the usual choice stands, whatever the margin.

## The calls
Items are numbered from 0. A distance is any finite number for which smaller means nearer. But local
scaling can rank another item above an exact copy unless the distances obey the triangle inequality,
and a negated similarity needn't.

**For a cosine, pass the square root of 2 minus twice the cosine,** for the collection and for
queries. A negated cosine, or one minus the cosine, acts as a squared distance, and has that fault.

```stet
// Rounding can put a cosine just above 1, and the square root of a negative number is refused.
fn distance_for(cosine: F64) -> F64 { max(2.0 - 2.0 * cosine, 0.0).sqrt() }
```

Don't give a huge number for a pair that's unreachable. Leave the pair out, as Limits describes.

A call that refuses its input fails with a `Problem`, which says what's wrong.

| Call | What it does |
|-|-|
| `Distances.from_rows(rows)` | Reads a symmetric matrix, and ignores its diagonal. |
| `Distances.from_rows_averaged(rows)` | Reads a matrix whose two directions may differ, if only by rounding, and uses their mean. |
| `Distances.by(count, (a, b) => …)` | Measures each pair once, with no matrix to build. |
| `Distances.from_results(results)` | Reads each item's search results, as a list of `Candidate`s. |
| `distances.get(a, b)`, `distances.between(a, b)` | A pair's distance. For an unknown pair the first gives none and the second panics, so use `get` with search results. |
| `distances.partner_count(item)`, `distances.is_complete()` | How many partners an item has, and whether every pair is known. |
| `analyze(distances, options, matches)` | Returns a `Report`. The options and the matches can be left out. |
| `report.original`, `report.corrections` | Each `Outcome` has its `method`, `lists`, `imbalance`, `matches_found` and `adjustment`. |
| `report.matches_out_of_reach` | The number of known matches whose pairs are unknown. With all the distances given, it's 0. |
| `report.recommended()`, `report.best()` | The recommended outcome. If no correction helps, the first gives none and the second gives the original. |
| `report.passed_over` | The method of the usual choice, if your preferred method replaced it, and otherwise none. |
| `correct(distances, method, options)` | Applies one method, and returns the corrected `distances` of all the known pairs, the `lists` and the `adjustment`. |
| `Imbalance.of(neighbor_lists(distances, 10))` | Only measures: `appearances`, `hubs`, `orphans`, `surplus`, `surplus_share` and `skewness`. |
| `adjustment.rerank(query_distances)` | Ranks all the items for a query from outside the collection. |
| `adjustment.rerank_shortlist(candidates)` | Ranks just a query's nearest items, as a search index returns them. |
| `adjustment.neighborhood()` | The neighborhood that it was fitted with, which says how long a shortlist has to be (see Limits). It's none for mutual proximity and the original outcome, which use none. |
| `json.encode(adjustment)`, `bytes.encode(adjustment)` | Saves an adjustment, to read back as an `Adjustment`. |

`Options` has `list_size`, which is 10 by default, and `neighborhood`, the number of neighbors that
a correction learns from. That's twice the list size by default, or the fewest partners that any
item has, if that's less. Neither can be more than any item's number of partners. When all the
distances are given, an item's partners are all the other items.

It also has `preferred_method`, which is none by default, and `margin`, which is 0 and has no effect
without one. `analyze` and `correct` refuse a negative margin. Otherwise `correct` ignores both.

An item's fair share is to be in `list_size` lists. It's a hub if either of these is true:
- It's in more than twice its fair share of the lists.
- It's in at least nine tenths of the other items' lists, and in more than its fair share. Nine
  tenths is exact: 18 of 20 is enough, and 18 of 21 isn't.

When a list holds most of the collection, many items can be hubs, and shorter lists say more.

An orphan is in no list. The imbalance that decides a recommendation is the *surplus*: the number of
list places that items hold beyond their fair share.

## The corrections
| Method | A pair is near if | Its distances | Its adjustment keeps |
|-|-|-|-|
| `:local_scaling` | its distance is small compared with the usual spacing around its two items (CSLS) | are half of what the distance exceeds that spacing by, so negative for a pair that's nearer than usual | a number for each item |
| `:mutual_proximity` | each item ranks the other highly | are from 0 to 1 | each item's distances to all its partners |
| `:shared_reciprocal` | its items share reciprocal neighbors, which suits groups more than pairs | are from 0 to 1 | a neighborhood for each item |

When all the distances are given, time and memory grow with the square of the number of items. On
four cores, `analyze` takes about 2 seconds and 2 GB for 10,000 items. A neighborhood in the
thousands is slower: 10 to 20 seconds for one of 2,000, and a minute for one of 5,000.

With search results, time, memory and saved adjustments grow with the number of results. For 100,000
items with 100 results each, `analyze` takes about 5 seconds and 1.3 GB, or 17 seconds and 3.2 GB
with lists of 100. Time grows with the neighborhood too: as many results take 50 seconds with one of
1,000.

The time to rerank a shortlist goes by its length and the neighborhood, and not by the number of
items. With the default options, one of 21 takes a few microseconds by any method.

## Limits
- **A recommendation can lose true matches,** above all when none are known, since the imbalance
  alone then decides. Known matches count as a total, so one can be lost if another is gained. A
  recommendation always has a smaller surplus, but it can rarely have more hubs or more orphans.
- **Identical items with consecutive numbers aren't listed evenly.** Other items that can't fit the
  whole group in their lists take its first few. If 30 blank items, near to everything, come after
  1,000 others, only 10 of them are named as hubs. With the items shuffled, all 30 are. So shuffle
  the items, or remove duplicates first.
- **With squared distances or cosines, local scaling can rank another item above an exact copy.**
  For items at 0, 1 and -10 on a line, with distances squared, a query at 0 gets the item at 1
  first. So take square roots first. For directions at 0, 20, 40 and 50 degrees, with lists of 1 and
  cosines negated or taken from 1, a query at 40 gets the one at 50 first. So use `distance_for`,
  above.
- **With search results, a correction can rank another item above an exact copy.** If an item found
  just one of four copies, mutual proximity can put it first in that copy's list. The other methods
  can outrank a query's copy even in a collection with no duplicates. So for every item, fetch more
  results than the neighborhood, and more than any item in the collection has copies. **The item
  itself doesn't count,** so ask for one more if your index returns it. With the default options and
  few copies, that's at least 21 other items, or 22 results with the item itself.
- **A short shortlist can be ranked differently from the full query.** Shared reciprocal neighbors
  can then put another item above an exact copy. So make it longer than `adjustment.neighborhood()`:
  by one if every item that it leaves out is farther, and by two if one could tie with its last.
  With the default options that's 21, or 22 to allow for ties. If the neighborhood is none, a
  copy comes first at any length.
- **If your index misses near items, no number of results is sure to be enough.** The advice on
  results and shortlists is for an index that returns the true nearest items. An approximate one can
  leave another item above an exact copy, even when it finds the copy. To be sure of a copy, take
  the candidate with the smallest `original_distance`. With cosines, rounding can leave that just
  above 0.
- **A huge number for "unreachable" can silently bring the hubs back in local scaling.** Infinity is
  refused, and any finite number is taken as a real distance. If one such as 3.4e38 is in a query's
  neighborhood, rounding wipes out the correction, and the items come in their original order. That
  can start at about 10^15 times the differences that matter. In an item's neighborhood, even a much
  smaller one can put that item first for everything that it reaches. So **leave those items out of
  a shortlist, and those pairs out of search results.** In place of a full query or a matrix that
  would need such a number, use `rerank_shortlist` or `Distances.from_results`. A shortlist of all
  that a query can reach is long enough. Each item still needs as many partners as the list size,
  and the one with the fewest limits the neighborhood.
- **Rounding can settle a near tie in local scaling,** which has no tolerance for nearly equal
  distances. So a change of units, such as giving the same distances in tenths, can change its
  lists, and so the recommendation.

## What's proved
**Reading distances**
- `Distances.from_rows` accepts just the square, symmetric matrices that are finite off the
  diagonal, and keeps their distances.
- `Distances.from_results` accepts just the results in which each item has, apart from itself, only
  items of the collection, once each, at finite distances. A pair is known just if one of its items
  found the other. It has the distance that was given, or the mean of two.
- Results that give every pair a matrix's distance get the same answers as that matrix, from every
  call.

**Lists and counts,** from `neighbor_lists`, `correct` and `analyze`
- A list size or a neighborhood is refused just if it's less than 1, or more than some item's number
  of partners.
- No item is its own neighbor, and no list names an item twice.
- Each list has the size that you asked for, has the nearest first, and leaves out no partner that's
  nearer than one in it. Equal corrected distances are ordered by the original ones.
- No pair is made up. Every listed neighbor is a partner, with that pair's original distance, and a
  pair has a corrected distance just if it's known.
- Corrected distances are the same in both directions. Those of mutual proximity and of shared
  reciprocal neighbors are from 0 to 1.
- An item's appearance count is the number of lists that it's in, and the counts add up exactly to
  the total length of the lists.
- The hubs, the orphans and the surplus follow from those counts, by the rules above. The hubs come
  with the most popular first, and then in order of their numbers, as the orphans do.

**The recommendation**
- A report has an outcome for every method, with the lists and the adjustment that `correct` gives.
  Its `matches_found` is the number of known matches in those lists. `matches_out_of_reach` is the
  number whose pairs are unknown.
- A correction *helps* if its lists have a smaller surplus than the original lists, and hold no
  fewer of the known matches. Only one that helps is recommended, even if you prefer another. If
  any helps, one is recommended. `best()` is that one, or else the original.
- Of the corrections that help, the usual choice has the most matches. A tie goes to the smaller
  surplus, and then to the earlier method in the table above.
- The usual choice is recommended, unless you prefer another method that helps and finds at most
  the margin fewer matches. Then yours is, and `passed_over` names the usual choice. Otherwise
  `passed_over` is none. So a preference never lowers the number of matches by more than the margin.
- `analyze` and `correct` refuse a margin just if it's negative. Apart from that, the preferred
  method and the margin change no outcome's lists, numbers or adjustment, and nothing that `correct`
  returns.

**Queries**
- `rerank` accepts just the queries with a finite distance to every item. `rerank_shortlist` accepts
  just the shortlists that have items of the collection, once each, at finite distances.
- Both return each candidate exactly once, with a finite distance, the nearest first. A tie goes to
  the original distance, and then to the lower item number. That holds for any adjustment, even one
  that was read from a damaged file.
- `adjustment.neighborhood()` is none just for mutual proximity and the original outcome. Otherwise,
  if you chose a neighborhood, it's that one.
- Shared reciprocal neighbors works out how near a query must be to join an item's neighborhood.
  That limit lets in any distance that's nearer than the neighborhood's last place, however
  slightly, and none that's farther. That queries are then judged by it is only tested.

**Where the proofs stop.**
- They don't show that a correction's formula is right, or the mean of two results. They take those
  numbers as they're computed. So where both items of each pair found the other, getting a matrix's
  answers also rests on the tests of that mean.
- They don't rule out a panic, or a call that never ends.
- They rely on the claims of Stet's own libraries.

**Checked at run time.**
- That corrected distances are finite, and so is the mean of two results. A call would panic rather
  than return one that isn't.
- That an adjustment's parts fit together, in the ways that NOTES.md lists. When one is fitted, its
  sizes are checked and the rest is proved. When a saved one is read, all of that is checked, in
  time that grows with its size. It has no checksum, so other damage isn't noticed.

**Only tested.**
- The three formulas, for the collection and for queries, against plain versions and cases worked
  by hand. That each method uses its own, with the neighborhood that you chose.
- That the formulas treat an unknown pair as they would one that's farther than all the rest.
- That rounding doesn't break a tie in a formula, against exact arithmetic. NOTES.md has the limit.
- The order of a list's items when both their distances tie.
- That no corrected distance depends on how the items are numbered.
- That mutual proximity and shared reciprocal neighbors tell apart distances that differ however
  slightly, in the collection and for a query.
- That nothing is ranked before an exact copy, when all the distances are given, both for the
  collection and for the query. In local scaling that needs distances that obey the triangle
  inequality, which squared ones and negated cosines don't. Those from `distance_for` do, apart from
  rounding.
- That the same holds for an exact index's results and shortlists that are as long as Limits says.
- That a shortlist gets the full query's distances, if it's longer than a neighborhood and all the
  items that it leaves out are farther.
- That a shortlist of the items that a query can reach is ranked as if the rest were merely farther.
- That the original outcome's adjustment leaves a query's distances alone.
- That `Distances.by` keeps the distances that your own function gives.
- Which known matches are refused, the default neighborhood, `from_rows_averaged`, `surplus_share`
  and the skewness.
- Which item or number a refusal names.
- That a saved adjustment reads back as it was, with its neighborhood.
- That a shortlist's time doesn't grow with the collection, by any method. Shortlists take about as
  long among 500,000 items as among 10,000. The time for a full query is measured by hand.
- The time for 100,000 items' results, and the size of their saved adjustments. Memory is measured
  by hand.
