# Reviews

## 2027-01-09, at 5010ec0
**No bug found.** Three things that could hurt a user are listed below, for the owner to decide.

### What was tried
- 6,000 drawn collections of 2 to 30 items, from another project, against a separate model in exact
  fractions. They had matrices and search results, many ties, negative distances, empty results,
  every preference and margins up to the largest Int. Lists, counts, hubs, skewness, the
  recommendation, `passed_over`, which inputs are refused, and queries through saved adjustments all
  agreed.
- 1,000 items with planted matches and held-out queries, as a matrix and as 100 or 11 results each.
- Up to 3,000,000 items' results (29 s), 100,000 items in four shapes, one of them all ties (2 to
  7 s), and matrices of 10,000 (3 s). Every correction's adjustment read back, up to 1.8 GB of JSON.
- Saved adjustments cut at every length, which were all refused, and with each byte set to each
  value, which caused no panic. Empty collections, extreme options and distances, and README.md's
  examples.

### For the owner to decide
Each follows the formulas and rules that were asked for.

1. **Should a shortlist that's no longer than the neighborhood be ranked without warning?** Shared
   reciprocal neighbors can then put another item above an exact copy, even if it was fitted to a
   whole matrix. Take items at 3, 10, 11 and 19 on a line, with lists of 1. A query at 10 with the
   shortlist 1 at 0, 2 at 1 gets item 2 first, at 0, and its copy second, at 1/4. With the default
   options and 1,000 items, shortlists of 10 did that to 4 of 200 copies in one collection and 6 of
   100 in another. Shortlists of 21 did it to none. A caller can't ask an adjustment for its
   neighborhood.
2. **Should an item's results have to outnumber the neighborhood?** README.md warns that with search
   results an exact copy can be outranked, but its advice, to fetch more results than an item has
   copies or to remove duplicates, isn't enough.
   - With no duplicates: items at 0, 7, 12 and 13 on a line, with lists of 1. Items 0 and 2 found
     all the others, and items 1 and 3 found just item 2. Local scaling is recommended, and a full
     query at 12 gets item 3 first, at -11/8, and its copy second, at -7/8.
   - With more results than copies: items at 20, 11, 11, 0, 6, 7, 20 and 16, with lists of 2. Each
     found its nearest three others, taking the lower number in a tie. By shared reciprocal
     neighbors, item 2's list is [5, 1], so the item at 7 comes before its twin.

   It never happened in some 70,000 small collections where each item had its true nearest results,
   and more of them than both its copies and the neighborhood.
3. **Should a preference apply when no matches are known?** Any method that helps at all then wins,
   with a margin of 0, as README.md says. In the demo, leave out the matches and prefer shared
   reciprocal neighbors. It's recommended for cutting the surplus from 643 to 598, in place of
   mutual proximity's 294. The right song then comes first for 52 of the 100 queries, and not 79.

The open question in NOTES.md, on a preferred method that doesn't help, still needs an answer. The
program does what NOTES.md says there.

## 2027-01-09, a second review, at 7ed4b43
**One bug, in speed.** No answer broke a rule. Three more questions for the owner follow it.

### The bug
**By shared reciprocal neighbors, reranking a shortlist gets slower as the collection grows,**
however short the shortlist is.
- **Input.** There are N items. Item i has 21 results: item (i + d) % N at distance d, for d from 1
  to 21. Analyze them with the default options. Then call one correction's
  `adjustment.rerank_shortlist` N times, with each item's results as the shortlist, in a program
  from `stet build`.
- **The right answer** is a few seconds, as with the other methods. Rule 13 in NOTES.md, and
  README.md, say that with search results time grows with the number of results. No shortlist here
  reaches more than a few dozen items, whatever N is.
- **What it did.** It took over four minutes for 2,000,000 items:

  | N | `analyze` | Local scaling | Mutual proximity | Shared reciprocal neighbors |
  |-|-|-|-|-|
  | 100,000 | 0.9 s | 0.1 s | 0.1 s | 1.2 s |
  | 500,000 | 5 s | 0.5 s | 0.7 s | 34 s |
  | 1,000,000 | 10 s | 0.6 s | 1.6 s | 101 s |
  | 2,000,000 | 19 s | 2.0 s | 2.2 s | 259 s |

  With 100 results each, 1,000,000 items' queries took 76 s, against 3 s and 6 s. One query of 21
  takes 3 µs among 10,000 items and 150 µs among 3,000,000, so it's large batches that suffer.

### What else was tried
- 1,500 drawn collections, given again with zeros of either sign, shifted by nearly a billion, as
  F32 tenths, and at both ends of F64's range. Lists and rankings changed only by local scaling's
  rounding, and at the lowest finite F64 that NOTES.md names. Local scaling rounds even whole
  numbers once they're multiplied by 2^1020 or 2^-1074, which no real distances are. Every
  adjustment read back bit for bit.
- Adjustments saved by six versions, from the first release to this one, as JSON and as bytes. Each
  version read them all, and the four from 9d6cf67 on ranked alike. The version before search
  results refuses their mutual proximity and reads the rest, as NOTES.md says.
- 32 analyses in tasks at once, and analyses after others were stopped by a CPU limit. They gave the
  answers that they give alone.
- 300 collections through JavaScript and WebAssembly builds of a caller, which printed just what the
  native build did. `stet release` passes.
- README.md's times and memory, and 10,000,000 known matches (4 s). The figures were about right,
  except that a matrix of 10,000 took 5 s here and not 2. It took as long before search results.

### For the owner to decide
Each follows the formulas that were asked for. The last review's three questions are still open.

4. **Should README.md's warning on squared distances name cosine too?** Cosine distance is a squared
   distance, and a negated cosine acts as one, but a reader who's told to "negate a similarity"
   isn't warned, and can't take its square root. Take directions at 0, 20, 40 and 50 degrees, with
   negated cosines and lists of 1. Local scaling is recommended, and a query at 40 gets item 3
   first, at -0.0129, and its copy second, at -0.0113. Among 1,000 clustered unit vectors with the
   default options, it was recommended, and outranked the copy for 42 of 300 queries. With the
   square root of twice the cosine distance, it did that for none.
5. **Is fetching more results than the neighborhood enough advice for a real index?** It can still
   leave another item above an exact copy, in two ways.
   - An approximate index misses some near items. Give those 1,000 vectors 100 results each, by the
     square roots, and never miss a copy. With 5% of the others missed, shared reciprocal neighbors
     outranked the copy for 8 of 300 queries. With 20% missed it did for 74, and local scaling,
     which was recommended, for 13. Mutual proximity never did.
   - An index counts the item itself as a result. Take items at 2, 18, 11, 23, 23, 11, 20 and 7,
     with lists of 2, and so a neighborhood of 4. Each found its nearest five, itself included,
     taking the lower number in a tie. By shared reciprocal neighbors, item 5's list is [7, 2], so
     the item at 7 comes before its twin.
6. **Should users be warned off a huge number for "unreachable"?** Infinity is refused, so that's
   what they'll give. If one falls in a query's neighborhood, local scaling silently stops
   correcting it. Take README.md's first matrix, with lists of 1 and a neighborhood of 3. The query
   [3.5, X, X, X, 4] gets item 4 first when X is 9 or 1,000,000. When X is 3.4e38, it gets the hub.
