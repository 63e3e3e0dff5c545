# Reviews

## 2027-01-09, at 5010ec0
**No bug found.** Three things that could hurt a user are listed below, for the owner to decide.

### What was tried
- 6,000 drawn collections of 2 to 30 items, from another project, against a separate model in exact
  fractions. They had matrices and search results, many ties, negative distances, empty results,
  every preference and margins up to the largest Int. Lists, counts, hubs, skewness, the
  recommendation, `passed_over`, which inputs are refused, and queries through saved adjustments all
  agreed.
- 1,000 items with planted matches and held-out queries, as a matrix and as 100 or 11 results each.
- Up to 3,000,000 items' results (29 s), 100,000 items in four shapes, one of them all ties (2 to
  7 s), and matrices of 10,000 (3 s). Every correction's adjustment read back, up to 1.8 GB of JSON.
- Saved adjustments cut at every length, which were all refused, and with each byte set to each
  value, which caused no panic. Empty collections, extreme options and distances, and README.md's
  examples.

### For the owner to decide
Each follows the formulas and rules that were asked for.

1. **Should a shortlist that's no longer than the neighborhood be ranked without warning?** Shared
   reciprocal neighbors can then put another item above an exact copy, even if it was fitted to a
   whole matrix. Take items at 3, 10, 11 and 19 on a line, with lists of 1. A query at 10 with the
   shortlist 1 at 0, 2 at 1 gets item 2 first, at 0, and its copy second, at 1/4. With the default
   options and 1,000 items, shortlists of 10 did that to 4 of 200 copies in one collection and 6 of
   100 in another. Shortlists of 21 did it to none. A caller can't ask an adjustment for its
   neighborhood.
2. **Should an item's results have to outnumber the neighborhood?** README.md warns that with search
   results an exact copy can be outranked, but its advice, to fetch more results than an item has
   copies or to remove duplicates, isn't enough.
   - With no duplicates: items at 0, 7, 12 and 13 on a line, with lists of 1. Items 0 and 2 found
     all the others, and items 1 and 3 found just item 2. Local scaling is recommended, and a full
     query at 12 gets item 3 first, at -11/8, and its copy second, at -7/8.
   - With more results than copies: items at 20, 11, 11, 0, 6, 7, 20 and 16, with lists of 2. Each
     found its nearest three others, taking the lower number in a tie. By shared reciprocal
     neighbors, item 2's list is [5, 1], so the item at 7 comes before its twin.

   It never happened in some 70,000 small collections where each item had its true nearest results,
   and more of them than both its copies and the neighborhood.
3. **Should a preference apply when no matches are known?** Any method that helps at all then wins,
   with a margin of 0, as README.md says. In the demo, leave out the matches and prefer shared
   reciprocal neighbors. It's recommended for cutting the surplus from 643 to 598, in place of
   mutual proximity's 294. The right song then comes first for 52 of the 100 queries, and not 79.

The open question in NOTES.md, on a preferred method that doesn't help, still needs an answer. The
program does what NOTES.md says there.
