# Notes

## Open questions about the spec
None.

## Rules that must always hold
They hold for a matrix and for search results. In a matrix, every other item is a partner.

1. Appearance counts add up exactly to the total length of the lists.
2. A list has its full size, and leaves out no partner that's nearer than one in it. It never has
   its own item, or any item twice.
3. No pair is made up. Every listed neighbor is a partner, with that pair's original distance, and
   a pair has a corrected distance only if it's known.
4. A corrected distance is the same in both directions, and doesn't depend on how the items are
   numbered.
5. An item is a hub just if it has more than twice its fair share, or has more than its fair share
   and is in at least nine tenths of the other items' lists.
6. A report tries every method, and each outcome's numbers are those of its own lists. A preference
   changes no outcome's lists, numbers or adjustment.
7. A correction is recommended only if it reduces the imbalance without finding fewer of the known
   matches, whatever the preference and the margin. It's the usual choice, or else a preferred
   method that gives up no more known matches than the margin.
8. Reranking a query only reorders its candidates. None is lost, repeated or made up. They come
   with the nearest first, and their distances are finite.
9. Search results that hold every pair give exactly the answers that the same distances give as a
   matrix.
10. For search results, time, memory and saved adjustments grow with the number of results, and not
    with the square of the number of items.
11. By every method, the time to rerank a shortlist doesn't grow with the number of items, apart
    from mutual proximity's binary search of each candidate's known distances. For a matrix, that
    takes one more comparison each time that the collection doubles.
12. A user who follows README.md's advice gets what it promises.

## Other rules
- If both the corrected and the original distances tie, a list takes the items that follow its own,
  wrapping around.
- Rounding doesn't break a tie in a correction's formula. In local scaling that has a limit: it
  holds for distances that are whole numbers from minus to plus a billion, or are such numbers all
  divided by the same power of two. Others, such as 0.1, are rounded as they're added, and the last
  digit may decide.
- In shared reciprocal neighbors, items that tie for the last places in a neighborhood, and don't
  all fit, are all left out. That goes for a query's neighborhood too. A neighborhood that left out
  a tie takes in a query that's nearer than the tie, however slightly. It doesn't take in one that's
  level with the tie, unless that's at the lowest finite F64.
- A group of identical items that are all partners, and that doesn't fit in a neighborhood, is at 1,
  the farthest, by shared reciprocal neighbors. Its items still list each other first.
- An item may be in its own search results any number of times.
- A neighborhood that's too large is refused even for mutual proximity, which doesn't use it.
- Of several faults in a call's options and matches, the first of these is named: a list size or a
  neighborhood that's less than 1 or isn't less than the number of items, the lowest item that's
  short of partners for either, a negative margin, and a wrong known match.
- A shortlist is refused for its first faulty entry, and search results for the lowest item's first.
- A saved adjustment whose parts don't fit together is refused: sizes that disagree, a number that
  isn't finite, a row of distances that's empty or out of order, an item whose partners and
  non-partners don't add up to all the others, or a circle of reciprocal neighbors that lacks its
  own item, repeats one, is too large or isn't returned. A changed number that stays finite and in
  order isn't noticed, and can change the rankings.
- Earlier releases can read what this one saves, except that those from before search results refuse
  mutual proximity that was fitted with some pairs unknown.
