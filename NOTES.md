# Notes

## Open questions about the spec
None.

## Rules that must always hold
These hold for search results too. When all the distances are given, every other item is a partner.

1. Appearance counts add up exactly to the total length of the lists.
2. No item is its own neighbor, and no list names an item twice.
3. A list has its full size, and holds the nearest partners: none that it leaves out is nearer than
   one in it.
4. The corrected distance from A to B is the corrected distance from B to A.
5. A correction is recommended only if it reduces the imbalance without finding fewer of the known
   matches. That goes for a preferred method too, whatever the margin.
6. Reranking a query only reorders its candidates. None is lost, repeated or made up. They come
   with the nearest first, and their distances are finite.
7. A report tries every method, and each outcome's numbers are those of its own lists.
8. No corrected distance depends on how the items are numbered.
9. An item that's in at least nine tenths of the other items' lists, and in more than its fair
   share, is named as a hub.
10. An item with more than twice its fair share is a hub, and one with no more than its fair share
    never is.
11. No pair is made up. Every listed neighbor is a partner, with that pair's original distance, and
    a pair has a corrected distance only if it's known.
12. Search results that hold every pair give exactly the answers that the same distances give as a
    matrix.
13. For search results, time, memory and saved adjustments grow with the number of results, and not
    with the square of the number of items.
14. A preference never gives up more known matches than the margin.
15. A preference changes only the choice. Every outcome's lists, numbers and adjustment are what
    they'd be without it.
16. With no preferred method, the usual choice is recommended, whatever the margin.
17. By every method, the time to rerank a shortlist doesn't grow with the number of items in the
    collection.
18. A user who follows README.md's advice gets what it promises.

## Other rules
- Equal corrected distances are ordered by the original ones. If those tie too, a list takes the
  items that follow its own, wrapping around. A query takes the lower item number.
- Rounding doesn't break a tie in a correction's formula. In local scaling that has a limit: it
  holds for distances that are whole numbers from minus to plus a billion, or are such numbers all
  divided by the same power of two. Others, such as 0.1, are rounded as they're added, and the last
  digit may decide.
- In shared reciprocal neighbors, items that tie for the last places in a neighborhood, and don't
  all fit, are all left out. That goes for a query's neighborhood too. A neighborhood that left out
  a tie takes in a query that's nearer than the tie, however slightly. It doesn't take in one that's
  level with the tie, unless that's at the lowest finite F64.
- A group of identical items that are all partners, and that doesn't fit in a neighborhood, is at 1,
  the farthest, by shared reciprocal neighbors. Its items still list each other first.
- Hubs that are equally popular come in the order of their item numbers.
- A known match has a direction: it's found if the partner is in the item's list.
- Of the corrections that help, the one that finds the most matches is the usual choice. A tie goes
  to the smaller surplus, and then to the earlier method in the README's table.
- A preferred method that helps replaces the usual choice if it finds at most the margin fewer
  matches, even with a larger surplus. With no known matches, it always does.
- A negative margin is refused, with or without a preferred method. If a size is wrong too, the size
  is named, and if a known match is wrong too, the margin is.
- Mutual proximity uses all of an item's known distances, so `neighborhood` doesn't affect it. One
  that's too large is still refused.
- Rule 17 allows for mutual proximity's binary search of each candidate's known distances. If it was
  fitted to a matrix, that takes one more comparison each time that the collection doubles.
- An item may be in its own search results any number of times.
- A list size or a neighborhood that isn't less than the number of items is refused as that, and not
  for an item's lack of partners. Otherwise the lowest item that's short of either is named.
- An adjustment is for the collection that it was fitted to. If that changes, fit a new one.
- A saved adjustment whose parts don't fit together is refused: sizes that disagree, a number that
  isn't finite, a row of distances that's empty or out of order, an item whose partners and
  non-partners don't add up to all the others, or a circle of reciprocal neighbors that lacks its
  own item, repeats one, is too large or isn't returned. A changed number that stays finite and in
  order isn't noticed, and can change the rankings.
- Earlier releases can read what this one saves, except for mutual proximity that was fitted with
  some pairs unknown, which they refuse.
