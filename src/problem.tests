fn message(problem: Problem) -> Text { "{problem}" }

test message {
  :wrong_row_size(1, 2, 3)   => "row 1 has 2 distances, but needs 3"
  :not_finite(1, 2)          => "the distance from item 1 to item 2 isn't finite"
  :bad_list_size(10, 4)      => "list_size is 10, but must be at least 1 and less than the item count, 4"
  :bad_match(1, 9)           => "the match of 1 with 9 isn't of two different items in the collection"
  :wrong_query_size(2, 3)    => "the query has 2 distances, but needs 3"
  :asymmetric(1, 2)          => "items 1 and 2 disagree about their distance (from_rows_averaged accepts that)"
  :bad_neighborhood(9, 4)    => "neighborhood is 9, but must be at least 1 and less than the item count, 4"
  :query_not_finite(1)       => "the query's distance to item 1 isn't finite"
  :unknown_candidate(9)      => "the shortlist has item 9, which isn't in the collection"
  :repeated_candidate(1)     => "the shortlist has item 1 more than once"
  :unknown_result(3, -1)     => "the results of item 3 have item -1, which isn't in the collection"
  :repeated_result(3, 4)     => "the results of item 3 have item 4 more than once"
  :too_few_partners(1, 2, 3) => "item 1 has 2 partners, but needs 3"
  :bad_margin(-1)            => "margin is -1, but must be at least 0"
}
