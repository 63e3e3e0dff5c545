fn message(problem: Problem) -> Text { "{problem}" }

test message {
  :wrong_row_size(1, 2, 3) => "row 1 has 2 distances, but needs 3"
  :not_finite(1, 2)        => "the distance from item 1 to item 2 isn't finite"
  :bad_list_size(10, 4)    => "list_size is 10, but must be at least 1 and less than the item count, 4"
  :bad_match(1, 9)         => "the match of 1 with 9 isn't of two different items in the collection"
  :wrong_query_size(2, 3)  => "the query has 2 distances, but needs 3"
}
