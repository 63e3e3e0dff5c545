// Why the package refuses an input.

pub type Problem =
  | wrong_row_size(row: Int, size: Int, expected: Int)
  | not_finite(from: Int, to: Int)
  | asymmetric(from: Int, to: Int)
  | unknown_result(item: Int, found: Int)
  | repeated_result(item: Int, found: Int)
  | bad_list_size(size: Int, item_count: Int)
  | bad_neighborhood(size: Int, item_count: Int)
  | too_few_partners(item: Int, count: Int, needed: Int)
  | bad_margin(margin: Int)
  | bad_match(item: Int, partner: Int)
  | wrong_query_size(size: Int, item_count: Int)
  | query_not_finite(item: Int)
  | unknown_candidate(item: Int)
  | repeated_candidate(item: Int)

pub Problem is Shown {
  fn text(self) -> Text {
    match self {
      :wrong_row_size(row, size, expected) => "row {row} has {size} distances, but needs {expected}"
      :not_finite(from, to) => "the distance from item {from} to item {to} isn't finite"
      :asymmetric(from, to) =>
        "items {from} and {to} disagree about their distance (from_rows_averaged accepts that)"
      :unknown_result(item, found) =>
        "the results of item {item} have item {found}, which isn't in the collection"
      :repeated_result(item, found) => "the results of item {item} have item {found} more than once"
      :bad_list_size(size, item_count) =>
        "list_size is {size}, but must be at least 1 and less than the item count, {item_count}"
      :bad_neighborhood(size, item_count) =>
        "neighborhood is {size}, but must be at least 1 and less than the item count, {item_count}"
      :too_few_partners(item, count, needed) =>
        "item {item} has {count.with_noun("partner", "partners")}, but needs {needed}"
      :bad_margin(margin) => "margin is {margin}, but must be at least 0"
      :bad_match(item, partner) =>
        "the match of {item} with {partner} isn't of two different items in the collection"
      :wrong_query_size(size, item_count) =>
        "the query has {size} distances, but needs {item_count}"
      :query_not_finite(item) => "the query's distance to item {item} isn't finite"
      :unknown_candidate(item) => "the shortlist has item {item}, which isn't in the collection"
      :repeated_candidate(item) => "the shortlist has item {item} more than once"
    }
  }
}
