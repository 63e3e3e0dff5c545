// The corrections that a caller can name. Their order settles a tie between their outcomes.

pub type Method =
  // By local spacing: how a pair's distance compares with what's usual around its two items.
  | local_scaling
  // By mutual rank: how highly each item of a pair ranks the other.
  | mutual_proximity
  // By shared reciprocal neighbors: how many of those the two items have in common.
  | shared_reciprocal
