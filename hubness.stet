// Finds the items that turn up in far too many nearest-neighbor lists, and rescales distances so
// that specific matches rise above them.

pub module

import ./src/distances
import ./src/problem

pub type Distances = distances.Distances
pub type Problem = problem.Problem
