// What a correction learned, in the forms that are saved. An adjustment keeps it in these forms.
// Converting as it's saved would copy a whole matrix, and would stop the build of any caller that
// has recorded its saved types, until they vouched for the conversion.

import bytes { Bytes }
import json { Json }
import ./local_scaling { LocalScaling }
import ./mutual_proximity { are_rows }
import ./shared_reciprocal { SharedReciprocal }

// The names of these cases, and of their fields, are in the saved data.
pub type SavedModel =
  | uncorrected(item_count: Size)
  | local_scaling(LocalScaling)
  | mutual_proximity(WholeRows)
  | shared_reciprocal(SharedReciprocal)
  | partial_proximity(PartialRows)

// Mutual proximity's rows, when every pair is known.
pub type WholeRows { rows: List<List<F64>> } where rows.all(row => row.size == rows.size - 1)
  claim @rows.size >= 2
  claim every row in @rows {
    every distance in row { distance.is_finite() }
  }
  claim every row in @rows { row.is_sorted() }

pub WholeRows is Json, Bytes

// The same, when some pairs are unknown. The counts are only there so that a saved row that has
// lost a distance is refused.
pub type PartialRows { rows: List<List<F64>>, non_partner_counts: List<Size> }
  where non_partner_counts.size == rows.size
    and every item, row in rows { row.size + non_partner_counts[item] == rows.size - 1 }
  claim @rows.size >= 2
  claim every row in @rows {
    every distance in row { distance.is_finite() }
  }
  claim every row in @rows { row.size >= 1 and row.is_sorted() }

pub PartialRows is Json, Bytes

// Chooses the form for mutual proximity's rows.
pub fn SavedModel.of_rows(take rows: List<List<F64>>) -> SavedModel {
  proved require are_rows(rows)

  if rows.all(row => row.size == rows.size - 1) { return :mutual_proximity(WholeRows { rows }) }
  non_partner_counts = rows.map(row => Size(rows.size - 1 - row.size))
  :partial_proximity(PartialRows { rows, non_partner_counts })
}

// The same model as the rest of the package sees it, with one case for each method.
pub type Model =
  | uncorrected(item_count: Size)
  | local_scaling(read LocalScaling)
  | mutual_proximity(rows: [List<F64>])
  | shared_reciprocal(read SharedReciprocal)

pub fn SavedModel.view(self) -> Model {
  claim if result is :mutual_proximity(rows) { are_rows(rows) }

  match self {
    :uncorrected(item_count) => :uncorrected(item_count)
    :local_scaling(model) => :local_scaling(model)
    :mutual_proximity(whole) => :mutual_proximity(whole.rows)
    :partial_proximity(partial) => :mutual_proximity(partial.rows)
    :shared_reciprocal(model) => :shared_reciprocal(model)
  }
}
