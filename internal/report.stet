// What a new filter or sort does to one view.

import ./counted_tree { CountedTree }

pub type Report {
  new_rows: List<Size?>,  // For each old row, its item's new row, or none if it's now hidden.
}

// Compares the ids that a view showed with those that it shows now.
pub fn between(before: CountedTree, after: CountedTree) -> Report {
  new_rows = List<Size?>.filled_by(before.size(), old_row => {
    id = before.id_at(old_row)
    if after.has(id) { after.position_of(id) } else { none }
  })

  Report { new_rows }
}

// Returns the new row of an old row's item, or none if it's now hidden or the row is out of range.
pub fn Report.follow_selection(self, old_row: Int) -> Int? {
  if not 0 <= old_row < @new_rows.size { return none }
  @new_rows[old_row]
}
