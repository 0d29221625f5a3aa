// What a new filter or sort does to one view.

import ./counted_tree { CountedTree }

pub type Report {
  new_rows: List<Size?>,  // For each old row, its item's new row, or none if it's now hidden.
  survivors: List<Size>,  // The old rows whose items are still visible, from the top down.
}

// Compares the ids that a view showed with those that it shows now.
pub fn between(before: CountedTree, after: CountedTree) -> Report {
  new_rows = List<Size?>.filled_by(before.size(), old_row => {
    id = before.id_at(old_row)
    if after.has(id) { after.position_of(id) } else { none }
  })

  var survivors = List<Size>()
  for old_row, new_row in new_rows {
    if new_row is not none { survivors.push(old_row) }
  }

  Report { new_rows, survivors }
}

// Returns the new row of an old row's item, or none if it's now hidden or the row is out of range.
pub fn Report.follow_selection(self, old_row: Int) -> Int? {
  if not 0 <= old_row < @new_rows.size { return none }
  @new_rows[old_row]
}

// Like follow_selection, but a hidden item gives way to the first one below it, in the old order,
// that's still visible, or else to the nearest one above it.
pub fn Report.follow_cursor(self, old_row: Int) -> Int? {
  if not 0 <= old_row < @new_rows.size or @survivors.is_empty() { return none }
  above = @survivors.partition_point(survivor => survivor < old_row)
  @new_rows[@survivors[if above < @survivors.size { above } else { above - 1 }]]
}
