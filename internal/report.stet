// What a new filter or sort does to one view.

import ./counted_tree { CountedTree }
import ./step { Step, insertions, moves, removals }

pub type Report {
  pub readonly steps: List<Step>,  // The removals, then the moves, and then the insertions.
  new_rows: List<Size?>,  // For each old row, its item's new row, or none if it's now hidden.
  old_rows: List<Size?>,  // For each new row, its item's old row, or none if it was hidden.
  survivors: List<Size>,  // The old rows whose items are still visible, from the top down.
}

// Compares the ids that a view showed with those that it shows now.
pub fn between(before: CountedTree, after: CountedTree) -> Report {
  new_rows = List<Size?>.filled_by(before.size(), old_row => {
    id = before.id_at(old_row)
    if after.has(id) { after.position_of(id) } else { none }
  })

  var old_rows = List<Size?>.filled(after.size(), none), survivors = List<Size>()
  for old_row, new_row in new_rows {
    row = new_row else continue
    old_rows[row] = old_row
    survivors.push(old_row)
  }

  steps =
    removals(new_rows) + moves(survivors, old_rows.filter_map(row => row)) + insertions(old_rows)
  Report { steps, new_rows, old_rows, survivors }
}

// Brings a copy of the view up to date, whatever it holds for a row. An item that's still visible
// keeps its entry. entry_for is given each inserted row, from the top down, before the copy
// changes.
pub fn Report.replay<T: Owned>(self, edit rows: List<T>, entry_for: fn(Int) -> T) {
  require rows.size == @new_rows.size

  // Each entry goes straight to its new row. Making the steps would shift the others every time.
  var entries = List<T?>.filled_by(@old_rows.size, row => {
    if @old_rows[row] is none { some(entry_for(row)) } else { none }
  })

  for old_row, entry in take rows.take() {
    if @new_rows[old_row] is some(row) { entries[row] = some(entry) }
  }

  rows.reserve(entries.size)
  for entry in take entries {
    rows.push(entry else panic("a row is either inserted or kept"))
  }
}

// Returns the new row of an old row's item, or none if it's now hidden or the row is out of range.
pub fn Report.follow_selection(self, old_row: Int) -> Int? {
  if not 0 <= old_row < @new_rows.size { return none }
  @new_rows[old_row]
}

// Like follow_selection, but a hidden item gives way to the first one below it, in the old order,
// that's still visible, or else to the nearest one above it.
pub fn Report.follow_cursor(self, old_row: Int) -> Int? {
  if not 0 <= old_row < @new_rows.size or @survivors.is_empty() { return none }
  above = @survivors.partition_point(survivor => survivor < old_row)
  @new_rows[@survivors[if above < @survivors.size { above } else { above - 1 }]]
}
