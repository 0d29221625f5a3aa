// What a new filter or sort does to one view.

// These are parts so that their functions can be private. A `proved require` on a `pub` function
// would have to be proved again by each program that imports the package.
part step, report_lemmas

import ./counted_tree { CountedTree }
import ./lists { with_inserted }
import ./rise { is_dealt, longest_rise }
import ./tally { Tally }

pub type Report {
  pub readonly steps: List<Step>,  // The removals, then the moves, and then the insertions.
  new_rows: List<Size?>,  // For each old row, its item's new row, or none if it's now hidden.
  old_rows: List<Size?>,  // For each new row, its item's old row, or none if it was hidden.
  survivors: List<Size>,  // The old rows whose items are still visible, from the top down.
}
  claim are_inverses(@new_rows, @old_rows) and @survivors == survivors_from(@new_rows, 0)

  // The steps bring each old row that survives to its new row, and insert only the other new rows.
  // No step can bring back a row that was removed.
  claim steps_lead(@steps, range_list(0, @new_rows.size), tags_of(@old_rows))
  claim are_well_formed(@steps)
  claim takes_moves(
    @survivors,
    @old_rows.filter_map(row => row),
    @steps.count(step => step is :moved(_, _)),
  )

// Compares the ids that a view showed with those that it shows now.
pub fn between(before: CountedTree, after: CountedTree) -> Report {
  claim result.describes(before.ids(), after.ids())

  new_rows = List<Size?>.filled_by(before.size(), old_row => after.find(before.id_at(old_row)))
  var old_rows = List<Size?>.filled(after.size(), none), survivors = List<Size>()
  prove every old_row, id in before.ids() { new_rows[old_row] == after.rank_if_present(id) }
  for old_row, new_row in new_rows {
    invariant every row, id in after.ids() {
      old_rows[row]
        == if before.contains(id) and before.rank(id) < old_row { before.rank(id) } else { none }
    }

    row = new_row else continue
    old_rows[row] = old_row
    survivors.push(old_row)
  }

  Report { steps: steps_between(new_rows, old_rows, survivors), new_rows, old_rows, survivors }
}

fn steps_between(new_rows: [Size?], old_rows: [Size?], survivors: [Size]) -> List<Step> {
  proved require are_inverses(new_rows, old_rows), survivors == survivors_from(new_rows, 0)
  claim steps_lead(result, range_list(0, new_rows.size), tags_of(old_rows))
    and are_well_formed(result)
  claim takes_moves(
    survivors,
    old_rows.filter_map(row => row),
    result.count(step => step is :moved(_, _)),
  )

  reordered = old_rows.filter_map(row => row)
  proof survivors_are_reordered(new_rows, old_rows)
  removing = removals(new_rows)
  moving = moves(survivors, reordered, new_rows.size)
  inserting = insertions(old_rows)

  spec start = range_list(0, new_rows.size)
  proof steps_join(removing, moving, start, survivors, reordered)
  proof steps_join(removing + moving, inserting, start, reordered, tags_of(old_rows))
  prove (removing + moving + inserting).count(step => step is :moved(_, _)) == moving.size
  removing + moving + inserting
}

// Brings a copy of the view up to date, whatever it holds for a row. An item that's still visible
// keeps its entry. entry_for is given each inserted row, from the top down, before the copy
// changes. Those rows are the view's just after the refresh, so their items have to be read before
// the next edit.
pub fn Report.replay<T: Owned>(self, edit rows: List<T>, entry_for: fn(Int) -> T) {
  require rows.size == @new_rows.size
  claim rows.size == @new_size()
  claim every row, entry in rows {
    identical(
      entry,
      if @old_row(row) is some(old_row) { (old rows)[old_row] } else { entry_for(row) },
    )
  }

  // Each entry goes straight to its new row. Making the steps would shift the others every time.
  var entries = List<T?>.filled_by(@old_rows.size, row => {
    if @old_rows[row] is none { some(entry_for(row)) } else { none }
  })

  @carry_over(rows.take(), edit entries)
  unwrap_into(edit rows, entries)
}

// Puts each old row's entry on its new row, or drops it if its item is now hidden.
fn Report.carry_over<T: Owned>(self, take rows: List<T>, edit entries: [T?]) {
  require rows.size == @new_rows.size, entries.size == @old_rows.size
  claim every old_row, new_row in @new_rows {
    if new_row is some(row) { identical(entries[row], some((old rows)[old_row])) }
  }

  claim every row, old_row in @old_rows {
    if old_row is none { identical(entries[row], (old entries)[row]) }
  }

  for old_row, entry in take rows {
    if @new_rows[old_row] is some(row) { entries[row] = some(entry) }
  }
}

fn unwrap_into<T: Owned>(edit rows: List<T>, take entries: List<T?>) {
  require rows.is_empty()
  claim rows.size == (old entries).size
  claim every row in 0..rows.size { identical(some(rows[row]), (old entries)[row]) }

  rows.reserve(entries.size)
  for entry in take entries {
    rows.push(entry else panic("a row is either inserted or kept"))
  }
}

// Returns the new row of an old row's item, or none if it's now hidden or the row is out of range.
pub fn Report.follow_selection(self, old_row: Int) -> Int? {
  claim result == @new_row(old_row)
  claim never panics

  if not 0 <= old_row < @new_rows.size { return none }
  @new_rows[old_row]
}

// Like follow_selection, but a hidden item gives way to the first one below it, in the old order,
// that's still visible, or else to the nearest one above it.
pub fn Report.follow_cursor(self, old_row: Int) -> Int? {
  claim (result is not none)
    == (0 <= old_row < @old_size() and any row in 0..@old_size() { @new_row(row) is not none })
  claim every row in 0..@old_size() {
    if 0 <= old_row < @old_size() and @new_row(row) is not none {
      is_next = old_row <= row and @hides(old_row, row)
      is_last = row < old_row and @hides(row + 1, @old_size())
      if is_next or is_last { result == @new_row(row) }
    }
  }

  claim never panics

  if not 0 <= old_row < @new_rows.size or @survivors.is_empty() { return none }
  above = @survivors.partition_point(survivor => survivor < old_row)
  @new_rows[@survivors[if above < @survivors.size { above } else { above - 1 }]]
}

// The claims above are written in terms of these definitions, which are never compiled.

pub spec fn Report.old_size(self) -> Int { @new_rows.size }

pub spec fn Report.new_size(self) -> Int { @old_rows.size }

pub spec fn Report.new_row(self, old_row: Int) -> Int? {
  if 0 <= old_row < @new_rows.size { @new_rows[old_row] } else { none }
}

pub spec fn Report.old_row(self, new_row: Int) -> Int? {
  if 0 <= new_row < @old_rows.size { @old_rows[new_row] } else { none }
}

// Whether this is the truth about a view that showed these items and now shows those, given a
// different number for each item.
pub spec fn Report.describes(self, before: [Int], after: [Int]) -> Bool {
  @old_size() == before.size
    and @new_size() == after.size
    and (every row, item in before { @new_row(row) == after.find(item) })
    and every row, item in after { @old_row(row) == before.find(item) }
}

// Whether all the old rows from `first` up to `end` are now hidden.
pub spec fn Report.hides(self, first: Int, end: Int) -> Bool {
  every row in first..end { @new_row(row) is none }
}

spec fn are_inverses(new_rows: [Size?], old_rows: [Size?]) -> Bool {
  leads_back(new_rows, old_rows) and leads_back(old_rows, new_rows)
}

spec fn leads_back(there: [Size?], back: [Size?]) -> Bool {
  every row, other in there {
    if other is some(at) { at < back.size and back[at] == row }
  }
}
