// What an edit of the source does to one view.

pub type Change =
  | inserted(Int)    // The item now has this row, and the later rows each move down by one.
  | removed(Int)     // The item had this row, and the later rows each move up by one.
  | updated(Int)     // The item was replaced, and kept this row.
  | moved(Int, Int)  // The item was replaced. It had the first row, and now has the second.
  | unchanged        // The item is hidden in this view, and wasn't shown before.

// Names the change, given the item's row before and after the edit.
pub fn between(before: Int?, after: Int?) -> Change {
  match (before, after) {
    (none, none) => :unchanged
    (none, some(row)) => :inserted(row)
    (some(row), none) => :removed(row)
    (some(row), some(new_row)) => if row == new_row { :updated(row) } else { :moved(row, new_row) }
  }
}

// Makes the same change to a copy of the view, which has to have had all the earlier ones. The item
// is the one that was edited, or whatever the copy holds for it.
pub fn Change.replay<T: Copy + Owned>(self, edit rows: List<T>, item: T) {
  match self {
    :inserted(row) => rows.insert(row, item)
    :removed(row) => _ = rows.remove(row)
    :updated(row) => rows[row] = item
    :moved(row, new_row) => {
      _ = rows.remove(row)
      rows.insert(new_row, item)
    }
    :unchanged => {}
  }
}
