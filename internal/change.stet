// What an edit of the source does to one view.

import ./lists { with_inserted }

pub type Change =
  | inserted(Int)  // The item now has this row, and each later item's row increases by one.
  | removed(Int)  // The item had this row, and each later item's row decreases by one.
  | updated(Int)  // The item was replaced, and kept this row.
  | moved(Int, Int, is_replaced: Bool)  // The item had the first row, and has the second.
  | unchanged  // The item was hidden and still is, or it was moved and kept its row.

// Names the change, given the item's row before and after it was added, replaced or removed.
pub fn between(before: Int?, after: Int?) -> Change {
  claim result.describes(before, after)

  match (before, after) {
    (none, none) => :unchanged
    (none, some(row)) => :inserted(row)
    (some(row), none) => :removed(row)
    (some(row), some(new_row)) => if row == new_row {
      :updated(row)
    } else {
      :moved(row, new_row, is_replaced: true)
    }
  }
}

// Makes the same change to a copy of the view, whatever it holds for a row. The copy has to have
// had all the earlier changes and reports. If the item is new or was replaced, and is visible,
// entry_for is given its row, before the copy changes. An item that was only moved keeps its entry.
// The row is the view's just after this edit, so its item has to be read before the next one.
pub fn Change.replay<T: Owned>(self, edit rows: List<T>, entry_for: fn(Int) -> T) {
  require @fits(rows.size)
  claim match self {
    :inserted(row) | :updated(row) | :moved(_, row, true) => @turns(old rows, entry_for(row), rows)
    else => @leads(old rows, none, rows)
  }

  match self {
    :inserted(row) => rows.insert(row, entry_for(row))
    :removed(row) => _ = rows.remove(row)
    :updated(row) => rows[row] = entry_for(row)
    :moved(row, new_row, is_replaced) => {
      if is_replaced { rows[row] = entry_for(new_row) }

      // Removing the row and inserting it again would shift all the later rows too.
      edit span = rows[min(row, new_row)..=max(row, new_row)]
      if row < new_row { span.rotate_left(1) } else { span.rotate_right(1) }
    }
    :unchanged => {}
  }
}

// A replay tests this first, so that it never asks for an entry that it can't store.
fn Change.fits(self, size: Int) -> Bool {
  match self {
    :inserted(row) => 0 <= row <= size
    :removed(row) | :updated(row) => 0 <= row < size
    :moved(row, new_row, _) => 0 <= row < size and 0 <= new_row < size
    :unchanged => true
  }
}

// The claims above are written in terms of these definitions, which are never compiled.

// Whether this is the truth about an item that had one row, or none, and now has another. A move in
// the source neither shows, hides nor replaces its item.
pub spec fn Change.is_true_of(self, before: Int?, after: Int?, is_move: Bool) -> Bool {
  match self {
    :inserted(row) => not is_move and before is none and after == row
    :removed(row) => not is_move and before == row and after is none
    :updated(row) => not is_move and before == row and after == row
    :moved(row, new_row, is_replaced) =>
      is_replaced == not is_move and before == row and after == new_row and row != new_row
    :unchanged => before == after and (is_move or before is none)
  }
}

pub spec fn Change.describes(self, before: Int?, after: Int?) -> Bool {
  @is_true_of(before, after, is_move: false)
}

pub spec fn Change.describes_move(self, before: Int?, after: Int?) -> Bool {
  @is_true_of(before, after, is_move: true)
}

// Whether this change's rows are in range for one list, and making it there gives the other. Only a
// change that stores an item needs a new one.
pub spec fn Change.leads<T: Exact>(self, before: [T], new_item: T?, after: [T]) -> Bool {
  match self {
    :inserted(row) => {
      0 <= row <= before.size
        and new_item is some(item)
        and identical(after, with_inserted(before, row, item))
    }
    :removed(row) => 0 <= row < before.size and identical(after, before.without(row))
    :updated(row) => {
      0 <= row < before.size
        and new_item is some(item)
        and identical(after, before.with_item_at(row, item))
    }
    :moved(row, new_row, is_replaced) => {
      0 <= row < before.size
        and 0 <= new_row < before.size
        and (if is_replaced { new_item } else { some(before[row]) }) is some(item)
        and identical(after, with_inserted(before.without(row), new_row, item))
    }
    :unchanged => identical(after, before)
  }
}

// The same, for an edit that does have a new item.
pub spec fn Change.turns<T: Exact>(self, before: [T], item: T, after: [T]) -> Bool {
  @leads(before, some(item), after)
}
