// The steps that take a view's old rows to its new ones.

import ./rise { longest_rise }
import ./tally { Tally }

// Each step's rows are counted after the steps before it.
pub type Step =
  | removed(Int, Int)   // A run of rows is now hidden. These are its first row and its length.
  | moved(Int, Int)     // An item had the first row, and now has the second.
  | inserted(Int, Int)  // A run of rows was hidden before. These are its first row and its length.

// Removes each run of old rows that have no new one, from the bottom up.
pub fn removals(new_rows: [Size?]) -> List<Step> {
  var steps = List<Step>(), end = new_rows.size
  while end > 0 {
    var first = end
    while first > 0 and new_rows[first - 1] is none { first -= 1 }
    if first < end { steps.push(:removed(first, end - first)) }
    end = first - 1
  }

  steps
}

// Reorders the items that stay visible, in as few moves as can be. Both lists have those items' old
// rows, so the first is ascending, and the second is in the new order.
pub fn moves(before: [Size], after: [Size]) -> List<Step> {
  // The items that aren't moved have to be in order already, so the most that can stay is these.
  staying = longest_rise(after)
  if staying.size == after.size { return [] }

  // Making the moves on a List would shift its rows each time, so the items are only counted. Slot
  // 0 is the top of the view, and each item starts in the slot after its old row's number.
  var tally = Tally.new(before[before.size - 1] + 2)
  for old_row in before { tally.add(old_row + 1, 1) }

  // In the new order, each item that moves goes to the end of the slot of the last that stayed.
  var steps = List<Step>(), passed = 0, target = 0
  for at, old_row in after {
    slot = old_row + 1
    if passed < staying.size and staying[passed] == at {
      passed += 1
      target = slot
      continue
    }

    row = tally.total_before(slot)
    tally.add(slot, -1)
    new_row = tally.total_before(target + 1)
    tally.add(target, 1)
    steps.push(:moved(row, new_row))
  }

  steps
}

// Inserts each run of new rows that have no old one, from the top down.
pub fn insertions(old_rows: [Size?]) -> List<Step> {
  var steps = List<Step>(), first = 0
  while first < old_rows.size {
    var end = first
    while end < old_rows.size and old_rows[end] is none { end += 1 }
    if first < end { steps.push(:inserted(first, end - first)) }
    first = end + 1
  }

  steps
}
