// The steps that take a view's old rows to its new ones.

import ./counted_tree { CountedTree }
import ./rise { longest_rise }

// Each step's rows are counted after the steps before it.
pub type Step =
  | removed(Int, Int)   // A run of rows is now hidden. These are its first row and its length.
  | moved(Int, Int)     // An item had the first row, and now has the second.
  | inserted(Int, Int)  // A run of rows was hidden before. These are its first row and its length.

// Removes each run of old rows that have no new one, from the bottom up.
pub fn removals(new_rows: [Size?]) -> List<Step> {
  var steps = List<Step>(), end = new_rows.size
  while end > 0 {
    var first = end
    while first > 0 and new_rows[first - 1] is none { first -= 1 }
    if first < end { steps.push(:removed(first, end - first)) }
    end = first - 1
  }

  steps
}

// Sorts some different numbers in as few moves as can be. The numbers are the new rows of the items
// that stay visible, in their old order.
pub fn moves(numbers: [Size]) -> List<Step> {
  // The numbers that aren't moved have to be in order already, so the most that can stay is these.
  staying = longest_rise(numbers)
  if staying.size == numbers.size { return [] }

  // The moves are made on a tree, since each would shift a List's rows.
  var order = CountedTree.new()
  for row, number in numbers { order.insert(row, number) }

  // The others are moved from the least up, each to just after the number that it has to follow.
  sorted = numbers.sorted()
  var steps = List<Step>(), passed = 0
  for at, number in sorted {
    if passed < staying.size and staying[passed] == number {
      passed += 1
      continue
    }

    row = order.position_of(number)
    order.remove(number)
    new_row = if at == 0 { 0 } else { order.position_of(sorted[at - 1]) + 1 }
    order.insert(new_row, number)
    steps.push(:moved(row, new_row))
  }

  steps
}

// Inserts each run of new rows that have no old one, from the top down.
pub fn insertions(old_rows: [Size?]) -> List<Step> {
  var steps = List<Step>(), first = 0
  while first < old_rows.size {
    var end = first
    while end < old_rows.size and old_rows[end] is none { end += 1 }
    if first < end { steps.push(:inserted(first, end - first)) }
    first = end + 1
  }

  steps
}
