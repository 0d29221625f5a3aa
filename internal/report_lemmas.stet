// The lemmas about a report's steps and survivors, and what a tally's totals mean while the moves
// are numbered. None of it is compiled.

part of report

// No slot has a negative count, and the totals are rows in a list of this size.
spec fn never_falls(tally: Tally, size: Int) -> Bool {
  (every slot in 0..=tally.slots() { 0 <= tally.before(slot) <= size })
    and every b in 0..=tally.slots() {
      every a in 0..b { tally.before(a) <= tally.before(b) }
    }
}

spec fn is_first_in_slot(tally: Tally, tags: [Int], old_row: Int) -> Bool {
  row = tally.before(old_row + 1)
  0 <= old_row < tally.slots() - 1
    and row < tally.before(old_row + 2)
    and 0 <= row < tags.size
    and tags[row] == old_row
}

proof fn ascending_rows_are_all(rows: [Int]) {
  require is_ascending(rows), every row in rows { 0 <= row < rows.size }
  claim every at, row in rows { row == at }

  prove every at, row in rows { row == at } by { rows_spread_out(rows, 0, at) }
}

proof fn rows_spread_out(rows: [Int], first: Int, last: Int) {
  require is_ascending(rows), 0 <= first <= last < rows.size
  decreases last - first
  claim rows[last] - rows[first] >= last - first

  if first < last { rows_spread_out(rows, first, last - 1) }
}

proof fn steps_join(first: [Step], second: [Step], start: [Int], middle: [Int], end: [Int]) {
  require steps_lead(first, start, middle), steps_lead(second, middle, end)
  decreases second.size
  claim steps_lead(first + second, start, end)

  if second.size > 0 and after_steps(middle, second[..second.size - 1]) is some(tags) {
    steps_join(first, second[..second.size - 1], start, middle, tags)
  }
}

// An ascending list needs a pile for each number, and a move saves one pile at most.
proof fn piles_need_moves(before: [Int], after: [Int], count: Int) {
  require is_ascending(before), count >= 0, any piles: List<Int> { is_dealt(after, piles, count) }
  claim takes_moves(before, after, before.size - count)

  prove every steps: List<Step> {
    every piles: List<Int> {
      if steps.all(step => step is :moved(_, _))
          and steps_lead(steps, before, after)
          and is_dealt(after, piles, count) {
        steps.size >= before.size - count
      }
    }
  } by {
    undo_moves(before, steps, after, piles, count)
  }
}

// Undoing a move can spoil only the moved number's pile, so that number gets a new one.
proof fn undo_moves(before: [Int], steps: [Step], after: [Int], piles: [Int], count: Int) {
  require is_ascending(before), steps.all(step => step is :moved(_, _))
  require steps_lead(steps, before, after), is_dealt(after, piles, count), count >= 0
  decreases steps.size
  claim steps.size >= before.size - count

  earlier = steps[..max(steps.size - 1, 0)]
  if steps.last() is some(:moved(row, new_row)) and after_steps(before, earlier) is some(tags) {
    undo_moves(before, earlier, tags, with_inserted(piles.without(new_row), row, count), count + 1)
  } else {
    pigeonhole_in_range(piles, pile => pile, 0, count)
  }
}

// A move to the same row could be left out, and then there would be fewer than the piles need.
// Arguing from takes_moves instead takes a search so long that an importer's prover gives it up.
proof fn no_move_is_idle(before: [Int], steps: [Step], after: [Int], count: Int) {
  require is_ascending(before), count >= 0, any piles: List<Int> { is_dealt(after, piles, count) }
  require steps.all(step => step is :moved(_, _)), steps_lead(steps, before, after)
  require steps.size == before.size - count
  claim every step in steps { step.does_something() }

  prove every at, step in steps {
    every piles: List<Int> {
      if is_dealt(after, piles, count) { step.does_something() }
    }
  } by {
    if step is :moved(row, new_row) and row == new_row {
      idle_move_is_spare(before, steps, at)
      undo_moves(before, steps.without(at), after, piles, count)
    }
  }
}

proof fn idle_move_is_spare(start: [Int], steps: [Step], at: Int) {
  require 0 <= at < steps.size, steps[at] is :moved(row, new_row) and row == new_row
  require after_steps(start, steps) is not none
  decreases steps.size
  claim after_steps(start, steps.without(at)) == after_steps(start, steps)

  if at < steps.size - 1 { idle_move_is_spare(start, steps[..steps.size - 1], at) }
}

// The survivors are the same rows, whether they're listed in the old order or in the new.
proof fn survivors_are_reordered(new_rows: [Size?], old_rows: [Size?]) {
  spec survivors = survivors_from(new_rows, 0)
  spec reordered = old_rows.filter_map(row => row)

  require are_inverses(new_rows, old_rows)

  claim is_distinct(reordered) and survivors.size == reordered.size
  claim every old_row in reordered { survivors.has(old_row) }

  survivors_differ(new_rows, old_rows, old_rows.size)

  pigeonhole(survivors, row => row, reordered)
  pigeonhole(reordered, row => row, survivors)
}

proof fn survivors_differ(new_rows: [Size?], old_rows: [Size?], end: Int) {
  require are_inverses(new_rows, old_rows), 0 <= end <= old_rows.size
  decreases end
  claim is_distinct(old_rows[..end].filter_map(row => row))
  claim every old_row in old_rows[..end].filter_map(row => row) {
    old_row < new_rows.size and new_rows[old_row] is some(row) and row < end
  }

  if end > 0 { survivors_differ(new_rows, old_rows, end - 1) }
}
