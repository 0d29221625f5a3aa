// The steps that take a view's old rows to its new ones.
//
// The claims here make the steps on a list of *tags*. An item's tag is its old row, or `no_old_row`
// if it was hidden.

part of report

// Each step's rows are counted after the steps before it.
pub type Step =
  | removed(Int, Int)   // A run of rows is now hidden. These are its first row and its length.
  | moved(Int, Int)     // An item had the first row, and now has the second.
  | inserted(Int, Int)  // A run of rows was hidden before. These are its first row and its length.

// Removes each run of old rows that have no new one, from the bottom up.
fn removals(new_rows: [Size?]) -> List<Step> {
  claim steps_lead(result, range_list(0, new_rows.size), survivors_from(new_rows, 0))
  claim result.all(step => step is :removed(_, _)) and are_well_formed(result)

  var steps = List<Step>(), end = new_rows.size
  while end > 0 {
    invariant steps_lead(
      steps,
      range_list(0, new_rows.size),
      range_list(0, max(end, 0)) + survivors_from(new_rows, max(end, 0)),
    )
    invariant if steps.last() is some(:removed(lower, _)) { end < lower }
    decreases end + 1

    var first = end
    while first > 0 and new_rows[first - 1] is none {
      invariant 0 <= first <= end
        and survivors_from(new_rows, first) == survivors_from(new_rows, end)
      decreases first

      first -= 1
    }

    if first < end { steps.push(:removed(first, end - first)) }
    end = first - 1
  }

  steps
}

// Reorders the items that stay visible, in as few moves as can be. Both lists have those items' old
// rows, so the first is ascending, and the second is in the new order.
fn moves(before: [Size], after: [Size], old_size: Size) -> List<Step> {
  proved require is_ascending(before), is_distinct(after), before.size == after.size
  proved require every old_row in before { old_row < old_size }
  proved require every old_row in after { before.has(old_row) }
  claim steps_lead(result, before, after)
  claim result.all(step => step is :moved(_, _)) and are_well_formed(result)
  claim takes_moves(before, after, result.size)

  // The items that aren't moved have to be in order already, so the most that can stay is these.
  staying = longest_rise(after)

  // Making the moves on a List would shift its rows each time, so the items are only counted. Slot
  // 0 is the top of the view, and each item starts in the slot after its old row's number.
  var tally = Tally.new(old_size + 1)
  for row, old_row in before {
    invariant tally.slots() == old_size + 1 and never_falls(tally, row)
    invariant every earlier in 0..row {
      tally.before(before[earlier] + 1) == earlier
        and tally.before(before[earlier] + 2) == earlier + 1
    }

    tally.add(old_row + 1, 1)
  }

  // In the new order, each item that moves goes to the end of the slot of the last that stayed.
  var steps = List<Step>(), passed = 0, target = 0
  spec var tags: [Int] = before
  spec var placed = List<Int>()  // The row that each item has now, of those that are done.
  for at, old_row in after {
    invariant tally.slots() == old_size + 1 and never_falls(tally, tags.size)
    invariant steps_lead(steps, before, tags) and tags.size == after.size
    invariant 0 <= passed <= staying.size and steps.size + passed == at
    invariant passed == staying.size or at <= staying[passed]
    invariant if passed == 0 {
      target == 0
    } else {
      staying[passed - 1] < at and target == after[staying[passed - 1]] + 1
    }

    invariant 0 <= target <= old_size

    // An item that's not done yet is the first in its slot.
    invariant every later in at..after.size { is_first_in_slot(tally, tags, after[later]) }

    // Those that are done are in order, and none is past the target.
    invariant placed.size == at and is_ascending(placed)
    invariant every done, row in placed {
      0 <= row < tally.before(target + 1) and tags[row] == after[done]
    }

    slot = old_row + 1
    if passed < staying.size and staying[passed] == at {
      spec placed = placed + [tally.before(slot)]
      passed += 1
      target = slot
      continue
    }

    row = tally.total_before(slot)
    tally.add(slot, -1)
    new_row = tally.total_before(target + 1)
    tally.add(target, 1)
    steps.push(:moved(row, new_row))
    spec tags = with_inserted(tags.without(row), new_row, old_row)
    spec placed = placed.map(other => other - Int(other > row)) + [new_row]
  }

  // Every item is done, and their rows ascend, so each is on its own new row.
  proof ascending_rows_are_all(placed)

  // So the moves have put the items in their new order.
  prove tags == after

  proof piles_need_moves(before, after, staying.size)
  proof no_move_is_idle(before, steps, after, staying.size)
  steps
}

// Inserts each run of new rows that have no old one, from the top down.
fn insertions(old_rows: [Size?]) -> List<Step> {
  claim steps_lead(result, old_rows.filter_map(row => row), tags_of(old_rows))
  claim result.all(step => step is :inserted(_, _)) and are_well_formed(result)

  spec start = old_rows.filter_map(row => row)
  var steps = List<Step>(), first = 0
  while first < old_rows.size {
    spec done = min(first, old_rows.size)

    invariant 0 <= first <= old_rows.size + 1
    invariant steps_lead(
      steps,
      start,
      tags_of(old_rows)[..done] + old_rows[done..].filter_map(row => row),
    )
    invariant steps.all(step => step is :inserted(_, _)) and are_well_formed(steps)
    invariant if steps.last() is some(:inserted(upper, count)) { upper + count < first }
    decreases old_rows.size - first + 1

    var end = first
    while end < old_rows.size and old_rows[end] is none {
      invariant old_rows[end..].filter_map(row => row) == old_rows[first..].filter_map(row => row)
      decreases old_rows.size - end

      end += 1
    }

    if first < end { steps.push(:inserted(first, end - first)) }
    first = end + 1
  }

  steps
}

// The claims above are written in terms of these definitions, which are never compiled.

const no_old_row = -1

spec fn tags_of(old_rows: [Size?]) -> List<Int> { old_rows.map(row => row else no_old_row) }

// The old rows, from this one on, that have a new row.
spec fn survivors_from(new_rows: [Size?], first: Int) -> List<Int> {
  decreases new_rows.size - first
  claim is_ascending(result)
  claim every row in result {
    0 <= first <= row < new_rows.size and new_rows[row] is not none
  }

  claim if first >= 0 {
    every row in first..new_rows.size {
      if new_rows[row] is not none { result.has(row) }
    }
  }

  if not 0 <= first < new_rows.size { return [] }
  (if new_rows[first] is none { [] } else { [first] }) + survivors_from(new_rows, first + 1)
}

// Whether each step's rows are in range, and making them one by one on one list gives the other.
spec fn steps_lead(steps: [Step], before: [Int], after: [Int]) -> Bool {
  after_steps(before, steps) is some(tags) and tags == after
}

spec fn after_steps(start: [Int], steps: [Step]) -> List<Int>? {
  last = steps.last() else return start
  tags = try after_steps(start, steps[..steps.size - 1])
  match last {
    :removed(first, count) if 0 <= first <= first + count <= tags.size => {
      tags[..first] + tags[first + count..]
    }
    :moved(row, new_row) if 0 <= row < tags.size and 0 <= new_row < tags.size => {
      with_inserted(tags.without(row), new_row, tags[row])
    }
    :inserted(first, count) if 0 <= first <= tags.size and count >= 0 => {
      tags[..first] + range_list(0, count).map(_ => no_old_row) + tags[first..]
    }
    else => none
  }
}

// Whether no fewer moves than this can turn one list into the other.
spec fn takes_moves(before: [Int], after: [Int], count: Int) -> Bool {
  every steps: List<Step> {
    if steps.all(step => step is :moved(_, _)) and steps_lead(steps, before, after) {
      steps.size >= count
    }
  }
}

// Every step does something, the kinds are in order, and so are the runs, which never touch.
spec fn are_well_formed(steps: [Step]) -> Bool {
  steps.all(step => step.does_something())
    and every at in 1..steps.size { steps[at - 1].may_precede(steps[at]) }
}

spec fn Step.does_something(self) -> Bool {
  match self {
    :removed(_, count) | :inserted(_, count) => count > 0
    :moved(row, new_row) => row != new_row
  }
}

spec fn Step.may_precede(self, next: Step) -> Bool {
  match self {
    :removed(lower, _) => if next is :removed(first, count) { first + count < lower }
    :moved(_, _) => next is not :removed(_, _)
    :inserted(first, count) => next is :inserted(lower, _) and first + count < lower
  }
}

spec fn is_ascending(numbers: [Int]) -> Bool {
  every j in 0..numbers.size {
    every i in 0..j { numbers[i] < numbers[j] }
  }
}

spec fn is_distinct(numbers: [Int]) -> Bool {
  every j in 0..numbers.size {
    every i in 0..j { numbers[i] != numbers[j] }
  }
}
