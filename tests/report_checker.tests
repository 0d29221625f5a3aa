// Checks a report against the items that a view showed before its refresh and after it. Each item
// is given as a number of its own. tests/model.tests also has every report that it meets checked.

import liveviews { LiveList, Report }
import ./helpers { entries_for, new_entry, new_rows_of }

pub fn expect_report(report: Report, before: [Int], after: [Int]) {
  for row, item in before {
    expect report.follow_selection(row) == after.find(item)
    candidates = before[row..].list() + before[..row].reversed()
    expect report.follow_cursor(row) == candidates.filter_map(other => after.find(other)).first()
  }

  for row in [-1, before.size] {
    expect report.follow_selection(row) is none and report.follow_cursor(row) is none
  }

  var entries = entries_for(before.size), asked = List<Int>()
  report.replay(edit entries, row => new_entry(edit asked, row))
  expect entries.map(entry => entry.old_row) == after.map(item => before.find(item))
  expect asked == new_rows_of(entries)
  expect_steps(report, before, after)
}

// Makes a report's steps one by one, and checks each against the rules for its kind.
fn expect_steps(report: Report, before: [Int], after: [Int]) {
  var rows = before.list(), moves = 0
  for step in report.steps {
    match step {
      :removed(first, count) => {
        expect count > 0 and not rows[first..first + count].any(item => after.has(item))
        rows.remove_range(first, first + count)
      }
      :moved(row, new_row) => {
        expect row != new_row and before.has(rows[row]) and after.has(rows[row])
        item = rows.remove(row)
        rows.insert(new_row, item)
        moves += 1
      }
      :inserted(first, count) => {
        expect count > 0 and not after[first..first + count].any(item => before.has(item))
        rows.replace_range(first, first, after[first..first + count].list())
      }
    }
  }

  expect rows == after
  expect moves == before.count(item => after.has(item)) - most_in_same_order(before, after)
  for at in 1..report.steps.size {
    expect match (report.steps[at - 1], report.steps[at]) {
      (:removed(lower, _), :removed(first, count)) => first + count < lower
      (:inserted(first, count), :inserted(lower, _)) => first + count < lower
      (:inserted(_, _), _) | (_, :removed(_, _)) => false
      else => true
    }
  }
}

// The length of a longest common subsequence, by the textbook's table.
fn most_in_same_order(before: [Int], after: [Int]) -> Int {
  var most = List.filled(before.size + 1, List.filled(after.size + 1, 0))
  for i, a in before {
    for j, b in after {
      most[i + 1][j + 1] = if a == b { most[i][j] + 1 } else { max(most[i][j + 1], most[i + 1][j]) }
    }
  }

  most[before.size][after.size]
}

// Refreshes a view of one item for each pair, from the pair's first key to its second.
fn expect_refresh(keys: [(u8?, u8?)]) {
  var list = LiveList<Int, Int, u8>.new()
  for item in 0..keys.size { list.push(item, (_, _) => none) }
  list.set_view(0, (_, item) => keys[item].0)
  before = list.view(0).items()
  report = list.refresh_view(0, (_, item) => keys[item].1)
  after = list.view(0).items()
  list.set_view(0, (_, item) => keys[item].1)
  expect list.view(0).items() == after
  expect_report(report, before, after)
}

test "a report is right when many rows change places" (keys: [(u8?, u8?); 40]) {
  expect_refresh(keys)
}

test "a report is right for every refresh of four items" {
  expect_refresh(List<(u8?, u8?)>.filled_by(4, _ => (each(none, 0), each(none, 0, 1, 2, 3))))
}
