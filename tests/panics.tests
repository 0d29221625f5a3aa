// A caller's mistake has to stop the call. If it were ignored or clamped, some other item could be
// changed.

import liveviews { Change, LiveList }
import runtime
import sim
import tasks
import ./helpers { Words, by_name }

fn birds_of(size: Int) -> Words {
  var birds = Words.new()
  birds.set_view("shown", by_name)
  for bird in ["tern", "swift", "owl", "gull"][..size] { birds.push(bird, by_name) }
  birds
}

// Makes a call in a task of its own. Returns the message of its panic, or the kind if there's none.
fn panic_of(call: concurrent fn()) -> Text? {
  sim.allow_panics(1)
  tasks.isolated(() => call()) catch tasks.StopReport(_) {
    stop = runtime.last_stop() else panic("the call was stopped")
    return if stop.message.is_empty() { stop.kind } else { stop.message }
  }

  none
}

fn indexes_to_try() -> List<Int> { [Int.min_value(), -1, 0, 1, 2, 3, 4, Int.max_value()] }

test "insert panics unless its position is in the list or at its end" {
  (size, position) = (each(0, 3), each(indexes_to_try()))
  outcome = panic_of(() => {
    var birds = birds_of(size)
    birds.insert(position, "wren", by_name)
  })

  expect outcome == if 0 <= position <= size { none } else { "Requires" }
}

test "update panics unless its position is in the list" {
  (size, position) = (each(0, 3), each(indexes_to_try()))
  outcome = panic_of(() => {
    var birds = birds_of(size)
    birds.update(position, "wren", by_name)
  })

  expect outcome == if 0 <= position < size { none } else { "Requires" }
}

test "remove panics unless its position is in the list" {
  (size, position) = (each(0, 3), each(indexes_to_try()))
  outcome = panic_of(() => {
    var birds = birds_of(size)
    birds.remove(position)
  })

  expect outcome == if 0 <= position < size { none } else { "Requires" }
}

test "move panics unless both of its positions are in the list" {
  (size, position, new_position) = (each(0, 3, 4), each(indexes_to_try()), each(indexes_to_try()))
  outcome = panic_of(() => {
    var birds = birds_of(size)
    birds.move(position, new_position)
  })

  is_valid = 0 <= position < size and 0 <= new_position < size
  expect outcome == if is_valid { none } else { "Requires" }
}

fn replay_panics(change: Change, size: Int) -> Bool {
  outcome = panic_of(() => {
    var rows = List.filled(size, 0)
    change.replay(edit rows, _ => 1)
  })

  outcome is not none
}

test "a replay panics unless the copy has its row, or it inserts at the end" {
  (size, row) = (each(0, 3), each(indexes_to_try()))
  expect replay_panics(:inserted(row), size) == not 0 <= row <= size
  expect replay_panics(:removed(row), size) == not 0 <= row < size
  expect replay_panics(:updated(row), size) == not 0 <= row < size
  expect not replay_panics(:unchanged, size)
}

test "replaying a move panics unless the copy has both of its rows" {
  (row, new_row) = (each(indexes_to_try()), each(indexes_to_try()))
  change: Change = :moved(row, new_row, is_replaced: each(false, true))
  expect replay_panics(change, 3) == not (0 <= row < 3 and 0 <= new_row < 3)
}

test "a replay that's out of range panics before it asks for an entry" {
  row = each(-1, 4)
  change = each(Change.inserted(row), :updated(row), :moved(row, 0, true), :moved(0, row, true))
  outcome = panic_of(() => {
    var rows = List.filled(3, 0)
    change.replay(edit rows, _ => panic("it was asked"))
  })

  expect outcome == "Requires"
}

test "view panics if its name was never given to a view, or that view was removed" {
  name = each("shown", "unknown", "removed")
  outcome = panic_of(() => {
    var birds = birds_of(3)
    birds.set_view("removed", by_name)
    birds.remove_view("removed")
    _ = birds.view(name)
  })

  expect outcome == if name == "shown" { none } else { "the list has no view with this name" }
}

test "refresh_view panics if no view has its name" {
  name = each("shown", "unknown", "removed")
  outcome = panic_of(() => {
    var birds = birds_of(3)
    birds.set_view("removed", by_name)
    birds.remove_view("removed")
    birds.refresh_view(name, (_, _) => if name == "shown" { "" } else { panic("it was asked") })
  })

  expect outcome == if name == "shown" { none } else { "the list has no view with this name" }
}

test "replaying a report panics at once unless the copy has the view's old length" {
  (size, copy_size) = (each(0, 3), each(0..5))
  outcome = panic_of(() => {
    var birds = birds_of(size), rows = List.filled(copy_size, 0)
    birds.push("wren", (_, _) => none)
    report = birds.refresh_view("shown", by_name)
    report.replay(edit rows, _ => if copy_size == size { 1 } else { panic("it was asked") })
  })

  expect outcome == if copy_size == size { none } else { "Requires" }
}

type Filter = all | longer_than(F64)

// Such a view could never be read, rebuilt or removed, and every edit would still pay for it.
test "set_view panics if its name has a NaN, since that equals no name" {
  length = each(3.5, -0.0, F64.infinity(), 0.0 / 0.0)
  outcome = panic_of(() => {
    var birds = LiveList<Text, Filter, Int>.new()
    birds.set_view(:longer_than(length), (_, bird) => bird.size)
  })

  expect outcome == if length.is_nan() { "Requires" } else { none }
}
