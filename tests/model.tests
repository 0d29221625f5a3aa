// Runs a LiveList beside a plain List, which is filtered and sorted from scratch after every call.

import liveviews { Change, Changes, Direction, LiveList, Report, View }
import ./helpers { entries_for, new_entry, new_rows_of }
import ./report_checker { expect_report }

type Name = Int

// There are few keys, so that they often tie.
type SortKey = Int where 0 <= it < 4
type Keys = [SortKey?; 3]

// The serial number tells apart items that have the same keys.
data Item { serial: Int, keys: Keys }

// A u8 picks a position, a name or a sorting.
type Call =
  | insert(u8, Keys)
  | push(Keys)
  | update(u8, Keys)
  | move(u8, u8)
  | remove(u8)
  | set_view(u8, Direction)
  | refresh_view(u8, u8, Direction?)
  | remove_view(u8)

type Calls = List<Call> where it.size <= 100

// A change or a report that waits to be replayed, with the items for its new entries.
type Pending = edited(Change, Item) | refreshed(Report, Map<Int, Item>)

// A view as it was when it was last built, and all that has been reported about it since.
type Backlog { first_copy: List<Item>, pending: List<Pending> = [] }

// Each copy is only ever changed by replaying what the list reported.
type Trial {
  list: LiveList<Item, Name, Int> = LiveList.new(),
  name_count: Int = 3,  // With few names, calls often meet in one view.
  model: List<Item> = [],
  copies: Map<Name, List<Item>> = Map(),
  backlogs: Map<Name, Backlog> = Map(),
  directions: Map<Name, Direction> = Map(),
  sortings: Map<Name, Int> = Map(),  // A view's sorting is its name, until it's refreshed.
}

// The first three sortings keep the order of an item's keys, and the rest shuffle and hide them.
fn key_of(sorting: Int, item: Item) -> Int? {
  key = try item.keys[sorting % 3]
  shuffled = (key + 1) * (sorting / 3 + 1) % 11
  if shuffled == 10 { none } else { shuffled }
}

fn Trial.filtered_and_sorted(self, name: Name) -> List<Item> {
  sign = if @directions[name] == :ascending { 1 } else { -1 }
  visible = @model.filter(item => key_of(@sortings[name], item) is not none)
  visible.sorted_by(item => sign * (key_of(@sortings[name], item) else 0))
}

fn Trial.run(edit self, call: Call, serial: Int) {
  @make_call(call, serial)
  @expect_agreement()
}

fn Trial.make_call(edit self, call: Call, serial: Int) {
  match call {
    :insert(pick, keys) => {
      item = Item { serial, keys }
      position = Int(pick) % (@model.size + 1)
      @model.insert(position, item)
      @follow(@list.insert(position, item, (name, new) => key_of(@sortings[name], new)), item)
    }
    :push(keys) => {
      item = Item { serial, keys }
      @model.push(item)
      @follow(@list.push(item, (name, new) => key_of(@sortings[name], new)), item)
    }
    :update(pick, keys) => if not @model.is_empty() {
      position = Int(pick) % @model.size
      item = Item { serial: @model[position].serial, keys }
      @model[position] = item
      @follow(@list.update(position, item, (name, new) => key_of(@sortings[name], new)), item)
    }
    :move(pick, new_pick) => if not @model.is_empty() {
      (position, new_position) = (Int(pick) % @model.size, Int(new_pick) % @model.size)
      item = @model.remove(position)
      @model.insert(new_position, item)
      @follow(@list.move(position, new_position), item, is_move: true)
    }
    :remove(pick) => if not @model.is_empty() {
      position = Int(pick) % @model.size
      (item, changes) = @list.remove(position)
      expect item == @model.remove(position)
      @follow(changes, item)
    }
    :set_view(pick, direction) => {
      name = Int(pick) % @name_count
      @list.set_view(name, key_of, direction)
      @directions[name] = direction
      @sortings[name] = name
      @copies[name] = @list.view(name).items()
      @backlogs[name] = Backlog { first_copy: @copies[name] }
    }
    :refresh_view(pick, sorting, direction) => if not @copies.is_empty() {
      name = @copies.keys()[Int(pick) % @copies.size]

      // Leaving the direction out, and not passing none, tries the default too.
      report = match direction {
        some(given) => @list.refresh_view(name, (_, item) => key_of(sorting, item), given)
        none => @list.refresh_view(name, (_, item) => key_of(sorting, item))
      }

      if direction is some(given) { @directions[name] = given }
      @sortings[name] = sorting
      after = @filtered_and_sorted(name)
      expect_report(report, @copies[name].map(item => item.serial), after.map(item => item.serial))
      report.replay(edit @copies[name], row => after[row])
      @backlogs[name].pending.push(:refreshed(report, new_items(report, @list.view(name))))
    }
    :remove_view(pick) => {
      name = Int(pick) % @name_count
      expect @list.remove_view(name) == @copies.has(name)
      @copies.retain((other, _) => other != name)
    }
  }
}

// Checks each change against where the model had the item and where it has it now, and replays it.
fn Trial.follow(edit self, changes: Changes<Name>, item: Item, is_move: Bool = false) {
  expect changes.map(((name, _)) => name) == @copies.keys()
  for (name, change) in changes {
    (before, after) = (@copies[name], @filtered_and_sorted(name))
    old_row = before.find_where(other => other.serial == item.serial)
    expect is_true_change(change, old_row, after.find(item), is_move)

    // A move has to be reported just where the model's view is different.
    if is_move { expect (change == :unchanged) == (before == after) }
    expect_entries(change, before, after, if is_move { none } else { item })
    change.replay(edit @copies[name], _ => item)
    @backlogs[name].pending.push(:edited(change, item))
  }
}

// Checks that only a new item gets a new entry.
fn expect_entries(change: Change, before: [Item], after: [Item], new_item: Item?) {
  var entries = entries_for(before.size), asked = List<Int>()
  change.replay(edit entries, row => new_entry(edit asked, row))
  expect entries.map(entry => entry.old_row)
    == after.map(item => if item == new_item { none } else { before.find(item) })
  expect asked == new_rows_of(entries)
}

fn is_true_change(change: Change, before: Int?, after: Int?, is_move: Bool) -> Bool {
  match change {
    :inserted(row) => not is_move and before is none and after == row
    :removed(row) => not is_move and before == row and after is none
    :updated(row) => not is_move and before == row and after == row
    :moved(row, new_row, is_replaced) =>
      is_replaced != is_move and before == row and after == new_row and row != new_row
    :unchanged => before == after and (is_move or before is none)
  }
}

fn Trial.expect_agreement(self) {
  expect @list.size() == @model.size and @list.items() == @model
  for name in 0..@name_count { expect @list.has_view(name) == @copies.has(name) }
  for name, replayed in @copies {
    view = @list.view(name)
    expected = @filtered_and_sorted(name)
    expect view.size() == expected.size and view.items() == expected and replayed == expected
    for row, item in expected {
      expect view.get(row) == item and view.position_of(row) == @model.find(item)
    }

    for position, item in @model {
      expect @list.get(position) == item and view.row_of(position) == expected.find(item)
    }
  }
}

// Reads the items of a report's inserted rows, as README.md says to do straight after the refresh.
fn new_items(report: Report, view: View<Item, Int>) -> Map<Int, Item> {
  var items = Map<Int, Item>()
  for step in report.steps {
    :inserted(first, count) = step else continue
    for row in first..first + count {
      items[row] = view.get(row) else panic("the view has this row")
    }
  }

  items
}

// Replays each view's whole backlog, now that all the later edits have been made.
fn Trial.expect_late_agreement(self) {
  for name in @copies.keys() {
    var screen = copy @backlogs[name].first_copy
    for pending in @backlogs[name].pending {
      match pending {
        :edited(change, item) => change.replay(edit screen, _ => item)
        :refreshed(report, items) => report.replay(edit screen, row => items[row])
      }
    }

    expect screen == @filtered_and_sorted(name)
  }
}

test "views, their copies and the reported changes agree with the model" (calls: Calls) {
  var trial = Trial {}
  trial.run(:set_view(0, :ascending), 0)
  for serial, call in calls { trial.run(call, serial) }
  trial.expect_late_agreement()
}

type FewCalls = List<Call> where it.size <= 20

// That's more views than a 64-bit mask or a small array would hold.
test "they agree with seventy views" (calls: FewCalls) {
  var trial = Trial { name_count: 70 }
  for name in reverse 0..trial.name_count {
    trial.make_call(:set_view(u8(name), Direction.all[name % 2]), 0)
  }

  for serial, call in calls { trial.run(call, serial) }
  trial.expect_late_agreement()
}

test "they agree for every update of every list of three items" {
  var trial = Trial {}
  trial.run(:set_view(0, each(Direction.all)), 0)
  for serial in 0..3 { trial.run(:push([each(none, 0, 1, 2), none, none]), serial) }
  trial.run(:update(each(0, 1, 2), [each(none, 0, 1, 2), none, none]), 3)
}

test "they agree for every move in every list of four items" {
  var trial = Trial {}
  trial.make_call(:set_view(0, each(Direction.all)), 0)
  for serial in 0..4 {
    trial.make_call(:push([each(none, 0, 1), none, none]), serial)
  }

  trial.run(:move(each(0, 1, 2, 3), each(0, 1, 2, 3)), 4)
}
