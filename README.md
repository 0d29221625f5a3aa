# liveviews
This Stet package holds a list, and keeps any number of filtered and sorted views of it up to date. It's for programs that show a list in tables. When someone edits a row, it finds that row's item in the list, and then tells you what the edit did to each view, so that each table can redraw just that row.

Add it to your program with `stet add PATH_TO_THIS_FOLDER me/liveviews`.

## Editing a list through a view
A *position* is an index into the list, and a *row* is an index into a view. Both start at 0. You say what each view shows with a function, `key_of`, which is given a view's name and an item. It returns the item's sort key in that view, or none to hide it there.

```stet
import me/liveviews { LiveList }

data Task { title: Text, priority: Int, is_done: Bool = false }
type Tab = to_do | done

// A task's sort key in one view, or none to hide it there.
fn key_of(tab: Tab, task: Task) -> Int? {
  match tab {
    :to_do => if task.is_done { none } else { task.priority }
    :done => if task.is_done { 0 } else { none }  // These all tie, so they keep the list's order.
  }
}

fn main() {
  var tasks = LiveList<Task, Tab, Int>.new()
  for tab in Tab.all { tasks.set_view(tab, key_of) }
  tasks.push(Task { title: "Weed", priority: 2 }, key_of)
  tasks.push(Task { title: "Cook", priority: 1 }, key_of)
  var screen = tasks.view(:to_do).items()  // Cook, Weed

  // Someone ticks off the first row, which is the second task in the list.
  position = tasks.view(:to_do).position_of(0) else return
  task = Task { ..screen[0], is_done: true }
  for (tab, change) in tasks.update(position, task, key_of) {
    Console.print("{tab}: {change}")  // "to_do: removed(0)", and then "done: inserted(0)"
    if tab == :to_do { change.replay(edit screen, _ => task) }
  }

  Console.print(screen[0].title)  // Weed
}
```

Here `screen` is the program's own copy of a view, and *replaying* a change brings it up to date. A copy is any List with one *entry* for each row, which may be the item itself or something else, such as a widget.

[demo/main.stet](demo/main.stet) is a longer example. To run it, use `stet build demo/main.stet -o tmp/demo && tmp/demo`.

## Changing a filter or a sort order
The list keeps the keys that `key_of` gave, and never asks again by itself. So when a filter or a sort order changes, refresh the view, and **give later edits a `key_of` that goes by the new one too.** A refresh returns a *report*, which lets a table keep the entries of the rows that still show, and find its cursor again.

```stet
import me/liveviews { LiveList }

data Row { fruit: Text, is_ticked: Bool = false }
type Table { fruits: LiveList<Text, Text, Text>, rows: List<Row> = [], cursor: Int? = none }

// Call this whenever the text in the search box changes.
fn Table.search(edit self, query: Str) {
  report =
    @fruits.refresh_view("found", (_, name) => if name.contains(query) { name } else { none })

  // This reads the new rows from the view, so it has to come before the next edit.
  view = @fruits.view("found")
  report.replay(edit @rows, row => Row { fruit: view.get(row) else panic("the view has this row") })
  if @cursor is some(row) { @cursor = report.follow_cursor(row) }
  Console.print("{report.steps}")
}

fn main() {
  var table = Table { fruits: LiveList.new() }
  for name in ["pear", "fig", "apple", "plum", "kiwi", "lime"] {
    table.fruits.push(name, (_, _) => none)
  }

  table.fruits.set_view("found", (_, _) => none)
  table.search("")  // [inserted(0, 6)], which shows apple, fig, kiwi, lime, pear, plum
  table.rows[4].is_ticked = true  // pear
  table.cursor = 2  // kiwi

  table.search("p")  // [removed(1, 3)], which leaves apple, pear, plum

  // Pear has its tick, and the cursor.
  Console.print("{table.rows[1].is_ticked} {table.cursor == 1}")
}
```

## Keeping a copy right
**Replay every change and report of a view once, in order.** If you skip one, repeat one or mix up their order, that may go unnoticed, and later replays can then hit the wrong rows. To mend the copy, copy the view again, and drop any of its changes and reports that were still waiting.

**Read a new row's item before the next edit, refresh or rebuild,** or you may silently get another item. A change or a report stays the same after later edits, but it names its new rows and doesn't hold their items. To replay one later, keep those items with it, as [demo/replaying_later.stet](demo/replaying_later.stet) does.

## The calls
### The list and its views
A `LiveList<Item, Name, SortKey>` holds your items, and you name its views with any type that has `==`. Items and entries needn't be copyable or comparable, but `items()` only compiles for items that can be copied.

| On a LiveList | What it does |
|-|-|
| `insert(position, item, key_of)`, `push(item, key_of)` | Adds an item, and returns the changes. |
| `update(position, item, key_of)` | Replaces an item, and returns the changes. |
| `move(position, new_position)` | Moves an item so that it ends up at `new_position`, and returns the changes. It keeps its keys. Both positions must be those of existing items. |
| `remove(position)` | Returns the item and the changes. |
| `size()`, `get(position)`, `items()` | Reads the list. |
| `set_view(name, key_of, direction)` | Adds a view, or *rebuilds* an existing one by filtering and sorting it afresh. Either way, it's `:ascending` unless you say `:descending`. A rebuild is quicker than a refresh, but reports nothing, so you have to copy the view again. |
| `refresh_view(name, key_of, direction)` | Filters and sorts an existing view afresh, and returns a Report. The view keeps its direction unless you give another, which is the view's from then on. |
| `remove_view(name)`, `has_view(name)` | Returns whether there was such a view. |
| `view(name)` | Borrows a view, to read it. |

| On a View | What it does |
|-|-|
| `position_of(row)` | Returns the position of a row's item. |
| `row_of(position)` | Returns an item's row, or none if it's hidden. |
| `size()`, `get(row)`, `items()` | Reads the view. |

### Keys and their order
- All of a list's views have one type of key. To sort one by a number and another by a text, use a tuple, as demo/main.stet does.
- Items whose keys tie are in the list's order, even in a descending view. A key that is or contains a NaN goes last.
- An insert, a push or an update calls `key_of` once for each view, in the order that the views were added, before it changes anything. A refresh calls it once for each item, in the list's order.

### Changes
An edit returns a `(name, change)` for each view, in the order that the views were added. A view keeps its place there when it's rebuilt.

| Change | What happened to the item |
|-|-|
| `:inserted(row)` | It appeared on this row. |
| `:removed(row)` | It disappeared from this row. |
| `:updated(row)` | It was replaced, and is on the same row. |
| `:moved(row, new_row, is_replaced)` | It's on another row, and `new_row` is where it is afterward. `is_replaced` is true after an `update`, and false after a `move`. |
| `:unchanged` | It wasn't in this view, and still isn't. Or it was moved, and is on the same row. |

A `move` changes its item's row only where the item passes a visible one whose key ties with its own, as in [demo/dragging.stet](demo/dragging.stet). Every other view reports `:unchanged`, even though its rows may now lead to other positions.

`change.replay(edit copy, entry_for)` makes a change on your copy. For `:inserted`, `:updated` and a `:moved` whose item was replaced, it calls `entry_for` once with the new entry's row, before the copy changes. Other changes ask for no entry.

### Reports
| On a Report | What it does |
|-|-|
| `replay(edit copy, entry_for)` | Brings your copy up to date. An item that's still visible keeps its entry. `entry_for` is called once with the final number of each inserted row, from the top down. |
| `follow_selection(old_row)` | Returns the item's new row, or none if it's now hidden. |
| `follow_cursor(old_row)` | Does the same, but a hidden item gives way to the first one below it, in the old order, that's still visible, or else to the nearest one above it. It's none if no old item is still visible. |
| `steps` | Lists what the refresh did to the view. |

The steps come in the order below, and each one's rows are counted after the steps before it. Neighboring rows always make one run.

| Step | What happened |
|-|-|
| `:removed(first_row, count)` | A run of items is now hidden. These go from the bottom up. |
| `:moved(row, new_row)` | An item that's still visible went to another row. There are as few of these as can give the new order. |
| `:inserted(first_row, count)` | A run of items was hidden, and now isn't. These go from the top down. |

### Mistakes that panic
A lookup that's out of range returns none, but these mistakes panic:
- An edit or a change's replay is out of range.
- A report is replayed on a copy that isn't the view's old length.
- `view` or `refresh_view` is given an unknown name.
- `set_view` is given a name that contains a NaN, since no name would equal it.

## Speed and memory
For n items, a lookup takes O(log n) time. An edit takes that for each view, or O(log² n) where many keys tie, however far it moves an item. That's an average, since an edit sometimes has to move the list to more room. `set_view`, `refresh_view` and `items` take O(n log n). Finding a view by its name goes through the views one by one.

A change's `replay` takes time in proportion to the rows that it shifts in your copy, which are those after an insertion or a removal, or between a move's two rows. A report's `replay` takes O(n), `follow_selection` O(1) and `follow_cursor` O(log n).

These times are for a million items. Each is the median of three runs of bench/main.stet and bench/refresh.stet, which were measured together on one machine.

| Call | Time |
|-|-:|
| `remove` at a random position, with two views | 7 µs |
| `insert` or `update`, likewise | 12 µs |
| `move`, likewise | 16 µs |
| Translating a row to a position and back | 4 µs |
| `set_view`, with random keys | 0.8 s |
| A refresh that hides a random half | 0.6 s |
| A refresh that changes nothing | 1.0 s |
| A refresh that turns the view around | 1.2 s |
| A refresh that sorts by unrelated keys | 2.6 s |
| Replaying one of those reports | 8 to 30 ms |
| `follow_cursor` | 0.3 µs |

With two views, bench/main.stet used about 210 MB. Each view needs 32 bytes and room for a key for every item, even a hidden one. A removed item's room is kept for the next, and is never given back. So a view's memory, and some of the time of a rebuild or a refresh, go by the most items that the list has ever held. To get the room back, make a new list.

## What's proved
Views and lookups:
- After any edits and refreshes, a view shows exactly the items that you gave a key there, each once, in the order of a stable sort. For `Int` keys, that's also proved to be what the standard library's filter and stable sort give.
- A row leads to the item that it shows, and that item leads back to the same row. A hidden item has no row.
- `has_view` is true after `set_view`, and false after `remove_view`.
- `size`, `get`, `items`, `position_of` and `row_of` never panic.

Edits:
- An edit does to the list what its description says, and the other items keep their values, their order and their keys. A moved item keeps its own keys too.
- Each change is the one that the table of changes gives, with the item's true rows. So it's `:moved` exactly when the item is visible before and after, and its row differs. After a `move`, that only happens if the item passed a visible one that it ties with.
- If you replay a change on an up-to-date copy of the view, and `entry_for` gives the edited item, the copy becomes the new view.
- Replaying a change leaves each item that wasn't replaced or removed with its own entry. That's proved for `Text` items and `Int` keys, on a copy where equal items have equal entries.
- An insert, a push or an update has changed nothing when it asks `key_of` for the item's keys.

Refreshes:
- A refresh gives its view the new keys, and the direction that you gave or else the one that it had. It leaves the list, the other views and their order alone.
- If you give a refresh no direction, two visible items that keep their keys also keep their order. That's proved for `Int` items and keys.
- Making a report's steps one by one takes each item that stays visible to its new row, with the fewest moves, and never removes or inserts one. The other old rows are removed, and the other new rows are inserted.
- The steps come in the order given above. No run is empty or touches the next of its kind, and a move's two rows differ.
- Replaying a report leaves each item that stays visible with its own entry, on its new row, and gives each other row the entry from `entry_for`. So a copy of the old view becomes the new view, if `entry_for` gives the items that were on those rows just after the refresh.
- `follow_selection` and `follow_cursor` return what their descriptions say, and never panic.

Speed:
- The list and each view are kept in a tree that stays balanced, whatever order the edits come in. Adding to a tree and removing from it always end, and never panic on arguments that are in range.
- Finding the item at a position or a row, or an item's position or row, takes O(log n) steps, which is at most 45 for a million items. `get` does one such search at most, and `position_of` and `row_of` do two.

The proofs have three limits:
- **Types.** The edits, `set_view` and `refresh_view` are proved for `Int` items with `Int` or `(Int, F64)` keys, and for `Text` items with `F64` or `(Int, Text)` keys. That includes NaNs, and any number of views. The lookups are proved for `Int` items and keys, and both kinds of `replay` for `Int` entries. Other types, such as your own records, run the same code. `stet prove` in your program proves it for them only if one of your own claims relies on it.
- **Your functions.** The proofs cover any `key_of` or `entry_for` that doesn't edit anything or use a port. You can pass one that does, but it isn't covered.
- **Panics.** Except where they say "never panic", the proofs are about calls that return.

## What's only tested
- How long each call takes as a whole is only tested. test/growth.py fails if a call's work more than triples on a list that's 64 times as long (for each item, where a call visits them all). On a million items, test/large.sh fails if turning a view around and replaying that take ten seconds, or if 100,000 moves from one end to the other do.
- The edits, both kinds of `replay` and the calls that add, find, refresh and remove views are tested not to panic when they're valid. The mistakes that should panic are checked at run time, on every call, and tests/panics.tests tries each.
- Tests show how often `key_of` and `entry_for` are called and in what order, and that a replay asks for its new entries before it drops any old one.
- They show that equal items each keep their own entry through a change's replay, and that items and entries which can't be copied or compared work.
- They show that changes and reports which are kept with their items can be replayed after later edits.
- test/importer.py runs the two examples above, demo/dragging.stet and demo/replaying_later.stet in a program that adds the package.

tests/model.tests also compares generated calls with a plain List that's filtered and sorted from scratch after each, with up to seventy views. tests/report_checker.tests makes each report's steps one by one, and counts the fewest moves in another way.
