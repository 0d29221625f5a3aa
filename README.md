# liveviews
A Stet package that holds a list, and keeps any number of filtered and sorted views of it up to date. It translates between a view's rows and the list's positions, and each edit tells you what it did to each view, so a table on a screen can redraw just that row.

Add it to your program with `stet add PATH_TO_THIS_FOLDER me/liveviews`.

```stet
import me/liveviews { LiveList }

data Task { title: Text, priority: Int, is_done: Bool = false }
type Tab = to_do | done

// A task's sort key in one view, or none to hide it there.
fn key_of(tab: Tab, task: Task) -> Int? {
  match tab {
    :to_do => if task.is_done { none } else { task.priority }
    :done => if task.is_done { 0 } else { none }  // These all tie, so they keep the list's order.
  }
}

fn main() {
  var tasks = LiveList<Task, Tab, Int>.new()
  for tab in Tab.all { tasks.set_view(tab, key_of) }
  tasks.push(Task { title: "Weed", priority: 2 }, key_of)
  tasks.push(Task { title: "Cook", priority: 1 }, key_of)
  var screen = tasks.view(:to_do).items()  // Cook, Weed

  // Someone ticks off the first row, which is the second task in the list.
  position = tasks.view(:to_do).position_of(0) else return
  task = Task { ..screen[0], is_done: true }
  for (tab, change) in tasks.update(position, task, key_of) {
    Console.print("{tab}: {change}")  // "to_do: removed(0)", and then "done: inserted(0)"
    if tab == :to_do { change.replay(edit screen, _ => task) }
  }

  Console.print(screen[0].title)  // Weed
}
```

Replaying is what keeps a copy such as `screen` identical to its view, and it has one rule: **replay every change and report of that view once, in order.** A plain List can't show what it has missed. So if you skip one, repeat one or mix up their order, that may go unnoticed, and later replays can then hit the wrong rows. To mend the copy, copy the view again, and drop any of its changes and reports that were still waiting.

demo/main.stet is a longer example. To run it, use `stet build demo/main.stet -o tmp/demo && tmp/demo`.

## A search box
When a filter or a sort order changes, refresh the view. Its report lets the table keep the rows that still show, with their ticks and open editors, and find its cursor again.

```stet
import me/liveviews { LiveList }

data Row { fruit: Text, is_ticked: Bool = false }
type Table { fruits: LiveList<Text, Text, Text>, rows: List<Row> = [], cursor: Int? = none }

// Call this whenever the text in the search box changes.
fn Table.search(edit self, query: Str) {
  report =
    @fruits.refresh_view("found", (_, name) => if name.contains(query) { name } else { none })

  // This reads the new rows from the view, so it has to come before the next edit.
  view = @fruits.view("found")
  report.replay(edit @rows, row => Row { fruit: view.get(row) else panic("the view has this row") })
  if @cursor is some(row) { @cursor = report.follow_cursor(row) }
  Console.print("{report.steps}")
}

fn main() {
  var table = Table { fruits: LiveList.new() }
  for name in ["pear", "fig", "apple", "plum", "kiwi", "lime"] {
    table.fruits.push(name, (_, _) => none)
  }

  table.fruits.set_view("found", (_, _) => none)
  table.search("")  // [inserted(0, 6)], which shows apple, fig, kiwi, lime, pear, plum
  table.rows[4].is_ticked = true  // pear
  table.cursor = 2  // kiwi

  table.search("p")  // [removed(1, 3)], which leaves apple, pear, plum

  // Pear has its tick, and the cursor.
  Console.print("{table.rows[1].is_ticked} {table.cursor == 1}")
}
```

The list keeps the keys and not the function, so give later edits a `key_of` that goes by the new search too.

## Dragging an item
`move` takes an item to another position in the list. It keeps the keys that it had, so there's no `key_of`. Only a tie goes by the list's order, so the item's row changes just where it passes a visible item whose key ties with its own. That view reports `:moved`, and every other reports `:unchanged`, even though its rows may now lead to other positions.

```stet
import me/liveviews { LiveList }

data Row { song: Text, is_ticked: Bool = false }
type Tab = playlist | by_title

fn key_of(tab: Tab, song: Text) -> Text? {
  if tab == :by_title { song } else { "" }  // The playlist's keys all tie.
}

fn main() {
  var songs = LiveList<Text, Tab, Text>.new()
  for tab in Tab.all { songs.set_view(tab, key_of) }
  for song in ["Rain", "Blue", "Time"] { songs.push(song, key_of) }
  var rows = songs.view(:playlist).items().map(song => Row { song })
  rows[0].is_ticked = true

  // Someone drags Rain to the end.
  for (tab, change) in songs.move(0, 2) {
    Console.print("{tab}: {change}")  // "playlist: moved(0, 2, false)", then "by_title: unchanged"

    // Nothing was replaced, so this asks for no new Row, and the old one goes along.
    if tab == :playlist { change.replay(edit rows, _ => Row { song: "Rain" }) }
  }

  Console.print("{rows[2].song} {rows[2].is_ticked}")  // Rain true
}
```

## Replaying later
A report names its new rows, but doesn't hold their items. To keep one for the next redraw, read those items straight after the refresh, and keep them with it. Keep a change with its edited item in the same way, and put both in one queue, so that they stay in order.

```stet
import me/liveviews { Change, LiveList, Report }

type Pending = refreshed(Report, Map<Int, Text>) | edited(Change, Text)

fn main() {
  var fruits = LiveList<Text, Text, Text>.new(), queue = List<Pending>()
  for name in ["fig", "pear", "apple"] { fruits.push(name, (_, _) => none) }
  fruits.set_view("found", (_, name) => if name == "apple" { none } else { name })
  var screen = fruits.view("found").items()  // fig, pear

  // The inserted rows are read now, since the push below puts another item on row 0.
  report = fruits.refresh_view("found", (_, name) => name)
  var new_items = Map<Int, Text>()
  for step in report.steps {
    :inserted(first_row, count) = step else continue
    for row in first_row..first_row + count {
      new_items[row] = fruits.view("found").get(row) else panic("the view has this row")
    }
  }

  queue.push(:refreshed(report, new_items))
  for (_, change) in fruits.push("acai", (_, name) => name) { queue.push(:edited(change, "acai")) }

  // The redraw doesn't read the view at all.
  for pending in take queue {
    match pending {
      :refreshed(kept, items) => kept.replay(edit screen, row => items[row])
      :edited(change, item) => change.replay(edit screen, _ => item)
    }
  }

  Console.print(screen.join(", "))  // acai, apple, fig, pear
}
```

## The calls
A `LiveList<Item, Name, SortKey>` holds your items, and you name its views with any type that has `==`. A *position* is an index into the list, and a *row* is an index into a view. Both start at 0.

| On a LiveList | What it does |
|-|-|
| `insert(position, item, key_of)`, `push(item, key_of)` | Adds an item, and returns the changes. |
| `update(position, item, key_of)` | Replaces an item, and returns the changes. |
| `move(position, new_position)` | Moves an item so that it ends up at `new_position`, and returns the changes. The items in between shift by one. Both positions must be those of existing items. |
| `remove(position)` | Returns the item and the changes. |
| `size()`, `get(position)`, `items()` | Reads the list. |
| `set_view(name, key_of, direction)` | Adds a view, or filters and sorts an existing one afresh. Either way, the direction is `:ascending` unless you say `:descending`. |
| `refresh_view(name, key_of, direction)` | Filters and sorts an existing view afresh, as `set_view` does, and returns a Report. The view keeps its direction unless you give another, which is the view's from then on. |
| `remove_view(name)`, `has_view(name)` | Returns whether there was such a view. |
| `view(name)` | Borrows a view, to read it. |

| On a View | What it does |
|-|-|
| `position_of(row)` | Returns the position of a row's item. |
| `row_of(position)` | Returns an item's row, or none if it's hidden. |
| `size()`, `get(row)`, `items()` | Reads the view. |

The changes are a list with a `(name, change)` for each view, in the order that the views were added. A view keeps its place there when it is rebuilt. `change.replay(edit copy, entry_for)` makes one on your own List, whatever it holds for a row. Where it stores a new entry, it calls `entry_for` once with that entry's row, before the copy changes. That's for `:inserted`, `:updated` and a `:moved` whose item was replaced. A removal, a dragged row and `:unchanged` ask for none. Replay every change and report of a view once, in order, since a slip may go unnoticed, and spoils the copy until you make it again.

| Change | What happened to the item |
|-|-|
| `:inserted(row)` | It appeared on this row. |
| `:removed(row)` | It disappeared from this row. |
| `:updated(row)` | It was replaced, and is on the same row. |
| `:moved(row, new_row, is_replaced)` | It's on another row, and `new_row` is where it is afterward. `is_replaced` is true after an `update`, and false after a `move`. |
| `:unchanged` | It wasn't in this view, and still isn't. Or it was moved, and is on the same row. |

| On a Report | What it does |
|-|-|
| `steps` | Lists what the refresh did to the view. |
| `replay(edit copy, entry_for)` | Brings your own List up to date, whatever it holds for a row. An item that's still visible keeps its entry. `entry_for` is given the final number of each inserted row, from the top down. |
| `follow_selection(old_row)` | Returns the item's new row, or none if it's now hidden. |
| `follow_cursor(old_row)` | The same, but a hidden item gives way to the first one below it, in the old order, that's still visible, or else to the nearest one above it. It's none if no old item is still visible. |

The steps come in this order, and each one's rows are counted after the steps before it. Neighboring rows always make one run.

A report stays the same after later edits, but its new rows are the view's just after its refresh. So read their items before the next edit, refresh or rebuild, or you may silently get other items. The same goes for the row that a change gives to `entry_for`. To keep either for later, keep those items with it, as in [Replaying later](#replaying-later).

| Step | What happened |
|-|-|
| `:removed(first_row, count)` | A run of items is now hidden. These go from the bottom up. |
| `:moved(row, new_row)` | An item that's still visible went to another row. There are as few of these as can give the new order. |
| `:inserted(first_row, count)` | A run of items was hidden, and now isn't. These go from the top down. |

- The list remembers the keys that `key_of` gave, and never asks again by itself. When a filter or a sort order changes, call `refresh_view`. `set_view` is quicker, but reports no changes, so you'd have to copy the view again.
- All of a list's views have one type of key. To sort one by a number and another by a text, use a tuple, as the demo does.
- Items whose keys tie are in the list's order, even in a descending view. A key that is or contains a NaN goes last.
- A lookup that's out of range returns none. An edit or a replay that's out of range panics, as it does on a List. So do a report's `replay` on a copy that isn't the view's old length, `view` and `refresh_view` with an unknown name, and `set_view` with a name that contains a NaN, since no name would equal it.

## Speed
For n items, a lookup takes O(log n) time. An edit takes that for each view, or O(log² n) where many keys tie. That includes `move`, however far the item goes. `set_view` and `items` take O(n log n). As with a List's `push`, an edit sometimes has to move the list to more room, so its time is an average. Finding a view by its name goes through the views one by one.

A change's `replay` takes time in proportion to the rows that it shifts in your copy. Those are the rows after an insertion or a removal, or between the two rows of a `:moved`.

With a million items and two views, bench/main.stet measured 5 to 10 µs for an edit at a random position, 3 µs to translate a row there and back, and 0.6 s to sort a new view. It used about 210 MB. Each view needs 32 bytes and room for a key for every item, even a hidden one.

On a slower machine, bench/main.stet measured 14 to 18 µs for a `move` between random positions of those million items, beside 11 to 14 µs for an `update`. With one view of a million items, bench/move.stet took the first item to the end 100,000 times in 0.2 s, or in 0.3 to 0.4 s when all the keys tied.

`refresh_view` takes O(n log n) time and a report's `replay` O(n), however many rows move. `follow_selection` takes O(1), and `follow_cursor` O(log n). With a million items, bench/refresh.stet measured 0.2 µs for `follow_cursor`, and these times:

| The refresh | Steps | `refresh_view` | `replay` |
|-|-:|-:|-:|
| Changes nothing | 0 | 1.0 s | 11 ms |
| Hides a random half, or shows it again | 250,075 | 0.7 s | 11 to 15 ms |
| Turns the view around | 999,999 | 1.1 to 1.6 s | 11 to 13 ms |
| Sorts it by unrelated keys | 998,010 | 2.4 s | 16 ms |

A removed item's room is kept for the next, and is never given back. So a view's memory, and some of the time of `set_view` and `refresh_view`, go by the most items that the list has ever held. With one item left of a million, `set_view` took about 15 ms. To get the room back, make a new list.

## What's proved
Views and lookups:
- After any edits and refreshes, a view shows exactly the items that you gave a key there, each once, in the order of a stable sort. For Int keys, that's also proved to be what the standard library's filter and stable sort give.
- A row leads to the item that it shows, and that item leads back to the same row. A hidden item has no row.
- `has_view` is true after `set_view`, and false after `remove_view`.
- `size`, `get`, `position_of` and `row_of` never panic, whatever the index, and nor does `items`.

Edits:
- An edit changes only the item that it names. The others keep their values, their order and their keys.
- An insert, a push, an update or a removal reports the item's true rows before and after, for each view. So an update is `:moved` exactly when the item is visible before and after, and its row differs, and then it says that the item was replaced.
- A move puts its item at the new position, and never loses, repeats or alters an item. Every item keeps its visibility and its key in every view.
- For each view, a move reports `:moved` with the item's true rows if its row differs, and otherwise `:unchanged`. It never says that the item was replaced. The row only differs if the item passed a visible one whose key ties with its own.
- If you replay an edit's change on an up-to-date copy of the view, and `entry_for` gives the edited item, the copy becomes the new view.
- Replaying a change leaves each item that wasn't replaced or removed with its own entry, even one that was dragged. That's proved for `Text` items and `Int` keys, on a copy where equal items have equal entries. That equal items are told apart is only tested.
- An insert, a push or an update has changed nothing when it asks `key_of` for the item's keys. That it doesn't ask again later is only tested.

Refreshes:
- A refresh gives its view the new keys, and the direction that you gave or else the one that it had, just as `set_view` would with that direction. It leaves the list, the other views and their order alone.
- If you give a refresh no direction, two visible items that keep their keys also keep their order. That's proved for `Int` items and keys.
- Making a report's steps one by one takes each item that stays visible to its new row, and never removes or inserts one. The other old rows are removed, and the other new rows are inserted.
- The steps come in the order given above. No run is empty or touches the next of its kind, and a move's two rows differ.
- A report has the fewest moves that can put the items that stay visible in their new order.
- Replaying a report leaves each item that stays visible with its own entry, on its new row, and gives each other row the entry from `entry_for`. So a copy of the old view becomes the new view, if `entry_for` gives the items that were on those rows just after the refresh.
- A followed selection is on the very same item, and is none exactly when that item is hidden or the row is out of range. A followed cursor goes where the table above says. Neither call ever panics.

Speed:
- The list and each view are kept in a tree that stays balanced, whatever order the edits come in. Adding to a tree and removing from it always end, and never panic on arguments that are in range.
- Finding the item at a position or a row, or an item's position or row, takes O(log n) steps, which is at most 45 for a million items. `get` does one such search at most, and `position_of` and `row_of` do two. That they do no other slow work is only tested.

Where the proofs stop:
- **Types.** The edits, `set_view` and `refresh_view` are proved for `Int` items with `Int` or `(Int, F64)` keys, and for `Text` items with `F64` or `(Int, Text)` keys. That includes NaNs, and any number of views. The lookups are proved for `Int` items and keys, and both kinds of `replay` for `Int` entries. Other types, such as your own records, run the same code. `stet prove` in your program proves it for them only if one of your own claims relies on it.
- **`key_of` and `entry_for`.** The proofs cover any function that doesn't edit anything or use a port. You can pass one that does, but it isn't covered.
- **Panics.** Except where they say "never panic", the proofs are about calls that return.

## What's only tested
- How long each call takes as a whole. test/growth.py counts each call's work on a list, and on one that's 64 times as long, and fails if it more than triples (for each item, where a call visits them all). test/large.sh edits, refreshes and checks a list of a million items, and fails if turning a view around and replaying that take ten seconds, or if 100,000 moves from one end to the other do.
- The edits, both kinds of `replay` and the calls that add, find, refresh and remove views don't panic when they're valid. Their indexes are checked at run time.
- An edit or a replay that's out of range panics, and so do a report's `replay` on a copy of the wrong length, `view` and `refresh_view` with an unknown name, and `set_view` with a NaN in its name. That's checked at run time, on every call, and tests/panics.tests tries each.
- An insert, a push or an update calls `key_of` once for each view, in order, and a refresh calls it once for each item, in the list's order. A report's `replay` calls `entry_for` once for each inserted row, from the top down. A change's calls it once if it stores an entry, before it drops the old one, and otherwise never.
- Items that can't be copied or compared work, and so do such entries in both kinds of `replay`. But `items` only compiles for what can be copied.
- Changes and reports that are kept with their items can be replayed after any later edits.
- The four examples above. test/importer.py runs each in a program that adds the package.

tests/model.tests also compares the calls with a plain List that's filtered and sorted from scratch after each step, with up to seventy views. It makes each report's steps one by one, and counts the fewest moves in another way.
