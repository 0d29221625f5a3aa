// Keeps reports and changes for the next redraw. Each is kept with the items for its new rows, and
// they share one queue, so that they stay in order.

import liveviews { Change, LiveList, Report }

type Pending = refreshed(Report, Map<Int, Text>) | edited(Change, Text)

fn main() {
  var fruits = LiveList<Text, Text, Text>.new(), queue = List<Pending>()
  for name in ["fig", "pear", "apple"] { fruits.push(name, (_, _) => none) }
  fruits.set_view("found", (_, name) => if name == "apple" { none } else { name })
  var screen = fruits.view("found").items()  // fig, pear

  // The inserted rows are read now, since the push below puts another item on row 0.
  report = fruits.refresh_view("found", (_, name) => name)
  var new_items = Map<Int, Text>()
  for step in report.steps {
    :inserted(first_row, count) = step else continue
    for row in first_row..first_row + count {
      new_items[row] = fruits.view("found").get(row) else panic("the view has this row")
    }
  }

  queue.push(:refreshed(report, new_items))
  for (_, change) in fruits.push("acai", (_, name) => name) { queue.push(:edited(change, "acai")) }

  // The redraw doesn't read the view at all.
  for pending in take queue {
    match pending {
      :refreshed(kept, items) => kept.replay(edit screen, row => items[row])
      :edited(change, item) => change.replay(edit screen, _ => item)
    }
  }

  Console.print(screen.join(", "))  // acai, apple, fig, pear
}
