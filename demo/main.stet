// A to-do list with two tabs. The screen has its own copy of one tab, which it keeps up to date by
// replaying the changes that each edit reports.

import liveviews { Changes, LiveList }

data Task { title: Text, priority: Int, is_done: Bool = false }

type Tab = to_do | by_title

// Every tab has the same type of key, so each fills in the part that it sorts by.
type SortKey = (Int, Text)

fn key_of(tab: Tab, task: Task) -> SortKey? {
  match tab {
    :to_do => if task.is_done { none } else { (task.priority, "") }
    :by_title => (0, task.title)
  }
}

fn show(edit screen: List<Task>, task: Task, changes: Changes<Tab>) {
  for (tab, change) in changes {
    Console.print("  {tab}: {change}")
    if tab == :to_do { change.replay(edit screen, _ => task) }
  }

  print_screen(screen)
}

fn print_screen(screen: [Task]) {
  Console.print("  The screen shows {screen.map(task => task.title).join(", ")}")
}

fn main() {
  var tasks = LiveList<Task, Tab, SortKey>.new()
  tasks.push(Task { title: "Weed", priority: 3 }, key_of)
  tasks.push(Task { title: "Cook", priority: 1 }, key_of)
  tasks.push(Task { title: "Shop", priority: 2 }, key_of)
  for tab in Tab.all { tasks.set_view(tab, key_of) }

  Console.print("Open the to-do tab")
  var screen = tasks.view(:to_do).items()
  print_screen(screen)

  Console.print("Make the third row urgent")
  third = tasks.view(:to_do).position_of(2) else panic("the screen has three rows")
  urgent = Task { ..screen[2], priority: 0 }
  show(edit screen, urgent, tasks.update(third, urgent, key_of))

  Console.print("Tick off the second row")
  second = tasks.view(:to_do).position_of(1) else panic("the screen has three rows")
  done = Task { ..screen[1], is_done: true }
  show(edit screen, done, tasks.update(second, done, key_of))

  Console.print("Add a task")
  added = Task { title: "Bake", priority: 2 }
  show(edit screen, added, tasks.push(added, key_of))

  Console.print("Delete the first task in the source")
  (removed, changes) = tasks.remove(0)
  show(edit screen, removed, changes)
}
