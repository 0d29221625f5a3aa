import ./tests/helpers { Ticket }

type Tab = by_name | by_length | long_only

type Birds = LiveList<Text, Tab, (Int, Text)>

fn bird_key(tab: Tab, bird: Text) -> (Int, Text)? {
  match tab {
    :by_name => (0, bird)
    :by_length => (bird.size, "")
    :long_only => if bird.size > 4 { (0, "") } else { none }
  }
}

fn logged_key(edit asked: List<(Tab, Text)>, tab: Tab, bird: Text) -> (Int, Text)? {
  asked.push((tab, bird))
  bird_key(tab, bird)
}

fn birds_with(tabs: [Tab]) -> Birds {
  var birds = Birds.new()
  for bird in ["tern", "swift", "owl", "gull", "heron"] { birds.push(bird, bird_key) }
  for tab in tabs { birds.set_view(tab, bird_key) }
  birds
}

test "the source is edited like a List" {
  var birds = Birds.new()
  birds.push("gull", bird_key)
  birds.push("tern", bird_key)
  birds.insert(1, "hawk", bird_key)
  birds.update(0, "wren", bird_key)
  expect birds.items() == ["wren", "hawk", "tern"]
  expect birds.remove(1).0 == "hawk"
  expect birds.size() == 2 and birds.get(1) == "tern"
  expect birds.get(-1) is none and birds.get(2) is none
}

test "a new view filters and sorts the items that are already there" {
  birds = birds_with(Tab.all)
  expect birds.view(:by_name).items() == ["gull", "heron", "owl", "swift", "tern"]
  expect birds.view(:by_length).items() == ["owl", "tern", "gull", "swift", "heron"]
  expect birds.view(:long_only).items() == ["swift", "heron"]
}

test "rows and positions translate in both directions" {
  birds = birds_with([:long_only])
  view = birds.view(:long_only)
  expect view.size() == 2 and view.get(1) == "heron"
  expect view.position_of(1) == 4 and view.row_of(4) == 1
  expect view.row_of(0) is none
}

test "a row or a position that's out of range finds nothing" {
  birds = birds_with([:by_name])
  view = birds.view(:by_name)
  index = each(Int.min_value(), -1, 5, Int.max_value())
  expect view.get(index) is none and view.position_of(index) is none and view.row_of(index) is none
}

test "ties follow the source's order, and not the order of the edits" {
  var birds = birds_with([:by_length])
  birds.insert(1, "wren", bird_key)
  birds.update(3, "rook", bird_key)
  expect birds.view(:by_length).items() == ["tern", "wren", "rook", "gull", "swift", "heron"]
}

test "a view can be rebuilt or removed without disturbing the others" {
  var birds = birds_with(Tab.all)
  birds.set_view(:by_length, (_, bird) => (-bird.size, ""))
  expect birds.view(:by_length).items() == ["swift", "heron", "tern", "gull", "owl"]
  expect birds.remove_view(:by_length) and not birds.has_view(:by_length)
  expect not birds.remove_view(:by_length)
  expect birds.view(:long_only).items() == ["swift", "heron"]
}

test "an edit reports what it did to each view" {
  var birds = birds_with(Tab.all)
  expect birds.insert(0, "kite", bird_key)
    == [(:by_name, :inserted(2)), (:by_length, :inserted(1)), (:long_only, :unchanged)]

  expect birds.update(0, "lark", bird_key)
    == [(:by_name, :updated(2)), (:by_length, :updated(1)), (:long_only, :unchanged)]

  expect birds.update(0, "avocet", bird_key) == [
    (:by_name, :moved(2, 0, true)),
    (:by_length, :moved(1, 5, true)),
    (:long_only, :inserted(0)),
  ]

  expect birds.update(0, "auk", bird_key)
    == [(:by_name, :updated(0)), (:by_length, :moved(5, 0, true)), (:long_only, :removed(0))]

  expect birds.remove(1).1
    == [(:by_name, :removed(5)), (:by_length, :removed(2)), (:long_only, :unchanged)]
}

test "a new key that ties with a neighbor is a move only if the source's order says so" {
  var birds = birds_with([:by_length])

  // Gull comes after Tern and Swift in the source, and before Heron.
  expect birds.update(3, "goose", bird_key) == [(:by_length, :moved(2, 3, true))]
  expect birds.update(1, "swan", bird_key) == [(:by_length, :updated(2))]
}

test "a descending view reverses the keys, but not the ties" {
  var birds = birds_with([])
  birds.set_view(:by_length, bird_key, :descending)
  birds.push("wren", bird_key)
  expect birds.view(:by_length).items() == ["swift", "heron", "tern", "gull", "wren", "owl"]
}

test "keys with a NaN go last, whether the view is made before the items or after" {
  direction = each(Direction.all)
  keys = [(0, 0.0 / 0.0), (1, 2.0), (-1, 0.0 / 0.0), (1, 1.0), (1, F64.infinity())]
  var list = LiveList<Int, Text, (Int, F64)>.new()
  list.set_view("early", (_, item) => keys[item], direction)
  for item in 0..keys.size { list.push(item, (_, _) => keys[item]) }
  list.set_view("late", (_, item) => keys[item], direction)
  expected = if direction == :ascending { [3, 1, 4, 0, 2] } else { [4, 1, 3, 0, 2] }
  expect list.view(each("early", "late")).items() == expected
}

test "float keys are ordered as std's stable sort orders them" (picks: [u8; 12]) {
  floats = [0.0, -0.0, 1.5, -1.5, 0.0 / 0.0, F64.infinity(), -F64.infinity()]
  keys = picks.map(pick => floats[Int(pick) % floats.size])
  var list = LiveList<Int, Text, F64>.new()
  list.set_view("all", (_, item) => keys[item])
  for item in reverse 0..keys.size { list.insert(0, item, (_, _) => keys[item]) }
  expect list.view("all").items() == list.items().sorted_by(item => keys[item])
}

test "key_of is asked once for each view, and only about the item that's edited" {
  var birds = birds_with([:long_only, :by_name]), asked = List<(Tab, Text)>()
  birds.update(2, "dove", (tab, bird) => logged_key(edit asked, tab, bird))
  expect asked == [(:long_only, "dove"), (:by_name, "dove")]

  asked.clear()
  birds.insert(1, "kite", (tab, bird) => logged_key(edit asked, tab, bird))
  expect asked == [(:long_only, "kite"), (:by_name, "kite")]

  asked.clear()
  birds.push("avocet", (tab, bird) => logged_key(edit asked, tab, bird))
  expect asked == [(:long_only, "avocet"), (:by_name, "avocet")]
}

test "set_view asks once about each item, and only for its own view" {
  var birds = birds_with([:long_only, :by_name]), asked = List<(Tab, Text)>()
  name = each(Tab.by_name, Tab.by_length)
  birds.set_view(name, (tab, bird) => logged_key(edit asked, tab, bird))
  expect asked == birds.items().map(bird => (name, bird))
}

test "refresh_view asks once about each item, even a hidden one, and only for its own view" {
  var birds = birds_with([:long_only, :by_name]), asked = List<(Tab, Text)>()
  birds.insert(1, "kite", bird_key)
  name = each(Tab.long_only, Tab.by_name)
  birds.refresh_view(name, (tab, bird) => logged_key(edit asked, tab, bird))
  expect asked == birds.items().map(bird => (name, bird))
}

test "items needn't be copied or compared, and an update with the same key is still reported" {
  var tickets = LiveList<Ticket, Text, Int>.new()
  tickets.push(Ticket { number: 2 }, (_, ticket) => ticket.number)
  tickets.set_view("queue", (_, ticket) => ticket.number)
  tickets.push(Ticket { number: 1 }, (_, ticket) => ticket.number)
  changes = tickets.update(0, Ticket { number: 2 }, (_, ticket) => ticket.number)
  expect changes == [("queue", :updated(1))]
  expect tickets.view("queue").get(0)?.number == 1
  expect tickets.remove(0).0.number == 2
}
