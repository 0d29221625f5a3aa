// Adding, rebuilding, reading and removing views, and the order that they give to keys.

import liveviews { Direction, LiveList }
import ./helpers { Tab, Words, birds_with, by_name, logged_key }

test "a new view filters and sorts the items that are already there" {
  birds = birds_with(Tab.all)
  expect birds.view(:by_name).items() == ["gull", "heron", "owl", "swift", "tern"]
  expect birds.view(:by_length).items() == ["owl", "tern", "gull", "swift", "heron"]
  expect birds.view(:long_only).items() == ["swift", "heron"]
}

test "rows and positions translate in both directions" {
  birds = birds_with([:long_only])
  view = birds.view(:long_only)
  expect view.size() == 2 and view.get(1) == "heron"
  expect view.position_of(1) == 4 and view.row_of(4) == 1
  expect view.row_of(0) is none
}

test "a row or a position that's out of range finds nothing" {
  birds = birds_with([:by_name])
  view = birds.view(:by_name)
  index = each(Int.min_value(), -1, 5, Int.max_value())
  expect view.get(index) is none and view.position_of(index) is none and view.row_of(index) is none
}

test "a view can be rebuilt or removed without disturbing the others" {
  var birds = birds_with(Tab.all)
  birds.set_view(:by_length, (_, bird) => (-bird.size, ""))
  expect birds.view(:by_length).items() == ["swift", "heron", "tern", "gull", "owl"]
  expect birds.remove_view(:by_length) and not birds.has_view(:by_length)
  expect not birds.remove_view(:by_length)
  expect birds.view(:long_only).items() == ["swift", "heron"]
}

test "set_view asks once about each item, and only for its own view" {
  var birds = birds_with([:long_only, :by_name]), asked = List<(Tab, Text)>()
  name = each(Tab.by_name, Tab.by_length)
  birds.set_view(name, (tab, bird) => logged_key(edit asked, tab, bird))
  expect asked == birds.items().map(bird => (name, bird))
}

test "keys with a NaN go last, whether the view is made before the items or after" {
  direction = each(Direction.all)
  keys = [(0, 0.0 / 0.0), (1, 2.0), (-1, 0.0 / 0.0), (1, 1.0), (1, F64.infinity())]
  var list = LiveList<Int, Text, (Int, F64)>.new()
  list.set_view("early", (_, item) => keys[item], direction)
  for item in 0..keys.size { list.push(item, (_, _) => keys[item]) }
  list.set_view("late", (_, item) => keys[item], direction)
  expected = if direction == :ascending { [3, 1, 4, 0, 2] } else { [4, 1, 3, 0, 2] }
  expect list.view(each("early", "late")).items() == expected
}

test "float keys are ordered as std's stable sort orders them" (picks: [u8; 12]) {
  floats = [0.0, -0.0, 1.5, -1.5, 0.0 / 0.0, F64.infinity(), -F64.infinity()]
  keys = picks.map(pick => floats[Int(pick) % floats.size])
  var list = LiveList<Int, Text, F64>.new()
  list.set_view("all", (_, item) => keys[item])
  for item in reverse 0..keys.size { list.insert(0, item, (_, _) => keys[item]) }
  expect list.view("all").items() == list.items().sorted_by(item => keys[item])
}

test "a view keeps its place in the changes when it's rebuilt or refreshed, but not when removed" {
  var words = Words.new()
  for name in ["a", "b", "c"] { words.set_view(name, by_name) }
  words.set_view("a", by_name, :descending)
  words.remove_view("b")
  words.set_view("b", by_name)
  words.refresh_view("c", by_name)
  expect words.push("fig", by_name)
    == [("a", :inserted(0)), ("c", :inserted(0)), ("b", :inserted(0))]
  expect words.push("pear", by_name)
    == [("a", :inserted(0)), ("c", :inserted(1)), ("b", :inserted(1))]
}
