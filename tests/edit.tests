// What an insert, a push, an update or a removal does, and the changes that it reports.

import liveviews { LiveList }
import ./helpers {
  Birds, Tab, Ticket, all_tied, bird_key, birds_with, logged_key, with_p, words_of,
}

test "the source is edited like a List" {
  var birds = Birds.new()
  birds.push("gull", bird_key)
  birds.push("tern", bird_key)
  birds.insert(1, "hawk", bird_key)
  birds.update(0, "wren", bird_key)
  expect birds.items() == ["wren", "hawk", "tern"]
  expect birds.remove(1).0 == "hawk"
  expect birds.size() == 2 and birds.get(1) == "tern"
  expect birds.get(-1) is none and birds.get(2) is none
}

test "ties follow the source's order, and not the order of the edits" {
  var birds = birds_with([:by_length])
  birds.insert(1, "wren", bird_key)
  birds.update(3, "rook", bird_key)
  expect birds.view(:by_length).items() == ["tern", "wren", "rook", "gull", "swift", "heron"]
}

test "an edit reports what it did to each view" {
  var birds = birds_with(Tab.all)
  expect birds.insert(0, "kite", bird_key)
    == [(:by_name, :inserted(2)), (:by_length, :inserted(1)), (:long_only, :unchanged)]

  expect birds.update(0, "lark", bird_key)
    == [(:by_name, :updated(2)), (:by_length, :updated(1)), (:long_only, :unchanged)]

  expect birds.update(0, "avocet", bird_key) == [
    (:by_name, :moved(2, 0, true)),
    (:by_length, :moved(1, 5, true)),
    (:long_only, :inserted(0)),
  ]

  expect birds.update(0, "auk", bird_key)
    == [(:by_name, :updated(0)), (:by_length, :moved(5, 0, true)), (:long_only, :removed(0))]

  expect birds.remove(1).1
    == [(:by_name, :removed(5)), (:by_length, :removed(2)), (:long_only, :unchanged)]
}

test "a new key that ties with a neighbor is a move only if the source's order says so" {
  var birds = birds_with([:by_length])

  // Gull comes after Tern and Swift in the source, and before Heron.
  expect birds.update(3, "goose", bird_key) == [(:by_length, :moved(2, 3, true))]
  expect birds.update(1, "swan", bird_key) == [(:by_length, :updated(2))]
}

test "key_of is asked once for each view, and only about the item that's edited" {
  var birds = birds_with([:long_only, :by_name]), asked = List<(Tab, Text)>()
  birds.update(2, "dove", (tab, bird) => logged_key(edit asked, tab, bird))
  expect asked == [(:long_only, "dove"), (:by_name, "dove")]

  asked.clear()
  birds.insert(1, "kite", (tab, bird) => logged_key(edit asked, tab, bird))
  expect asked == [(:long_only, "kite"), (:by_name, "kite")]

  asked.clear()
  birds.push("avocet", (tab, bird) => logged_key(edit asked, tab, bird))
  expect asked == [(:long_only, "avocet"), (:by_name, "avocet")]
}

test "items needn't be copied or compared, and an update with the same key is still reported" {
  var tickets = LiveList<Ticket, Text, Int>.new()
  tickets.push(Ticket { number: 2 }, (_, ticket) => ticket.number)
  tickets.set_view("queue", (_, ticket) => ticket.number)
  tickets.push(Ticket { number: 1 }, (_, ticket) => ticket.number)
  changes = tickets.update(0, Ticket { number: 2 }, (_, ticket) => ticket.number)
  expect changes == [("queue", :updated(1))]
  expect tickets.view("queue").get(0)?.number == 1
  expect tickets.remove(0).0.number == 2
}

test "removing a hidden item leaves a view unchanged, but its rows lead to the new positions" {
  var words = words_of(["pear", "fig", "plum"])
  words.set_view("shown", with_p)
  expect words.view("shown").position_of(1) == 2
  (word, changes) = words.remove(1)
  expect word == "fig" and changes == [("shown", :unchanged)]
  expect words.view("shown").position_of(1) == 1 and words.view("shown").row_of(2) is none
}

test "a new item takes neither the row nor the key of one that was removed" {
  var words = words_of(["A", "B", "C"])
  words.set_view("shown", all_tied)
  words.remove(0)
  expect words.push("D", all_tied) == [("shown", :inserted(2))]
  expect words.view("shown").items() == ["B", "C", "D"]

  words.remove(2)
  expect words.insert(0, "E", (_, _) => none) == [("shown", :unchanged)]
  expect words.view("shown").items() == ["B", "C"] and words.view("shown").row_of(0) is none
}

test "an update to a NaN goes last, and ties with the other NaNs" {
  var letters = LiveList<Char, Text, F64>.new()
  letters.set_view("shown", (_, _) => none, :descending)
  for (letter, key) in [('A', 3.0), ('B', 2.0), ('C', 1.0)] { letters.push(letter, (_, _) => key) }
  nan = 0.0 / 0.0
  expect letters.update(0, 'A', (_, _) => nan) == [("shown", :moved(0, 2, is_replaced: true))]
  expect letters.update(0, 'A', (_, _) => nan) == [("shown", :updated(2))]
  expect letters.update(1, 'B', (_, _) => nan) == [("shown", :moved(0, 2, is_replaced: true))]
  expect letters.view("shown").items() == "CAB".char_list()
}
