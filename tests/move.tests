// What a move does, and the changes that it reports.

import liveviews { Direction, LiveList }
import ./helpers { Ticket, Words, all_tied, by_initial, by_name, with_p, words_of }

fn four_fruits() -> Words { words_of(["pear", "fig", "apple", "plum"]) }

fn positions_in(words: Words, name: Text) -> List<Int?> {
  view = words.view(name)
  List.filled_by(view.size(), row => view.position_of(row))
}

test "an item ends up at its new position, and those in between make room" {
  var words = four_fruits()
  expect words.move(0, 2).is_empty()
  expect words.items() == ["fig", "apple", "pear", "plum"]
  words.move(3, 0)
  expect words.items() == ["plum", "fig", "apple", "pear"]
  words.move(1, 1)
  expect words.items() == ["plum", "fig", "apple", "pear"]
}

test "a view without ties is unchanged, but its rows lead to the new positions" {
  var words = four_fruits(), asked = 0
  words.set_view("all", (_, word) => {
    asked += 1
    word
  })

  expect positions_in(words, "all") == [2, 1, 0, 3]
  expect words.move(0, 2) == [("all", :unchanged)]
  expect words.view("all").items() == ["apple", "fig", "pear", "plum"]
  expect positions_in(words, "all") == [1, 0, 2, 3] and words.view("all").row_of(0) == 1
  expect asked == 4  // Those were all for set_view.
}

test "an item stays hidden where it was hidden, and each view is reported in order" {
  var words = four_fruits()
  words.set_view("with p", with_p)
  words.set_view("backward", by_name, :descending)
  expect words.move(1, 3) == [("with p", :unchanged), ("backward", :unchanged)]
  expect words.items() == ["pear", "apple", "plum", "fig"]
  expect words.view("with p").items() == ["apple", "pear", "plum"]
  expect words.view("backward").items() == ["plum", "pear", "fig", "apple"]
  expect positions_in(words, "with p") == [1, 0, 2]
  expect words.view("with p").row_of(3) is none and words.view("backward").row_of(3) == 2
}

test "later edits go by the new positions" {
  var words = four_fruits()
  words.set_view("all", by_name)
  words.move(0, 2)
  expect words.update(2, "banana", by_name) == [("all", :moved(2, 1, true))]
  (word, changes) = words.remove(0)
  expect word == "fig" and changes == [("all", :removed(2))]
  expect words.view("all").items() == ["apple", "banana", "plum"]
}

test "an item changes rows where it passes one that it ties with" {
  var words = four_fruits()
  words.set_view("unsorted", all_tied)
  words.set_view("by initial", by_initial, :descending)
  expect words.move(0, 2) == [("unsorted", :moved(0, 2, false)), ("by initial", :unchanged)]
  expect words.move(3, 1)
    == [("unsorted", :moved(3, 1, false)), ("by initial", :moved(1, 0, false))]
  expect words.move(1, 1) == [("unsorted", :unchanged), ("by initial", :unchanged)]
  expect words.view("unsorted").items() == ["fig", "plum", "apple", "pear"]
  expect words.view("by initial").items() == ["plum", "pear", "fig", "apple"]
}

test "passing a hidden item changes no row, but decides their tie once it's shown" {
  var words = words_of(["pear", "peach", "fig", "plum"])
  words.set_view("shown", (name, word) => if word == "peach" {
    none
  } else {
    by_initial(name, word)
  })

  expect words.view("shown").items() == ["fig", "pear", "plum"]
  expect words.move(0, 2) == [("shown", :unchanged)]
  expect words.refresh_view("shown", by_initial).steps == [:inserted(1, 1)]
  expect words.view("shown").items() == ["fig", "peach", "pear", "plum"]
}

test "keys with a NaN tie with each other, and so do the two zeros" {
  keys = [0.0 / 0.0, 0.0, 0.0 / 0.0, -0.0]
  var list = LiveList<Int, Text, F64>.new()
  list.set_view("all", (_, item) => keys[item], each(Direction.all))
  for item in 0..keys.size { list.push(item, (_, _) => keys[item]) }
  expect list.move(0, 3) == [("all", :moved(2, 3, false))]
  expect list.move(2, 0) == [("all", :moved(1, 0, false))]
  expect list.view("all").items() == [3, 1, 2, 0]
}

test "items that can't be copied or compared can be moved" {
  var tickets = LiveList<Ticket, Text, Int>.new()
  tickets.set_view("queue", (_, _) => 0)
  for number in 0..3 { tickets.push(Ticket { number }, (_, _) => 0) }
  expect tickets.move(2, 0) == [("queue", :moved(2, 0, false))]
  expect tickets.get(0)?.number == 2 and tickets.view("queue").get(1)?.number == 0
}
