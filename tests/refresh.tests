// What a refresh does and reports, and where it takes a selection or a cursor.

import liveviews { Report }
import ./helpers {
  Tab, Words, bird_key, birds_with, by_name, letters_of, logged_key, moved_letters, show,
  tied_letters,
}

fn six_fruits() -> Words {
  var words = Words.new()
  words.set_view("shown", by_name)
  for word in ["pear", "fig", "apple", "plum", "kiwi", "lime"] { words.push(word, by_name) }

  words
}

fn search(edit words: Words, query: Str) -> Report {
  words.refresh_view("shown", (_, word) => if word.contains(query) { word } else { none })
}

test "a search hides a run of rows, and clearing it brings them back" {
  var words = six_fruits()
  report = search(edit words, "p")
  expect words.view("shown").items() == ["apple", "pear", "plum"]
  expect report.steps == [:removed(1, 3)]
  expect report.follow_selection(4) == 1 and report.follow_selection(2) is none
  expect report.follow_cursor(4) == 1 and report.follow_cursor(2) == 1
  for row in [Int.min_value(), -1, 6, Int.max_value()] {
    expect report.follow_selection(row) is none and report.follow_cursor(row) is none
  }

  expect search(edit words, "").steps == [:inserted(1, 3)]
  expect words.view("shown").items() == ["apple", "fig", "kiwi", "lime", "pear", "plum"]
}

test "a search can hide rows at both ends, and the next can replace them" {
  var words = six_fruits()
  with_i = search(edit words, "i")
  expect words.view("shown").items() == ["fig", "kiwi", "lime"]
  expect with_i.steps == [:removed(4, 2), :removed(0, 1)]
  expect with_i.follow_cursor(5) == 2 and with_i.follow_cursor(0) == 0

  expect search(edit words, "l").steps == [:removed(0, 2), :inserted(0, 1), :inserted(2, 1)]
  expect words.view("shown").items() == ["apple", "lime", "plum"]
}

test "a cursor goes by the old order, and never to an item that was hidden" {
  var letters = letters_of("ABCDEF", "ABCDE")
  report = show(edit letters, "FDB")
  expect List.filled_by(5, row => report.follow_cursor(row)) == [2, 2, 1, 1, 1]
  expect show(edit letters, "ACE").follow_cursor(each(0..3)) is none
}

test "one refresh can remove, move and insert" {
  var letters = letters_of("ABCDEF", "ABCDE")
  report = show(edit letters, "CFDEA")
  expect letters.view("shown").items() == "CFDEA".char_list()
  expect report.steps == [:removed(1, 1), :moved(0, 3), :inserted(1, 1)]
  expect List.filled_by(5, row => report.follow_selection(row)) == [4, none, 0, 2, 3]
}

test "new keys in the same order take no steps, but later edits go by them" {
  var letters = tied_letters()
  report = letters.refresh_view("shown", (_, letter) => if letter == 'D' { 20 } else { 10 })
  expect report.steps.is_empty()
  expect letters.push('E', (_, _) => 15) == [("shown", :inserted(3))]
}

test "an item that ends where it began is moved, if that saves moves" {
  var letters = letters_of("ABXCD", "ABXCD")
  report = show(edit letters, "CDXAB")
  moved = moved_letters(report, "ABXCD")
  expect moved.size == 3 and moved.has('X') and report.follow_selection(2) == 2
}

test "hiding everything leaves the source and the other views alone" {
  var words = Words.new()
  for name in ["first", "second"] { words.set_view(name, by_name) }
  for _ in 0..3 { words.push("fig", by_name) }
  report = words.refresh_view("first", (_, _) => none)
  expect report.steps == [:removed(0, 3)]
  for row in 0..3 {
    expect report.follow_selection(row) is none and report.follow_cursor(row) is none
  }

  expect words.remove(1).1 == [("first", :unchanged), ("second", :removed(1))]
}

test "refresh_view asks once about each item, even a hidden one, and only for its own view" {
  var birds = birds_with([:long_only, :by_name]), asked = List<(Tab, Text)>()
  birds.insert(1, "kite", bird_key)
  name = each(Tab.long_only, Tab.by_name)
  birds.refresh_view(name, (tab, bird) => logged_key(edit asked, tab, bird))
  expect asked == birds.items().map(bird => (name, bird))
}
