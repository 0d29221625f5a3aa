// Which way a view goes, and what turning it around does.

import liveviews { LiveList }
import ./helpers {
  Letters, Words, bird_key, birds_with, by_name, moved_letters, only_d_differs, tied_letters,
  with_p, words_of,
}

test "a descending view reverses the keys, but not the ties" {
  var birds = birds_with([])
  birds.set_view(:by_length, bird_key, :descending)
  birds.push("wren", bird_key)
  expect birds.view(:by_length).items() == ["swift", "heron", "tern", "gull", "wren", "owl"]
}

fn descending_fruits() -> Words {
  var words = words_of(["pear", "fig", "plum"])
  words.set_view("shown", by_name, :descending)
  words
}

test "a search doesn't turn a descending view around" {
  var words = descending_fruits()
  report = words.refresh_view("shown", with_p)
  expect words.view("shown").items() == ["plum", "pear"]
  expect report.steps == [:removed(2, 1)]
  expect words.push("apricot", with_p) == [("shown", :inserted(2))]
  expect words.refresh_view("shown", by_name).steps == [:inserted(2, 1)]
  expect words.view("shown").items() == ["plum", "pear", "fig", "apricot"]
}

test "a direction that's given lasts through refreshes, but a rebuild without one is ascending" {
  var words = descending_fruits()
  report = words.refresh_view("shown", by_name, :ascending)
  expect words.view("shown").items() == ["fig", "pear", "plum"]
  expect report.steps.size == 2 and report.steps.all(step => step is :moved(_, _))
  expect words.refresh_view("shown", by_name).steps.is_empty()

  words.refresh_view("shown", by_name, :descending)
  expect words.refresh_view("shown", by_name).steps.is_empty()
  words.set_view("shown", by_name)
  expect words.view("shown").items() == ["fig", "pear", "plum"]
}

test "each view keeps its own direction, even while it shows nothing" {
  var letters = Letters.new()
  for letter in "ABCD".chars { letters.push(letter, only_d_differs) }
  letters.set_view("first", only_d_differs, :descending)
  letters.set_view("second", only_d_differs, :ascending)
  for name in ["first", "second"] { letters.refresh_view(name, (_, _) => none) }
  for name in ["first", "second"] { letters.refresh_view(name, only_d_differs) }
  expect letters.view("first").items() == "DABC".char_list()
  expect letters.view("second").items() == "ABCD".char_list()
}

test "turning a view around leaves its ties in order" {
  var letters = tied_letters()
  expect letters.refresh_view("shown", only_d_differs, :descending).steps == [:moved(3, 0)]
  expect letters.view("shown").items() == "DABC".char_list()
  expect letters.refresh_view("shown", only_d_differs, :ascending).steps == [:moved(0, 3)]
}

test "a NaN stays last when its view is turned around, and isn't moved" {
  keys = Map.of_pairs([('A', 0.0 / 0.0), ('B', 1.0), ('C', 2.0), ('D', 3.0)])
  var letters = LiveList<Char, Text, F64>.new()
  for letter in keys.keys() { letters.push(letter, (_, _) => none) }
  letters.set_view("shown", (_, letter) => keys[letter])
  expect letters.view("shown").items() == "BCDA".char_list()

  report = letters.refresh_view("shown", (_, letter) => keys[letter], :descending)
  expect letters.view("shown").items() == "DCBA".char_list()
  moved = moved_letters(report, "BCDA")
  expect moved.size == 2 and not moved.has('A')
}

test "turning an empty list's view around takes no steps, but later edits go by it" {
  var words = Words.new(), screen = List<Text>()
  words.set_view("shown", by_name, :ascending)
  report = words.refresh_view("shown", by_name, :descending)
  expect report.steps.is_empty()
  expect report.follow_selection(0) is none and report.follow_cursor(0) is none
  report.replay(edit screen, _ => panic("it was asked"))
  expect screen.is_empty()
  for word in ["fig", "pear"] {
    expect words.push(word, by_name) == [("shown", :inserted(0))]
  }
}
