// Examples of which way a view goes after a refresh. tests/model.tests tries generated ones.

import liveviews { LiveList }

type Words = LiveList<Text, Text, Text>

fn by_name(_view: Text, word: Text) -> Text? { word }

fn with_p(_view: Text, word: Text) -> Text? {
  if word.contains("p") { word } else { none }
}

fn descending_fruits() -> Words {
  var words = Words.new()
  for word in ["pear", "fig", "plum"] { words.push(word, by_name) }
  words.set_view("shown", by_name, :descending)
  words
}

test "a search doesn't turn a descending view around" {
  var words = descending_fruits()
  report = words.refresh_view("shown", with_p)
  expect words.view("shown").items() == ["plum", "pear"]
  expect report.steps == [:removed(2, 1)]
  expect words.push("apricot", with_p) == [("shown", :inserted(2))]
  expect words.refresh_view("shown", by_name).steps == [:inserted(2, 1)]
  expect words.view("shown").items() == ["plum", "pear", "fig", "apricot"]
}

test "a direction that's given lasts through refreshes, but a rebuild without one is ascending" {
  var words = descending_fruits()
  report = words.refresh_view("shown", by_name, :ascending)
  expect words.view("shown").items() == ["fig", "pear", "plum"]
  expect report.steps.size == 2 and report.steps.all(step => step is :moved(_, _))
  expect words.refresh_view("shown", by_name).steps.is_empty()

  words.refresh_view("shown", by_name, :descending)
  expect words.refresh_view("shown", by_name).steps.is_empty()
  words.set_view("shown", by_name)
  expect words.view("shown").items() == ["fig", "pear", "plum"]
}

fn only_d_differs(_view: Text, letter: Char) -> Int? {
  if letter == 'D' { 2 } else { 1 }
}

test "each view keeps its own direction, even while it shows nothing" {
  var letters = LiveList<Char, Text, Int>.new()
  for letter in "ABCD".chars { letters.push(letter, only_d_differs) }
  letters.set_view("first", only_d_differs, :descending)
  letters.set_view("second", only_d_differs, :ascending)
  for name in ["first", "second"] { letters.refresh_view(name, (_, _) => none) }
  for name in ["first", "second"] { letters.refresh_view(name, only_d_differs) }
  expect letters.view("first").items() == "DABC".char_list()
  expect letters.view("second").items() == "ABCD".char_list()
}
