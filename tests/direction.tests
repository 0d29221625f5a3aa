// Examples of which way a view goes after a refresh. tests/model.tests tries generated ones.

import ./helpers { Letters, Words, by_name, only_d_differs, with_p, words_of }

fn descending_fruits() -> Words {
  var words = words_of(["pear", "fig", "plum"])
  words.set_view("shown", by_name, :descending)
  words
}

test "a search doesn't turn a descending view around" {
  var words = descending_fruits()
  report = words.refresh_view("shown", with_p)
  expect words.view("shown").items() == ["plum", "pear"]
  expect report.steps == [:removed(2, 1)]
  expect words.push("apricot", with_p) == [("shown", :inserted(2))]
  expect words.refresh_view("shown", by_name).steps == [:inserted(2, 1)]
  expect words.view("shown").items() == ["plum", "pear", "fig", "apricot"]
}

test "a direction that's given lasts through refreshes, but a rebuild without one is ascending" {
  var words = descending_fruits()
  report = words.refresh_view("shown", by_name, :ascending)
  expect words.view("shown").items() == ["fig", "pear", "plum"]
  expect report.steps.size == 2 and report.steps.all(step => step is :moved(_, _))
  expect words.refresh_view("shown", by_name).steps.is_empty()

  words.refresh_view("shown", by_name, :descending)
  expect words.refresh_view("shown", by_name).steps.is_empty()
  words.set_view("shown", by_name)
  expect words.view("shown").items() == ["fig", "pear", "plum"]
}

test "each view keeps its own direction, even while it shows nothing" {
  var letters = Letters.new()
  for letter in "ABCD".chars { letters.push(letter, only_d_differs) }
  letters.set_view("first", only_d_differs, :descending)
  letters.set_view("second", only_d_differs, :ascending)
  for name in ["first", "second"] { letters.refresh_view(name, (_, _) => none) }
  for name in ["first", "second"] { letters.refresh_view(name, only_d_differs) }
  expect letters.view("first").items() == "DABC".char_list()
  expect letters.view("second").items() == "ABCD".char_list()
}
