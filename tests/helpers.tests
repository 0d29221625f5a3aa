// The lists and the `key_of` functions that several files of tests use.

import liveviews { LiveList, Report }

pub type Words = LiveList<Text, Text, Text>

// A list of these words, with no views.
pub fn words_of(source: [Text]) -> Words {
  var words = Words.new()
  for word in source { words.push(word, by_name) }
  words
}

pub fn by_name(_view: Text, word: Text) -> Text? { word }

pub fn by_initial(_view: Text, word: Text) -> Text? { word[..1] }

pub fn all_tied(_view: Text, _word: Text) -> Text? { "" }

pub fn with_p(_view: Text, word: Text) -> Text? {
  if word.contains("p") { word } else { none }
}

pub type Letters = LiveList<Char, Text, Int>

// A list of these letters, whose view shows some of them, in the order that they have in `shown`.
pub fn letters_of(source: Str, shown: Str) -> Letters {
  var letters = Letters.new()
  for letter in source.chars { letters.push(letter, (_, _) => none) }
  letters.set_view("shown", (_, letter) => shown.char_list().find(letter))
  letters
}

// Refreshes that view, to show these letters in this order.
pub fn show(edit letters: Letters, shown: Str) -> Report {
  letters.refresh_view("shown", (_, letter) => shown.char_list().find(letter))
}

pub fn only_d_differs(_view: Text, letter: Char) -> Int? {
  if letter == 'D' { 2 } else { 1 }
}

// An item or an entry that can't be copied or compared.
pub unique type Ticket { pub number: Int }
