// The lists and the `key_of` functions that several files of tests use.

import liveviews { LiveList, Report }

pub type Words = LiveList<Text, Text, Text>

// A list of these words, with no views.
pub fn words_of(source: [Text]) -> Words {
  var words = Words.new()
  for word in source { words.push(word, by_name) }
  words
}

pub fn by_name(_view: Text, word: Text) -> Text? { word }

pub fn by_initial(_view: Text, word: Text) -> Text? { word[..1] }

pub fn all_tied(_view: Text, _word: Text) -> Text? { "" }

pub fn with_p(_view: Text, word: Text) -> Text? {
  if word.contains("p") { word } else { none }
}

pub type Letters = LiveList<Char, Text, Int>

// A list of these letters, whose view shows some of them, in the order that they have in `shown`.
pub fn letters_of(source: Str, shown: Str) -> Letters {
  var letters = Letters.new()
  for letter in source.chars { letters.push(letter, (_, _) => none) }
  letters.set_view("shown", (_, letter) => shown.char_list().find(letter))
  letters
}

// Refreshes that view, to show these letters in this order.
pub fn show(edit letters: Letters, shown: Str) -> Report {
  letters.refresh_view("shown", (_, letter) => shown.char_list().find(letter))
}

pub fn only_d_differs(_view: Text, letter: Char) -> Int? {
  if letter == 'D' { 2 } else { 1 }
}

pub fn tied_letters() -> Letters {
  var letters = letters_of("ABCD", "")
  letters.set_view("shown", only_d_differs)
  letters
}

// The letters that a report moves, in order. It has to have no other kind of step.
pub fn moved_letters(report: Report, before: Str) -> List<Char> {
  var screen = before.char_list()
  report.steps.map(step => {
    :moved(row, new_row) = step else panic("every step is a move")
    letter = screen.remove(row)
    screen.insert(new_row, letter)
    letter
  })
}

pub type Tab = by_name | by_length | long_only

pub type Birds = LiveList<Text, Tab, (Int, Text)>

pub fn bird_key(tab: Tab, bird: Text) -> (Int, Text)? {
  match tab {
    :by_name => (0, bird)
    :by_length => (bird.size, "")
    :long_only => if bird.size > 4 { (0, "") } else { none }
  }
}

pub fn logged_key(edit asked: List<(Tab, Text)>, tab: Tab, bird: Text) -> (Int, Text)? {
  asked.push((tab, bird))
  bird_key(tab, bird)
}

pub fn birds_with(tabs: [Tab]) -> Birds {
  var birds = Birds.new()
  for bird in ["tern", "swift", "owl", "gull", "heron"] { birds.push(bird, bird_key) }
  for tab in tabs { birds.set_view(tab, bird_key) }
  birds
}

// An item or an entry that can't be copied or compared.
pub unique type Ticket { pub number: Int }

// An entry says which row it came from, so an item that should keep its own can't pass with a new
// one. It can't be copied or compared, so neither kind of replay can ask for that.
pub unique type Entry { pub old_row: Int? }

pub fn entries_for(size: Int) -> List<Entry> { List.filled_by(size, row => Entry { old_row: row }) }

pub fn new_entry(edit asked: List<Int>, row: Int) -> Entry {
  asked.push(row)
  Entry { old_row: none }
}

pub fn new_rows_of(entries: [Entry]) -> List<Int> {
  List.filled_by(entries.size, row => row).filter(row => entries[row].old_row is none)
}
