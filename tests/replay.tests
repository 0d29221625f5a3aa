// What replaying changes and reports does to a copy of a view, and to its entries.

import liveviews { Change, Changes, LiveList }

import ./helpers {
  Ticket, Words, all_tied, by_initial, by_name, letters_of, show, with_p, words_of,
}

// The desk hears of each editor that's opened or closed.
port Desk {
  note(event: Str)
}

shared type FakeDesk { events: List<Text> = [] }

FakeDesk is Desk {
  fn note(edit self, event: Str) { @events.push(event) }
}

with Desk = FakeDesk {}

unique type Editor { word: Text, is_ticked: Bool = false } cleanup close(word)

fn open(word: Str) -> Editor {
  Desk.note("open {word}")
  Editor { word }
}

fn close(word: Str) { Desk.note("close {word}") }

// A list, and a copy of its view that holds an open editor for each row.
type Table {
  words: Words,
  editors: List<Editor>,
  asked: List<Int> = [],  // The rows that a change has asked for an entry for.
}

fn table_of(source: [Text], key_of: fn(Text, Text) -> Text?) -> Table {
  var words = Words.new()
  words.set_view("shown", key_of)
  for word in source { words.push(word, key_of) }
  editors = words.view("shown").items().map(word => open(word))
  Table { words, editors }
}

fn playlist_by(key_of: fn(Text, Text) -> Text?) -> Table {
  table_of(["Rain", "Blue", "Time"], key_of)
}

// This one piece of code serves every edit.
fn Table.follow(edit self, changes: Changes<Text>) -> ignorable Changes<Text> {
  view = @words.view("shown")
  for (_, change) in changes {
    change.replay(edit @editors, row => {
      @asked.push(row)
      open(view.get(row) else panic("the view has this row"))
    })
  }

  changes
}

fn Table.shown(self) -> List<Text> {
  @editors.map(editor => if editor.is_ticked { "[x] {editor.word}" } else { editor.word })
}

// Replaying a change.

fn replayed(change: Change) -> List<Int> {
  var rows: List<Int> = [10, 20, 30]
  change.replay(edit rows, _ => 99)
  rows
}

expect replayed(:inserted(3)) == [10, 20, 30, 99]
expect replayed(:removed(1)) == [10, 30]
expect replayed(:updated(1)) == [10, 99, 30]
expect replayed(:moved(0, 2, true)) == [20, 30, 99]
expect replayed(:moved(2, 0, true)) == [99, 10, 20]
expect replayed(:moved(0, 2, false)) == [20, 30, 10]
expect replayed(:moved(2, 0, false)) == [30, 10, 20]
expect replayed(:unchanged) == [10, 20, 30]

test "a dragged row keeps its tick" {
  var playlist = playlist_by(all_tied)
  playlist.editors[0].is_ticked = true
  down = playlist.words.move(0, 2)
  expect down == [("shown", :moved(0, 2, is_replaced: false))]
  playlist.follow(down)
  expect playlist.shown() == ["Blue", "Time", "[x] Rain"]

  up = playlist.words.move(2, 1)
  playlist.follow(up)
  expect playlist.shown() == ["Blue", "[x] Rain", "Time"]
  expect playlist.asked.is_empty()
}

test "an update that changes its item's row stores a new entry there" {
  var playlist = playlist_by(by_name)
  for edit editor in playlist.editors { editor.is_ticked = true }
  changes = playlist.words.update(1, "Zero", by_name)
  expect changes == [("shown", :moved(0, 2, is_replaced: true))]
  playlist.follow(changes)
  expect playlist.shown() == ["[x] Rain", "[x] Time", "Zero"]
  expect playlist.asked == [2]
}

test "equal items each keep their own entry" {
  var playlist = playlist_by(all_tied)
  playlist.editors[0].is_ticked = true
  playlist.follow(playlist.words.insert(0, "Rain", all_tied))
  playlist.follow(playlist.words.update(2, "Rain", all_tied))
  expect playlist.shown() == ["Rain", "[x] Rain", "Rain", "Time"]
  playlist.follow(playlist.words.move(1, 2))
  expect playlist.shown() == ["Rain", "Rain", "[x] Rain", "Time"]
  playlist.follow(playlist.words.remove(0).1)
  expect playlist.shown() == ["Rain", "[x] Rain", "Time"]
}

test "an editor is only opened for a row that stores it, and is closed once" {
  var table = table_of([], with_p)
  expect table.follow(table.words.push("pear", with_p)) == [("shown", :inserted(0))]
  expect table.follow(table.words.push("fig", with_p)) == [("shown", :unchanged)]
  expect table.follow(table.words.push("plum", with_p)) == [("shown", :inserted(1))]
  expect table.follow(table.words.update(0, "peach", with_p)) == [("shown", :updated(0))]
  expect table.follow(table.words.remove(2).1) == [("shown", :removed(1))]
  expect table.shown() == ["peach"]
  expect Desk.events == ["open pear", "open plum", "open peach", "close pear", "close plum"]
}

test "an update that changes rows opens its editor before it closes one, and a drag does neither" {
  var table = table_of([], by_initial)
  for word in ["apple", "pear", "plum"] { table.follow(table.words.push(word, by_initial)) }
  expect table.follow(table.words.update(0, "quince", by_initial))
    == [("shown", :moved(0, 2, is_replaced: true))]
  expect table.follow(table.words.move(1, 2)) == [("shown", :moved(0, 1, is_replaced: false))]
  expect table.shown() == ["plum", "pear", "quince"]
  expect Desk.events == ["open apple", "open pear", "open plum", "open quince", "close apple"]
}

// Replaying a report.

test "a report keeps the entries of the rows that stay, and asks only for the new row's" {
  var letters = letters_of("ABCDEF", "ABCDE")
  report = show(edit letters, "CFDEA")
  var screen = "abcde".char_list(), asked = List<Int>()
  report.replay(edit screen, row => {
    asked.push(row)
    'f'
  })

  expect asked == [1] and screen == "cfdea".char_list()
}

test "a report opens its new editors before it closes any, and leaves the others open" {
  var table = table_of(
    ["pear", "fig", "apple", "plum"],
    (_, word) => if word == "fig" or word == "pear" { word } else { none },
  )
  expect Desk.events == ["open fig", "open pear"]
  report = table.words.refresh_view("shown", with_p)
  expect report.steps == [:removed(0, 1), :inserted(0, 1), :inserted(2, 1)]

  view = table.words.view("shown")
  report.replay(edit table.editors, row => open(view.get(row) else panic("the view has this row")))
  expect Desk.events == ["open fig", "open pear", "open apple", "open plum", "close fig"]
  expect table.shown() == ["apple", "pear", "plum"]
}

test "neither the items nor a copy's entries need be copied or compared" {
  var list = LiveList<Ticket, Text, Int>.new()
  for number in 0..3 { list.push(Ticket { number }, (_, _) => none) }
  list.set_view("shown", (_, item) => if item.number < 2 { item.number } else { none })
  var screen = List.filled_by(2, row => Ticket { number: 10 + row })
  report = list.refresh_view("shown", (_, item) => item.number, :descending)
  report.replay(edit screen, row => Ticket { number: 20 + row })
  expect screen.map(ticket => ticket.number) == [20, 11, 10]
}

test "a copy's entries may be none" {
  var letters = letters_of("ABC", "AB"), screen: List<Int?> = [none, 7]
  show(edit letters, "BCA").replay(edit screen, _ => none)
  expect screen == [7, none, none]
}

test "equal items are told apart" {
  var letters = letters_of("AAA", "A"), screen: List<Int> = [0, 1, 2], key = 0
  report = letters.refresh_view("shown", (_, _) => {
    key -= 1
    key
  })

  report.replay(edit screen, _ => panic("no row is inserted"))
  expect screen == [2, 1, 0] and report.follow_selection(0) == 2
}

// Replaying late, or not at all.

test "a report stays the same after later edits" {
  var letters = letters_of("ABCDEF", "ABCDE"), screen = "abcde".char_list()
  report = show(edit letters, "CFDEA")
  letters.remove(2)
  letters.insert(0, 'G', (_, _) => -1)
  _ = show(edit letters, "BG")
  letters.remove_view("shown")
  expect report.steps == [:removed(1, 1), :moved(0, 3), :inserted(1, 1)]
  expect report.follow_selection(2) == 0 and report.follow_cursor(1) == 0
  report.replay(edit screen, _ => 'f')
  expect screen == "cfdea".char_list()
}

test "a report can wait, if its new rows' items are read before the next edit" {
  var fruits = words_of(["fig", "pear", "apple"])
  fruits.set_view("shown", (_, fruit) => if fruit == "apple" { none } else { fruit })
  var screen = fruits.view("shown").items()

  report = fruits.refresh_view("shown", by_name)
  expect report.steps == [:inserted(0, 1)]
  inserted: Text = fruits.view("shown").get(0) else panic("the view has this row")
  changes = fruits.push("acai", by_name)

  report.replay(edit screen, _ => inserted)
  for (_, change) in changes { change.replay(edit screen, _ => "acai") }
  expect screen == ["acai", "apple", "fig", "pear"]
}

test "a skipped change can go unnoticed, and copying the view again mends it" {
  var fruits = Words.new()
  fruits.set_view("shown", by_name)
  for fruit in ["fig", "pear", "plum"] { fruits.push(fruit, by_name) }
  var screen = fruits.view("shown").items()

  fruits.push("apple", by_name)
  for (_, change) in fruits.remove(0).1 { change.replay(edit screen, _ => panic("it was asked")) }
  expect screen == ["fig", "plum"]

  screen = fruits.view("shown").items()
  for (_, change) in fruits.push("kiwi", by_name) { change.replay(edit screen, _ => "kiwi") }
  expect screen == ["apple", "kiwi", "pear", "plum"]
}
