// Replays changes on a copy that holds open editors, which can't be copied.

import liveviews { Changes }

import ./helpers { Words, by_initial, with_p }

port Desk {
  note(event: Str)
}

shared type FakeDesk { events: List<Text> = [] }

FakeDesk is Desk {
  fn note(edit self, event: Str) { @events.push(event) }
}

with Desk = FakeDesk {}

unique type Editor { word: Text } cleanup close(word)

fn open(word: Str) -> Editor {
  Desk.note("open {word}")
  Editor { word }
}

fn close(word: Str) { Desk.note("close {word}") }

type Table { words: Words = Words.new(), editors: List<Editor> = [] }

// This one piece of code serves every edit.
fn Table.follow(edit self, changes: Changes<Text>) -> Changes<Text> {
  view = @words.view("shown")
  for (_, change) in changes {
    change.replay(edit @editors, row => open(view.get(row) else panic("the view has this row")))
  }

  changes
}

test "an editor is only opened for a row that stores it, and is closed once" {
  var table = Table {}
  table.words.set_view("shown", with_p)
  expect table.follow(table.words.push("pear", with_p)) == [("shown", :inserted(0))]
  expect table.follow(table.words.push("fig", with_p)) == [("shown", :unchanged)]
  expect table.follow(table.words.push("plum", with_p)) == [("shown", :inserted(1))]
  expect table.follow(table.words.update(0, "peach", with_p)) == [("shown", :updated(0))]
  expect table.follow(table.words.remove(2).1) == [("shown", :removed(1))]
  expect table.editors.map(editor => editor.word) == ["peach"]
  expect Desk.events == ["open pear", "open plum", "open peach", "close pear", "close plum"]
}

test "an update that changes rows opens its editor before it closes one, and a drag does neither" {
  var table = Table {}
  table.words.set_view("shown", by_initial)
  for word in ["apple", "pear", "plum"] { _ = table.follow(table.words.push(word, by_initial)) }
  expect table.follow(table.words.update(0, "quince", by_initial))
    == [("shown", :moved(0, 2, is_replaced: true))]
  expect table.follow(table.words.move(1, 2)) == [("shown", :moved(0, 1, is_replaced: false))]
  expect table.editors.map(editor => editor.word) == ["plum", "pear", "quince"]
  expect Desk.events == ["open apple", "open pear", "open plum", "open quince", "close apple"]
}
