// Replays changes on a copy that holds open editors, which can't be copied.

import liveviews { Changes, LiveList }

port Desk { note(event: Str) }

shared type FakeDesk { events: List<Text> = [] }

FakeDesk is Desk {
  fn note(edit self, event: Str) { @events.push(event) }
}

with Desk = FakeDesk {}

unique type Editor { word: Text } cleanup close(word)

fn open(word: Str) -> Editor {
  Desk.note("open {word}")
  Editor { word }
}

fn close(word: Str) { Desk.note("close {word}") }

type Table { words: LiveList<Text, Text, Text> = LiveList.new(), editors: List<Editor> = [] }

fn with_p(_view: Text, word: Text) -> Text? {
  if word.contains("p") { word } else { none }
}

// This one piece of code serves every edit.
fn Table.follow(edit self, changes: Changes<Text>, word: Text) -> Changes<Text> {
  for (_, change) in changes { change.replay(edit @editors, open(word)) }
  changes
}

test "an editor is only opened for a row that stores it, and is closed once" {
  var table = Table {}
  table.words.set_view("shown", with_p)
  expect table.follow(table.words.push("pear", with_p), "pear") == [("shown", :inserted(0))]
  expect table.follow(table.words.push("fig", with_p), "fig") == [("shown", :unchanged)]
  expect table.follow(table.words.push("plum", with_p), "plum") == [("shown", :inserted(1))]
  expect table.follow(table.words.update(0, "peach", with_p), "peach") == [("shown", :updated(0))]
  expect table.follow(table.words.remove(2).1, "plum") == [("shown", :removed(1))]
  expect table.editors.map(editor => editor.word) == ["peach"]
  expect Desk.events == ["open pear", "open plum", "open peach", "close pear", "close plum"]
}
