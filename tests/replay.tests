// Examples of what replaying does to a copy's entries. tests/model.tests tries generated ones.

import liveviews { Changes }

import ./helpers { Words, all_tied, by_name, words_of }

data Row { song: Text, is_ticked: Bool = false }
type Playlist { songs: Words, rows: List<Row>, asked: List<Int> = [] }

fn playlist_by(key_of: fn(Text, Text) -> Text?) -> Playlist {
  var songs = Words.new()
  songs.set_view("shown", key_of)
  for song in ["Rain", "Blue", "Time"] { songs.push(song, key_of) }
  rows = songs.view("shown").items().map(song => Row { song })
  Playlist { songs, rows }
}

// This one piece of code serves every edit.
fn Playlist.follow(edit self, changes: Changes<Text>) {
  view = @songs.view("shown")
  for (_, change) in changes {
    change.replay(edit @rows, row => {
      @asked.push(row)
      Row { song: view.get(row) else panic("the view has this row") }
    })
  }
}

fn Playlist.shown(self) -> List<Text> {
  @rows.map(row => if row.is_ticked { "[x] {row.song}" } else { row.song })
}

test "a dragged row keeps its tick" {
  var playlist = playlist_by(all_tied)
  playlist.rows[0].is_ticked = true
  down = playlist.songs.move(0, 2)
  expect down == [("shown", :moved(0, 2, is_replaced: false))]
  playlist.follow(down)
  expect playlist.shown() == ["Blue", "Time", "[x] Rain"]

  up = playlist.songs.move(2, 1)
  playlist.follow(up)
  expect playlist.shown() == ["Blue", "[x] Rain", "Time"]
  expect playlist.asked.is_empty()
}

test "an update that changes its item's row stores a new entry there" {
  var playlist = playlist_by(by_name)
  for edit row in playlist.rows { row.is_ticked = true }
  changes = playlist.songs.update(1, "Zero", by_name)
  expect changes == [("shown", :moved(0, 2, is_replaced: true))]
  playlist.follow(changes)
  expect playlist.shown() == ["[x] Rain", "[x] Time", "Zero"]
  expect playlist.asked == [2]
}

test "equal items each keep their own entry" {
  var playlist = playlist_by(all_tied)
  playlist.rows[0].is_ticked = true
  playlist.follow(playlist.songs.insert(0, "Rain", all_tied))
  playlist.follow(playlist.songs.update(2, "Rain", all_tied))
  expect playlist.shown() == ["Rain", "[x] Rain", "Rain", "Time"]
  playlist.follow(playlist.songs.move(1, 2))
  expect playlist.shown() == ["Rain", "Rain", "[x] Rain", "Time"]
  playlist.follow(playlist.songs.remove(0).1)
  expect playlist.shown() == ["Rain", "[x] Rain", "Time"]
}

test "a report can wait, if its new rows' items are read before the next edit" {
  var fruits = words_of(["fig", "pear", "apple"])
  fruits.set_view("shown", (_, fruit) => if fruit == "apple" { none } else { fruit })
  var screen = fruits.view("shown").items()

  report = fruits.refresh_view("shown", by_name)
  expect report.steps == [:inserted(0, 1)]
  inserted: Text = fruits.view("shown").get(0) else panic("the view has this row")
  changes = fruits.push("acai", by_name)

  report.replay(edit screen, _ => inserted)
  for (_, change) in changes { change.replay(edit screen, _ => "acai") }
  expect screen == ["acai", "apple", "fig", "pear"]
}

test "a skipped change can go unnoticed, and copying the view again mends it" {
  var fruits = Words.new()
  fruits.set_view("shown", by_name)
  for fruit in ["fig", "pear", "plum"] { fruits.push(fruit, by_name) }
  var screen = fruits.view("shown").items()

  fruits.push("apple", by_name)
  for (_, change) in fruits.remove(0).1 { change.replay(edit screen, _ => panic("it was asked")) }
  expect screen == ["fig", "plum"]

  screen = fruits.view("shown").items()
  for (_, change) in fruits.push("kiwi", by_name) { change.replay(edit screen, _ => "kiwi") }
  expect screen == ["apple", "kiwi", "pear", "plum"]
}
