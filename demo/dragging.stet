// A playlist whose rows can be dragged, and keep their ticks.

import liveviews { LiveList }

data Row { song: Text, is_ticked: Bool = false }
type Tab = playlist | by_title

fn key_of(tab: Tab, song: Text) -> Text? {
  if tab == :by_title { song } else { "" }  // The playlist's keys all tie.
}

fn main() {
  var songs = LiveList<Text, Tab, Text>.new()
  for tab in Tab.all { songs.set_view(tab, key_of) }
  for song in ["Rain", "Blue", "Time"] { songs.push(song, key_of) }
  var rows = songs.view(:playlist).items().map(song => Row { song })
  rows[0].is_ticked = true

  // Someone drags Rain to the end.
  for (tab, change) in songs.move(0, 2) {
    Console.print("{tab}: {change}")  // "playlist: moved(0, 2, false)", then "by_title: unchanged"

    // Nothing was replaced, so this asks for no new Row, and the old one goes along.
    if tab == :playlist { change.replay(edit rows, _ => Row { song: "Rain" }) }
  }

  Console.print("{rows[2].song} {rows[2].is_ticked}")  // Rain true
}
