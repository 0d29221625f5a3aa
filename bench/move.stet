// Moves the first item of a million to the end, again and again. It fails if that's slow, or leaves
// the list or its view wrong.

import liveviews { LiveList }

const size = 1_000_000
const moves = 100_000
const time_limit = 10s

// No keys tie in the first view, so its rows stay put. All do in the second, so each move takes its
// top row to the bottom.
type Tab = sorted | tied

fn key_of(tab: Tab, number: Int) -> Int? {
  if tab == :sorted { number } else { 0 }
}

fn rotates_quickly(tab: Tab) -> Bool {
  var numbers = LiveList<Int, Tab, Int>.new()
  for number in 0..size { numbers.push(number, key_of) }
  numbers.set_view(tab, key_of)

  start = Clock.monotonic()
  for _ in 0..moves { numbers.move(0, size - 1) }
  elapsed = Clock.monotonic() - start
  Console.print("{moves} moves with a {tab} view took {elapsed.ms()} ms")

  view = numbers.view(tab)
  rotated = List.filled_by(size, position => (position + moves) % size)
  is_view_right = match tab {
    :sorted => view.items() == rotated.sorted() and view.position_of(0) == size - moves
    :tied => view.items() == rotated and view.position_of(0) == 0
  }

  elapsed < time_limit and numbers.items() == rotated and is_view_right
}

fn main() -> u8 {
  if Tab.all.all(tab => rotates_quickly(tab)) { return 0 }
  Log.line("the moves were slow, or left the list or its view wrong")
  1
}
