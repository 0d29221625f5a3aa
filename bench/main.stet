// Times each call on a long list, and then checks the views against a plain filter and sort.
// Its argument is the number of items.

import liveviews { LiveList }
import random

const calls = 100_000

// Keys hardly ever tie in the first view, and always do in the second.
type Tab = sorted | filtered

type Numbers = LiveList<Int, Tab, Int>

fn key_of(tab: Tab, number: Int) -> Int? {
  match tab {
    :sorted => number
    :filtered => if number % 2 == 0 { 0 } else { none }
  }
}

fn time(label: Str, count: Int, call: fn(Int)) {
  start = Clock.monotonic()
  for n in 0..count { call(n) }
  micros = F64((Clock.monotonic() - start).micros()) / F64(count)
  Console.print("{label.pad_end(32)}{micros.to_fixed(1).pad_start(10)} µs")
}

fn views_are_right(numbers: Numbers) -> Bool {
  items = numbers.items()
  numbers.view(:sorted).items() == items.sorted()
    and numbers.view(:filtered).items() == items.filter(number => number % 2 == 0)
}

fn main() -> u8 {
  size = Env.args().first()?.to_int() else 0
  if size < 1 {
    Log.line("give the number of items")
    return 2
  }

  var numbers = Numbers.new(), rng = random.new(1), lost_rows = 0
  time("push, with no views", size, _ => numbers.push(rng.below(1 << 40), key_of))
  for tab in Tab.all {
    time("set_view, {tab}", 1, _ => numbers.set_view(tab, key_of))
  }

  time("insert", calls, _ => numbers.insert(rng.below(size), rng.below(1 << 40), key_of))
  time("insert at the front, in order", calls, n => numbers.insert(0, n, key_of))
  time("remove", 2 * calls, _ => numbers.remove(rng.below(size)))
  time("update", calls, _ => numbers.update(rng.below(size), rng.below(1 << 40), key_of))
  time("update, with the same keys", calls, _ => {
    position = rng.below(size)
    number: Int = numbers.get(position) else panic("the position is in range")
    numbers.update(position, number, key_of)
  })

  time("move", calls, _ => numbers.move(rng.below(size), rng.below(size)))

  view = numbers.view(:sorted)
  time("position_of and then row_of", calls, _ => {
    row = rng.below(size)
    if not (view.position_of(row) is some(position) and view.row_of(position) == row) {
      lost_rows += 1
    }
  })

  if lost_rows == 0 and views_are_right(numbers) { return 0 }
  Log.line("a view is wrong")
  1
}
