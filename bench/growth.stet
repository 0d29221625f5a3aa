// The calls whose work test/growth.py counts, on a short list and on a long one.

import liveviews { Change, LiveList, Report }
import random

const repeats = 500
const few_rows = 8

// Keys hardly ever tie in the first two views, and always do in the third.
type Tab = rising | falling | tied

type Numbers = LiveList<Int, Tab, Int>

pub type Call =
  | size
  | get
  | has_view
  | view_size
  | view_get
  | position_of
  | row_of
  | push
  | insert_at_front
  | insert_in_middle
  | update_in_place
  | update_and_move
  | update_and_hide
  | move_by_one
  | move_to_back
  | move_to_front
  | remove_from_front
  | remove_from_middle
  | remove_from_back

fn key_of(tab: Tab, number: Int) -> Int? {
  if number < 0 { return none }
  if tab == :tied { 0 } else { number }
}

// The numbers come in order, which is the worst case for a tree that isn't kept balanced.
pub fn numbers_below(size: Int) -> Numbers {
  var numbers = Numbers.new()
  for tab in Tab.all {
    numbers.set_view(tab, key_of, if tab == :falling { :descending } else { :ascending })
  }

  for number in 0..size { numbers.push(number, key_of) }
  numbers
}

pub fn repeat(edit numbers: Numbers, call: Call) {
  for n in 0..repeats {
    size = numbers.size()
    index = n * size / repeats
    tab = Tab.all[n % Tab.all.size]
    match call {
      :size => _ = numbers.size()
      :get => _ = numbers.get(index)
      :has_view => _ = numbers.has_view(tab)
      :view_size => _ = numbers.view(tab).size()
      :view_get => _ = numbers.view(tab).get(index)
      :position_of => _ = numbers.view(tab).position_of(index)
      :row_of => _ = numbers.view(tab).row_of(index)
      :push => numbers.push(size, key_of)
      :insert_at_front => numbers.insert(0, 0, key_of)
      :insert_in_middle => numbers.insert(size / 2, size / 2, key_of)
      :update_in_place => numbers.update(index, index, key_of)
      :update_and_move => numbers.update(index, size - index, key_of)
      :update_and_hide => numbers.update(index, -1, key_of)
      :move_by_one => numbers.move(index, index + 1)
      :move_to_back => numbers.move(0, size - 1)
      :move_to_front => numbers.move(size - 1, 0)
      :remove_from_front => numbers.remove(0)
      :remove_from_middle => numbers.remove(size / 2)
      :remove_from_back => numbers.remove(size - 1)
    }
  }
}

// These have to visit every item.
pub type WholeListCall = items | view_items | add_view | rebuild_view

pub fn call_once(edit numbers: Numbers, call: WholeListCall) {
  match call {
    :items => _ = numbers.items()
    :view_items => _ = numbers.view(:falling).items()
    :add_view => {
      numbers.remove_view(:tied)
      numbers.set_view(:tied, key_of)
    }
    :rebuild_view => numbers.set_view(:rising, key_of, :descending)
  }
}

// Each of these puts only a few items on other rows, however long the copy is.
pub type Replay =
  | replay_short_move
  | replay_short_drag
  | replay_update
  | replay_unchanged
  | replay_late_insert
  | replay_late_remove

pub fn replay_many(edit screen: List<Int>, replay: Replay) {
  var rng = random.new(1)
  for n in 0..repeats {
    row = rng.below(screen.size - few_rows)
    late_row = screen.size - 1 - rng.below(few_rows)
    change: Change = match replay {
      :replay_short_move =>
        :moved(row + rng.below(few_rows), row + rng.below(few_rows), is_replaced: true)
      :replay_short_drag =>
        :moved(row + rng.below(few_rows), row + rng.below(few_rows), is_replaced: false)
      :replay_update => :updated(row)
      :replay_unchanged => :unchanged
      :replay_late_insert => :inserted(late_row)
      :replay_late_remove => :removed(late_row)
    }

    change.replay(edit screen, _ => n)
  }
}

// It has room for the inserts, so that moving it to more isn't counted as their work.
pub fn screen_of(size: Int) -> List<Int> {
  var screen = List.filled(size, 0)
  screen.reserve(repeats)
  screen
}

// Each of these visits every item too, and reports many steps.
pub type Refresh = hide_every_other | show_every_other | turn_around | shuffle

pub fn refresh_once(edit numbers: Numbers, refresh: Refresh) -> Report {
  match refresh {
    :hide_every_other => numbers.refresh_view(:rising, (_, n) => if n % 2 == 0 { n } else { none })
    :show_every_other => {
      numbers.set_view(:rising, (_, n) => if n % 2 == 0 { n } else { none })
      numbers.refresh_view(:rising, key_of)
    }
    :turn_around => numbers.refresh_view(:rising, key_of, :descending)
    :shuffle => numbers.refresh_view(:rising, (_, n) => n * n * 7919 % 1_000_003)
  }
}

// A report for a view of this many rows. It removes the middle half of them, and every other one
// above those. It moves the rest, and inserts rows among them.
pub fn mixed_report(size: Int) -> Report {
  var numbers = Numbers.new()
  for number in 0..2 * size { numbers.push(number, key_of) }
  numbers.set_view(:rising, (_, n) => if n % 2 == 0 { n } else { none })
  numbers.refresh_view(
    :rising,
    (_, n) => if n < size / 2 and n % 4 < 2 or n >= size * 3 / 2 { n } else { none },
    :descending,
  )
}

pub type Follow = follow_selection | follow_cursor

pub fn follow_many(report: Report, size: Int, follow: Follow) {
  for n in 0..repeats {
    match follow {
      :follow_selection => _ = report.follow_selection(n * size / repeats)
      :follow_cursor => _ = report.follow_cursor(n * size / repeats)
    }
  }
}
