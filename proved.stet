// This file is only here for its proofs, which say what the package's claims add up to.
//
// after_calls speaks of the order by the package's own definition, View.is_filtered_and_sorted. As
// a check on that definition, filter_then_sort proves that for Int keys it gives what std's filter
// and stable sort do.

part internal/proved_types

import ./internal/counted_tree { max_height }
import ./liveviews { Change, Changes, Direction, LiveList, Report, View }

// Views and lookups.

// After any calls, each view is the source as key_of filters it and sorts it.
fn after_calls<Item: Copy + Owned, Name: Equal + Copy + Owned, SortKey: Ordered + Owned>(
  calls: [Call<Item, Name>],
  key_of: fn(Name, Item) -> SortKey?,
) -> LiveList<Item, Name, SortKey> {
  claim every name in result.names() {
    view = result.view(name)
    view.is_filtered_and_sorted()
      and identical(view.source_contents(), result.contents())
      and identical(view.keys(), result.contents().map(item => key_of(name, item)))
  }

  var list = LiveList<Item, Name, SortKey>.new()
  for call in calls {
    invariant has_keys_from(list, key_of)

    make_call(edit list, call, key_of)
  }

  list
}

// Whether every view has, for each item that's in the source now, the key that key_of gives it.
spec fn has_keys_from<Item: Owned, Name: Equal + Copy + Owned, SortKey: Ordered + Owned>(
  list: LiveList<Item, Name, SortKey>,
  key_of: fn(Name, Item) -> SortKey?,
) -> Bool {
  every index, name in list.names() {
    identical(list.view_at(index).keys(), list.contents().map(item => key_of(name, item)))
  }
}

// A view shows the positions that std's filter and stable sort give for the same keys.
pub fn filter_then_sort(view: View<Int, Int>, keys: [Int?], is_descending: Bool) -> List<Int> {
  proved require view.is_filtered_and_sorted()
  proved require view.sorts(keys, if is_descending { :descending } else { :ascending })
  claim result == view.positions()

  var positions =
    List.filled_by(keys.size, position => position).filter(position => keys[position] is not none)
  prove every position, key in keys { positions.has(position) == (key is not none) }
  prove every j in 0..positions.size {
    every i in 0..j { positions[i] < positions[j] }
  }

  positions.sort_with((a, b) => {
    (first, second) = (keys[a] else 0, keys[b] else 0)
    if is_descending { first > second } else { first < second }
  })

  proof same_members_sorted(
    positions,
    view.positions(),
    (a, b) => is_ahead(keys, is_descending, a, b),
  )
  positions
}

spec fn is_ahead(keys: [Int?], is_descending: Bool, a: Int, b: Int) -> Bool {
  if not (0 <= a < keys.size and 0 <= b < keys.size) { return false }
  (first, second) = (keys[a] else 0, keys[b] else 0)
  if first == second { a < b } else { (first > second) == is_descending }
}

// An edit that's aimed at a row never lands on some other item.
pub proof fn row_leads_to_its_item(list: LiveList<Int, Int, Int>, name: Int, row: Int) {
  spec view = list.view(name)

  require list.has_view(name), 0 <= row < view.size()

  claim view.position_of(row) is some(position)
    and list.get(position) == view.get(row)
    and view.row_of(position) == row
}

// Edits.

// One piece of code replays every edit, and only an item that's new to the list gets the new entry.
// Each of the others still has its own, which `owned` gives. So a table can follow a move with just
// the entries that it has, and a copy of the items themselves becomes the new view.
fn entries_after_edit<Entry: Equal + Copy + Owned>(
  edit list: LiveList<Text, Int, Int>,
  name: Int,
  made: Edit<Text>,
  key_of: fn(Int, Text) -> Int?,
  owned: fn(Text) -> Entry,
  new_entry: Entry,
) -> List<Entry> {
  claim result.size == list.view(name).contents().size
  claim every row, item in list.view(name).contents() {
    result[row] == owned(item) or (made.new_item() == item and result[row] == new_entry)
  }

  var screen = list.view(name).items().map(item => owned(item))
  changes = make_edit(edit list, made, key_of)
  index = changes.find_where(((other, _)) => other == name) else panic("each view has a change")
  prove list.index_of(name) == index and (old list).index_of(name) == index
  changes[index].1.replay(edit screen, _ => new_entry)
  screen
}

// A move loses, repeats and alters nothing. With the moved item left out, the list is as it was.
pub fn items_after_move(edit list: LiveList<Text, Int, Int>, position: Int, new_position: Int) {
  claim list.size() == (old list).size()
  claim list.contents()[new_position] == (old list).contents()[position]
  claim list.contents().without(new_position) == (old list).contents().without(position)

  list.move(position, new_position)
}

// Dropping an item where it was picked up disturbs nothing.
pub fn move_to_same_place(edit list: LiveList<Text, Int, Int>, position: Int) -> Changes<Int> {
  claim list.contents() == (old list).contents()
  claim result.size == list.names().size and every (_, change) in result { change is :unchanged }

  list.move(position, position)
}

// Refreshes.

// A copy of a view never goes stale, as long as each refresh is replayed on it.
pub fn copy_after_refresh(
  edit list: LiveList<Text, Int, Int>,
  name: Int,
  key_of: fn(Int, Text) -> Int?,
  direction: Direction?,
) -> List<Text> {
  claim result == list.view(name).contents()

  var screen = list.view(name).items()
  report = list.refresh_view(name, key_of, direction)
  shown = list.view(name).items()
  report.replay(edit screen, row => shown[row])
  screen
}

// A selection never jumps to some other item, and is lost exactly when its own is hidden.
pub fn selection_after_refresh(
  edit list: LiveList<Int, Int, Int>,
  name: Int,
  key_of: fn(Int, Int) -> Int?,
  direction: Direction?,
  row: Int,
) -> Int? {
  claim if (old list).view(name).position_of(row) is some(position) {
    if key_of(name, list.contents()[position]) is none {
      result is none
    } else {
      result is some(new_row) and list.view(name).position_of(new_row) == position
    }
  }

  list.refresh_view(name, key_of, direction).follow_selection(row)
}

// A search never turns a table around. Two items that keep their keys also keep their order.
pub fn search_keeps_order(
  edit list: LiveList<Int, Int, Int>,
  name: Int,
  key_of: fn(Int, Int) -> Int?,
  upper_row: Int,
  lower_row: Int,
) {
  claim {
    (before, after) = ((old list).view(name), list.view(name))
    if 0 <= upper_row < lower_row < before.size() {
      (upper, lower) = (before.positions()[upper_row], before.positions()[lower_row])
      if after.keys()[upper] == before.keys()[upper]
          and after.keys()[lower] == before.keys()[lower] {
        after.row_of(upper) is some(a) and after.row_of(lower) is some(b) and a < b
      }
    }
  }

  list.refresh_view(name, key_of)
}

// Speed.

// A walk up or down a tree is limited by max_height, so that has to be small.
pub proof fn a_million_items_take_few_steps() { claim max_height(1_000_000) <= 45 }

// The calls that after_calls and entries_after_edit range over.

pub type Edit<Item: Owned> =
  | insert(Int, Item)
  | push(Item)
  | update(Int, Item)
  | move(Int, Int)
  | remove(Int)

pub type Call<Item: Owned, Name: Owned> =
  | edit_items(Edit<Item>)
  | set_view(Name, Direction)
  | refresh_view(Name, Direction?)
  | remove_view(Name)

spec fn Edit.new_item(self) -> Item? {
  match self {
    :insert(_, item) | :push(item) | :update(_, item) => some(item)
    :move(_, _) | :remove(_) => none
  }
}

fn make_edit<Item: Copy + Owned, Name: Equal + Copy + Owned, SortKey: Ordered + Owned>(
  edit list: LiveList<Item, Name, SortKey>,
  made: Edit<Item>,
  key_of: fn(Name, Item) -> SortKey?,
) -> Changes<Name> {
  claim if has_keys_from(old list, key_of) { has_keys_from(list, key_of) }
  claim identical(list.names(), (old list).names())
  claim identical(result.map(((name, _)) => name), list.names())
  claim every index, (_, change) in result {
    (before, after) = ((old list).view_at(index), list.view_at(index))
    change.leads(before.contents(), made.new_item(), after.contents())
  }

  match made {
    :insert(position, item) => list.insert(position, item, key_of)
    :push(item) => list.push(item, key_of)
    :update(position, item) => list.update(position, item, key_of)
    :move(position, new_position) => list.move(position, new_position)
    :remove(position) => list.remove(position).1
  }
}

fn make_call<Item: Copy + Owned, Name: Equal + Copy + Owned, SortKey: Ordered + Owned>(
  edit list: LiveList<Item, Name, SortKey>,
  call: Call<Item, Name>,
  key_of: fn(Name, Item) -> SortKey?,
) {
  claim if has_keys_from(old list, key_of) { has_keys_from(list, key_of) }

  match call {
    :edit_items(made) => _ = make_edit(edit list, made, key_of)
    :set_view(name, direction) => list.set_view(name, key_of, direction)
    :refresh_view(name, direction) => list.refresh_view(name, key_of, direction)
    :remove_view(name) => list.remove_view(name)
  }
}
