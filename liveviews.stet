// A list with filtered and sorted views that follow its edits.
//
// A *position* is an index into the source list, and a *row* is an index into a view. Both start
// at 0.
//
// Whenever an item is added or replaced, the caller passes a function `key_of`. It's given a view's
// name and the item, and returns the item's sort key in that view, or none to hide it there. The
// list keeps the answers, and not the function.

pub module

part internal/view_lemmas

import ./internal/change
import ./internal/counted_tree { CountedTree }
import ./internal/key_order { is_stably_before }
import ./internal/lists { with_inserted, with_moved }
import ./internal/report
import ./internal/rows { Rows }
import ./internal/source { Source }

// What an edit did to one view: inserted(row), removed(row), updated(row),
// moved(row, new_row, is_replaced) or unchanged.
pub type Change = change.Change

// What an edit did to each view, in the order that the views were added.
pub type Changes<Name> = List<(Name, Change)>

// What a refresh did to a view. It's a value of its own, which later edits don't affect.
pub type Report = report.Report

// One of a report's steps: removed(first_row, count), moved(row, new_row) or
// inserted(first_row, count).
pub type Step = report.Step

// A view is ascending or descending. Either way, items whose keys tie are in the source's order.
pub type Direction = key_order.Direction

// Each view has a Name of the user's choosing, such as a case of a variant.
pub type LiveList<Item: Owned, Name: Equal + Copy + Owned, SortKey: Ordered + Owned> {
  source: Source<Item>,
  views: List<NamedRows<Name, SortKey>>,
}
  claim every view in @views { view.rows.is_view_of(@source.order) }
  claim every j in 0..@views.size {
    every i in 0..j { @views[i].name != @views[j].name }
  }

type NamedRows<Name: Owned, SortKey: Ordered + Owned> { name: Name, rows: Rows<SortKey> }

// Reads one view of a LiveList, which it borrows.
pub type View<Item: Owned, SortKey: Ordered + Owned> {
  source: read Source<Item>,
  rows: read Rows<SortKey>,
}
  claim @rows.is_view_of(@source.order)

pub fn LiveList.new() -> LiveList<Item, Name, SortKey> {
  claim result.contents().size == 0 and result.names().size == 0

  LiveList { source: Source.new(), views: [] }
}

pub fn LiveList.size(self) -> Int {
  claim result == @contents().size
  claim never panics

  @source.size()
}

// Returns none if the position is out of range. The item is read-only, since the views have to hear
// of a change.
pub fn LiveList.get(self, position: Int) -> read Item? {
  claim identical(result, @contents().get(position))
  claim CountedTree.id_at.calls.size <= 1 and CountedTree.position_of never called
  claim never panics

  if not 0 <= position < @size() { return none }
  @source.item(@source.id_at(position))
}

// Returns copies of all the items, in the source's order.
pub fn LiveList.items<Item: Owned + Copy, Name: Equal + Copy + Owned, SortKey: Ordered + Owned>(
  self,
) -> List<Item> {
  claim identical(result, @contents())
  claim never panics

  List.filled_by(@size(), position => @source.item(@source.id_at(position)))
}

// Adds an item at a position in the source. Each later item's position increases by one.
pub fn LiveList.insert(
  edit self,
  position: Int,
  take item: Item,
  key_of: fn(Name, Item) -> SortKey?,
) -> ignorable Changes<Name> {
  require 0 <= position <= @size()
  claim identical(@contents(), with_inserted((old self).contents(), position, old item))
  claim identical(@names(), (old self).names())
  claim every index, name in @names() {
    before = (old self).view_at(index)
    @view_at(index)
      .sorts(with_inserted(before.keys(), position, key_of(name, old item)), before.direction())
  }

  claim identical(result.map(((name, _)) => name), @names())
  claim every index, (_, change) in result {
    (before, after) = ((old self).view_at(index), @view_at(index))
    change.describes(none, after.positions().find(position))
      and change.turns(before.contents(), old item, after.contents())
  } by {
    (before, after) = ((old self).view_at(index), @view_at(index))
    id = @source.order.ids()[position]
    row_is_found(after, id)
    items_follow_ids(before, after, id, old item, change, is_move: false)
  }

  // Nothing has changed yet when key_of is asked.
  claim before LiveList<Item, Name, SortKey>.ask_for_keys(list) {
    identical(list, old self)
  } except [key_of]

  keys = @ask_for_keys(item, key_of)
  id = @source.insert(position, item)
  prove every view in @views { view.rows.is_view_of(@source.order) }
  place_in_views(edit @views, @source.order, id, :given(keys))
}

// Adds an item at the end of the source.
pub fn LiveList.push(
  edit self,
  take item: Item,
  key_of: fn(Name, Item) -> SortKey?,
) -> ignorable Changes<Name> {
  claim identical(@contents(), (old self).contents() + [old item])
  claim identical(@names(), (old self).names())
  claim every index, name in @names() {
    before = (old self).view_at(index)
    @view_at(index).sorts(before.keys() + [key_of(name, old item)], before.direction())
  }

  claim identical(result.map(((name, _)) => name), @names())
  claim every index, (_, change) in result {
    (before, after) = ((old self).view_at(index), @view_at(index))
    change.describes(none, after.positions().find((old self).contents().size))
      and change.turns(before.contents(), old item, after.contents())
  }

  // Nothing has changed yet when key_of is asked.
  claim before LiveList<Item, Name, SortKey>.ask_for_keys(list) {
    identical(list, old self)
  } except [key_of]

  @insert(@size(), item, key_of)
}

// Replaces the item at a position in the source.
pub fn LiveList.update(
  edit self,
  position: Int,
  take item: Item,
  key_of: fn(Name, Item) -> SortKey?,
) -> ignorable Changes<Name> {
  require 0 <= position < @size()
  claim identical(@contents(), (old self).contents().with_item_at(position, old item))
  claim identical(@names(), (old self).names())
  claim every index, name in @names() {
    before = (old self).view_at(index)
    @view_at(index)
      .sorts(before.keys().with_item_at(position, key_of(name, old item)), before.direction())
  }

  claim identical(result.map(((name, _)) => name), @names())
  claim every index, (_, change) in result {
    (before, after) = ((old self).view_at(index), @view_at(index))
    change.describes(before.positions().find(position), after.positions().find(position))
      and change.turns(before.contents(), old item, after.contents())
  } by {
    (before, after) = ((old self).view_at(index), @view_at(index))
    id = @source.order.ids()[position]
    row_is_found(before, id)
    row_is_found(after, id)
    items_follow_ids(before, after, id, old item, change, is_move: false)
  }

  // Nothing has changed yet when key_of is asked.
  claim before LiveList<Item, Name, SortKey>.ask_for_keys(list) {
    identical(list, old self)
  } except [key_of]

  keys = @ask_for_keys(item, key_of)
  id = @source.id_at(position)
  @source.replace(id, item)
  place_in_views(edit @views, @source.order, id, :given(keys))
}

// Moves an item in the source, so that it ends up at new_position. The items in between each shift
// by one. It keeps its keys, so its row only changes in a view where it passes an item that it ties
// with. That view reports moved(row, new_row, is_replaced: false), and the others report unchanged.
pub fn LiveList.move(edit self, position: Int, new_position: Int) -> ignorable Changes<Name> {
  require 0 <= position < @size(), 0 <= new_position < @size()
  claim identical(@contents(), with_moved((old self).contents(), position, new_position))
  claim identical(@names(), (old self).names())
  claim every index in 0..@names().size {
    before = (old self).view_at(index)
    @view_at(index).sorts(with_moved(before.keys(), position, new_position), before.direction())
  } by {
    keys_follow_ids((old self).view_at(index), @view_at(index), position, new_position)
  }

  claim identical(result.map(((name, _)) => name), @names())
  claim every index, (_, change) in result {
    (before, after) = ((old self).view_at(index), @view_at(index))
    change.describes_move(before.positions().find(position), after.positions().find(new_position))
      and change.leads(before.contents(), none, after.contents())
  } by {
    (before, after) = ((old self).view_at(index), @view_at(index))
    id = @source.order.ids()[new_position]

    // The item has another position now, but the same id, and that gives both of its rows.
    row_is_found(before, id)
    row_is_found(after, id)  // This one is at new_position.
    items_follow_ids(before, after, id, none, change, is_move: true)
  }

  claim every index, (_, change) in result {
    change is :unchanged or (old self).view_at(index).passes_a_tie(position, new_position)
  } by {
    id = @source.order.ids()[new_position]
    only_a_tie_moves_a_row((old self).view_at(index), @source, id, new_position)
  }

  id = @source.id_at(position)
  @source.move(id, new_position)
  proof move_misplaces_one_id(old self, @source, id, new_position)

  place_in_views(edit @views, @source.order, id, :kept)
}

// Takes out the item at a position in the source.
pub fn LiveList.remove(edit self, position: Int) -> ignorable (Item, Changes<Name>) {
  require 0 <= position < @size()
  claim identical(result.0, (old self).contents()[position])
  claim identical(@contents(), (old self).contents().without(position))
  claim identical(@names(), (old self).names())
  claim every index in 0..@names().size {
    before = (old self).view_at(index)
    @view_at(index).sorts(before.keys().without(position), before.direction())
  }

  claim identical(result.1.map(((name, _)) => name), @names())
  claim every index, (_, change) in result.1 {
    (before, after) = ((old self).view_at(index), @view_at(index))
    change.describes(before.positions().find(position), none)
      and change.leads(before.contents(), none, after.contents())
  } by {
    (before, after) = ((old self).view_at(index), @view_at(index))
    id = (old @source).order.ids()[position]
    row_is_found(before, id)
    items_follow_ids(before, after, id, none, change, is_move: false)
  }

  // Giving the item no key in any view hides it, which takes out its rows and drops its keys. That
  // comes first, since a view may only hold, or be asked to place, an id that's in the source.
  id = @source.id_at(position)
  no_keys = List<SortKey?>.filled_by(@views.size, _ => none)
  changes = place_in_views(edit @views, @source.order, id, :given(no_keys))
  (@source.remove(id), changes)
}

// Adds a view of the items that are in the list now and those that come later. If a view has this
// name already, it's filtered and sorted afresh, so a copy of it has to be made again. To keep the
// copy, use refresh_view.
pub fn LiveList.set_view(
  edit self,
  name: Name,
  key_of: fn(Name, Item) -> SortKey?,
  direction: Direction = :ascending,
) {
  require name == name  // A view whose name has a NaN could never be read or removed.
  claim @has_view(name)
  claim identical(@contents(), (old self).contents())
  claim identical(
    @names(),
    (old self).names() + if (old self).has_view(name) { [] } else { [name] },
  )

  // The keys are claimed one by one, since a claim that used `map` couldn't be proved for a key_of
  // that might panic.
  claim every index in 0..@names().size {
    if index == @index_of(name) {
      @view_at(index).direction() == direction and every position, key in @view_at(index).keys() {
        identical(key, key_of(name, @contents()[position]))
      }
    } else {
      identical(@view_at(index), (old self).view_at(index))
    }
  }

  rows = Rows.new(@source.order, direction, id => key_of(name, @source.item(id)))
  match @find_view(name) {
    some(index) => @views[index].rows = rows
    none => @views.push(NamedRows { name, rows })
  }
}

// Filters and sorts a view afresh, as set_view does, and reports what that did to its rows. The
// view keeps its direction unless it's given one. Panics if no view has this name.
pub fn LiveList.refresh_view(
  edit self,
  name: Name,
  key_of: fn(Name, Item) -> SortKey?,
  direction: Direction? = none,
) -> ignorable Report {
  claim identical(@contents(), (old self).contents())
  claim identical(@names(), (old self).names()) and @has_view(name)

  // The keys are claimed one by one, for the same reason as in set_view.
  claim every index in 0..@names().size {
    if index == @index_of(name) {
      @view_at(index).direction() == (direction else (old self).view_at(index).direction())
        and every position, key in @view_at(index).keys() {
          identical(key, key_of(name, @contents()[position]))
        }
    } else {
      identical(@view_at(index), (old self).view_at(index))
    }
  }

  // A position says which item a row shows, since the source hasn't changed.
  claim @index_of(name) is some(index)
      and result.describes((old self).view_at(index).positions(), @view_at(index).positions()) by {
    if @index_of(name) is some(index) {
      positions_follow_ids((old self).view_at(index), @view_at(index), result)
    }
  }

  index = @find_view(name) else panic("the list has no view with this name")
  new_direction = direction else @views[index].rows.direction
  rows = Rows.new(@source.order, new_direction, id => key_of(name, @source.item(id)))
  before = replace(edit @views[index].rows, rows)
  report.between(before.order, @views[index].rows.order)
}

// Returns whether there was such a view.
pub fn LiveList.remove_view(edit self, name: Name) -> ignorable Bool {
  claim identical(@contents(), (old self).contents())
  claim result == (old self).has_view(name) and not @has_view(name)
  claim identical(
    @views,
    if (old self).index_of(name) is some(index) { (old @views).without(index) } else { old @views },
  )

  index = @find_view(name) else return false
  _ = @views.remove(index)
  true
}

pub fn LiveList.has_view(self, name: Name) -> Bool {
  claim result == (@index_of(name) is not none)

  @find_view(name) is not none
}

// Panics if no view has this name.
pub fn LiveList.view(self, name: Name) -> View<Item, SortKey> {
  from self
  claim @index_of(name) is some(index) and identical(result, @view_at(index))
  claim identical(result.source_contents(), @contents()) and result.is_filtered_and_sorted() by {
    rows_are_filtered_and_sorted(result)
  }

  index = @find_view(name) else panic("the list has no view with this name")
  View { source: @source, rows: @views[index].rows }
}

fn LiveList.find_view(self, name: Name) -> Int? { @views.find_where(view => view.name == name) }

// An edit does this before it changes anything, so that a panic in key_of can't find the views half
// updated. The edits' claims about that only see the calls of key_of that are made here.
fn LiveList.ask_for_keys(self, item: Item, key_of: fn(Name, Item) -> SortKey?) -> List<SortKey?> {
  @views.map(view => key_of(view.name, item))
}

// An edit gives its item a new key for each view, unless it only moves the item.
type Keys<SortKey: Owned> = given(List<SortKey?>) | kept

// Puts an item where it belongs in each view. This isn't a method, since after a move the list's
// claim about its views doesn't hold until it's done.
fn place_in_views<Name: Copy + Owned, SortKey: Ordered + Owned>(
  edit views: [NamedRows<Name, SortKey>],
  source: CountedTree,
  id: Size,
  take keys: Keys<SortKey>,
) -> Changes<Name> {
  spec is_move = old keys is :kept

  require source.has(id), keys is not :given(given) or given.size == views.size

  claim every index, view in views {
    (before, after) = ((old views)[index].rows, view.rows)
    identical(view.name, (old views)[index].name)
      and after.direction == before.direction
      and identical(
        after.key_at(id),
        if old keys is :given(given) { given[index] } else { before.key_at(id) },
      )
      and (every other: Size {
        other == id or identical(after.key_at(other), before.key_at(other))
      })
      and if before.is_view_of(source) or (is_move and before.misplaces_only(source, id)) {
        after.is_view_of(source)
      }
  }

  claim result.size == views.size
  claim every index, (name, change) in result {
    (before, after) = ((old views)[index].rows, views[index].rows)
    identical(name, views[index].name)
      and change.is_true_of(before.row_at(id), after.row_at(id), is_move)
      and change.turns(before.order.ids(), id, after.order.ids())
      and if is_move and before.is_view_of(source) { change is :unchanged }
  }

  var changes = List<(Name, Change)>()
  match take keys {
    :given(given) => for index, key in take given {
      edit view = views[index]
      changes.push((view.name, view.rows.place(source, id, key)))
    }
    :kept => for edit view in views { changes.push((view.name, view.rows.follow_move(source, id))) }
  }

  changes
}

// The number of rows.
pub fn View.size(self) -> Int {
  claim result == @positions().size
  claim never panics

  @rows.size()
}

// Returns the item on a row, or none if the row is out of range.
pub fn View.get(self, row: Int) -> read Item? {
  claim identical(result, @contents().get(row))
  claim CountedTree.id_at.calls.size <= 1 and CountedTree.position_of never called
  claim never panics

  if not 0 <= row < @size() { return none }
  @source.item(@rows.id_at(row))
}

// Returns copies of the visible items, in the view's order.
pub fn View.items<Item: Owned + Copy, SortKey: Ordered + Owned>(self) -> List<Item> {
  claim identical(result, @contents())
  claim never panics

  List.filled_by(@size(), row => @source.item(@rows.id_at(row)))
}

// Returns the source position of the item on a row, or none if the row is out of range.
pub fn View.position_of(self, row: Int) -> Int? {
  claim result == @positions().get(row)
  claim CountedTree.id_at.calls.size <= 1 and CountedTree.position_of.calls.size <= 1
  claim never panics

  if not 0 <= row < @size() { return none }
  @source.position_of(@rows.id_at(row))
}

// Returns the row of the item at a source position, or none if it's hidden or out of range.
pub fn View.row_of(self, position: Int) -> Int? {
  claim result == @positions().find(position)
  claim CountedTree.id_at.calls.size <= 1 and CountedTree.position_of.calls.size <= 1
  claim never panics

  if not 0 <= position < @source.size() { return none }
  @rows.row_of(@source.id_at(position))
}

// The claims above are written in terms of these definitions, which are never compiled.

// The items of the source, in order.
pub spec fn LiveList.contents(self) -> List<Item> { @source.contents() }

// The names of the views, in the order that they were added.
pub spec fn LiveList.names(self) -> List<Name> { @views.map(view => view.name) }

pub spec fn LiveList.index_of(self, name: Name) -> Int? {
  @names().find_where(other => other == name)
}

pub spec fn LiveList.view_at(self, index: Int) -> View<Item, SortKey> {
  require 0 <= index < @views.size

  View { source: @source, rows: @views[index].rows }
}

pub spec fn View.source_contents(self) -> List<Item> { @source.contents() }

// For each position in the source, the key that its item was last given in this view.
pub spec fn View.keys(self) -> List<SortKey?> { @source.order.ids().map(id => @rows.key_at(id)) }

pub spec fn View.direction(self) -> Direction { @rows.direction }

// For each row, the position in the source that it shows.
pub spec fn View.positions(self) -> List<Int> {
  @rows.order.ids().map(id => @source.order.rank(id))
}

// For each row, the item that it shows.
pub spec fn View.contents(self) -> List<Item> {
  @positions().map(position => @source_contents()[position])
}

// Whether these are the keys and the direction that the view goes by.
pub spec fn View.sorts(self, keys: [SortKey?], direction: Direction) -> Bool {
  identical(@keys(), keys) and @direction() == direction
}

// Whether a move takes a visible item past another whose key is neither before nor after its own.
pub spec fn View.passes_a_tie(self, position: Int, new_position: Int) -> Bool {
  keys = @keys()
  keys.get(position) is some(some(key)) and any passed in 0..keys.size {
    passed != position
      and min(position, new_position) <= passed <= max(position, new_position)
      and keys[passed] is some(other)
      and (key == other or (key != key and other != other))
  }
}

// The rows show just the positions that have a key, and every two rows are in the order that a
// stable sort gives them. That order is strict, so no position is shown twice.
pub spec fn View.is_filtered_and_sorted(self) -> Bool {
  keys = @keys()
  positions = @positions()
  (every position, key in keys { positions.has(position) == (key is not none) })
    and (every position in positions { 0 <= position < keys.size })
    and every row, position in positions {
      every earlier in positions[..row] {
        keys[earlier] is some(a)
          and keys[position] is some(b)
          and is_stably_before(a, earlier, b, position, @direction())
      }
    }
}
