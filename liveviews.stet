// A list with filtered and sorted views that follow its edits.
//
// A *position* is an index into the source list, and a *row* is an index into a view. Both start
// at 0.
//
// Whenever an item is added or changed, the caller passes a function `key_of`. It's given a view's
// name and the item, and returns the item's sort key in that view, or none to hide it there. The
// list keeps the answers, and not the function.

pub module

import ./internal/change
import ./internal/key_order
import ./internal/rows { Rows }
import ./internal/source { Source }

// What an edit did to one view: inserted(row), removed(row), updated(row), moved(row, new_row) or
// unchanged.
pub type Change = change.Change

// What an edit did to each view, in the order that the views were added.
pub type Changes<Name> = List<(Name, Change)>

// A view is ascending or descending. Either way, items whose keys tie are in the source's order.
pub type Direction = key_order.Direction

// Each view has a Name of the user's choosing, such as a case of a variant.
pub type LiveList<Item: Owned, Name: Equal + Copy + Owned, SortKey: Ordered + Owned> {
  source: Source<Item>,
  views: List<NamedRows<Name, SortKey>>,
}
  claim every view in @views { view.rows.is_view_of(@source.order) }

type NamedRows<Name: Owned, SortKey: Ordered + Owned> { name: Name, rows: Rows<SortKey> }

// Reads one view of a LiveList, which it borrows.
pub type View<Item: Owned, SortKey: Ordered + Owned> {
  source: read Source<Item>,
  rows: read Rows<SortKey>,
}
  claim @rows.is_view_of(@source.order)

pub fn LiveList.new() -> LiveList<Item, Name, SortKey> {
  claim result.contents().size == 0 and result.views.size == 0

  LiveList { source: Source.new(), views: [] }
}

pub fn LiveList.size(self) -> Int {
  claim result == @contents().size

  @source.size()
}

// Returns none if the position is out of range. The item is read-only, since the views have to hear
// of a change.
pub fn LiveList.get(self, position: Int) -> read Item? {
  claim identical(result, @contents().get(position))

  if not 0 <= position < @size() { return none }
  @source.item(@source.id_at(position))
}

// Returns copies of all the items, in the source's order.
pub fn LiveList.items<Item: Owned + Copy, Name: Equal + Copy + Owned, SortKey: Ordered + Owned>(
  self,
) -> List<Item> {
  claim identical(result, @contents())

  List.filled_by(@size(), position => @source.item(@source.id_at(position)))
}

// Adds an item at a position in the source. The later items each move up by one.
pub fn LiveList.insert(
  edit self,
  position: Int,
  take item: Item,
  key_of: fn(Name, Item) -> SortKey?,
) -> ignorable Changes<Name> {
  require 0 <= position <= @size()
  claim identical(
    @contents(),
    (old self).contents()[..position] + [old item] + (old self).contents()[position..],
  )

  @place(@source.insert(position, item), key_of)
}

// Adds an item at the end of the source.
pub fn LiveList.push(
  edit self,
  take item: Item,
  key_of: fn(Name, Item) -> SortKey?,
) -> ignorable Changes<Name> {
  claim identical(@contents(), (old self).contents() + [old item])

  @insert(@size(), item, key_of)
}

// Replaces the item at a position in the source.
pub fn LiveList.update(
  edit self,
  position: Int,
  take item: Item,
  key_of: fn(Name, Item) -> SortKey?,
) -> ignorable Changes<Name> {
  require 0 <= position < @size()
  claim identical(@contents(), (old self).contents().with_item_at(position, old item))

  id = @source.id_at(position)
  @source.replace(id, item)
  @place(id, key_of)
}

// Takes out the item at a position in the source.
pub fn LiveList.remove(edit self, position: Int) -> ignorable (Item, Changes<Name>) {
  require 0 <= position < @size()
  claim identical(result.0, (old self).contents()[position])
  claim identical(@contents(), (old self).contents().without(position))

  id = @source.id_at(position)
  changes = @place(id, (_, _) => none)
  (@source.remove(id), changes)
}

// Adds a view of the items that are in the list now and those that come later. If a view has this
// name already, it's filtered and sorted afresh, so a copy of it has to be made again.
pub fn LiveList.set_view(
  edit self,
  name: Name,
  key_of: fn(Name, Item) -> SortKey?,
  direction: Direction = :ascending,
) {
  claim identical(@contents(), (old self).contents())

  rows = Rows.new(@source.order, direction, id => key_of(name, @source.item(id)))
  match @find_view(name) {
    some(index) => @views[index].rows = rows
    none => @views.push(NamedRows { name, rows })
  }
}

// Returns whether there was such a view.
pub fn LiveList.remove_view(edit self, name: Name) -> ignorable Bool {
  claim identical(@contents(), (old self).contents())

  index = @find_view(name) else return false
  _ = @views.remove(index)
  true
}

pub fn LiveList.has_view(self, name: Name) -> Bool { @find_view(name) is not none }

pub fn LiveList.view(self, name: Name) -> View<Item, SortKey> {
  from self
  require @has_view(name)

  index = @find_view(name) else panic("the view exists")
  View { source: @source, rows: @views[index].rows }
}

fn LiveList.find_view(self, name: Name) -> Int? { @views.find_where(view => view.name == name) }

// Asks for an item's key in each view, and puts it where it belongs there.
fn LiveList.place(edit self, id: Size, key_of: fn(Name, Item) -> SortKey?) -> Changes<Name> {
  proved require @source.order.contains(id)
  claim identical(@source, old @source) and @views.size == old @views.size
  claim every index, view in @views {
    before = (old @views)[index]
    identical(view.name, before.name)
      and view.rows.direction == before.rows.direction
      and identical(view.rows.key_at(id), key_of(view.name, @source.value(id)))
      and every other: Size {
        other == id or identical(view.rows.key_at(other), before.rows.key_at(other))
      }
  }

  var changes = List<(Name, Change)>()
  for edit view in @views {
    key = key_of(view.name, @source.item(id))
    changes.push((view.name, view.rows.place(@source.order, id, key)))
  }

  changes
}

// The number of rows.
pub fn View.size(self) -> Int { @rows.size() }

// Returns the item on a row, or none if the row is out of range.
pub fn View.get(self, row: Int) -> read Item? {
  if not 0 <= row < @size() { return none }
  @source.item(@rows.id_at(row))
}

// Returns copies of the visible items, in the view's order.
pub fn View.items<Item: Owned + Copy, SortKey: Ordered + Owned>(self) -> List<Item> {
  List.filled_by(@size(), row => @source.item(@rows.id_at(row)))
}

// Returns the source position of the item on a row, or none if the row is out of range.
pub fn View.position_of(self, row: Int) -> Int? {
  if not 0 <= row < @size() { return none }
  @source.position_of(@rows.id_at(row))
}

// Returns the row of the item at a source position, or none if it's hidden or out of range.
pub fn View.row_of(self, position: Int) -> Int? {
  if not 0 <= position < @source.size() { return none }
  @rows.row_of(@source.id_at(position))
}

// The claims above are written in terms of these definitions, which are never compiled.

// The items of the source, in order.
pub spec fn LiveList.contents(self) -> List<Item> { @source.contents() }
