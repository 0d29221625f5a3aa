// A list with filtered and sorted views that follow its edits.

pub module

import ./internal/source { Source }

pub type LiveList<Item: Owned> { source: Source<Item> }

pub fn LiveList.new() -> LiveList<Item> { LiveList { source: Source.new() } }

pub fn LiveList.size(self) -> Int { @source.size() }

// Returns none if the position is out of range. The item is read-only, since the views have to hear
// of a change.
pub fn LiveList.get(self, position: Int) -> read Item? {
  if not 0 <= position < @size() { return none }
  @source.item(@source.id_at(position))
}

// Returns copies of all the items, in the source's order.
pub fn LiveList.items<Item: Owned + Copy>(self) -> List<Item> {
  List.filled_by(@size(), position => @source.item(@source.id_at(position)))
}

// Adds an item at a position in the source. The later items each move up by one.
pub fn LiveList.insert(edit self, position: Int, take item: Item) {
  require 0 <= position <= @size()

  _ = @source.insert(position, item)
}

// Adds an item at the end of the source.
pub fn LiveList.push(edit self, take item: Item) { @insert(@size(), item) }

// Replaces the item at a position in the source.
pub fn LiveList.update(edit self, position: Int, take item: Item) {
  require 0 <= position < @size()

  @source.replace(@source.id_at(position), item)
}

// Takes out the item at a position in the source.
pub fn LiveList.remove(edit self, position: Int) -> Item {
  require 0 <= position < @size()

  @source.remove(@source.id_at(position))
}
