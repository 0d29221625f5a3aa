// The items of the source list. Each has an id, which stays the same while other items come and go,
// so a view can refer to it without being renumbered on every edit.

import ./counted_tree { CountedTree, Id }

// The items are indexed by id. A removed item's id is vacant until it's given to a new one.
pub type Source<Item: Owned> {
  pub readonly order: CountedTree,
  items: List<Item?>,
  vacant: List<Id>,
}
  claim @order.is_valid()

pub fn Source.new() -> Source<Item> { Source { order: CountedTree.new(), items: [], vacant: [] } }

pub fn Source.size(self) -> Int { @order.size() }

pub fn Source.id_at(self, position: Int) -> Id { @order.id_at(position) }

pub fn Source.position_of(self, id: Id) -> Int { @order.position_of(id) }

pub fn Source.item(self, id: Id) -> read Item { @items[id] else panic("the id is in use") }

pub fn Source.insert(edit self, position: Int, take item: Item) -> Id {
  id = @vacant.pop() else Id(@items.size)
  if id == @items.size { @items.push(item) } else { @items[id] = item }
  @order.insert(position, id)
  id
}

pub fn Source.replace(edit self, id: Id, take item: Item) { @items[id] = item }

pub fn Source.remove(edit self, id: Id) -> Item {
  @order.remove(id)
  @vacant.push(id)
  @items[id].take() else panic("the id is in use")
}
