// The items of the source list. Each has an id, which stays the same while other items come and go,
// so a view can refer to it without being renumbered on every edit.

import ./counted_tree { CountedTree, Id }
import ./lists { with_inserted, with_moved }

// The items are indexed by id. A removed item's id is vacant until it's given to a new one.
pub type Source<Item: Owned> {
  pub readonly order: CountedTree,
  items: List<Item?>,
  vacant: List<Id>,
}
  claim every id: Id {
    @order.contains(id) == (id < @items.size and @items[id] is not none)
  }
  claim every id in @vacant { id < @items.size and @items[id] is none }
  claim every j in 0..@vacant.size {
    every i in 0..j { @vacant[i] != @vacant[j] }
  }

pub spec fn Source.value(self, id: Id) -> Item {
  require @order.contains(id)

  @items[id] else never
}

// All the items, in order.
pub spec fn Source.contents(self) -> List<Item> { @order.ids().map(id => @value(id)) }

// Whether the items that both have are the same, apart from the one with this id.
pub spec fn Source.keeps_others(self, before: Source<Item>, id: Id) -> Bool {
  every other: Id {
    if other != id and @order.contains(other) and before.order.contains(other) {
      identical(@value(other), before.value(other))
    }
  }
}

// Whether this has the order of an earlier source, but with one id moved to a position.
pub spec fn Source.reorders(self, before: Source<Item>, id: Id, position: Int) -> Bool {
  old_position = before.order.rank(id)
  0 <= old_position < before.order.ids().size
    and 0 <= position < before.order.ids().size
    and @order.ids() == with_moved(before.order.ids(), old_position, position)
    and @order.rank(id) == position
    and every other: Id {
      rank = before.order.rank(other) - Int(before.order.rank(other) > old_position)
      @order.contains(other) == before.order.contains(other)
        and if other != id and @order.contains(other) {
          @order.rank(other) == rank + Int(rank >= position)
        }
    }
}

pub fn Source.new() -> Source<Item> { Source { order: CountedTree.new(), items: [], vacant: [] } }

pub fn Source.size(self) -> Int { @order.size() }

pub fn Source.id_at(self, position: Int) -> Id { @order.id_at(position) }

pub fn Source.position_of(self, id: Id) -> Int { @order.position_of(id) }

pub fn Source.item(self, id: Id) -> read Item { @items[id] else panic("the id is in use") }

pub fn Source.insert(edit self, position: Int, take item: Item) -> Id {
  require 0 <= position <= @size()
  claim not (old @order).contains(result) and @order.adds_to(old @order, position, result)
  claim identical(@value(result), old item) and @keeps_others(old self, result)
  claim identical(@contents(), with_inserted((old self).contents(), position, old item))

  id = @vacant.pop() else Id(@items.size)
  if id == @items.size { @items.push(item) } else { @items[id] = item }
  @order.insert(position, id)
  id
}

pub fn Source.replace(edit self, id: Id, take item: Item) {
  require @order.has(id)
  claim identical(@order, old @order)
  claim identical(@value(id), old item) and @keeps_others(old self, id)
  claim identical(@contents(), (old self).contents().with_item_at(@order.rank(id), old item))

  @items[id] = item
}

pub fn Source.move(edit self, id: Id, new_position: Int) {
  require @order.has(id), 0 <= new_position < @size()
  claim @reorders(old self, id, new_position)
  claim identical(@value(id), (old self).value(id)) and @keeps_others(old self, id)
  claim identical(
    @contents(),
    with_moved((old self).contents(), (old @order).rank(id), new_position),
  )

  @order.remove(id)
  @order.insert(new_position, id)
}

pub fn Source.remove(edit self, id: Id) -> Item {
  require @order.has(id)
  claim @order.takes_from(old @order, id)
  claim identical(result, (old self).value(id)) and @keeps_others(old self, id)
  claim identical(@contents(), (old self).contents().without((old @order).rank(id)))

  @order.remove(id)
  @vacant.push(id)
  @items[id].take() else panic("the id is in use")
}
