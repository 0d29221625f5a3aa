// The rows of one view: the ids of its visible items, in the order that they're shown.

import ./change { Change }
import ./counted_tree { CountedTree, Id }
import ./key_order { Direction, is_before }

// The keys are indexed by id. An id has a key exactly when it's in the tree.
pub type Rows<SortKey: Ordered + Owned> {
  direction: Direction,
  keys: List<SortKey?>,
  order: CountedTree,
}

// Sorts the ids that have a key. The source is the tree of all the ids, in the source's order.
pub fn Rows.new(
  source: CountedTree,
  direction: Direction,
  key_of: fn(Id) -> SortKey?,
) -> Rows<SortKey> {
  var rows = Rows<SortKey> { direction, keys: [], order: CountedTree.new() }
  var visible = List<Id>()
  for position in 0..source.size() {
    id = source.id_at(position)
    rows.set_key(id, key_of(id))
    if rows.keys[id] is not none { visible.push(id) }
  }

  // The sort is stable, so ties stay in the source's order.
  visible.sort_with((a, b) => is_before(rows.key(a), rows.key(b), direction))
  for row, id in visible { rows.order.insert(row, id) }
  rows
}

pub fn Rows.size(self) -> Int { @order.size() }

pub fn Rows.id_at(self, row: Int) -> Id { @order.id_at(row) }

pub fn Rows.row_of(self, id: Id) -> Int? {
  if @order.has(id) { @order.position_of(id) } else { none }
}

// Puts an item of the source where its new key belongs, or hides it if it has none.
pub fn Rows.place(edit self, source: CountedTree, id: Id, take key: SortKey?) -> Change {
  before = @row_of(id)
  if before is some(row) and key == @keys[id] { return :updated(row) }

  if before is not none { @order.remove(id) }
  @set_key(id, key)
  after: Int? = if @keys[id] is none { none } else { @row_for(source, id) }
  if after is some(row) { @order.insert(row, id) }
  change.between(before, after)
}

// Finds the row where an id belongs. It has its key already, but isn't in the tree yet.
fn Rows.row_for(self, source: CountedTree, id: Id) -> Int {
  key = @key(id)
  position = source.position_of(id)
  @order.partition_point(other => {
    other_key = @key(other)
    if is_before(other_key, key, @direction) { return true }
    if is_before(key, other_key, @direction) { return false }
    source.position_of(other) < position
  })
}

fn Rows.key(self, id: Id) -> read SortKey { @keys[id] else panic("a visible item has a key") }

fn Rows.set_key(edit self, id: Id, take key: SortKey?) {
  while @keys.size <= id { @keys.push(none) }
  @keys[id] = key
}
