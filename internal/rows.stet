// The rows of one view: the ids of its visible items, in the order that they're shown.
//
// The claims here are conditional, because a `proved require` on generic code would have to be
// proved again by each program that imports the package, for its own types and closures.

import ./change { Change }
import ./counted_tree { CountedTree, Id }
import ./key_order { Direction, is_before, is_stably_before }

// The keys are indexed by id. An id has a key exactly when it's in the tree.
pub type Rows<SortKey: Ordered + Owned> {
  pub readonly direction: Direction,
  keys: List<SortKey?>,
  pub readonly order: CountedTree,
}

// Sorts the ids that have a key. The source is the tree of all the ids, in the source's order.
pub fn Rows.new(
  source: CountedTree,
  direction: Direction,
  key_of: fn(Id) -> SortKey?,
) -> Rows<SortKey> {
  claim result.is_view_of(source) and result.direction == direction
  claim every id in source.ids() { identical(result.key_at(id), key_of(id)) }

  var rows = Rows<SortKey> { direction, keys: [], order: CountedTree.new() }
  var visible = List<Id>()
  for position in 0..source.size() {
    invariant every id: Id { visible.has(id) == (rows.key_at(id) is not none) }
    invariant every id in visible { source.contains(id) and source.rank(id) < position }
    invariant every j in 0..visible.size {
      every i in 0..j { source.rank(visible[i]) < source.rank(visible[j]) }
    }

    id = source.id_at(position)
    rows.set_key(id, key_of(id))
    if rows.keys[id] is not none { visible.push(id) }
  }

  // The sort is stable, so ties stay in the source's order.
  visible.sort_with((a, b) => is_before(rows.key(a), rows.key(b), direction))
  prove every j in 0..visible.size {
    every i in 0..j { rows.precedes(source, visible[i], visible[j]) }
  }

  for row, id in visible {
    invariant rows.order.ids() == visible[..row]

    rows.order.insert(row, id)
  }

  rows
}

pub fn Rows.size(self) -> Int { @order.size() }

pub fn Rows.id_at(self, row: Int) -> Id { @order.id_at(row) }

pub fn Rows.row_of(self, id: Id) -> Int? { @order.find(id) }

// Puts an item of the source where its new key belongs, or hides it if it has none.
pub fn Rows.place(edit self, source: CountedTree, id: Id, take key: SortKey?) -> Change {
  require source.has(id)
  claim if (old self).is_view_of(source) { @is_view_of(source) }
  claim @direction == old @direction
  claim result.describes((old self).row_at(id), @row_at(id))
  claim result.turns((old @order).ids(), id, @order.ids())
  claim identical(@key_at(id), old key)
  claim every other: Id {
    other == id or identical(@key_at(other), (old self).key_at(other))
  }

  // has_same_key is only for speed: an equal key belongs on the same row, so the tree can be left
  // alone. The new key is still stored, since equal keys can differ, as 0.0 and -0.0 do.
  before = @row_of(id)
  has_same_key = before is not none and key == @keys[id]
  @set_key(id, key)
  if has_same_key { return change.between(before, before) }

  if before is not none { @order.remove(id) }

  // Only this id's key has changed, and it's out of the tree, so the others are still in order.
  prove if (old self).is_view_of(source) { @is_sorted_in(source, misplaced: none) }

  after: Int? = if @keys[id] is none { none } else { @add_row(source, id) }
  change.between(before, after)
}

// Catches up with an item's move in the source. Its key is the same, but ties go by the source's
// order, so it may belong on another row.
pub fn Rows.follow_move(edit self, source: CountedTree, id: Id) -> Change {
  require source.has(id)
  claim if (old self).misplaces_only(source, id) { @is_view_of(source) }
  claim if (old self).is_view_of(source) { result is :unchanged }
  claim identical(@keys, old @keys) and @direction == old @direction
  claim result.describes_move((old self).row_at(id), @row_at(id))
  claim result.turns((old @order).ids(), id, @order.ids())

  row = @row_of(id) else return :unchanged
  @order.remove(id)
  new_row = @add_row(source, id)

  // If the row changed, the item went past the one that used to be on its new row.
  spec passed = (old @order).ids()[new_row]
  prove (old @order).contains(passed) and (old @order).rank(passed) == new_row
  prove if row != new_row {
    passed != id and @order.contains(passed) and (@order.rank(passed) < new_row) == (row < new_row)
  }

  if row == new_row { :unchanged } else { :moved(row, new_row, is_replaced: false) }
}

// Puts an id on the row where it belongs, and returns that row. It has its key already.
fn Rows.add_row(edit self, source: CountedTree, id: Id) -> Int {
  require source.has(id), not @order.has(id)
  claim @order.adds_to(old @order, result, id)
  claim identical(@keys, old @keys) and @direction == old @direction
  claim if (old self).lacks_only(source, id) { @is_view_of(source) }

  row = @row_for(source, id)
  @order.insert(row, id)

  // The new row is in order with each of the others.
  prove if (old self).lacks_only(source, id) {
    every other: Id {
      if other != id and @order.contains(other) {
        if @order.rank(other) < row {
          @precedes(source, other, id)
        } else {
          @precedes(source, id, other)
        }
      }
    }
  }

  row
}

// Finds the row where an id belongs. It has its key already, but isn't in the tree yet.
fn Rows.row_for(self, source: CountedTree, id: Id) -> Int {
  require source.has(id), not @order.has(id)
  claim 0 <= result <= @order.ids().size
  claim if @is_sorted_in(source, misplaced: none)
      and @order.ids().all(other => @key_at(other) is not none) {
    every row, other in @order.ids() {
      if row < result { @precedes(source, other, id) } else { @precedes(source, id, other) }
    }
  }

  key = @key(id)
  position = source.position_of(id)
  @order.partition_point(other => {
    other_key = @key(other)
    if is_before(other_key, key, @direction) { return true }
    if is_before(key, other_key, @direction) { return false }
    source.position_of(other) < position
  })
}

fn Rows.key(self, id: Id) -> read SortKey { @keys[id] else panic("a visible item has a key") }

fn Rows.set_key(edit self, id: Id, take key: SortKey?) {
  claim identical(@key_at(id), old key) and id < @keys.size
  claim every other: Id {
    other == id or identical(@key_at(other), (old self).key_at(other))
  }

  claim identical(@order, old @order) and @direction == old @direction

  while @keys.size <= id { @keys.push(none) }
  @keys[id] = key
}

// The claims above are written in terms of these definitions, which are never compiled.

pub spec fn Rows.key_at(self, id: Id) -> SortKey? {
  if id < @keys.size { @keys[id] } else { none }
}

pub spec fn Rows.row_at(self, id: Id) -> Int? { @order.rank_if_present(id) }

// The tree has exactly the ids that have a key. They're all in the source, and are stably sorted.
pub spec fn Rows.is_view_of(self, source: CountedTree) -> Bool {
  @is_sorted_in(source, misplaced: none) and @has_keyed_ids(missing: none)
}

// All that keeps this from being a view of the source is that one id has a key and no row.
spec fn Rows.lacks_only(self, source: CountedTree, id: Id) -> Bool {
  @is_sorted_in(source, misplaced: none) and @has_keyed_ids(missing: id)
}

// All that can keep this from being a view of the source is that one id is on the wrong row.
pub spec fn Rows.misplaces_only(self, source: CountedTree, id: Id) -> Bool {
  @is_sorted_in(source, misplaced: id) and @has_keyed_ids(missing: none)
}

// The ids that have a key are exactly those in the tree, along with any missing one.
spec fn Rows.has_keyed_ids(self, missing: Id?) -> Bool {
  every id: Id {
    (missing == id or @order.contains(id)) == (@key_at(id) is not none)
  }
}

// The tree's ids are all in the source, and are stably sorted, apart from any misplaced one.
spec fn Rows.is_sorted_in(self, source: CountedTree, misplaced: Id?) -> Bool {
  (every id: Id {
    if @order.contains(id) { source.contains(id) }
  })
    and every a: Id {
      every b: Id {
        if misplaced != a and misplaced != b and @order.contains(a) and @order.contains(b) {
          if @order.rank(a) < @order.rank(b) { @precedes(source, a, b) }
        }
      }
    }
}

spec fn Rows.precedes(self, source: CountedTree, a: Id, b: Id) -> Bool {
  @key_at(a) is some(a_key)
    and @key_at(b) is some(b_key)
    and is_stably_before(a_key, source.rank(a), b_key, source.rank(b), @direction)
}
