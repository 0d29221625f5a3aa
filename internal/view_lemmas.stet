// The code works with ids, while the claims of liveviews.stet speak of positions and items. These
// lemmas connect the two.

part of liveviews

proof fn row_is_found<Item: Owned, SortKey: Ordered + Owned>(view: View<Item, SortKey>, id: Size) {
  require view.source.order.contains(id)
  claim view.positions().find(view.source.order.rank(id)) == view.rows.row_at(id)
}

proof fn rows_show_their_ids<Item: Owned, SortKey: Ordered + Owned>(view: View<Item, SortKey>) {
  claim view.contents().size == view.rows.order.ids().size
  claim every row, id in view.rows.order.ids() {
    identical(view.contents()[row], view.source.value(id))
  }
}

// The steps keep this proof from needing a search of minutes for each type of key.
proof fn rows_are_filtered_and_sorted<Item: Owned, SortKey: Ordered + Owned>(
  view: View<Item, SortKey>,
) {
  claim view.is_filtered_and_sorted()

  (keys, positions, ids) = (view.keys(), view.positions(), view.rows.order.ids())
  prove every row, id in ids {
    view.rows.order.contains(id)
      and view.rows.order.rank(id) == row
      and view.source.order.contains(id)
      and positions[row] == view.source.order.rank(id)
      and 0 <= positions[row] < keys.size
      and identical(keys[positions[row]], view.rows.key_at(id))
  }

  prove every position, key in keys { positions.has(position) == (key is not none) } by {
    id = view.source.order.ids()[position]
    prove view.source.order.contains(id) and view.source.order.rank(id) == position
  }
}

// A change that's right for a view's ids is right for its items too.
proof fn items_follow_ids<Item: Owned, SortKey: Ordered + Owned>(
  before: View<Item, SortKey>,
  after: View<Item, SortKey>,
  id: Size,
  new_item: Item?,
  change: Change,
  is_move: Bool,
) {
  require change.is_true_of(before.rows.row_at(id), after.rows.row_at(id), is_move)
  require change.turns(before.rows.order.ids(), id, after.rows.order.ids())
  require after.source.keeps_others(before.source, id)
  require if after.rows.order.contains(id) {
    identical(
      some(after.source.value(id)),
      if is_move { some(before.source.value(id)) } else { new_item },
    )
  }

  claim change.leads(before.contents(), new_item, after.contents())

  rows_show_their_ids(before)
  rows_show_their_ids(after)
  cases change
}

// Keys are kept by id, so they go with their items.
proof fn keys_follow_ids<Item: Owned, SortKey: Ordered + Owned>(
  before: View<Item, SortKey>,
  after: View<Item, SortKey>,
  position: Int,
  new_position: Int,
) {
  spec ids = before.source.order.ids()

  require 0 <= position < ids.size, 0 <= new_position < ids.size
  require after.source.order.ids() == with_moved(ids, position, new_position)
  require every id: Size { identical(after.rows.key_at(id), before.rows.key_at(id)) }

  claim identical(after.keys(), with_moved(before.keys(), position, new_position))
}

// A move leaves the other ids in their order, so only its own can be on the wrong row.
proof fn move_misplaces_one_id<Item: Owned, Name: Equal + Copy + Owned, SortKey: Ordered + Owned>(
  before: LiveList<Item, Name, SortKey>,
  source: Source<Item>,
  id: Size,
  new_position: Int,
) {
  require before.source.order.contains(id), source.reorders(before.source, id, new_position)
  claim every view in before.views { view.rows.misplaces_only(source.order, id) }
}

// Rows go by the source's order only where their keys tie.
proof fn only_a_tie_moves_a_row<Item: Owned, SortKey: Ordered + Owned>(
  before: View<Item, SortKey>,
  source: Source<Item>,
  id: Size,
  new_position: Int,
) {
  spec position = before.source.order.rank(id)

  require before.source.order.contains(id), source.reorders(before.source, id, new_position)

  claim before.passes_a_tie(position, new_position) or before.rows.is_view_of(source.order)

  prove every other: Size {
    if before.source.order.contains(other) {
      0 <= before.source.order.rank(other) < before.keys().size
        and identical(before.keys()[before.source.order.rank(other)], before.rows.key_at(other))
    }
  }
}

// A report that's right for a view's ids is right for their positions too.
proof fn positions_follow_ids<Item: Owned, SortKey: Ordered + Owned>(
  before: View<Item, SortKey>,
  after: View<Item, SortKey>,
  refreshed: Report,
) {
  require identical(before.source, after.source)
  require refreshed.describes(before.rows.order.ids(), after.rows.order.ids())
  claim refreshed.describes(before.positions(), after.positions())

  prove every row, id in before.rows.order.ids() {
    refreshed.new_row(row) == after.positions().find(before.positions()[row])
  } by {
    row_is_found(after, id)
  }

  prove every row, id in after.rows.order.ids() {
    refreshed.old_row(row) == before.positions().find(after.positions()[row])
  } by {
    row_is_found(before, id)
  }
}
