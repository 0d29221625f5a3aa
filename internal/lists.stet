// What an edit makes of a list, for claims. These go with std's `without` and `with_item_at`.

pub spec fn with_inserted<T: Exact>(items: [T], at: Int, item: T) -> List<T> {
  require 0 <= at <= items.size

  items[..at] + [item] + items[at..]
}

pub spec fn with_moved<T: Exact>(items: [T], at: Int, new_at: Int) -> List<T> {
  require 0 <= at < items.size, 0 <= new_at < items.size

  with_inserted(items.without(at), new_at, items[at])
}
