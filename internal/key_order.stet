// How a view compares its sort keys.

pub type Direction = ascending | descending

// A key that is or contains a NaN goes last, as it does in std's sorts. With `<` alone it would tie
// with every key, and a search that met it could put some other item on the wrong row.
pub fn is_before<SortKey: Ordered>(a: SortKey, b: SortKey, direction: Direction) -> Bool {
  if has_nan(a) { return false }
  if has_nan(b) { return true }
  match direction {
    :ascending => a < b
    :descending => b < a
  }
}

fn has_nan<SortKey: Ordered>(key: SortKey) -> Bool { key != key }

// The order of a stable sort, for items that have these keys and these positions in the source.
pub spec fn is_stably_before<SortKey: Ordered>(
  a: SortKey,
  a_position: Int,
  b: SortKey,
  b_position: Int,
  direction: Direction,
) -> Bool {
  // Only a key with a NaN is unequal to itself.
  if a != a and b != b { return a_position < b_position }
  if a != a or b != b { return a == a }
  if a == b { return a_position < b_position }
  if direction == :ascending { a < b } else { a > b }
}
