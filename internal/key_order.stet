// How a view compares its sort keys.

pub type Direction = ascending | descending

// A key that is or contains a NaN goes last, as it does in std's sorts. With `<` alone it would tie
// with every key, and a search that met it could put some other item on the wrong row.
pub fn is_before<SortKey: Ordered>(a: SortKey, b: SortKey, direction: Direction) -> Bool {
  if has_nan(a) { return false }
  if has_nan(b) { return true }
  match direction {
    :ascending => a < b
    :descending => b < a
  }
}

fn has_nan<SortKey: Ordered>(key: SortKey) -> Bool { key != key }
