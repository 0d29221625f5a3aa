// This file is only here for its proofs. They say what the package's claims add up to, in terms
// that share nothing with its own definition of the order.

import ./liveviews { LiveList, View }

// A view shows the positions that std's filter and stable sort give for the same keys.
pub fn filter_then_sort(view: View<Int, Int>, keys: [Int?], is_descending: Bool) -> List<Int> {
  proved require view.is_filtered_and_sorted()
  proved require view.sorts(keys, if is_descending { :descending } else { :ascending })
  claim result == view.positions()

  var positions =
    List.filled_by(keys.size, position => position).filter(position => keys[position] is not none)
  prove every position, key in keys { positions.has(position) == (key is not none) }
  prove every j in 0..positions.size {
    every i in 0..j { positions[i] < positions[j] }
  }

  positions.sort_with((a, b) => {
    (first, second) = (keys[a] else 0, keys[b] else 0)
    if is_descending { first > second } else { first < second }
  })

  proof same_members_sorted(
    positions,
    view.positions(),
    (a, b) => is_ahead(keys, is_descending, a, b),
  )
  positions
}

spec fn is_ahead(keys: [Int?], is_descending: Bool, a: Int, b: Int) -> Bool {
  if not (0 <= a < keys.size and 0 <= b < keys.size) { return false }
  (first, second) = (keys[a] else 0, keys[b] else 0)
  if first == second { a < b } else { (first > second) == is_descending }
}

// An edit that's aimed at a row never lands on some other item.
pub proof fn row_leads_to_its_item(list: LiveList<Int, Int, Int>, name: Int, row: Int) {
  spec view = list.view(name)

  require list.has_view(name), 0 <= row < view.size()

  claim view.position_of(row) is some(position)
    and list.get(position) == view.get(row)
    and view.row_of(position) == row
}
