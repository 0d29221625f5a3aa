# Notes

## Open questions about the spec
None.

## Rules that must always hold
1. A view shows exactly my visible items, each once, in the order of their keys. Items whose keys tie are in the order of the source.
2. A row leads to the source item that it shows, and that item leads back to the same row. A hidden item has no row.
3. Replaying every change and report of a view once, in order, keeps my copy identical to the view.
4. An update is reported as a move only when the item's row really changes.
5. An edit changes only the item that I named. No other item is lost, repeated, reordered or given another key.
6. Edits and lookups stay quick however long the list is, and whatever order the edits come in, and however far an item is moved.
7. A refresh leaves its view just as a rebuild in the same direction would, and touches neither the source, the other views nor their order.
8. Making a refresh's steps one by one, or replaying its report whole, leaves my copy identical to the view, and later edits keep it so.
9. A refresh never removes or inserts an item that stays visible, and never reports more moves than are needed.
10. A selection that I follow through a refresh is still on the very same item.
11. A refresh and its replay each take O(n log n) time at most, however many rows move. Following a row takes O(log n).
12. A move never loses, repeats or alters an item, and the other items keep their order in the source.
13. After a move, every item has the visibility and the key that it had in every view.
14. A view's direction changes in a refresh only when I give another.
15. Replaying a change never replaces or loses the entry of an item that wasn't replaced or removed.

## Other rules
- Visibility and keys are supplied with each insert, push or update, by a function that answers with a key, or with none to hide the item.
- An item's "place" is its row number. A new key that leaves the item on the same row is an update, and not a move.
- A list that shrinks keeps its room, so a rebuild or a refresh of a list that was once long stays costly.
- An update of a visible item is always reported, even if the new item and its key equal the old ones. Items needn't have `==`.
- An insert, a push or an update calls `key_of` once for each view, in the order that the views were added, and before it changes anything.
- Ties follow the source, so moving an item past a visible one whose key ties with its own changes its row. That view reports `:moved(row, new_row, is_replaced: false)`. Any other view reports `:unchanged`, even if it shows the item.
- A view that's rebuilt by `set_view` keeps its place in the list of changes.
- A refresh calls `key_of` once for each item, in the source's order, and before it changes anything. With an unknown name, it panics without calling it.
- A change's `entry_for` is given a row, as a report's is. That row too is only the view's until the next edit, refresh or rebuild.
- Replaying a report asks for all of its new entries before it changes the copy.
- Replaying a change that's out of range panics before it asks for an entry.
