# Notes

## Rules that must always hold
1. A view shows exactly my visible items, each once, in the order of their keys. Items whose keys tie are in the order of the source.
2. A row leads to the source item that it shows, and that item leads back to the same row. A hidden item has no row.
3. An edit changes only the item that I named, and a move changes only its position. No other item is lost, repeated, altered or reordered, or given another key or visibility in any view.
4. An update is reported as a move only when the item's row really changes.
5. A refresh leaves its view just as a rebuild in the same direction would, and changes that direction only when I give another. It touches neither the source, the other views nor their order.
6. A refresh never removes or inserts an item that stays visible, and never reports more moves than are needed.
7. A selection that I follow through a refresh is still on the very same item.
8. Replaying every change and report of a view once, in order, keeps my copy identical to the view, whether I replay a report whole or make its steps one by one.
9. Replaying a change never replaces or loses the entry of an item that wasn't replaced or removed.
10. Edits and lookups stay quick however long the list is, whatever order the edits come in, and however far an item is moved. A refresh and its replay each take O(n log n) time at most, however many rows move, and following a row takes O(log n).

## Other rules
- An update of a visible item is always reported, even if the new item and its key equal the old ones.
- A refresh asks `key_of` for all of its keys before it changes anything. With an unknown name, it panics without asking.
- Replaying a report asks for all of its new entries before it changes the copy.
- Replaying a change that's out of range panics before it asks for an entry.
