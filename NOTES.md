# Notes

## Open questions about the spec
- **How does the user supply visibility and a sort key?** The spec doesn't say. Here an edit takes a function that's asked once for each view, and answers with a key, or with none to hide the item.
- **What is an item's "place"?** Here it's the item's row number in the view. A new key that leaves the item on the same row is an update, and not a move.
- **Should a list that shrinks give its memory back?** The spec doesn't say. Here it doesn't, so a list that was once long stays costly (README.md, "Speed"). It could renumber its items whenever most have gone, but then an occasional `remove` would have to rebuild every view.

## Rules that must always hold
1. A view shows exactly my visible items, each once, in the order of their keys. Items whose keys tie are in the order of the source.
2. A row leads to the source item that it shows, and that item leads back to the same row. A hidden item has no row.
3. If I replay the reported changes on my copy of a view, the copy stays identical to the view.
4. An update is reported as a move only when the item's row really changes.
5. An edit changes only the item that I named. No other item is lost, repeated, reordered or given another key.
6. Edits and lookups stay quick however long the list is, and whatever order the edits come in.

## Other rules
- An update of a visible item is always reported, even if the new item and its key equal the old ones. Items needn't have `==`.
- An edit calls `key_of` once for each view, in the order that the views were added, and before it changes anything.
- A view that's rebuilt by `set_view` keeps its place in the list of changes.
