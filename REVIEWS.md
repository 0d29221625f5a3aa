# Reviews

## 2027-01-07, after `move` was added (33c2005)
**No bug found.**

### What I tried
All but the last of these ran in a separate program that adds the package.
- Random inserts, updates, moves, removals and refreshes on three views, beside a plain list that's sorted from scratch: 24,000 steps for each of 17 pairs of types, with many ties. Each step checked the rows, both translations and the replayed copies, and a report's steps were also made one by one. The items included optionals, `()` and empty records. The keys included the largest and smallest integers, odd Unicode, decimals, both zeros, and NaNs alone or inside tuples, lists, boxes and records.
- Times for 30,000 and a million items, with keys that all tie, are half NaN, rise and then fall, or are long texts. With a million, edits averaged under 45 µs and a refresh took under 3 s. The ticket's case 6 took 0.3 s.
- 2,000 views, a list cut from a million items to one, a list of lists, and editing a copy of a list.
- Reading a view after an edit, and a `key_of` that fails or reads the list that's being edited. The compiler refuses each.
- Proving and releasing a program whose own claims rely on `push`, `move` and `set_view`, with record items, Text keys and a `key_of` that can panic.
- `stet prove` lists six proof steps as "Not proved, since this program doesn't build their code". They do get checked: in a scratch copy I made one false in each of their three files, and each was refused.

### For the owner to decide
None of these breaks the spec, but each could hurt a user.
1. **A change can't be replayed on entries that can't be copied.** With `unique type Editor`, `change.replay(edit editors, Editor { … })` doesn't compile, though a report's `replay` takes the same list. So a table of such widgets can replay a refresh, but has to make each edit's change by hand, a move's included. README.md listed such entries as tested, without this limit.
2. **Replaying a move like any other edit loses the row's tick.** In a view whose keys tie, tick the first row, call `move(0, 2)`, and replay the change with a new entry, as for an update. The row arrives unticked, with no warning, and that's the loss that the ticket set out to end. It's kept only if the caller passes the row's own entry, as README.md's playlist does.
3. **A refresh turns a descending view around unless it's told the direction again.** A descending view shows plum, pear, fig. `refresh_view` to the names with a "p", with no direction, gives pear, plum. The refresh ticket asked for that default, but README.md's search box passes no direction, and users will copy it.
4. **An edit with an outdated `key_of` gets past the filter.** After that refresh, pushing kiwi with the earlier `key_of` shows kiwi, pear, plum. README.md warns of this.
5. **A report that's replayed twice can scramble the copy, with no panic.** Only the copy's length is checked. Sorting fig, plum, pear, kiwi by name and replaying that twice leaves fig, plum, pear, kiwi, while the view shows fig, kiwi, pear, plum.

## 2027-01-07, a second look at the same code (4cbc855)
**No bug found.**

### What I tried
I looked where the review above didn't, from a separate program that adds the package.
- **JavaScript and Wasm builds, beside a native one.** Each ran 120,000 random steps against a plain list that grows and empties again, while views were added, rebuilt, refreshed and removed. All three agreed with it. Turning a million rows around and replaying that took 1.2 s natively, 1.7 s in Wasm and 7 s in JavaScript.
- **Every refresh of up to seven items,** from three starting filters, with every choice of ties and hidden items. That's 6.7 million reports, each checked for its steps, the fewest moves, and each row's selection and cursor.
- **Items and entries that have a cleanup,** as a lock or an open editor would. Each was closed just once, through 50,000 edits and 20 replays, and after a panic in `key_of` or `entry_for` or an update that was out of range.
- **Tasks.** Fifty tasks edited one list through a shared port, and a deadline passed while a refresh's `key_of` was waiting. The copy matched the view after both.
- **Hidden copies and leaks.** Edits averaged 5 µs or less on 500,000 items, whether the list was in a record, a Map, an optional or a Frozen, or was passed by `take`, or was given one of its own items. A log of 1,000 lines used 14 MB after 50,000 pushes, and after five million. Items of 64 KB moved as quickly as small ones.
- **Names** that are equal but not identical: Sets in another order, both zeros, and a type with its own `equals`. **Keys** that are timestamps, durations, arrays, or a Frozen NaN that several items share.
- `stet release` of the package, `stet prove deps` in the importer, which has no saved proofs, and the importer's own claims about `update`, `remove`, `refresh_view` and `position_of`. All passed.

### For the owner to decide
The five points above still stand. Neither of these breaks the spec, but each gives a wrong table with no warning.

6. **A report that's replayed after a later edit can get the wrong entries.** README.md says that a report stays the same after later edits, which suggests that it can wait in a queue for the next redraw. But its search box fills each new row from the view as it is now. Take a view of fig, pear that hides apple. Refresh it to show them all, and push acai. Then replay the report as the search box does, and then the push's change. The copy is acai, acai, fig, pear, while the view is acai, apple, fig, pear. README.md doesn't say that such a replay has to come before the next edit.
7. **A change that's replayed on a stale copy hits some other item.** README.md's proved rule asks for an up-to-date copy, but a change's `replay` doesn't check even the length, as a report's does. Copy a view of fig, pear, plum. Push apple and drop its change, which compiles without a warning. Then remove fig, and replay that. The copy loses pear and keeps fig, while the view shows apple, pear, plum.
