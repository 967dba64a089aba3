# Notes

## Open questions about the spec
- **Should every scrub have to list its fields?** The spec has the user bring functions that list and replace them. Here one walk does both, unless the user passes `listed`. No rank is known during its first run, so without `listed` a walk still panics if its result's type has a `where` about repeats or order. Requiring a list would rule that out, but would break every caller and double what most have to write.
- **Should a scrub refuse a walk that loses data?** Here it can't tell. With case ignored, a walk that keys a Map by placeholders gives {"AB": 1, "ab": 2} and {"AB": 99, "ab": 2} the same snapshot, and only `restore` then fails. To refuse it, every scrub would have to take a reverse walk, restore the value and compare it.
- **Should the package scrub untyped JSON itself?** Here that's left to the user's walk. If it pastes placeholders into a `json.Tree`, an ordinary `{"<id>":1}` passes for one. A walk of the package's own could escape such objects.
- **How does the user bring equality and order?** The spec doesn't say. Here they are the types' own `==` and `<`, or those of a key that the user works out from each field. A key can't give an inconsistent equality, and lets identifiers be looked up by hash. A bare comparison function isn't accepted.
- **What is "the original" when equal identifiers or tied times are spelled differently?** Here it's the exact value: each field gets its own spelling back.
- **Should a table restore every snapshot that's `==` to its own?** The spec only promises the one that it was returned with. Here a Map that's equal, but whose placeholders the walk meets in another order, fails with `WrongTable`. If the placeholders that moved are equal, it's accepted, and two spellings of one identifier swap places without warning. Order is all that says which spelling belongs to which field, and all that shows a reversed pair of times to be another snapshot.

## Rules that must always hold
1. A run that only has fresh identifiers, and other times in the same order, gives me the same snapshot.
2. A reference to the wrong record changes my snapshot: two fields share a placeholder exactly when their identifiers are equal.
3. A reversed pair of times, or a tie that's made or broken, changes my snapshot.
4. Identifiers are numbered from 1 by first appearance, and times from 1 by rank, with no gaps.
5. My ordinary data is never changed, and never mistaken for a placeholder.
6. The table gives me back exactly the value that I scrubbed.
7. Scrubbing a large value costs about as much as sorting its times and looking up its identifiers.

## Other rules
- A table is matched to a snapshot by its placeholders alone, in the order that the walk visits them, with identifiers and times each in their own order. So it also accepts another run's snapshot, or one whose ordinary data was edited, if it has the same placeholders in the same order, and fills in its own identifiers and times.
- Where fields that share a placeholder are spelled differently, `identifiers()` and `timestamps()` show the first that the walk visited.
- Float times may be infinite, and 0.0 ties with -0.0. Of several NaNs, the failure names the first that the walk visited.
- If the walk visits other spellings than were listed, by the user or by its first run, the table keeps those of the run that made the snapshot.
