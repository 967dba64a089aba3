# Notes

## Open questions about the spec
- **How does the user bring equality and order?** The spec doesn't say. Here they are the types' own `==` and `<`, or those of a key that the user works out from each field. A key can't give an inconsistent equality, and lets identifiers be looked up by hash. A bare comparison function isn't accepted.
- **What is "the original" when equal identifiers or tied times are spelled differently?** Here it's the exact value: each field gets its own spelling back.

## Rules that must always hold
1. A run that only has fresh identifiers, and other times in the same order, gives me the same snapshot.
2. A reference to the wrong record changes my snapshot: two fields share a placeholder exactly when their identifiers are equal.
3. A reversed pair of times, or a tie that's made or broken, changes my snapshot.
4. Identifiers are numbered from 1 by first appearance, and times from 1 by rank, with no gaps.
5. My ordinary data is never changed, and never mistaken for a placeholder.
6. The table gives me back exactly the value that I scrubbed.
7. Scrubbing a large value costs about as much as sorting its times and looking up its identifiers.

## Other rules
- A table is matched to a snapshot by its placeholders alone. So it also accepts an equal snapshot from another run, or one whose ordinary data was edited, and fills in its own identifiers and times.
- Where fields that share a placeholder are spelled differently, `identifiers()` and `timestamps()` show the first that the walk visited.
- Float times may be infinite, and 0.0 ties with -0.0.
