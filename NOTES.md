# Notes

## Open questions about the spec
None.

## Rules that must always hold
1. A run that only has fresh identifiers, and other times in the same order, gives me the same snapshot.
2. A reference to the wrong record changes my snapshot: two fields share a placeholder exactly when their identifiers are equal.
3. A reversed pair of times, or a tie that's made or broken, changes my snapshot.
4. Identifiers are numbered from 1 by first appearance, and times from 1 by rank, with no gaps.
5. My ordinary data is never changed, and never mistaken for a placeholder.
6. The table gives me back exactly the value that I scrubbed.
7. Scrubbing a large value costs about as much as sorting its times and looking up its identifiers.
8. Two JSON documents share a snapshot only if they differ in nothing but spacing, escapes, member order, what their ignored members hold, a one-to-one renaming of identifiers and a retiming that keeps order and ties. No ordinary text or object ever passes for a placeholder.
9. Those differences alone never change my JSON snapshot, so long as numbers stay numbers and strings stay strings, and apart from the order of members that tie in both name and ordinary data.
10. The table gives me back my JSON document, with each identifier and time spelled as it was and each ignored value back in its place, and the cost stays near that of reading, sorting and writing it.
11. No JSON text makes a scrub or a restore panic.
12. What an ignored member holds never changes my snapshot.
13. Ignoring a member hides no change anywhere else in the document.
14. A reference to the wrong UUID changes my JSON snapshot, whether or not its member is listed as an identifier. Fresh UUIDs alone never do.
15. Restoring never puts an ignored value anywhere but in its own place.
16. An identifier that becomes an empty string or the all-zero UUID changes my JSON snapshot. Neither is an identifier.

## Other rules
The owner has settled these ten:
- Listing a value's fields is optional. Without `listed`, a walk panics if its result's type has a `where` about repeats or order.
- A user's own walk must keep its data. A scrub doesn't refuse one that loses some.
- Equality and order are the types' own `==` and `<`, or those of a key that the user works out from each field. A bare comparison function isn't accepted.
- "The original" is the exact value: each field gets its own spelling back.
- A table restores by order. A Map that's equal to its snapshot, but whose placeholders the walk meets in another order, fails with `WrongTable`, or swaps two spellings if the placeholders that moved are equal.
- Tied JSON members that differ only in their times keep their given order. A placeholder's kind and place count in the sort, and its number doesn't, so `{"id":7}` and `{"id":"7"}` don't tie.
- A numeric time that's too large to read is refused, so a "never" that's written as 1e308 fails.
- An ordinary `"<ignored>"` is escaped only in a call that lists a name to ignore. Any other call's table treats it as data.
- Tied JSON members that differ only in ignored values keep their given order.
- In JSON text, user 7 and order 7 share a placeholder.

For any value:
- A table is matched to a snapshot by its placeholders alone, in the order that the walk visits them, with identifiers and times each in their own order. So it also accepts another run's snapshot, or one whose ordinary data was edited, if it has the same placeholders in the same order, and fills in its own identifiers and times. In JSON text, each ignored value has to keep its place too.
- Where fields that share a placeholder are spelled differently, `identifiers()` and `timestamps()` show the first that the walk visited.
- Float times may be infinite, and 0.0 ties with -0.0. Of several NaNs, the failure names the first that the walk visited.
- If the walk visits other spellings than were listed, by the user or by its first run, the table keeps those of the run that made the snapshot.

For JSON text:
- One leading byte-order mark is skipped, and isn't restored.
- An empty array or object is written on one line, and a snapshot has no newline at its end.
- Where tied members are sorted by their values, a listed string that's one whole identifier counts as a lone UUID, and a listed number goes before any string.
- Of two names that tie but for an all-zero UUID, the one that has it first goes first, whatever the members' values are.
- A listed time that's empty or the all-zero UUID can't be read, and so it fails.
- The number 7.0 is a different identifier from 7, since its text is.
- A time's T and Z may be in lower case, and a space may replace the T, as RFC 3339 allows. An offset needs its colon and its minutes.
- A leap second is read only at 23:59:60 UTC on a month's last day, and ranks between the seconds on either side of it.
- Zeros after a time's ninth decimal place don't make it finer than a nanosecond.
- A raw U+D7FF counts as six bytes toward the limit on size, and not three, even in an ignored value.
- Of several faults, a name in two lists is reported first, then bad syntax or depth, and then the first in the document's own order. A number outside the years 0000 to 9999 is reported after all of those, and one that's too large to read is `:unreadable_time` even beside a string.

For ignored members:
- A UUID in an ignored member's name is still an identifier, as in any other name.
- A place goes by names as the snapshot shows them, with their placeholders, so a UUID's case is no part of it. Only positions count in an array, so if two items are exchanged and no placeholder moves, the ignored values stay at their old positions.
- An ignored value is restored with its members in their given order, including any whose names repeat.
