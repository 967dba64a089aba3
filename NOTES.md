# Notes

## Open questions about the spec
None.

## Rules that must always hold
1. **A fresh run gives the same snapshot.** A one-to-one renaming of identifiers never changes it, and nor does a retiming that keeps order and ties. In JSON text, nor do spacing, escapes, the order of members or what an ignored member holds. There, numbers have to stay numbers and strings stay strings, and members that tie in both name and ordinary data have to keep their order.
2. **Any other difference changes the snapshot.** That includes a reversed pair of times, and a tie that's made or broken. Ignoring a member hides no change anywhere else in the document.
3. **A reference to the wrong record shows.** Two fields share a placeholder exactly when their identifiers are equal. In JSON text, that goes for a UUID whether or not its member is listed as an identifier.
4. **An unset identifier shows in JSON text.** An empty string and the all-zero UUID aren't identifiers, so the snapshot changes if an identifier becomes either.
5. **Numbers have no gaps.** Identifiers are numbered from 1 by first appearance, and times from 1 by rank.
6. **Ordinary data is never changed,** and no ordinary text or object ever passes for a placeholder.
7. **The table gives back exactly the value or the JSON document that was scrubbed.** Each identifier and time is spelled as it was. Each ignored value goes back in its own place, and never anywhere else.
8. **A scrub costs about as much as a sort.** For a value, that's sorting its times and looking up its identifiers. For JSON text, scrubbing and restoring stay near the cost of reading, sorting and writing it.
9. **No JSON text makes a scrub or a restore panic.**

## Other rules
These are the ones that neither SPEC.md nor README.md gives.

For any value:
- A user's own equality and order have to be keys. A bare comparison function isn't accepted.
- A table is matched to a snapshot by its placeholders alone. So it also accepts another run's snapshot that has the same placeholders in the same order, and fills in its own identifiers and times.
- Float times may be infinite, and 0.0 ties with -0.0.
- If the walk visits other spellings than were listed, by the user or by its first run, the table keeps those of the run that made the snapshot.

For JSON text:
- One leading byte-order mark is skipped, and isn't restored.
- An empty array or object is written on one line, and a snapshot has no newline at its end.
- Where tied members are sorted by their values, a placeholder's kind and place count, and its number doesn't. A listed string that's one whole identifier counts as a lone UUID, and a listed number goes before any string, so `{"id":7}` and `{"id":"7"}` don't tie.
- Of two names that tie but for an all-zero UUID, the one that has it first goes first, whatever the members' values are.
- A listed time that's empty or the all-zero UUID can't be read, and so it fails.
- The number 7.0 is a different identifier from 7, since its text is.
- A time's T and Z may be in lower case, and a space may replace the T, as RFC 3339 allows. An offset needs its colon and its minutes.
- A leap second is read only at 23:59:60 UTC on a month's last day, and ranks between the seconds on either side of it.
- Zeros after a time's ninth decimal place don't make it finer than a nanosecond.
- A raw U+D7FF counts as six bytes toward the limit on size, and not three, even in an ignored value.
- Of several faults, a name in two lists is reported first, then bad syntax or depth, and then the first in the document's own order. A number outside the years 0000 to 9999 is reported after all of those, and one that's too large to read is `:unreadable_time` even beside a string.

For ignored members:
- The table of a call that lists no name to ignore treats `"<ignored>"` as ordinary data.
- A UUID in an ignored member's name is still an identifier, as in any other name.
- A place goes by names as the snapshot shows them, with their placeholders, so a UUID's case is no part of it. Only positions count in an array, so if two items are exchanged and no placeholder moves, the ignored values stay at their old positions.
- An ignored value is restored with its members in their given order, including any whose names repeat.
