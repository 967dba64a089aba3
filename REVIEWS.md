# Reviews

## 2027-01-06, at 0256362
**No bug found.**

### What I tried
- About 300,000 random JSON documents against a separate model written from README.md and NOTES.md, comparing each snapshot, restored document and kind of failure. They mixed all three lists with lookalike placeholders, halves of surrogate pairs, U+D7FF, tied members, leap seconds, the years 0 and 9999, the limit on a numeric time, and damaged text. None differed.
- By hand: 100 and 101 levels, inside an ignored value too, byte-order marks, huge exponents, a snapshot scrubbed again or held in a string, and damaged or reordered snapshots given to `restore`.
- Some 30 large shapes of up to 30 MB, such as all ties, one huge string and deep nesting. Each took under half a second. Both scripts in slow/ pass.
- Typed values: a million fields with many ties or patterned identifiers, extreme Ints, Timestamps, tuples as times, and printing text that imitates a placeholder.

### For the owner to decide
README.md or NOTES.md allows each of these, but each could hurt a user. `@A` and `@B` stand for two UUIDs.

1. **A wrong reference doesn't show if a listed identifier is a UUID with a prefix.** With `id` as an identifier, `{"id":"order-@A","url":"/orders/order-@A"}` and `{"id":"order-@A","url":"/orders/order-@B"}` both give `{"id":"<id 1>","url":"/orders/order-<id 2>"}`. So a test passes with a link to the wrong order. `"urn:uuid:@A"` beside a bare `"@A"` goes the same way. It follows from treating a listed member as one whole field, and README.md doesn't warn of it. Should the UUID inside count, or is a warning enough?
2. **`restore` swaps ignored values without warning if the snapshot's members were reordered.** With `token` ignored, `{"9":{"token":"ann"},"10":{"token":"bo"}}` has a snapshot with "10" first. Put "9" first, as reindenting it through JavaScript's `JSON.parse` would, and `restore` returns `{"9":{"token":"bo"},"10":{"token":"ann"}}`. The names needn't match either: `{"ms":17,"token":"x9"}`, with both ignored and the two members exchanged, comes back as `{"token":17,"ms":"x9"}`. Different identifiers that move are refused with `WrongTable`. Should these be?
3. **Ignoring a member can make a steady snapshot vary.** `{"@A":{"ms":1},"@B":{"ms":2},"owner":"@A"}` has the same snapshot whichever UUID is written first. With `ms` ignored the two members tie, so `owner` is `<id 1>` in one order and `<id 2>` in the other. That's README.md's limit on ties, which the owner settled for times. Is it accepted for ignored values too?
4. **A UUID in a percent-encoded URL isn't replaced.** `"/login?to=%2Forders%2F@A"` stays as it is, since the `F` touches the UUID. So the snapshot changes on every run, unless the whole member is listed or ignored. Should `%2F` count as a boundary?

Two more need input that a test is unlikely to have:
- A snapshot that's too large takes its full size in memory before it's refused. 24 million zeros inside 100 arrays (48 MB) took 6.6 GB to fail with `:too_large`, and the memory grew in step with the input.
- 540 MB of raw U+D7FF in an ignored value fails with `:too_large`, as NOTES.md says.

## 2027-01-06, at 3ced597
**No bug found.** This one looked where the review above didn't.

### What I tried
- The package as a user gets it: `stet add` in a new project, both of README.md's examples, and a release of a program that calls `scrub_json`.
- The package's tests as JavaScript and as Wasm. All pass.
- 100,000 records or members inside `stet test`, which doesn't optimize, including one huge member among tied ones. Each test took about 2 seconds or less natively, and under 10 as JavaScript. Also 16 tasks that each scrubbed and restored 100 levels.
- Where a failure says that its fault is: some 55 odd documents by hand, and 3,100 damaged ones beside Python's parser, with CR LF, emoji and halves of surrogate pairs. The two agree on what's JSON, and on where it stops to within a token.
- 43 JSON files that other programs wrote, against a small model. Every snapshot and restored document matched.
- Some 20 more types of identifier and time, such as optionals, variants, u64, i128, Decimals, and a NaN inside a Frozen, a Box, a list or a record. Also placeholders in a Map or a Set, printed and saved as JSON.

### For the owner to decide
The tickets, README.md or NOTES.md allow each of these, but each could hurt a user. `@A` and `@B` stand for two UUIDs.

1. **A reversed pair of times doesn't show if milliseconds are read as seconds.** With `created` and `paid` as times and `time_unit` left out, `{"created":"2027-01-06T09:00:00Z","paid":1799229600000}` gives `{"created":"<time 1>","paid":{"<time>":2}}`. So does the same document with `created` at 11:00, an hour after it was paid. The number is read as some 57,000 years from now, and the snapshot looks right. A call has just one unit, so a document that uses both can't be ranked rightly either. Should a number of seconds that's past the year 9999 be refused, or is a warning enough?
2. **An identifier or a time that was never set looks like a real one.** With `id` and `user` as identifiers, `{"id":"@A","user":"@B"}` has the same snapshot when `user` is `""`, `"undefined"` or the UUID of all zeros. Likewise a `created` of `"0001-01-01T00:00:00Z"`, which Go writes for an unset time, is just `"<time 1>"`. Each is a fair renaming or retiming, but a test passes when the service has stopped filling in the field. Should such values stay, as null does?
3. **Unrelated counters that happen to be equal change a JSON snapshot.** With `user` and `order` as identifiers, `{"user":7,"order":7}` and `{"user":7,"order":8}` have different snapshots, so a test fails whenever two tables' counters meet. README.md's cure, a variant for `Id`, needs a walk, and `scrub_json` has none. Should its caller be able to keep kinds of identifier apart?
4. **A table from a call that ignores nothing doesn't refuse `"<ignored>"`.** Scrub `{"ms":17}` with `ms` ignored, and give the snapshot to the table from the same call without that list. `restore` returns `{"ms":"<ignored>"}`, and not `WrongTable`. That follows from today's answer to the open question in NOTES.md, so it's one more thing to weigh there.

A failure's path can also be less exact than README.md suggests. `{"a.b":{"at":"x"}}` and `{"a":{"b":{"at":"x"}}}` both give `a.b.at`, an empty name doesn't show, and a path of more than about 256 bytes loses its later steps to `...`, apart from the last.
