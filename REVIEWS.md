# Reviews

## 2027-01-06, at 0256362
**No bug found.**

### What I tried
- About 300,000 random JSON documents against a separate model written from README.md and NOTES.md, comparing each snapshot, restored document and kind of failure. They mixed all three lists with lookalike placeholders, halves of surrogate pairs, U+D7FF, tied members, leap seconds, the years 0 and 9999, the limit on a numeric time, and damaged text. None differed.
- By hand: 100 and 101 levels, inside an ignored value too, byte-order marks, huge exponents, a snapshot scrubbed again or held in a string, and damaged or reordered snapshots given to `restore`.
- Some 30 large shapes of up to 30 MB, such as all ties, one huge string and deep nesting. Each took under half a second. Both scripts in slow/ pass.
- Typed values: a million fields with many ties or patterned identifiers, extreme Ints, Timestamps, tuples as times, and printing text that imitates a placeholder.

### For the owner to decide
README.md or NOTES.md allows each of these, but each could hurt a user. `@A` and `@B` stand for two UUIDs.

1. **A wrong reference doesn't show if a listed identifier is a UUID with a prefix.** With `id` as an identifier, `{"id":"order-@A","url":"/orders/order-@A"}` and `{"id":"order-@A","url":"/orders/order-@B"}` both give `{"id":"<id 1>","url":"/orders/order-<id 2>"}`. So a test passes with a link to the wrong order. `"urn:uuid:@A"` beside a bare `"@A"` goes the same way. It follows from treating a listed member as one whole field, and README.md doesn't warn of it. Should the UUID inside count, or is a warning enough?
2. **`restore` swaps ignored values without warning if the snapshot's members were reordered.** With `token` ignored, `{"9":{"token":"ann"},"10":{"token":"bo"}}` has a snapshot with "10" first. Put "9" first, as reindenting it through JavaScript's `JSON.parse` would, and `restore` returns `{"9":{"token":"bo"},"10":{"token":"ann"}}`. The names needn't match either: `{"ms":17,"token":"x9"}`, with both ignored and the two members exchanged, comes back as `{"token":17,"ms":"x9"}`. Different identifiers that move are refused with `WrongTable`. Should these be?
3. **Ignoring a member can make a steady snapshot vary.** `{"@A":{"ms":1},"@B":{"ms":2},"owner":"@A"}` has the same snapshot whichever UUID is written first. With `ms` ignored the two members tie, so `owner` is `<id 1>` in one order and `<id 2>` in the other. That's README.md's limit on ties, which the owner settled for times. Is it accepted for ignored values too?
4. **A UUID in a percent-encoded URL isn't replaced.** `"/login?to=%2Forders%2F@A"` stays as it is, since the `F` touches the UUID. So the snapshot changes on every run, unless the whole member is listed or ignored. Should `%2F` count as a boundary?

Two more need input that a test is unlikely to have:
- A snapshot that's too large takes its full size in memory before it's refused. 24 million zeros inside 100 arrays (48 MB) took 6.6 GB to fail with `:too_large`, and the memory grew in step with the input.
- 540 MB of raw U+D7FF in an ignored value fails with `:too_large`, as NOTES.md says.
