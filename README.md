# scrub
A Stet package for snapshot tests. It replaces a value's identifiers and timestamps with numbered placeholders, so that a run with fresh ones gives the same snapshot. Identifiers are numbered by first appearance, and times by rank, earliest first, with equal times sharing a number. A reference to the wrong record or a reversed pair of times still shows, and durations don't.

Add it with `stet add PATH/TO/THIS/FOLDER local/scrub`. Then write one function, a *walk*, that rebuilds your value and hands each volatile field to a visitor:

```stet
import local/scrub { Scrubber, Visitor, id, time }

data Reply<Id: Owned, Time: Owned> { id: Id, thread: Id, sent: Time, text: Text }

fn walk<V: Visitor>(
  replies: List<Reply<V.Id, V.Time>>,
  edit visit: V,
) -> List<Reply<V.NewId, V.NewTime>> {
  replies.map(reply => Reply {
    id: visit.id(reply.id),
    thread: visit.id(reply.thread),
    sent: visit.time(reply.sent),
    text: reply.text,
  })
}

test "a reply belongs to its thread, and comes after it" {
  replies: List<Reply<Text, Int>> = [
    Reply { id: "f3a9", thread: "07bc", sent: 1_799_000_950, text: "Hi" },
    Reply { id: "07bc", thread: "07bc", sent: 1_799_000_100, text: "Hello" },
  ]

  scrubbed = Scrubber<Text, Int>.scrub(replies, walk)
  expect scrubbed.snapshot == [
    Reply { id: id(1), thread: id(2), sent: time(2), text: "Hi" },
    Reply { id: id(2), thread: id(2), sent: time(1), text: "Hello" },
  ]

  expect scrubbed.table.restore(scrubbed.snapshot, walk) == replies
}
```

demo/main.stet is a whole program, which scrubs a workflow's history of UUIDs and clock times.

| Call | What it does |
|-|-|
| `Scrubber<Id, Time>.scrub(value, walk)` | Returns a `snapshot` and its `table`, using the types' own `==` and `<`. It fails with `:unordered_time` for a NaN. |
| `Scrubber<Id, Time>.scrub_by(value, walk, id_key, time_key)` | The same, with your own equality and order, given as keys. For example, `name => name.lower_ascii()` ignores case, and parsing a time's text ranks it by instant. |
| `table.restore(snapshot, walk)` | Returns the original, with each field spelled as it was. It fails with `WrongTable` unless the walk meets the table's placeholders, in the same order. |
| `table.identifiers()`, `table.timestamps()` | Build a Map from each placeholder to what it stands for, to help explain a failed test. |
| `id(n)`, `time(n)` | Make placeholders, for the snapshot that you expect. |

A scrub costs two walks, a sort of the times and a hash lookup for each identifier. A million events take about a quarter of a second.

## Placeholders
Placeholders have types of their own, `IdPlaceholder` and `TimePlaceholder`, so no ordinary data can equal one. They print as `<id 1>` and `<time 1>`, while a text inside a record or a list prints in quotes. In JSON they're `{"<id>":1}` and `{"<time>":1}`. A walk that pastes them into plain text gives up that distinction.

## Writing a walk
- **Visit fields in an order that doesn't depend on the identifiers and times.** Don't sort by them. If a list's or a Map's order varies from run to run, sort it by ordinary data before you scrub it. The package can't check this.
- **Keep everything else.** What a walk drops is missing from the snapshot, and can't be restored. A Map loses an entry if two of its keys get the same placeholder, as "AB" and "ab" do when case is ignored, so return a list of pairs there.
- **Restoring goes by order too.** Maps are `==` in any order, so an equal snapshot can still fail with `WrongTable`, or swap two spellings of one identifier. A walk that visits a Map in the order of its ordinary data avoids both.
- **Don't choose fields by their placeholders.** The walk runs twice, and the first run only lists the fields, so its placeholders are provisional and its result is dropped. If the two runs visit different fields, or the same ones in another order, the scrub fails with `:unsteady_walk`. Fields with equal keys count as the same.
- **Your type needn't be generic.** A walk can return any type, as in `fn walk(order: Order, edit visit: Scrubber<Uuid, Moment>) -> OrderSnapshot`. To restore, write the reverse walk, which takes a `Restorer<Uuid, Moment>`.
- **All of a value's identifiers are numbered together.** If user 7 and order 7 are unrelated, make `Id` a variant such as `user(Int) | order(Int)`.

## What's proved
The package can't prove anything about your walk. So these are proved (in proved.stet) of its real `scrub` and `restore`, for a list of any length of events that each have a Text identifier, an Int time and a note:
- Two lists have the same snapshot exactly when they differ only by a one-to-one renaming of identifiers and a retiming that keeps order and ties.
- Identifiers are numbered from 1 by first appearance, and times from 1 by rank, with no gaps. The notes are left as they were.
- No list is refused or causes a panic, and the table restores it exactly.

Only tested: other types and shapes of value (a history with several kinds of event is compared with a slow, plain reading of the first rule), your own keys, the refusals, the table's two Maps, printing, JSON, and a run on a million events. That both runs of a walk visit the same fields is checked on every call.
