# scrub
A snapshot test breaks if every run produces fresh identifiers and times. This Stet package replaces them with numbered placeholders, such as `<id 1>` and `<time 2>`, so that each run gives the same snapshot.

Identifiers are numbered in the order that they first appear. Times are numbered from earliest to latest, and equal times share a number. So your test still notices a reference to the wrong record or a reversed pair of times, but it doesn't see how long anything took. Each snapshot comes with a *table*, which can restore the original.

To add the package to your project, run this command:

```sh
stet add PATH/TO/THIS/FOLDER local/scrub
```

## Scrubbing JSON text
The easiest way in is `scrub_json`. Tell it which members hold identifiers, which hold times, and which should be ignored. It finds UUIDs by itself. Save this example in your project as `order.tests`, and run `stet test`.

```stet
import json
import local/scrub { scrub_json }

test "a paid order has a link and a user" {
  response = `{"url":"/orders/3f2b8c1e-9a4d-4e7b-8c21-5d6f7a8b9c0d","user":7,"paid":"2027-01-06T10:00:00Z","elapsed_ms":17}`

  scrubbed = scrub_json(response, ids: ["user"], times: ["paid"], ignored: ["elapsed_ms"])
  expect scrubbed.snapshot == """
    \{
      "elapsed_ms": "<ignored>",
      "paid": "<time 1>",
      "url": "/orders/<id 1>",
      "user": \{
        "<id>": 2
      }
    }
    """

  expect json.equals(scrubbed.table.restore(scrubbed.snapshot), response)
}
```

The snapshot is sorted and indented. A placeholder that replaces a number is written as an object, as the user's is here, so you'll notice if a number becomes a string.

## Scrubbing your own type
For a value of your own type, you write one function, called a *walk*. It rebuilds the value, and hands each identifier and each time to a visitor. The same walk both scrubs and restores. Save this example as `replies.tests`, and run `stet test`.

```stet
import local/scrub { Scrubber, Visitor, id, time }

data Reply<Id: Owned, Time: Owned> { id: Id, thread: Id, sent: Time, text: Text }

fn walk<V: Visitor>(
  replies: List<Reply<V.Id, V.Time>>,
  edit visit: V,
) -> List<Reply<V.NewId, V.NewTime>> {
  replies.map(reply => Reply {
    id: visit.id(reply.id),
    thread: visit.id(reply.thread),
    sent: visit.time(reply.sent),
    text: reply.text,
  })
}

test "a reply belongs to its thread, and comes after it" {
  replies: List<Reply<Text, Int>> = [
    Reply { id: "f3a9", thread: "07bc", sent: 1_799_000_950, text: "Hi" },
    Reply { id: "07bc", thread: "07bc", sent: 1_799_000_100, text: "Hello" },
  ]

  scrubbed = Scrubber<Text, Int>.scrub(replies, walk)
  expect scrubbed.snapshot == [
    Reply { id: id(1), thread: id(2), sent: time(2), text: "Hi" },
    Reply { id: id(2), thread: id(2), sent: time(1), text: "Hello" },
  ]

  expect scrubbed.table.restore(scrubbed.snapshot, walk) == replies
}
```

Your walk has to keep the rest of your data, and visit the fields in an order that doesn't depend on the identifiers and times. The package can't check either of those. For a whole program that scrubs UUIDs and clock times, see demo/main.stet.

## What's proved and what's only tested
### Proved for values with a walk
The package can't prove anything about your walk, so its real calls are proved with walks of its own. proved.stet says where to find each promise. They cover these two kinds of value, at any size:
- A **list** of events goes through `scrub`. Each event has a Text identifier, an Int time and a note.
- A **tree** of jobs that refer to each other goes through `scrub_by`, which compares fields by keys that you choose. Each identifier may have any Text as its key, and each time any Int.

These promises are proved for both:
- Two values have the same snapshot exactly when they differ only by a one-to-one renaming of identifiers and a change of times that keeps their order and ties. In a tree, those go by the keys.
- Identifiers are numbered from 1 by first appearance, and times from 1 by rank, with no gaps. The notes and the shape stay as they were.
- No value is refused, and the table restores it exactly, with each field's own spelling.

These are proved for just one kind of value:
- For the list, listing the right fields yourself (see "Writing a walk") gives the same snapshot, and the walk sees only their true repeats and order. Any other fields are refused, after the walk has run.
- For the tree, `identifiers()` and `timestamps()` list exactly the snapshot's placeholders, from 1 up, each with the first spelling that it replaced.
- For the tree, `restore` fails exactly when the walk doesn't meet the table's placeholders in the same order. Otherwise it keeps the snapshot's ordinary data, and fills in the table's fields.
- For the tree, a walk that visits other fields on its second run is refused exactly when their keys differ in number, contents or order.
- For a list of floats, `scrub` fails exactly when one is a NaN, and names the first. Otherwise the placeholders keep the floats' order and ties.

With the package's own walks, none of those calls panics, unless a tree is so deep that the walk runs out of stack. The proofs say nothing of other types or shapes of value, a key function that fails, or running out of memory.

### Proved for JSON text
Just three parts of `scrub_json` are proved:
- The search for UUIDs finds every one, as "What's replaced" defines them below, and nothing else. No two overlap. Replacing what it finds is only tested.
- A single escape reads back as the original text, and never as a placeholder. Noticing every text that needs an escape, and escaping a whole document, are only tested.
- Reading a string or a number as a time never panics. Getting the right time, and refusing a bad one, are only tested.

### Checked on every call
A scrub checks that no time is a NaN. It also checks that your walk visits the fields that you or its first run listed, in the same order. `restore` checks that it meets the table's placeholders.

### Only tested
- The rest of `scrub_json` and its table is only tested. That includes which documents share a snapshot, the order of members, ignored values, restoring and failures. It also includes that your data can't pass for a placeholder, and that no document causes a panic. The tests use random documents and randomly edited snapshots, as well as fixed cases.
- Other types and shapes are tested, including Maps, optional fields, UUIDs and clock times. A history and a tree are compared with slow, plain models.
- Tests cover printing a typed placeholder and writing it as JSON, and that a failure of your key or your walk reaches you. They also cover `listed` with your own keys or a NaN, and snapshot types that have a `where`.
- The cost is tested on 100,000 events or records. A typed call has to stay within 8 times a bare sort and lookup, and a JSON call within 12 times the cost of reading, sorting and writing the text. A million events are also scrubbed and restored.

## The rules for JSON text
| Call | What it does |
|-|-|
| `scrub_json(text, ids, times, time_unit, ignored)` | Returns a `snapshot`, as JSON text, and its `table`. Any of the three lists can be left out, and `time_unit` is `:seconds` unless you pass `:milliseconds`. |
| `table.restore(snapshot)` | Returns the document, without spacing, with each identifier and time spelled as it was and each ignored value put back. The snapshot may be reindented. It fails with `WrongTable` unless it has the table's placeholders, in the same order, with a number's still an object and a string's still in a string, and each `"<ignored>"` in its own place. |
| `table.identifiers()`, `table.timestamps()` | Build a Map from each placeholder to the text that it first replaced. |

### What's replaced
- A member is *listed* if `ids` or `times` names it. Apart from the cases below, its string or number is replaced as one whole field, and so is each item of an array there. Names match exactly, at any depth. Null, true and false stay, and an object is searched as usual.
- Every UUID in any other string, or in a member name, is replaced too. A UUID is 8-4-4-4-12 hex digits, with no ASCII letter or digit touching either end. A percent sign and two hex digits just before it, as in `%2F`, don't count as touching it. Nothing is decoded.
- A listed identifier that contains a UUID is scrubbed as an unlisted string is, as in `"order-<id 1>"`. The UUID is the identifier, and the text around it is ordinary data.
- An empty string and the all-zero UUID aren't identifiers. They stay as ordinary data and take no number, so an identifier that was never set shows.
- Identifiers are equal when their text is, so 7 equals "7". Case is ignored only in one that's a UUID. They're numbered as they first appear in the snapshot.
- Times rank by exact instant, to the nanosecond. A string is an RFC 3339 date and time, and a number counts from 1970. Unlisted times are ordinary data.
- A numeric time can be up to about 1.7 × 10^29 seconds (2^127 nanoseconds) either side of 1970. A larger one, such as a "never" that's written as 1e308, fails with `:unreadable_time`.
- If any listed time in the document is a string, each numeric one has to be in the years 0000 to 9999, UTC. That catches today's milliseconds when they're read as seconds.

### What's ignored
- The whole value of a member that `ignored` names, at any depth, becomes one `"<ignored>"`, even if it's null, an array or an object. Names match exactly. The member keeps its name, so you still see when it goes missing.
- Nothing inside it counts as an identifier or a time, or affects the order of members. It has to be JSON, and it counts toward the limits on depth and size, but nothing else in it makes a scrub fail.
- The table still holds the value, for `restore`. So if you ignore a secret, only the snapshot is free of it.
- `restore` needs each `"<ignored>"` in the same order and at the same place as in the table's own snapshot. Its place is the member names and array positions that lead to it. So a formatter that reorders members can cause `WrongTable`. Other edits to ordinary data are accepted.

### Layout and order
The snapshot is indented by two spaces, one member or item to a line. Numbers keep their spelling, and the input's spacing and string escapes don't matter. Half of a surrogate pair is kept, and is shown as an escape such as `\ud83d`, in a table too.

Arrays keep their order. Members are sorted by name, by code point, counting each UUID as all zeros. Where names or strings otherwise tie, the all-zero UUID goes before a placeholder. Members that tie are sorted by their values, with the identifiers, times and ignored values left out. That goes by kind and then by text, so 10 comes before 9.

### Escapes
Ordinary data that could pass for a placeholder gets a `!` after its `<`. So does what looks escaped already, and `restore` takes one off again. Anything else stays, such as `"/users/<id>"` or `{"<id>":1,"name":"Ann"}`.

| Ordinary data | Example | In the snapshot |
|-|-|-|
| `<id N>` or `<time N>`, for any digits, anywhere in a string or a name | `"see <id 1>"`, `"<!time 2>"` | `"see <!id 1>"`, `"<!!time 2>"` |
| An object whose only member is a number named `<id>` or `<time>` | `{"<id>":1}`, `{"<!time>":2}` | `{"<!id>":1}`, `{"<!!time>":2}` |
| A string value that's exactly `<ignored>`, but only if `ignored` lists a name | `"<ignored>"`, `"<!ignored>"` | `"<!ignored>"`, `"<!!ignored>"` |

### Failures
A failure is a `JsonError`, which `restore` also gives for a damaged snapshot. A path is written like `log[0].at`.

| Case | When |
|-|-|
| `:not_json(line, column)` | The text isn't JSON. |
| `:repeated_name(path)` | An object has a name twice. |
| `:names_scrubbed_alike(path)` | Two of an object's names differ only in a UUID's case. |
| `:unreadable_time(path)`, `:time_too_fine(path)` | A listed time can't be read, or is finer than a nanosecond. |
| `:time_out_of_range(path)` | A listed time is a string, and this is the document's first numeric one outside the years 0000 to 9999. `time_unit` may be wrong. |
| `:listed_twice(name)` | A name is in more than one of the lists. |
| `:too_deep`, `:too_large` | The document is nested over 100 levels deep, or it or its snapshot is 1 GiB or more, which std's parser doesn't read. |

### Limits
- Members that still tie keep their given order. So if an object is keyed by UUIDs, some of its values differ only in identifiers, times and ignored values, and your service varies their order, then the snapshot can vary too.
- All identifiers are numbered together, so user 7 and order 7 share a placeholder. The snapshot changes when two such counters meet.
- The text around a UUID is ordinary data, even in a listed identifier. If it varies, as a counter or a signature does, so does the snapshot.
- A call has one `time_unit`, so a document with both seconds and milliseconds isn't ranked rightly. A wrong unit is only caught beside a string time, and only if it puts a number outside the years 0000 to 9999, which seconds that are read as milliseconds don't.
- Other stand-ins for an unset value, such as 0, `"undefined"` or a time in the year 1, are scrubbed as real ones are.
- A URL that's encoded twice can hide a UUID, since the `F` of `%252F` touches it.
- A failure's path can be ambiguous if a name is empty or has dots or brackets. It's also shortened: each name to 100 bytes, and the whole path past about 256.

Scrubbing 100,000 records takes about a third of a second, which is 2 to 5 times as long as just reading, sorting and writing them.

## The rules for your own types
| Call | What it does |
|-|-|
| `Scrubber<Id, Time>.scrub(value, walk)` | Returns a `snapshot` and its `table`, using the types' own `==` and `<`. It fails with `:unordered_time` for a NaN. |
| `Scrubber<Id, Time>.scrub_by(value, walk, id_key, time_key)` | Does the same with your own equality and order, given as keys. For example, `name => name.lower_ascii()` ignores case, and parsing a time's text ranks it by instant. |
| `listed: Fields { ids, times }` | Lets you list the fields yourself, as an optional last argument of either call. The walk then runs just once (see "Writing a walk"). |
| `table.restore(snapshot, walk)` | Returns the original, with each field spelled as it was. It fails with `WrongTable` unless the walk meets the table's placeholders, in the same order. |
| `table.identifiers()`, `table.timestamps()` | Build a Map from each placeholder to what it stands for, to help explain a failed test. |
| `id(n)`, `time(n)` | Make placeholders, for the snapshot that you expect. |

A scrub costs two walks, a sort of the times and a hash lookup for each identifier. A million events take about a quarter of a second.

### Placeholders
Placeholders have types of their own, `IdPlaceholder` and `TimePlaceholder`, so no ordinary data can equal one. They print as `<id 1>` and `<time 1>`, while a text inside a record or a list prints in quotes. In JSON they're `{"<id>":1}` and `{"<time>":1}`, and an object with any other member isn't read as one.

A walk that pastes them into plain text gives up that distinction. So does one that pastes them into a `json.Tree`, if your own data can hold exactly such an object. `scrub_json` escapes both.

### Writing a walk
Identifiers have one order and times have another. Wherever this page says "the same order", it doesn't matter how the two kinds are interleaved.

- **Visit fields in an order that doesn't depend on the identifiers and times.** Don't sort by them. If a list's or a Map's order varies from run to run, sort it by ordinary data before you scrub it. The package can't check this.
- **Keep everything else.** What a walk drops is missing from the snapshot, and can't be restored. A Map loses an entry if two of its keys get the same placeholder, as "AB" and "ab" do when case is ignored, so return a list of pairs there. Otherwise a change to the lost entry won't show. To catch any such loss, have your test expect that `restore` gives the value back.
- **Restoring goes by order too.** Maps are `==` in any order, so an equal snapshot can still fail with `WrongTable`, or swap two spellings of one identifier. A walk that visits a Map in the order of its ordinary data avoids both.
- **Don't choose fields by their placeholders.** The walk runs twice, and the first run only lists the fields, so its placeholders are provisional and its result is dropped. If the two runs visit different fields, or the same ones in another order, the scrub fails with `:unsteady_walk`. Fields with equal keys count as the same.
- **List the fields yourself if the walk relies on its placeholders.** The first run's just count up, so they don't show repeats or order. A walk would panic there if it looked up a reference by its placeholder, or built a type with a rule such as `where start <= end`. So pass every field, in the order that the walk visits them, as in `Scrubber.scrub(order, walk, listed: Fields { ids: [order.number] + order.lines })`. The walk then only sees the final placeholders. If the list is wrong they're wrong too, and unless the walk stops at one first, the scrub fails with `:unsteady_walk`.
- **Your type needn't be generic.** A walk can return any type, as in `fn walk(order: Order, edit visit: Scrubber<Uuid, Moment>) -> OrderSnapshot`. To restore, write the reverse walk, which takes a `Restorer<Uuid, Moment>`.
- **All of a value's identifiers are numbered together.** If user 7 and order 7 are unrelated, make `Id` a variant such as `user(Int) | order(Int)`.
