// Scrubs and restores large JSON documents, and checks that each call costs about as much as
// reading, sorting and writing the same text. It times that bare work too, so the limit holds on a
// slow machine.
import json
import random { Rng }
import scrub { scrub_json }
import uuid
import ./timing { fastest_of }

const count = 100_000
const runs = 3

// A scrub takes 2 to 5 times as long as the bare work, and a restore about as long. The rest is
// room for noise.
const max_ratio = 12

fn read_sort_and_write(text: Str) -> Text {
  var tree = json.parse(text).tree()
  tree.sort()
  json.pretty(tree.json())
}

fn check(shape: Str, text: Str, ids: Int, times: Int, ignored: [Text] = []) {
  scrubbed = scrub_json(text, ["id"], ["at"], ignored: ignored)
  table = scrubbed.table
  if table.identifiers().size != ids or table.timestamps().size != times {
    panic("{shape}: the table lists the wrong placeholders")
  }

  if not json.equals(table.restore(scrubbed.snapshot), text) {
    panic("{shape}: it wasn't restored")
  }

  bare = fastest_of(runs, () => read_sort_and_write(text).size)
  costs = [
    (
      "scrub",
      fastest_of(runs, () => scrub_json(text, ["id"], ["at"], ignored: ignored).snapshot.size),
    ),
    ("restore", fastest_of(runs, () => table.restore(scrubbed.snapshot).size)),
  ]

  for (call, cost) in costs {
    Console.print("{shape}: {call} took {cost}, and the bare work {bare}")
    if cost > bare * max_ratio { panic("that's over {max_ratio} times as long") }
  }
}

fn new_uuid(edit rng: Rng) -> Text { "{uuid.v4(List.filled_by(16, _ => u8(rng.below(256))))}" }

fn keyed_by(uuids: [Text], value: fn(Int) -> Text) -> Text {
  "\{{List.filled_by(uuids.size, i => "\"{uuids[i]}\":{value(i)}").join(",")}}"
}

fn main() {
  var rng = random.new(1), ranks = List.filled_by(count, i => i)
  rng.shuffle(edit ranks)
  uuids = List.filled_by(count, _ => new_uuid(edit rng))

  records = List.filled_by(
    count,
    i => json.object()
      .text("id", uuids[i])
      .text("url", "/orders/{uuids[rng.below(max(i, 1))]}")
      .moment("at", Moment.from_ms(1_799_229_600_000 + ranks[i]))
      .finish(),
  )
  check("records", json.raw_list(records), count, count)
  check("ignored in each record", json.raw_list(records), count, count, ["url"])
  prefixed = records.map(record => record.replace(`"id":"`, `"id":"order%2F`))
  check("identifiers with a prefix", json.raw_list(prefixed), count, count)

  // Working out a fault's path is slow, so it mustn't be done for each of these.
  nanoseconds = ranks.map(rank => "\{\"at\":{1_799_229_600_000_000_000 + rank}}")
  check("times past the year 9999", json.raw_list(nanoseconds), 0, count)

  named = keyed_by(uuids, i => "\{\"name\":\"user {ranks[i]}\"}")
  check("keyed by UUIDs", named, count, 0)
  check("all tied", keyed_by(uuids, i => "\{\"at\":{ranks[i]},\"tags\":[1,2,3]}"), count, count)

  // Sorting mustn't go over the large value again at each level.
  var nested = named
  for _ in 0..20 {
    nested = keyed_by(uuids[..2], i => if i == 0 { nested } else { "\{}" })
  }

  check("tied at every level", nested, count, 0)
  check("one large ignored value", "\{\"debug\":{nested}}", 0, 0, ["debug"])

  // Each ignored value's place mustn't cost as much as its whole path.
  var buried = json.raw_list(ranks.map(rank => "\{\"debug\":{rank}}"))
  for _ in 0..20 { buried = "\{\"{"n".repeat(10_000)}\":{buried}}" }
  check("ignored below long names", buried, 0, 0, ["debug"])
}
