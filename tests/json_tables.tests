// Checks what a JSON table restores, and which snapshots it refuses.
import json { Sample }
import scrub { WrongTable, scrub_json }
import ./responses { scrubbed, unspaced, with_uuids }

const order = `{"url":"/o/@A","id":["@a",7,"7"],"at":[1e1,"1970-01-01t01:00:05+01:00"]}`

fn restored(text: Str) -> Text { scrubbed(order, ["id"], ["at"]).table.restore(text) }

const snapshot =
  `{"at":[{"<time>":2},"<time 1>"],"id":["<id 1>",{"<id>":2},"<id 2>"],"url":"/o/<id 1>"}`

test "each field gets its own spelling back, however the snapshot is spaced and escaped" {
  text = each(
    snapshot,
    json.pretty(snapshot, "\t").replace("\n", "\r\n"),
    snapshot.replace("<", `\u003c`),
  )
  expect restored(text)
    == with_uuids(`{"at":[1e1,"1970-01-01t01:00:05+01:00"],"id":["@a",7,"7"],"url":"/o/@A"}`)
}

test "a snapshot whose ordinary data was edited is restored with those edits" {
  expect restored(snapshot.replace("/o/", "<!id 9>/")).ends_with(with_uuids(`"<id 9>/@A"}`))
}

test "a JSON table refuses a snapshot with the wrong placeholders" {
  (right, wrong) = each(
    ("/o/<id 1>", "/o/<id 2>"),
    ("/o/<id 1>", "/o/"),
    ("/o/<id 1>", "/o/<!id 1>"),
    ("/o/<id 1>", "/o/<time 1>"),
    ("/o/<id 1>", "/o/<id 1><id 1>"),
    ("/o/<id 1>", "/o/<id 0>"),
    ("/o/<id 1>", "/o/<id 01>"),
    ("/o/<id 1>", "/o/<id 99999999999999999999>"),
    (`{"<time>":2},"<time 1>"`, `{"<time>":1},"<time 2>"`),
    (`{"<time>":2}`, `"<time 2>"`),
    (`"<id 2>"`, `{"<id>":2}`),
    (`{"<id>":2}`, `{"<id>":2.0}`),
    (`{"<id>":2}`, `{"<id>":-2}`),
    (`{"<id>":2}`, `{"<id>":2,"n":1}`),
  )
  expect restored(snapshot.replace(right, wrong)) fails WrongTable {}
}

test "a damaged snapshot says where its fault is" {
  expect restored("\{\n\"at\"}") fails :not_json(2, 5)
  expect restored(`{"m":{"n":1,"n":2}}`) fails :repeated_name("m.n")
  expect restored("[".repeat(102) + "]".repeat(102)) fails :too_deep
}

test "a member that's named like a placeholder can be listed" {
  _ = scrubbed(each(`{"<id>":7}`, `{"<id>":{"<id>":7}}`, `{"<time>":{"<!id>":7}}`), ["<id>"])
}

test "any document is restored" (sample: Sample) {
  document = sample.tree().json()
  result = scrub_json(document, ["", "a"])
  expect json.equals(result.table.restore(result.snapshot), document)
}

test "one leading byte-order mark is skipped, and isn't restored" {
  mark = "\u{feff}"
  document = with_uuids(`{"id":"@A"}`)
  result = scrub_json(mark + document)
  expect unspaced(result.snapshot) == `{"id":"<id 1>"}`
  expect result.table.restore(each("", mark) + result.snapshot) == document
  expect scrub_json(mark + mark + document) fails :not_json(_, _)
}

test "a snapshot is refused if restoring it would repeat a name" {
  table = scrubbed(`{"@A":1,"n":2}`).table
  expect table.restore(with_uuids(`{"<id 1>":1,"@A":2}`)) fails :repeated_name(
    "3f2b8c1e-9a4d-4e7b-8c21-5d6f7a8b9c0d"
  )
}
