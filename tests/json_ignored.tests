import json
import scrub { JsonError, WrongTable, scrub_json }
import ./responses { a, scrubbed, snapshot_of, unspaced, with_uuids }

test "an ignored member keeps its name, whatever kind of value it has" {
  value = each("17", "9.25", `"slow"`, "null", "false", "true", "[1,2]", "\{}", `"<ignored>"`)
  text = `{"total":12.50,"id":"@A","elapsed_ms":17}`.replace("17", value)
  expect scrubbed(text, ignored: ["elapsed_ms"]).snapshot == """
    \{
      "elapsed_ms": "<ignored>",
      "id": "<id 1>",
      "total": 12.50
    }
    """
}

test "names match exactly, at any depth, and may be repeated or absent" {
  text = `{"steps":[{"ms":3,"n":1},{"n":2},{"MS":4,"ms":{"ms":5}}],"unit":"ms"}`
  expect snapshot_of(text, ignored: ["ms", "absent", "ms"])
    == `{"steps":[{"ms":"<ignored>","n":1},{"n":2},{"MS":4,"ms":"<ignored>"}],"unit":"ms"}`
}

test "a member is ignored inside one that holds identifiers" {
  expect snapshot_of(`{"owner":[7,{"token":"x9","name":"Ann"}]}`, ["owner"], ignored: ["token"])
    == `{"owner":[{"<id>":1},{"name":"Ann","token":"<ignored>"}]}`
}

test "nothing inside an ignored value is a fault, and it's all restored" {
  text =
    with_uuids(`{"at":"2027-01-06T10:00:00Z","debug":{"at":"just now","n":1,"n":2,"span":"@B"}}`)
  result = scrub_json(text, times: ["at"], ignored: ["debug"])
  expect unspaced(result.snapshot) == `{"at":"<time 1>","debug":"<ignored>"}`
  expect result.table.identifiers().is_empty()
  expect result.table.restore(result.snapshot) == text
}

test "odd JSON inside an ignored value comes back as it was" {
  value = with_uuids(
    each(
      `{"@A":1,"@a":2}`,
      `{"at":[1e308,1e-10,1E+99999999999999999999,-0.0]}`,
      `{"\ud83d":"\udc00","\ud83d":"\\ud83d\n"}`,
      "\"\u{d7ff}\u{e001}\"",
      `["<id 1>","<!id 1>",{"<id>":1},"<!ignored>"]`,
    )
  )
  text = "\{\"debug\":{value}}"
  result = scrub_json(text, times: ["at"], ignored: ["debug"])
  expect unspaced(result.snapshot) == `{"debug":"<ignored>"}`
  expect result.table.restore(result.snapshot) == text
}

test "an ignored value's identifiers and times take no numbers" {
  text = `{"debug":{"id":8,"at":1,"span":"@B"},"id":"@A","at":2,"span":"@B"}`
  expect snapshot_of(text, ["id"], ["at"], ignored: ["debug"])
    == `{"at":{"<time>":1},"debug":"<ignored>","id":"<id 1>","span":"<id 2>"}`
}

test "a change beside an ignored member shows, and so does a missing one" {
  texts = [`{"ms":1,"n":1}`, `{"ms":1,"n":2}`, `{"n":1}`]
  expect texts.map(text => snapshot_of(text, ignored: ["ms"]))
    == [`{"ms":"<ignored>","n":1}`, `{"ms":"<ignored>","n":2}`, `{"n":1}`]
}

test "an ignored value has no say in the order of members" {
  text = each(
    `{"@A":{"ms":1,"name":"Bo"},"@B":{"ms":2,"name":"Ann"}}`,
    `{"@A":{"ms":2,"name":"Bo"},"@B":{"ms":1,"name":"Ann"}}`,
  )
  expect snapshot_of(text, ignored: ["ms"])
    == `{"<id 1>":{"ms":"<ignored>","name":"Ann"},"<id 2>":{"ms":"<ignored>","name":"Bo"}}`
}

test "a UUID in an ignored member's name is still an identifier" {
  expect snapshot_of(`{"@A":1,"@B":"<ignored>","owner":"@A"}`, ignored: [a])
    == `{"<id 1>":"<!ignored>","<id 2>":"<ignored>","owner":"<id 2>"}`
}

test "an ordinary string never passes for an ignored value" {
  text = `{"<ignored>":["<ignored>","<!ignored>","was <ignored>"],"id":"<!ignored>","ms":1}`
  expect snapshot_of(text, ["id"], ignored: ["ms"])
    == `{"<ignored>":["<!ignored>","<!!ignored>","was <ignored>"],"id":"<id 1>","ms":"<ignored>"}`
}

test "a call that ignores nothing leaves such strings as they are" {
  text = `{"ms":"<ignored>","note":"<!ignored>"}`
  expect snapshot_of(text) == text
}

test "a member that's named like a placeholder can be ignored" {
  expect snapshot_of(each(`{"<id>":7}`, `{"<id>":null}`), ignored: ["<id>"])
    == `{"<id>":"<ignored>"}`
}

test "the text must still be JSON, with no repeated name outside an ignored value" {
  expect scrub_json(`{"ms":[1,]}`, ignored: ["ms"]) fails :not_json(1, 10)
  expect scrub_json(`{"ms":1,"ms":2}`, ignored: ["ms"]) fails :repeated_name("ms")
}

fn nested(levels: Int) -> Text { "\{\"ms\":{"[".repeat(levels - 1)}{"]".repeat(levels - 1)}}" }

test "an ignored value counts toward the limit on depth" {
  expect snapshot_of(nested(100), ignored: ["ms"]) == `{"ms":"<ignored>"}`
  expect scrub_json(nested(101), ignored: ["ms"]) fails :too_deep
}

test "a name can't be both ignored and in another list" {
  expect scrub_json("\{}", ids: ["ms"], ignored: ["ms"]) fails :listed_twice("ms")
  expect scrub_json("\{}", times: ["ms"], ignored: ["ms"]) fails :listed_twice("ms")
  expect "{JsonError.listed_twice("ms")}" == `"ms" is in more than one list of names`
}

const snapshot = `{"a":{"ms":"<ignored>"},"ms":"<ignored>","n":1}`

fn restored(text: Str) -> Text {
  scrubbed(`{"n":1,"ms":[ 1.50, "\u0041" ],"a":{"ms":null}}`, ignored: ["ms"]).table.restore(text)
}

test "each ignored value goes back in its own place, without its spacing" {
  expect restored(each(snapshot, json.pretty(snapshot, "\t"), snapshot.replace("<", `\u003c`)))
    == `{"a":{"ms":null},"ms":[1.50,"A"],"n":1}`
}

test "a snapshot with more or fewer ignored values is refused" {
  (right, wrong) = each(
    (`"n":1`, `"n":"<ignored>"`),
    (`{"ms":"<ignored>"}`, "\{}"),
    (`{"ms":"<ignored>"}`, `{"ms":"<!ignored>"}`),
  )
  expect restored(snapshot.replace(right, wrong)) fails WrongTable {}
}
