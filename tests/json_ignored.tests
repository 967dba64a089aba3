// Checks what a snapshot shows of an ignored member, and of the data around it.
import scrub { JsonError, scrub_json }
import ./responses { a, scrubbed, snapshot_of }

test "an ignored member keeps its name, whatever kind of value it has" {
  value = each("17", "9.25", `"slow"`, "null", "false", "true", "[1,2]", "\{}", `"<ignored>"`)
  text = `{"total":12.50,"id":"@A","elapsed_ms":17}`.replace("17", value)
  expect scrubbed(text, ignored: ["elapsed_ms"]).snapshot == """
    \{
      "elapsed_ms": "<ignored>",
      "id": "<id 1>",
      "total": 12.50
    }
    """
}

test "names to ignore match exactly, at any depth, and may be repeated or absent" {
  text = `{"steps":[{"ms":3,"n":1},{"n":2},{"MS":4,"ms":{"ms":5}}],"unit":"ms"}`
  expect snapshot_of(text, ignored: ["ms", "absent", "ms"])
    == `{"steps":[{"ms":"<ignored>","n":1},{"n":2},{"MS":4,"ms":"<ignored>"}],"unit":"ms"}`
}

test "a member is ignored inside one that holds identifiers" {
  expect snapshot_of(`{"owner":[7,{"token":"x9","name":"Ann"}]}`, ["owner"], ignored: ["token"])
    == `{"owner":[{"<id>":1},{"name":"Ann","token":"<ignored>"}]}`
}

test "an ignored value's identifiers and times take no numbers" {
  text = `{"debug":{"id":8,"at":1,"span":"@B"},"id":"@A","at":2,"span":"@B"}`
  expect snapshot_of(text, ["id"], ["at"], ignored: ["debug"])
    == `{"at":{"<time>":1},"debug":"<ignored>","id":"<id 1>","span":"<id 2>"}`
}

test "a change beside an ignored member shows, and so does a missing one" {
  texts = [`{"ms":1,"n":1}`, `{"ms":1,"n":2}`, `{"n":1}`]
  expect texts.map(text => snapshot_of(text, ignored: ["ms"]))
    == [`{"ms":"<ignored>","n":1}`, `{"ms":"<ignored>","n":2}`, `{"n":1}`]
}

test "an ignored value has no say in the order of members" {
  text = each(
    `{"@A":{"ms":1,"name":"Bo"},"@B":{"ms":2,"name":"Ann"}}`,
    `{"@A":{"ms":2,"name":"Bo"},"@B":{"ms":1,"name":"Ann"}}`,
  )
  expect snapshot_of(text, ignored: ["ms"])
    == `{"<id 1>":{"ms":"<ignored>","name":"Ann"},"<id 2>":{"ms":"<ignored>","name":"Bo"}}`
}

test "a UUID in an ignored member's name is still an identifier" {
  expect snapshot_of(`{"@A":1,"@B":"<ignored>","owner":"@A"}`, ignored: [a])
    == `{"<id 1>":"<!ignored>","<id 2>":"<ignored>","owner":"<id 2>"}`
}

test "a member that's named like a placeholder can be ignored" {
  expect snapshot_of(each(`{"<id>":7}`, `{"<id>":null}`), ignored: ["<id>"])
    == `{"<id>":"<ignored>"}`
}

test "the text must still be JSON, with no repeated name outside an ignored value" {
  expect scrub_json(`{"ms":[1,]}`, ignored: ["ms"]) fails :not_json(1, 10)
  expect scrub_json(`{"ms":1,"ms":2}`, ignored: ["ms"]) fails :repeated_name("ms")
}

fn nested(levels: Int) -> Text { "\{\"ms\":{"[".repeat(levels - 1)}{"]".repeat(levels - 1)}}" }

test "an ignored value counts toward the limit on depth" {
  expect snapshot_of(nested(100), ignored: ["ms"]) == `{"ms":"<ignored>"}`
  expect scrub_json(nested(101), ignored: ["ms"]) fails :too_deep
}

test "a name can't be both ignored and in another list" {
  expect scrub_json("\{}", ids: ["ms"], ignored: ["ms"]) fails :listed_twice("ms")
  expect scrub_json("\{}", times: ["ms"], ignored: ["ms"]) fails :listed_twice("ms")
  expect "{JsonError.listed_twice("ms")}" == `"ms" is in more than one list of names`
}
