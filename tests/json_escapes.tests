// Checks that ordinary JSON is escaped if it could pass for a placeholder, and only then.
import ./responses { snapshot_of }

test "ordinary text and objects never pass for placeholders" {
  texts = [`{"id":"@A","x":"@A"}`, `{"id":"@A","x":"<id 1>"}`, `{"id":7}`, `{"id":{"<id>":1}}`]
  snapshots = texts.map(text => snapshot_of(text, ["id"]))
  expect snapshots == [
    `{"id":"<id 1>","x":"<id 1>"}`,
    `{"id":"<id 1>","x":"<!id 1>"}`,
    `{"id":{"<id>":1}}`,
    `{"id":{"<!id>":1}}`,
  ]
  for snapshot in snapshots { expect snapshot_of(snapshot, ["id"]) != snapshot }
  expect snapshot_of(`{"<id 1>":{"<!time>":2},"@A":"<id @A>"}`)
    == `{"<id 1>":"<id <id 1>>","<!id 1>":{"<!!time>":2}}`
}

test "what only resembles a placeholder stays" {
  text = each(`"<id>"`, `{"<id>":"1"}`, `{"<id>":1,"name":"Ann"}`, `{"<time>":[1]}`, "null", "1.0")
  expect snapshot_of(text) == text
}

test "an ordinary string never passes for an ignored value" {
  text = `{"<ignored>":["<ignored>","<!ignored>","was <ignored>"],"id":"<!ignored>","ms":1}`
  expect snapshot_of(text, ["id"], ignored: ["ms"])
    == `{"<ignored>":["<!ignored>","<!!ignored>","was <ignored>"],"id":"<id 1>","ms":"<ignored>"}`
}

test "a call that ignores nothing doesn't escape the string <ignored>" {
  text = `{"ms":"<ignored>","note":"<!ignored>"}`
  expect snapshot_of(text) == text
}
