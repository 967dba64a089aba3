// Checks what counts as an identifier in JSON text.
import json
import ./responses { scrubbed, snapshot_of, unspaced, with_uuids }

test "a link to the wrong order shows, though its identifier has a prefix" {
  expect snapshot_of(`{"id":"order-@A","url":"/orders/order-@A"}`, ["id"])
    == `{"id":"order-<id 1>","url":"/orders/order-<id 1>"}`
  expect snapshot_of(`{"id":"order-@A","url":"/orders/order-@B"}`, ["id"])
    == `{"id":"order-<id 1>","url":"/orders/order-<id 2>"}`
}

test "a listed string is one whole identifier only if it has no UUID" {
  result = scrubbed(`{"id":["urn:uuid:@a","@A","@B/@A","x@A","ord_7","<id 1> @B"]}`, ["id"])
  expect unspaced(result.snapshot)
    == `{"id":["urn:uuid:<id 1>","<id 1>","<id 2>/<id 1>","<id 3>","<id 4>","<!id 1> <id 2>"]}`
  expect result.table.identifiers().values() == ["@a", "@B", "x@A", "ord_7"].map(with_uuids)
}

// A string with a UUID, which has any text or none on either side.
data Reference { before: Text?, is_to_a: Bool, after: Text? }

fn Reference.json(self) -> Text {
  before = @before.map(text => "{text}-") else ""
  after = @after.map(text => "/{text}") else ""
  json.quote("{before}{if @is_to_a { "@a" } else { "@B" }}{after}")
}

// The members' names tie, so this also covers how such strings sort.
test "listing a string that has a UUID makes no difference" (first: Reference, second: Reference) {
  text = "\{\"@A\":\{\"id\":{first.json()}},\"@B\":\{\"id\":{second.json()}}}"
  expect snapshot_of(text, ["id"]) == snapshot_of(text)
}
