// Checks what counts as an identifier in JSON text.
import json
import ./responses { scrubbed, snapshot_of, unspaced, with_uuids }

test "identifiers are equal when their text is, and only a UUID's case is ignored" {
  expect snapshot_of(`{"refs":["7",8,null,["ab","AB"],{"n":8,"id":8}],"id":7,"ID":7}`, [
    "id", "refs",
  ])
    == `{"ID":7,"id":{"<id>":1},"refs":["<id 1>",{"<id>":2},null,["<id 3>","<id 4>"],{"id":{"<id>":2},"n":8}]}`
  expect snapshot_of(`{"id":["o-@A","o-@a","@A","@a",7,7.0,"",false]}`, ["id", "id"])
    == `{"id":["o-<id 1>","o-<id 1>","<id 1>","<id 1>",{"<id>":2},{"<id>":3},"",false]}`
  expect snapshot_of(`{"id":["o@A","o@a"]}`, ["id"]) == `{"id":["<id 1>","<id 2>"]}`
}

test "a UUID is replaced wherever no letter or digit touches it" {
  expect snapshot_of(`["@A.pdf","x@A","@A0","user_@a,@B","<b>1 < 2</b>"]`)
    == with_uuids(`["<id 1>.pdf","x@A","@A0","user_<id 1>,<id 2>","<b>1 < 2</b>"]`)
  expect snapshot_of(`"\n@A\u0041 \u0033f2b8c1e-9a4d-4e7b-8c21-5d6f7a8b9c0d\n@A"`)
    == with_uuids(`"\n@AA <id 1>\n<id 1>"`)
}

test "a link to the wrong order shows, though its identifier has a prefix" {
  expect snapshot_of(`{"id":"order-@A","url":"/orders/order-@A"}`, ["id"])
    == `{"id":"order-<id 1>","url":"/orders/order-<id 1>"}`
  expect snapshot_of(`{"id":"order-@A","url":"/orders/order-@B"}`, ["id"])
    == `{"id":"order-<id 1>","url":"/orders/order-<id 2>"}`
}

test "a listed string is one whole identifier only if it has no UUID" {
  result =
    scrubbed(`{"id":["urn:uuid:@a","@A","@B/@A","x@A","ord_7","<id 1> @B","a%2F@B"]}`, ["id"])
  expect unspaced(result.snapshot)
    == `{"id":["urn:uuid:<id 1>","<id 1>","<id 2>/<id 1>","<id 3>","<id 4>","<!id 1> <id 2>","a%2F<id 2>"]}`
  expect result.table.identifiers().values() == ["@a", "@B", "x@A", "ord_7"].map(with_uuids)
}

// A string with a UUID, which has any text or none on either side.
data Reference { before: Text?, is_to_a: Bool, after: Text? }

fn Reference.json(self) -> Text {
  before = @before.map(text => "{text}-") else ""
  after = @after.map(text => "/{text}") else ""
  json.quote("{before}{if @is_to_a { "@a" } else { "@B" }}{after}")
}

// The members' names tie, so this also covers how such strings sort.
test "listing a string that has a UUID makes no difference" (first: Reference, second: Reference) {
  text = "\{\"@A\":\{\"id\":{first.json()}},\"@B\":\{\"id\":{second.json()}}}"
  expect snapshot_of(text, ["id"]) == snapshot_of(text)
}

test "an identifier that was never set shows" {
  expect snapshot_of(`{"id":"@A","user":"@B"}`, ["id", "user"]) == `{"id":"<id 1>","user":"<id 2>"}`
  unset = with_uuids(each("", "@Z"))
  expect snapshot_of(`{"id":"@A","user":"@B"}`.replace("@B", unset), ["id", "user"])
    == `{"id":"<id 1>","user":"@B"}`.replace("@B", unset)
}

test "an unset identifier takes no number wherever it is, though other stand-ins do" {
  text = `{"id":["","@Z","order-@Z",0,"undefined","@A"],"url":"/users/@Z/orders/@A"}`
  expect snapshot_of(text, ["id"]) == with_uuids(
    `{"id":["","@Z","order-@Z",{"<id>":1},"<id 2>","<id 3>"],"url":"/users/@Z/orders/<id 3>"}`
  )
  expect snapshot_of(`{"at":"0001-01-01T00:00:00Z"}`, times: ["at"]) == `{"at":"<time 1>"}`
}

test "a UUID is found after a percent sign and two hex digits, and nothing is decoded" {
  text = `["@A","/login?to=%2Forders%2F@A","user%3d@B%26x",{"%20@a":1},"2F@A","%2G@A","%252F@A","%2F@A0"]`
  expect snapshot_of(text) == with_uuids(
    `["<id 1>","/login?to=%2Forders%2F<id 1>","user%3d<id 2>%26x",{"%20<id 1>":1},"2F@A","%2G@A","%252F@A","%2F@A0"]`
  )
}

test "percent-encoding a text never hides its UUID" (before: Text, separator: u8, after: Text) {
  if separator.is_letter() or separator.is_digit() { return }
  encoded = concat([before, [separator]]).percent_encode()
  tail = "/{after}".percent_encode()
  for head in [encoded, encoded.lower_ascii()] {
    url = "\"{head}@A{tail}\""
    text = "[\"@A\",\"{head}\",\"{tail}\",\{\"id\":{url}},\{{url}:{url}}]"
    snapshot = json.parse(snapshot_of(text, ["id"]))
    items = snapshot.root().items().list()

    // The head and the tail may have UUIDs of their own, so it goes by how each is shown alone.
    shown = "\"{items[1].text()}<id 1>{items[2].text()}\""
    expect items[3].json() == "\{\"id\":{shown}}" and items[4].json() == "\{{shown}:{shown}}"
  }
}

test "a UUID can still begin just after a percent sign" {
  expect snapshot_of(`["%00@A%2Faaaaaa-aaaa-aaaa-aaaa-aaaaaaaaaaaa","LIKE %@A%"]`)
    == `["%00<id 1>%<id 2>","LIKE %<id 1>%"]`
}
